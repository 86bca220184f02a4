// One try at a window: the jam, the blind and the clock.
import ./gnat { Gnat, Heading }
import ./grid { Cell }
import ./pane { Pane }
import ./windows { Window }

// The clock counts ticks, so it keeps step with the gnat and the blind on a slow machine.
pub const tick_length = 80ms

const blind_time_per_row = 1s

pub table Notch | count: Int {
  back          | -1
  forward       | 1
}

pub type Move = head(Heading) | hop | slide(Notch) | turn(Notch)

// A round begins paused, so that the player can study the window.
pub type Phase = paused | playing | won | fell | blind_came_down

pub type Round {
  pub readonly window: Window,
  pub readonly pane: Pane,
  pub readonly gnat: Gnat,
  // The drops that are left.
  pub readonly jam: List<Cell>,
  pub readonly time: Duration = 0s,
  pub readonly phase: Phase = :paused,
}
  // It's won exactly when no jam is left, and lost to the blind exactly when that covers a drop.
  claim (@phase is :won) == @jam.is_empty()
  claim (@phase is :blind_came_down) == @jam.any(drop => drop.row < @pane.blind_rows)

// The gnat collects a drop in its own row, from up to one column away.
spec fn is_in_reach(drop: Cell, of: Cell) -> Bool {
  drop.row == of.row and (drop.column - of.column).abs() <= 1
}

// A ride is straight up, down or across. It collects a drop if it does at its nearest cell.
spec fn is_in_reach_of_ride(drop: Cell, from: Cell, to: Cell) -> Bool {
  column = drop.column.clamp(min(from.column, to.column), max(from.column, to.column))
  row = drop.row.clamp(min(from.row, to.row), max(from.row, to.row))
  is_in_reach(drop, Cell(column, row))
}

// Whether it's waiting for its first move, with everything where the window puts it.
pub spec fn Round.is_fresh(self) -> Bool {
  @time == 0s
    and @phase is :paused
    and @jam == @window.jam
    and @gnat == Gnat { cell: @window.start }
    and @pane == Pane { moire: @window.moire }
}

// Whether the two are alike in all but their phase.
pub spec fn Round.stands_as(self, other: Round) -> Bool {
  @window == other.window
    and @pane == other.pane
    and @gnat == other.gnat
    and @jam == other.jam
    and @time == other.time
}

pub fn Round.new(window: Window) -> Round {
  claim result.jam == window.jam and result.pane.moire == window.moire
  claim result.window == window and result.gnat == Gnat { cell: window.start }
  claim result.time == 0s and result.phase is :paused and result.pane.blind_rows == 0

  Round {
    window: copy window,
    pane: Pane { moire: window.moire },
    gnat: Gnat { cell: window.start },
    jam: copy window.jam,
  }
}

pub fn Round.is_over(self) -> Bool { @phase is :won | :fell | :blind_came_down }

pub fn Round.toggle_pause(edit self) {
  claim @pane == old @pane and @gnat == old @gnat and @jam == old @jam and @time == old @time
  claim @window == old @window
  claim @phase == match old @phase {
    :paused => Phase.playing
    :playing => Phase.paused
    else => old @phase
  }

  if @is_over() { return }
  @phase = if @phase is :paused { :playing } else { :paused }
}

// Any move starts the clock.
pub fn Round.play(edit self, move: Move) {
  claim if old @phase is :won | :fell | :blind_came_down {
    self == old self
  } else {
    @phase is :playing | :won
  }

  claim @window == old @window and @time == old @time and @pane.blind_rows == old @pane.blind_rows
  claim if old @phase is :paused | :playing {
    @jam == (old @jam).filter(drop => not is_in_reach_of_ride(drop, old @gnat.cell, @gnat.cell))
  }

  // A slide is never refused, and nothing but a slide or a turn moves a mesh.
  claim if old @phase is :paused | :playing {
    @pane.moire == match move {
      :slide(:forward) => (old @pane.moire).slid(1)
      :slide(:back) => (old @pane.moire).slid(-1)
      :turn(:forward) => (old @pane.moire).turned(1)
      :turn(:back) => (old @pane.moire).turned(-1)
      :head(_) | :hop => old @pane.moire
    }
  }

  // The gnat is only moved by riding, and only when the bands move.
  claim @gnat.cell
    == if @pane == old @pane { old @gnat.cell } else { (old @gnat).carried_to(old @pane, @pane) }

  // Only a hop starts a hop, and only a new heading changes the heading.
  claim if old @phase is :paused | :playing {
    heading = if move is :head(chosen) { chosen } else { old @gnat.heading }
    is_hop = move is :hop and @pane.has_footing(@gnat.cell)
    @gnat.heading == heading
      and @gnat.hop_ticks_left == if is_hop { 5 } else { old @gnat.hop_ticks_left }
  }

  // No move carries the gnat into thin air.
  claim @gnat.cell == old @gnat.cell or @pane.has_footing(@gnat.cell)

  if @is_over() { return }
  @phase = :playing
  (from, before) = (@gnat.cell, @pane)
  match move {
    :head(heading) => @gnat.heading = heading
    :hop => @gnat.hop(before)
    :slide(notch) => @pane.moire = before.moire.slid(notch.count)
    :turn(notch) => @pane.moire = before.moire.turned(notch.count)
  }

  if @pane != before { @gnat.cell = @gnat.carried_to(before, @pane) }
  @eat_jam_along(from, @gnat.cell)
}

pub fn Round.tick(edit self) {
  claim @pane.moire == old @pane.moire and @window == old @window
  claim if old @phase is :playing { @time == old @time + 80ms } else { self == old self }

  claim if old @phase is :playing and @phase is not :fell {
    @jam == (old @jam).filter(drop => not is_in_reach(drop, @gnat.cell))
  } else {
    @jam == old @jam
  }

  // The blind waits for its window's delay, and then covers a row each second.
  claim if old @phase is :playing and @phase is not :fell {
    @pane.blind_rows == max(@time - @window.blind_delay, 0s) / 1s
  }

  // The gnat moves by the pane that the player was last shown.
  claim if old @phase is :playing {
    (old @gnat).after_tick(old @pane) == if @phase is :fell { none } else { some(@gnat) }
  }

  if @phase is not :playing { return }
  @time += tick_length
  @gnat = @gnat.after_tick(@pane) else {
    @phase = :fell
    return
  }

  // A step skips no cell, and doesn't touch the corners that it passes.
  @eat_jam_along(@gnat.cell, @gnat.cell)
  @lower_blind()
}

// How long it is until the blind covers the highest drop that's left.
pub fn Round.time_left(self) -> Duration? {
  highest = try @jam.min_by(drop => drop.row)
  max(@window.blind_delay + blind_time_per_row * (highest.row + 1) - @time, 0s)
}

fn Round.lower_blind(edit self) {
  require @phase is :playing | :won

  @pane.blind_rows = max(@time - @window.blind_delay, 0s) / blind_time_per_row
  if @jam.any(drop => @pane.is_covered(drop)) { @phase = :blind_came_down }
}

fn Round.eat_jam_along(edit self, from: Cell, to: Cell) {
  require @phase is :playing
  proved require from.row == to.row or from.column == to.column

  @jam.retain(drop => not is_on_the_way(drop, from, to))
  if @jam.is_empty() { @phase = :won }
}

// A fast ride skips cells, so this covers all those between its ends. Cells are narrow, so the gnat
// also reaches one column to each side.
fn is_on_the_way(drop: Cell, from: Cell, to: Cell) -> Bool {
  min(from.column, to.column) - 1 <= drop.column <= max(from.column, to.column) + 1
    and min(from.row, to.row) <= drop.row <= max(from.row, to.row)
}
