// How the gnat walks, hops, falls and rides. A dark cell holds it up but never blocks it, so it can
// hop up through a band or walk into one from the side.
import ./grid { Cell }
import ./pane { Pane }

// A hop rises a row in each tick, and then hangs in the air.
const rise_ticks = 3
const hang_ticks = 2

// How far the gnat reaches to keep its footing, nearest first. Negative is up or left.
const ramp_rows = [0, -1, 1]
const ride_rows = [0, -1, 1, -2, 2]
const ride_columns = [0, -1, 1, -2, 2, -3, 3]

pub table Heading | columns: Int {
  left            | -1
  still           | 0
  right           | 1
}

// A terminal doesn't report that a key was released, so the gnat keeps its heading until it's given
// another.
pub data Gnat { cell: Cell, heading: Heading = :still, hop_ticks_left: Size = 0 }

pub fn Gnat.is_standing(self, pane: Pane) -> Bool { not @is_rising() and pane.has_footing(@cell) }

fn Gnat.is_rising(self) -> Bool { @hop_ticks_left > hang_ticks }

// Whether it's hopping up inside a band, and not off the top of one or into its underside.
fn Gnat.is_climbing(self, pane: Pane) -> Bool {
  @is_rising() and pane.supports(@cell) and pane.has_footing(@cell)
}

pub fn Gnat.hop(edit self, pane: Pane) {
  // There's no hopping off thin air.
  claim pane.has_footing(@cell) or self == old self
  claim @cell == old @cell and @heading == old @heading

  // It rises for three ticks, and hangs for two.
  claim if pane.has_footing(@cell) { @hop_ticks_left == 5 }

  if pane.has_footing(@cell) { @hop_ticks_left = rise_ticks + hang_ticks }
}

// Returns the gnat one tick later, or none if it has fallen out of the window.
pub fn Gnat.after_tick(self, pane: Pane) -> Gnat? {
  // A gnat that's left alone stays if the cell below supports it, and otherwise drops into it.
  claim if @heading is :still and @hop_ticks_left == 0 {
    if @cell.moved(0, 1) is some(below) {
      result?.cell == if pane.supports(below) { @cell } else { below }
    } else {
      result is none
    }
  }

  // Whatever it's doing, it never sinks into a band or skips over one.
  claim if result is some(next) and next.cell.row > @cell.row {
    next.cell.row == @cell.row + 1 and not pane.supports(next.cell)
  }

  // Only a hop keeps it in the air.
  claim if result is some(next) and @hop_ticks_left == 0 {
    next.cell.row > @cell.row or pane.has_footing(next.cell)
  }

  // It can only fall out from the bottom row.
  claim (result is none) == (@cell.row == grid.rows - 1 and @hop_ticks_left == 0)

  // It keeps its heading, and goes one column that way unless the frame stops it.
  claim if result is some(next) {
    next.heading == @heading
      and next.cell.column == match @heading {
        :left => max(@cell.column - 1, 0)
        :still => @cell.column
        :right => min(@cell.column + 1, grid.columns - 1)
      }
  }

  // A hop lifts it a row at a time, and runs out. Otherwise it only gains a row by walking up a
  // ramp.
  claim if result is some(next) {
    if @hop_ticks_left > 2 {
      next.cell.row == max(@cell.row - 1, 0) and next.hop_ticks_left == @hop_ticks_left - 1
    } else {
      next.hop_ticks_left <= max(@hop_ticks_left - 1, 0)
        and (next.cell.row >= @cell.row
          or (next.cell.row == @cell.row - 1
            and pane.has_footing(@cell)
            and pane.is_perch(next.cell)))
    }
  }

  // At the top of a hop it hangs, until it finds footing or the hop runs out.
  claim if 1 <= @hop_ticks_left <= 2 and not pane.has_footing(@cell) {
    result is some(next)
      and next.cell.row == @cell.row
      and next.hop_ticks_left == if pane.has_footing(next.cell) { 0 } else { @hop_ticks_left - 1 }
  }

  // On foot it follows a ramp, if the next column has the top of a band within a row.
  claim if result is some(next) and @hop_ticks_left <= 2 and pane.has_footing(@cell) {
    level = Cell(next.cell.column, @cell.row)
    if level != @cell and has_perch_within(pane, level, 1) { pane.is_perch(next.cell) }
  }

  ahead = @cell_ahead(pane)
  if @is_rising() {
    Gnat { ..self, cell: ahead.moved(0, -1) else ahead, hop_ticks_left: @hop_ticks_left - 1 }
  } else if pane.has_footing(ahead) {
    Gnat { ..self, cell: ahead, hop_ticks_left: 0 }
  } else if @hop_ticks_left > 0 {
    Gnat { ..self, cell: ahead, hop_ticks_left: @hop_ticks_left - 1 }
  } else {
    Gnat { ..self, cell: try ahead.moved(0, 1) }
  }
}

// One step along the heading. The frame stops the gnat, and on foot it follows a ramp.
fn Gnat.cell_ahead(self, pane: Pane) -> Cell {
  if @heading is :still { return @cell }
  ahead = @cell.moved(@heading.columns, 0) else return @cell
  if @is_standing(pane) { nearest_perch(pane, ahead, ramp_rows) else ahead } else { ahead }
}

// Returns where the gnat is carried when the bands move from `before` to `after`. A flat band takes
// it up or down, a steep one sweeps it sideways, and one that moves too far leaves it behind.
pub fn Gnat.carried_to(self, before: Pane, after: Pane) -> Cell {
  // Only a gnat that's on a band is carried, and never into thin air.
  claim result == @cell or (before.has_footing(@cell) and after.has_footing(result))
  claim result.row == @cell.row or result.column == @cell.column

  // It's never thrown far.
  claim (result.row - @cell.row).abs() <= 2 and (result.column - @cell.column).abs() <= 3

  // In the three ticks in which a hop rises, only a band that it's inside carries it. That's to the
  // nearest footing in its own row, and the left one on a tie.
  claim if @hop_ticks_left > 2 {
    if before.supports(@cell)
        and before.has_footing(@cell)
        and has_footing_within(after, @cell, 3) {
      right = result.column - @cell.column
      result.row == @cell.row
        and after.has_footing(result)
        and not has_footing_within(after, @cell, right.abs() - 1)
        and if right > 0 { not has_footing_at(after, @cell, -right) }
    } else {
      result == @cell
    }
  }

  // At no point in a climb does the band leave it behind, with footing within three columns.
  claim if before.supports(@cell) and before.has_footing(@cell) {
    every near: Cell {
      if near.row == @cell.row
          and (near.column - @cell.column).abs() <= 3
          and after.has_footing(near) {
        after.has_footing(result)
      }
    }
  }

  // A band that it's inside never drops it while there's footing one cell away, in any direction.
  claim if @hop_ticks_left <= 2 and before.has_footing(@cell) and before.supports(@cell) {
    every near: Cell {
      distance = (near.column - @cell.column).abs() + (near.row - @cell.row).abs()
      if distance <= 1 and after.has_footing(near) { after.has_footing(result) }
    }
  }

  // It goes to the nearest top of a band within two rows, or else to the nearest footing within
  // three columns, or else from inside a band to footing a row up. Otherwise it's left where it is.
  claim if @hop_ticks_left <= 2 and before.has_footing(@cell) {
    if has_perch_within(after, @cell, 2) {
      result.column == @cell.column
        and after.is_perch(result)
        and not has_perch_within(after, @cell, (result.row - @cell.row).abs() - 1)
    } else if has_footing_within(after, @cell, 3) {
      result.row == @cell.row
        and after.has_footing(result)
        and not has_footing_within(after, @cell, (result.column - @cell.column).abs() - 1)
    } else if before.supports(@cell) and @cell.row > 0 and after.supports(@cell) {
      result == Cell(@cell.column, @cell.row - 1)
    } else {
      result == @cell
    }
  }

  if @is_climbing(before) { return footing_beside(after, @cell) else @cell }
  if not @is_standing(before) { return @cell }
  nearest_perch(after, @cell, ride_rows)
    else footing_beside(after, @cell)
    else footing_above(before, after, @cell)
    else @cell
}

spec fn has_perch_within(pane: Pane, of: Cell, rows: Int) -> Bool {
  any down in -rows..=rows { has_perch_at(pane, of, down) }
}

spec fn has_perch_at(pane: Pane, of: Cell, down: Int) -> Bool {
  0 <= of.row + down < grid.rows and pane.is_perch(Cell(of.column, of.row + down))
}

spec fn has_footing_within(pane: Pane, of: Cell, columns: Int) -> Bool {
  any right in -columns..=columns { has_footing_at(pane, of, right) }
}

spec fn has_footing_at(pane: Pane, of: Cell, right: Int) -> Bool {
  0 <= of.column + right < grid.columns and pane.has_footing(Cell(of.column + right, of.row))
}

fn nearest_perch(pane: Pane, from: Cell, reach: [Int]) -> Cell? {
  proved require every i in 0..reach.size {
    every j in 0..i { reach[j].abs() <= reach[i].abs() }
  }

  claim if result is some(cell) {
    pane.is_perch(cell)
      and cell.column == from.column
      and any down in reach { cell.row == from.row + down }
  }

  claim every down in reach {
    if has_perch_at(pane, from, down) {
      result is some(cell) and (cell.row - from.row).abs() <= down.abs()
    }
  }

  for down in reach {
    if from.moved(0, down) is some(cell) and pane.is_perch(cell) { return cell }
  }

  none
}

fn footing_beside(pane: Pane, from: Cell) -> Cell? {
  claim if result is some(cell) {
    pane.has_footing(cell) and cell.row == from.row and (cell.column - from.column).abs() <= 3
  }

  claim every right in -3..=3 {
    if has_footing_at(pane, from, right) {
      result is some(cell) and (cell.column - from.column).abs() <= right.abs()
    }
  }

  // A tie goes to the left.
  claim if result is some(cell) and cell.column > from.column {
    not has_footing_at(pane, from, from.column - cell.column)
  }

  for right in ride_columns {
    if from.moved(right, 0) is some(cell) and pane.has_footing(cell) { return cell }
  }

  none
}

// This is for a gnat that's inside a band, whose underside has just risen past its feet.
fn footing_above(before: Pane, after: Pane, from: Cell) -> Cell? {
  above = try from.moved(0, -1)
  if before.supports(from) and after.has_footing(above) { above } else { none }
}
