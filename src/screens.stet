// Lays out what the terminal shows: a window in its frame, with lines of text above and below.
import colors { ColorSupport }
import extra/tui { Frame, Style }
import ./app { App, Screen }
import ./best_times { BestTimes }
import ./gauge
import ./grid
import ./menu { Menu }
import ./pane { Pane }
import ./par
import ./picture
import ./round { Round }
import ./watch { Watch }
import ./windows { Window }

pub const columns = grid.columns + 2
pub const rows = grid.rows + 6

const frame_top = 1
const picture_top = frame_top + 1
const frame_bottom = frame_top + grid.rows + 1
const gauge_row = rows - 3
const message_row = rows - 2
const keys_row = rows - 1

const hurry_below = 5s
const beats_shown = 30

const plain = Style {}
const strong = Style { bold: true }
const faint = Style { dim: true }
const chosen = Style { color: :yellow, bold: true }
const pressed = Style { ..chosen, reverse: true }
const good = Style { color: :green, bold: true }
const bad = Style { color: :red, bold: true }
const wood = Style { color: :rgb(185, 145, 80) }

const round_keys: [(Str, Str)] = [
  ("←→", "walk"),
  ("↓", "stop"),
  ("↑", "hop"),
  ("A D", "slide"),
  ("W S", "turn"),
  ("P", "pause"),
  ("R", "retry"),
  ("Esc", "windows"),
]

const watch_keys: [(Str, Str)] = [
  ("P", "pause"),
  ("V", "watch again"),
  ("R Enter", "play"),
  ("Esc", "windows"),
]

const take_over_key: [(Str, Str)] = [("T", "take over")]

const menu_keys: [(Str, Str)] = [
  ("↑↓", "choose"),
  ("←→ 0-9", "street number"),
  ("Enter", "play"),
  ("V", "watch par"),
  ("Q", "quit"),
]

pub fn draw(app: App, palette: ColorSupport, last_save_failed: Bool) -> Frame {
  // A round's picture goes on the screen once, and then nothing is written in any of its rows.
  claim before Frame.put_frame(_, _, row, inside) {
    if app.screen is not :menu {
      Frame.put_frame never called
        and row == picture_top
        and last picture.paint returned painted
        and identical(painted, inside)
    }
  }

  claim before picture.paint(painted, _) {
    (app.screen is :round(round) and painted == round)
      or (app.screen is :watch(watch) and painted == watch.round)
      or (app.screen is :practice(practice) and painted == practice.round)
  }

  claim Frame.put_frame called
  claim before Frame.put(_, _, row, _, _) {
    if app.screen is not :menu and Frame.put_frame called {
      row < picture_top or row >= picture_top + grid.rows
    }
  }

  claim never uses Frame.append except [Frame.put]
  claim Frame.put_row never called and Frame.put_page never called

  var frame = Frame.new((columns, rows))
  match app.screen.shown_round() {
    some(round) => draw_round(edit frame, round, app.best_times, palette)
    none => draw_menu(edit frame, app.menu, app.best_times, palette)
  }

  (text, style) = message(app.screen, app.best_times)
  frame.put(1, message_row, text, style)
  draw_keys(edit frame, app.screen)
  if last_save_failed {
    frame.put(21, frame_top, " Your best times couldn't be saved. ", bad)
  }

  frame
}

fn draw_menu(edit frame: Frame, menu: Menu, best_times: BestTimes, palette: ColorSupport) {
  draw_window(
    edit frame,
    picture.paint_empty(Pane { moire: menu.preview }, menu.chosen.daylight, palette),
  )
  card = menu_card(menu, best_times)
  frame.put_frame((columns - card.columns) / 2, (frame_bottom + 2 - card.rows) / 2, card)
}

fn menu_card(menu: Menu, best_times: BestTimes) -> Frame {
  listed = menu.listed()
  var card = Frame.new((41, listed.size + 5))
  card.put(9, 1, "RIDING THE INTERFERENCE", strong)
  card.put(23, 3, "Best        Par", faint)
  for index, window in listed {
    (mark, style) = if window == menu.chosen { ("ж", chosen) } else { (" ", plain) }
    (row, best) = (4 + index, best_time(best_times, window))
    card.put(2, row, "{mark} {window.title}", style)
    card.put(20, row, best_text(best).pad_start(7), style)
    if window.par.is_met_by(best) { card.put(28, row, "★", good) }
    card.put(31, row, stopwatch(window.par.time).pad_start(7), style)
  }

  card
}

// Nothing is written over the window, so every cell of it can always be seen.
fn draw_round(edit frame: Frame, round: Round, best_times: BestTimes, palette: ColorSupport) {
  draw_window(edit frame, picture.paint(round, palette))
  draw_status(edit frame, round, best_time(best_times, round.window))
  frame.put(1, gauge_row, gauge.describe(round.pane.moire), Style { color: :cyan })
}

// The bottom edge is dotted, since there's no sill to land on.
fn draw_window(edit frame: Frame, inside: Frame) {
  frame.put(0, frame_top, "╔{"═".repeat(grid.columns)}╗", wood)
  for row in picture_top..frame_bottom {
    frame.put(0, row, "║", wood)
    frame.put(columns - 1, row, "║", wood)
  }

  frame.put(0, frame_bottom, "╙{"· ".repeat(grid.columns / 2)}╜", wood)
  frame.put_frame(1, picture_top, inside)
}

fn draw_status(edit frame: Frame, round: Round, best: Duration?) {
  drops = round.window.jam.size
  frame.put(1, 0, round.window.title, strong)
  frame.put(14, 0, "Jam {drops - round.jam.size}/{drops}", plain)
  frame.put(24, 0, "Time {stopwatch(round.time)}", plain)
  if round.time_left() is some(left) {
    style = if left < hurry_below { bad } else { plain }
    frame.put(38, 0, "Blind in {left.ms().ceil_div(1000)} s", style)
  }

  frame.put(53, 0, "Best {best_text(best)}", plain)
  frame.put(67, 0, "Par {stopwatch(round.window.par.time)}", plain)
}

fn message(screen: Screen, best_times: BestTimes) -> (Text, Style) {
  match screen {
    :menu => ("A gnat stands only on the dark bands. Get the jam before the blind does.", plain)
    :round(round) => round_message(
      round,
      after_time: if best_time(best_times, round.window) == round.time {
        ", your best time!"
      } else {
        "!"
      },
      after_loss: "Press R to try again.",
    )
    :practice(practice) if practice.is_waiting => ("Your turn. Any move carries on.", strong)
    :practice(practice) => round_message(
      practice.round,
      after_time: ", as practice.",
      after_loss: "Press T to go back, or R to start again.",
    )
    :watch(watch) => watch_message(watch.round)
  }
}

fn round_message(round: Round, after_time: Str, after_loss: Str) -> (Text, Style) {
  match round.phase {
    :paused if round.time > 0s => ("Paused. Any move carries on.", strong)
    :paused | :playing => (round.window.hint, plain)
    :won =>
      ("All the jam in {stopwatch(round.time)}{after_time} Press Enter for the next window.", good)
    :fell => ("The gnat fell out of the window. {after_loss}", bad)
    :blind_came_down => ("The blind came down on the jam. {after_loss}", bad)
  }
}

fn watch_message(round: Round) -> (Text, Style) {
  if round.is_over() {
    ("Par is {stopwatch(round.window.par.time)}. Press R to try it yourself.", good)
  } else if round.phase is :paused {
    ("Paused. Press P to carry on watching.", strong)
  } else {
    (round.window.hint, plain)
  }
}

fn draw_keys(edit frame: Frame, screen: Screen) {
  match screen {
    :menu => draw_row_of_keys(edit frame, menu_keys)
    :round(_) | :practice(_) => {
      draw_row_of_keys(edit frame, round_keys)

      // The row of keys is full, so these go on the window's frame.
      draw_key_on_frame(edit frame, 66, "V", "watch")
      if screen is :practice(_) { draw_key_on_frame(edit frame, 2, "T", "go back") }
    }
    :watch(watch) => {
      draw_row_of_keys(
        edit frame,
        if watch.round.is_over() { watch_keys } else { take_over_key + watch_keys },
      )
      draw_run(edit frame, watch)
    }
  }
}

fn draw_row_of_keys(edit frame: Frame, keys: [(Str, Str)]) {
  var column = 1
  for (key, meaning) in keys {
    frame.put(column, keys_row, key, strong)
    frame.put(column + key.char_count() + 1, keys_row, meaning, faint)
    column += "{key} {meaning}  ".char_count()
  }
}

fn draw_key_on_frame(edit frame: Frame, column: Int, key: Str, meaning: Str) {
  frame.put(column, frame_top, " {key}", strong)
  frame.put(column + 1 + key.char_count(), frame_top, " {meaning} ", faint)
}

// Writes the latest beats along the bottom edge. A key lights up as it's pressed, and goes out
// before the next beat, so that each of a row of Ds can be seen.
fn draw_run(edit frame: Frame, watch: Watch) {
  frame.put(1, frame_bottom, " Watching".pad_end(grid.columns), chosen)
  beats = watch.beats_so_far().last_items(beats_shown)
  is_key_down = watch.ticks_into_beat() < par.ticks_per_beat - 1
  for index, beat in beats {
    is_lit = is_key_down and index == beats.size - 1
    style = if beat is none { faint } else if is_lit { pressed } else { plain }
    frame.put(13 + 2 * index, frame_bottom, "{par.symbol(beat)}", style)
  }
}

fn best_time(best_times: BestTimes, window: Window) -> Duration? {
  best_times.by_window.get(window.title)
}

fn best_text(best: Duration?) -> Text { best.map(time => stopwatch(time)) else "-" }

fn stopwatch(time: Duration) -> Text { "{time.float_seconds().to_fixed(2)} s" }
