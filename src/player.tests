// A Player runs the view with no terminal or files, and can look inside the game. Tests that need
// the whole program use game.tests.
import extra/term_ui as ui
import extra/tui
import ./app { App }
import ./best_times { BestTimes }
import ./grid
import ./round { Round }
import ./typing { ctrl_z, enter, keys_to_choose, kitchen_win }
import ./view

pub type Player { pub app: App, pub session: ui.Session, pub last_save_failed: Bool = false }

pub fn Player.new(saved: [(Text, Duration)] = []) -> Player {
  app = App(BestTimes { by_window: Map.of_pairs(saved) })
  Player { app, session: ui.Session.new((80, 24)) }
}

pub fn Player.in_window(title: Str) -> Player {
  var player = Player()
  player.press(keys_to_choose(title) + enter)
  player
}

pub fn Player.watching(title: Str, time: Duration) -> Player {
  var player = Player()
  player.press(keys_to_choose(title) + "v")
  player.play_until(time)
  player
}

// Playing

pub fn Player.press(edit self, keys: Str) {
  @session.send_keys(keys)
  _ = @frame()
}

pub fn Player.let_pass(edit self, time: Duration) {
  @session.advance(time)
  _ = @frame()
}

pub fn Player.wait(edit self, ticks: Size) {
  for _ in 0..ticks { @let_pass(round.tick_length) }
}

// Only the last frame is drawn.
pub fn Player.play_until(edit self, time: Duration) {
  while @app.is_playing() and @round().time < time { @app.tick() }
  _ = @frame()
  expect @round().time == time
}

// A Session takes no keys after Ctrl-Z, so this carries on in a new one, at the same time.
pub fn Player.suspend_and_resume(edit self) {
  @press(ctrl_z)
  @session = ui.Session.new((80, 24))
  @let_pass(@app.metronome.now)
}

// This takes 4.72 s.
pub fn Player.win_kitchen(edit self) {
  for (keys, ticks) in kitchen_win {
    @press(keys)
    @wait(ticks)
  }
}

// Looking

pub fn Player.round(self) -> Round { @app.screen.shown_round() else panic("the menu is showing") }

pub fn Player.frame(edit self) -> tui.Frame {
  @session.render((edit provider) => with ui.View = edit provider {
    _ = view.show(edit @app, :true_color, @last_save_failed, is_escape_alone: true)
  })
}

pub fn Player.sees(edit self, text: Str) -> Bool { @frame().text().contains(text) }

pub fn Player.line_with(edit self, text: Str) -> Text {
  screen = @frame().text()
  "{screen.lines().first_where(line => line.contains(text)) else panic("no line has {text}")}"
}

pub fn Player.expect_to_see(edit self, texts: [Str]) {
  screen = @frame().text()
  for text in texts { expect screen.contains(text) }
}

pub fn Player.expect_gnat_at(self, column: grid.Column, row: grid.Row) {
  expect @round().gnat.cell == grid.Cell(column, row)
}

// Looks at each cell of the window, on the whole screen as the player sees it.
pub fn Player.expect_true_picture(edit self) {
  (screen, pane) = (@frame(), @round().pane)
  (left_edge, top) = ((screen.columns - 76) / 2, (screen.rows - 24) / 2 + 2)
  lines = screen.runs()
  for row in 0..grid.rows {
    var seen = "", supporting = ""
    for run in lines[top + row] {
      for glyph in run.text.chars { seen.push(shade_of(glyph, run.style)) }
    }

    for column in 0..grid.columns {
      supporting.push(if pane.supports(grid.Cell(column, row)) { '#' } else { '.' })
    }

    expect seen[left_edge..left_edge + grid.columns] == supporting
  }
}

// Returns # for dark, a dot for light, and ? for text or any other shade.
pub fn shade_of(glyph: Char, style: tui.Style) -> u8 {
  if style.reverse or not "▓║═/\\─▼●жЖ".contains("{glyph}") { return '?' }
  match style.background {
    :rgb(red, green, blue) if max(red, max(green, blue)) < 80 => '#'
    :rgb(red, green, blue) if min(red, min(green, blue)) > 160 => '.'
    else => '?'
  }
}
