// What a round's screen shows.
import tasks
import server/scenarios { HostProcess }
import ./game { press, screen_of, start_game, wait_for }
import ./house
import ./main { on_machine }
import ./player { Player, shade_of }
import ./typing {
  Presses, Room, down, enter, escape, keys_to_choose, kitchen_fall, up, window_called,
}

// ## The lines around the window

fn Player.color_of(edit self, text: Str) -> tui.Color {
  runs = @frame().runs().flat_map(line => line)
  (runs.first_where(run => run.text.contains(text)) else panic("{text} isn't shown")).style.color
}

test "a round shows its jam, its clocks and its keys" {
  var player = Player.in_window("Kitchen")
  player.wait(5)
  expect player.sees(each("Kitchen", "Jam 0/4", "Time 0.00 s", "Blind in 43 s", "R retry  Esc"))
}

test "a round and the list show the par beside the best time, in 78 columns" {
  var player = Player([("Skylight", 12720ms)])
  player.session.resize((78, 24))
  expect player.sees("Skylight        12.72 s    12.64 s")

  player.press(keys_to_choose("Skylight") + enter)
  expect player.sees("Jam 0/10  Time 0.00 s   Blind in 14 s  Best 12.72 s  Par 12.64 s")
}

test "a street window's countdown adds its highest drop's rows to the blind's wait" {
  var player = Player.in_window("No. 143")
  expect player.round().jam.map(drop => Int(drop.row)).min() == 2
  expect player.sees("Par 8.40 s") and player.sees("Blind in 20 s")
}

test "the blind's countdown turns red under 5 s, and the round is lost at 0" {
  var player = Player.in_window("Skylight")
  player.press(down)
  player.play_until(8960ms)
  expect player.color_of("Blind in 6 s") == tui.Style {}.color

  player.play_until(9040ms)
  expect player.color_of("Blind in 5 s") is :red

  player.play_until(14s)
  expect player.sees("Blind in 0 s") and player.round().phase is :blind_came_down
}

test "the gauge follows each slide and turn, as far as the mesh's stop" {
  var player = Player()
  player.press(" ")
  player.wait(5)
  player.expect_to_see(["Kitchen", "Time 0.00 s"])

  player.press("a")
  expect player.sees("Slide 0.93 mm")

  player.press("d")
  expect player.sees("Slide 0.00 mm")

  player.press("w".repeat(12))
  player.expect_to_see(["Turn +2.0°", "↑ 29 times as far"])

  player.press("s")
  player.expect_to_see(["Turn +1.9°", "↑ 30 times as far"])
}

test "a faster win sets the best time, and a slower one or a fall doesn't" {
  var player = Player.in_window("Kitchen")
  expect player.sees("Best -")

  for (delay, message, best) in [
    (2, "4.88 s, your best time!", "Best 4.88 s"),
    (0, "4.72 s, your best time!", "Best 4.72 s"),
    (1, "4.80 s!", "Best 4.72 s"),
  ] {
    player.press("r{down}")
    player.wait(delay)
    player.win_kitchen()
    expect player.sees(message) and player.sees(best)
  }

  player.press("r" + kitchen_fall)
  player.wait(3)
  player.press(escape)
  expect player.sees("Kitchen          4.72 s")
}

// ## A cell is dark exactly when it supports the gnat

// Returns each cell's glyph and style, row by row, on a terminal of 80 by 24.
fn Player.cells(edit self) -> List<List<(Char, tui.Style)>> {
  @frame().runs()[2..20].map(runs => {
    copy runs.flat_map(run => run.text.char_list().map(glyph => (glyph, run.style)))[2..78]
  })
}

test "just the supporting cells are dark, from a round's start until the blind ends it" {
  var player = Player.in_window(each(Room.all).title)

  // Each of these takes about a second, and no window lasts for a minute.
  for _ in 0..60 {
    if player.round().is_over() { break }
    for key in ["d", "a", "w", "s"] {
      player.expect_true_picture()
      player.press(key)
      player.wait(3)
    }
  }

  expect player.round().phase is :blind_came_down
  player.expect_true_picture()
}

test "just the supporting cells are dark, whatever is pressed" (room: Room, presses: Presses) {
  var player = Player.in_window(room.title)
  for typed in presses {
    player.press(typed.key)
    player.wait(1)
  }

  player.expect_true_picture()
}

test "no message covers the window, at any size of terminal" {
  var player = Player.in_window("Kitchen")
  player.session.resize(each((78, 24), (81, 25), (200, 60)))
  player.last_save_failed = true
  player.press(up)
  player.wait(1)
  player.press("p")
  expect player.sees("Paused") and player.sees("couldn't be saved")
  player.expect_true_picture()

  player.press("r" + kitchen_fall)
  player.wait(3)
  expect player.sees("The gnat fell")
  player.expect_true_picture()

  player.press("r")
  player.win_kitchen()
  expect player.sees("your best time!")
  player.expect_true_picture()
}

test "a street window shows its hint, and a true picture" {
  title = each("No. 1", "No. 2", "No. 3")
  var player = Player.in_window(title)
  player.session.resize((78, 24))
  expect player.sees(window_called(title).hint)
  player.expect_true_picture()
}

test "meshes that match make no bands, so the gnat falls out and is no longer drawn" {
  var player = Player.in_window("Kitchen")
  player.press("s".repeat(10) + "p")
  expect player.sees("Slide 0.00 mm   Turn +0.0°   The meshes match, so there are no bands")
  cells = player.cells()
  expect cells.all(row => row.all(((glyph, style)) => shade_of(glyph, style) == '.'))
  expect cells[15][8].0 == 'Ж'

  player.press("p")
  player.wait(3)
  player.expect_to_see(["Time 0.24 s", "The gnat fell out of the window."])
  expect not player.sees("Ж") and not player.sees("ж")
}

test "A undoes D, down to each cell's color" {
  var player = Player.in_window("Kitchen")
  before = player.frame().runs()
  player.press("ddddd")
  expect player.frame().runs() != before

  player.press("aaaaa")
  expect player.frame().runs() == before
}

// ## The same cells reach the terminal

// Judges a color as a terminal would show it, and returns none for one that's neither dark nor
// light.
fn shows_dark(color: tui.Color) -> Bool? {
  match color {
    :black | :numbered(0) | :numbered(16) | :numbered(232..=238) => true
    :white | :numbered(7) | :numbered(15) | :numbered(248..=255) => false

    // These are a cube, with six levels each of red, green and blue.
    :numbered(n) if 17 <= n <= 231 and [36, 6, 1].all(step => (Int(n) - 16) / step % 6 >= 3) =>
      false
    :rgb(red, green, blue) if [red, green, blue].all(level => level < 80) => true
    :rgb(red, green, blue) if [red, green, blue].all(level => level > 160) => false
    else => none
  }
}

fn expect_picture_of(game: HostProcess, pane: Pane) {
  lines = screen_of(game).runs()
  for row in 0..grid.rows {
    cells = lines[row + 2].flat_map(run => run.text.char_list().map(glyph => (glyph, run.style)))
    for column in 0..grid.columns {
      (glyph, style) = cells[column + 2]
      supports = pane.supports(grid.Cell(column, row))
      expect shows_dark(style.background) == supports and not style.reverse

      // A band's glyph covers most of its cell, so it has to be dark too. A thread may be gray.
      if glyph is not 'ж' | 'Ж' | '●' { expect (shows_dark(style.color) == true) == supports }
    }
  }
}

test "every kind of terminal shows just the supporting cells as dark" with scenarios {
  setting = each("COLORTERM=truecolor", "TERM=xterm-256color", "TERM=xterm", "NO_COLOR=1")
  on_machine([setting], () => {
    game = start_game()
    for window in house.all {
      press(game, enter, window.hint)
      expect_picture_of(game, Pane { moire: window.moire })
      game.type_text(escape)
      wait_for(game, "choose")
      game.type_text(down)
    }

    // Go back to Skylight, and wait there for the blind.
    game.type_text("{up}{enter}{down}")
    _ = tasks.sleep(14s)
    wait_for(game, "The blind came down")
    expect_picture_of(game, Pane { moire: window_called("Skylight").moire, blind_rows: 2 })
  })
}

// Only what has changed is sent, so a cell could be left as it was in an earlier frame.
test "the terminal keeps up with the bands, late into a round" with scenarios {
  on_machine(["COLORTERM=truecolor"], () => {
    game = start_game()
    game.type_text(enter)
    var moire = house.kitchen.moire
    for _ in 0..4 {
      game.type_text("dds")
      moire = moire.slid(2).turned(-1)
      _ = tasks.sleep(9s)
      expect_picture_of(game, Pane { moire })
    }

    wait_for(game, "Time 36.")
  })
}
