// A Session runs the view with no terminal.
import ./grid
import ./player { Player, shade_of }
import ./typing {
  Presses, Room, backspace, ctrl_a, ctrl_z, down, enter, escape, keys_to_choose, kitchen_fall, left,
  right, up, window_called, with_alt,
}
import ./windows

test "a round shows its jam, its clocks and its keys" {
  var player = Player.in_window("Kitchen")
  player.wait(5)
  expect player.sees(each("Kitchen", "Jam 0/4", "Time 0.00 s", "Blind in 43 s", "R retry  Esc"))
}

test "the arrows walk the gnat and stop it" {
  var player = Player.in_window("Kitchen")
  player.press(right)
  player.wait(12)
  player.press(left)
  player.wait(2)
  player.press(down)
  player.wait(11)
  expect player.round().gnat.cell.column == 18
  expect player.sees("Jam 1/4") and player.sees("Time 2.00 s")
}

test "up and space both hop" {
  var player = Player.in_window("Kitchen")
  player.press(each(up, " "))
  player.wait(3)
  expect player.round().gnat.cell.row == 7
}

fn Player.expect_rest_at(edit self, column: grid.Column, row: grid.Row) {
  @wait(20)
  @expect_gnat_at(column, row)
  expect @round().phase is :playing
}

test "a pillar that slides takes a climbing gnat with it" {
  (key, column) = each(("d", 10), ("a", 8))
  var player = Player.in_window("Bathroom")
  player.press(up + key + key)
  player.expect_gnat_at(9, 14)

  player.press(key)
  player.expect_gnat_at(column, 14)
  player.expect_rest_at(column, 11)
}

test "a pillar that turns takes a climbing gnat with it" {
  var player = Player.in_window("Bathroom")
  player.press(up + "www")
  player.expect_gnat_at(11, 14)
  player.expect_rest_at(11, 11)
}

test "a climbing gnat collects the jam that it's swept to" {
  var player = Player.in_window("Bathroom")
  for _ in 0..2 {
    player.press(up)
    player.wait(6)
  }

  player.expect_gnat_at(9, 8)
  expect player.sees("Jam 1/8")

  player.press(up + "d".repeat(22))
  player.expect_gnat_at(35, 8)
  expect player.sees("Jam 1/8")

  player.press("d")
  player.expect_gnat_at(37, 8)
  expect player.sees("Jam 2/8")
  player.expect_rest_at(37, 5)
}

test "a gnat that hops off the top of a ramp isn't swept along it" {
  var player = Player.in_window("Pantry")
  player.press(up + "a")
  player.expect_gnat_at(10, 14)
  expect player.round().pane.has_footing(grid.Cell(12, 14))
  player.expect_rest_at(10, 15)
}

test "the letters move the front mesh, even with Caps Lock on" {
  var player = Player.in_window("Kitchen")
  player.press(each("dddawws", "DDDAWWS"))
  front = player.round().pane.moire.front
  expect front.offset == 140 and front.angle == 11
  expect player.sees("Slide 0.14 mm   Turn +1.1°")
}

test "A undoes D, down to each cell's color" {
  var player = Player.in_window("Kitchen")
  before = player.frame().runs()
  player.press("ddddd")
  expect player.frame().runs() != before

  player.press("aaaaa")
  expect player.frame().runs() == before
}

test "after a fall, R starts the window afresh" {
  var player = Player.in_window("Kitchen")
  before = player.frame().runs()
  player.press(kitchen_fall)
  player.wait(3)
  expect player.sees("The gnat fell")

  player.press("r")
  expect player.frame().runs() == before
}

test "P stops the clock" {
  var player = Player.in_window("Kitchen")
  player.press(up)
  player.wait(5)
  player.press("p")
  player.wait(5)
  expect player.sees("Paused") and player.sees("Time 0.40 s")
}

test "a terminal that's too small pauses the round" {
  var player = Player.in_window("Kitchen")
  player.press(up)
  player.wait(5)
  player.session.resize(each((77, 24), (80, 23)))
  expect player.sees("at least 78 by 24")

  player.wait(5)
  player.session.resize((200, 60))
  player.wait(5)
  expect player.sees("Paused") and player.sees("Time 0.40 s")
}

type UpToATick = Int where 0 <= it <= 80
type Interruption = nothing | pause | suspend | shrink | retry
data Spell { milliseconds: UpToATick, ended_by: Interruption }
type Spells = List<Spell> where it.size <= 8

test "the clock shows the whole ticks that were played, however that's split up" (spells: Spells) {
  var player = Player.in_window("Kitchen"), played = 0s
  for spell in spells {
    player.press(down)
    player.let_pass(1ms * spell.milliseconds)
    played += 1ms * spell.milliseconds
    match spell.ended_by {
      :nothing => {}
      :pause => {
        player.press("p")
        player.let_pass(130ms)
      }
      :suspend => {
        player.suspend_and_resume()
        player.let_pass(130ms)
      }
      :shrink => for size in [(40, 10), (80, 24)] {
        player.session.resize(size)
        player.let_pass(0s)
        player.let_pass(130ms)
      }
      :retry => {
        player.press("r")
        played = 0s
      }
    }

    expect player.round().time == 80ms * (played / 80ms)
  }
}

test "the parts of a tick on each side of Ctrl-Z add up" {
  var player = Player.in_window("Kitchen")
  for time in [3ms, 77ms] {
    player.press(down)
    player.let_pass(time)
    player.suspend_and_resume()
  }

  expect player.round().time == 80ms
}

test "the menu lists every window, in front of bands that drift" {
  var player = Player()
  before = player.frame().text()
  expect windows.all.all(window => before.contains(window.title))

  player.wait(10)
  expect player.frame().text() != before
}

test "each window can be chosen, and its whole hint fits" {
  title = each(Room.all).title
  var player = Player.in_window(title)
  expect player.sees(window_called(title).hint)

  player.press(escape)
  expect player.sees("ж {title}")
}

test "above the first window is the street's line, and above that the last of the house" {
  var player = Player()
  for (key, title) in [(up, "No. 1"), (up, "Skylight"), (down, "No. 1"), (down, "Kitchen")] {
    player.press(key)
    expect player.sees("ж {title} ")
  }
}

test "Q quits from the menu, but not from a round" {
  var player = Player.in_window("Kitchen")
  player.press("q")
  expect not player.session.has_quit()

  player.press(escape)
  player.press("q")
  expect player.session.has_quit()
}

test "Enter goes on to the next window, but only after a win" {
  var player = Player.in_window("Kitchen")
  player.press(enter)
  player.win_kitchen()
  expect player.sees("All the jam in 4.72 s")

  player.press(enter)
  expect player.sees("Pantry") and player.sees("Jam 0/6")
}

test "Ctrl-Z leaves the menu and a finished round as they were" {
  var player = Player.in_window("Kitchen")
  player.win_kitchen()
  player.press(each("", escape))
  before = player.frame().runs()
  player.press(ctrl_z)
  expect player.frame().runs() == before
}

test "a faster win sets the best time, and a slower one or a fall doesn't" {
  var player = Player.in_window("Kitchen")
  expect player.sees("Best -")

  for (delay, message, best) in [
    (2, "4.88 s, your best time!", "Best 4.88 s"),
    (0, "4.72 s, your best time!", "Best 4.72 s"),
    (1, "4.80 s!", "Best 4.72 s"),
  ] {
    player.press("r{down}")
    player.wait(delay)
    player.win_kitchen()
    expect player.sees(message) and player.sees(best)
  }

  player.press("r" + kitchen_fall)
  player.wait(3)
  player.press(escape)
  expect player.sees("Kitchen          4.72 s")
}

test "a round and the list show the par beside the best time, in 78 columns" {
  var player = Player([("Skylight", 12720ms)])
  player.session.resize((78, 24))
  expect player.sees("Skylight        12.72 s    12.64 s")

  player.press(keys_to_choose("Skylight") + enter)
  expect player.sees("Jam 0/10  Time 0.00 s   Blind in 14 s  Best 12.72 s  Par 12.64 s")
}

test "the list stars a best time that's at or under par" {
  (over_par, has_star) = each((-80ms, true), (0s, true), (80ms, false))
  var player = Player([("Pantry", window_called("Pantry").par.time + over_par)])
  expect player.line_with("Pantry").contains("★") == has_star
  expect player.frame().text().count("★") == if has_star { 1 } else { 0 }
}

test "just the supporting cells are dark, from a round's start until the blind ends it" {
  var player = Player.in_window(each(Room.all).title)

  // Each of these takes about a second, and no window lasts for a minute.
  for _ in 0..60 {
    if player.round().is_over() { break }
    for key in ["d", "a", "w", "s"] {
      player.expect_true_picture()
      player.press(key)
      player.wait(3)
    }
  }

  expect player.round().phase is :blind_came_down
  player.expect_true_picture()
}

test "no message covers the window, at any size of terminal" {
  var player = Player.in_window("Kitchen")
  player.session.resize(each((78, 24), (81, 25), (200, 60)))
  player.last_save_failed = true
  player.press(up)
  player.wait(1)
  player.press("p")
  expect player.sees("Paused") and player.sees("couldn't be saved")
  player.expect_true_picture()

  player.press("r" + kitchen_fall)
  player.wait(3)
  expect player.sees("The gnat fell")
  player.expect_true_picture()

  player.press("r")
  player.win_kitchen()
  expect player.sees("your best time!")
  player.expect_true_picture()
}

test "just the supporting cells are dark, whatever is pressed" (room: Room, presses: Presses) {
  var player = Player.in_window(room.title)
  for pressed in presses {
    player.press(pressed.key)
    player.wait(1)
  }

  player.expect_true_picture()
}

test "Ctrl-Z pauses a running round as P does, and changes no other" (
  room: Room,
  presses: Presses,
) {
  var player = Player.in_window(room.title)
  for pressed in presses {
    player.press(pressed.key)
    player.wait(1)
  }

  var expected = player.round()
  if expected.phase is :playing { expected.toggle_pause() }
  player.suspend_and_resume()
  player.wait(5)
  expect player.round() == expected
}

test "the street's line starts at the lowest number with no best time" {
  var player = Player([("Kitchen", 12s), ("No. 1", 9s), ("No. 2", 9s), ("No. 4", 9s)])
  expect player.sees("  No. 3 ") and player.sees("ж Kitchen         12.00 s")
}

test "the street's line starts at No. 1 once every number has a best time" {
  (won, title) = each((998, "No. 999 "), (999, "No. 1 "))
  var player = Player(List.filled_by(won, index => ("No. {index + 1}", 9s)))
  expect player.sees(title)
}

test "the arrows step along the street and wrap around, but only on its line" {
  var player = Player()
  player.wait(5)
  before = player.frame().runs()
  player.press(each(left, right))
  expect player.frame().runs() == before

  player.press(up)
  for (key, number) in [(left, 999), (left, 998), (right, 999), (right, 1), (right, 2)] {
    player.press(key)
    expect player.sees("ж No. {number} ")
  }

  player.press(down + enter)
  player.press(escape)
  expect player.sees("ж Kitchen") and player.sees("  No. 2 ")
}

test "digits choose a street window" {
  var player = Player()
  for (keys, number) in [
    ("4", 4),
    ("17", 417),
    ("2", 2),
    ("0", 20),
    (right, 21),
    ("0", 21),
    ("5", 5),
    ("000", 500),
    ("01", 1),
    (left, 999),
    (right, 1),
  ] {
    player.press(keys)
    player.wait(3)
    expect player.sees("ж No. {number} ")
  }
}

test "a digit goes to the street's line from any other, unless it's a 0" {
  title = each(Room.all).title
  var player = Player()
  player.press(keys_to_choose(title) + "0")
  expect player.sees("ж {title}")

  player.press("7")
  expect player.sees("ж No. 7 ")
}

test "any key but a digit ends a number, even one that does nothing else" {
  var player = Player()
  for keys in [
    "4",
    each("x", "\t", backspace, ctrl_a, with_alt("5"), up + down, "{enter}{escape}", "v{escape}"),
    "2",
  ] {
    player.press(keys)
  }

  expect player.sees("ж No. 2 ")
}

test "digits do nothing in a round or a run" {
  var player = Player()
  player.press(each(enter, "v"))
  before = player.frame().runs()
  player.press("417")
  expect player.frame().runs() == before

  player.press(escape)
  expect player.sees("ж Kitchen") and player.sees("  No. 1 ")
}

test "a street window's countdown adds its highest drop's rows to the blind's wait" {
  var player = Player.in_window("No. 143")
  expect player.round().jam.map(drop => Int(drop.row)).min() == 2
  expect player.sees("Par 8.40 s") and player.sees("Blind in 20 s")
}

test "a number gives the same window and run, however it's reached" {
  var direct = Player(), roundabout = Player([("No. 1", 9s)])
  direct.press("417{enter}")
  for keys in ["9{enter}", up + up + enter] {
    roundabout.press(keys)
    roundabout.copy_par_run()
    roundabout.press(escape)
  }

  expect roundabout.sees("ж Attic")
  roundabout.press("416{right}{enter}")
  expect direct.sees("No. 417") and direct.frame().runs() == roundabout.frame().runs()

  direct.press("v")
  roundabout.press("v")
  while direct.app.is_playing() {
    direct.wait(1)
    roundabout.wait(1)
    expect direct.frame().runs() == roundabout.frame().runs()
  }
}

// Wins the round that's waiting, without drawing each frame.
fn Player.copy_par_run(edit self) {
  for beat in @round().window.par.run {
    if beat is some(move) { @app.apply(:move(move)) }
    for _ in 0..3 { @app.tick() }
  }

  expect @sees("All the jam")
}

test "Enter after a win goes from Skylight to No. 1, on by number, and from No. 999 to Kitchen" {
  (keys, next, on_street) = each(
    (up + right + right + up, "No. 1", "No. 1"),
    (up + right, "No. 3", "No. 3"),
    (up + left, "Kitchen", "No. 999"),
  )
  var player = Player()
  player.press(keys + enter)
  player.copy_par_run()
  player.press(enter)
  expect player.round().window.title == next and player.sees("Time 0.00 s")

  player.press(escape)
  expect player.sees("ж {next} ") and player.sees("{on_street} ")
}

test "a street window shows its hint, and a true picture" {
  title = each("No. 1", "No. 2", "No. 3")
  var player = Player.in_window(title)
  player.session.resize((78, 24))
  expect player.sees(window_called(title).hint)
  player.expect_true_picture()
}

test "the gauge follows each slide and turn, as far as the mesh's stop" {
  var player = Player()
  player.press(" ")
  player.wait(5)
  player.expect_to_see(["Kitchen", "Time 0.00 s"])

  player.press("a")
  expect player.sees("Slide 0.93 mm")

  player.press("d")
  expect player.sees("Slide 0.00 mm")

  player.press("w".repeat(12))
  player.expect_to_see(["Turn +2.0°", "↑ 29 times as far"])

  player.press("s")
  player.expect_to_see(["Turn +1.9°", "↑ 30 times as far"])
}

// Returns each cell's glyph and style, row by row, on a terminal of 80 by 24.
fn Player.cells(edit self) -> List<List<(Char, tui.Style)>> {
  @frame().runs()[2..20].map(runs => {
    copy runs.flat_map(run => run.text.char_list().map(glyph => (glyph, run.style)))[2..78]
  })
}

test "meshes that match make no bands, so the gnat falls out and is no longer drawn" {
  var player = Player.in_window("Kitchen")
  player.press("s".repeat(10) + "p")
  expect player.sees("Slide 0.00 mm   Turn +0.0°   The meshes match, so there are no bands")
  cells = player.cells()
  expect cells.all(row => row.all(((glyph, style)) => shade_of(glyph, style) == '.'))
  expect cells[15][8].0 == 'Ж'

  player.press("p")
  player.wait(3)
  player.expect_to_see(["Time 0.24 s", "The gnat fell out of the window."])
  expect not player.sees("Ж") and not player.sees("ж")
}

fn Player.color_of(edit self, text: Str) -> tui.Color {
  runs = @frame().runs().flat_map(line => line)
  (runs.first_where(run => run.text.contains(text)) else panic("{text} isn't shown")).style.color
}

test "the blind's countdown turns red under 5 s, and the round is lost at 0" {
  var player = Player.in_window("Skylight")
  player.press(down)
  player.play_until(8960ms)
  expect player.color_of("Blind in 6 s") == tui.Style {}.color

  player.play_until(9040ms)
  expect player.color_of("Blind in 5 s") is :red

  player.play_until(14s)
  expect player.sees("Blind in 0 s") and player.round().phase is :blind_came_down
}
