// The list of windows, and the order that they're played in.
import ./player { Player }
import ./typing {
  Room, backspace, ctrl_a, down, enter, escape, keys_to_choose, left, right, up, window_called,
  with_alt,
}

// ## What the list shows

test "the menu lists every window, in front of bands that drift" {
  var player = Player()
  before = player.frame().text()
  expect house.all.all(window => before.contains(window.title))

  player.wait(10)
  expect player.frame().text() != before
}

test "the list stars a best time that's at or under par" {
  (over_par, has_star) = each((-80ms, true), (0s, true), (80ms, false))
  var player = Player([("Pantry", window_called("Pantry").par.time + over_par)])
  expect player.line_with("Pantry").contains("★") == has_star
  expect player.frame().text().count("★") == if has_star { 1 } else { 0 }
}

test "the street's line starts at the lowest number with no best time" {
  var player = Player([("Kitchen", 12s), ("No. 1", 9s), ("No. 2", 9s), ("No. 4", 9s)])
  expect player.sees("  No. 3 ") and player.sees("ж Kitchen         12.00 s")
}

test "the street's line starts at No. 1 once every number has a best time" {
  (won, title) = each((998, "No. 999 "), (999, "No. 1 "))
  var player = Player(List.filled_by(won, index => ("No. {index + 1}", 9s)))
  expect player.sees(title)
}

// ## The arrows

test "each window can be chosen, and its whole hint fits" {
  title = each(Room.all).title
  var player = Player.in_window(title)
  expect player.sees(window_called(title).hint)

  player.press(escape)
  expect player.sees("ж {title}")
}

test "above the first window is the street's line, and above that the last of the house" {
  var player = Player()
  for (key, title) in [(up, "No. 1"), (up, "Skylight"), (down, "No. 1"), (down, "Kitchen")] {
    player.press(key)
    expect player.sees("ж {title} ")
  }
}

test "the arrows step along the street and wrap around, but only on its line" {
  var player = Player()
  player.wait(5)
  before = player.frame().runs()
  player.press(each(left, right))
  expect player.frame().runs() == before

  player.press(up)
  for (key, number) in [(left, 999), (left, 998), (right, 999), (right, 1), (right, 2)] {
    player.press(key)
    expect player.sees("ж No. {number} ")
  }

  player.press(down + enter)
  player.press(escape)
  expect player.sees("ж Kitchen") and player.sees("  No. 2 ")
}

// ## Typing a number

test "digits choose a street window" {
  var player = Player()
  for (keys, number) in [
    ("4", 4),
    ("17", 417),
    ("2", 2),
    ("0", 20),
    (right, 21),
    ("0", 21),
    ("5", 5),
    ("000", 500),
    ("01", 1),
    (left, 999),
    (right, 1),
  ] {
    player.press(keys)
    player.wait(3)
    expect player.sees("ж No. {number} ")
  }
}

test "a digit goes to the street's line from any other, unless it's a 0" {
  title = each(Room.all).title
  var player = Player()
  player.press(keys_to_choose(title) + "0")
  expect player.sees("ж {title}")

  player.press("7")
  expect player.sees("ж No. 7 ")
}

test "any key but a digit ends a number, even one that does nothing else" {
  var player = Player()
  for keys in [
    "4",
    each("x", "\t", backspace, ctrl_a, with_alt("5"), up + down, "{enter}{escape}", "v{escape}"),
    "2",
  ] {
    player.press(keys)
  }

  expect player.sees("ж No. 2 ")
}

test "digits do nothing in a round or a run" {
  var player = Player()
  player.press(each(enter, "v"))
  before = player.frame().runs()
  player.press("417")
  expect player.frame().runs() == before

  player.press(escape)
  expect player.sees("ж Kitchen") and player.sees("  No. 1 ")
}

// ## From one window to the next

// Wins the round that's waiting, without drawing each frame.
fn Player.copy_par_run(edit self) {
  for beat in @round().window.par.run {
    if beat is some(move) { @app.apply(:move(move)) }
    for _ in 0..3 { @app.tick() }
  }

  expect @sees("All the jam")
}

test "Enter goes on to the next window, but only after a win" {
  var player = Player.in_window("Kitchen")
  player.press(enter)
  player.win_kitchen()
  expect player.sees("All the jam in 4.72 s")

  player.press(enter)
  expect player.sees("Pantry") and player.sees("Jam 0/6")
}

test "Enter after a win goes from Skylight to No. 1, on by number, and from No. 999 to Kitchen" {
  (keys, next, on_street) = each(
    (up + right + right + up, "No. 1", "No. 1"),
    (up + right, "No. 3", "No. 3"),
    (up + left, "Kitchen", "No. 999"),
  )
  var player = Player()
  player.press(keys + enter)
  player.copy_par_run()
  player.press(enter)
  expect player.round().window.title == next and player.sees("Time 0.00 s")

  player.press(escape)
  expect player.sees("ж {next} ") and player.sees("{on_street} ")
}

test "a number gives the same window and run, however it's reached" {
  var direct = Player(), roundabout = Player([("No. 1", 9s)])
  direct.press("417{enter}")
  for keys in ["9{enter}", up + up + enter] {
    roundabout.press(keys)
    roundabout.copy_par_run()
    roundabout.press(escape)
  }

  expect roundabout.sees("ж Attic")
  roundabout.press("416{right}{enter}")
  expect direct.sees("No. 417") and direct.frame().runs() == roundabout.frame().runs()

  direct.press("v")
  roundabout.press("v")
  while direct.app.is_playing() {
    direct.wait(1)
    roundabout.wait(1)
    expect direct.frame().runs() == roundabout.frame().runs()
  }
}
