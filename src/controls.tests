// What the keys do in a round. The list's are in menu.tests, V is in watch.tests, T is in
// practice.tests and Alt is in keyboard.tests.
import ./grid
import ./player { Player }
import ./typing { down, escape, kitchen_fall, left, right, up }

// ## Moving the gnat and the mesh

test "the arrows walk the gnat and stop it" {
  var player = Player.in_window("Kitchen")
  player.press(right)
  player.wait(12)
  player.press(left)
  player.wait(2)
  player.press(down)
  player.wait(11)
  expect player.round().gnat.cell.column == 18
  expect player.sees("Jam 1/4") and player.sees("Time 2.00 s")
}

test "up and space both hop" {
  var player = Player.in_window("Kitchen")
  player.press(each(up, " "))
  player.wait(3)
  expect player.round().gnat.cell.row == 7
}

test "the letters move the front mesh, even with Caps Lock on" {
  var player = Player.in_window("Kitchen")
  player.press(each("dddawws", "DDDAWWS"))
  front = player.round().pane.moire.front
  expect front.offset == 140 and front.angle == 11
  expect player.sees("Slide 0.14 mm   Turn +1.1°")
}

// ## Hopping while the bands move

fn Player.expect_rest_at(edit self, column: grid.Column, row: grid.Row) {
  @wait(20)
  @expect_gnat_at(column, row)
  expect @round().phase is :playing
}

test "a pillar that slides takes a climbing gnat with it" {
  (key, column) = each(("d", 10), ("a", 8))
  var player = Player.in_window("Bathroom")
  player.press(up + key + key)
  player.expect_gnat_at(9, 14)

  player.press(key)
  player.expect_gnat_at(column, 14)
  player.expect_rest_at(column, 11)
}

test "a pillar that turns takes a climbing gnat with it" {
  var player = Player.in_window("Bathroom")
  player.press(up + "www")
  player.expect_gnat_at(11, 14)
  player.expect_rest_at(11, 11)
}

test "a climbing gnat collects the jam that it's swept to" {
  var player = Player.in_window("Bathroom")
  for _ in 0..2 {
    player.press(up)
    player.wait(6)
  }

  player.expect_gnat_at(9, 8)
  expect player.sees("Jam 1/8")

  player.press(up + "d".repeat(22))
  player.expect_gnat_at(35, 8)
  expect player.sees("Jam 1/8")

  player.press("d")
  player.expect_gnat_at(37, 8)
  expect player.sees("Jam 2/8")
  player.expect_rest_at(37, 5)
}

test "a gnat that hops off the top of a ramp isn't swept along it" {
  var player = Player.in_window("Pantry")
  player.press(up + "a")
  player.expect_gnat_at(10, 14)
  expect player.round().pane.has_footing(grid.Cell(12, 14))
  player.expect_rest_at(10, 15)
}

// ## Starting again and quitting

test "after a fall, R starts the window afresh" {
  var player = Player.in_window("Kitchen")
  before = player.frame().runs()
  player.press(kitchen_fall)
  player.wait(3)
  expect player.sees("The gnat fell")

  player.press("r")
  expect player.frame().runs() == before
}

test "Q quits from the menu, but not from a round" {
  var player = Player.in_window("Kitchen")
  player.press("q")
  expect not player.session.has_quit()

  player.press(escape)
  player.press("q")
  expect player.session.has_quit()
}
