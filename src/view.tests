// A Session runs the view with no terminal.
import ./grid
import ./player { Player }
import ./typing { Presses, Room, ctrl_z, down, escape, kitchen_fall, left, right, up }

test "the arrows walk the gnat and stop it" {
  var player = Player.in_window("Kitchen")
  player.press(right)
  player.wait(12)
  player.press(left)
  player.wait(2)
  player.press(down)
  player.wait(11)
  expect player.round().gnat.cell.column == 18
  expect player.sees("Jam 1/4") and player.sees("Time 2.00 s")
}

test "up and space both hop" {
  var player = Player.in_window("Kitchen")
  player.press(each(up, " "))
  player.wait(3)
  expect player.round().gnat.cell.row == 7
}

fn Player.expect_rest_at(edit self, column: grid.Column, row: grid.Row) {
  @wait(20)
  @expect_gnat_at(column, row)
  expect @round().phase is :playing
}

test "a pillar that slides takes a climbing gnat with it" {
  (key, column) = each(("d", 10), ("a", 8))
  var player = Player.in_window("Bathroom")
  player.press(up + key + key)
  player.expect_gnat_at(9, 14)

  player.press(key)
  player.expect_gnat_at(column, 14)
  player.expect_rest_at(column, 11)
}

test "a pillar that turns takes a climbing gnat with it" {
  var player = Player.in_window("Bathroom")
  player.press(up + "www")
  player.expect_gnat_at(11, 14)
  player.expect_rest_at(11, 11)
}

test "a climbing gnat collects the jam that it's swept to" {
  var player = Player.in_window("Bathroom")
  for _ in 0..2 {
    player.press(up)
    player.wait(6)
  }

  player.expect_gnat_at(9, 8)
  expect player.sees("Jam 1/8")

  player.press(up + "d".repeat(22))
  player.expect_gnat_at(35, 8)
  expect player.sees("Jam 1/8")

  player.press("d")
  player.expect_gnat_at(37, 8)
  expect player.sees("Jam 2/8")
  player.expect_rest_at(37, 5)
}

test "a gnat that hops off the top of a ramp isn't swept along it" {
  var player = Player.in_window("Pantry")
  player.press(up + "a")
  player.expect_gnat_at(10, 14)
  expect player.round().pane.has_footing(grid.Cell(12, 14))
  player.expect_rest_at(10, 15)
}

test "the letters move the front mesh, even with Caps Lock on" {
  var player = Player.in_window("Kitchen")
  player.press(each("dddawws", "DDDAWWS"))
  front = player.round().pane.moire.front
  expect front.offset == 140 and front.angle == 11
  expect player.sees("Slide 0.14 mm   Turn +1.1°")
}

test "after a fall, R starts the window afresh" {
  var player = Player.in_window("Kitchen")
  before = player.frame().runs()
  player.press(kitchen_fall)
  player.wait(3)
  expect player.sees("The gnat fell")

  player.press("r")
  expect player.frame().runs() == before
}

test "P stops the clock" {
  var player = Player.in_window("Kitchen")
  player.press(up)
  player.wait(5)
  player.press("p")
  player.wait(5)
  expect player.sees("Paused") and player.sees("Time 0.40 s")
}

test "a terminal that's too small pauses the round" {
  var player = Player.in_window("Kitchen")
  player.press(up)
  player.wait(5)
  player.session.resize(each((77, 24), (80, 23)))
  expect player.sees("at least 78 by 24")

  player.wait(5)
  player.session.resize((200, 60))
  player.wait(5)
  expect player.sees("Paused") and player.sees("Time 0.40 s")
}

type UpToATick = Int where 0 <= it <= 80
type Interruption = nothing | pause | suspend | shrink | retry
data Spell { milliseconds: UpToATick, ended_by: Interruption }
type Spells = List<Spell> where it.size <= 8

test "the clock shows the whole ticks that were played, however that's split up" (spells: Spells) {
  var player = Player.in_window("Kitchen"), played = 0s
  for spell in spells {
    player.press(down)
    player.let_pass(1ms * spell.milliseconds)
    played += 1ms * spell.milliseconds
    match spell.ended_by {
      :nothing => {}
      :pause => {
        player.press("p")
        player.let_pass(130ms)
      }
      :suspend => {
        player.suspend_and_resume()
        player.let_pass(130ms)
      }
      :shrink => for size in [(40, 10), (80, 24)] {
        player.session.resize(size)
        player.let_pass(0s)
        player.let_pass(130ms)
      }
      :retry => {
        player.press("r")
        played = 0s
      }
    }

    expect player.round().time == 80ms * (played / 80ms)
  }
}

test "the parts of a tick on each side of Ctrl-Z add up" {
  var player = Player.in_window("Kitchen")
  for time in [3ms, 77ms] {
    player.press(down)
    player.let_pass(time)
    player.suspend_and_resume()
  }

  expect player.round().time == 80ms
}

test "Q quits from the menu, but not from a round" {
  var player = Player.in_window("Kitchen")
  player.press("q")
  expect not player.session.has_quit()

  player.press(escape)
  player.press("q")
  expect player.session.has_quit()
}

test "Ctrl-Z leaves the menu and a finished round as they were" {
  var player = Player.in_window("Kitchen")
  player.win_kitchen()
  player.press(each("", escape))
  before = player.frame().runs()
  player.press(ctrl_z)
  expect player.frame().runs() == before
}

test "Ctrl-Z pauses a running round as P does, and changes no other" (
  room: Room,
  presses: Presses,
) {
  var player = Player.in_window(room.title)
  for pressed in presses {
    player.press(pressed.key)
    player.wait(1)
  }

  var expected = player.round()
  if expected.phase is :playing { expected.toggle_pause() }
  player.suspend_and_resume()
  player.wait(5)
  expect player.round() == expected
}
