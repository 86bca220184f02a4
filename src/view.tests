// The clock, and what pauses it: P, Ctrl-Z and a terminal that's too small.
import tasks
import server/scenarios { HostProcess, start_command }
import ./game { WayOut, press, screen_of, start_game, wait_for }
import ./grid
import ./main { on_machine }
import ./player { Player }
import ./typing { Presses, Room, ctrl_z, down, enter, escape, keys_to_choose, right, up }

// ## The clock counts just the time that's played

test "P stops the clock" {
  var player = Player.in_window("Kitchen")
  player.press(up)
  player.wait(5)
  player.press("p")
  player.wait(5)
  expect player.sees("Paused") and player.sees("Time 0.40 s")
}

type UpToATick = Int where 0 <= it <= 80
type Interruption = nothing | pause | suspend | shrink | retry
data Spell { milliseconds: UpToATick, ended_by: Interruption }
type Spells = List<Spell> where it.size <= 8

test "the clock shows the whole ticks that were played, however that's split up" (spells: Spells) {
  var player = Player.in_window("Kitchen"), played = 0s
  for spell in spells {
    player.press(down)
    player.let_pass(1ms * spell.milliseconds)
    played += 1ms * spell.milliseconds
    match spell.ended_by {
      :nothing => {}
      :pause => {
        player.press("p")
        player.let_pass(130ms)
      }
      :suspend => {
        player.suspend_and_resume()
        player.let_pass(130ms)
      }
      :shrink => for size in [(40, 10), (80, 24)] {
        player.session.resize(size)
        player.let_pass(0s)
        player.let_pass(130ms)
      }
      :retry => {
        player.press("r")
        played = 0s
      }
    }

    expect player.round().time == 80ms * (played / 80ms)
  }
}

test "the parts of a tick on each side of Ctrl-Z add up" {
  var player = Player.in_window("Kitchen")
  for time in [3ms, 77ms] {
    player.press(down)
    player.let_pass(time)
    player.suspend_and_resume()
  }

  expect player.round().time == 80ms
}

test "pausing after every move doesn't hold the clock back" with scenarios {
  pause = each("p", ctrl_z)
  on_machine(() => {
    game = start_game()
    game.type_text(enter)
    for key in "da".repeat(10).chars {
      game.type_text("{key}")
      _ = tasks.sleep(62ms)
      game.type_text(pause)
      _ = tasks.sleep(1500ms)
    }

    wait_for(game, "Time 1.20 s")
  })
}

// ## Ctrl-Z

test "Ctrl-Z pauses a running round as P does, and changes no other" (
  room: Room,
  presses: Presses,
) {
  var player = Player.in_window(room.title)
  for pressed in presses {
    player.press(pressed.key)
    player.wait(1)
  }

  var expected = player.round()
  if expected.phase is :playing { expected.toggle_pause() }
  player.suspend_and_resume()
  player.wait(5)
  expect player.round() == expected
}

test "Ctrl-Z leaves the menu and a finished round as they were" {
  var player = Player.in_window("Kitchen")
  player.win_kitchen()
  player.press(each("", escape))
  before = player.frame().runs()
  player.press(ctrl_z)
  expect player.frame().runs() == before
}

fn gnat_on(game: HostProcess) -> grid.Cell? {
  for index, line in screen_of(game).text().lines() {
    if line.char_list().find('ж') is some(at) { return grid.Cell(at - 2, index - 2) }
  }

  none
}

// This machine doesn't stop a program, so Ctrl-Z comes straight back. test/suspend.py stops one.
test "a round comes back paused after Ctrl-Z, even with keys typed behind it" with scenarios {
  typed_behind = each("", "d", "p")
  on_machine(() => {
    game = start_game()
    press(game, keys_to_choose("Bathroom") + enter, "Jam 0/8")
    game.type_text(right)
    _ = tasks.sleep(100ms)
    for _ in 0..2 {
      game.type_text("{ctrl_z}{typed_behind}")
      _ = tasks.sleep(10s)
      screen = screen_of(game).text()
      expect screen.contains("Time 0.08 s") and screen.contains("Paused. Any move carries on.")
      expect gnat_on(game) == grid.Cell(10, 14)
    }

    game.type_text("p")
    _ = tasks.sleep(100ms)
    expect gnat_on(game) == grid.Cell(11, 14)
  })
}

// ## A terminal that's too small

test "a terminal that's too small pauses the round" {
  var player = Player.in_window("Kitchen")
  player.press(up)
  player.wait(5)
  player.session.resize(each((77, 24), (80, 23)))
  expect player.sees("at least 78 by 24")

  player.wait(5)
  player.session.resize((200, 60))
  player.wait(5)
  expect player.sees("Paused") and player.sees("Time 0.40 s")
}

test "on a terminal that's too small, Enter, Q and Esc do nothing, and Ctrl-C quits"
    with scenarios {
  request = "Make the terminal at least 78 by 24, or press Ctrl-C to quit."
  on_machine(() => {
    game = start_command("", has_terminal: true)
    game.resize(77, 24)
    wait_for(game, request)
    for key in [enter, "q", escape] {
      game.type_text(key)
      expect game.wait_for_exit(1s) is none
    }

    game.resize(78, 24)
    wait_for(game, "ж Kitchen")
    game.resize(77, 24)
    wait_for(game, request)
    expect WayOut.ctrl_c.end(game) == 130
  })
}
