// A key that's pressed with Alt does nothing, and a lone Esc still works.
import tasks
import server/scenarios { HostProcess }
import ./game { press, screen_of, shows, start_game, wait_for }
import ./main { on_machine }
import ./typing { ctrl_c, ctrl_z, enter, escape, right, up, with_alt }

// Each is sent behind an Esc. These are the keys that leave or quit, and those that could begin or
// end an escape sequence.
const keys_for_alt: [Str] = [
  escape,
  "q",
  "r",
  "v",
  enter,
  ctrl_c,
  ctrl_z,
  up,
  "{escape}OA",
  "[1;3A",
  "[27;3u",
  "{escape}[E",
  "[",
  "O",
  "]",
  "P",
  "\\",
  "é",
]

// The keys get there from the list, and leave the clock stopped.
table Place | keys: Str {
  list      | ""
  round     | enter
  run       | "vp"
  practice  | "vt"
}

// After the typing, the game has to be where it was, and each lone Esc has to go just one step out.
fn expect_to_stay(place: Place, type_into: fn(HostProcess)) {
  on_machine(() => {
    game = start_game()
    game.type_text(place.keys)
    _ = tasks.sleep(100ms)
    before = screen_of(game).text()
    type_into(game)
    expect game.wait_for_exit(100ms) is none
    if place is not :list {
      expect screen_of(game).text() == before
      game.type_text(escape)
      expect game.wait_for_exit(55ms) is none and shows(game, "choose")
    }

    game.type_text(escape)
    expect game.wait_for_exit(55ms) == 0
  })
}

// With no gap, this is what a terminal sends for Alt-Esc.
fn press_escape_twice(game: HostProcess, gap: Duration) {
  if gap == 0s {
    game.type_text(with_alt(escape))
  } else {
    game.type_text(escape)
    _ = tasks.sleep(gap)
    game.type_text(escape)
  }
}

// ## Alt with another key

test "Alt-D doesn't throw a round away" with scenarios {
  on_machine(() => {
    game = start_game()
    press(game, "{enter}{right}", "Jam 1/4")
    game.type_text(with_alt("d").repeat(2))
    expect game.wait_for_exit(1s) is none
    expect shows(game, "Jam 1/4")
  })
}

test "no key does anything with Alt, in the menu or in a round" with scenarios {
  is_in_round = each(false, true)
  on_machine(() => {
    game = start_game()
    if is_in_round { press(game, enter, "Jam 0/4") }
    for key in "abcdefghijklmnopqrstuvwxyzADWS0123456789 \t{enter}".chars {
      game.type_text(with_alt("{key}"))
      expect game.wait_for_exit(100ms) is none
    }

    wait_for(game, if is_in_round { "Time 0.00 s" } else { "ж Kitchen" })
  })
}

test "no two keys with Alt leave or quit, however close together" with scenarios {
  set_time_limit(120s)
  (place, gap) = (each(Place.all), each(0s, 30ms, 60ms))
  expect_to_stay(place, game => {
    for first in keys_for_alt {
      for second in keys_for_alt {
        game.type_text(with_alt(first))
        if gap > 0s { _ = tasks.sleep(gap) }
        game.type_text(with_alt(second))
        expect game.wait_for_exit(60ms) is none
      }
    }
  })
}

// ## Esc with another Esc

test "Alt-Esc or two quick presses of Esc don't leave a round, a run or practice" with scenarios {
  keys = each("{enter}p", "v", "vtp")
  on_machine(() => {
    game = start_game()
    game.type_text(keys)
    for gap in [0s, 10ms, 30ms] {
      press_escape_twice(game, gap)
      expect game.wait_for_exit(400ms) is none
    }

    expect shows(game, "Time 1.20 s")
    press(game, escape, "choose")
    expect game.wait_for_exit(1s) is none
  })
}

test "on the list, Alt-Esc or two quick Escs only end a number, and a lone Esc quits"
    with scenarios {
  gap = each(0s, 10ms, 30ms)
  on_machine(() => {
    game = start_game()
    press(game, "4", "ж No. 4 ")
    press_escape_twice(game, gap)
    expect game.wait_for_exit(1s) is none

    press(game, "1", "ж No. 1 ")
    game.type_text(escape)
    expect game.wait_for_exit(55ms) == 0
  })
}

type QuickGap = Int where 0 <= it < 50
type QuickGaps = List<QuickGap> where 1 <= it.size <= 8

test "Esc doesn't leave or quit while it's held down" (place: Place, gaps: QuickGaps)
    with scenarios {
  expect_to_stay(place, game => {
    game.type_text(escape)
    for gap in gaps {
      _ = tasks.sleep(1ms * gap)
      game.type_text(escape)
    }
  })
}
