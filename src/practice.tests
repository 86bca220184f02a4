// Taking over from a par run with T, and going back to that moment.
import tasks
import server/scenarios { read_file, write_file }
import ./best_times { BestTimes }
import ./game { kitchen_in, press, saved_file, screen_of, shows, start_game }
import ./house
import ./main { on_machine }
import ./player { Player }
import ./typing {
  Presses, Room, ctrl_z, down, enter, escape, keys_to_choose, kitchen_fall, left, right, up,
  window_called,
}

const your_turn = "Your turn. Any move carries on."

// ## Taking over

test "T hands me the window as it stands, and the run presses no more" {
  var player = Player.watching("Kitchen", 2s)
  watched = player.frame().runs()
  player.press(each("t", "T", "pt"))
  handed = player.frame().runs()
  expect handed[2..20] == watched[2..20] and not player.sees("Watching")
  player.expect_gnat_at(33, 7)
  player.expect_to_see(["Jam 1/4", "Time 2.00 s", "Slide 0.42 mm", your_turn])
  player.expect_to_see(["╙{"· ".repeat(38)}╜", "←→ walk", "R retry  Esc windows", " V watch "])
  player.expect_true_picture()

  player.let_pass(5s)
  expect player.frame().runs() == handed

  player.press("p")
  player.wait(5)
  player.expect_gnat_at(38, 7)
  player.expect_to_see(["Time 2.40 s", "Slide 0.42 mm", house.kitchen.hint])
}

test "a gnat that I take over in the middle of a hop finishes it" {
  var player = Player.watching("Bathroom", 80ms)
  player.press("t")
  player.expect_gnat_at(9, 13)

  player.press("p")
  player.wait(25)
  player.expect_gnat_at(9, 11)
  expect player.round().gnat.is_standing(player.round().pane)
  player.expect_to_see(["Time 2.08 s", "Jam 0/8"])
}

test "taking over at the very start keeps the run's first key" {
  var player = Player.watching("Kitchen", 0s)
  player.press("t")
  player.expect_to_see(["Time 0.00 s", your_turn])
  expect player.round().gnat.heading is :right
}

test "any move or P starts the clock after T, and a later pause is an ordinary one" {
  var player = Player.watching("Kitchen", 2s)
  player.press("t")
  player.suspend_and_resume()
  player.press("{enter}x4")
  expect player.sees(your_turn)

  player.press(each(left, right, up, down, " ", "a", "d", "w", "s", "p"))
  expect player.app.is_playing() and not player.sees(your_turn)

  if each(true, false) { player.press("p") } else { player.suspend_and_resume() }
  player.wait(2)
  player.expect_to_see(["Paused. Any move carries on.", "Time 2.00 s"])
}

test "T does nothing in a round that I started from the beginning" {
  var player = Player.in_window("Kitchen")
  player.press(each("", right, right + "p", kitchen_fall, "vtr", "v{enter}"))
  player.wait(3)
  before = (player.round(), player.frame().runs())
  player.press("t")
  expect (player.round(), player.frame().runs()) == before
}

test "T does nothing once the run has ended, and on the list it only ends a number" {
  var player = Player.watching("No. 12", 10480ms)
  before = player.frame().runs()
  player.press("t")
  expect player.frame().runs() == before
  expect player.sees("Par is 10.48 s. Press R to try it yourself.")

  for key in [escape, "4", "t", "1"] { player.press(key) }
  expect player.sees("ж No. 1 ")
}

test "the rest of a run's keys win in its par, wherever I take over" {
  window = each(house.all + [window_called("No. 999")])
  var watcher = Player.watching(window.title, 0s)
  while watcher.app.is_playing() {
    var app = copy watcher.app, tick = watcher.round().time / 80ms
    app.apply(:take_over)
    app.apply(:pause)
    while app.is_playing() {
      app.tick()
      tick += 1
      if tick % 3 == 0 and window.par.run.get(tick / 3) is some(some(move)) {
        app.apply(:move(move))
      }
    }

    expect app.screen is :practice(ended)
      and ended.round.phase is :won
      and ended.round.time == window.par.time
    expect app.best_times == BestTimes {}
    watcher.app.tick()
  }
}

// ## Going back

test "T again goes back to the moment at which I took over" {
  var player = Player.watching("Kitchen", 2s)
  player.press("pt")
  handed = player.frame().runs()
  player.press(down + "d")
  player.play_until(4s)
  player.expect_gnat_at(33, 7)
  expect player.sees("Slide 0.49 mm")

  player.press(each("t", "T"))
  player.wait(3)
  expect player.frame().runs() == handed

  player.press("p")
  player.wait(5)
  player.expect_gnat_at(38, 7)
}

test "going back after a fall puts the jam back, as often as I like" {
  var player = Player.watching("No. 2", 4s)
  for _ in 0..3 {
    player.press("t")
    player.expect_gnat_at(32, 2)
    player.expect_to_see(["Jam 2/9", "Time 4.00 s", your_turn])
    expect player.frame().text().count("●") == 7

    player.press("p")
    player.play_until(5520ms)
    player.expect_to_see(["Jam 3/9", "The gnat fell"])
  }
}

test "going back after the blind raises it again" {
  var player = Player.watching("Skylight", 4s)
  player.press("t")
  player.expect_to_see(["Jam 3/10", "Blind in 10 s"])

  player.press(down)
  player.play_until(14s)
  player.expect_to_see(["The blind came down", "▼"])

  player.press("t")
  player.expect_to_see(["Time 4.00 s", "Blind in 10 s"])
  expect player.round().pane.blind_rows == 0 and not player.sees("▼")
}

test "T goes back even after a win" {
  var player = Player.watching("Kitchen", 10480ms)
  player.press("t")
  handed = player.frame().runs()
  player.press("a")
  expect player.sees("All the jam")

  player.press("t")
  expect player.frame().runs() == handed
}

test "a round that I take over waits through Ctrl-Z, and falls alike each time" with scenarios {
  on_machine(() => {
    game = start_game()
    game.type_text(keys_to_choose("No. 2") + "v")
    _ = tasks.sleep(4040ms)
    for _ in 0..2 {
      press(game, "t", "Your turn. Any move carries on.")
      game.type_text(ctrl_z)
      _ = tasks.sleep(5s)
      screen = screen_of(game).text()
      expect ["Your turn", "Jam 2/9", "Time 4.00 s"].all(text => screen.contains(text))

      press(game, "p", "The gnat fell")
      expect shows(game, "Jam 3/9   Time 5.52 s")
    }
  })
}

type PartOfATick = Int where 0 <= it < 80

test "T goes back to the same moment whatever I do, down to the part of a tick" (
  room: Room,
  ticks: u8,
  before: PartOfATick,
  since: PartOfATick,
  presses: Presses,
) {
  // The shortest run in the house takes 107 ticks.
  time = 80ms * (ticks % 107)
  var player = Player.watching(room.title, time)
  player.let_pass(1ms * before)
  var expected = player.round()
  expected.toggle_pause()
  player.press("t")
  handed = player.frame().runs()

  for _ in 0..2 {
    expect player.round() == expected and player.frame().runs() == handed
    player.press("p")
    player.let_pass(79ms - 1ms * before)
    expect player.round().time == time

    player.let_pass(1ms)
    expect player.round().time == time + 80ms

    for pressed in presses {
      player.press(pressed.key)
      player.let_pass(1ms * since)
    }

    player.press("t")
  }
}

test "R forgets the moment of taking over, and a later T takes a new one" {
  var player = Player.watching("Kitchen", 2s)
  player.press("tr")
  player.expect_to_see(["Time 0.00 s", "Jam 0/4"])
  fresh = player.frame().runs()
  player.press("t")
  expect player.frame().runs() == fresh

  player.press("v")
  player.play_until(4s)
  player.press("t")
  player.expect_gnat_at(40, 4)
  expect player.sees("Jam 2/4")

  player.press("p")
  player.wait(13)
  player.press("t")
  player.expect_to_see(["Time 4.00 s", your_turn])
}

test "V, Esc and the next window forget the moment of taking over" {
  (keys, plain_keys) =
    each(("v", "v"), (escape, ""), ("a{enter}", keys_to_choose("Pantry") + enter))
  var player = Player.watching("Kitchen", 10480ms), plain = Player()
  player.press("t")
  player.press(keys)
  plain.press(plain_keys)
  expect player.app.screen == plain.app.screen and player.app.menu == plain.app.menu
}

// ## Best times

test "a win after T is only practice, whatever my best time, and Enter goes on" {
  saved: List<(Text, Duration)> = each([], [("Kitchen", 30s)], [("Kitchen", 10560ms)])
  var player = Player(saved)
  player.session.resize((78, 24))
  player.press("v")
  player.play_until(10480ms)
  player.press("tp")
  player.wait(1)

  // The run's own last key is a slide.
  player.press("a")
  expect player.sees("All the jam in 10.56 s, as practice. Press Enter for the next window.")

  player.press(enter)
  player.expect_to_see(["Pantry", "Time 0.00 s"])
  expect player.app.best_times == BestTimes { by_window: Map.of_pairs(saved) }
}

test "a win in practice saves no time and earns no star" with scenarios {
  (saved, best) = each((none, "-"), (some(kitchen_in(30_000)), "30.00 s"))
  on_machine(() => {
    if saved is some(contents) { write_file(saved_file, contents) }
    game = start_game()
    game.type_text("v")
    _ = tasks.sleep(10520ms)
    press(game, "t", "Time 10.48 s")
    press(game, "a", "All the jam in 10.48 s, as practice.")
    press(game, escape, "Kitchen         {best.pad_start(7)}    10.56 s")
    game.type_text("q")
    expect game.wait_for_exit(5s) == 0 and read_file(saved_file) == saved
  })
}

// ## Where T is offered

test "T is shown while a run is going or paused, and not once it has ended" {
  var player = Player.watching("Kitchen", 10480ms)
  player.session.resize((78, 24))
  for _ in 0..2 {
    expect player.sees("T take over  P pause  V watch again  R Enter play  Esc windows")
    player.press("p")
  }

  player.wait(1)
  expect player.sees("Par is") and not player.sees("take over")
}

test "T is shown all through practice, clear of the other messages, and in no other round" {
  var player = Player.watching("No. 2", 4s)
  player.session.resize((78, 24))
  player.last_save_failed = true
  for keys in ["t", "p", "p", "p"] {
    player.press(keys)
    player.wait(10)
    player.expect_to_see([" T go back ", " Your best times couldn't be saved. ", " V watch "])
    player.expect_true_picture()
  }

  expect player.sees("The gnat fell")
  player.press(each("r", "v", escape))
  expect not player.sees("go back")
}

test "a loss in practice offers T before R, in 78 columns" {
  (title, key, time, loss) = each(
    ("No. 2", "p", 5520ms, "The gnat fell out of the window."),
    ("Skylight", down, 14s, "The blind came down on the jam."),
  )
  var player = Player.watching(title, 4s)
  player.session.resize((78, 24))
  player.press("t" + key)
  player.play_until(time)
  expect player.line_with(loss).trim() == "{loss} Press T to go back, or R to start again."
}

test "a loss in my own round offers R" {
  var player = Player.in_window("Bathroom")
  player.press(right)
  player.play_until(560ms)
  expect player.line_with("fell").trim() == "The gnat fell out of the window. Press R to try again."
}

test "after any loss, the first key that's offered goes back to where that try began" (
  room: Room,
  taken_over_at: u8?,
  presses: Presses,
) {
  var player = Player.in_window(room.title)
  player.session.resize((78, 24))
  if taken_over_at is some(ticks) {
    player.press("v")
    player.play_until(80ms * (ticks % 107))
    player.press("t")
  }

  began = player.frame().runs()
  for pressed in presses {
    player.press(pressed.key)
    player.wait(1)
  }

  if not player.app.is_playing() { player.press("p") }
  while player.app.is_playing() { player.app.tick() }
  if player.round().phase is :won { return }

  (_, some(advice)) = player.line_with("Press ").cut_text("Press ") else panic("it has Press")
  player.press(advice.first_bytes(1))
  expect player.frame().runs() == began and advice.trim().ends_with("again.")
}
