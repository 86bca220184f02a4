// Watching a par run.
import tasks
import server/scenarios { read_file, write_file }
import ./best_times { BestTimes }
import ./game {
  file_with, kitchen_in, press, saved_file, screen_of, shows, start_game, type_par_run, wait_for,
}
import ./main { on_machine }
import ./player { Player }
import ./typing {
  Presses, Room, ctrl_z, down, enter, escape, keys_to_choose, kitchen_fall, left, right, up,
  window_called,
}

// Returns what's written along the bottom edge of the window, without its spaces.
fn Player.keys_shown(edit self) -> Text {
  @line_with("Watching").replace(" ", "").trim_prefix("╙Watching").trim_suffix("╜")
}

fn Player.lit_key(edit self) -> Text {
  @frame().runs()[20].filter(run => run.style.reverse).map(run => run.text).join("")
}

// ## Starting and leaving

test "V starts from the beginning, on the list and at any point in a round or a run" {
  var fresh = Player()
  fresh.press("v")
  fresh.wait(1)

  (keys, ticks) = each(
    (enter, 0),
    ("{enter}{right}", 15),
    ("{enter}{right}p", 1),
    (enter + kitchen_fall, 3),
    ("v", 9),
  )
  var player = Player()
  player.press(keys)
  player.wait(ticks)
  player.let_pass(30ms)
  player.press(each("v", "V"))
  player.let_pass(79ms)
  expect player.sees("Watching") and player.sees("Time 0.00 s")

  player.let_pass(1ms)
  expect player.frame().runs() == fresh.frame().runs()
}

test "R or Enter leaves a run for my own round in that window, and Esc for the list" {
  var player = Player.in_window("Pantry")
  before = player.frame().runs()
  player.press("v")
  for _ in 0..each(4, 120) { player.app.tick() }
  key = each("r", enter, escape)
  player.press(key)
  player.wait(2)
  expect if key == escape { player.sees("ж Pantry") } else { player.frame().runs() == before }
  expect player.app.best_times == BestTimes {}
}

// ## What is shown

test "V shows each key on the tick that the run presses it, below a true picture" {
  window = window_called(each("Kitchen", "Bathroom"))
  var player = Player.in_window(window.title), keys = List<Text>()
  player.press("v")
  for tick in 0..=window.par.time / 80ms {
    key = "{par.symbol(window.par.run[tick / 3])}"
    if tick % 3 == 0 { keys.push(key) }
    expect player.round().time == 80ms * tick
    expect player.keys_shown() == keys.last_items(30).join("")
    expect player.lit_key() == if key == "·" or tick % 3 == 2 { "" } else { key }
    if tick % 20 == 0 { player.expect_true_picture() }
    player.wait(1)
  }

  expect player.round().phase is :won and player.round().time == window.par.time
}

test "each screen shows the keys for watching, in 78 columns" {
  (keys, shown) = each(
    ("", "←→ 0-9 street number  Enter play  V watch par  Q quit"),
    (enter, " V watch "),
    ("v", "P pause  V watch again  R Enter play  Esc windows"),
  )
  var player = Player()
  player.session.resize((78, 24))
  player.press(keys)
  expect player.sees(shown)
}

// ## Pausing

type Interruption = pause | suspend | shrink

test "P, Ctrl-Z and a small terminal pause a run, and only P resumes it" {
  var player = Player()
  player.press("v")
  player.wait(9)
  before = player.round()
  match each(Interruption.all) {
    :pause => player.press("p")
    :suspend => player.suspend_and_resume()
    :shrink => for size in [(77, 24), (80, 24)] {
      player.session.resize(size)
      player.let_pass(0s)
    }
  }

  player.press("dawsq {up}{down}{left}{right}")
  player.wait(5)
  expect player.sees("Watching") and player.sees("Paused") and player.sees("Time 0.72 s")
  expect player.round().pane == before.pane and player.round().gnat == before.gnat

  player.press("p")
  expect player.round() == before
}

test "a run comes back paused after Ctrl-Z, and then ends in exactly its par" with scenarios {
  on_machine(() => {
    game = start_game()
    game.type_text(keys_to_choose("No. 12") + "v")
    _ = tasks.sleep(2040ms)
    game.type_text(ctrl_z)
    _ = tasks.sleep(5s)
    paused = screen_of(game)
    expect ["No. 12", "Watching", "Paused", "Time 2.00 s"].all(text => paused.text().contains(text))

    game.type_text("d")
    _ = tasks.sleep(1s)
    expect screen_of(game).runs() == paused.runs()

    game.type_text("p")
    _ = tasks.sleep(8s)
    wait_for(game, "Par is 10.48 s.")
    expect shows(game, "Time 10.48 s") and read_file(saved_file) is none
  })
}

// ## Pars and best times

test "whatever is pressed during a run, it ends in its par and sets no time" (
  room: Room,
  presses: Presses,
) {
  var player = Player.watching(room.title, 0s)
  for pressed in presses {
    player.press(pressed.key)
    player.wait(1)
  }

  if not player.app.is_playing() { player.press("p") }
  while player.app.is_playing() { player.app.tick() }
  expect player.round().phase is :won and player.round().time == player.round().window.par.time
  expect player.app.best_times == BestTimes {}
}

test "watching Kitchen ends in its par whatever I tap, and leaves my best time" with scenarios {
  (saved, best) = each((none, "-"), (some(kitchen_in(30_000)), "30.00 s"))
  on_machine(() => {
    if saved is some(contents) { write_file(saved_file, contents) }
    game = start_game()
    press(game, "v", "Watching")
    for _ in 0..20 {
      game.type_text("d{left}")
      _ = tasks.sleep(500ms)
    }

    // The run takes as long as its clock says.
    expect not shows(game, "Par is")
    _ = tasks.sleep(700ms)
    screen = screen_of(game).text()
    expect screen.contains("Par is 10.56 s. Press R to try it yourself.")
    expect screen.contains("Jam 4/4") and screen.contains("Time 10.56 s")

    press(game, escape, "Kitchen         {best.pad_start(7)}    10.56 s")
    game.type_text("q")
    expect game.wait_for_exit(5s) == 0 and read_file(saved_file) == saved
  })
}

test "copying the run that I watched wins in exactly its par, and earns a star" with scenarios {
  on_machine(() => {
    (game, other) = (start_game(), start_game())
    press(other, keys_to_choose("No. 999"), "No. 999               -    11.20 s")
    press(game, keys_to_choose("No. 999") + "v", "Watching")
    _ = tasks.sleep(12s)
    wait_for(game, "Par is 11.20 s. Press R to try it yourself.")
    expect read_file(saved_file) is none

    press(game, "r", "Jam 0/5")
    _ = tasks.sleep(1s)
    expect shows(game, "Time 0.00 s")

    type_par_run(game, window_called("No. 999"))
    wait_for(game, "All the jam in 11.20 s, your best time!")
    expect read_file(saved_file) == file_with([("No. 999", 11_200)])

    press(game, enter, "Kitchen")
    press(game, escape, "No. 999         11.20 s ★  11.20 s")
    wait_for(other, "No. 999         11.20 s ★  11.20 s")
  })
}
