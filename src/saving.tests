// When the best times are saved. storage.tests has crashes and a failing disk.
import json { Json }
import sim
import system { FakeDisk }
import unix
import server/scenarios {
  HostProcess, becomes_true, main_host, power_loss, read_file, remove_file, write_file,
}
import ./game {
  WayOut, file_with, kitchen_in, press, quit, saved_file, screen_of, shows, spaced_out, start_game,
  type_par_run, wait_for, win_kitchen,
}
import ./house
import ./main { on_machine }
import ./typing { ctrl_c, ctrl_z, enter, escape, kitchen_fall }

// ## At each new best time

test "a best time is there in the next game, even after a kill" with scenarios {
  on_machine(() => {
    first = start_game()
    win_kitchen(first)
    first.signal(:kill)
    expect read_file(saved_file) == kitchen_in(4720)
    press(start_game(), enter, "Best 4.72 s")
  })
}

test "every new best time is saved at once, and not only a game's first" with scenarios {
  earlier = each(none, some(kitchen_in(9000)))
  on_machine(() => {
    if earlier is some(contents) { write_file(saved_file, contents) }
    game = start_game()
    for (delay, best) in [(1600ms, 6320), (800ms, 5520), (1600ms, 5520), (0s, 4720)] {
      win_kitchen(game, delay)
      expect read_file(saved_file) == kitchen_in(best)
    }

    power_loss()
    expect read_file(saved_file) == kitchen_in(4720)
  })
}

test "a game with no win saves nothing" with scenarios {
  on_machine(() => {
    game = start_game()
    press(game, enter + kitchen_fall, "The gnat fell")
    expect quit(game) == 0 and read_file(saved_file) is none
  })
}

test "a win that ties my best time is called the best, and writes nothing" with scenarios {
  saved = spaced_out(kitchen_in(10_560))
  on_machine(() => {
    write_file(saved_file, saved)
    game = start_game()
    game.type_text(enter)
    type_par_run(game, house.kitchen)
    wait_for(game, "All the jam in 10.56 s, your best time!")
    expect WayOut.ctrl_c.end(game) == 130 and read_file(saved_file) == saved
  })
}

test "a time for a window that doesn't exist isn't shown, and stays in the file" with scenarios {
  on_machine(() => {
    write_file(saved_file, file_with([("Kitchen", 30_000), ("Cellar", 5000)]))
    game = start_game()
    expect not shows(game, "Cellar")

    game.type_text(enter)
    type_par_run(game, house.kitchen)
    wait_for(game, "All the jam in 10.56 s")
    expect read_file(saved_file) == file_with([("Kitchen", 10_560), ("Cellar", 5000)])
  })
}

// ## Beside other games

test "a slower win in another game doesn't replace the best time" with scenarios {
  on_machine(() => {
    (fast, slow) = (start_game(), start_game())
    win_kitchen(fast)
    win_kitchen(slow, delay: 800ms)
    expect quit(fast) == 0 and quit(slow) == 0
    expect read_file(saved_file) == kitchen_in(4720)
  })
}

test "a win that another game has beaten isn't called the best time" with scenarios {
  on_machine(() => {
    (fast, slow) = (start_game(), start_game())
    win_kitchen(fast)
    win_kitchen(slow, delay: 800ms)
    expect shows(slow, "All the jam in 5.52 s!")
    expect shows(slow, "Best 4.72 s")

    // Not even for one frame.
    expect not slow.terminal_output().contains("your best time")
  })
}

type Dawdle = Int where 0 <= it <= 2
data Turn { is_second_game: Bool, extra_ticks: Dawdle }
type Turns = List<Turn> where it.size <= 4

test "games that take turns agree on the best time" (turns: Turns) with scenarios {
  set_time_limit(120s)
  on_machine(() => {
    (first, second) = (start_game(), start_game())
    var best = 1h
    for turn in turns {
      (game, other) = if turn.is_second_game { (second, first) } else { (first, second) }
      delay = 80ms * turn.extra_ticks
      time = 4720ms + delay
      best = min(best, time)
      shown = "Best {best.float_seconds().to_fixed(2)} s"

      win_kitchen(game, delay)
      screen = screen_of(game).text()
      expect screen.contains(shown) and screen.contains("your best time!") == (time == best)
      expect read_file(saved_file) == kitchen_in(best.ms())
      press(other, "r{enter}", shown)
    }
  })
}

// ## After a save has failed

fn start_game_with_failed_save(delay: Duration = 0s) -> HostProcess {
  game = start_game()
  main_host().edit_disk(disk => { disk.free_bytes = 0 })
  win_kitchen(game, delay)
  wait_for(game, "couldn't be saved")
  game
}

fn make_room_on_disk() {
  main_host().edit_disk(disk => { disk.free_bytes = 1 << 20 })
}

test "a time that can't be saved is reported, and tried again at the end" with scenarios {
  has_room_later = each(true, false)
  on_machine(() => {
    game = start_game_with_failed_save()
    if has_room_later {
      make_room_on_disk()
      expect quit(game) == 0 and read_file(saved_file) == kitchen_in(4720)
    } else {
      expect quit(game) == 1 and game.terminal_output().contains("can't save the best times")
    }
  })
}

test "a failed save is tried again with the next best time, and not before" with scenarios {
  on_machine(() => {
    game = start_game_with_failed_save(delay: 800ms)
    make_room_on_disk()
    _ = tasks.sleep(10s)
    expect read_file(saved_file) is none

    win_kitchen(game)
    expect read_file(saved_file) == kitchen_in(4720)
    expect not shows(game, "couldn't be saved")
  })
}

test "a failed save is tried again at Ctrl-C or a signal" with scenarios {
  signal = each(none, some(unix.SignalKind.term), some(unix.SignalKind.hup))
  on_machine(() => {
    game = start_game_with_failed_save()
    make_room_on_disk()
    if signal is some(kind) { game.signal(kind) } else { game.type_text(ctrl_c) }
    expect game.wait_for_exit(5s) is not none
    expect read_file(saved_file) == kitchen_in(4720)
  })
}

test "a failed save is tried again at Ctrl-Z" with scenarios {
  on_machine(() => {
    game = start_game_with_failed_save()
    make_room_on_disk()
    game.type_text(ctrl_z)
    expect becomes_true(5s, () => not shows(game, "couldn't be saved"))
    expect read_file(saved_file) == kitchen_in(4720)
  })
}

// ## When the file changes during a game

// Counts every write, sync, rename and so on.
fn disk_changes() -> Int {
  var count = 0
  main_host().edit_disk(disk => { count = disk.changes_tried })
  count
}

test "a file that's damaged during a game is left alone" with scenarios {
  on_machine(() => {
    game = start_game()
    write_file(saved_file, "shopping list")
    win_kitchen(game)
    wait_for(game, "couldn't be saved")
    expect quit(game) == 1 and read_file(saved_file) == "shopping list"
  })
}

test "a file that's damaged after a save is left alone, and the last save fails" with scenarios {
  on_machine(() => {
    game = start_game()
    win_kitchen(game)
    write_file(saved_file, "junk")
    expect quit(game) == 1 and game.terminal_output().contains("can't save the best times")
    expect read_file(saved_file) == "junk"
  })
}

test "a best time is put back in a file that an older copy has replaced" with scenarios {
  (copied, best) = each((30_000, 10_560), (9000, 9000))
  on_machine(() => {
    game = start_game()
    game.type_text(enter)
    type_par_run(game, house.kitchen)
    wait_for(game, "All the jam in 10.56 s")
    write_file(saved_file, file_with([("Kitchen", copied), ("Attic", 20_000)]))
    expect quit(game) == 0
    expect read_file(saved_file) == file_with([("Kitchen", best), ("Attic", 20_000)])
  })
}

test "a file that's removed during a game is back at the end" with scenarios {
  way_out = each(WayOut.all)
  on_machine(() => {
    write_file(saved_file, file_with([("Pantry", 15_000)]))
    game = start_game()
    remove_file(saved_file)
    expect way_out.end(game) == way_out.exit_code
    expect read_file(saved_file) == file_with([("Pantry", 15_000)])
  })
}

test "nothing is written if the file holds every time, or there are none" with scenarios {
  (way_out, saved) =
    (each(WayOut.all), each(none, some(spaced_out(file_with([("Pantry", 15_000)])))))
  on_machine(() => {
    if saved is some(contents) { write_file(saved_file, contents) }
    game = start_game()
    changes = disk_changes()
    expect way_out.end(game) == way_out.exit_code
    expect read_file(saved_file) == saved and disk_changes() == changes
  })
}

// ## Whatever becomes of the file

// Times in whole seconds, on either side of the 4.72 s that a win takes here.
type Seconds = Int where 3 <= it <= 6
data Times { kitchen: Seconds?, attic: Seconds? }
type Contents = missing | junk | times(Times)
type Happening = win | look_at_list | suspend | file_becomes(Contents)
type Happenings = List<Happening> where it.size <= 4

fn Contents.as_text(self) -> Text? {
  match self {
    :missing => none
    :junk => "junk"
    :times(times) =>
      spaced_out(file_with(times.by_window().map((title, time) => (title, time.ms()))))
  }
}

fn Times.by_window(self) -> Map<Text, Duration> {
  var by_window = Map<Text, Duration>()
  if @kitchen is some(seconds) { by_window["Kitchen"] = 1s * seconds }
  if @attic is some(seconds) { by_window["Attic"] = 1s * seconds }
  by_window
}

fn times_on_list(game: HostProcess) -> Map<Text, Duration> {
  var shown = Map<Text, Duration>()
  for title in ["Kitchen", "Attic"] {
    (_, some(rest)) = screen_of(game).text().cut_text(title) else panic("the list isn't showing")
    best = rest.words().first() else panic("{title} has no best time or dash")
    if best.replace(".", "").to_int() is some(hundredths) { shown[title] = 10ms * hundredths }
  }

  shown
}

data TimesFile { milliseconds: Map<Text, Int> }

TimesFile is Json

fn times_in(contents: Text?) -> Map<Text, Duration> {
  file = json.decode<TimesFile>(contents else return Map())
  Map.of_pairs(file.milliseconds.map((title, best) => (title, 1ms * best)))
}

test "whatever becomes of the file, each time shown ends up there, or the game says it can't" (
  first: Times,
  happenings: Happenings,
  way_out: WayOut,
) with scenarios {
  set_time_limit(120s)
  on_machine(() => {
    write_file(saved_file, Contents.times(first).as_text() else panic("times have a text"))
    game = start_game()
    for happening in happenings {
      match happening {
        :win => {
          win_kitchen(game)
          press(game, escape, "choose")
        }
        :look_at_list => _ = tasks.sleep(1100ms)
        :suspend => {
          game.type_text(ctrl_z)
          _ = tasks.sleep(2s)  // It reads no keys for about a second.
        }
        :file_becomes(contents) => match contents.as_text() {
          some(text) => write_file(saved_file, text)
          none => if read_file(saved_file) is not none { remove_file(saved_file) }
        }
      }
    }

    (shown, before) = (times_on_list(game), read_file(saved_file))
    if before == "junk" {
      exit_code = way_out.end(game)
      has_failed = not shown.is_empty()
      expect game.terminal_output().contains("can't save the best times") == has_failed
      expect exit_code
        == if has_failed and way_out is :q | :escape | :ctrl_c { 1 } else { way_out.exit_code }
      expect read_file(saved_file) == "junk"
      return
    }

    held = times_in(before)
    var best = copy held
    for title, time in shown { best[title] = min(time, held.get(title) else time) }
    expect way_out.end(game) == way_out.exit_code
    expect times_in(read_file(saved_file)) == best
    if best == held { expect read_file(saved_file) == before }
  })
}

// ## A signal waits for its save

const won = BestTimes { by_window: Map.of_pairs([("Kitchen", 8400ms)]) }

// Returns what the file holds at the moment when the play ends or is canceled.
fn play_for(time: Duration) -> BestTimes? {
  SignalSave.update(won)
  _ = tasks.sleep(time)
  as_cleanup(() => storage.load("state")) catch _ { none }
}

test "the times are in the file before the play hears of a cancel"
    with Fs, Disk, FileInfo, FileControl = FakeDisk.new(), SignalSave = PendingTimes() {
  seen = tasks.cancel_when(
    () => save_at_signal("state", () => play_for(forever)),
    () => { _ = tasks.sleep(1s) },
  )

  expect seen == won
}

test "a cancel gets through, even if it came first or the save fails"
    with Fs, Disk, FileInfo, FileControl = FakeDisk.new(), SignalSave = PendingTimes() {
  sim.set_max_delay(0ms)
  Fs.free_bytes = 0
  delay = each(0s, 1s)
  began = Clock.monotonic()
  _ = tasks.limit_waits(delay, () => save_at_signal("state", () => play_for(1h)))
  expect Clock.monotonic() - began == delay
}

test "a play that ends by itself isn't followed by a save"
    with Fs, Disk, FileInfo, FileControl = FakeDisk.new(), SignalSave = PendingTimes() {
  _ = save_at_signal("state", () => play_for(1s))
  expect storage.load("state") == BestTimes {}
}

test "a pass of the view that follows a signal's save doesn't hold the cancel back again"
    with Fs, Disk, FileInfo, FileControl = FakeDisk.new(), SignalSave = PendingTimes() {
  SignalSave.release()
  SignalSave.update(won)
  expect SignalSave.pending() is none
}
