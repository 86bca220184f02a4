// These tests run the real main on a simulated machine, where waiting takes no time.
import file_details
import json { Json }
import tasks
import unix
import server/scenarios {
  HostProcess, becomes_true, main_host, power_loss, read_file, remove_file, run_command, write_file,
}
import ./game {
  WayOut, file_with, kitchen_in, press, quit, saved_file, saved_folder, screen_of, shows,
  spaced_out, start_game, type_par_run, wait_for, win_kitchen,
}
import ./search
import ./typing { Room, ctrl_c, ctrl_z, down, enter, escape, key_for, kitchen_fall, window_called }
import ./windows

pub fn on_machine(settings: [Str] = [], scene: fn()) {
  scenarios.run(main, autostart: false, settings: ["HOME=/home/player"] + settings, scene)
}

fn start_game_with_failed_save(delay: Duration = 0s) -> HostProcess {
  game = start_game()
  main_host().edit_disk(disk => { disk.free_bytes = 0 })
  win_kitchen(game, delay)
  wait_for(game, "couldn't be saved")
  game
}

fn make_room_on_disk() {
  main_host().edit_disk(disk => { disk.free_bytes = 1 << 20 })
}

test "a best time is there in the next game, even after a kill" with scenarios {
  on_machine(() => {
    first = start_game()
    win_kitchen(first)
    first.signal(:kill)
    expect read_file(saved_file) == kitchen_in(4720)
    press(start_game(), enter, "Best 4.72 s")
  })
}

test "every new best time is saved at once, and not only a game's first" with scenarios {
  earlier = each(none, some(kitchen_in(9000)))
  on_machine(() => {
    if earlier is some(contents) { write_file(saved_file, contents) }
    game = start_game()
    for (delay, best) in [(1600ms, 6320), (800ms, 5520), (1600ms, 5520), (0s, 4720)] {
      win_kitchen(game, delay)
      expect read_file(saved_file) == kitchen_in(best)
    }

    power_loss()
    expect read_file(saved_file) == kitchen_in(4720)
  })
}

test "typing four keys a second wins each window in turn, and saves its time" with scenarios {
  set_time_limit(120s)
  wins = windows.all.map(window => search.find_a_win(window) else panic("no win was found"))
  on_machine(() => {
    game = start_game()
    var times = List<(Text, Int)>()
    for win in wins {
      game.type_text(enter)
      for index, move in win.moves {
        game.type_text(key_for(move))

        // The first key starts the clock, and the others come halfway between two ticks.
        _ = tasks.sleep(if index == 0 { 280ms } else { 240ms })
      }

      times.push((win.round.window.title, win.round.time.ms()))
      expect read_file(saved_file) == file_with(times)
    }
  })
}

test "typing each par run wins the house, and goes on to the street" with scenarios {
  set_time_limit(120s)
  on_machine(() => {
    game = start_game()
    for window in windows.all + [window_called("No. 1")] {
      press(game, enter, window.hint)
      type_par_run(game, window)
      wait_for(game, "All the jam in {window.par.time.float_seconds().to_fixed(2)} s")
    }

    press(game, escape, "choose")
    expect screen_of(game).text().count("★") == 8
    wait_for(start_game(), "No. 2 ")
  })
}

test "a slower win in another game doesn't replace the best time" with scenarios {
  on_machine(() => {
    (fast, slow) = (start_game(), start_game())
    win_kitchen(fast)
    win_kitchen(slow, delay: 800ms)
    expect quit(fast) == 0 and quit(slow) == 0
    expect read_file(saved_file) == kitchen_in(4720)
  })
}

test "a win that another game has beaten isn't called the best time" with scenarios {
  on_machine(() => {
    (fast, slow) = (start_game(), start_game())
    win_kitchen(fast)
    win_kitchen(slow, delay: 800ms)
    expect shows(slow, "All the jam in 5.52 s!")
    expect shows(slow, "Best 4.72 s")

    // Not even for one frame.
    expect not slow.terminal_output().contains("your best time")
  })
}

type Dawdle = Int where 0 <= it <= 2
data Turn { is_second_game: Bool, extra_ticks: Dawdle }
type Turns = List<Turn> where it.size <= 4

test "games that take turns agree on the best time" (turns: Turns) with scenarios {
  set_time_limit(120s)
  on_machine(() => {
    (first, second) = (start_game(), start_game())
    var best = 1h
    for turn in turns {
      (game, other) = if turn.is_second_game { (second, first) } else { (first, second) }
      delay = 80ms * turn.extra_ticks
      time = 4720ms + delay
      best = min(best, time)
      shown = "Best {best.float_seconds().to_fixed(2)} s"

      win_kitchen(game, delay)
      screen = screen_of(game).text()
      expect screen.contains(shown) and screen.contains("your best time!") == (time == best)
      expect read_file(saved_file) == kitchen_in(best.ms())
      press(other, "r{enter}", shown)
    }
  })
}

test "a time that can't be saved is reported, and tried again at the end" with scenarios {
  has_room_later = each(true, false)
  on_machine(() => {
    game = start_game_with_failed_save()
    if has_room_later {
      make_room_on_disk()
      expect quit(game) == 0 and read_file(saved_file) == kitchen_in(4720)
    } else {
      expect quit(game) == 1 and game.terminal_output().contains("can't save the best times")
    }
  })
}

test "a failed save is tried again with the next best time, and not before" with scenarios {
  on_machine(() => {
    game = start_game_with_failed_save(delay: 800ms)
    make_room_on_disk()
    _ = tasks.sleep(10s)
    expect read_file(saved_file) is none

    win_kitchen(game)
    expect read_file(saved_file) == kitchen_in(4720)
    expect not shows(game, "couldn't be saved")
  })
}

test "a failed save is tried again at Ctrl-C or a signal" with scenarios {
  signal = each(none, some(unix.SignalKind.term), some(unix.SignalKind.hup))
  on_machine(() => {
    game = start_game_with_failed_save()
    make_room_on_disk()
    if signal is some(kind) { game.signal(kind) } else { game.type_text(ctrl_c) }
    expect game.wait_for_exit(5s) is not none
    expect read_file(saved_file) == kitchen_in(4720)
  })
}

test "a failed save is tried again at Ctrl-Z" with scenarios {
  on_machine(() => {
    game = start_game_with_failed_save()
    make_room_on_disk()
    game.type_text(ctrl_z)
    expect becomes_true(5s, () => not shows(game, "couldn't be saved"))
    expect read_file(saved_file) == kitchen_in(4720)
  })
}

test "a file that's damaged during a game is left alone" with scenarios {
  on_machine(() => {
    game = start_game()
    write_file(saved_file, "shopping list")
    win_kitchen(game)
    wait_for(game, "couldn't be saved")
    expect quit(game) == 1 and read_file(saved_file) == "shopping list"
  })
}

test "a best time is put back in a file that an older copy has replaced" with scenarios {
  (copied, best) = each((30_000, 10_560), (9000, 9000))
  on_machine(() => {
    game = start_game()
    game.type_text(enter)
    type_par_run(game, windows.kitchen)
    wait_for(game, "All the jam in 10.56 s")
    write_file(saved_file, file_with([("Kitchen", copied), ("Attic", 20_000)]))
    expect quit(game) == 0
    expect read_file(saved_file) == file_with([("Kitchen", best), ("Attic", 20_000)])
  })
}

test "a file that's removed during a game is back at the end" with scenarios {
  way_out = each(WayOut.all)
  on_machine(() => {
    write_file(saved_file, file_with([("Pantry", 15_000)]))
    game = start_game()
    remove_file(saved_file)
    expect way_out.end(game) == way_out.exit_code
    expect read_file(saved_file) == file_with([("Pantry", 15_000)])
  })
}

test "nothing is written if the file holds every time, or there are none" with scenarios {
  (way_out, saved) =
    (each(WayOut.all), each(none, some(spaced_out(file_with([("Pantry", 15_000)])))))
  on_machine(() => {
    if saved is some(contents) { write_file(saved_file, contents) }
    game = start_game()
    changes = disk_changes()
    expect way_out.end(game) == way_out.exit_code
    expect read_file(saved_file) == saved and disk_changes() == changes
  })
}

// Counts every write, sync, rename and so on.
fn disk_changes() -> Int {
  var count = 0
  main_host().edit_disk(disk => { count = disk.changes_tried })
  count
}

test "a file that's damaged after a save is left alone, and the last save fails" with scenarios {
  on_machine(() => {
    game = start_game()
    win_kitchen(game)
    write_file(saved_file, "junk")
    expect quit(game) == 1 and game.terminal_output().contains("can't save the best times")
    expect read_file(saved_file) == "junk"
  })
}

// Times in whole seconds, on either side of the 4.72 s that a win takes here.
type Seconds = Int where 3 <= it <= 6
data Times { kitchen: Seconds?, attic: Seconds? }
type Contents = missing | junk | times(Times)
type Happening = win | look_at_list | suspend | file_becomes(Contents)
type Happenings = List<Happening> where it.size <= 4

fn Contents.as_text(self) -> Text? {
  match self {
    :missing => none
    :junk => "junk"
    :times(times) =>
      spaced_out(file_with(times.by_window().map((title, time) => (title, time.ms()))))
  }
}

fn Times.by_window(self) -> Map<Text, Duration> {
  var by_window = Map<Text, Duration>()
  if @kitchen is some(seconds) { by_window["Kitchen"] = 1s * seconds }
  if @attic is some(seconds) { by_window["Attic"] = 1s * seconds }
  by_window
}

fn times_on_list(game: HostProcess) -> Map<Text, Duration> {
  var shown = Map<Text, Duration>()
  for title in ["Kitchen", "Attic"] {
    (_, some(rest)) = screen_of(game).text().cut_text(title) else panic("the list isn't showing")
    best = rest.words().first() else panic("{title} has no best time or dash")
    if best.replace(".", "").to_int() is some(hundredths) { shown[title] = 10ms * hundredths }
  }

  shown
}

data TimesFile { milliseconds: Map<Text, Int> }

TimesFile is Json

fn times_in(contents: Text?) -> Map<Text, Duration> {
  file = json.decode<TimesFile>(contents else return Map())
  Map.of_pairs(file.milliseconds.map((title, best) => (title, 1ms * best)))
}

test "whatever becomes of the file, each time shown ends up there, or the game says it can't" (
  first: Times,
  happenings: Happenings,
  way_out: WayOut,
) with scenarios {
  set_time_limit(120s)
  on_machine(() => {
    write_file(saved_file, Contents.times(first).as_text() else panic("times have a text"))
    game = start_game()
    for happening in happenings {
      match happening {
        :win => {
          win_kitchen(game)
          press(game, escape, "choose")
        }
        :look_at_list => _ = tasks.sleep(1100ms)
        :suspend => {
          game.type_text(ctrl_z)
          _ = tasks.sleep(2s)  // It reads no keys for about a second.
        }
        :file_becomes(contents) => match contents.as_text() {
          some(text) => write_file(saved_file, text)
          none => if read_file(saved_file) is not none { remove_file(saved_file) }
        }
      }
    }

    (shown, before) = (times_on_list(game), read_file(saved_file))
    if before == "junk" {
      exit_code = way_out.end(game)
      has_failed = not shown.is_empty()
      expect game.terminal_output().contains("can't save the best times") == has_failed
      expect exit_code
        == if has_failed and way_out is :q | :escape | :ctrl_c { 1 } else { way_out.exit_code }
      expect read_file(saved_file) == "junk"
      return
    }

    held = times_in(before)
    var best = copy held
    for title, time in shown { best[title] = min(time, held.get(title) else time) }
    expect way_out.end(game) == way_out.exit_code
    expect times_in(read_file(saved_file)) == best
    if best == held { expect read_file(saved_file) == before }
  })
}

test "a damaged file of times is named, and left alone" with scenarios {
  damaged = each("", "shopping list", kitchen_in(-1))
  on_machine(() => {
    write_file(saved_file, damaged)
    result = run_command("")
    expect result.exit_code == 1 and result.stderr.contains(saved_file)
    expect read_file(saved_file) == damaged
  })
}

// Times are saved by title, so a window that's renamed would lose its time.
test "each window shows the time that an earlier game saved for it" with scenarios {
  titles = Room.all.map(room => room.title)
  on_machine(() => {
    times = List.filled_by(titles.size, index => ("{titles[index]}", 1000 * (index + 1)))
    write_file(saved_file, file_with(times))
    game = start_game()
    for index in 0..titles.size {
      press(game, enter, "Best {index + 1}.00 s")
      press(game, escape, "choose")
      game.type_text(down)
    }
  })
}

test "the times are kept in the first folder that's set" with scenarios {
  (settings, folder) = each(
    (["XDG_STATE_HOME=/state", "LOCALAPPDATA=/local"], "/state"),
    (["OTHER=/state", "LOCALAPPDATA=/local"], "/local"),
  )
  on_machine(settings, () => {
    win_kitchen(start_game())
    expect read_file("{folder}/interference/best-times.json") == kitchen_in(4720)
    expect read_file(saved_file) is none
  })
}

test "a relative XDG_STATE_HOME counts as unset" with scenarios {
  on_machine(["XDG_STATE_HOME=rel"], () => {
    win_kitchen(start_game())
    expect read_file("rel/interference/best-times.json") is none
    expect read_file(saved_file) == kitchen_in(4720)
    wait_for(start_game(), "Kitchen          4.72 s")
  })
}

test "no setting makes the times depend on the folder that the game starts in" with scenarios {
  not_absolute: [Str] = ["", "rel", ".", "../up", "~/state"]
  (state, local) = (each(not_absolute + ["/state"]), each(not_absolute + ["/local"]))
  on_machine(["XDG_STATE_HOME={state}", "LOCALAPPDATA={local}"], () => {
    write_file("/state/interference/best-times.json", kitchen_in(1000))
    write_file("/local/interference/best-times.json", kitchen_in(2000))
    write_file(saved_file, kitchen_in(3000))
    seconds = if state == "/state" { 1 } else if local == "/local" { 2 } else { 3 }
    wait_for(start_game(), "Kitchen          {seconds}.00 s")
  })
}

test "a folder in the place of the file is named once, and isn't taken for a missing file"
    with scenarios {
  on_machine(() => {
    write_file("{saved_file}/inside", "")
    result = run_command("")
    expect result.exit_code == 1
    expect result.stderr == "interference: can't read {saved_file}: it's a folder\n"
  })
}

table Obstacle   | reason: Str {
  folder         | "it's a folder"
  file_as_folder | "it isn't a folder"
  no_access      | "access is denied"
  not_json       | "must be JSON"
  negative_time  | "a time is negative"
  link_out       | "it's a link out of its folder"
  loop_of_links  | "the path or the operation is invalid"
}

fn Obstacle.put_in_place(self) {
  match self {
    :folder => write_file("{saved_file}/inside", "")
    :file_as_folder => write_file(saved_folder, "")
    :no_access => {
      write_file(saved_file, kitchen_in(9000))
      main_host().edit_disk(disk => disk.denied.push(saved_file))
    }
    :not_json => write_file(saved_file, "shopping list")
    :negative_time => write_file(saved_file, kitchen_in(-1))
    :link_out | :loop_of_links => {
      write_file("{saved_folder}/other", "")
      make_link(if self is :link_out { ".." } else { saved_file }, at: saved_file)
    }
  }
}

test "whatever stops a read, the message has the file once and the reason" with scenarios {
  obstacle = each(Obstacle.all)
  on_machine(() => {
    obstacle.put_in_place()
    result = run_command("")
    expect result.exit_code == 1 and result.stderr.contains(obstacle.reason)
    expect result.stderr.count(saved_file) == 1
  })
}

fn make_link(target: Str, at: Str) {
  main_host().edit_disk(disk => with Fs, Disk, FileInfo, FileControl = edit disk {
    file_details.make_symlink(system.any_path(target), system.any_path(at))
  })
}

test "a link out of the folder is refused in one line, which says what to do" with scenarios {
  on_machine(() => {
    write_file("/dotfiles/times.json", kitchen_in(8400))
    write_file("{saved_folder}/other", "")
    make_link("/dotfiles/times.json", at: saved_file)
    result = run_command("")
    expect result.exit_code == 1
    expect result.stderr
      == "interference: can't read {saved_file}: it's a link out of its folder, so link the folder instead\n"
    expect read_file("/dotfiles/times.json") == kitchen_in(8400)
  })
}

test "a linked folder works, and so does a link within the folder" with scenarios {
  (file, target, at) = each(
    ("/dotfiles/best-times.json", "/dotfiles", saved_folder),
    ("{saved_folder}/mine.json", "mine.json", saved_file),
  )
  on_machine(() => {
    write_file("/home/player/.local/state/other", "")
    write_file(file, kitchen_in(8400))
    make_link(target, at)
    game = start_game()
    wait_for(game, "Kitchen          8.40 s")
    win_kitchen(game)
    expect quit(game) == 0 and read_file(file) == kitchen_in(4720)
  })
}

test "a game with no win saves nothing" with scenarios {
  on_machine(() => {
    game = start_game()
    press(game, enter + kitchen_fall, "The gnat fell")
    expect quit(game) == 0 and read_file(saved_file) is none
  })
}

test "Ctrl-C ends the game with 130" with scenarios {
  on_machine(() => {
    game = start_game()
    game.type_text(ctrl_c)
    expect game.wait_for_exit(5s) == 130
  })
}

test "with no terminal, the game says so and exits with 1" with scenarios {
  on_machine(() => {
    result = run_command("")
    expect result.exit_code == 1 and result.stderr.contains("can't use the terminal")
  })
}

test "a time for a window that doesn't exist isn't shown, and stays in the file" with scenarios {
  on_machine(() => {
    write_file(saved_file, file_with([("Kitchen", 30_000), ("Cellar", 5000)]))
    game = start_game()
    expect not shows(game, "Cellar")

    game.type_text(enter)
    type_par_run(game, windows.kitchen)
    wait_for(game, "All the jam in 10.56 s")
    expect read_file(saved_file) == file_with([("Kitchen", 10_560), ("Cellar", 5000)])
  })
}

test "a win that ties my best time is called the best, and writes nothing" with scenarios {
  saved = spaced_out(kitchen_in(10_560))
  on_machine(() => {
    write_file(saved_file, saved)
    game = start_game()
    game.type_text(enter)
    type_par_run(game, windows.kitchen)
    wait_for(game, "All the jam in 10.56 s, your best time!")
    expect WayOut.ctrl_c.end(game) == 130 and read_file(saved_file) == saved
  })
}

test "--help prints the usage, and an operand is refused" with scenarios {
  on_machine(() => {
    (help, refused) = (run_command("--help"), run_command("x"))
    expect help.exit_code == 0 and help.stdout.lower_ascii().contains("usage: interference")
    expect refused.exit_code == 2 and refused.stderr.contains("it doesn't take any operands")
  })
}

test "the game won't start with nowhere to keep the times" with scenarios {
  scenarios.run(main, autostart: false, () => {
    result = run_command("")
    expect result.exit_code == 2 and result.stderr.contains("HOME: it isn't set")
  })
}

test "a relative HOME is used as it's given" with scenarios {
  scenarios.run(main, autostart: false, settings: ["HOME=rel"], () => {
    write_file("rel/.local/state/interference/best-times.json", kitchen_in(8400))
    wait_for(start_game(), "Kitchen          8.40 s")
  })
}
