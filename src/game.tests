// Plays the real main on a simulated machine, where waiting takes no time. These are for use inside
// `on_machine`, which is in main.tests.
import tasks
import extra/tui
import server/scenarios { HostProcess, becomes_true, start_command }
import ./typing { ctrl_c, down, enter, escape, key_for, kitchen_win }
import ./windows

pub const saved_folder = "/home/player/.local/state/interference"
pub const saved_file = "/home/player/.local/state/interference/best-times.json"

// Looking and typing

pub fn screen_of(game: HostProcess) -> tui.Frame {
  var emulator = tui.Pane.new(80, 24, 0)
  _ = emulator.push(game.terminal_output().bytes)
  emulator.frame(0)
}

pub fn shows(game: HostProcess, text: Str) -> Bool { screen_of(game).text().contains(text) }

pub fn wait_for(game: HostProcess, text: Str) { expect becomes_true(5s, () => shows(game, text)) }

// Types the keys, and waits for the screen to show the text.
pub fn press(game: HostProcess, keys: Str, expected: Str) {
  game.type_text(keys)
  wait_for(game, expected)
}

// This starts from the list or from an earlier round, and takes 4.72 s after the delay.
pub fn win_kitchen(game: HostProcess, delay: Duration = 0s) {
  game.type_text("r" + enter + down)
  _ = tasks.sleep(delay + 10ms)
  for (keys, ticks) in kitchen_win {
    game.type_text(keys)
    _ = tasks.sleep(80ms * ticks)
  }

  _ = tasks.sleep(120ms)
  wait_for(game, "All the jam")
}

// The first key starts the clock, and the others come halfway between two ticks.
pub fn type_par_run(game: HostProcess, window: windows.Window) {
  began = Clock.monotonic()
  for index, beat in window.par.run {
    if beat is some(move) { game.type_text(key_for(move)) }
    _ = tasks.sleep(280ms + 240ms * index - (Clock.monotonic() - began))
  }
}

// Starting and ending

pub fn start_game() -> HostProcess {
  game = start_command("", has_terminal: true)
  wait_for(game, "RIDING THE INTERFERENCE")
  game
}

pub fn quit(game: HostProcess) -> Int? {
  press(game, escape, "choose")
  game.type_text("q")
  game.wait_for_exit(5s)
}

// A shell reports a signal as 128 and its number.
pub table WayOut | exit_code: Int {
  q              | 0
  escape         | 0
  ctrl_c         | 130
  sigterm        | 143
  sighup         | 129
}

// This starts from the menu, and returns the exit code.
pub fn WayOut.end(self, game: HostProcess) -> Int? {
  match self {
    :q => game.type_text("q")
    :escape => game.type_text(escape)
    :ctrl_c => game.type_text(ctrl_c)
    :sigterm => game.signal(:term)
    :sighup => game.signal(:hup)
  }

  game.wait_for_exit(5s)
}

// The file of times

// Returns the file that has these times in milliseconds, exactly as the game writes it.
pub fn file_with(times: List<(Text, Int)>) -> Text {
  entries = times.map(((title, milliseconds)) => "\"{title}\":{milliseconds}")
  `{"milliseconds":{` + entries.join(",") + "}}"
}

pub fn kitchen_in(milliseconds: Int) -> Text { file_with([("Kitchen", milliseconds)]) }

// The game writes no spaces, so a file that still has these hasn't been written again.
pub fn spaced_out(file: Str) -> Text { file.replace(":", ": ") }
