// interference
//
// Riding the Interference, a platform game on the bands of a moiré pattern.
import cli
import colors
import io
import screen_io { ScreenIo }
import system
import terminal
import extra/term_ui as ui
import ./app { App }
import ./best_times { BestTimes }
import ./keyboard { Keyboard }
import ./rescue { Rescue }
import ./storage
import ./view

// Slide one mesh across another, and ride the dark bands to the jam.
data Options is cli.Cli {}

// How long the program has to finish after a signal such as SIGTERM.
const time_to_stop = 5s

// `last_tried` is the best of the times that came from the file, or that a save has been tried for.
type State { app: App, last_tried: BestTimes }

// Nothing else touches a file.
claim never uses files except [storage.load, storage.save]

// Light and dark are the game itself and not a decoration, so even NO_COLOR can't turn them off.
fn choose_palette() -> colors.ColorSupport {
  reported = terminal.palette(:output)
  if reported is :plain | :no_color { :ansi16 } else { reported }
}

// Each new best time gets one try here, so that a bad disk can't keep stalling the game. One that
// fails is tried again with the next. There's also a save before the screen is left, since that
// waits for the terminal and may never finish.
fn autosave(folder: Path, edit state: State, is_leaving: Bool) {
  // Times that haven't been tried always start the timer, and are saved when it fires.
  claim (ui.every called) == (old state.app.best_times != old state.last_tried)
  claim before ui.every(_, period) { period <= 1ms }

  // Otherwise there's a save just when the screen is left, since the file may have lost any time.
  claim (storage.save called) == (ui.every returned true or is_leaving)
  claim before storage.save(place, times, _) {
    identical(place, folder) and times == old state.app.best_times
  }

  // Times only count as tried after a try, and a failure is never hidden.
  claim if storage.save called {
    state.last_tried == state.app.best_times
      and state.app.has_unsaved_times == (storage.save failed _)
  } else {
    identical(state, old state)
  }

  claim identical(state.app.best_times, old state.app.best_times)

  is_due = state.app.best_times != state.last_tried and ui.every("save", 1ms)
  if is_due or is_leaving {
    state.last_tried = state.app.best_times
    is_retry = replace(edit state.app.has_unsaved_times, false)
    storage.save(folder, state.app.best_times, is_retry) catch _ {
      state.app.has_unsaved_times = true
    }
  }
}

// Another game may save a better time. This looks for one as soon as the clock stops, so that a win
// is judged against it, and then each second until the clock runs again.
fn reload(folder: Path, edit state: State) {
  // No time is lost, even one that the file lacks, and a running round never waits for the disk.
  claim every title, best in old state.app.best_times.by_window {
    state.app.best_times.matches_or_beats(title, best)
  }

  claim if old state.app.is_playing() { storage.load never called }

  has_changed = ui.has_changed("playing", "{state.app.is_playing()}")
  if not state.app.is_playing() and (has_changed or ui.every("reload", 1s)) {
    // If the file has been damaged, the next save says so.
    saved = storage.load(folder) catch _ { return }
    state.app.merge_times(saved)
    state.last_tried.merge(saved)
  }
}

// Takes over the terminal, runs the view until it ends, and then puts the terminal back.
fn run_on_screen(folder: Path, edit state: State) -> ui.Ending {
  palette = choose_palette()
  options = ui.Options { palette, uses_mouse: false }
  (ending, received) = terminal.full_screen(time_to_stop, screen => {
    with Keyboard = keyboard.Heard(),
        ScreenIo = screen.io(),
        ScreenIo = keyboard.Listener {},
        Rescue = rescue.Latest() {
      rescue.save_before_cancel(folder, () => {
        ui.run(edit state, options, (edit draft, edit provider) => with ui.View = edit provider {
          is_leaving = view.show(edit draft.app, palette, Keyboard.is_escape_alone())
          reload(folder, edit draft)
          autosave(folder, edit draft, is_leaving)
          Rescue.set_times(draft.app.best_times)
        })
      })
    }
  })

  // If a signal stopped the program, it exits by that signal once main has returned.
  if received is some(signal) { Signals.exit_with_signal(signal) }
  ending
}

fn main() -> u8 {
  // However the game ends, there's a last save, since anything may have become of the file.
  claim after run_on_screen returned _ { storage.save called }
  claim after run_on_screen failed _ { storage.save called }

  _ = cli.read<Options>("interference") catch e { return cli.report(e) }
  folder = storage.folder()
  loaded = storage.load(folder) catch e {
    // The first two kinds of failure name the file themselves.
    return io.report(1, match e {
      io.Error(failure) => "interference: can't read {system.unquoted_line(failure.unquoted())}"
      storage.LinkOut(link) => "interference: can't read {link}"
      else => "interference: can't read {storage.file_in(folder).display()}: {e}"
    })
  }

  var state = State { app: App(loaded), last_tried: loaded }
  exit_code: u8 = match run_on_screen(folder, edit state) {
    :quit => 0
    :interrupted => 130  // as a shell reports Ctrl-C
  } catch e {
    io.report(1, "interference: can't use the terminal: {e}")
  }

  storage.save(folder, state.app.best_times, is_retry: state.app.has_unsaved_times) catch e {
    return io.report(1, "interference: can't save the best times: {e}")
  }

  exit_code
}
