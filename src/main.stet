// interference
//
// Riding the Interference, a platform game on the bands of a moiré pattern.
import cli
import colors
import io
import screen_io { ScreenIo }
import system
import terminal
import extra/term_ui as ui
import ./app { App }
import ./keyboard { Keyboard }
import ./saving { Saver, SignalSave }
import ./storage
import ./view

// Slide one mesh across another, and ride the dark bands to the jam.
data Options is cli.Cli {}

// How long the program has to finish after a signal such as SIGTERM.
const time_to_stop = 5s

type State { app: App, saver: Saver }

// Nothing else touches a file.
claim never uses files except [storage.load, storage.save]

// Light and dark are the game itself and not a decoration, so even NO_COLOR can't turn them off.
fn choose_palette() -> colors.ColorSupport {
  reported = terminal.palette(:output)
  if reported is :plain | :no_color { :ansi16 } else { reported }
}

// Takes over the terminal, runs the view until it ends, and then puts the terminal back.
fn run_on_screen(folder: Path, edit state: State) -> ui.Ending {
  palette = choose_palette()
  options = ui.Options { palette, uses_mouse: false }
  (ending, received) = terminal.full_screen(time_to_stop, screen => {
    with Keyboard = keyboard.Heard(),
        ScreenIo = screen.io(),
        ScreenIo = keyboard.Listener {},
        SignalSave = saving.PendingTimes() {
      saving.save_at_signal(folder, () => {
        ui.run(edit state, options, (edit draft, edit provider) => with ui.View = edit provider {
          action = view.show(
            edit draft.app,
            palette,
            draft.saver.last_save_failed,
            Keyboard.is_escape_alone(),
          )
          draft.saver.keep_up(folder, edit draft.app, action.is_leaving())
        })
      })
    }
  })

  // If a signal stopped the program, it exits by that signal once main has returned.
  if received is some(signal) { Signals.exit_with_signal(signal) }
  ending
}

fn main() -> u8 {
  // However the game ends, there's a last save.
  claim after run_on_screen returned _ { storage.save called }
  claim after run_on_screen failed _ { storage.save called }

  _ = cli.read<Options>("interference") catch e { return cli.report(e) }
  folder = storage.folder()
  loaded = storage.load(folder) catch e {
    // The first two kinds of failure name the file themselves.
    return io.report(1, match e {
      io.Error(failure) => "interference: can't read {system.unquoted_line(failure.unquoted())}"
      storage.LinkOut(link) => "interference: can't read {link}"
      else => "interference: can't read {storage.file_in(folder).display()}: {e}"
    })
  }

  var state = State { app: App(loaded), saver: Saver(loaded) }
  exit_code: u8 = match run_on_screen(folder, edit state) {
    :quit => 0
    :interrupted => 130  // as a shell reports Ctrl-C
  } catch e {
    io.report(1, "interference: can't use the terminal: {e}")
  }

  state.saver.save_at_end(folder, state.app) catch e {
    return io.report(1, "interference: can't save the best times: {e}")
  }

  exit_code
}
