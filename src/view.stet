// Connects the passing time and the keys to the game, and puts it in the middle of the terminal.
// controls.stet says what each key does, and screens.stet what's shown.
import colors { ColorSupport }
import extra/term_ui as ui
import ./app { App }
import ./controls { Action }
import ./screens

// The bands behind the menu move by a notch this often.
const drift_period = 200ms

// One pass of the view. There are several for each key or timer, so what it does outside a handler
// has to be safe to repeat. Returns what this pass's key asked for, if it had one.
pub fn show(
  edit app: App,
  palette: ColorSupport,
  last_save_failed: Bool,
  is_escape_alone: Bool,
) -> Action {
  // App's own claim covers its methods, but not replacing the whole of it.
  claim every title, best in old app.best_times.by_window {
    app.best_times.matches_or_beats(title, best)
  }

  // The clock comes before anything that could start or stop it, and its timer after.
  run_clock(edit app)
  has_room = draw(edit app, palette, last_save_failed)
  action = take_key(edit app, has_room, is_escape_alone)
  if has_room { drift_menu(edit app) }
  wake_at_next_tick(app)
  action
}

fn run_clock(edit app: App) {
  if app.metronome.advance(ui.elapsed(), was_playing: app.is_playing()) { app.tick() }
}

// Returns whether the terminal has room for the game.
fn draw(edit app: App, palette: ColorSupport, last_save_failed: Bool) -> Bool {
  var has_room = false
  ui.with_size((columns, rows) => {
    has_room = columns >= screens.columns and rows >= screens.rows
    if not has_room { return ask_for_room(edit app) }

    (left, top) = ((columns - screens.columns) / 2, (rows - screens.rows) / 2)
    ui.canvas(
      (edit frame) => frame.put_frame(left, top, screens.draw(app, palette, last_save_failed))
    )
  })

  has_room
}

// The player can't see the window, so the round is paused.
fn ask_for_room(edit app: App) {
  ui.text(
    "Make the terminal at least {screens.columns} by {screens.rows}, or press Ctrl-C to quit."
  )
  pause(edit app)
}

fn take_key(edit app: App, has_room: Bool, is_escape_alone: Bool) -> Action {
  var action = Action.nothing
  ui.intercept_keys(event => {
    :key(key, mods) = event else return false
    action = controls.action_for(key, mods, app.screen, is_escape_alone)
    carry_out(edit app, action, has_room)
  })

  action
}

// Returns false to pass the key on to the event loop, which is what quits at Ctrl-C and suspends at
// Ctrl-Z.
fn carry_out(edit app: App, action: Action, has_room: Bool) -> Bool {
  if action is not :command(:on_list(:type_digit(_))) { app.apply(:on_list(:end_number)) }
  if action is :suspend { pause(edit app) }
  match action {
    :command(command) if has_room => app.apply(command)
    :quit if has_room => ui.quit()
    else => return false
  }

  true
}

// Unlike P, this never starts the clock.
fn pause(edit app: App) {
  if app.is_playing() { app.apply(:pause) }
}

fn drift_menu(edit app: App) {
  if app.screen is :menu and ui.every("drift", drift_period) { app.tick() }
}

// A timer only fires once, so each needs a new name.
fn wake_at_next_tick(app: App) {
  if app.is_playing() {
    _ = ui.after("tick {ui.elapsed().ms()}", app.metronome.until_tick())
  }
}
