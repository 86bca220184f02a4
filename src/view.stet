// Connects the keys and the passing time to the game, and puts it in the middle of the terminal.
import colors { ColorSupport }
import extra/term_ui as ui
import extra/tui { Key }
import ./app { App, Command }
import ./menu { Digit }
import ./screens

// The bands behind the menu move by a notch this often.
const drift_period = 200ms

table menu_command(key: Key) -> Command? {
  :up                  => :choose(-1)
  :down                => :choose(1)
  :left                => :step_along_street(-1)
  :right               => :step_along_street(1)
  :enter or :char(' ') => :start
  :char('v')           => :watch
  else                 => digit_of(key).map(digit => Command.type_digit(digit))
}

fn digit_of(key: Key) -> Digit? {
  :char(character) = key else return none
  Digit.of(try character.to_digit(10))
}

table round_command(key: Key) -> Command? {
  :left             => :move(:head(:left))
  :right            => :move(:head(:right))
  :down             => :move(:head(:still))
  :up or :char(' ') => :move(:hop)
  :char('a')        => :move(:slide(:back))
  :char('d')        => :move(:slide(:forward))
  :char('s')        => :move(:turn(:back))
  :char('w')        => :move(:turn(:forward))
  :char('p')        => :pause
  :char('r')        => :start
  :char('v')        => :watch
  :char('t')        => :take_over
  :escape           => :leave
  else              => none
}

// This runs several times for each key or timer, so what it does outside a handler has to be safe
// to repeat. Returns whether it's handling a key that quits or suspends the program.
pub fn show(
  edit app: App,
  palette: ColorSupport,
  last_save_failed: Bool,
  is_escape_alone: Bool,
) -> Bool {
  // App's own claim covers its methods, but not replacing the whole of it.
  claim every title, best in old app.best_times.by_window {
    app.best_times.matches_or_beats(title, best)
  }

  // This comes before anything that could start or stop the clock.
  if app.metronome.advance(ui.elapsed(), was_playing: app.is_playing()) { app.tick() }

  var is_leaving = false
  ui.intercept_keys(event => {
    if event is :key(key, mods) and (mods is not :plain or digit_of(key) is none) {
      app.apply(:end_number)
    }

    // An Esc that isn't alone is part of a key with Alt, so it goes no further.
    if event is :key(:escape, _) and not is_escape_alone { return true }

    // The rest are passed on. It's the event loop that quits at Ctrl-C and suspends at Ctrl-Z.
    if event is :key(:char('z'), :ctrl) { pause(edit app) }
    is_leaving = event is :key(:char('c' | 'z'), :ctrl)
      or (event is :key(key, :plain) and quits(app, ignoring_case(key)))
    false
  })

  ui.with_size((columns, rows) => {
    if columns < screens.columns or rows < screens.rows { return ask_for_room(edit app) }

    ui.canvas((edit frame) => {
      frame.put_frame(
        (columns - screens.columns) / 2,
        (rows - screens.rows) / 2,
        screens.draw(app, palette, last_save_failed),
      )
    })

    ui.intercept_keys(
      event => event is :key(key, :plain) and take_key(edit app, ignoring_case(key))
    )
    if app.screen is :menu(_) and ui.every("drift", drift_period) { app.tick() }
  })

  // Run again when the next tick is due. A timer only fires once, so each needs a new name.
  if app.is_playing() {
    _ = ui.after("tick {ui.elapsed().ms()}", app.metronome.until_tick())
  }

  is_leaving
}

// Q doesn't quit a round, since it's right beside A and W.
fn quits(app: App, key: Key) -> Bool { app.screen is :menu(_) and key is :char('q') | :escape }

// Returns whether the key means anything.
fn take_key(edit app: App, key: Key) -> Bool {
  match app.screen {
    _ if quits(app, key) => ui.quit()
    :menu(_) => app.apply(menu_command(key) else return false)
    :watch(_) if key is :enter => app.apply(:start)
    _ if key is :enter and app.screen.shown_round()?.phase is some(:won) => app.apply(:start_next)
    :round(_) | :watch(_) | :practice(_) => app.apply(round_command(key) else return false)
  }

  true
}

fn ignoring_case(key: Key) -> Key {
  if key is :char(letter) { :char(letter.lower_ascii()) } else { key }
}

// The player can't see the window, so the round is paused.
fn ask_for_room(edit app: App) {
  ui.text(
    "Make the terminal at least {screens.columns} by {screens.rows}, or press Ctrl-C to quit."
  )
  pause(edit app)
}

// Unlike P, this never starts the clock.
fn pause(edit app: App) {
  if app.is_playing() { app.apply(:pause) }
}
