// When the best times are saved, and why. storage.stet says how.
//
// The game saves at four moments:
// 1. At each new best time, so that a crash can't lose it. It gets one attempt, so that a bad disk
//    can't keep stalling the game. If that fails, it waits for the next save.
// 2. At a key that quits or suspends the game. Leaving the screen waits for the terminal, and if
//    that has stalled, nothing else gets to run.
// 3. At a signal, before the event loop hears of it, since that leaves the screen too.
// 4. At the end, once the terminal has been given back. Only this one can print why it failed.
//
// The last three don't ask what was saved before, since the file may have lost any time by then. A
// save writes nothing if the file has them all.
import tasks
import extra/term_ui as ui
import ./app { App }
import ./best_times { BestTimes }
import ./storage

pub type Saver {
  // The best of the times that aren't new, since they came from the file or have had their attempt.
  known_times: BestTimes,
  pub readonly last_save_failed: Bool = false,
}

pub fn Saver.new(take loaded: BestTimes) -> Saver { Saver { known_times: loaded } }

// Call this after each pass of the view, inside `save_at_signal`.
pub fn Saver.keep_up(edit self, folder: Path, edit app: App, is_leaving: Bool) {
  @reload(folder, edit app)
  @autosave(folder, app, is_leaving)
  SignalSave.update(app.best_times)
}

// Another game may save a better time. This looks for one as soon as the clock stops, so that a win
// is judged against it, and then each second until the clock runs again.
fn Saver.reload(edit self, folder: Path, edit app: App) {
  // No time is lost, even one that the file lacks, and a running round never waits for the disk.
  claim every title, best in old app.best_times.by_window {
    app.best_times.matches_or_beats(title, best)
  }

  claim if old app.is_playing() { storage.load never called }

  has_changed = ui.has_changed("playing", "{app.is_playing()}")
  if not app.is_playing() and (has_changed or ui.every("reload", 1s)) {
    // If the file has been damaged, the next save says so.
    saved = storage.load(folder) catch _ { return }
    app.merge_times(saved)
    @known_times.merge(saved)
  }
}

// Saves at a new best time, and at a key that leaves the screen.
fn Saver.autosave(edit self, folder: Path, app: App, is_leaving: Bool) {
  // A new time always starts the timer, and is saved when it fires.
  claim (ui.every called) == (app.best_times != old @known_times)
  claim before ui.every(_, period) { period <= 1ms }

  // Otherwise there's a save just when the screen is left.
  claim (storage.save called) == (ui.every returned true or is_leaving)
  claim before storage.save(place, times, _) {
    identical(place, folder) and times == app.best_times
  }

  // A time stays new until it has had its attempt, and a failure is never hidden.
  claim if storage.save called {
    @known_times == app.best_times and @last_save_failed == (storage.save failed _)
  } else {
    identical(self, old self)
  }

  // The screen freezes during a save. The shortest timer there is puts the save in an event of its
  // own, so the win is drawn first, and the next frame can say that it failed.
  is_due = app.best_times != @known_times and ui.every("save", 1ms)
  if not is_due and not is_leaving { return }

  @known_times = app.best_times
  storage.save(folder, app.best_times, @last_save_failed) catch _ {
    @last_save_failed = true
    return
  }

  @last_save_failed = false
}

// Runs `play`. A signal cancels this task, and that only reaches `play` after a save.
pub fn save_at_signal<R: Owned>(folder: Path, play: fn() -> R) -> R {
  tasks.cancel_when(() => play_until_released(play), () => save_when_canceled(folder))
}

// `uncanceled` keeps the signal's own cancel from `play`. The `cancel_when` inside it gives `play`
// another in its place, once the save is out of the way.
fn play_until_released<R: Owned>(play: fn() -> R) -> R {
  result = tasks.uncanceled(forever, () => {
    tasks.cancel_when(play, () => { _ = released.wait_until(() => SignalSave.pending() is none) })
  })

  // Returning cancels `save_when_canceled` too, which mustn't take that for a signal.
  SignalSave.release()
  result
}

fn save_when_canceled(folder: Path) {
  _ = tasks.sleep(forever)

  // If this fails, the save at the end says so.
  if SignalSave.pending() is some(times) {
    as_cleanup(() => storage.save(folder, times)) catch _ {}
  }

  SignalSave.release()
}

// The event loop holds the game's state, so the task that waits for a signal needs its own copy of
// the times. It's none once that task has nothing more to do.
pub type PendingTimes { times: BestTimes? }

pub shared port SignalSave = PendingTimes { update, pending, release }

const released = tasks.Notify.new()

pub fn PendingTimes.new() -> PendingTimes { PendingTimes { times: BestTimes {} } }

fn PendingTimes.update(edit self, take times: BestTimes) {
  if @times is not none { @times = times }
}

fn PendingTimes.pending(self) -> BestTimes? { @times }

fn PendingTimes.release(edit self) {
  @times = none
  released.wake_all()
}

pub fn Saver.save_at_end(self, folder: Path, app: App) {
  storage.save(folder, app.best_times, @last_save_failed)
}
