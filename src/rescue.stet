// Saves the best times at a signal, before the event loop hears of it. Once it has, it waits for
// the terminal to take its last output, and if that has stalled, the program ends there.
import tasks
import ./best_times { BestTimes }
import ./storage

const tried = tasks.Notify.new()

pub type Latest { times: BestTimes? = none, has_been_tried: Bool = false }

pub shared port Rescue = Latest { set_times, times_to_save, mark_tried, is_tried }

pub fn Latest.new() -> Latest { Latest {} }

pub fn Latest.set_times(edit self, take times: BestTimes?) { @times = times }

fn Latest.times_to_save(self) -> BestTimes? { @times }

fn Latest.mark_tried(edit self) {
  @has_been_tried = true
  tried.wake_all()
}

fn Latest.is_tried(self) -> Bool { @has_been_tried }

// Runs `play`, which keeps `Rescue` told of the best times. A cancel only reaches it after a try
// at saving them.
pub fn save_before_cancel<R: Owned>(folder: Path, play: fn() -> R) -> R {
  tasks.cancel_when(
    () => play_until_tried(play),
    () => {
      _ = tasks.sleep(forever)

      // If this fails, the try that follows the event loop says so.
      if Rescue.times_to_save() is some(times) {
        as_cleanup(() => storage.save(folder, times)) catch _ {}
      }

      Rescue.mark_tried()
    },
  )
}

fn play_until_tried<R: Owned>(play: fn() -> R) -> R {
  result = tasks.uncanceled(forever, () => {
    tasks.cancel_when(play, () => { _ = tried.wait_until(() => Rescue.is_tried()) })
  })

  // The other task is about to be canceled, but not by a signal.
  Rescue.set_times(none)
  result
}
