import sim
import system { FakeDisk }

with Fs, Disk, FileInfo, FileControl = FakeDisk.new(), SignalSave = PendingTimes()

const won = BestTimes { by_window: Map.of_pairs([("Kitchen", 8400ms)]) }

// Returns what the file holds at the moment when the play ends or is canceled.
fn play_for(time: Duration) -> BestTimes? {
  SignalSave.update(won)
  _ = tasks.sleep(time)
  as_cleanup(() => storage.load("state")) catch _ { none }
}

test "the times are in the file before the play hears of a cancel" {
  seen = tasks.cancel_when(
    () => save_at_signal("state", () => play_for(forever)),
    () => { _ = tasks.sleep(1s) },
  )

  expect seen == won
}

test "a cancel gets through, even if it came first or the save fails" {
  sim.set_max_delay(0ms)
  Fs.free_bytes = 0
  delay = each(0s, 1s)
  began = Clock.monotonic()
  _ = tasks.limit_waits(delay, () => save_at_signal("state", () => play_for(1h)))
  expect Clock.monotonic() - began == delay
}

test "a play that ends by itself isn't followed by a save" {
  _ = save_at_signal("state", () => play_for(1s))
  expect storage.load("state") == BestTimes {}
}

test "a pass of the view that follows a signal's save doesn't hold the cancel back again" {
  SignalSave.release()
  SignalSave.update(won)
  expect SignalSave.pending() is none
}
