import sim
import system { FakeDisk }
import tasks

with Fs, Disk, FileInfo, FileControl = FakeDisk.new()

fn times_of(wins: List<(Text, Duration)>) -> BestTimes {
  BestTimes { by_window: Map.of_pairs(wins) }
}

test "games that save at the same time all count" {
  wins: List<(Text, Duration)> = [("Attic", 9s), ("Kitchen", 5s), ("Attic", 8s), ("Kitchen", 6s)]
  simulate(() => {
    saved = tasks.map(wins, win => {
      save("state", times_of([win])) catch _ { return false }
      true
    })

    for index, (title, time) in wins {
      if saved[index] {
        expect decode(Fs.files["state/best-times.json"]).by_window[title] <= time
      }
    }
  })
}

test "a crash or a failing disk doesn't lose an earlier time" {
  save("state", times_of([("Attic", 9s)]))
  simulate(() => sim.with_crashes(() => {
    save("state", times_of([("Kitchen", 5s)])) catch _ {}
  }))

  Disk.restart(Sim.below(9))
  expect load("state").by_window.get("Attic") == 9s
}

test "on a sound disk, no game's save is refused or overwritten" {
  wins: List<(Text, Duration)> = [("Attic", 9s), ("Kitchen", 5s), ("Attic", 8s), ("Pantry", 6s)]
  simulate(only: [], () => { _ = tasks.map(wins, win => save("state", times_of([win]))) })

  expect load("state") == times_of([("Attic", 8s), ("Kitchen", 5s), ("Pantry", 6s)])
}

test "a save that succeeds outlasts a power loss, even the first" {
  var is_saved = true
  simulate(() => {
    save("state", times_of([("Kitchen", 5s)])) catch _ { is_saved = false }
  })

  Disk.restart(Sim.below(9))
  loaded = load("state")
  expect loaded == times_of([("Kitchen", 5s)]) or (not is_saved and loaded == BestTimes {})
}

test "a retry that succeeds outlasts a power loss, wherever the first try failed" {
  times = times_of([("Kitchen", 5s)])
  Fs.failing_changes = [each(0..12)]
  save("state", times) catch _ { save("state", times, last_save_failed: true) }
  Disk.restart(each(0..9))
  expect load("state") == times
}

type Place = attic | kitchen | pantry
data Win { place: Place, ticks: u16 }

test "the file has each window's fastest time of all that were saved" (games: List<List<Win>>) {
  for wins in games {
    var times = BestTimes {}
    for win in wins { times.record(win.place.name, 80ms * Int(win.ticks)) }
    save("state", times)
  }

  loaded = load("state")
  for place in Place.all {
    ticks = games.flat_map(wins => wins.filter(win => win.place == place)).map(win => win.ticks)
    expect loaded.by_window.get(place.name) == ticks.min().map(least => 80ms * Int(least))
  }
}
