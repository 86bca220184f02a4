import sim
import system { FakeDisk }
import tasks

with Fs, Disk, FileInfo, FileControl = FakeDisk.new()

fn times_of(wins: List<(Text, Duration)>) -> BestTimes {
  BestTimes { by_window: Map.of_pairs(wins) }
}

test "games that save at the same time all count" {
  wins: List<(Text, Duration)> = [("Attic", 9s), ("Kitchen", 5s), ("Attic", 8s), ("Kitchen", 6s)]
  simulate(() => {
    saved = tasks.map(wins, win => {
      save("state", times_of([win])) catch _ { return false }
      true
    })

    for index, (title, time) in wins {
      if saved[index] {
        expect decode(Fs.files["state/best-times.json"]).by_window[title] <= time
      }
    }
  })
}

test "a crash or a failing disk doesn't lose an earlier time" {
  save("state", times_of([("Attic", 9s)]))
  simulate(() => sim.with_crashes(() => {
    save("state", times_of([("Kitchen", 5s)])) catch _ {}
  }))

  Disk.restart(Sim.below(9))
  expect load("state").by_window.get("Attic") == 9s
}
