// The best time for each window that has been won, by the window's title.

pub data BestTimes { by_window: Map<Text, Duration> = Map() }

// Whether the window has a best time that's at least as good as this one.
pub spec fn BestTimes.matches_or_beats(self, title: Str, time: Duration) -> Bool {
  @by_window.get(title) is some(best) and best <= time
}

// Whether these are the times that a win should leave: the better of the two for its own window,
// and the same as before for every other.
pub spec fn BestTimes.is_after(self, before: BestTimes, title: Str, time: Duration) -> Bool {
  best = if before.matches_or_beats(title, time) { before.by_window.get(title) } else { some(time) }
  @by_window.get(title) == best and every other: Text {
    other == title or @by_window.get(other) == before.by_window.get(other)
  }
}

pub fn BestTimes.covers(self, other: BestTimes) -> Bool {
  claim result == every title, best in other.by_window { @matches_or_beats(title, best) }

  other.by_window.all((title, time) => @by_window.get(title) is some(best) and best <= time)
}

pub fn BestTimes.record(edit self, title: Str, time: Duration) {
  claim @is_after(old self, title, time)

  // No time is ever lost or made worse.
  claim every other, best in old @by_window { @matches_or_beats(other, best) }

  @by_window[title] = min(time, @by_window.get(title) else time)
}

pub fn BestTimes.merge(edit self, other: BestTimes) {
  // Neither side loses a time, or has one made worse.
  claim every title, best in old @by_window { @matches_or_beats(title, best) }
  claim every title, best in other.by_window { @matches_or_beats(title, best) }

  // No time is made up.
  claim every title, best in @by_window {
    (old @by_window).get(title) == best or other.by_window.get(title) == best
  }

  for title, best in other.by_window { @record(title, best) }
}

test "each window keeps its own fastest time" {
  var times = BestTimes {}
  for (title, time) in [("Kitchen", 9s), ("Attic", 20s), ("Kitchen", 7s), ("Kitchen", 8s)] {
    times.record(title, time)
  }

  expect times.by_window == Map.of_pairs([("Kitchen", 7s), ("Attic", 20s)])
}
