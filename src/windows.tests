import ./gnat { Gnat }
import ./round { Move, Round }

test "the gnat starts on a band, and no two drops share a cell" {
  window = all[each(0..all.size)]
  round = Round(window)
  expect round.gnat.is_standing(round.pane)
  expect Set.of(window.jam + [window.start]).size == window.jam.size + 1
}

// Two windows with one title would share a best time.
expect Set.of(all.map(window => window.title)).size == all.size

// An angle has a range, which a mesh that starts near its end could be turned out of.
test "each window's mesh turns as far as both of its stops" {
  moire = all[each(0..all.size)].moire
  expect moire.turned(50).turn() == 20 and moire.turned(-50).turn() == -20
}

const moves: [Move] = [
  :head(:left),
  :head(:still),
  :head(:right),
  :hop,
  :slide(:back),
  :slide(:forward),
  :turn(:back),
  :turn(:forward),
]

// About four keys a second.
const ticks_per_key = 3

const search_width = 200

// Lower is better: first the drops that are left, and then the way to the nearest.
fn outlook(round: Round) -> (Int, Int) {
  at = round.gnat.cell
  distances = round.jam.map(drop => (drop.column - at.column).abs() + 3 * (drop.row - at.row).abs())
  (round.jam.size, distances.min() else 0)
}

// Tries every key in turn, and carries on from the most promising rounds.
fn find_a_win(window: Window) -> Round? {
  var rounds: List<Round> = [Round(window)]
  var seen = Set<(Gnat, Mesh, List<Cell>)>()
  while not rounds.is_empty() {
    var next = List<Round>()
    for round in rounds {
      for move in moves {
        var tried = copy round
        tried.play(move)
        for _ in 0..ticks_per_key { tried.tick() }
        if tried.phase is :won { return tried }
        if not tried.is_over() { next.push(tried) }
      }
    }

    next.sort_by(outlook)
    rounds.clear()
    for round in take next {
      position = (round.gnat, round.pane.moire.front, round.jam)
      if seen.has(position) or rounds.size == search_width { continue }
      seen.add(position)
      rounds.push(round)
    }
  }

  none
}

test "every window can be won at four keys a second" {
  expect find_a_win(all[each(0..all.size)]) is not none
}
