// Searches for a way to win a window, at a pace that a person can type.
import ./gnat { Gnat }
import ./grid { Cell }
import ./moire { Mesh }
import ./round { Move, Round }
import ./windows { Window }

const moves: [Move] = [
  :head(:left),
  :head(:still),
  :head(:right),
  :hop,
  :slide(:back),
  :slide(:forward),
  :turn(:back),
  :turn(:forward),
]

// About four keys a second.
pub const ticks_per_key = 3

const search_width = 200

// A round, and the moves that led to it.
pub data Attempt { round: Round, moves: List<Move> = [] }

// Lower is better: first the drops that are left, and then the way to the nearest.
fn outlook(round: Round) -> (Int, Int) {
  at = round.gnat.cell
  distances = round.jam.map(drop => (drop.column - at.column).abs() + 3 * (drop.row - at.row).abs())
  (round.jam.size, distances.min() else 0)
}

// Tries every key in turn, and carries on from the most promising rounds.
pub fn find_a_win(window: Window) -> Attempt? {
  var attempts: List<Attempt> = [Attempt { round: Round(window) }]
  var seen = Set<(Gnat, Mesh, List<Cell>)>()
  while not attempts.is_empty() {
    var next = List<Attempt>()
    for attempt in attempts {
      for move in moves {
        var tried = copy attempt
        tried.moves.push(move)
        tried.round.play(move)
        for _ in 0..ticks_per_key { tried.round.tick() }
        if tried.round.phase is :won { return tried }
        if not tried.round.is_over() { next.push(tried) }
      }
    }

    next.sort_by(attempt => outlook(attempt.round))
    attempts.clear()
    for attempt in take next {
      position = (attempt.round.gnat, attempt.round.pane.moire.front, attempt.round.jam)
      if seen.has(position) or attempts.size == search_width { continue }
      seen.add(position)
      attempts.push(attempt)
    }
  }

  none
}
