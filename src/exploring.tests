// Tries everything that a gnat can do without a slide or a turn, by the game's own rules.
import ./gnat { Gnat, Heading }
import ./grid { Cell }
import ./moire { Moire }
import ./pane { Pane }

// Any keys may be pressed in any tick, and the blind may come down at any pace, as far as it's let.
pub fn cells_visited(moire: Moire, start: Cell, max_blind_rows: Size) -> Set<Cell> {
  var seen = Set.of([Gnat { cell: start }])
  for blind_rows in 0..=max_blind_rows {
    pane = Pane { moire, blind_rows }

    // A row of the blind changes nothing for a gnat that's two rows below it.
    var waiting = seen.keys().filter(gnat => blind_rows == 0 or gnat.cell.row <= blind_rows + 1)
    while waiting.pop() is some(gnat) {
      var hopped = gnat
      hopped.hop(pane)
      for from in [gnat, hopped] {
        for heading in Heading.all {
          moved = Gnat { ..from, heading }.after_tick(pane) else continue
          next = Gnat { ..moved, heading: :still }
          if not seen.has(next) {
            seen.add(next)
            waiting.push(next)
          }
        }
      }
    }
  }

  Set.of(seen.map(gnat => gnat.cell))
}
