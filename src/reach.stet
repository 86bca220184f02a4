// Where a gnat could get to without a slide or a turn. This errs on the generous side, so a drop
// that it rules out really does need the mesh to move. It lets the gnat drop through any band,
// since the blind can take one away.
import ./grid { Cell }
import ./moire { Moire }
import ./pane { Pane }

// A hop rises three rows and crosses five columns, and the gnat can land one column beyond that.
// Each further column costs it a row.
const hop_rows = 3
const hop_columns = 6

// For each column, the highest row that the gnat could get to, or `grid.rows` if there's none.
pub type Reach { top_rows: [Int; grid.columns] }

// The gnat has to start with footing.
pub fn Reach.new(moire: Moire, start: Cell) -> Reach {
  pane = Pane { moire }
  var reach = Reach { top_rows: [grid.rows; grid.columns] }
  var takeoffs: List<Cell> = [start]
  while takeoffs.pop() is some(takeoff) {
    for column in 0..grid.columns {
      fall = max((column - takeoff.column).abs() - hop_columns, 0)
      top = max(takeoff.row - hop_rows, 0) + fall
      for row in top..reach.top_rows[column] {
        if pane.has_footing(Cell(column, row)) { takeoffs.push(Cell(column, row)) }
      }

      reach.top_rows[column] = min(reach.top_rows[column], top)
    }
  }

  reach
}

// A drop is collected from up to one column away.
pub fn Reach.could_collect(self, drop: Cell) -> Bool {
  [-1, 0, 1].any(right => drop.moved(right, 0) is some(at) and at.row >= @top_rows[at.column])
}
