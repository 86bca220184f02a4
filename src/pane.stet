// What the gnat moves about on: the bands, less the rows that the blind has covered.
import ./grid { Cell }
import ./moire { Moire }

pub data Pane { moire: Moire, blind_rows: Size = 0 }

pub fn Pane.is_covered(self, cell: Cell) -> Bool { cell.row < @blind_rows }

pub fn Pane.supports(self, cell: Cell) -> Bool {
  claim result == (cell.row >= @blind_rows and @moire.light(cell) < 40)

  not @is_covered(cell) and @moire.is_dark(cell)
}

// A gnat stands on the cell below the one that it's in.
pub fn Pane.has_footing(self, cell: Cell) -> Bool {
  claim result == (cell.row + 1 < grid.rows and @supports(Cell(cell.column, cell.row + 1)))

  cell.moved(0, 1) is some(below) and @supports(below)
}

// A perch is on top of a band, and not inside one.
pub fn Pane.is_perch(self, cell: Cell) -> Bool {
  claim result == (cell.moved(0, 1) is some(below) and @supports(below) and not @supports(cell))

  @has_footing(cell) and not @supports(cell)
}
