// The cells that a window is divided into. With its frame and a few lines of text, a window fills
// a terminal of 80 by 24.

pub const columns = 76
pub const rows = 18

pub type Column = Int where 0 <= it < columns
pub type Row = Int where 0 <= it < rows

// Row 0 is at the top.
pub data Cell { column: Column, row: Row }

pub fn Cell.new(column: Column, row: Row) -> Cell { Cell { column, row } }

// Returns none if that would be outside the window.
pub fn Cell.moved(self, right: Int, down: Int) -> Cell? {
  claim (result is not none) == (0 <= @column + right < columns and 0 <= @row + down < rows)
  claim if result is some(cell) { cell.column == @column + right and cell.row == @row + down }

  Cell { column: try Column.of(@column + right), row: try Row.of(@row + down) }
}

expect Cell(3, 4).moved(1, -1) == Cell(4, 3)
expect Cell(0, 0).moved(-1, 0) is none and Cell(0, 17).moved(0, 1) is none
