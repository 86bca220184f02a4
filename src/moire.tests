// Equal meshes at one degree, which make level bands.
const level = Moire { back: Mesh { spacing: 1000 }, front: Mesh { spacing: 1000, angle: 10 } }

// Draws one column from top to bottom.
fn column_of(moire: Moire, column: grid.Column) -> Text {
  List
    .filled_by(grid.rows, row => if moire.is_dark(Cell(column, row)) { "#" } else { "." })
    .join("")
}

test "equal meshes that are lined up make no bands" (cell: Cell) {
  expect level.turned(-10).light(cell) == 100
}

// The textbook gives spacing / (2 sin(angle / 2)), which is 57 mm, or a little over 7 rows.
test "a turn of one degree makes bands that are 7 rows apart" {
  expect column_of(level, 38) == "....###....###...."
}

// The textbook gives a * b / (a - b), which is 51 mm, or nearly 13 columns.
test "a difference in spacing makes bands along the threads" {
  moire = Moire { back: Mesh { spacing: 1000 }, front: Mesh { spacing: 1020 } }
  expect column_of(moire, each(31, 44, 57)) == "#".repeat(18)
  expect column_of(moire, each(25, 38, 50)) == ".".repeat(18)
}

test "a slide of 0.28 mm lifts the bands by 16 mm" {
  expect column_of(level.slid(4), 38) == "..###....###....##"
}

test "after a turn past the back mesh, the same slide lowers them" {
  expect column_of(level.turned(-20).slid(4), 38) == "##....###....###.."
}

test "the front mesh stops at two degrees either way" {
  expect level.turned(50).turn() == 20 and level.turned(-50).turn() == -20
}

// Says whether a thread covers a point, which is measured from the middle of the window.
fn blocks(mesh: Mesh, x: F64, y: F64) -> Bool {
  angle = (F64(mesh.angle) * 0.1).to_radians()
  threads = (x * angle.cos() + y * angle.sin() - F64(mesh.offset)) / F64(mesh.spacing)
  (threads - threads.round()).abs() < 0.25
}

// Shines rays at both meshes, along one spacing in the middle of a cell. One mesh alone would let
// half of them through.
fn light_by_rays(moire: Moire, cell: Cell) -> Int {
  angle = (F64(moire.back.angle) * 0.1).to_radians()
  var passed = 0
  for along in -500..500 {
    x = (F64(cell.column) - 37.5) * 4000.0 + F64(along) * angle.cos()
    y = (8.5 - F64(cell.row)) * 8000.0 + F64(along) * angle.sin()
    if not blocks(moire.back, x, y) and not blocks(moire.front, x, y) { passed += 1 }
  }

  passed / 5
}

type CloseSpacing = Int where 980 <= it <= 1020
type Direction = Int where -1800 <= it <= 1800

test "a cell's light is what gets between the actual threads" (
  spacing: CloseSpacing,
  angle: Direction,
  slide: i8,
  turn: i8,
  cell: Cell,
) {
  start = Moire { back: Mesh { spacing: 1000, angle }, front: Mesh { spacing, angle } }
  moire = start.slid(slide).turned(turn)

  // Along the rays the meshes drift apart by up to 2% of a spacing, which is 4 points of light.
  expect (moire.light(cell) - light_by_rays(moire, cell)).abs() <= 4
}
