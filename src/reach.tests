import ./exploring { cells_visited }
import ./house
import ./moire { Mesh }

test "a gnat on Kitchen's floor gets no higher than a hop" {
  reach = Reach(house.kitchen.moire, house.kitchen.start)
  expect reach.could_collect(Cell(75, 7)) and not reach.could_collect(Cell(8, 6))
  expect house.kitchen.jam.map(drop => reach.could_collect(drop)) == [true, false, false, true]
}

type Near = Int where -16 <= it <= 16
type Fifteens = Int where 0 <= it < 12

test "no way of walking, hopping and waiting gets beyond the reach" (
  fifteens: Fifteens,
  wider: Near,
  turn: Near,
  start: Cell,
) {
  expect_within_reach(fifteens, wider, turn, start)
}

test "a falling gnat can step sideways onto the next pillar" {
  expect_within_reach(2, 9, 4, Cell(13, 12))
}

fn expect_within_reach(fifteens: Fifteens, wider: Near, turn: Near, start: Cell) {
  back = Mesh { spacing: 1000, angle: 150 * fifteens }
  var moire = Moire { back, front: Mesh { spacing: 1000 + wider, angle: back.angle + turn } }
  above = Cell(start.column, min(start.row, grid.rows - 2))
  while not Pane { moire }.has_footing(above) { moire = moire.slid(1) }

  reach = Reach(moire, above)
  for cell in cells_visited(moire, above, grid.rows) {
    expect cell.row >= reach.top_rows[cell.column]
  }
}
