import ./house
import ./moire { Mesh, Moire }

fn pane_with(front: Mesh) -> Pane {
  Pane { moire: Moire { back: Mesh { spacing: 1000 }, front } }
}

// In the middle columns, rows 4 to 6 and 11 to 13 are dark.
const level = pane_with(Mesh { spacing: 1000, angle: 10 })
const ramps = pane_with(Mesh { spacing: 1005, angle: 10 })

// Columns 42 to 46 are dark.
const pillars = pane_with(Mesh { spacing: 1020 })

// Returns the gnat's cell after each tick, until it falls out.
fn path(start: Gnat, pane: Pane, ticks: Size) -> List<Cell> {
  var gnat = start, cells = List<Cell>()
  for _ in 0..ticks {
    gnat = gnat.after_tick(pane) else break
    cells.push(gnat.cell)
  }

  cells
}

fn rows_of(cells: [Cell]) -> List<Int> { cells.map(cell => Int(cell.row)) }

// Returns where a gnat ends up after the mesh slides by `notch` that many times.
fn ride(from: Cell, start: Pane, notch: Int, times: Size) -> Cell {
  var cell = from, pane = start
  for _ in 0..times {
    next = Pane { ..pane, moire: pane.moire.slid(notch) }
    cell = Gnat { cell }.carried_to(pane, next)
    pane = next
  }

  cell
}

test "it falls as far as the first band" {
  expect rows_of(path(Gnat { cell: Cell(38, 7) }, level, 5)) == [8, 9, 10, 10, 10]
}

test "below the last band, it falls out of the window" {
  expect rows_of(path(Gnat { cell: Cell(38, 14) }, level, 9)) == [15, 16, 17]
}

test "a band that the blind has covered holds nothing" {
  covered = Pane { ..level, blind_rows: 7 }
  expect path(Gnat { cell: Cell(38, 3) }, covered, 9).last() == Cell(38, 10)
}

test "a hop rises three rows, hangs and comes down" {
  var gnat = Gnat { cell: Cell(38, 10) }
  gnat.hop(level)
  expect rows_of(path(gnat, level, 9)) == [9, 8, 7, 7, 7, 8, 9, 10, 10]
}

test "a hop climbs a pillar, as far as the top of the window" {
  var gnat = Gnat { cell: Cell(44, 2) }
  gnat.hop(pillars)
  expect rows_of(path(gnat, pillars, 7)) == [1, 0, 0, 0, 0, 0, 0]
}

test "it walks until it meets the frame" {
  expect path(Gnat { cell: Cell(38, 10), heading: :left }, level, 60).last()?.column == 0
  expect path(Gnat { cell: Cell(38, 10), heading: :right }, level, 60).last()?.column == 75
}

test "it walks up and down a ramp without leaving it" {
  up = path(Gnat { cell: Cell(38, 10), heading: :right }, ramps, 28)
  down = path(Gnat { cell: Cell(38, 10), heading: :left }, ramps, 28)
  expect up.last() == Cell(66, 6) and down.last() == Cell(10, 14)
  expect (up + down).all(cell => ramps.is_perch(cell))
}

test "a level band is an elevator" {
  expect ride(Cell(38, 10), level, 1, 16) == Cell(38, 2)
  expect ride(Cell(38, 10), level, -1, 10) == Cell(38, 15)
}

test "a pillar sweeps it sideways" { expect ride(Cell(44, 8), pillars, 1, 20) == Cell(28, 8) }

test "a turn carries it too" {
  turned = Pane { moire: level.moire.turned(-2) }
  expect Gnat { cell: Cell(38, 3) }.carried_to(level, turned) == Cell(38, 2)
}

test "a gnat in the air isn't carried" { expect ride(Cell(38, 8), level, 1, 2) == Cell(38, 8) }

test "a band that moves two rows at once carries it, and one that moves three leaves it" {
  expect ride(Cell(38, 10), level, 4, 1) == Cell(38, 8)
  expect ride(Cell(38, 10), level, -4, 1) == Cell(38, 12)
  expect ride(Cell(38, 10), level, each(6, -6), 1) == Cell(38, 10)
}

test "a pillar that moves three columns at once sweeps it, and one that moves four leaves it" {
  expect ride(Cell(46, 8), pillars, 3, 1) == Cell(43, 8)
  expect ride(Cell(46, 8), pillars, 4, 1) == Cell(46, 8)
}

test "a gnat that has begun a hop off the top of a band isn't carried" {
  var gnat = Gnat { cell: Cell(38, 10) }
  gnat.hop(level)
  expect gnat.carried_to(level, Pane { moire: level.moire.slid(4) }) == Cell(38, 10)
}

// Returns where a gnat that's rising in a hop is carried by a slide of that many notches.
fn climb(from: Cell, pane: Pane, notches: Int) -> Cell {
  gnat = Gnat { cell: from, hop_ticks_left: each(3..=5) }
  gnat.carried_to(pane, Pane { ..pane, moire: pane.moire.slid(notches) })
}

test "a pillar sweeps a climbing gnat as far as it has to, up to three columns" {
  (notches, column) = each((-1, 46), (1, 45), (3, 43), (4, 46))
  expect climb(Cell(46, 8), pillars, notches) == Cell(column, 8)
}

test "a level band doesn't lift or lower a climbing gnat" {
  expect climb(Cell(38, 12), level, each(-6..=6)) == Cell(38, 12)
}

test "a pillar doesn't sweep a gnat that has climbed behind the blind" {
  covered = Pane { ..pillars, blind_rows: 9 }
  expect climb(Cell(46, 8), covered, 1) == Cell(46, 8)
}

test "a climbing gnat goes left if the footing is as near on each side" {
  fine = pane_with(Mesh { spacing: 1100 })
  slid = Pane { moire: fine.moire.slid(5) }
  expect slid.has_footing(Cell(8, 8)) and slid.has_footing(Cell(10, 8))
  expect climb(Cell(9, 8), fine, 5) == Cell(8, 8)
}

test "in no window does a band that moves less than a row drop the gnat, away from the frame" {
  set_time_limit(120s)
  start = house.all[each(0..house.all.size)].moire
  for turn in -20..=20 {
    before = Pane { moire: start.turned(turn - start.turn()) }
    travel = before.moire.band_travel() else continue

    // A notch is 0.07 mm, and a row is 8 mm.
    if travel.right.hypot(travel.up) * 0.07 > 8.0 { continue }

    for notch in [-1, 1] {
      after = Pane { moire: before.moire.slid(notch) }
      for row in 1..grid.rows - 2 {
        for column in 3..grid.columns - 3 {
          gnat = Gnat { cell: Cell(column, row) }
          if gnat.is_standing(before) { expect after.has_footing(gnat.carried_to(before, after)) }
        }
      }
    }
  }
}
