import ./house

// The gnat starts on a level band, at column 8 of row 10.
fn round_with(jam: List<Cell>) -> Round { Round(Window { ..house.kitchen, jam, blind_delay: 2s }) }

fn Round.wait(edit self, time: Duration) {
  for _ in 0..time / tick_length { @tick() }
}

test "the clock starts at the first move, and stops for a pause" {
  var round = Round(house.kitchen)
  round.wait(2s)
  expect round.time == 0s

  round.play(:hop)
  round.wait(2s)
  round.toggle_pause()
  round.wait(2s)
  expect round.time == 2s and round.phase is :paused
}

test "the last drop wins, and stops the clock" {
  var round = round_with([Cell(12, 10), Cell(19, 10)])
  round.play(:head(:right))
  round.wait(400ms)
  expect round.jam == [Cell(19, 10)] and round.phase is :playing

  round.wait(1m)
  expect round.phase is :won and round.time == 800ms
}

test "walking under a drop or over one doesn't collect it" {
  var round = round_with([Cell(12, 9), Cell(14, 11)])
  round.play(:head(:right))
  round.wait(2s)
  expect round.jam.size == 2
}

test "a fast ride collects the jam that it passes" {
  var round = round_with([Cell(8, each(1..=9))])
  for _ in 0..7 { round.play(:turn(:back)) }
  for _ in 0..10 { round.play(:slide(:forward)) }
  expect round.phase is :won
}

test "the round is lost when the blind covers a drop, just as the countdown ends" {
  var round = round_with([Cell(60, 14), Cell(60, 3)])
  expect round.time_left() == 6s

  round.play(:hop)
  round.wait(6s - tick_length)
  expect round.phase is :playing and round.pane.blind_rows == 3

  round.tick()
  expect round.phase is :blind_came_down and round.time_left() == 0s
}

test "a gnat that has hopped into the bottom of a band rides it up" {
  var round = Round(house.kitchen)
  round.play(:head(:right))
  round.wait(tick_length * 30)
  round.play(:head(:still))
  round.play(:hop)
  round.wait(tick_length * 3)

  // Bring the band above down to catch it.
  for _ in 0..4 { round.play(:slide(:back)) }
  round.wait(1s)
  expect round.gnat.cell == Cell(38, 7)

  round.play(:slide(:forward))
  round.wait(1s)
  expect round.gnat.cell == Cell(38, 6)
}

test "riding a band out of the bottom loses the round" {
  var round = Round(house.kitchen)
  for _ in 0..16 { round.play(:slide(:back)) }
  expect round.gnat.cell.row == 16  // This is the lowest row that has a cell below it.

  round.wait(tick_length * 2)
  expect round.phase is :fell
}

test "undoing slides restores the meshes, in whatever order" (notches: List<Notch>) {
  var round = round_with([Cell(75, 17)])
  for notch in notches { round.play(:slide(notch)) }
  round.play(:hop)
  round.play(:head(:left))
  for notch in notches {
    round.play(:slide(if notch is :back { :forward } else { :back }))
  }

  expect round.pane.moire == house.kitchen.moire
}

test "the gnat reaches one column to each side, and no further" {
  column = each(3..=13)
  var round = round_with([Cell(column, 10)])
  round.play(:head(:still))
  round.wait(400ms)
  expect (round.phase is :won) == (7 <= column <= 9)
}

// It rises through (9, 9), (10, 8) and (11, 7), so each of these is two columns from it.
test "a diagonal step reaches no further than a straight one" {
  var round = round_with([each(Cell(10, 10), Cell(7, 9), Cell(11, 9), Cell(8, 8))])
  round.play(:head(:right))
  round.play(:hop)
  round.wait(tick_length * 3)
  expect round.gnat.cell == Cell(11, 7) and round.jam.size == 1
}

test "walking up a ramp collects the jam that lies along it" {
  (window, drops) = each((house.all[1], 3), (house.all[3], 4))
  var round = Round(window)
  round.play(:head(:right))
  round.wait(5s)
  expect window.jam.size - round.jam.size == drops
}
