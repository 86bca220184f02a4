import ./gnat { Gnat }
import ./house

fn glyph_at(round: Round, cell: Cell) -> Char {
  paint(round, :true_color).text().lines()[cell.row].char_list()[cell.column]
}

test "it shows the gnat on its band, and each drop of jam" {
  round = Round(house.kitchen)
  expect glyph_at(round, Cell(8, 10)) == 'ж' and glyph_at(round, Cell(8, 11)) == '▓'
  expect round.jam.all(drop => glyph_at(round, drop) == '●')
  expect paint(round, :true_color).text().count("●") == round.jam.size
}

test "the blind hides the rows that it covers" {
  var round = Round(windows.Window { ..house.kitchen, blind_delay: 0s })
  round.play(:hop)
  for _ in 0..25 { round.tick() }
  lines = paint(round, :true_color).text().lines().map(line => "{line}")
  expect lines[0] == "─".repeat(76) and lines[1] == "▼".repeat(76)
}

// A Frame joins neighboring cells of one style into a run.
fn backgrounds(runs: [tui.Run]) -> List<Color> {
  runs.flat_map(run => List.filled(run.text.char_count(), run.style.background))
}

test "a gnat that's put on any cell of the picture stays there just if that's dark" (
  moves: List<round.Move>,
  ticks: u8,
) {
  var played = Round(windows.Window { ..house.kitchen, jam: [Cell(70, 12)], blind_delay: 4s })
  for move in moves { played.play(move) }
  for _ in 0..ticks { played.tick() }

  rows = paint(played, :true_color).runs().map(runs => backgrounds(runs))
  for row in 1..grid.rows {
    for column in 0..grid.columns {
      above = Cell(column, row - 1)
      stays = Gnat { cell: above }.after_tick(played.pane)?.cell == above
      expect stays == (rows[row][column] is :rgb(_, green, _) and green < 128)
    }
  }
}
