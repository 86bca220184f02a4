// There are few enough windows to try every one, so these tests hold for the whole street.
import codec
import sha256
import ./exploring { cells_visited }
import ./watch { Watch }

test "every window on the street follows the rules, and no two are alike" {
  set_time_limit(600s)
  var all = List<Window>()
  for number in 1..=999 {
    drawn = window(number)
    expect drawn.title == "No. {number}"
    expect_fair_layout(drawn)
    expect_fair_par(drawn)
    all.push(drawn)
  }

  expect Set.of(all.map(drawn => drawn.moire)).size == 999
  expect Set.of(all.map(drawn => drawn.jam.sorted_by(drop => (drop.row, drop.column)))).size == 999

  // This wraps around, as the list does.
  gauges = (all + all[..9]).map(drawn => gauge.describe(drawn.moire))
  for first in 0..999 {
    ten = gauges[first..first + 10].join("")
    for arrows in ["↑↓", "↖↗↙↘", "←→"] {
      expect arrows.char_list().any(arrow => ten.contains("{arrow}"))
    }
  }

  // Players have saved times for these very windows. If this fails, undo what changed them.
  expect fingerprint(all) == "c7a3c4a51fe0640e"
}

fn fingerprint(all: [Window]) -> Text {
  lines = all.map(drawn => {
    keys = drawn.par.run.map(beat => par.symbol(beat))
    "{drawn.moire} {drawn.start} {drawn.jam} {drawn.par.time} {keys}"
  })

  codec.hex(sha256.sha256(lines.join("\n"))[..8])
}

fn collects(from: Cell, drop: Cell) -> Bool {
  from.row == drop.row and (from.column - drop.column).abs() <= 1
}

fn expect_fair_layout(drawn: Window) {
  round = Round(drawn)
  expect round.gnat.is_standing(round.pane)
    and not drawn.jam.any(drop => collects(drawn.start, drop))
  expect 5 <= drawn.jam.size <= 10 and Set.of(drawn.jam).size == drawn.jam.size

  columns = drawn.jam.map(drop => Int(drop.column)).sorted()
  rows = drawn.jam.map(drop => Int(drop.row)).sorted()
  expect columns[columns.size - 1] - columns[0] >= 40 and rows[rows.size - 1] - rows[0] >= 8

  Moire { back, front } = drawn.moire
  for spacing in [back.spacing, front.spacing] {
    expect drawn.hint.contains("{spacing / 1000}.{(spacing % 1000).zero_pad(3)} mm")
  }

  expect back.angle % 10 == 0 and drawn.hint.contains(" {back.angle / 10}°")
  expect drawn.hint.char_count() <= 76
  expect drawn.moire.turned(50).turn() == 20 and drawn.moire.turned(-50).turn() == -20

  // The blind is let come down as far as the lowest drop.
  visited = cells_visited(drawn.moire, drawn.start, rows[rows.size - 1])
  expect drawn.jam.any(drop => not visited.any(cell => collects(cell, drop)))
}

// Presses the run's keys in a round of its own, beside the round that's watched.
fn expect_fair_par(drawn: Window) {
  var own = Round(drawn), watched = Watch(drawn), last_drop_at = 0s
  for tick in 0..=drawn.par.time / 80ms {
    drops = own.jam.size
    if tick > 0 { own.tick() }
    if tick % 3 == 0 and drawn.par.run.get(tick / 3) is some(some(move)) { own.play(move) }
    expect own == watched.round and own.time - last_drop_at <= 5s
    if own.jam.size < drops { last_drop_at = own.time }
    watched.tick()
  }

  expect own.phase is :won and own.time == drawn.par.time and 6s <= own.time <= 20s
  expect drawn.blind_delay.ms() == (2 * own.time.ms() + 999) / 1000 * 1000
}

test "the blind waits for twice the par, rounded up to a whole second" {
  expect window(143).par.time == 8.4s and window(143).blind_delay == 17s
  expect window(14).par.time == 10s and window(14).blind_delay == 20s
}
