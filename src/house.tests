import ./round { Round }
import ./search { find_a_win }

test "the gnat starts on a band, and no two drops share a cell" {
  window = all[each(0..all.size)]
  round = Round(window)
  expect round.gnat.is_standing(round.pane)
  expect Set.of(window.jam + [window.start]).size == window.jam.size + 1
}

// Two windows with one title would share a best time.
expect Set.of(all.map(window => window.title)).size == all.size

// An angle has a range, which a mesh that starts near its end could be turned out of.
test "each window's mesh turns as far as both of its stops" {
  moire = all[each(0..all.size)].moire
  expect moire.turned(50).turn() == 20 and moire.turned(-50).turn() == -20
}

test "every window can be won at four keys a second" {
  expect find_a_win(all[each(0..all.size)]) is not none
}

test "each window's par run wins it in exactly its par, which is at most 20 s" {
  window = all[each(0..all.size)]
  var round = Round(window)
  for beat in window.par.run {
    expect not round.is_over()
    par.play_beat(edit round, beat)
  }

  expect round.phase is :won and round.time == window.par.time and round.time <= 20s
}
