import ./house

test "a route along a floor just walks, and leaves a drop after each leg" {
  plan = Plan { landmarks: [Cell(75, 10)], beats_per_leg: 4, max_drops: 10 }
  route = try lay_jam(house.kitchen, plan, jam => jam.size == 3)
  expect route.jam == [Cell(20, 10), Cell(32, 10), Cell(44, 10)]
  expect route.run == par.Par(0s, "→···········").run
}

test "a route's run collects all of its jam, unless the gnat gets stuck" {
  window = house.all[each(0..house.all.size)]
  plan = Plan { landmarks: [Cell(70, 2), Cell(5, 14)], beats_per_leg: 6, max_drops: 10 }
  found = lay_jam(window, plan, jam => jam.size == 5)

  // The search only looks a few keys ahead, which isn't enough for these two.
  expect (found is none) == (window.title is "Bathroom" | "Attic")
  route = found else return
  var round = Round(Window { ..window, jam: route.jam })
  for beat in route.run { par.play_beat(edit round, beat) }
  expect round.phase is :won
}

test "there's no route if the most drops that are allowed aren't enough" {
  plan = Plan { landmarks: [Cell(75, 10)], beats_per_leg: 4, max_drops: 2 }
  expect lay_jam(house.kitchen, plan, jam => jam.size == 3) is none
}
