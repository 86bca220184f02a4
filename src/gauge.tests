import ./moire { Mesh }

fn gauge_for(front: Mesh) -> Text { describe(Moire { back: Mesh { spacing: 1000 }, front }) }

// The textbook gives 1 / (2 sin(angle / 2)) for a turn, and b / (a - b) for spacings a and b.
expect gauge_for(Mesh { spacing: 1000, offset: 70, angle: 10 })
  == "Slide 0.07 mm   Turn +1.0°   D moves the bands ↑ 57 times as far"

expect gauge_for(Mesh { spacing: 1000, angle: -1 })
  .ends_with("-0.1°   D moves the bands ↓ 573 times as far")

expect gauge_for(Mesh { spacing: 1020 }).ends_with("← 50 times as far")
expect gauge_for(Mesh { spacing: 990, angle: 6 }).contains("↗")
expect gauge_for(Mesh { spacing: 1000 }).ends_with("there are no bands")
