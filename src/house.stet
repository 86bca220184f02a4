// The seven windows of the house, which are made by hand.
import ./grid { Cell }
import ./moire { Mesh, Moire }
import ./par { Par }
import ./windows { Daylight, Window }

pub const kitchen = Window {
  title: "Kitchen",
  hint: "Walk to the jam, and tap D or A to ride the band up or down.",
  daylight: Daylight { red: 255, green: 250, blue: 215 },
  moire: Moire { back: Mesh { spacing: 1000 }, front: Mesh { spacing: 1000, angle: 10 } },
  start: Cell(8, 10),
  jam: [Cell(20, 10), Cell(34, 5), Cell(50, 2), Cell(68, 14)],
  blind_delay: 40s,
  par: Par(10.56s, "→··DDDDDD↓DDDDD→DDDDDAAAAA↓AAAAAAAAAAAAAAAAAA"),
}

const pantry = Window {
  title: "Pantry",
  hint: "Unequal meshes make ramps. S makes these steeper, and W flattens them.",
  daylight: Daylight { red: 215, green: 255, blue: 210 },
  moire: Moire { back: Mesh { spacing: 1000 }, front: Mesh { spacing: 1005, angle: 10 } },
  start: Cell(10, 14),
  jam: [Cell(24, 12), Cell(45, 9), Cell(66, 6), Cell(52, 1), Cell(8, 4), Cell(68, 14)],
  blind_delay: 30s,
  par: Par(9.12s, "→SS↑SSSSSDDDS·DDSSS↓←S····D·D······↑··"),
}

const nursery = Window {
  title: "Nursery",
  hint: "These threads lie flat, so W and S rock the bands like a seesaw.",
  daylight: Daylight { red: 255, green: 220, blue: 245 },
  moire: Moire {
    back: Mesh { spacing: 1000, angle: 900 },
    front: Mesh { spacing: 984, offset: 350, angle: 900 },
  },
  start: Cell(38, 8),
  jam: [Cell(58, 5), Cell(72, 2), Cell(72, 14), Cell(17, 11), Cell(3, 14), Cell(3, 2)],
  blind_delay: 25s,
  par: Par(11.44s, "→·····↑·WWWSSSSSS←A·······AAA·AAAAAAWWWA·S↑SSS↑→"),
}

const landing = Window {
  title: "Landing",
  hint: "Climb to the middle, then tap S until the stairs swing over and reverse.",
  daylight: Daylight { red: 205, green: 235, blue: 255 },
  moire: Moire {
    back: Mesh { spacing: 1000 },
    front: Mesh { spacing: 1010, offset: 350, angle: 8 },
  },
  start: Cell(19, 15),
  jam: [
    Cell(27, 12),
    Cell(38, 8),
    Cell(28, 5),
    Cell(18, 1),
    Cell(47, 5),
    Cell(58, 1),
    Cell(48, 12),
    Cell(58, 15),
  ],
  blind_delay: 22s,
  par: Par(11.52s, "→············←···D···↑AS·↑→AAWAA·SS↓·AAASSSS→···"),
}

const bathroom = Window {
  title: "Bathroom",
  hint: "Hop up inside a pillar to climb it. A slide sweeps it across, and you too.",
  daylight: Daylight { red: 205, green: 255, blue: 245 },
  moire: Moire { back: Mesh { spacing: 1000 }, front: Mesh { spacing: 987 } },
  start: Cell(9, 14),
  jam: [
    Cell(9, 8),
    Cell(38, 8),
    Cell(70, 8),
    Cell(70, 2),
    Cell(46, 2),
    Cell(20, 2),
    Cell(30, 13),
    Cell(58, 16),
  ],
  blind_delay: 18s,
  par: Par(8.56s, "↑↑↑↑→↑···↓D→·↑↑AA↑↓↑↑→A··↓→↑DD↑←↓↑↑↑"),
}

const attic = Window {
  title: "Attic",
  hint: "The threads run askew, so a turn wheels floors into ramps, and then pillars.",
  daylight: Daylight { red: 255, green: 235, blue: 190 },
  moire: Moire {
    back: Mesh { spacing: 1000, angle: 450 },
    front: Mesh { spacing: 988, angle: 450 },
  },
  start: Cell(45, 2),
  jam: [
    Cell(30, 1),
    Cell(14, 3),
    Cell(3, 9),
    Cell(14, 15),
    Cell(38, 16),
    Cell(61, 15),
    Cell(72, 9),
    Cell(61, 3),
    Cell(38, 9),
  ],
  blind_delay: 18s,
  par: Par(11.2s, "←····→··S←S······S···S→AD·↑·AA↑↑··AW·WW·↑S·↑←S↑"),
}

const skylight = Window {
  title: "Skylight",
  hint: "One broad band, and a wild one. Take the high jam first: the blind is quick.",
  daylight: Daylight { red: 225, green: 215, blue: 255 },
  moire: Moire {
    back: Mesh { spacing: 1000 },
    front: Mesh { spacing: 1000, offset: 700, angle: -3 },
  },
  start: Cell(2, 8),
  jam: [
    Cell(12, 1),
    Cell(20, 15),
    Cell(30, 3),
    Cell(38, 16),
    Cell(46, 2),
    Cell(54, 15),
    Cell(62, 5),
    Cell(73, 1),
    Cell(73, 16),
    Cell(3, 14),
  ],
  blind_delay: 12s,
  par: Par(12.64s, "A→AA↑········↑··D····W·↑DDDDD←····SD····D······S·····"),
}

// From the easiest to the hardest.
pub const all: List<Window> = [kitchen, pantry, nursery, landing, bathroom, attic, skylight]
