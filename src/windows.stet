// The windows of the house, which are the game's levels.
import ./grid { Cell }
import ./moire { Mesh, Moire }

// The colour of the light outside. It's always pale, so that it can't be taken for a dark band.
pub type Pale = Int where 190 <= it <= 255
pub data Daylight { red: Pale, green: Pale, blue: Pale }

pub data Window {
  title: Text,
  hint: Text,
  daylight: Daylight,
  moire: Moire,
  start: Cell,
  jam: List<Cell>,
  // How long it is until the blind starts down.
  blind_delay: Duration,
} where jam.size > 0

pub const kitchen = Window {
  title: "Kitchen",
  hint: "Walk to the jam, and tap D or A to ride the band up or down.",
  daylight: Daylight { red: 255, green: 250, blue: 215 },
  moire: Moire { back: Mesh { spacing: 1000 }, front: Mesh { spacing: 1000, angle: 10 } },
  start: Cell(8, 10),
  jam: [Cell(20, 10), Cell(34, 5), Cell(50, 2), Cell(68, 14)],
  blind_delay: 40s,
}
