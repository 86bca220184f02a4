// Two meshes, and the bands that they make together. No band is ever stored: a cell's light is
// worked out from the meshes each time that it's needed.
//
// Lengths are in micrometers, and angles in tenths of a degree.
import ./grid { Cell }

// How much of the window a cell covers. A terminal's cells are about twice as tall as they're wide.
const cell_width = 4000
const cell_height = 8000

// How far one notch slides the front mesh. One notch turns it by a tenth of a degree.
const slide_notch = 70

// The front mesh turns only slightly. Much further, and a band would be thinner than a row.
const max_turn = 20

// Fractions are counted in millionths.
const whole = 1_000_000

// The light that passes both meshes, as a percentage of what passes where their threads line up.
pub type Light = Int where 0 <= it <= 100

// A cell with less light than this is part of a dark band.
pub const dark_below = 40

// A mesh is fine, so a cell is never narrower than the spacing.
pub type Spacing = Int where 1 <= it <= cell_width
pub type Angle = Int where -3600 <= it <= 3600

// Parallel threads, each as wide as the gap beside it.
pub data Mesh {
  // From one thread to the next.
  spacing: Spacing,
  // From the middle of the window to the next thread. A whole spacing would be the same as none.
  offset: Int = 0,
  // Counterclockwise from upright.
  angle: Angle = 0,
} where 0 <= offset < spacing

// Returns the direction at right angles to the threads, as fractions rightward and upward.
fn Mesh.across(self) -> (Int, Int) {
  radians = (F64(@angle) / 10.0).to_radians()
  (to_fraction(radians.cos()), to_fraction(radians.sin()))
}

fn to_fraction(ratio: F64) -> Int {
  (ratio * F64(whole)).round().to_int() else panic("a sine or a cosine is between -1 and 1")
}

// Counts the threads from the middle of the window to the middle of this cell, in millionths.
fn Mesh.threads_to(self, cell: Cell) -> Int {
  x = (2 * cell.column + 1 - grid.columns) * (cell_width / 2)
  y = (grid.rows - 2 * cell.row - 1) * (cell_height / 2)
  (right, up) = @across()
  (x * right + y * up - @offset * whole).floor_div(@spacing)
}

// The back mesh is fixed, and the player moves the front one.
pub data Moire { back: Mesh, front: Mesh }

// It's brightest where the front threads hide behind the back ones, and black where they're half a
// spacing apart, so that each mesh fills the other's gaps.
pub fn Moire.light(self, cell: Cell) -> Light {
  apart = (@front.threads_to(cell) - @back.threads_to(cell)).floor_mod(whole)
  (2 * apart - whole).abs() * 100 / whole
}

pub fn Moire.is_dark(self, cell: Cell) -> Bool { @light(cell) < dark_below }

// Slides the front mesh across its threads. There's no end to its travel.
pub fn Moire.slid(self, notches: Int) -> Moire {
  claim result.back == @back
  claim result.front.spacing == @front.spacing and result.front.angle == @front.angle

  // A notch is 0.07 mm, so a slide isn't undone just because it did nothing.
  claim result.front.offset == (@front.offset + 70 * notches).floor_mod(@front.spacing)

  offset = (@front.offset + notches * slide_notch).floor_mod(@front.spacing)
  Moire { ..self, front: Mesh { ..@front, offset } }
}

// Turns the front mesh counterclockwise about the middle of the window, as far as its stop allows.
pub fn Moire.turned(self, notches: Int) -> Moire {
  claim result.back == @back
  claim result.front.spacing == @front.spacing and result.front.offset == @front.offset

  // A notch is 0.1°, and the stops are at 2° either way.
  claim result.front.angle - @back.angle == (@front.angle - @back.angle + notches).clamp(-20, 20)

  angle = @back.angle + (@turn() + notches).clamp(-max_turn, max_turn)
  Moire { ..self, front: Mesh { ..@front, angle } }
}

// The angle from the back mesh to the front one.
pub fn Moire.turn(self) -> Int { @front.angle - @back.angle }

// How far the bands go, as a multiple of a forward slide.
pub data Travel { right: F64, up: F64 }

// Returns none if the meshes match, since then there are no bands.
pub fn Moire.band_travel(self) -> Travel? {
  // This is how fast the front threads gain on the back ones, in the direction where that's
  // fastest. The bands move in that direction until the gain has made up for the slide.
  (front, back) = (@front.across(), @back.across())
  right = F64(front.0 - back.0 * @front.spacing / @back.spacing) / F64(whole)
  up = F64(front.1 - back.1 * @front.spacing / @back.spacing) / F64(whole)
  squared = right * right + up * up
  if squared == 0.0 { none } else { Travel { right: right / squared, up: up / squared } }
}

// Undoing a slide restores the meshes, and so the pattern, cell for cell.
pub proof fn undoing_a_slide_restores_the_pattern(moire: Moire, notches: i32, cell: Cell) {
  claim moire.slid(notches).slid(-Int(notches)) == moire
  claim moire.slid(notches).slid(-Int(notches)).light(cell) == moire.light(cell)
}

// A slide that's made a notch at a time, or back and forth, is the same as one of the total length.
pub proof fn slides_add_up(moire: Moire, first: i32, second: i32) {
  claim moire.slid(first).slid(second) == moire.slid(first + second)

  Mesh { spacing, offset, .. } = moire.front
  wrapping_early(offset + first * slide_notch, second * slide_notch, spacing)
}

proof fn wrapping_early(a: Int, b: Int, spacing: Int) {
  require spacing > 0
  claim (a.floor_mod(spacing) + b).floor_mod(spacing) == (a + b).floor_mod(spacing)
}
