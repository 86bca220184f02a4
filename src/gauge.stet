// The line below the window, which says where the front mesh is and what a slide would do. It lets
// the player see a reversal coming.
import ./moire { Moire, Travel }

pub fn describe(moire: Moire) -> Text {
  millimeters = (F64(moire.front.offset) / 1000.0).to_fixed(2)
  sign = if moire.turn() < 0 { "-" } else { "+" }
  degrees = (F64(moire.turn().abs()) / 10.0).to_fixed(1)
  "Slide {millimeters} mm   Turn {sign}{degrees}°   {effect_of_slide(moire)}"
}

fn effect_of_slide(moire: Moire) -> Text {
  Travel { right, up } = moire.band_travel() else return "The meshes match, so there are no bands"
  way = arrow(clear_sign(right, beside: up), clear_sign(up, beside: right))
  "D moves the bands {way} {right.hypot(up).to_fixed(0)} times as far"
}

// What the bands are like, going by whether the gauge's arrow is upright, slanted or level.
pub type Slope = floors | ramps | pillars

pub fn slope(travel: Travel) -> Slope {
  if clear_sign(travel.right, beside: travel.up) == 0 { return :floors }
  if clear_sign(travel.up, beside: travel.right) == 0 { :pillars } else { :ramps }
}

// Returns 0 for a part of the motion that's too small to notice beside the other.
fn clear_sign(part: F64, beside: F64) -> Int {
  if part.abs() * 10.0 < beside.abs() { 0 } else if part < 0.0 { -1 } else { 1 }
}

fn arrow(right: Int, up: Int) -> Str { arrows[1 - up][1 + right] }

const arrows: [[Str; 3]; 3] = [["↖", "↑", "↗"], ["←", " ", "→"], ["↙", "↓", "↘"]]
