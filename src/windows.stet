// What a window is. Each is one of the game's levels, from house.stet or street.stet.
import ./grid { Cell }
import ./moire { Moire }
import ./par { Par }
import ./street

// The color of the light outside. It's always pale, so that it can't be taken for a dark band.
pub type Pale = Int where 190 <= it <= 255
pub data Daylight { red: Pale, green: Pale, blue: Pale }

pub data Window {
  title: Text,
  // Only the street's windows have one.
  number: street.Number? = none,
  hint: Text,
  daylight: Daylight,
  moire: Moire,
  start: Cell,
  jam: List<Cell>,
  // How long it is until the blind starts down.
  blind_delay: Duration,
  par: Par,
} where jam.size > 0
