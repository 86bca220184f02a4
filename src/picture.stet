// Paints the inside of a window.
import colors { ColorSupport }
import extra/tui { Color, Frame, Style }
import ./grid { Cell }
import ./moire { Light, dark_below }
import ./pane { Pane }
import ./round { Round }
import ./windows { Daylight, Pale }

// The gray at the edge of a band, from which the light rises to the window's daylight.
const haze = 175

data Tile { glyph: Char, style: Style }

spec fn looks_dark(color: Color) -> Bool {
  color is :rgb(red, green, blue) and red <= 64 and green <= 64 and blue <= 64
}

spec fn looks_light(color: Color) -> Bool {
  color is :rgb(red, green, blue) and red >= 150 and green >= 150 and blue >= 150
}

// Reverse video would swap the background for the glyph's color.
spec fn shows_support(style: Style, pane: Pane, cell: Cell) -> Bool {
  not style.reverse
    and if pane.supports(cell) {
      looks_dark(style.background)
    } else {
      looks_light(style.background)
    }
}

pub fn paint(round: Round, palette: ColorSupport) -> Frame {
  // Whatever the palette, a cell is painted dark if it supports the gnat, and light if it doesn't.
  claim before Frame.put(_, column, row, _, style) {
    0 <= column < grid.columns
      and 0 <= row < grid.rows
      and shows_support(style, round.pane, Cell(column, row))
  }

  paint_cells(palette, cell => tile_at(round, cell))
}

pub fn paint_empty(pane: Pane, daylight: Daylight, palette: ColorSupport) -> Frame {
  paint_cells(palette, cell => scenery(pane, daylight, cell))
}

fn paint_cells(palette: ColorSupport, tile_for: fn(Cell) -> Tile) -> Frame {
  var frame = Frame.new((grid.columns, grid.rows))
  for row in 0..grid.rows {
    for column in 0..grid.columns {
      tile = tile_for(Cell(column, row))
      style = Style { ..tile.style, background: fitted_to(palette, tile.style.background) }
      frame.put(column, row, "{tile.glyph}", style)
    }
  }

  frame
}

// With only 16 colors, the library would keep the hue, and turn a pale blue sky into a deep one.
fn fitted_to(palette: ColorSupport, color: Color) -> Color {
  claim if looks_dark(color) { looks_dark(result) }
  claim if looks_light(color) { looks_light(result) }

  if palette is :ansi256 | :true_color { return color }
  if color is :rgb(_, green, _) and green < 128 { :rgb(0, 0, 0) } else { :rgb(229, 229, 229) }
}

// The gnat and the jam keep the background of their cell, so they never hide whether it's dark.
fn tile_at(round: Round, cell: Cell) -> Tile {
  // A cell supports the gnat exactly when it's drawn dark, and there are no shades in between.
  claim looks_dark(result.style.background) == round.pane.supports(cell)
  claim looks_light(result.style.background) == not round.pane.supports(cell)

  // Below the blind, only the meshes decide what's dark.
  claim if cell.row >= round.pane.blind_rows {
    looks_dark(result.style.background) == round.pane.moire.is_dark(cell)
  }

  behind = scenery(round.pane, round.window.daylight, cell)
  is_on_dark = round.pane.supports(cell)
  if cell == round.gnat.cell and round.phase is not :fell {
    glyph: Char = if round.gnat.is_standing(round.pane) { 'ж' } else { 'Ж' }
    behind.marked(glyph, if is_on_dark { :rgb(255, 255, 0) } else { :rgb(0, 0, 200) })
  } else if round.jam.has(cell) {
    behind.marked('●', if is_on_dark { :rgb(255, 70, 90) } else { :rgb(215, 0, 30) })
  } else {
    behind
  }
}

fn Tile.marked(self, glyph: Char, color: Color) -> Tile {
  Tile { glyph, style: Style { color, background: @style.background, bold: true } }
}

fn scenery(pane: Pane, daylight: Daylight, cell: Cell) -> Tile {
  // Some of these glyphs cover much of a cell, so their color counts as well as the background's.
  claim if pane.supports(cell) {
    looks_dark(result.style.color)
  } else {
    looks_light(result.style.color)
  }

  if pane.is_covered(cell) { return blind_tile(is_hem: cell.row == pane.blind_rows - 1) }
  light = pane.moire.light(cell)
  if light < dark_below {
    band_tile(light)
  } else {
    daylight_tile(light, daylight, thread_glyph(pane.moire.back.angle.floor_mod(1800)))
  }
}

fn blind_tile(is_hem: Bool) -> Tile {
  style = Style { color: :rgb(205, 150, 150), background: :rgb(250, 205, 190) }
  Tile { glyph: if is_hem { '▼' } else { '─' }, style }
}

fn band_tile(light: Light) -> Tile {
  Tile { glyph: '▓', style: Style { color: slate(8 + light), background: slate(16 + light) } }
}

fn slate(level: Int) -> Color { :rgb(u8(level), u8(level), u8(level + 8)) }

// The real threads are far finer than a cell, so this only shows which way they run.
table thread_glyph(angle: Int) -> Char {
  225..=674   => '\\'
  675..=1124  => '═'
  1125..=1574 => '/'
  else        => '║'
}

fn daylight_tile(light: Light, daylight: Daylight, threads: Char) -> Tile {
  background =
    Color.rgb(lit(daylight.red, light), lit(daylight.green, light), lit(daylight.blue, light))
  gray = u8(haze - 20 + (light - dark_below))
  Tile { glyph: threads, style: Style { color: :rgb(gray, gray, gray), background } }
}

fn lit(full: Pale, light: Light) -> u8 {
  u8(haze + (full - haze) * (light - dark_below) / (100 - dark_below))
}
