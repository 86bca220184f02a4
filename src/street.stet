// The street's numbered windows. None is stored. Each is drawn at random, with its number as the
// seed, and drawn again until it's fit to play.
//
// Times are saved by number, so any change to what's drawn, or in what order, makes them wrong.
import random { Rng }
import ./best_times { BestTimes }
import ./gauge { Slope }
import ./grid { Cell }
import ./moire { Mesh, Moire }
import ./pane { Pane }
import ./par { Beat, Par }
import ./reach { Reach }
import ./round { Round }
import ./route
import ./windows { Daylight, Window }

pub const last_number = 999

pub type Number = Int where 1 <= it <= last_number

const min_drops = 5
const max_drops = 10
const min_columns_spread = 40
const min_rows_spread = 8
const min_par = 6s
const max_par = 20s
const max_time_between_drops = 5s

fn title(number: Number) -> Text { "No. {number}" }

// Returns the lowest number with no best time, or 1 if they all have one.
pub fn first_unwon(best_times: BestTimes) -> Number {
  for number in 1..=last_number {
    if not best_times.by_window.has(title(number)) { return number }
  }

  1
}

// After the last number comes the first.
pub fn neighbor(number: Number, places: Int) -> Number {
  (number - 1 + places).floor_mod(last_number) + 1
}

pub fn window(number: Number) -> Window uses nothing {
  claim result.number == number

  // The blind waits for twice the par, rounded up to a whole second.
  claim 0s <= result.blind_delay - result.par.time * 2 < 1s
  claim result.blind_delay == 1s * (result.blind_delay / 1s)

  var rng = random.new(number)
  loop {
    moire = draw_meshes(edit rng, Slope.all[number % Slope.all.size])
    start = Cell(rng.between(2, grid.columns - 3), rng.between(2, grid.rows - 3))
    if not is_good_start(moire, start) { continue }

    // The jam, the blind and the par are stand-ins, until there's a route to set them by.
    draft = Window {
      title: title(number),
      number,
      hint: hint(moire),
      daylight: draw_daylight(edit rng),
      moire,
      start,
      jam: [start],
      blind_delay: max_par,
      par: Par(max_par, ""),
    }

    laid = draw_route(edit rng, draft) else continue
    found = par_of(Window { ..draft, jam: laid.jam }, laid.run) else continue
    return Window { ..draft, jam: laid.jam, blind_delay: (found.time * 2).round_up(1s), par: found }
  }
}

fn draw_daylight(edit rng: Rng) -> Daylight {
  Daylight { red: rng.between(205, 255), green: rng.between(205, 255), blue: rng.between(205, 255) }
}

// The further the bands move, the broader they are. These move far enough to ride, and not so far
// that they'd leave the gnat behind. Pillars are the broadest, or it could hop to every drop.
table travel_range(slope: Slope) -> (F64, F64) {
  :floors or :ramps => (55.0, 115.0)
  :pillars          => (100.0, 160.0)
}

fn draw_meshes(edit rng: Rng, slope: Slope) -> Moire {
  (least, most) = travel_range(slope)
  loop {
    back = Mesh { spacing: rng.between(850, 1150), angle: 150 * rng.below(12) }
    spacing = back.spacing + rng.between(-18, 18)
    front = Mesh { spacing, offset: rng.below(spacing), angle: back.angle + rng.between(-10, 10) }
    moire = Moire { back, front }
    travel = moire.band_travel() else continue
    squared = travel.right * travel.right + travel.up * travel.up
    if gauge.slope(travel) == slope and least * least <= squared <= most * most { return moire }
  }
}

// The gnat starts on top of a band, or inside one that reaches the top row, as a pillar does.
fn is_good_start(moire: Moire, start: Cell) -> Bool {
  pane = Pane { moire }
  is_in_pillar = every row in 0..start.row { pane.supports(Cell(start.column, row)) }
  pane.is_perch(start) or (is_in_pillar and pane.has_footing(start))
}

fn draw_route(edit rng: Rng, draft: Window) -> route.Route? {
  landmarks = draw_landmarks(edit rng, draft.start)
  reach = Reach(draft.moire, draft.start)

  // A route that sets off for easy places is unlikely to need the mesh, so it isn't worth finding.
  if landmarks[..2].all(landmark => reach.could_collect(landmark)) { return none }

  drops = rng.between(min_drops, max_drops)
  plan = route.Plan { landmarks, beats_per_leg: rng.between(36, 60) / drops, max_drops }
  route.lay_jam(draft, plan, jam => {
    jam.size >= drops and is_spread_out(jam) and jam.any(drop => not reach.could_collect(drop))
  })
}

// There's one near each corner. They're on each side in turn, beginning with the far one.
fn draw_landmarks(edit rng: Rng, start: Cell) -> List<Cell> {
  (far, near) = if start.column < grid.columns / 2 { (58, 2) } else { (2, 58) }
  (first, second) = if rng.below(2) == 0 { (1, 12) } else { (12, 1) }
  var landmarks = List<Cell>()
  for (left, top) in [(far, first), (near, second), (far, second), (near, first)] {
    landmarks.push(Cell(left + rng.below(16), top + rng.below(4)))
  }

  landmarks
}

fn is_spread_out(jam: [Cell]) -> Bool {
  jam.any(a => jam.any(b => b.column - a.column >= min_columns_spread))
    and jam.any(a => jam.any(b => b.row - a.row >= min_rows_spread))
}

// Plays the run until it wins. Returns none if it doesn't, or if it isn't fit to be a par.
fn par_of(draft: Window, run: [Beat]) -> Par? {
  // This only sees which beat a drop was collected in, so it counts from the start of that beat.
  var round = Round(draft), last_drop_at = 0s
  for index, beat in run {
    (drops, began) = (round.jam.size, round.time)
    par.play_beat(edit round, beat)
    if round.time - last_drop_at > max_time_between_drops { return none }
    if round.jam.size < drops { last_drop_at = began }
    if round.phase is :won and min_par <= round.time <= max_par {
      return Par { time: round.time, run: copy run[..index + 1] }
    }
  }

  none
}

fn hint(moire: Moire) -> Text {
  back = "{millimeters(moire.back.spacing)} at {moire.back.angle / 10}°"
  "The back mesh is spaced {back}, and the front mesh {millimeters(moire.front.spacing)}."
}

fn millimeters(micrometers: Int) -> Text { "{(F64(micrometers) / 1000.0).to_fixed(3)} mm" }
