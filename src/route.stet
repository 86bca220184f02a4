// Lays jam along a route that a gnat really takes, so that the route wins the window. It heads for
// each of some landmarks in turn, as directly as it can find, and leaves a drop every few beats.
//
// Any change to the routes changes the street's windows, which players have saved times for.
import ./grid { Cell }
import ./par { Beat }
import ./round { Move, Round }
import ./windows { Window }

// How many ways are kept open at each beat. The time that a route takes to find grows with this.
const search_width = 4
const max_beats_per_leg = 12
const max_dead_ends = 3

// These are distances, in columns.
const near_landmark = 10
const between_drops = 9
const clear_of_trail = 4

// What being in the air counts as, since the gnat may never land.
const risk_of_falling = 10

pub data Plan { landmarks: List<Cell>, beats_per_leg: Int, max_drops: Int }

pub data Route { jam: List<Cell> = [], run: List<Beat> = [] }

// The way from one drop toward the next. `trail` has the gnat's cell after each beat.
data Leg { round: Round, run: List<Beat> = [], trail: List<Cell> = [] }

// Returns none if the gnat gets stuck, or runs out of drops. The window's own jam is ignored.
pub fn lay_jam(window: Window, plan: Plan, is_enough: fn([Cell]) -> Bool) -> Route? {
  // A round needs a drop. There's no footing in the bottom row, so no route goes through this one.
  var round = Round(Window { ..window, jam: [Cell(0, grid.rows - 1)] })
  var route = Route {}, trail = List<Cell>(), landmark = 0, dead_ends = 0
  while not is_enough(route.jam) {
    if route.jam.size == plan.max_drops or dead_ends > max_dead_ends { return none }
    goal = plan.landmarks[landmark % plan.landmarks.size]
    leg = head_for(goal, round, plan.beats_per_leg, cell => {
      is_clear_of([window.start] + route.jam, cell, between_drops)
        and is_clear_of(trail, cell, clear_of_trail)
    }) else {
      dead_ends += 1
      landmark += 1
      continue
    }

    to_go = distance(leg.round.gnat.cell, goal)
    if to_go < near_landmark or to_go >= distance(round.gnat.cell, goal) { landmark += 1 }

    route.jam.push(leg.round.gnat.cell)
    route.run += leg.run
    trail += leg.trail
    round = leg.round
  }

  route
}

// Goes toward the goal for at least `min_beats`, unless it gets there first, and ends with the gnat
// standing in a free cell.
fn head_for(goal: Cell, from: Round, min_beats: Int, is_free: fn(Cell) -> Bool) -> Leg? {
  var legs: List<Leg> = [Leg { round: from }]
  for beats in 1..=max_beats_per_leg {
    legs = most_promising(legs.flat_map(leg => leg.extensions()), goal)
    for leg in legs {
      cell = leg.round.gnat.cell
      is_due = beats >= min_beats or distance(cell, goal) < clear_of_trail
      if is_due and leg.ends_standing() and is_free(cell) { return leg }
    }
  }

  none
}

// Returns this leg with each beat that could come next.
fn Leg.extensions(self) -> List<Leg> {
  var extensions = List<Leg>()
  for beat in par.beats {
    if beat == Move.head(@round.gnat.heading) { continue }
    var next = copy self
    par.play_beat(edit next.round, beat)
    next.run.push(beat)
    next.trail.push(next.round.gnat.cell)
    if next.round.phase is :playing { extensions.push(next) }
  }

  extensions
}

// Keeps only one leg for each cell, so that they don't all go the same way.
fn most_promising(take legs: List<Leg>, goal: Cell) -> List<Leg> {
  legs.sort_by_int(leg => leg.cost(goal))
  var kept = List<Leg>()
  for leg in take legs {
    if kept.size == search_width { break }
    if kept.all(other => other.round.gnat.cell != leg.round.gnat.cell) { kept.push(leg) }
  }

  kept
}

// A key counts as half a column, so that none is pressed for nothing.
fn Leg.cost(self, goal: Cell) -> Int {
  risk = if @ends_standing() { 0 } else { risk_of_falling }
  2 * (distance(@round.gnat.cell, goal) + risk) + @run.count(beat => beat is not none)
}

fn Leg.ends_standing(self) -> Bool { @round.gnat.is_standing(@round.pane) }

fn is_clear_of(others: [Cell], cell: Cell, gap: Int) -> Bool {
  others.all(other => distance(cell, other) >= gap)
}

// A row counts as three columns, which take about as long to cross.
fn distance(a: Cell, b: Cell) -> Int { (a.column - b.column).abs() + 3 * (a.row - b.row).abs() }
