// Finds the speeds at which the forces balance.
//
// The unknown in each cell is its back force: how hard the rest of the glacier holds it in. It's
// zero in a shelf that spreads freely, and it's how a shelf in a narrow valley slows the ice behind
// it. Any back forces give a speed for each edge and a rate of stretching for each cell, and
// Newton's method adjusts them until those two agree.

import ./column { Column, meters }
import ./forces { Sliding, Spreading, Valley }
import ./steep_rock { Cliffs }

// The disagreement in all cells together, as a part of the top speed, that counts as balanced.
const tolerance = 1e-5

// A speed that's too small to matter, in meters a year.
const negligible_speed = 1e-3

// A real glacier takes about 25 rounds, or 4 from the last step's answer. In very short cells, one
// edge after another overshoots, and it can take a few hundred.
const max_rounds = 2000

// A trace of linear flow, without which still ice would be infinitely stiff.
const creep = 1e-4

pub data NoBalance {}

pub data Motion {
  // Meters a year, of the ice that crosses each cell's seaward edge.
  speeds: List<F64>,
  back_forces: List<F64>,
  // How long the ice can keep these speeds before they must be found again.
  stable_years: F64,
}

// A speed, and how fast it grows with the force that causes it.
data Response { speed: F64 = 0.0, slope: F64 = 0.0 }

fn respond(force: F64, compliance: F64) -> Response {
  x = force * compliance
  Response { speed: x * (x * x + creep), slope: (3.0 * x * x + creep) * compliance }
}

// A cell and its seaward edge.
type Node {
  spreading: Spreading?,
  sliding: Sliding,
  cliffs: Cliffs,
  back_force: F64,
  stretch: Response = Response {},
  edge: Response = Response {},
  // The next correction to the back force is `offset + ratio * the next cell's correction`.
  offset: F64 = 0.0,
  ratio: F64 = 0.0,
}
  claim not @cliffs.stop(@edge.speed)

// Returns the speed of the ice that crosses the edge, which comes from the cell that it leaves.
fn Node.crossing_speed(self) -> F64 {
  claim not @cliffs.stop(result)

  @edge.speed * if @edge.speed > 0.0 { @sliding.upstream } else { @sliding.downstream }
}

spec fn has_same_cliffs(one: [Node], other: [Node]) -> Bool {
  one.size == other.size and every i, node in one { node.cliffs == other[i].cliffs }
}

// Says that no speed carries ice onto rock that stands above that ice's surface.
pub spec fn never_climbs(columns: [Column], speeds: [F64]) -> Bool {
  speeds.size == columns.size and every i in 1..columns.size {
    not (speeds[i - 1] > 0.0 and columns[i].bed > columns[i - 1].surface())
      and not (speeds[i - 1] < 0.0 and columns[i - 1].bed > columns[i].surface())
  }
}

pub fn solve(valley: Valley, columns: [Column]) -> Motion {
  solve_from(valley, columns, List.filled(columns.size, 0.0))
}

// Starts from a guess at the back forces, which saves most of the work if it's close.
pub fn solve_from(valley: Valley, columns: [Column], guess: [F64]) -> Motion {
  require guess.size == columns.size

  claim if succeeds {
    result.speeds.size == columns.size == result.back_forces.size
  }

  claim if succeeds { never_climbs(columns, result.speeds) }

  var nodes = List.filled_by(columns.size, i => {
    (cell, next) = (columns[i], column.after(columns, i))
    Node {
      spreading: valley.spreading(cell),
      sliding: valley.sliding(cell, next),
      cliffs: steep_rock.cliffs_between(cell, next),
      back_force: if cell.thickness > 0 { guess[i] } else { 0.0 },
    }
  })

  // Nothing moves beyond the last ice, and a bed often runs on well past it.
  if columns.find_last_where(cell => cell.thickness > 0) is some(last) {
    balance(edit nodes[..last + 1])
  }

  Motion {
    speeds: nodes.map(node => node.crossing_speed()),
    back_forces: nodes.map(node => node.back_force),
    stable_years: valley.cell_length / top_signal_speed(nodes, columns),
  }
}

fn balance(edit nodes: [Node]) {
  // Speeds that didn't pass the check are never used.
  claim if succeeds { last evaluate returned true }
  claim has_same_cliffs(nodes, old nodes)

  for _ in 0..max_rounds {
    if evaluate(edit nodes) { return }
    correct(edit nodes)
  }

  fail NoBalance {}
}

// This is faster than `max`, which looks out for NaN. A mismatch's total shows one anyway.
fn larger(one: F64, other: F64) -> F64 {
  if other > one { other } else { one }
}

// How far the edges' speeds are from agreeing with the cells' stretching, in meters a year.
type Mismatch {
  total: F64 = 0.0,
  // How much of that total could come of rounding the back forces.
  blur: F64 = 0.0,
  // The latest edge's speed, less what the stretching behind it adds up to.
  drift: F64 = 0.0,
  top_drift: F64 = 0.0,
}

fn Mismatch.add(edit self, difference: F64, blur: F64) {
  @total += difference.abs()
  @blur += blur
  @drift += difference
  @top_drift = larger(@top_drift, @drift.abs())
}

// Over many short cells, rounding alone would pass the limit, so the total is let off that much.
// It cancels from one cell to the next, and so the drift gets no such allowance.
fn Mismatch.is_within(self, limit: F64) -> Bool {
  @total.is_finite() and @total <= limit + @blur and @top_drift <= limit
}

// Works out the speeds from the back forces, and returns whether they agree with the stretching.
fn evaluate(edit nodes: [Node]) -> Bool {
  var mismatch = Mismatch {}, top_speed = negligible_speed, speed_behind = 0.0
  for i in 0..nodes.size {
    force_ahead = if i + 1 < nodes.size { nodes[i + 1].back_force } else { 0.0 }
    edit node = nodes[i]
    Sliding { force, compliance, upstream, downstream } = node.sliding
    edge = respond(force + upstream * node.back_force - downstream * force_ahead, compliance)
    node.edge = if node.cliffs.stop(edge.speed) { Response {} } else { edge }
    if node.spreading is some(spreading) {
      node.stretch = respond(spreading.force - node.back_force, spreading.compliance)
      blur = F64.epsilon() * node.edge.slope * (node.back_force.abs() + force_ahead.abs())
      mismatch.add(upstream * node.edge.speed - speed_behind - node.stretch.speed, blur)
    }

    speed_behind = downstream * node.edge.speed
    top_speed = larger(top_speed, node.crossing_speed().abs())
  }

  mismatch.is_within(tolerance * top_speed)
}

// Takes one step of Newton's method, whose equations are tridiagonal. What's carried from cell to
// cell is built without subtraction, since thin ice beside thick ice, or an edge that has overshot,
// would otherwise cancel all of its digits.
//
// An edge's slope is always multiplied by two couplings. One scales the back force that the edge
// feels, and the other scales the speed that a cell gets from the edge. So a cell's effect on
// itself has its own coupling squared, and its effect on its neighbor has one of each.
fn correct(edit nodes: [Node]) {
  var speed_behind = 0.0, slope_behind = 0.0
  for edit node in nodes {
    // These are the edge's speed and slope as the next cell has them.
    Sliding { upstream, downstream, .. } = node.sliding
    speed_ahead = downstream * node.edge.speed
    slope_ahead = downstream * downstream * node.edge.slope
    if node.spreading is none {
      (speed_behind, slope_behind) = (speed_ahead, slope_ahead)
      continue
    }

    slope = node.stretch.slope + slope_behind
    pivot = slope + upstream * upstream * node.edge.slope
    node.ratio = upstream * downstream * node.edge.slope / pivot
    stretched = speed_behind + node.stretch.speed
    node.offset = (stretched - upstream * node.edge.speed) / pivot
    speed_behind = slope / pivot * speed_ahead + node.ratio * stretched
    slope_behind = slope / pivot * slope_ahead
  }

  var correction = 0.0
  for i in reverse 0..nodes.size {
    correction = nodes[i].offset + nodes[i].ratio * correction
    nodes[i].back_force += correction
  }

  // An overflow in any cell reaches the first, and no later round could mend it.
  if not correction.is_finite() { fail NoBalance {} }
}

// The part of a cell that ice may cross in one step. Moving the ice allows up to a half.
const courant_limit = 0.45

// Returns a speed at which crossing one cell takes the longest stable step. A bump in the ice is
// both carried along and flattened by its own weight, and a step mustn't overshoot in either.
//
// This uses each edge's own speed and slope, with no coupling. The crossing speed would be too low
// at a ledge, where the ice on the rock moves at the edge's full speed even if it's the slower
// shelf that crosses. No coupling is over 1, so leaving them out can only shorten the step.
fn top_signal_speed(nodes: [Node], columns: [Column]) -> F64 {
  require nodes.size == columns.size

  var top = negligible_speed, behind = Response {}
  for i, node in nodes {
    if node.spreading is some(spreading) {
      carrying = max(behind.speed.abs(), node.edge.speed.abs()) / courant_limit

      // To flatten, the cell has to stretch and its edges have to slide.
      edges = 2.0 * (behind.slope + node.edge.slope)
      slope = node.stretch.slope * edges / (node.stretch.slope + edges)
      top = max(top, carrying + slope * spreading.force_per_meter * meters(columns[i].thickness))
    }

    behind = node.edge
  }

  top
}
