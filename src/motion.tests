import ./helpers { column_of }

const softness = 1e-17
const friction = 20_000.0

// The sides of a valley this wide hold nothing back.
const boundless = 1e12

fn valley_of(width: F64) -> Valley { Valley.new(1000.0, width, softness, friction) }

fn is_within_a_thousandth(found: F64, exact: F64) -> Bool { (found / exact).is_near(1.0, 1e-3) }

// 500 m of ice on a slope of 1 in 100, and the stress that drives it.
fn slab() -> List<Column> { List.filled_by(400, i => column_of(5000 - 10 * i, 500)) }
const slab_stress = 917.0 * 9.81 * 500.0 * 0.01

test "a free shelf stretches at Weertman's rate" {
  motion = solve(valley_of(boundless), List.filled(50, column_of(-2000, 400)))
  strain_rate = softness * (917.0 * 9.81 * (1.0 - 917.0 / 1028.0) * 400.0 / 4.0).powi(3)
  for i, speed in motion.speeds {
    expect is_within_a_thousandth(speed, strain_rate * 1000.0 * F64(i + 1))
  }
}

test "a long slab slides as fast as its bed allows" {
  speed = solve(valley_of(boundless), slab()).speeds[200]
  expect is_within_a_thousandth(speed, (slab_stress / friction).powi(3))
}

test "a slab on a slippery bed moves at the mean speed of flow in a channel" {
  speed = solve(Valley.new(1000.0, 4000.0, softness, 1e-9), slab()).speeds[200]
  exact = 2.0 / 5.0 * softness * (slab_stress / 500.0).powi(3) * 2000.0.powi(4)
  expect is_within_a_thousandth(speed, exact)
}

test "level ice in an uneven bowl stays still" {
  bowl = [900, 300, -200, 100, 250, 900].map(bed => column_of(bed, max(400 - bed, 0)))
  expect solve(valley_of(50_000.0), bowl).speeds.all(speed => speed.abs() < 1e-6)
}

test "ice that's pushed against rock crosses it only if its surface is as high" {
  (rock, is_crossed) = each((99, true), (101, false))
  ahead = [column_of(0, 300), column_of(0, 100), column_of(rock, each(0, 1))]
  behind = ahead.reversed() + [column_of(900, 0)]
  direction = if is_crossed { 1.0 } else { 0.0 }
  expect solve(valley_of(50_000.0), ahead).speeds[1].sign() == direction
  expect solve(valley_of(50_000.0), behind).speeds[0].sign() == -direction
}

type Bed = Int where -1500 <= it <= 1500
type Ice = Int where 0 <= it <= 1500

type Surface = Int where 1 <= it <= 200

// Fills a cell to this height, or leaves it bare if its rock is as high.
fn filled_to(surface: Int, bed: Int) -> Column {
  resting = column_of(bed, max(surface - bed, 0))
  Column { ..resting, thickness: min(resting.thickness, surface * 1_000_000 * 1028 / 111) }
}

test "between two walls, ice moves toward the lower surface and never the higher" (
  beds: [Bed; 2],
  surfaces: [Surface; 2],
) {
  (one, other) = (filled_to(surfaces[0], beds[0]), filled_to(surfaces[1], beds[1]))
  wall = column_of(5000, 0)
  speed = solve(valley_of(50_000.0), [wall, one, other, wall]).speeds[1]
  for (from, to, forward) in [(one, other, speed), (other, one, -speed)] {
    // Surfaces are rounded to the micrometer, and that much can drive the ice a little.
    if from.surface() <= to.surface() + 1 {
      expect forward < 1e-6
    } else if from.thickness > 0 and from.bed <= to.surface() {
      expect forward > 0.0
    }
  }
}

// Returns the most that a micrometer of snow beside a shelf can slow it, as a part of its speed.
// The snow grounds as much of the way between them as it is of the shelf's margin, and the bed
// there drags 23,000 times as hard as this valley's sides do on a meter of ice. That shows only if
// the shelf is thin and all but aground.
fn slowing_by_trace(cell: Column) -> F64 {
  if cell.cover() is not :floating { return 0.0 }

  grounded = 1.0 / F64(-cell.flotation_margin())
  3.0 * 23_000.0 * grounded / (meters(cell.thickness) / 2.0)
}

test "a trace of snow on bare rock changes no other ice's speed" (ground: [(Bed, Ice?); 6]) {
  bare = ground.map(((bed, ice)) => column_of(bed, ice else 0))
  dusted =
    bare.map(cell => if cell.cover() is :land { Column { ..cell, thickness: 1 } } else { cell })
  before = solve(valley_of(50_000.0), bare).speeds
  top_speed = before.map(speed => speed.abs()).max() else panic("there are cells")

  // The top of a shelf comes onto rock faster than the whole shelf moves.
  var top_shove = 0.0
  for i, speed in before {
    sliding = valley_of(50_000.0).sliding(bare[i], column.after(bare, i))
    if speed > 0.0 { top_shove = max(top_shove, speed / sliding.upstream) }
    if speed < 0.0 { top_shove = max(top_shove, -speed / sliding.downstream) }
  }

  slowing = bare.map(slowing_by_trace).max() else panic("there are cells")
  for i, speed in solve(valley_of(50_000.0), dusted).speeds {
    if bare[i].thickness > 0 or column.after(bare, i).thickness > 0 {
      expect speed.is_near(before[i], (1e-3 + slowing) * top_speed + 1e-3)
    } else {
      // Only the snow is here, and it moves only as the ice nearby shoves it.
      expect speed.abs() <= 1.001 * top_shove + 1e-3
    }
  }
}

test "a shelf slows the grounded ice behind it, but only if the sides hold the shelf" {
  grounded = List.filled_by(20, i => column_of(-500, 760 - 10 * i))
  short = grounded + List.filled(2, column_of(-500, 500))
  long = grounded + List.filled(80, column_of(-500, 500))
  (narrow, wide) = (valley_of(20_000.0), valley_of(boundless))
  expect solve(narrow, long).speeds[19] < solve(narrow, short).speeds[19] / 2.0
  expect is_within_a_thousandth(solve(wide, long).speeds[19], solve(wide, short).speeds[19])
}

test "the forces balance on any bed, under any ice" (columns: List<Column>) {
  motion = solve(valley_of(50_000.0), columns)
  expect motion.stable_years > 0.0
  expect motion.speeds.all(speed => speed.abs() * motion.stable_years < 500.0)
}

// Returns the speed that a force causes, by the cube law and its trace of linear flow.
fn speed_from(force: F64, compliance: F64) -> F64 {
  (force * compliance).powi(3) + 1e-4 * force * compliance
}

test "the speeds that are found do balance the forces" (columns: List<Column>) {
  valley = valley_of(50_000.0)
  motion = solve(valley, columns)
  var mismatch = 0.0, top_speed = 1e-3, speed_behind = 0.0
  for i, speed in motion.speeds {
    (cell, next) = (columns[i], column.after(columns, i))
    sliding = valley.sliding(cell, next)
    push = sliding.force
      + sliding.upstream * motion.back_forces[i]
      - sliding.downstream * (motion.back_forces.get(i + 1) else 0.0)
    is_borne_by_rock = if push > 0.0 {
      next.bed > cell.surface()
    } else {
      cell.bed > next.surface()
    }

    // The ice that crosses an edge has the speed of the side that it comes from.
    exact = if is_borne_by_rock { 0.0 } else { speed_from(push, sliding.compliance) }
    (upstream, downstream) = (sliding.upstream * exact, sliding.downstream * exact)
    expect speed.is_near(if exact > 0.0 { upstream } else { downstream }, 1e-12 * speed.abs())

    top_speed = max(top_speed, speed.abs())
    if valley.spreading(cell) is some(spreading) {
      stretch = speed_from(spreading.force - motion.back_forces[i], spreading.compliance)
      mismatch += (upstream - speed_behind - stretch).abs()
    }

    speed_behind = downstream
  }

  expect mismatch <= 1.001e-5 * top_speed
}

test "forces that overflow are reported" {
  expect solve(Valley.new(1000.0, 1000.0, 1e300, 1e-300), slab()) fails NoBalance {}
}

test "rounding excuses differences that cancel, but none that build up" {
  (differences, blur, is_balanced) = each(
    ([0.4, -0.4, 0.4, -0.4], 0.2, true),
    ([0.4, -0.4, 0.4, -0.4], 0.1, false),
    ([0.4, 0.4, 0.4, -1.2], 9.0, false),
  )

  var mismatch = Mismatch {}
  for difference in differences { mismatch.add(difference, blur) }
  expect mismatch.is_within(1.0) == is_balanced
}
