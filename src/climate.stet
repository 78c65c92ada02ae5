// Snow falls on the glacier, warm air melts it from above, and the ocean melts it from below.

import ./column { Column, Thickness, checked_thickness, has_same_bed, max_cells, max_height }
import ./ledger { Change, total_ice }

pub const seconds_per_year = 31_557_600

// A year's snow, less what melts at the surface.
pub type Snowfall = Int where -max_height <= it <= max_height

// The most that one cell can gain or lose in a second, which bounds a year's totals.
pub const max_per_second = max_height.ceil_div(seconds_per_year)

pub type Second = Int where 0 <= it <= seconds_per_year

// A part of a year.
pub data Span { start: Second, end: Second } where start <= end

pub fn Span.years(self) -> F64 { F64(@end - @start) / F64(seconds_per_year) }

// Returns this span's part of a yearly amount. It's a difference of running totals, so that nothing
// is lost to rounding however the year is cut up.
pub fn Span.part_of(self, yearly: Snowfall) -> Snowfall {
  claim if @start == 0 and @end == seconds_per_year { result == yearly }
  claim result.abs() <= (@end - @start) * max_per_second
  claim min(yearly, 0) <= result <= max(yearly, 0)

  yearly * @end / seconds_per_year - yearly * @start / seconds_per_year
}

pub proof fn cutting_a_span_loses_nothing(first: Span, second: Span, yearly: Snowfall) {
  require first.end == second.start

  claim first.part_of(yearly) + second.part_of(yearly)
    == Span { start: first.start, end: second.end }.part_of(yearly)
}

// Says that snow only adds ice unless some cell's is negative, and only takes ice unless some
// cell's is positive. In either case, the ice above flotation changes by just a part of that.
pub spec fn follows_signs(change: Change, yearly: [Snowfall]) -> Bool {
  (yearly.any(amount => amount < 0) or 0 <= change.above_flotation <= change.ice)
    and (yearly.any(amount => amount > 0) or change.ice <= change.above_flotation <= 0)
}

// Says that snow could make a change this large in so many seconds.
pub spec fn is_within_reach(change: Change, cells: Int, seconds: Int) -> Bool {
  max(change.ice.abs(), change.above_flotation.abs()) <= cells * seconds * max_per_second
}

// Says how much of an amount of snow a cell gains. Snow stays on ice and on land, and what falls on
// the open sea is never part of the glacier. A negative snowfall can't take more than there is.
spec fn snow_on(cell: Column, amount: Int) -> Int {
  if cell.cover() is :sea { 0 } else { max(amount, -cell.thickness) }
}

// A step gives each cell its flow, its snow and then its ocean melt, and the names below say how
// far it has got. The three really come together bit by bit, so the cell may rest on the bed after
// flow or snow though the ice never does. That's why melt and sea level also look at `before_flow`.

// Says that the ocean took the right part of an amount of melt from a cell. `unmelted` is how thick
// it would be with none.
spec fn is_right_melt(before_flow: Column, unmelted: Int, after_melt: Column, amount: Int) -> Bool {
  taken = unmelted - after_melt.thickness
  if after_melt.has_water() {
    taken == min(amount, unmelted)
      and (before_flow.has_water() or unmelted * 917 < -after_melt.bed * 1028)
  } else if before_flow.has_water() {
    // It ran aground partway, which it would have done even with all of the melt.
    0 <= taken <= amount and (unmelted - amount) * 917 >= -after_melt.bed * 1028
  } else {
    taken == 0
  }
}

// Says how much of what a cell gained or lost by an amount of snow was above flotation. Where the
// step began with water, that's counted after the melt.
spec fn snow_above_flotation(
  before_flow: Column,
  after_flow: Column,
  after_melt: Column,
  amount: Int,
) -> Int {
  if before_flow.has_water() and after_melt.has_water() { return 0 }

  snow = snow_on(after_flow, amount)
  top = if before_flow.has_water() {
    after_melt.flotation_margin()
  } else {
    after_flow.flotation_margin() + snow
  }

  max(top, 0) - max(top - snow, 0)
}

// What snow and ocean melt each changed.
pub data Weathering { snow: Change = Change {}, melt: Change = Change {} }

// Gives each cell a step's snow, and then its ocean melt. The columns have had that step's flow.
pub fn snow_and_melt(
  edit columns: [Column],
  before_flow: [Column],
  snowfall: [Snowfall],
  ocean_melt: [Thickness],
  span: Span,
) -> Weathering {
  require before_flow.size == columns.size <= max_cells
  require snowfall.size == columns.size, ocean_melt.size == columns.size
  proved require has_same_bed(columns, before_flow)

  claim if succeeds {
    total_ice(columns) == total_ice(old columns) + result.snow.ice + result.melt.ice
  }

  claim if succeeds { follows_signs(result.snow, snowfall) }
  claim if succeeds {
    is_within_reach(result.snow, max_cells, span.end - span.start)
  }

  claim if succeeds { result.melt.ice <= 0 and result.melt.above_flotation == 0 }
  claim if succeeds {
    every i, after_flow in old columns {
      unmelted = after_flow.thickness + snow_on(after_flow, span.part_of(snowfall[i]))
      columns[i].bed == after_flow.bed
        and is_right_melt(before_flow[i], unmelted, columns[i], span.part_of(ocean_melt[i]))
    }
  }

  // Snow is booked with just its own ice, and so the rest of the change is melt.
  claim if succeeds {
    result.snow.ice
      == range_list(0, columns.size).sum(i => snow_on((old columns)[i], span.part_of(snowfall[i])))
  }

  claim if succeeds {
    result.snow.above_flotation == range_list(0, columns.size).sum(i => {
      snow_above_flotation(before_flow[i], (old columns)[i], columns[i], span.part_of(snowfall[i]))
    })
  }

  // Melting the top of ice that already floats never raises the sea.
  claim if succeeds and result.snow.above_flotation < 0 {
    any i, after_flow in old columns {
      snowfall[i] < 0
        and after_flow.cover() is :grounded
        and not (before_flow[i].has_water() and columns[i].has_water())
    }
  }

  var total = Weathering {}
  for i in 0..columns.size {
    // The totals account for each cell so far.
    invariant total_ice(columns) == total_ice(old columns) + total.snow.ice + total.melt.ice
    invariant is_within_reach(total.snow, i, span.end - span.start)
    invariant total.snow.above_flotation == range_list(0, i).sum(j => {
      snow_above_flotation(before_flow[j], (old columns)[j], columns[j], span.part_of(snowfall[j]))
    })

    after_flow = columns[i]
    if after_flow.cover() is :sea { continue }

    after_snow = with_snow(after_flow, span.part_of(snowfall[i]), i)
    after_melt = with_melt(before_flow[i], after_snow, span.part_of(ocean_melt[i]))
    columns[i] = after_melt

    total.snow.ice += after_snow.thickness - after_flow.thickness
    total.snow.above_flotation += credit_to_snow(before_flow[i], after_flow, after_snow, after_melt)
    total.melt.ice += after_melt.thickness - after_snow.thickness
  }

  total
}

// A negative snowfall can't take more than there is. `at` is the cell's index, for a refusal.
fn with_snow(cell: Column, amount: Snowfall, at: Int) -> Column {
  Column { ..cell, thickness: checked_thickness(max(cell.thickness + amount, 0), at) }
}

// The ocean reaches only floating ice, and can't melt more than there is.
fn with_melt(before_flow: Column, after_snow: Column, amount: Thickness) -> Column {
  proved require before_flow.bed == after_snow.bed

  claim result.bed == after_snow.bed and result.thickness <= after_snow.thickness
  claim is_right_melt(before_flow, after_snow.thickness, result, amount)

  if not before_flow.has_water() and not after_snow.has_water() { return after_snow }

  gap = -before_flow.flotation_margin()
  gain = after_snow.thickness - amount - before_flow.thickness
  melted = if 0 < gap <= gain {
    // It runs aground this far through the step, and melts only until then.
    amount.mul_div(gap, gain, :floor) else never
  } else {
    min(amount, after_snow.thickness)
  }

  Column { ..after_snow, thickness: after_snow.thickness - melted }
}

// Returns what a cell's snow did to its ice above flotation.
fn credit_to_snow(
  before_flow: Column,
  after_flow: Column,
  after_snow: Column,
  after_melt: Column,
) -> Int {
  if not before_flow.has_water() {
    return after_snow.above_flotation() - after_flow.above_flotation()
  }

  // Only what the ocean leaves on the bed was ever above flotation, and the snow lies on top.
  if after_melt.has_water() { return 0 }
  min(after_snow.thickness - after_flow.thickness, after_melt.above_flotation())
}
