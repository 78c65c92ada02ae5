// Snow falls on the glacier, warm air melts it from above, and the ocean melts it from below.

import ./column { Column, Thickness, checked_thickness, has_same_bed, max_cells, max_height }
import ./ledger { Change, total_ice }

pub const seconds_per_year = 31_557_600

// A year's snow, less what melts at the surface.
pub type Snowfall = Int where -max_height <= it <= max_height

// The most that one cell can gain or lose in a second, which bounds a year's totals.
pub const max_per_second = max_height.ceil_div(seconds_per_year)

pub type Second = Int where 0 <= it <= seconds_per_year

// A part of a year.
pub data Span { start: Second, end: Second } where start <= end

pub fn Span.years(self) -> F64 { F64(@end - @start) / F64(seconds_per_year) }

// Returns this span's part of a yearly amount. It's a difference of running totals, so that nothing
// is lost to rounding however the year is cut up.
pub fn Span.part_of(self, yearly: Snowfall) -> Snowfall {
  claim if @start == 0 and @end == seconds_per_year { result == yearly }
  claim result.abs() <= (@end - @start) * max_per_second
  claim min(yearly, 0) <= result <= max(yearly, 0)

  yearly * @end / seconds_per_year - yearly * @start / seconds_per_year
}

pub proof fn cutting_a_span_loses_nothing(first: Span, second: Span, yearly: Snowfall) {
  require first.end == second.start

  claim first.part_of(yearly) + second.part_of(yearly)
    == Span { start: first.start, end: second.end }.part_of(yearly)
}

// Says that snow only adds ice unless some cell's is negative, and only takes ice unless some
// cell's is positive. In either case, the ice above flotation changes by just a part of that.
pub spec fn follows_signs(change: Change, yearly: [Snowfall]) -> Bool {
  (yearly.any(amount => amount < 0) or 0 <= change.above_flotation <= change.ice)
    and (yearly.any(amount => amount > 0) or change.ice <= change.above_flotation <= 0)
}

// Says that snow could make a change this large in so many seconds.
pub spec fn is_within_reach(change: Change, cells: Int, seconds: Int) -> Bool {
  max(change.ice.abs(), change.above_flotation.abs()) <= cells * seconds * max_per_second
}

// Says how much of an amount of snow a cell gains. Snow stays on ice and on land, and what falls on
// the open sea is never part of the glacier. A negative snowfall can't take more than there is.
spec fn snow_on(cell: Column, amount: Int) -> Int {
  if cell.cover() is :sea { 0 } else { max(amount, -cell.thickness) }
}

// Says that the ocean took the right part of an amount of melt from a cell, which began a step as
// `start`, would have been `fed` thick with no melt, and is now `end`.
spec fn is_right_melt(start: Column, fed: Int, end: Column, amount: Int) -> Bool {
  taken = fed - end.thickness
  if end.is_afloat() {
    taken == min(amount, fed) and (start.is_afloat() or fed * 917 < -end.bed * 1028)
  } else if start.is_afloat() {
    // It ran aground partway, which it would have done even with all of the melt.
    0 <= taken <= amount and (fed - amount) * 917 >= -end.bed * 1028
  } else {
    taken == 0
  }
}

// Says how much of the snow that a cell gained or lost was above flotation. On ice that began the
// step afloat, that's counted after the melt.
spec fn snow_above_flotation(start: Column, flowed: Column, end: Column, snow: Int) -> Int {
  if start.is_afloat() and end.is_afloat() { return 0 }

  top = if start.is_afloat() { end.flotation_margin() } else { flowed.flotation_margin() + snow }
  max(top, 0) - max(top - snow, 0)
}

// What snow and ocean melt each changed.
pub data Weathering { snow: Change, melt: Change }

// Gives each cell a step's snow, and then its ocean melt. `start` has the columns as they were
// before that step's flow.
pub fn snow_and_melt(
  edit columns: [Column],
  start: [Column],
  snowfall: [Snowfall],
  ocean_melt: [Thickness],
  span: Span,
) -> Weathering {
  require start.size == columns.size <= max_cells
  require snowfall.size == columns.size, ocean_melt.size == columns.size
  proved require has_same_bed(columns, start)

  claim if succeeds {
    total_ice(columns) == total_ice(old columns) + result.snow.ice + result.melt.ice
  }

  claim if succeeds { follows_signs(result.snow, snowfall) }
  claim if succeeds {
    is_within_reach(result.snow, max_cells, span.end - span.start)
  }

  claim if succeeds { result.melt.ice <= 0 and result.melt.above_flotation == 0 }

  claim if succeeds {
    every i, was in old columns {
      fed = was.thickness + snow_on(was, span.part_of(snowfall[i]))
      columns[i].bed == was.bed
        and is_right_melt(start[i], fed, columns[i], span.part_of(ocean_melt[i]))
    }
  }

  // Snow is booked with just its own ice, and so the rest of the change is melt.
  claim if succeeds {
    result.snow.ice
      == range_list(0, columns.size).sum(i => snow_on((old columns)[i], span.part_of(snowfall[i])))
  }

  claim if succeeds {
    result.snow.above_flotation == range_list(0, columns.size).sum(i => {
      was = (old columns)[i]
      snow_above_flotation(start[i], was, columns[i], snow_on(was, span.part_of(snowfall[i])))
    })
  }

  // Melting the top of ice that already floats never raises the sea.
  claim if succeeds and result.snow.above_flotation < 0 {
    any i, was in old columns {
      snowfall[i] < 0
        and was.cover() is :grounded
        and not (start[i].is_afloat() and columns[i].is_afloat())
    }
  }

  var snow = Change {}, melt = Change {}
  for i in 0..columns.size {
    invariant total_ice(columns) == total_ice(old columns) + snow.ice + melt.ice
    invariant is_within_reach(snow, i, span.end - span.start)

    flowed = columns[i]
    if flowed.cover() is :sea { continue }

    thickness = checked_thickness(max(flowed.thickness + span.part_of(snowfall[i]), 0), i)
    fed = Column { ..flowed, thickness }
    melted = melt_under(start[i], fed, span.part_of(ocean_melt[i]))
    end = Column { ..fed, thickness: fed.thickness - melted }
    columns[i] = end

    landed = fed.thickness - flowed.thickness
    snow.ice += landed
    melt.ice -= melted
    if start[i].is_afloat() {
      // Only what the ocean leaves on the bed was ever above flotation, and the snow lies on top.
      from_snow = if end.is_afloat() { 0 } else { min(landed, end.above_flotation()) }
      snow.above_flotation += from_snow
    } else {
      snow.above_flotation += fed.above_flotation() - flowed.above_flotation()
    }
  }

  Weathering { snow, melt }
}

// The ocean reaches only floating ice, and can't melt more than there is. `start` is the cell as a
// step began, and `fed` has all of that step's flow and snow. Those really come bit by bit as the
// ocean melts, so `fed` may rest on the bed though the ice never does.
fn melt_under(start: Column, fed: Column, amount: Thickness) -> Thickness {
  proved require start.bed == fed.bed

  claim result <= fed.thickness
  claim is_right_melt(
    start,
    fed.thickness,
    Column { ..fed, thickness: fed.thickness - result },
    amount,
  )

  if not start.is_afloat() and not fed.is_afloat() { return 0 }

  gap = -start.flotation_margin()
  gain = fed.thickness - amount - start.thickness
  if 0 < gap <= gain {
    // It runs aground this far through the step, and melts only until then.
    return amount.mul_div(gap, gain, :floor) else never
  }

  min(amount, fed.thickness)
}
