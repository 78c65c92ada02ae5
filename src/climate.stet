// Snow falls on the glacier, warm air melts it from above, and the ocean melts it from below.

import ./column { Column, Thickness, checked_thickness, max_cells, max_height }
import ./ledger { Change }

pub const seconds_per_year = 31_557_600

// A year's snow, less what melts at the surface.
pub type Snowfall = Int where -max_height <= it <= max_height

// The most that one cell can gain or lose in a second, which bounds a year's totals.
pub const max_per_second = max_height.ceil_div(seconds_per_year)

pub type Second = Int where 0 <= it <= seconds_per_year

// A part of a year.
pub data Span { start: Second, end: Second } where start <= end

pub fn Span.years(self) -> F64 { F64(@end - @start) / F64(seconds_per_year) }

// Returns this span's part of a yearly amount. It's a difference of running totals, so that nothing
// is lost to rounding however the year is cut up.
pub fn Span.part_of(self, yearly: Snowfall) -> Snowfall {
  claim if @start == 0 and @end == seconds_per_year { result == yearly }
  claim result.abs() <= (@end - @start) * max_per_second
  claim min(yearly, 0) <= result <= max(yearly, 0)

  yearly * @end / seconds_per_year - yearly * @start / seconds_per_year
}

pub proof fn cutting_a_span_loses_nothing(first: Span, second: Span, yearly: Snowfall) {
  require first.end == second.start

  claim first.part_of(yearly) + second.part_of(yearly)
    == Span { start: first.start, end: second.end }.part_of(yearly)
}

// Says that snow only adds ice unless some cell's is negative, and only takes ice unless some
// cell's is positive. In either case, the ice above flotation changes by just a part of that.
pub spec fn follows_signs(change: Change, yearly: [Snowfall]) -> Bool {
  (yearly.any(amount => amount < 0) or 0 <= change.above_flotation <= change.ice)
    and (yearly.any(amount => amount > 0) or change.ice <= change.above_flotation <= 0)
}

// Says that snow could make a change this large in so many seconds.
pub spec fn is_within_reach(change: Change, cells: Int, seconds: Int) -> Bool {
  max(change.ice.abs(), change.above_flotation.abs()) <= cells * seconds * max_per_second
}

// Snow stays on ice and on land. What falls on the open sea is never part of the glacier. A
// negative snowfall can't take more than there is.
pub fn add_snow(edit columns: [Column], yearly: [Snowfall], span: Span) -> Change {
  require yearly.size == columns.size <= max_cells

  claim if succeeds { result.explains(old columns, columns) }
  claim if succeeds { follows_signs(result, yearly) }
  claim if succeeds { is_within_reach(result, max_cells, span.end - span.start) }

  claim if succeeds {
    every i, was in old columns {
      columns[i].bed == was.bed
        and columns[i].thickness - was.thickness
          == if was.cover() is :sea { 0 } else { max(span.part_of(yearly[i]), -was.thickness) }
    }
  }

  // Melting the top of ice that already floats never raises the sea.
  claim if succeeds and result.above_flotation < 0 {
    any i, was in old columns { yearly[i] < 0 and was.cover() is :grounded }
  }

  var change = Change {}
  for i in 0..columns.size {
    invariant change.explains(old columns, columns)
    invariant is_within_reach(change, i, span.end - span.start)

    if columns[i].cover() is :sea { continue }
    thickness = checked_thickness(max(columns[i].thickness + span.part_of(yearly[i]), 0), i)
    change.resize(edit columns[i], thickness)
  }

  change
}

// The ocean reaches only floating ice, and can't melt more than there is.
pub fn melt(edit columns: [Column], yearly: [Thickness], span: Span) -> Change {
  require yearly.size == columns.size <= max_cells

  claim result.explains(old columns, columns)
  claim result.ice <= 0 and result.above_flotation == 0
  claim every i, was in old columns {
    columns[i].bed == was.bed
      and was.thickness - columns[i].thickness
        == if was.cover() is :floating { min(span.part_of(yearly[i]), was.thickness) } else { 0 }
  }

  var change = Change {}
  for i in 0..columns.size {
    invariant change.explains(old columns, columns)

    if columns[i].cover() is not :floating { continue }
    change.resize(edit columns[i], max(columns[i].thickness - span.part_of(yearly[i]), 0))
  }

  change
}
