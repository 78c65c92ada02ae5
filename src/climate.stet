// Snow falls on the glacier, and the ocean melts it from below.

import ./column { Column, Thickness, checked_thickness, max_cells, max_height }
import ./ledger { Change }

pub const seconds_per_year = 31_557_600

// The most that one cell can be given in a second, which bounds a year's totals.
pub const max_per_second = max_height.ceil_div(seconds_per_year)

pub type Second = Int where 0 <= it <= seconds_per_year

// A part of a year.
pub data Span { start: Second, end: Second } where start <= end

pub fn Span.years(self) -> F64 { F64(@end - @start) / F64(seconds_per_year) }

// Returns this span's part of a yearly amount. It's a difference of running totals, so that nothing
// is lost to rounding however the year is cut up.
pub fn Span.part_of(self, yearly: Thickness) -> Thickness {
  claim if @start == 0 and @end == seconds_per_year { result == yearly }
  claim result <= (@end - @start) * max_per_second

  yearly * @end / seconds_per_year - yearly * @start / seconds_per_year
}

pub proof fn cutting_a_span_loses_nothing(first: Span, second: Span, yearly: Thickness) {
  require first.end == second.start

  claim first.part_of(yearly) + second.part_of(yearly)
    == Span { start: first.start, end: second.end }.part_of(yearly)
}

// Snow stays on ice and on land. What falls on the open sea is never part of the glacier.
pub fn add_snow(edit columns: [Column], yearly: [Thickness], span: Span) -> Change {
  require yearly.size == columns.size <= max_cells

  claim if succeeds { result.explains(old columns, columns) }
  claim if succeeds { 0 <= result.above_flotation <= result.ice }
  claim if succeeds {
    result.ice <= max_cells * (span.end - span.start) * max_per_second
  }

  claim if succeeds {
    every i, was in old columns {
      columns[i].bed == was.bed
        and columns[i].thickness - was.thickness
          == if was.cover() is :sea { 0 } else { span.part_of(yearly[i]) }
    }
  }

  var change = Change {}
  for i in 0..columns.size {
    invariant change.explains(old columns, columns)
    invariant change.ice <= i * (span.end - span.start) * max_per_second

    if columns[i].cover() is :sea { continue }
    thickness = checked_thickness(columns[i].thickness + span.part_of(yearly[i]), i)
    change.resize(edit columns[i], thickness)
  }

  change
}

// The ocean reaches only floating ice, and can't melt more than there is.
pub fn melt(edit columns: [Column], yearly: [Thickness], span: Span) -> Change {
  require yearly.size == columns.size <= max_cells

  claim result.explains(old columns, columns)
  claim result.ice <= 0 and result.above_flotation == 0
  claim every i, was in old columns {
    columns[i].bed == was.bed
      and was.thickness - columns[i].thickness
        == if was.cover() is :floating { min(span.part_of(yearly[i]), was.thickness) } else { 0 }
  }

  var change = Change {}
  for i in 0..columns.size {
    invariant change.explains(old columns, columns)

    if columns[i].cover() is not :floating { continue }
    change.resize(edit columns[i], max(columns[i].thickness - span.part_of(yearly[i]), 0))
  }

  change
}
