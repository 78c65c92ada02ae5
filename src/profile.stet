// Describes the glacier in meters, for the caller to plot.

import ./column { Column, Cover, max_cells, max_height, meters }
import ./forces { grounded_fraction }
import ./input { in_units }
import ./ledger { total_ice }

// The glacier at the center of one cell. Lengths are in meters, and heights are above sea level.
pub data Point {
  // From the glacier's head.
  distance: F64,
  bed: F64,
  // The ice's underside and top. With no ice, both are the height of the land or the sea.
  base: F64,
  surface: F64,
  thickness: F64,
  // The same thickness in the ledger's whole units, which are micrometers.
  ice_units: Int,
  // In meters a year, toward the sea.
  speed: F64,
  cover: Cover,
}

pub data Profile {
  points: List<Point>,
  // Where the main stretch lifts off the bed or stands in open sea, in meters from the head. That's
  // the unbroken run of grounded cells with the most ice, or in a tie, the one nearest the head.
  // There's none if it ends on land, or if no ice is grounded.
  grounding_line: F64?,
  // Where the unbroken ice that includes the main stretch ends, toward the sea. With no grounded
  // ice, it's where the ice nearest the head ends.
  front: F64?,
}

// Says that the points show these columns.
pub spec fn Profile.shows(self, columns: [Column]) -> Bool {
  @points.size == columns.size and every i, point in @points { point.shows(columns[i]) }
}

spec fn Point.shows(self, cell: Column) -> Bool {
  @ice_units == cell.thickness
    and @cover == cell.cover()
    and is_in_meters(@thickness, cell.thickness)
    and is_in_meters(@bed, cell.bed)
    and is_in_meters(@base, cell.base())
    and is_in_meters(@surface, cell.base() + cell.thickness)
}

// Says that a length rounds back to these exact micrometers, and is negative only if they are.
spec fn is_in_meters(length: F64, units: Int) -> Bool {
  in_units(length) == units and (length >= 0.0 or units < 0)
}

// This isn't a claim on `meters`, where it would slow the proofs about sea level.
proof fn meters_read_back(units: Int) {
  require -2 * max_height <= units <= 2 * max_height

  claim is_in_meters(meters(units), units)
}

// Says that grounded ice meets the water at this cell's seaward edge.
spec fn is_lift_off(columns: [Column], at: Int) -> Bool {
  cell = columns.get(at) else return false
  cell.cover() is :grounded
    and if columns.get(at + 1) is some(next) {
      next.cover() is :floating | :sea
    } else {
      cell.bed < 0
    }
}

// Says that a distance is within half a cell of this cell's seaward edge, apart from rounding.
spec fn is_near_edge(distance: F64, at: Int, cell_length: F64) -> Bool {
  opaque
  if not 0 <= at < max_cells { return false }

  (distance - F64(at + 1) * cell_length).abs() <= 0.500001 * cell_length + 1e-30
}

spec fn is_grounded(columns: [Column], at: Int) -> Bool {
  columns.get(at) is some(cell) and cell.cover() is :grounded
}

// Says that the cells from `first` to `last` are an unbroken run of grounded ones, which is as long
// as it can be.
spec fn is_stretch(columns: [Column], first: Int, last: Int) -> Bool {
  0 <= first <= last < columns.size
    and (every i in first..=last { is_grounded(columns, i) })
    and not is_grounded(columns, first - 1)
    and not is_grounded(columns, last + 1)
}

// Says that no stretch holds more ice than this one, and that those nearer the head hold less.
spec fn is_main_stretch(columns: [Column], first: Int, last: Int) -> Bool {
  is_stretch(columns, first, last) and every from in 0..columns.size {
    every to in from..columns.size {
      if is_stretch(columns, from, to) {
        lead = total_ice(columns[first..last + 1]) - total_ice(columns[from..to + 1])
        lead > 0 or (lead == 0 and first <= from)
      }
    }
  }
}

// Says that the front is where the unbroken ice in this cell ends, toward the sea.
spec fn Profile.shows_front(self, columns: [Column], at: Int, cell_length: F64) -> Bool {
  0 <= at < columns.size <= max_cells and any end in at + 1..=columns.size {
    (every i in at..end { columns[i].thickness > 0 })
      and (end == columns.size or columns[end].thickness == 0)
      and identical(@front, some(F64(end) * cell_length))
  }
}

// Says that the grounding line is at this cell's seaward edge, or is none if that's on land.
spec fn Profile.shows_line(self, columns: [Column], at: Int, cell_length: F64) -> Bool {
  if @grounding_line is some(line) {
    is_lift_off(columns, at) and is_near_edge(line, at, cell_length)
  } else {
    not is_lift_off(columns, at)
  }
}

// Says that the grounding line and the front belong to the main stretch. With no grounded ice,
// there's no line, and the front is that of the ice nearest the head.
pub spec fn Profile.shows_landmarks(self, columns: [Column], cell_length: F64) -> Bool {
  if any i in 0..columns.size { is_grounded(columns, i) } {
    return any last in 0..columns.size {
      (any first in 0..=last { is_main_stretch(columns, first, last) })
        and @shows_line(columns, last, cell_length)
        and @shows_front(columns, last, cell_length)
    }
  }

  @grounding_line is none
    and if columns.find_where(cell => cell.thickness > 0) is some(at) {
      @shows_front(columns, at, cell_length)
    } else {
      @front is none
    }
}

// `speeds` has one item for each cell's seaward edge.
pub fn describe(columns: [Column], speeds: [F64], cell_length: F64) -> Profile {
  require speeds.size == columns.size <= max_cells
  proved require 0.0 < cell_length <= 4e7

  claim result.shows(columns)
  claim result.shows_landmarks(columns, cell_length)

  // Each of a point's four lengths is small enough to survive the trip through a float.
  prove every cell in columns {
    is_in_meters(meters(cell.thickness), cell.thickness)
      and is_in_meters(meters(cell.bed), cell.bed)
      and is_in_meters(meters(cell.base()), cell.base())
      and is_in_meters(meters(cell.surface()), cell.surface())
  } by {
    // The same lemma covers each one.
    meters_read_back(cell.thickness)
    meters_read_back(cell.bed)
    meters_read_back(cell.base())
    meters_read_back(cell.surface())
  }

  points = List.filled_by(columns.size, i => {
    cell = columns[i]
    speed_behind = if i == 0 { 0.0 } else { speeds[i - 1] }
    Point {
      distance: (F64(i) + 0.5) * cell_length,
      bed: meters(cell.bed),
      base: meters(cell.base()),
      surface: meters(cell.surface()),
      thickness: meters(cell.thickness),
      ice_units: cell.thickness,
      speed: if cell.thickness == 0 { 0.0 } else { (speed_behind + speeds[i]) / 2.0 },
      cover: cell.cover(),
    }
  })

  main_end = find_main_end(columns)
  lift_off = if main_end is some(at) and lifts_off_after(columns, at) { main_end } else { none }
  first_of_front = main_end else columns.find_where(cell => cell.thickness > 0)
  Profile {
    points,
    grounding_line: lift_off.map(at => lift_off_distance(columns, at, cell_length)),
    front: first_of_front.map(at => F64(end_of_ice(columns, at)) * cell_length),
  }
}

fn lifts_off_after(columns: [Column], at: Int) -> Bool {
  require 0 <= at < columns.size

  claim result == is_lift_off(columns, at)

  columns[at].cover() is :grounded and column.after(columns, at).cover() is :floating | :sea
}

// Returns the ice in the unbroken run of grounded cells that leads up to this one, and includes it.
spec fn run_ice(columns: [Column], at: Int) -> Int {
  decreases max(at + 1, 0)

  claim 0 <= result <= max(at + 1, 0) * max_height
  claim (result > 0) == is_grounded(columns, at)

  if is_grounded(columns, at) { run_ice(columns, at - 1) + columns[at].thickness } else { 0 }
}

// Returns that run's first cell.
spec fn run_start(columns: [Column], at: Int) -> Int {
  decreases max(at + 1, 0)

  claim result <= at + 1 and not is_grounded(columns, result - 1)
  claim every i in result..=at { is_grounded(columns, i) }

  if is_grounded(columns, at) { run_start(columns, at - 1) } else { at + 1 }
}

proof fn run_ice_is_total(columns: [Column], first: Int, last: Int) {
  require 0 <= first <= last + 1 <= columns.size and not is_grounded(columns, first - 1)
  require every i in first..=last { is_grounded(columns, i) }
  decreases last + 1

  claim run_ice(columns, last) == total_ice(columns[first..last + 1])

  if first <= last { run_ice_is_total(columns, first, last - 1) }
}

// Each grounded cell adds some ice, so the first run that has the most is a whole stretch.
proof fn largest_run_is_main(columns: [Column], last: Int) {
  require 0 <= last < columns.size and is_grounded(columns, last)
  require every i in 0..columns.size { run_ice(columns, i) <= run_ice(columns, last) }
  require every i in 0..last { run_ice(columns, i) < run_ice(columns, last) }

  claim is_main_stretch(columns, run_start(columns, last), last)

  prove not is_grounded(columns, last + 1) by { unfold run_ice(columns, last + 1) 1 }
  prove every from in 0..columns.size {
    every to in from..columns.size {
      if is_stretch(columns, from, to) { run_ice(columns, to) == total_ice(columns[from..to + 1]) }
    }
  } by {
    run_ice_is_total(columns, from, to)
  }
}

// Returns the main stretch's last cell, or none if no ice is grounded.
fn find_main_end(columns: [Column]) -> Int? {
  require columns.size <= max_cells

  claim (result is none) == every i in 0..columns.size { not is_grounded(columns, i) }
  claim if result is some(last) {
    0 <= last < columns.size and any first in 0..=last { is_main_stretch(columns, first, last) }
  }

  var main_end: Int? = none, most = 0, ice = 0
  for i, cell in columns {
    invariant ice == run_ice(columns, i - 1) and every j in 0..i { run_ice(columns, j) <= most }
    invariant if main_end is some(last) {
      0 <= last < i
        and 0 < most == run_ice(columns, last)
        and every j in 0..last { run_ice(columns, j) < most }
    } else {
      most == 0
    }

    ice = if cell.cover() is :grounded { ice + cell.thickness } else { 0 }
    if ice > most {
      main_end = i
      most = ice
    }
  }

  if main_end is some(last) {
    proof largest_run_is_main(columns, last)
  }

  main_end
}

// Returns the grounding line's distance from the head.
fn lift_off_distance(columns: [Column], at: Int, cell_length: F64) -> F64 {
  require 0 <= at < columns.size <= max_cells
  proved require 0.0 < cell_length <= 4e7

  claim is_near_edge(result, at, cell_length)

  next = column.after(columns, at)
  part = if next.cover() is :sea { 1.0 } else { 0.5 + grounded_fraction(columns[at], next) }
  (F64(at) + part) * cell_length
}

fn end_of_ice(columns: [Column], from: Int) -> Int {
  require 0 <= from < columns.size

  claim from <= result <= columns.size and every i in from..result { columns[i].thickness > 0 }
  claim result == columns.size or columns[result].thickness == 0

  for i in from..columns.size {
    if columns[i].thickness == 0 { return i }
  }

  columns.size
}
