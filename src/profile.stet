// Describes the glacier in meters, for the caller to plot.

import ./column { Column, Cover, max_cells, max_height, meters }
import ./forces { grounded_fraction }
import ./input { in_units }

// The glacier at the center of one cell. Lengths are in meters, and heights are above sea level.
pub data Point {
  // From the glacier's head.
  distance: F64,
  bed: F64,
  // The ice's underside and top. With no ice, both are the height of the land or the sea.
  base: F64,
  surface: F64,
  thickness: F64,
  // The same thickness in the ledger's whole units, which are micrometers.
  ice_units: Int,
  // In meters a year, toward the sea.
  speed: F64,
  cover: Cover,
}

pub data Profile {
  points: List<Point>,
  // The first place where ice lifts off the bed or stands in open sea, in meters from the head.
  // There's none if no grounded ice reaches the sea.
  grounding_line: F64?,
  // Where that ice ends, or with no grounding line, where the ice nearest the head ends.
  front: F64?,
}

// Says that the points show these columns.
pub spec fn Profile.shows(self, columns: [Column]) -> Bool {
  @points.size == columns.size and every i, point in @points { point.shows(columns[i]) }
}

spec fn Point.shows(self, cell: Column) -> Bool {
  @ice_units == cell.thickness
    and @cover == cell.cover()
    and is_in_meters(@thickness, cell.thickness)
    and is_in_meters(@bed, cell.bed)
    and is_in_meters(@base, cell.base())
    and is_in_meters(@surface, cell.base() + cell.thickness)
}

// Says that a length rounds back to these exact micrometers, and is negative only if they are.
spec fn is_in_meters(length: F64, units: Int) -> Bool {
  in_units(length) == units and (length >= 0.0 or units < 0)
}

// This isn't a claim on `meters`, where it would slow the proofs about sea level.
proof fn meters_read_back(units: Int) {
  require -2 * max_height <= units <= 2 * max_height

  claim is_in_meters(meters(units), units)
}

// Says that grounded ice meets the water at this cell's seaward edge.
spec fn is_lift_off(columns: [Column], at: Int) -> Bool {
  cell = columns.get(at) else return false
  cell.cover() is :grounded
    and if columns.get(at + 1) is some(next) {
      next.cover() is :floating | :sea
    } else {
      cell.bed < 0
    }
}

// Says that a distance is within half a cell of this cell's seaward edge, apart from rounding.
spec fn is_near_edge(distance: F64, at: Int, cell_length: F64) -> Bool {
  opaque
  if not 0 <= at < max_cells { return false }

  (distance - F64(at + 1) * cell_length).abs() <= 0.500001 * cell_length + 1e-30
}

// Says that the grounding line is at the first place where the ice lifts off, if there is one.
pub spec fn Profile.shows_lift_off(self, columns: [Column], cell_length: F64) -> Bool {
  if @grounding_line is some(line) {
    any at in 0..columns.size {
      is_lift_off(columns, at)
        and (every i in 0..at { not is_lift_off(columns, i) })
        and is_near_edge(line, at, cell_length)
    }
  } else {
    every at in 0..columns.size { not is_lift_off(columns, at) }
  }
}

// `speeds` has one item for each cell's seaward edge.
pub fn describe(columns: [Column], speeds: [F64], cell_length: F64) -> Profile {
  require speeds.size == columns.size <= max_cells
  proved require 0.0 < cell_length <= 4e7

  claim result.shows(columns)
  claim result.shows_lift_off(columns, cell_length)

  // Each of a point's four lengths is small enough to survive the trip through a float.
  prove every cell in columns {
    is_in_meters(meters(cell.thickness), cell.thickness)
      and is_in_meters(meters(cell.bed), cell.bed)
      and is_in_meters(meters(cell.base()), cell.base())
      and is_in_meters(meters(cell.surface()), cell.surface())
  } by {
    meters_read_back(cell.thickness)
    meters_read_back(cell.bed)
    meters_read_back(cell.base())
    meters_read_back(cell.surface())
  }

  points = List.filled_by(columns.size, i => {
    cell = columns[i]
    speed_behind = if i == 0 { 0.0 } else { speeds[i - 1] }
    Point {
      distance: (F64(i) + 0.5) * cell_length,
      bed: meters(cell.bed),
      base: meters(cell.base()),
      surface: meters(cell.surface()),
      thickness: meters(cell.thickness),
      ice_units: cell.thickness,
      speed: if cell.thickness == 0 { 0.0 } else { (speed_behind + speeds[i]) / 2.0 },
      cover: cell.cover(),
    }
  })

  lift_off = find_lift_off(columns)
  first_of_front = lift_off else columns.find_where(cell => cell.thickness > 0)
  Profile {
    points,
    grounding_line: lift_off.map(at => lift_off_distance(columns, at, cell_length)),
    front: first_of_front.map(at => F64(end_of_ice(columns, at)) * cell_length),
  }
}

fn lifts_off_after(columns: [Column], at: Int) -> Bool {
  require 0 <= at < columns.size

  claim result == is_lift_off(columns, at)

  columns[at].cover() is :grounded and column.after(columns, at).cover() is :floating | :sea
}

// Returns the last grounded cell before the grounding line.
fn find_lift_off(columns: [Column]) -> Int? {
  claim if result is some(at) { 0 <= at < columns.size and is_lift_off(columns, at) }
  claim every i in 0..(result else columns.size) { not is_lift_off(columns, i) }

  for i in 0..columns.size {
    if lifts_off_after(columns, i) { return i }
  }

  none
}

// Returns the grounding line's distance from the head.
fn lift_off_distance(columns: [Column], at: Int, cell_length: F64) -> F64 {
  require 0 <= at < columns.size <= max_cells
  proved require 0.0 < cell_length <= 4e7

  claim is_near_edge(result, at, cell_length)

  next = column.after(columns, at)
  part = if next.cover() is :sea { 1.0 } else { 0.5 + grounded_fraction(columns[at], next) }
  (F64(at) + part) * cell_length
}

fn end_of_ice(columns: [Column], from: Int) -> Int {
  require 0 <= from < columns.size

  for i in from..columns.size {
    if columns[i].thickness == 0 { return i }
  }

  columns.size
}
