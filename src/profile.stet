// Describes the glacier in meters, for the caller to plot.

import ./column { Column, Cover, meters }
import ./forces { grounded_fraction }

// The glacier at the center of one cell. Lengths are in meters, and heights are above sea level.
pub data Point {
  // From the glacier's head.
  distance: F64,
  bed: F64,
  // The ice's underside and top. With no ice, both are the height of the land or the sea.
  base: F64,
  surface: F64,
  thickness: F64,
  // The same thickness in the ledger's whole units, which are micrometers.
  ice_units: Int,
  // In meters a year, toward the sea.
  speed: F64,
  cover: Cover,
}

pub data Profile {
  points: List<Point>,
  // The first place where ice lifts off the bed or stands in open sea, in meters from the head.
  // There's none if no grounded ice reaches the sea.
  grounding_line: F64?,
  // Where that ice ends, or with no grounding line, where the ice nearest the head ends.
  front: F64?,
}

// Says that the points show these columns.
pub spec fn Profile.shows(self, columns: [Column]) -> Bool {
  @points.size == columns.size and every i, point in @points {
    point.ice_units == columns[i].thickness and point.cover == columns[i].cover()
  }
}

// `speeds` has one item for each cell's seaward edge.
pub fn describe(columns: [Column], speeds: [F64], cell_length: F64) -> Profile {
  require speeds.size == columns.size

  claim result.shows(columns)

  points = List.filled_by(columns.size, i => {
    cell = columns[i]
    speed_behind = if i == 0 { 0.0 } else { speeds[i - 1] }
    Point {
      distance: (F64(i) + 0.5) * cell_length,
      bed: meters(cell.bed),
      base: meters(cell.base()),
      surface: meters(cell.surface()),
      thickness: meters(cell.thickness),
      ice_units: cell.thickness,
      speed: if cell.thickness == 0 { 0.0 } else { (speed_behind + speeds[i]) / 2.0 },
      cover: cell.cover(),
    }
  })

  lift_off = find_lift_off(columns)
  first_of_front = lift_off else columns.find_where(cell => cell.thickness > 0)
  Profile {
    points,
    grounding_line: lift_off.map(at => lift_off_position(columns, at) * cell_length),
    front: first_of_front.map(at => F64(end_of_ice(columns, at)) * cell_length),
  }
}

fn lifts_off_after(columns: [Column], at: Int) -> Bool {
  require 0 <= at < columns.size

  columns[at].cover() is :grounded and column.after(columns, at).cover() is :floating | :sea
}

// Returns the last grounded cell before the grounding line.
fn find_lift_off(columns: [Column]) -> Int? {
  claim if result is some(at) { 0 <= at < columns.size and lifts_off_after(columns, at) }
  claim every i in 0..(result else columns.size) { not lifts_off_after(columns, i) }

  for i in 0..columns.size {
    if lifts_off_after(columns, i) { return i }
  }

  none
}

// Returns the grounding line's distance from the head, in cells.
fn lift_off_position(columns: [Column], at: Int) -> F64 {
  require 0 <= at < columns.size

  next = column.after(columns, at)
  F64(at) + if next.cover() is :sea { 1.0 } else { 0.5 + grounded_fraction(columns[at], next) }
}

fn end_of_ice(columns: [Column], from: Int) -> Int {
  require 0 <= from < columns.size

  for i in from..columns.size {
    if columns[i].thickness == 0 { return i }
  }

  columns.size
}
