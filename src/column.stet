// One cell's column of ice, and whether it floats. Lengths are whole micrometers, so that ice can
// be counted exactly. A micrometer of ice over one cell is one unit of ice.

pub const micrometers_per_meter = 1_000_000

// This is 100 km. With the limit on cells, it keeps every total within 64 bits.
pub const max_height = 100_000 * micrometers_per_meter

// The most cells that a glacier can have.
export const max_cells = 1_000_000

// Densities, in kilograms per cubic meter.
pub const ice_density = 917
pub const seawater_density = 1028

pub type Thickness = Int where 0 <= it <= max_height

// A height above sea level.
pub type Elevation = Int where -max_height <= it <= max_height

pub data Column { bed: Elevation, thickness: Thickness }

// What is in a cell. The first two have no ice.
pub type Cover = land | sea | grounded | floating

// The ice in this cell would be thicker than a column can hold.
pub data TooThick { cell: Int }

pub fn checked_thickness(thickness: Int, cell: Int) -> Thickness {
  proved require thickness >= 0

  if thickness > max_height { fail TooThick { cell } }
  thickness
}

pub fn meters(micrometers: Int) -> F64 { F64(micrometers) / F64(micrometers_per_meter) }

// Returns the least thickness that rests on the bed here.
fn Column.flotation_thickness(self) -> Int {
  (max(-@bed, 0) * seawater_density).ceil_div(ice_density)
}

// Returns how much the column could thin and still rest on the bed. It's negative if it's too thin.
pub fn Column.flotation_margin(self) -> Int { @thickness - @flotation_thickness() }

// Returns whether there's water here, under floating ice or as open sea.
pub fn Column.has_water(self) -> Bool {
  claim result == (@cover() is :floating | :sea)

  @flotation_margin() < 0
}

pub fn Column.cover(self) -> Cover {
  // Ice floats exactly when it weighs less than the seawater that would reach down to the bed.
  spec is_buoyant = @thickness * 917 < -@bed * 1028

  claim (result is :floating) == (@thickness > 0 and is_buoyant)
  claim (result is :grounded) == (@thickness > 0 and not is_buoyant)
  claim (result is :sea) == (@thickness == 0 and @bed < 0)

  if @thickness == 0 {
    return if @bed < 0 { :sea } else { :land }
  }

  if @flotation_margin() < 0 { :floating } else { :grounded }
}

// Returns the ice that the sea isn't already making room for. Only its loss raises the sea.
pub fn Column.above_flotation(self) -> Thickness {
  claim if @cover() is not :grounded { result == 0 }
  claim if @bed >= 0 { result == @thickness }

  // What's left without it just rests on the bed, and one unit less would float.
  claim if @cover() is :grounded and @bed < 0 {
    (@thickness - result - 1) * 917 < -@bed * 1028 <= (@thickness - result) * 917
  }

  max(@flotation_margin(), 0)
}

// Returns the elevation of the ice's underside, or with no ice, that of the land or the sea.
pub fn Column.base(self) -> Elevation {
  // Ice never sinks into the rock, and there's water under it exactly when it floats.
  claim result >= @bed
  claim (result > @bed) == (@cover() is :floating | :sea)

  // Floating ice displaces its own weight of seawater, to within a unit.
  claim if @cover() is :floating | :sea { 0 <= @thickness * 917 + result * 1028 < 1028 }

  if @flotation_margin() < 0 { -(@thickness * ice_density / seawater_density) } else { @bed }
}

pub fn Column.surface(self) -> Int { @base() + @thickness }

// Returns the next column toward the sea. Past its end, the bed is level and bare.
pub fn after(columns: [Column], at: Int) -> Column {
  require 0 <= at < columns.size

  columns.get(at + 1) else Column { ..columns[at], thickness: 0 }
}

pub spec fn has_same_bed(one: [Column], other: [Column]) -> Bool {
  one.size == other.size and every i, cell in one { cell.bed == other[i].bed }
}
