// What the caller supplies, and why it may be refused.

import ./calving { CalvingThickness }
import ./climate { Snowfall }
import ./column { Column, Elevation, Thickness, max_cells, max_height, micrometers_per_meter }
import ./forces { Valley }

pub data Settings {
  // The length of each cell along the flow, in meters.
  cell_length: F64,
  // The valley's width, in meters. The narrower it is, the more a shelf holds back the glacier.
  width: F64,
  // Glen's rate factor A, in Pa^-3 a year. The default is for ice at about -10 C.
  softness: F64 = 1e-17,
  // The bed's drag on ice that slides a meter a year, in Pa. It grows as the speed's cube root.
  friction: F64 = 20_000.0,
  // A shelf breaks where it's thinner than this, in meters.
  calving_thickness: F64 = 200.0,
}

// Why a call was refused. A number is the index of the first cell at fault.
pub type Problem =
  | bad_cell_count
  | sizes_differ
  | bad_cell_length
  | bad_width
  | bad_softness
  | bad_friction
  | bad_calving_thickness
  | bad_bed(Int)
  | bad_thickness(Int)
  | bad_snowfall(Int)
  | bad_ocean_melt(Int)
  | too_thick(Int)
  | too_fast
  | no_balance
  | negative_years

// Returns a sentence for the user.
export fn Problem.message(self) -> Text {
  match self {
    :bad_cell_count => "the bed must have from 1 to 1,000,000 cells"
    :sizes_differ => "each array must have one number for each cell of the bed"
    :bad_cell_length => "the cell length must be above 0 and at most 40,000 km"
    :bad_width => "the width must be above 0 and at most 40,000 km"
    :bad_softness => "the softness must be finite and above 0"
    :bad_friction => "the friction must be finite and above 0"
    :bad_calving_thickness => "the calving thickness must be from a micrometer to 100 km"
    :bad_bed(cell) => "the bed in cell {cell} must be within 100 km of sea level"
    :bad_thickness(cell) => "the thickness in cell {cell} must be from 0 to 100 km"
    :bad_snowfall(cell) => "the snowfall in cell {cell} must be from -100 km to 100 km a year"
    :bad_ocean_melt(cell) => "the ocean melt in cell {cell} must be from 0 to 100 km a year"
    :too_thick(cell) => "the ice in cell {cell} would be over 100 km thick"
    :too_fast => "the ice moves too fast for cells this short"
    :no_balance => "no speeds were found that balance the forces on the ice"
    :negative_years => "an outlook's years can't be negative"
  }
}

// Nothing on Earth is longer, in meters.
const equator = 40_000_000.0

// Returns a length to the nearest micrometer, or none if it's nowhere near a usable one.
pub spec fn in_units(meters: F64) -> Int? { (meters * 1e6).round().to_int() }

// These say what the caller may supply.
spec fn is_valid_length(meters: F64, least_units: Int) -> Bool {
  in_units(meters) is some(units) and least_units <= units <= 100_000_000_000
}

spec fn is_elevation(meters: F64) -> Bool { is_valid_length(meters, -100_000_000_000) }
spec fn is_thickness(meters: F64) -> Bool { is_valid_length(meters, 0) }
spec fn is_snowfall(meters: F64) -> Bool { is_valid_length(meters, -100_000_000_000) }

pub spec fn Settings.has_valid_valley(self) -> Bool {
  0.0 < @cell_length <= 4e7
    and 0.0 < @width <= 4e7
    and (@softness > 0.0 and @softness.is_finite())
    and (@friction > 0.0 and @friction.is_finite())
}

pub spec fn Settings.has_valid_calving(self) -> Bool { is_valid_length(@calving_thickness, 1) }

spec fn is_valid_snowfall(amounts: [F64], cells: Int) -> Bool {
  amounts.size == cells and every amount in amounts { is_snowfall(amount) }
}

spec fn is_valid_ocean_melt(amounts: [F64], cells: Int) -> Bool {
  amounts.size == cells and every amount in amounts { is_thickness(amount) }
}

pub spec fn is_valid_climate(snowfall: [F64], ocean_melt: [F64], cells: Int) -> Bool {
  is_valid_snowfall(snowfall, cells) and is_valid_ocean_melt(ocean_melt, cells)
}

pub spec fn are_valid_columns(bed: [F64], thickness: [F64]) -> Bool {
  1 <= bed.size <= 1_000_000
    and thickness.size == bed.size
    and (every meters in thickness { is_thickness(meters) })
    and every meters in bed { is_elevation(meters) }
}

// These say that what was read is what the caller supplied.
pub spec fn amounts_match(units: [Int], amounts: [F64]) -> Bool {
  units.size == amounts.size and every i, amount in amounts { in_units(amount) == units[i] }
}

pub spec fn columns_match(columns: [Column], bed: [F64], thickness: [F64]) -> Bool {
  columns.size == bed.size == thickness.size and every i, cell in columns {
    in_units(bed[i]) == cell.bed and in_units(thickness[i]) == cell.thickness
  }
}

pub fn read_valley(settings: Settings) -> Valley fails Problem {
  claim succeeds == settings.has_valid_valley()

  if not 0.0 < settings.cell_length <= equator { fail :bad_cell_length }
  if not 0.0 < settings.width <= equator { fail :bad_width }
  if not 0.0 < settings.softness < F64.infinity() { fail :bad_softness }
  if not 0.0 < settings.friction < F64.infinity() { fail :bad_friction }
  Valley.new(settings.cell_length, settings.width, settings.softness, settings.friction)
}

pub fn read_calving_thickness(settings: Settings) -> CalvingThickness fails Problem {
  claim succeeds == settings.has_valid_calving()
  claim if succeeds { in_units(settings.calving_thickness) == result }

  thickness = to_thickness(settings.calving_thickness) else fail :bad_calving_thickness
  CalvingThickness.of(thickness) else fail :bad_calving_thickness
}

pub fn read_columns(bed: [F64], thickness: [F64]) -> List<Column> fails Problem {
  claim if succeeds { 1 <= result.size <= max_cells }
  claim succeeds == are_valid_columns(bed, thickness)
  claim if succeeds { columns_match(result, bed, thickness) }

  if not 1 <= bed.size <= max_cells { fail :bad_cell_count }
  if thickness.size != bed.size { fail :sizes_differ }
  List.filled_by(bed.size, i => Column {
    bed: to_elevation(bed[i]) else fail Problem.bad_bed(i),
    thickness: to_thickness(thickness[i]) else fail Problem.bad_thickness(i),
  })
}

pub fn read_snowfall(amounts: [F64], cells: Int) -> List<Snowfall> fails Problem {
  claim if succeeds { result.size == cells }
  claim succeeds == is_valid_snowfall(amounts, cells)
  claim if succeeds { amounts_match(result, amounts) }

  if amounts.size != cells { fail :sizes_differ }
  List.filled_by(cells, i => to_snowfall(amounts[i]) else fail Problem.bad_snowfall(i))
}

pub fn read_ocean_melt(amounts: [F64], cells: Int) -> List<Thickness> fails Problem {
  claim if succeeds { result.size == cells }
  claim succeeds == is_valid_ocean_melt(amounts, cells)
  claim if succeeds { amounts_match(result, amounts) }

  if amounts.size != cells { fail :sizes_differ }
  List.filled_by(cells, i => to_thickness(amounts[i]) else fail Problem.bad_ocean_melt(i))
}

// Rounds a length to the nearest micrometer. Nothing that the caller supplies may pass 100 km.
fn to_units(meters: F64) -> Int? {
  (meters * F64(micrometers_per_meter)).round().to_int(-max_height, max_height)
}

fn to_elevation(meters: F64) -> Elevation? {
  claim (result is not none) == is_elevation(meters)
  claim if result is some(units) { in_units(meters) == units }

  Elevation.of(try to_units(meters))
}

fn to_thickness(meters: F64) -> Thickness? {
  claim (result is not none) == is_thickness(meters)
  claim if result is some(units) { in_units(meters) == units }

  Thickness.of(try to_units(meters))
}

fn to_snowfall(meters: F64) -> Snowfall? {
  claim (result is not none) == is_snowfall(meters)
  claim if result is some(units) { in_units(meters) == units }

  Snowfall.of(try to_units(meters))
}
