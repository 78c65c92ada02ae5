import ../glacier { Glacier, default_settings }
import ./column { Column, micrometers_per_meter }
import ./input { Settings }

// Makes a column from lengths in whole meters.
pub fn column_of(bed: Int, thickness: Int) -> Column {
  Column { bed: bed * micrometers_per_meter, thickness: thickness * micrometers_per_meter }
}

// Returns the default settings for a valley that's 20 km wide.
pub fn cells_of(length: F64) -> Settings { default_settings(length, 20_000.0) }

pub fn glacier_of(bed: [F64], thickness: [F64]) -> Glacier {
  Glacier.new(cells_of(1000.0), bed, thickness)
}

// One cell of ice that a wall of rock keeps still.
pub fn walled(bed: F64, thickness: F64) -> Glacier { glacier_of([bed, 5000.0], [thickness, 0.0]) }

// Returns the millimeters of sea level that this much ice would make. It's worked out apart from
// the library's own formula, in order to check that.
pub fn millimeters_of(lost_units: Int, settings: Settings) -> F64 {
  F64(lost_units) / 1e6 * settings.cell_length * settings.width * 917.0 / 362.5e12
}
