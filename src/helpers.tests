import ./column { Column, micrometers_per_meter }

// Makes a column from lengths in whole meters.
pub fn column_of(bed: Int, thickness: Int) -> Column {
  Column { bed: bed * micrometers_per_meter, thickness: thickness * micrometers_per_meter }
}
