const good = Settings { cell_length: 1000.0, width: 50_000.0 }

test "a setting must be a positive number" {
  bad = each(0.0, -1.0, F64.nan(), F64.infinity())
  expect read_valley(Settings { ..good, cell_length: bad }) fails :bad_cell_length
  expect read_valley(Settings { ..good, width: bad }) fails :bad_width
  expect read_valley(Settings { ..good, softness: bad }) fails :bad_softness
  expect read_valley(Settings { ..good, friction: bad }) fails :bad_friction
  expect read_calving_thickness(Settings {
    ..good,
    calving_thickness: bad,
  }) fails :bad_calving_thickness
}

test "a bad number is reported with its cell" {
  bad = each(100_000.1, -100_000.1, F64.nan(), F64.infinity())
  expect read_columns([0.0, bad], [0.0, 0.0]) fails :bad_bed(1)
  expect read_columns([0.0, 0.0], [bad, 0.0]) fails :bad_thickness(0)
  expect read_yearly([0.0, bad], 2, cell => :bad_snowfall(cell)) fails :bad_snowfall(1)
  expect read_columns([-1.0], [-0.000001]) fails :bad_thickness(0)
}

test "the arrays must fit the bed" {
  too_many = List.filled(max_cells + 1, 0.0)
  expect read_columns([], []) fails :bad_cell_count
  expect read_columns(too_many, too_many) fails :bad_cell_count
  expect read_columns([0.0], [0.0, 0.0]) fails :sizes_differ
  expect read_yearly([0.0], 2, cell => :bad_snowfall(cell)) fails :sizes_differ
}

test "a column that's given back in meters is the same column" (cell: Column) {
  expect read_columns([column.meters(cell.bed)], [column.meters(cell.thickness)]) == [cell]
}
