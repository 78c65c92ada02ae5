const good = Settings { cell_length: 1000.0, width: 50_000.0 }

test "a setting must be a positive number" {
  bad = each(0.0, -1.0, F64.nan(), F64.infinity())
  expect read_valley(Settings { ..good, cell_length: bad }) fails :bad_cell_length
  expect read_valley(Settings { ..good, width: bad }) fails :bad_width
  expect read_valley(Settings { ..good, softness: bad }) fails :bad_softness
  expect read_valley(Settings { ..good, friction: bad }) fails :bad_friction
  expect read_calving_thickness(Settings {
    ..good,
    calving_thickness: bad,
  }) fails :bad_calving_thickness
}

test "a bad number is reported with its cell" {
  bad = each(100_000.1, -100_000.1, F64.nan(), F64.infinity())
  expect read_columns([0.0, bad], [0.0, 0.0]) fails :bad_bed(1)
  expect read_columns([0.0, 0.0], [bad, 0.0]) fails :bad_thickness(0)
  expect read_snowfall([0.0, bad], 2) fails :bad_snowfall(1)
  expect read_ocean_melt([0.0, bad], 2) fails :bad_ocean_melt(1)
  expect read_columns([-1.0], [-0.000001]) fails :bad_thickness(0)
}

test "the arrays must fit the bed" {
  too_many = List.filled(max_cells + 1, 0.0)
  expect read_columns([], []) fails :bad_cell_count
  expect read_columns(too_many, too_many) fails :bad_cell_count
  expect read_columns([0.0], [0.0, 0.0]) fails :sizes_differ
  expect read_snowfall([0.0], 2) fails :sizes_differ
  expect read_ocean_melt([0.0], 2) fails :sizes_differ
}

test "a column that's given back in meters is the same column" (cell: Column) {
  expect read_columns([column.meters(cell.bed)], [column.meters(cell.thickness)]) == [cell]
}

test "a length is rounded to the nearest micrometer, and may be as much as 100 km" {
  expect read_columns([-0.0000016, -100_000.0], [0.0000014, 100_000.0])
    == [Column { bed: -2, thickness: 1 }, Column { bed: -max_height, thickness: max_height }]
}

test "the first of several bad cells is the one that's reported" {
  expect read_columns([0.0; 3], [0.0, -1.0, -1.0]) fails :bad_thickness(1)
  expect read_snowfall([-1.0, -100_001.0, -100_001.0], 3) fails :bad_snowfall(1)
  expect read_ocean_melt([0.0, -1.0, -1.0], 3) fails :bad_ocean_melt(1)
}

test "a snowfall may be 100 km either way, and not a micrometer more" {
  expect read_snowfall([-100_000.0, 100_000.0], 2) == [-max_height, max_height]
  expect read_snowfall([each(-100_000.000001, 100_000.000001)], 1) fails :bad_snowfall(0)
}

test "a message names what's at fault" {
  (problem, words) = each(
    (Problem.bad_cell_count, "from 1 to 1,000,000 cells"),
    (Problem.sizes_differ, "one number for each cell"),
    (Problem.bad_cell_length, "the cell length"),
    (Problem.bad_width, "the width"),
    (Problem.bad_softness, "the softness"),
    (Problem.bad_friction, "the friction"),
    (Problem.bad_calving_thickness, "the calving thickness"),
    (Problem.bad_bed(7), "the bed in cell 7 "),
    (Problem.bad_thickness(7), "the thickness in cell 7 "),
    (Problem.bad_snowfall(7), "the snowfall in cell 7 must be from -100 km to 100 km a year"),
    (Problem.bad_ocean_melt(7), "the ocean melt in cell 7 "),
    (Problem.too_thick(7), "cell 7 would be over 100 km thick"),
    (Problem.too_fast, "too fast"),
    (Problem.no_balance, "balance the forces"),
  )

  expect problem.message().contains(words)
}
