import ./column { micrometers_per_meter }
import ./helpers { column_of }

fn year_of(edit columns: [Column], snowfall: Snowfall, ocean_melt: Thickness) -> Changes {
  conditions = Conditions {
    valley: Valley.new(200.0, 20_000.0, 1e-17, 20_000.0),
    calving_thickness: 100 * micrometers_per_meter,
    snowfall: List.filled(columns.size, snowfall),
    ocean_melt: List.filled(columns.size, ocean_melt),
  }

  run_year(edit columns, motion.solve(conditions.valley, columns), conditions)
}

test "ice runs down both sides of a hill alike, and keeps every unit of a year's snow" {
  var columns = List.filled_by(41, i => {
    from_top = (i - 20).abs()
    column_of(1000 - 10 * min(from_top, 15), if from_top < 4 { 300 } else { 0 })
  })

  changes = year_of(edit columns, 7, 1000)
  expect changes.snow.ice == 41 * 7 and changes.melt.ice == 0 and changes.icebergs.ice == 0
  expect columns[24].thickness > 10 * micrometers_per_meter
  for i in 0..20 {
    expect (columns[i].thickness - columns[40 - i].thickness).abs() < 100
  }
}

test "a shelf loses ice to both melt and icebergs, and neither raises the sea" {
  var columns = [700, 650, 600, 400, 200, 90, 0, 0].map(thickness => column_of(-500, thickness))
  changes = year_of(edit columns, 0, 5 * micrometers_per_meter)
  expect changes.melt.ice < 0 and changes.icebergs.ice < 0
  expect changes.melt.above_flotation == 0 and changes.icebergs.above_flotation == 0
  expect changes.flow.above_flotation < 0
}

fn without_climate(valley: Valley, cells: Int) -> Conditions {
  Conditions {
    valley,
    calving_thickness: 1,
    snowfall: List.filled(cells, 0),
    ocean_melt: List.filled(cells, 0),
  }
}

test "ice that runs aground melts only until then, and counts only what stays on the bed" {
  // The cell is 4 m from grounding. These are the meters that come and go, and then those booked.
  (inflow, snowfall, ocean_melt, melted, by_flow, by_snow) = each(
    (10, 2, 9, 9, 0, 0),
    (10, -2, 9, 9, 0, 0),
    (10, -7, 0, 0, 0, 0),
    (10, 2, 8, 8, 0, 0),
    (10, 2, 4, 2, 4, 2),
    (2, 10, 4, 2, 0, 6),
    (14, -2, 4, 2, 8, -2),
  )

  // It's fed by 100 m of floating ice, which the ice on the shore holds.
  meter = micrometers_per_meter
  var columns = [column_of(0, 1), column_of(-917, 100), column_of(-917, 1024)]
  conditions = Conditions {
    ..without_climate(Valley.new(100.0, 20_000.0, 1e-17, 20_000.0), 3),
    snowfall: [0, 0, snowfall * meter],
    ocean_melt: [0, 0, ocean_melt * meter],
  }

  whole_year = Span { start: 0, end: seconds_per_year }
  changes = run_step(edit columns, [0.0, F64(inflow), 0.0], conditions, whole_year)
  expect columns[2] == column_of(-917, 1024 + inflow + snowfall - melted)
  expect changes.melt == Change { ice: -melted * meter }
  expect changes.snow == Change { ice: snowfall * meter, above_flotation: by_snow * meter }
  expect changes.flow == Change { above_flotation: by_flow * meter }
}

test "slow ice travels as far in a year as its speed says" {
  conditions = without_climate(Valley.new(1000.0, 20_000.0, 1e-17, 20_000.0), 1)
  var columns = [column_of(0, 100)]
  first = motion.solve(conditions.valley, columns)
  expect first.stable_years > 1.0

  spilled = -column.meters(run_year(edit columns, first, conditions).icebergs.ice)
  expect spilled > 0.1 and spilled.is_near(100.0 * first.speeds[0] / 1000.0, 2e-6)
}

test "a free shelf thins over a year as the exact solution does" {
  softness = 1e-15
  conditions = without_climate(Valley.new(1000.0, 1e12, softness, 20_000.0), 400)

  // The ice on the shore keeps the shelf from drifting away.
  var columns = [column_of(0, 1)] + List.filled(399, column_of(-2000, 400))
  _ = run_year(edit columns, motion.solve(conditions.valley, columns), conditions)

  // It stretches as the cube of its thickness, so it slows down as it thins.
  first_rate = softness * (917.0 * 9.81 * (1.0 - 917.0 / 1028.0) * 400.0 / 4.0).powi(3)
  exact = 400.0 / (1.0 + 3.0 * first_rate).cbrt()
  expect (column.meters(columns[150].thickness) / exact).is_near(1.0, 1e-3)
}

test "a year may take nearly 100,000 steps, and no more" {
  // One cell of runny ice loses just what it gains from snow, so every step is as long as the last.
  (softness, is_accepted) = each((1e-6, true), (1.1e-6, false))
  valley = Valley.new(1.0, 1e12, softness, 1e-9)
  var columns = [column_of(0, 1)]
  first = motion.solve(valley, columns)
  snowfall = (first.speeds[0] * 1e6).to_int(0, column.max_height) else panic("it's under 100 km")
  conditions = Conditions { ..without_climate(valley, 1), snowfall: [snowfall] }
  steps = 1.0 / first.stable_years
  if is_accepted {
    expect 90_000.0 < steps and run_year(edit columns, first, conditions).snow.ice == snowfall
  } else {
    expect steps < 110_000.0
    expect run_year(edit columns, first, conditions) fails TooFast {}
  }
}

test "a speed that would drain more than half of a cell is refused" {
  expect to_share(each(0.51, -0.51, F64.nan()) * F64(whole_share)) fails TooFast {}
}

test "the rest of the year is cut into equal steps" {
  expect next_span(0, F64.infinity()).end == seconds_per_year
  expect next_span(0, 0.9).end == seconds_per_year / 2
  expect next_span(seconds_per_year - 1, 0.9).end == seconds_per_year
  expect next_span(0, each(1e-9, F64.nan())) fails TooFast {}
}
