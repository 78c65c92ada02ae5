import ./column { micrometers_per_meter }
import ./helpers { column_of }

fn year_of(edit columns: [Column], snowfall: Thickness, ocean_melt: Thickness) -> Changes {
  conditions = Conditions {
    valley: Valley.new(200.0, 20_000.0, 1e-17, 20_000.0),
    calving_thickness: 100 * micrometers_per_meter,
    snowfall: List.filled(columns.size, snowfall),
    ocean_melt: List.filled(columns.size, ocean_melt),
  }

  run_year(edit columns, motion.solve(conditions.valley, columns), conditions)
}

test "ice runs down both sides of a hill alike, and keeps every unit of a year's snow" {
  var columns = List.filled_by(41, i => {
    from_top = (i - 20).abs()
    column_of(1000 - 10 * min(from_top, 15), if from_top < 4 { 300 } else { 0 })
  })

  changes = year_of(edit columns, 7, 1000)
  expect changes.snow.ice == 41 * 7 and changes.melt.ice == 0 and changes.icebergs.ice == 0
  expect columns[24].thickness > 10 * micrometers_per_meter
  for i in 0..20 {
    expect (columns[i].thickness - columns[40 - i].thickness).abs() < 100
  }
}

test "a shelf loses ice to both melt and icebergs, and neither raises the sea" {
  var columns = [700, 650, 600, 400, 200, 90, 0, 0].map(thickness => column_of(-500, thickness))
  changes = year_of(edit columns, 0, 5 * micrometers_per_meter)
  expect changes.melt.ice < 0 and changes.icebergs.ice < 0
  expect changes.melt.above_flotation == 0 and changes.icebergs.above_flotation == 0
  expect changes.flow.above_flotation < 0
}

test "the rest of the year is cut into equal steps" {
  expect next_span(0, F64.infinity()).end == seconds_per_year
  expect next_span(0, 0.9).end == seconds_per_year / 2
  expect next_span(seconds_per_year - 1, 0.9).end == seconds_per_year
  expect next_span(0, each(1e-9, F64.nan())) fails TooFast {}
}
