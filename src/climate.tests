import ./column { TooThick, micrometers_per_meter }
import ./helpers { column_of }

const meter = micrometers_per_meter
const whole_year = Span { start: 0, end: seconds_per_year }

// Gives the same amounts to each cell of ice that hasn't flowed.
fn weather(
  edit columns: [Column],
  snowfall: Snowfall = 0,
  ocean_melt: Thickness = 0,
  span: Span = whole_year,
) -> Weathering {
  (snowfalls, melts) = (List.filled(columns.size, snowfall), List.filled(columns.size, ocean_melt))
  snow_and_melt(edit columns, copy columns, snowfalls, melts, span)
}

// Bare land, grounded ice, floating ice and open sea.
fn one_of_each() -> List<Column> {
  [column_of(10, 0), column_of(-100, 500), column_of(-500, 100), column_of(-500, 0)]
}

test "snow stays everywhere but on the open sea" {
  var columns = one_of_each()
  change = weather(edit columns, snowfall: meter).snow
  expect columns.map(each => each.thickness / meter) == [1, 501, 101, 0]
  expect change == Change { ice: 3 * meter, above_flotation: 2 * meter }
}

test "snow that grounds a shelf counts only from the moment that it touches" {
  var columns = [column_of(-917, 1025)]
  change = weather(edit columns, snowfall: 5 * meter).snow
  expect change == Change { ice: 5 * meter, above_flotation: 2 * meter }
}

test "snow can't overfill a column" {
  var columns = [column_of(0, 0), column_of(0, 100_000)]
  expect weather(edit columns, snowfall: 1) fails TooThick { cell: 1 }
}

test "a negative snowfall takes grounded and floating ice, and counts only what was there" {
  var columns = one_of_each()
  expect weather(edit columns, snowfall: -70 * meter).snow
    == Change { ice: -140 * meter, above_flotation: -70 * meter }
  expect weather(edit columns, snowfall: -70 * meter).snow
    == Change { ice: -100 * meter, above_flotation: -70 * meter }
  expect columns.map(each => each.thickness / meter) == [0, 360, 0, 0]
}

test "a negative snowfall that floats grounded ice counts only until the moment that it lifts" {
  var columns = [column_of(-917, 1030)]
  change = weather(edit columns, snowfall: -5 * meter).snow
  expect change == Change { ice: -5 * meter, above_flotation: -2 * meter }
}

test "a year cut anywhere takes all of a negative snowfall" (
  amount: Thickness,
  cuts: List<Second>,
) {
  var columns = [column_of(0, 100_000)], start: Second = 0
  for end in cuts.sorted() + [seconds_per_year] {
    span = Span { start, end }
    expect weather(edit columns, snowfall: -amount, span: span).snow.ice == -span.part_of(amount)
    start = end
  }

  expect columns[0].thickness == max_height - amount
}

test "the ocean melts only floating ice, and counts only what was there" {
  var columns = one_of_each()
  expect weather(edit columns, ocean_melt: 70 * meter).melt == Change { ice: -70 * meter }
  expect weather(edit columns, ocean_melt: 70 * meter).melt == Change { ice: -30 * meter }
  expect columns.map(each => each.thickness / meter) == [0, 500, 0, 0]
}
