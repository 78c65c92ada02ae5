import ./column { TooThick, micrometers_per_meter }
import ./helpers { column_of }

const meter = micrometers_per_meter
const half = whole_share / 2
const tenth = whole_share / 10

test "ice that flows into a shelf is kept, but no longer stands above flotation" {
  var columns = [column_of(-917, 2000), column_of(-917, 300)]
  before = ledger.take_stock(columns)
  expect move_ice(edit columns, [tenth, 0]) == Change {}
  expect columns == [column_of(-917, 1800), column_of(-917, 500)]
  expect ledger.take_stock(columns).above_flotation == before.above_flotation - 200 * meter
}

test "a cell that's drained from both sides stops at zero" {
  var columns = [column_of(0, 0), column_of(0, 10), column_of(0, 0)]
  _ = move_ice(edit columns, [-half, half, 0])
  expect columns == [column_of(0, 5), column_of(0, 0), column_of(0, 5)]
}

test "ice spills off the end of the bed, and none comes back from there" {
  var columns = [column_of(0, 100)]
  expect move_ice(edit columns, [-half]) == Change {}
  expect move_ice(edit columns, [tenth])
    == Change { ice: -10 * meter, above_flotation: -10 * meter }
}

test "flow can't overfill a column" {
  var columns = [column_of(0, 10), column_of(0, 100_000)]
  expect move_ice(edit columns, [half, 0]) fails TooThick { cell: 1 }
}
