import ./column { micrometers_per_meter }
import ./helpers { column_of }

// In this 500 m of water, 600 m of ice is grounded, and a shelf of 100 m can hold its neighbor.
fn after_calving(thicknesses: [Int]) -> List<Int> {
  var columns = thicknesses.map(thickness => column_of(-500, thickness))
  _ = calve(edit columns, 100 * micrometers_per_meter)
  columns.map(cell => cell.thickness / micrometers_per_meter)
}

test "a shelf keeps one thin cell at its front, and sheds the rest" {
  expect after_calving([600, 300, 100, 99, 50, 0]) == [600, 300, 100, 99, 0, 0]
}

test "a shelf that thins or melts through in the middle loses all that lies beyond" {
  expect after_calving([600, 20, 300, 300]) == [600, 20, 0, 0]
  expect after_calving([600, 0, 300, 300]) == [600, 0, 0, 0]
}

test "ice that's grounded further out holds the shelf on both of its sides" {
  expect after_calving([600, 20, 20, 20, 300, 600, 20, 20]) == [600, 20, 0, 20, 300, 600, 20, 0]
}

test "ice with nothing to hold it drifts away" {
  expect after_calving([500, 400, 300]) == [0, 0, 0]
  expect after_calving([]).is_empty()
}
