import ./helpers { column_of }

test "ice that's exactly thick enough rests on the bed, and a micrometer less floats" {
  resting = column_of(-917, 1028)
  expect resting.cover() == :grounded and resting.above_flotation() == 0
  expect Column { ..resting, thickness: resting.thickness - 1 }.cover() == :floating
}

test "a cell with no ice is land or sea" {
  expect column_of(0, 0).cover() == :land
  expect column_of(-1, 0).cover() == :sea
  expect column_of(-1, 0).surface() == 0 and meters(column_of(7, 0).surface()) == 7.0
}

test "about nine tenths of floating ice is under water" {
  shelf = column_of(-2000, 1028)
  expect meters(shelf.base()) == -917.0 and meters(shelf.surface()) == 111.0
}

test "only the ice above flotation can raise the sea" {
  expect meters(column_of(-917, 1100).above_flotation()) == 72.0
  expect meters(column_of(50, 1100).above_flotation()) == 1100.0
  expect column_of(-917, 1000).above_flotation() == 0
}
