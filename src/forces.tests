import ./helpers { column_of }

fn valley() -> Valley { Valley.new(1000.0, 50_000.0, 1e-17, 20_000.0) }

test "friction fades as the grounding line crosses from one center to the next" {
  expect grounded_fraction(column_of(-917, 1100), column_of(-917, 1028)) == 1.0
  expect grounded_fraction(column_of(-917, 1038), column_of(-917, 998)) == 0.25
  expect grounded_fraction(column_of(-917, 998), column_of(-917, 1038)) == 0.25
  expect grounded_fraction(column_of(-917, 1027), column_of(-917, 998)) == 0.0
}

test "the bed's slope pulls grounded ice downhill, and floating ice not at all" {
  expect valley().sliding(column_of(20, 100), column_of(10, 100)).force > 0.0
  expect valley().sliding(column_of(10, 100), column_of(20, 100)).force < 0.0
  expect valley().sliding(column_of(-500, 100), column_of(-900, 100)).force == 0.0
}

test "bare rock that stands above the ice is a wall" {
  expect valley().sliding(column_of(0, 100), column_of(100, 0)) == Sliding {}
  expect valley().sliding(column_of(100, 0), column_of(0, 100)) == Sliding {}
  expect valley().sliding(column_of(0, 100), column_of(99, 0)).compliance > 0.0
}

test "the sea holds back most of a floating column's push" {
  on_land = valley().spreading(column_of(0, 1028)) else panic("it has ice")
  afloat = valley().spreading(column_of(-2000, 1028)) else panic("it has ice")
  expect (afloat.force / on_land.force).is_near(111.0 / 1028.0, 1e-12)
}
