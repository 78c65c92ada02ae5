import ./helpers { column_of }

fn valley() -> Valley { Valley.new(1000.0, 50_000.0, 1e-17, 20_000.0) }

test "friction fades as the grounding line crosses from one center to the next" {
  expect grounded_fraction(column_of(-917, 1100), column_of(-917, 1028)) == 1.0
  expect grounded_fraction(column_of(-917, 1038), column_of(-917, 998)) == 0.25
  expect grounded_fraction(column_of(-917, 998), column_of(-917, 1038)) == 0.25
  expect grounded_fraction(column_of(-917, 1027), column_of(-917, 998)) == 0.0
}

test "the bed's slope pulls grounded ice downhill, and floating ice not at all" {
  expect valley().sliding(column_of(20, 100), column_of(10, 100)).force > 0.0
  expect valley().sliding(column_of(10, 100), column_of(20, 100)).force < 0.0
  expect valley().sliding(column_of(-500, 100), column_of(-900, 100)).force == 0.0
}

test "a bare cliff of any height pushes back just as hard as the ice pushes on it" {
  (ice, cliff) = (column_of(0, 100), column_of(each(100, 101, 5000), 0))
  push = valley().spreading(ice) else panic("it has ice")
  expect valley().sliding(ice, cliff).force.is_near(-push.force, 1e-3)
  expect valley().sliding(cliff, ice).force.is_near(push.force, 1e-3)
}

test "a cliff's face bears the ice from its top, and no more" {
  pull = [500, 501].map(top => valley().sliding(column_of(top, 10), column_of(0, 300)).force)
  expect (pull[1] - pull[0]).is_near(917.0 * 9.81 * 10.0, 1e-3)
}

test "the sea holds back most of a floating column's push" {
  on_land = valley().spreading(column_of(0, 1028)) else panic("it has ice")
  afloat = valley().spreading(column_of(-2000, 1028)) else panic("it has ice")
  expect (afloat.force / on_land.force).is_near(111.0 / 1028.0, 1e-12)
}

// The length of a stable step depends on this.
test "the push grows by its stated rate with one more meter of ice" {
  bed = each(100, -300, -2000)
  push = [499, 500, 501].map(thickness => {
    valley().spreading(column_of(bed, thickness)) else panic("it has ice")
  })

  expect push[1].force_per_meter.is_near((push[2].force - push[0].force) / 2.0, 1.0)
}

test "rock bears the part of a shelf's push that's below its top" {
  // The shelf's surface is at 111 m and its base at -917 m. A cliff stops it in another way.
  (rock, part) = each((-1000, 1.0), (-917, 1.0), (0, 111.0 / 1028.0), (111, 0.0), (112, 1.0))
  (shelf, bare) = (column_of(-2000, 1028), column_of(rock, 0))
  (ahead, behind) = (valley().sliding(shelf, bare), valley().sliding(bare, shelf))
  expect ahead.upstream.is_near(part, 1e-12) and ahead.downstream == 1.0
  expect behind.downstream.is_near(part, 1e-12) and behind.upstream == 1.0
}
