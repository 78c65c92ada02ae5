import ./helpers { cells_of, glacier_of, millimeters_of, walled }

const cells = 12

// A glacier that's fast coming afloat.
fn marine() -> Glacier {
  bed = List.filled_by(cells, i => max(-300.0 - 100.0 * F64(i), -700.0))
  glacier_of(bed, [600.0, 550.0, 400.0, 300.0] + List.filled(cells - 4, 0.0))
}

fn Blame.units(self) -> List<Int> { [@drift.units, @ocean.units, @snowfall.units, @both.units] }

// Runs some years of one climate, and returns the last.
fn Study.run(edit self, years: Int, snowfall: [F64], ocean_melt: [F64]) -> StudyYear {
  for _ in 1..years { _ = @advance(snowfall, ocean_melt) }
  @advance(snowfall, ocean_melt)
}

test "extra snow on still ice is blamed on snowfall alone" {
  var study = Study.new(walled(100.0, 50.0), [0.5, 0.0], [0.0; 2])
  blame = study.run(3, [2.0, 0.0], [0.0; 2]).blame
  expect blame.units() == [1_500_000, 0, 4_500_000, 0] and blame.total.units == 6_000_000
  expect blame.drift.millimeters.is_near(-0.0000758897, 1e-10)
}

test "a negative snowfall is blamed on snowfall, or on drift as far as it's usual" {
  (usual, drift, snowfall, millimeters, thickness, change) = each(
    (0.5, 1_500_000, -7_500_000, 0.000379448, 46.0, -4_000_000),
    (-1.0, -3_000_000, -3_000_000, 0.000151779, 40.0, -10_000_000),
  )

  var study = Study.new(walled(100.0, 50.0), [usual, 0.0], [0.0; 2])
  blame = study.run(3, [-2.0, 0.0], [0.0; 2]).blame
  expect blame.units() == [drift, 0, snowfall, 0]
  expect blame.snowfall.millimeters.is_near(millimeters, 5e-10)

  outlook = study.outlook(4)
  expect outlook.profile.points[0].thickness == thickness and outlook.change.units == change
}

test "more snow and more melt each have a part, and so do the two together" {
  var study = Study.new(marine(), [0.5; cells], [10.0; cells])
  for _ in 0..4 {
    expect not study.advance([1.0; cells], [40.0; cells]).has_ice_off_end
  }

  fifth = study.advance([1.0; cells], [40.0; cells])
  expect fifth.blame.units() == [-352_578_508, -3_927_309, 1_142_724, -213_554]
  expect not fifth.has_ice_off_end
}

test "a usual climate is checked like a year's" {
  expect Study.new(walled(100.0, 50.0), [0.0], [0.0; 2]) fails :sizes_differ
  expect Study.new(walled(100.0, 50.0), [0.0; 2], [0.0; 3]) fails :sizes_differ
  expect Study.new(walled(100.0, 50.0), [0.0, -1.0], [0.0, -1.0]) fails :bad_ocean_melt(1)

  bad = each(-100_001.0, 100_001.0, F64.infinity(), 0.0 / 0.0)
  expect Study.new(walled(100.0, 50.0), [0.0, bad], [bad, 0.0]) fails :bad_snowfall(1)
  expect Study.new(walled(100.0, 50.0), [0.0; 2], [0.0, bad]) fails :bad_ocean_melt(1)
}

test "a usual climate that buries the glacier is refused in its first year, in run 2" {
  var study = Study.new(walled(100.0, 50.0), [100_000.0, 0.0], [0.0; 2])
  expect study.advance([2.0, 0.0], [0.0; 2]) fails RunProblem {
    run: :usual,
    problem: :too_thick(0),
  }

  // Now runs 1 and 2 are both refused.
  expect study.advance([2.0, 0.0], [0.0, -1.0]) fails RunProblem {
    run: :real,
    problem: :bad_ocean_melt(1),
  }
}

fn Study.runs(self) -> List<Glacier> { [@real, @usual, @real_melt, @real_snowfall] }

fn Study.refusal(edit self, snowfall: [F64], ocean_melt: [F64]) -> RunProblem? {
  _ = @advance(snowfall, ocean_melt) catch refusal { return refusal }
  none
}

test "a mixed run can be refused alone, and the study is then as it was" {
  // A cliff holds this floating ice still. It passes 100 km in two years of snow with no melt.
  (usual, real, run) = each((30_000.0, 0.0, Run.real_melt), (0.0, 30_000.0, Run.real_snowfall))
  start = glacier_of([-100_000.0, 100_000.0], [50_000.0, 0.001])
  var study = Study.new(start, [usual, 0.0], [usual, 0.0])
  _ = study.advance([real, 0.0], [real, 0.0])

  before = study.runs()
  expect study.refusal([real, 0.0], [real, 0.0]) == RunProblem { run, problem: :too_thick(0) }
  expect study.runs() == before
}

// An amount is in tenths of a meter a year. There are few, so that climates often share one.
type Tenths = Int where 0 <= it <= 3
type SignedTenths = Int where -3 <= it <= 3
data Climate { snowfall: SignedTenths, melt: Tenths }

// Both vary along the bed.
fn Climate.snow(self) -> List<F64> { List.filled_by(cells, i => F64(@snowfall * (20 - i)) / 10.0) }
fn Climate.ocean(self) -> List<F64> { List.filled_by(cells, i => F64(@melt * (90 + i)) / 10.0) }

test "a study agrees with four glaciers run by hand" (usual: Climate, years: [Climate; 6]) {
  // The study begins after the glacier's own running totals do.
  var start = marine()
  opening = start.advance([1.0; cells], [1.0; cells]).above_flotation.closing
  var study = Study.new(start, usual.snow(), usual.ocean()), runs = List.filled(4, start)
  var has_usual_snow = true, has_usual_melt = true
  for real in years {
    by_hand = [
      runs[0].advance(real.snow(), real.ocean()),
      runs[1].advance(usual.snow(), usual.ocean()),
      runs[2].advance(usual.snow(), real.ocean()),
      runs[3].advance(real.snow(), usual.ocean()),
    ]

    year = study.advance(real.snow(), real.ocean())
    expect year.real == by_hand[0]
    expect year.has_ice_off_end == by_hand.any(run => run.off_end_units != 0)

    changes = by_hand.map(run => run.above_flotation.closing - opening)
    blame = year.blame
    expect blame.units()[..3] == [changes[1], changes[2] - changes[1], changes[3] - changes[1]]
    expect blame.units().sum() == blame.total.units == changes[0]
    for part in [blame.drift, blame.ocean, blame.snowfall, blame.both, blame.total] {
      expect part.millimeters.is_near(millimeters_of(-part.units, cells_of(1000.0)), 1e-12)
    }

    has_usual_snow = has_usual_snow and real.snowfall == usual.snowfall
    has_usual_melt = has_usual_melt and real.melt == usual.melt
    if has_usual_snow { expect blame.snowfall.units == 0 and blame.both.units == 0 }
    if has_usual_melt { expect blame.ocean.units == 0 and blame.both.units == 0 }
  }
}

// A trace of floating ice in the last cell. A year of snow with no melt makes it spread off the
// end.
fn trace_of_shelf() -> Glacier { glacier_of([100.0, -500.0], [0.001, 0.000001]) }

test "ice that leaves by the bed's end in any one run is reported" {
  (usual_snow, usual_melt, real_snow, real_melt) = each(
    (0.0, 900.0, 300.0, 0.0),
    (300.0, 0.0, 0.0, 900.0),
    (300.0, 900.0, 0.0, 0.0),
    (0.0, 0.0, 300.0, 900.0),
  )

  var study = Study.new(trace_of_shelf(), [0.0, usual_snow], [0.0, usual_melt])
  expect not study.advance([0.0, real_snow], [0.0, real_melt]).has_ice_off_end
  expect study.advance([0.0, real_snow], [0.0, real_melt]).has_ice_off_end
}

test "ice that left by the bed's end isn't reported again in later years" {
  var study = Study.new(trace_of_shelf(), [0.0; 2], [0.0, 900.0])
  expect study.run(2, [0.0, 300.0], [0.0; 2]).has_ice_off_end
  expect not study.run(2, [0.0; 2], [0.0, 900.0]).has_ice_off_end
}

expect RunProblem { run: :usual, problem: :too_thick(0) }.message()
  == "in run 2, with the usual climate, the ice in cell 0 would be over 100 km thick"

test "an outlook adds the usual snow to what has really fallen" {
  var study = Study.new(walled(100.0, 50.0), [0.5, 0.0], [0.0; 2])
  _ = study.run(3, [2.0, 0.0], [0.0; 2])
  for (years, thickness, units) in [(4, 58.0, 8_000_000), (0, 56.0, 6_000_000)] {
    outlook = study.outlook(years)
    expect outlook.profile.points[0].thickness == thickness and outlook.change.units == units
  }

  expect study.outlook(each(-1, Int.min_value())) fails :negative_years
}

test "an outlook can lose the grounding line, and the study goes on as if it hadn't been taken" {
  var study = Study.new(marine(), [0.5; cells], [10.0; cells])
  _ = study.run(5, [1.0; cells], [40.0; cells])
  var untouched = copy study

  outlook = study.outlook(10)
  expect outlook.change.units == -365_267_175 and outlook.profile.grounding_line is none
  expect not outlook.has_ice_off_end
  expect study.advance([1.0; cells], [40.0; cells])
    == untouched.advance([1.0; cells], [40.0; cells])
}

test "loose ice shows in an outlook of no years, and its loss is blamed on nothing" {
  start = glacier_of([10.0, -600.0, -600.0, -600.0], [0.0, 300.0, 300.0, 0.0])
  var study = Study.new(start, [0.0; 4], [1.0; 4])
  (now, later) = (study.outlook(0), study.outlook(1))
  expect now.profile == start.profile() and now.profile.front == 3000.0
  expect later.profile.points.all(point => point.ice_units == 0) and later.profile.front is none
  expect now.change == later.change == Effect { units: 0, millimeters: 0.0 }

  year = study.advance([0.0; 4], [30.0; 4])
  expect year.real.ice.icebergs == -600_000_000 and year.blame.units() == [0, 0, 0, 0]
}

test "an outlook is refused if one of its years is" {
  var study = Study.new(walled(100.0, 50.0), [100_000.0, 0.0], [0.0; 2])
  expect study.refusal([2.0, 0.0], [0.0; 2]) is not none
  expect study.outlook(each(1, Int.max_value())) fails :too_thick(0)
  expect study.outlook(0).profile.points[0].thickness == 50.0
}

test "an outlook reports ice that left by the bed's end on the way, and none from before it" {
  var study = Study.new(trace_of_shelf(), [0.0; 2], [0.0, 200.0])
  expect study.run(2, [0.0, 300.0], [0.0; 2]).has_ice_off_end
  expect not study.outlook(0).has_ice_off_end and study.outlook(9).has_ice_off_end

  // The shelf is gone well before that outlook's last year.
  expect not study.run(8, [0.0; 2], [0.0, 200.0]).has_ice_off_end
  expect not study.outlook(1).has_ice_off_end
}

test "an outlook is what really happens" (usual: Climate, past: [Climate; 3], years: u8) {
  var start = marine()
  _ = start.advance([1.0; cells], [1.0; cells])
  var study = Study.new(start, usual.snow(), usual.ocean())
  for real in past { _ = study.advance(real.snow(), real.ocean()) }

  outlook = study.outlook(Int(years) + 1)
  future = List.filled_by(Int(years) + 1, _ => study.advance(usual.snow(), usual.ocean()))
  expect outlook.profile == future[years].real.profile
  expect outlook.change == future[years].blame.total
  expect outlook.has_ice_off_end == future.any(year => year.real.off_end_units != 0)
}
