// Tests of the whole library, by subject. A helper that only one subject needs is in its section.

import ./src/helpers { cells_of, glacier_of, millimeters_of, walled }

const cells = 30

// A glacier that's far from settled, on a bed that slopes into the sea.
fn slope() -> List<F64> { List.filled_by(cells, i => 200.0 - 40.0 * F64(i)) }
fn fjord() -> Settings { cells_of(2000.0) }

fn sample() -> Glacier {
  Glacier.new(fjord(), slope(), List.filled_by(cells, i => max(900.0 - 35.0 * F64(i), 0.0)))
}

fn units_in(shown: Profile) -> Int { shown.points.sum(point => point.ice_units) }

// A snowfall in sevenths of a meter a year.
type Sevenths = Int where -255 <= it <= 255

// A depth of water or a height of ice, in centimeters.
type Centimeters = Int where 1 <= it <= 50_000

// ---- Settings and refusals ----

test "the default settings are the documented ones" {
  expect default_settings(3.0, 4.0) == Settings {
    cell_length: 3.0,
    width: 4.0,
    softness: 1e-17,
    friction: 20_000.0,
    calving_thickness: 200.0,
  }
}

test "a year with bad input is refused" {
  var glacier = sample()
  expect glacier.advance([0.0], [0.0; cells]) fails :sizes_differ
  expect glacier.advance([-100_001.0; cells], [0.0; cells]) fails :bad_snowfall(0)
  expect glacier.advance([0.0; cells], [-1.0; cells]) fails :bad_ocean_melt(0)
}

test "a snowfall below -100 km or a negative ocean melt is refused, and changes nothing" {
  var glacier = walled(100.0, 50.0)
  expect glacier.advance([-100_001.0, 0.0], [0.0; 2]) fails :bad_snowfall(0)
  expect glacier.advance([-2.0, 0.0], [-1.0, 0.0]) fails :bad_ocean_melt(0)
  expect glacier == walled(100.0, 50.0)
}

test "a year that fails partway through changes nothing" {
  var glacier = Glacier.new(fjord(), [0.0, 100_000.0], [99_999.0, 0.0])
  before = glacier.profile()
  expect glacier.advance([2.0, 0.0], [0.0; 2]) fails :too_thick(0)
  expect glacier.profile() == before
}

test "ice that would be too thick is reported with its cell" {
  var glacier = Glacier.new(fjord(), [100_000.0, 0.0, 100_000.0], [0.0, 99_999.0, 0.0])
  expect glacier.advance([0.0, 2.0, 0.0], [0.0; 3]) fails :too_thick(1)
}

test "a year whose new ice can't be balanced is refused" {
  // The long cell takes the year in one step and fails at its end, and the short one fails partway.
  settings = cells_of(each(2000.0, 0.0001))
  var glacier =
    Glacier.new(Settings { ..settings, softness: 1e300, friction: 1e-300 }, [0.0], [0.0])
  expect glacier.advance([1000.0], [0.0]) fails :no_balance
  expect glacier.profile().points[0].cover == :land
}

test "ice that can't be followed is refused" {
  var runny = Glacier.new(Settings { ..fjord(), softness: 1.0 }, [-800.0], [1000.0])
  expect runny.advance([0.0], [0.0]) fails :too_fast

  impossible = Settings { ..fjord(), softness: 1e300, friction: 1e-300 }
  expect Glacier.new(impossible, [0.0], [1000.0]) fails :no_balance
}

// ---- The ledger and sea level ----

test "the ledger matches the profiles, year after year" (years: [(Sevenths, u8); 4]) {
  var glacier = sample(), rise = 0.0
  first = units_in(glacier.profile())
  for (snow, melt) in years {
    before = units_in(glacier.profile())
    year = glacier.advance([F64(snow) / 7.0; cells], [F64(melt) / 3.0; cells])
    expect units_in(year.profile) - before == year.ice.snow + year.ice.melt + year.ice.icebergs

    sea = year.sea_level
    rise += sea.snow + sea.flow + sea.melt + sea.icebergs
    expect year.sea_level_so_far.is_near(rise, 1e-12)

    lost = first - units_in(year.profile)
    expect year.ice_lost_so_far.is_near(millimeters_of(lost, fjord()), 1e-12)
  }
}

test "a year's melt is the amount supplied, and is kept apart from its icebergs" {
  var glacier = Glacier.new(fjord(), [-500.0; 4], [800.0, 700.0, 400.0, 300.0])
  year = glacier.advance([0.25; 4], [9.0, 9.0, 1.000001, 2.0])
  expect year.ice.snow == 1_000_000 and year.ice.melt == -3_000_001 and year.ice.icebergs < 0
  expect year.above_flotation.snow == 500_000 and year.above_flotation.icebergs == 0
}

test "a whole shelf can go without raising the sea" {
  var glacier = Glacier.new(fjord(), [-900.0; 3], [300.0; 3])
  year = glacier.advance([0.0; 3], [10.0; 3])
  expect year.ice.opening == 900_000_000 and year.ice.closing == 0
  expect year.ice.melt == 0 and year.ice.icebergs == -900_000_000 and year.sea_level.total == 0.0
  expect year.ice_lost_so_far.is_near(millimeters_of(900_000_000, fjord()), 1e-12)
}

// ---- Flow ----

test "a long slab slides at the speed that the caller's friction, softness and width allow" {
  settings = Settings {
    cell_length: each(1000.0, 2500.0),
    width: each(5000.0, 40_000_000.0),
    softness: each(4e-18, 1e-16),
    friction: each(9000.0, 20_000.0, 300_000.0),
  }

  bed = List.filled_by(600, i => 20_000.0 - 0.01 * settings.cell_length * F64(i))
  glacier = Glacier.new(settings, bed, [500.0; 600])

  // The bed and the sides share the driving stress, and each drags as the speed's cube root.
  stress = 917.0 * 9.81 * 500.0 * 0.01
  sides = 500.0 / (2.0 / 5.0 * settings.softness * (settings.width / 2.0).powi(4)).cbrt()
  root = stress / (settings.friction + sides)
  exact = root.powi(3) + 1e-4 * root  // The solver's trace of linear flow shows on the slowest ice.
  expect (glacier.profile().points[300].speed / exact).is_near(1.0, 1e-3)
}

test "a glacier that's rebuilt from its profile carries on exactly" {
  (snow, melt) = ([0.5; cells], [3.0; cells])
  var original = sample()
  for _ in 0..5 { _ = original.advance(snow, melt) }

  var rebuilt = Glacier.new(fjord(), slope(), original.profile().points.map(at => at.thickness))
  for _ in 0..5 {
    expect rebuilt.advance(snow, melt).profile == original.advance(snow, melt).profile
  }
}

// ---- Snowfall, of either sign ----

test "snow on land starts a glacier, and lowers the sea by its weight" {
  var glacier = Glacier.new(fjord(), [10.0, 5.0, -5.0], [0.0; 3])
  year = glacier.advance([1.0, 0.5, 9.0], [4.0; 3])
  expect year.profile.points.map(point => point.thickness) == [1.0, 0.5, 0.0]
  expect year.sea_level.snow.is_near(millimeters_of(-1_500_000, fjord()), 1e-15)
}

test "a negative snowfall thins ice on land, and raises the sea under snow" {
  var glacier = walled(100.0, 50.0)
  first = glacier.advance([-2.0, 0.0], [0.0; 2])
  expect first.profile.points[0].thickness == 48.0
  expect first.ice.snow == -2_000_000 and first.above_flotation.snow == -2_000_000

  sea = first.sea_level
  expect sea.snow.is_near(0.000101186, 5e-10) and sea.total == sea.snow
  expect sea.flow == 0.0 and sea.melt == 0.0 and sea.icebergs == 0.0

  _ = glacier.advance([-2.0, 0.0], [0.0; 2])
  third = glacier.advance([-2.0, 0.0], [0.0; 2])
  expect third.profile.points[0].thickness == 44.0
  expect third.sea_level_so_far.is_near(0.000303559, 5e-10)
}

test "a negative snowfall thins grounded ice that the ocean can't reach" {
  var glacier = walled(-300.0, 600.0)
  year = glacier.advance([-2.0, 0.0], [10.0; 2])
  expect year.profile.points[0].thickness == 598.0 and year.profile.points[0].cover == :grounded
  expect year.ice.snow == -2_000_000 and year.above_flotation.snow == -2_000_000
  expect year.ice.melt == 0 and year.above_flotation.closing == 261_685_932
}

test "a year of several steps takes every unit of a negative snowfall" {
  var glacier = glacier_of([600.0, 500.0, 400.0, 5000.0], [900.0, 800.0, 700.0, 0.0])
  expect glacier.motion.stable_years < 0.5
  for _ in 0..3 {
    year = glacier.advance([1.0, -0.333333, -2.0, 0.0], [0.0; 4])
    expect year.ice.snow == -1_333_333 and year.sea_level.snow.is_near(0.0000674575, 5e-11)
  }

  expect units_in(glacier.profile()) == 2_396_000_001
}

test "a negative snowfall is rounded to the nearest micrometer" {
  (snowfall, units) = each((-0.0000016, -2), (-0.0000004, 0))
  var glacier = walled(100.0, 50.0)
  expect glacier.advance([snowfall, 0.0], [0.0; 2]).ice.snow == units
}

test "a negative snowfall takes only the ice that's there, and the rest isn't owed later" {
  var glacier = walled(100.0, 50.0)
  year = glacier.advance([each(-50.0, -50.000001, -100_000.0); 2], [0.0; 2])
  expect year.ice.snow == -50_000_000 and year.above_flotation.snow == -50_000_000
  expect year.profile.points.all(point => point.cover == :land)

  expect glacier.advance([-2.0; 2], [0.0; 2]).ice.snow == 0
  expect glacier.advance([1.0, 0.0], [0.0; 2]).ice.closing == 1_000_000
}

test "melting the top of a shelf doesn't raise the sea, and comes before the ocean's melt" {
  // The ice on the wall holds the shelf.
  (snowfall, snow, melt) = each((-2.0, -2_000_000, -10_000_000), (-15.0, -15_000_000, -5_000_000))
  var glacier = glacier_of([-300.0, 5000.0], [20.0, 0.000001])
  year = glacier.advance([snowfall, 0.0], [10.0; 2])
  expect year.ice.snow == snow and year.ice.melt == melt and year.ice.icebergs == 0
  expect year.sea_level.snow == 0.0 and year.sea_level.total == 0.0
}

test "ice that's thinned until it floats raises the sea only by what was above flotation" {
  var glacier = walled(-917.0, 1030.0)
  year = glacier.advance([-5.0, 0.0], [0.0; 2])
  expect year.ice.snow == -5_000_000 and year.above_flotation.snow == -2_000_000
  expect year.sea_level.total.is_near(0.000101186, 5e-10)

  // Nothing holds it then.
  expect year.ice.icebergs == -1_025_000_000
}

// ---- Running aground ----

// Its second cell floats, and would run aground with 0.32 m more ice.
fn nearly_aground() -> Glacier { glacier_of([-200.0, -300.0, 5000.0], [236.28, 336.0, 0.0]) }

test "ice that's nearly aground thins and stays afloat in a warm ocean" {
  var glacier = nearly_aground()
  for thickness in [306.5, 277.0] {
    year = glacier.advance([0.5, 0.5, 0.0], [30.0; 3])
    shelf = year.profile.points[1]
    expect shelf.cover == :floating and shelf.thickness.is_near(thickness, 0.1)
    expect year.ice.melt == -30_000_000
  }
}

test "ice that's fed faster than it melts still runs aground" {
  var glacier = nearly_aground()
  shelf = glacier.advance([0.5, 0.5, 0.0], [0.1; 3]).profile.points[1]
  expect shelf.cover == :grounded and 336.35 < shelf.thickness < 336.55
}

test "ice that runs aground halfway through a year gets half of its melt" {
  var glacier = glacier_of([-917.0, 5000.0], [1024.0, 0.000001])
  year = glacier.advance([12.0, 0.0], [4.0; 2])
  expect year.profile.points[0].cover == :grounded and year.profile.points[0].thickness == 1034.0
  expect year.ice.snow == 12_000_000 and year.ice.melt == -2_000_000
  expect year.above_flotation.snow == 6_000_000
  expect year.above_flotation.flow == 0 and year.above_flotation.melt == 0
}

// How much more ice a cell needs in order to run aground.
type Millimeters = Int where 1 <= it <= 50_000

test "ice that melts faster than it's fed never runs aground, or counts in sea level" (
  depth: Centimeters,
  gap: Millimeters,
  height: Centimeters,
  snow: Sevenths,
) {
  // Grounded ice feeds a cell that's this far from running aground, or else is open sea.
  bed = -F64(depth) / 100.0
  flotation = -bed * 1028.0 / 917.0
  thickness = [flotation + F64(height) / 100.0, max(flotation - F64(gap) / 1000.0, 0.0), 0.0]
  var glacier = glacier_of([bed, bed, 5000.0], thickness)

  // The flow may speed up during the year, but not by this much.
  inflow = glacier.motion.speeds[0] / 1000.0 * thickness[0]
  snowfall = F64(snow) / 7.0
  melt = 2.0 * inflow + max(snowfall, 0.0) + 0.001
  year = glacier.advance([0.0, snowfall, 0.0], [0.0, melt, 0.0])
  expect year.profile.points[1].cover != :grounded
  expect year.sea_level.snow == 0.0 and year.sea_level.melt == 0.0
}

// ---- Calving and loose ice ----

test "a shelf breaks at the caller's calving thickness" {
  (least, cells_left) = each((50.0, 5), (150.0, 4), (250.0, 3), (350.0, 2))
  stiff = Settings { ..fjord(), softness: 1e-22, calving_thickness: least }
  var glacier = Glacier.new(stiff, [-500.0; 5], [600.0, 300.0, 200.0, 100.0, 40.0])
  year = glacier.advance([0.0; 5], [0.0; 5])
  expect year.profile.points.count(point => point.ice_units > 0) == cells_left
}

test "a shelf that nothing holds isn't stranded on a bare beach" {
  var glacier = glacier_of([10.0, -600.0, -600.0, -600.0], [0.0, 300.0, 300.0, 0.0])
  expect units_in(glacier.profile()) == 600_000_000

  year = glacier.advance([0.0; 4], [each(0.0, 30.0); 4])
  expect year.ice == Ledger {
    opening: 600_000_000,
    snow: 0,
    flow: 0,
    melt: 0,
    icebergs: -600_000_000,
    closing: 0,
  }

  expect year.sea_level_so_far == 0.0
  expect year.profile.grounding_line is none and year.profile.front is none
}

fn inland_hollow(thickness: F64) -> Glacier {
  glacier_of([500.0, -50.0, 500.0, 5000.0], [0.0, thickness, 0.0, 0.0])
}

test "an inland hollow is sea, so ice that floats there breaks off" {
  var glacier = inland_hollow(56.0)
  year = glacier.advance([0.0; 4], [30.0; 4])
  expect year.ice.icebergs == -56_000_000 and year.ice.melt == 0 and year.sea_level.total == 0.0
}

test "ice that's just grounded in an inland hollow all stays" {
  var glacier = inland_hollow(57.0)
  year = glacier.advance([0.0; 4], [30.0; 4])
  expect year.profile.points[1].cover == :grounded and year.profile.points[1].thickness == 57.0
  expect year.ice.closing == 57_000_000 and year.above_flotation.closing == 947_655
}

test "a micrometer of ice on a cliff holds a shelf, which breaks off when that melts" {
  var glacier = glacier_of([-600.0, 5000.0], [300.0, 0.000001])
  before = glacier.profile()
  expect glacier.advance([0.0; 2], [0.0; 2]).profile == before

  year = glacier.advance([0.0, -0.000001], [0.0; 2])
  expect year.ice.snow == -1 and year.ice.icebergs == -300_000_000 and year.ice.closing == 0
  expect year.above_flotation.snow == -1 and year.above_flotation.icebergs == 0
}

type Rock = Int where -400 <= it <= 50
type Ice = Int where 0 <= it <= 400

// Says whether a cell is grounded, or reaches one that is across ice of the default 200 m.
fn has_hold(points: [profile.Point], at: Int) -> Bool {
  for i, point in points {
    if point.cover != :grounded { continue }
    if i == at { return true }

    between = points[min(i, at) + 1..max(i, at)]
    if between.all(cell => cell.thickness >= 200.0) { return true }
  }

  false
}

test "a new glacier's loose ice is all icebergs, and leaves no other trace" (
  ground: [(Rock, Ice?); 6],
  snow: Sevenths,
  melt: u8,
) {
  bed = ground.map(((rock, _)) => F64(rock))
  var glacier = glacier_of(bed, ground.map(((_, ice)) => F64(ice else 0)))
  first = glacier.profile()
  held =
    List.filled_by(6, i => if has_hold(first.points, i) { first.points[i].thickness } else { 0.0 })
  var without = glacier_of(bed, held)
  loose = units_in(first) - units_in(without.profile())

  (snowfall, ocean_melt) = ([F64(snow) / 7.0; 6], [F64(melt); 6])
  other = without.advance(snowfall, ocean_melt)
  year = glacier.advance(snowfall, ocean_melt)
  expect year.ice
    == Ledger { ..other.ice, opening: units_in(first), icebergs: other.ice.icebergs - loose }
  expect year.profile == other.profile and year.off_end_units == other.off_end_units
  expect year.sea_level == other.sea_level
}

// ---- The bed's end ----

test "grounded ice that runs off the end of the bed raises the sea as icebergs" {
  var glacier = Glacier.new(fjord(), [20.0, 10.0], [300.0; 2])
  sea = glacier.advance([0.0; 2], [5.0; 2]).sea_level
  expect sea.icebergs > 0.0 and sea.total == sea.icebergs
}

test "a shelf that's cut off by the bed's end loses its icebergs that way" {
  var glacier = glacier_of([-300.0, -400.0, -500.0, -600.0], [600.0, 550.0, 400.0, 300.0])
  year = glacier.advance([0.5; 4], [10.0; 4])
  expect year.ice.icebergs == -191_900_691 and year.off_end_units == -191_900_691
}

test "a shelf that breaks off before the bed's end loses nothing that way" {
  bed = [500.0, -600.0, -600.0, -600.0, -600.0]
  var glacier = glacier_of(bed, [0.0, 300.0, 300.0, 0.0, 0.0])
  year = glacier.advance([0.0; 5], [0.0; 5])
  expect year.ice.icebergs == -600_000_000 and year.off_end_units == 0
}

test "ice that runs off the bed's end on land is told apart from the same year's calving" {
  // A ridge keeps a shelf that nothing holds apart from the ice on land.
  var glacier = Glacier.new(fjord(), [-600.0, 900.0, 10.0], [300.0, 0.0, 300.0])
  year = glacier.advance([0.0; 3], [0.0; 3])
  expect year.off_end_units == year.profile.points[2].ice_units - 300_000_000
  expect year.off_end_units < 0 and year.ice.icebergs == year.off_end_units - 300_000_000
}

// ---- Steep rock ----

// Returns the points after a century with a millimeter of snow a year.
fn lightly_snowed_on(bed: [F64], thickness: [F64]) -> List<profile.Point> {
  var glacier = glacier_of(bed, thickness)
  for _ in 0..100 {
    _ = glacier.advance(List.filled(bed.size, 0.001), List.filled(bed.size, 0.0))
  }

  glacier.profile().points
}

test "level ice in a bowl stays level when snow falls on the rim" {
  bed = [900.0, 300.0, -200.0, 100.0, 250.0, 900.0]
  for point in lightly_snowed_on(bed, bed.map(height => max(400.0 - height, 0.0)))[1..5] {
    expect point.surface.is_near(400.1, 0.1) and point.speed.abs() < 0.01
  }
}

test "a shelf doesn't climb a cliff that has snow on it" {
  points = lightly_snowed_on([-300.0, -600.0, -600.0, 500.0], [400.0, 400.0, 400.0, 0.0])
  expect points[2].cover == :floating and points[3].thickness <= 0.1
}

test "a little snow on a sea cliff stays there" {
  top = lightly_snowed_on([500.0, -600.0], [0.0, 0.0])[0]
  expect top.thickness.is_near(0.1, 0.001) and top.speed < 0.01
}

// Expects all of the ice to have its surface within 0.1 m of this level, and to be still.
fn expect_level(shown: Profile, level: F64) {
  for point in shown.points {
    expect point.ice_units == 0 or (point.surface.is_near(level, 0.1) and point.speed.abs() < 1.0)
  }
}

test "level ice in a hollow stays level where part of it floats" {
  bed = [5000.0, 0.0, -1100.0, 50.0, 5000.0]
  var glacier = Glacier.new(cells_of(100.0), bed, [0.0, 100.0, 926.0, 50.0, 0.0])
  for _ in 0..3000 {
    year = glacier.advance([0.0; 5], [0.0; 5])
    expect_level(year.profile, 100.0)
    expect year.ice.icebergs == 0 and year.sea_level_so_far.abs() < 0.000002
  }
}

test "a shelf stays level with the ice on a sheer step, however short the cells are" {
  count = each(5, 50, 500)
  bed = [5000.0] + List.filled(count, -1100.0) + List.filled(count, 50.0) + [5000.0]
  thickness = [0.0] + List.filled(count, 926.0) + List.filled(count, 50.0) + [0.0]
  var glacier = Glacier.new(cells_of(5000.0 / F64(count)), bed, thickness)
  for _ in 0..10 {
    year = glacier.advance(List.filled(bed.size, 0.0), List.filled(bed.size, 0.0))
    expect_level(year.profile, 100.0)
    expect year.ice.icebergs == 0
  }
}

// A place in a list of three.
type Choice = Int where 0 <= it <= 2

// How far a cell's rock lies below the ice's surface, in meters.
type Drop = Int where 1 <= it <= 4000

// Fills a hollow up to a level. Its walls are as low as they can be, and its shoal holds any shelf.
fn hollow(settings: Settings, level: F64, drops: [Drop], shoal_at: Int) -> Glacier {
  var bed = drops.map(drop => level - F64(drop))
  bed.insert(shoal_at, level / 2.0)
  bed = [level + 0.00001] + bed + [level + 0.00001]

  // Floating ice has 111 parts in 1,028 above the water.
  thickness = bed.map(height => min(max(level - height, 0.0), level * 1028.0 / 111.0))
  Glacier.new(settings, bed, thickness)
}

test "level ice between two walls stays level, whatever the bed beneath it" (
  height: Centimeters,
  drops: [Drop; 6],
  choices: [Choice; 5],
) {
  settings = Settings {
    cell_length: [10.0, 100.0, 2000.0][choices[0]],
    width: [2000.0, 20_000.0, 40_000_000.0][choices[1]],
    softness: [1e-19, 1e-17, 1e-16][choices[2]],
    friction: [1000.0, 20_000.0, 100_000.0][choices[3]],
    calving_thickness: 0.000001,
  }

  level = F64(height) / 100.0
  var glacier = hollow(settings, level, drops, 3 * choices[4])
  for _ in 0..30 {
    year = glacier.advance([0.0; 9], [0.0; 9])
    expect_level(year.profile, level)
    expect year.ice.icebergs == 0
  }
}

// ---- The grounding line and the front ----

// Expects a new glacier to have this grounding line, to the centimeter, and this front.
fn expect_landmarks(bed: [F64], thickness: [F64], line: F64?, front: F64) {
  shown = glacier_of(bed, thickness).profile()
  expect shown.grounding_line.map(meters => (meters * 100.0).round() / 100.0) == line
  expect shown.front == front
}

test "snow beside a hollow takes neither the grounding line nor the front" {
  bed = [100.0, -5.0, 50.0, -300.0, -400.0, -500.0, -600.0, -700.0]
  snow: List<F64> = each([0.01, 0.0, 0.0], [0.01, 0.01, 0.01], [0.0, 0.0, 0.0])
  expect_landmarks(bed, snow + [600.0, 550.0, 400.0, 300.0, 0.0], 4887.56, 7000.0)
}

test "the stretch with the most ice has the line, and a tie goes to the one nearest the head" {
  bed = [10.0, -100.0, 10.0, -100.0]
  expect_landmarks(bed, [50.0, 0.0, 50.0, 0.0], 1000.0, 1000.0)
  expect_landmarks(bed, [50.0, 0.0, 50.000001, 0.0], 3000.0, 3000.0)
}

test "a glacier that ends on land has no line, even if snow elsewhere meets the sea" {
  expect_landmarks([100.0, -5.0, 300.0, 200.0, 100.0], [0.01, 0.0, 400.0, 300.0, 0.0], none, 4000.0)
}

test "a shelf that touches a shoal keeps its line and its front" {
  bed = [-300.0, -600.0, -300.0, -600.0, -700.0]
  expect_landmarks(bed, [900.0, 400.0, 400.0, 300.0, 0.0], 1174.01, 4000.0)
}
