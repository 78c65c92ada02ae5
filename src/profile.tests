import ./helpers { column_of }

fn profile_of(bed: Int, thicknesses: [Int]) -> Profile {
  columns = thicknesses.map(thickness => column_of(bed, thickness))
  describe(columns, List.filled(columns.size, 10.0), 100.0)
}

// Returns the grounding line and the front, in water where 1,028 m of ice just rests on the bed.
fn landmarks(thicknesses: [Int]) -> (F64?, F64?) {
  found = profile_of(-917, thicknesses)
  (found.grounding_line, found.front)
}

test "the grounding line lies between the centers of two cells" {
  expect landmarks([1200, 1038, 998, 500, 0]) == (some(175.0), some(400.0))
}

test "a shoal takes the grounding line only if it has more ice, and an island isn't the front" {
  expect landmarks([1118, 998, 1100, 500, 0, 1100]) == (some(125.0), some(400.0))
  expect landmarks([1038, 998, 1100, 500, 0, 1100]) == (some(262.0), some(400.0))
}

test "a stretch is weighed by all of its own ice, and by nothing else" {
  expect landmarks([2000, 0, 1100, 1100]).0 == 400.0  // It isn't the one with the thickest cell,
  expect landmarks([1100, 1100, 0, 2300]).0 == 400.0  // or the longest,
  expect landmarks([1100, 900, 900, 0, 1200]).0 == 500.0  // or the one with the largest shelf.
}

test "a cliff in the water is both the grounding line and the front" {
  expect landmarks([1200, 1100, 0]) == (some(200.0), some(200.0))
  expect landmarks([1200, 1100]) == (some(200.0), some(200.0))
}

test "there's no grounding line unless grounded ice reaches the sea" {
  expect landmarks([0, 0]) == (none, none)
  expect landmarks([500, 0]) == (none, some(100.0))
  inland = profile_of(50, [0, 30, 20, 0])
  expect inland.grounding_line is none and inland.front == 300.0
}

test "the front belongs to the main stretch, or else to the ice nearest the head" {
  expect landmarks([500, 0, 1100, 500, 0, 500]).1 == 400.0
  expect profile_of(50, [0, 30, 0, 20, 20]).front == 500.0
  expect landmarks([0, 300, 0, 500, 500]) == (none, some(200.0))
}

test "a point describes the center of its cell" {
  points = profile_of(-2000, [1028, 0]).points
  expect points[0] == Point {
    distance: 50.0,
    bed: -2000.0,
    base: -917.0,
    surface: 111.0,
    thickness: 1028.0,
    ice_units: 1_028_000_000,
    speed: 5.0,
    cover: :floating,
  }

  expect points[1].speed == 0.0 and points[1].cover == :sea
}

test "a point moves at the mean speed of its two edges" {
  columns = [500, 400, 0, 300].map(thickness => column_of(0, thickness))
  points = describe(columns, [10.0, 30.0, -8.0, 2.0], 100.0).points
  expect points.map(point => point.speed) == [5.0, 20.0, 0.0, -3.0]
  expect points.map(point => point.distance) == [50.0, 150.0, 250.0, 350.0]
}

// In whole meters.
type Height = Int where -300 <= it <= 300
type Depth = Int where 0 <= it <= 400

// Returns the grounding line and the front of some ice, with a bare cell and then other ground on
// each side of it. That ground has this many micrometers of snow.
fn landmarks_between(ground: [Height], ice: [Column], snow: column.Thickness) -> (F64?, F64?) {
  side = ground.map(bed => Column { ..column_of(bed, 0), thickness: snow })
  columns = side + [column_of(-5, 0)] + ice + [column_of(-5, 0)] + side
  found = describe(columns, List.filled(columns.size, 0.0), 100.0)
  (found.grounding_line, found.front)
}

test "a dusting apart from the glacier moves neither its line nor its front" (
  ground: [Height; 4],
  cells: List<(Height, Depth)>,
) {
  ice = cells.map(((bed, thickness)) => column_of(bed, thickness))
  if ice.any(cell => cell.cover() is :grounded) {
    expect landmarks_between(ground, ice, 10_000) == landmarks_between(ground, ice, 0)
  }
}
