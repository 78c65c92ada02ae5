// Breaks icebergs from the front. Floating ice stays only while it's joined to grounded ice by a
// shelf that's thick enough to hold it. So a shelf may end in one thin cell, which lets the front
// advance as that cell fills, and a shelf that thins in the middle loses all that lies beyond.

import ./column { Column, Thickness, max_cells }
import ./ledger { Change }

// The least thickness of floating ice that can hold its neighbor.
pub type CalvingThickness = Thickness where it > 0

// Says that cell `at` is grounded, or is joined by thick ice to a grounded cell upstream.
spec fn is_anchored_upstream(columns: [Column], at: Int, least: Int) -> Bool {
  decreases max(at + 1, 0)

  cell = columns.get(at) else return false
  cell.cover() is :grounded
    or (cell.thickness >= least and is_anchored_upstream(columns, at - 1, least))
}

spec fn is_anchored_downstream(columns: [Column], at: Int, least: Int) -> Bool {
  decreases max(columns.size - at, 0)

  cell = columns.get(at) else return false
  cell.cover() is :grounded
    or (cell.thickness >= least and is_anchored_downstream(columns, at + 1, least))
}

spec fn is_held(columns: [Column], at: Int, least: Int) -> Bool {
  (columns.get(at) is some(cell) and cell.cover() is :grounded)
    or is_anchored_upstream(columns, at - 1, least)
    or is_anchored_downstream(columns, at + 1, least)
}

// Says that no floating ice is adrift.
pub spec fn is_all_held(columns: [Column], least: Int) -> Bool {
  every i, cell in columns {
    if cell.cover() is :floating { is_held(columns, i, least) }
  }
}

// Says that `after` still has every cell that was held in `before`.
spec fn keeps_held(before: [Column], after: [Column], least: Int) -> Bool {
  after.size == before.size and every i, was in before {
    if is_held(before, i, least) { after[i] == was }
  }
}

// Each cell that joins another to the ground is held too. So one pass of calving is enough, since
// what it takes was holding nothing.
proof fn upstream_anchors_stay(before: [Column], after: [Column], at: Int, least: Int) {
  require keeps_held(before, after, least)
  decreases max(at + 1, 0)

  claim if is_anchored_upstream(before, at, least) { is_anchored_upstream(after, at, least) }

  if 0 <= at < before.size { upstream_anchors_stay(before, after, at - 1, least) }
}

proof fn downstream_anchors_stay(before: [Column], after: [Column], at: Int, least: Int) {
  require keeps_held(before, after, least)
  decreases max(before.size - at, 0)

  claim if is_anchored_downstream(before, at, least) { is_anchored_downstream(after, at, least) }

  if 0 <= at < before.size { downstream_anchors_stay(before, after, at + 1, least) }
}

fn find_held(columns: [Column], least: CalvingThickness) -> List<Bool> {
  claim result.size == columns.size
  claim every i in 0..columns.size { result[i] == is_held(columns, i, least) }

  var held = List<Bool>(), is_anchored = false
  for i, cell in columns {
    // The flag says whether the cell before this one can hold it.
    invariant is_anchored == is_anchored_upstream(columns, i - 1, least)
    invariant held.size == i and every j in 0..i {
      held[j] == (columns[j].cover() is :grounded or is_anchored_upstream(columns, j - 1, least))
    }

    held.push(cell.cover() is :grounded or is_anchored)
    is_anchored = cell.cover() is :grounded or (is_anchored and cell.thickness >= least)
  }

  spec from_upstream = held
  is_anchored = false
  for i, cell in reverse columns {
    invariant is_anchored == is_anchored_downstream(columns, i, least)
    invariant every j in 0..columns.size {
      held[j] == if j < i { from_upstream[j] } else { is_held(columns, j, least) }
    }

    if is_anchored { held[i] = true }
    is_anchored = cell.cover() is :grounded or (is_anchored and cell.thickness >= least)
  }

  held
}

pub fn calve(edit columns: [Column], least: CalvingThickness) -> Change {
  require columns.size <= max_cells

  claim result.explains(old columns, columns)
  claim result.ice <= 0 and result.above_flotation == 0
  claim if result.ice == 0 { columns == old columns }
  claim every i, was in old columns {
    columns[i] == if is_held(old columns, i, least) { was } else { Column { ..was, thickness: 0 } }
  }

  // However thin it is, ice that rests on the bed never drifts away.
  claim every i, was in old columns {
    if was.cover() is :grounded { columns[i] == was }
  }

  claim is_all_held(columns, least)

  held = find_held(columns, least)
  var change = Change {}
  for i in 0..columns.size {
    invariant change.explains(old columns, columns)

    if not held[i] { change.resize(edit columns[i], 0) }
  }

  prove every i in 0..columns.size {
    if is_held(old columns, i, least) { is_held(columns, i, least) }
  } by {
    upstream_anchors_stay(old columns, columns, i - 1, least)
    downstream_anchors_stay(old columns, columns, i + 1, least)
  }

  change
}
