// Moves whole units of ice between neighboring cells. What leaves one cell is what enters the next,
// so ice is conserved however rough the speeds are.

import ./column { Column, Thickness, checked_thickness, max_cells }
import ./ledger { Change, total_ice }

pub const whole_share = 100_000_000

// The part of a cell's ice that crosses one of its edges in a step. It's positive toward the sea.
// A cell has two edges, so with at most half for each, it can't give away more than it has.
pub type Share = Int where -whole_share / 2 <= it <= whole_share / 2

// Returns the ice that crosses an edge toward the sea. It's taken from the cell that it leaves.
fn crossing(upstream: Thickness, downstream: Thickness, share: Share) -> Int {
  claim -downstream <= 2 * result <= upstream

  if share >= 0 { upstream * share / whole_share } else { -(downstream * -share / whole_share) }
}

// Says that no share sends ice onto rock that stands above that ice's surface.
pub spec fn lifts_nothing(columns: [Column], shares: [Share]) -> Bool {
  shares.size == columns.size and every i in 1..columns.size {
    (shares[i - 1] <= 0 or columns[i].bed <= columns[i - 1].surface())
      and (shares[i - 1] >= 0 or columns[i - 1].bed <= columns[i].surface())
  }
}

// Returns the spill, which is the ice that passed the end of the bed. `shares` has one item for
// each cell's seaward edge. Nothing crosses the glacier's head.
pub fn move_ice(edit columns: [Column], shares: [Share]) -> Change {
  require shares.size == columns.size, 1 <= columns.size <= max_cells
  proved require lifts_nothing(columns, shares)

  // A cell gains ice only from a share that points at it.
  claim if succeeds {
    every i, was in old columns {
      columns[i].thickness <= was.thickness or shares[i] < 0 or (i > 0 and shares[i - 1] > 0)
    }
  }

  // No other ice is gained or lost.
  claim if succeeds { total_ice(columns) == total_ice(old columns) + result.ice }

  // What spills is just the last cell's share for its seaward edge.
  claim if succeeds {
    end = columns.size - 1
    -result.ice == (old columns)[end].thickness * max(shares[end], 0) / whole_share
  }

  // What spills comes off the top of the last cell, so it raises the sea as far as that cell can.
  claim if succeeds {
    result.above_flotation == max(result.ice, -(old columns)[columns.size - 1].above_flotation())
  }

  claim every i, was in old columns { columns[i].bed == was.bed }

  last = columns.size - 1
  spill = crossing(columns[last].thickness, 0, shares[last])
  var inflow = 0
  for i in 0..last {
    invariant total_ice(columns) == total_ice(old columns) - inflow
    invariant -2 * inflow <= columns[i].thickness
    invariant inflow <= 0 or (i > 0 and shares[i - 1] > 0)

    outflow = crossing(columns[i].thickness, columns[i + 1].thickness, shares[i])
    columns[i].thickness = checked_thickness(columns[i].thickness + inflow - outflow, i)
    inflow = outflow
  }

  var spilled = Change {}
  spilled.resize(edit columns[last], columns[last].thickness - spill)
  columns[last].thickness = checked_thickness(columns[last].thickness + inflow, last)
  spilled
}
