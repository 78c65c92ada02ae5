// Counts what each process does to the ice, in whole units.

import ./column { Column, Thickness, max_cells, max_height }

pub spec fn total_ice(columns: [Column]) -> Int {
  claim 0 <= result <= columns.size * max_height

  columns.sum(each => each.thickness)
}

pub spec fn total_above_flotation(columns: [Column]) -> Int {
  claim 0 <= result <= columns.size * max_height

  columns.sum(each => each.above_flotation())
}

// What one process added to the glacier. A loss is negative.
pub data Change { ice: Int = 0, above_flotation: Int = 0 }

// Says that another change like this can be added without overflow.
pub spec fn Change.has_room(self) -> Bool {
  max(@ice.abs(), @above_flotation.abs()) <= Int.max_value() / 2
}

pub fn Change.plus(self, other: Change) -> Change {
  proved require @has_room() and other.has_room()

  Change { ice: @ice + other.ice, above_flotation: @above_flotation + other.above_flotation }
}

// Says that this change is exactly the difference between two states of the glacier.
pub spec fn Change.explains(self, before: [Column], after: [Column]) -> Bool {
  total_ice(after) == total_ice(before) + @ice
    and total_above_flotation(after) == total_above_flotation(before) + @above_flotation
}

// Gives a column a new thickness, and counts the difference.
pub fn Change.resize(edit self, edit cell: Column, thickness: Thickness) {
  proved require @has_room()

  resized = Column { ..cell, thickness }
  @ice += resized.thickness - cell.thickness
  @above_flotation += resized.above_flotation() - cell.above_flotation()
  cell = resized
}

// What each process changed over some time.
pub data Changes {
  snow: Change = Change {},
  flow: Change = Change {},
  melt: Change = Change {},
  icebergs: Change = Change {},
  // The part of the icebergs that left by the bed's end.
  off_end: Change = Change {},
}

spec fn Changes.has_room(self) -> Bool {
  @snow.has_room()
    and @flow.has_room()
    and @melt.has_room()
    and @icebergs.has_room()
    and @off_end.has_room()
}

pub fn Changes.plus(self, other: Changes) -> Changes {
  proved require @has_room() and other.has_room()

  Changes {
    snow: @snow.plus(other.snow),
    flow: @flow.plus(other.flow),
    melt: @melt.plus(other.melt),
    icebergs: @icebergs.plus(other.icebergs),
    off_end: @off_end.plus(other.off_end),
  }
}

pub spec fn Changes.explains(self, before: [Column], after: [Column]) -> Bool {
  total_ice(after) - total_ice(before) == @snow.ice + @flow.ice + @melt.ice + @icebergs.ice
    and total_above_flotation(after) - total_above_flotation(before)
      == @snow.above_flotation
        + @flow.above_flotation
        + @melt.above_flotation
        + @icebergs.above_flotation
}

// A year's account in whole units, each a micrometer of ice over one cell. A loss is negative, so
// the first five fields add up to the last.
pub data Ledger { opening: Int, snow: Int, flow: Int, melt: Int, icebergs: Int, closing: Int }

pub spec fn Ledger.balances(self) -> Bool {
  @opening + @snow + @flow + @melt + @icebergs == @closing
}

// How much ice there is at one time.
pub data Stock { ice: Int, above_flotation: Int }

pub spec fn Stock.counts(self, columns: [Column]) -> Bool {
  @ice == total_ice(columns) and @above_flotation == total_above_flotation(columns)
}

pub fn take_stock(columns: [Column]) -> Stock {
  require columns.size <= max_cells

  claim result.counts(columns)

  Stock {
    ice: columns.sum(each => each.thickness),
    above_flotation: columns.sum(each => each.above_flotation()),
  }
}

pub fn Changes.ice_ledger(self, opening: Stock, closing: Stock) -> Ledger {
  @ledger(opening.ice, closing.ice, change => change.ice)
}

pub fn Changes.above_flotation_ledger(self, opening: Stock, closing: Stock) -> Ledger {
  @ledger(opening.above_flotation, closing.above_flotation, change => change.above_flotation)
}

fn Changes.ledger(self, opening: Int, closing: Int, amount: fn(Change) -> Int) -> Ledger {
  Ledger {
    opening,
    snow: amount(@snow),
    flow: amount(@flow),
    melt: amount(@melt),
    icebergs: amount(@icebergs),
    closing,
  }
}
