// Counts what each process does to the ice, in whole units.

import ./column { Column, Thickness }

pub spec fn total_ice(columns: [Column]) -> Int { columns.sum(each => each.thickness) }

pub spec fn total_above_flotation(columns: [Column]) -> Int {
  columns.sum(each => each.above_flotation())
}

// What one process added to the glacier. A loss is negative.
pub data Change { ice: Int = 0, above_flotation: Int = 0 }

pub fn Change.plus(self, other: Change) -> Change {
  Change { ice: @ice + other.ice, above_flotation: @above_flotation + other.above_flotation }
}

// Says that this change is exactly the difference between two states of the glacier.
pub spec fn Change.explains(self, before: [Column], after: [Column]) -> Bool {
  total_ice(after) == total_ice(before) + @ice
    and total_above_flotation(after) == total_above_flotation(before) + @above_flotation
}

// Gives a column a new thickness, and counts the difference.
pub fn Change.resize(edit self, edit cell: Column, thickness: Thickness) {
  resized = Column { ..cell, thickness }
  @ice += resized.thickness - cell.thickness
  @above_flotation += resized.above_flotation() - cell.above_flotation()
  cell = resized
}
