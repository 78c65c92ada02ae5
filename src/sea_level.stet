// Turns lost ice into a rise of the world's seas.

import ./column { ice_density, max_cells, max_height, meters }
import ./ledger { Ledger }

// In square meters.
const ocean_area = 3.625e14

// The rise in global mean sea level, in millimeters, by the process that took ice from above
// flotation. A fall is negative.
pub data SeaLevel {
  // Snow that stays on grounded ice lowers the sea, and a negative snowfall there raises it.
  snow: F64,
  // Ice raises the sea when it flows off the bed and starts to float.
  flow: F64,
  // This is zero, since the ocean only melts ice that already floats.
  melt: F64,
  // So is this, unless grounded ice runs off the end of the bed.
  icebergs: F64,
  total: F64,
}

// In square meters. It's more than the largest cell's.
pub const max_cell_area = 2e15

// Says that this is at most ten times all the ice that a glacier can hold.
pub spec fn is_countable(units: Int) -> Bool {
  -10 * max_cells * max_height <= units <= 10 * max_cells * max_height
}

// Says that the sea rises a millimeter for each 362.5 gigatonnes that this change takes away, apart
// from rounding.
pub spec fn is_rise(millimeters: F64, change: Int, cell_area: F64) -> Bool {
  if not is_countable(change) { return false }

  gigatonnes = F64(change) * cell_area * 917e-18
  error = (millimeters * 362.5 + gigatonnes).abs()
  if change >= 0 {
    error <= 1e-13 * gigatonnes + 1e-30
  } else {
    error <= -1e-13 * gigatonnes + 1e-30
  }
}

pub spec fn SeaLevel.shows(self, above_flotation: Ledger, cell_area: F64) -> Bool {
  is_rise(@snow, above_flotation.snow, cell_area)
    and is_rise(@flow, above_flotation.flow, cell_area)
    and is_rise(@melt, above_flotation.melt, cell_area)
    and is_rise(@icebergs, above_flotation.icebergs, cell_area)
    and is_rise(@total, above_flotation.closing - above_flotation.opening, cell_area)
}

// Returns the millimeters of rise when the ice above flotation changes by this many units. A
// kilogram of fresh water covers a square meter to a depth of one millimeter.
pub fn rise(change: Int, cell_area: F64) -> F64 {
  proved require is_countable(change) and 0.0 <= cell_area <= max_cell_area

  claim is_rise(result, change, cell_area)
  claim if change == 0 { result == 0.0 }

  lost = 0.0 - meters(change)  // Negating it would turn no change into -0.
  lost * cell_area * F64(ice_density) / ocean_area
}

pub fn by_cause(above_flotation: Ledger, cell_area: F64) -> SeaLevel {
  require above_flotation.opening >= 0, above_flotation.closing >= 0
  proved require 0.0 <= cell_area <= max_cell_area
  proved require is_countable(above_flotation.snow) and is_countable(above_flotation.flow)
  proved require is_countable(above_flotation.melt) and is_countable(above_flotation.icebergs)
  proved require is_countable(above_flotation.closing - above_flotation.opening)

  claim result.shows(above_flotation, cell_area)
  claim if above_flotation.melt == 0 { result.melt == 0.0 }

  SeaLevel {
    snow: rise(above_flotation.snow, cell_area),
    flow: rise(above_flotation.flow, cell_area),
    melt: rise(above_flotation.melt, cell_area),
    icebergs: rise(above_flotation.icebergs, cell_area),
    total: rise(above_flotation.closing - above_flotation.opening, cell_area),
  }
}
