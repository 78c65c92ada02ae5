// Turns lost ice into a rise of the world's seas.

import ./column { ice_density, meters }
import ./ledger { Ledger }

// In square meters.
const ocean_area = 3.625e14

// The rise in global mean sea level, in millimeters, by the process that took ice from above
// flotation. A fall is negative.
pub data SeaLevel {
  // Snow that stays on grounded ice lowers the sea.
  snow: F64,
  // Ice raises the sea when it flows off the bed and starts to float.
  flow: F64,
  // This is zero, since the ocean only melts ice that already floats.
  melt: F64,
  // So is this, unless grounded ice runs off the end of the bed.
  icebergs: F64,
  total: F64,
}

// Returns the millimeters of rise when the ice above flotation changes by this many units. A
// kilogram of fresh water covers a square meter to a depth of one millimeter.
pub fn rise(change: Int, cell_area: F64) -> F64 {
  lost = 0.0 - meters(change)  // Negating it would turn no change into -0.
  lost * cell_area * F64(ice_density) / ocean_area
}

pub fn by_cause(above_flotation: Ledger, cell_area: F64) -> SeaLevel {
  require above_flotation.opening >= 0, above_flotation.closing >= 0

  SeaLevel {
    snow: rise(above_flotation.snow, cell_area),
    flow: rise(above_flotation.flow, cell_area),
    melt: rise(above_flotation.melt, cell_area),
    icebergs: rise(above_flotation.icebergs, cell_area),
    total: rise(above_flotation.closing - above_flotation.opening, cell_area),
  }
}
