// The forces on the ice in the shallow shelf approximation, where each column moves as one block.
// Gravity pushes, and the ice's own stiffness, the bed and the valley's sides resist. Forces are in
// newtons for each meter of width, and speeds are in meters a year.
//
// All three kinds of resistance follow a cube law, as Glen's and Weertman's laws do. So each comes
// down to one number, its compliance, where speed = (compliance * force)^3.

import ./column { Column, ice_density, meters, seawater_density }
import ./steep_rock { Coupling, coupling, excess_pull }

const gravity = 9.81
pub const ice_weight = F64(ice_density) * gravity
const seawater_weight = F64(seawater_density) * gravity

// The valley's size, and how it and the ice resist flow.
pub type Valley { pub readonly cell_length: F64, stiffness: F64, bed_drag: F64, side_drag: F64 }

pub fn Valley.new(cell_length: F64, width: F64, softness: F64, friction: F64) -> Valley {
  Valley {
    cell_length,
    stiffness: 2.0 / (softness * cell_length).cbrt(),
    bed_drag: friction * cell_length,
    // This is van der Veen and Whillans's drag for ice that shears against both sides.
    side_drag: 2.0 / width * (5.0 / (softness * width)).cbrt() * cell_length,
  }
}

// The forces inside a cell that has ice.
pub data Spreading {
  // The ice's outward push, less the sea's inward one.
  force: F64,
  // How much that force would grow with one more meter of ice.
  force_per_meter: F64,
  // For the difference between the speeds of the cell's two edges.
  compliance: F64,
}

pub fn Valley.spreading(self, cell: Column) -> Spreading? {
  if cell.thickness == 0 { return none }

  thickness = meters(cell.thickness)
  unsupported = if cell.cover() is :floating { thickness - draft(cell) } else { thickness }
  Spreading {
    force: outward_push(cell),
    force_per_meter: ice_weight * unsupported,
    compliance: 1.0 / (@stiffness * thickness),
  }
}

fn draft(cell: Column) -> F64 { meters(max(-cell.base(), 0)) }

pub fn outward_push(cell: Column) -> F64 {
  thickness = meters(cell.thickness)
  (ice_weight * thickness * thickness - seawater_weight * draft(cell) * draft(cell)) / 2.0
}

// The forces on the ice between the centers of two neighboring cells.
pub data Sliding {
  // The pull of gravity along the bed, toward the sea.
  force: F64 = 0.0,
  // For the speed of the edge between the cells. It's zero if neither has any ice.
  compliance: F64 = 0.0,
  upstream: Coupling = 1.0,
  downstream: Coupling = 1.0,
}

pub fn Valley.sliding(self, upstream: Column, downstream: Column) -> Sliding {
  thickness = meters(upstream.thickness + downstream.thickness) / 2.0
  if thickness == 0.0 { return Sliding {} }

  grounded = grounded_fraction(upstream, downstream)
  load = meters(upstream.above_flotation() + downstream.above_flotation()) / 2.0

  // The mean load has the sea bearing some weight all the way, but at a coast some of it is dry.
  depth = meters(max(-upstream.bed, 0) + max(-downstream.bed, 0)) / 2.0
  dry_drop = meters(max(upstream.bed, 0) - max(downstream.bed, 0))
  drop = meters(upstream.bed - downstream.bed)
  pull = ice_weight * load * drop + seawater_weight * depth * dry_drop

  // steep_rock.stet says where the excess and the couplings apply.
  dry_weight = ice_weight * load + seawater_weight * depth
  excess =
    excess_pull(upstream, downstream, dry_weight) - excess_pull(downstream, upstream, dry_weight)
  force = grounded * (pull - excess)
  Sliding {
    force,
    compliance: 1.0 / (@bed_drag * grounded + @side_drag * thickness),
    upstream: coupling(upstream, downstream, -force),
    downstream: coupling(downstream, upstream, force),
  }
}

// Returns how much of the way between two cells' centers is grounded. Without this, friction would
// switch off a whole cell at a time, and the grounding line would stick to the grid.
pub fn grounded_fraction(one: Column, other: Column) -> F64 {
  claim 0.0 <= result <= 1.0 + 1e-12

  high = max(one.flotation_margin(), other.flotation_margin())
  low = min(one.flotation_margin(), other.flotation_margin())
  if low >= 0 { 1.0 } else if high < 0 { 0.0 } else { F64(high) / F64(high - low) }
}
