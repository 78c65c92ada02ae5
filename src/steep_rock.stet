// What steep rock does to the ice beside it. The forces at an edge take the bed for an even slope
// from one cell's center to the next, and have each cell push with its whole face. Rock that stands
// in the way of that face needs more, and how high it stands decides what applies:
//
// - At a ledge, the rock bears the push of the shelf below its top, by `coupling`.
// - At a cliff, no ice crosses toward the rock, by `Cliffs.stop`. Ice on its top may still come
//   down, and `excess_pull` keeps the ice at its foot from adding to the pull on that.
// - Anywhere else, the slope alone does the job. That includes grounded ice against rock that's no
//   higher than its surface.
//
// An edge is looked at from both of its sides, since the rock may be ahead of the ice or behind it.

import ./column { Column, meters }
import ./forces { ice_weight, outward_push }

// A cliff stands above a cell's surface, and a ledge stands partway up floating ice.
type Rock = cliff | ledge | slope

// Returns what a neighbor's rock is to this cell.
fn rock_beside(cell: Column, neighbor: Column) -> Rock {
  if neighbor.bed > cell.surface() { return :cliff }
  if cell.cover() is :floating and neighbor.bed > cell.base() { :ledge } else { :slope }
}

// How closely a cell is tied to one of its edges. The edge feels this part of the cell's back
// force, and as with a lever, that side of the cell moves at this part of the edge's speed.
pub type Coupling = F64 where 0.0 <= it <= 1.0

// At a ledge, only the ice above the rock pushes on the neighbor, and the rock bears the rest.
// `pull` is how much of that the bed's slope already bears. So the forces cancel when the two
// surfaces are level. An added force would do that too, but it would also shove away a shelf that
// isn't pressing on the rock.
pub fn coupling(cell: Column, neighbor: Column, pull: F64) -> Coupling {
  match rock_beside(cell, neighbor) {
    :ledge => {
      // If the slope bears more than the rock's part, the neighbor feels all of the push.
      above_rock = Column { ..neighbor, thickness: cell.surface() - neighbor.bed }
      Coupling.of((outward_push(above_rock) + pull) / outward_push(cell)) else 1.0
    }

    // A bare ledge's coupling falls to 0 as it rises to the surface, but a cliff's is 1 again. The
    // cliff already stops ice that's pushed toward it, and 0 would also pin ice that's moving away.
    :cliff | :slope => 1.0
  }
}

// The face of a cliff bears only the ice that comes over its top, however much lies at its foot.
// This returns the extra pull that comes of giving it two cells' mean weight.
pub fn excess_pull(top: Column, foot: Column, mean_weight: F64) -> F64 {
  if rock_beside(foot, top) is not :cliff { return 0.0 }

  meters(top.bed - foot.surface()) * max(mean_weight - ice_weight * meters(top.thickness), 0.0)
}

// Whether ice would meet a cliff in crossing an edge toward the sea, and toward the head.
pub data Cliffs { ahead: Bool, behind: Bool }

pub fn cliffs_between(upstream: Column, downstream: Column) -> Cliffs {
  Cliffs {
    ahead: rock_beside(upstream, downstream) is :cliff,
    behind: rock_beside(downstream, upstream) is :cliff,
  }
}

pub fn Cliffs.stop(self, speed: F64) -> Bool {
  (speed > 0.0 and @ahead) or (speed < 0.0 and @behind)
}
