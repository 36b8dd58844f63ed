// Finds a floor under a region that lacks its best tree, when that tree fills the one limit that
// has a penalty.
//
// The next tree may have to give up one of the limit's edges in order to take another. A penalty
// only sees half of what those two swaps cost, and splitting would try each tied swap in turn. So
// this bounds two kinds of tree apart: those that hold all of the best tree's edges in the limit,
// and those that drop one.

import ./bounds { Bound }
import ./limits { Limit, shared, sharing_is_mutual }
import ./measures { Total }
import ./parts { Place }
import ./penalties { Penalty, weight_near }
import ./problem { Problem }
import ./proofs/paths { is_distinct }
import ./regions { Region }

// Takes the region's best penalty, and the total that it gave. Returns none if it's of no help.
pub fn bound(problem: Problem, region: Region, penalty: Penalty, total: Total) -> Bound? {
  proved require problem.can_bound(region, [penalty])
  claim if result is some(found) {
    problem.has_floor(region, found.floor) and region.has(problem.graph, found.tree)
  }

  if not region.lacks_own { return none }
  limit = problem.limits[penalty.limit]
  held = limit.edges.filter(id => region.marks(id))
  if held.is_empty() or held.size != limit.most { return none }

  // At the best weight, taking an edge and giving one up each add the same to the best tree's
  // total. At just over that much less, it's still the best tree, and giving one up adds it all.
  own = List.filled_by(region.places.size, id => id).filter(id => region.marks(id))
  own_total = (try problem.bound(keeping(Region { ..region, lacks_own: false }, own), [])).total
  if total <= own_total { return none }
  lighter = Penalty { ..penalty, weight: weight_near(penalty.weight - (total - own_total) + 2) }

  // To count that, the trees that drop an edge are given a limit that says so.
  in_limit = Set.of(held)
  nearest = try problem.bound(keeping(region, own.filter(id => not in_limit.has(id))), [lighter])
  dropping = Limit { edges: held, most: held.size - 1 }
  extra = Penalty { limit: problem.limits.size, weight: weight_near(nearest.total - own_total) }
  limits = problem.limits + [dropping]
  dropped = try bounds.of_region(problem.graph, problem.scale, limits, [lighter, extra], region)

  holding = problem.bound(keeping(region, held), [lighter])
  prove every ids: List<Int> {
    if problem.graph.has_tree(ids) {
      shared(ids, held) < held.size or every id in held { ids.has(id) }
    }
  } by {
    sharing_is_mutual(ids, held)
  }

  if holding is some(found) and found.floor <= dropped.floor { return found }
  Bound { ..nearest, floor: dropped.floor }
}

// Narrows the region to the trees that have these edges of the one that it marks.
fn keeping(region: Region, kept: [Int]) -> Region {
  proved require every id in kept { region.marks(id) }
  claim result.places.size == region.places.size and every id, place in region.places {
    if place.is_fixed { result.places[id] == place }
  }

  claim every ids: List<Int> {
    result.holds(ids) == (region.holds(ids) and every id in kept { ids.has(id) })
  }

  var places = copy region.places
  for at, id in kept {
    invariant places.size == region.places.size and every other, place in places {
      place == if kept[..at].has(other) { Place.kept } else { region.places[other] }
    }

    places[id] = :kept
  }

  Region { ..region, places }
}
