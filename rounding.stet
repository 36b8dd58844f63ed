// Rounds a floor up to a coarser unit than the graph's.
//
// One far-off cost, such as 999,999 among round hundreds, makes the graph's unit 1. But if the
// penalties never decide whether a tree has that edge, the trees that matter still differ by
// hundreds. All of this is guesswork, which is safe because any grain gives a true scale.

import ./bounds
import ./penalties { Penalty, Weight, fractions, reweighed }
import ./problem { Problem }
import ./regions { Region }
import ./scale { Grain, Scale, distance }
import ./spantrees { Tree }
import ./spread { each_once, far_ratio }

// Takes a region's best penalties and one of its trees. Returns none if no coarser unit suits.
pub fn coarser_floor(problem: Problem, region: Region, penalties: [Penalty], tree: Tree) -> i128? {
  proved require problem.can_bound(region, penalties)
  claim if result is some(floor) { problem.has_floor(region, floor) }

  Problem { graph, limits, .. } = problem
  unit = problem.scale.unit

  // This is the usual case, and it's quicker to see here.
  in_tree = Set.of(tree.edges)
  penalized =
    penalties.flat_map(penalty => limits[penalty.limit].edges.filter(id => in_tree.has(id)))
  if Grain.of(open_costs(problem, region, penalized))?.unit == unit { return none }

  // The edges that are at stake are those that come or go when the weights change a little.
  lighter = try problem.bound(region, reweighed(penalties, weight => weight - weight / 16))
  heavier = try problem.bound(region, reweighed(penalties, weight => weight + weight / 16))
  at_stake = lacked_by(lighter.tree, heavier.tree) + lacked_by(heavier.tree, lighter.tree)
  grain = try Grain.of(without_last_resorts(open_costs(problem, region, at_stake)))
  if grain.unit <= unit { return none }

  // If the limits call for last resorts, each weight is about a multiple of their cost. The same
  // multiple of their remainder makes the scale's base count them too.
  called_for = heavier.tree.edges.filter(id => not problem.whole.places[id].is_in_tree)
  far = distance(open_costs(problem, region, called_for).max() else grain.origin, grain.origin)
  on_remainders = reweighed(penalties, weight => {
    times_in(weight, far / unit) * (far % grain.unit) * fractions
  })

  coarse = Scale.new(graph, grain, limits, on_remainders, region)
  on_levels = reweighed(penalties, weight => {
    (weight - times_in(weight, far / unit) * (far % grain.unit / unit) * fractions)
      / (grain.unit / unit)
  })

  bounds.of_region(graph, coarse, limits, on_levels, region)?.floor
}

fn open_costs(problem: Problem, region: Region, ids: [Int]) -> List<Int> {
  proved require region.places.size == problem.graph.edges.size

  ids.filter(id => region.is_open(id)).map(id => problem.graph.edges[id].cost)
}

// The edges of `other` that the tree lacks.
fn lacked_by(tree: Tree, other: Tree) -> List<Int> {
  in_tree = Set.of(tree.edges)
  other.edges.filter(id => not in_tree.has(id))
}

fn without_last_resorts(take all: List<Int>) -> List<Int> {
  var costs = each_once(all)
  while costs is [cheapest, .., next, dearest]
      and distance(dearest, cheapest) > i128(distance(next, cheapest)) * far_ratio {
    decreases costs.size

    _ = costs.pop()
  }

  costs
}

// Roughly how many times this many units go into the weight.
fn times_in(weight: Weight, units: u64) -> u32 {
  step = i128(units) * fractions + 1
  u32(min((weight + step / 2) / step, u32.max_value()))
}
