// Rounds a floor up to a coarser unit than the graph's.
//
// One far-off cost, such as 999,999 among round hundreds, makes the graph's unit 1. But if the
// penalties never decide whether a tree has that edge, the trees that matter still differ by
// hundreds. All of this is guesswork, which is safe because any grain gives a true scale.

import ./bounds
import ./last_resorts
import ./measures { Weight, fractions }
import ./penalties { Penalty, are_for, reweighed }
import ./problem { Problem }
import ./regions { Region }
import ./scale { Grain, Scale, Unit, distance }
import ./spantrees { Tree }

// To see which edges are at stake, each weight is moved up and down by one part in this many. This
// is tuned, and any other number would give floors that are just as true.
const nudge_divisor = 16

// Takes a region's best penalties and one of its trees. Returns none if no coarser unit suits.
pub fn coarser_floor(problem: Problem, region: Region, penalties: [Penalty], tree: Tree) -> i128? {
  proved require problem.can_bound(region, penalties)
  claim if result is some(floor) { problem.has_floor(region, floor) }

  if needs_the_graphs_unit(problem, region, penalties, tree) { return none }
  nudged = try nudged_trees(problem, region, penalties)
  grain = try grain_at_stake(problem, region, nudged)
  far = farthest_called_for(problem, region, nudged.heavier, grain)
  floor_in(problem, region, grain, divide_weights(penalties, problem.scale.unit, grain.unit, far))
}

// Says whether the tree's penalized edges already differ by the graph's unit. That's the usual
// case, and it's quicker to see here than by nudging.
fn needs_the_graphs_unit(
  problem: Problem,
  region: Region,
  penalties: [Penalty],
  tree: Tree,
) -> Bool {
  proved require problem.can_bound(region, penalties)

  in_tree = Set.of(tree.edges)
  penalized =
    penalties.flat_map(penalty => problem.limits[penalty.limit].edges.filter(id => in_tree.has(id)))
  Grain.of(open_costs(problem, region, penalized))?.unit == problem.scale.unit
}

// A region's trees of least price, at weights that are a little lighter and a little heavier.
data Nudged { lighter: Tree, heavier: Tree }

fn nudged_trees(problem: Problem, region: Region, penalties: [Penalty]) -> Nudged? {
  proved require problem.can_bound(region, penalties)
  claim if result is some(nudged) { problem.graph.has_edges(nudged.heavier.edges) }

  down = try problem.bound(region, reweighed(penalties, weight => weight - weight / nudge_divisor))
  up = try problem.bound(region, reweighed(penalties, weight => weight + weight / nudge_divisor))
  Nudged { lighter: down.tree, heavier: up.tree }
}

// The edges that are *at stake* are those that a nudge brings in or takes out. Returns the grain of
// their costs, if it's coarser than the graph's.
fn grain_at_stake(problem: Problem, region: Region, nudged: Nudged) -> Grain? {
  proved require region.places.size == problem.graph.edges.size
  claim if result is some(grain) { grain.unit > problem.scale.unit }

  at_stake = lacked_by(nudged.lighter, nudged.heavier) + lacked_by(nudged.heavier, nudged.lighter)
  ordinary = last_resorts.without_locally_far(open_costs(problem, region, at_stake))
  grain = try Grain.of(ordinary)
  if grain.unit > problem.scale.unit { grain } else { none }
}

// The limits *call for* the edges that this tree has and the graph's cheapest lacks. Returns how
// far the dearest one's cost is from the grain's origin.
fn farthest_called_for(problem: Problem, region: Region, tree: Tree, grain: Grain) -> u64 {
  proved require problem.can_bound(region, []) and problem.graph.has_edges(tree.edges)

  called_for = tree.edges.filter(id => not problem.whole.places[id].is_in_tree)
  distance(open_costs(problem, region, called_for).max() else grain.origin, grain.origin)
}

// A coarse scale divides each cost into a level and a remainder, and each of those is bounded with
// its own share of the penalties.
data Shares { on_levels: List<Penalty>, on_remainders: List<Penalty> }

// If the limits call for an edge whose cost is `far` off, each weight is about a multiple of that.
// The remainders get the same multiple of its remainder, so that the scale's base counts it too,
// and the levels get the rest, in the coarse unit.
fn divide_weights(penalties: [Penalty], fine: Unit, coarse: Unit, far: u64) -> Shares {
  proved require coarse > fine
  claim every limit_count: Int {
    if are_for(penalties, limit_count) {
      are_for(result.on_levels, limit_count) and are_for(result.on_remainders, limit_count)
    }
  }

  far_levels = far / fine
  remainder = far % coarse
  on_remainders =
    reweighed(penalties, weight => times_in(weight, far_levels) * remainder * fractions)
  on_levels = reweighed(penalties, weight => {
    spent = i128(times_in(weight, far_levels)) * (remainder / fine) * fractions
    (weight - spent) / (coarse / fine)
  })

  Shares { on_levels, on_remainders }
}

// Bounds the region on a scale that has this grain.
fn floor_in(problem: Problem, region: Region, grain: Grain, shares: Shares) -> i128? {
  proved require problem.can_bound(region, shares.on_levels)
  proved require problem.can_bound(region, shares.on_remainders)
  claim if result is some(floor) { problem.has_floor(region, floor) }

  coarse = Scale.new(problem.graph, grain, problem.limits, shares.on_remainders, region)
  bounds.of_region(problem.graph, coarse, problem.limits, shares.on_levels, region)?.floor
}

// The costs of those of these edges that the region doesn't fix.
fn open_costs(problem: Problem, region: Region, ids: [Int]) -> List<Int> {
  proved require region.places.size == problem.graph.edges.size

  ids.filter(id => region.is_open(id)).map(id => problem.graph.edges[id].cost)
}

// The edges of `other` that the tree lacks.
fn lacked_by(tree: Tree, other: Tree) -> List<Int> {
  in_tree = Set.of(tree.edges)
  other.edges.filter(id => not in_tree.has(id))
}

// Roughly how many times this many levels go into the weight.
fn times_in(weight: Weight, levels: u64) -> u32 {
  step = i128(levels) * fractions + 1  // The 1 is only there so that this is never 0.
  u32(min((weight + step / 2) / step, u32.max_value()))
}
