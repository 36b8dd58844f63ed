// The pieces that a search divides the trees into, and how one is refined.

import ./guide { Guide }
import ./parts { Place }
import ./penalties { Tuning, max_rounds }
import ./pivots { Pivot }
import ./problem { Problem }
import ./proofs/exchange
import ./proofs/splitting
import ./regions { Packed, Region, times_held }
import ./rounds { Round }
import ./spantrees { Graph, Tree }
import ./splits { PartId }

part proofs/pieces

// Some trees, and a cost that none of them is below if it keeps the limits.
pub data Piece { floor: i128, trees: Contents }

pub type Contents = one(Tree) | many(Stored)

// A region, as the changes that lead to it from one of the listing's parts, and the work on it.
pub data Stored { part: PartId, packed: Packed, tuning: Tuning, pivot: Pivot? = none }

// Returns a part's trees, with or without its cheapest.
pub fn of_part(
  part: PartId,
  places: ProofOnly<List<Place>>,
  floor: i128,
  lacks_own: Bool,
) -> Piece {
  proved require places.size <= Size.max_items()

  packed = Packed { changes: [], lacks_own, region: proof_only(Region { places, lacks_own }) }
  Piece { floor, trees: :many(Stored { part, packed, tuning: Tuning.new() }) }
}

// Tries one round of penalties on a region. Returns up to three pieces, with the most promising
// last, which share out its trees that keep the limits.
pub fn refine(problem: Problem, guide: Guide, old_floor: i128, stored: Stored) -> List<Piece> {
  spec limit_count = problem.limits.size

  proved require problem.is_valid() and stored.is_sound(problem, old_floor)
  proved require guide.is_sound(problem)
  claim every piece in result { piece.is_sound(problem) }
  claim total_work(result, limit_count) < stored.work(limit_count)
  claim every ids: List<Int> {
    if problem.allows(ids) { holders(result, ids) == Int(stored.packed.region.holds(ids)) }
  }

  var base = copy problem.whole
  splits.narrow(edit base, problem.splits, stored.part)
  region = stored.packed.unpack(base.places)

  is_stale = stored.tuning.limit_count != problem.limits.size
  var tuning = if is_stale { guide.tuning.restarted(problem.limits.size) } else { stored.tuning }
  round = rounds.play(problem, region, max(old_floor, guide.floor), edit tuning) else return []
  Round { floor, tree, .. } = round
  pivot = pivots.after_round(problem, region, round, stored.pivot)
  if tuning.rounds_left > 0 {
    return [Piece { floor, trees: :many(Stored { ..stored, tuning, pivot }) }]
  }

  Division { rest, is_taken } =
    divide(problem.graph, region, tree, round.is_cheapest(), pivot?.edge())
  outer = Stored { ..stored, tuning: handed_down(tuning, round, pivot) }
  var refined = pack_all(problem, outer, base.places, rest, floor)
  if is_taken and round.is_allowed() { refined.push(Piece { floor: tree.cost, trees: :one(tree) }) }
  refined
}

// The tuning that a region's smaller ones start from, after its last round.
fn handed_down(tuning: Tuning, round: Round, pivot: Pivot?) -> Tuning {
  claim result.limit_count == tuning.limit_count and result.rounds_left == max_rounds

  is_spoiled = not round.is_cheapest() and pivot is some(used) and used.spoils_weights()
  if is_spoiled { return Tuning.new().restarted(tuning.limit_count) }
  tuning.restarted(tuning.limit_count)
}

// Smaller regions, and whether a tree has been taken out of them.
data Division { rest: List<Region>, is_taken: Bool }

// Takes the tree out if it's the region's cheapest or its only one, and otherwise splits the
// region.
fn divide(graph: Graph, region: Region, tree: Tree, is_cheapest: Bool, pivot: Int?) -> Division {
  proved require graph.has_tree(tree.edges) and region.holds(tree.edges)
  proved require region.places.size == graph.edges.size
  claim result.rest.size <= 2 and every smaller in result.rest { smaller.is_within(region) }
  claim every ids: List<Int> {
    if graph.has_tree(ids) {
      times_held(result.rest, ids) + Int(result.is_taken and ids == tree.edges)
        == Int(region.holds(ids))
    }
  }

  proof alike_trees_are_equal(graph, tree.edges)
  if is_cheapest {
    return Division { rest: region.without(tree), is_taken: true }
  }

  if pivot is some(id) and region.is_open(id) {
    return Division { rest: region.split(id), is_taken: false }
  }

  if tree.edges.first_where(id => region.is_open(id)) is some(id) {
    return Division { rest: region.split(id), is_taken: false }
  }

  proof fixed_tree_is_alone(graph, region, tree.edges)
  Division { rest: [], is_taken: true }
}

// Stores regions that are within another, with its part and its tuning.
fn pack_all(
  problem: Problem,
  outer: Stored,
  base: [Place],
  rest: [Region],
  floor: i128,
) -> List<Piece> {
  spec limit_count = problem.limits.size
  spec region = outer.packed.region

  proved require outer.is_sound(problem, floor) and base == problem.places_of(outer.part)
  proved require outer.tuning.limit_count == limit_count
  proved require every smaller in rest { smaller.is_within(region) }
  proved require every ids: List<Int> {
    if problem.allows(ids) { times_held(rest, ids) <= Int(region.holds(ids)) }
  }

  claim every piece in result { piece.is_sound(problem) }
  claim total_work(result, limit_count) <= rest.size * most_work(region.depth() - 1)
  claim every ids: List<Int> { holders(result, ids) == times_held(rest, ids) }

  var packed = List<Piece>()
  for at, smaller in rest {
    invariant every piece in packed { piece.is_sound(problem) }
    invariant total_work(packed, limit_count) <= at * most_work(region.depth() - 1)
    invariant every ids: List<Int> { holders(packed, ids) == times_held(rest[..at], ids) }

    proof deeper_is_more_work(smaller.depth(), region.depth() - 1)
    prove problem.has_floor(smaller, floor)
    stored = Stored { part: outer.part, packed: smaller.pack(base), tuning: outer.tuning }
    packed.push(Piece { floor, trees: :many(stored) })
  }

  packed
}
