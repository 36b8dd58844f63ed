// The pieces that a search divides the trees into, and how one is refined.

import ./bounds { Scale }
import ./limits { Limit }
import ./listing { PartId, Split }
import ./parts { Part, Place }
import ./penalties { Tuning }
import ./regions { Packed, Region }
import ./spantrees { Graph, Tree }

// What's being searched. `whole` and `splits` rebuild the parts that the listing had when it got
// its first limit.
pub data Problem {
  graph: Graph,
  scale: Scale,
  whole: Part,
  splits: List<Split>,
  limits: List<Limit>,
}

pub fn Problem.new(graph: Graph, whole: Part, take splits: List<Split>) -> Problem {
  Problem { graph, scale: Scale.of_graph(graph), whole, splits, limits: [] }
}

// Some trees, and a cost that none of them is below if it keeps the limits.
pub data Piece { floor: i128, trees: Contents }

pub type Contents = one(Tree) | many(Stored)

// A region, as the changes that lead to it from one of the listing's parts, and the work on it.
pub data Stored {
  part: PartId,
  packed: Packed,
  tuning: Tuning,
  suspect: Int? = none,  // The edge to split it by, from the last tree that broke a limit.
}

// Returns a part's trees, with or without its cheapest.
pub fn of_part(
  part: PartId,
  places: ProofOnly<List<Place>>,
  floor: i128,
  lacks_own: Bool,
) -> Piece {
  packed = Packed { changes: [], lacks_own, region: proof_only(Region { places, lacks_own }) }
  Piece { floor, trees: :many(Stored { part, packed, tuning: Tuning.new() }) }
}

// Tries one round of penalties on a region. Returns up to three pieces, with the most promising
// last, which share out its trees that keep the limits. `latest` is the last tuning to be finished.
pub fn refine(
  problem: Problem,
  old_floor: i128,
  stored: Stored,
  edit latest: Tuning,
) -> List<Piece> {
  Problem { graph, scale, .. } = problem
  var base = copy problem.whole
  listing.narrow(edit base, problem.splits, stored.part)
  region = stored.packed.unpack(base.places)

  limit_count = problem.limits.size
  is_stale = stored.tuning.limit_count != limit_count
  var tuning = if is_stale { latest.restarted(limit_count) } else { stored.tuning }
  bound = bounds.of_region(graph, scale, problem.limits, tuning.penalties, region) else return []
  tree = bound.tree
  floor = max(old_floor, bound.floor)

  excesses = limits.excesses(graph, problem.limits, tree)
  is_allowed = excesses.all(excess => excess <= 0)
  is_cheapest = is_allowed and tree.cost <= floor
  tuning.adjust(bound.total, excesses, scale.mean_price(tree))
  suspect = suspect_in(problem, region, tree, excesses) else stored.suspect
  if not is_cheapest and tuning.rounds_left > 0 {
    // After a new limit, one region keeps its place until it's tuned. Then the others can start
    // from its weights, and most need only one round.
    shown = if latest.limit_count == limit_count { floor } else { old_floor }
    return [Piece { floor: shown, trees: :many(Stored { ..stored, tuning, suspect }) }]
  }

  latest = tuning.restarted(limit_count)
  split_by = if is_cheapest { none } else { edge_to_split(region, tree, suspect) }
  rest: List<Region> = if is_cheapest {
    region.without(tree)
  } else if split_by is some(id) {
    region.split(id)
  } else {
    []
  }

  var refined = rest.map(smaller => Piece {
    floor,
    trees: :many(Stored { part: stored.part, packed: smaller.pack(base.places), tuning: latest }),
  })

  if is_allowed and split_by is none { refined.push(Piece { floor: tree.cost, trees: :one(tree) }) }
  refined
}

// Returns the tree's cheapest open edge in the limit that it breaks by the most.
fn suspect_in(problem: Problem, region: Region, tree: Tree, excesses: [Int]) -> Int? {
  worst = try excesses.find_max_by(excess => excess)
  if excesses[worst] <= 0 { return none }

  in_limit = Set.of(problem.limits[worst].edges)
  tree.edges
    .filter(id => in_limit.has(id) and region.is_open(id))
    .min_by(id => problem.graph.edges[id].cost)
}

// Returns none only if the region fixes all of this tree's edges, and so has no other.
fn edge_to_split(region: Region, tree: Tree, suspect: Int?) -> Int? {
  if suspect is some(id) and region.is_open(id) { return id }
  tree.edges.first_where(id => region.is_open(id))
}
