// The pieces that a search divides the trees into, and how one is refined.

import ./bounds { Bound }
import ./limits { Limit }
import ./listing { PartId, Split }
import ./parts { Part }
import ./regions { Packed, Region }
import ./spantrees { Graph, Tree }

// What's being searched. `whole` and `splits` rebuild the parts that the listing had when it got
// its first limit.
pub data Problem { graph: Graph, whole: Part, splits: List<Split>, limits: List<Limit> }

// Some trees, and a cost that none of them is below if it keeps the limits.
pub data Piece { floor: i128, trees: Contents }

pub type Contents = one(Tree) | many(Stored)

// A region, as the changes that lead to it from one of the listing's parts.
pub data Stored { part: PartId, packed: Packed }

// Returns a part's trees, with or without its cheapest.
pub fn of_part(part: PartId, floor: i128, lacks_own: Bool) -> Piece {
  Piece { floor, trees: :many(Stored { part, packed: Packed { changes: [], lacks_own } }) }
}

// Returns up to three pieces, which share out the region's trees that keep the limits. The most
// promising is last.
pub fn refine(problem: Problem, old_floor: i128, stored: Stored) -> List<Piece> {
  var base = copy problem.whole
  listing.narrow(edit base, problem.splits, stored.part)
  region = stored.packed.unpack(base.places)
  Bound { floor, tree } = bounds.of_region(problem.graph, problem.limits, region) else return []
  excesses = limits.excesses(problem.graph, problem.limits, tree)

  is_found = excesses.all(excess => excess <= 0)
  rest: List<Region> = if is_found {
    region.without(tree)
  } else {
    (lacking, having) =
      region.split(edge_to_split(problem.limits, excesses, region, tree) else return [])
    [lacking, having]
  }

  var refined = rest.map(each_one => Piece {
    floor: max(floor, old_floor),
    trees: :many(Stored { part: stored.part, packed: each_one.pack(base.places) }),
  })

  if is_found { refined.push(Piece { floor: tree.cost, trees: :one(tree) }) }
  refined
}

// Returns one of the tree's edges that isn't fixed, from the limit that it breaks by the most.
fn edge_to_split(limits: [Limit], excesses: [Int], region: Region, tree: Tree) -> Int? {
  worst = try excesses.find_max_by(excess => excess)
  limits[worst].edges.first_where(id => not region.places[id].is_fixed and tree.edges.has(id))
}
