// Picks the edge to split a region by, if tuning doesn't settle it. Any open edge would do, so this
// only decides how soon a search ends.

import ./problem { Problem }
import ./regions { Region }
import ./rounds { Round }
import ./spantrees { Tree }

// A *suspect* helps a tree to break a limit. A last resort is better to split by, since penalties
// may pay for a fraction of one, which leaves the floor far too low until it's settled.
pub type Pivot = suspect(Int) | last_resort(Int)

// If a tree has more last resorts than this, there are too many ways to choose them. This is tuned.
const max_last_resorts = 2

pub fn Pivot.edge(self) -> Int {
  match self {
    :suspect(id) | :last_resort(id) => id
  }
}

// Says whether the weights that were tuned before the split would only mislead after it, as those
// that paid for a last resort do.
pub fn Pivot.spoils_weights(self) -> Bool { self is :last_resort(_) }

// Returns the latest last resort that a region's rounds have come on, or else the latest suspect.
pub fn after_round(problem: Problem, region: Region, round: Round, earlier: Pivot?) -> Pivot? {
  proved require problem.graph.has_edges(round.tree.edges)

  if last_resort_in(problem, region, round.tree) is some(id) { return :last_resort(id) }
  if earlier is some(:last_resort(_)) { return earlier }
  :suspect(round.suspect else return earlier)
}

fn last_resort_in(problem: Problem, region: Region, tree: Tree) -> Int? {
  proved require problem.graph.has_edges(tree.edges)

  if problem.limits.size == 1 { return none }  // It takes two penalties to pay for a fraction.
  found = tree.edges.filter(
    id => problem.cutoff.is_far_in_graph(problem.graph.edges[id].cost) and region.is_open(id)
  )
  if found.size <= max_last_resorts { found.first() } else { none }
}

// Returns the tree's cheapest open edge in the limit that it breaks by the most. If the region
// lacks a tree, it's best to pick an edge that tells the two apart.
pub fn suspect_in(problem: Problem, region: Region, tree: Tree, excesses: [Int]) -> Int? {
  proved require excesses.size == problem.limits.size and problem.graph.has_edges(tree.edges)

  worst = try excesses.find_max_by(excess => excess)
  if excesses[worst] <= 0 { return none }

  in_limit = Set.of(problem.limits[worst].edges)
  tree.edges
    .filter(id => in_limit.has(id) and region.is_open(id))
    .min_by(id => (region.lacks_own and region.marks(id), problem.graph.edges[id].cost))
}
