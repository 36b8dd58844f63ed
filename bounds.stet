// Finds a cost that none of a region's trees is below, if it keeps the limits.

import ./kruskal
import ./limits { Limit }
import ./listing
import ./parts { Part, Place }
import ./regions { Region }
import ./spantrees { Graph, Rule, Tree }
import ./swaps

// A floor, and the region's tree that it came from. That tree may well break a limit.
pub data Bound { floor: i128, tree: Tree }

// Returns none if it's plain that no tree of the region keeps the limits.
pub fn of_region(graph: Graph, limits: [Limit], region: Region) -> Bound? {
  rules = try rules_of(limits, region.places)
  tree = try cheapest_in(graph.revised(rules), region)
  Bound { floor: tree.cost, tree }
}

// Requires and bans the edges that the places fix, and bans the rest of any limit that the required
// edges fill. Returns none if they overfill one.
fn rules_of(limits: [Limit], places: [Place]) -> List<Rule>? {
  var rules = places.map(place => rule_of(place))
  for limit in limits {
    kept = limit.edges.count(id => places[id] == :kept)
    if kept > limit.most { return none }
    if kept < limit.most { continue }
    for id in limit.edges {
      if places[id] != :kept { rules[id] = :banned }
    }
  }

  rules
}

table rule_of(place: Place) -> Rule {
  :kept             => :required
  :chosen or :spare => :optional
  :excluded         => :banned
}

// Returns the graph's cheapest tree, or the next if the region lacks that one.
fn cheapest_in(graph: Graph, region: Region) -> Tree? {
  ranked = kruskal.ranked_edges(graph)
  var part = Part.whole(graph, try kruskal.cheapest_tree(graph, ranked))
  if region.lacks_own and part.marks_same_tree(region.places) {
    part.make_swap(try swaps.best_swap(graph, ranked, part))
  }

  listing.tree_of(graph, part)
}
