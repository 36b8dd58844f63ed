// Finds a cost that none of a region's trees is below, if it keeps the limits.
//
// This is a Lagrangian bound. An edge's *price* is its cost, plus a penalty for each limit that
// it's in. A tree that keeps a limit pays that penalty no more than `most` times, so the region's
// least price, less that allowance, is a floor under the cost of any tree that keeps them all.

import ./kruskal
import ./limits { Limit }
import ./listing
import ./parts { Part, Place }
import ./penalties { Penalty, Total }
import ./regions { Region }
import ./spantrees { Graph, Rule, Tree }
import ./swaps

pub type Fractions = Int where 1 <= it <= 1 << 16

// How costs are turned into prices. A price is in fractions of a cost, since the best penalties may
// not be whole, and starts from the lowest Int, to leave them all the room that there is.
pub data Scale { least_cost: Int, most_cost: Int, fractions: Fractions }

pub fn Scale.of_graph(graph: Graph) -> Scale {
  var least_cost = Int.max_value(), most_cost = Int.min_value()
  for edge in graph.edges {
    least_cost = min(least_cost, edge.cost)
    most_cost = max(most_cost, edge.cost)
  }

  spread = max(i128(most_cost) - least_cost, 1)
  Scale { least_cost, most_cost, fractions: Int(((i128(1) << 56) / spread).clamp(1, 1 << 16)) }
}

// Roughly what one of the tree's edges adds to the lowest price.
pub fn Scale.mean_price(self, tree: Tree) -> F64 {
  mean_cost = F64(tree.cost) / F64(max(tree.edges.size, 1))
  max(mean_cost - F64(@least_cost), 1.0) * F64(@fractions)
}

// A floor, and the total and the tree that it came from. That tree may well break a limit.
pub data Bound { floor: i128, total: Total, tree: Tree }

// Returns none if it's plain that no tree of the region keeps the limits.
pub fn of_region(
  graph: Graph,
  scale: Scale,
  limits: [Limit],
  penalties: [Penalty],
  region: Region,
) -> Bound? {
  rules = try rules_of(limits, region.places)
  Prices { prices, allowance } = prices_of(graph, scale, limits, penalties)
  priced = try cheapest_in(graph.revised(rules, prices), region)

  size = i128(priced.edges.size)
  total = priced.cost - size * Int.min_value() - allowance

  // Costs are whole, so this rounds up.
  floor = size * scale.least_cost - (-total).floor_div(scale.fractions)
  if floor > size * scale.most_cost { return none }
  Bound { floor, total, tree: Tree { cost: graph.total_cost(priced.edges), edges: priced.edges } }
}

// Each edge's price, and the most that a tree which keeps the limits could pay in penalties.
data Prices { prices: List<Int>, allowance: i128 }

fn prices_of(graph: Graph, scale: Scale, limits: [Limit], penalties: [Penalty]) -> Prices {
  var prices = graph.edges.map(edge => {
    capped(Int.min_value() + (i128(edge.cost) - scale.least_cost) * scale.fractions)
  })

  var allowance: i128 = 0
  for penalty in penalties {
    if allowance > 1 << 120 { break }  // The floor is just as true without the rest.
    limit = limits[penalty.limit]
    allowance += i128(penalty.weight) * limit.most
    for id in limit.edges { prices[id] = capped(i128(prices[id]) + penalty.weight) }
  }

  Prices { prices, allowance }
}

// A price that's too low can only make a floor lower, so it's still true.
fn capped(price: i128) -> Int { Int(min(price, Int.max_value())) }

// Requires and bans the edges that the places fix, and bans the rest of any limit that the required
// edges fill. Returns none if they overfill one.
fn rules_of(limits: [Limit], places: [Place]) -> List<Rule>? {
  var rules = places.map(place => rule_of(place))
  for limit in limits {
    kept = limit.edges.count(id => places[id] == :kept)
    if kept > limit.most { return none }
    if kept < limit.most { continue }
    for id in limit.edges {
      if places[id] != :kept { rules[id] = :banned }
    }
  }

  rules
}

table rule_of(place: Place) -> Rule {
  :kept             => :required
  :chosen or :spare => :optional
  :excluded         => :banned
}

// Returns the graph's cheapest tree, or the next if the region lacks that one.
fn cheapest_in(graph: Graph, region: Region) -> Tree? {
  ranked = kruskal.ranked_edges(graph)
  var part = Part.whole(graph, try kruskal.cheapest_tree(graph, ranked))
  if region.lacks_own and part.marks_same_tree(region.places) {
    part.make_swap(try swaps.best_swap(graph, ranked, part))
  }

  listing.tree_of(graph, part)
}
