// Finds a cost that none of a region's trees is below, if it keeps the limits.
//
// This is a Lagrangian bound. An edge's *price* is its cost, plus a penalty for each limit that
// it's in. A tree that keeps a limit pays that penalty no more than `most` times, so the region's
// least price, less that allowance, is a floor under the cost of any tree that keeps them all.

import ./kruskal
import ./limits { Limit, all_allow, all_fit, shared, sharing_is_mutual }
import ./listing
import ./parts { Part, Place, own_tree }
import ./penalties { Penalty, Total }
import ./proofs/paths { is_distinct }
import ./proofs/splitting
import ./regions { Region, agrees }
import ./spantrees { Graph, Rule, Tree }
import ./swaps

part proofs/bounds

pub type Fractions = Int where 1 <= it <= 1 << 16

// How costs are turned into prices. A price is in fractions of a cost, since the best penalties may
// not be whole, and starts from the lowest Int, to leave them all the room that there is.
pub data Scale { least_cost: Int, most_cost: Int, fractions: Fractions }

pub fn Scale.of_graph(graph: Graph) -> Scale {
  claim result.fits(graph)

  var least_cost = Int.max_value(), most_cost = Int.min_value()
  for edge in graph.edges {
    least_cost = min(least_cost, edge.cost)
    most_cost = max(most_cost, edge.cost)
  }

  spread = max(i128(most_cost) - least_cost, 1)
  Scale { least_cost, most_cost, fractions: Int(((i128(1) << 56) / spread).clamp(1, 1 << 16)) }
}

pub spec fn Scale.fits(self, graph: Graph) -> Bool {
  every edge in graph.edges { @least_cost <= edge.cost <= @most_cost }
}

// Roughly what one of the tree's edges adds to the lowest price.
pub fn Scale.mean_price(self, tree: Tree) -> F64 {
  mean_cost = F64(tree.cost) / F64(max(tree.edges.size, 1))
  max(mean_cost - F64(@least_cost), 1.0) * F64(@fractions)
}

// A floor, and the total and the tree that it came from. That tree may well break a limit.
pub data Bound { floor: i128, total: Total, tree: Tree }

// Returns none if it's plain that no tree of the region keeps the limits.
pub fn of_region(
  graph: Graph,
  scale: Scale,
  limits: [Limit],
  penalties: [Penalty],
  region: Region,
) -> Bound? {
  proved require graph.node_count <= kruskal.max_nodes and scale.fits(graph)
  proved require all_fit(graph, limits)
    and every penalty in penalties { penalty.limit < limits.size }
  proved require parts.fixes_rules(graph, region.places)
  claim if result is some(bound) {
    graph.has_tree(bound.tree.edges)
      and graph.adds_up(bound.tree)
      and region.holds(bound.tree.edges)
  }

  claim every ids: List<Int> {
    if graph.has_tree(ids) and all_allow(limits, ids) and region.holds(ids) {
      result is some(bound) and bound.floor <= graph.cost_of(ids)
    }
  }

  rules = try rules_of(limits, region.places)
  Prices { prices, allowance } = prices_of(graph, scale, limits, penalties)
  revised = graph.revised(rules, prices)
  proof revision_has_the_region(graph, revised, limits, region.places, rules)
  priced = try cheapest_in(revised, region)

  proof paths.cost_fits(revised, priced.edges)
  size = i128(priced.edges.size)
  total = priced.cost - size * Int.min_value() - allowance

  // Costs are whole, so this rounds up.
  floor = size * scale.least_cost - (-total).floor_div(scale.fractions)
  prove every ids: List<Int> {
    if graph.has_tree(ids) and all_allow(limits, ids) and region.holds(ids) {
      floor <= graph.cost_of(ids) <= size * scale.most_cost
    }
  } by {
    sum_same(ids, id => revised.edge(id).cost, id => price_in(prices, id))
    floor_is_true(graph, scale, ids, total)
  }

  if floor > size * scale.most_cost { return none }
  Bound { floor, total, tree: Tree { cost: graph.total_cost(priced.edges), edges: priced.edges } }
}

// Each edge's price, and the most that a tree which keeps the limits could pay in penalties.
data Prices { prices: List<Int>, allowance: i128 }

fn prices_of(graph: Graph, scale: Scale, limits: [Limit], penalties: [Penalty]) -> Prices {
  proved require scale.fits(graph) and all_fit(graph, limits)
  proved require every penalty in penalties { penalty.limit < limits.size }
  claim result.prices.size == graph.edges.size and 0 <= result.allowance <= 1 << 121
  claim is_allowance(graph, scale, limits, result.prices, result.allowance)

  var prices = graph.edges.map(edge => {
    capped(Int.min_value() + (i128(edge.cost) - scale.least_cost) * scale.fractions)
  })

  var allowance: i128 = 0
  proof no_penalties_need_no_allowance(graph, scale, limits, prices)
  for penalty in penalties {
    // Each penalty keeps the floor true, whatever its weight.
    invariant is_allowance(graph, scale, limits, prices, allowance)

    if allowance > 1 << 120 { break }  // The floor is just as true without the rest.
    limit = limits[penalty.limit]
    spec before = prices
    add_penalty(edit prices, limit.edges, penalty.weight)
    proof penalty_is_allowed_for(
      graph, scale, limits, before, allowance, limit, penalty.weight, prices,
    )
    allowance += i128(penalty.weight) * limit.most
  }

  Prices { prices, allowance }
}

fn add_penalty(edit prices: [Int], ids: [Int], weight: u64) {
  proved require is_distinct(ids) and every id in ids { 0 <= id < prices.size }
  claim is_raised(old prices, ids, weight, prices)

  for id in ids { prices[id] = capped(i128(prices[id]) + weight) }
}

// A price that's too low can only make a floor lower, so it's still true.
fn capped(price: i128) -> Int {
  require price >= Int.min_value()

  Int(min(price, Int.max_value()))
}

// Requires and bans the edges that the places fix, and bans the rest of any limit that the required
// edges fill. Returns none if they overfill one.
fn rules_of(limits: [Limit], places: [Place]) -> List<Rule>? {
  proved require every limit in limits {
    is_distinct(limit.edges) and every id in limit.edges { 0 <= id < places.size }
  }

  claim if result is some(rules) { are_rules_for(limits, places, rules) }
  claim if result is none {
    every ids: List<Int> { not is_candidate(limits, places, ids) }
  }

  var rules = places.map(place => rule_of(place))
  for limit in limits {
    kept = limit.edges.count(id => places[id] == :kept)
    proof kept_edges_count(limits, places, limit, kept)
    if kept > limit.most { return none }
    if kept < limit.most { continue }
    for id in limit.edges {
      if places[id] != :kept { rules[id] = :banned }
    }
  }

  rules
}

table rule_of(place: Place) -> Rule {
  :kept             => :required
  :chosen or :spare => :optional
  :excluded         => :banned
}

// Returns the graph's cheapest tree, or the next if the region lacks that one.
fn cheapest_in(graph: Graph, region: Region) -> Tree? {
  proved require graph.node_count <= kruskal.max_nodes and region.places.size == graph.edges.size
  claim if result is some(tree) {
    graph.has_tree(tree.edges) and graph.adds_up(tree) and not region.lacks(tree.edges)
  }

  claim every ids: List<Int> {
    if graph.has_tree(ids) and not region.lacks(ids) {
      result is some(tree) and tree.cost <= graph.cost_of(ids)
    }
  }

  ranked = kruskal.ranked_edges(graph)
  first = try kruskal.cheapest_tree(graph, ranked)
  spec first_ids = first
  var part = Part.whole(graph, first)
  proof splitting.whole_is_sound(graph, ranked, first_ids, part.places)
  proof whole_has_all(graph, part.places)
  if region.lacks_own and part.marks_same_tree(region.places) {
    prove every ids: List<Int> { region.lacks(ids) == parts.is_own_tree(part.places, ids) }
    swap = swaps.best_swap(graph, ranked, part) else {
      proof whole_has_no_others(graph, part.places)
      return none
    }

    proof swap_gives_the_second(graph, part.places, swap)
    part.make_swap(swap)
  }

  listing.tree_of(graph, part)
}
