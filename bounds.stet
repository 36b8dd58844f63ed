// Finds a cost that none of a region's trees is below, if it keeps the limits.
//
// This is a Lagrangian bound. An edge's price is its level, plus a penalty for each limit that
// it's in. A tree that keeps a limit pays that penalty no more than `most` times, so the region's
// least price, less that allowance, is a floor under the levels of any tree that keeps them all.
// A scale turns that into a cost.

import ./kruskal
import ./limits { Limit, all_allow, all_fit, shared, sharing_is_mutual }
import ./measures { Level, Measure, Price, Total, Weight, fractions, max_price, sum_of }
import ./parts { Part, Place, own_tree }
import ./penalties { Penalty, are_for }
import ./proofs/exchange
import ./proofs/paths { is_distinct, less }
import ./proofs/splitting
import ./regions { Region, agrees }
import ./scale { Scale }
import ./spantrees { Graph, Rule, Tree }
import ./swaps

part proofs/bounds

// A floor, which is a cost, and the total and the tree that it came from. That tree may well break
// a limit.
pub data Bound { floor: i128, total: Total, tree: Tree }

// The same in levels, before a scale has turned them into a cost.
pub data LevelBound { least_levels: i128, total: Total, tree: Tree }

// Returns none if it's plain that no tree of the region keeps the limits.
pub fn of_region(
  graph: Graph,
  scale: Scale,
  limits: [Limit],
  penalties: [Penalty],
  region: Region,
) -> Bound? {
  proved require is_posed(graph, limits, region) and are_for(penalties, limits.size)
  proved require scale.levels.size == graph.edges.size
  claim if result is some(bound) { region.has(graph, bound.tree) }
  claim every ids: List<Int> {
    if is_sought(graph, limits, region, ids) {
      result is some(bound) and if scale.is_under(graph, ids) { bound.floor <= graph.cost_of(ids) }
    }
  }

  bound = try in_levels(graph, scale.levels, limits, penalties, region)
  prove every ids: List<Int> {
    if graph.has_tree(ids) { i128.min_value() <= graph.cost_of(ids) }
  } by {
    paths.cost_fits(graph, ids)
  }

  Bound { floor: scale.cost_of_levels(bound.least_levels), total: bound.total, tree: bound.tree }
}

// Says whether the penalties show that no tree of the region keeps the limits, since each would pay
// more than the allowance. The costs play no part in that, so it doesn't matter how large they are.
pub fn rules_out(graph: Graph, limits: [Limit], penalties: [Penalty], region: Region) -> Bool {
  proved require is_posed(graph, limits, region) and are_for(penalties, limits.size)
  claim if result {
    every ids: List<Int> { not is_sought(graph, limits, region, ids) }
  }

  levels: List<Level> = List.filled(graph.edges.size, 0)
  bound = in_levels(graph, levels, limits, penalties, region) else return true
  bound.least_levels > 0
}

// Like `of_region`, but it bounds the sum of a tree's levels.
pub fn in_levels(
  graph: Graph,
  levels: [Level],
  limits: [Limit],
  penalties: [Penalty],
  region: Region,
) -> LevelBound? {
  proved require is_posed(graph, limits, region) and are_for(penalties, limits.size)
  proved require levels.size == graph.edges.size
  claim if result is some(bound) { region.has(graph, bound.tree) }
  claim every ids: List<Int> {
    if is_sought(graph, limits, region, ids) {
      result is some(bound) and bound.least_levels <= sum_of(levels, ids)
    }
  }

  Prices { prices, allowance } = prices_of(graph, levels, limits, penalties)
  tree = try least_priced(graph, prices, limits, region)
  total = price_of(prices, tree.edges) - allowance

  // Levels are whole, so this rounds up.
  LevelBound { least_levels: -(-total).floor_div(fractions), total, tree }
}

// Each edge's price, and the most that a tree which keeps the limits could pay in penalties.
pub data Prices { prices: List<Price>, allowance: i128 }

pub fn prices_of(graph: Graph, levels: [Level], limits: [Limit], penalties: [Penalty]) -> Prices {
  proved require levels.size == graph.edges.size and all_fit(graph, limits)
  proved require are_for(penalties, limits.size)
  claim result.prices.size == graph.edges.size and 0 <= result.allowance <= 1 << 123
  claim is_allowance(levels, limits, result.prices, result.allowance)

  var prices: List<Price> = levels.map(level => level * fractions)
  var allowance: i128 = 0
  for penalty in penalties {
    // Each penalty keeps the floor true, whatever its weight.
    invariant is_allowance(levels, limits, prices, allowance)

    // The floor is just as true without one that would overflow.
    limit = limits[penalty.limit]
    if allowance > 1 << 122 or limit.most > kruskal.max_nodes { continue }
    spec before = prices
    add_penalty(edit prices, limit.edges, penalty.weight)
    proof penalty_is_allowed_for(levels, limits, before, allowance, limit, penalty.weight, prices)
    allowance += penalty.weight * limit.most
  }

  Prices { prices, allowance }
}

fn add_penalty(edit prices: [Price], ids: [Int], weight: Weight) {
  proved require is_distinct(ids) and every id in ids { 0 <= id < prices.size }
  claim is_raised(old prices, ids, weight, prices)

  // A price that's too low can only make a floor lower, so it's still true.
  for id in ids { prices[id] = min(prices[id] + weight, max_price) }
}

fn price_of(prices: [Price], tree: [Int]) -> i128 {
  proved require tree.size <= kruskal.max_nodes and every id in tree { 0 <= id < prices.size }
  claim result == sum_of(prices, tree) and -(1 << 122) <= result <= 1 << 122

  var price: i128 = 0
  for at, id in tree {
    invariant price == sum_of(prices, tree[..at]) and -at * max_price <= price <= at * max_price

    price += prices[id]
  }

  price
}

// Returns a tree of the region whose price is no more than that of any that keeps the limits.
pub fn least_priced(graph: Graph, prices: [Price], limits: [Limit], region: Region) -> Tree? {
  proved require is_posed(graph, limits, region) and prices.size == graph.edges.size
  claim if result is some(tree) { region.has(graph, tree) }
  claim every ids: List<Int> {
    if is_sought(graph, limits, region, ids) {
      result is some(tree) and sum_of(prices, tree.edges) <= sum_of(prices, ids)
    }
  }

  rules = try rules_of(limits, region.places)
  revised = graph.with_rules(rules)
  proof revision_has_the_region(graph, revised, limits, region.places, rules)
  edges = try least_priced_edges(revised, prices, region)
  Tree { cost: graph.total_cost(edges), edges }
}

// Requires and bans the edges that the places fix, and bans the rest of any limit that the required
// edges fill. Returns none if they overfill one.
pub fn rules_of(limits: [Limit], places: [Place]) -> List<Rule>? {
  proved require every limit in limits {
    is_distinct(limit.edges) and every id in limit.edges { 0 <= id < places.size }
  }

  claim if result is some(rules) {
    rules.size == places.size and are_rules_for(limits, places, rules)
  }

  claim if result is none {
    every ids: List<Int> { not is_candidate(limits, places, ids) }
  }

  var rules = places.map(place => rule_of(place))
  for limit in limits {
    kept = limit.edges.count(id => places[id] == :kept)
    proof kept_edges_count(limits, places, limit, kept)
    if kept > limit.most { return none }
    if kept < limit.most { continue }
    for id in limit.edges {
      if places[id] != :kept { rules[id] = :banned }
    }
  }

  rules
}

table rule_of(place: Place) -> Rule {
  :kept             => :required
  :chosen or :spare => :optional
  :excluded         => :banned
}

// Returns the graph's tree with the least price, or the next if the region lacks that one.
fn least_priced_edges(graph: Graph, prices: [Price], region: Region) -> List<Int>? {
  proved require graph.node_count <= kruskal.max_nodes and region.places.size == graph.edges.size
  proved require prices.size == graph.edges.size
  claim if result is some(tree) { graph.has_tree(tree) and not region.lacks(tree) }
  claim every ids: List<Int> {
    if graph.has_tree(ids) and not region.lacks(ids) {
      result is some(tree) and sum_of(prices, tree) <= sum_of(prices, ids)
    }
  }

  by_price = Measure.prices(prices)
  ranked = kruskal.ranked_edges(graph, by_price)
  first = try kruskal.cheapest_tree(graph, proof_only(by_price), ranked)
  spec first_ids = first
  var part = Part.whole(graph, first)
  proof splitting.whole_is_sound(graph, by_price, ranked, first_ids, part.places)
  proof others_add(graph, prices, part.places, 0)
  if region.lacks_own and part.marks_same_tree(region.places) {
    prove every ids: List<Int> { region.lacks(ids) == parts.is_own_tree(part.places, ids) }
    swap = swaps.best_swap_by(graph, by_price, ranked, part) else {
      proof whole_has_no_others(graph, part.places)
      return none
    }

    proof swap_gives_the_second(graph, prices, part.places, swap)
    part.make_swap(swap)
  }

  ids = part.tree()
  proof paths.order_is_ignored(graph, own_tree(part.places), ids)
  edges = graph.tree_of(ids).edges
  proof splitting.one_order_ascends(edges, own_tree(part.places))
  edges
}
