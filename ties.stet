// Picks, from the trees that tie at the least price, one that fills the penalized limits.
//
// Such a tree pays just the allowance, so it costs just the floor. With one limit there's always
// one at the best weight, and this finds it, though Kruskal's algorithm may miss it by thousands of
// edges. With more limits, it's only a guess.

import graph { UnionFind }
import ./bounds
import ./kruskal
import ./measures { Price, fractions, keys_of }
import ./penalties { Penalty, are_for, reweighed }
import ./problem { Problem }
import ./regions { Region }
import ./spantrees { Graph, Rule, Tree }

// With more penalties than this, the guess is seldom worth its time. This is tuned.
const max_penalties = 16

pub fn balanced_tree(problem: Problem, region: Region, penalties: [Penalty]) -> Tree? {
  proved require problem.can_bound(region, penalties)
  claim if result is some(tree) { region.has(problem.graph, tree) }

  if penalties.size > max_penalties { return none }
  Problem { graph, scale, limits, .. } = problem
  prices = bounds.prices_of(graph, scale.levels, limits, in_whole_levels(penalties)).prices
  keys = keys_of(prices)
  rules = try bounds.rules_of(limits, region.places)
  required = edges_with(rules, :required)
  var optional = edges_with(rules, :optional), room = Room.new(problem)

  // The first pass takes as few penalized edges as it can, and the second as many as will fit.
  put_least_penalized_first(edit optional, graph, keys)
  is_needed = try needed_edges(problem, prices, rules, required + optional, edit room)
  put_needed_then_most_penalized_first(edit optional, is_needed, keys)
  picks = fill_room(graph, required + optional, is_needed, edit room)

  // This only has to be a tree of the region, which finding it again makes sure of.
  bounds.least_priced(graph, picks, limits, region)
}

// One limit's best weight is a whole number of levels, which tuning may only come close to.
fn in_whole_levels(penalties: [Penalty]) -> List<Penalty> {
  claim every limit_count: Int {
    if are_for(penalties, limit_count) { are_for(result, limit_count) }
  }

  reweighed(penalties, weight => (weight + fractions / 2) / fractions * fractions)
}

// Sorts the edges by price. Among those that tie, the dearest have the least penalty, and go first.
fn put_least_penalized_first(edit ids: [Int], graph: Graph, keys: [Int]) {
  proved require graph.has_edges(ids) and keys.size == graph.edges.size
  claim graph.has_edges(ids)

  // `~` reverses the order as `-` would, but doesn't overflow at the least Int.
  ids.sort_by_int(id => ~graph.edges[id].cost)
  ids.sort_by_int(id => keys[id])
}

// Takes the first pass's order, and changes it among edges that tie in price. The sorts are stable,
// so the last one counts most.
fn put_needed_then_most_penalized_first(edit ids: [Int], is_needed: [Bool], keys: [Int]) {
  proved require is_needed.size == keys.size and every id in ids { 0 <= id < keys.size }
  claim every id in ids { 0 <= id < keys.size }

  ids.reverse()
  ids.sort_by_int(id => Int(not is_needed[id]))
  ids.sort_by_int(id => keys[id])
}

// Builds a tree in this order, and says for each edge whether it's a required or penalized one that
// the tree took. Those take up their room, and if there's too little, it returns none.
fn needed_edges(
  problem: Problem,
  prices: [Price],
  rules: [Rule],
  order: [Int],
  edit room: Room,
) -> List<Bool>? {
  spec graph = problem.graph

  proved require problem.is_valid() and graph.has_edges(order) and room.is_for(graph)
  proved require prices.size == graph.edges.size and rules.size == graph.edges.size
  claim room.is_for(graph) and if result is some(is_needed) { is_needed.size == rules.size }

  var groups = UnionFind.new(), is_needed = List.filled(rules.size, false)
  for id in order {
    is_penalized = prices[id] > problem.scale.levels[id] * fractions
    if join(problem.graph, edit groups, id) and (is_penalized or rules[id] == :required) {
      if not room.has_space_for(id) { return none }
      room.take_up(id)
      is_needed[id] = true
    }
  }

  is_needed
}

// Builds a tree in this order, from the needed edges and any others that there's room for. Returns
// prices that single it out, which are 0 for its edges and 1 for the rest.
fn fill_room(graph: Graph, order: [Int], is_needed: [Bool], edit room: Room) -> List<Price> {
  proved require graph.node_count <= kruskal.max_nodes and graph.has_edges(order)
  proved require is_needed.size == graph.edges.size and room.is_for(graph)
  claim result.size == graph.edges.size

  var groups = UnionFind.new(), prices: List<Price> = List.filled(graph.edges.size, 1)
  for id in order {
    if (is_needed[id] or room.has_space_for(id)) and join(graph, edit groups, id) {
      if not is_needed[id] { room.take_up(id) }
      prices[id] = 0
    }
  }

  prices
}

fn edges_with(rules: [Rule], wanted: Rule) -> List<Int> {
  claim every id in result { 0 <= id < rules.size }

  var ids = List<Int>()
  for id, rule in rules {
    if rule == wanted { ids.push(id) }
  }

  ids
}

// Returns false if the edge would close a cycle.
fn join(graph: Graph, edit groups: UnionFind, id: Int) -> Bool {
  proved require graph.node_count <= kruskal.max_nodes and 0 <= id < graph.edges.size

  groups.union(graph.edges[id].from, graph.edges[id].to)
}

// How many more edges each limit allows.
type Room { left: List<Int>, limits_by_edge: List<List<Int>> }
  claim every limits in @limits_by_edge {
    every limit in limits { 0 <= limit < @left.size }
  }

spec fn Room.is_for(self, graph: Graph) -> Bool { @limits_by_edge.size == graph.edges.size }

fn Room.new(problem: Problem) -> Room {
  proved require problem.is_valid()
  claim result.is_for(problem.graph)

  var limits_by_edge = List.filled(problem.graph.edges.size, List<Int>())
  for at, limit in problem.limits {
    for id in limit.edges { limits_by_edge[id].push(at) }
  }

  Room { left: problem.limits.map(limit => Int(limit.most)), limits_by_edge }
}

fn Room.has_space_for(self, id: Int) -> Bool {
  proved require 0 <= id < @limits_by_edge.size

  @limits_by_edge[id].all(limit => @left[limit] > 0)
}

fn Room.take_up(edit self, id: Int) {
  proved require 0 <= id < @limits_by_edge.size
  claim @limits_by_edge == old @limits_by_edge

  for limit in @limits_by_edge[id] {
    if @left[limit] > 0 { @left[limit] -= 1 }
  }
}
