// Picks, from the trees that tie at the least price, one that fills the penalized limits.
//
// Such a tree pays just the allowance, so it costs just the floor. With one limit there's always
// one at the best weight, and this finds it, though Kruskal's algorithm may miss it by thousands of
// edges. With more limits, it's only a guess.

import graph { UnionFind }
import ./bounds
import ./penalties { Penalty, fractions, reweighed }
import ./problem { Problem }
import ./regions { Region }
import ./spantrees { Graph, Rule, Tree }
import ./swaps { Price }

// With more than this, the guess is seldom worth its time.
const max_penalties = 16

pub fn balanced_tree(problem: Problem, region: Region, penalties: [Penalty]) -> Tree? {
  proved require problem.can_bound(region, penalties)
  claim if result is some(tree) { region.has(problem.graph, tree) }

  if penalties.size > max_penalties { return none }
  Problem { graph, scale, limits, .. } = problem

  // One limit's best weight is a whole number of units, which tuning may only come close to.
  whole = reweighed(penalties, weight => (weight + fractions / 2) / fractions * fractions)
  prices = bounds.prices_of(graph, scale.levels, limits, whole).prices
  keys = bounds.keys_of(prices)
  rules = try bounds.rules_of(limits, region.places)
  required = edges_with(rules, :required)

  // Among ties, the dearest edges have the least penalty. If those go first, the tree only has the
  // penalized edges that it needs.
  var order = edges_with(rules, :optional)
  order.sort_by_int(id => ~graph.edges[id].cost)
  order.sort_by_int(id => keys[id])
  var room = Room.new(problem), groups = UnionFind.new()
  var is_needed = List.filled(rules.size, false)
  for id in required + order {
    is_penalized = prices[id] > scale.levels[id] * fractions
    if join(graph, edit groups, id) and (is_penalized or rules[id] == :required) {
      if not room.has_space_for(id) { return none }
      room.take_up(id)
      is_needed[id] = true
    }
  }

  // Now those go first, and then the other penalized edges, while there's room for them.
  order.reverse()
  order.sort_by_int(id => Int(not is_needed[id]))
  order.sort_by_int(id => keys[id])
  var marks: List<Price> = List.filled(rules.size, 1)
  groups = UnionFind.new()
  prove every id in required + order { 0 <= id < graph.edges.size }
  for id in required + order {
    if (is_needed[id] or room.has_space_for(id)) and join(graph, edit groups, id) {
      if not is_needed[id] { room.take_up(id) }
      marks[id] = 0
    }
  }

  // This only has to be a tree of the region, which finding it again makes sure of.
  bounds.least_priced(graph, marks, limits, region)
}

fn edges_with(rules: [Rule], wanted: Rule) -> List<Int> {
  claim every id in result { 0 <= id < rules.size }

  var ids = List<Int>()
  for id, rule in rules {
    if rule == wanted { ids.push(id) }
  }

  ids
}

// Returns false if the edge would close a cycle.
fn join(graph: Graph, edit groups: UnionFind, id: Int) -> Bool {
  proved require graph.node_count <= 1 << 32 and 0 <= id < graph.edges.size

  groups.union(graph.edges[id].from, graph.edges[id].to)
}

// How many more edges each limit allows.
type Room { left: List<Int>, limits_by_edge: List<List<Int>> }
  claim every limits in @limits_by_edge {
    every limit in limits { 0 <= limit < @left.size }
  }

fn Room.new(problem: Problem) -> Room {
  proved require problem.is_valid()
  claim result.limits_by_edge.size == problem.graph.edges.size

  var limits_by_edge = List.filled(problem.graph.edges.size, List<Int>())
  for at, limit in problem.limits {
    for id in limit.edges { limits_by_edge[id].push(at) }
  }

  Room { left: problem.limits.map(limit => Int(limit.most)), limits_by_edge }
}

fn Room.has_space_for(self, id: Int) -> Bool {
  proved require 0 <= id < @limits_by_edge.size

  @limits_by_edge[id].all(limit => @left[limit] > 0)
}

fn Room.take_up(edit self, id: Int) {
  proved require 0 <= id < @limits_by_edge.size
  claim @limits_by_edge == old @limits_by_edge

  for limit in @limits_by_edge[id] {
    if @left[limit] > 0 { @left[limit] -= 1 }
  }
}
