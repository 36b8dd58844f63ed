// A slow, plain model of the spec, and graphs that are small enough for it. It tries every set of
// edges, and calls none of the package's algorithms.

import random
import spantrees { Edge, Graph, Rule, Tree }

// Returns every spanning tree that keeps the edges' rules, in no particular order.
pub fn all_trees(graph: Graph) -> List<Tree> {
  ids = List.filled_by(graph.edges.size, id => id)
  sets_of(ids, max(graph.node_count - 1, 0))
    .filter(chosen => keeps_rules(graph, chosen) and connects_everything(graph, chosen))
    .map(chosen => Tree { cost: cost_of(graph, chosen), edges: chosen })
}

pub fn cheapest_trees(graph: Graph) -> List<Tree> {
  trees = all_trees(graph)
  trees.filter(tree => trees.all(other => tree.cost <= other.cost))
}

// Says whether `all_trees` has this tree, without listing them.
pub fn is_tree_of(graph: Graph, tree: Tree) -> Bool {
  tree.edges.size == max(graph.node_count - 1, 0)
    and tree.edges.is_sorted()
    and keeps_rules(graph, tree.edges)
    and connects_everything(graph, tree.edges)
    and tree.cost == cost_of(graph, tree.edges)
}

// A limit as its user gave it.
pub data Limit { edges: List<Int>, most: Int }

pub fn keeps_limit(tree: Tree, limit: Limit) -> Bool {
  tree.edges.count(id => limit.edges.has(id)) <= limit.most
}

// Returns a limit that often rules out some trees and not others. It may name an edge twice.
pub fn random_limit(edit rng: random.Rng, graph: Graph) -> Limit {
  var edges = List<Int>()
  for _ in 0..rng.below(graph.edges.size + 1) { edges.push(rng.below(graph.edges.size)) }
  Limit { most: edges.size / 3 + rng.below(2), edges }
}

// Returns every way to choose this many of the ids, each in its original order.
fn sets_of(ids: [Int], size: Int) -> List<List<Int>> {
  if size == 0 { return [[]] }
  if size > ids.size { return [] }
  var sets = sets_of(ids[..ids.size - 1], size - 1)
  for edit set in sets { set.push(ids[ids.size - 1]) }
  sets + sets_of(ids[..ids.size - 1], size)
}

fn keeps_rules(graph: Graph, chosen: [Int]) -> Bool {
  for id, edge in graph.edges {
    if edge.rule == :required and not chosen.has(id) { return false }
    if edge.rule == :banned and chosen.has(id) { return false }
  }

  true
}

fn connects_everything(graph: Graph, chosen: [Int]) -> Bool {
  var is_reached = List.filled_by(graph.node_count, node => node == 0)
  for _ in 0..graph.node_count {
    for id in chosen {
      edge = graph.edges[id]
      if is_reached[edge.from] or is_reached[edge.to] {
        is_reached[edge.from] = true
        is_reached[edge.to] = true
      }
    }
  }

  not is_reached.has(false)
}

fn cost_of(graph: Graph, chosen: [Int]) -> i128 {
  var cost: i128 = 0
  for id in chosen { cost += graph.edges[id].cost }
  cost
}

// Returns graphs of up to 7 nodes and 12 edges. They're full of ties, loops and parallel edges, and
// some have extreme costs or no tree at all.
pub fn small_graphs(seed: u64) -> List<Graph> {
  var rng = random.new(seed), graphs = List<Graph>()
  for _ in 0..10 { graphs.push(small_graph(edit rng)) }
  graphs
}

fn small_graph(edit rng: random.Rng) -> Graph {
  node_count = 1 + rng.below(7)
  costs: List<Int> = match rng.below(4) {
    0 => [1, 2]
    1 => [-1, 0, 1, 3]
    2 => List.filled_by(30, cost => cost)
    else => [Int.min_value(), Int.min_value() + 1, 0, Int.max_value() - 1, Int.max_value()]
  }

  var edges = List<Edge>()
  for _ in 0..node_count - 1 + rng.below(7) {
    rule: Rule = match rng.below(12) {
      0 => :required
      1 => :banned
      else => :optional
    }

    from = rng.below(node_count)
    to = rng.below(node_count)
    edges.push(Edge { from, to, cost: costs[rng.below(costs.size)], rule })
  }

  Graph.new(node_count, edges) catch _ { panic("the edges end at the graph's nodes") }
}
