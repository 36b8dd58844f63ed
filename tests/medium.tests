// Compares each call with tests/reference on graphs of dozens of nodes.

import big { Nat }
import random

import ./model
import ./reference

fn to_int(count: Nat) -> Int? { count.to_integer().to_int() }

test "the reference agrees with the model" (seed: u64) {
  for graph in model.small_graphs(seed) {
    costs = model.all_trees(graph).map(tree => tree.cost).sorted()
    expect reference.least_cost(graph.node_count, graph.edges) == costs.first()
    if graph.edges.all(edge => 0 <= edge.cost < 30) {
      expect reference.counts_by_cost(graph)
        == costs.chunks_by(cost => cost).map(run => (run[0], Nat.from_u64(u64(run.size))))
    }
  }
}

fn first_costs(counts: [(i128, Nat)], limit: Int) -> List<i128> {
  var costs = List<i128>()
  for (cost, count) in counts {
    costs.grow_by(min(to_int(count) else limit, limit - costs.size), cost)
  }

  costs
}

test "the counts, and how many trees are listed at each cost, are the reference's" (seed: u64) {
  var rng = random.new(seed)
  node_count = 13 + rng.below(16)
  spread = 2 + rng.below(5)
  graph = reference.random_graph(edit rng, node_count, spread)
  counts = reference.counts_by_cost(graph)

  ties = counts[0].1
  expect graph.big_cheapest_count() == ties
  expect (some(graph.cheapest_count()) catch _ { none }) == to_int(ties)

  var total = Nat.zero()
  for (_, count) in counts { total = total.add(count) }
  expect graph.big_count() == total
  expect (some(graph.count()) catch _ { none }) == to_int(total)

  var drawn = Set<List<Int>>(), costs = List<i128>()
  for tree in graph.trees() {
    expect model.is_tree_of(graph, tree) and not drawn.has(tree.edges)
    drawn.add(tree.edges)
    costs.push(tree.cost)
    if costs.size == 300 { break }
  }

  expect costs == first_costs(counts, 300)
}

test "the cheapest cost and the edges' roles are the reference's" (seed: u64) {
  var rng = random.new(seed)
  node_count = 20 + rng.below(60)
  spread = [1, 2, 3, 8, 1000][rng.below(5)]
  graph = reference.random_graph(edit rng, node_count, spread)
  expect graph.cheapest_tree()?.cost == reference.least_cost(node_count, graph.edges)
  expect graph.edge_roles() == reference.roles(graph)
}
