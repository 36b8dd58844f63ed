import big { Integer, Nat }
import random
import spantrees { Edge, Graph, TooManyTrees }
import ./model
import ./reference
import ./shapes

fn nat(number: Int) -> Nat { Nat.from_u64(u64(number)) }

test "the counts are the model's" (seed: u64) {
  for graph in model.small_graphs(seed) {
    all = model.all_trees(graph).size
    cheapest = model.cheapest_trees(graph).size
    expect graph.count() == all and graph.big_count() == nat(all)
    expect graph.cheapest_count() == cheapest and graph.big_cheapest_count() == nat(cheapest)
  }
}

test "a graph with no nodes or one node counts one tree" {
  graph = Graph.new(each(0, 1), [])
  expect graph.big_count() == nat(1) and graph.big_cheapest_count() == nat(1)
}

test "a complete graph's count follows Cayley's formula" {
  nodes = each(2, 3, 16, 17, 18, 40)
  expect shapes.complete(nodes).big_count() == nat(nodes).pow(nodes - 2)
}

test "a complete bipartite graph's count follows Scoins's formula" {
  left = each(1, 2, 9)
  expect shapes.bipartite(left, 70).big_count() == nat(left).pow(69).mul(nat(70).pow(left - 1))
}

test "square grids have their published counts (OEIS A007341)" {
  expect shapes.grid(4, 4).big_count() == nat(100_352)
  expect "{shapes.grid(8, 8).big_count()}" == "126231322912498539682594816"
}

test "the counts of many blocks are multiplied" {
  expect shapes.bundles(List.filled(101, 3)).big_count() == nat(3).pow(101)
}

test "a complete graph's count overflows from 18 nodes" {
  expect shapes.complete(17).count() == 2_862_423_051_509_815_793
  expect shapes.complete(each(18, 100)).count() fails TooManyTrees {}
  expect shapes.complete(each(18, 100)).cheapest_count() fails TooManyTrees {}
  expect "{TooManyTrees {}}" == "the number of trees overflows an Int"
}

test "the largest Int is counted, and one more overflows" {
  // The prime factors of 2^63 - 1.
  expect shapes.bundles([7, 7, 73, 127, 337, 92_737, 649_657]).count() == Int.max_value()
  expect shapes.bundles(List.filled(62, 2)).count() == 1 << 62
  expect shapes.bundles(List.filled(63, 2)).count() fails TooManyTrees {}
}

// A tree of this ring leaves out one of its seven steps, so there are size^5 * (size + 6). It's one
// block, and the quick bound that detects overflow is within 1% of that.
fn thick_ring(size: Size) -> Graph {
  Graph.new(7, shapes.bundles(List.filled(6, size)).edges + [Edge { from: 6, to: 0, cost: 1 }])
}

test "a single block's count that only just fits isn't taken for an overflow" {
  expect thick_ring(1447).count() == 1447.pow(5) * 1453
  expect thick_ring(1447).cheapest_count() == 1447.pow(5) * 1453
  expect thick_ring(1448).count() fails TooManyTrees {}
  expect thick_ring(1448).big_count() == nat(1448).pow(5).mul(nat(1454))
}

test "a graph that isn't connected counts none, however many trees its pieces have" {
  graph = Graph.new(31, shapes.complete(30).edges)
  expect graph.count() == 0 and graph.cheapest_count() == 0
}

// Kirchhoff's determinant of the whole Laplacian.
fn plain_count(graph: Graph) -> Nat {
  var laplacian = List.filled(graph.node_count, List.filled(graph.node_count, 0))
  for Edge { from, to, .. } in graph.edges {
    laplacian[from][from] += 1
    laplacian[to][to] += 1
    laplacian[from][to] -= 1
    laplacian[to][from] -= 1
  }

  reference.last_minor(laplacian.map(row => row.map(Integer.from_int)))
}

test "a count that's too large to list equals a plain determinant" (seed: u64) {
  var rng = random.new(seed), ends = List<(Int, Int)>()
  node_count = 10 + rng.below(25)
  for node in 1..node_count { ends.push((node, rng.below(node))) }
  for _ in 0..rng.below(100) {
    pair = (rng.below(node_count), rng.below(node_count))
    ends.append(List.filled(1 + rng.below(4), pair))
  }

  graph = shapes.graph_of(node_count, ends)
  expected = plain_count(graph)
  expect graph.big_count() == expected
  expect (some(graph.count()) catch _ { none }) == expected.to_integer().to_int()
}

test "a graph that's too large for the model lists as many different trees as it counts" (
  seed: u64,
) {
  var rng = random.new(seed), edges = copy shapes.grid(4, 3).edges
  for edit edge in edges { edge.cost = rng.below(3) }
  edges[rng.below(edges.size)].rule = :required
  edges[rng.below(edges.size)].rule = :banned
  graph = Graph.new(12, edges)

  trees = graph.trees().list()
  expect trees.is_sorted_by(tree => tree.cost)
  expect trees.size == graph.count() and Set.of(trees.map(tree => tree.edges)).size == trees.size
  expect trees.count(tree => tree.cost == trees[0].cost) == graph.cheapest_count()
}
