import big { Integer, Nat }
import random
import spantrees { Edge, Graph }
import ./model
import ./shapes

fn nat(number: Int) -> Nat { Nat.from_u64(u64(number)) }

test "the counts are the model's" (seed: u64) {
  for graph in model.small_graphs(seed) {
    expect graph.big_count() == nat(model.all_trees(graph).size)
    expect graph.big_cheapest_count() == nat(model.cheapest_trees(graph).size)
  }
}

test "a graph with no nodes or one node counts one tree" {
  graph = Graph.new(each(0, 1), [])
  expect graph.big_count() == nat(1) and graph.big_cheapest_count() == nat(1)
}

test "a complete graph's count follows Cayley's formula" {
  nodes = each(2, 3, 16, 17, 18, 40)
  expect shapes.complete(nodes).big_count() == nat(nodes).pow(nodes - 2)
}

test "a complete bipartite graph's count follows Scoins's formula" {
  left = each(1, 2, 9)
  expect shapes.bipartite(left, 70).big_count() == nat(left).pow(69).mul(nat(70).pow(left - 1))
}

test "square grids have their published counts (OEIS A007341)" {
  expect shapes.grid(4, 4).big_count() == nat(100_352)
  expect "{shapes.grid(8, 8).big_count()}" == "126231322912498539682594816"
}

test "the counts of many blocks are multiplied" {
  expect shapes.bundles(List.filled(101, 3)).big_count() == nat(3).pow(101)
}

// Kirchhoff's determinant of the whole Laplacian, by Bareiss's method. The graph is connected.
fn plain_count(graph: Graph) -> Nat {
  var laplacian = List.filled(graph.node_count, List.filled(graph.node_count, 0))
  for Edge { from, to, .. } in graph.edges {
    laplacian[from][from] += 1
    laplacian[to][to] += 1
    laplacian[from][to] -= 1
    laplacian[to][from] -= 1
  }

  var rows = laplacian.map(row => row.map(Integer.from_int)), minor = Integer.from_int(1)
  for k in 0..graph.node_count - 1 {
    for i in k + 1..graph.node_count {
      for j in k + 1..graph.node_count {
        cross = rows[i][j].mul(rows[k][k]).sub(rows[i][k].mul(rows[k][j]))
        rows[i][j] = (cross.div_rem_floor(minor) else panic("a minor is positive")).quotient
      }
    }

    minor = rows[k][k]
  }

  minor.magnitude
}

test "a count that's too large to list equals a plain determinant" (seed: u64) {
  var rng = random.new(seed), ends = List<(Int, Int)>()
  node_count = 10 + rng.below(25)
  for node in 1..node_count { ends.push((node, rng.below(node))) }
  for _ in 0..rng.below(100) {
    pair = (rng.below(node_count), rng.below(node_count))
    ends.append(List.filled(1 + rng.below(4), pair))
  }

  graph = shapes.graph_of(node_count, ends)
  expect graph.big_count() == plain_count(graph)
}
