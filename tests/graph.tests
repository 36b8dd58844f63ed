import spantrees { Edge, Graph, Tree, UnknownNode }
import ./model

test "an edge to a node that doesn't exist is refused, even if it's banned" {
  fine = Edge { from: 0, to: 1, cost: 1 }
  expect Graph.new(2, [fine, Edge { ..fine, to: 2 }]) fails UnknownNode { edge: 1, node: 2 }
  expect Graph.new(2, [Edge { ..fine, from: -1, rule: :banned }]) fails UnknownNode {
    edge: 0,
    node: -1,
  }

  expect "{UnknownNode { edge: 1, node: 2 }}" == "edge 1 ends at node 2, which isn't in the graph"
}

test "the cheapest tree takes a dear required edge, and leaves a cheap banned one" {
  graph = Graph.new(3, [
    Edge { from: 0, to: 1, cost: 1, rule: :banned },
    Edge { from: 0, to: 1, cost: 3 },
    Edge { from: 0, to: 2, cost: 2 },
    Edge { from: 1, to: 2, cost: 9, rule: :required },
  ])

  expect graph.cheapest_tree() == Tree { cost: 11, edges: [2, 3] }
}

test "a graph with no nodes or one node has a tree with no edges" {
  expect Graph.new(each(0, 1), []).cheapest_tree() == Tree { cost: 0, edges: [] }
}

test "a huge number of nodes with too few edges has no tree" {
  graph = Graph.new(1 << 50, [Edge { from: 0, to: (1 << 50) - 1, cost: 1 }])
  expect graph.cheapest_tree() is none
}

test "the cheapest tree is one of the model's" (seed: u64) {
  for graph in model.small_graphs(seed) {
    cheapest = model.cheapest_trees(graph)
    match graph.cheapest_tree() {
      some(tree) => expect cheapest.has(tree)
      none => expect cheapest.is_empty()
    }
  }
}
