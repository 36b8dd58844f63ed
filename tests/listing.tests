import spantrees { Edge, Graph, Tree }
import ./model
import ./shapes

test "a triangle's trees come out from the cheapest upward, and then there are no more" {
  var trees = Graph.new(3, [
    Edge { from: 0, to: 1, cost: 4 },
    Edge { from: 1, to: 2, cost: -1 },
    Edge { from: 2, to: 0, cost: 2 },
  ]).trees()

  expect trees.next() == Tree { cost: 1, edges: [1, 2] }
  expect trees.next() == Tree { cost: 3, edges: [0, 1] }
  expect trees.next() == Tree { cost: 6, edges: [0, 2] }
  expect trees.next() is none and trees.next() is none
}

test "identical parallel edges are different choices" {
  edge = Edge { from: 0, to: 1, cost: 5 }
  listed = Graph.new(2, [edge, edge, edge]).trees().map(tree => tree.edges)
  expect listed.sorted() == [[0], [1], [2]]
}

test "required edges that form a cycle leave no trees" {
  edge = Edge { from: 0, to: 1, cost: 5, rule: :required }
  expect Graph.new(2, [edge, each(edge, Edge { ..edge, to: 0 })]).trees().first() is none
}

test "a graph with no nodes or one node lists one tree" {
  expect Graph.new(each(0, 1), []).trees().list() == [Tree { cost: 0, edges: [] }]
}

test "costs don't overflow" {
  low = Edge { from: 0, to: 1, cost: Int.min_value() }
  high = Edge { ..low, cost: Int.max_value() }
  graph = Graph.new(3, [low, high, Edge { ..low, to: 2 }, Edge { ..high, to: 2 }])
  expect graph.trees().map(tree => tree.cost) == [-(i128(1) << 64), -1, -1, (i128(1) << 64) - 2]
}

test "a copy of a listing carries on by itself" {
  var trees = Graph.new(2, List.filled_by(3, cost => Edge { from: 0, to: 1, cost })).trees()
  _ = trees.next()
  var bookmark = copy trees
  expect trees.next()?.cost == 1 and trees.next()?.cost == 2
  expect bookmark.next()?.cost == 1
}

fn expect_model_listing(graph: Graph) {
  listed = graph.trees().list()
  expect listed.is_sorted_by(tree => tree.cost)
  expect listed.sorted_by(tree => tree.edges)
    == model.all_trees(graph).sorted_by(tree => tree.edges)
  expect listed.first() == graph.cheapest_tree()
}

test "the listing has each of the model's trees once, in order of cost" (seed: u64) {
  for graph in model.small_graphs(seed) { expect_model_listing(graph) }
}

test "the listing of a complete graph matches the model's, with many ties or few" {
  spread = each(1, 3, 101)
  var edges = List<Edge>()
  for to in 0..6 {
    for from in 0..to {
      edges.push(Edge { from, to, cost: (from * 37 + to * to * 11) % spread })
    }
  }

  expect_model_listing(Graph.new(6, edges))
}

// The spec doesn't say which order this is, so a change to the search may change the list. But a
// listing that depended on a random seed, an address or the machine wouldn't keep matching it.
test "trees of equal cost come in the same order on every run" {
  listed = shapes.complete(4).trees().map(tree => tree.edges.map(id => "{id}").join(""))
  expect listed.join(" ") == "013 123 023 134 014 024 145 015 035 045 345 234 025 124 235 125"
}

test "two listings of a graph agree, even when they're drawn in turn" (seed: u64) {
  for graph in model.small_graphs(seed) {
    var one = graph.trees(), other = graph.trees()
    while one.next() is some(tree) { expect other.next() == tree }
    expect other.next() is none
  }
}
