import random
import spantrees { Edge, Graph, NegativeMost, Tree, Trees, UnknownEdge }
import ./checking { Checked }
import ./model
import ./searches { Job }
import ./shapes

fn costs_left(edit trees: Trees) -> List<i128> {
  var costs = List<i128>()
  while trees.next() is some(tree) { costs.push(tree.cost) }
  costs
}

test "a limit rules trees out of its own listing, and nothing else" {
  graph = shapes.four_towns()
  var trees = graph.trees(), bookmark = copy trees
  trees.add_limit([0, 1, 2], 1)
  expect costs_left(edit trees) == [25, 26, 28, 41, 42, 44, 49, 50, 52]
  expect graph.count() == 16 and trees.graph.count() == 16
  expect graph.trees().first()?.cost == 7 and costs_left(edit bookmark).size == 16
}

test "limits can be added between draws, and after the last" {
  var trees = shapes.four_towns().trees()
  expect trees.next()?.cost == 7
  trees.add_limit([0, 1], 1)
  expect trees.next()?.cost == 13 and trees.next()?.cost == 14 and trees.next()?.cost == 22
  trees.add_limit([2], 0)
  expect costs_left(edit trees) == [25, 26, 41, 42, 49, 50]
  trees.add_limit([3], 0)
  expect trees.next() is none
}

test "a first limit after the last tree doesn't start the listing again" {
  var trees = shapes.four_towns().trees()
  expect costs_left(edit trees).size == 16
  trees.add_limit([3], 0)
  expect trees.next() is none
}

test "an edge that's named twice counts once, and a limit may have no edges" {
  var trees = shapes.four_towns().trees()
  trees.add_limit([0, 0, 1], 2)
  trees.add_limit([], 0)
  trees.add_limit([4, 5], Int.max_value())
  expect costs_left(edit trees) == [7, 13, 14, 19, 22, 25, 26, 28, 35, 37, 41, 42, 44, 49, 50, 52]
}

test "a limit that's refused changes nothing" {
  var trees = shapes.four_towns().trees()
  expect trees.add_limit([0, 6], 0) fails UnknownEdge { edge: 6 }
  expect trees.add_limit([0, -1], 0) fails UnknownEdge { edge: -1 }
  expect trees.add_limit([0], -1) fails NegativeMost { most: -1 }
  expect trees.next()?.cost == 7 and costs_left(edit trees).size == 15
}

test "a refusal says what's wrong, and names the first unknown edge before a negative most" {
  var trees = shapes.four_towns().trees()
  expect refusal_of(edit trees, [6], 0) == "edge 6 isn't in the graph"
  expect refusal_of(edit trees, [0], -1) == "a limit's most can't be negative, and this one is -1"
  expect refusal_of(edit trees, [7, 6], -1) == "edge 7 isn't in the graph"
  expect trees.next()?.cost == 7
}

fn refusal_of(edit trees: Trees, edges: [Int], most: Int) -> Text? {
  trees.add_limit(edges, most) catch e { return "{e}" }
  none
}

test "a listing with no trees still refuses a bad limit" {
  var trees = Graph.new(3, [Edge { from: 0, to: 1, cost: 1 }]).trees()
  expect trees.add_limit([1], 0) fails UnknownEdge { edge: 1 }
  trees.add_limit([0], 0)
  expect trees.next() is none
}

test "a required edge counts toward a limit, and a banned one doesn't" {
  graph = Graph.new(4, [
    Edge { from: 0, to: 1, cost: 5, rule: :required },
    Edge { from: 1, to: 2, cost: 2 },
    Edge { from: 0, to: 2, cost: 2 },
    Edge { from: 2, to: 3, cost: 1, rule: :banned },
    Edge { from: 2, to: 3, cost: 3 },
    Edge { from: 0, to: 3, cost: 4 },
  ])

  var trees = graph.trees(), impossible = graph.trees()
  trees.add_limit([0, 2, 3], 1)
  expect (take trees).list() == [
    Tree { cost: 10, edges: [0, 1, 4] },
    Tree { cost: 11, edges: [0, 1, 5] },
    Tree { cost: 12, edges: [0, 4, 5] },
  ]

  impossible.add_limit([0], 0)
  expect impossible.next() is none
}

test "an edge from a node to itself counts for nothing" {
  loop_edge = Edge { from: 0, to: 0, cost: -1 }
  var trees = Graph.new(1, [loop_edge]).trees()
  trees.add_limit([0], 0)
  expect (take trees).list() == [Tree { cost: 0, edges: [] }]
}

test "a tree that ties with one that was drawn is neither lost nor repeated" {
  var trees = shapes.bundles([3]).trees()
  first = trees.next() else panic("there are three trees")
  others = [0, 1, 2].filter(id => first.edges != [id])
  ruled_out = each(0, 1)
  trees.add_limit([others[ruled_out]], 0)
  expect (take trees).list() == [Tree { cost: 1, edges: [others[1 - ruled_out]] }]
}

// No more than one cable may end at town 0.
fn with_one_cable_at_first_town(graph: Graph) -> Trees {
  var trees = graph.trees()
  trees.add_limit([0, 1, 2], 1)
  trees
}

fn four_towns_costing(cost_of: fn(Int) -> Int) -> Graph {
  Job { graph: shapes.four_towns() }.costing((_, edge) => cost_of(edge.cost)).graph
}

test "`first_where` only looks among the trees that keep the limits" {
  graph = shapes.four_towns()
  expect with_one_cable_at_first_town(graph).first_where(tree => tree.edges.has(5))
    == Tree { cost: 41, edges: [0, 3, 5] }
  expect with_one_cable_at_first_town(graph).first_where(tree => tree.cost < 25) is none
}

test "with a limit, negative costs still come from the cheapest upward" {
  var trees = with_one_cable_at_first_town(four_towns_costing(cost => -cost))
  expect costs_left(edit trees) == [-52, -50, -49, -44, -42, -41, -28, -26, -25]
}

test "with a limit, trees of equal cost come in the same order on every run" {
  listed = with_one_cable_at_first_town(four_towns_costing(_ => 1)).list()
  expect listed.all(tree => tree.cost == 3)
  expect listed.map(tree => tree.edges) == [
    [0, 3, 4],
    [0, 4, 5],
    [1, 4, 5],
    [2, 4, 5],
    [0, 3, 5],
    [1, 3, 5],
    [2, 3, 5],
    [1, 3, 4],
    [2, 3, 4],
  ]
}

test "with no optional edge, a limit keeps the only tree or rules it out" {
  graph = Graph.new(3, [
    Edge { from: 0, to: 1, cost: 5, rule: :required },
    Edge { from: 1, to: 2, cost: 7, rule: :required },
    Edge { from: 0, to: 2, cost: 1, rule: :banned },
  ])

  var loose = graph.trees(), tight = graph.trees()
  loose.add_limit([0, 1, 2], 2)
  tight.add_limit([0, 1, 2], 1)
  expect costs_left(edit loose) == [12] and tight.next() is none
}

test "a graph with no nodes only takes a limit of no edges, and keeps its one tree" {
  var trees = Graph.new(0, []).trees()
  trees.add_limit([], 0)
  expect trees.add_limit([0], 0) fails UnknownEdge { edge: 0 }
  empty = Tree { cost: 0, edges: [] }
  expect trees.peek_within(1) == :tree(empty)
  expect trees.next_within(1) == :tree(empty) and trees.next_within(1) == :none_left
}

test "whenever limits are added, each tree is a cheapest that the model has left" (seed: u64) {
  var rng = random.new(seed)
  for graph in model.small_graphs(seed) {
    var trees = Checked.new(graph)
    odds = 2 + rng.below(12)
    loop {
      while rng.below(odds) == 0 { trees.add_limit(model.random_limit(edit rng, graph)) }
      if trees.next() is :none_left { break }
    }
  }
}
