import random
import spantrees { Draw, Edge, Graph, Tree, Trees, UnknownEdge }
import ./checking { Checked }
import ./model
import ./shapes

test "looking twice shows the same tree, which is then drawn once" {
  var trees = shapes.four_towns().trees()
  first = Tree { cost: 7, edges: [0, 1, 2] }
  expect trees.peek_within(1) == :tree(first) and trees.peek_within(1) == :tree(first)
  expect trees.next() == first and trees.next() == Tree { cost: 13, edges: [0, 2, 3] }
}

fn costs_up_to(edit trees: Trees, budget: Int) -> List<i128> {
  var costs = List<i128>()
  while trees.peek_within(1) is :tree(tree) and tree.cost <= budget {
    expect trees.next() == tree
    costs.push(tree.cost)
  }

  costs
}

test "the first tree that's over a budget is still there when the budget is raised" {
  var trees = shapes.four_towns().trees(), rest = List<i128>()
  expect costs_up_to(edit trees, 20) == [7, 13, 14, 19]
  expect trees.peek_within(1) == :tree(Tree { cost: 22, edges: [1, 2, 4] })
  expect costs_up_to(edit trees, 30) == [22, 25, 26, 28]
  expect trees.peek_within(1) is :tree(shown) and shown.cost == 35
  for tree in take trees { rest.push(tree.cost) }
  expect rest == [35, 37, 41, 42, 44, 49, 50, 52]
}

test "looks of one step get to a tree, and drawing it takes just one more" {
  var trees = shapes.four_towns().trees(), floors = List<i128>()
  trees.add_limit([0, 1, 2], 1)
  while trees.peek_within(1) is :not_yet(floor) { floors.push(floor) }
  expect not floors.is_empty() and floors.all(floor => 7 <= floor <= 25)

  first = Draw.tree(Tree { cost: 25, edges: [0, 3, 4] })
  expect trees.peek_within(1) == first and trees.next_within(1) == first
  expect trees.next()?.cost == 26
}

test "a look shows the last tree, and then that none is left" {
  var trees = shapes.four_towns().trees()
  for _ in 0..15 { _ = trees.next() }
  last = Tree { cost: 52, edges: [2, 4, 5] }
  expect trees.peek_within(1) == :tree(last) and trees.next() == last
  expect trees.peek_within(1) == :none_left and trees.next() is none
}

test "with no edges, two nodes show no tree, and one node shows one" {
  var apart = Graph.new(2, []).trees(), alone = Graph.new(1, []).trees()
  expect apart.peek_within(1) == :none_left
  empty = Tree { cost: 0, edges: [] }
  expect alone.peek_within(1) == :tree(empty)
  expect alone.next() == empty and alone.next() is none
}

test "with no limits, a look before every draw shows its tree, and keeps the order" (seed: u64) {
  for graph in [shapes.bundles([3])] + model.small_graphs(seed) {
    var trees = graph.trees()
    for tree in graph.trees() {
      expect trees.peek_within(1) == :tree(tree) and trees.next() == tree
    }

    expect trees.peek_within(1) == :none_left
  }
}

fn four_towns_with_first_edge(rule: spantrees.Rule) -> Trees {
  var edges = copy shapes.four_towns().edges
  edges[0].rule = rule
  Graph.new(4, edges).trees()
}

test "two listings can be merged by cost, with no spare trees" {
  var having = four_towns_with_first_edge(:required), lacking = four_towns_with_first_edge(:banned)
  var merged = List<Tree>()
  loop {
    drawn = match (having.peek_within(1), lacking.peek_within(1)) {
      (:tree(a), :tree(b)) => if a.cost <= b.cost { having.next() } else { lacking.next() }
      (:tree(_), _) => having.next()
      else => lacking.next()
    }

    merged.push(drawn else break)
  }

  expect merged.size == 16 and merged == shapes.four_towns().trees().list()
}

test "a look comes back from limits that are hard to see through" {
  graph = shapes.bipartite(20, 22)
  var trees = graph.trees()
  for node in 0..42 { trees.add_limit(shapes.edges_at(graph, node), 2) }
  look = trees.peek_within(1000)
  expect look == :none_left or (look is :not_yet(floor) and floor >= 41)
}

test "a limit drops the tree that was shown, if that breaks it" {
  var trees = shapes.four_towns().trees()
  expect trees.peek_within(1) == :tree(Tree { cost: 7, edges: [0, 1, 2] })
  trees.add_limit([0, 1], 1)
  expect trees.peek_within(1000) == :tree(Tree { cost: 13, edges: [0, 2, 3] })
  trees.add_limit([2], 0)
  expect (take trees).map(tree => tree.cost) == [25, 26, 41, 42, 49, 50]
}

test "a shown tree that keeps a new limit is still next, ahead of its ties and in one step" {
  var trees = shapes.bundles([3]).trees()
  :tree(shown) = trees.peek_within(1) else panic("there are three trees")
  others = [0, 1, 2].filter(id => shown.edges != [id])
  ruled_out = each(0, 1)
  trees.add_limit([others[ruled_out]], 0)
  expect trees.peek_within(1) == :tree(shown) and trees.next_within(1) == :tree(shown)
  expect (take trees).list() == [Tree { cost: 1, edges: [others[1 - ruled_out]] }]
}

test "a limit that's refused leaves the shown tree as it was" {
  var trees = shapes.four_towns().trees()
  look = trees.peek_within(1)
  expect trees.add_limit([0, 6], 0) fails UnknownEdge { edge: 6 }
  expect trees.next_within(1) == look
}

test "a limit on a copy drops the shown tree from just that copy" {
  var trees = shapes.four_towns().trees()
  expect trees.peek_within(1) is :tree(shown) and shown.cost == 7
  var stricter = copy trees
  stricter.add_limit([0], 0)
  expect stricter.next()?.cost == 14 and trees.next()?.cost == 7
}

test "ruling out the only tree after it's shown ends the listing" {
  var trees = Graph.new(2, [Edge { from: 0, to: 1, cost: 1 }]).trees()
  expect trees.peek_within(1) is :tree(_)
  trees.add_limit([0], 0)
  expect trees.peek_within(1) == :none_left and trees.next() is none
}

test "looks take the steps that draws would, and give the same floors and ties" (seed: u64) {
  var rng = random.new(seed)
  for graph in model.small_graphs(seed) + [shapes.complete(5)] {
    var drawn = graph.trees(), looked = graph.trees()
    loop {
      if rng.below(20) == 0 {
        limit = model.random_limit(edit rng, graph)
        drawn.add_limit(limit.edges, limit.most + 1)
        looked.add_limit(limit.edges, limit.most + 1)
      }

      steps = 1 + rng.below(3)
      draw = drawn.next_within(steps)
      expect looked.peek_within(steps) == draw
      if draw is :not_yet(_) { continue }
      expect looked.next_within(1) == draw
      if draw is :none_left { break }
    }
  }
}

test "with looks, draws and limits in any order, the answers suit the model" (seed: u64) {
  var rng = random.new(seed)
  for graph in model.small_graphs(seed) {
    var trees = Checked.new(graph)
    odds = 3 + rng.below(30)
    loop {
      while rng.below(odds) == 0 { trees.add_limit(model.random_limit(edit rng, graph)) }
      is_look = rng.below(3) > 0
      steps = 1 + rng.below(2)
      answer = if is_look { trees.peek_within(steps) } else { trees.next_within(steps) }
      if answer is :none_left { break }
    }
  }
}
