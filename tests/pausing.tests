import random
import spantrees { Draw, Graph, Steps, Tree, Trees }
import ./checking { Checked }
import ./model
import ./shapes

test "drawing a step at a time gives the same trees, with floors on the way" {
  var trees = shapes.four_towns().trees(), costs = List<i128>(), first_floors = List<i128>()
  trees.add_limit([0, 1, 2], 1)
  loop {
    match trees.next_within(1) {
      :tree(tree) => costs.push(tree.cost)
      :not_yet(floor) => if costs.is_empty() { first_floors.push(floor) }
      :none_left => break
    }
  }

  expect costs == [25, 26, 28, 41, 42, 44, 49, 50, 52]
  expect not first_floors.is_empty() and first_floors.all(floor => 7 <= floor <= 25)
  expect trees.next_within(1) == :none_left and trees.next() is none
}

test "a draw takes one step or more" {
  expect Steps.of(0) is none and Steps.of(-1) is none
  var trees = shapes.four_towns().trees()
  trees.add_limit([0, 1, 2], 1)
  expect trees.next_within(Int.max_value()) == :tree(Tree { cost: 25, edges: [0, 3, 4] })
}

test "with no limits, one step is always enough" (seed: u64) {
  for graph in model.small_graphs(seed) {
    var trees = graph.trees()
    for tree in graph.trees() { expect trees.next_within(1) == :tree(tree) }
    expect trees.next_within(1) == :none_left
  }
}

test "a draw comes back from limits that are hard to see through" {
  graph = shapes.bipartite(20, 22)
  var trees = graph.trees()
  for node in 0..42 { trees.add_limit(shapes.edges_at(graph, node), 2) }
  draw = trees.next_within(1000)
  expect draw == :none_left or (draw is :not_yet(floor) and floor >= 41)
}

test "repeating a limit at every pause doesn't hold a draw up" {
  var trees = shapes.four_towns().trees(), draw = Draw.not_yet(7)
  for _ in 0..1000 {
    trees.add_limit(each([0, 1, 2], [2, 1, 0]), 1)
    draw = trees.next_within(1)
    if draw is not :not_yet(_) { break }
  }

  expect draw is :tree(tree) and tree.cost == 25
}

test "a limit that's added after the end doesn't bring the search back" {
  var trees = shapes.four_towns().trees()
  trees.add_limit([0, 1, 2, 3, 4, 5], 2)
  expect trees.next() is none
  trees.add_limit([0, 1], 1)
  expect trees.next_within(1) == :none_left
}

test "a copy that's made during a pause takes limits of its own" {
  var trees = shapes.four_towns().trees()
  trees.add_limit([0, 1, 2], 1)
  expect trees.next_within(1) is :not_yet(_)
  var stricter = copy trees
  stricter.add_limit([3], 0)
  expect (take stricter).map(tree => tree.cost) == [49, 50, 52]
  expect (take trees).map(tree => tree.cost) == [25, 26, 28, 41, 42, 44, 49, 50, 52]
}

test "with pauses and limits in any order, the trees and floors suit the model" (seed: u64) {
  var rng = random.new(seed)
  for graph in model.small_graphs(seed) {
    var trees = Checked.new(graph)
    odds = 3 + rng.below(30)
    loop {
      while rng.below(odds) == 0 { trees.add_limit(model.random_limit(edit rng, graph)) }
      draw = if rng.below(8) > 0 { trees.next_within(1 + rng.below(2)) } else { trees.next() }
      if draw is :none_left { break }
    }

    trees.add_limit(model.random_limit(edit rng, graph))
    expect trees.next_within(1) == :none_left
  }
}

// Takes up to this many steps, but stops short of one that would give a tree.
fn pause_after(edit trees: Trees, steps: Int) {
  for _ in 0..steps {
    var ahead = copy trees
    if ahead.next_within(1) is not :not_yet(_) { return }
    trees = ahead
  }
}

test "ties come in the same order, even if limits are added during pauses" (seed: u64) {
  var rng = random.new(seed)
  for graph in model.small_graphs(seed) + [shapes.complete(5), shapes.grid(3, 3)] {
    var straight = graph.trees(), paused = graph.trees()
    for _ in 0..30 {
      while rng.below(4) == 0 {
        limit = model.random_limit(edit rng, graph)
        pause_after(edit paused, rng.below(10))
        straight.add_limit(limit.edges, limit.most + 1)
        paused.add_limit(limit.edges, limit.most + 1)
      }

      pause_after(edit paused, rng.below(3))
      expect paused.next() == straight.next()
    }
  }
}

// These limits take long enough that a pause often comes after some penalties have been tuned.
test "what was learned before a pause doesn't change the order after a new limit" (seed: u64) {
  var rng = random.new(seed), edges = copy shapes.complete(8).edges
  for edit edge in edges { edge.cost = min(edge.from, 3) + rng.below(2) }
  graph = Graph.new(8, edges)
  var straight = graph.trees(), paused = graph.trees()
  for node in 0..8 {
    straight.add_limit(shapes.edges_at(graph, node), 2)
    pause_after(edit paused, rng.below(40))
    paused.add_limit(shapes.edges_at(graph, node), 2)
    if rng.below(3) == 0 { expect paused.next() == straight.next() }
  }

  for _ in 0..5 { expect paused.next() == straight.next() }
}
