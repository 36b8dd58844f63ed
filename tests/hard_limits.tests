// Limits that rule out far too many trees to go through.

import random
import spantrees { Edge, Graph, Tree }
import ./model
import ./reference
import ./searches { Job, complete, ids_below }
import ./shapes

test "a limit on a cheap hub is seen through, whatever the costs and however many nodes have one" {
  (near, far) = each((1, 2), (1_000_003, 2_000_001), (Int.min_value(), Int.max_value()))
  job = complete(30).costing((_, edge) => if edge.from == 0 { near } else { far })
  expect job.limited_at([0], 2).run(1, 300).costs() == [i128(near) * 2 + i128(far) * 27]
  expect job.limited_at([0], 15).run(1, 300).costs() == [i128(near) * 15 + i128(far) * 14]
  if far < Int.max_value() {
    expect job.limited_at_each_node(2).run(1, 2000).costs() == [i128(near) * 2 + i128(far) * 27]
  }
}

// No hub's penalty can rise alone, since the next hub would take over.
test "limits on several hubs are seen through together" {
  job = complete(40).costing((_, edge) => if edge.from < 4 { edge.from + 1 } else { 9 })
  expect job.limited_at(ids_below(4), 5).run(1, 1000).costs() == [5 * (1 + 2 + 3 + 4) + 19 * 9]
}

test "a limit that leaves too few edges ends the listing at once" {
  var trees = shapes.complete(30).trees()
  trees.add_limit(ids_below(435), 28)
  expect trees.next_within(10) == :none_left
}

fn thousand_towns() -> Graph {
  var towns = List<(Int, Int)>(), x = 1, y = 1, edges = List<Edge>()
  for to in 0..1000 {
    x = x * 5 % 10007
    y = y * 7 % 10009
    for from, (other_x, other_y) in towns {
      cost = (x - other_x).pow(2) + (y - other_y).pow(2)
      if cost <= 360_000 { edges.push(Edge { from, to, cost }) }
    }

    towns.push((x, y))
  }

  Graph.new(1000, edges)
}

fn crowded_towns(graph: Graph, tree: Tree) -> List<Int> {
  var cables = List.filled(graph.node_count, 0)
  for id in tree.edges {
    cables[graph.edges[id].from] += 1
    cables[graph.edges[id].to] += 1
  }

  ids_below(cables.size).filter(town => cables[town] > 3)
}

test "a thousand towns can each be limited to three cables" {
  graph = thousand_towns()
  expect graph.edges.size == 5326 and graph.cheapest_tree()?.cost == 53_598_260
  expect Job { graph }.limited_at_each_node(3).run(1, 200).costs() == [53_689_044]
}

test "limiting towns only as trees fail there ends at the same cost" {
  graph = thousand_towns()
  at_a_time = each(1, 1000)
  var trees = graph.trees()
  loop {
    :tree(tree) = trees.next_within(200) else panic("the search is too slow")
    crowded = crowded_towns(graph, tree)
    if crowded.is_empty() {
      expect tree.cost == 53_689_044
      break
    }

    for town in crowded.first_items(at_a_time) { trees.add_limit(shapes.edges_at(graph, town), 3) }
  }
}

test "on larger graphs, limits give what's left by filtering a listing with none" (seed: u64) {
  var rng = random.new(seed)
  node_count = 8 + rng.below(12)
  spread = [2, 10, 1000, 1 << 50][rng.below(4)]
  graph = reference.random_graph(edit rng, node_count, spread)
  var plain = graph.trees(), left = List<Tree>()
  while left.size < 300 and plain.next() is some(tree) { left.push(tree) }

  // Below this cost, `left` has every tree.
  known = plain.next()?.cost else i128.max_value()
  var trees = graph.trees()
  for _ in 0..40 {
    drawn = trees.next() else break
    expect model.is_tree_of(graph, drawn) and left.all(tree => drawn.cost <= tree.cost)
    if drawn.cost >= known { return }
    expect left.has(drawn)
    left.retain(tree => tree != drawn)
    if rng.below(4) > 0 { continue }

    edges = ids_below(graph.edges.size).filter(_ => rng.below(3) == 0)
    limit = model.Limit { most: max(drawn.edges.count(id => edges.has(id)) - 1, 0), edges }
    trees.add_limit(limit.edges, limit.most)
    left.retain(tree => model.keeps_limit(tree, limit))
  }

  expect left.is_empty() or trees.next() is not none
}
