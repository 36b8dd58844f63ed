// The unit of the costs, and where they start from, mustn't change how long a search takes.

import random
import ./searches { Job, hub }
import ./shapes

test "the hub is quick in any unit" {
  (near, far, cost) = each((1, 2, 68), (100, 200, 6800), (2, 4, 136), (1099, 1199, 45_761))
  job = hub(near, far)
  [tree] = job.run(1, 200).trees else panic("the search is too slow")
  expect tree.cost == cost and tree.edges.count(id => job.graph.edges[id].from == 0) == 10
}

test "an edge that's in no tree doesn't change the unit" {
  expect hub(100, 200).with_edge(1, 2, 201, :banned).run(1, 200).costs() == [6800]
  expect hub(100, 200).with_edge(1, 1, 201).run(1, 200).costs() == [6800]
}

test "in hundreds, the trees and the floors are still in the user's unit" {
  job = Job { graph: shapes.four_towns() }.costing((_, edge) => edge.cost * 100)
  var trees = job.graph.trees(), costs = List<i128>()
  trees.add_limit([0, 1, 2], 1)
  loop {
    match trees.next_within(1) {
      :tree(tree) => costs.push(tree.cost)
      :not_yet(floor) => if costs.is_empty() { expect 700 <= floor <= 2500 }
      :none_left => break
    }
  }

  expect costs == [2500, 2600, 2800, 4100, 4200, 4400, 4900, 5000, 5200]
}

test "in any unit, and beside any banned edge, the same steps give the same trees" (seed: u64) {
  var rng = random.new(seed)
  unit = 1 + rng.below(1 << rng.below(52))
  origin = rng.below(1 << 62) - (1 << 61)
  banned_cost = [Int.min_value(), Int.max_value(), origin + 1][rng.below(3)]
  job = searches.random_job(seed)
  changed =
    job.costing((_, edge) => origin + edge.cost * unit).with_edge(0, 1, banned_cost, :banned)

  plain = job.run(3, 300)
  run = changed.run(3, 300)
  expect run.steps == plain.steps and run.has_ended == plain.has_ended
  expect run.trees.map(tree => tree.edges) == plain.trees.map(tree => tree.edges)
}
