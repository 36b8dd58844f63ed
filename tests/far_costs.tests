// A last resort or a favorite, which is marked by a far-off cost, mustn't make a search slow.

import random
import ./checking { Checked }
import ./model
import ./searches { Job, hub, ids_below }
import ./shapes

fn towns() -> Job {
  searches.across_first_grid(20).varied().limited_at_each_node(3)
}

test "the towns are quick beside one far-off cost" {
  expect towns().run(1, 200).costs() == [114_653]
  expect towns().with_edge(0, 1, -1_000_000_000, :banned).run(1, 200).costs() == [114_653]
  expect towns().with_edge(0, 1, -1_000_000_000).run(1, 200).costs() == [-999_885_348]
  expect towns().with_edge(0, 400, 1_000_000_000_000).run(1, 200).costs() == [1_000_000_114_653]
  expect towns().with_edge(0, 400, -1_000_000_000).run(1, 200).costs() == [-999_885_347]
}

test "a last resort comes last, and is exact" {
  far = 1_000_000_000_000_000_000
  job = Job { graph: shapes.four_towns() }.costing((id, edge) => if id == 5 {
    far
  } else {
    edge.cost
  })

  run = job.limited([0, 1, 2], 1).run(10, 1000)
  expect run.has_ended and run.costs()[..3] == [25, 26, 28]
  expect run.costs()[3..].map(cost => cost - far) == [9, 10, 12, 17, 18, 20]
}

test "the towns are quick if a limit calls for a last resort" {
  far = each(1_000_000, Int.max_value())
  job = towns().limited(ids_below(760), 398).with_edge(0, 399, far)
  expect job.run(1, 500).costs() == [i128(far) + 113_904]
}

test "a far-off cost doesn't hide the unit of the others" {
  far = each(999, 999_999, 1_000_000_001, Int.max_value())
  job = hub(100, 200)
  expect job.with_edge(1, 2, far).run(1, 300).costs() == [6800]
  expect job.with_edge(1, 2, -far).run(1, 300).costs() == [i128(-far) + 6600]
  expect job.with_edge(0, 40, far).run(1, 300).costs() == [i128(far) + 6800]
}

test "nor do many, even if they form cycles or a limit calls for some" {
  far = each(999_999, Int.max_value())
  var favorites = hub(100, 200), last_resorts = hub(100, 200).limited(ids_below(780), 36)
  for node in 1..30 {
    favorites = favorites.with_edge(1 + node % 3, 4 + node % 4, -far)
    last_resorts = last_resorts.with_edge(node, node + 1, far)
  }

  expect favorites.run(1, 300).costs() == [i128(-far) * 6 + 5600]
  expect last_resorts.run(1, 300).costs() == [i128(far) * 3 + 6200]
}

// The seeds are fixed, since any change to a hard search can happen to make it several times
// slower.
test "a far-off cost takes about the steps that an ordinary one would" {
  job = searches.random_job(u64(each(0..40))).costing((_, edge) => edge.cost * 100)
  last = job.graph.node_count - 1
  for to in [last, last + 1] {
    for far in [1_000_000_001, -1_000_000_001, Int.max_value(), Int.min_value()] {
      // This is just outside the other costs, so it puts the same edges in the cheapest trees.
      near = job.with_edge(0, to, if far > 0 { 100_000 } else { -100 }).run(1, 2000)
      run = job.with_edge(0, to, far).run(1, 100 + 5 * near.steps)
      expect run.trees.size == near.trees.size and run.has_ended == near.has_ended
    }
  }
}

test "with round costs and far-off ones, the trees and floors suit the model" (seed: u64) {
  var rng = random.new(seed)
  fars = [999_999, -999_999, 1_000_001, Int.max_value(), Int.min_value()]
  for small in model.small_graphs(seed) + [shapes.complete(5)] {
    graph = Job { graph: small }.costing((_, _) => if rng.below(6) == 0 {
      fars[rng.below(5)]
    } else {
      100 * rng.below(3)
    }).graph

    var trees = Checked.new(graph)
    for _ in 0..1 + rng.below(3) { trees.add_limit(model.random_limit(edit rng, graph)) }
    while trees.next_within(1) is not :none_left {}
  }
}

// These limits can only be met with the last resort, though penalties pay for just a part of it.
test "a last resort that several limits call for together is quick" {
  job = searches.random_job(each(5528, 8850, 9790, 10_592, 14_725))
  expect job.run(1, 100).has_ended
  dear = job.with_edge(0, job.graph.node_count - 1, 1_000_000_000)
  expect dear.run(1, 500).costs() is [cost] and cost >= 1_000_000_000
}
