// Limits that no tree keeps have to end the listing promptly, whatever the costs.

import random
import ./searches { complete, ids_below }

test "an impossible limit ends the listing beside a banned edge at the largest cost" {
  job = complete(12).limited(ids_below(66), 10).with_edge(0, 1, Int.max_value(), :banned)
  run = job.run(1, 30)
  expect run.has_ended and run.trees.is_empty()
}

test "an impossible limit ends the listing beside an optional edge at a huge cost" {
  job = complete(30).costing((id, _) => 1 + id % 2).limited(ids_below(435), 27)
  run = job.with_edge(0, 1, 1_000_000_000_000_000_000).run(1, 30)
  expect run.has_ended and run.trees.is_empty()
}

test "whatever the costs, a limit that's one too tight ends the listing at once" (seed: u64) {
  var rng = random.new(seed)
  extremes = [Int.min_value(), Int.max_value(), 1 << rng.below(63), -(1 << rng.below(63))]
  odds = 1 + rng.below(50)
  graph = searches.random_job(seed).graph
  job = searches.Job { graph }.costing((_, edge) => {
    if rng.below(odds) == 0 { extremes[rng.below(4)] } else { edge.cost }
  })

  edges = ids_below(graph.edges.size).filter(_ => rng.below(20) > 0)
  fewest = job.fewest_of(edges)
  expect job.limited(edges, fewest).run(1, 100_000).trees.size == 1
  if fewest == 0 { return }

  run = job.limited(edges, fewest - 1).run(1, 30)
  expect run.has_ended and run.trees.is_empty()
}

test "two quotas that can't both be met end the listing beside a huge cost" {
  job = complete(30)
    .costing((id, _) => 1 + id % 2)
    .limited(ids_below(200), 13)
    .limited(ids_below(435).filter(id => id >= 200), 14)
  expect job.with_edge(0, 1, each(3, Int.max_value(), Int.min_value())).run(1, 50).has_ended
}
