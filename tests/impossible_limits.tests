// Limits that no tree keeps have to end the listing promptly, whatever the costs.

import ./searches { complete, ids_below }

test "an impossible limit ends the listing beside a banned edge at the largest cost" {
  job = complete(12).limited(ids_below(66), 10).with_edge(0, 1, Int.max_value(), :banned)
  run = job.run(1, 30)
  expect run.has_ended and run.trees.is_empty()
}

test "an impossible limit ends the listing beside an optional edge at a huge cost" {
  job = complete(30).costing((id, _) => 1 + id % 2).limited(ids_below(435), 27)
  run = job.with_edge(0, 1, 1_000_000_000_000_000_000).run(1, 30)
  expect run.has_ended and run.trees.is_empty()
}
