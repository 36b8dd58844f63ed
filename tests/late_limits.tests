// What a limit costs if it's added after many trees have been drawn.

import ./searches { Job, ids_below }

fn fifty() -> Job { searches.complete(50).varied() }

test "a late limit that no tree keeps ends the listing within two steps a tree" {
  var trees = fifty().graph.trees()
  for _ in 0..10_000 { _ = trees.next() }
  trees.add_limit(ids_below(1225), 48)
  expect trees.next_within(20_100) == :none_left
}

test "late limits that call for a path give the same cost, in a few steps a tree" {
  job = fifty().limited_at_each_node(2)
  expect job.run(1, 1000).costs() == [1861]
  expect job.run(1, 30_000, drawn: 10_000).costs() == [1861]
}
