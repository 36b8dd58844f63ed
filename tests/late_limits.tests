// What a limit costs if it's added after many trees have been drawn.

import random
import ./searches { Job, ids_below }

fn fifty() -> Job { searches.complete(50).varied() }

test "a late limit that no tree keeps ends the listing in one step" {
  expect fifty().limited(ids_below(1225), 48).run(1, 1, drawn: 10_000).has_ended
}

test "late limits that call for a path give the same cost, in a few steps a tree" {
  job = fifty().limited_at_each_node(2)
  expect job.run(1, 1000).costs() == [1861]
  expect job.run(1, 30_000, drawn: 10_000).costs() == [1861]
}

test "late quotas that can't both be met end the listing at once" {
  job = fifty().limited(ids_below(600), 24).limited(ids_below(1225).filter(id => id >= 600), 24)
  expect job.run(1, 100, drawn: 10_000).has_ended
}

test "whatever came before it, a limit that no tree keeps takes one step" (seed: u64) {
  var rng = random.new(seed)
  job = searches.random_job(seed)
  var trees = job.graph.trees()
  for _ in 0..rng.below(300) { _ = trees.next() }
  for limit in job.limits[..rng.below(job.limits.size + 1)] {
    trees.add_limit(limit.edges, limit.most)
    for _ in 0..rng.below(10) { _ = trees.next_within(5) }
  }

  edges = ids_below(job.graph.edges.size).filter(_ => rng.below(20) > 0)
  fewest = job.fewest_of(edges)
  if fewest == 0 { return }
  trees.add_limit(edges, fewest - 1)
  expect trees.next_within(1) == :none_left
}

test "a limit that no tree keeps is found among hard ones that come after it" {
  job = fifty().limited(ids_below(1225), 48).limited_at_each_node(2)
  expect job.run(1, 51, drawn: 1000).has_ended
}

// The seeds are fixed, since the figure is only what's usual.
test "late limits that can be met usually take no more than two steps a tree" {
  job = searches.random_job(u64(each(0..40)))
  early = job.run(1, 2000)
  late = job.run(1, early.steps + 2 * 1000, drawn: 1000)
  expect late.trees.size == early.trees.size and late.has_ended == early.has_ended
}
