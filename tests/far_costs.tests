// A last resort or a favorite, which is marked by a far-off cost, mustn't make a search slow.

import ./searches { Job }
import ./shapes

fn towns() -> Job { searches.grid(20).varied().limited_at_each_node(3) }

test "the towns are quick beside one far-off cost" {
  expect towns().run(1, 200).costs() == [114_653]
  expect towns().with_edge(0, 1, -1_000_000_000, :banned).run(1, 200).costs() == [114_653]
  expect towns().with_edge(0, 1, -1_000_000_000).run(1, 200).costs() == [-999_885_348]
  expect towns().with_edge(0, 400, 1_000_000_000_000).run(1, 200).costs() == [1_000_000_114_653]
  expect towns().with_edge(0, 400, -1_000_000_000).run(1, 200).costs() == [-999_885_347]
}

test "a last resort comes last, and is exact" {
  far = 1_000_000_000_000_000_000
  job = Job { graph: shapes.four_towns() }.costing((id, edge) => if id == 5 {
    far
  } else {
    edge.cost
  })

  run = job.limited([0, 1, 2], 1).run(10, 1000)
  expect run.has_ended and run.costs()[..3] == [25, 26, 28]
  expect run.costs()[3..].map(cost => cost - far) == [9, 10, 12, 17, 18, 20]
}
