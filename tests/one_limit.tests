// One limit isn't a hard problem, so the steps that it takes mustn't grow with the graph.

import random
import spantrees { Edge, Graph }
import ./searches { Job, across_first_grid, ids_below }
import ./shapes

// Gives each edge twice, as a cheap cable and a dearer one, and limits the cheap ones.
fn with_two_cables(job: Job, most: Int, extra_for: fn(Int) -> Int) -> Job {
  var edges = List<Edge>()
  for id, edge in job.graph.edges {
    edges.extend([edge, Edge { ..edge, cost: edge.cost + extra_for(id) }])
  }

  cheap = ids_below(job.graph.edges.size).map(id => 2 * id)
  Job { graph: Graph.new(job.graph.node_count, edges) }.limited(cheap, most)
}

test "there's only so much of the cheap cable, in a grid of 200" {
  expect with_two_cables(across_first_grid(200), 20_000, _ => 1).run(2, 40).costs()
    == [59_998, 59_998]
}

test "only so many edges may run across a grid of 200" {
  job = across_first_grid(200).varied().limited(ids_below(39_800), 10_000)
  expect job.run(1, 40).costs() == [12_833_399]
}

// For one limit, the best penalty gives the exact cost. It's no more than the spread of the costs.
fn least_cost(job: Job, spread: Int) -> i128? {
  in_limit = Set.of(job.limits[0].edges)
  ids_below(spread + 1)
    .filter_map(penalty => {
      priced = job.costing((id, edge) => edge.cost + penalty * Int(in_limit.has(id)))
      (try priced.graph.cheapest_tree()).cost - penalty * job.limits[0].most
    })
    .max()
}

test "with any one limit and any ties, each tree takes few steps" (seed: u64) {
  var rng = random.new(seed)
  spread = 1 + rng.below(6)
  shape = match rng.below(3) {
    0 => across_first_grid(20)
    1 => searches.complete(40)
    else => Job { graph: shapes.bundles(List.filled(400, 2)) }
  }

  job = shape.costing((_, _) => rng.below(spread))
  edges = ids_below(job.graph.edges.size).filter(_ => rng.below(2) == 0)
  fewest = job.fewest_of(edges)
  limited = job.limited(edges, fewest + rng.below(1 + (job.graph.node_count - fewest) / 2))
  costs = limited.run(3, 150).costs()
  expect costs.size == 3 and costs.first() == least_cost(limited, spread)
}

// The best tree is alone at its cost, and the next ones each need two of thousands of tied swaps.
test "a limit that just covers the best savings is quick after the first tree too" {
  saving = each(3, 1_000_000)
  path = Job { graph: shapes.bundles(List.filled(4000, 1)) }
  job = with_two_cables(path, 2000, id => if id % 2 == 0 { saving } else { 1 })
  expect job.run(3, 150).costs() == [6000, 5999 + saving, 5999 + saving]
}
