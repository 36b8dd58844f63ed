// One limit isn't a hard problem, so the steps that it takes mustn't grow with the graph.

import spantrees { Edge, Graph }
import ./searches { Job, grid, ids_below }

// Gives each edge twice, as a cheap cable and a dearer one, and limits the cheap ones.
fn with_two_cables(job: Job, most: Int, extra_for: fn(Int) -> Int) -> Job {
  var edges = List<Edge>()
  for id, edge in job.graph.edges {
    edges.extend([edge, Edge { ..edge, cost: edge.cost + extra_for(id) }])
  }

  cheap = ids_below(job.graph.edges.size).map(id => 2 * id)
  Job { graph: Graph.new(job.graph.node_count, edges) }.limited(cheap, most)
}

test "there's only so much of the cheap cable, in a grid of 200" {
  expect with_two_cables(grid(200), 20_000, _ => 1).run(2, 40).costs() == [59_998, 59_998]
}

test "only so many edges may run across a grid of 200" {
  job = grid(200).varied().limited(ids_below(39_800), 10_000)
  expect job.run(1, 40).costs() == [12_833_399]
}
