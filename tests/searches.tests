// Graphs with limits, and a way to count the steps that they take. Counting steps makes a slow
// search fail, however fast the machine is.

import random
import spantrees { Edge, Graph, Rule, Tree, Trees }
import ./model { Limit }
import ./shapes

pub data Job { graph: Graph, limits: List<Limit> = [] }

// What a listing gave, and how many steps that took.
pub data Run { trees: List<Tree> = [], steps: Int = 0, has_ended: Bool = false }

pub fn Run.costs(self) -> List<i128> { @trees.map(tree => tree.cost) }

// Adds the limits after `drawn` trees, and then draws up to `count` more in up to this many steps.
pub fn Job.run(self, count: Int, steps: Int, drawn: Int = 0) -> Run {
  var trees = @graph.trees(), run = Run {}
  for _ in 0..drawn { _ = trees.next() }
  for limit in @limits { trees.add_limit(limit.edges, limit.most) }
  while run.trees.size < count and run.steps < steps and not run.has_ended {
    run.steps += 1
    match trees.next_within(1) {
      :tree(tree) => run.trees.push(tree)
      :none_left => run.has_ended = true
      :not_yet(_) => {}
    }
  }

  run
}

pub fn Job.limited(self, edges: List<Int>, most: Int) -> Job {
  Job { ..self, limits: @limits + [Limit { edges, most }] }
}

// Gives each of these nodes a limit on its edges.
pub fn Job.limited_at(self, nodes: [Int], most: Int) -> Job {
  added = nodes.map(node => Limit { edges: shapes.edges_at(@graph, node), most })
  Job { ..self, limits: @limits + added }
}

pub fn Job.limited_at_each_node(self, most: Int) -> Job {
  @limited_at(ids_below(@graph.node_count), most)
}

// The edge comes last, and is in no limit. It may end at a new node.
pub fn Job.with_edge(self, from: Int, to: Int, cost: Int, rule: Rule = :optional) -> Job {
  node_count = max(@graph.node_count, max(from, to) + 1)
  Job { ..self, graph: Graph.new(node_count, @graph.edges + [Edge { from, to, cost, rule }]) }
}

// Gives each edge a new cost, from its id and what it was.
pub fn Job.costing(self, cost_of: fn(Int, Edge) -> Int) -> Job {
  var edges = copy @graph.edges
  for id, edit edge in edges { edge.cost = cost_of(id, edge) }
  Job { ..self, graph: Graph.new(@graph.node_count, edges) }
}

pub fn ids_below(count: Size) -> List<Int> { List.filled_by(count, id => id) }

pub fn complete(node_count: Size) -> Job { Job { graph: shapes.complete(node_count) } }

// Unlike `shapes.grid`, this numbers all the edges that run across before those that run down.
pub fn across_first_grid(side: Size) -> Job {
  nodes = ids_below(side * side)
  across = nodes.filter(node => node % side > 0).map(node => (node - 1, node))
  down = nodes.filter(node => node >= side).map(node => (node - side, node))
  Job { graph: shapes.graph_of(side * side, across + down) }
}

pub fn Job.varied(self) -> Job { @costing((id, _) => 1 + id * id % 997) }

// Each cheap edge is in two of the three limits, so penalties alone would allow 10.5 of them.
pub fn hub(near: Int, far: Int) -> Job {
  var job = complete(40).costing((_, edge) => if edge.from == 0 { near } else { far })
  spokes = shapes.edges_at(job.graph, 0)
  for skipped in 0..3 {
    job = job.limited(spokes.filter(id => job.graph.edges[id].to % 3 != skipped), 7)
  }

  job
}

// Returns a grid or a complete graph with costs below 1,000. Its limits are quotas, overlapping
// sets, nodes' edges or pairs, and most of them rule out its cheapest tree.
pub fn random_job(seed: u64) -> Job {
  var rng = random.new(seed)
  spread = [2, 3, 10, 1000][rng.below(4)]
  shape = if rng.below(2) == 0 {
    across_first_grid(4 + rng.below(6))
  } else {
    complete(8 + rng.below(12))
  }

  var job = shape.costing((_, _) => rng.below(spread))
  ids = ids_below(job.graph.edges.size)
  cheapest = job.graph.cheapest_tree()?.edges else panic("the graph is connected")
  kind = rng.below(4)
  count = 1 + rng.below(if kind < 2 { 4 } else { 12 })
  for at in 0..count {
    edges: List<Int> = match kind {
      0 => ids.filter(id => id % (count + 1) == at)
      1 => ids.filter(_ => rng.below(3) == 0)
      2 => shapes.edges_at(job.graph, rng.below(job.graph.node_count))
      else => [cheapest[rng.below(cheapest.size)], cheapest[rng.below(cheapest.size)]]
    }

    share = edges.count(id => cheapest.has(id)) * (50 + rng.below(50)) / 100
    job = job.limited(edges, [share, share, 2, 1][kind])
  }

  job
}

// The fewest of these edges that a tree can have.
pub fn Job.fewest_of(self, edges: [Int]) -> Int {
  counted = Set.of(edges)
  tree = @costing((id, _) => Int(counted.has(id))).graph.cheapest_tree()
  Int(tree?.cost else panic("the graph has a tree"))
}
