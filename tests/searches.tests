// Graphs with limits, and a way to count the steps that they take. Counting steps makes a slow
// search fail, however fast the machine is.

import spantrees { Edge, Graph, Rule, Tree, Trees }
import ./model { Limit }
import ./shapes

pub data Job { graph: Graph, limits: List<Limit> = [] }

// What a listing gave, and how many steps that took.
pub data Run { trees: List<Tree> = [], steps: Int = 0, has_ended: Bool = false }

pub fn Run.costs(self) -> List<i128> { @trees.map(tree => tree.cost) }

// Adds the limits after `drawn` trees, and then draws up to `count` more in up to this many steps.
pub fn Job.run(self, count: Int, steps: Int, drawn: Int = 0) -> Run {
  var trees = @graph.trees(), run = Run {}
  for _ in 0..drawn { _ = trees.next() }
  for limit in @limits { trees.add_limit(limit.edges, limit.most) }
  while run.trees.size < count and run.steps < steps and not run.has_ended {
    run.steps += 1
    match trees.next_within(1) {
      :tree(tree) => run.trees.push(tree)
      :none_left => run.has_ended = true
      :not_yet(_) => {}
    }
  }

  run
}

pub fn Job.limited(self, edges: List<Int>, most: Int) -> Job {
  Job { ..self, limits: @limits + [Limit { edges, most }] }
}

// The edge comes last, and is in no limit. It may end at a new node.
pub fn Job.with_edge(self, from: Int, to: Int, cost: Int, rule: Rule = :optional) -> Job {
  node_count = max(@graph.node_count, max(from, to) + 1)
  Job { ..self, graph: Graph.new(node_count, @graph.edges + [Edge { from, to, cost, rule }]) }
}

// Gives each edge a new cost, from its id and what it was.
pub fn Job.costing(self, cost_of: fn(Int, Edge) -> Int) -> Job {
  var edges = copy @graph.edges
  for id, edit edge in edges { edge.cost = cost_of(id, edge) }
  Job { ..self, graph: Graph.new(@graph.node_count, edges) }
}

pub fn ids_below(count: Size) -> List<Int> { List.filled_by(count, id => id) }

pub fn complete(node_count: Size) -> Job { Job { graph: shapes.complete(node_count) } }
