// Families of graphs whose numbers of spanning trees are known. Every edge costs 1, except in
// `four_towns`.

import spantrees { Edge, Graph }

pub fn graph_of(node_count: Size, ends: [(Int, Int)]) -> Graph {
  edges = ends.map(((from, to)) => Edge { from, to, cost: 1 })
  Graph.new(node_count, edges) catch _ { panic("the edges end at the graph's nodes") }
}

pub fn complete(node_count: Size) -> Graph {
  var ends = List<(Int, Int)>()
  for to in 0..node_count {
    for from in 0..to { ends.push((from, to)) }
  }

  graph_of(node_count, ends)
}

pub fn bipartite(left: Size, right: Size) -> Graph {
  graph_of(left + right, List.filled_by(left * right, at => (at % left, left + at / left)))
}

pub fn grid(width: Size, height: Size) -> Graph {
  var ends = List<(Int, Int)>()
  for node in 0..width * height {
    if node % width > 0 { ends.push((node - 1, node)) }
    if node >= width { ends.push((node - width, node)) }
  }

  graph_of(width * height, ends)
}

// A path with this many parallel edges at each step, so that its count is their product.
pub fn bundles(sizes: [Size]) -> Graph {
  var ends = List<(Int, Int)>()
  for node, size in sizes { ends.append(List.filled(size, (node, node + 1))) }
  graph_of(sizes.size + 1, ends)
}

// No two sets of its edges cost the same.
pub fn four_towns() -> Graph {
  ends = [(0, 1), (0, 2), (0, 3), (1, 2), (1, 3), (2, 3)]
  Graph.new(4, List.filled_by(6, id => Edge { from: ends[id].0, to: ends[id].1, cost: 1 << id }))
}

// The ids of the edges that end at a node.
pub fn edges_at(graph: Graph, node: Int) -> List<Int> {
  List
    .filled_by(graph.edges.size, id => id)
    .filter(id => graph.edges[id].from == node or graph.edges[id].to == node)
}
