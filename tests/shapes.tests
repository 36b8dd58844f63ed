// Families of graphs whose numbers of spanning trees are known. Every edge costs 1.

import spantrees { Edge, Graph }

pub fn graph_of(node_count: Size, ends: [(Int, Int)]) -> Graph {
  edges = ends.map(((from, to)) => Edge { from, to, cost: 1 })
  Graph.new(node_count, edges) catch _ { panic("the edges end at the graph's nodes") }
}

pub fn complete(node_count: Size) -> Graph {
  var ends = List<(Int, Int)>()
  for to in 0..node_count {
    for from in 0..to { ends.push((from, to)) }
  }

  graph_of(node_count, ends)
}

pub fn bipartite(left: Size, right: Size) -> Graph {
  graph_of(left + right, List.filled_by(left * right, at => (at % left, left + at / left)))
}

pub fn grid(width: Size, height: Size) -> Graph {
  var ends = List<(Int, Int)>()
  for node in 0..width * height {
    if node % width > 0 { ends.push((node - 1, node)) }
    if node >= width { ends.push((node - width, node)) }
  }

  graph_of(width * height, ends)
}

// A path with this many parallel edges at each step, so that its count is their product.
pub fn bundles(sizes: [Size]) -> Graph {
  var ends = List<(Int, Int)>()
  for node, size in sizes { ends.append(List.filled(size, (node, node + 1))) }
  graph_of(sizes.size + 1, ends)
}
