// Kruskal's algorithm, which finds a cheapest tree by taking each edge in turn unless it would
// close a cycle.

import graph { UnionFind }
import ./spantrees { Graph }

// Returns the ids of the edges that aren't banned, in the order that Kruskal's algorithm tries
// them: the required ones, and then the rest from the cheapest upward.
pub fn ranked_edges(graph: Graph) -> List<Int> {
  claim every id, edge in graph.edges { result.has(id) == (edge.rule != :banned) }

  var required = List<Int>(), optional = List<Int>()
  for id, edge in graph.edges {
    invariant every seen in 0..id {
      graph.edges[seen].rule == :banned or required.has(seen) or optional.has(seen)
    }

    match edge.rule {
      :required => required.push(id)
      :optional => optional.push(id)
      :banned => {}
    }
  }

  optional.sort_by_int(id => graph.edges[id].cost)
  required + optional
}

// Returns the ids of a cheapest tree's edges. There's none if the required edges form a cycle, or
// if the ranked edges don't connect all the nodes.
pub fn cheapest_tree(graph: Graph, ranked: [Int]) -> List<Int>? {
  claim if result is some(ids) {
    every id in ids { ranked.has(id) }
  }

  claim if result is some(ids) {
    every id in ranked {
      if graph.edges.get(id)?.rule == :required { ids.has(id) }
    }
  }

  // This comes first so that a huge number of nodes with few edges takes no memory.
  if ranked.size < graph.node_count - 1 { return none }

  var components = UnionFind.new(), tree = List<Int>()
  for id in ranked {
    edge = graph.edges[id]
    if components.union(edge.from, edge.to) {
      tree.push(id)
    } else if edge.rule == :required {
      return none
    }
  }

  if tree.size < graph.node_count - 1 { none } else { tree }
}
