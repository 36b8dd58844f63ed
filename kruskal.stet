// Kruskal's algorithm, which finds a cheapest tree by taking each edge in turn unless it would
// close a cycle.

import graph { UnionFind }
import ./measures { Measure, keys_of }
import ./proofs/exchange
import ./proofs/paths { group_count, is_distinct, less }
import ./spantrees { Graph }

part proofs/kruskal

// This is as many as a UnionFind takes.
pub const max_nodes = 1 << 32

pub fn too_many_nodes() -> never { panic("a graph of more than 2^32 nodes isn't supported") }

// Returns the ids of the edges that aren't banned, in the order that Kruskal's algorithm tries
// them: the required ones, and then the rest from the cheapest upward.
pub fn ranked_edges(graph: Graph, measure: Measure) -> List<Int> {
  proved require measure.fits(graph)
  claim is_ranked(graph, measure, result)

  var required = List<Int>(), optional = List<Int>()
  for id, edge in graph.edges {
    invariant every seen in 0..id {
      graph.edges[seen].rule == :banned or required.has(seen) or optional.has(seen)
    }

    invariant every seen in required { 0 <= seen < id and graph.edges[seen].rule == :required }
    invariant every seen in optional { 0 <= seen < id and graph.edges[seen].rule == :optional }
    invariant is_distinct(required) and is_distinct(optional)

    match edge.rule {
      :required => required.push(id)
      :optional => optional.push(id)
      :banned => {}
    }
  }

  match measure {
    :costs => optional.sort_by_int(id => graph.edges[id].cost)
    :prices(prices) => {
      keys = keys_of(prices)
      optional.sort_by_int(id => keys[id])
    }
  }

  required + optional
}

// Returns the ids of a cheapest tree's edges, by the measure that they're ranked by. There's none
// if the required edges form a cycle, or if the ranked edges don't connect all the nodes.
pub fn cheapest_tree(graph: Graph, measure: ProofOnly<Measure>, ranked: [Int]) -> List<Int>? {
  proved require is_ranked(graph, measure, ranked)
  claim if result is some(ids) { graph.is_spanning(ids) and graph.keeps_rules(ids) }
  claim if result is some(ids) {
    is_greedy(graph, measure, ids, ranked) and measure.is_least(graph, ids)
  }

  claim if result is not none { graph.node_count <= max_nodes }
  claim if result is none { graph.has_no_trees() }

  // This comes first so that a huge number of nodes with few edges takes no memory.
  if ranked.size < graph.node_count - 1 {
    proof if graph.connects_all(ranked) { paths.connecting_takes_enough_edges(graph, ranked) }
    proof none_if_apart(graph, measure, ranked)
    return none
  }

  if graph.node_count > max_nodes { too_many_nodes() }
  var components = UnionFind.new(), tree = List<Int>()
  for at, id in ranked {
    invariant every node in 0..graph.node_count {
      components.smallest_in_set(node) == graph.group_of(tree, node)
    }

    invariant is_forest_of(graph, measure, ranked[..at], tree)

    edge = graph.edges[id]
    proof tries_one_more(graph, measure, ranked, at, tree)
    spec before = tree
    if components.union(edge.from, edge.to) {
      tree.push(id)
      prove every node in 0..graph.node_count {
        components.smallest_in_set(node) == graph.group_of(tree, node)
      } by {
        paths.one_more_edge(graph, before, id, node)
      }
    } else if edge.rule == :required {
      return none
    }
  }

  proof tried_them_all(graph, measure, ranked, tree)
  if tree.size < graph.node_count - 1 { none } else { tree }
}

// The ids are those that aren't banned, once each, in the order that `ranked_edges` describes.
pub spec fn is_ranked(graph: Graph, measure: Measure, ranked: [Int]) -> Bool {
  graph.has_edges(ranked)
    and is_distinct(ranked)
    and (every id, edge in graph.edges { ranked.has(id) == (edge.rule != :banned) })
    and every j in 0..ranked.size {
      every i in 0..j { not outranks(graph, measure, ranked[j], ranked[i]) }
    }
}

pub spec fn outranks(graph: Graph, measure: Measure, id: Int, other: Int) -> Bool {
  graph.edge(other).rule != :required
    and (graph.edge(id).rule == :required or measure.value(graph, id) < measure.value(graph, other))
}

// None of the edges that were tried could take the place of a tree's edge that it outranks.
pub spec fn is_greedy(graph: Graph, measure: Measure, tree: [Int], tried: [Int]) -> Bool {
  every removed in tree {
    every added in tried {
      if outranks(graph, measure, added, removed) { graph.bypasses(less(tree, removed), added) }
    }
  }
}
