// Breaks the choice of a tree into independent choices, each of a spanning tree of one block.
//
// Kruskal's algorithm can give every cheapest tree, depending on how it orders edges of equal cost.
// Whatever the order, the same nodes are joined once it has tried all the edges of some cost. So
// each such *tier* of edges is a graph by itself, whose nodes are the groups that earlier tiers
// joined.

import graph { UnionFind }
import ./blocks { Block, Link }
import ./kruskal
import ./spantrees { Graph }

// Returns blocks such that the cheapest trees are exactly the ways to take a spanning tree of each.
// Returns none if the graph has no trees.
pub fn of_cheapest_trees(graph: Graph) -> List<Block>? {
  ranked = kruskal.ranked_edges(graph)
  _ = try kruskal.cheapest_tree(graph, ranked)
  blocks_of_tiers(graph, ranked.chunks_by(id => (graph.edges[id].rule, graph.edges[id].cost)))
}

// The same for all the trees, which are the cheapest if every edge has the same cost.
pub fn of_all_trees(graph: Graph) -> List<Block>? {
  ranked = kruskal.ranked_edges(graph)
  _ = try kruskal.cheapest_tree(graph, ranked)
  blocks_of_tiers(graph, ranked.chunks_by(id => graph.edges[id].rule))
}

fn blocks_of_tiers(graph: Graph, tiers: [[Int]]) -> List<Block> {
  var joined = UnionFind.new(), found = List<Block>()
  for tier in tiers {
    var numbers = Map<Int, Int>(), links = List<Link>()
    for id in tier {
      from = joined.find(graph.edges[id].from)
      to = joined.find(graph.edges[id].to)
      if from == to { continue }
      links.push(Link { from: number_of(edit numbers, from), to: number_of(edit numbers, to), id })
    }

    for link in links {
      _ = joined.union(graph.edges[link.id].from, graph.edges[link.id].to)
    }

    found.append(blocks.split(numbers.size, links))
  }

  found
}

// Numbers the groups from 0, in the order that they're first seen.
fn number_of(edit numbers: Map<Int, Int>, group: Int) -> Int {
  next = numbers.size
  numbers.get_or_insert(group, next)
}
