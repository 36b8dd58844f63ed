part of kruskal

// What's true of the edges that Kruskal's algorithm has taken, from those that it has tried.
spec fn is_forest_of(graph: Graph, measure: Measure, tried: [Int], tree: [Int]) -> Bool {
  opaque

  (every id in tree { tried.has(id) })
    and (every id in tried { graph.bypasses(tree, id) })
    and (every id in tried { graph.edge(id).rule != :required or tree.has(id) })
    and group_count(graph, tree) == graph.node_count - tree.size
    and is_greedy(graph, measure, tree, tried)
}

proof fn tries_one_more(graph: Graph, measure: Measure, ranked: [Int], at: Int, tree: [Int]) {
  require is_ranked(graph, measure, ranked),
    0 <= at < ranked.size,
    is_forest_of(graph, measure, ranked[..at], tree)

  spec id = ranked[at]
  claim if not graph.bypasses(tree, id) {
    is_forest_of(graph, measure, ranked[..at + 1], tree + [id])
  }

  claim if graph.bypasses(tree, id) and graph.edge(id).rule != :required {
    is_forest_of(graph, measure, ranked[..at + 1], tree)
  }

  claim if graph.bypasses(tree, id) and graph.edge(id).rule == :required { graph.has_no_trees() }

  if not graph.bypasses(tree, id) {
    takes_edge(graph, measure, ranked[..at], tree, id)
  } else if graph.edge(id).rule == :required {
    none_if_cycle_is_required(graph, tree, id)
  }
}

proof fn takes_edge(graph: Graph, measure: Measure, tried: [Int], tree: [Int], id: Int) {
  require is_forest_of(graph, measure, tried, tree), not graph.bypasses(tree, id)
  require every taken in tree { taken != id and not outranks(graph, measure, id, taken) }
  claim is_forest_of(graph, measure, tried + [id], tree + [id])

  grown = tree + [id]
  paths.edge_merges_groups(graph, tree, id)
  prove every other in tried {
    graph.bypasses(grown, other) and graph.bypasses(less(grown, id), other)
  } by {
    paths.more_edges_bypass_more(graph, tree, less(grown, id), other)
  }

  prove every removed in tree {
    every added in tried {
      if outranks(graph, measure, added, removed) { graph.bypasses(less(grown, removed), added) }
    }
  } by {
    paths.more_edges_bypass_more(graph, less(tree, removed), less(grown, removed), added)
  }
}

proof fn tried_them_all(graph: Graph, measure: Measure, ranked: [Int], tree: [Int]) {
  require is_ranked(graph, measure, ranked), is_forest_of(graph, measure, ranked, tree)
  claim if tree.size < graph.node_count - 1 { graph.has_no_trees() }
  claim if tree.size >= graph.node_count - 1 {
    graph.is_spanning(tree)
      and graph.keeps_rules(tree)
      and is_greedy(graph, measure, tree, ranked)
      and measure.is_least(graph, tree)
  }

  if graph.node_count > 0 { paths.one_group_is_connected(graph, tree) }
  if tree.size < graph.node_count - 1 {
    if graph.connects_all(ranked) { paths.still_connects_all(graph, ranked, tree) }
  } else {
    prove every other: List<Int> {
      if graph.has_tree(other) { measure.sum(graph, tree) <= measure.sum(graph, other) }
    } by {
      greedy_is_cheapest(graph, measure, ranked, tree, other)
    }
  }
}

proof fn none_if_apart(graph: Graph, measure: Measure, ranked: [Int]) {
  require is_ranked(graph, measure, ranked), not graph.connects_all(ranked)
  claim graph.has_no_trees()

  prove every ids: List<Int> { not graph.has_tree(ids) } by {
    paths.still_connects_all(graph, ids, ranked)
  }
}

proof fn none_if_cycle_is_required(graph: Graph, path: [Int], id: Int) {
  require graph.bypasses(path, id), graph.edge(id).rule == :required
  require every other in path { other != id and graph.edge(other).rule == :required }
  claim graph.has_no_trees()

  prove every ids: List<Int> { not graph.has_tree(ids) } by {
    paths.trees_have_no_cycles(graph, ids)
    paths.more_edges_bypass_more(graph, path, less(ids, id), id)
  }
}

proof fn greedy_is_cheapest(
  graph: Graph,
  measure: Measure,
  ranked: [Int],
  tree: [Int],
  other: [Int],
) {
  require is_ranked(graph, measure, ranked),
    graph.is_spanning(tree),
    is_greedy(graph, measure, tree, ranked)
  require graph.is_spanning(other), graph.keeps_rules(other)
  claim measure.sum(graph, tree) <= measure.sum(graph, other)

  exchange.single_swaps_decide(graph, measure, tree, other, 0)
}
