// Lemmas on swapping one edge of a spanning tree for another.

import ../measures { Measure, sum_of, value_in }
import ../spantrees { Graph }
import ./paths { less }

// If `added` needs `removed` to be bypassed, then it can stand in for it.
proof fn edges_trade_places(graph: Graph, ids: [Int], removed: Int, added: Int) {
  require not graph.bypasses(ids, added), graph.bypasses(ids + [removed], added)
  claim graph.bypasses(ids + [added], removed)
}

pub proof fn tree_bypasses_all(graph: Graph, tree: [Int], id: Int) {
  require graph.connects_all(tree)
  claim graph.bypasses(tree, id)
}

// Taking out a tree's edge leaves two halves, and `added` joins them.
pub spec fn can_replace(graph: Graph, tree: [Int], removed: Int, added: Int) -> Bool {
  not graph.bypasses(less(tree, removed), added)
}

pub proof fn swap_gives_a_tree(graph: Graph, tree: [Int], removed: Int, added: Int) {
  require graph.is_spanning(tree), tree.has(removed), can_replace(graph, tree, removed, added)

  spec swapped = less(tree, removed) + [added]
  claim graph.is_spanning(swapped)
  claim graph.cost_of(swapped)
    == graph.cost_of(tree) - graph.edge(removed).cost + graph.edge(added).cost

  paths.trees_have_no_cycles(graph, tree)
  paths.one_less_edge(graph, tree, removed)
  paths.more_edges_bypass_more(graph, tree, less(tree, removed) + [removed], added)

  // The added edge joins the same two halves as the removed one did.
  edges_trade_places(graph, less(tree, removed), removed, added)
  paths.still_connects_all(graph, tree, swapped)
}

// The position of the edge at which these first come to bypass edge `id`.
spec fn closing_position(graph: Graph, ids: [Int], id: Int) -> Int {
  opaque

  require graph.bypasses(ids, id), not graph.bypasses([], id)
  decreases ids.size
  claim 0 <= result < ids.size
  claim not graph.bypasses(ids[..result], id) and graph.bypasses(ids[..result] + [ids[result]], id)

  rest = ids[..ids.size - 1]
  prove rest + [ids[ids.size - 1]] == ids
  if graph.bypasses(rest, id) { closing_position(graph, rest, id) } else { ids.size - 1 }
}

// An edge on a tree's path between the ends of edge `id`, which isn't one of `avoided`.
pub spec fn replaced_edge(graph: Graph, tree: [Int], avoided: [Int], id: Int) -> Int {
  opaque

  require graph.is_spanning(tree), not graph.bypasses(avoided, id)
  claim tree.has(result) and not avoided.has(result) and can_replace(graph, tree, result, id)

  first = tree.filter(edge => avoided.has(edge))
  order = first + tree.filter(edge => not avoided.has(edge))
  proof {
    paths.more_edges_bypass_more(graph, [], avoided, id)
    tree_bypasses_all(graph, tree, id)
    paths.more_edges_bypass_more(graph, tree, order, id)
  }

  at = closing_position(graph, order, id)
  proof if at < first.size {
    paths.more_edges_bypass_more(graph, order[..at] + [order[at]], avoided, id)
  }

  proof closing_edge_is_needed(graph, tree, order[..at], order[at], id)
  order[at]
}

// For an edge that one tree has and another lacks, this is an edge that they can exchange for it.
// It's on the other tree's path between that edge's ends, where the path changes halves.
pub spec fn partner(graph: Graph, tree: [Int], other: [Int], id: Int) -> Int {
  opaque

  require graph.is_spanning(tree), graph.is_spanning(other), tree.has(id), not other.has(id)
  claim other.has(result) and not tree.has(result)
  claim can_replace(graph, tree, id, result) and can_replace(graph, other, result, id)

  halves = less(tree, id)
  within = other.filter(edge => graph.bypasses(halves, edge))
  proof paths.trees_have_no_cycles(graph, tree)
  proof paths.joins_by_way_of(graph, within, halves, graph.edge(id).from, graph.edge(id).to)
  found = replaced_edge(graph, other, within, id)
  proof if halves.has(found) { paths.edges_join_their_ends(graph, halves, found) }
  found
}

proof fn closing_edge_is_needed(graph: Graph, tree: [Int], path: [Int], last: Int, id: Int) {
  require graph.is_spanning(tree), tree.has(last), every edge in path { tree.has(edge) }
  require not graph.bypasses(path, id), graph.bypasses(path + [last], id)
  claim can_replace(graph, tree, last, id)

  if path.has(last) { paths.more_edges_bypass_more(graph, path + [last], path, id) }

  // So a way round `id` without `last` would be a way round `last`, and the tree has no cycle.
  edges_trade_places(graph, path, last, id)
  paths.trees_have_no_cycles(graph, tree)
  rest = less(tree, last)
  if graph.bypasses(rest, id) {
    prove every edge in path { graph.bypasses(rest, edge) } by {
      paths.edges_join_their_ends(graph, rest, edge)
    }

    paths.joins_by_way_of(graph, path + [id], rest, graph.edge(last).from, graph.edge(last).to)
  }
}

pub proof fn no_tree_is_inside_another(graph: Graph, tree: [Int], other: [Int]) {
  require graph.is_spanning(tree), graph.is_spanning(other), every id in tree { other.has(id) }
  claim paths.has_same_ids(tree, other) and graph.cost_of(tree) == graph.cost_of(other)

  paths.trees_have_no_cycles(graph, tree)
  paths.trees_have_no_cycles(graph, other)
  prove every id in other { tree.has(id) } by {
    paths.more_edges_bypass_more(graph, tree, less(other, id), id)
  }

  paths.order_is_ignored(graph, tree, other)
}

// This is why looking at single swaps is enough. If each swap of a tree toward another adds this
// much, then so do they all together. The other tree can be brought back to this one by exchanges,
// and each of those saves what one of this tree's swaps would add.
//
// The condition can't be `parts.swaps_add`, since it has to shrink with each exchange, and
// Kruskal's algorithm has no part.
pub proof fn single_swaps_decide(
  graph: Graph,
  measure: Measure,
  tree: [Int],
  other: [Int],
  least: Int,
) {
  require graph.is_spanning(tree), graph.is_spanning(other), least >= 0
  require every removed in tree {
    every added in other {
      if not other.has(removed)
          and not tree.has(added)
          and can_replace(graph, tree, removed, added) {
        measure.rise(graph, removed, added) >= least
      }
    }
  }

  decreases tree.count(id => not other.has(id))
  claim measure.sum(graph, other) >= measure.sum(graph, tree)
  claim paths.has_same_ids(tree, other)
    or measure.sum(graph, other) >= measure.sum(graph, tree) + least

  paths.trees_have_no_cycles(graph, tree)
  paths.trees_have_no_cycles(graph, other)
  if tree.find_where(id => not other.has(id)) is some(at) {
    added = partner(graph, tree, other, tree[at])
    nearer = less(other, added) + [tree[at]]
    swap_gives_a_tree(graph, other, added, tree[at])
    if measure is :prices(prices) { one_less_value(prices, other, added) }
    count_differs_at(tree, at, id => not other.has(id), id => not nearer.has(id))
    single_swaps_decide(graph, measure, tree, nearer, least)
  } else {
    no_tree_is_inside_another(graph, tree, other)
    if measure is :prices(prices) { same_sum(prices, tree, other) }
  }
}

pub proof fn one_less_value(values: [i128], ids: [Int], id: Int) {
  require paths.is_distinct(ids)
  decreases ids.size
  claim paths.is_distinct(less(ids, id))
  claim sum_of(values, less(ids, id))
    == sum_of(values, ids) - if ids.has(id) { value_in(values, id) } else { 0 }

  if not ids.is_empty() {
    rest = ids[..ids.size - 1]
    one_less_value(values, rest, id)
    unfold less(ids, id)
  }
}

pub proof fn same_sum(values: [i128], ids: [Int], others: [Int]) {
  require paths.is_distinct(ids), paths.is_distinct(others), paths.has_same_ids(ids, others)
  decreases ids.size
  claim sum_of(values, ids) == sum_of(values, others)

  if not ids.is_empty() {
    one_less_value(values, ids, ids[0])
    one_less_value(values, others, ids[0])
    same_sum(values, less(ids, ids[0]), less(others, ids[0]))
  }
}
