// Lemmas on which nodes a list of edges joins.

import ../spantrees { Graph }

// The ids, without one of them.
pub spec fn less(ids: [Int], id: Int) -> [Int] {
  opaque

  claim every other in result { other != id and ids.has(other) }
  claim every other in ids { other == id or result.has(other) }

  ids.filter(other => other != id)
}

pub spec fn is_distinct(ids: [Int]) -> Bool { ids.all_distinct(id => id) }

// No edge has a way round it among the others.
pub spec fn has_no_cycle(graph: Graph, ids: [Int]) -> Bool {
  is_distinct(ids) and every id in ids { not graph.bypasses(less(ids, id), id) }
}

// The number of pieces that these edges leave the graph in.
pub spec fn group_count(graph: Graph, ids: [Int]) -> Int {
  range_list(0, graph.node_count).count(node => graph.group_of(ids, node) == node)
}

pub proof fn one_more_edge(graph: Graph, ids: [Int], id: Int, node: Int) {
  spec a = graph.group_of(ids, graph.edge(id).from)
  spec b = graph.group_of(ids, graph.edge(id).to)
  claim graph.group_of(ids + [id], node)
    == if graph.group_of(ids, node) == max(a, b) { min(a, b) } else { graph.group_of(ids, node) }
}

pub proof fn edges_join_their_ends(graph: Graph, ids: [Int], id: Int) {
  require ids.has(id)
  decreases ids.size
  claim graph.bypasses(ids, id)

  if ids[ids.size - 1] != id { edges_join_their_ends(graph, ids[..ids.size - 1], id) }
}

// If other edges bypass each of these, they join all that these do.
pub proof fn joins_by_way_of(graph: Graph, ids: [Int], others: [Int], a: Int, b: Int) {
  require every id in ids { graph.bypasses(others, id) }
  claim if graph.joins(ids, a, b) { graph.joins(others, a, b) }
}

pub proof fn joins_its_group(graph: Graph, ids: [Int], others: [Int], node: Int) {
  require every id in ids { graph.bypasses(others, id) }
  decreases ids.size
  claim graph.joins(others, node, graph.group_of(ids, node))

  if not ids.is_empty() {
    rest = ids[..ids.size - 1]
    joins_its_group(graph, rest, others, node)
    joins_its_group(graph, rest, others, graph.edge(ids[ids.size - 1]).from)
    joins_its_group(graph, rest, others, graph.edge(ids[ids.size - 1]).to)
  }
}

pub proof fn more_edges_join_more(graph: Graph, ids: [Int], more: [Int], a: Int, b: Int) {
  require every id in ids { more.has(id) }
  claim if graph.joins(ids, a, b) { graph.joins(more, a, b) }

  prove every id in ids { graph.bypasses(more, id) } by { edges_join_their_ends(graph, more, id) }
}

pub proof fn more_edges_bypass_more(graph: Graph, ids: [Int], more: [Int], id: Int) {
  require every each_id in ids { more.has(each_id) }
  claim if graph.bypasses(ids, id) { graph.bypasses(more, id) }

  more_edges_join_more(graph, ids, more, graph.edge(id).from, graph.edge(id).to)
}

pub proof fn still_connects_all(graph: Graph, ids: [Int], others: [Int]) {
  require graph.connects_all(ids), every id in ids { others.has(id) or graph.bypasses(others, id) }
  claim graph.connects_all(others)

  prove every id in ids { graph.bypasses(others, id) } by {
    if others.has(id) { edges_join_their_ends(graph, others, id) }
  }

  prove every node in 0..graph.node_count { graph.joins(others, node, 0) } by {
    joins_by_way_of(graph, ids, others, node, 0)
  }
}

// A group is named by its least node.
pub proof fn group_is_a_node(graph: Graph, ids: [Int], node: Int) {
  require node >= 0
  decreases ids.size
  claim 0 <= graph.group_of(ids, node) <= node
  claim graph.group_of(ids, graph.group_of(ids, node)) == graph.group_of(ids, node)

  if not ids.is_empty() {
    rest = ids[..ids.size - 1]
    group_is_a_node(graph, rest, node)
    group_is_a_node(graph, rest, graph.edge(ids[ids.size - 1]).from)
    group_is_a_node(graph, rest, graph.edge(ids[ids.size - 1]).to)
  }
}

// An edge makes one piece of two, unless its ends are already joined.
pub proof fn edge_merges_groups(graph: Graph, ids: [Int], id: Int) {
  claim group_count(graph, ids + [id]) == group_count(graph, ids) - Int(not graph.bypasses(ids, id))

  nodes = range_list(0, graph.node_count)
  merged = max(graph.group_of(ids, graph.edge(id).from), graph.group_of(ids, graph.edge(id).to))
  group_is_a_node(graph, ids, graph.edge(id).from)
  group_is_a_node(graph, ids, graph.edge(id).to)

  if not graph.bypasses(ids, id) {
    count_differs_at(
      nodes,
      merged,
      node => graph.group_of(ids + [id], node) == node,
      node => graph.group_of(ids, node) == node,
    )
  }
}

pub proof fn no_edges_join_nothing(graph: Graph) {
  claim group_count(graph, []) == graph.node_count
  claim every node in 0..graph.node_count { graph.group_of([], node) == node }
}

pub proof fn few_edges_leave_many_groups(graph: Graph, ids: [Int]) {
  decreases ids.size
  claim group_count(graph, ids) >= graph.node_count - ids.size

  if not ids.is_empty() {
    rest = ids[..ids.size - 1]
    few_edges_leave_many_groups(graph, rest)
    edge_merges_groups(graph, rest, ids[ids.size - 1])
  }
}

pub proof fn one_group_is_connected(graph: Graph, ids: [Int]) {
  require graph.node_count > 0
  claim group_count(graph, ids) >= 1
  claim graph.connects_all(ids) == (group_count(graph, ids) == 1)

  nodes = range_list(0, graph.node_count)
  group_is_a_node(graph, ids, 0)
  count_differs_at(
    nodes,
    0,
    node => graph.group_of(ids, node) == node,
    node => node > 0 and graph.group_of(ids, node) == node,
  )

  count_range(nodes, node => node > 0 and graph.group_of(ids, node) == node)
  if group_count(graph, ids) == 1 {
    prove every node in 0..graph.node_count { graph.joins(ids, node, 0) } by {
      group_is_a_node(graph, ids, node)
    }
  }
}

pub proof fn connecting_takes_enough_edges(graph: Graph, ids: [Int]) {
  require graph.connects_all(ids)
  claim ids.size >= graph.node_count - 1

  few_edges_leave_many_groups(graph, ids)
  if graph.node_count > 0 { one_group_is_connected(graph, ids) }
}

// If an edge had a way round it, the others would connect all the nodes, but they're too few.
proof fn each_edge_is_needed(graph: Graph, tree: [Int], at: Int) {
  require graph.is_spanning(tree), 0 <= at < tree.size
  claim not graph.bypasses(tree.without(at), tree[at])

  if graph.bypasses(tree.without(at), tree[at]) {
    still_connects_all(graph, tree, tree.without(at))
    connecting_takes_enough_edges(graph, tree.without(at))
  }
}

pub proof fn trees_have_no_cycles(graph: Graph, tree: [Int]) {
  require graph.is_spanning(tree)
  claim has_no_cycle(graph, tree)

  prove every at in 0..tree.size {
    not tree.without(at).has(tree[at]) and not graph.bypasses(less(tree, tree[at]), tree[at])
  } by {
    each_edge_is_needed(graph, tree, at)
    if tree.without(at).has(tree[at]) { edges_join_their_ends(graph, tree.without(at), tree[at]) }
    more_edges_bypass_more(graph, less(tree, tree[at]), tree.without(at), tree[at])
  }
}

pub spec fn has_same_ids(ids: [Int], others: [Int]) -> Bool {
  (every id in ids { others.has(id) }) and every id in others { ids.has(id) }
}

pub proof fn one_less_edge(graph: Graph, ids: [Int], id: Int) {
  require is_distinct(ids)
  decreases ids.size
  claim is_distinct(less(ids, id)) and less(ids, id).size == ids.size - Int(ids.has(id))
  claim graph.cost_of(less(ids, id))
    == graph.cost_of(ids) - if ids.has(id) { graph.edge(id).cost } else { 0 }

  unfold less(ids, id)
  if not ids.is_empty() {
    rest = ids[..ids.size - 1]
    one_less_edge(graph, rest, id)
  }
}

pub proof fn order_is_ignored(graph: Graph, ids: [Int], others: [Int]) {
  require is_distinct(ids), is_distinct(others), has_same_ids(ids, others)
  claim ids.size == others.size and graph.cost_of(ids) == graph.cost_of(others)
  claim if graph.is_spanning(ids) { graph.is_spanning(others) }

  same_size_and_cost(graph, ids, others)
  if graph.is_spanning(ids) { still_connects_all(graph, ids, others) }
}

proof fn same_size_and_cost(graph: Graph, ids: [Int], others: [Int]) {
  require is_distinct(ids), is_distinct(others), has_same_ids(ids, others)
  decreases ids.size
  claim ids.size == others.size and graph.cost_of(ids) == graph.cost_of(others)

  if not ids.is_empty() {
    one_less_edge(graph, ids, ids[0])
    one_less_edge(graph, others, ids[0])
    same_size_and_cost(graph, less(ids, ids[0]), less(others, ids[0]))
  }
}

pub proof fn cost_fits(graph: Graph, tree: [Int]) {
  require graph.is_spanning(tree)
  claim -(1 << 120) <= graph.cost_of(tree) <= 1 << 120

  sum_bounds(tree, id => graph.edge(id).cost, -(1 << 63), 1 << 63)
}

// Lists that bypass each other's edges give each node the same group.
pub proof fn same_groups(graph: Graph, ids: [Int], others: [Int], node: Int) {
  require node >= 0, every id in ids { graph.bypasses(others, id) }
  require every id in others { graph.bypasses(ids, id) }
  claim graph.group_of(ids, node) == graph.group_of(others, node)

  joins_its_group(graph, ids, others, node)
  joins_its_group(graph, others, ids, node)
  group_is_a_node(graph, ids, node)
  group_is_a_node(graph, others, graph.group_of(ids, node))
  group_is_a_node(graph, ids, graph.group_of(others, node))
}

// The graphs differ only in their edges' costs and rules.
pub spec fn has_same_ends(graph: Graph, other: Graph) -> Bool {
  graph.node_count == other.node_count
    and graph.edges.size == other.edges.size
    and every id, edge in graph.edges {
      edge.from == other.edges[id].from and edge.to == other.edges[id].to
    }
}

pub proof fn only_ends_make_trees(graph: Graph, other: Graph, ids: [Int]) {
  require has_same_ends(graph, other)
  claim graph.is_spanning(ids) == other.is_spanning(ids)

  prove every node in 0..graph.node_count { graph.joins(ids, node, 0) == other.joins(ids, node, 0) }
}
