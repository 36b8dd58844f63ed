// Lemmas on the edges at a node: their number, their XORs, and why some node has only one.

import ../spantrees { Graph }
import ./paths { is_distinct, less }

pub spec fn ends_at(graph: Graph, id: Int, node: Int) -> Bool {
  graph.edge(id).from == node or graph.edge(id).to == node
}

pub spec fn far_end(graph: Graph, id: Int, node: Int) -> Int {
  if graph.edge(id).from == node { graph.edge(id).to } else { graph.edge(id).from }
}

pub spec fn degree(graph: Graph, ids: [Int], node: Int) -> Int {
  opaque

  decreases ids.size
  claim 0 <= result <= ids.size
  claim (result == 0) == every id in ids { not ends_at(graph, id, node) }

  if ids.is_empty() { return 0 }
  degree(graph, ids[..ids.size - 1], node) + Int(ends_at(graph, ids[ids.size - 1], node))
}

// Nodes and ids are in this range, and so are their XORs.
pub spec fn is_word(number: Int) -> Bool { 0 <= number < 1 << 57 }

pub spec fn xor(a: Int, b: Int) -> Int {
  opaque

  claim is_word(result)

  if is_word(a) and is_word(b) { a ^ b } else { 0 }
}

proof fn xor_laws(a: Int, b: Int, c: Int) {
  require is_word(a), is_word(b), is_word(c)
  claim xor(xor(a, b), c) == xor(xor(a, c), b) and xor(xor(a, b), b) == a and xor(0, b) == b
}

// A node holds one XOR of its neighbors, and one of its edges' ids.
pub spec type Held = neighbors | edges

pub spec fn word_of(graph: Graph, id: Int, node: Int, held: Held) -> Int {
  claim is_word(result)

  if held is :neighbors { far_end(graph, id, node) } else if is_word(id) { id } else { 0 }
}

pub spec fn xor_at(graph: Graph, ids: [Int], node: Int, held: Held) -> Int {
  opaque

  decreases ids.size
  claim is_word(result)
  claim if degree(graph, ids, node) == 0 { result == 0 }

  if ids.is_empty() { return 0 }
  toggle(graph, xor_at(graph, ids[..ids.size - 1], node, held), ids[ids.size - 1], node, held)
}

pub spec fn toggle(graph: Graph, word: Int, id: Int, node: Int, held: Held) -> Int {
  if ends_at(graph, id, node) { xor(word, word_of(graph, id, node, held)) } else { word }
}

pub proof fn with_one_more(graph: Graph, ids: [Int], id: Int, node: Int, held: Held) {
  claim degree(graph, ids + [id], node) == degree(graph, ids, node) + Int(ends_at(graph, id, node))
  claim xor_at(graph, ids + [id], node, held)
    == toggle(graph, xor_at(graph, ids, node, held), id, node, held)
}

pub proof fn with_one_less(graph: Graph, ids: [Int], id: Int, node: Int, held: Held) {
  require is_distinct(ids), ids.has(id)
  decreases ids.size
  claim degree(graph, less(ids, id), node)
    == degree(graph, ids, node) - Int(ends_at(graph, id, node))
  claim xor_at(graph, less(ids, id), node, held)
    == toggle(graph, xor_at(graph, ids, node, held), id, node, held)

  rest = ids[..ids.size - 1]
  last = ids[ids.size - 1]
  with_one_more(graph, rest, last, node, held)
  xor_laws(
    xor_at(graph, rest, node, held),
    word_of(graph, id, node, held),
    word_of(graph, last, node, held),
  )

  unfold less(ids, id)
  unfold less(rest, id)
  if last == id {
    prove less(ids, id) == rest
  } else {
    with_one_less(graph, rest, id, node, held)
    with_one_more(graph, less(rest, id), last, node, held)
  }
}

pub proof fn leaf_holds_its_edge(graph: Graph, ids: [Int], leaf: Int) {
  require graph.has_edges(ids), degree(graph, ids, leaf) == 1
  decreases ids.size

  spec id = xor_at(graph, ids, leaf, :edges)
  claim ids.has(id) and ends_at(graph, id, leaf)
  claim xor_at(graph, ids, leaf, :neighbors) == far_end(graph, id, leaf)

  rest = ids[..ids.size - 1]
  last = ids[ids.size - 1]
  if ends_at(graph, last, leaf) {
    xor_laws(0, last, 0)
    xor_laws(0, far_end(graph, last, leaf), 0)
  } else {
    leaf_holds_its_edge(graph, rest, leaf)
  }
}

pub proof fn trees_have_no_loops(graph: Graph, tree: [Int], id: Int) {
  require graph.is_spanning(tree), tree.has(id)
  claim graph.edge(id).from != graph.edge(id).to

  paths.trees_have_no_cycles(graph, tree)
}

// A walk along some of a tree's edges never comes back, so it ends at a node that has only one.
pub spec fn far_leaf(graph: Graph, tree: [Int], ids: [Int], start: Int) -> Int {
  opaque

  require graph.is_spanning(tree), is_distinct(ids), every id in ids { tree.has(id) }
  require degree(graph, ids, start) > 0
  decreases ids.size
  claim 0 <= result < graph.node_count and degree(graph, ids, result) == 1
  claim result != start and graph.joins(ids, start, result)

  id = ids.first_where(each_id => ends_at(graph, each_id, start)) else never
  rest = less(ids, id)
  next = far_end(graph, id, start)
  proof paths.one_less_edge(graph, ids, id)
  leaf = if degree(graph, rest, next) == 0 { next } else { far_leaf(graph, tree, rest, next) }
  proof {
    paths.trees_have_no_cycles(graph, tree)
    paths.more_edges_bypass_more(graph, rest, less(tree, id), id)
    paths.edges_join_their_ends(graph, ids, id)
    paths.more_edges_join_more(graph, rest, ids, next, leaf)
    with_one_less(graph, ids, id, leaf, :edges)
  }

  leaf
}
