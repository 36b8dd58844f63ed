// Why plucking leaves gives every node of a spanning tree but one a parent.

part of swaps

// Each node but the root hangs from its parent by one of the tree's edges, and each edge is used.
spec fn is_rooted(graph: Graph, tree: [Int], nodes: [Node]) -> Bool {
  nodes.size == graph.node_count
    and has_parents(graph, tree, nodes)
    and (every id in tree { is_hung(graph, tree.size, nodes, id) })
    and has_one_root(tree.size, nodes)
}

spec fn has_parents(graph: Graph, tree: [Int], nodes: [Node]) -> Bool {
  every at, node in nodes {
    0 <= node.turn <= tree.size
      and if node.turn < tree.size {
        0 <= node.parent < nodes.size
          and nodes[node.parent].turn > node.turn
          and tree.has(node.edge_to_parent)
          and is_between(graph, node.edge_to_parent, at, node.parent)
      }
  }
}

spec fn has_one_root(last_turn: Int, nodes: [Node]) -> Bool {
  every a in 0..nodes.size {
    every b in 0..a { nodes[a].turn != last_turn or nodes[b].turn != last_turn }
  }
}

spec fn is_between(graph: Graph, id: Int, a: Int, b: Int) -> Bool {
  (graph.edge(id).from == a and graph.edge(id).to == b)
    or (graph.edge(id).from == b and graph.edge(id).to == a)
}

spec fn is_hung(graph: Graph, last_turn: Int, nodes: [Node], id: Int) -> Bool {
  hangs_by(last_turn, nodes, graph.edge(id).from, id)
    or hangs_by(last_turn, nodes, graph.edge(id).to, id)
}

spec fn hangs_by(last_turn: Int, nodes: [Node], at: Int, id: Int) -> Bool {
  0 <= at < nodes.size and nodes[at].turn < last_turn and nodes[at].edge_to_parent == id
}

// Each node that hasn't been plucked holds the degree and the XORs that these edges give it.
spec fn holds_edges(
  graph: Graph,
  ids: [Int],
  last_turn: Int,
  nodes: [Node],
  degrees: [Int],
) -> Bool {
  opaque

  claim if result {
    nodes.size == graph.node_count and degrees.size == nodes.size
  }

  nodes.size == graph.node_count and degrees.size == nodes.size and every at, node in nodes {
    degrees[at] == degree(graph, ids, at)
      and if node.turn == last_turn {
        node.parent == xor_at(graph, ids, at, :neighbors)
          and node.edge_to_parent == xor_at(graph, ids, at, :edges)
      } else {
        degrees[at] == 0
      }
  }
}

// The tree's edges that aren't `left` have been plucked, each with a node that now hangs by it.
spec fn is_partly_hung(graph: Graph, tree: [Int], left: [Int], nodes: [Node]) -> Bool {
  opaque

  (every id in left { tree.has(id) })
    and paths.is_distinct(left)
    and left.size <= tree.size
    and has_parents(graph, tree, nodes)
    and (every id in tree { left.has(id) or is_hung(graph, tree.size, nodes, id) })
    and (every node in nodes { node.turn == tree.size or node.turn < tree.size - left.size })
    and nodes.count(node => node.turn != tree.size) == tree.size - left.size
}

spec fn is_partly_plucked(
  graph: Graph,
  tree: [Int],
  left: [Int],
  nodes: [Node],
  degrees: [Int],
) -> Bool {
  graph.is_spanning(tree)
    and holds_edges(graph, left, tree.size, nodes, degrees)
    and is_partly_hung(graph, tree, left, nodes)
}

spec fn toggled(node: Node, neighbor: Int, id: Int, after: Node) -> Bool {
  (if is_word(node.parent) and is_word(neighbor) { after.parent == xor(node.parent, neighbor) })
    and (if is_word(node.edge_to_parent) and is_word(id) {
      after.edge_to_parent == xor(node.edge_to_parent, id)
    })
    and after.turn == node.turn
}

proof fn edge_is_added(
  graph: Graph,
  ids: [Int],
  id: Int,
  last_turn: Int,
  nodes: [Node],
  degrees: [Int],
  new_nodes: [Node],
  new_degrees: [Int],
) {
  spec edge = graph.edge(id)

  require holds_edges(graph, ids, last_turn, nodes, degrees), edge.from != edge.to
  require new_nodes.size == nodes.size, new_degrees.size == nodes.size
  require every at, node in nodes {
    node.turn == last_turn
      and new_degrees[at] == degrees[at] + Int(ends_at(graph, id, at))
      and if ends_at(graph, id, at) {
        toggled(node, far_end(graph, id, at), id, new_nodes[at])
      } else {
        new_nodes[at] == node
      }
  }

  claim holds_edges(graph, ids + [id], last_turn, new_nodes, new_degrees)
}

proof fn nothing_is_plucked(graph: Graph, tree: [Int], nodes: [Node]) {
  require graph.is_spanning(tree), every node in nodes { node.turn == tree.size }
  claim is_partly_hung(graph, tree, tree, nodes)

  paths.trees_have_no_cycles(graph, tree)
}

proof fn leaf_knows_its_edge(
  graph: Graph,
  tree: [Int],
  left: [Int],
  nodes: [Node],
  degrees: [Int],
  leaf: Int,
) {
  require is_partly_plucked(graph, tree, left, nodes, degrees)
  require 0 <= leaf < nodes.size, degrees[leaf] == 1

  spec id = nodes[leaf].edge_to_parent
  spec parent = nodes[leaf].parent
  claim left.has(id) and tree.has(id) and is_between(graph, id, leaf, parent)
  claim parent != leaf and 0 <= parent < nodes.size and less(left, id).size == left.size - 1
  claim nodes[leaf].turn == tree.size and nodes[parent].turn == tree.size
  claim degrees[parent] >= 1

  unfold holds_edges(graph, left, tree.size, nodes, degrees)
  leaves.leaf_holds_its_edge(graph, left, leaf)
  leaves.trees_have_no_loops(graph, tree, id)
  paths.one_less_edge(graph, left, id)
}

proof fn leaf_is_plucked(
  graph: Graph,
  tree: [Int],
  left: [Int],
  nodes: [Node],
  degrees: [Int],
  leaf: Int,
  new_nodes: [Node],
  new_degrees: [Int],
) {
  require is_partly_plucked(graph, tree, left, nodes, degrees)
  require 0 <= leaf < nodes.size, degrees[leaf] == 1

  spec id = nodes[leaf].edge_to_parent
  spec parent = nodes[leaf].parent

  require 0 <= parent < nodes.size, new_nodes.size == nodes.size
  require new_degrees == degrees.with_item_at(leaf, 0).with_item_at(parent, degrees[parent] - 1)
  require every at, node in nodes { at == leaf or at == parent or new_nodes[at] == node }
  require toggled(nodes[parent], leaf, id, new_nodes[parent])
  require new_nodes[leaf].parent == parent, new_nodes[leaf].edge_to_parent == id
  require new_nodes[leaf].turn == tree.size - left.size

  claim is_partly_plucked(graph, tree, less(left, id), new_nodes, new_degrees)

  rest = less(left, id)
  leaf_knows_its_edge(graph, tree, left, nodes, degrees, leaf)
  prove is_partly_hung(graph, tree, rest, new_nodes) by { paths.one_less_edge(graph, left, id) }

  prove every at, node in new_nodes {
    new_degrees[at] == degree(graph, rest, at)
      and if at != leaf and node.turn == tree.size {
        node.parent == xor_at(graph, rest, at, :neighbors)
          and node.edge_to_parent == xor_at(graph, rest, at, :edges)
      }
  } by {
    leaves.with_one_less(graph, left, id, at, :neighbors)
    leaves.with_one_less(graph, left, id, at, :edges)
  }
}

proof fn all_are_plucked(graph: Graph, tree: [Int], left: [Int], nodes: [Node], degrees: [Int]) {
  require is_partly_plucked(graph, tree, left, nodes, degrees)
  require every at in 0..degrees.size { degrees[at] != 1 }
  claim left.is_empty() and is_rooted(graph, tree, nodes)

  if not left.is_empty() {
    prove degrees[leaves.far_leaf(graph, tree, left, graph.edge(left[0]).from)] == 1
  }
}
