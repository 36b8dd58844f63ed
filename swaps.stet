// Finds the swap that turns a part's cheapest tree into its second cheapest.
//
// A spare edge can replace any chosen edge on the tree's path between its ends. The spare edges are
// tried from the cheapest upward, so the first one whose path covers a chosen edge is that edge's
// best replacement. Later paths skip the edges that are covered, so the search takes close to
// linear time.

import ./kruskal
import ./measures { Measure, Price, max_price }
import ./parts { Part, Place, Swap, can_swap, own_tree }
import ./proofs/leaves { degree, ends_at, far_end, is_word, xor, xor_at }
import ./proofs/paths { less }
import ./spantrees { Graph }

part proofs/rooting, proofs/covering

// A node of a tree that's been given a root.
type Node {
  parent: Int = 0,
  edge_to_parent: Int = 0,
  // Every node's turn is before its parent's.
  turn: Int,
  // An ancestor that's reached by edges that are all kept or covered, or else the node itself.
  shortcut: Int,
}

// Returns the swap that adds least to the cost, or none if the part has only one tree.
pub fn best_swap(graph: Graph, ranked: [Int], part: Part) -> Swap? {
  proved require kruskal.is_ranked(graph, :costs, ranked)
    and parts.is_sound(graph, :costs, part.places)
  claim if result is some(found) { parts.is_best_swap(graph, :costs, part.places, found) }
  claim if result is none { parts.has_no_swaps(graph, part.places) }

  best_swap_by(graph, :costs, ranked, part)
}

// The same by any measure. It's inline so that a listing with no limits does no more work than its
// costs need.
pub inline fn best_swap_by(graph: Graph, measure: Measure, ranked: [Int], part: Part) -> Swap? {
  proved require measure.fits(graph) and kruskal.is_ranked(graph, measure, ranked)
  proved require parts.is_sound(graph, measure, part.places)
  claim if result is some(found) { parts.is_best_swap(graph, measure, part.places, found) }
  claim if result is none { parts.has_no_swaps(graph, part.places) }

  tree = part.tree()
  proof paths.order_is_ignored(graph, own_tree(part.places), tree)
  var nodes = rooted(graph, tree)
  spec var cover = Cover { graph, measure, tree: own_tree(part.places), open: [] }
  spec first_nodes = nodes
  prove is_rooted(graph, cover.tree, first_nodes)

  var uncovered = 0, dearest_chosen: Price = -max_price
  for edit node in nodes {
    invariant cover.is_of(graph, measure, part.places)

    if node.turn == tree.size { continue }  // The root has no edge to a parent.
    if part.places[node.edge_to_parent].is_fixed {
      node.shortcut = node.parent
    } else {
      uncovered += 1
      dearest_chosen = max(dearest_chosen, measure.of_edge(graph, node.edge_to_parent))
      spec cover.open = cover.open + [node.edge_to_parent]
    }
  }

  var best: Swap? = none, least_increase = i128.max_value()
  proof search_starts(part.places, cover, first_nodes, nodes, dearest_chosen, least_increase)
  for at, added in ranked {
    invariant cover.is_of(graph, measure, part.places)
    invariant has_shortcuts(cover, nodes)
    invariant cover.open.size <= uncovered and are_chosen(cover, part.places, dearest_chosen)
    invariant is_found(cover, part.places, best, least_increase)
    invariant is_searched(cover, part.places, ranked[..at], least_increase)

    if part.places[added] != :spare { continue }

    edge = graph.edges[added]
    value = measure.of_edge(graph, added)

    // No swap saves anything, since the tree is the part's cheapest.
    least_possible = max(value - dearest_chosen, 0)
    if uncovered == 0 or least_possible >= least_increase {
      proof rest_are_no_better(cover, part.places, ranked, at, dearest_chosen, least_increase)
      return best
    }

    var lower = skip_covered(edit nodes, edge.from, proof_only(cover))
    var upper = skip_covered(edit nodes, edge.to, proof_only(cover))
    proof path_starts(cover, added, lower, upper)
    while lower != upper {
      invariant cover.is_of(graph, measure, part.places)
      invariant has_shortcuts(cover, nodes) and is_top(nodes, lower) and is_top(nodes, upper)
      invariant is_rest_of_path(cover, added, lower, upper)
      invariant cover.open.size <= uncovered and are_chosen(cover, part.places, dearest_chosen)
      invariant is_found(cover, part.places, best, least_increase)
      decreases cover.open.size

      // The node with the earlier turn isn't the other's ancestor, so the path goes up from it.
      if nodes[lower].turn > nodes[upper].turn { swap(edit lower, edit upper) }
      removed = nodes[lower].edge_to_parent
      proof path_goes_up(cover, nodes, added, lower, upper)
      spec least_before = least_increase
      increase = value - measure.of_edge(graph, removed)
      if increase < least_increase {
        best = Swap { removed, added }
        least_increase = increase
      }

      proof first_cover_is_best(
        cover, part.places, ranked, at, removed, least_before, least_increase,
      )
      spec cover = cover.closing(removed)
      uncovered -= 1
      nodes[lower].shortcut = nodes[lower].parent
      lower = skip_covered(edit nodes, lower, proof_only(cover))
    }

    proof edge_is_done(cover, part.places, ranked, at, least_increase)
  }

  proof all_were_tried(cover, part.places, ranked, least_increase)
  best
}

// Follows the shortcuts up from a node to their end, and halves that path for the next search.
inline fn skip_covered(edit nodes: [Node], start: Int, cover: ProofOnly<Cover>) -> Int {
  proved require has_shortcuts(cover, nodes) and 0 <= start < nodes.size
  claim has_shortcuts(cover, nodes) and is_top(nodes, result) and cover.is_clear(start, result)
  claim keeps_tops(old nodes, nodes)

  var at = start
  while nodes[at].shortcut != at {
    decreases cover.tree.size - nodes[at].turn

    proof path_is_halved(cover, nodes, at)
    nodes[at].shortcut = nodes[nodes[at].shortcut].shortcut
    at = nodes[at].shortcut
  }

  at
}

// Roots a tree by plucking leaves until one node is left. Each node holds the XOR of its remaining
// neighbors, and of its edges to them, so a leaf knows its parent without any adjacency lists.
fn rooted(graph: Graph, tree: [Int]) -> List<Node> {
  proved require graph.is_spanning(tree)
  claim is_rooted(graph, tree, result) and every at, node in result { node.shortcut == at }

  var nodes = List.filled_by(graph.node_count, node => Node { turn: tree.size, shortcut: node })
  var degrees = List.filled(graph.node_count, 0)
  for at, id in tree {
    spec before = (nodes, degrees)
    proof leaves.trees_have_no_loops(graph, tree, id)
    edge = graph.edges[id]
    nodes[edge.from].toggle_neighbor(edge.to, id)
    nodes[edge.to].toggle_neighbor(edge.from, id)
    degrees[edge.from] += 1
    degrees[edge.to] += 1
    proof edge_is_added(graph, tree[..at], id, tree.size, before.0, before.1, nodes, degrees)
  }

  var plucked = 0
  spec var left = tree
  proof nothing_is_plucked(graph, tree, nodes)
  for start in 0..nodes.size {
    // The nodes and their degrees describe just the edges that are left.
    invariant is_partly_plucked(graph, tree, left, nodes, degrees)

    var leaf = start
    while degrees[leaf] == 1 {
      invariant plucked == tree.size - left.size and 0 <= leaf < nodes.size
      invariant every node in 0..=start { node == leaf or degrees[node] != 1 }
      decreases left.size

      spec before = (nodes, degrees)
      proof leaf_knows_its_edge(graph, tree, left, nodes, degrees, leaf)
      Node { parent, edge_to_parent, .. } = nodes[leaf]
      nodes[leaf].turn = plucked
      plucked += 1
      nodes[parent].toggle_neighbor(leaf, edge_to_parent)
      degrees[leaf] = 0
      degrees[parent] -= 1
      proof leaf_is_plucked(graph, tree, left, before.0, before.1, leaf, nodes, degrees)
      spec left = less(left, edge_to_parent)
      leaf = parent
    }
  }

  proof all_are_plucked(graph, tree, left, nodes, degrees)
  nodes
}

fn Node.toggle_neighbor(edit self, neighbor: Int, edge: Int) {
  claim @turn == old @turn and @shortcut == old @shortcut
  claim toggled(old self, neighbor, edge, self)

  @parent ^= neighbor
  @edge_to_parent ^= edge
}
