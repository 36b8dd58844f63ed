// The limits that a user has added to a listing.

import ./spantrees { Graph, NegativeMost, Tree, UnknownEdge }

// A tree may have at most this many of these edges, which are all different.
pub data Limit { edges: List<Int>, most: Size }

// Returns none if the limit allows all of its edges, so that no tree could break it.
pub fn Limit.of(graph: Graph, ids: [Int], most: Int) -> Limit? fails UnknownEdge | NegativeMost {
  for id in ids {
    if not 0 <= id < graph.edges.size { fail UnknownEdge { edge: id } }
  }

  if most < 0 { fail NegativeMost { most } }
  var edges = ids.sorted()
  edges.dedup()
  if most < edges.size { Limit { edges, most } } else { none }
}

// For each limit, how many more of its edges the tree has than it may. That's negative if the tree
// has room for more.
pub fn excesses(graph: Graph, limits: [Limit], tree: Tree) -> List<Int> {
  var is_in_tree = List.filled(graph.edges.size, false)
  for id in tree.edges { is_in_tree[id] = true }
  limits.map(limit => limit.edges.count(id => is_in_tree[id]) - limit.most)
}

pub fn are_kept(graph: Graph, limits: [Limit], tree: Tree) -> Bool {
  excesses(graph, limits, tree).all(excess => excess <= 0)
}
