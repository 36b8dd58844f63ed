// The limits that a user has added to a listing.

import ./proofs/paths { is_distinct }
import ./spantrees { Graph, NegativeMost, Tree, UnknownEdge }

// A tree may have at most this many of these edges, which are all different.
pub data Limit { edges: List<Int>, most: Size }

// Returns none if the limit allows all of its edges, so that no tree could break it.
pub fn Limit.of(graph: Graph, ids: [Int], most: Int) -> Limit? fails UnknownEdge | NegativeMost {
  claim succeeds == (graph.has_edges(ids) and most >= 0)
  claim if fails UnknownEdge { edge } { ids.has(edge) and not 0 <= edge < graph.edges.size }
  claim if fails NegativeMost { most: given } { given == most and most < 0 }
  claim if succeeds and result is some(limit) { limit.fits(graph) }
  claim if succeeds {
    every tree: List<Int> {
      if is_distinct(tree) {
        (tree.count(id => ids.has(id)) <= most) == (if result is some(limit) { limit.allows(tree) })
      }
    }
  }

  for id in ids {
    if not 0 <= id < graph.edges.size { fail UnknownEdge { edge: id } }
  }

  if most < 0 { fail NegativeMost { most } }
  var edges = ids.sorted()
  edges.dedup()
  prove is_distinct(edges) and paths.has_same_ids(edges, ids)
  prove every tree: List<Int> {
    if is_distinct(tree) {
      tree.count(id => ids.has(id)) == shared(tree, edges) <= edges.size
    }
  } by {
    sharing_is_mutual(tree, edges)
  }

  if most < edges.size { Limit { edges, most } } else { none }
}

// For each limit, how many more of its edges the tree has than it may. That's negative if the tree
// has room for more.
pub fn excesses(graph: Graph, limits: [Limit], tree: Tree) -> List<Int> {
  proved require all_fit(graph, limits) and graph.has_tree(tree.edges)
  claim result.size == limits.size
  claim result.all(excess => excess <= 0) == all_allow(limits, tree.edges)

  var is_in_tree = List.filled(graph.edges.size, false)
  for at, id in tree.edges {
    invariant every other, is_in in is_in_tree { is_in == tree.edges[..at].has(other) }

    is_in_tree[id] = true
  }

  prove every limit in limits {
    limit.edges.count(id => is_in_tree[id]) == shared(tree.edges, limit.edges)
  } by {
    count_same(limit.edges, id => is_in_tree[id], id => tree.edges.has(id))
    sharing_is_mutual(tree.edges, limit.edges)
  }

  limits.map(limit => limit.edges.count(id => is_in_tree[id]) - limit.most)
}

pub fn are_kept(graph: Graph, limits: [Limit], tree: Tree) -> Bool {
  proved require all_fit(graph, limits) and graph.has_tree(tree.edges)
  claim result == all_allow(limits, tree.edges)

  excesses(graph, limits, tree).all(excess => excess <= 0)
}

// Unlike `are_kept`, this doesn't go through the whole graph, so it's quick for a small limit.
pub fn Limit.is_kept_by(self, tree: Tree) -> Bool {
  proved require is_distinct(@edges) and spantrees.is_ascending(tree.edges)
  claim result == @allows(tree.edges)

  proof sharing_is_mutual(tree.edges, @edges)
  @edges.count(id => has_edge(tree, id)) <= @most
}

fn has_edge(tree: Tree, id: Int) -> Bool {
  claim if spantrees.is_ascending(tree.edges) { result == tree.edges.has(id) }

  tree.edges.get(tree.edges.partition_point(other => other < id)) == id
}

pub spec fn Limit.fits(self, graph: Graph) -> Bool {
  graph.has_edges(@edges) and is_distinct(@edges)
}

pub spec fn all_fit(graph: Graph, limits: [Limit]) -> Bool {
  every limit in limits { limit.fits(graph) }
}

pub spec fn Limit.allows(self, tree: [Int]) -> Bool { shared(tree, @edges) <= @most }

pub spec fn all_allow(limits: [Limit], tree: [Int]) -> Bool {
  every limit in limits { limit.allows(tree) }
}

// How many of the ids are among the others.
pub spec fn shared(ids: [Int], others: [Int]) -> Int { ids.count(id => others.has(id)) }

pub proof fn sharing_is_mutual(ids: [Int], others: [Int]) {
  require is_distinct(ids), is_distinct(others)
  decreases ids.size
  claim shared(ids, others) == shared(others, ids)

  if not ids.is_empty() {
    rest = ids[..ids.size - 1]
    sharing_is_mutual(rest, others)
  }
}
