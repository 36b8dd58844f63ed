// What the package's claims mean by a tree, its cost and the rest. None of this is ever run.

part of spantrees

// The ids are one of the trees that the spec speaks of. They're in ascending order, so each tree
// has just one such list.
pub spec fn Graph.has_tree(self, ids: [Int]) -> Bool {
  is_ascending(ids) and @is_spanning(ids) and @keeps_rules(ids)
}

// The edges connect all the nodes, and there's one fewer of them. So they have no cycle, as
// `trees_have_no_cycles` shows.
pub spec fn Graph.is_spanning(self, ids: [Int]) -> Bool {
  @has_edges(ids) and ids.size == max(@node_count - 1, 0) and @connects_all(ids)
}

pub spec fn Graph.has_no_trees(self) -> Bool {
  every ids: List<Int> { not @has_tree(ids) }
}

pub spec fn Graph.is_cheapest(self, ids: [Int]) -> Bool { @has_tree(ids) and @none_is_cheaper(ids) }

// An edge that isn't in all or none of the cheapest trees is in some.
pub spec fn Graph.has_role(self, id: Int, role: Role) -> Bool {
  opaque

  (role == :in_all) == (every ids: List<Int> {
    if @is_cheapest(ids) { ids.has(id) }
  })
    and (role == :in_none) == (every ids: List<Int> {
      if @is_cheapest(ids) { not ids.has(id) }
    })
}

pub spec fn Graph.none_is_cheaper(self, ids: [Int]) -> Bool {
  every other: List<Int> {
    if @has_tree(other) { @cost_of(ids) <= @cost_of(other) }
  }
}

// Any tree that's cheaper than this cost is among those that were drawn.
pub spec fn Graph.cheaper_are_among(self, drawn: [Tree], cost: Int) -> Bool {
  every ids: List<Int> {
    if @has_tree(ids) and @cost_of(ids) < cost { is_among(ids, drawn) }
  }
}

pub spec fn Graph.all_are_among(self, drawn: [Tree]) -> Bool {
  every ids: List<Int> {
    if @has_tree(ids) { is_among(ids, drawn) }
  }
}

pub spec fn is_among(ids: [Int], trees: [Tree]) -> Bool {
  any tree in trees { tree.edges == ids }
}

// The ids include every required edge, and no banned one.
pub spec fn Graph.keeps_rules(self, ids: [Int]) -> Bool {
  every id, edge in @edges {
    (if edge.rule == :required { ids.has(id) }) and (if edge.rule == :banned { not ids.has(id) })
  }
}

// The tree's edges are the graph's, and its cost is the sum of theirs.
pub spec fn Graph.adds_up(self, tree: Tree) -> Bool {
  @has_edges(tree.edges) and tree.cost == @cost_of(tree.edges)
}

pub spec fn Graph.cost_of(self, ids: [Int]) -> Int { ids.sum(id => @edge(id).cost) }

pub spec fn Graph.has_edges(self, ids: [Int]) -> Bool {
  every id in ids { 0 <= id < @edges.size }
}

pub spec fn Graph.connects_all(self, ids: [Int]) -> Bool {
  every node in 0..@node_count { @joins(ids, node, 0) }
}

// Some path of these edges leads from one node to the other.
pub spec fn Graph.joins(self, ids: [Int], a: Int, b: Int) -> Bool {
  @group_of(ids, a) == @group_of(ids, b)
}

// Some path of these edges leads from one end of edge `id` to the other.
pub spec fn Graph.bypasses(self, ids: [Int], id: Int) -> Bool {
  @joins(ids, @edge(id).from, @edge(id).to)
}

// The least node that these edges join to this one. Each node starts in a group by itself, and each
// edge merges the groups of its ends.
pub spec fn Graph.group_of(self, ids: [Int], node: Int) -> Int {
  opaque

  decreases ids.size

  if ids.is_empty() { return node }
  rest = ids[..ids.size - 1]
  a = @group_of(rest, @edge(ids[ids.size - 1]).from)
  b = @group_of(rest, @edge(ids[ids.size - 1]).to)
  if @group_of(rest, node) == max(a, b) { min(a, b) } else { @group_of(rest, node) }
}

// An id that the graph lacks stands for an edge that joins nothing and costs nothing.
pub spec fn Graph.edge(self, id: Int) -> Edge {
  if 0 <= id < @edges.size { @edges[id] } else { Edge { from: 0, to: 0, cost: 0 } }
}

pub spec fn is_ascending(ids: [Int]) -> Bool {
  every j in 0..ids.size {
    every i in 0..j { ids[i] < ids[j] }
  }
}
