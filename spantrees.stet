// Lists a graph's spanning trees from the cheapest upward, counts them exactly, and says which
// edges are in all, some or none of the cheapest.

pub module

must only panic explicitly
must terminate

part definitions

import big { Nat }
import ./blocks
import ./choices
import ./counting
import ./kruskal
import ./listing
import ./proofs/paths

// Whether a tree may, must or must not have an edge.
pub type Rule = optional | required | banned

// An edge has no direction. It's known by its position in the graph's list, its *id*, so two edges
// between the same nodes are different choices.
pub data Edge { from: Int, to: Int, cost: Int, rule: Rule = :optional }

// A spanning tree, as its edges' ids in ascending order. The cost is wide enough for any sum.
pub data Tree { cost: i128, edges: List<Int> }

// An iterator over a graph's trees. It has its own copy of the graph, so it can be kept for later.
// It also has `add_limit`, `next_within`, which can pause, and `peek_within`, which looks ahead.
pub type Trees = listing.Trees

// How much work a look or a draw may do before it pauses.
pub type Steps = Int where it >= 1

// What a look, or a draw that can pause, came to. `not_yet` holds a *floor*, which is a cost that
// no tree still to come is below.
pub type Draw = tree(Tree) | none_left | not_yet(i128)

// How many of the cheapest trees have an edge. `in_some` means some but not all.
pub type Role = in_all | in_some | in_none

// The edge with this id names a node that the graph doesn't have.
pub data UnknownNode { edge: Int, node: Int }

UnknownNode is Shown {
  fn text(self) -> Text {
    "edge {@edge} ends at node {@node}, which isn't in the graph"
  }
}

// A limit names an edge that the graph doesn't have.
pub data UnknownEdge { edge: Int }

UnknownEdge is Shown {
  fn text(self) -> Text { "edge {@edge} isn't in the graph" }
}

// A limit allows fewer than none of its edges.
pub data NegativeMost { most: Int }

NegativeMost is Shown {
  fn text(self) -> Text { "a limit's most can't be negative, and this one is {@most}" }
}

// A count is more than an Int can hold.
pub data TooManyTrees {}

TooManyTrees is Shown {
  fn text(self) -> Text { "the number of trees overflows an Int" }
}

pub type Graph { pub readonly node_count: Size, pub readonly edges: List<Edge> }
  claim every edge in @edges { 0 <= edge.from < @node_count and 0 <= edge.to < @node_count }

// The nodes are numbered from 0 to node_count - 1.
pub fn Graph.new(node_count: Size, take edges: List<Edge>) -> Graph fails UnknownNode {
  claim never panics
  claim succeeds == edges.all(edge => 0 <= edge.from < node_count and 0 <= edge.to < node_count)
  claim if succeeds {
    result.node_count == node_count and result.edges == old edges
  }

  claim if fails UnknownNode { edge: id, node } {
    (old edges).get(id) is some(edge)
      and (node == edge.from or node == edge.to)
      and not 0 <= node < node_count
  }

  for id, edge in edges {
    if not 0 <= edge.from < node_count { fail UnknownNode { edge: id, node: edge.from } }
    if not 0 <= edge.to < node_count { fail UnknownNode { edge: id, node: edge.to } }
  }

  Graph { node_count, edges }
}

// Returns one of the cheapest trees, or none if the graph has no tree that keeps its edges' rules.
pub fn Graph.cheapest_tree(self) -> Tree? {
  // The limit is written out, here and below, so that lowering the code's own breaks the claim.
  claim never panics except [kruskal.too_many_nodes]
  claim if @node_count <= 1 << 32 { kruskal.too_many_nodes never called }
  claim terminates
  claim if result is some(tree) { @has_tree(tree.edges) and @adds_up(tree) }
  claim if result is some(tree) { @none_is_cheaper(tree.edges) }
  claim (result is none) == @has_no_trees()

  ids = try kruskal.cheapest_tree(self, proof_only(:costs), kruskal.ranked_edges(self, :costs))
  @tree_of(ids)
}

// Lists each tree that keeps the edges' rules once, from the cheapest upward. There may be a great
// many, so draw them one at a time, with `for`, `next` or `first_where`.
pub fn Graph.trees(self) -> Trees {
  claim never panics except [kruskal.too_many_nodes]
  claim if @node_count <= 1 << 32 { kruskal.too_many_nodes never called }
  claim terminates
  claim result.graph == self and result.drawn().is_empty() and result.has_no_limits()
  claim result.shown_tree() is none

  Trees.new(self)
}

// Returns the number of trees that `trees` lists with no limits. It's quick to fail if there are
// many cycles.
pub fn Graph.count(self) -> Int fails TooManyTrees {
  claim terminates
  claim if @has_no_trees() { succeeds and result == 0 }

  // So a count that doesn't fit is always reported, and never wraps.
  claim if succeeds and @big_count() returns exact { result == exact.value() }

  counting.int_count(choices.of_all_trees(self) else return 0) else fail TooManyTrees {}
}

// Returns the number of trees that tie for cheapest, and fails in the same way.
pub fn Graph.cheapest_count(self) -> Int fails TooManyTrees {
  claim terminates
  claim if @has_no_trees() { succeeds and result == 0 }
  claim if succeeds and @big_cheapest_count() returns exact { result == exact.value() }

  counting.int_count(choices.of_cheapest_trees(self) else return 0) else fail TooManyTrees {}
}

// Like `count`, but it never overflows. It can take minutes if thousands of nodes share cycles.
pub fn Graph.big_count(self) -> Nat {
  claim terminates
  claim if @has_no_trees() { result.value() == 0 }

  counting.big_count(choices.of_all_trees(self) else return Nat.zero())
}

// Like `cheapest_count`, but it never overflows. It can be slow if very many edges tie.
pub fn Graph.big_cheapest_count(self) -> Nat {
  claim terminates
  claim if @has_no_trees() { result.value() == 0 }

  counting.big_count(choices.of_cheapest_trees(self) else return Nat.zero())
}

// Says for each edge, by its id, whether it's in all, some or none of the cheapest trees. Returns
// none if the graph has no trees.
pub fn Graph.edge_roles(self) -> List<Role>? {
  claim never panics except [kruskal.too_many_nodes]
  claim if @node_count <= 1 << 32 { kruskal.too_many_nodes never called }
  claim terminates
  claim (result is none) == @has_no_trees()
  claim if result is some(roles) {
    roles.size == @edges.size and every id, role in roles { @has_role(id, role) }
  }

  var roles = List.filled(@edges.size, Role.in_none)
  found = try choices.of_cheapest_trees(self)
  for done, block in found {
    for at, link in block.links {
      invariant every id, role in roles {
        @has_role(id, role)
          or (role == :in_none
            and not blocks.is_in_a_block(found[..done], id)
            and not blocks.has_link(block.links[..at], id))
      }

      roles[link.id] = if block.links.size == 1 { :in_all } else { :in_some }
    }
  }

  roles
}

// Puts a spanning tree's edges in order, and adds up their costs.
internal fn Graph.tree_of(self, take ids: List<Int>) -> Tree {
  proved require @is_spanning(ids)
  claim is_ascending(result.edges) and paths.has_same_ids(result.edges, ids)
  claim @is_spanning(result.edges) and @adds_up(result) and result.cost == @cost_of(ids)

  proof paths.trees_have_no_cycles(self, ids)
  edges = ids.sorted()
  Tree { cost: @total_cost(edges), edges }
}

internal fn Graph.total_cost(self, ids: [Int]) -> i128 {
  proved require @has_edges(ids)
  claim result == @cost_of(ids)

  var cost: i128 = 0
  for id in ids { cost += @edges[id].cost }
  cost
}

// Returns a graph whose edges are this one's, but have other rules.
internal fn Graph.with_rules(self, rules: [Rule]) -> Graph {
  proved require rules.size == @edges.size
  claim paths.has_same_ends(self, result)
  claim every id, edge in result.edges { edge.rule == rules[id] }

  edges = List.filled_by(@edges.size, id => Edge { ..@edges[id], rule: rules[id] })
  Graph { node_count: @node_count, edges }
}
