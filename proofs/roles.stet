// Why an edge's place in its tier decides whether it's in all, some or none of the cheapest trees.

import ../kruskal { outranks }
import ../spantrees { Graph, Role, is_ascending }
import ./exchange { can_replace }
import ./paths { less }

// The role of an edge of a tier, given the edges of all the earlier tiers.
pub spec fn role_in_tier(graph: Graph, earlier: [Int], tier: [Int], id: Int) -> Role {
  if graph.bypasses(earlier, id) { return :in_none }
  if graph.bypasses(less(earlier + tier, id), id) { :in_some } else { :in_all }
}

pub spec fn in_order(graph: Graph, tree: [Int]) -> [Int] {
  opaque

  require graph.is_spanning(tree)
  claim is_ascending(result) and paths.has_same_ids(tree, result)
  claim graph.is_spanning(result) and graph.cost_of(result) == graph.cost_of(tree)

  ids = range_list(0, graph.edges.size).filter(id => tree.has(id))
  prove every id in tree { range_list(0, graph.edges.size)[id] == id and ids.has(id) }
  proof paths.trees_have_no_cycles(graph, tree)
  proof paths.order_is_ignored(graph, tree, ids)
  ids
}

// A swap can't make a cheapest tree cheaper. So unless it makes it dearer, it gives another.
spec fn after_swap(graph: Graph, tree: [Int], removed: Int, added: Int) -> [Int] {
  opaque

  require graph.is_cheapest(tree), tree.has(removed), can_replace(graph, tree, removed, added)
  require removed != added,
    graph.edge(added).rule != :banned,
    not outranks(graph, :costs, removed, added)
  claim graph.is_cheapest(result) and result.has(added) and not result.has(removed)
  claim not outranks(graph, :costs, added, removed)

  proof if tree.has(added) {
    paths.edges_join_their_ends(graph, less(tree, removed), added)
  }

  prove graph.edge(added).rule == :optional and graph.edge(removed).rule == :optional
  proof exchange.swap_gives_a_tree(graph, tree, removed, added)

  swapped = in_order(graph, less(tree, removed) + [added])
  prove graph.has_tree(swapped)
  swapped
}

// An edge of a way round one of a tree's edges, which can take its place.
spec fn rival(graph: Graph, tree: [Int], way: [Int], id: Int) -> Int {
  opaque

  require graph.is_spanning(tree), tree.has(id), graph.bypasses(way, id)
  claim way.has(result) and can_replace(graph, tree, id, result)

  proof paths.trees_have_no_cycles(graph, tree)
  proof if way.all(other => graph.bypasses(less(tree, id), other)) {
    paths.joins_by_way_of(graph, way, less(tree, id), graph.edge(id).from, graph.edge(id).to)
  }

  way.first_where(other => can_replace(graph, tree, id, other)) else never
}

// The edges of `better` are those that outrank this one.
proof fn is_in_none(graph: Graph, better: [Int], id: Int, tree: [Int]) {
  require graph.is_cheapest(tree), graph.bypasses(better, id)
  require every other in better {
    graph.edge(other).rule != :banned and outranks(graph, :costs, other, id)
  }

  claim not tree.has(id)

  if tree.has(id) {
    prove after_swap(graph, tree, id, rival(graph, tree, better, id)).has(id)
  }
}

spec fn tree_with(graph: Graph, better: [Int], id: Int, tree: [Int]) -> [Int] {
  opaque

  require graph.is_cheapest(tree), not graph.bypasses(better, id), graph.edge(id).rule != :banned
  require every other in tree { better.has(other) or not outranks(graph, :costs, other, id) }
  claim graph.is_cheapest(result) and result.has(id)

  if tree.has(id) { return tree }
  after_swap(graph, tree, exchange.replaced_edge(graph, tree, better, id), id)
}

// The edges of `rivals` are all the others that this one doesn't outrank.
proof fn is_in_all(graph: Graph, rivals: [Int], id: Int, tree: [Int]) {
  require graph.is_cheapest(tree), not graph.bypasses(rivals, id), graph.edge(id).rule != :banned
  require every other in tree {
    other == id or rivals.has(other) or outranks(graph, :costs, id, other)
  }

  claim tree.has(id)

  if not tree.has(id) {
    prove not after_swap(graph, tree, exchange.replaced_edge(graph, tree, rivals, id), id).has(id)
  }
}

spec fn tree_without(graph: Graph, rivals: [Int], id: Int, tree: [Int]) -> [Int] {
  opaque

  require graph.is_cheapest(tree), graph.bypasses(rivals, id)
  require every other in rivals {
    other != id and graph.edge(other).rule != :banned and not outranks(graph, :costs, id, other)
  }

  claim graph.is_cheapest(result) and not result.has(id)

  if tree.has(id) { after_swap(graph, tree, id, rival(graph, tree, rivals, id)) } else { tree }
}

// The edge's tier follows all the edges that outrank it, and has all that tie with it. Required
// edges never compete, so they can be in any number of tiers.
pub spec fn is_its_tier(graph: Graph, earlier: [Int], tier: [Int], id: Int) -> Bool {
  0 <= id < graph.edges.size
    and tier.has(id)
    and not earlier.has(id)
    and (every other in earlier + tier {
      graph.edge(other).rule != :banned and not outranks(graph, :costs, id, other)
    })
    and if graph.edge(id).rule == :optional {
      (every other in earlier { outranks(graph, :costs, other, id) })
        and (every other in tier { not outranks(graph, :costs, other, id) })
        and every other, edge in graph.edges {
          edge.rule == :banned
            or earlier.has(other)
            or tier.has(other)
            or outranks(graph, :costs, id, other)
        }
    }
}

pub proof fn tier_decides_role(graph: Graph, earlier: [Int], tier: [Int], id: Int, tree: [Int]) {
  require graph.is_cheapest(tree), is_its_tier(graph, earlier, tier, id)
  claim graph.has_role(id, role_in_tier(graph, earlier, tier, id))

  rivals = less(earlier + tier, id)
  if graph.edge(id).rule == :required {
    paths.trees_have_no_cycles(graph, tree)
    paths.more_edges_bypass_more(graph, rivals, less(tree, id), id)
  } else {
    if graph.bypasses(earlier, id) {
      prove every ids: List<Int> {
        if graph.is_cheapest(ids) { not ids.has(id) }
      } by {
        is_in_none(graph, earlier, id, ids)
      }
    } else {
      prove graph.is_cheapest(tree_with(graph, earlier, id, tree))
    }

    if graph.bypasses(rivals, id) {
      prove graph.is_cheapest(tree_without(graph, rivals, id, tree))
    } else {
      prove every ids: List<Int> {
        if graph.is_cheapest(ids) { ids.has(id) }
      } by {
        is_in_all(graph, rivals, id, ids)
      }
    }
  }
}
