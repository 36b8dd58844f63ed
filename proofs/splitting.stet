// Why a part's best swap gives its second cheapest tree, and a split leaves two sound parts.

import ../kruskal
import ../measures { Measure }
import ../parts { Place, Swap, can_swap, is_other_tree, is_sound, own_tree }
import ../spantrees { Graph, is_ascending }
import ./exchange
import ./paths { less }

pub proof fn whole_is_sound(
  graph: Graph,
  measure: Measure,
  ranked: [Int],
  tree: [Int],
  places: [Place],
) {
  require kruskal.is_ranked(graph, measure, ranked), kruskal.is_greedy(graph, measure, tree, ranked)
  require graph.is_spanning(tree), parts.is_whole(graph, places), parts.is_own_tree(places, tree)
  claim is_sound(graph, measure, places)

  paths.trees_have_no_cycles(graph, tree)
  paths.order_is_ignored(graph, tree, own_tree(places))
  prove every removed in 0..places.size {
    every added in 0..places.size {
      if can_swap(graph, places, removed, added) { measure.rise(graph, removed, added) >= 0 }
    }
  } by {
    paths.more_edges_bypass_more(graph, less(tree, removed), less(own_tree(places), removed), added)
  }
}

pub proof fn one_order_ascends(ids: [Int], others: [Int]) {
  require is_ascending(ids), is_ascending(others), paths.has_same_ids(ids, others)
  claim ids == others
}

// A tree has only one ascending list of edges.
pub proof fn is_the_own_tree(graph: Graph, places: [Place], ids: [Int]) {
  require places.size == graph.edges.size, graph.has_edges(ids), is_ascending(ids)
  claim parts.is_own_tree(places, ids) == (ids == own_tree(places))

  if parts.is_own_tree(places, ids) { one_order_ascends(ids, own_tree(places)) }
}

pub proof fn others_cost_more(graph: Graph, places: [Place], least: Int, other: [Int]) {
  require is_sound(graph, :costs, places), least >= 0, parts.swaps_add(graph, :costs, places, least)
  require graph.is_spanning(other), is_other_tree(places, other)
  claim graph.cost_of(other) >= graph.cost_of(own_tree(places)) + least

  exchange.single_swaps_decide(graph, :costs, own_tree(places), other, least)
}

pub proof fn no_swap_no_other(graph: Graph, places: [Place], other: [Int]) {
  require parts.fixes_rules(graph, places), parts.has_no_swaps(graph, places)
  require graph.is_spanning(own_tree(places)), graph.is_spanning(other)
  claim not is_other_tree(places, other)

  tree = own_tree(places)
  if tree.first_where(id => not other.has(id)) is some(removed) {
    prove not can_swap(graph, places, removed, exchange.partner(graph, tree, other, removed))
  } else {
    exchange.no_tree_is_inside_another(graph, tree, other)
  }
}

pub proof fn split_is_sound(graph: Graph, places: [Place], swap: Swap) {
  require is_sound(graph, :costs, places), parts.is_best_swap(graph, :costs, places, swap)

  spec kept = parts.after_keeping(places, swap.removed)
  spec swapped = parts.after_swapping(kept, swap)
  claim is_sound(graph, :costs, kept) and own_tree(kept) == own_tree(places)
  claim is_sound(graph, :costs, swapped)
  claim graph.cost_of(own_tree(swapped)) == parts.cost_after(graph, places, swap)

  is_the_own_tree(graph, kept, own_tree(places))
  prove is_sound(graph, :costs, kept)

  tree = less(own_tree(places), swap.removed) + [swap.added]
  exchange.swap_gives_a_tree(graph, own_tree(places), swap.removed, swap.added)
  paths.trees_have_no_cycles(graph, tree)
  paths.order_is_ignored(graph, tree, own_tree(swapped))

  // A swap from the new tree gives another of the old part's trees, and none of those is cheaper.
  prove every removed in 0..swapped.size {
    every added in 0..swapped.size {
      if can_swap(graph, swapped, removed, added) { Measure.costs.rise(graph, removed, added) >= 0 }
    }
  } by {
    other = less(own_tree(swapped), removed) + [added]
    exchange.swap_gives_a_tree(graph, own_tree(swapped), removed, added)
    prove not other.has(swap.removed)
    prove every id, place in places {
      if place.is_fixed { other.has(id) == place.is_in_tree }
    }

    others_cost_more(graph, places, parts.cost_added(graph, swap), other)
  }
}
