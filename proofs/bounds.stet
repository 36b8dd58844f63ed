// Why a region's least price gives a floor under its costs.

part of bounds

// The limits and the region are the graph's.
pub spec fn is_posed(graph: Graph, limits: [Limit], region: Region) -> Bool {
  graph.node_count <= kruskal.max_nodes
    and all_fit(graph, limits)
    and parts.fixes_rules(graph, region.places)
}

// The ids are a tree of the region that keeps the limits.
pub spec fn is_sought(graph: Graph, limits: [Limit], region: Region, ids: [Int]) -> Bool {
  graph.has_tree(ids) and all_allow(limits, ids) and region.holds(ids)
}

// The ids might be a tree that the places hold and the limits allow.
spec fn is_candidate(limits: [Limit], places: [Place], ids: [Int]) -> Bool {
  is_distinct(ids) and agrees(places, ids) and all_allow(limits, ids)
}

// The rules fix what the places do, and only ban edges that no candidate has.
spec fn are_rules_for(limits: [Limit], places: [Place], rules: [Rule]) -> Bool {
  rules.size == places.size and every id, rule in rules {
    (rule == :required) == (places[id] == :kept)
      and (if places[id] == :excluded { rule == :banned })
      and (if rule == :banned { is_ruled_out(limits, places, id) })
  }
}

spec fn is_ruled_out(limits: [Limit], places: [Place], id: Int) -> Bool {
  every ids: List<Int> {
    if is_candidate(limits, places, ids) { not ids.has(id) }
  }
}

proof fn kept_edges_count(limits: [Limit], places: [Place], limit: Limit, kept: Int) {
  require limits.has(limit), is_distinct(limit.edges)
  require every id in limit.edges { 0 <= id < places.size }
  require kept == limit.edges.count(id => places[id] == :kept)
  claim every ids: List<Int> {
    if is_candidate(limits, places, ids) {
      kept <= limit.most and every id in limit.edges {
        if kept == limit.most and places[id] != :kept { not ids.has(id) }
      }
    }
  } by {
    sharing_is_mutual(ids, limit.edges)
  }
}

proof fn revision_has_the_region(
  graph: Graph,
  revised: Graph,
  limits: [Limit],
  places: [Place],
  rules: [Rule],
) {
  require paths.has_same_ends(graph, revised), parts.fixes_rules(graph, places)
  require are_rules_for(limits, places, rules)
  require every id, edge in revised.edges { edge.rule == rules[id] }
  claim every ids: List<Int> {
    if graph.has_tree(ids) and agrees(places, ids) and all_allow(limits, ids) {
      revised.has_tree(ids)
    }
  } by {
    paths.only_ends_make_trees(graph, revised, ids)
  }

  claim every ids: List<Int> {
    if revised.has_tree(ids) { graph.has_tree(ids) and agrees(places, ids) }
  }
}

// No tree that keeps the limits pays more than this in penalties.
spec fn is_allowance(levels: [i128], limits: [Limit], prices: [i128], allowance: Int) -> Bool {
  every ids: List<Int> {
    if all_allow(limits, ids) {
      sum_of(prices, ids) - allowance <= sum_of(levels, ids) * fractions
    }
  }
}

// The prices of these ids have gone up by no more than the weight, and no other has gone up.
spec fn is_raised(before: [i128], ids: [Int], weight: Int, after: [i128]) -> Bool {
  after.size == before.size and every id, price in after {
    price <= before[id] + if ids.has(id) { weight } else { 0 }
  }
}

proof fn penalties_add_up(before: [i128], edges: [Int], weight: Int, after: [i128], ids: [Int]) {
  require is_raised(before, edges, weight, after), weight >= 0
  decreases ids.size
  claim sum_of(after, ids) <= sum_of(before, ids) + weight * shared(ids, edges)

  if not ids.is_empty() {
    rest = ids[..ids.size - 1]
    penalties_add_up(before, edges, weight, after, rest)
  }
}

proof fn penalty_is_allowed_for(
  levels: [i128],
  limits: [Limit],
  before: [i128],
  allowance: Int,
  limit: Limit,
  weight: Int,
  after: [i128],
) {
  require is_allowance(levels, limits, before, allowance), limits.has(limit)
  require is_raised(before, limit.edges, weight, after), weight >= 0
  claim is_allowance(levels, limits, after, allowance + weight * limit.most)

  prove every ids: List<Int> {
    if all_allow(limits, ids) {
      sum_of(after, ids) <= sum_of(before, ids) + weight * limit.most
    }
  } by {
    penalties_add_up(before, limit.edges, weight, after, ids)
  }
}

// If every swap adds this much to the price, so does every other tree.
proof fn others_add(graph: Graph, prices: [Price], places: [Place], least: Int) {
  require parts.is_whole(graph, places), graph.is_spanning(own_tree(places))
  require least >= 0, parts.swaps_add(graph, :prices(prices), places, least)
  claim every ids: List<Int> {
    if graph.has_tree(ids) {
      sum_of(prices, own_tree(places)) + (if parts.is_own_tree(places, ids) { 0 } else { least })
        <= sum_of(prices, ids)
    }
  } by {
    exchange.single_swaps_decide(graph, :prices(prices), own_tree(places), ids, least)
  }
}

proof fn whole_has_no_others(graph: Graph, places: [Place]) {
  require parts.is_whole(graph, places), graph.is_spanning(own_tree(places))
  require parts.has_no_swaps(graph, places)
  claim every ids: List<Int> {
    if graph.has_tree(ids) { parts.is_own_tree(places, ids) }
  } by {
    splitting.no_swap_no_other(graph, places, ids)
  }
}

proof fn swap_gives_the_second(graph: Graph, prices: [Price], places: [Place], swap: parts.Swap) {
  spec least = Measure.prices(prices).rise(graph, swap.removed, swap.added)
  spec swapped = parts.after_swapping(places, swap)

  require parts.is_whole(graph, places), parts.is_sound(graph, :prices(prices), places)
  require parts.is_best_swap(graph, :prices(prices), places, swap)

  claim parts.fixes_rules(graph, swapped) and graph.is_spanning(own_tree(swapped))
  claim not parts.is_own_tree(places, own_tree(swapped))
  claim every ids: List<Int> {
    if graph.has_tree(ids) and not parts.is_own_tree(places, ids) {
      sum_of(prices, own_tree(swapped)) <= sum_of(prices, ids)
    }
  }

  tree = less(own_tree(places), swap.removed) + [swap.added]
  exchange.swap_gives_a_tree(graph, own_tree(places), swap.removed, swap.added)
  paths.trees_have_no_cycles(graph, tree)
  prove every id in own_tree(swapped) { id == swap.added or own_tree(places).has(id) }
  paths.order_is_ignored(graph, tree, own_tree(swapped))
  exchange.one_less_value(prices, own_tree(places), swap.removed)
  exchange.same_sum(prices, tree, own_tree(swapped))
  others_add(graph, prices, places, least)
}
