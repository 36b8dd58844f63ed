// Why a region's least price gives a floor under its costs.

part of bounds

// The ids might be a tree that the places hold and the limits allow.
spec fn is_candidate(limits: [Limit], places: [Place], ids: [Int]) -> Bool {
  is_distinct(ids) and agrees(places, ids) and all_allow(limits, ids)
}

// The rules fix what the places do, and only ban edges that no candidate has.
spec fn are_rules_for(limits: [Limit], places: [Place], rules: [Rule]) -> Bool {
  rules.size == places.size and every id, rule in rules {
    (rule == :required) == (places[id] == :kept)
      and (if places[id] == :excluded { rule == :banned })
      and (if rule == :banned { is_ruled_out(limits, places, id) })
  }
}

spec fn is_ruled_out(limits: [Limit], places: [Place], id: Int) -> Bool {
  every ids: List<Int> {
    if is_candidate(limits, places, ids) { not ids.has(id) }
  }
}

proof fn kept_edges_count(limits: [Limit], places: [Place], limit: Limit, kept: Int) {
  require limits.has(limit), is_distinct(limit.edges)
  require every id in limit.edges { 0 <= id < places.size }
  require kept == limit.edges.count(id => places[id] == :kept)
  claim every ids: List<Int> {
    if is_candidate(limits, places, ids) {
      kept <= limit.most and every id in limit.edges {
        if kept == limit.most and places[id] != :kept { not ids.has(id) }
      }
    }
  } by {
    sharing_is_mutual(ids, limit.edges)
  }
}

proof fn revision_has_the_region(
  graph: Graph,
  revised: Graph,
  limits: [Limit],
  places: [Place],
  rules: [Rule],
) {
  require paths.has_same_ends(graph, revised), parts.fixes_rules(graph, places)
  require are_rules_for(limits, places, rules)
  require every id, edge in revised.edges { edge.rule == rules[id] }
  claim every ids: List<Int> {
    if graph.has_tree(ids) and agrees(places, ids) and all_allow(limits, ids) {
      revised.has_tree(ids)
    }
  } by {
    paths.only_ends_make_trees(graph, revised, ids)
  }

  claim every ids: List<Int> {
    if revised.has_tree(ids) { graph.has_tree(ids) and agrees(places, ids) }
  }
}

spec fn price_in(prices: [Int], id: Int) -> Int { prices.get(id) else 0 }

spec fn price_of(prices: [Int], ids: [Int]) -> Int { ids.sum(id => price_in(prices, id)) }

// In fractions, how much more the edges cost than as many of the cheapest would.
spec fn Scale.above_least(self, graph: Graph, ids: [Int]) -> Int {
  (graph.cost_of(ids) - ids.size * @least_cost) * @fractions
}

// No tree that keeps the limits pays more than this in penalties.
spec fn is_allowance(
  graph: Graph,
  scale: Scale,
  limits: [Limit],
  prices: [Int],
  allowance: Int,
) -> Bool {
  every ids: List<Int> {
    if graph.has_edges(ids) and all_allow(limits, ids) {
      price_of(prices, ids) - ids.size * Int.min_value() - allowance
        <= scale.above_least(graph, ids)
    }
  }
}

proof fn plain_prices_add_up(graph: Graph, scale: Scale, prices: [Int], ids: [Int]) {
  require graph.has_edges(ids), prices.size == graph.edges.size
  require every id, edge in graph.edges {
    prices[id] <= Int.min_value() + (edge.cost - scale.least_cost) * scale.fractions
  }

  decreases ids.size
  claim price_of(prices, ids) - ids.size * Int.min_value() <= scale.above_least(graph, ids)

  if not ids.is_empty() {
    rest = ids[..ids.size - 1]
    plain_prices_add_up(graph, scale, prices, rest)
  }
}

proof fn no_penalties_need_no_allowance(
  graph: Graph,
  scale: Scale,
  limits: [Limit],
  prices: [Int],
) {
  require prices.size == graph.edges.size
  require every id, edge in graph.edges {
    prices[id] <= Int.min_value() + (edge.cost - scale.least_cost) * scale.fractions
  }

  claim is_allowance(graph, scale, limits, prices, 0)

  prove every ids: List<Int> {
    if graph.has_edges(ids) {
      price_of(prices, ids) - ids.size * Int.min_value() <= scale.above_least(graph, ids)
    }
  } by {
    plain_prices_add_up(graph, scale, prices, ids)
  }
}

// The prices of these ids have gone up by no more than the weight, and no other has gone up.
spec fn is_raised(before: [Int], ids: [Int], weight: Int, after: [Int]) -> Bool {
  after.size == before.size and every id, price in after {
    price <= before[id] + if ids.has(id) { weight } else { 0 }
  }
}

proof fn penalties_add_up(before: [Int], edges: [Int], weight: Int, after: [Int], ids: [Int]) {
  require is_raised(before, edges, weight, after), weight >= 0
  decreases ids.size
  claim price_of(after, ids) <= price_of(before, ids) + weight * shared(ids, edges)

  if not ids.is_empty() {
    rest = ids[..ids.size - 1]
    penalties_add_up(before, edges, weight, after, rest)
  }
}

proof fn penalty_is_allowed_for(
  graph: Graph,
  scale: Scale,
  limits: [Limit],
  before: [Int],
  allowance: Int,
  limit: Limit,
  weight: Int,
  after: [Int],
) {
  require is_allowance(graph, scale, limits, before, allowance), limits.has(limit)
  require is_raised(before, limit.edges, weight, after), weight >= 0
  claim is_allowance(graph, scale, limits, after, allowance + weight * limit.most)

  prove every ids: List<Int> {
    if all_allow(limits, ids) {
      price_of(after, ids) <= price_of(before, ids) + weight * limit.most
    }
  } by {
    penalties_add_up(before, limit.edges, weight, after, ids)
  }
}

proof fn floor_is_true(graph: Graph, scale: Scale, ids: [Int], total: Int) {
  require scale.fits(graph), graph.has_edges(ids), total <= scale.above_least(graph, ids)
  claim ids.size * scale.least_cost - (-total).floor_div(scale.fractions) <= graph.cost_of(ids)
  claim graph.cost_of(ids) <= ids.size * scale.most_cost
}

proof fn whole_has_all(graph: Graph, places: [Place]) {
  require parts.is_whole(graph, places), parts.is_sound(graph, places)
  claim every ids: List<Int> {
    if graph.has_tree(ids) { graph.cost_of(own_tree(places)) <= graph.cost_of(ids) }
  } by {
    splitting.is_the_own_tree(graph, places, ids)
    if ids != own_tree(places) { splitting.others_cost_more(graph, places, 0, ids) }
  }
}

proof fn whole_has_no_others(graph: Graph, places: [Place]) {
  require parts.is_whole(graph, places), parts.is_sound(graph, places)
  require parts.has_no_swaps(graph, places)
  claim every ids: List<Int> {
    if graph.has_tree(ids) { parts.is_own_tree(places, ids) }
  } by {
    splitting.no_swap_no_other(graph, places, ids)
  }
}

proof fn swap_gives_the_second(graph: Graph, places: [Place], swap: parts.Swap) {
  require parts.is_whole(graph, places), parts.is_sound(graph, places)
  require parts.is_best_swap(graph, places, swap)

  spec swapped = parts.after_swapping(places, swap)
  claim parts.is_sound(graph, swapped) and not parts.is_own_tree(places, own_tree(swapped))
  claim every ids: List<Int> {
    if graph.has_tree(ids) and not parts.is_own_tree(places, ids) {
      graph.cost_of(own_tree(swapped)) <= graph.cost_of(ids)
    }
  } by {
    splitting.others_cost_more(
      graph,
      places,
      parts.increase_by(graph, swap.removed, swap.added),
      ids,
    )
  }

  splitting.split_is_sound(graph, places, swap)
}
