// What a splitter knows about its candidates, and why each draw keeps that true.

part of splitter

proof fn split_is_recorded(whole: [Place], splits: [Split], added: Split, others: [Candidate]) {
  require can_replay(whole, splits), is_replayed(whole, splits, added), is_allowed(added)
  require every other in others { is_replayed(whole, splits, other.split) }
  claim can_replay(whole, splits + [added])
  claim every other in others { is_replayed(whole, splits + [added], other.split) }
}

// The candidate's swap and cost are those of its part's second cheapest tree.
spec fn is_ready(graph: Graph, candidate: Candidate) -> Bool {
  opaque

  Split { swap, places, .. } = candidate.split
  parts.is_sound(graph, :costs, places)
    and parts.is_best_swap(graph, :costs, places, swap)
    and candidate.cost == parts.cost_after(graph, places, swap)
}

// The number of parts that could still give a tree with these edges.
spec fn waiting(candidates: [Candidate], edges: [Int]) -> Int {
  candidates.count(candidate => is_other_tree(candidate.split.places, edges))
}

proof fn waiting_trees_cost_more(graph: Graph, candidates: [Candidate], least: Int, edges: [Int]) {
  require every candidate in candidates { is_ready(graph, candidate) and least <= candidate.cost }
  require graph.is_spanning(edges), waiting(candidates, edges) > 0
  claim least <= graph.cost_of(edges)

  if candidates.first_where(each_one => is_other_tree(each_one.split.places, edges))
      is some(found) {
    increase = parts.cost_added(graph, found.split.swap)
    splitting.others_cost_more(graph, found.split.places, increase, edges)
  }
}

proof fn own_tree_is_a_tree(graph: Graph, places: [Place], edges: [Int]) {
  require parts.is_sound(graph, :costs, places),
    graph.is_spanning(edges),
    spantrees.is_ascending(edges)
  require paths.has_same_ids(edges, own_tree(places))
  claim edges == own_tree(places) and graph.has_tree(edges)

  splitting.is_the_own_tree(graph, places, edges)
}

spec fn holds_tree(candidate: Candidate?, edges: [Int]) -> Bool {
  candidate is some(found) and is_other_tree(found.split.places, edges)
}

// The candidate holds all the part's trees but its cheapest, so if it's none, there are no others.
spec fn stands_for_others(graph: Graph, candidate: Candidate?, places: [Place]) -> Bool {
  every edges: List<Int> {
    if graph.has_tree(edges) { holds_tree(candidate, edges) == is_other_tree(places, edges) }
  }
}

proof fn none_stands_for_no_others(graph: Graph, places: [Place]) {
  require parts.is_sound(graph, :costs, places), parts.has_no_swaps(graph, places)
  claim every edges: List<Int> {
    if graph.has_tree(edges) { not is_other_tree(places, edges) }
  } by {
    splitting.no_swap_no_other(graph, places, edges)
  }
}

// All of a graph's trees but the whole part's own are its other trees, and none is cheaper.
proof fn others_follow_the_first(graph: Graph, places: [Place]) {
  require parts.is_whole(graph, places), parts.is_sound(graph, :costs, places)
  claim every edges: List<Int> {
    if graph.has_tree(edges) {
      is_other_tree(places, edges) == (edges != own_tree(places))
        and graph.cost_of(own_tree(places)) <= graph.cost_of(edges)
    }
  } by {
    splitting.is_the_own_tree(graph, places, edges)
    if edges != own_tree(places) { splitting.others_cost_more(graph, places, 0, edges) }
  }
}

proof fn first_floor(graph: Graph, tree: [Int], places: [Place]) {
  require graph.is_spanning(tree), parts.is_sound(graph, :costs, places)
  require parts.is_own_tree(places, tree)
  claim graph.has_tree(own_tree(places)) and graph.cost_of(own_tree(places)) == graph.cost_of(tree)

  paths.trees_have_no_cycles(graph, tree)
  paths.order_is_ignored(graph, tree, own_tree(places))
}

proof fn candidate_is_a_floor(graph: Graph, candidate: Candidate) {
  require is_ready(graph, candidate)

  spec split = candidate.split
  claim parts.fixes_rules(graph, split.places)
  claim every ids: List<Int> {
    if graph.has_tree(ids) and is_other_tree(split.places, ids) {
      candidate.cost <= graph.cost_of(ids)
    }
  } by {
    waiting_trees_cost_more(graph, [candidate], candidate.cost, ids)
  }
}
