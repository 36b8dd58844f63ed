// Why covering a tree's paths, from the cheapest spare edge upward, finds the best swap.

part of swaps

// How far a search has got. The tree's *open* edges are those that aren't kept or covered.
spec data Cover { graph: Graph, measure: Measure, tree: List<Int>, open: List<Int> }

spec fn Cover.is_of(self, graph: Graph, measure: Measure, places: [Place]) -> Bool {
  identical(@graph, graph) and identical(@measure, measure) and @tree == own_tree(places)
}

spec fn Cover.closing(self, id: Int) -> Cover { Cover { ..self, open: less(@open, id) } }

// The tree's path between these nodes has no open edge.
spec fn Cover.is_clear(self, a: Int, b: Int) -> Bool {
  every id in @open { @graph.joins(less(@tree, id), a, b) }
}

// The path between these nodes has the same open edges as the one between the ends of `added`.
spec fn is_rest_of_path(cover: Cover, added: Int, a: Int, b: Int) -> Bool {
  every id in cover.open {
    cover.graph.bypasses(less(cover.tree, id), added)
      == cover.graph.joins(less(cover.tree, id), a, b)
  }
}

spec fn has_shortcuts(cover: Cover, nodes: [Node]) -> Bool {
  opaque

  claim if result { nodes.size == cover.graph.node_count }
  claim if result {
    every node in nodes { 0 <= node.turn <= cover.tree.size }
  }

  cover.graph.is_spanning(cover.tree)
    and is_rooted(cover.graph, cover.tree, nodes)
    and every at, node in nodes {
      0 <= node.shortcut < nodes.size
        and cover.is_clear(at, node.shortcut)
        and if node.shortcut == at {
          node.turn == cover.tree.size or cover.open.has(node.edge_to_parent)
        } else {
          nodes[node.shortcut].turn > node.turn
        }
    }
}

spec fn is_top(nodes: [Node], at: Int) -> Bool { 0 <= at < nodes.size and nodes[at].shortcut == at }

spec fn keeps_tops(nodes: [Node], after: [Node]) -> Bool {
  after.size == nodes.size and every at, node in nodes {
    if node.shortcut == at { after[at].shortcut == at }
  }
}

spec fn has_same_links(nodes: [Node], others: [Node]) -> Bool {
  others.size == nodes.size and every at, node in nodes {
    others[at].parent == node.parent
      and others[at].edge_to_parent == node.edge_to_parent
      and others[at].turn == node.turn
  }
}

spec fn with_shortcut(nodes: [Node], at: Int, shortcut: Int) -> [Node] {
  if not (0 <= at < nodes.size and 0 <= shortcut < nodes.size) { return nodes }
  nodes.with_item_at(at, Node { ..nodes[at], shortcut })
}

spec fn are_chosen(cover: Cover, places: [Place], dearest: Int) -> Bool {
  every id in cover.open {
    0 <= id < places.size
      and places[id] == :chosen
      and cover.measure.value(cover.graph, id) <= dearest
  }
}

// The first nodes have each had their edge opened, or else been given a shortcut past it.
spec fn is_opened_up_to(
  places: [Place],
  cover: Cover,
  first: [Node],
  nodes: [Node],
  end: Int,
) -> Bool {
  has_same_links(first, nodes) and every at, node in nodes {
    if at >= end or node.turn == cover.tree.size {
      node.shortcut == at
    } else if 0 <= node.edge_to_parent < places.size and places[node.edge_to_parent].is_fixed {
      node.shortcut == node.parent
    } else {
      node.shortcut == at and cover.open.has(node.edge_to_parent)
    }
  }
}

spec fn is_found(cover: Cover, places: [Place], best: Swap?, increase: Int) -> Bool {
  if best is some(swap) {
    can_swap(cover.graph, places, swap.removed, swap.added)
      and increase == cover.measure.rise(cover.graph, swap.removed, swap.added)
  } else {
    increase == i128.max_value()
  }
}

// Any swap that adds less than this removes an open edge, and adds one that hasn't been tried.
spec fn is_searched(cover: Cover, places: [Place], tried: [Int], least: Int) -> Bool {
  opaque

  every removed in 0..places.size {
    every added in 0..places.size {
      if can_swap(cover.graph, places, removed, added) {
        cover.measure.rise(cover.graph, removed, added) >= least
          or (cover.open.has(removed) and not tried.has(added))
      }
    }
  }
}

proof fn stays_rooted(graph: Graph, tree: [Int], nodes: [Node], others: [Node]) {
  require is_rooted(graph, tree, nodes), has_same_links(nodes, others)
  claim is_rooted(graph, tree, others)
}

// Taking out any other edge leaves a node joined to its parent.
proof fn joins_its_parent(graph: Graph, tree: [Int], nodes: [Node], at: Int, id: Int) {
  require has_parents(graph, tree, nodes), 0 <= at < nodes.size
  require nodes[at].turn < tree.size, nodes[at].edge_to_parent != id
  claim graph.joins(less(tree, id), at, nodes[at].parent)

  paths.edges_join_their_ends(graph, less(tree, id), nodes[at].edge_to_parent)
}

// A node whose turn is no earlier than `lower`'s reaches the root without `lower`'s edge.
spec fn root_above(graph: Graph, tree: [Int], nodes: [Node], lower: Int, at: Int) -> Int {
  opaque

  require has_parents(graph, tree, nodes), 0 <= lower < nodes.size, 0 <= at < nodes.size
  require at != lower, nodes[lower].turn <= nodes[at].turn, nodes[lower].turn < tree.size
  decreases tree.size - nodes[at].turn
  claim 0 <= result < nodes.size and nodes[result].turn == tree.size
  claim graph.joins(less(tree, nodes[lower].edge_to_parent), at, result)

  if nodes[at].turn == tree.size { return at }
  proof joins_its_parent(graph, tree, nodes, at, nodes[lower].edge_to_parent)
  root_above(graph, tree, nodes, lower, nodes[at].parent)
}

proof fn edge_parts_them(graph: Graph, tree: [Int], nodes: [Node], lower: Int, upper: Int) {
  require graph.is_spanning(tree), is_rooted(graph, tree, nodes)
  require 0 <= lower < nodes.size, 0 <= upper < nodes.size
  require lower != upper, nodes[lower].turn <= nodes[upper].turn
  claim nodes[lower].turn < tree.size
  claim not graph.joins(less(tree, nodes[lower].edge_to_parent), lower, upper)

  prove root_above(graph, tree, nodes, lower, upper)
    == root_above(graph, tree, nodes, lower, nodes[lower].parent)

  paths.trees_have_no_cycles(graph, tree)
}

proof fn search_starts(
  places: [Place],
  cover: Cover,
  first: [Node],
  nodes: [Node],
  dearest: Int,
  least: Int,
) {
  require cover.tree == own_tree(places), cover.graph.is_spanning(cover.tree)
  require is_rooted(cover.graph, cover.tree, first), are_chosen(cover, places, dearest)
  require is_opened_up_to(places, cover, first, nodes, nodes.size)
  claim has_shortcuts(cover, nodes) and is_searched(cover, places, [], least)

  stays_rooted(cover.graph, cover.tree, first, nodes)
  prove every at, node in nodes {
    every id in cover.open { cover.graph.joins(less(cover.tree, id), at, node.shortcut) }
  } by {
    joins_its_parent(cover.graph, cover.tree, nodes, at, id)
  }
}

proof fn path_is_halved(cover: Cover, nodes: [Node], at: Int) {
  require has_shortcuts(cover, nodes), 0 <= at < nodes.size, nodes[at].shortcut != at

  spec next = nodes[at].shortcut
  claim 0 <= next < nodes.size
    and 0 <= nodes[next].shortcut < nodes.size
    and nodes[nodes[next].shortcut].turn > nodes[at].turn
    and cover.is_clear(at, nodes[next].shortcut)
    and has_shortcuts(cover, with_shortcut(nodes, at, nodes[next].shortcut))

  unfold has_shortcuts(cover, nodes)
}

proof fn path_starts(cover: Cover, added: Int, a: Int, b: Int) {
  require cover.is_clear(cover.graph.edge(added).from, a)
  require cover.is_clear(cover.graph.edge(added).to, b)
  claim is_rest_of_path(cover, added, a, b)
}

proof fn path_goes_up(cover: Cover, nodes: [Node], added: Int, lower: Int, upper: Int) {
  require has_shortcuts(cover, nodes), is_top(nodes, lower), is_top(nodes, upper)
  require lower != upper, nodes[lower].turn <= nodes[upper].turn
  require is_rest_of_path(cover, added, lower, upper)

  spec removed = nodes[lower].edge_to_parent
  claim cover.open.has(removed) and not cover.graph.bypasses(less(cover.tree, removed), added)
  claim 0 <= nodes[lower].parent < nodes.size and less(cover.open, removed).size < cover.open.size
  claim has_shortcuts(cover.closing(removed), with_shortcut(nodes, lower, nodes[lower].parent))

  unfold has_shortcuts(cover, nodes)
  edge_parts_them(cover.graph, cover.tree, nodes, lower, upper)
  closed = cover.closing(removed)
  after = with_shortcut(nodes, lower, nodes[lower].parent)
  stays_rooted(cover.graph, cover.tree, nodes, after)
  prove every id in closed.open {
    cover.graph.joins(less(cover.tree, id), lower, nodes[lower].parent)
  } by {
    joins_its_parent(cover.graph, cover.tree, nodes, lower, id)
  }

  prove every at, node in nodes {
    at == lower or node.turn == cover.tree.size or node.edge_to_parent != removed
  }
}

proof fn first_cover_is_best(
  cover: Cover,
  places: [Place],
  ranked: [Int],
  at: Int,
  removed: Int,
  least: Int,
  new_least: Int,
) {
  require kruskal.is_ranked(cover.graph, cover.measure, ranked),
    parts.fixes_rules(cover.graph, places)
  require 0 <= at < ranked.size, places[ranked[at]] == :spare
  require is_searched(cover, places, ranked[..at], least)
  require new_least <= least, new_least <= cover.measure.rise(cover.graph, removed, ranked[at])
  claim is_searched(cover.closing(removed), places, ranked[..at], new_least)
}

proof fn edge_is_done(cover: Cover, places: [Place], ranked: [Int], at: Int, least: Int) {
  require 0 <= at < ranked.size, is_searched(cover, places, ranked[..at], least)
  require every id in cover.open { not can_swap(cover.graph, places, id, ranked[at]) }
  claim is_searched(cover, places, ranked[..at + 1], least)
}

proof fn rest_are_no_better(
  cover: Cover,
  places: [Place],
  ranked: [Int],
  at: Int,
  dearest: Int,
  least: Int,
) {
  require kruskal.is_ranked(cover.graph, cover.measure, ranked),
    parts.is_sound(cover.graph, cover.measure, places)
  require 0 <= at < ranked.size, places[ranked[at]] == :spare
  require is_searched(cover, places, ranked[..at], least), are_chosen(cover, places, dearest)
  require cover.open.is_empty()
    or max(cover.measure.value(cover.graph, ranked[at]) - dearest, 0) >= least
  claim parts.swaps_add(cover.graph, cover.measure, places, least)
}

proof fn all_were_tried(cover: Cover, places: [Place], ranked: [Int], least: Int) {
  require kruskal.is_ranked(cover.graph, cover.measure, ranked),
    parts.fixes_rules(cover.graph, places)
  require is_searched(cover, places, ranked, least)
  claim parts.swaps_add(cover.graph, cover.measure, places, least)
}
