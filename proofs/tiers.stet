// Why the blocks of each tier show the roles of its edges.

part of choices

spec fn flat(tiers: [[Int]]) -> [Int] { tiers.flat_map(tier => tier) }

proof fn tier_is_between(tiers: [[Int]], at: Int) {
  require 0 <= at < tiers.size
  claim flat(tiers[..at + 1]) == flat(tiers[..at]) + tiers[at]
  claim flat(tiers) == flat(tiers[..at]) + tiers[at] + flat(tiers[at + 1..])
}

// The runs make up the list. The key is the same all through each, and changes from one to the
// next.
proof fn runs_are_tiers<K: Equal + Exact>(ids: [Int], key: fn(Int) -> K) {
  spec runs = ids.chunks_by(key)

  decreases ids.size

  claim flat(runs) == ids and (ids.is_empty() or runs[0][0] == ids[0])
  claim every run in runs {
    every id in run { key(id) == key(run[0]) }
  }

  claim every at in 1..runs.size { key(runs[at - 1][0]) != key(runs[at][0]) }

  unfold ids.chunks_by(key)
  if not ids.is_empty() { runs_are_tiers(ids[runs[0].size..], key) }
}

spec fn tracks(graph: Graph, joined: UnionFind, ids: [Int]) -> Bool {
  every node in 0..graph.node_count { joined.smallest_in_set(node) == graph.group_of(ids, node) }
}

// The links are the tier's edges that the earlier ones don't bypass.
spec fn are_links_of(graph: Graph, earlier: [Int], tier: [Int], links: [Link]) -> Bool {
  links.all_distinct(link => link.id)
    and (every link in links { tier.has(link.id) and not graph.bypasses(earlier, link.id) })
    and every id in tier { graph.bypasses(earlier, id) or has_link(links, id) }
}

spec fn numbers_groups(numbers: Map<Int, Int>, groups: [Int]) -> Bool {
  numbers.size == groups.size
    and (every number, group in groups { numbers.get(group) == number })
    and every group, number in numbers { groups.get(number) == group }
}

spec fn with_group(groups: [Int], group: Int) -> [Int] {
  if groups.has(group) { groups } else { groups + [group] }
}

spec fn end_at_groups(graph: Graph, earlier: [Int], links: [Link], groups: [Int]) -> Bool {
  every link in links {
    groups.get(link.from) == graph.group_of(earlier, graph.edge(link.id).from)
      and groups.get(link.to) == graph.group_of(earlier, graph.edge(link.id).to)
  }
}

// A link is a bridge among the links just when its edge is one among the edges so far.
spec fn keep_bridges(graph: Graph, earlier: [Int], tier: [Int], links: [Link]) -> Bool {
  every link in links {
    blocks.is_bridge(links, link.id) == not graph.bypasses(less(earlier + tier, link.id), link.id)
  }
}

spec fn side_of(graph: Graph, earlier: [Int], groups: [Int], sides: Sides, node: Int) -> Bool? {
  opaque

  sides.of.get(groups.find(graph.group_of(earlier, node)) else -1)
}

proof fn group_is_on_one_side(
  graph: Graph,
  earlier: [Int],
  groups: [Int],
  sides: Sides,
  ids: [Int],
  node: Int,
) {
  require every id in ids {
    side_of(graph, earlier, groups, sides, graph.edge(id).from)
      == side_of(graph, earlier, groups, sides, graph.edge(id).to)
  }

  decreases ids.size
  claim side_of(graph, earlier, groups, sides, node)
    == side_of(graph, earlier, groups, sides, graph.group_of(ids, node))

  if not ids.is_empty() {
    rest = ids[..ids.size - 1]
    last = graph.edge(ids[ids.size - 1])
    group_is_on_one_side(graph, earlier, groups, sides, rest, node)
    group_is_on_one_side(graph, earlier, groups, sides, rest, last.from)
    group_is_on_one_side(graph, earlier, groups, sides, rest, last.to)
  }
}

proof fn bridge_has_no_way_round(
  graph: Graph,
  earlier: [Int],
  tier: [Int],
  links: [Link],
  groups: [Int],
  sides: Sides,
  id: Int,
) {
  require are_links_of(graph, earlier, tier, links), end_at_groups(graph, earlier, links, groups)
  require is_distinct(groups), has_link(links, id)
  require every link in links { sides.are_crossed(link) == (link.id == id) }
  claim not graph.bypasses(less(earlier + tier, id), id)

  rest = less(earlier + tier, id)

  prove every other in rest {
    side_of(graph, earlier, groups, sides, graph.edge(other).from)
      == side_of(graph, earlier, groups, sides, graph.edge(other).to)
  } by {
    if earlier.has(other) { paths.edges_join_their_ends(graph, earlier, other) }
  }

  group_is_on_one_side(graph, earlier, groups, sides, rest, graph.edge(id).from)
  group_is_on_one_side(graph, earlier, groups, sides, rest, graph.edge(id).to)
}

proof fn no_way_round_is_a_bridge(
  graph: Graph,
  earlier: [Int],
  tier: [Int],
  links: [Link],
  groups: [Int],
  id: Int,
) {
  spec rest = less(earlier + tier, id)

  require are_links_of(graph, earlier, tier, links), end_at_groups(graph, earlier, links, groups)
  require has_link(links, id), not graph.bypasses(rest, id)

  claim blocks.is_bridge(links, id)

  if earlier.has(id) { paths.edges_join_their_ends(graph, earlier, id) }
  prove every other in earlier { graph.bypasses(rest, other) } by {
    paths.edges_join_their_ends(graph, rest, other)
  }

  sides = Sides { of: groups.map(group => graph.joins(rest, group, graph.edge(id).from)) }
  prove every link in links { sides.are_crossed(link) == (link.id == id) } by {
    paths.joins_its_group(graph, earlier, rest, graph.edge(link.id).from)
    paths.joins_its_group(graph, earlier, rest, graph.edge(link.id).to)
    if link.id != id { paths.edges_join_their_ends(graph, rest, link.id) }
  }

  blocks.sides_show_a_bridge(links, id, sides)
}

proof fn merging_keeps_bridges(
  graph: Graph,
  earlier: [Int],
  tier: [Int],
  links: [Link],
  groups: [Int],
) {
  require are_links_of(graph, earlier, tier, links), end_at_groups(graph, earlier, links, groups)
  require is_distinct(groups)
  claim keep_bridges(graph, earlier, tier, links)

  prove every link in links {
    blocks.is_bridge(links, link.id) == not graph.bypasses(less(earlier + tier, link.id), link.id)
  } by {
    if graph.bypasses(less(earlier + tier, link.id), link.id) {
      prove every sides: Sides {
        not every other in links { sides.are_crossed(other) == (other.id == link.id) }
      } by {
        bridge_has_no_way_round(graph, earlier, tier, links, groups, sides, link.id)
      }
    } else {
      no_way_round_is_a_bridge(graph, earlier, tier, links, groups, link.id)
    }
  }
}

proof fn other_edges_join_no_more(graph: Graph, earlier: [Int], tier: [Int], links: [Link]) {
  require are_links_of(graph, earlier, tier, links)

  spec used = earlier + links.map(link => link.id)
  claim every node in 0..graph.node_count {
    graph.group_of(used, node) == graph.group_of(earlier + tier, node)
  }

  prove every id in used { graph.bypasses(earlier + tier, id) } by {
    paths.edges_join_their_ends(graph, earlier + tier, id)
  }

  prove every id in earlier + tier { graph.bypasses(used, id) } by {
    paths.more_edges_bypass_more(graph, earlier, used, id)
  }

  prove every node in 0..graph.node_count {
    graph.group_of(used, node) == graph.group_of(earlier + tier, node)
  } by {
    paths.same_groups(graph, used, earlier + tier, node)
  }
}

// One of the tiers has this edge, and gives it this role.
spec fn has_tier_role(graph: Graph, tiers: [[Int]], id: Int, role: Role) -> Bool {
  opaque

  any at, tier in tiers {
    tier.has(id) and role == role_in_tier(graph, flat(tiers[..at]), tier, id)
  }
}

spec fn are_blocks_of_tiers(graph: Graph, tiers: [[Int]], found: [Block]) -> Bool {
  (every block in found {
    every link in block.links { has_tier_role(graph, tiers, link.id, role_in(block)) }
  })
    and every id in flat(tiers) {
      is_in_a_block(found, id) or has_tier_role(graph, tiers, id, :in_none)
    }
}

proof fn tier_is_added(
  graph: Graph,
  tiers: [[Int]],
  at: Int,
  found: [Block],
  links: [Link],
  added: [Block],
) {
  require 0 <= at < tiers.size, are_blocks_of_tiers(graph, tiers[..at], found)
  require are_links_of(graph, flat(tiers[..at]), tiers[at], links)
  require keep_bridges(graph, flat(tiers[..at]), tiers[at], links), blocks.is_split(links, added)
  claim are_blocks_of_tiers(graph, tiers[..at + 1], found + added)
}

spec fn ties(graph: Graph, id: Int, other: Int) -> Bool {
  graph.edge(id).rule == graph.edge(other).rule and graph.edge(id).cost == graph.edge(other).cost
}

spec fn are_tiers(graph: Graph, ranked: [Int], tiers: [[Int]]) -> Bool {
  flat(tiers) == ranked
    and (every tier in tiers {
      tier.size > 0 and every id in tier { ties(graph, id, tier[0]) }
    })
    and every at in 1..tiers.size { not ties(graph, tiers[at - 1][0], tiers[at][0]) }
}

proof fn ties_are_a_tier(graph: Graph, earlier: [Int], tier: [Int], later: [Int], id: Int) {
  require kruskal.is_ranked(graph, :costs, earlier + tier + later), tier.has(id)
  require every other in tier { ties(graph, other, id) }
  require earlier.is_empty() or not ties(graph, earlier[earlier.size - 1], id)
  require later.is_empty() or not ties(graph, later[0], id)
  claim roles.is_its_tier(graph, earlier, tier, id)
}

proof fn tier_role_is_right(
  graph: Graph,
  ranked: [Int],
  tiers: [[Int]],
  tree: [Int],
  id: Int,
  role: Role,
) {
  require kruskal.is_ranked(graph, :costs, ranked), are_tiers(graph, ranked, tiers)
  require graph.is_cheapest(tree), has_tier_role(graph, tiers, id, role)
  claim 0 <= id < graph.edges.size and graph.has_role(id, role)

  prove every at, tier in tiers {
    if tier.has(id) {
      0 <= id < graph.edges.size
        and graph.has_role(id, role_in_tier(graph, flat(tiers[..at]), tier, id))
    }
  } by {
    tier_is_between(tiers, at)
    if at > 0 { tier_is_between(tiers, at - 1) }
    if at + 1 < tiers.size { tier_is_between(tiers[at + 1..], 0) }
    ties_are_a_tier(graph, flat(tiers[..at]), tier, flat(tiers[at + 1..]), id)
    roles.tier_decides_role(graph, flat(tiers[..at]), tier, id, tree)
  }
}

proof fn tiers_show_roles(
  graph: Graph,
  ranked: [Int],
  tiers: [[Int]],
  found: [Block],
  tree: [Int],
) {
  require kruskal.is_ranked(graph, :costs, ranked), are_tiers(graph, ranked, tiers)
  require are_blocks_of_tiers(graph, tiers, found), graph.is_cheapest(tree)
  claim shows_roles(graph, found)

  prove every block in found {
    every link in block.links {
      0 <= link.id < graph.edges.size and graph.has_role(link.id, role_in(block))
    }
  } by {
    tier_role_is_right(graph, ranked, tiers, tree, link.id, role_in(block))
  }

  prove every id in 0..graph.edges.size {
    is_in_a_block(found, id) or graph.has_role(id, :in_none)
  } by {
    if ranked.has(id) { tier_role_is_right(graph, ranked, tiers, tree, id, :in_none) }
  }
}
