// Breaks the choice of a tree into independent choices, each of a spanning tree of one block.
//
// Kruskal's algorithm can give every cheapest tree, depending on how it orders edges of equal cost.
// Whatever the order, the same nodes are joined once it has tried all the edges of some cost. So
// each such *tier* of edges is a graph by itself, whose nodes are the groups that earlier tiers
// joined.

import graph { UnionFind }
import ./blocks { Block, Link, Sides, has_link, is_in_a_block }
import ./kruskal
import ./proofs/paths { is_distinct, less }
import ./proofs/roles { role_in_tier }
import ./spantrees { Graph, Role, Rule }

part proofs/tiers

// Returns blocks such that the cheapest trees are exactly the ways to take a spanning tree of each.
// Returns none if the graph has no trees.
pub fn of_cheapest_trees(graph: Graph) -> List<Block>? {
  claim (result is none) == graph.has_no_trees()
  claim if result is some(found) { blocks.are_sound(found) and shows_roles(graph, found) }

  ranked = kruskal.ranked_edges(graph, :costs)
  _tree = try kruskal.cheapest_tree(graph, proof_only(:costs), ranked)
  tiers = ranked.chunks_by(id => rank_of(graph, id))
  prove tiers == ranked.chunks_by(id => some((graph.edge(id).rule, graph.edge(id).cost)))
  proof runs_are_tiers(ranked, id => some((graph.edge(id).rule, graph.edge(id).cost)))
  found = blocks_of_tiers(graph, tiers)
  proof tiers_show_roles(graph, ranked, tiers, found, roles.in_order(graph, _tree))
  found
}

// The same for all the trees, which are the cheapest if every edge has the same cost.
pub fn of_all_trees(graph: Graph) -> List<Block>? {
  claim (result is none) == graph.has_no_trees()
  claim if result is some(found) { blocks.are_sound(found) }

  ranked = kruskal.ranked_edges(graph, :costs)
  _tree = try kruskal.cheapest_tree(graph, proof_only(:costs), ranked)
  prove graph.has_tree(roles.in_order(graph, _tree))
  tiers = ranked.chunks_by(id => graph.edges.get(id)?.rule)
  proof runs_are_tiers(ranked, id => graph.edges.get(id)?.rule)
  blocks_of_tiers(graph, tiers)
}

// Edges of the same rank tie for a place in a cheapest tree.
fn rank_of(graph: Graph, id: Int) -> (Rule, Int)? {
  edge = try graph.edges.get(id)
  (edge.rule, edge.cost)
}

// Only the graph's edges are in blocks, and each one's role is that which its block implies.
pub spec fn shows_roles(graph: Graph, found: [Block]) -> Bool {
  (every block in found {
    every link in block.links {
      0 <= link.id < graph.edges.size and graph.has_role(link.id, role_in(block))
    }
  })
    and every id in 0..graph.edges.size { is_in_a_block(found, id) or graph.has_role(id, :in_none) }
}

pub spec fn role_in(block: Block) -> Role {
  if block.links.size == 1 { :in_all } else { :in_some }
}

fn blocks_of_tiers(graph: Graph, tiers: [[Int]]) -> List<Block> {
  proved require graph.node_count <= kruskal.max_nodes
  proved require graph.has_edges(flat(tiers)) and is_distinct(flat(tiers))
  claim blocks.are_sound(result) and are_blocks_of_tiers(graph, tiers, result)

  var joined = UnionFind.new(), found = List<Block>()
  for at, tier in tiers {
    spec earlier = flat(tiers[..at])
    proof tier_is_between(tiers, at)
    (group_count, links) = links_of(graph, tier, edit joined, proof_only(earlier))
    join_ends(graph, links, edit joined, proof_only(earlier), proof_only(tier))
    added = blocks.split(group_count, links)
    proof tier_is_added(graph, tiers, at, found, links, added)
    found.append(added)
  }

  found
}

// Returns the tier's edges that join different groups, and how many groups those end at.
fn links_of(
  graph: Graph,
  tier: [Int],
  edit joined: UnionFind,
  earlier: ProofOnly<List<Int>>,
) -> (Size, List<Link>) {
  proved require tracks(graph, joined, earlier) and graph.has_edges(tier) and is_distinct(tier)
  claim tracks(graph, joined, earlier) and blocks.are_within(result.1, result.0)
  claim are_links_of(graph, earlier, tier, result.1)
    and keep_bridges(graph, earlier, tier, result.1)

  var numbers = Map<Int, Int>(), links = List<Link>()
  spec var groups = List<Int>()
  for at, id in tier {
    invariant tracks(graph, joined, earlier) and numbers_groups(numbers, groups)
    invariant are_links_of(graph, earlier, tier[..at], links)
    invariant end_at_groups(graph, earlier, links, groups)

    from = joined.find(graph.edges[id].from)
    to = joined.find(graph.edges[id].to)
    if from == to { continue }
    from_number = number_of(edit numbers, from, proof_only(groups))
    spec groups = with_group(groups, from)
    to_number = number_of(edit numbers, to, proof_only(groups))
    spec groups = with_group(groups, to)
    links.push(Link { from: from_number, to: to_number, id })
  }

  proof merging_keeps_bridges(graph, earlier, tier, links, groups)
  (numbers.size, links)
}

// Numbers the groups from 0, in the order that they're first seen.
fn number_of(edit numbers: Map<Int, Int>, group: Int, groups: ProofOnly<List<Int>>) -> Int {
  proved require numbers_groups(numbers, groups)
  claim numbers_groups(numbers, with_group(groups, group))
  claim with_group(groups, group).get(result) == group

  next = numbers.size
  numbers.get_or_insert(group, next)
}

fn join_ends(
  graph: Graph,
  links: [Link],
  edit joined: UnionFind,
  earlier: ProofOnly<List<Int>>,
  tier: ProofOnly<List<Int>>,
) {
  proved require graph.node_count <= kruskal.max_nodes and graph.has_edges(tier)
  proved require tracks(graph, joined, earlier) and are_links_of(graph, earlier, tier, links)
  claim tracks(graph, joined, earlier + tier)

  spec ids = links.map(link => link.id)
  for at, link in links {
    invariant tracks(graph, joined, earlier + ids[..at])

    _ = joined.union(graph.edges[link.id].from, graph.edges[link.id].to)
    prove every node in 0..graph.node_count {
      joined.smallest_in_set(node) == graph.group_of(earlier + ids[..at + 1], node)
    } by {
      paths.one_more_edge(graph, earlier + ids[..at], link.id, node)
    }
  }

  proof other_edges_join_no_more(graph, earlier, tier, links)
}
