// Splits a graph into its *blocks*, or biconnected components. Two edges are in the same block if
// some cycle has both. So a spanning tree is any choice of one spanning tree from each block, and
// an edge that's alone in its block is in every tree.

part proofs/depth_first, proofs/bridges

// An edge between two different nodes. It keeps its id when the nodes are renumbered.
pub data Link { from: Int, to: Int, id: Int } where from != to

pub spec fn are_within(links: [Link], node_count: Int) -> Bool {
  every link in links { 0 <= link.from < node_count and 0 <= link.to < node_count }
}

// A block numbers its own nodes, from 0.
pub data Block { node_count: Size, links: List<Link> }

// A way to put each node on one of two sides.
pub spec data Sides { of: List<Bool> }

pub spec fn Sides.are_crossed(self, link: Link) -> Bool { @of.get(link.from) != @of.get(link.to) }

// The nodes can be put on two sides so that just the link with this id crosses between them.
pub spec fn is_bridge(links: [Link], id: Int) -> Bool {
  opaque

  any sides: Sides {
    every link in links { sides.are_crossed(link) == (link.id == id) }
  }
}

pub spec fn has_link(links: [Link], id: Int) -> Bool {
  any link in links { link.id == id }
}

pub spec fn is_in_a_block(blocks: [Block], id: Int) -> Bool {
  any block in blocks { has_link(block.links, id) }
}

// The blocks have just these links, and the bridges are those that are alone in theirs.
pub spec fn is_split(links: [Link], blocks: [Block]) -> Bool {
  (every link in links { is_in_a_block(blocks, link.id) }) and every block in blocks {
    every link in block.links {
      has_link(links, link.id) and (block.links.size == 1) == is_bridge(links, link.id)
    }
  }
}

pub spec fn are_sound(blocks: [Block]) -> Bool {
  every block in blocks {
    block.node_count > 0 and are_within(block.links, block.node_count)
  }
}

// The turn of a node that the search hasn't reached.
const unvisited = -1

// What a depth-first search learns about a node.
type Visit {
  turn: Int,
  parent: Int?,
  // The earliest turn of a node that one link reaches from this node or its descendants.
  earliest: Int,
  // The one of those that the link leaves from.
  via: ProofOnly<Int>,
  // The turn after its last descendant's, or the number of nodes until that's known.
  end: ProofOnly<Int>,
}

fn Visit.new(node: Int, turn: Int, parent: Int?, node_count: Size) -> Visit {
  Visit { turn, parent, earliest: turn, via: proof_only(node), end: proof_only(node_count) }
}

// A node's number in the block that has the link to its parent.
type Member { block: Int, number: Int }

// Returns the blocks, by Hopcroft and Tarjan's method. Each link is in exactly one.
pub fn split(node_count: Size, links: [Link]) -> List<Block> {
  proved require are_within(links, node_count) and links.all_distinct(link => link.id)
  claim are_sound(result) and is_split(links, result)

  (order, visits) = search(node_count, links)

  // A block's node 0 is the one that the search entered it from.
  var blocks = List<Block>(), members = List<Member?>.filled(node_count, none)
  for turn, node in order {
    invariant are_members_up_to(visits, members, blocks.map(block => Int(block.node_count)), turn)
    invariant every block in blocks { block.links.is_empty() and 0 < block.node_count <= turn + 1 }

    parent = visits[node].parent else continue
    var block = blocks.size
    if visits[node].earliest < visits[parent].turn and members[parent] is some(member) {
      block = member.block
    } else {
      blocks.push(Block { node_count: 1, links: [] })
    }

    members[node] = Member { block, number: blocks[block].node_count }
    blocks[block].node_count += 1
  }

  spec sizes = blocks.map(block => Int(block.node_count))
  for at, link in links {
    invariant blocks.size == sizes.size and are_sound(blocks)
    invariant every number, block in blocks {
      block.node_count == sizes[number]
        and block.links.map(each_link => each_link.id)
          == ids_in(visits, members, links[..at], number)
    }

    proof link_has_a_block(links, order, visits, members, sizes, link)
    var lower = link.from, upper = link.to
    if visits[lower].turn < visits[upper].turn { swap(edit lower, edit upper) }
    Member { block, number } = members[lower] else never
    to = if members[upper] is some(member) and member.block == block { member.number } else { 0 }
    blocks[block].links.push(Link { from: number, to, id: link.id })
  }

  proof blocks_show_bridges(links, order, visits, members, sizes, blocks)
  blocks
}

// Returns the nodes in the order that a depth-first search reaches them, and each node's visit. It
// keeps its own stack, since a path can be as long as the graph.
fn search(node_count: Size, links: [Link]) -> (List<Int>, List<Visit>) {
  proved require are_within(links, node_count)
  claim result.1.size == node_count and is_search(links, result.0, result.1)

  var untried = List.filled(node_count, List<Int>())
  for at, link in links {
    invariant untried.size == node_count and lists_neighbors(links[..at], untried)

    untried[link.from].push(link.to)
    untried[link.to].push(link.from)
  }

  var visits = List.filled(node_count, Visit.new(0, unvisited, none, node_count))
  var order = List<Int>(), path = List<Int>()
  for root in 0..node_count {
    // Each root's search starts from an empty path, with all that the earlier ones found.
    invariant path.is_empty() and Walk { order, visits, path, untried }.is_valid(links)

    if visits[root].turn != unvisited { continue }
    spec idle = Walk { order, visits, path, untried }
    visits[root] = Visit.new(root, order.size, none, node_count)
    order.push(root)
    path.push(root)
    proof node_is_entered(links, idle, root, Walk { order, visits, path, untried })
    while path.last() is some(node) {
      spec walk = Walk { order, visits, path, untried }

      invariant visits.size == node_count and walk.is_valid(links)
      decreases (untried.sum(list => list.size), path.size)

      spec before = Walk { order, visits, path, untried }
      match untried[node].pop() {
        some(next) if visits[next].turn == unvisited => {
          visits[next] = Visit.new(next, order.size, node, node_count)
          order.push(next)
          path.push(next)
          proof node_is_entered(links, before, next, Walk { order, visits, path, untried })
        }
        some(next) => {
          visits[node].reach(visits[next].turn, proof_only(node))
          proof link_is_tried(links, before, Walk { order, visits, path, untried })
        }
        none => {
          visits[node].end = proof_only(order.size)
          Visit { parent, earliest, via, .. } = visits[node]
          if parent is some(above) { visits[above].reach(earliest, via) }
          _ = path.pop()
          proof node_is_left(links, before, Walk { order, visits, path, untried })
        }
      }
    }
  }

  (order, visits)
}

// Notes that a link leads from this node or a descendant, `via`, to the node that had this turn.
fn Visit.reach(edit self, turn: Int, via: ProofOnly<Int>) {
  claim has_reached(old self, turn, via, self)

  if turn < @earliest { (@earliest, @via) = (turn, via) }
}
