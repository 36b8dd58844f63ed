// Splits a graph into its *blocks*, or biconnected components. Two edges are in the same block if
// some cycle has both. So a spanning tree is any choice of one spanning tree from each block, and
// an edge that's alone in its block is in every tree.

// An edge between two different nodes. It keeps its id when the nodes are renumbered.
pub data Link { from: Int, to: Int, id: Int } where from != to

// A block numbers its own nodes, from 0.
pub data Block { node_count: Size, links: List<Link> }

// What a depth-first search learns about a node.
type Visit {
  turn: Int,
  parent: Int?,
  // The earliest turn of a node that one link reaches from this node or its descendants.
  earliest: Int,
}

// A node's number in the block that has the link to its parent.
type Member { block: Int, number: Int }

// Returns the blocks, by Hopcroft and Tarjan's method. Each link is in exactly one.
pub fn split(node_count: Size, links: [Link]) -> List<Block> {
  (order, visits) = search(node_count, links)

  // A block's node 0 is the one that the search entered it from.
  var blocks = List<Block>(), members = List<Member?>.filled(node_count, none)
  for node in order {
    parent = visits[node].parent else continue
    var block = blocks.size
    if visits[node].earliest < visits[parent].turn and members[parent] is some(member) {
      block = member.block
    } else {
      blocks.push(Block { node_count: 1, links: [] })
    }

    members[node] = Member { block, number: blocks[block].node_count }
    blocks[block].node_count += 1
  }

  for link in links {
    var lower = link.from, upper = link.to
    if visits[lower].turn < visits[upper].turn { swap(edit lower, edit upper) }
    Member { block, number } = members[lower] else panic("a link's lower end has a parent")
    to = if members[upper] is some(member) and member.block == block { member.number } else { 0 }
    blocks[block].links.push(Link { from: number, to, id: link.id })
  }

  blocks
}

// Returns the nodes in the order that a depth-first search reaches them, and each node's visit. It
// keeps its own stack, since a path can be as long as the graph.
fn search(node_count: Size, links: [Link]) -> (List<Int>, List<Visit>) {
  var untried = List.filled(node_count, List<Int>())
  for link in links {
    untried[link.from].push(link.to)
    untried[link.to].push(link.from)
  }

  unvisited = Visit { turn: -1, parent: none, earliest: -1 }
  var order = List<Int>(), visits = List.filled(node_count, unvisited), path = List<Int>()
  for root in 0..node_count {
    if visits[root] != unvisited { continue }
    visits[root] = Visit { turn: order.size, parent: none, earliest: order.size }
    order.push(root)
    path.push(root)
    while path.last() is some(node) {
      match untried[node].pop() {
        some(next) if visits[next] == unvisited => {
          visits[next] = Visit { turn: order.size, parent: node, earliest: order.size }
          order.push(next)
          path.push(next)
        }
        some(next) => visits[node].earliest = min(visits[node].earliest, visits[next].turn)
        none => {
          if visits[node].parent is some(parent) {
            visits[parent].earliest = min(visits[parent].earliest, visits[node].earliest)
          }

          _ = path.pop()
        }
      }
    }
  }

  (order, visits)
}
