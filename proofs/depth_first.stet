// What a depth-first search knows as it goes. A node's descendants have the turns that follow its
// own, up to its `end`.

part of blocks

spec fn is_between(link: Link, a: Int, b: Int) -> Bool {
  (link.from == a and link.to == b) or (link.from == b and link.to == a)
}

spec fn are_linked(links: [Link], a: Int, b: Int) -> Bool {
  opaque

  any link in links { is_between(link, a, b) }
}

// The first visit is the second, or one of its descendants.
spec fn is_under(visit: Visit, top: Visit) -> Bool { top.turn <= visit.turn < top.end }

// `order` lists the visited nodes by their turns.
spec fn is_numbered(order: [Int], visits: [Visit]) -> Bool {
  (every turn, node in order { 0 <= node < visits.size and visits[node].turn == turn })
    and every node, visit in visits {
      visit.turn == unvisited or (0 <= visit.turn < order.size and order[visit.turn] == node)
    }
}

// Each node is under its parent, and any other node that it's under is above that.
spec fn is_nested(links: [Link], visits: [Visit]) -> Bool {
  opaque

  (every node, visit in visits {
    if visit.turn != unvisited {
      visit.turn < visit.end <= visits.size
        and if visit.parent is some(parent) {
          0 <= parent < visits.size
            and 0 <= visits[parent].turn < visit.turn
            and are_linked(links, parent, node)
        }
    }
  })
    and every visit in visits {
      every top in visits {
        if 0 <= top.turn < visit.turn < top.end {
          visit.end <= top.end
            and visit.parent is some(parent)
            and visits.get(parent) is some(above)
            and top.turn <= above.turn
        }
      }
    }
}

// Some link really leads to each node's `earliest` turn, unless that's its own.
spec fn reaches_earliest(links: [Link], order: [Int], visits: [Visit]) -> Bool {
  opaque

  every visit in visits {
    if visit.turn != unvisited {
      0 <= visit.earliest <= visit.turn < order.size
        and if visit.earliest < visit.turn {
          0 <= visit.via < visits.size
            and is_under(visits[visit.via], visit)
            and are_linked(links, visit.via, order[visit.earliest])
        }
    }
  }
}

// The node's `earliest` and `end` take its link to `next` into account.
spec fn has_tried(visits: [Visit], node: Int, next: Int) -> Bool {
  0 <= node < visits.size
    and 0 <= next < visits.size
    and 0 <= visits[node].earliest <= visits[next].turn < visits[node].end
}

spec fn has_told_parent(visits: [Visit], visit: Visit) -> Bool {
  if visit.parent is some(parent) {
    0 <= parent < visits.size and visits[parent].earliest <= visit.earliest
  }
}

// All that a finished search shows.
spec fn is_search(links: [Link], order: [Int], visits: [Visit]) -> Bool {
  is_numbered(order, visits)
    and is_nested(links, visits)
    and reaches_earliest(links, order, visits)
    and (every visit in visits { visit.turn != unvisited and has_told_parent(visits, visit) })
    and every link in links {
      has_tried(visits, link.from, link.to) and has_tried(visits, link.to, link.from)
    }
}

spec fn has_reached(visit: Visit, turn: Int, via: Int, after: Visit) -> Bool {
  after.turn == visit.turn
    and after.parent == visit.parent
    and after.end == visit.end
    and after.earliest == min(visit.earliest, turn)
    and after.via == if turn < visit.earliest { via } else { visit.via }
}

// Each number in a node's list is one of its neighbors.
spec fn are_neighbors(links: [Link], lists: [List<Int>]) -> Bool {
  every node, list in lists {
    every next in list { 0 <= next < lists.size and are_linked(links, node, next) }
  }
}

spec fn lists_neighbors(links: [Link], lists: [List<Int>]) -> Bool {
  are_within(links, lists.size) and are_neighbors(links, lists) and every link in links {
    lists[link.from].has(link.to) and lists[link.to].has(link.from)
  }
}

// A search that's under way.
spec data Walk { order: List<Int>, visits: List<Visit>, path: List<Int>, untried: List<List<Int>> }

// The path leads down from a root, and has just the nodes that were entered and not yet left.
spec fn Walk.has_path(self) -> Bool {
  opaque

  (every at, node in @path {
    0 <= node < @visits.size
      and @visits[node].turn != unvisited
      and @visits[node].end == @visits.size
      and if at == 0 { @visits[node].parent is none } else { @visits[node].parent == @path[at - 1] }
  })
    and (every j in 0..@path.size {
      every i in 0..j { @visits[@path[i]].turn < @visits[@path[j]].turn }
    })
    and every node, visit in @visits {
      visit.turn == unvisited
        or @path.has(node)
        or (visit.end <= @order.size
          and @untried.get(node)?.size == 0
          and has_told_parent(@visits, visit))
    }
}

spec fn Walk.is_noted(self, node: Int, next: Int) -> Bool {
  (@untried.get(node) is some(list) and list.has(next))
    or (has_tried(@visits, node, next) and @visits[node].turn != unvisited)
}

// Each link is still to be tried from each end, or else has been.
spec fn Walk.has_links(self, links: [Link]) -> Bool {
  opaque

  are_neighbors(links, @untried) and every link in links {
    @is_noted(link.from, link.to) and @is_noted(link.to, link.from)
  }
}

spec fn Walk.is_valid(self, links: [Link]) -> Bool {
  @untried.size == @visits.size
    and are_within(links, @visits.size)
    and is_numbered(@order, @visits)
    and is_nested(links, @visits)
    and reaches_earliest(links, @order, @visits)
    and @has_path()
    and @has_links(links)
}

spec fn Walk.top(self) -> Int { @path.last() else -1 }

// The walk has taken this neighbor off the list of the node at the top of its path.
spec fn Walk.pops(self, next: Int, after: Walk) -> Bool {
  0 <= @top() < @untried.size
    and after.untried.size == @untried.size
    and @untried[@top()] == after.untried[@top()] + [next]
    and every node, list in @untried { node == @top() or after.untried[node] == list }
}

proof fn order_fits(order: [Int], visits: [Visit]) {
  require is_numbered(order, visits)
  claim order.size <= visits.size

  pigeonhole_in_range(order, node => node, 0, visits.size)
}

proof fn node_is_entered(links: [Link], walk: Walk, next: Int, after: Walk) {
  require walk.is_valid(links), 0 <= next < walk.visits.size, walk.visits[next].turn == unvisited
  require after.order == walk.order + [next], after.path == walk.path + [next]
  require if walk.path.is_empty() { after.untried == walk.untried } else { walk.pops(next, after) }
  require after.visits.size == walk.visits.size
  require every node, visit in walk.visits { node == next or identical(after.visits[node], visit) }

  spec entered = after.visits[next]

  require entered.turn == walk.order.size, entered.earliest == entered.turn
  require entered.parent == walk.path.last(), entered.end == walk.visits.size

  claim after.is_valid(links)

  order_fits(after.order, after.visits)
  prove after.has_path()

  prove after.has_links(links)
}

proof fn link_is_tried(links: [Link], walk: Walk, after: Walk) {
  spec node = walk.top()
  spec next = walk.untried.get(node)?.last() else -1

  require walk.is_valid(links), not walk.path.is_empty(), walk.pops(next, after)
  require 0 <= next < walk.visits.size, walk.visits[next].turn != unvisited
  require after.order == walk.order, after.path == walk.path, after.visits.size == walk.visits.size
  require every other, visit in walk.visits {
    other == node or identical(after.visits[other], visit)
  }

  require has_reached(walk.visits[node], walk.visits[next].turn, node, after.visits[node])

  claim after.is_valid(links)

  prove after.has_links(links)
}

proof fn node_is_left(links: [Link], walk: Walk, after: Walk) {
  spec node = walk.top()

  require walk.is_valid(links), not walk.path.is_empty(), 0 <= node < walk.visits.size
  require walk.untried[node].is_empty(), after.untried == walk.untried, after.order == walk.order
  require after.path == walk.path[..walk.path.size - 1], after.visits.size == walk.visits.size

  spec left = walk.visits[node]

  require every other, visit in walk.visits {
    if other == node {
      after.visits[node].turn == left.turn
        and after.visits[node].parent == left.parent
        and after.visits[node].earliest == left.earliest
        and after.visits[node].via == left.via
        and after.visits[node].end == walk.order.size
    } else if left.parent == other {
      has_reached(visit, left.earliest, left.via, after.visits[other])
    } else {
      identical(after.visits[other], visit)
    }
  }

  claim after.is_valid(links)

  prove is_numbered(after.order, after.visits)
  order_fits(walk.order, walk.visits)

  prove after.has_path()
  prove is_nested(links, after.visits)
}
