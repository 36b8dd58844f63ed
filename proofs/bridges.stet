// Why a link is alone in its block just when it's a bridge.

part of blocks

spec fn turn_of(visits: [Visit], node: Int) -> Int { visits.get(node)?.turn else unvisited }

spec fn lower_end(visits: [Visit], link: Link) -> Int {
  if turn_of(visits, link.from) < turn_of(visits, link.to) { link.to } else { link.from }
}

spec fn upper_end(visits: [Visit], link: Link) -> Int {
  if turn_of(visits, link.from) < turn_of(visits, link.to) { link.from } else { link.to }
}

// The link leads from this node or a descendant to a node that's above it.
spec fn escapes(visits: [Visit], link: Link, top: Visit) -> Bool {
  turn_of(visits, upper_end(visits, link)) < top.turn
    and top.turn <= turn_of(visits, lower_end(visits, link)) < top.end
}

// A link leads from under this node to above its parent, so the two are in one block.
spec fn joins_parent(visits: [Visit], visit: Visit) -> Bool {
  visit.parent is some(parent)
    and visits.get(parent) is some(above)
    and visit.earliest < above.turn
    and above.parent is not none
}

spec fn block_of(members: [Member?], node: Int) -> Int {
  if 0 <= node < members.size and members[node] is some(member) { member.block } else { -1 }
}

// The nodes that have a parent and an earlier turn than `end` are members of blocks of these sizes.
spec fn are_members_up_to(visits: [Visit], members: [Member?], sizes: [Int], end: Int) -> Bool {
  opaque

  members.size == visits.size
    and (every node, visit in visits {
      (members[node] is not none) == (0 <= visit.turn < end and visit.parent is not none)
        and if members[node] is some(member) {
          0 <= member.block < sizes.size
            and 1 <= member.number < sizes[member.block]
            and if joins_parent(visits, visit) {
              block_of(members, visit.parent else -1) == member.block
            } else {
              member.number == 1
            }
        }
    })
    and every a in 0..members.size {
      every b in 0..a { members[a] is none or members[a] != members[b] }
    }
}

proof fn link_has_a_block(
  links: [Link],
  order: [Int],
  visits: [Visit],
  members: [Member?],
  sizes: [Int],
  link: Link,
) {
  require is_search(links, order, visits), links.has(link)
  require are_members_up_to(visits, members, sizes, order.size), members.size == visits.size

  spec lower = lower_end(visits, link)
  spec upper = upper_end(visits, link)
  claim members[lower] is some(member)
    and 0 <= member.block < sizes.size
    and 1 <= member.number < sizes[member.block]
    and members[upper] != members[lower]
    and if members[upper] is some(other) and other.block == member.block {
      1 <= other.number < sizes[member.block]
    }
}

// The ids of the links that belong in this block.
spec fn ids_in(visits: [Visit], members: [Member?], links: [Link], block: Int) -> [Int] {
  opaque

  decreases links.size
  claim links.size > 0 or result.is_empty()
  claim every link in links {
    if block_of(members, lower_end(visits, link)) == block { result.has(link.id) }
  }

  claim every id in result {
    any link in links {
      link.id == id and block_of(members, lower_end(visits, link)) == block
    }
  }

  claim if links.all_distinct(link => link.id) { result.all_distinct(id => id) }

  last = links.last() else return []
  earlier = ids_in(visits, members, links[..links.size - 1], block)
  if block_of(members, lower_end(visits, last)) == block { earlier + [last.id] } else { earlier }
}

// Every link leads from a node to one that's above it.
proof fn link_goes_up(links: [Link], order: [Int], visits: [Visit], link: Link) {
  require is_search(links, order, visits), links.has(link)

  spec lower = visits[lower_end(visits, link)]
  claim escapes(visits, link, lower) and lower.parent is not none
}

spec fn link_between(links: [Link], a: Int, b: Int) -> Link {
  opaque

  require are_linked(links, a, b)
  claim links.has(result) and is_between(result, a, b)

  proof unfold are_linked(links, a, b)

  links.first_where(link => is_between(link, a, b)) else never
}

spec fn link_to_parent(links: [Link], visits: [Visit], node: Int) -> Link {
  opaque

  require is_nested(links, visits), 0 <= node < visits.size
  require visits[node].turn != unvisited, visits[node].parent is not none
  claim links.has(result) and lower_end(visits, result) == node
  claim visits[node].parent == upper_end(visits, result) and escapes(visits, result, visits[node])

  proof unfold is_nested(links, visits)

  link_between(links, visits[node].parent else never, node)
}

// The link that made a node's `earliest` what it is.
spec fn earliest_link(links: [Link], order: [Int], visits: [Visit], node: Int) -> Link {
  opaque

  require is_search(links, order, visits), 0 <= node < visits.size
  require visits[node].earliest < visits[node].turn
  claim links.has(result) and escapes(visits, result, visits[node])
  claim turn_of(visits, upper_end(visits, result)) == visits[node].earliest

  proof unfold reaches_earliest(links, order, visits)

  link_between(links, visits[node].via, order[visits[node].earliest])
}

// The child of `top` that a node is under.
spec fn child_above(links: [Link], order: [Int], visits: [Visit], top: Int, node: Int) -> Int {
  opaque

  require is_search(links, order, visits), 0 <= top < visits.size, 0 <= node < visits.size
  require visits[top].turn < visits[node].turn < visits[top].end
  decreases visits[node].turn
  claim 0 <= result < visits.size and visits[result].parent == top
  claim visits[result].earliest <= visits[node].earliest

  proof unfold is_nested(links, visits)

  parent = visits[node].parent else never
  if parent == top { node } else { child_above(links, order, visits, top, parent) }
}

// If only one link crosses, a node is on the same side as one above it, unless that link is from a
// node on the way.
proof fn side_is_inherited(
  links: [Link],
  order: [Int],
  visits: [Visit],
  sides: Sides,
  skipped: Int,
  top: Int,
  node: Int,
) {
  require is_search(links, order, visits), 0 <= top < visits.size, 0 <= node < visits.size
  require every link in links {
    lower_end(visits, link) == skipped or not sides.are_crossed(link)
  }

  require is_under(visits[node], visits[top])
  require skipped == top or visits[node].turn < turn_of(visits, skipped)
  decreases visits[node].turn
  claim sides.of.get(node) == sides.of.get(top)

  if node != top {
    up = link_to_parent(links, visits, node)
    side_is_inherited(links, order, visits, sides, skipped, top, upper_end(visits, up))
  }
}

// A link that escapes from a node's descendants crosses just if that node's link to its parent
// does.
proof fn escape_crosses_with_parent(
  links: [Link],
  order: [Int],
  visits: [Visit],
  sides: Sides,
  node: Int,
  link: Link,
) {
  require is_search(links, order, visits), 0 <= node < visits.size
  require every other in links {
    lower_end(visits, other) == node or not sides.are_crossed(other)
  }

  require links.has(link), escapes(visits, link, visits[node])
  claim visits[node].parent is some(parent)
    and sides.are_crossed(link) == (sides.of.get(node) != sides.of.get(parent))

  upper = upper_end(visits, link)
  side_is_inherited(links, order, visits, sides, node, node, lower_end(visits, link))
  side_is_inherited(links, order, visits, sides, node, upper, visits[node].parent else never)
}

proof fn second_escape_is_a_way_round(
  links: [Link],
  order: [Int],
  visits: [Visit],
  link: Link,
  other: Link,
) {
  require is_search(links, order, visits), links.all_distinct(each_link => each_link.id)
  require links.has(link), links.has(other), other != link
  require escapes(visits, other, visits[lower_end(visits, link)])
  claim not is_bridge(links, link.id)

  prove every sides: Sides {
    not every each_link in links { sides.are_crossed(each_link) == (each_link.id == link.id) }
  } by {
    escape_crosses_with_parent(links, order, visits, sides, lower_end(visits, link), link)
    escape_crosses_with_parent(links, order, visits, sides, lower_end(visits, link), other)
  }
}

pub proof fn sides_show_a_bridge(links: [Link], id: Int, sides: Sides) {
  require every link in links { sides.are_crossed(link) == (link.id == id) }
  claim is_bridge(links, id)
}

// The two sides are the lower end's descendants, and all the other nodes.
proof fn only_escape_is_a_bridge(links: [Link], order: [Int], visits: [Visit], link: Link) {
  require is_search(links, order, visits), links.all_distinct(each_link => each_link.id)
  require links.has(link)

  spec top = visits[lower_end(visits, link)]

  require every other in links { other == link or not escapes(visits, other, top) }

  claim is_bridge(links, link.id)

  sides = Sides { of: visits.map(visit => is_under(visit, top)) }
  link_goes_up(links, order, visits, link)
  prove every other in links { other == link or other.id != link.id }
  prove every other in links { sides.are_crossed(other) == escapes(visits, other, top) } by {
    unfold is_nested(links, visits)
    link_goes_up(links, order, visits, other)
    upper = visits[upper_end(visits, other)]
    prove if is_under(upper, top) { upper.end <= top.end }
  }

  sides_show_a_bridge(links, link.id, sides)
}

// A child of a block's first member that's in its block, given any other member.
spec fn joined_child(
  links: [Link],
  order: [Int],
  visits: [Visit],
  members: [Member?],
  sizes: [Int],
  first: Int,
  node: Int,
) -> Int {
  opaque

  require is_search(links, order, visits), are_members_up_to(visits, members, sizes, order.size)
  require 0 <= first < visits.size, 0 <= node < visits.size, node != first
  require block_of(members, node) == block_of(members, first), block_of(members, first) >= 0
  require not joins_parent(visits, visits[first])
  decreases visits[node].turn
  claim 0 <= result < visits.size and visits[result].parent == first
  claim visits[result].earliest < visits[first].turn

  proof unfold is_nested(links, visits)
  proof unfold are_members_up_to(visits, members, sizes, order.size)
  prove joins_parent(visits, visits[node])

  parent = visits[node].parent else never
  if parent == first {
    node
  } else {
    joined_child(links, order, visits, members, sizes, first, parent)
  }
}

proof fn shared_block_has_no_bridge(
  links: [Link],
  order: [Int],
  visits: [Visit],
  members: [Member?],
  sizes: [Int],
  link: Link,
  other: Link,
) {
  spec node = lower_end(visits, link)

  require is_search(links, order, visits), links.all_distinct(each_link => each_link.id)
  require are_members_up_to(visits, members, sizes, order.size), members.size == visits.size
  require links.has(link), links.has(other), other != link
  require block_of(members, lower_end(visits, other)) == block_of(members, node)

  claim not is_bridge(links, link.id)

  up = link_to_parent(links, visits, node)
  if up != link {
    second_escape_is_a_way_round(links, order, visits, link, up)
  } else if lower_end(visits, other) == node {
    second_escape_is_a_way_round(links, order, visits, link, other)
  } else if joins_parent(visits, visits[node]) {
    second_escape_is_a_way_round(
      links,
      order,
      visits,
      link,
      earliest_link(links, order, visits, node),
    )
  } else {
    child = joined_child(links, order, visits, members, sizes, node, lower_end(visits, other))
    second_escape_is_a_way_round(
      links,
      order,
      visits,
      link,
      earliest_link(links, order, visits, child),
    )
  }
}

proof fn lone_link_is_a_bridge(
  links: [Link],
  order: [Int],
  visits: [Visit],
  members: [Member?],
  sizes: [Int],
  link: Link,
) {
  spec node = lower_end(visits, link)

  require is_search(links, order, visits), links.all_distinct(each_link => each_link.id)
  require are_members_up_to(visits, members, sizes, order.size), links.has(link)
  require every other in links {
    other == link or block_of(members, lower_end(visits, other)) != block_of(members, node)
  }

  claim is_bridge(links, link.id)

  link_goes_up(links, order, visits, link)
  prove every other in links { other == link or not escapes(visits, other, visits[node]) } by {
    child = child_above(links, order, visits, node, lower_end(visits, other))
    prove joins_parent(visits, visits[child])

    prove link_to_parent(links, visits, child) == link
  }

  only_escape_is_a_bridge(links, order, visits, link)
}

proof fn block_shows_bridge(
  links: [Link],
  order: [Int],
  visits: [Visit],
  members: [Member?],
  sizes: [Int],
  block: Int,
  id: Int,
) {
  spec ids = ids_in(visits, members, links, block)

  require is_search(links, order, visits), links.all_distinct(link => link.id), ids.has(id)
  require are_members_up_to(visits, members, sizes, order.size), members.size == visits.size

  claim has_link(links, id) and (ids.size == 1) == is_bridge(links, id)

  link = links.first_where(each_link => each_link.id == id) else never
  if ids.size == 1 {
    lone_link_is_a_bridge(links, order, visits, members, sizes, link)
  } else {
    other_id = if ids[0] == id { ids[1] } else { ids[0] }
    other = links.first_where(each_link => {
      each_link.id == other_id and block_of(members, lower_end(visits, each_link)) == block
    }) else never

    shared_block_has_no_bridge(links, order, visits, members, sizes, link, other)
  }
}

proof fn blocks_show_bridges(
  links: [Link],
  order: [Int],
  visits: [Visit],
  members: [Member?],
  sizes: [Int],
  blocks: [Block],
) {
  require is_search(links, order, visits), links.all_distinct(link => link.id)
  require are_members_up_to(visits, members, sizes, order.size), members.size == visits.size
  require blocks.size == sizes.size
  require every number, block in blocks {
    block.links.map(link => link.id) == ids_in(visits, members, links, number)
  }

  claim every link in links { is_in_a_block(blocks, link.id) } by {
    number = block_of(members, lower_end(visits, link))
    prove ids_in(visits, members, links, number).has(link.id)
  }

  claim every number, block in blocks {
    every at, link in block.links {
      has_link(links, link.id) and (block.links.size == 1) == is_bridge(links, link.id)
    }
  } by {
    prove ids_in(visits, members, links, number)[at] == link.id
    block_shows_bridge(links, order, visits, members, sizes, number, link.id)
  }
}
