// What a search knows about its pieces, and how much work is left in them.

part of pieces

pub spec fn Problem.is_valid(self) -> Bool {
  @graph.node_count <= kruskal.max_nodes
    and parts.is_whole(@graph, @whole.places)
    and @has_true_scale()
    and limits.all_fit(@graph, @limits)
    and listing.can_replay(@whole.places, @splits)
}

pub spec fn Problem.has_true_scale(self) -> Bool {
  @scale.levels.size == @graph.edges.size and every ids: List<Int> {
    if @graph.has_tree(ids) { @scale.is_under(@graph, ids) }
  }
}

pub spec fn Problem.can_bound(self, region: Region, penalties: [Penalty]) -> Bool {
  @is_valid() and parts.fixes_rules(@graph, region.places) and are_for(penalties, @limits.size)
}

pub spec fn Problem.has_none_in(self, region: Region) -> Bool {
  every ids: List<Int> { not (@allows(ids) and region.holds(ids)) }
}

// The ids are one of the graph's trees, and keep all the limits.
pub spec fn Problem.allows(self, ids: [Int]) -> Bool {
  @graph.has_tree(ids) and all_allow(@limits, ids)
}

pub spec fn Problem.places_of(self, part: PartId) -> [Place] {
  listing.places_of(@whole.places, @splits, part)
}

pub spec fn Problem.is_sound(self, piece: Piece) -> Bool {
  match piece.trees {
    :one(tree) => @graph.has_tree(tree.edges) and @graph.adds_up(tree) and piece.floor == tree.cost
    :many(stored) => @is_sound_region(piece.floor, stored)
  }
}

// The region can be unpacked and tuned, and its floor is true.
pub spec fn Problem.is_sound_region(self, floor: Int, stored: Stored) -> Bool {
  listing.is_known(@splits, stored.part)
    and stored.packed.is_from(@places_of(stored.part))
    and stored.tuning.limit_count <= @limits.size
    and stored.tuning.rounds_left > 0
    and @has_floor(stored.packed.region, floor)
}

// The region keeps the edges' rules, and has no allowed tree that's below the floor.
pub spec fn Problem.has_floor(self, region: Region, floor: Int) -> Bool {
  parts.fixes_rules(@graph, region.places) and every ids: List<Int> {
    if @allows(ids) and region.holds(ids) { floor <= @graph.cost_of(ids) }
  }
}

pub spec fn Piece.holds(self, ids: [Int]) -> Bool {
  match @trees {
    :one(tree) => ids == tree.edges
    :many(stored) => stored.packed.region.holds(ids)
  }
}

pub spec fn holders(pieces: [Piece], ids: [Int]) -> Int { pieces.count(piece => piece.holds(ids)) }

// A bound on the steps that the piece and all that it's refined into will take, with no new limit.
pub spec fn Piece.work(self, limit_count: Int) -> Int {
  claim result >= 1

  match @trees {
    :one(_) => 1
    :many(stored) => stored.work(limit_count)
  }
}

// A step for each round, and then a tree and two smaller regions.
pub spec fn Stored.work(self, limit_count: Int) -> Int {
  rounds = if @tuning.limit_count == limit_count { @tuning.rounds_left } else { max_rounds }
  rounds + 2 + 2 * most_work(@packed.region.depth() - 1)
}

pub spec fn most_work(depth: Int) -> Int {
  decreases depth + 1
  claim result >= 0

  if depth < 0 { 0 } else { max_rounds + 2 + 2 * most_work(depth - 1) }
}

pub spec fn total_work(pieces: [Piece], limit_count: Int) -> Int {
  pieces.sum(piece => piece.work(limit_count))
}

proof fn deeper_is_more_work(depth: Int, deeper: Int) {
  require 0 <= depth <= deeper
  decreases deeper
  claim most_work(depth) <= most_work(deeper)

  if depth < deeper { deeper_is_more_work(depth, deeper - 1) }
}

proof fn alike_trees_are_equal(graph: Graph, tree: [Int]) {
  require graph.has_tree(tree)
  claim every ids: List<Int> {
    if graph.has_tree(ids) {
      regions.is_alike(graph.edges.size, ids, tree) == (ids == tree)
    }
  } by {
    if regions.is_alike(graph.edges.size, ids, tree) { splitting.one_order_ascends(ids, tree) }
  }
}

proof fn fixed_tree_is_alone(graph: Graph, region: Region, tree: [Int]) {
  require graph.has_tree(tree), region.holds(tree), region.places.size == graph.edges.size
  require every id in tree { region.places[id].is_fixed }
  claim every ids: List<Int> {
    if graph.has_tree(ids) and region.holds(ids) { ids == tree }
  } by {
    exchange.no_tree_is_inside_another(graph, tree, ids)
    splitting.one_order_ascends(ids, tree)
  }
}
