// What a search knows about its pieces, and how much work is left in them.

part of pieces

pub spec fn Piece.is_sound(self, problem: Problem) -> Bool {
  graph = problem.graph
  match @trees {
    :one(tree) => graph.has_tree(tree.edges) and graph.adds_up(tree) and @floor == tree.cost
    :many(stored) => stored.is_sound(problem, @floor)
  }
}

// The region can be unpacked and tuned, and the floor is true of it.
pub spec fn Stored.is_sound(self, problem: Problem, floor: Int) -> Bool {
  splits.is_known(problem.splits, @part)
    and @packed.is_from(problem.places_of(@part))
    and @tuning.limit_count <= problem.limits.size
    and @tuning.rounds_left > 0
    and problem.has_floor(@packed.region, floor)
}

pub spec fn Piece.holds(self, ids: [Int]) -> Bool {
  match @trees {
    :one(tree) => ids == tree.edges
    :many(stored) => stored.packed.region.holds(ids)
  }
}

pub spec fn holders(pieces: [Piece], ids: [Int]) -> Int { pieces.count(piece => piece.holds(ids)) }

// A bound on the steps that the piece and all that it's refined into will take, with no new limit.
pub spec fn Piece.work(self, limit_count: Int) -> Int {
  claim result >= 1

  match @trees {
    :one(_) => 1
    :many(stored) => stored.work(limit_count)
  }
}

// A step for each round, and then a tree and two smaller regions.
pub spec fn Stored.work(self, limit_count: Int) -> Int {
  rounds = if @tuning.limit_count == limit_count { @tuning.rounds_left } else { max_rounds }
  rounds + 2 + 2 * most_work(@packed.region.depth() - 1)
}

pub spec fn most_work(depth: Int) -> Int {
  decreases depth + 1
  claim result >= 0

  if depth < 0 { 0 } else { max_rounds + 2 + 2 * most_work(depth - 1) }
}

pub spec fn total_work(pieces: [Piece], limit_count: Int) -> Int {
  pieces.sum(piece => piece.work(limit_count))
}

proof fn deeper_is_more_work(depth: Int, deeper: Int) {
  require 0 <= depth <= deeper
  decreases deeper
  claim most_work(depth) <= most_work(deeper)

  if depth < deeper { deeper_is_more_work(depth, deeper - 1) }
}

proof fn alike_trees_are_equal(graph: Graph, tree: [Int]) {
  require graph.has_tree(tree)
  claim every ids: List<Int> {
    if graph.has_tree(ids) {
      regions.is_alike(graph.edges.size, ids, tree) == (ids == tree)
    }
  } by {
    if regions.is_alike(graph.edges.size, ids, tree) { splitting.one_order_ascends(ids, tree) }
  }
}

proof fn fixed_tree_is_alone(graph: Graph, region: Region, tree: [Int]) {
  require graph.has_tree(tree), region.holds(tree), region.places.size == graph.edges.size
  require every id in tree { region.places[id].is_fixed }
  claim every ids: List<Int> {
    if graph.has_tree(ids) and region.holds(ids) { ids == tree }
  } by {
    exchange.no_tree_is_inside_another(graph, tree, ids)
    splitting.one_order_ascends(ids, tree)
  }
}
