// What a listing knows about the source of its trees.

part of listing

spec fn Source.is_for(self, graph: Graph) -> Bool {
  match self {
    :no_trees => graph.has_no_trees()
    :splitter(splitter) => splitter.graph == graph
    :search(search) => search.problem.graph == graph
  }
}

spec fn Source.keeps_limits(self, ids: [Int]) -> Bool {
  if self is :search(search) { all_allow(search.problem.limits, ids) } else { true }
}

spec fn Source.waiting(self, ids: [Int]) -> Int {
  match self {
    :no_trees => 0
    :splitter(splitter) => splitter.waiting(ids)
    :search(search) => search.waiting(ids)
  }
}

spec fn times_found(found: [Tree], ids: [Int]) -> Int { found.count(tree => tree.edges == ids) }

// Each tree that keeps the limits is waiting in the source, or has been found once, but not both.
spec fn accounts_for_all(graph: Graph, source: Source, found: [Tree]) -> Bool {
  every ids: List<Int> {
    if graph.has_tree(ids) and source.keeps_limits(ids) {
      source.waiting(ids) + times_found(found, ids) == 1
    }
  }
}

proof fn waiting_is_to_come(graph: Graph, source: Source, found: [Tree]) {
  require accounts_for_all(graph, source, found)
  claim every ids: List<Int> {
    if graph.has_tree(ids) and source.keeps_limits(ids) {
      (source.waiting(ids) > 0) == not is_among(ids, found)
    }
  }
}
