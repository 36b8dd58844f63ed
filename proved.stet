// What a caller can prove from the public claims alone. Nothing calls these functions.

import ./spantrees { Graph, Tree, Trees }

// One draw, in terms of the trees that were drawn before it.
pub fn draw(edit trees: Trees) -> Tree? {
  spec before = (old trees).drawn()
  spec graph = (old trees).graph

  claim trees.graph == graph
  claim trees.drawn() == before + if result is some(tree) { [tree] } else { [] }
  claim if result is some(tree) { graph.has_tree(tree.edges) and graph.adds_up(tree) }

  // No tree comes twice, or after a dearer one.
  claim if result is some(tree) {
    every earlier in before { earlier.edges != tree.edges and earlier.cost <= tree.cost }
  }

  // With no limits, no cheaper tree is passed over, and none is left at the end.
  claim if trees.has_no_limits() and result is some(tree) {
    graph.cheaper_are_among(before, tree.cost)
  }

  claim if trees.has_no_limits() and result is none { graph.all_are_among(before) }

  trees.next()
}

// A listing with no limits gives every tree and nothing else, once each, from the cheapest upward.
pub fn list_all(graph: Graph) -> List<Tree> {
  claim graph.all_are_among(result)
  claim every tree in result { graph.has_tree(tree.edges) and graph.adds_up(tree) }
  claim every j in 0..result.size {
    every i in 0..j {
      result[i].edges != result[j].edges and result[i].cost <= result[j].cost
    }
  }

  var trees = graph.trees(), listed = List<Tree>()
  loop {
    invariant trees.graph == graph and trees.has_no_limits() and trees.drawn() == listed

    listed.push(trees.next() else return listed)
  }
}
