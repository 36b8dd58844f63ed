// A listing that checks each of its answers against the trees that the model has left.

import spantrees { Draw, Graph, Steps, Tree, Trees }
import ./model { Limit }

pub type Checked {
  trees: Trees,
  left: List<Tree>,     // The model's trees that keep the limits, and haven't been drawn.
  last_floor: i128,     // The latest floor or cost, or at first the cheapest tree's cost.
  shown: Tree? = none,  // What a look has shown, while it's still left.
}

pub fn Checked.new(graph: Graph) -> Checked {
  left = model.all_trees(graph)
  Checked { trees: graph.trees(), last_floor: left.map(tree => tree.cost).min() else 0, left }
}

pub fn Checked.add_limit(edit self, limit: Limit) {
  @trees.add_limit(limit.edges, limit.most)
  @left.retain(tree => model.keeps_limit(tree, limit))
  if @shown is some(tree) and not @left.has(tree) { @shown = none }
}

pub fn Checked.next(edit self) -> Draw {
  @check_draw(if @trees.next() is some(tree) { :tree(tree) } else { :none_left })
}

pub fn Checked.next_within(edit self, steps: Steps) -> Draw {
  @check_draw(@trees.next_within(steps))
}

pub fn Checked.peek_within(edit self, steps: Steps) -> Draw {
  @check_look(@trees.peek_within(steps))
}

// A draw answers as a look would, and then uses its tree up.
fn Checked.check_draw(edit self, answer: Draw) -> Draw {
  if @check_look(answer) is :tree(drawn) {
    @left.retain(tree => tree != drawn)
    @shown = none
  }

  answer
}

fn Checked.check_look(edit self, answer: Draw) -> Draw {
  if @shown is some(tree) { expect answer == :tree(tree) }
  match answer {
    :tree(tree) => {
      expect @left.has(tree)
      @check_floor(tree.cost)
      @shown = tree
    }
    :not_yet(floor) => @check_floor(floor)
    :none_left => expect @left.is_empty()
  }

  answer
}

fn Checked.check_floor(edit self, floor: i128) {
  expect @last_floor <= floor and @left.all(tree => floor <= tree.cost)
  @last_floor = floor
}
