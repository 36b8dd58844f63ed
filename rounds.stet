// One round of work on a region, which tries some penalties and tunes them for the next.

import ./bounds
import ./limits
import ./penalties { Tuning }
import ./pivots
import ./problem { Problem }
import ./regions { Region }
import ./rounding
import ./runners_up
import ./spantrees { Tree }
import ./ties

// A floor under the region, and one of its trees, with that tree's excess over each limit.
pub data Round {
  floor: i128,
  tree: Tree,
  excesses: List<Int>,
  suspect: Int?,  // An edge to blame, if the penalties' tree broke a limit.
}

pub fn Round.is_allowed(self) -> Bool { @excesses.all(excess => excess <= 0) }

pub fn Round.breaks(self, limit: Size) -> Bool {
  @excesses.get(limit) is some(excess) and excess > 0
}

pub fn Round.is_cheapest(self) -> Bool { @is_allowed() and @tree.cost <= @floor }

// Returns none if no tree of the region keeps the limits.
pub fn play(problem: Problem, region: Region, old_floor: i128, edit tuning: Tuning) -> Round? {
  proved require problem.is_valid() and problem.has_floor(region, old_floor)
  proved require tuning.limit_count == problem.limits.size and tuning.rounds_left > 0
  claim tuning.limit_count == problem.limits.size
  claim if result is some(round) {
    round.is_true(problem, region) and tuning.rounds_left < old tuning.rounds_left
  } else {
    problem.has_none_in(region)
  }

  bound = try problem.bound(region, tuning.penalties)
  excesses = limits.excesses(problem.graph, problem.limits, bound.tree)
  suspect = pivots.suspect_in(problem, region, bound.tree, excesses)
  var round = Round { floor: max(old_floor, bound.floor), tree: bound.tree, excesses, suspect }
  if round.is_cheapest() {
    tuning.accept()
    return round
  }

  tuning.adjust(bound.total, round.excesses, problem.usual_span)
  if tuning.is_soaring()
      and bounds.rules_out(problem.graph, problem.limits, tuning.best_penalties(), region) {
    return none
  }

  if tuning.rounds_left == 0 { round.close_gap(problem, region, tuning) }
  round
}

// Tuning can leave a gap between the floor and every tree that it saw. Splitting the region closes
// that in the end, but among ties it can take a split for each edge or far more, so this tries
// some shortcuts first.
fn Round.close_gap(edit self, problem: Problem, region: Region, tuning: Tuning) {
  proved require problem.is_valid() and @is_true(problem, region)
  proved require tuning.limit_count == problem.limits.size
  claim @is_true(problem, region)

  penalties = tuning.best_penalties()
  if penalties.is_empty() { return }

  if ties.balanced_tree(problem, region, penalties) is some(tree) {
    @consider(problem, proof_only(region), tree)
    if @is_cheapest() { return }
  }

  if rounding.coarser_floor(problem, region, penalties, @tree) is some(floor) {
    @floor = max(@floor, floor)
  }

  if penalties is [penalty]
      and tuning.best_total is some(total)
      and runners_up.bound(problem, region, penalty, total) is some(bound) {
    @floor = max(@floor, bound.floor)
    @consider(problem, proof_only(region), bound.tree)
  }
}

// Takes this tree in place of the round's, if it keeps the limits and is better.
fn Round.consider(edit self, problem: Problem, region: ProofOnly<Region>, tree: Tree) {
  proved require problem.is_valid() and @is_true(problem, region)
  proved require region.has(problem.graph, tree)
  claim @is_true(problem, region)

  excesses = limits.excesses(problem.graph, problem.limits, tree)
  if excesses.all(excess => excess <= 0) and (tree.cost < @tree.cost or not @is_allowed()) {
    @tree = tree
    @excesses = excesses
  }
}

pub spec fn Round.is_true(self, problem: Problem, region: Region) -> Bool {
  problem.has_floor(region, @floor)
    and region.has(problem.graph, @tree)
    and @excesses.size == problem.limits.size
    and @excesses.all(excess => excess <= 0) == problem.allows(@tree.edges)
}
