// What new limits mean for the whole graph, which a search works out before it goes on.
//
// A search has a piece or more for each tree that's been drawn. With a guide, they needn't each
// learn the same thing. Most need just one round at its weights, and none does if no tree is
// allowed.

import ./bounds
import ./penalties { Penalty, Tuning, max_rounds }
import ./problem { Problem }
import ./proofs/paths
import ./regions { Region }
import ./rounds

pub type Guide {
  pub readonly tuning: Tuning,
  pub readonly floor: i128,  // No tree that keeps the limits costs less.
  // The new limits that no tree has been seen to keep, and that haven't been tried alone.
  doubted: List<Size> = [],
}
  claim every limit in @doubted { limit < @tuning.limit_count }

pub type Verdict = impossible | open

pub fn Guide.new() -> Guide {
  claim every problem: Problem { result.is_sound(problem) }

  prove every problem: Problem {
    every ids: List<Int> {
      if problem.allows(ids) { i128.min_value() <= problem.graph.cost_of(ids) }
    }
  } by {
    paths.cost_fits(problem.graph, ids)
  }

  Guide { tuning: Tuning.new(), floor: i128.min_value() }
}

// Starts from what's known, to take in the limits that have been added since.
pub fn Guide.extended(self, problem: Problem) -> Guide {
  proved require @is_sound(problem) and @tuning.limit_count < problem.limits.size
  claim result.is_for(problem) and result.work() == @work_to_extend(problem.limits.size)

  known = @tuning.limit_count
  doubted = List.filled_by(problem.limits.size - known, at => Size(known + at))
  Guide { tuning: @tuning.restarted(problem.limits.size), floor: @floor, doubted }
}

pub fn Guide.is_ready(self) -> Bool { @tuning.rounds_left == 0 and @doubted.is_empty() }

// Plays a round on the whole graph, and tries one doubted limit alone. That's an exact test, so a
// limit that no tree keeps is found however hard the others are.
pub fn Guide.step(edit self, problem: Problem) -> Verdict {
  proved require problem.is_valid() and @is_for(problem) and not @is_ready()
  claim @is_for(problem)
  claim match result {
    :impossible => every ids: List<Int> { not problem.allows(ids) }
    :open => @work() < (old self).work()
  }

  whole = Region { places: problem.whole.places, lacks_own: false }
  if @tuning.rounds_left > 0 {
    round = rounds.play(problem, whole, @floor, edit @tuning) else return :impossible
    @floor = round.floor
    @doubted.retain(limit => round.breaks(limit))
  }

  limit = @doubted.pop() else return :open
  alone = [Penalty { limit, weight: 1 }]
  if bounds.rules_out(problem.graph, problem.limits, alone, whole) { :impossible } else { :open }
}

// The guide is for some of the problem's limits, and its floor is true.
pub spec fn Guide.is_sound(self, problem: Problem) -> Bool {
  @tuning.limit_count <= problem.limits.size and every ids: List<Int> {
    if problem.allows(ids) { @floor <= problem.graph.cost_of(ids) }
  }
}

pub spec fn Guide.is_for(self, problem: Problem) -> Bool {
  @is_sound(problem) and @tuning.limit_count == problem.limits.size
}

// A bound on the steps that it takes to get ready.
pub spec fn Guide.work(self) -> Int { @tuning.rounds_left + @doubted.size }

pub spec fn Guide.work_to_extend(self, limit_count: Int) -> Int {
  if limit_count > @tuning.limit_count { max_rounds + limit_count - @tuning.limit_count } else { 0 }
}
