// Tunes the penalties that steer a region's cheapest tree away from breaking limits.
//
// Any penalties give a true floor, as bounds.stet explains, so this only decides how soon the floor
// rises. Each round tries some weights, and learns from the tree that they give.

import ./measures { Total, Weight, fractions, max_weight }
import ./planes { Planes }

// The numbers from here to `max_replans` are tuned. Others would give the same costs, but after
// other steps, and perhaps with ties in another order.

// A region is split after this many rounds, or this many in a row that gain nothing.
pub const max_rounds = 300
const max_stalls = 20

// The first stride is the usual span of the costs divided by this. It errs on the short side.
const strides_in_a_span = 6.0

// A round that gains this share of what was planned shows that the planes can be trusted further
// out, so the stride doubles. After this many doublings, there may be no top to reach.
const good_share_of_gain = 0.3
const doublings_to_soar = 3

// If the lowest plane promises less than this share of a plan's gain, the plan is unsure. It's made
// again, with the stride divided by this, up to this many times.
const sure_share_of_gain = 0.1
const stride_cut = 4.0
const max_replans = 16

// A weight that's added to the price of each of a limit's edges.
pub data Penalty {
  limit: Size,
  weight: Weight = 0,       // What's to be tried in the next round.
  best_weight: Weight = 0,  // What gave the best total so far.
}

// Returns the nearest weight to this. Any weight gives a true floor.
pub fn weight_near(wanted: i128) -> Weight { wanted.clamp(0, max_weight) }

pub fn reweighed(penalties: [Penalty], wanted: fn(Weight) -> i128) -> List<Penalty> {
  claim result.size == penalties.size
  claim every at, penalty in result { penalty.limit == penalties[at].limit }

  penalties.map(penalty => Penalty { ..penalty, weight: weight_near(wanted(penalty.weight)) })
}

pub spec fn are_for(penalties: [Penalty], limit_count: Int) -> Bool {
  every penalty in penalties { penalty.limit < limit_count }
}

pub type Tuning {
  pub readonly limit_count: Size,
  pub readonly penalties: List<Penalty>,
  pub readonly rounds_left: Size = max_rounds,
  pub readonly best_total: Total? = none,
  stalls: Size = 0,
  planes: Planes = Planes {},
  stride: F64 = 0.0,
  planned_gain: F64 = 0.0,
  // How many times the stride has doubled since `is_soaring` last said so.
  doublings: u8 = 0,
}
  claim are_for(@penalties, @limit_count)
  claim @stalls + @rounds_left <= max_rounds

pub fn Tuning.new() -> Tuning { Tuning { limit_count: 0, penalties: [] } }

// Starts again from the best weights, for another region or for more limits.
pub fn Tuning.restarted(self, limit_count: Size) -> Tuning {
  proved require limit_count >= @limit_count
  claim result.limit_count == limit_count and result.rounds_left == max_rounds

  Tuning { limit_count, penalties: @best_penalties() }
}

// The penalties that gave the best total, apart from those that weigh nothing.
pub fn Tuning.best_penalties(self) -> List<Penalty> {
  claim are_for(result, @limit_count)

  @penalties
    .filter(penalty => penalty.best_weight > 0)
    .map(penalty => Penalty { ..penalty, weight: penalty.best_weight })
}

// Ends the tuning at the last round's weights, since they've found what was wanted.
pub fn Tuning.accept(edit self) {
  claim @limit_count == old @limit_count and @rounds_left == 0

  for edit penalty in @penalties { penalty.best_weight = penalty.weight }
  @rounds_left = 0
}

// Says whether the total keeps rising, as it would for ever if no tree kept the limits.
pub fn Tuning.is_soaring(self) -> Bool { @doublings == doublings_to_soar }

// Learns from a round that gave this total, by a tree with these excesses, and picks the weights
// for the next. `usual_span` suggests how far to go at first.
pub fn Tuning.adjust(edit self, total: Total, excesses: [Int], usual_span: i128) {
  proved require excesses.size == @limit_count and @rounds_left > 0
  claim @limit_count == old @limit_count and @rounds_left < old @rounds_left

  if @best_total is none { @stride = @first_stride(usual_span) }
  if @doublings >= doublings_to_soar { @doublings = 0 }
  is_better = @best_total is some(best) and total > best
  gain = F64(total - (@best_total else total))

  // Among ties, a tree breaks limits by chance. Small penalties on those would be carried along
  // with a real gain, and be slow to wear off, so they wait until the gains stop.
  known_count = @penalties.size
  if not is_better { @penalize_broken(excesses) }

  moves = @penalties.map(penalty => F64(penalty.weight - penalty.best_weight))
  @planes.add(@penalties.map(penalty => F64(excesses[penalty.limit])), moves, gain)
  is_best = is_better or @best_total is none
  if is_best {
    @best_total = total
    @planes.move_origin(moves, gain)
    for edit penalty in @penalties { penalty.best_weight = penalty.weight }
    if is_better and gain >= good_share_of_gain * @planned_gain {
      @stride *= 2.0
      @doublings += 1
    }
  }

  // The old planes don't tilt with a new penalty, so they can hide all that it would gain.
  has_moved = @pick_weights()
  is_hidden = not has_moved and @penalties.size > known_count
  if is_hidden { @planes = Planes {} }

  @stalls = if is_best { 0 } else { @stalls + 1 }
  is_done = @stalls >= max_stalls or not (has_moved or is_better or is_hidden)
  @rounds_left = if is_done { 0 } else { @rounds_left - 1 }
}

// A stride that's too short soon grows, but one that's far too long can waste every round.
fn Tuning.first_stride(self, usual_span: i128) -> F64 {
  // The 1 is needed, since a stride of 0 could never grow.
  usual = F64(usual_span) * F64(fractions) / strides_in_a_span + 1.0
  heaviest = @penalties.map(penalty => penalty.weight).max() else return usual
  min(usual, F64(heaviest))
}

fn Tuning.penalize_broken(edit self, excesses: [Int]) {
  proved require excesses.size == @limit_count
  claim identical(self, Tuning { ..old self, penalties: @penalties })

  var has_penalty = List.filled(excesses.size, false)
  for penalty in @penalties { has_penalty[penalty.limit] = true }
  for limit, excess in excesses {
    if excess > 0 and not has_penalty[limit] { @penalties.push(Penalty { limit }) }
  }
}

// Returns false if they're the same as in the last round.
fn Tuning.pick_weights(edit self) -> Bool {
  weights = @penalties.map(penalty => F64(penalty.best_weight))
  var plan = @planes.plan(weights, @stride)

  // With too long a stride, planning runs out of shifts before it finds a way up.
  for _ in 0..max_replans {
    if plan.least_gain >= sure_share_of_gain * plan.gain { break }
    @stride /= stride_cut
    plan = @planes.plan(weights, @stride)
  }

  @planned_gain = plan.gain
  var has_moved = false
  for at, edit penalty in @penalties {
    weight = weight_near(penalty.best_weight + rounded(plan.moves[at]))
    if weight != penalty.weight { has_moved = true }
    penalty.weight = weight
  }

  has_moved
}

// A float only converts to an Int, so this takes one that may be larger in two parts.
fn rounded(move: F64) -> i128 {
  claim -(1 << 96) <= result <= 1 << 96

  high = (move / F64(1 << 32)).to_int_clamped(Int.min_value(), Int.max_value())
  low = (move - F64(high) * F64(1 << 32)).round().to_int_clamped(Int.min_value(), Int.max_value())
  i128(high) * (1 << 32) + low
}
