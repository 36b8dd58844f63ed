// Tunes the penalties that steer a region's cheapest tree away from breaking limits.
//
// Any penalties give a true floor, as bounds.stet explains, so this only decides how soon the floor
// rises. Each round tries some weights, and learns from the tree that they give.

import ./planes { Planes }

// A region is split after this many rounds, or this many in a row that gain nothing.
pub const max_rounds = 300
const max_stalls = 20

// A tree's price, less the penalties that the limits allow it. Higher totals give higher floors.
pub type Total = i128 where -(1 << 124) <= it <= 1 << 124

// A weight that's added to the price of each of a limit's edges.
pub data Penalty {
  limit: Size,
  weight: u64 = 0,       // What's to be tried in the next round.
  best_weight: u64 = 0,  // What gave the best total so far.
}

pub type Tuning {
  pub readonly limit_count: Size,
  pub readonly penalties: List<Penalty>,
  pub readonly rounds_left: Size = max_rounds,
  best_total: Total? = none,
  stalls: Size = 0,
  planes: Planes = Planes {},
  stride: F64 = 0.0,
  planned_gain: F64 = 0.0,
}
  claim every penalty in @penalties { penalty.limit < @limit_count }
  claim @stalls + @rounds_left <= max_rounds

pub fn Tuning.new() -> Tuning { Tuning { limit_count: 0, penalties: [] } }

// Starts again from the best weights, for another region or for more limits.
pub fn Tuning.restarted(self, limit_count: Size) -> Tuning {
  proved require limit_count >= @limit_count
  claim result.limit_count == limit_count and result.rounds_left == max_rounds

  penalties = @penalties
    .filter(penalty => penalty.best_weight > 0)
    .map(penalty => Penalty { ..penalty, weight: penalty.best_weight })
  Tuning { limit_count, penalties }
}

// Learns from a round that gave this total, by a tree with these excesses, and picks the weights
// for the next. `mean_price` is that of the tree's edges, which suggests how far to go at first.
pub fn Tuning.adjust(edit self, total: Total, excesses: [Int], mean_price: F64) {
  proved require excesses.size == @limit_count and @rounds_left > 0
  claim @limit_count == old @limit_count and @rounds_left < old @rounds_left

  if @best_total is none { @stride = mean_price / 32.0 + 1.0 }
  is_better = @best_total is some(best) and total > best
  gain = F64(total - (@best_total else total))

  // Among ties, a tree breaks limits by chance. Small penalties on those would be carried along
  // with a real gain, and be slow to wear off, so they wait until the gains stop.
  if not is_better { @penalize_broken(excesses) }

  moves = @penalties.map(penalty => F64(i128(penalty.weight) - penalty.best_weight))
  @planes.add(@penalties.map(penalty => F64(excesses[penalty.limit])), moves, gain)
  is_best = is_better or @best_total is none
  if is_best {
    @best_total = total
    @planes.move_origin(moves, gain)
    for edit penalty in @penalties { penalty.best_weight = penalty.weight }
    if is_better and gain >= 0.3 * @planned_gain { @stride *= 2.0 }
  }

  has_moved = @pick_weights()
  @stalls = if is_best { 0 } else { @stalls + 1 }
  is_done = @stalls >= max_stalls or not (has_moved or is_better)
  @rounds_left = if is_done { 0 } else { @rounds_left - 1 }
}

fn Tuning.penalize_broken(edit self, excesses: [Int]) {
  proved require excesses.size == @limit_count
  claim identical(self, Tuning { ..old self, penalties: @penalties })

  var has_penalty = List.filled(excesses.size, false)
  for penalty in @penalties { has_penalty[penalty.limit] = true }
  for limit, excess in excesses {
    if excess > 0 and not has_penalty[limit] { @penalties.push(Penalty { limit }) }
  }
}

// Returns false if they're the same as in the last round.
fn Tuning.pick_weights(edit self) -> Bool {
  plan = @planes.plan(@penalties.map(penalty => F64(penalty.best_weight)), @stride)
  @planned_gain = plan.gain
  var has_moved = false
  for at, edit penalty in @penalties {
    move = plan.moves[at].round().to_int_clamped(Int.min_value(), Int.max_value())
    weight = u64((i128(penalty.best_weight) + move).clamp(0, u64.max_value()))
    if weight != penalty.weight { has_moved = true }
    penalty.weight = weight
  }

  has_moved
}
