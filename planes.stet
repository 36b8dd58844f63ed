// Guesses which way to move the penalties, by a proximal bundle method.
//
// As the penalties' weights move, one tree's total moves along a plane. A region's total is the
// least of its trees', so the planes of those that have been seen give a picture of it from above.
// Nothing here decides what a listing gives, only how soon, so it's safe to use floats.

// These bound a step's work, and were chosen by timing many kinds of limits.
const max_planes = 32
const max_shifts = 100

// A blend is good enough once the lowest plane promises this share of its gain. This is tuned too.
const settled_share_of_gain = 0.98

// This has to be well over a float's relative error, which is about 1e-16 for each operation.
const rounding_margin = 1e-13

type Plane {
  // How far it's above the best total so far, at the weights that gave that total.
  height: F64,
  slopes: List<F64>,
  // Its part in the blend of planes that points the way. The shares add up to 1.
  share: F64,
}

// A penalty that's newer than the plane is taken not to tilt it.
fn Plane.slope(self, at: Int) -> F64 { @slopes.get(at) else 0.0 }

fn Plane.height_after(self, moves: [F64]) -> F64 {
  var height = @height
  for at, move in moves { height += @slope(at) * move }
  height
}

pub data Planes { seen: List<Plane> = [] }

// Adds the plane of a tree whose total was `gain` above the best, with the weights moved this far.
pub fn Planes.add(edit self, take slopes: List<F64>, moves: [F64], gain: F64) {
  if @seen.size >= max_planes { @merge_least_used() }
  var plane = Plane { height: 0.0, slopes, share: if @seen.is_empty() { 1.0 } else { 0.0 } }
  plane.height = height_from(gain, plane.height_after(moves))
  @seen.push(plane)
}

// A plane that was seen from far away has lost digits. Raising it by more than that keeps it above
// the region's total, so it can't hide the best weights, and nearer planes take its place.
fn height_from(above: F64, below: F64) -> F64 {
  max(above - below, 0.0) + (above.abs() + below.abs()) * rounding_margin
}

// A blend of two planes is still above the region's total, so this only blurs the picture.
fn Planes.merge_least_used(edit self) {
  @seen.sort_by(plane => -plane.share)
  least = @seen.pop() else return
  if least.share == 0.0 { return }

  next = @seen.pop() else return
  share = least.share + next.share
  part = least.share / share
  slopes = List.filled_by(max(least.slopes.size, next.slopes.size), at => {
    next.slope(at) + part * (least.slope(at) - next.slope(at))
  })

  @seen.push(Plane { height: next.height + part * (least.height - next.height), slopes, share })
}

// Measures from new best weights, which were moved this far and gained this much.
pub fn Planes.move_origin(edit self, moves: [F64], gain: F64) {
  for edit plane in @seen { plane.height = height_from(plane.height_after(moves), gain) }
}

// How far to move each weight, and how much that should add to the total, by the blend and by the
// lowest plane. Those two agree once the blend is right.
pub data Plan { moves: List<F64>, gain: F64 = 0.0, least_gain: F64 = 0.0 }

// Goes `stride` times the blend's slope, but takes no weight below 0. The best blend is the one
// whose planes all end up lowest there, so this shifts shares from the highest to the lowest.
pub fn Planes.plan(edit self, weights: [F64], stride: F64) -> Plan {
  claim result.moves.size == weights.size

  var blend = List.filled_by(weights.size, at => {
    var slope = 0.0
    for plane in @seen { slope += plane.share * plane.slope(at) }
    slope
  })

  var plan = Plan { moves: List.filled(weights.size, 0.0) }
  for _ in 0..max_shifts {
    for at, edit move in plan.moves { move = max(stride * blend[at], -weights[at]) }
    heights = @seen.map(plane => plane.height_after(plan.moves))
    low = heights.find_min_by(height => height) else break
    var high = low
    plan.least_gain = heights[low]
    plan.gain = 0.0
    for at, plane in @seen {
      plan.gain += plane.share * heights[at]
      if plane.share > 0.0 and heights[at] > heights[high] { high = at }
    }

    if high == low or heights[low] >= settled_share_of_gain * plan.gain { break }

    tilts = List.filled_by(weights.size, at => @seen[low].slope(at) - @seen[high].slope(at))
    var steepness = 0.0
    for tilt in tilts { steepness += stride * tilt * tilt }
    shift = min((heights[high] - heights[low]) / steepness, @seen[high].share)
    @seen[high].share -= shift
    @seen[low].share += shift
    for at, edit slope in blend { slope += shift * tilts[at] }
  }

  plan
}
