// The total rises by 3 for each unit of weight up to 10, and then falls by 1.
fn roof() -> Planes {
  var planes = Planes {}
  planes.add([3.0], [0.0], 0.0)
  planes.add([-1.0], [20.0], 20.0)
  planes
}

test "a long stride stops at the ridge between two planes" {
  var planes = roof()
  plan = planes.plan([0.0], 100.0)
  expect (plan.moves[0] - 10.0).abs() < 1e-9 and (plan.gain - 30.0).abs() < 1e-9
}

test "a short stride follows the nearer plane" {
  var planes = roof()
  expect planes.plan([0.0], 1.0).moves == [3.0]
}

test "from the ridge there's nowhere to go" {
  var planes = roof()
  planes.move_origin([10.0], 30.0)
  expect planes.plan([10.0], 100.0).moves[0].abs() < 1e-9
}

test "no weight goes below 0" {
  var planes = Planes {}
  planes.add([-5.0, 1.0], [0.0, 0.0], 0.0)
  expect planes.plan([2.0, 2.0], 10.0).moves == [-2.0, 10.0]
}

test "only so many planes are kept, and no share is lost" {
  var planes = Planes {}
  for count in 1..100 {
    origin = List.filled(count, 0.0)
    planes.add(List.filled_by(count, at => F64(Int(at == count - 1))), origin, 0.0)
    _ = planes.plan(origin, 1.0)
  }

  var shares = 0.0
  for plane in planes.seen { shares += plane.share }
  expect planes.seen.size <= max_planes and (shares - 1.0).abs() < 1e-9
}
