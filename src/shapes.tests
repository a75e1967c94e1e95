import random

// Forty lows, an hour apart, each off by about `noise` MiB.
fn lows(noise: F64, seed: Int, mib_at: fn(F64) -> F64) -> List<Point> {
  var rng = random.new(seed)
  List.filled_by(40, at => {
    Point { hour: F64(at), kib: (mib_at(F64(at)) + noise * rng.normal()) * 1024.0 }
  })
}

fn winner_for(mib_at: fn(F64) -> F64) -> Shape {
  compare_shapes(lows(each(0.0, 0.5), each(0..3), mib_at)).winner
}

test "a flat floor" { expect winner_for(_ => 100.0) == :flat }
test "steady growth" { expect winner_for(hour => 100.0 + hour) == :growth }

test "a cache that fills ever more slowly" {
  expect winner_for(hour => 200.0 - 100.0 * (-hour / 6.0).exp()) == :leveling
}

test "a cache that fills steadily up to its limit" {
  expect winner_for(hour => 100.0 + 5.0 * min(hour, 15.0)) == :leveling
}

test "one step, wherever it is" {
  step_hour = each(6.0, 20.0, 33.0)
  expect winner_for(hour => if hour < step_hour { 100.0 } else { 140.0 }) == :steps
}

test "steps up are found where they are, and a step down isn't among them" {
  floor = lows(0.5, 1, hour => [100.0, 130.0, 120.0, 150.0][hour.to_int_clamped(0, 39) / 10])
  expect compare_shapes(floor).rise_hours == [10.0, 30.0]
}

test "a shape is judged by lows that it wasn't fitted to" {
  // Each prediction is 1 to 6 hours ahead of the last known low, and the floor rises 1 MiB an hour.
  contest = compare_shapes(lows(0.0, 0, hour => hour))
  expect contest.scores[Int(Shape.steps)].miss_kib > 3.5 * 1024.0
  expect contest.scores[Int(Shape.growth)].miss_kib < 0.001
}
