import random

const least_kib = 1024.0

// Lows that are an hour apart, each off by about `noise` MiB.
fn lows(count: Int, noise: F64, mib_at: fn(F64) -> F64) -> List<Point> {
  var rng = random.new(each(0..3))
  List.filled_by(count, at => {
    Point { hour: F64(at), kib: (mib_at(F64(at)) + noise * rng.normal()) * 1024.0 }
  })
}

// Goes evenly from 0 to 1 in the `length` hours that end at `end`.
fn ramp(hour: F64, end: F64, length: F64) -> F64 { (1.0 + (hour - end) / length).clamp(0.0, 1.0) }

test "steps up are found, on a level floor or a climbing one" {
  rate = each(0.0, 2.0)
  floor = lows(60, each(0.0, 0.5), hour => {
    rate * hour + 50.0 * ramp(hour, 10.0, 1.0) + 50.0 * ramp(hour, 41.0, 2.0)
  })

  expect find_rises(floor, least_kib) == [10.0, 40.0]
}

test "a gradual rise, a stray low and a climb through a gap aren't steps" {
  expect find_rises(lows(60, 0.5, hour => 100.0 * ramp(hour, 30.0, 4.0)), least_kib) == []
  (when, stray) = (each(0.0, 30.0, 59.0), each(-50.0, 50.0))
  expect find_rises(lows(60, 0.5, hour => if hour == when { stray } else { 0.0 }), least_kib) == []
  climb = lows(60, 0.5, hour => 5.0 * hour)
  expect find_rises(climb[..20] + climb[40..], least_kib) == []
}
