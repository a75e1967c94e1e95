import random

const least_kib = 1024.0

// Lows that are an hour apart, each off by about `noise` MiB.
fn lows(count: Int, noise: F64, mib_at: fn(F64) -> F64) -> List<Point> {
  var rng = random.new(each(0..3))
  List.filled_by(count, at => {
    Point { hour: F64(at), kib: (mib_at(F64(at)) + noise * rng.normal()) * 1024.0 }
  })
}

// Goes evenly from 0 to 1 in the `length` hours that end at `end`.
fn ramp(hour: F64, end: F64, length: F64) -> F64 { (1.0 + (hour - end) / length).clamp(0.0, 1.0) }

test "steps up are found, on a level floor or a climbing one" {
  rate = each(0.0, 2.0)
  floor = lows(60, each(0.0, 0.5), hour => {
    rate * hour + 50.0 * ramp(hour, 10.0, 1.0) + 50.0 * ramp(hour, 41.0, 2.0)
  })

  expect find_rises(floor, least_kib) == [10.0, 40.0]
}

test "a gradual rise, a stray low and a climb through a gap aren't steps" {
  expect find_rises(lows(60, 0.5, hour => 100.0 * ramp(hour, 30.0, 4.0)), least_kib) == []
  (when, stray) = (each(0.0, 30.0, 59.0), each(-50.0, 50.0))
  expect find_rises(lows(60, 0.5, hour => if hour == when { stray } else { 0.0 }), least_kib) == []
  climb = lows(60, 0.5, hour => 5.0 * hour)
  expect find_rises(climb[..20] + climb[40..], least_kib) == []
}

test "a fall ends at the first low after it, on a floor that sinks, holds or climbs" {
  (rate, length) = (each(-5.0, 0.0, 5.0), each(1.0, 3.0, 8.0))
  end = each(20, 58, 59)
  floor = lows(60, each(0.0, 0.5), hour => rate * hour - 400.0 * ramp(hour, F64(end), length))
  expect find_last_fall(floor, least_kib) == end
}

test "of several falls, the last counts" {
  floor = lows(60, 0.5, hour => -400.0 * ramp(hour, 30.0, 1.0) - 20.0 * ramp(hour, 34.0, 1.0))
  expect find_last_fall(floor, least_kib) == 34
}

test "a fall over many short cycles is sudden if it takes a thirtieth of the watch" {
  floor = lows(6000, 0.5, hour => -100.0 * ramp(hour, 4000.0, 200.0))
  expect find_last_fall(floor, least_kib) is some(at) and 3950 <= at <= 4050
}

test "a gradual sinking isn't a sudden fall, however steep it is" {
  (end, length) = each((59.0, 59.0), (59.0, 9.0), (30.0, 9.0))
  expect find_last_fall(lows(60, 0.0, hour => -900.0 * ramp(hour, end, length)), least_kib) is none
}

test "a brief burst, a brief dip and a high start aren't lasting falls" {
  (from, mib) = each((0.0, 200.0), (60.0, 200.0), (60.0, -200.0))
  floor = lows(112, 0.5, hour => if from <= hour < from + 7.0 { mib } else { 0.0 })
  expect find_last_fall(floor, least_kib) is none
}

test "what's left to regain includes what an earlier fall gave back" {
  floor = lows(64, 0.0, hour => {
    -100.0 * ramp(hour, 20.0, 1.0) - 10.0 * ramp(hour, 30.0, 1.0) + 50.0 * ramp(hour, 50.0, 10.0)
  })

  expect left_to_regain(floor, 30, least_kib) == 61.0 * 1024.0
  expect left_to_regain(floor[20..], 10, least_kib) is none
}
