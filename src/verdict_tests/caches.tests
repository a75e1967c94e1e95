// A flat floor, a cache that warms up and a single step aren't leaks.
import random
import /src/criteria { Criteria }
import /src/series { Sample }
import /src/test_helpers/draws {
  Harmless, between, draw_any_watch, draw_long_watch, draw_rough_teeth, draw_settling,
}
import /src/test_helpers/graphs { Teeth, hour_of, sample, sawtooth, small_teeth }
import /src/verdict { assess }
import ./verdicts { noisy_day, verdict_on }

fn warming(hour: F64, time_constant: F64) -> F64 { 400.0 - 200.0 * (-hour / time_constant).exp() }

// Memory stays at `mib` for this many more hours.
fn then_resting(samples: [Sample], hours: Int, mib: F64) -> List<Sample> {
  from = samples[samples.size - 1].at_ms / 1000
  samples + List.filled_by(hours * 360, at => sample(from + 10 * (at + 1), mib))
}

// What the cleanups do once a cache is full. The major ones run only while it's filling.
type Afterward = cleanups_go_on | cleanups_stop | major_cleanups_stop

test "a flat floor, a warm cache and a single step are never called leaks" {
  var rng = random.new(each(0..250))
  (kind, teeth) = (each(Harmless.all), draw_any_watch(edit rng))

  // A step may come at any time, but a cache that has only just filled can't be told from a leak.
  latest = if kind == :step { teeth.hours } else { 0.7 * teeth.hours }
  floor = draw_settling(edit rng, kind, 0.01 * teeth.hours, latest)
  samples = sawtooth(teeth, hour => floor.floor_mib(hour))
  criteria = Criteria { required_cycles: 8 + 4 * rng.below(2), tolerance: 64 << rng.below(7) }
  expect assess(samples, criteria).verdict != :leak
  expect assess(samples, criteria, has_ended: true).verdict != :leak
}

test "a long watch clears a flat floor, a cache or a step, if they settled early in it" {
  var rng = random.new(each(0..60))
  (kind, teeth) = (each(Harmless.all), draw_long_watch(edit rng))
  floor = draw_settling(edit rng, kind, 0.01 * teeth.hours, 0.3 * teeth.hours)
  expect assess(sawtooth(teeth, hour => floor.floor_mib(hour)), Criteria {}).verdict == :no_leak
}

test "a cache that has warmed up is no leak" {
  expect verdict_on(noisy_day(), hour => warming(hour, 2.0)) == :no_leak
  expect verdict_on(noisy_day(), hour => 200.0 + 20.0 * min(hour, 9.0)) == :no_leak
}

test "a cache that's still warming isn't called a leak" {
  time_constant = each(8.0, 24.0)
  expect verdict_on(noisy_day(), hour => warming(hour, time_constant)) is :unsure(:unsteady, _)
}

test "a cache that has only just filled isn't called a leak" {
  expect verdict_on(noisy_day(), hour => 200.0 + 20.0 * min(hour, 21.5)) is :unsure(_, _)
}

test "a leak is found behind a warm-up" {
  expect verdict_on(noisy_day(), hour => warming(hour, 1.5) + 10.0 * hour) == :leak
}

test "a cache isn't called a leak if the cleanups stopped when it was full" {
  samples = then_resting(sawtooth(Teeth { hours: 2.0 }, hour => 500.0 + 50.0 * hour), 20, 620.0)
  expect assess(samples, Criteria {}).verdict is :unsure(_, _)
  expect assess(samples, Criteria {}, has_ended: true).verdict is :unsure(_, _)
}

test "a cache isn't called a leak if only the major cleanups stopped when it was full" {
  verdict = verdict_on(Teeth { hours: 40.0, cycle_seconds: 61.0 }, hour => {
    500.0 + if hour < 16.0 { 20.0 * hour + 100.0 * hour.floor_mod(1.0) } else { 320.0 }
  })

  expect verdict is :unsure(_, _)
}

test "a cache isn't called a leak if its last three lows are plainly level" {
  expect verdict_on(small_teeth(16.1), hour => 500.0 + 40.0 * min(hour, 15.3)) is :unsure(_, _)
}

test "a cache that has plainly stopped filling is never called a leak, whatever the cleanups do" {
  var rng = random.new(each(0..100))
  afterward = each(Afterward.all)
  cycle_count = between(edit rng, 200.0, 400.0)
  teeth = draw_rough_teeth(edit rng, cycle_count, between(edit rng, 30.0, 1800.0))
  latest_share = if afterward == :cleanups_go_on { 0.98 } else { 0.8 }
  full_hour = teeth.hours * between(edit rng, latest_share - 0.3, latest_share)

  // Had it gone on filling, it would have gained well over a tooth since.
  rate = between(edit rng, 150.0, 600.0) / (teeth.hours - full_hour)
  var samples = sawtooth(teeth, hour => {
    has_majors = afterward == :major_cleanups_stop and hour < full_hour
    promoted = if has_majors { (14.0 * hour / full_hour).floor_mod(1.0) } else { 0.0 }
    500.0 + rate * (min(hour, full_hour) + promoted * full_hour / 3.0)
  })

  if afterward == :cleanups_stop {
    full = samples.partition_point(sample => hour_of(sample) < full_hour)
    resting_kib = samples[full].held_kib
    for edit sample in samples[full..] { sample.held_kib = resting_kib }
  }

  expect assess(samples, Criteria {}).verdict != :leak
  if full_hour < 0.8 * teeth.hours {
    expect assess(samples, Criteria {}, has_ended: true).verdict != :leak
  }
}

test "three days of rest before an exit aren't left out as its shutdown" {
  samples = then_resting(sawtooth(Teeth {}, hour => 500.0 + 50.0 * hour), 72, 300.0)
  expect assess(samples, Criteria {}, has_ended: true).verdict is :unsure(:given_back, _)
}
