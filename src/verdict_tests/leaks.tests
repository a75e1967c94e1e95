// A steady rise is a leak if it's above the tolerance, and hasn't been given back.
import random
import /src/criteria { Criteria }
import /src/test_helpers/draws { between, draw_any_watch, draw_long_watch, draw_rough_teeth }
import /src/test_helpers/graphs { Teeth, hour_of, sample, sawtooth }
import /src/verdict { assess }
import ./verdicts { holds_rate, noisy_day, verdict_on }

test "a steady rise is a leak, and its range holds the true rate" {
  rate = each(2.0, 100.0)
  assessment = assess(sawtooth(noisy_day(), hour => 200.0 + rate * hour), Criteria {})
  expect assessment.verdict == :leak
  expect assessment.trend is some(trend)
    and trend.growth.low() < rate * 1024.0 < trend.growth.high()
}

test "a rise within the tolerance is no leak" {
  samples = sawtooth(noisy_day(), hour => 200.0 + 2.0 * hour)
  expect assess(samples, Criteria { tolerance: 4096 }).verdict == :no_leak
}

test "a long watch finds a steady leak, and no watch clears one" {
  var rng = random.new(each(0..150))
  (long, brief) = (draw_long_watch(edit rng), draw_any_watch(edit rng))
  rate = between(edit rng, 2.0, 15.0)
  expect assess(sawtooth(long, hour => 500.0 + rate * hour), Criteria {}).verdict == :leak
  expect assess(sawtooth(brief, hour => 500.0 + rate * hour), Criteria {}).verdict != :no_leak
}

test "a floor that creeps up within the tolerance is cleared, however many teeth that adds up to" {
  var rng = random.new(each(0..30))
  cycle_count = between(edit rng, 300.0, 1000.0)
  (teeth, rate) = (draw_rough_teeth(edit rng, cycle_count, 3600.0), between(edit rng, 0.3, 0.9))
  expect assess(sawtooth(teeth, hour => 500.0 + rate * hour), Criteria {}).verdict == :no_leak
}

test "a staircase that goes on and on is a leak" {
  expect verdict_on(noisy_day(), hour => 200.0 + 10.0 * hour.floor()) == :leak
}

test "a leak that has only just begun isn't cleared" {
  began = each(18.0, 23.5)
  expect verdict_on(noisy_day(), hour => 200.0 + 200.0 * max(hour - began, 0.0)) is :unsure(_, _)
}

test "a week of flat floor doesn't clear a leak that has run for the last twelve hours" {
  teeth = Teeth { hours: 168.0, floor_noise_mib: 0.5, every_seconds: 25 }
  assessment = assess(sawtooth(teeth, hour => 500.0 + 4.0 * max(hour - 156.0, 0.0)), Criteria {})
  expect assessment.verdict is :unsure(:turned_up, _)
  expect holds_rate(assessment, 4.0)
}

test "a stretch that's a leak by itself is never cleared by the flat floor before it" {
  var rng = random.new(each(0..100))
  (leaking_cycles, flat_cycles) = (between(edit rng, 20.0, 60.0), between(edit rng, 20.0, 1500.0))
  teeth =
    draw_rough_teeth(edit rng, flat_cycles + leaking_cycles, between(edit rng, 1200.0, 2400.0))
  (began, rate) = (flat_cycles * teeth.cycle_seconds / 3600.0, between(edit rng, 3.0, 10.0))
  samples = sawtooth(teeth, hour => 500.0 + rate * max(hour - began, 0.0))
  leaking = samples.filter(sample => hour_of(sample) >= began)
  expect assess(leaking, Criteria {}).verdict != :leak
    or assess(samples, Criteria {}).verdict != :no_leak
}

test "a rise that the last cleanup gave back isn't called a leak" {
  rising_again = [sample(86_410, 200.0), sample(86_420, 205.0)]
  resting = List.filled_by(40, at => sample(86_410 + at * 10, 200.0))
  samples = sawtooth(noisy_day(), hour => 200.0 + 10.0 * hour) + each(rising_again[..], resting[..])
  expect assess(samples, Criteria {}).verdict is :unsure(:given_back, _)
}

test "a leak isn't excused by a last reading that caught the service shutting down" {
  samples = sawtooth(noisy_day(), hour => 200.0 + 10.0 * hour) + [sample(86_410, 8.0)]
  expect assess(samples, Criteria {}).verdict == :leak
}
