// A floor that's still sinking isn't cleared.
import random
import /src/criteria { Criteria }
import /src/series { Sample }
import /src/test_helpers/draws {
  Harmless, between, draw_any_watch, draw_long_watch, draw_settling, pick,
}
import /src/test_helpers/graphs { flush_at, sawtooth, small_teeth }
import /src/verdict { assess }
import ./verdicts { draw_two_watches, noisy_day, verdict_on }

test "a flat floor is no leak, and a sinking one is unsure" {
  teeth = noisy_day()
  expect verdict_on(teeth, _ => 200.0) == :no_leak
  expect verdict_on(teeth, hour => 200.0 - 3.0 * hour) == :unsure(:sinking, 24h)
}

test "a range that's only partly below minus the tolerance is too wide" {
  rate = each(-0.9, -1.1)
  expect verdict_on(small_teeth(24.0), hour => 200.0 + rate * hour) is :unsure(:imprecise, _)
}

test "both ends of the tolerance are within it" {
  // Memory rests at each low, so there's no blur, and the range is a single rate.
  (kib_an_hour, is_cleared) = each((-1028, false), (-1024, true), (1024, true), (1028, false))
  samples = List.filled_by(34 * 8, at => {
    held_kib = 500_000 + at / 8 * kib_an_hour / 4 + max(at % 8 - 1, 0) * 4000
    Sample { at_ms: at * 112_500, held_kib }
  })

  expect (assess(samples, Criteria {}).verdict == :no_leak) == is_cleared
}

test "a floor that sinks faster than the tolerance is never cleared, after a flush or not" {
  var rng = random.new(each(0..300))
  teeth = draw_any_watch(edit rng)
  rate = pick(edit rng, [1.5, 3.0, 20.0])
  (flush_hour, flush_mib) = (between(edit rng, 0.0, teeth.hours), pick(edit rng, [0.0, 500.0]))
  samples = sawtooth(teeth, hour => 9000.0 - rate * hour + flush_at(hour, flush_hour, flush_mib))
  expect assess(samples, Criteria {}).verdict is :unsure(_, _)
  expect assess(samples, Criteria {}, has_ended: true).verdict is :unsure(_, _)
}

test "a sinking floor isn't cleared by a step up between two watches" {
  var rng = random.new(each(0..300))
  teeth = draw_any_watch(edit rng)
  watches = draw_two_watches(edit rng, teeth)
  rate = pick(edit rng, [2.0, 5.0, 20.0])
  step_mib = rate * watches.teeth.hours * between(edit rng, 0.5, 1.2)
  verdict = watches.verdict_on(hour => {
    9000.0 - rate * hour + if hour > watches.gap_from_hour { step_mib } else { 0.0 }
  })

  expect verdict != :no_leak
}

test "a long watch clears a floor that sank early in it, or that sinks within the tolerance" {
  var rng = random.new(each(0..60))
  (kind, teeth) = (each(Harmless.all), draw_long_watch(edit rng))
  floor = draw_settling(edit rng, kind, 0.01 * teeth.hours, 0.3 * teeth.hours)
  rate = pick(edit rng, [0.0, 0.3])
  samples = sawtooth(teeth, hour => 3000.0 - floor.floor_mib(hour) - rate * hour)
  expect assess(samples, Criteria {}).verdict == :no_leak
}
