// A verdict needs enough cycles, and the time that it asks for is enough.
import random
import /src/criteria { Criteria }
import /src/series { Sample }
import /src/test_helpers/draws {
  Harmless, between, draw_any_watch, draw_rough_teeth, draw_settling, pick,
}
import /src/test_helpers/graphs { Teeth, flush_at, sawtooth, small_teeth }
import /src/verdict { assess }
import ./verdicts { verdict_on }

test "the steepest leak is declared at exactly the required number of cycles" {
  required = each(8, 12, 30)
  whole = sawtooth(Teeth { height_mib: 400.0 }, hour => 200.0 + 2000.0 * hour)
  for size in 1..1200 by 7 {
    assessment = assess(whole[..size], Criteria { required_cycles: required })

    // A cleanup comes every 30.7 readings, and takes one more reading to confirm.
    complete = max((size - 2) * 10 / 307 - 1, 0)
    expect assessment.cycles.size == complete
    expect (assessment.verdict == :leak) == (complete >= required)
  }
}

test "memory that only ever rises has no cycles to judge" {
  expect verdict_on(Teeth { height_mib: 0.0 }, hour => 5000.0 * hour) == :unsure(:no_cycles, 6h)
}

test "with too few cycles, it asks for the time that the rest will take" {
  // Six cycles are complete, and six more take about 31 minutes. A new watch needs two to spare.
  expect verdict_on(Teeth { hours: 0.62 }, _ => 200.0) is :unsure(:too_few_cycles, wait)
    and 40m < wait < 42m
}

test "a second watch, for as long as it asks, brings the one cycle that was missing" {
  whole = sawtooth(small_teeth(12.0), _ => 100.0)
  first = whole[..125]
  :unsure(:too_few_cycles, wait) = assess(first, Criteria {}).verdict else panic("there are 11")
  second = whole[201..].filter(sample => sample.at_ms <= whole[201].at_ms + wait.ms())
  expect assess(first + second, Criteria {}).cycles.size >= 12
}

test "with too few cycles, the time that it asks for is enough, whenever the next watch begins" {
  var rng = random.new(each(0..300))
  teeth = draw_rough_teeth(edit rng, 100.0, between(edit rng, 30.0, 1800.0))
  whole = sawtooth(teeth, _ => 500.0)
  first = whole[..(F64(whole.size) * between(edit rng, 0.05, 0.128)).to_int_clamped()]
  :unsure(:too_few_cycles, wait) = assess(first, Criteria {}).verdict else panic("it has 3 to 11")
  later = whole[first.size + rng.below(whole.size / 2)..]
  second = later.filter(sample => sample.at_ms <= later[0].at_ms + wait.ms())
  expect assess(first + second, Criteria {}).cycles.size >= 12
}

test "the time to watch is the same, however long ago an earlier brief watch was" {
  var rng = random.new(each(0..100))
  teeth = draw_any_watch(edit rng)
  floor = draw_settling(edit rng, each(Harmless.all), 0.01 * teeth.hours, 2.0 * teeth.hours)
  (flush_hour, flush_mib) = (between(edit rng, 0.0, teeth.hours), pick(edit rng, [0.0, 200.0]))
  samples = sawtooth(teeth, hour => floor.floor_mib(hour) + flush_at(hour, flush_hour, flush_mib))
  waits = [2, 365].map(days => {
    later = samples[2..].map(sample => Sample { ..sample, at_ms: sample.at_ms + days * 86_400_000 })
    verdict = assess(samples[..2] + later, Criteria {}).verdict
    if verdict is :unsure(_, wait) { wait.float_seconds() } else { 0.0 }
  })

  expect waits[0].is_near(waits[1], 1.0)
}

test "following its advice settles a doubt within a few rounds" {
  rate = each(0.0, 3.0)
  var teeth = Teeth { hours: 0.5, floor_noise_mib: 2.0, seed: each(0..5) }
  for _ in 0..5 {
    :unsure(_, wait) = verdict_on(teeth, hour => 200.0 + rate * hour) else break
    teeth.hours += wait.float_seconds() / 3600.0
  }

  expect teeth.hours < 48.0
  expect verdict_on(teeth, hour => 200.0 + rate * hour) == if rate > 0.0 { :leak } else { :no_leak }
}
