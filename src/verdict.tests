import random
import ./assessment { Verdict }
import ./draws { pick }
import ./graphs { Teeth, flush_at, graph, hour_of, sample, sawtooth, small_teeth }

// A day of noisy teeth. A test that calls this runs once for each seed.
fn day() -> Teeth {
  Teeth { hours: 24.0, floor_noise_mib: 1.5, jitter_mib: 0.2, seed: each(0..4) }
}

fn verdict_on(teeth: Teeth, floor_mib: fn(F64) -> F64) -> Verdict {
  assess(sawtooth(teeth, floor_mib), Criteria {}).verdict
}

fn warming(hour: F64, time_constant: F64) -> F64 { 400.0 - 200.0 * (-hour / time_constant).exp() }

fn steps(hour: F64, step_hours: [F64]) -> F64 {
  200.0 + 50.0 * F64(step_hours.count(step_hour => step_hour <= hour))
}

test "a flat floor is no leak, and a sinking one is unsure" {
  teeth = day()
  expect verdict_on(teeth, _ => 200.0) == :no_leak
  expect verdict_on(teeth, hour => 200.0 - 3.0 * hour) == :unsure(:sinking, 24h)
}

test "a range that's only partly below minus the tolerance is too wide" {
  rate = each(-0.9, -1.1)
  expect verdict_on(small_teeth(24.0), hour => 200.0 + rate * hour) is :unsure(:imprecise, _)
}

test "both ends of the tolerance are within it" {
  // Memory rests at each low, so there's no blur, and the range is a single rate.
  (kib_an_hour, is_cleared) = each((-1028, false), (-1024, true), (1024, true), (1028, false))
  samples = List.filled_by(34 * 8, at => {
    held_kib = 500_000 + at / 8 * kib_an_hour / 4 + max(at % 8 - 1, 0) * 4000
    Sample { at_ms: at * 112_500, held_kib }
  })

  expect (assess(samples, Criteria {}).verdict == :no_leak) == is_cleared
}

test "a steady rise is a leak, and its range holds the true rate" {
  rate = each(2.0, 100.0)
  assessment = assess(sawtooth(day(), hour => 200.0 + rate * hour), Criteria {})
  expect assessment.verdict == :leak
  expect assessment.trend is some(trend)
    and trend.growth.low() < rate * 1024.0 < trend.growth.high()
}

test "a rise within the tolerance is no leak" {
  samples = sawtooth(day(), hour => 200.0 + 2.0 * hour)
  expect assess(samples, Criteria { tolerance: 4096 }).verdict == :no_leak
}

test "a cache that has warmed up is no leak" {
  expect verdict_on(day(), hour => warming(hour, 2.0)) == :no_leak
  expect verdict_on(day(), hour => 200.0 + 20.0 * min(hour, 9.0)) == :no_leak
}

test "a cache that's still warming isn't called a leak" {
  time_constant = each(8.0, 24.0)
  expect verdict_on(day(), hour => warming(hour, time_constant)) is :unsure(:unsteady, _)
}

test "a cache that has only just filled isn't called a leak" {
  expect verdict_on(day(), hour => 200.0 + 20.0 * min(hour, 21.5)) is :unsure(_, _)
}

test "a leak is found behind a warm-up" {
  expect verdict_on(day(), hour => warming(hour, 1.5) + 10.0 * hour) == :leak
}

test "a leak that has only just begun isn't cleared" {
  began = each(18.0, 23.5)
  expect verdict_on(day(), hour => 200.0 + 200.0 * max(hour - began, 0.0)) is :unsure(_, _)
}

test "one step is no leak, once the floor has held since" {
  expect verdict_on(day(), hour => steps(hour, [5.0])) == :no_leak
  expect verdict_on(day(), hour => steps(hour, [18.0])) is :unsure(:stepping, wait)
    and 11h < wait < 13h
}

test "steps that may come again aren't cleared in the lull between them" {
  expect verdict_on(day(), hour => steps(hour, [2.0, 11.0])) is :unsure(:stepping, _)
}

test "slow rises that may come again aren't cleared, but aren't called sudden steps" {
  verdict = verdict_on(day(), hour => {
    200.0 + 25.0 * ((hour - 1.0).clamp(0.0, 2.0) + (hour - 10.0).clamp(0.0, 2.0))
  })

  expect verdict is :unsure(:unsteady, _)
}

test "a staircase that goes on and on is a leak" {
  expect verdict_on(day(), hour => 200.0 + 10.0 * hour.floor()) == :leak
}

test "the steepest leak is declared at exactly the required number of cycles" {
  required = each(8, 12, 30)
  whole = sawtooth(Teeth { height_mib: 400.0 }, hour => 200.0 + 2000.0 * hour)
  for size in 1..1200 by 7 {
    assessment = assess(whole[..size], Criteria { required_cycles: required })

    // A cleanup comes every 30.7 readings, and takes one more reading to confirm.
    complete = max((size - 2) * 10 / 307 - 1, 0)
    expect assessment.cycles.size == complete
    expect (assessment.verdict == :leak) == (complete >= required)
  }
}

test "with too few cycles, it asks for the time that the rest will take" {
  // Six cycles are complete, and six more take about 31 minutes. A new watch needs two to spare.
  expect verdict_on(Teeth { hours: 0.62 }, _ => 200.0) is :unsure(:too_few_cycles, wait)
    and 40m < wait < 42m
}

test "memory that only ever rises has no cycles to judge" {
  expect verdict_on(Teeth { height_mib: 0.0 }, hour => 5000.0 * hour) == :unsure(:no_cycles, 6h)
}

test "a flat floor isn't cleared if cleanups have stopped and memory is climbing" {
  climb = List.filled_by(60, at => sample(86_410 + at * 10, 240.0 + 5.0 * F64(at)))
  samples = sawtooth(day(), _ => 200.0) + climb
  expect assess(samples, Criteria {}).verdict is :unsure(:climbing, _)
}

test "a rise that the last cleanup gave back isn't called a leak" {
  rising_again = [sample(86_410, 200.0), sample(86_420, 205.0)]
  resting = List.filled_by(40, at => sample(86_410 + at * 10, 200.0))
  samples = sawtooth(day(), hour => 200.0 + 10.0 * hour) + each(rising_again[..], resting[..])
  expect assess(samples, Criteria {}).verdict is :unsure(:given_back, _)
}

test "a leak isn't excused by a last reading that caught the service shutting down" {
  samples = sawtooth(day(), hour => 200.0 + 10.0 * hour) + [sample(86_410, 8.0)]
  expect assess(samples, Criteria {}).verdict == :leak
}

test "following its advice settles a doubt within a few rounds" {
  rate = each(0.0, 3.0)
  var teeth = Teeth { hours: 0.5, floor_noise_mib: 2.0, seed: each(0..5) }
  for _ in 0..5 {
    :unsure(_, wait) = verdict_on(teeth, hour => 200.0 + rate * hour) else break
    teeth.hours += wait.float_seconds() / 3600.0
  }

  expect teeth.hours < 48.0
  expect verdict_on(teeth, hour => 200.0 + rate * hour) == if rate > 0.0 { :leak } else { :no_leak }
}

test "any lows at all get a verdict" (lows: List<u32>, pause_ms: u32) {
  var samples = graph([0])
  for low in lows + lows + lows {
    for rise in 0..6 {
      at_ms = samples.size * (Int(pause_ms) + 1)
      samples.push(Sample { at_ms, held_kib: Int(low) + rise * (1 << 32) })
    }
  }

  assessment = assess(samples, Criteria { required_cycles: 8 })
  expect assessment.cycles.size == max(3 * lows.size - 2, 0)
  if assessment.trend is some(trend) { expect trend.growth.low() <= trend.growth.high() }
}

test "what minor cleanups leave for a major one isn't a leak, but what that leaves is" {
  teeth = Teeth { hours: 30.9, cycle_seconds: 61.0, floor_noise_mib: 0.3 }
  expect verdict_on(teeth, hour => 200.0 + 100.0 * hour.floor_mod(1.0)) == :no_leak
  expect verdict_on(teeth, hour => 200.0 + 100.0 * hour.floor_mod(1.0) + 5.0 * hour) == :leak
}

test "the rise after the only major cleanup so far isn't called a leak" {
  began = each(0.1, 0.5, 0.9)
  teeth = Teeth { hours: 2.0 - began - 0.05, cycle_seconds: 61.0, floor_noise_mib: 0.3 }
  verdict = verdict_on(teeth, hour => 200.0 + 300.0 * (hour + began).floor_mod(1.0))
  expect verdict is :unsure(_, _)
}

// Leaks 5 MiB an hour, and empties a cache of 300 MiB at hour 18.
fn flushed_leak(hour: F64) -> F64 { 600.0 + 5.0 * hour + flush_at(hour, 18.0, 300.0) }

test "a climb with a flush in it isn't said to have risen in steps" {
  expect verdict_on(small_teeth(48.0), flushed_leak) is :unsure(doubt, _) and doubt != :stepping
}

fn holds_rate(assessment: Assessment, mib_an_hour: F64) -> Bool {
  assessment.trend is some(trend)
    and trend.growth.low() <= mib_an_hour * 1024.0 <= trend.growth.high()
}

test "a flush doesn't clear a leak, and the range holds its rate" {
  (start, rate, flush_hours, mib) = each(
    (600.0, 5.0, [18.0][..], 300.0),
    (900.0, 10.0, [17.0][..], 800.0),
    (600.0, 3.0, [16.0, 19.0][..], 200.0),
  )

  samples = sawtooth(small_teeth(24.0), hour => {
    start + rate * hour + flush_hours.sum(flush_hour => flush_at(hour, flush_hour, mib))
  })

  assessment = assess(samples, Criteria {})
  expect assessment.verdict is :unsure(_, _)
  expect holds_rate(assessment, rate)
}

test "a leak is unsure until it has regained a flush, and that's the time that's asked for" {
  expect verdict_on(small_teeth(24.0), flushed_leak) is :unsure(:regaining, wait)
    and 54h < wait < 56h
  expect verdict_on(small_teeth(77.0), flushed_leak) is :unsure(:regaining, _)
  expect verdict_on(small_teeth(80.0), flushed_leak) == :leak
}

test "a cache that refills after a flush is no leak, once the floor has held since" {
  verdict = verdict_on(day(), hour => {
    600.0 + flush_at(hour, 4.0, 300.0) + 100.0 * (hour - 4.0).clamp(0.0, 3.0)
  })

  expect verdict == :no_leak
}

test "a high start and bursts of work don't hide a leak, or keep a flat floor from being cleared" {
  (rate, expected) = each((0.0, Verdict.no_leak), (5.0, Verdict.leak))
  verdict = verdict_on(day(), hour => {
    200.0 + rate * hour + if hour.floor_mod(11.6) < 0.25 { 500.0 } else { 0.0 }
  })

  expect verdict == expected
}

test "a climb isn't hidden by a fall that was too slow or too brief to count as sudden" {
  (fall_hours, fall_mib) = each((6.0, 600.0), (0.01, 15.0))
  samples = sawtooth(day(), hour => {
    fallen = (1.0 + (hour - 22.5) / fall_hours).clamp(0.0, 1.0)
    2000.0 - 20.0 * hour - fall_mib * fallen + 40.0 * max(hour - 22.5, 0.0)
  })

  assessment = assess(samples, Criteria {})
  expect assessment.verdict is :unsure(:turned_up, _)
  expect holds_rate(assessment, 20.0)
}

test "a flush doesn't cancel the steps before it" {
  verdict = verdict_on(day(), hour => {
    800.0 + steps(hour, [2.0, 11.0]) + flush_at(hour, 18.0, 800.0)
  })

  expect verdict is :unsure(:stepping, _)
}

test "the peaks before a flush don't excuse a climb after the last cleanup" {
  climb = List.filled_by(40, at => sample(86_410 + at * 10, 240.0 + 5.0 * F64(at)))
  samples = sawtooth(day(), hour => 500.0 + flush_at(hour, 18.0, 300.0)) + climb
  expect assess(samples, Criteria {}).verdict is :unsure(:climbing, _)
}

// A floor that moves at one rate, empties a cache, and goes on at another rate.
data Story {
  teeth: Teeth,
  rate_before: F64,  // in MiB an hour
  rate_after: F64,
  flush_hour: F64,
  flush_mib: F64,
}

// These come from a seed, since generated parameters lean to the ends of their ranges, and a fall
// does most harm well inside the watch.
fn draw_story(edit rng: random.Rng) -> Story {
  teeth = Teeth {
    ..small_teeth(pick(edit rng, [24.0, 48.0, 96.0])),
    floor_noise_mib: pick(edit rng, [0.0, 1.0]),
    seed: rng.below(1000),
  }

  rate_after = pick(edit rng, [1.5, 3.0, 5.0, 20.0])
  Story {
    teeth,
    rate_before: pick(edit rng, [rate_after, rate_after, 0.0, -3.0]),
    rate_after,
    flush_hour: 3.0 + rng.float() * (teeth.hours - 3.5),
    flush_mib: pick(edit rng, [30.0, 100.0, 300.0, 1000.0]),
  }
}

fn Story.floor_mib(self, hour: F64) -> F64 {
  climb = @rate_before * min(hour, @flush_hour) + @rate_after * max(hour - @flush_hour, 0.0)
  4000.0 + climb + flush_at(hour, @flush_hour, @flush_mib)
}

test "a floor that never steps up is never said to have" {
  var rng = random.new(each(0..1000))
  story = draw_story(edit rng)
  (other_hour, other_mib) = (rng.float() * story.teeth.hours, pick(edit rng, [0.0, 5.0, 200.0]))
  var samples = sawtooth(story.teeth, hour => {
    story.floor_mib(hour) + flush_at(hour, other_hour, other_mib)
  })

  // The floor also climbs unseen during a gap in the readings.
  gap = rng.below(samples.size - 100)
  if rng.below(3) == 0 { samples.remove_range(gap, gap + 100) }
  expect assess(samples, Criteria {}).verdict is not :unsure(:stepping, _)
}

test "a floor that has climbed ever since its last sudden fall is never cleared" {
  var rng = random.new(each(0..1000))
  story = draw_story(edit rng)
  (earlier_hour, earlier_mib) = (rng.float() * story.flush_hour, pick(edit rng, [0.0, 200.0]))
  verdict = verdict_on(story.teeth, hour => {
    story.floor_mib(hour) + flush_at(hour, earlier_hour, earlier_mib)
  })

  expect verdict != :no_leak
}

test "a floor that has regained only part of a flush is unsure, with a range that holds its rate" {
  var rng = random.new(each(0..300))
  drawn = draw_story(edit rng)
  flush_hour = max(drawn.flush_hour, drawn.teeth.hours / 14.0)  // Any sooner, it's a high start.
  hours_since = drawn.teeth.hours - flush_hour
  story = Story {
    ..drawn,
    teeth: small_teeth(drawn.teeth.hours),  // With noise, one range in a hundred is meant to miss.
    flush_hour,
    flush_mib: drawn.flush_mib + drawn.rate_after * hours_since,
  }

  assessment = assess(sawtooth(story.teeth, hour => story.floor_mib(hour)), Criteria {})
  expect assessment.verdict is :unsure(_, _)
  expect holds_rate(assessment, story.rate_after)
    or (assessment.trend is none and hours_since < 2.0)
}

test "once enough has been seen since a flush, a floor is cleared if it holds and not if it sinks" {
  var rng = random.new(each(0..300))
  drawn = draw_story(edit rng)
  story = Story {
    ..drawn,
    rate_after: pick(edit rng, [0.0, -3.0]),
    flush_hour: drawn.flush_hour.floor(),
    flush_mib: 2000.0,
  }

  // The flush comes with a cleanup, and the twelfth low from there on is 3h 40m later. Over so
  // short a time, the blur alone can make the range too wide.
  hours_since = pick(edit rng, [0.1, 3.5, 3.8, 5.0, 30.0])
  verdict = verdict_on(small_teeth(story.flush_hour + hours_since), hour => story.floor_mib(hour))
  if hours_since < 3.7 {
    expect verdict is :unsure(_, _)
  } else if story.rate_after < 0.0 {
    expect verdict is :unsure(:sinking, _)
  } else {
    expect verdict == :no_leak or (hours_since < 4.0 and verdict is :unsure(:imprecise, _))
  }
}

// Memory stays at `mib` for this many more hours.
fn then_resting(samples: [Sample], hours: Int, mib: F64) -> List<Sample> {
  from = samples[samples.size - 1].at_ms / 1000
  samples + List.filled_by(hours * 360, at => sample(from + 10 * (at + 1), mib))
}

test "a cache isn't called a leak if the cleanups stopped when it was full" {
  samples = then_resting(sawtooth(Teeth { hours: 2.0 }, hour => 500.0 + 50.0 * hour), 20, 620.0)
  expect assess(samples, Criteria {}).verdict is :unsure(_, _)
  expect assess(samples, Criteria {}, has_ended: true).verdict is :unsure(_, _)
}

test "a cache isn't called a leak if only the major cleanups stopped when it was full" {
  verdict = verdict_on(Teeth { hours: 40.0, cycle_seconds: 61.0 }, hour => {
    500.0 + if hour < 16.0 { 20.0 * hour + 100.0 * hour.floor_mod(1.0) } else { 320.0 }
  })

  expect verdict is :unsure(_, _)
}

test "a cache isn't called a leak if its last three lows are plainly level" {
  expect verdict_on(small_teeth(16.1), hour => 500.0 + 40.0 * min(hour, 15.3)) is :unsure(_, _)
}

test "three days of rest before an exit aren't left out as its shutdown" {
  samples = then_resting(sawtooth(Teeth {}, hour => 500.0 + 50.0 * hour), 72, 300.0)
  expect assess(samples, Criteria {}, has_ended: true).verdict is :unsure(:given_back, _)
}

test "a week of flat floor doesn't clear a leak that has run for the last twelve hours" {
  teeth = Teeth { hours: 168.0, floor_noise_mib: 0.5, every_seconds: 25 }
  assessment = assess(sawtooth(teeth, hour => 500.0 + 4.0 * max(hour - 156.0, 0.0)), Criteria {})
  expect assessment.verdict is :unsure(:turned_up, _)
  expect holds_rate(assessment, 4.0)
}

test "one spike doesn't excuse a climb of gigabytes after the last cleanup" {
  spiking = sawtooth(Teeth { hours: 12.0 }, hour => if 8.0 < hour < 8.02 { 2500.0 } else { 500.0 })
  climb = List.filled_by(3000, at => sample(43_210 + at * 10, 540.0 + F64(at)))
  expect assess(spiking + climb, Criteria {}).verdict is :unsure(:climbing, _)
}

test "a minor tooth that's taller than the major ones isn't taken for a climb" {
  teeth = Teeth { hours: 14.914, cycle_seconds: 60.0, height_mib: 400.0, every_seconds: 2 }
  samples = sawtooth(teeth, hour => 500.0 + 100.0 * hour.floor_mod(1.0))
  expect assess(samples, Criteria { tolerance: 4096 }).verdict == :no_leak
}

test "a major tooth that's lower than earlier ones isn't a leak, though the watch has gaps" {
  watches = [(1.0, 4.99), (6.0, 9.99), (11.0, 14.99), (16.0, 19.99), (21.0, 23.0), (25.1, 29.9)]
  whole = sawtooth(Teeth { hours: 30.0 }, hour => 500.0 + 100.0 * hour.floor_mod(5.0))
  samples = whole.filter(sample => { watches.any(((from, to)) => from <= hour_of(sample) <= to) })

  expect assess(samples, Criteria {}).verdict is :unsure(_, _)
}

test "a second watch, for as long as it asks, brings the one cycle that was missing" {
  whole = sawtooth(small_teeth(12.0), _ => 100.0)
  first = whole[..125]
  :unsure(:too_few_cycles, wait) = assess(first, Criteria {}).verdict else panic("there are 11")
  second = whole[201..].filter(sample => sample.at_ms <= whole[201].at_ms + wait.ms())
  expect assess(first + second, Criteria {}).cycles.size >= 12
}
