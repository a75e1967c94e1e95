// A sudden fall, such as a flush, is no evidence that growth has stopped.
import random
import /src/criteria { Criteria }
import /src/test_helpers/draws { between, draw_rough_teeth, pick }
import /src/test_helpers/graphs { Teeth, flush_at, hour_of, sawtooth, small_teeth, with_gap }
import /src/verdict { assess }
import ./verdicts { holds_rate, noisy_day, verdict_on }

// Leaks 5 MiB an hour, and empties a cache of 300 MiB at hour 18.
fn flushed_leak(hour: F64) -> F64 { 600.0 + 5.0 * hour + flush_at(hour, 18.0, 300.0) }

// A floor that moves at one rate, empties a cache, and goes on at another rate.
data Story {
  teeth: Teeth,
  rate_before: F64,  // in MiB an hour
  rate_after: F64,
  flush_hour: F64,
  flush_mib: F64,
}

// These come from a seed, since generated parameters lean to the ends of their ranges, and a fall
// does most harm well inside the watch.
fn draw_story(edit rng: random.Rng) -> Story {
  teeth = Teeth {
    ..small_teeth(pick(edit rng, [24.0, 48.0, 96.0])),
    floor_noise_mib: pick(edit rng, [0.0, 1.0]),
    seed: rng.below(1000),
  }

  rate_after = pick(edit rng, [1.5, 3.0, 5.0, 20.0])
  Story {
    teeth,
    rate_before: pick(edit rng, [rate_after, rate_after, 0.0, -3.0]),
    rate_after,
    flush_hour: 3.0 + rng.float() * (teeth.hours - 3.5),
    flush_mib: pick(edit rng, [30.0, 100.0, 300.0, 1000.0]),
  }
}

fn Story.floor_mib(self, hour: F64) -> F64 {
  climb = @rate_before * min(hour, @flush_hour) + @rate_after * max(hour - @flush_hour, 0.0)
  4000.0 + climb + flush_at(hour, @flush_hour, @flush_mib)
}

// How a flush can be left with no complete cycle to show it.
type Unseen = in_gap | soon_after_gap | in_gap_under_major_teeth | under_major_teeth

test "a flush doesn't clear a leak, and the range holds its rate" {
  (start, rate, flush_hours, mib) = each(
    (600.0, 5.0, [18.0][..], 300.0),
    (900.0, 10.0, [17.0][..], 800.0),
    (600.0, 3.0, [16.0, 19.0][..], 200.0),
  )

  samples = sawtooth(small_teeth(24.0), hour => {
    start + rate * hour + flush_hours.sum(flush_hour => flush_at(hour, flush_hour, mib))
  })

  assessment = assess(samples, Criteria {})
  expect assessment.verdict is :unsure(_, _)
  expect holds_rate(assessment, rate)
}

test "a leak is unsure until it has regained a flush, and that's the time that's asked for" {
  expect verdict_on(small_teeth(24.0), flushed_leak) is :unsure(:regaining, wait)
    and 54h < wait < 56h
  expect verdict_on(small_teeth(77.0), flushed_leak) is :unsure(:regaining, _)
  expect verdict_on(small_teeth(80.0), flushed_leak) == :leak
}

test "a cache that refills after a flush is no leak, once the floor has held since" {
  verdict = verdict_on(noisy_day(), hour => {
    600.0 + flush_at(hour, 4.0, 300.0) + 100.0 * (hour - 4.0).clamp(0.0, 3.0)
  })

  expect verdict == :no_leak
}

test "a climb isn't hidden by a fall that was too slow or too brief to count as sudden" {
  (fall_hours, fall_mib) = each((6.0, 600.0), (0.01, 15.0))
  samples = sawtooth(noisy_day(), hour => {
    fallen = (1.0 + (hour - 22.5) / fall_hours).clamp(0.0, 1.0)
    2000.0 - 20.0 * hour - fall_mib * fallen + 40.0 * max(hour - 22.5, 0.0)
  })

  assessment = assess(samples, Criteria {})
  expect assessment.verdict is :unsure(:turned_up, _)
  expect holds_rate(assessment, 20.0)
}

test "a floor that has climbed ever since its last sudden fall is never cleared" {
  var rng = random.new(each(0..1000))
  story = draw_story(edit rng)
  (earlier_hour, earlier_mib) = (rng.float() * story.flush_hour, pick(edit rng, [0.0, 200.0]))
  verdict = verdict_on(story.teeth, hour => {
    story.floor_mib(hour) + flush_at(hour, earlier_hour, earlier_mib)
  })

  expect verdict != :no_leak
}

test "a floor that has regained only part of a flush is unsure, with a range that holds its rate" {
  var rng = random.new(each(0..300))
  drawn = draw_story(edit rng)
  flush_hour = max(drawn.flush_hour, drawn.teeth.hours / 14.0)  // Any sooner, it's a high start.
  hours_since = drawn.teeth.hours - flush_hour
  story = Story {
    ..drawn,
    teeth: small_teeth(drawn.teeth.hours),  // With noise, one range in a hundred is meant to miss.
    flush_hour,
    flush_mib: drawn.flush_mib + drawn.rate_after * hours_since,
  }

  assessment = assess(sawtooth(story.teeth, hour => story.floor_mib(hour)), Criteria {})
  expect assessment.verdict is :unsure(_, _)
  expect holds_rate(assessment, story.rate_after)
    or (assessment.trend is none and hours_since < 2.0)
}

test "once enough has been seen since a flush, a floor is cleared if it holds and not if it sinks" {
  var rng = random.new(each(0..300))
  drawn = draw_story(edit rng)
  story = Story {
    ..drawn,
    rate_after: pick(edit rng, [0.0, -3.0]),
    flush_hour: drawn.flush_hour.floor(),
    flush_mib: 2000.0,
  }

  // The flush comes with a cleanup, and the twelfth low from there on is 3h 40m later. Over so
  // short a time, the blur alone can make the range too wide.
  hours_since = pick(edit rng, [0.1, 3.5, 3.8, 5.0, 30.0])
  verdict = verdict_on(small_teeth(story.flush_hour + hours_since), hour => story.floor_mib(hour))
  if hours_since < 3.7 {
    expect verdict is :unsure(_, _)
  } else if story.rate_after < 0.0 {
    expect verdict is :unsure(:sinking, _)
  } else {
    expect verdict == :no_leak or (hours_since < 4.0 and verdict is :unsure(:imprecise, _))
  }
}

test "a climb with a flush in it isn't said to have risen in steps" {
  expect verdict_on(small_teeth(48.0), flushed_leak) is :unsure(doubt, _) and doubt != :stepping
}

test "a floor that never steps up is never said to have" {
  var rng = random.new(each(0..1000))
  story = draw_story(edit rng)
  (other_hour, other_mib) = (rng.float() * story.teeth.hours, pick(edit rng, [0.0, 5.0, 200.0]))
  var samples = sawtooth(story.teeth, hour => {
    story.floor_mib(hour) + flush_at(hour, other_hour, other_mib)
  })

  // The floor also climbs unseen during a gap in the readings.
  gap = rng.below(samples.size - 100)
  if rng.below(3) == 0 { samples.remove_range(gap, gap + 100) }
  expect assess(samples, Criteria {}).verdict is not :unsure(:stepping, _)
}

test "the cycles before a flush give no verdict, whatever little has been seen since" {
  var rng = random.new(each(0..50))
  (kind, rate_before) = (each(Unseen.all), each(0.0, 3.0))
  major_mib = if kind is :in_gap | :soon_after_gap { 0.0 } else { 100.0 }
  (flush_hour, flush_mib) = (between(edit rng, 350.0, 400.0).floor(), pick(edit rng, [60.0, 500.0]))

  // In the last case, it's too soon for the lows to have risen as they do in a major tooth.
  (hours_since, rate) = if kind == :under_major_teeth {
    (between(edit rng, 1.5, 2.0), 1.5)
  } else {
    (between(edit rng, 0.5, 100.0), pick(edit rng, [0.0, 1.5, 4.0]))
  }

  teeth = draw_rough_teeth(edit rng, flush_hour + hours_since, 3600.0)
  low_mib = 900.0 + rate_before * (flush_hour - 48.0) - flush_mib
  whole = sawtooth(teeth, hour => {
    if hour >= flush_hour { return low_mib + rate * (hour - flush_hour) }
    900.0 + rate_before * hour + major_mib * (hour / 24.0).floor_mod(1.0)
  })

  gap_end = flush_hour - if kind == :soon_after_gap { 0.5 } else { 0.0 }
  gap_hours = if kind == :under_major_teeth { 0.0 } else { pick(edit rng, [2.0, 6.0, 20.0]) }
  samples = with_gap(whole, gap_end - gap_hours, gap_end).map(sample => {
    hour = hour_of(sample)
    if hour < flush_hour or major_mib > 0.0 { return sample }
    graphs.sample(sample.at_ms / 1000, low_mib + rate * (hour - flush_hour))
  })

  expect assess(samples, Criteria {}).verdict is :unsure(_, _)

  // With a period, the major teeth are the swing, so the minor cycles since can give a verdict.
  if kind != :in_gap_under_major_teeth or hours_since < 24.0 {
    expect assess(samples, Criteria { period: 24h }).verdict is :unsure(_, _)
  }
}

test "the cycles before a flush don't clear a climb since, though its few new lows are as high" {
  var rng = random.new(each(0..50))
  (flush_hour, rate) = (between(edit rng, 100.0, 400.0).floor(), pick(edit rng, [4.0, 20.0]))
  (bare_hours, gap_hours) = (between(edit rng, 20.0, 60.0).floor(), each(0.0, 3.0))
  teeth = draw_rough_teeth(edit rng, flush_hour + bare_hours + between(edit rng, 1.5, 3.5), 3600.0)
  whole = sawtooth(teeth, hour => {
    2000.0 + if hour < flush_hour { 0.0 } else { rate * (hour - flush_hour - bare_hours - 1.0) }
  })

  samples = with_gap(whole, flush_hour - gap_hours, flush_hour).map(sample => {
    hour = hour_of(sample)
    if not (0.0 <= hour - flush_hour < bare_hours) { return sample }
    graphs.sample(sample.at_ms / 1000, 2000.0 + rate * (hour - flush_hour - bare_hours - 1.0))
  })

  expect assess(samples, Criteria {}).verdict != :no_leak
}
