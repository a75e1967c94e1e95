// The rising side of a slower sawtooth isn't a leak, with `--last` or without.
import random
import /src/criteria { Criteria }
import /src/test_helpers/draws { between, draw_clean_teeth, draw_day, draw_rough_teeth, pick }
import /src/test_helpers/graphs { Teeth, flush_at, hour_of, sawtooth, small_teeth, step_at }
import /src/verdict { assess }
import ./verdicts { verdict_on, verdict_on_last }

type Past = flush | step | long_job | nightly_job | partial_flush | deep_flush

test "what minor cleanups leave for a major one isn't a leak, but what that leaves is" {
  teeth = Teeth { hours: 30.9, cycle_seconds: 61.0, floor_noise_mib: 0.3 }
  expect verdict_on(teeth, hour => 200.0 + 100.0 * hour.floor_mod(1.0)) == :no_leak
  expect verdict_on(teeth, hour => 200.0 + 100.0 * hour.floor_mod(1.0) + 5.0 * hour) == :leak
}

test "the rise after the only major cleanup so far isn't called a leak" {
  began = each(0.1, 0.5, 0.9)
  teeth = Teeth { hours: 2.0 - began - 0.05, cycle_seconds: 61.0, floor_noise_mib: 0.3 }
  verdict = verdict_on(teeth, hour => 200.0 + 300.0 * (hour + began).floor_mod(1.0))
  expect verdict is :unsure(_, _)
}

test "a major tooth that's lower than earlier ones isn't a leak, though the watch has gaps" {
  watches = [(1.0, 4.99), (6.0, 9.99), (11.0, 14.99), (16.0, 19.99), (21.0, 23.0), (25.1, 29.9)]
  whole = sawtooth(Teeth { hours: 30.0 }, hour => 500.0 + 100.0 * hour.floor_mod(5.0))
  samples = whole.filter(sample => { watches.any(((from, to)) => from <= hour_of(sample) <= to) })

  expect assess(samples, Criteria {}).verdict is :unsure(_, _)
}

test "a long watch clears a flat floor under major and minor teeth, wherever in them it ends" {
  var rng = random.new(each(0..40))
  teeth = Teeth {
    hours: between(edit rng, 40.0, 50.0),
    cycle_seconds: 225.0,
    height_mib: between(edit rng, 20.0, 400.0),
    every_seconds: 15,
  }

  major_mib = between(edit rng, 80.0, 400.0)
  samples = sawtooth(teeth, hour => 500.0 + major_mib * hour.floor_mod(1.0))
  expect assess(samples, Criteria { tolerance: 4096 }).verdict == :no_leak
  expect assess(samples, Criteria { tolerance: 4096 }, has_ended: true).verdict == :no_leak
}

test "major teeth on a flat floor are never a leak, once a watch has seen the top of one" {
  var rng = random.new(each(0..150))
  (tooth_count, lows_in_tooth) = (3 + rng.below(10), between(edit rng, 40.0, 80.0))
  cycle_count = (F64(tooth_count) - between(edit rng, 0.04, 0.3)) * lows_in_tooth
  teeth = draw_rough_teeth(edit rng, cycle_count, 3600.0 / lows_in_tooth)

  // A tooth takes an hour. All of the first and the last is watched, and a part of each other one.
  seen = List.filled_by(tooth_count, at => {
    if 0 < at < tooth_count - 1 { between(edit rng, 0.3, 1.0) } else { 1.0 }
  })

  mib = between(edit rng, 300.0, 1000.0)
  samples = sawtooth(teeth, hour => 500.0 + mib * hour.floor_mod(1.0)).filter(sample => {
    F64(sample.at_ms % 3_600_000) / 3_600_000.0 <= seen[sample.at_ms / 3_600_000]
  })

  expect assess(samples, Criteria {}).verdict != :leak
}

test "a sawtooth on a flat floor is never a leak, with any options or none" {
  set_time_limit(120s)
  var rng = random.new(each(0..120))
  (period, last) = each<(Duration?, Duration?)>((none, none), (24h, none), (24h, 72h))
  tooth_hours = if period is none {
    between(edit rng, 10.0, 40.0)
  } else {
    between(edit rng, 60.0, 110.0)
  }

  (count, rate) = (2 + rng.below(4), pick(edit rng, [4.0, 10.0]))
  quiet_hours = tooth_hours * pick(edit rng, [0.0, 1.0, 3.0, 8.0])
  teeth = draw_clean_teeth(
    edit rng,
    quiet_hours + tooth_hours * (F64(count) - between(edit rng, 0.01, 0.2)),
  )
  scales =
    List.filled_by(count, at => if at < count - 1 { 1.0 } else { between(edit rng, 1.0, 1.3) })
  (day, swing_mib) =
    (draw_day(edit rng), if period is none { 0.0 } else { pick(edit rng, [0.0, 80.0]) })
  samples = sawtooth(teeth, hour => {
    time = max(hour - quiet_hours, 0.0)
    scale = scales[(time / tooth_hours).floor().to_int_clamped()]
    300.0 + scale * rate * time.floor_mod(tooth_hours) + swing_mib * day.busyness(hour)
  })

  criteria = Criteria { period, last }
  expect assess(samples, criteria).verdict != :leak
  if last is none {
    expect assess(samples, criteria, has_ended: true).verdict != :leak
  }
}

test "a floor whose major lows keep climbing is a leak, however few of them there are" {
  var rng = random.new(each(0..20))
  rate = pick(edit rng, [2.0, 3.0])
  samples = sawtooth(draw_clean_teeth(edit rng, 103.8), hour => {
    time = max(hour - 26.0, 0.0)
    300.0 + rate * time + 4.0 * time.floor_mod(26.0)
  })

  expect assess(samples, Criteria {}).verdict == :leak
}

test "major teeth on a flat floor are never a leak, however little of one is in the stretch" {
  var rng = random.new(each(0..300))
  (tooth_hours, tooth_mib) = (between(edit rng, 10.0, 40.0), pick(edit rng, [60.0, 200.0, 900.0]))
  quiet_hours = pick(edit rng, [0.0, 300.0])
  teeth = draw_clean_teeth(edit rng, quiet_hours + tooth_hours * between(edit rng, 1.1, 9.0))
  scales = List.filled_by(10, _ => between(edit rng, 1.0, 1.3))
  whole = sawtooth(teeth, hour => {
    count = max(hour - quiet_hours, 0.0) / tooth_hours
    300.0 + tooth_mib * scales[count.floor().to_int_clamped()] * count.floor_mod(1.0)
  })

  // After the third tooth, the watch may have paused for a while.
  from = min(
    ((quiet_hours + 3.0 * tooth_hours) * 3600.0).to_int_clamped() / teeth.every_seconds,
    whole.size,
  )
  samples = whole[..from] + whole[min(from + rng.below(2) * rng.below(500), whole.size)..]
  for share in [0.2, 0.4, 0.6, 0.8, 1.0, 1.5, 2.0, 3.0, 4.0] {
    last = Duration.from_ms((share * tooth_hours * 3_600_000.0).to_int_clamped())
    expect verdict_on_last(samples, last) != :leak
  }
}

test "a weekly tooth beneath the day's swing is never a leak" {
  var rng = random.new(each(0..30))
  (teeth, day) = (draw_clean_teeth(edit rng, between(edit rng, 420.0, 503.0)), draw_day(edit rng))
  samples = sawtooth(teeth, hour => 300.0 + 3.0 * hour.floor_mod(168.0) + 80.0 * day.busyness(hour))
  expect verdict_on_last(samples, each(72h, 96h), 24h) != :leak
}

test "a rise is a leak once it has outgrown or outlasted the teeth before it" {
  (rate, hours) = each((20.0, 12.0), (2.0, 80.0))
  samples = sawtooth(small_teeth(240.0 + hours), hour => {
    300.0 + if hour < 240.0 { 6.0 * hour.floor_mod(24.0) } else { rate * (hour - 240.0) }
  })

  expect verdict_on_last(samples, 8h) == :leak
  expect verdict_on_last(samples[..samples.size - 30 * hours.to_int_clamped() / 4], 8h)
    is :unsure(:may_be_tooth, _)
}

test "a past with no sawtooth in it doesn't keep a stretch from being a leak" {
  var rng = random.new(each(0..10))
  (teeth, past) = (draw_clean_teeth(edit rng, 124.0), each(Past.all))
  samples = sawtooth(teeth, hour => {
    then = min(hour, 100.0)
    2000.0 + 4.0 * (hour - then) + match past {
      :flush => flush_at(then, 95.0, 500.0)
      :step => step_at(then, 95.0, 500.0)
      :long_job => if 20.0 < then < 95.0 { 500.0 } else { 0.0 }
      :nightly_job => if then.floor_mod(24.0) > 8.0 { 500.0 } else { 0.0 }
      :partial_flush => 4.0 * then + flush_at(then, 95.0, 220.0)
      :deep_flush => 4.0 * then + flush_at(then, 95.0, 900.0)
    }
  })

  expect verdict_on_last(samples, 24h) == :leak
}

test "a leak beneath major teeth is found once the stretch has enough of those" {
  samples = sawtooth(small_teeth(299.0), hour => 300.0 + 2.0 * hour + 40.0 * hour.floor_mod(10.0))
  expect verdict_on_last(samples, 8h) is :unsure(:may_be_tooth, _)
  expect verdict_on_last(samples, 150h) == :leak
}
