// What the verdict on a last stretch has to be, on drawn floors with a long past.
import random
import ./graphs { Day, Teeth, flushed, pick, sawtooth }
import ./verdict { Criteria, Verdict, assess, assess_stretch }

fn between(edit rng: random.Rng, low: F64, high: F64) -> F64 { low + rng.float() * (high - low) }

fn draw_teeth(edit rng: random.Rng, hours: F64) -> Teeth {
  period_seconds = pick(edit rng, [1800.0, 1730.0, 1200.0, 907.0])
  Teeth {
    hours,
    period_seconds,
    height_mib: 20.0,
    floor_noise_mib: pick(edit rng, [0.0, 0.3, 1.5]),
    seed: rng.below(1000),
    every_seconds: (period_seconds / 10.0).to_int_clamped(),
  }
}

fn verdict_on_last(samples: [Sample], last: Length, period: Duration? = none) -> Verdict {
  assess_stretch(samples, false, Criteria { last, period }).verdict
}

test "a leak is found after twenty flat days, and a floor is cleared after twenty that leaked" {
  var rng = random.new(each(0..30))
  (teeth, period) = (draw_teeth(edit rng, 576.0), each(none, some(24h)))
  swing_mib = if period is none { 0.0 } else { pick(edit rng, [30.0, 80.0, 200.0]) }
  day = Day.all[rng.below(Day.all.size)]
  began =
    sawtooth(teeth, hour => 300.0 + 4.0 * max(hour - 480.0, 0.0) + swing_mib * day.busyness(hour))
  ended = sawtooth(teeth, hour => 300.0 + 4.0 * min(hour, 480.0) + swing_mib * day.busyness(hour))
  expect verdict_on_last(began, 96h, period) == :leak
  expect verdict_on_last(ended, 96h, period) == :no_leak
}

test "major teeth on a flat floor are never a leak, however little of one is in the stretch" {
  var rng = random.new(each(0..300))
  (tooth_hours, tooth_mib) = (between(edit rng, 10.0, 40.0), pick(edit rng, [60.0, 200.0, 900.0]))
  quiet_hours = pick(edit rng, [0.0, 300.0])
  teeth = draw_teeth(edit rng, quiet_hours + tooth_hours * between(edit rng, 1.1, 9.0))
  scales = List.filled_by(10, _ => between(edit rng, 1.0, 1.3))
  whole = sawtooth(teeth, hour => {
    count = max(hour - quiet_hours, 0.0) / tooth_hours
    300.0 + tooth_mib * scales[count.floor().to_int_clamped()] * count.floor_mod(1.0)
  })

  // After the third tooth, the watch may have paused for a while.
  from = min(
    ((quiet_hours + 3.0 * tooth_hours) * 3600.0).to_int_clamped() / teeth.every_seconds,
    whole.size,
  )
  samples = whole[..from] + whole[min(from + rng.below(2) * rng.below(500), whole.size)..]
  for share in [0.2, 0.4, 0.6, 0.8, 1.0, 1.5, 2.0, 3.0, 4.0] {
    last = Duration.from_ms((share * tooth_hours * 3_600_000.0).to_int_clamped())
    expect verdict_on_last(samples, last) != :leak
  }
}

test "nor is a weekly tooth beneath the day's swing" {
  var rng = random.new(each(0..30))
  (teeth, day) =
    (draw_teeth(edit rng, between(edit rng, 420.0, 503.0)), Day.all[rng.below(Day.all.size)])
  samples = sawtooth(teeth, hour => 300.0 + 3.0 * hour.floor_mod(168.0) + 80.0 * day.busyness(hour))
  expect verdict_on_last(samples, each(72h, 96h), 24h) != :leak
}

test "a rise is a leak once it has outgrown or outlasted the teeth before it" {
  (rate, hours) = each((20.0, 12.0), (2.0, 80.0))
  samples = sawtooth(graphs.slow_teeth(240.0 + hours), hour => {
    300.0 + if hour < 240.0 { 6.0 * hour.floor_mod(24.0) } else { rate * (hour - 240.0) }
  })

  expect verdict_on_last(samples, 8h) == :leak
  expect verdict_on_last(samples[..samples.size - 30 * hours.to_int_clamped() / 4], 8h)
    is :unsure(:may_be_tooth, _)
}

type Past = flush | step | long_job | nightly_job | partial_flush | deep_flush

test "a past with no sawtooth in it doesn't keep a stretch from being a leak" {
  var rng = random.new(each(0..10))
  (teeth, past) = (draw_teeth(edit rng, 124.0), each(Past.all))
  samples = sawtooth(teeth, hour => {
    then = min(hour, 100.0)
    2000.0 + 4.0 * (hour - then) + match past {
      :flush => -flushed(then, 95.0, 500.0)
      :step => flushed(then, 95.0, 500.0)
      :long_job => if 20.0 < then < 95.0 { 500.0 } else { 0.0 }
      :nightly_job => if then.floor_mod(24.0) > 8.0 { 500.0 } else { 0.0 }
      :partial_flush => 4.0 * then - flushed(then, 95.0, 220.0)
      :deep_flush => 4.0 * then - flushed(then, 95.0, 900.0)
    }
  })

  expect verdict_on_last(samples, 24h) == :leak
}

test "a leak beneath major teeth is found once the stretch has enough of those" {
  samples =
    sawtooth(graphs.slow_teeth(299.0), hour => 300.0 + 2.0 * hour + 40.0 * hour.floor_mod(10.0))
  expect verdict_on_last(samples, 8h) is :unsure(:may_be_tooth, _)
  expect verdict_on_last(samples, 150h) == :leak
}

test "a floor that has climbed in stairs ever since a fall isn't cleared on one of them" {
  var rng = random.new(each(0..150))
  (stair_hours, rate) = (between(edit rng, 12.0, 48.0), pick(edit rng, [3.0, 10.0]))
  teeth = draw_teeth(edit rng, 100.0 + stair_hours * between(edit rng, 2.5, 25.0))
  samples = sawtooth(teeth, hour => {
    count = (max(hour - 100.0, 0.0) / stair_hours).floor()
    900.0 - flushed(hour, 100.0, 500.0) + count * rate * stair_hours
  })

  expect verdict_on_last(samples, each(8h, 12h, 24h)) != :no_leak
}

test "stairs are cleared once they've stopped, or if they stay within the tolerance" {
  (mib, hours, is_cleared) = each((100.0, 40.0, false), (100.0, 56.0, true), (12.0, 20.0, true))
  samples = sawtooth(graphs.slow_teeth(196.0 + hours), hour => {
    900.0 - flushed(hour, 100.0, 500.0) + mib * ((hour - 100.0).clamp(0.0, 96.0) / 24.0).floor()
  })

  expect (verdict_on_last(samples, 12h) == :no_leak) == is_cleared
}

test "a smooth climb or one step since a fall doesn't keep a level stretch from being cleared" {
  var rng = random.new(each(0..30))
  (rate, step_mib) = each((4.0, 0.0), (0.0, 400.0))
  samples = sawtooth(draw_teeth(edit rng, 196.0), hour => {
    900.0 - flushed(hour, 100.0, 500.0) + rate * min(hour, 172.0) + flushed(hour, 170.0, step_mib)
  })

  expect verdict_on_last(samples, 24h) == :no_leak
}

test "a floor that comes back in each of the series' periods is no leak, though the stretch's differ" {
  dip_hours = [6.5, 17.0, 5.5, 10.5, 7.5, 23.5, 0.5, 10.5]
  samples = graphs.days_of(174.02, hour => {
    is_dip = hour.floor_mod(24.0) == dip_hours[(hour / 24.0).floor().to_int_clamped()]
    300.0 + if is_dip { 0.0 } else { 3.0 * hour }
  })

  expect assess(in_stretch(samples, 96h), Criteria { period: 24h }).verdict == :leak
  expect verdict_on_last(samples, 96h, 24h) is :unsure(:came_back, _)
}
