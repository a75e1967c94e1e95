// What the verdict on a last stretch has to be, on drawn floors with a long past.
import random
import ./assessment { Verdict }
import ./criteria { Criteria }
import ./draws { between, draw_clean_teeth, draw_day, pick }
import ./graphs { Teeth, flush_at, hour_of, readings_before, sawtooth, small_teeth, step_at }
import ./verdict { assess }

fn verdict_on_last(samples: [Sample], last: Length, period: Duration? = none) -> Verdict {
  assess(samples, Criteria { last, period }).verdict
}

test "a leak is found after twenty flat days, and a floor is cleared after twenty that leaked" {
  var rng = random.new(each(0..30))
  (teeth, period) = (draw_clean_teeth(edit rng, 576.0), each(none, some(24h)))
  swing_mib = if period is none { 0.0 } else { pick(edit rng, [30.0, 80.0, 200.0]) }
  day = draw_day(edit rng)
  began =
    sawtooth(teeth, hour => 300.0 + 4.0 * max(hour - 480.0, 0.0) + swing_mib * day.busyness(hour))
  ended = sawtooth(teeth, hour => 300.0 + 4.0 * min(hour, 480.0) + swing_mib * day.busyness(hour))
  expect verdict_on_last(began, 96h, period) == :leak
  expect verdict_on_last(ended, 96h, period) == :no_leak
}

test "major teeth on a flat floor are never a leak, however little of one is in the stretch" {
  var rng = random.new(each(0..300))
  (tooth_hours, tooth_mib) = (between(edit rng, 10.0, 40.0), pick(edit rng, [60.0, 200.0, 900.0]))
  quiet_hours = pick(edit rng, [0.0, 300.0])
  teeth = draw_clean_teeth(edit rng, quiet_hours + tooth_hours * between(edit rng, 1.1, 9.0))
  scales = List.filled_by(10, _ => between(edit rng, 1.0, 1.3))
  whole = sawtooth(teeth, hour => {
    count = max(hour - quiet_hours, 0.0) / tooth_hours
    300.0 + tooth_mib * scales[count.floor().to_int_clamped()] * count.floor_mod(1.0)
  })

  // After the third tooth, the watch may have paused for a while.
  from = min(
    ((quiet_hours + 3.0 * tooth_hours) * 3600.0).to_int_clamped() / teeth.every_seconds,
    whole.size,
  )
  samples = whole[..from] + whole[min(from + rng.below(2) * rng.below(500), whole.size)..]
  for share in [0.2, 0.4, 0.6, 0.8, 1.0, 1.5, 2.0, 3.0, 4.0] {
    last = Duration.from_ms((share * tooth_hours * 3_600_000.0).to_int_clamped())
    expect verdict_on_last(samples, last) != :leak
  }
}

test "a weekly tooth beneath the day's swing is never a leak" {
  var rng = random.new(each(0..30))
  (teeth, day) = (draw_clean_teeth(edit rng, between(edit rng, 420.0, 503.0)), draw_day(edit rng))
  samples = sawtooth(teeth, hour => 300.0 + 3.0 * hour.floor_mod(168.0) + 80.0 * day.busyness(hour))
  expect verdict_on_last(samples, each(72h, 96h), 24h) != :leak
}

test "a rise is a leak once it has outgrown or outlasted the teeth before it" {
  (rate, hours) = each((20.0, 12.0), (2.0, 80.0))
  samples = sawtooth(small_teeth(240.0 + hours), hour => {
    300.0 + if hour < 240.0 { 6.0 * hour.floor_mod(24.0) } else { rate * (hour - 240.0) }
  })

  expect verdict_on_last(samples, 8h) == :leak
  expect verdict_on_last(samples[..samples.size - 30 * hours.to_int_clamped() / 4], 8h)
    is :unsure(:may_be_tooth, _)
}

type Past = flush | step | long_job | nightly_job | partial_flush | deep_flush

test "a past with no sawtooth in it doesn't keep a stretch from being a leak" {
  var rng = random.new(each(0..10))
  (teeth, past) = (draw_clean_teeth(edit rng, 124.0), each(Past.all))
  samples = sawtooth(teeth, hour => {
    then = min(hour, 100.0)
    2000.0 + 4.0 * (hour - then) + match past {
      :flush => flush_at(then, 95.0, 500.0)
      :step => step_at(then, 95.0, 500.0)
      :long_job => if 20.0 < then < 95.0 { 500.0 } else { 0.0 }
      :nightly_job => if then.floor_mod(24.0) > 8.0 { 500.0 } else { 0.0 }
      :partial_flush => 4.0 * then + flush_at(then, 95.0, 220.0)
      :deep_flush => 4.0 * then + flush_at(then, 95.0, 900.0)
    }
  })

  expect verdict_on_last(samples, 24h) == :leak
}

test "a leak beneath major teeth is found once the stretch has enough of those" {
  samples = sawtooth(small_teeth(299.0), hour => 300.0 + 2.0 * hour + 40.0 * hour.floor_mod(10.0))
  expect verdict_on_last(samples, 8h) is :unsure(:may_be_tooth, _)
  expect verdict_on_last(samples, 150h) == :leak
}

test "a floor that has climbed in stairs ever since a fall isn't cleared on one of them" {
  var rng = random.new(each(0..150))
  (stair_hours, rate) = (between(edit rng, 12.0, 48.0), pick(edit rng, [3.0, 10.0]))
  teeth = draw_clean_teeth(edit rng, 100.0 + stair_hours * between(edit rng, 2.5, 25.0))
  samples = sawtooth(teeth, hour => {
    count = (max(hour - 100.0, 0.0) / stair_hours).floor()
    900.0 + flush_at(hour, 100.0, 500.0) + count * rate * stair_hours
  })

  expect verdict_on_last(samples, each(8h, 12h, 24h)) != :no_leak
}

test "stairs are cleared once they've stopped, or if they stay within the tolerance" {
  (mib, hours, is_cleared) = each((100.0, 40.0, false), (100.0, 56.0, true), (12.0, 20.0, true))
  samples = sawtooth(small_teeth(196.0 + hours), hour => {
    900.0 + flush_at(hour, 100.0, 500.0) + mib * ((hour - 100.0).clamp(0.0, 96.0) / 24.0).floor()
  })

  expect (verdict_on_last(samples, 12h) == :no_leak) == is_cleared
}

test "a smooth climb or one step since a fall doesn't keep a level stretch from being cleared" {
  var rng = random.new(each(0..30))
  (rate, step_mib) = each((4.0, 0.0), (0.0, 400.0))
  samples = sawtooth(draw_clean_teeth(edit rng, 196.0), hour => {
    900.0 + flush_at(hour, 100.0, 500.0) + rate * min(hour, 172.0) + step_at(hour, 170.0, step_mib)
  })

  expect verdict_on_last(samples, 24h) == :no_leak
}

test "a floor that comes back in each of the series' periods is no leak, though the stretch's differ" {
  dip_hours = [6.5, 17.0, 5.5, 10.5, 7.5, 23.5, 0.5, 10.5]
  samples = readings_before(174.02, hour => {
    is_dip = hour.floor_mod(24.0) == dip_hours[(hour / 24.0).floor().to_int_clamped()]
    300.0 + if is_dip { 0.0 } else { 3.0 * hour }
  })

  alone = assess(in_stretch(samples, 96h), Criteria { period: 24h })
  expect alone.verdict is :unsure(:may_be_tooth, _)
  expect verdict_on_last(samples, 96h, 24h) is :unsure(:came_back, _)
}

// What came before a staircase.
type Prelude = nothing | flush | early_flush | long_calm | nightly_teeth

data Staircase {
  prelude: Prelude,
  step_hours: List<F64>,  // when each step was over
  rise_hours: F64,
  step_mib: F64,
  longest_hours: F64,  // between two steps
}

fn Prelude.hours(self) -> F64 {
  match self {
    :nothing => 0.0
    :flush => 100.0
    :early_flush => 8.0
    :long_calm => 700.0
    :nightly_teeth => 240.0
  }
}

// Its steps are `least_hours` apart or more, and gain at least 3 MiB an hour.
fn draw_staircase(edit rng: random.Rng, prelude: Prelude, least_hours: F64) -> Staircase {
  usual = least_hours * between(edit rng, 1.0, 2.5)
  waits = List.filled_by(2 + rng.below(8), _ => usual * between(edit rng, 1.0, 1.5))
  Staircase {
    prelude,
    step_hours: List.filled_by(waits.size, at => prelude.hours() + waits[..=at].sum()),
    rise_hours: pick(edit rng, [0.01, 1.0, 3.0, 6.0, 9.0]),
    step_mib: usual * pick(edit rng, [4.5, 15.0]),
    longest_hours: waits[1..].max() else panic("there are two steps"),
  }
}

// The readings until the floor has held for `share` times the longest time between its steps.
fn Staircase.samples(self, teeth: Teeth, share: F64, swing_mib: fn(F64) -> F64) -> List<Sample> {
  hours = @step_hours[@step_hours.size - 1] + share * @longest_hours
  sawtooth(Teeth { ..teeth, hours }, hour => {
    before = match @prelude {
      :flush | :early_flush => 500.0
      :nightly_teeth => 4.0 * hour.floor_mod(24.0)
      else => 0.0
    }

    risen = @step_hours.sum(end => (1.0 + (hour - end) / @rise_hours).clamp(0.0, 1.0))
    300.0 + swing_mib(hour) + if hour < @prelude.hours() { before } else { @step_mib * risen }
  })
}

test "a staircase is cleared just when it has held for twice the longest time between its steps" {
  var rng = random.new(each(0..30))
  (stairs, teeth) =
    (draw_staircase(edit rng, each(Prelude.all), 20.0), draw_clean_teeth(edit rng, 0.0))
  early = stairs.samples(teeth, between(edit rng, 1.0, 1.8), _ => 0.0)
  expect verdict_on_last(early, each(12h, 20h)) != :no_leak
  expect assess(early, Criteria {}).verdict != :no_leak
  expect verdict_on_last(stairs.samples(teeth, 2.3, _ => 0.0), 40h) == :no_leak
}

test "a staircase isn't cleared any sooner beneath the day's swing" {
  var rng = random.new(each(0..20))
  stairs = draw_staircase(edit rng, each(Prelude.nothing, Prelude.flush), 80.0)
  (teeth, day) = (draw_clean_teeth(edit rng, 0.0), draw_day(edit rng))
  samples = stairs.samples(teeth, between(edit rng, 1.0, 1.6), hour => 80.0 * day.busyness(hour))
  expect verdict_on_last(samples, 72h, 24h) != :no_leak
}

type Climb = straight | tapering | uneven | with_bursts | with_gaps | after_a_step

test "one climb that has stopped is cleared, however it went" {
  var rng = random.new(each(0..30))
  (kind, rate) = (each(Climb.all), pick(edit rng, [1.5, 4.0, 20.0]))
  (began, hours) = (pick(edit rng, [0.0, 60.0]), between(edit rng, 60.0, 300.0))
  whole = sawtooth(draw_clean_teeth(edit rng, began + hours + 24.0), hour => {
    time = (hour - began).clamp(0.0, hours)
    300.0 + rate * time + match kind {
      :tapering => rate * time * (1.0 - time / hours)
      :uneven => rate * 2.0 * (time / 4.0).sin()
      :with_bursts => if time < hours and time.floor_mod(24.0) > 21.0 { 500.0 } else { 0.0 }
      :after_a_step => step_at(hour, 20.0, 200.0)
      else => 0.0
    }
  })

  samples = whole.filter(sample => {
    time = hour_of(sample) - began
    kind != :with_gaps or time > hours or time.floor_mod(40.0) < 30.0
  })

  expect verdict_on_last(samples, 24h) == :no_leak
}

test "two slow steps since a flush have to hold with no stretch too, though the later half is level" {
  (hours, is_cleared) = each((200.0, false), (220.0, true))
  samples = sawtooth(small_teeth(hours), hour => {
    risen = [44.0, 99.0].sum(end => (1.0 + (hour - end) / 12.0).clamp(0.0, 1.0))
    800.0 + flush_at(hour, 24.0, 500.0) + 200.0 * risen
  })

  verdict = assess(samples, Criteria {}).verdict
  expect if is_cleared { verdict == :no_leak } else { verdict is :unsure(:may_be_stair, _) }
}

test "a sawtooth on a flat floor is never a leak, with any options or none" {
  set_time_limit(120s)
  var rng = random.new(each(0..120))
  (period, last) = each<(Duration?, Duration?)>((none, none), (24h, none), (24h, 72h))
  tooth_hours = if period is none {
    between(edit rng, 10.0, 40.0)
  } else {
    between(edit rng, 60.0, 110.0)
  }

  (count, rate) = (2 + rng.below(4), pick(edit rng, [4.0, 10.0]))
  quiet_hours = tooth_hours * pick(edit rng, [0.0, 1.0, 3.0, 8.0])
  teeth = draw_clean_teeth(
    edit rng,
    quiet_hours + tooth_hours * (F64(count) - between(edit rng, 0.01, 0.2)),
  )
  scales =
    List.filled_by(count, at => if at < count - 1 { 1.0 } else { between(edit rng, 1.0, 1.3) })
  (day, swing_mib) =
    (draw_day(edit rng), if period is none { 0.0 } else { pick(edit rng, [0.0, 80.0]) })
  samples = sawtooth(teeth, hour => {
    time = max(hour - quiet_hours, 0.0)
    scale = scales[(time / tooth_hours).floor().to_int_clamped()]
    300.0 + scale * rate * time.floor_mod(tooth_hours) + swing_mib * day.busyness(hour)
  })

  criteria = Criteria { period, last }
  expect assess(samples, criteria).verdict != :leak
  if last is none {
    expect assess(samples, criteria, has_ended: true).verdict != :leak
  }
}

test "a floor whose major lows keep climbing is a leak, however few of them there are" {
  var rng = random.new(each(0..20))
  rate = pick(edit rng, [2.0, 3.0])
  samples = sawtooth(draw_clean_teeth(edit rng, 103.8), hour => {
    time = max(hour - 26.0, 0.0)
    300.0 + rate * time + 4.0 * time.floor_mod(26.0)
  })

  expect assess(samples, Criteria {}).verdict == :leak
}
