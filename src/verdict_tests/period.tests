// What the verdict has to be on drawn days of traffic, with a period of 24 hours.
import random
import /src/assessment { Verdict }
import /src/criteria { Criteria }
import /src/series { Sample }
import /src/test_helpers/draws { between, draw_clean_teeth, draw_day, pick }
import /src/test_helpers/graphs { Day, Teeth, flush_at, hour_of, sawtooth, step_at, with_gap }
import /src/verdict { assess }

const daily = Criteria { period: 24h }

data Service {
  teeth: Teeth,
  day: Day,
  began: F64,          // the time of day at which the watch began
  heights: List<F64>,  // each day's swing in MiB, from three in the morning
}

// Its days are all alike.
fn draw_service(edit rng: random.Rng, hours: F64) -> Service {
  Service {
    teeth: draw_clean_teeth(edit rng, hours, height_mib: 40.0),
    day: draw_day(edit rng),
    began: pick(edit rng, [0.0, 3.0, between(edit rng, 0.0, 24.0)]),
    heights: List.filled(20, pick(edit rng, [0.0, 30.0, 80.0, 200.0])),
  }
}

// It has weekends and big stories.
fn draw_uneven_service(edit rng: random.Rng, hours: F64) -> Service {
  heights = List.filled_by(20, _ => pick(edit rng, [30.0, 80.0, 80.0, 200.0]))
  Service { ..draw_service(edit rng, hours), heights }
}

fn Service.day_number(self, hour: F64) -> Int {
  ((@began + hour + 21.0) / 24.0).floor().to_int_clamped()
}

fn Service.samples(self, baseline_mib: fn(F64) -> F64) -> List<Sample> {
  sawtooth(@teeth, hour => {
    3000.0 + baseline_mib(hour) + @heights[@day_number(hour)] * @day.busyness(@began + hour)
  })
}

fn Service.verdict(self, baseline_mib: fn(F64) -> F64) -> Verdict {
  assess(@samples(baseline_mib), daily).verdict
}

test "three days tell a flat floor from a leak and from a sinking one, and measure each" {
  var rng = random.new(each(0..60))
  (service, rate) = (draw_service(edit rng, 72.0), each(-3.0, 0.0, 2.0, 10.0))
  found = assess(service.samples(hour => rate * hour), daily)
  expect match found.verdict {
    :leak => rate > 0.0
    :no_leak => rate == 0.0
    :unsure(doubt, _) => rate < 0.0 and doubt == :sinking
  }

  expect found.trend is some(trend) and trend.growth.low() <= rate * 1024.0 <= trend.growth.high()
  expect (found.swing_kib / 1024.0).is_near(service.heights[0], 6.0 + service.heights[0] / 16.0)
}

test "there's no verdict in under three days of watching, however long the gap" {
  var rng = random.new(each(0..60))
  (seen_hours, gap_hours) = (between(edit rng, 1.0, 71.7), pick(edit rng, [0.0, 5.0, 100.0]))
  (gap_from, rate) = (between(edit rng, 0.2, 0.8) * seen_hours, each(0.0, 20.0))
  whole = draw_service(edit rng, seen_hours + gap_hours).samples(hour => rate * hour)
  samples = with_gap(whole, gap_from, gap_from + gap_hours)
  for found in [assess(samples, daily), assess(samples, daily, has_ended: true)] {
    expect found.verdict is :unsure(:too_few_periods, wait)
      and wait.float_seconds() / 3600.0 >= 72.0 - seen_hours
  }
}

test "days that differ only in their busy hours neither make a leak nor hide one" {
  var rng = random.new(each(0..100))
  var service = draw_uneven_service(edit rng, between(edit rng, 96.0, 168.0))
  rate = pick(edit rng, [2.0, 5.0])
  expect service.verdict(hour => rate * hour) == :leak
  expect service.verdict(_ => 0.0) is :no_leak | :unsure(:ends_high, _)

  last = service.day_number(service.teeth.hours - 1.0)
  for edit height in service.heights[last..] { height = 30.0 }
  expect service.verdict(_ => 0.0) == :no_leak
}

test "a floor that comes back to one level every day is never called a leak" {
  var rng = random.new(each(0..100))
  var service = draw_service(edit rng, between(edit rng, 72.0, 168.0))
  growth_mib = pick(edit rng, [30.0, 100.0, 400.0])
  service.heights = List.filled_by(20, at => growth_mib * F64(at))
  expect service.verdict(_ => 0.0) != :leak

  // A cache is emptied at any time of day, and fills faster each time.
  flush_hours = List.filled_by(8, at => 24.0 * F64(at) + between(edit rng, 2.0, 22.0))
  samples = sawtooth(service.teeth, hour => {
    since = hour - (flush_hours.last_where(flush => flush <= hour) else 0.0)
    300.0 + (since - 1.0).clamp(0.0, 2.0) * growth_mib * hour / 48.0
  })

  expect assess(samples, daily).verdict != :leak
}

test "a step or a fall is no leak, and is cleared just when three days have been watched since" {
  var rng = random.new(each(0..100))
  (hour_of_move, mib) =
    (between(edit rng, 12.0, 60.0), pick(edit rng, [-300.0, -60.0, 60.0, 300.0]))
  service = draw_service(edit rng, hour_of_move + 74.0)
  samples = service.samples(hour => step_at(hour, hour_of_move, mib))
  expect assess(samples, daily).verdict == :no_leak

  cut_hour = between(edit rng, max(72.0, hour_of_move + 3.0), hour_of_move + 71.0)
  early = samples.filter(sample => hour_of(sample) <= cut_hour)
  expect assess(early, daily).verdict is :unsure(_, _)
}

test "a warm cache is never called a leak, and doesn't hide one for long" {
  var rng = random.new(each(0..100))
  service = draw_service(edit rng, pick(edit rng, [72.0, 120.0]))
  (mib, full_hour) =
    (pick(edit rng, [50.0, 200.0, 1000.0]), between(edit rng, 0.05, 0.7) * service.teeth.hours)
  expect service.verdict(hour => mib * min(hour / full_hour, 1.0)) != :leak
  expect service.verdict(hour => -mib * (-4.0 * hour / full_hour).exp()) != :leak
  if service.teeth.hours > 100.0 {
    expect service.verdict(hour => -mib * (-hour / 2.0).exp()) == :no_leak
    expect service.verdict(hour => 3.0 * hour - mib * (-hour / 2.0).exp()) == :leak
  }
}

test "a leak isn't cleared if it began late, or if a flush has given some of it back" {
  var rng = random.new(each(0..100))
  service = draw_service(edit rng, pick(edit rng, [72.0, 96.0, 168.0]))
  (hours, rate) = (service.teeth.hours, pick(edit rng, [3.0, 10.0]))
  (began, flush_hour) =
    (hours - between(edit rng, 12.0, 40.0), between(edit rng, 0.1, 0.97) * hours)
  expect service.verdict(hour => rate * max(hour - began, 0.0)) != :no_leak
  expect service.verdict(hour => rate * hour + flush_at(hour, flush_hour, 24.0 * rate)) != :no_leak
}

test "old days never clear memory that has since climbed over a tooth above their peaks" {
  var rng = random.new(each(0..100))
  service = draw_uneven_service(edit rng, between(edit rng, 72.0, 168.0))
  days = service.samples(_ => 0.0)
  (last, top_kib) =
    (days[days.size - 1], days.map(one => one.held_kib).max() else panic("it has some"))
  climb_kib = top_kib - last.held_kib + (50 + rng.below(100)) * 1024
  count = 10 + rng.below(2000)
  climb = List.filled_by(count, at => Sample {
    at_ms: last.at_ms + (at + 1) * service.teeth.every_seconds * 1000,
    held_kib: last.held_kib + climb_kib * (at + 1) / count,
  })

  expect assess(days + climb, daily).verdict != :no_leak
}

test "one rise is never a leak, at any hour of the day, if it takes up to three hours or is in a gap" {
  set_time_limit(120s)
  var rng = random.new(each(0..1500))
  (rise_hours, gap_hours) =
    [(0.001, 0.0), (2.0, 0.0), (3.0, 0.0), (3.0, 6.0), (20.0, 20.0)][rng.below(5)]
  hours = pick(edit rng, [72.0, 84.0, 96.0, 120.0])
  service = draw_service(edit rng, hours + gap_hours)
  (from, mib) = (between(edit rng, 1.0, hours - 4.0), pick(edit rng, [60.0, 200.0, 1000.0]))
  whole = service.samples(hour => mib * ((hour - from) / rise_hours).clamp(0.0, 1.0))
  expect assess(with_gap(whole, from, from + gap_hours), daily).verdict != :leak
}

test "a gap doesn't hide a leak that goes on to either side of it" {
  var rng = random.new(each(0..60))
  (gap_hours, from) = (pick(edit rng, [2.0, 6.0]), between(edit rng, 5.0, 90.0))
  whole = draw_service(edit rng, 96.0 + gap_hours).samples(hour => 4.0 * hour)
  expect assess(with_gap(whole, from, from + gap_hours), daily).verdict == :leak
}

test "a leak with a long burst of work in it, at any hour, isn't put down to one step" {
  var rng = random.new(each(0..60))
  (from, hours) = (between(edit rng, 30.0, 300.0), between(edit rng, 5.0, 10.0))
  service = draw_service(edit rng, 400.0)
  verdict =
    service.verdict(hour => 4.0 * hour + if 0.0 < hour - from < hours { 3000.0 } else { 0.0 })
  expect verdict is not :unsure(:one_step, _)
}

test "a leak that has climbed back from a flush isn't put down to one step" {
  var rng = random.new(each(0..40))
  service = draw_service(edit rng, 200.0 + between(edit rng, 45.0, 65.0))
  verdict = service.verdict(hour => if hour < 200.0 { 0.0 } else { 20.0 * (hour - 200.0) - 500.0 })
  expect verdict is not :unsure(:one_step, _)
}

test "a climb since a flush in the last day isn't cleared, however much of it has been regained" {
  var rng = random.new(each(0..200))
  service = draw_service(edit rng, between(edit rng, 96.0, 240.0))
  (hours_since, mib) = (between(edit rng, 4.0, 20.0), pick(edit rng, [60.0, 150.0]))
  flush_hour = service.teeth.hours - hours_since
  rate = mib / hours_since * between(edit rng, 0.6, 1.1)
  verdict =
    service.verdict(hour => rate * max(hour - flush_hour, 0.0) + flush_at(hour, flush_hour, mib))
  expect verdict != :no_leak
}
