// What the verdict has to be on drawn floors, whatever the teeth above them are like. These come
// from seeds, since generated parameters lean to the ends of their ranges.
import random
import ./assessment { Doubt, Verdict }
import ./criteria { Criteria }
import ./draws { between, draw_rough_teeth, pick }
import ./graphs { Teeth, flush_at, hour_of, sawtooth, small_teeth, with_gap }
import ./series { Sample }
import ./verdict { assess }

// From barely enough cycles to plenty, over minutes or days.
fn draw_any_watch(edit rng: random.Rng) -> Teeth {
  cycle_count = pick(edit rng, [10.0, 14.0, 20.0, 30.0, 80.0]) * between(edit rng, 1.0, 1.4)
  cycle_seconds = between(edit rng, 30.0, 1800.0)
  draw_rough_teeth(edit rng, cycle_count, cycle_seconds)
}

// Two days or more, which leaves no excuse for being unsure.
fn draw_long_watch(edit rng: random.Rng) -> Teeth {
  cycle_count = between(edit rng, 100.0, 150.0)
  cycle_seconds = between(edit rng, 1800.0, 2400.0)
  draw_rough_teeth(edit rng, cycle_count, cycle_seconds)
}

type Harmless = flat | step | capped_cache | tapering_cache

// A floor that rises by `mib`, and is done with that by `settled_hour`.
data Settling { kind: Harmless, mib: F64, settled_hour: F64 }

fn draw_settling(edit rng: random.Rng, kind: Harmless, from_hour: F64, to_hour: F64) -> Settling {
  Settling {
    kind,
    mib: pick(edit rng, [2.0, 10.0, 30.0, 100.0, 1000.0]),
    settled_hour: between(edit rng, from_hour, to_hour),
  }
}

fn Settling.floor_mib(self, hour: F64) -> F64 {
  share = match @kind {
    :flat => 0.0
    :step => if hour < @settled_hour { 0.0 } else { 1.0 }
    :capped_cache => min(hour / @settled_hour, 1.0)
    :tapering_cache => 1.0 - (-4.0 * hour / @settled_hour).exp()  // It's then 98% full.
  }

  500.0 + @mib * share
}

test "a flat floor, a warm cache and a single step are never called leaks" {
  var rng = random.new(each(0..250))
  (kind, teeth) = (each(Harmless.all), draw_any_watch(edit rng))

  // A step may come at any time, but a cache that has only just filled can't be told from a leak.
  latest = if kind == :step { teeth.hours } else { 0.7 * teeth.hours }
  floor = draw_settling(edit rng, kind, 0.01 * teeth.hours, latest)
  samples = sawtooth(teeth, hour => floor.floor_mib(hour))
  criteria = Criteria { required_cycles: 8 + 4 * rng.below(2), tolerance: 64 << rng.below(7) }
  expect assess(samples, criteria).verdict != :leak
  expect assess(samples, criteria, has_ended: true).verdict != :leak
}

// What the cleanups do once a cache is full. The major ones run only while it's filling.
type Afterward = cleanups_go_on | cleanups_stop | major_cleanups_stop

test "a cache that has plainly stopped filling is never called a leak, whatever the cleanups do" {
  var rng = random.new(each(0..100))
  afterward = each(Afterward.all)
  cycle_count = between(edit rng, 200.0, 400.0)
  teeth = draw_rough_teeth(edit rng, cycle_count, between(edit rng, 30.0, 1800.0))
  latest_share = if afterward == :cleanups_go_on { 0.98 } else { 0.8 }
  full_hour = teeth.hours * between(edit rng, latest_share - 0.3, latest_share)

  // Had it gone on filling, it would have gained well over a tooth since.
  rate = between(edit rng, 150.0, 600.0) / (teeth.hours - full_hour)
  var samples = sawtooth(teeth, hour => {
    has_majors = afterward == :major_cleanups_stop and hour < full_hour
    promoted = if has_majors { (14.0 * hour / full_hour).floor_mod(1.0) } else { 0.0 }
    500.0 + rate * (min(hour, full_hour) + promoted * full_hour / 3.0)
  })

  if afterward == :cleanups_stop {
    full = samples.partition_point(sample => hour_of(sample) < full_hour)
    resting_kib = samples[full].held_kib
    for edit sample in samples[full..] { sample.held_kib = resting_kib }
  }

  expect assess(samples, Criteria {}).verdict != :leak
  if full_hour < 0.8 * teeth.hours {
    expect assess(samples, Criteria {}, has_ended: true).verdict != :leak
  }
}

test "a long watch clears a flat floor, a cache or a step, if they settled early in it" {
  var rng = random.new(each(0..60))
  (kind, teeth) = (each(Harmless.all), draw_long_watch(edit rng))
  floor = draw_settling(edit rng, kind, 0.01 * teeth.hours, 0.3 * teeth.hours)
  expect assess(sawtooth(teeth, hour => floor.floor_mib(hour)), Criteria {}).verdict == :no_leak
}

test "a long watch finds a steady leak, and no watch clears one" {
  var rng = random.new(each(0..150))
  (long, brief) = (draw_long_watch(edit rng), draw_any_watch(edit rng))
  rate = between(edit rng, 2.0, 15.0)
  expect assess(sawtooth(long, hour => 500.0 + rate * hour), Criteria {}).verdict == :leak
  expect assess(sawtooth(brief, hour => 500.0 + rate * hour), Criteria {}).verdict != :no_leak
}

test "a stretch that's a leak by itself is never cleared by the flat floor before it" {
  var rng = random.new(each(0..100))
  (leaking_cycles, flat_cycles) = (between(edit rng, 20.0, 60.0), between(edit rng, 20.0, 1500.0))
  teeth =
    draw_rough_teeth(edit rng, flat_cycles + leaking_cycles, between(edit rng, 1200.0, 2400.0))
  (began, rate) = (flat_cycles * teeth.cycle_seconds / 3600.0, between(edit rng, 3.0, 10.0))
  samples = sawtooth(teeth, hour => 500.0 + rate * max(hour - began, 0.0))
  leaking = samples.filter(sample => hour_of(sample) >= began)
  expect assess(leaking, Criteria {}).verdict != :leak
    or assess(samples, Criteria {}).verdict != :no_leak
}

test "memory that has climbed far and stayed there is never cleared, whatever came before" {
  var rng = random.new(each(0..200))
  teeth = draw_long_watch(edit rng)
  (burst_from, burst_mib) = (between(edit rng, 0.0, teeth.hours), between(edit rng, 0.0, 3000.0))
  burst_hours = teeth.cycle_seconds / 3600.0 * between(edit rng, 0.2, 4.0)
  var samples = sawtooth(teeth, hour => {
    500.0 + if 0.0 < hour - burst_from < burst_hours { burst_mib } else { 0.0 }
  })

  // It then goes for ten cycles or more without a cleanup.
  (last, count) = (samples[samples.size - 1], 160 + rng.below(500))
  climb_kib = (400 + rng.below(3000)) * 1024
  for at in 1..=count {
    at_ms = last.at_ms + at * teeth.every_seconds * 1000
    samples.push(Sample { at_ms, held_kib: last.held_kib + climb_kib * at / count })
  }

  expect assess(samples, Criteria {}).verdict != :no_leak
  expect assess(samples, Criteria {}, has_ended: true).verdict != :no_leak
}

test "a long watch clears a flat floor under major and minor teeth, wherever in them it ends" {
  var rng = random.new(each(0..40))
  teeth = Teeth {
    hours: between(edit rng, 40.0, 50.0),
    cycle_seconds: 225.0,
    height_mib: between(edit rng, 20.0, 400.0),
    every_seconds: 15,
  }

  major_mib = between(edit rng, 80.0, 400.0)
  samples = sawtooth(teeth, hour => 500.0 + major_mib * hour.floor_mod(1.0))
  expect assess(samples, Criteria { tolerance: 4096 }).verdict == :no_leak
  expect assess(samples, Criteria { tolerance: 4096 }, has_ended: true).verdict == :no_leak
}

// Two watches that add to one recording, with a gap between them.
data TwoWatches { teeth: Teeth, gap_from_hour: F64, gap_hours: F64 }

fn draw_two_watches(edit rng: random.Rng, take teeth: Teeth) -> TwoWatches {
  gap_hours = teeth.hours * pick(edit rng, [0.3, 1.0, 2.0, 5.0])
  TwoWatches {
    gap_from_hour: teeth.hours * between(edit rng, 0.1, 0.95),
    teeth: Teeth { ..teeth, hours: teeth.hours + gap_hours },
    gap_hours,
  }
}

fn TwoWatches.verdict_on(self, floor_mib: fn(F64) -> F64) -> Verdict {
  samples = with_gap(sawtooth(@teeth, floor_mib), @gap_from_hour, @gap_from_hour + @gap_hours)
  assess(samples, Criteria {}).verdict
}

test "a single step between two watches is never called a leak" {
  var rng = random.new(each(0..1000))
  teeth = draw_any_watch(edit rng)
  watches = draw_two_watches(edit rng, teeth)
  step = draw_settling(edit rng, :step, watches.gap_from_hour, watches.gap_from_hour)
  expect watches.verdict_on(hour => step.floor_mib(hour)) != :leak
}

test "a flush in or near a gap never clears a floor that has climbed ever since" {
  var rng = random.new(each(0..500))
  teeth = draw_any_watch(edit rng)
  watches = draw_two_watches(edit rng, teeth)
  rate = pick(edit rng, [2.0, 5.0, 20.0])

  // A flush is hardest to see if it's about what the floor gained during the gap.
  flush_mib = rate * watches.gap_hours * between(edit rng, 0.5, 1.2)
  gap_end = watches.gap_from_hour + watches.gap_hours
  near = teeth.hours * between(edit rng, 0.0, 0.04)
  flush_hour = each(watches.gap_from_hour - near, gap_end, gap_end + near)
  expect watches.verdict_on(hour => 9000.0 + rate * hour + flush_at(hour, flush_hour, flush_mib))
    != :no_leak
}

test "a flush just after a gap isn't taken for the end of a brief burst" {
  watches = TwoWatches { teeth: small_teeth(96.0), gap_from_hour: 31.0, gap_hours: 55.0 }

  // The faster climb shows in the lows since the flush. The slower one is lost in their blur.
  (rate, mib, expected) = each((1.5, 85.0, Doubt.turned_up), (1.2, 68.0, Doubt.lull))
  verdict = watches.verdict_on(hour => 500.0 + rate * hour + flush_at(hour, 86.9, mib))
  expect verdict is :unsure(doubt, _) and doubt == expected
}

test "major teeth on a flat floor are never a leak, once a watch has seen the top of one" {
  var rng = random.new(each(0..150))
  (tooth_count, lows_in_tooth) = (3 + rng.below(10), between(edit rng, 40.0, 80.0))
  cycle_count = (F64(tooth_count) - between(edit rng, 0.04, 0.3)) * lows_in_tooth
  teeth = draw_rough_teeth(edit rng, cycle_count, 3600.0 / lows_in_tooth)

  // A tooth takes an hour. All of the first and the last is watched, and a part of each other one.
  seen = List.filled_by(tooth_count, at => {
    if 0 < at < tooth_count - 1 { between(edit rng, 0.3, 1.0) } else { 1.0 }
  })

  mib = between(edit rng, 300.0, 1000.0)
  samples = sawtooth(teeth, hour => 500.0 + mib * hour.floor_mod(1.0)).filter(sample => {
    F64(sample.at_ms % 3_600_000) / 3_600_000.0 <= seen[sample.at_ms / 3_600_000]
  })

  expect assess(samples, Criteria {}).verdict != :leak
}

test "a gap doesn't keep a long watch from its verdict" {
  var rng = random.new(each(0..60))
  teeth = draw_long_watch(edit rng)
  watches = draw_two_watches(edit rng, teeth)
  expect watches.verdict_on(_ => 500.0) == :no_leak
  expect watches.verdict_on(hour => 500.0 + 5.0 * hour) == :leak
}

test "a doubt about a gap asks for time by what was watched, and that settles it" {
  rate = each(0.0, 5.0)
  var watches = TwoWatches {
    teeth: Teeth { hours: 169.5, every_seconds: 30, floor_noise_mib: 1.0 },
    gap_from_hour: 1.0,
    gap_hours: 168.0,
  }

  expect watches.verdict_on(_ => 500.0) is :unsure(:lull, wait) and 12h < wait < 14h
  for _ in 0..4 {
    :unsure(_, more) = watches.verdict_on(hour => 500.0 + rate * hour) else break
    watches.teeth.hours += more.float_seconds() / 3600.0
  }

  verdict = watches.verdict_on(hour => 500.0 + rate * hour)
  expect verdict == if rate > 0.0 { :leak } else { :no_leak }
}

test "the time to watch is the same, however long ago an earlier brief watch was" {
  var rng = random.new(each(0..100))
  teeth = draw_any_watch(edit rng)
  floor = draw_settling(edit rng, each(Harmless.all), 0.01 * teeth.hours, 2.0 * teeth.hours)
  (flush_hour, flush_mib) = (between(edit rng, 0.0, teeth.hours), pick(edit rng, [0.0, 200.0]))
  samples = sawtooth(teeth, hour => floor.floor_mib(hour) + flush_at(hour, flush_hour, flush_mib))
  waits = [2, 365].map(days => {
    later = samples[2..].map(sample => Sample { ..sample, at_ms: sample.at_ms + days * 86_400_000 })
    verdict = assess(samples[..2] + later, Criteria {}).verdict
    if verdict is :unsure(_, wait) { wait.float_seconds() } else { 0.0 }
  })

  expect waits[0].is_near(waits[1], 1.0)
}

test "with too few cycles, the time that it asks for is enough, whenever the next watch begins" {
  var rng = random.new(each(0..300))
  teeth = draw_rough_teeth(edit rng, 100.0, between(edit rng, 30.0, 1800.0))
  whole = sawtooth(teeth, _ => 500.0)
  first = whole[..(F64(whole.size) * between(edit rng, 0.05, 0.128)).to_int_clamped()]
  :unsure(:too_few_cycles, wait) = assess(first, Criteria {}).verdict else panic("it has 3 to 11")
  later = whole[first.size + rng.below(whole.size / 2)..]
  second = later.filter(sample => sample.at_ms <= later[0].at_ms + wait.ms())
  expect assess(first + second, Criteria {}).cycles.size >= 12
}

test "a recording with any pauses in it gets a verdict and a range" {
  var rng = random.new(each(0..500))
  var samples = List<Sample>(), at_ms = 0
  (every_ms, rise_kib) = (1 << rng.below(20), rng.below(3) << rng.below(30))
  for tooth in 0..12 + rng.below(30) {
    if rng.below(10) == 0 { at_ms += 1 << rng.below(43) }
    low_kib = tooth * rise_kib + rng.below(1 << rng.below(8))
    for part in 0..8 {
      at_ms += every_ms
      samples.push(Sample { at_ms, held_kib: low_kib + part * (rise_kib + 4096) })
    }
  }

  assessment = assess(samples, Criteria { required_cycles: 8, tolerance: 1 << rng.below(40) })
  expect assessment.cycles.size < 8
    or (assessment.trend is some(trend) and trend.growth.low() <= trend.growth.high())
    or assessment.verdict is :unsure(:just_fell, _)
}

test "a floor that sinks faster than the tolerance is never cleared, after a flush or not" {
  var rng = random.new(each(0..300))
  teeth = draw_any_watch(edit rng)
  rate = pick(edit rng, [1.5, 3.0, 20.0])
  (flush_hour, flush_mib) = (between(edit rng, 0.0, teeth.hours), pick(edit rng, [0.0, 500.0]))
  samples = sawtooth(teeth, hour => 9000.0 - rate * hour + flush_at(hour, flush_hour, flush_mib))
  expect assess(samples, Criteria {}).verdict is :unsure(_, _)
  expect assess(samples, Criteria {}, has_ended: true).verdict is :unsure(_, _)
}

test "a sinking floor isn't cleared by a step up between two watches" {
  var rng = random.new(each(0..300))
  teeth = draw_any_watch(edit rng)
  watches = draw_two_watches(edit rng, teeth)
  rate = pick(edit rng, [2.0, 5.0, 20.0])
  step_mib = rate * watches.teeth.hours * between(edit rng, 0.5, 1.2)
  verdict = watches.verdict_on(hour => {
    9000.0 - rate * hour + if hour > watches.gap_from_hour { step_mib } else { 0.0 }
  })

  expect verdict != :no_leak
}

test "a long watch clears a floor that sank early in it, or that sinks within the tolerance" {
  var rng = random.new(each(0..60))
  (kind, teeth) = (each(Harmless.all), draw_long_watch(edit rng))
  floor = draw_settling(edit rng, kind, 0.01 * teeth.hours, 0.3 * teeth.hours)
  rate = pick(edit rng, [0.0, 0.3])
  samples = sawtooth(teeth, hour => 3000.0 - floor.floor_mib(hour) - rate * hour)
  expect assess(samples, Criteria {}).verdict == :no_leak
}

// Memory that's taken at an even rate, held, and given back at an even rate.
data Hump { from_hour: F64, rise_hours: F64, hold_hours: F64, fall_hours: F64, mib: F64 }

fn Hump.end_hour(self) -> F64 { @from_hour + @rise_hours + @hold_hours + @fall_hours }

fn Hump.mib_at(self, hour: F64) -> F64 {
  if not (@from_hour < hour < @end_hour()) { return 0.0 }
  (risen, left) = ((hour - @from_hour) / @rise_hours, (@end_hour() - hour) / @fall_hours)
  @mib * min(min(risen, left), 1.0)
}

// A leak that has long since regained a flush, and a brief burst that came before that flush.
data BurstStory { teeth: Teeth, rate: F64, flush_hour: F64, flush_mib: F64, burst: Hump }

fn draw_burst_story(edit rng: random.Rng) -> BurstStory {
  hours = between(edit rng, 48.0, 96.0)
  cycle_count = pick(edit rng, [200.0, 400.0, 1500.0])
  teeth = draw_rough_teeth(edit rng, cycle_count, hours * 3600.0 / cycle_count)
  (rate, length) = (between(edit rng, 5.0, 15.0), hours * between(edit rng, 0.025, 0.055))
  (rise_share, fall_share) = (pick(edit rng, [0.001, 0.15]), pick(edit rng, [0.001, 0.15]))
  BurstStory {
    teeth,
    rate,
    flush_hour: hours * between(edit rng, 0.25, 0.4),
    flush_mib: rate * hours * between(edit rng, 0.2, 0.35),
    burst: Hump {
      from_hour: hours * between(edit rng, 0.05, 0.15),
      rise_hours: length * rise_share,
      hold_hours: length * (1.0 - rise_share - fall_share),
      fall_hours: length * fall_share,
      mib: between(edit rng, 2000.0, 9000.0),
    },
  }
}

// The burst moves once in each cycle, between cleanups, since a steep slope would hide them.
fn BurstStory.samples(self) -> List<Sample> {
  cycle_hours = @teeth.cycle_seconds / 3600.0
  sawtooth(@teeth, hour => {
    burst_mib = @burst.mib_at((hour / cycle_hours).round() * cycle_hours)
    500.0 + @rate * hour + burst_mib + flush_at(hour, @flush_hour, @flush_mib)
  })
}

test "a brief burst early in the watch doesn't hide a leak, with a flush or without" {
  var rng = random.new(each(0..100))
  var story = draw_burst_story(edit rng)
  story.flush_mib *= each(1.0, 0.0)
  expect assess(story.samples(), Criteria {}).verdict == :leak
}

type NoBurst = climbs_gradually | sinks_gradually | lasts_long | rises_in_gap | falls_in_gap

test "a leak has to pass any earlier height that wasn't a brief burst" {
  var rng = random.new(each(0..40))
  var story = draw_burst_story(edit rng)
  (kind, hours, burst) = (each(NoBurst.all), story.teeth.hours, story.burst)
  cycle_hours = story.teeth.cycle_seconds / 3600.0
  slope = Hump { ..burst, rise_hours: 0.001, hold_hours: 0.0, fall_hours: 0.001 }
  slope_hours = hours * between(edit rng, 0.035, 0.06)
  story.burst = match kind {
    :climbs_gradually => Hump { ..slope, rise_hours: slope_hours }
    :sinks_gradually => Hump { ..slope, fall_hours: slope_hours }
    :lasts_long => Hump { ..slope, hold_hours: hours / 16.0 + 3.0 * cycle_hours }
    :rises_in_gap | :falls_in_gap => Hump { ..slope, hold_hours: hours * 0.05 }
  }

  edge_hour = if kind == :rises_in_gap { burst.from_hour } else { story.burst.end_hour() }
  gap_hours = if kind is :rises_in_gap | :falls_in_gap { 2.5 * cycle_hours } else { 0.0 }
  samples = with_gap(story.samples(), edge_hour - gap_hours / 2.0, edge_hour + gap_hours / 2.0)
  expect assess(samples, Criteria {}).verdict is :unsure(_, _)
}

// Which cleanups stop. If all do, a few may come again at the end, and leave memory where it is.
type Stopping = major_ones | all_for_good | all_for_a_while

test "old cycles never clear memory that has since climbed over a tooth above their peaks" {
  var rng = random.new(each(0..100))
  (stopping, stop_hour) = (each(Stopping.all), between(edit rng, 340.0, 500.0))
  major_mib = if stopping == :major_ones { between(edit rng, 60.0, 200.0) } else { 0.0 }

  // A tooth is at most 40 MiB more than the major one, so this is well over one above the peaks.
  climb_mib = (major_mib + 40.0) * between(edit rng, 2.4, 3.5)
  climb_hours = between(edit rng, 30.0, 300.0)
  teeth = draw_rough_teeth(edit rng, stop_hour + climb_hours + 3.5, 3600.0)
  floor = sawtooth(teeth, hour => {
    500.0
      + if hour < stop_hour {
        major_mib * ((hour - stop_hour) / 24.0).floor_mod(1.0)
      } else {
        climb_mib * (hour - stop_hour) / climb_hours
      }
  })

  samples = floor.map(sample => {
    share = (hour_of(sample) - stop_hour) / climb_hours
    is_bare =
      share > 0.0 and (stopping == :all_for_good or (stopping == :all_for_a_while and share < 1.0))
    if is_bare {
      graphs.sample(sample.at_ms / 1000, 500.0 + climb_mib * share)
    } else {
      sample
    }
  })

  expect assess(samples, Criteria {}).verdict != :no_leak
  expect assess(samples, Criteria {}, has_ended: true).verdict != :no_leak
}

test "a floor that creeps up within the tolerance is cleared, however many teeth that adds up to" {
  var rng = random.new(each(0..30))
  cycle_count = between(edit rng, 300.0, 1000.0)
  (teeth, rate) = (draw_rough_teeth(edit rng, cycle_count, 3600.0), between(edit rng, 0.3, 0.9))
  expect assess(sawtooth(teeth, hour => 500.0 + rate * hour), Criteria {}).verdict == :no_leak
}

// How a flush can be left with no complete cycle to show it.
type Unseen = in_gap | soon_after_gap | in_gap_under_major_teeth | under_major_teeth

test "the cycles before a flush give no verdict, whatever little has been seen since" {
  var rng = random.new(each(0..50))
  (kind, rate_before) = (each(Unseen.all), each(0.0, 3.0))
  major_mib = if kind is :in_gap | :soon_after_gap { 0.0 } else { 100.0 }
  (flush_hour, flush_mib) = (between(edit rng, 350.0, 400.0).floor(), pick(edit rng, [60.0, 500.0]))

  // In the last case, it's too soon for the lows to have risen as they do in a major tooth.
  (hours_since, rate) = if kind == :under_major_teeth {
    (between(edit rng, 1.5, 2.0), 1.5)
  } else {
    (between(edit rng, 0.5, 100.0), pick(edit rng, [0.0, 1.5, 4.0]))
  }

  teeth = draw_rough_teeth(edit rng, flush_hour + hours_since, 3600.0)
  low_mib = 900.0 + rate_before * (flush_hour - 48.0) - flush_mib
  whole = sawtooth(teeth, hour => {
    if hour >= flush_hour { return low_mib + rate * (hour - flush_hour) }
    900.0 + rate_before * hour + major_mib * (hour / 24.0).floor_mod(1.0)
  })

  gap_end = flush_hour - if kind == :soon_after_gap { 0.5 } else { 0.0 }
  gap_hours = if kind == :under_major_teeth { 0.0 } else { pick(edit rng, [2.0, 6.0, 20.0]) }
  samples = with_gap(whole, gap_end - gap_hours, gap_end).map(sample => {
    hour = hour_of(sample)
    if hour < flush_hour or major_mib > 0.0 { return sample }
    graphs.sample(sample.at_ms / 1000, low_mib + rate * (hour - flush_hour))
  })

  expect assess(samples, Criteria {}).verdict is :unsure(_, _)

  // With a period, the major teeth are the swing, so the minor cycles since can give a verdict.
  if kind != :in_gap_under_major_teeth or hours_since < 24.0 {
    expect assess(samples, Criteria { period: 24h }).verdict is :unsure(_, _)
  }
}

test "a brief second watch at the old level takes no verdict away" {
  var rng = random.new(each(0..60))
  (first, rate) = (draw_long_watch(edit rng), each(0.0, 5.0))
  (gap_hours, second_hours) = (between(edit rng, 1.0, 3.0), between(edit rng, 0.1, 1.0))
  watches = TwoWatches {
    teeth: Teeth { ..first, hours: first.hours + gap_hours + second_hours },
    gap_from_hour: first.hours,
    gap_hours,
  }

  expect watches.verdict_on(hour => 500.0 + rate * hour)
    == if rate > 0.0 { :leak } else { :no_leak }
}

test "the cycles before a flush don't clear a climb since, though its few new lows are as high" {
  var rng = random.new(each(0..50))
  (flush_hour, rate) = (between(edit rng, 100.0, 400.0).floor(), pick(edit rng, [4.0, 20.0]))
  (bare_hours, gap_hours) = (between(edit rng, 20.0, 60.0).floor(), each(0.0, 3.0))
  teeth = draw_rough_teeth(edit rng, flush_hour + bare_hours + between(edit rng, 1.5, 3.5), 3600.0)
  whole = sawtooth(teeth, hour => {
    2000.0 + if hour < flush_hour { 0.0 } else { rate * (hour - flush_hour - bare_hours - 1.0) }
  })

  samples = with_gap(whole, flush_hour - gap_hours, flush_hour).map(sample => {
    hour = hour_of(sample)
    if not (0.0 <= hour - flush_hour < bare_hours) { return sample }
    graphs.sample(sample.at_ms / 1000, 2000.0 + rate * (hour - flush_hour - bare_hours - 1.0))
  })

  expect assess(samples, Criteria {}).verdict != :no_leak
}
