// What the verdict has to be on drawn floors, whatever the teeth above them are like. These come
// from seeds, since generated parameters lean to the ends of their ranges.
import random
import ./graphs { Teeth, pick, sawtooth }
import ./verdict { Criteria, Verdict, assess, assess_ended }

fn between(edit rng: random.Rng, low: F64, high: F64) -> F64 { low + rng.float() * (high - low) }

fn draw_teeth(edit rng: random.Rng, cycle_count: F64, period_seconds: F64) -> Teeth {
  Teeth {
    hours: cycle_count * period_seconds / 3600.0,
    period_seconds,
    height_mib: pick(edit rng, [20.0, 40.0]),
    floor_noise_mib: pick(edit rng, [0.0, 0.3, 1.5]),
    jitter_mib: pick(edit rng, [0.0, 0.2]),
    seed: rng.below(1000),
    every_seconds: (period_seconds / between(edit rng, 8.0, 16.0)).to_int_clamped(),
  }
}

// From barely enough cycles to plenty, over minutes or days.
fn draw_any_watch(edit rng: random.Rng) -> Teeth {
  cycle_count = pick(edit rng, [10.0, 14.0, 20.0, 30.0, 80.0]) * between(edit rng, 1.0, 1.4)
  period_seconds = between(edit rng, 30.0, 1800.0)
  draw_teeth(edit rng, cycle_count, period_seconds)
}

// Two days or more, which leaves no excuse for being unsure.
fn draw_long_watch(edit rng: random.Rng) -> Teeth {
  cycle_count = between(edit rng, 100.0, 150.0)
  period_seconds = between(edit rng, 1800.0, 2400.0)
  draw_teeth(edit rng, cycle_count, period_seconds)
}

type Harmless = flat | step | capped_cache | tapering_cache

// A floor that rises by `mib`, and is done with that by `settled_hour`.
data Settling { kind: Harmless, mib: F64, settled_hour: F64 }

fn draw_settling(edit rng: random.Rng, kind: Harmless, from_hour: F64, to_hour: F64) -> Settling {
  Settling {
    kind,
    mib: pick(edit rng, [2.0, 10.0, 30.0, 100.0, 1000.0]),
    settled_hour: between(edit rng, from_hour, to_hour),
  }
}

fn Settling.floor_mib(self, hour: F64) -> F64 {
  share = match @kind {
    :flat => 0.0
    :step => if hour < @settled_hour { 0.0 } else { 1.0 }
    :capped_cache => min(hour / @settled_hour, 1.0)
    :tapering_cache => 1.0 - (-4.0 * hour / @settled_hour).exp()  // It's then 98% full.
  }

  500.0 + @mib * share
}

test "a flat floor, a warm cache and a single step are never called leaks" {
  var rng = random.new(each(0..250))
  (kind, teeth) = (each(Harmless.all), draw_any_watch(edit rng))

  // A step may come at any time, but a cache that has only just filled can't be told from a leak.
  latest = if kind == :step { teeth.hours } else { 0.7 * teeth.hours }
  floor = draw_settling(edit rng, kind, 0.01 * teeth.hours, latest)
  samples = sawtooth(teeth, hour => floor.floor_mib(hour))
  criteria = Criteria { required_cycles: 8 + 4 * rng.below(2), tolerance: 64 << rng.below(7) }
  expect assess(samples, criteria).verdict != :leak
  expect assess_ended(samples, criteria).verdict != :leak
}

test "a long watch clears them, if they settled early in it" {
  var rng = random.new(each(0..60))
  (kind, teeth) = (each(Harmless.all), draw_long_watch(edit rng))
  floor = draw_settling(edit rng, kind, 0.01 * teeth.hours, 0.3 * teeth.hours)
  expect assess(sawtooth(teeth, hour => floor.floor_mib(hour)), Criteria {}).verdict == :no_leak
}

test "a long watch finds a steady leak, and no watch clears one" {
  var rng = random.new(each(0..150))
  (long, brief) = (draw_long_watch(edit rng), draw_any_watch(edit rng))
  rate = between(edit rng, 2.0, 15.0)
  expect assess(sawtooth(long, hour => 500.0 + rate * hour), Criteria {}).verdict == :leak
  expect assess(sawtooth(brief, hour => 500.0 + rate * hour), Criteria {}).verdict != :no_leak
}
