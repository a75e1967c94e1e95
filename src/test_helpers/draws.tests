// Draws the makings of a graph at random. These come from seeds, since generated parameters lean to
// the ends of their ranges.
import random
import ./graphs { Day, Teeth, teeth_every }

pub fn between(edit rng: random.Rng, low: F64, high: F64) -> F64 {
  low + rng.float() * (high - low)
}

pub fn pick(edit rng: random.Rng, choices: [F64]) -> F64 { choices[rng.below(choices.size)] }

pub fn draw_day(edit rng: random.Rng) -> Day { Day.all[rng.below(Day.all.size)] }

// Two to four teeth an hour, with about ten readings in each and no jitter.
pub fn draw_clean_teeth(edit rng: random.Rng, hours: F64, height_mib: F64 = 20.0) -> Teeth {
  length = 1s * [1800, 1730, 1200, 907][rng.below(4)]
  Teeth {
    ..teeth_every(length, hours),
    height_mib,
    floor_noise_mib: pick(edit rng, [0.0, 0.3, 1.5]),
    seed: rng.below(1000),
  }
}

// This many teeth of this length, with 8 to 16 readings in each, and perhaps some jitter.
pub fn draw_rough_teeth(edit rng: random.Rng, cycle_count: F64, cycle_seconds: F64) -> Teeth {
  Teeth {
    hours: cycle_count * cycle_seconds / 3600.0,
    cycle_seconds,
    height_mib: pick(edit rng, [20.0, 40.0]),
    floor_noise_mib: pick(edit rng, [0.0, 0.3, 1.5]),
    jitter_mib: pick(edit rng, [0.0, 0.2]),
    seed: rng.below(1000),
    every_seconds: (cycle_seconds / between(edit rng, 8.0, 16.0)).to_int_clamped(),
  }
}

// From barely enough cycles to plenty, over minutes or days.
pub fn draw_any_watch(edit rng: random.Rng) -> Teeth {
  cycle_count = pick(edit rng, [10.0, 14.0, 20.0, 30.0, 80.0]) * between(edit rng, 1.0, 1.4)
  cycle_seconds = between(edit rng, 30.0, 1800.0)
  draw_rough_teeth(edit rng, cycle_count, cycle_seconds)
}

// Two days or more, which leaves no excuse for being unsure.
pub fn draw_long_watch(edit rng: random.Rng) -> Teeth {
  cycle_count = between(edit rng, 100.0, 150.0)
  cycle_seconds = between(edit rng, 1800.0, 2400.0)
  draw_rough_teeth(edit rng, cycle_count, cycle_seconds)
}

pub type Harmless = flat | step | capped_cache | tapering_cache

// A floor that rises by `mib`, and is done with that by `settled_hour`.
pub data Settling { kind: Harmless, mib: F64, settled_hour: F64 }

pub fn draw_settling(
  edit rng: random.Rng,
  kind: Harmless,
  from_hour: F64,
  to_hour: F64,
) -> Settling {
  Settling {
    kind,
    mib: pick(edit rng, [2.0, 10.0, 30.0, 100.0, 1000.0]),
    settled_hour: between(edit rng, from_hour, to_hour),
  }
}

pub fn Settling.floor_mib(self, hour: F64) -> F64 {
  share = match @kind {
    :flat => 0.0
    :step => if hour < @settled_hour { 0.0 } else { 1.0 }
    :capped_cache => min(hour / @settled_hour, 1.0)
    :tapering_cache => 1.0 - (-4.0 * hour / @settled_hour).exp()  // It's then 98% full.
  }

  500.0 + @mib * share
}
