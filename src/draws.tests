// Draws the makings of a graph at random. These come from seeds, since generated parameters lean to
// the ends of their ranges.
import random
import ./graphs { Day, Teeth, teeth_every }

pub fn between(edit rng: random.Rng, low: F64, high: F64) -> F64 {
  low + rng.float() * (high - low)
}

pub fn pick(edit rng: random.Rng, choices: [F64]) -> F64 { choices[rng.below(choices.size)] }

pub fn draw_day(edit rng: random.Rng) -> Day { Day.all[rng.below(Day.all.size)] }

// Two to four teeth an hour, with about ten readings in each and no jitter.
pub fn draw_clean_teeth(edit rng: random.Rng, hours: F64, height_mib: F64 = 20.0) -> Teeth {
  length = 1s * [1800, 1730, 1200, 907][rng.below(4)]
  Teeth {
    ..teeth_every(length, hours),
    height_mib,
    floor_noise_mib: pick(edit rng, [0.0, 0.3, 1.5]),
    seed: rng.below(1000),
  }
}

// This many teeth of this length, with 8 to 16 readings in each, and perhaps some jitter.
pub fn draw_rough_teeth(edit rng: random.Rng, cycle_count: F64, cycle_seconds: F64) -> Teeth {
  Teeth {
    hours: cycle_count * cycle_seconds / 3600.0,
    cycle_seconds,
    height_mib: pick(edit rng, [20.0, 40.0]),
    floor_noise_mib: pick(edit rng, [0.0, 0.3, 1.5]),
    jitter_mib: pick(edit rng, [0.0, 0.2]),
    seed: rng.below(1000),
    every_seconds: (cycle_seconds / between(edit rng, 8.0, 16.0)).to_int_clamped(),
  }
}
