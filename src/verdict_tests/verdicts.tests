// Helpers for the tests in this folder, which give `assess` made-up readings.
import random
import /src/assessment { Assessment, Verdict }
import /src/criteria { Criteria }
import /src/series { Sample }
import /src/stretch { Length }
import /src/test_helpers/draws { between, pick }
import /src/test_helpers/graphs { Teeth, sawtooth, with_gap }
import /src/verdict { assess }

// A day of noisy teeth. A test that calls this runs once for each seed.
pub fn noisy_day() -> Teeth {
  Teeth { hours: 24.0, floor_noise_mib: 1.5, jitter_mib: 0.2, seed: each(0..4) }
}

pub fn verdict_on(teeth: Teeth, floor_mib: fn(F64) -> F64) -> Verdict {
  assess(sawtooth(teeth, floor_mib), Criteria {}).verdict
}

pub fn verdict_on_last(samples: [Sample], last: Length, period: Duration? = none) -> Verdict {
  assess(samples, Criteria { last, period }).verdict
}

// Two watches that add to one recording, with a gap between them.
pub data TwoWatches { teeth: Teeth, gap_from_hour: F64, gap_hours: F64 }

pub fn draw_two_watches(edit rng: random.Rng, take teeth: Teeth) -> TwoWatches {
  gap_hours = teeth.hours * pick(edit rng, [0.3, 1.0, 2.0, 5.0])
  TwoWatches {
    gap_from_hour: teeth.hours * between(edit rng, 0.1, 0.95),
    teeth: Teeth { ..teeth, hours: teeth.hours + gap_hours },
    gap_hours,
  }
}

pub fn TwoWatches.verdict_on(self, floor_mib: fn(F64) -> F64) -> Verdict {
  samples = with_gap(sawtooth(@teeth, floor_mib), @gap_from_hour, @gap_from_hour + @gap_hours)
  assess(samples, Criteria {}).verdict
}

pub fn holds_rate(assessment: Assessment, mib_an_hour: F64) -> Bool {
  assessment.trend is some(trend)
    and trend.growth.low() <= mib_an_hour * 1024.0 <= trend.growth.high()
}
