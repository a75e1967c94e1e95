// With a period, a floor that keeps coming back down to one level is no leak, whatever it does in
// between.
import /src/criteria { Tolerance }
import /src/cycles { Cycle }
import /src/hours { in_hours }
import /src/periods { Period, whole_periods }
import /src/series { Sample }

// Every whole period since the first reading has a low at the level of the lowest of all.
pub spec fn comes_back_each_period(samples: [Sample], cycles: [Cycle], period: Period) -> Bool {
  every number in 0..period_count(samples, period) {
    any cycle in cycles {
      period_number(samples, cycle.end, period) == number
        and every other in cycles { samples[cycle.end].held_kib <= samples[other.end].held_kib }
    }
  }
}

// Whether the floor has been near its lowest since the last whole period began. A leak raises even
// the lowest low of a period, by more than is tolerated in that time.
//
// `check_repeats` asks this of the cycles that were judged, and `check_whole_series` of all of
// them, whose periods begin at other times than a stretch's. Both then wait for one more period,
// but the first asks for a quarter more watching if that's longer.
pub fn has_come_back(
  samples: [Sample],
  cycles: [Cycle],
  period: Period,
  tolerance: Tolerance,
) -> Bool {
  claim if comes_back_each_period(samples, cycles, period) { result }

  last = period_count(samples, period) - 1
  if last < 0 { return true }

  near_kib: Size = (F64(tolerance) * in_hours(period)).to_int_clamped(0, 1 << 48)
  lowest = cycles.min_by(cycle => samples[cycle.end].held_kib) else return false
  cycles.any(cycle => {
    period_number(samples, cycle.end, period) >= last
      and samples[cycle.end].held_kib <= samples[lowest.end].held_kib + near_kib
  })
}

// Gaps count here, since periods go by elapsed time.
fn period_count(samples: [Sample], period: Period) -> Int {
  whole_periods(Duration.from_ms(samples[samples.size - 1].at_ms - samples[0].at_ms), period)
}

fn period_number(samples: [Sample], at: Int, period: Period) -> Int {
  (samples[at].at_ms - samples[0].at_ms) * 1000 / period.micros()
}
