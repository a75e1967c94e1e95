// Tells whether a floor keeps coming back down to one level, whatever it does in between.
import ./cycles { Cycle }
import ./periods { Period, whole_periods }
import ./series { Sample }

// Every whole period since the first reading has a low at the level of the lowest of all.
pub spec fn comes_back_each_period(samples: [Sample], cycles: [Cycle], period: Period) -> Bool {
  every number in 0..period_count(samples, period) {
    any cycle in cycles {
      period_number(samples, cycle.end, period) == number
        and every other in cycles { samples[cycle.end].held_kib <= samples[other.end].held_kib }
    }
  }
}

// Whether the floor has been within `near_kib` of its lowest since the last whole period began.
pub fn has_come_back(samples: [Sample], cycles: [Cycle], period: Period, near_kib: Size) -> Bool {
  claim if comes_back_each_period(samples, cycles, period) { result }

  last = period_count(samples, period) - 1
  if last < 0 { return true }

  lowest = cycles.min_by(cycle => samples[cycle.end].held_kib) else return false
  cycles.any(cycle => {
    period_number(samples, cycle.end, period) >= last
      and samples[cycle.end].held_kib <= samples[lowest.end].held_kib + near_kib
  })
}

// Gaps count here, since periods go by elapsed time.
fn period_count(samples: [Sample], period: Period) -> Int {
  whole_periods(Duration.from_ms(samples[samples.size - 1].at_ms - samples[0].at_ms), period)
}

fn period_number(samples: [Sample], at: Int, period: Period) -> Int {
  (samples[at].at_ms - samples[0].at_ms) * 1000 / period.micros()
}
