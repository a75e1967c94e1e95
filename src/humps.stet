// A service with no cleanups has only its swing for cycles. If that has a hump in the morning and
// another in the evening, it's still one cycle.
import ./cycles { Cycle, are_complete }
import ./floor { as_point }
import ./hours { in_hours }
import ./periods { Period }
import ./series { Sample }
import ./traffic { Traffic, find_traffic }

// A cleanup makes the middle half of its fall within one of this many parts of a period.
const cleanup_parts = 96

// With no cleanups to follow, memory is its own floor.
pub fn traffic_in_readings(samples: [Sample], period: Period) -> Traffic? {
  find_traffic(samples.map(sample => as_point(sample, samples[0])), in_hours(period), 0.0)
}

pub fn swing_in_readings(samples: [Sample], period: Period?) -> F64 {
  traffic_in_readings(samples, period else return 0.0)?.swing.height_kib else 0.0
}

// Whether many of these cycles end in a slow ebb, and not in a cleanup.
pub fn are_humps(samples: [Sample], cycles: [Cycle], period: Period) -> Bool {
  3 * cycles.count(cycle => is_ebb(samples[cycle.peak..=cycle.end], period)) >= cycles.size
}

fn is_ebb(fall: [Sample], period: Period) -> Bool {
  (top, bottom) = (fall[0].held_kib, fall[fall.size - 1].held_kib)
  quarter = (top - bottom) / 4
  from =
    fall.find_last_where(sample => sample.held_kib >= top - quarter) else panic("the peak is one")
  to = fall.find_where(sample => sample.held_kib <= bottom + quarter) else panic("the low is one")
  to > from + 1 and Duration.from_ms(fall[to].at_ms - fall[from].at_ms) > period / cleanup_parts
}

// Joins the humps between one period's quiet hours and the next's.
pub fn join_humps(samples: [Sample], humps: [Cycle], period: Period, drop: Int) -> List<Cycle> {
  proved require are_complete(humps, samples, drop)

  claim are_complete(result, samples, drop)

  traffic = traffic_in_readings(samples, period) else return humps
  var cycles = List<Cycle>(), open: Cycle? = none
  for at, hump in humps {
    // The cycles so far and the open one are complete, and lie in order before the humps to come.
    invariant are_complete(cycles, samples, drop)
    invariant every cycle in cycles { at > 0 and cycle.end <= humps[at - 1].end }
    invariant if open is some(whole) {
      at > 0
        and whole.end == humps[at - 1].end
        and whole.start < whole.peak < whole.end
        and samples[whole.peak].held_kib - samples[whole.start].held_kib >= drop
        and samples[whole.peak].held_kib - samples[whole.end].held_kib >= drop
        and every cycle in cycles { cycle.end <= whole.start }
    }

    if open is some(earlier) and earlier.end == hump.start {
      is_higher = samples[hump.peak].held_kib > samples[earlier.peak].held_kib
      open = Cycle {
        start: earlier.start,
        peak: if is_higher { hump.peak } else { earlier.peak },
        end: hump.end,
      }
    } else {
      open = if is_quiet(samples, hump.start, traffic) { hump } else { none }
    }

    if open is some(whole)
        and is_quiet(samples, whole.end, traffic)
        and whole.length(samples) > period * 3 / 5 {
      cycles.push(whole)
      open = none
    }
  }

  cycles
}

fn is_quiet(samples: [Sample], at: Int, traffic: Traffic) -> Bool {
  traffic.swing.above_quietest(as_point(samples[at], samples[0]).hour)
    <= traffic.swing.height_kib / 4.0
}
