// A service may free its memory as it shuts down. That's part of the restart, and no cleanup.
import ./criteria { Criteria }
import ./cycles { find_cycles, watched }
import ./series { Sample, last_readings }

// A shutdown takes no longer than this, or than an eighth of the watch if that's longer.
const slow_shutdown = 5m

// Leaves out the last fall of a series that has ended.
pub fn before_shutdown(samples: [Sample], criteria: Criteria) -> [Sample] {
  require samples.size > 0

  // It leaves out no complete cycle, and nothing that's higher than where it stops.
  claim result.size > 0 and result.is_prefix_of(samples)
  claim every cycle in find_cycles(samples, criteria.min_drop, criteria.period) {
    cycle.end < result.size
  }

  claim every at in result.size..samples.size {
    samples[at].held_kib <= result[result.size - 1].held_kib
  }

  earliest = samples.size - last_readings(samples, max(slow_shutdown, watched(samples) / 8)).size
  from = max(earliest, find_cycles(samples, criteria.min_drop, criteria.period).last()?.end else 0)
  top = samples[from..].find_max_by(sample => sample.held_kib) else panic("there are samples")
  samples[..=from + top]
}
