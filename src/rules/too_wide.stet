// A growth range that takes in an end of the tolerance tells nothing. A longer watch narrows it.
import /src/assessment { Verdict }
import /src/cycles { watched }
import /src/evidence { Evidence }
import /src/growth { Growth }
import /src/hours { from_hours, in_hours }

pub fn too_wide(evidence: Evidence, growth: Growth) -> Verdict {
  // It's only the floor since a fall that has to be watched for longer.
  since = evidence.since_fall()
  hours_since = in_hours(watched(evidence.samples)) * F64(since.size) / F64(evidence.floor.size)
  factor = watch_factor_to_settle(growth, evidence.tolerance())
  evidence.unsure(:imprecise, from_hours(hours_since * (factor - 1.0)))
}

// How many times as long the watch has to be for the range to clear the nearer end of the
// tolerance. A rate that's very near it might never do so.
pub fn watch_factor_to_settle(growth: Growth, tolerance: F64) -> F64 {
  growth.watch_factor_for(max((growth.rate.abs() - tolerance).abs(), tolerance / 2.0))
}
