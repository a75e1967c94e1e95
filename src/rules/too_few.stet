// A verdict needs enough cycles and periods, and needs them anew after a sudden fall. These rules
// ask for the time that the rest will take.
import /src/assessment { Assessment, Doubt, as_wait }
import /src/criteria { Criteria }
import /src/cycles { watched }
import /src/evidence { Evidence }
import /src/growth
import /src/hidden_fall { find_hidden_fall }
import /src/periods { has_three_periods, missing_time }
import /src/promises { waits_for_periods }

// The floor has too few cycles, in all or since its last sudden fall.
pub fn too_few_cycles(evidence: Evidence) -> Assessment {
  Evidence { samples, cycles, criteria, .. } = evidence

  // The second estimate is the larger if cleanups have stopped, or the watch has gaps.
  cycle_time = max(evidence.usual_cycle_time(), watched(samples) / (cycles.size + 2))
  doubt: Doubt = if evidence.fall is none { :too_few_cycles } else { :just_fell }
  seen = evidence.since_fall()
  Assessment {
    verdict: :unsure(doubt, as_wait(time_for_cycles(seen.size, cycle_time, criteria))),
    cycles,
    trend: if seen.size >= growth.min_points { evidence.trend(seen) } else { none },
  }
}

// A fall counts though the floor's own lows don't show it, and too few cycles have been seen since.
// Its wait differs from the one above in two ways. There were enough cycles for a verdict, so it
// trusts their usual time. And it adds the periods itself, which `check_repeats` does only for a
// fall that's in the floor.
pub fn check_hidden_fall(evidence: Evidence, take found: Assessment) -> Assessment {
  claim result.cycles == found.cycles
  claim identical(result, found)
    or (result.verdict is :unsure(:just_fell, _) and find_hidden_fall(evidence) is not none)
  claim found.verdict is not :unsure(_, _) or identical(result, found)

  if found.verdict is :unsure(_, _) { return found }
  low = find_hidden_fall(evidence) else return found

  seen = evidence.cycles.count(cycle => cycle.end >= low)
  for_cycles = time_for_cycles(seen, evidence.usual_cycle_time(), evidence.criteria)
  for_periods = if evidence.criteria.period is some(period) {
    missing_time(watched(evidence.samples, from: low), period) else 0s
  } else {
    0s
  }

  Assessment {
    verdict: :unsure(:just_fell, as_wait(max(for_cycles, for_periods))),
    cycles: found.cycles,
  }
}

// It allows for two more cycles than are missing. A new watch begins partway through one, and has
// to see memory rise after its last low.
fn time_for_cycles(seen: Int, cycle_time: Duration, criteria: Criteria) -> Duration {
  cycle_time * (criteria.required_cycles - seen) + cycle_time * 2
}

// `length` is the time that was watched.
pub fn check_periods(take found: Assessment, length: Duration, criteria: Criteria) -> Assessment {
  claim waits_for_periods(result.verdict, length, criteria)
  claim result.cycles == found.cycles
  claim identical(result, found)
    or (criteria.period is some(period) and not has_three_periods(length, period))

  period = criteria.period else return found
  missing = missing_time(length, period) else return found

  // The range, the shapes and any other doubt may be about nothing but the swing.
  for_cycles = if found.verdict is :unsure(:too_few_cycles, wait) { wait } else { 0s }
  Assessment {
    verdict: :unsure(:too_few_periods, as_wait(max(missing, for_cycles))),
    cycles: found.cycles,
  }
}
