// The cycles behind a range may be just one tooth or one stair of a longer story. So the whole
// series can hold a verdict back, but it gives none and changes nothing else.
import /src/assessment { Assessment, Verdict, as_wait }
import /src/criteria { Criteria }
import /src/cycles { find_cycles, usual_cycle_time }
import /src/promises { is_no_leak_if_it_comes_back }
import /src/series { Sample }
import /src/stretch { in_stretch, is_cut, stretch_start }
import ./comeback { has_come_back }
import ./stairs { may_be_stair }
import ./teeth { may_be_tooth }

pub fn check_whole_series(
  take found: Assessment,
  samples: [Sample],
  criteria: Criteria,
) -> Assessment {
  require samples.size > 0

  claim identical(result, Assessment { ..found, verdict: result.verdict })
  claim result.verdict == found.verdict
    or (found.verdict is :leak and result.verdict is :unsure(:may_be_tooth, _))
    or (found.verdict is :no_leak and result.verdict is :unsure(:may_be_stair, _))
    or (found.verdict is :leak
      and result.verdict is :unsure(:came_back, _)
      and criteria.period is not none
      and stretch_start(samples, criteria.last) > 0)
  claim if stretch_start(samples, criteria.last) > 0 {
    cycles = find_cycles(samples, criteria.min_drop, criteria.period)
    is_no_leak_if_it_comes_back(result.verdict, samples, cycles, criteria)
  }

  if found.verdict is :unsure(_, _) { return found }

  // If no readings were cut off, the cycles are known, and so is whether they come back.
  was_cut = is_cut(samples, criteria.last)
  cycles = if was_cut {
    find_cycles(samples, criteria.min_drop, criteria.period)
  } else {
    found.cycles
  }

  length = trend_length(found, in_stretch(samples, criteria.last))
  doubted: Verdict? = if found.verdict == :no_leak {
    may_be_stair(samples, cycles, length, criteria)
  } else if was_cut
      and criteria.period is some(period)
      and has_come_back(samples, cycles, period, criteria.tolerance) {
    :unsure(:came_back, as_wait(period))
  } else {
    may_be_tooth(samples, length, criteria)
  }

  Assessment { ..found, verdict: doubted else found.verdict }
}

// The time that the cycles behind a verdict's range took.
fn trend_length(found: Assessment, judged: [Sample]) -> Duration {
  count = found.trend?.cycle_count else panic("a verdict has a range")
  usual_cycle_time(judged, found.cycles.last_items(count)) * count
}
