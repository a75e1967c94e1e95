// How the whole of a series can hold back a verdict that went by only its latest cycles.
part of verdict

// What came before the stretch can hold its verdict back, but gives none and changes nothing else.
fn check_before_stretch(
  take found: Assessment,
  samples: [Sample],
  criteria: Criteria,
) -> Assessment {
  claim identical(result, Assessment { ..found, verdict: result.verdict })
  claim result.verdict == found.verdict
    or (found.verdict is :leak and result.verdict is :unsure(:came_back | :may_be_tooth, _))
    or (found.verdict is :no_leak and result.verdict is :unsure(:may_be_stair, _))
  claim is_no_leak_if_it_comes_back(
    result.verdict,
    samples,
    find_cycles(samples, criteria.min_drop, criteria.period),
    criteria,
  )

  if found.verdict is :unsure(_, _) { return found }

  cycles = find_cycles(samples, criteria.min_drop, criteria.period)
  length = trend_length(found, in_stretch(samples, criteria.last))
  doubted = if found.verdict == :leak {
    came_back_lately(samples, cycles, criteria)
      else may_be_tooth(find_sawtooth(samples, length, criteria), samples)
  } else {
    may_be_stair(samples, cycles, length, criteria)
  }

  Assessment { ..found, verdict: doubted else found.verdict }
}

// With no stretch, the range may still come from just one tooth or one stair. But all the teeth are
// being judged, so it's a leak if their lows keep climbing.
fn check_past(take found: Assessment, samples: [Sample], criteria: Criteria) -> Assessment {
  claim identical(result, Assessment { ..found, verdict: result.verdict })
  claim result.verdict == found.verdict
    or (found.verdict is :leak and result.verdict is :unsure(:may_be_tooth, _))
    or (found.verdict is :no_leak and result.verdict is :unsure(:may_be_stair, _))

  if found.verdict is :unsure(_, _) { return found }

  length = trend_length(found, samples)
  doubted = if found.verdict == :leak {
    sawtooth = find_sawtooth(samples, length, criteria) else return found
    if sawtooth.keeps_climbing(criteria.tolerance) { return found }
    may_be_tooth(sawtooth, samples)
  } else {
    may_be_stair(samples, found.cycles, length, criteria)
  }

  Assessment { ..found, verdict: doubted else found.verdict }
}

// The time that the cycles behind a verdict's range took.
fn trend_length(found: Assessment, judged: [Sample]) -> Duration {
  count = found.trend?.cycle_count else panic("a verdict has a range")
  usual_cycle_time(judged, found.cycles.last_items(count)) * count
}

// The series' periods begin at other times than the stretch's, and it may come back in each of
// those.
fn came_back_lately(samples: [Sample], cycles: [Cycle], criteria: Criteria) -> Verdict? {
  period = try criteria.period
  is_back = has_come_back(samples, cycles, period, tolerated_kib(criteria, period))
  if is_back { :unsure(:came_back, as_wait(period)) } else { none }
}

fn may_be_tooth(sawtooth: Sawtooth?, samples: [Sample]) -> Verdict? {
  :unsure(:may_be_tooth, as_wait(try sawtooth?.time_left(samples)))
}

fn may_be_stair(
  samples: [Sample],
  cycles: [Cycle],
  length: Duration,
  criteria: Criteria,
) -> Verdict? {
  hours = try hours_left_on_stair(samples, cycles, length, criteria)
  :unsure(:may_be_stair, as_wait(from_hours(hours)))
}
