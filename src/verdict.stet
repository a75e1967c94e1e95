// The steps from the readings of one series to a verdict.
//
//   1. `assess` picks the readings to judge: the stretch of `--last`, without any shutdown.
//   2. `weigh` finds their cycles, and measures the floor beneath those.
//   3. `judge_floor` looks for a leak, and otherwise tries to clear the floor. Only this step can
//      say "leak" or "no leak".
//   4. `weigh` puts that through five checks, any of which can turn it into "unsure".
//   5. `assess` does so with two more, which look beyond the readings that were judged.
//
// Each rule is in rules/, and the terms of the claims are in promises.stet or beside their rule.
import ./assessment { Assessment, as_wait }
import ./criteria { Criteria }
import ./cycles { are_complete, find_cycles, watched }
import ./evidence { Evidence }
import ./hidden_fall { find_hidden_fall }
import ./humps { swing_in_readings }
import ./promises {
  agrees_with_range, is_cleared_only_if_not_sinking, is_cleared_only_near_its_peaks,
  is_cleared_only_since_fall, is_measured_on_latest_lows, is_no_leak_if_it_comes_back, never_falls,
  waits_for_periods,
}
import ./rules/leak { find_leak, find_leak_since_fall, is_plain_leak }
import ./rules/lulls { check_lulls, find_lulls }
import ./rules/no_leak { has_plainly_settled, rule_out_leak }
import ./rules/peaks { check_peaks, ends_near_peaks }
import ./rules/repeats { check_repeats }
import ./rules/sinking { check_sinking }
import ./rules/too_few { check_hidden_fall, check_periods, too_few_cycles }
import ./rules/whole_series { check_whole_series }
import ./series { Sample }
import ./shapes { compare_shapes }
import ./shutdown { before_shutdown }
import ./stretch { in_stretch, stretch_start, watched_in_stretch }

// Judges the last stretch of a series as if the watch had begun there, or all of it if `criteria`
// gives no stretch. `has_ended` says that its process has exited.
pub fn assess(samples: [Sample], criteria: Criteria, has_ended: Bool = false) -> Assessment {
  require samples.size > 0

  claim are_complete(result.cycles, in_stretch(samples, criteria.last), criteria.min_drop)
  claim if result.cycles.size < criteria.required_cycles { result.verdict is :unsure(_, _) }
  claim agrees_with_range(result, criteria)
  claim is_cleared_only_if_not_sinking(result, criteria)
  claim is_cleared_only_since_fall(result, criteria)
  claim waits_for_periods(result.verdict, watched_in_stretch(samples, criteria.last), criteria)
  claim {
    stretch = in_stretch(samples, criteria.last)
    judged = if has_ended { before_shutdown(stretch, criteria) } else { stretch }
    is_no_leak_if_it_comes_back(result.verdict, judged, result.cycles, criteria)
      and is_cleared_only_near_its_peaks(result.verdict, judged, result.cycles)
  }

  // Coming back in each of the whole series' periods rules out a leak too.
  claim if stretch_start(samples, criteria.last) > 0 or not has_ended {
    cycles = find_cycles(samples, criteria.min_drop, criteria.period)
    is_no_leak_if_it_comes_back(result.verdict, samples, cycles, criteria)
  }

  // The cycles, the range and any verdict but "unsure" come from the stretch's readings alone. What
  // is claimed of `weigh` carries over, but for the two checks that follow it.
  claim {
    stretch = in_stretch(samples, criteria.last)
    alone = weigh(if has_ended { before_shutdown(stretch, criteria) } else { stretch }, criteria)
    counted = check_periods(alone, watched_in_stretch(samples, criteria.last), criteria)
    result.cycles == alone.cycles
      and (result.trend is none or identical(result.trend, alone.trend))
      and (result.verdict is :unsure(_, _) or result.verdict == alone.verdict)
      and identical(result, check_whole_series(counted, samples, criteria))
  }

  stretch = in_stretch(samples, criteria.last)
  judged = if has_ended { before_shutdown(stretch, criteria) } else { stretch }
  var found = weigh(judged, criteria)

  // Too few periods replaces any other doubt. A shutdown isn't judged, but it counts toward them.
  found = check_periods(found, watched_in_stretch(samples, criteria.last), criteria)
  check_whole_series(found, samples, criteria)
}

// Judges the readings, however few periods they cover.
fn weigh(samples: [Sample], criteria: Criteria) -> Assessment {
  require samples.size > 0

  claim are_complete(result.cycles, samples, criteria.min_drop)
  claim if result.cycles.size < criteria.required_cycles { result.verdict is :unsure(_, _) }
  claim agrees_with_range(result, criteria)
  claim is_cleared_only_if_not_sinking(result, criteria)
  claim is_cleared_only_since_fall(result, criteria)
  claim is_no_leak_if_it_comes_back(result.verdict, samples, result.cycles, criteria)
  claim is_cleared_only_near_its_peaks(result.verdict, samples, result.cycles)

  // The cycles, the fall and the range that those claims go by are the samples' own.
  claim result.cycles == find_cycles(samples, criteria.min_drop, criteria.period)
  claim if result.cycles.size > 0 { is_measured_on_latest_lows(result, samples, criteria) }

  // It isn't unsure when the evidence is plain, and it speaks of steps only if it found one up. A
  // period gives more reasons for doubt.
  claim if result.cycles.size >= criteria.required_cycles {
    evidence = Evidence(samples, result.cycles, criteria)
    is_plain = criteria.period is none and find_hidden_fall(evidence) is none
    is_near_peaks = ends_near_peaks(samples, result.cycles)
    (if is_plain and is_plain_leak(evidence) { result.verdict is :leak })
      and (if is_plain and has_plainly_settled(evidence) and is_near_peaks {
        result.verdict is :no_leak
      })
      and (if result.verdict is :unsure(:stepping, _) { evidence.sudden_rises().size > 0 })
  }

  // It says that the floor is sinking only if the whole range is below minus the tolerance.
  claim if result.verdict is :unsure(:sinking, _) {
    result.trend is some(trend) and trend.growth.high() < -F64(criteria.tolerance)
  }

  // With too few cycles, that's the reason that it gives.
  claim if result.cycles.size < criteria.required_cycles {
    result.verdict is :unsure(:no_cycles | :too_few_cycles | :just_fell, _)
  }

  // However steeply memory rises, it isn't called a leak if no cleanup was ever seen.
  claim if never_falls(samples) { result.verdict is not :leak }

  cycles = find_cycles(samples, criteria.min_drop, criteria.period)
  if cycles.is_empty() {
    swing_kib = swing_in_readings(samples, criteria.period)
    return Assessment { verdict: :unsure(:no_cycles, as_wait(watched(samples))), cycles, swing_kib }
  }

  // A cycle has a fall in it, so this memory doesn't only rise.
  prove samples[cycles[0].end].held_kib < samples[cycles[0].peak].held_kib

  evidence = Evidence(samples, cycles, criteria)
  var found = judge_floor(evidence)

  // A check keeps any doubt that it's given, so their order can't change whether there's a verdict.
  // But it does change the report, which has the reason, the range and the wait of the first doubt.
  // Only `check_repeats` may lengthen that wait.
  found = check_lulls(evidence, found)
  found = check_sinking(evidence, found)
  found = check_repeats(evidence, found)
  found = check_hidden_fall(evidence, found)
  found = check_peaks(evidence, found)
  evidence.describe(found)
}

// The verdict that the floor's shape and growth give, before any of the checks.
fn judge_floor(evidence: Evidence) -> Assessment {
  claim result.cycles == evidence.cycles
  claim agrees_with_range(result, evidence.criteria)
  claim if result.verdict is :leak | :no_leak {
    result.trend is some(trend) and evidence.is_latest(trend)
  }

  claim if result.verdict is :no_leak and result.trend is some(trend) {
    evidence.since_fall().size >= max(evidence.criteria.required_cycles, trend.cycle_count)
  }

  claim if evidence.cycles.size >= evidence.criteria.required_cycles and is_plain_leak(evidence) {
    result.verdict is :leak and result.trend?.cycle_count == evidence.floor.size
  }

  claim if evidence.cycles.size >= evidence.criteria.required_cycles
      and has_plainly_settled(evidence) {
    result.verdict is :no_leak
      and result.trend is some(trend)
      and trend.growth.low() >= -evidence.tolerance()
      and find_lulls(evidence.floor.last_items(trend.cycle_count)).is_empty()
  }

  claim if result.verdict is :unsure(:stepping, _) { evidence.sudden_rises().size > 0 }
  claim result.verdict is not :unsure(:sinking, _)
  claim if evidence.cycles.size < evidence.criteria.required_cycles {
    result.verdict is :unsure(:too_few_cycles | :just_fell, _)
  }

  required = evidence.criteria.required_cycles
  if evidence.cycles.size < required { return too_few_cycles(evidence) }

  contest = compare_shapes(evidence.floor)
  if find_leak(evidence, contest) is some(found) { return found }
  if evidence.fall is none { return rule_out_leak(evidence, contest) }

  // A sudden fall is no evidence that growth has stopped, so only the floor since can clear it.
  since = evidence.since_fall()
  if since.size < required { return too_few_cycles(evidence) }
  contest_since = compare_shapes(since)
  find_leak_since_fall(evidence, contest_since) else rule_out_leak(evidence, contest_since)
}
