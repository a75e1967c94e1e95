// What an assessment promises, in terms that the claims use. None of this is built, and it's
// written apart from the code that it checks, so that one slip can't change both.
import ./allowance { allow_for_swing }
import ./assessment { Assessment, Verdict }
import ./criteria { Criteria }
import ./cycles { Cycle }
import ./growth { measure_growth }
import ./jumps
import ./periods { has_three_periods }
import ./rules/comeback { comes_back_each_period }
import ./series { Sample }

// A leak's whole range is above the tolerance, and comes from enough cycles. For no leak, none of
// the range is above it.
pub spec fn agrees_with_range(assessment: Assessment, criteria: Criteria) -> Bool {
  match assessment.verdict {
    :leak => assessment.trend is some(trend)
      and trend.cycle_count >= criteria.required_cycles
      and trend.growth.low() > F64(criteria.tolerance)
    :no_leak => assessment.trend is some(trend) and trend.growth.high() <= F64(criteria.tolerance)
    :unsure(_, _) => true
  }
}

// For no leak, none of the range is below minus the tolerance either.
pub spec fn is_cleared_only_if_not_sinking(assessment: Assessment, criteria: Criteria) -> Bool {
  assessment.verdict is not :no_leak
    or (assessment.trend is some(trend) and trend.growth.low() >= -F64(criteria.tolerance))
}

// After a sudden fall, no leak needs the required cycles since, and a range from those cycles
// alone.
pub spec fn is_cleared_only_since_fall(assessment: Assessment, criteria: Criteria) -> Bool {
  if assessment.verdict is :no_leak and assessment.fall is some(fall) {
    cycles_since = assessment.cycles.size - fall
    cycles_since >= criteria.required_cycles
      and assessment.trend is some(trend)
      and trend.cycle_count <= cycles_since
  } else {
    true
  }
}

// Memory that's cleared doesn't end over a tooth above all that it held up to its last low.
pub spec fn is_cleared_only_near_its_peaks(
  verdict: Verdict,
  samples: [Sample],
  cycles: [Cycle],
) -> Bool {
  verdict is not :no_leak or any cycle in cycles {
    tooth_kib = samples[cycle.peak].held_kib - samples[cycle.start].held_kib
    any at in 0..=cycles[cycles.size - 1].end {
      samples[samples.size - 1].held_kib <= samples[at].held_kib + tooth_kib
    }
  }
}

// With a period, there's no verdict until three have been watched, and the rest are asked for.
pub spec fn waits_for_periods(verdict: Verdict, length: Duration, criteria: Criteria) -> Bool {
  if criteria.period is some(period) and not has_three_periods(length, period) {
    verdict is :unsure(:too_few_periods, wait) and wait >= period * 3 - length
  } else {
    true
  }
}

// With a period, a floor that comes back to the same level in every one is never called a leak.
pub spec fn is_no_leak_if_it_comes_back(
  verdict: Verdict,
  samples: [Sample],
  cycles: [Cycle],
  criteria: Criteria,
) -> Bool {
  if verdict is :leak and criteria.period is some(period) {
    not comes_back_each_period(samples, cycles, period)
  } else {
    true
  }
}

// The fall and the range are those of the samples' own floor, and the range is of its latest lows.
pub spec fn is_measured_on_latest_lows(
  assessment: Assessment,
  samples: [Sample],
  criteria: Criteria,
) -> Bool {
  allowance = allow_for_swing(samples, assessment.cycles, criteria.period)
  (lows, blur) = (allowance.floor, allowance.blur_kib)
  assessment.fall == jumps.find_last_fall(lows, max(F64(criteria.min_drop), 2.0 * blur))
    and if assessment.verdict is :leak | :no_leak {
      assessment.trend is some(trend)
        and growth.min_points <= trend.cycle_count <= lows.size
        and identical(trend.growth, measure_growth(lows.last_items(trend.cycle_count), blur))
    } else {
      true
    }
}

pub spec fn never_falls(samples: [Sample]) -> Bool {
  every i in 0..samples.size {
    every j in i..samples.size { samples[i].held_kib <= samples[j].held_kib }
  }
}
