// With a period, a verdict also has to hold when like is compared with like.
import /src/assessment { Assessment, Verdict }
import /src/evidence { Evidence }
import /src/promises { is_no_leak_if_it_comes_back }
import ./comeback { has_come_back }
import ./quiet_hours { low_quiet, odd_ending, rare_quiet, regained_flush }
import ./recent_move { recent_move }
import ./single_rise { grew_by_one_step, grew_in_one_period }

// The first rule that has a doubt gives the reason and the wait.
pub fn check_repeats(evidence: Evidence, take found: Assessment) -> Assessment {
  claim identical(result, Assessment { ..found, verdict: result.verdict })
  claim if evidence.criteria.period is none { identical(result, found) }
  claim result.verdict == found.verdict or is_held_back_for_period(found.verdict, result.verdict)
  claim is_no_leak_if_it_comes_back(
    result.verdict, evidence.samples, evidence.cycles, evidence.criteria,
  )

  period = evidence.criteria.period else return found
  doubted: Verdict? = match found.verdict {
    :leak
      if has_come_back(evidence.samples, evidence.cycles, period, evidence.criteria.tolerance) =>
        evidence.unsure(:came_back, period)
    :leak => {
      trend = found.trend else panic("a verdict has a range")
      rare_quiet(evidence, period)
        else grew_in_one_period(evidence, trend, period)
        else grew_by_one_step(evidence, trend, period)
    }
    :no_leak => recent_move(evidence, period)
      else rare_quiet(evidence, period)
      else odd_ending(evidence, found.trend else panic("a verdict has a range"), period)
      else low_quiet(evidence, period)
      else regained_flush(evidence, period)
    :unsure(doubt, wait)
      if doubt is :just_fell | :stepping
        and recent_move(evidence, period) is some(:unsure(_, more)) =>
          :unsure(doubt, max(wait, more))
    :unsure(_, _) => none
  }

  Assessment { ..found, verdict: doubted else found.verdict }
}

// A doubt is kept, though with a longer wait. A verdict can only give way to a doubt of this kind.
spec fn is_held_back_for_period(before: Verdict, after: Verdict) -> Bool {
  if before is :unsure(doubt, _) {
    after is :unsure(same, _) and same == doubt
  } else {
    after is :unsure(
      :came_back | :rarely_quiet | :unsteady | :one_step | :rose_lately | :fell_lately | :ends_high
        | :ends_low | :low_quiet | :turned_up,
      _,
    )
  }
}
