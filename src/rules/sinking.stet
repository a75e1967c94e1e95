// Memory that's being given back can hide a leak beneath it. So a floor isn't cleared while its
// range reaches below minus the tolerance, as it is or with any one lull left out.
import /src/assessment { Assessment, Trend }
import /src/cycles { watched }
import /src/evidence { Evidence }
import /src/growth { Growth }
import /src/promises { is_cleared_only_if_not_sinking }
import ./lulls { close_lull, find_lulls }
import ./too_wide { too_wide }

pub fn check_sinking(evidence: Evidence, take found: Assessment) -> Assessment {
  claim result.cycles == found.cycles
  claim is_cleared_only_if_not_sinking(result, evidence.criteria)
  claim identical(result, found) or (found.verdict is :no_leak and is_held_back(evidence, result))
  claim if found.trend is some(trend) and trend.cycle_count >= 2 and evidence.floor.size >= 2 {
    identical(result, found)
      or may_be_sinking(evidence, trend.growth)
      or not find_lulls(evidence.floor.last_items(trend.cycle_count)).is_empty()
  }

  if found.verdict != :no_leak { return found }

  whole = found.trend else panic("a verdict has a range")
  if may_be_sinking(evidence, whole.growth) { return hold_back(evidence, found, whole) }

  window = evidence.floor.last_items(whole.cycle_count)
  for end in find_lulls(window) {
    trend = evidence.trend(close_lull(window, end))
    if may_be_sinking(evidence, trend.growth) { return hold_back(evidence, found, trend) }
  }

  found
}

fn may_be_sinking(evidence: Evidence, growth: Growth) -> Bool {
  not (growth.low() >= -evidence.tolerance())
}

spec fn is_held_back(evidence: Evidence, assessment: Assessment) -> Bool {
  assessment.trend is some(trend)
    and if trend.growth.high() < -evidence.tolerance() {
      assessment.verdict is :unsure(:sinking, _)
    } else {
      assessment.verdict is :unsure(:imprecise, _)
    }
}

fn hold_back(evidence: Evidence, take found: Assessment, trend: Trend) -> Assessment {
  claim result.cycles == found.cycles and is_held_back(evidence, result)

  verdict = if trend.growth.high() < -evidence.tolerance() {
    evidence.unsure(:sinking, watched(evidence.samples))
  } else {
    too_wide(evidence, trend.growth)
  }

  Assessment { ..found, verdict, trend }
}
