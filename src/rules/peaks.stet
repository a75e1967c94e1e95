// Old cycles can't clear memory that has since climbed over a tooth above its peaks.
//
// There are two limits, and each catches what the other lets through. `above_recent_peaks` isn't
// misled by an old spike, but has to allow for the swing and for creep since those peaks.
// `check_peaks` goes by every peak since the last fall, so it allows for nothing, and it's the one
// that's proved. The first measures a tooth by its fall, and the second by its rise. Those differ
// by what the floor moved in that cycle, so going by either for both would change some verdicts.
import /src/assessment { Assessment, Verdict }
import /src/cycles { Cycle, are_complete, watched }
import /src/evidence { Evidence }
import /src/hours { gained_in, in_hours }
import /src/promises { is_cleared_only_near_its_peaks }
import /src/series { Sample, last_readings }

// Memory that hasn't come down in this many cycles' time has stayed up.
const brief_cycles = 3

// The floor says nothing about the time since the last cleanup, and little about the last few. So
// memory mustn't be far above the tallest peak that came before those. That may have been a spike,
// so nor may it have stayed far above a typical one.
pub fn above_recent_peaks(evidence: Evidence) -> Verdict? {
  Evidence { samples, cycles, .. } = evidence

  // The cycle that ended a fall has its peak from before it.
  after_fall = if evidence.fall is some(fall) { cycles[fall + 1..] } else { cycles }
  usual = after_fall[max(after_fall.size - cycles.size.ceil_div(2), 0)..after_fall.size * 9 / 10]
  by_height = usual.sorted_by(cycle => samples[cycle.peak].held_kib)
  (typical, tallest) = (by_height[usual.size / 2], by_height[usual.size - 1])
  lowest = last_readings(samples, evidence.usual_cycle_time() * brief_cycles)
      .min_by(sample => sample.held_kib)
    else panic("the latest is one")

  // A major cycle's peak is only the highest of its lows, and a reading may be on a minor tooth.
  top = highest(samples[tallest.start..tallest.end])
  is_climbing = is_far_above(evidence, samples[samples.size - 1], top, tallest)
    or is_far_above(evidence, lowest, samples[typical.peak], typical)
  if is_climbing { climbing(evidence) } else { none }
}

// Whether a reading is above a peak by more than the cycle's whole tooth, the floor's creep since,
// and what the swing may account for.
fn is_far_above(evidence: Evidence, reading: Sample, peak: Sample, cycle: Cycle) -> Bool {
  Evidence { samples, cycles, floor, .. } = evidence
  tolerated = gained_in(reading.at_ms - peak.at_ms, evidence.tolerance())
  last = cycles.size - 1
  swing_kib = max(evidence.swing_kib(), F64(samples[cycles[last].end].held_kib) - floor[last].kib)
  F64(reading.held_kib - peak.held_kib - cycle.fall_kib(samples))
    > min(tolerated, seen_rise(evidence, cycle)) + swing_kib
}

// How far the lows show the floor to have risen since a cycle, by its trend or by where it has held
// for the required cycles. Time in which no low was seen adds nothing.
fn seen_rise(evidence: Evidence, cycle: Cycle) -> F64 {
  Evidence { cycles, floor, criteria, .. } = evidence
  then = floor[cycles.partition_point(other => other.end < cycle.end)]
  hours = floor[floor.size - 1].hour - then.hour + in_hours(evidence.usual_cycle_time())
  rate = evidence.trend(evidence.recent_lows()).growth.rate
  held =
    floor.last_items(criteria.required_cycles).min_by(low => low.kib) else panic("there are cycles")
  max(max(rate * hours, held.kib - then.kib), 0.0)
}

pub fn check_peaks(evidence: Evidence, take found: Assessment) -> Assessment {
  proved require evidence.cycles.size > 0
    and are_complete(evidence.cycles, evidence.samples, evidence.criteria.min_drop)

  claim identical(result, Assessment { ..found, verdict: result.verdict })
  claim result.verdict == found.verdict
    or (found.verdict is :no_leak and result.verdict is :unsure(:climbing, _))
  claim is_cleared_only_near_its_peaks(result.verdict, evidence.samples, evidence.cycles)
  claim if evidence.fall is none and ends_near_peaks(evidence.samples, evidence.cycles) {
    result.verdict == found.verdict
  }

  if found.verdict != :no_leak or not is_above_all_peaks(evidence) { return found }
  Assessment { ..found, verdict: climbing(evidence) }
}

// Memory ends within even the smallest tooth of a height that it reached in its cycles.
pub spec fn ends_near_peaks(samples: [Sample], cycles: [Cycle]) -> Bool {
  any at in cycles[0].start..=cycles[cycles.size - 1].end {
    every cycle in cycles {
      samples[samples.size - 1].held_kib <= samples[at].held_kib + cycle.rise_kib(samples)
    }
  }
}

// Whether memory ends over a typical tooth above every peak since the last fall.
fn is_above_all_peaks(evidence: Evidence) -> Bool {
  Evidence { samples, cycles, .. } = evidence
  from = if evidence.fall is some(fall) { cycles[fall].end } else { cycles[0].start }
  top = highest(samples[from..=cycles[cycles.size - 1].end])
  typical = cycles.sorted_by(cycle => cycle.rise_kib(samples))[cycles.size / 2]
  samples[samples.size - 1].held_kib > top.held_kib + typical.rise_kib(samples)
}

fn highest(samples: [Sample]) -> Sample {
  samples.max_by(sample => sample.held_kib) else panic("a cycle has readings")
}

fn climbing(evidence: Evidence) -> Verdict {
  evidence.unsure(:climbing, watched(evidence.samples) / 2)
}
