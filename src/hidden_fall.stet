// Finds a sudden fall that the floor's own lows don't show. The first low of a watch ends no cycle,
// and if the cleanups pause after a fall, there's just one low for all the time that it lasts.
import ./cycles { Cycle, find_minor_cycles, has_gap }
import ./evidence { Evidence }
import ./floor { Point, as_point }
import ./jumps
import ./series { Sample }

// The position of the lowest reading after such a fall.
pub fn find_hidden_fall(evidence: Evidence) -> Size? {
  Evidence { samples, cycles, floor, criteria, .. } = evidence
  if low_since_cycles(evidence) is some(low) and falls_to(evidence, low, floor) { return low }

  for count in reverse max(cycles.size - criteria.required_cycles + 1, 2)..cycles.size {
    next = cycles.get(count + 1)?.end else samples.size - 1
    if not is_long(evidence, cycles[count - 1].end, next) { continue }

    low = lowest_between(samples, cycles[count - 1].end, cycles[count].end)
    if falls_to(evidence, low, floor[..count]) and stays_below(evidence, low, floor[count - 1]) {
      return low
    }
  }

  none
}

// With no gap before it, a reading has to be some cleanup's low. Any other may be a shutdown.
pub fn low_since_cycles(evidence: Evidence) -> Size? {
  Evidence { samples, cycles, criteria, .. } = evidence
  Cycle { peak, end, .. } = cycles[cycles.size - 1]
  if has_gap(samples, from: end) { return lowest_between(samples, end + 1, samples.size - 1) }
  find_minor_cycles(samples[peak..], criteria.min_drop)
    .map(cycle => peak + cycle.end)
    .filter(low => low > end)
    .min_by(low => samples[low].held_kib)
}

fn lowest_between(samples: [Sample], from: Size, to: Size) -> Size {
  from + (samples[from..=to].find_min_by(sample => sample.held_kib) else panic("there's a reading"))
}

// The floor is never above a reading, whatever the swing, so any reading can show that it fell.
fn falls_to(evidence: Evidence, low: Size, before: [Point]) -> Bool {
  point = as_point(evidence.samples[low], evidence.samples[0])
  jumps.would_fall_to(point, before, evidence.least_jump_kib())
}

// Memory that's soon back at its level has only dipped.
fn stays_below(evidence: Evidence, low: Size, level: Point) -> Bool {
  back =
    evidence.samples[low..].find_where(sample => F64(sample.held_kib) >= level.kib) else return true
  is_long(evidence, low, low + back)
}

// Whether half of the required cycles would usually fit between two readings.
fn is_long(evidence: Evidence, from: Size, to: Size) -> Bool {
  Duration.from_ms(evidence.samples[to].at_ms - evidence.samples[from].at_ms)
    > evidence.usual_cycle_time() * evidence.criteria.required_cycles / 2
}
