// Tells whether a rising stretch may be just one tooth of a slower sawtooth, which it's too short
// to show.
import ./cycles { Cycle, find_minor_cycles, follow_turns, major_drop, watched }
import ./series { Sample }
import ./verdict { Criteria }

// A tooth is slow if the middle half of its climb took one of this many parts of the time that the
// floor has now been rising. A faster one can't explain that rise.
const slow_parts = 8

// A rise is no tooth once it's this many times as tall as any before it, or as long.
const most_height = 1.5
const most_length = 3

// The floor has been rising for `length`. Until this much more has been watched, that may be a
// tooth like the earlier ones.
pub fn time_left_for_tooth(samples: [Sample], length: Duration, criteria: Criteria) -> Duration? {
  minor = find_minor_cycles(samples, criteria.min_drop)
  if minor.is_empty() { return none }
  lows = lows_without_swing(samples, minor, criteria)
  drop = major_drop(samples, minor, lows, criteria.min_drop)

  // A fall is put before the first low, so that a tooth can begin there.
  floor = [Sample { ..lows[0], held_kib: 1 << 48 }] + lows
  least_climb = length / slow_parts
  teeth = follow_turns(floor, drop, _ => false).filter(turn => {
    2 * fall_kib(floor, turn) >= turn.rise_kib(floor) and climb_time(floor, turn) >= least_climb
  })

  // One flush makes no sawtooth, unless it took the floor back to about where it began.
  if teeth[..] is [only] and not ends_where_it_began(floor, only) { return none }

  foot = floor[(try teeth.last()).end]
  tallest_kib = try teeth.map(tooth => fall_kib(floor, tooth)).max()
  if F64(floor[floor.size - 1].held_kib - foot.held_kib) > most_height * F64(tallest_kib) {
    return none
  }

  longest = try teeth.map(tooth => tooth.length(floor)).max()
  since = watched(samples, from: samples.partition_point(sample => sample.at_ms < foot.at_ms))
  if since < longest * most_length { longest * most_length - since } else { none }
}

// With a period, that's the lowest low of each, counting back from the end.
fn lows_without_swing(samples: [Sample], cycles: [Cycle], criteria: Criteria) -> List<Sample> {
  lows = cycles.map(cycle => samples[cycle.end])
  period = criteria.period else return lows
  lows
    .chunks_by(low => (lows[lows.size - 1].at_ms - low.at_ms) * 1000 / period.micros())
    .map(chunk => chunk.min_by(low => low.held_kib) else panic("a chunk has lows"))
}

fn fall_kib(floor: [Sample], tooth: Cycle) -> Int {
  floor[tooth.peak].held_kib - floor[tooth.end].held_kib
}

fn ends_where_it_began(floor: [Sample], tooth: Cycle) -> Bool {
  4 * (tooth.rise_kib(floor) - fall_kib(floor, tooth)).abs() <= tooth.rise_kib(floor)
}

// How long the middle half of the rise took. A step or a burst of work takes next to no time.
fn climb_time(floor: [Sample], tooth: Cycle) -> Duration {
  (foot, rise) = (floor[tooth.start].held_kib, tooth.rise_kib(floor))
  middle =
    floor[tooth.start..tooth.peak].filter(low => rise <= 4 * (low.held_kib - foot) <= 3 * rise)
  if middle.is_empty() { return 0s }
  Duration.from_ms(middle[middle.size - 1].at_ms - middle[0].at_ms)
}
