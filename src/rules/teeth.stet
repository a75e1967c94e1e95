// A rise isn't called a leak while it may be just one tooth of a slower sawtooth, which the cycles
// that were judged don't show.
import /src/assessment { Verdict, as_wait }
import /src/criteria { Criteria }
import /src/cycles { Cycle, find_minor_cycles, follow_turns, major_drop, watched }
import /src/hours { in_hours }
import /src/periods { Period }
import /src/series { Sample }
import /src/stretch { is_cut }

// A tooth is slow if the middle half of its climb took one of this many parts of the time that the
// floor has now been rising. A faster one can't explain that rise.
const slow_parts = 8

// A rise is no tooth once it's this many times as tall as any before it, or as long.
const most_height = 1.5
const most_length = 3

type Sawtooth {
  lows: List<Sample>,
  floor: List<Sample>,  // the lows without any swing
  teeth: List<Cycle>,   // the earlier ones, as positions in both of those
  drop: Int,
}

// The floor has been rising for `length`.
pub fn may_be_tooth(samples: [Sample], length: Duration, criteria: Criteria) -> Verdict? {
  sawtooth = try find_sawtooth(samples, length, criteria)

  // If all the teeth are being judged, it's a leak if their lows keep climbing.
  if not is_cut(samples, criteria.last) and sawtooth.keeps_climbing(criteria.tolerance) {
    return none
  }

  :unsure(:may_be_tooth, as_wait(try sawtooth.time_left(samples)))
}

// Returns none if no earlier teeth could account for a rise of that length.
fn find_sawtooth(samples: [Sample], length: Duration, criteria: Criteria) -> Sawtooth? {
  minor = find_minor_cycles(samples, criteria.min_drop)
  if minor.is_empty() { return none }
  seen = minor.map(cycle => samples[cycle.end])
  drop = major_drop(samples, minor, seen, criteria.min_drop)

  // A fall is put before the first low, so that a tooth can begin there.
  top = Sample { ..seen[0], held_kib: 1 << 48 }
  (lows, floor) = ([top] + seen, [top] + without_swing(seen, criteria.period))

  // Taking out the swing can gather a period's climb into a few hours, so the lows have a say too.
  teeth = follow_turns(floor, drop, _ => false).filter(turn => {
    2 * turn.fall_kib(floor) >= turn.rise_kib(floor)
      and max(climb_time(floor, turn), climb_time(lows, turn)) >= length / slow_parts
  })

  // One flush makes no sawtooth, unless it took the floor back to about where it began.
  if teeth.is_empty() or (teeth[..] is [only] and not ends_where_it_began(floor, only)) {
    return none
  }

  Sawtooth { lows, floor, teeth, drop }
}

// Until this much more has been watched, the latest rise may be a tooth like the earlier ones.
fn Sawtooth.time_left(self, samples: [Sample]) -> Duration? {
  foot = (try @teeth.last()).end
  if @has_outgrown(@floor[@floor.size - 1].held_kib, @floor)
      and @has_outgrown(highest_kib(@lows[foot..]), @lows) {
    return none
  }

  longest = try @teeth.map(tooth => tooth.length(@floor)).max()
  since =
    watched(samples, from: samples.partition_point(sample => sample.at_ms < @floor[foot].at_ms))
  if since < longest * most_length { longest * most_length - since } else { none }
}

// Taking out the swing takes a period's climb off each tooth, and leaving it in adds a busy day's
// height. So a rise has to have outgrown the teeth both ways.
fn Sawtooth.has_outgrown(self, top_kib: Int, lows: [Sample]) -> Bool {
  rise_kib = top_kib - @floor[@teeth[@teeth.size - 1].end].held_kib
  @teeth.all(tooth => {
    height_kib = highest_kib(lows[tooth.start..tooth.end]) - @floor[tooth.end].held_kib
    F64(rise_kib) > most_height * F64(height_kib)
  })
}

fn highest_kib(lows: [Sample]) -> Int {
  lows.map(low => low.held_kib).max() else panic("a tooth has lows")
}

// Whether the last two teeth both ended above where they began, and the last by more than is
// tolerated. The earlier one's length says little, since it may take in a quiet start.
fn Sawtooth.keeps_climbing(self, tolerance: Int) -> Bool {
  [earlier, last] = @teeth.last_items(2) else return false
  min(@gain_kib(earlier), @gain_kib(last)) >= @drop
    and F64(@gain_kib(last)) > F64(tolerance) * in_hours(last.length(@floor))
}

fn Sawtooth.gain_kib(self, tooth: Cycle) -> Int {
  @floor[tooth.end].held_kib - @floor[tooth.start].held_kib
}

// With a period, each low is replaced by the lowest in the period up to it.
fn without_swing(lows: [Sample], period: Period?) -> List<Sample> {
  length = period else return copy lows
  var floor = List<Sample>(), rising = Deque<Sample>()
  for low in lows {
    while rising.last() is some(last) and last.held_kib >= low.held_kib { _ = rising.pop_back() }
    rising.push_back(low)
    while Duration.from_ms(low.at_ms - rising[0].at_ms) > length { _ = rising.pop_front() }
    floor.push(Sample { ..low, held_kib: rising[0].held_kib })
  }

  floor
}

fn ends_where_it_began(floor: [Sample], tooth: Cycle) -> Bool {
  4 * (tooth.rise_kib(floor) - tooth.fall_kib(floor)).abs() <= tooth.rise_kib(floor)
}

// How long the middle half of the rise took. A step or a burst of work takes next to no time.
fn climb_time(floor: [Sample], tooth: Cycle) -> Duration {
  foot = floor[tooth.start].held_kib
  rise = highest_kib(floor[tooth.start..=tooth.peak]) - foot
  middle =
    floor[tooth.start..tooth.peak].filter(low => rise <= 4 * (low.held_kib - foot) <= 3 * rise)
  if middle.is_empty() { return 0s }
  Duration.from_ms(middle[middle.size - 1].at_ms - middle[0].at_ms)
}
