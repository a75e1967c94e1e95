// A floor that has stepped up several times isn't cleared until it has held for long enough.
//
// Steps are found in two ways, and `hours_left_to_hold` is the rule for both. `pending_steps` takes
// the ones that show in the floor that's judged, even before a fall. `may_be_stair` searches the
// whole series since its last fall, where a step may take hours or lie before the stretch. Each
// sees steps that the other doesn't, and each has its own words. The first asks for at least a
// quarter more watching, and the second for just the time that's left.
import /src/allowance { Allowance, allow_for_swing }
import /src/assessment { Doubt, Verdict, as_wait }
import /src/criteria { Criteria }
import /src/cycles { Cycle, find_minor_cycles, usual_cycle_time }
import /src/evidence { Evidence }
import /src/floor { Point, kib_between }
import /src/hours { from_hours, in_hours }
import /src/jumps
import /src/series { Sample }
import /src/shapes { Contest }
import /src/stats
import /src/swing { thin_out }

// A rise that takes longer than this is a climb, and not a step.
const longest_stair_rise = 24h

// The floor is level on each side of a step for this share of the time that's being cleared, or of
// the longest rise if that's less. What comes and goes in so little time is ignored.
const brief_share = 0.25

// While it's level, it rises by at most these shares of the step's height and of its steepness.
const level_height_share = 0.125
const level_rate_share = 0.25

// A floor that keeps stepping up is a leak between two steps. So after several, it has to hold for
// twice as long as it ever did between them.
fn hours_left_to_hold(rises: [F64], end_hour: F64) -> F64? {
  claim if rises.size < 2 { result is none }

  if rises.size < 2 { return none }

  var longest = 0.0
  for at in 1..rises.size { longest = max(longest, rises[at] - rises[at - 1]) }
  hours = rises[rises.size - 1] + 2.0 * longest - end_hour
  if hours <= 0.0 { none } else { hours }
}

pub fn pending_steps(evidence: Evidence, contest: Contest) -> Verdict? {
  claim if evidence.fall is none and contest.winner != :steps { result is none }
  claim result is none | some(:unsure(:unsteady | :stepping, _))
  claim if result is some(:unsure(:stepping, _)) { evidence.sudden_rises().size > 0 }

  end_hour = evidence.floor[evidence.floor.size - 1].hour
  hours = try hours_left_to_hold(step_hours(evidence, contest), end_hour)
  doubt: Doubt = if evidence.sudden_rises().is_empty() { :unsteady } else { :stepping }
  evidence.unsure(doubt, from_hours(hours))
}

// A fall doesn't cancel the steps before it, though it hides them from the contest and the trend.
fn step_hours(evidence: Evidence, contest: Contest) -> List<F64> {
  if evidence.fall is not none { return evidence.sudden_rises() }
  is_stepping =
    contest.winner == :steps and evidence.trend(evidence.floor).growth.high() > evidence.tolerance()
  if not is_stepping { return [] }
  if evidence.traffic is none { return contest.rise_hours }
  jumps.clear_rises(evidence.floor, contest.rise_hours, evidence.least_jump_kib())
}

// The floor has been level for `length`. That may be just one stair, if it has climbed in steps
// since its last sudden fall, or since it began, and faster than the tolerance.
pub fn may_be_stair(
  samples: [Sample],
  cycles: [Cycle],
  length: Duration,
  criteria: Criteria,
) -> Verdict? {
  if cycles.is_empty() { return none }

  whole = floor_with_stairs(samples, cycles, length, criteria)
  least_kib = criteria.least_jump_kib(whole.blur_kib)
  since = whole.floor[(jumps.find_last_fall(whole.floor, least_kib) else 0)..]
  scale_hours = in_hours(min(length, longest_stair_rise))
  lows = thin_out(since, 2.0 * scale_hours)
  if lows.size < 3 { return none }

  least_step_kib = max(least_kib, jumps.noise_kib(lows, :up))
  floor = smooth(lows, brief_share * scale_hours, least_step_kib)
  stairs = Stairs {
    floor,
    levels: lasting_levels(floor),
    least_kib: least_step_kib,
    level_hours: brief_share * scale_hours,
    // With a period, a rise may be spread from the quiet hours before it to those after.
    longest_hours: in_hours(longest_stair_rise + (criteria.period else 0s) * 3 / 2),
    tolerance: F64(criteria.tolerance),
  }

  hours =
    try hours_left_to_hold(stairs.fast_steps().map(top => top.hour), since[since.size - 1].hour)
  :unsure(:may_be_stair, as_wait(from_hours(hours)))
}

// Major cycles that are too slow to have been judged would hide the stairs between their lows.
fn floor_with_stairs(
  samples: [Sample],
  cycles: [Cycle],
  length: Duration,
  criteria: Criteria,
) -> Allowance {
  if usual_cycle_time(samples, cycles) * shapes.min_points <= length {
    return allow_for_swing(samples, cycles, criteria.period)
  }

  allow_for_swing(samples, find_minor_cycles(samples, criteria.min_drop), criteria.period)
}

// The lows without their noise, from about the lowest on. So a fall that was too early to count
// hides no step.
fn smooth(lows: [Point], brief_hours: F64, near_kib: F64) -> List<Point> {
  reach = max(lows.count(low => low.hour > lows[lows.size - 1].hour - brief_hours), 2)
  sizes = stats.running_median(lows.map(low => low.kib), reach)
  lowest = sizes.min() else panic("there are lows")
  from = sizes.find_where(kib => kib <= lowest + near_kib) else panic("the lowest is one")
  List.filled_by(lows.size - from, at => Point { ..lows[from + at], kib: sizes[from + at] })
}

// At each low, the height that the floor never went below again. What a job gives back is no step.
fn lasting_levels(take lows: List<Point>) -> List<Point> {
  var levels = lows
  for at in reverse 1..levels.size { levels[at - 1].kib = min(levels[at - 1].kib, levels[at].kib) }
  levels
}

data Rise { kib: F64, hours: F64 }

type Stairs {
  floor: List<Point>,
  levels: List<Point>,
  least_kib: F64,
  level_hours: F64,
  longest_hours: F64,
  tolerance: F64,
}

// The tops of all the steps, if the floor has risen faster than the tolerance. A long calm doesn't
// excuse what came after it, so otherwise they're those from the first that it has done so since.
fn Stairs.fast_steps(self) -> List<Point> {
  tops = @find_steps()
  if tops.is_empty() or @is_fast_since(@levels[0]) { return tops }
  first = tops.find_where(top => @is_fast_since(top)) else return []
  copy tops[first..]
}

fn Stairs.is_fast_since(self, from: Point) -> Bool {
  end = @levels[@levels.size - 1]
  end.kib - from.kib > @tolerance * (end.hour - from.hour)
}

// Each step is put where all but the last of its rise was over.
fn Stairs.find_steps(self) -> List<Point> {
  tries = jumps.reaches_up_to(@levels.size)
  var tops = List<Point>(), foot = 0
  while foot < @levels.size - 1 {
    if tries.first_where(reach => @is_step(foot, foot + reach)) is some(reach) {
      rise = @levels[foot..=foot + reach]
      kib = rise[reach].kib - level_height_share * (rise[reach].kib - rise[0].kib)
      top = rise.find_where(point => point.kib >= kib) else panic("the last is one")
      tops.push(Point { ..rise[top], kib: rise[reach].kib })
      foot += reach
    } else {
      foot += 1
    }
  }

  tops
}

// Whether the floor began to rise at one position, was done by the other, and was level on both
// sides. What it gained in a gap counts, however long that was.
fn Stairs.is_step(self, foot: Int, top: Int) -> Bool {
  (from, to) = (@levels[foot], @levels.get(top) else return false)
  (kib, hours) = (to.kib - from.kib, to.hour - from.hour)
  side_hours = max(hours / 2.0, @level_hours)
  kib >= @least_kib
    and (hours <= @longest_hours or top == foot + 1)
    and 2.0 * (@levels[foot + 1].kib - from.kib) * F64(top - foot) >= kib
    and @is_level(@floor, from, -side_hours, Rise { kib, hours })
    and @is_level(@levels, to, side_hours, Rise { kib, hours })
}

// The floor's own end may cut a side short.
fn Stairs.is_level(self, floor: [Point], from: Point, side_hours: F64, step: Rise) -> Bool {
  hour = (from.hour + side_hours).clamp(floor[0].hour, floor[floor.size - 1].hour)
  (kib, hours) = ((kib_between(floor, hour) - from.kib).abs(), (hour - from.hour).abs())
  hours >= min(step.hours / 2.0, @level_hours)
    and kib <= level_rate_share * step.kib / step.hours * hours
    and kib <= max(level_height_share * step.kib, @tolerance * hours)
}
