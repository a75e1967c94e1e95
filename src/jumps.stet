// Finds where the floor moved suddenly, and stayed.
import ./floor { Point, condense }
import ./stats

// A move is sudden if it's over within `reach` points, and stands out from the noise. With normal
// noise, each unit of `noise_factor` is about 1.65 standard deviations. Missing a fall could clear
// a leak, so it takes less to see one.
pub table Direction | reach: Int | noise_factor: F64 {
  up                | 2          | 6.0
  down              | 8          | 3.0
}

// It takes this many points on each side to tell a step from a warm-up or a stray low.
const side_points = 3

// A level is the median of this many points, so that a stray low or two can't set it.
const level_points = 5

// A service may be high as it boots, for one of this many parts of the floor.
const high_start_parts = 32

// Steps up are looked for in a floor that's been condensed to this many points.
pub const max_rise_points = 60

// Falls are looked for in no coarser a floor than this, so that `reach` is a small part of it.
const min_fall_points = 120

// The hours at which the floor stepped up by at least `least_kib`, and stayed up.
pub fn find_rises(floor: [Point], least_kib: F64) -> List<F64> {
  require floor.size >= 3

  points = condense(floor, max_rise_points)
  least = max(least_kib, noise_kib(points, :up))
  var hours = List<F64>()
  for at in side_points..=points.size - side_points {
    (from, to) = (points[at - 1], points[at])
    rise = to.kib - from.kib

    // A climb through a gap is shared among the points that the gap hid.
    share = min(usual_change(points, at, :up, point => point.hour) / (to.hour - from.hour), 1.0)
    usual_rise = usual_change(points, at, :up, point => point.kib)
    is_sudden = share * rise >= least + 2.0 * max(usual_rise, 0.0)
    is_lasting = points[at..at + side_points].all(after => {
      points[at - side_points..at].all(before => after.kib - before.kib >= rise / 2.0)
    })

    is_same_step = hours.last() == from.hour
    if is_sudden and is_lasting and not is_same_step { hours.push(to.hour) }
  }

  hours
}

// Those of `hours` at which the floor went on to a level that's `least_kib` higher. A baseline is
// so smooth that even the small errors in its quiet levels can be fitted as stairs.
pub fn clear_rises(floor: [Point], hours: [F64], least_kib: F64) -> List<F64> {
  stairs = floor.chunks_by(point => hours.count(hour => hour <= point.hour))
  var clear = List<F64>()
  for at in 1..stairs.size {
    if level(stairs[at]) - level(stairs[at - 1]) >= least_kib { clear.push(stairs[at][0].hour) }
  }

  clear
}

// The position of the first low after the last sudden, lasting fall of at least `least_kib`. A fall
// that's spread over many short cycles shows only in runs of lows, so ever longer runs are tried.
pub fn find_last_fall(floor: [Point], least_kib: F64) -> Size? {
  claim if result is some(fall) { 0 < fall < floor.size }

  // No fall from one low to the next is missed, or passed over for an earlier one.
  claim if floor.size >= 3 {
    every at in (result else 0) + 1..floor.size { not falls_at(floor, at, least_kib) }
  }

  if floor.size < 3 { return none }

  var found: Size? = none, least = least_kib, count = floor.size
  loop {
    invariant count <= floor.size and (found else 1) > 0 and (found else 0) < floor.size
    invariant if count == floor.size {
      found is none and identical(least, least_kib)
    } else {
      every at in (found else 0) + 1..floor.size { not falls_at(floor, at, least_kib) }
    }

    runs = condense(floor, count)
    least = max(least, noise_kib(runs, :down))
    for at in reverse 1..count {
      invariant if count == floor.size {
        every later in at..count { not falls_at(floor, later, least_kib) }
      }

      // Shorter runs have already placed that fall more exactly.
      if (at - 1) * floor.size / count < (found else 0) { break }
      if is_sudden_fall(runs, at, least) and is_lasting_fall(runs, at, least) {
        found = (2 * at + 1) * floor.size / (2 * count)  // the middle of the run
        break
      }
    }

    count /= 2
    if count < min_fall_points { return found }
  }
}

// Whether this would end a sudden, lasting fall, if it were the floor's next low.
pub fn would_fall_to(low: Point, floor: [Point], least_kib: F64) -> Bool {
  floor[floor.size - 1].kib - low.kib >= least_kib
    and find_last_fall(floor + [low], least_kib) == floor.size
}

// Whether the low at `at` ends a sudden, lasting fall from the one before it.
spec fn falls_at(floor: [Point], at: Int, least_kib: F64) -> Bool {
  lows = condense(floor, floor.size)
  least = max(least_kib, noise_kib(lows, :down))
  is_sudden_fall(lows, at, least) and is_lasting_fall(lows, at, least)
}

// A fall during a gap may have been sudden, so the time that it took isn't held against it.
fn is_sudden_fall(points: [Point], at: Int, least: F64) -> Bool {
  fall = points[at - 1].kib - points[at].kib
  fall >= least and fall >= least - 2.0 * usual_change(points, at, :down, point => point.kib)
}

// The end of a brief burst of work isn't a lasting fall, and nor is a brief dip. So little of the
// floor widens a growth range more than it tilts it.
fn is_lasting_fall(points: [Point], at: Int, least: F64) -> Bool {
  high = level(points[..at].last_items(level_points))
  low = level(points[at..].first_items(level_points))
  brief = points.size / 16
  before = points[..at].last_items(2 * brief + 1)
  after = points[at..].first_items(2 * brief + 1)
  high - low >= least
    and before.count(point => point.kib >= low + least) > brief
    and after.count(point => point.kib <= high - least) > after.size / 2
}

// How far the floor has yet to rise to be `least_kib` above its height before the fall, if it isn't
// there yet. That height may have been reached before an earlier fall, but a high start doesn't
// count.
pub fn left_to_regain(floor: [Point], fall: Size, least_kib: F64) -> F64? {
  var height = level(floor[..fall].last_items(level_points))
  for at in floor.size / high_start_parts..=fall - level_points {
    height = max(height, level(floor[at..at + level_points]))
  }

  kib = height + least_kib - level(floor[fall..].last_items(level_points))
  if kib > 0.0 { kib } else { none }
}

fn level(points: [Point]) -> F64 { stats.median(points.map(point => point.kib)) }

pub fn noise_kib(points: [Point], direction: Direction) -> F64 {
  direction.noise_factor * stats.median(stats.bends(points.map(point => point.kib)))
}

// The median change from one point to the next, near `at`. A gradual move lasts long enough to set
// it, and a sudden one doesn't.
fn usual_change(points: [Point], at: Int, direction: Direction, value: fn(Point) -> F64) -> F64 {
  count = min(2 * direction.reach + 1, points.size - 1)
  first = (at - direction.reach - 1).clamp(0, points.size - 1 - count)
  near = points[first..=first + count]
  stats.median(List.filled_by(count, index => value(near[index + 1]) - value(near[index])))
}

// The numbers of cycles that a jump is tried over. With short cycles, it may take many.
pub fn reaches_up_to(most: Int) -> List<Int> {
  var all = List<Int>(), reach = 1
  while reach <= most {
    all.push(reach)
    reach += reach.ceil_div(2)
  }

  all
}
