// With a period, what follows a step or a sudden fall can only be compared with itself. So "no
// leak" needs three periods since.
import /src/assessment { Verdict, as_wait }
import /src/cycles { watched }
import /src/evidence { Evidence }
import /src/floor { Point, as_point, condense, median_rate }
import /src/growth
import /src/jumps { Direction, find_rises, max_rise_points }
import /src/periods { Period, missing_time }
import /src/series { Sample }
import /src/traffic { Traffic }

// A step is looked for among this many lows, at the least, from before the last three periods.
const least_earlier_lows = 8

data RecentMove { direction: Direction, missing: Duration }

pub fn recent_move(evidence: Evidence, period: Period) -> Verdict? {
  claim result is none | some(:unsure(:rose_lately | :fell_lately, _))

  if evidence.floor.size < growth.min_points { return none }
  in_readings = if evidence.traffic is some(traffic) and traffic.points.size > evidence.floor.size {
    find_move_in_readings(evidence.samples, traffic, period)
  } else {
    none
  }

  move = try (in_readings else find_move_in_lows(evidence, period))
  :unsure(if move.direction == :up { :rose_lately } else { :fell_lately }, as_wait(move.missing))
}

fn find_move_in_lows(evidence: Evidence, period: Period) -> RecentMove? {
  require evidence.floor.size >= 3

  Evidence { samples, cycles, floor, fall, .. } = evidence
  least_kib = evidence.least_jump_kib()

  // Over weeks, the search of the whole floor is too coarse to see a step in the last few days.
  older =
    cycles.partition_point(cycle => missing_time(watched(samples[cycle.end..]), period) is none)
  from = max(older - max((floor.size - older) / 3, least_earlier_lows), 0)
  rise = max(last_rise(floor, 0, least_kib), last_rise(floor, from, least_kib))
  (direction, low) = if rise > (fall else 0) {
    (Direction.up, rise)
  } else {
    (Direction.down, try fall)
  }

  (before, after) = (cycles[low - 1].end, cycles[low].end)
  moved_at = before + find_moment(samples[before..=after])
  RecentMove { direction, missing: try missing_time(watched(samples[moved_at..]), period) }
}

// With one low a period, a step doesn't show in the lows for several. The readings show it at once.
fn find_move_in_readings(samples: [Sample], traffic: Traffic, period: Period) -> RecentMove? {
  move = try traffic.baseline.last_move()
  since =
    samples[samples.partition_point(sample => as_point(sample, samples[0]).hour < move.hour)..]
  RecentMove {
    direction: if move.kib > 0.0 { :up } else { :down },
    missing: try missing_time(watched(since), period),
  }
}

// The position of the first low after the last step up since `from`, or 0 if there's none. What the
// floor gained in a gap, beyond its usual climb, may have been a step, so gaps take no time here.
fn last_rise(floor: [Point], from: Int, least_kib: F64) -> Int {
  rate = max(median_rate(condense(floor[from..], max_rise_points)), 0.0)
  lows = List.filled_by(floor.size, at => Point {
    hour: F64(at),
    kib: floor[at].kib - rate * floor[at].hour,
  })

  middle = find_rises(lows[from..], least_kib).last() else return 0

  // That's only the middle of a run of lows, so the step is within a run or so of it.
  (near, run) =
    (lows.partition_point(low => low.hour <= middle), (floor.size - from).ceil_div(max_rise_points))
  (start, end) = (max(near - run - 1, 1), min(near + run, floor.size))
  rises = List.filled_by(end - start, at => lows[start + at].kib - lows[start + at - 1].kib)
  start + (rises.find_max_by(kib => kib) else panic("a step has lows before it"))
}

// The last of these readings to make most of the move from the first to the last. If none does, the
// move may not have been over until the last.
fn find_moment(samples: [Sample]) -> Int {
  last = samples.size - 1
  whole = samples[last].held_kib - samples[0].held_kib
  for at in reverse 1..=last {
    if 2 * (samples[at].held_kib - samples[at - 1].held_kib) * whole.sign() >= whole.abs() {
      return at
    }
  }

  last
}
