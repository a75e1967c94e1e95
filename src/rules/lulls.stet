// A lull is a long stretch with no low in it, because the readings or the cleanups paused.
import /src/assessment { Assessment, as_wait }
import /src/evidence { Evidence }
import /src/floor { Point, span_hours }
import /src/hours { from_hours }
import /src/jumps
import /src/stats
import ./too_wide { watch_factor_to_settle }

// A lull is over this many times as long as the usual time between two lows.
const usual_factor = 3.0

// It's also over this share of the floor's whole span. A jump in a shorter one tilts a line no more
// than a jump that was seen.
const least_share = 0.125

// Nobody saw what the floor did during a lull. One step there can pass for steady growth, and one
// flush can cancel a climb. So a verdict has to hold with any one lull left out.
pub fn check_lulls(evidence: Evidence, take found: Assessment) -> Assessment {
  claim result.cycles == found.cycles
  claim identical(result, found)
    or (found.verdict is :leak | :no_leak and result.verdict is :unsure(:lull, _))
  claim if found.trend is some(trend) and trend.cycle_count >= 2 and evidence.floor.size >= 2 {
    identical(result, found)
      or not find_lulls(evidence.floor.last_items(trend.cycle_count)).is_empty()
  }

  if found.verdict is :unsure(_, _) { return found }

  window = evidence.floor.last_items(found.trend?.cycle_count else panic("a verdict has a range"))
  for end in find_lulls(window) {
    closed = close_lull(window, end)
    trend = evidence.trend(closed)
    is_confirmed = if found.verdict == :leak {
      trend.growth.low() > evidence.tolerance()
    } else {
      // A fall just after the lull was taken for the end of a brief burst.
      trend.growth.high() <= evidence.tolerance()
        and jumps.find_last_fall(closed, evidence.least_jump_kib()) is none
    }

    if not is_confirmed {
      // The lull may have been days, so the wait goes by the time that was really watched.
      factor = watch_factor_to_settle(trend.growth, evidence.tolerance())
      more_hours = span_hours(closed) * max(factor - 1.0, 1.0)
      return Assessment { ..found, verdict: :unsure(:lull, as_wait(from_hours(more_hours))), trend }
    }
  }

  found
}

// The position of the first low after each lull.
pub fn find_lulls(floor: [Point]) -> List<Int> {
  require floor.size >= 2

  waits = List.filled_by(floor.size - 1, at => floor[at + 1].hour - floor[at].hour)
  least = max(usual_factor * stats.median(waits), least_share * span_hours(floor))
  var ends = List<Int>()
  for at, hours in waits {
    if hours > least { ends.push(at + 1) }
  }

  ends
}

// The floor as if the lull that ends at `end` had taken no time, and had changed nothing.
pub fn close_lull(floor: [Point], end: Int) -> List<Point> {
  (hours, kib) = (floor[end].hour - floor[end - 1].hour, floor[end].kib - floor[end - 1].kib)
  floor[..end] + floor[end..].map(point => Point { hour: point.hour - hours, kib: point.kib - kib })
}
