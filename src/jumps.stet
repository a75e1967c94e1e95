// Finds where the floor moved suddenly, and stayed.
import ./floor { Point, condense }
import ./stats

// A move is sudden if it's over within `reach` points, and stands out from the noise. With normal
// noise, each unit of `noise_factor` is about 1.65 standard deviations.
table Direction | reach: Int | noise_factor: F64 {
  up            | 2          | 6.0
}

// It takes this many points on each side to tell a step from a warm-up or a stray low.
const side_points = 3

// The hours at which the floor stepped up by at least `least_kib`, and stayed up.
pub fn find_rises(floor: [Point], least_kib: F64) -> List<F64> {
  require floor.size >= 3

  points = condense(floor, 60)
  least = max(least_kib, noise_kib(points, :up))
  var hours = List<F64>()
  for at in side_points..=points.size - side_points {
    (from, to) = (points[at - 1], points[at])
    rise = to.kib - from.kib

    // A climb through a gap is shared among the points that the gap hid.
    share = min(usual_change(points, at, :up, point => point.hour) / (to.hour - from.hour), 1.0)
    usual_rise = usual_change(points, at, :up, point => point.kib)
    is_sudden = share * rise >= least + 2.0 * max(usual_rise, 0.0)
    is_lasting = points[at..at + side_points].all(after => {
      points[at - side_points..at].all(before => after.kib - before.kib >= rise / 2.0)
    })

    is_same_step = hours.last() == from.hour
    if is_sudden and is_lasting and not is_same_step { hours.push(to.hour) }
  }

  hours
}

fn noise_kib(points: [Point], direction: Direction) -> F64 {
  direction.noise_factor * stats.median(stats.bends(points.map(point => point.kib)))
}

// The median change from one point to the next, near `at`. A gradual move lasts long enough to set
// it, and a sudden one doesn't.
fn usual_change(points: [Point], at: Int, direction: Direction, value: fn(Point) -> F64) -> F64 {
  count = min(2 * direction.reach + 1, points.size - 1)
  first = (at - direction.reach - 1).clamp(0, points.size - 1 - count)
  near = points[first..=first + count]
  stats.median(List.filled_by(count, index => value(near[index + 1]) - value(near[index])))
}
