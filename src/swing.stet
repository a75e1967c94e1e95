// The swing is what repeats in each period: how far the floor typically is above its baseline.
import ./floor { Point, condense, kib_between }

// A period is looked at in this many slots, so that short cycles cost no more than long ones.
const slots = 96.0

// Each point of the swing is the median of this many or more, so that one odd period can't set it.
const least_votes = 3

// The swing is abrupt where it moves by this share of its height from one point to the next.
const abrupt_share = 0.75

// Noise alone hardly ever gives a swing that's higher than this allows.
const noise_factor = 4.2

// Leaves at most one point in each slot of each period.
pub fn thin_out(floor: [Point], period_hours: F64) -> List<Point> {
  floor.chunks_by(point => slot_of(point, period_hours)).map(middle)
}

fn slot_of(point: Point, period_hours: F64) -> F64 { (point.hour / period_hours * slots).round() }

fn middle(points: [Point]) -> Point { condense(points, 1)[0] }

pub type Swing {
  pub readonly period_hours: F64,
  shape: List<Point>,  // one period, by the hours since it began
  quietest: Point,
  pub readonly height_kib: F64,
  votes: F64,  // how many points are behind each of the shape's
}

// `heights` has how far each point of the floor is above the baseline.
pub fn Swing.new(heights: [Point], period_hours: F64) -> Swing {
  require heights.size > 0

  half_slot = period_hours / slots / 2.0
  folded = heights
    .map(point => Point {
      ..point,
      hour: (point.hour + half_slot).floor_mod(period_hours) - half_slot,
    })
    .sorted_by(point => point.hour)

  var shape = List<Point>(), from = 0
  for at in least_votes..=folded.size - least_votes {
    is_new_slot = slot_of(folded[at], period_hours) != slot_of(folded[at - 1], period_hours)
    if is_new_slot and at - from >= least_votes {
      shape.push(middle(folded[from..at]))
      from = at
    }
  }

  shape.push(middle(folded[from..]))
  quietest = shape.min_by(point => point.kib) else panic("one was just added")
  busiest = shape.max_by(point => point.kib) else panic("one was just added")
  Swing {
    period_hours,
    height_kib: busiest.kib - quietest.kib,
    votes: F64(folded.size) / F64(shape.size),
    quietest,
    shape: shape + [Point { ..shape[0], hour: shape[0].hour + period_hours }],
  }
}

pub fn Swing.at(self, hour: F64) -> F64 {
  time = @shape[0].hour + (hour - @shape[0].hour).floor_mod(@period_hours)
  next = min(@shape.partition_point(point => point.hour <= time), @shape.size - 1)
  (from, to) = (@shape[next - 1], @shape[next])

  // The floor is either before a flush or after it, and never halfway.
  is_abrupt = (to.kib - from.kib).abs() > abrupt_share * @height_kib
  if not is_abrupt { return kib_between([from, to], time) }
  if time - from.hour < to.hour - time { from.kib } else { to.kib }
}

// The most that noise of this standard deviation would give as the height. The range of n draws
// grows as the root of ln n, and a median of several is less noisy than one.
pub fn Swing.height_of_noise(self, noise_kib: F64) -> F64 {
  noise_factor * F64(@shape.size).ln().sqrt() * noise_kib / @votes.sqrt()
}

// How much busier than the quietest this hour typically is.
pub fn Swing.above_quietest(self, hour: F64) -> F64 { @at(hour) - @quietest.kib }

pub fn Swing.periods_from_quietest(self, hour: F64) -> F64 {
  (hour - @quietest.hour) / @period_hours
}

// The time from this hour until the next quietest one.
pub fn Swing.hours_to_quietest(self, hour: F64) -> F64 {
  (@quietest.hour - hour).floor_mod(@period_hours)
}

test "the swing is that of a typical period, and goes on repeating" {
  sizes = [5.0, 1.0, 9.0, 7.0, 50.0, 1.0, 90.0, 70.0, 5.0, 1.0, 9.0, 7.0]
  swing = Swing(List.filled_by(12, at => Point { hour: 6.0 * F64(at), kib: sizes[at] }), 24.0)
  expect swing.height_kib == 8.0 and swing.quietest == Point { hour: 6.0, kib: 1.0 }
  expect swing.at(240.0 + 15.0) == 8.0 and swing.at(-3.0) == 6.0
  expect swing.at(8.0) == 1.0 and swing.at(10.0) == 9.0
}
