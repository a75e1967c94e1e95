// Finds a step or a sudden fall beneath a swing. A busy time can begin or end just as suddenly, so
// a move counts only if it's about what the floor has gained or lost for good.
import arrays
import ./floor { Point }
import ./stats
import ./swing { Swing }

// A move is sudden if it's over within one of these numbers of points, and this share of a period.
const reaches = [1, 2, 4]
const sudden_share = 1.0 / 12.0

// A move accounts for a lasting change if it differs from that by no more than this share, and for
// all of the change if it differs by no more than half as much.
const size_share = 2.0 / 3.0

// Moves that are at least this share of the largest are as good an account of that change.
const tie_share = 0.8

pub data Move { hour: F64, kib: F64 }

// A stretch of the points, and how much further the floor went there than on either side.
data Jump { from: Int, to: Int, kib: F64 }

pub type Search {
  points: [Point],
  swing: Swing,
  unswung: List<F64>,  // the points, less the typical swing
  least_kib: F64,
}

pub fn Search.new(points: [Point], take swing: Swing, least_kib: F64) -> Search {
  // An abrupt swing may come a little early or late, which leaves one point far off.
  unswung = stats.running_median(points.map(point => point.kib - swing.at(point.hour)), 1)
  Search { points, swing, unswung, least_kib }
}

// The floor near its start and near its end, less the typical swing.
pub fn Search.ends(self) -> [Point; 2] {
  arrays.map([1, @points.size - 2], at => Point { hour: @points[at].hour, kib: @unswung[at] })
}

// The sudden move between these hours that accounts for a lasting change of `kib`, if one does.
pub fn Search.explain(self, kib: F64, from_hour: F64, to_hour: F64) -> Move? {
  jump = try @find_jump(kib, from_hour, to_hour)
  @as_move(jump, kib)
}

// Before the first quiet hours or after the last, nothing tells a lasting move from a busier or a
// quieter period. So there, a move has to be about the same with the typical swing left in.
pub fn Search.explain_at_end(self, kib: F64, from_hour: F64, to_hour: F64) -> Move? {
  jump = try @find_jump(kib, from_hour, to_hour)
  seen = measure_jump(@points.map(point => point.kib), jump.from, jump.to, kib > 0.0)
  if (seen.kib - jump.kib).abs() <= jump.kib.abs() / 2.0 { @as_move(jump, kib) } else { none }
}

// Whether the floor was clearly below a level at any time after `from_hour`.
pub fn Search.went_below(self, from_hour: F64, kib_at: fn(F64) -> F64) -> Bool {
  @points.any(point => point.hour > from_hour and point.kib < kib_at(point.hour) - @least_kib)
}

fn Search.find_jump(self, kib: F64, from_hour: F64, to_hour: F64) -> Jump? {
  if kib.abs() < @least_kib { return none }

  first = @points.partition_point(point => point.hour < from_hour)
  end = @points.partition_point(point => point.hour <= to_hour)
  var fitting = List<Jump>()
  for reach in reaches {
    for at in reverse max(first, reach)..min(end, @points.size - reach) - reach {
      jump = measure_jump(@unswung, at, at + reach, kib > 0.0)
      hours = @points[jump.to].hour - @points[at].hour
      is_sudden = reach == 1 or hours <= sudden_share * @swing.period_hours
      fits = jump.kib.abs() >= @least_kib and (jump.kib - kib).abs() <= size_share * kib.abs()
      if is_sudden and fits { fitting.push(jump) }
    }
  }

  // Those are in order from the quickest, and then from the latest.
  largest = try fitting.map(jump => jump.kib.abs()).max()
  fitting.first_where(jump => jump.kib.abs() >= tie_share * largest)
}

fn measure_jump(sizes: [F64], from: Int, to: Int, is_up: Bool) -> Jump {
  (before, after) = (sizes[from] - sizes[2 * from - to], sizes[2 * to - from] - sizes[to])
  drift = if is_up { max(before, after) } else { min(before, after) }
  Jump { from, to, kib: sizes[to] - sizes[from] - drift }
}

// A move is put down to the moment at which it was steepest.
fn Search.as_move(self, jump: Jump, lasting_kib: F64) -> Move {
  changes = List.filled_by(
    jump.to - jump.from,
    at => @unswung[jump.from + at + 1] - @unswung[jump.from + at],
  )
  at = jump.from + (changes.find_max_by(kib => kib * lasting_kib) else panic("a jump takes time"))
  is_all = (jump.kib - lasting_kib).abs() <= size_share / 2.0 * lasting_kib.abs()
  Move {
    hour: (@points[at].hour + @points[at + 1].hour) / 2.0,
    kib: if is_all { lasting_kib } else { jump.kib },
  }
}
