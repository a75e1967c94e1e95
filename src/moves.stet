// Finds a step or a sudden fall that doesn't repeat. A busy time can begin or end just as suddenly,
// so a move counts only if it's about what the floor has gained or lost for good.
import ./floor { Point, kib_between }
import ./stats

// A move is sudden if it's over within one of these numbers of points, and this share of a period.
const reaches = [1, 2, 4]
const sudden_share = 1.0 / 12.0

// The floor is compared with itself this many periods later.
const shifts = [-2.0, -1.0, 1.0, 2.0]

// A move accounts for a lasting change if it differs from that by no more than this share, and for
// all of the change if it differs by no more than half as much.
const size_share = 2.0 / 3.0

// Moves that are at least this share of the largest are as good an account of that change.
const tie_share = 0.8

pub data Move { hour: F64, kib: F64 }

// A stretch of the points, and how much further the floor went there than on either side.
data Jump { from: Int, to: Int, kib: F64 }

// How far each point is above the floor of `hours` later.
data Comparison { hours: F64, differences: List<F64> }

pub type MoveSearch {
  points: [Point],
  period_hours: F64,
  least_kib: F64,
  sizes: List<F64>,
  comparisons: List<Comparison>,
}

pub fn MoveSearch.new(points: [Point], period_hours: F64, least_kib: F64) -> MoveSearch {
  comparisons = shifts.map(shift => {
    hours = shift * period_hours
    differences = points.map(point => point.kib - kib_between(points, point.hour + hours))

    // An abrupt swing may come a little early or late, which leaves one point far off.
    Comparison { hours, differences: stats.running_median(differences, 1) }
  })

  MoveSearch { points, period_hours, least_kib, sizes: points.map(point => point.kib), comparisons }
}

// The sudden move between these hours that accounts for a lasting change of `kib`, if one does.
pub fn MoveSearch.explain(self, kib: F64, from_hour: F64, to_hour: F64) -> Move? {
  jump = try @find_jump(kib, from_hour, to_hour)
  @as_move(jump, kib)
}

// Before the first quiet hours or after the last, nothing tells a lasting move from a busier or a
// quieter period. So there, a move doesn't count if other periods have one at the same time.
pub fn MoveSearch.explain_at_end(self, kib: F64, from_hour: F64, to_hour: F64) -> Move? {
  jump = try @find_jump(kib, from_hour, to_hour)
  seen = @as_seen(jump, kib > 0.0)
  repeats = @comparable(jump.from, jump.to).any(other => {
    (seen - measure_jump(other.differences, jump.from, jump.to, kib > 0.0)).abs()
      > jump.kib.abs() / 2.0
  })

  if repeats { none } else { @as_move(jump, kib) }
}

// Whether the floor was clearly below a level at any time after `from_hour`.
pub fn MoveSearch.went_below(self, from_hour: F64, kib_at: fn(F64) -> F64) -> Bool {
  @points.any(point => point.hour > from_hour and point.kib < kib_at(point.hour) - @least_kib)
}

fn MoveSearch.find_jump(self, kib: F64, from_hour: F64, to_hour: F64) -> Jump? {
  if kib.abs() < @least_kib { return none }

  first = @points.partition_point(point => point.hour < from_hour)
  end = @points.partition_point(point => point.hour <= to_hour)
  var fitting = List<Jump>()
  for reach in reaches {
    for at in reverse max(first, reach)..min(end, @points.size - reach) - reach {
      jump = @sudden_jump(at, at + reach, kib > 0.0) else continue
      if (jump.kib - kib).abs() <= size_share * kib.abs() { fitting.push(jump) }
    }
  }

  // Those are in order from the quickest, and then from the latest.
  largest = try fitting.map(jump => jump.kib.abs()).max()
  fitting.first_where(jump => jump.kib.abs() >= tie_share * largest)
}

// The jump between two points, less what the floor usually does at that time of the period.
fn MoveSearch.sudden_jump(self, from: Int, to: Int, is_up: Bool) -> Jump? {
  is_slow = @points[to].hour - @points[from].hour > sudden_share * @period_hours
  if is_slow and to > from + 1 { return none }
  sizes = @comparable(from, to).map(other => measure_jump(other.differences, from, to, is_up))
  if sizes.is_empty() { return none }

  // If the floor went on smoothly, it's another period that had the move. But a nightly flush may
  // outdo a step, so either direction will do.
  jump = Jump { from, to, kib: stats.mild_median(sizes) }
  was_seen = max(@as_seen(jump, true), -@as_seen(jump, false)) >= @least_kib / 2.0
  if was_seen and jump.kib.abs() >= @least_kib { jump } else { none }
}

// The comparisons in which these two points both have a time within the watch to match.
fn MoveSearch.comparable(self, from: Int, to: Int) -> List<read Comparison> {
  (first, last) = (@points[0].hour, @points[@points.size - 1].hour)
  var found = List<read Comparison>()
  for other in @comparisons {
    if first <= @points[from].hour + other.hours and @points[to].hour + other.hours <= last {
      found.push(other)
    }
  }

  found
}

fn MoveSearch.as_seen(self, jump: Jump, is_up: Bool) -> F64 {
  measure_jump(@sizes, jump.from, jump.to, is_up)
}

fn measure_jump(sizes: [F64], from: Int, to: Int, is_up: Bool) -> F64 {
  (before, after) = (sizes[from] - sizes[2 * from - to], sizes[2 * to - from] - sizes[to])
  sizes[to] - sizes[from] - if is_up { max(before, after) } else { min(before, after) }
}

// A move is put down to the moment at which it was steepest.
fn MoveSearch.as_move(self, jump: Jump, lasting_kib: F64) -> Move {
  others = @comparable(jump.from, jump.to)
  changes = List.filled_by(jump.to - jump.from, index => {
    at = jump.from + index
    others.sum(other => other.differences[at + 1] - other.differences[at])
  })

  at = jump.from + (changes.find_max_by(kib => kib * lasting_kib) else panic("a jump takes time"))
  is_all = (jump.kib - lasting_kib).abs() <= size_share / 2.0 * lasting_kib.abs()
  Move {
    hour: (@points[at].hour + @points[at + 1].hour) / 2.0,
    kib: if is_all { lasting_kib } else { jump.kib },
  }
}
