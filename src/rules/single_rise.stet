// With a period, the baseline runs straight from one quiet level to the next, so a floor that rose
// just once can pass for steady growth. Two rules look for that, and neither covers the other.
//
// `grew_in_one_period` goes by the quiet levels. It doubts growth that only one period showed,
// however gradual it was, as when a cache fills. `grew_by_one_step` goes by the lows. It doubts
// growth that a few hours could account for, even if the baseline has spread that over several
// periods.
import /src/assessment { Trend, Verdict }
import /src/cycles { watched }
import /src/evidence { Evidence }
import /src/floor { Point, as_point, kib_between, rate_between }
import /src/hours { in_hours }
import /src/periods { Period, missing_time, required_periods }
import /src/stats
import /src/swing { Swing, thin_out }
import ./leak { lost_share }

// A step takes up to this long, or a third of a period if that's less.
const longest_single_step = 3h

// A rise is looked into if it's at least this share of all the growth. A baseline can show more
// growth than a step gave, as it goes on at the same rate after the last quiet hours.
const least_growth_share = 0.25

// Growth is measured in the quietest one of this many parts of the hours that can be compared.
const quiet_parts = 6

// Two lows have unwatched time between them if they're this many times as far apart as usual.
const gap_factor = 3.0

pub fn grew_in_one_period(evidence: Evidence, trend: Trend, period: Period) -> Verdict? {
  from_hour = first_hour(evidence, trend)
  is_confirmed =
    try evidence.traffic?.has_risen_twice(from_hour, evidence.tolerance(), 1.0 - lost_share)
  if is_confirmed { none } else { evidence.unsure(:unsteady, period) }
}

// It asks for the three periods that it takes to clear a step, or for one that shows more growth.
pub fn grew_by_one_step(evidence: Evidence, trend: Trend, period: Period) -> Verdict? {
  Evidence { samples, floor, .. } = evidence
  points = comparable_lows(evidence, period)
  if points.size < 2 { return none }

  from_hour = first_hour(evidence, trend)
  grown_kib = trend.growth.rate * (floor[floor.size - 1].hour - from_hour)
  lows = Lows(points, from_hour, evidence.traffic?.swing, period)
  hour = try lows.find_one_step(grown_kib, evidence.tolerance())
  after = samples.partition_point(sample => as_point(sample, samples[0]).hour < hour)
  evidence.unsure(:one_step, missing_time(watched(samples[after..]), period) else period)
}

// The hour of the first low that a trend was measured on.
fn first_hour(evidence: Evidence, trend: Trend) -> F64 {
  evidence.floor[evidence.floor.size - trend.cycle_count].hour
}

// The lows with their swing. Those from before a sudden fall are left out, unless the lows never
// went below them: a step can distort the swing so that the baseline seems to fall.
fn comparable_lows(evidence: Evidence, period: Period) -> List<Point> {
  lows = if evidence.traffic is some(traffic) {
    copy traffic.points
  } else {
    thin_out(evidence.floor, in_hours(period))
  }

  fall_hour = evidence.since_fall()[0].hour
  since = lows.filter(low => low.hour >= fall_hour)
  before = lows.filter(low => fall_hour - in_hours(period) <= low.hour < fall_hour)
  level = before.map(low => low.kib).min() else return lows
  if since.any(low => low.kib < level - evidence.least_jump_kib()) { since } else { lows }
}

data Span { from_hour: F64, to_hour: F64 }

// A low, and the floor at the same time of an earlier period.
data Pair { span: Span, rate: F64, busy_kib: F64 }

// The lows are compared with those of other periods, since a step that wasn't found is smoothed
// into the baseline or the swing.
type Lows {
  points: List<Point>,  // with the swing still in them
  swing: Swing?,
  period: Period,
  spacing_hours: F64,
}

// The points since `from_hour`, or three periods' worth if that's more.
fn Lows.new(points: [Point], from_hour: F64, swing: Swing?, period: Period) -> Lows {
  require points.size >= 2

  spacing_hours = stats.median(spans_between(points).map(span => span.hours()))
  in_periods = (F64(required_periods) * in_hours(period) / spacing_hours).to_int_clamped()
  count = max(points.count(point => point.hour >= from_hour), max(in_periods, 2))
  Lows { points: points.last_items(count), swing, period, spacing_hours }
}

// The floor seems to have grown by `kib`. If it shows no growth beyond `tolerance` once one rise or
// gap is left out, this is the hour at which that ended.
fn Lows.find_one_step(self, kib: F64, tolerance: F64) -> F64? {
  rises = @find_rises(least_growth_share * kib)
  if rises.is_empty() { return none }

  pairs = @pair_up()
  rises.last_where(rise => @quiet_rate_without(rise, pairs) <= tolerance)?.to_hour
}

fn Span.hours(self) -> F64 { @to_hour - @from_hour }

fn spans_between(points: [Point]) -> List<Span> {
  List.filled_by(points.size - 1, at => Span {
    from_hour: points[at].hour,
    to_hour: points[at + 1].hour,
  })
}

// Where the floor rose by `least_kib` in a step's time or in a gap, beyond what it does in a
// typical period, in the one before or in the one after.
fn Lows.find_rises(self, least_kib: F64) -> List<Span> {
  views = [
    @points.map(point => point.kib - (@swing?.at(point.hour) else 0.0)),
    @above_other_period(-1.0),
    @above_other_period(1.0),
  ]

  // A step may begin just after one low, and end just before another.
  most_hours = in_hours(min(longest_single_step, @period / 3)) + 2.0 * @spacing_hours
  var rises = List<Span>()
  for from, first in @points[..@points.size - 1] {
    to = max(@points.partition_point(point => point.hour <= first.hour + most_hours) - 1, from + 1)
    if views.any(sizes => sizes[from..=to].any(kib => kib - sizes[from] >= least_kib)) {
      rises.push(Span { from_hour: first.hour, to_hour: @points[to].hour })
    }
  }

  rises
}

// An abrupt swing may come a little early or late, which leaves one point far off.
fn Lows.above_other_period(self, periods: F64) -> List<F64> {
  (first, last) = (@points[0].hour, @points[@points.size - 1].hour)
  shift = periods * in_hours(@period)
  differences = @points.map(point => {
    hour = (point.hour + shift).clamp(first, last)
    kib_between(@points, hour - shift) - kib_between(@points, hour)
  })

  stats.running_median(differences, 1)
}

// Pairs each low with the last period in which its time was watched. The quietest come first.
fn Lows.pair_up(self) -> List<Pair> {
  period = in_hours(@period)
  gaps = spans_between(@points).filter(span => span.hours() > gap_factor * @spacing_hours)
  pairs = @points.filter_map(point => {
    var hour = point.hour - period
    for _, gap in reverse gaps {
      if gap.from_hour < hour < gap.to_hour {
        hour -= period * ((hour - gap.from_hour) / period).ceil()
      }
    }

    if not (@points[0].hour <= hour < point.hour) { return none }
    Pair {
      span: Span { from_hour: hour, to_hour: point.hour },
      rate: rate_between(Point { hour, kib: kib_between(@points, hour) }, point),
      busy_kib: @swing?.above_quietest(point.hour) else 0.0,
    }
  })

  pairs.sorted_by(pair => pair.busy_kib)
}

// The growth in the quiet hours, by the pairs that don't have this rise between them. With none of
// those, no growth has been seen.
fn Lows.quiet_rate_without(self, rise: Span, pairs: [Pair]) -> F64 {
  clear =
    pairs.filter(pair => pair.span.to_hour <= rise.from_hour or pair.span.from_hour >= rise.to_hour)
  most_kib = clear.get(clear.size / quiet_parts)?.busy_kib else return 0.0
  quiet = clear.filter(pair => pair.busy_kib <= most_kib).sorted_by(pair => pair.span.to_hour)

  // Each period has the median of its pairs, so that a stray one doesn't count.
  total = quiet
    .chunks_by(pair => (pair.span.to_hour / in_hours(@period)).floor())
    .sum(chunk => F64(chunk.size) * stats.median(chunk.map(pair => pair.rate)))

  // If the rise began a burst, leaving it out leaves the burst's fall in the total.
  max(total / F64(quiet.size), stats.median(quiet.map(pair => pair.rate)))
}
