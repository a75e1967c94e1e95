// Finds brief bursts of work, in which the floor is seen to jump up and soon to come back.
import ./cycles { Cycle, usual_cycle_time, watched }
import ./floor { Point, as_point, condense, median_rate }
import ./hours { in_hours }
import ./jumps
import ./series { Sample }

// A burst is over within one of this many parts of the watch.
const brief_parts = 16

// A move is sudden if it's this many times what the floor moved in as many lows on either side.
const sudden_factor = 4.0

// Each of a burst's two jumps is at least this share of its height. With less, most of that height
// was climbed to gradually.
const least_jump_share = 1.0 / 3.0

// A burst holds for at least this share of the time that either jump took. A tooth doesn't hold.
const least_hold_share = 0.85

// The floor is about where it was if it's within this share of the jump.
const near_share = 0.125

// The floor of these cycles, with each brief burst in it cut down to the level that it interrupted.
pub fn flatten_bursts(
  samples: [Sample],
  cycles: [Cycle],
  floor: [Point],
  least_kib: F64,
) -> List<Point> {
  require cycles.size >= 3

  var search = BurstSearch(samples, cycles, floor, least_kib)
  for reach in jumps.reaches_up_to(search.lows.size / 2) {
    for foot in 0..search.lows.size - reach by reach.ceil_div(4) {
      if search.burst_from(Edge { foot, top: foot + reach }) is some(burst) {
        search.flatten(burst)
      }
    }
  }

  search.lows.filter(low => not low.follows_gap).map(low => low.point)
}

// The first low of a watch ends no cycle, so it isn't on the floor. But a jump may be seen from it.
data Low { point: Point, follows_gap: Bool }

// One side of a burst, as positions in the lows. On the way down, the foot comes after the top.
data Edge { foot: Int, top: Int }

// The positions of the lows on either side of a burst.
data Burst { before: Int, after: Int }

type BurstSearch {
  lows: List<Low>,
  least_kib: F64,
  longest_hours: F64,  // from one foot of a burst to the other
  usual_rate: F64,     // how fast the floor climbs anyway, in KiB an hour
}

fn BurstSearch.new(
  samples: [Sample],
  cycles: [Cycle],
  floor: [Point],
  least_kib: F64,
) -> BurstSearch {
  var lows = List<Low>()
  for at, cycle in cycles {
    if at == 0 or cycle.start != cycles[at - 1].end {
      start = as_point(samples[cycle.start], samples[0])
      swing_kib = F64(samples[cycle.end].held_kib) - floor[at].kib
      lows.push(Low { point: Point { ..start, kib: start.kib - swing_kib }, follows_gap: true })
    }

    lows.push(Low { point: floor[at], follows_gap: false })
  }

  // The feet lie outside the burst, and between them they add a cycle or so to its length.
  longest = watched(samples) / brief_parts + usual_cycle_time(samples, cycles) * 3 / 2
  points = lows.map(low => low.point)
  BurstSearch {
    lows,
    least_kib: max(least_kib, jumps.noise_kib(points, :up)),
    longest_hours: in_hours(longest),
    usual_rate: max(median_rate(condense(points, 60)), 0.0),
  }
}

fn BurstSearch.kib(self, at: Int) -> F64 { @lows[at].point.kib }

fn BurstSearch.hours_between(self, one: Int, other: Int) -> F64 {
  (@lows[one].point.hour - @lows[other].point.hour).abs()
}

// The lows from one position to another, in either order, as far as there are any.
fn BurstSearch.lows_between(self, one: Int, other: Int) -> [Low] {
  @lows[max(min(one, other), 0)..=min(max(one, other), @lows.size - 1)]
}

fn highest_kib(lows: [Low]) -> F64 { lows.map(low => low.point.kib).max() else panic("no lows") }
fn lowest_kib(lows: [Low]) -> F64 { lows.map(low => low.point.kib).min() else panic("no lows") }

// The burst that begins with this rise, if one does.
fn BurstSearch.burst_from(self, rise: Edge) -> Burst? {
  if not @is_seen_jump(rise) { return none }

  before = @outside(rise)
  slack = max(near_share * (@kib(rise.top) - @kib(before)), @least_kib / 2.0)
  end = try @first_low_under(rise, @kib(before) + slack)
  fall = try jumps.reaches_up_to(end - rise.top)
    .map(reach => Edge { foot: end, top: end - reach })
    .first_where(edge => @is_seen_jump(edge) and @is_side_of_burst(edge, rise))
  after = @outside(fall)
  is_back = @kib(after) >= @kib(before) - slack
  if is_back and @is_side_of_burst(rise, fall) { Burst { before, after } } else { none }
}

// Whether the floor moved suddenly between an edge's foot and its top, and not in a gap.
fn BurstSearch.is_seen_jump(self, edge: Edge) -> Bool {
  Edge { foot, top } = edge
  jump = @kib(top) - @kib(foot)
  jump >= @least_kib
    and jump >= sudden_factor * (@kib(foot) - lowest_kib(@lows_between(foot, 2 * foot - top)))
    and jump >= sudden_factor * (highest_kib(@lows_between(top, 2 * top - foot)) - @kib(top))
    and not @lows_between(foot, top)[1..].any(low => low.follows_gap)
}

// Whether the floor held after a jump, and the jump made much of its height.
fn BurstSearch.is_side_of_burst(self, edge: Edge, other: Edge) -> Bool {
  Edge { foot, top } = edge
  past_other_top = other.top + (other.foot - other.top).sign()
  @hours_between(top, past_other_top) >= least_hold_share * @hours_between(foot, top)
    and @kib(top) - @kib(foot)
      >= least_jump_share * (highest_kib(@lows_between(foot, other.foot)) - @kib(foot))
}

// A jump that takes several cycles may go a little beyond its foot. This low is clear of it.
fn BurstSearch.outside(self, edge: Edge) -> Int {
  step = edge.foot - edge.top
  (edge.foot + step - step.sign()).clamp(0, @lows.size - 1)
}

// The first low soon after a rise that's under `kib`, allowing for the floor's usual climb.
fn BurstSearch.first_low_under(self, rise: Edge, kib: F64) -> Int? {
  for at in rise.top + 1..@lows.size {
    hours = @hours_between(rise.foot, at)
    if hours > @longest_hours { break }
    if @kib(at) <= kib + @usual_rate * hours { return at }
  }

  none
}

fn BurstSearch.flatten(edit self, burst: Burst) {
  level = min(@kib(burst.before), @kib(burst.after))
  for edit low in @lows[burst.before + 1..burst.after] { low.point.kib = min(low.point.kib, level) }
}
