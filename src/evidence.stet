// What was measured of the readings that are judged. The rules in rules/ go by this.
import ./allowance { Allowance, allow_for_swing }
import ./assessment { Assessment, Doubt, Trend, Verdict, as_wait }
import ./criteria { Criteria }
import ./cycles { Cycle, usual_cycle_time, watched }
import ./floor { Point, later_half }
import ./growth { measure_growth }
import ./jumps
import ./series { Sample }
import ./shapes { Shape }
import ./stats
import ./traffic { Traffic }

// A move stands out from the scatter of the lows if it's this many standard deviations.
const noise_factor = 4.0

pub type Evidence {
  pub readonly samples: [Sample],
  pub readonly cycles: [Cycle],
  pub readonly floor: List<Point>,  // with any swing allowed for, which the samples still have
  pub readonly blur_kib: F64,
  pub readonly traffic: Traffic?,
  pub readonly criteria: Criteria,
  pub readonly fall: Size?,  // the first low after the floor's last sudden fall
}
  claim @floor.size == @cycles.size

pub fn Evidence.new(samples: [Sample], cycles: [Cycle], criteria: Criteria) -> Evidence {
  require cycles.size > 0

  claim {
    allowance = allow_for_swing(samples, cycles, criteria.period)
    (lows, blur) = (allowance.floor, allowance.blur_kib)
    identical(result, Evidence {
      samples,
      cycles,
      floor: lows,
      blur_kib: blur,
      traffic: allowance.traffic,
      criteria,
      fall: jumps.find_last_fall(lows, max(F64(criteria.min_drop), 2.0 * blur)),
    })
  }

  Allowance { floor, blur_kib, traffic } = take allow_for_swing(samples, cycles, criteria.period)
  fall = jumps.find_last_fall(floor, criteria.least_jump_kib(blur_kib))
  Evidence { samples, cycles, floor, blur_kib, traffic, criteria, fall }
}

pub fn Evidence.tolerance(self) -> F64 { F64(@criteria.tolerance) }

pub fn Evidence.swing_kib(self) -> F64 { @traffic?.swing.height_kib else 0.0 }

pub fn Evidence.least_jump_kib(self) -> F64 { @criteria.least_jump_kib(@blur_kib) }

pub fn Evidence.usual_cycle_time(self) -> Duration { usual_cycle_time(@samples, @cycles) }

// This is the whole floor if it has never fallen suddenly.
pub fn Evidence.since_fall(self) -> [Point] { @floor[(@fall else 0)..] }

// The later half of the floor, though none of it from before a sudden fall.
pub fn Evidence.recent_lows(self) -> [Point] { later_half(@floor).last_items(@since_fall().size) }

// The step shape also cuts a smooth climb into stairs, so its rises are no proof of a sudden one.
pub fn Evidence.sudden_rises(self) -> List<F64> { jumps.find_rises(@floor, @least_jump_kib()) }

pub fn Evidence.trend(self, window: [Point]) -> Trend {
  Trend { growth: measure_growth(window, @blur_kib), cycle_count: window.size }
}

// The trend was measured on the floor's latest lows.
pub spec fn Evidence.is_latest(self, trend: Trend) -> Bool {
  growth.min_points <= trend.cycle_count <= @floor.size
    and identical(trend.growth, measure_growth(@floor.last_items(trend.cycle_count), @blur_kib))
}

// Asks for at least a quarter more than was watched, since less would hardly change the evidence.
pub fn Evidence.unsure(self, doubt: Doubt, more: Duration) -> Verdict {
  :unsure(doubt, as_wait(max(more, watched(@samples) / 4)))
}

// Adds what the report needs to explain a verdict.
pub fn Evidence.describe(self, take found: Assessment) -> Assessment {
  has_stepped_up = @floor.size >= 3 and not @sudden_rises().is_empty()
  has_moved = found.contest is some(contest)
    and (@stands_out(contest.winner) or (contest.winner == :steps and has_stepped_up))
  Assessment { ..found, fall: @fall, has_stepped_up, has_moved, swing_kib: @swing_kib() }
}

// Whether a shape is taller than a floor that never moved may seem. Blur can drift for many lows on
// end, so it's added to their scatter.
fn Evidence.stands_out(self, shape: Shape) -> Bool {
  shape.height_kib(@floor) > @blur_kib + noise_factor * stats.deviation(@floor.map(low => low.kib))
}
