// Weighs the cycles, the shapes and the growth of one series, and decides.
part past

import ./allowance { Allowance, allow_for_swing }
import ./assessment { Assessment, Doubt, Trend, Verdict, as_wait }
import ./criteria { Criteria }
import ./cycles { Cycle, are_complete, find_cycles, usual_cycle_time, watched }
import ./floor { Point, later_half }
import ./growth { measure_growth }
import ./hidden_fall { find_hidden_fall }
import ./humps { swing_in_readings }
import ./jumps
import ./promises {
  agrees_with_range, is_cleared_only_if_not_sinking, is_cleared_only_near_its_peaks,
  is_cleared_only_since_fall, is_no_leak_if_it_comes_back, waits_for_periods,
}
import ./rules/comeback { came_back }
import ./rules/leak { find_leak, find_leak_since_fall, is_plain_leak }
import ./rules/lulls { check_lulls, find_lulls }
import ./rules/no_leak { has_plainly_settled, rule_out_leak }
import ./rules/peaks { check_peaks, ends_near_peaks }
import ./rules/repeats { check_repeats }
import ./rules/sinking { check_sinking }
import ./rules/stairs { may_be_stair }
import ./rules/teeth { may_be_tooth }
import ./rules/too_few { check_hidden_fall, check_periods, too_few_cycles }
import ./series { Sample, last_readings }
import ./shapes { Shape, compare_shapes }
import ./stats
import ./stretch { in_stretch, is_cut, stretch_start, watched_in_stretch }
import ./traffic { Traffic }

// A move stands out from the scatter of the lows if it's this many standard deviations.
const noise_factor = 4.0

// A shutdown takes no longer than this, or than an eighth of the watch if that's longer.
const slow_shutdown = 5m

// Judges the last stretch of a series as if the watch had begun there, or all of it if `criteria`
// gives no stretch. `has_ended` says that its process has exited.
pub fn assess(samples: [Sample], criteria: Criteria, has_ended: Bool = false) -> Assessment {
  require samples.size > 0

  claim are_complete(result.cycles, in_stretch(samples, criteria.last), criteria.min_drop)
  claim if result.cycles.size < criteria.required_cycles { result.verdict is :unsure(_, _) }
  claim agrees_with_range(result, criteria)
  claim is_cleared_only_if_not_sinking(result, criteria)
  claim is_cleared_only_since_fall(result, criteria)
  claim waits_for_periods(result.verdict, watched_in_stretch(samples, criteria.last), criteria)
  claim {
    stretch = in_stretch(samples, criteria.last)
    judged = if has_ended { before_shutdown(stretch, criteria) } else { stretch }
    is_no_leak_if_it_comes_back(result.verdict, judged, result.cycles, criteria)
      and is_cleared_only_near_its_peaks(result.verdict, judged, result.cycles)
  }

  // Coming back in each of the whole series' periods rules out a leak too.
  claim if stretch_start(samples, criteria.last) > 0 or not has_ended {
    cycles = find_cycles(samples, criteria.min_drop, criteria.period)
    is_no_leak_if_it_comes_back(result.verdict, samples, cycles, criteria)
  }

  // The cycles, the range and any verdict but "unsure" come from the stretch's readings alone. What
  // is claimed of `weigh` carries over, but for the two checks that follow it.
  claim {
    stretch = in_stretch(samples, criteria.last)
    alone = weigh(if has_ended { before_shutdown(stretch, criteria) } else { stretch }, criteria)
    counted = check_periods(alone, watched_in_stretch(samples, criteria.last), criteria)
    result.cycles == alone.cycles
      and (result.trend is none or identical(result.trend, alone.trend))
      and (result.verdict is :unsure(_, _) or result.verdict == alone.verdict)
      and identical(result, check_whole_series(counted, samples, criteria))
  }

  stretch = in_stretch(samples, criteria.last)
  judged = if has_ended { before_shutdown(stretch, criteria) } else { stretch }
  var found = weigh(judged, criteria)

  // A shutdown isn't judged, but it's time that was watched.
  found = check_periods(found, watched_in_stretch(samples, criteria.last), criteria)
  check_whole_series(found, samples, criteria)
}

// Judges the readings, however few periods they cover.
fn weigh(samples: [Sample], criteria: Criteria) -> Assessment {
  require samples.size > 0

  claim are_complete(result.cycles, samples, criteria.min_drop)
  claim if result.cycles.size < criteria.required_cycles { result.verdict is :unsure(_, _) }
  claim agrees_with_range(result, criteria)
  claim is_cleared_only_if_not_sinking(result, criteria)
  claim is_cleared_only_since_fall(result, criteria)
  claim is_no_leak_if_it_comes_back(result.verdict, samples, result.cycles, criteria)
  claim is_cleared_only_near_its_peaks(result.verdict, samples, result.cycles)

  // The cycles, the fall and the range that those claims go by are the samples' own.
  claim result.cycles == find_cycles(samples, criteria.min_drop, criteria.period)
  claim if result.cycles.size > 0 {
    allowance = allow_for_swing(samples, result.cycles, criteria.period)
    (lows, blur) = (allowance.floor, allowance.blur_kib)
    result.fall == jumps.find_last_fall(lows, max(F64(criteria.min_drop), 2.0 * blur))
      and if result.verdict is :leak | :no_leak {
        result.trend is some(trend)
          and growth.min_points <= trend.cycle_count <= lows.size
          and identical(trend.growth, measure_growth(lows.last_items(trend.cycle_count), blur))
      }
  }

  // It isn't unsure when the evidence is plain, and it speaks of steps only if it found one up. A
  // period gives more reasons for doubt.
  claim if result.cycles.size >= criteria.required_cycles {
    evidence = Evidence(samples, result.cycles, criteria)
    is_plain = criteria.period is none and find_hidden_fall(evidence) is none
    (if is_plain and is_plain_leak(evidence) { result.verdict is :leak })
      and (if is_plain
          and has_plainly_settled(evidence)
          and ends_near_peaks(samples, result.cycles) {
            result.verdict is :no_leak
          })
      and (if result.verdict is :unsure(:stepping, _) { evidence.sudden_rises().size > 0 })
  }

  // It says that the floor is sinking only if the whole range is below minus the tolerance.
  claim if result.verdict is :unsure(:sinking, _) {
    result.trend is some(trend) and trend.growth.high() < -F64(criteria.tolerance)
  }

  // With too few cycles, that's the reason that it gives.
  claim if result.cycles.size < criteria.required_cycles {
    result.verdict is :unsure(:no_cycles | :too_few_cycles | :just_fell, _)
  }

  // However steeply memory rises, it isn't called a leak if no cleanup was ever seen.
  claim if (every i in 0..samples.size {
    every j in i..samples.size { samples[i].held_kib <= samples[j].held_kib }
  }) {
    result.verdict is not :leak
  }

  cycles = find_cycles(samples, criteria.min_drop, criteria.period)
  if cycles.is_empty() {
    swing_kib = swing_in_readings(samples, criteria.period)
    return Assessment { verdict: :unsure(:no_cycles, as_wait(watched(samples))), cycles, swing_kib }
  }

  // A cycle has a fall in it, so this memory doesn't only rise.
  prove samples[cycles[0].end].held_kib < samples[cycles[0].peak].held_kib

  evidence = Evidence(samples, cycles, criteria)
  by_cycles =
    check_repeats(evidence, check_sinking(evidence, check_lulls(evidence, evidence.judge())))
  found = check_peaks(evidence, check_hidden_fall(evidence, by_cycles))
  has_stepped_up = cycles.size >= 3 and not evidence.sudden_rises().is_empty()
  has_moved = found.contest is some(contest)
    and (evidence.stands_out(contest.winner) or (contest.winner == :steps and has_stepped_up))
  Assessment {
    ..found,
    fall: evidence.fall,
    has_stepped_up,
    has_moved,
    swing_kib: evidence.swing_kib(),
  }
}

// Leaves out the last fall of a series that has ended. A service may free its memory as it shuts
// down, and that's part of the restart.
fn before_shutdown(samples: [Sample], criteria: Criteria) -> [Sample] {
  require samples.size > 0

  // It leaves out no complete cycle, and nothing that's higher than where it stops.
  claim result.size > 0 and result.is_prefix_of(samples)
  claim every cycle in find_cycles(samples, criteria.min_drop, criteria.period) {
    cycle.end < result.size
  }

  claim every at in result.size..samples.size {
    samples[at].held_kib <= result[result.size - 1].held_kib
  }

  earliest = samples.size - last_readings(samples, max(slow_shutdown, watched(samples) / 8)).size
  from = max(earliest, find_cycles(samples, criteria.min_drop, criteria.period).last()?.end else 0)
  top = samples[from..].find_max_by(sample => sample.held_kib) else panic("there are samples")
  samples[..=from + top]
}

// What was measured of the readings that are judged. Every rule goes by this.
pub type Evidence {
  pub readonly samples: [Sample],
  pub readonly cycles: [Cycle],
  pub readonly floor: List<Point>,  // with any swing allowed for, which the samples still have
  pub readonly blur_kib: F64,
  pub readonly traffic: Traffic?,
  pub readonly criteria: Criteria,
  pub readonly fall: Size?,  // the first low after the floor's last sudden fall
}
  claim @floor.size == @cycles.size

pub fn Evidence.new(samples: [Sample], cycles: [Cycle], criteria: Criteria) -> Evidence {
  require cycles.size > 0

  claim {
    allowance = allow_for_swing(samples, cycles, criteria.period)
    (lows, blur) = (allowance.floor, allowance.blur_kib)
    identical(result, Evidence {
      samples,
      cycles,
      floor: lows,
      blur_kib: blur,
      traffic: allowance.traffic,
      criteria,
      fall: jumps.find_last_fall(lows, max(F64(criteria.min_drop), 2.0 * blur)),
    })
  }

  Allowance { floor, blur_kib, traffic } = take allow_for_swing(samples, cycles, criteria.period)
  fall = jumps.find_last_fall(floor, criteria.least_jump_kib(blur_kib))
  Evidence { samples, cycles, floor, blur_kib, traffic, criteria, fall }
}

// A sudden fall is no evidence that growth has stopped, so only the floor since can clear a
// service.
fn Evidence.judge(self) -> Assessment {
  claim result.cycles == @cycles
  claim agrees_with_range(result, @criteria)
  claim if result.verdict is :leak | :no_leak { result.trend is some(trend) and @is_latest(trend) }

  claim if result.verdict is :no_leak and result.trend is some(trend) {
    @since_fall().size >= max(@criteria.required_cycles, trend.cycle_count)
  }

  claim if @cycles.size >= @criteria.required_cycles and is_plain_leak(self) {
    result.verdict is :leak and result.trend?.cycle_count == @floor.size
  }

  claim if @cycles.size >= @criteria.required_cycles and has_plainly_settled(self) {
    result.verdict is :no_leak
      and result.trend is some(trend)
      and trend.growth.low() >= -@tolerance()
      and find_lulls(@floor.last_items(trend.cycle_count)).is_empty()
  }

  claim if result.verdict is :unsure(:stepping, _) { @sudden_rises().size > 0 }
  claim result.verdict is not :unsure(:sinking, _)
  claim if @cycles.size < @criteria.required_cycles {
    result.verdict is :unsure(:too_few_cycles | :just_fell, _)
  }

  if @cycles.size < @criteria.required_cycles { return too_few_cycles(self) }

  contest = compare_shapes(@floor)
  if find_leak(self, contest) is some(found) { return found }
  if @fall is none { return rule_out_leak(self, contest) }

  since = @since_fall()
  if since.size < @criteria.required_cycles { return too_few_cycles(self) }
  contest_since = compare_shapes(since)
  find_leak_since_fall(self, contest_since) else rule_out_leak(self, contest_since)
}

pub spec fn Evidence.is_latest(self, trend: Trend) -> Bool {
  growth.min_points <= trend.cycle_count <= @floor.size
    and identical(trend.growth, measure_growth(@floor.last_items(trend.cycle_count), @blur_kib))
}

pub fn Evidence.tolerance(self) -> F64 { F64(@criteria.tolerance) }

pub fn Evidence.swing_kib(self) -> F64 { @traffic?.swing.height_kib else 0.0 }

pub fn Evidence.trend(self, window: [Point]) -> Trend {
  Trend { growth: measure_growth(window, @blur_kib), cycle_count: window.size }
}

pub fn Evidence.least_jump_kib(self) -> F64 { @criteria.least_jump_kib(@blur_kib) }

// Whether a shape is taller than a floor that never moved may seem. Blur can drift for many lows on
// end, so it's added to their scatter.
fn Evidence.stands_out(self, shape: Shape) -> Bool {
  shape.height_kib(@floor) > @blur_kib + noise_factor * stats.deviation(@floor.map(low => low.kib))
}

// The step shape also cuts a smooth climb into stairs, so its rises are no proof of a sudden one.
pub fn Evidence.sudden_rises(self) -> List<F64> { jumps.find_rises(@floor, @least_jump_kib()) }

// This is the whole floor if it has never fallen suddenly.
pub fn Evidence.since_fall(self) -> [Point] { @floor[(@fall else 0)..] }

// The later half of the floor, though none of it from before a sudden fall.
pub fn Evidence.recent_lows(self) -> [Point] { later_half(@floor).last_items(@since_fall().size) }

pub fn Evidence.usual_cycle_time(self) -> Duration { usual_cycle_time(@samples, @cycles) }

// A quarter more than was watched, since less would hardly change the evidence.
pub fn Evidence.least_wait(self) -> Duration { watched(@samples) / 4 }

pub fn Evidence.unsure(self, doubt: Doubt, more: Duration) -> Verdict {
  :unsure(doubt, as_wait(max(more, @least_wait())))
}
