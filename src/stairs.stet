// Tells whether a level stretch may be just one stair of a floor that's still climbing.
import ./allowance { Allowance, allow_for_swing }
import ./cycles { find_cycles }
import ./growth { measure_growth }
import ./jumps
import ./series { Sample }
import ./verdict { Criteria }

// If the floor has climbed in steps since its last sudden fall, and faster than the tolerance, this
// is how much longer it has to hold.
pub fn hours_left_on_stair(samples: [Sample], criteria: Criteria) -> F64? {
  cycles = find_cycles(samples, criteria.min_drop, criteria.period)
  if cycles.is_empty() { return none }
  Allowance { floor, blur_kib, .. } = allow_for_swing(samples, cycles, criteria.period)
  least_kib = max(F64(criteria.min_drop), 2.0 * blur_kib)
  since = floor[try jumps.find_last_fall(floor, least_kib)..]
  if since.size < growth.min_points { return none }
  if measure_growth(since, blur_kib).rate <= F64(criteria.tolerance) { return none }

  // Many stairs look like a smooth climb, so ever more of the end is searched.
  var count = jumps.max_rise_points
  loop {
    rises = jumps.find_rises(since.last_items(count), least_kib)
    if jumps.hours_left_to_hold(rises, since[since.size - 1].hour) is some(hours) { return hours }
    if count >= since.size { return none }
    count *= 2
  }
}
