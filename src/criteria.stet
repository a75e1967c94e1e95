// What the options ask of a verdict.
import ./cycles { Drop }
import ./periods { Period }
import ./shapes
import ./stretch { Length }

pub type RequiredCycles = Int where it >= shapes.min_points, "has to be at least 8"
pub type Tolerance = Int where it > 0  // in KiB an hour

pub data Criteria {
  required_cycles: RequiredCycles = 12,
  tolerance: Tolerance = 1024,
  min_drop: Drop = 1024,
  period: Period? = none,  // how often the load repeats
  last: Length? = none,    // how much of the latest series is judged
}

// The smallest move of the floor that counts. Two lows may differ by the blur when it hasn't moved
// at all.
pub fn Criteria.least_jump_kib(self, blur_kib: F64) -> F64 { max(F64(@min_drop), 2.0 * blur_kib) }
