// The floor that's judged, which has the swing allowed for if there's a period.
import ./cycles { Cycle, blur_kib, usual_period }
import ./floor { Point, extract_floor }
import ./periods { Period, in_hours }
import ./series { Sample }
import ./traffic { Traffic, find_traffic }

// With fewer lows than this in a period, they can't show a swing.
const least_lows = 1.5

pub data Allowance {
  floor: List<Point>,
  blur_kib: F64,
  traffic: Traffic? = none,  // the swing that was taken out of the floor, if it had one
}

pub fn allow_for_swing(samples: [Sample], cycles: [Cycle], period: Period?) -> Allowance {
  require cycles.size > 0

  claim result.floor.size == cycles.size
  claim if period is none {
    identical(result.floor, extract_floor(samples, cycles))
      and identical(result.blur_kib, blur_kib(samples, cycles))
  }

  plain = Allowance { floor: extract_floor(samples, cycles), blur_kib: blur_kib(samples, cycles) }
  hours = in_hours(period else return plain)
  if in_hours(usual_period(samples, cycles)) * least_lows > hours { return plain }
  traffic = find_traffic(plain.floor, hours, plain.blur_kib) else return plain

  // An error in a quiet level tilts the baseline, just as blur tilts a floor.
  Allowance {
    floor: traffic.without_swing(plain.floor, plain.blur_kib),
    blur_kib: plain.blur_kib + traffic.error_kib(),
    traffic,
  }
}
