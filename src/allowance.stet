// The floor that's judged, which has the swing allowed for if there's a period.
import ./cycles { Cycle, are_swing, blur_kib, usual_cycle_time }
import ./floor { Point, extract_floor }
import ./hours { in_hours }
import ./humps { traffic_in_readings }
import ./periods { Period }
import ./series { Sample }
import ./traffic { Traffic, find_traffic }

pub data Allowance {
  floor: List<Point>,
  blur_kib: F64,
  traffic: Traffic? = none,  // none if there's no swing, or no period
}

pub fn allow_for_swing(samples: [Sample], cycles: [Cycle], period: Period?) -> Allowance {
  require cycles.size > 0

  claim result.floor.size == cycles.size
  claim if period is none {
    identical(result.floor, extract_floor(samples, cycles))
      and identical(result.blur_kib, blur_kib(samples, cycles))
  }

  plain = Allowance { floor: extract_floor(samples, cycles), blur_kib: blur_kib(samples, cycles) }
  length = period else return plain

  // If each swing is one cycle, its low is already its quiet level.
  if usual_cycle_time(samples, cycles) > length * 2 / 3
      and are_swing(samples, cycles, samples, length) {
    return Allowance { ..plain, traffic: traffic_in_readings(samples, length) }
  }

  traffic = find_traffic(plain.floor, in_hours(length), plain.blur_kib) else return plain

  // An error in a quiet level tilts the baseline, just as blur tilts a floor.
  Allowance {
    floor: traffic.without_swing(plain.floor, plain.blur_kib),
    blur_kib: plain.blur_kib + traffic.error_kib(),
    traffic,
  }
}
