import ./cycles { blur_kib, find_cycles }
import ./floor { extract_floor }
import ./test_helpers/graphs { Teeth, sawtooth }

fn growth_of(teeth: Teeth, mib_per_hour: F64) -> Growth {
  samples = sawtooth(teeth, hour => 200.0 + mib_per_hour * hour)
  found = find_cycles(samples, 1024)
  measure_growth(extract_floor(samples, found), blur_kib(samples, found))
}

test "the range holds the true rate, and is narrow enough to use" {
  rate = each(0.0, 3.0, 50.0)
  for seed in 0..40 {
    growth = growth_of(Teeth { floor_noise_mib: 2.0, seed }, rate)
    expect growth.low() <= rate * 1024.0 <= growth.high()
    expect growth.high() - growth.low() < 4.0 * 1024.0
  }
}

test "readings that drift against the cleanups don't make a flat floor rise" {
  growth = growth_of(Teeth { cycle_seconds: 59.98, height_mib: 300.0 }, 0.0)
  expect growth.rate > 4.0 * 1024.0
  expect growth.low() <= 0.0
}

test "watching for as long as it says narrows the range about as much as it says" {
  teeth = Teeth { floor_noise_mib: 4.0 }
  factor = growth_of(teeth, 0.0).watch_factor_for(200.0)
  later = growth_of(Teeth { ..teeth, hours: teeth.hours * factor }, 0.0)
  expect 100.0 < later.high() - later.rate < 400.0
}

test "the slowdown of a parabola is how far its slope falls" {
  floor = List.filled_by(9, at => Point { hour: F64(at + 50), kib: F64(100 * at - 3 * at * at) })
  expect least_slowdown(floor).is_near(48.0, 0.001)
}
