import ./cycles { blur_kib, find_cycles }
import ./floor { extract_floor }
import ./series { Sample }
import ./test_helpers/graphs { Day, Teeth, readings_before, sawtooth }

fn traffic_of(samples: [Sample]) -> Traffic? {
  cycles = find_cycles(samples, 1024, 24h)
  find_traffic(extract_floor(samples, cycles), 24.0, blur_kib(samples, cycles))
}

test "the swing's height leaves growth out, whenever the watch begins" {
  (day, rate, began) = (each(Day.all), each(-3.0, 0.0, 3.0, 30.0), F64(each(0..24)))
  samples = readings_before(72.0, hour => 300.0 + rate * hour + 80.0 * day.busyness(began + hour))
  expect traffic_of(samples) is some(traffic) and 76.0 <= traffic.swing.height_kib / 1024.0 <= 80.5
}

test "the baseline goes by the quiet hours, however busy the others are" {
  (day, rate) = (each(Day.all), each(0.0, 2.0))
  heights = [80.0, 80.0, 200.0, 80.0, 80.0, 30.0, 30.0]
  samples = readings_before(168.0, hour => {
    300.0 + rate * hour + heights[(hour / 24.0).floor().to_int_clamped()] * day.busyness(3.0 + hour)
  })

  traffic = traffic_of(samples) else panic("it has a swing")
  expect traffic.quiet.size >= 6
  expect traffic.points.all(
    point => (traffic.baseline.at(point.hour) / 1024.0 - 300.0 - rate * point.hour).abs() < 4.0
  )
}

test "noise, growth and a warm-up are no swing" {
  teeth = Teeth {
    hours: 96.0,
    floor_noise_mib: each(0.0, 1.5),
    every_seconds: 30,
    seed: each(0..5),
  }

  (rate, cache_mib) = (each(0.0, 5.0), each(0.0, 200.0))
  samples = sawtooth(teeth, hour => 500.0 + rate * hour - cache_mib * (-hour / 2.0).exp())
  expect traffic_of(samples) is none
}
