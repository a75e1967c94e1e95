import ./test_helpers/graphs { Day, Teeth, graph, readings_before, sample, sawtooth }

const one_mib = 1024

test "a cycle runs from one low to the next" {
  samples = graph([5, 7, 9, 1, 3, 5, 7, 9, 11, 6, 2, 4, 6, 8, 10, 12, 14, 3, 5, 7])
  cycles = find_cycles(samples, one_mib)
  expect cycles == [Cycle { start: 3, peak: 8, end: 10 }, Cycle { start: 10, peak: 16, end: 17 }]
  expect blur_kib(samples, cycles) == 2048.0
}

test "a cleanup that may still be under way completes no cycle" {
  expect find_cycles(graph([5, 7, 9, 1, 3, 5, 7, 9, 11, 6, 2]), one_mib) == []
}

test "a fall that's smaller than the least drop is no cleanup" {
  samples = graph([5, 7, 9, 1, 3, 5, 7, 9, 1, 3, 5, 7, 9])
  expect find_cycles(samples, 8 * one_mib).size == 1
  expect find_cycles(samples, 8 * one_mib + 1) == []
}

test "jitter on a steep rise is no cleanup" {
  teeth = Teeth { height_mib: 0.0, jitter_mib: each(0.3, 1.0, 3.0, 10.0), seed: each(0..10) }
  rate = each(20.0, 200.0, 2000.0)
  expect find_cycles(sawtooth(teeth, hour => 100.0 + rate * hour), one_mib) == []
}

test "memory that grows in bursts still has its teeth found" {
  tooth = [8, 8, 16, 16, 24, 24, 32, 32]
  samples = graph(List.filled_by(80, at => tooth[at % 8] + 4 * (at / 8)))
  expect find_cycles(samples, one_mib).size == 8
}

test "every tooth is found, with or without jitter" {
  teeth = Teeth { jitter_mib: each(0.0, 1.0), seed: each(0..5) }

  // Six hours have 70 cleanups in them.
  expect find_cycles(sawtooth(teeth, _ => 100.0), one_mib).size == 69
}

test "no cycle reaches across a gap in the readings" {
  whole = sawtooth(Teeth {}, _ => 100.0)
  samples = whole[..700] + whole[1400..]
  cycles = find_cycles(samples, one_mib)
  expect cycles.size == 21 + 24
  expect cycles.all(cycle => cycle.end < 700 or cycle.start > 700)
}

test "too few readings have no cycles" {
  expect find_cycles(List.filled_by(each(0..4), at => sample(at, 5.0)), one_mib) == []
}

test "major cleanups are followed where the lows of minor ones form a sawtooth" {
  teeth = Teeth { hours: 12.5, cycle_seconds: 61.0, floor_noise_mib: 0.3, seed: each(0..3) }
  samples = sawtooth(teeth, hour => 100.0 + 200.0 * hour.floor_mod(1.0))
  cycles = find_cycles(samples, one_mib)
  expect cycles.size == 11
  expect cycles.all(cycle => samples[cycle.end].held_kib < 115 * one_mib)
}

test "a few bursts of work aren't major cycles" {
  rate = each(0.0, 5.0, 50.0)
  samples = sawtooth(Teeth { hours: 24.0, floor_noise_mib: 0.5 }, hour => {
    100.0 + rate * hour + if 7.0 < hour.floor_mod(9.0) < 7.5 { 200.0 } else { 0.0 }
  })

  expect find_cycles(samples, one_mib).size > 270
}

test "a low that memory rests at isn't blurred" {
  tooth = [8.004, 8.0, 16.0, 24.0, 32.0, 40.0, 48.0, 56.0]
  samples = List.filled_by(80, at => sample(at, tooth[at % 8]))
  expect blur_kib(samples, find_cycles(samples, one_mib)) == 4.0
}

test "with a period, the swing doesn't merge the cleanups within it" {
  (day, rate) = (each(Day.all), each(0.0, 2.0))
  samples = readings_before(120.0, hour => 300.0 + rate * hour + 120.0 * day.busyness(hour))

  // When the office opens, the floor jumps by more than that moment's cleanup frees.
  expect find_cycles(samples, one_mib, 24h).size == if day == :office_hours { 233 } else { 238 }
  if day is :wave | :nightly_flush { expect find_cycles(samples, one_mib).size < 12 }
}

test "major cleanups are still followed if they're frequent, or keep their own time" {
  (every_hours, swing_mib) = (each(1.0, 3.0, 7.0, 10.0), each(0.0, 80.0))
  samples = sawtooth(Teeth { hours: 120.0, every_seconds: 30 }, hour => {
    300.0 + swing_mib * Day.wave.busyness(hour) + 200.0 * (hour / every_hours).floor_mod(1.0)
  })

  count = F64(find_cycles(samples, one_mib, 24h).size)
  expect 120.0 / every_hours - 2.0 <= count <= 120.0 / every_hours
}

test "one very busy day between two quiet ones is still a swing" {
  samples = readings_before(72.0, hour => {
    300.0
      + (if 24.0 <= hour < 48.0 { 200.0 } else { 30.0 }) * Day.nightly_flush.busyness(3.0 + hour)
  })

  expect find_cycles(samples, one_mib, 24h).size == 142
}

test "with no other cleanup, each swing is one cycle, however many humps it has" {
  (day, rate, jitter_mib) = (each(Day.all), each(0.0, 2.0), each(0.0, 0.2))
  teeth = Teeth { hours: 240.0, height_mib: 0.0, jitter_mib, every_seconds: 180 }
  samples = sawtooth(teeth, hour => 300.0 + rate * hour + 80.0 * day.busyness(12.0 + hour))
  expect find_cycles(samples, one_mib, 24h).size == 9
}

test "cleanups that come just a few times a day are each a cycle" {
  count = each(2, 3, 4)
  teeth = Teeth {
    hours: 240.1,
    cycle_seconds: 86_400.0 / F64(count),
    height_mib: 200.0,
    every_seconds: 180,
  }

  expect find_cycles(sawtooth(teeth, _ => 300.0), one_mib, 24h).size == 10 * count - 1
}

test "a few stray lows don't let the swing merge the cleanups after all" {
  samples = readings_before(120.0, hour => {
    is_stray = hour.floor_mod(24.0) < 6.0 and hour.floor_mod(1.0) >= 0.5
    300.0 + 80.0 * Day.wave.busyness(hour) + if is_stray { 20.0 } else { 0.0 }
  })

  expect 25 < find_cycles(samples, one_mib).size < 40
  expect find_cycles(samples, one_mib, 24h).size == 238
}
