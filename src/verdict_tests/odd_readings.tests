// No readings, however odd, make `assess` panic.
import random
import /src/criteria { Criteria }
import /src/series { Sample }
import /src/test_helpers/graphs { graph }
import /src/verdict { assess }

test "any lows at all get a verdict" (lows: List<u32>, pause_ms: u32) {
  var samples = graph([0])
  for low in lows + lows + lows {
    for rise in 0..6 {
      at_ms = samples.size * (Int(pause_ms) + 1)
      samples.push(Sample { at_ms, held_kib: Int(low) + rise * (1 << 32) })
    }
  }

  assessment = assess(samples, Criteria { required_cycles: 8 })
  expect assessment.cycles.size == max(3 * lows.size - 2, 0)
  if assessment.trend is some(trend) { expect trend.growth.low() <= trend.growth.high() }
}

test "a recording with any pauses in it gets a verdict and a range" {
  var rng = random.new(each(0..500))
  var samples = List<Sample>(), at_ms = 0
  (every_ms, rise_kib) = (1 << rng.below(20), rng.below(3) << rng.below(30))
  for tooth in 0..12 + rng.below(30) {
    if rng.below(10) == 0 { at_ms += 1 << rng.below(43) }
    low_kib = tooth * rise_kib + rng.below(1 << rng.below(8))
    for part in 0..8 {
      at_ms += every_ms
      samples.push(Sample { at_ms, held_kib: low_kib + part * (rise_kib + 4096) })
    }
  }

  assessment = assess(samples, Criteria { required_cycles: 8, tolerance: 1 << rng.below(40) })
  expect assessment.cycles.size < 8
    or (assessment.trend is some(trend) and trend.growth.low() <= trend.growth.high())
    or assessment.verdict is :unsure(:just_fell, _)
}

test "any recording gets a verdict with any period" {
  var rng = random.new(each(0..500))
  var samples = List<Sample>(), at_ms = 0
  (every_ms, rise_kib) = (1 << rng.below(20), rng.below(3) << rng.below(30))
  for tooth in 0..rng.below(80) + 1 {
    if rng.below(10) == 0 { at_ms += 1 << rng.below(40) }
    low_kib = tooth * rise_kib + rng.below(1 << rng.below(20)) + tooth % 5 * rng.below(2) * 9000
    for part in 0..8 {
      at_ms += every_ms
      samples.push(Sample { at_ms, held_kib: low_kib + part * (rise_kib + 4096) })
    }
  }

  period = each(1us * (1 << rng.below(61)), 1ms * every_ms * (1 + rng.below(100)))
  found = assess(samples, Criteria { required_cycles: 8, period: max(period, 1us) })
  expect found.swing_kib >= 0.0
  if found.trend is some(trend) { expect trend.growth.low() <= trend.growth.high() }
}
