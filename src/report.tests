import random
import ./test_helpers/draws { draw_day, pick }
import ./test_helpers/graphs { Day, Teeth, sawtooth, small_teeth }

// Two to four days of teeth, on a floor that has made all of its move by a third of the way.
fn explain_move(edit rng: random.Rng, mib: F64, share_done: fn(F64) -> F64) -> Text {
  teeth = Teeth {
    ..small_teeth(48.0 + 48.0 * rng.float()),
    floor_noise_mib: pick(edit rng, [0.0, 0.3, 1.5]),
    seed: rng.below(1000),
  }

  samples = sawtooth(teeth, hour => 2000.0 + mib * share_done(3.0 * hour / teeth.hours))
  assessment = assess(samples, Criteria {})
  "{headline(assessment.verdict)}. {explanation(assessment)}"
}

type Smooth = straight | tapering | s_curve

test "a floor that rises or sinks smoothly is never explained by sudden steps" {
  var rng = random.new(each(0..100))
  (kind, mib) = (each(Smooth.all), pick(edit rng, [-400.0, -100.0, -20.0, 20.0, 100.0, 400.0]))
  begins = 0.5 * rng.float()
  words = explain_move(edit rng, mib, time => {
    part = ((time - begins) / (1.0 - begins)).clamp(0.0, 1.0)
    match kind {
      :straight => part
      :tapering => 1.0 - (1.0 - part).powi(2)
      :s_curve => part * part * (3.0 - 2.0 * part)
    }
  })

  expect not words.contains("steps")
}

test "a floor that did step up is explained by that" {
  var rng = random.new(each(0..50))
  (mib, when) = (pick(edit rng, [100.0, 400.0]), 0.5 + 0.5 * rng.float())
  expect explain_move(edit rng, mib, time => if time < when { 0.0 } else { 1.0 })
    == "NO LEAK. The floor moved in sudden steps, and has held since."
}

fn explain_flat(teeth: Teeth, day: Day, began: F64, swing_mib: F64, period: Duration?) -> Text {
  samples = sawtooth(teeth, hour => 300.0 + swing_mib * day.busyness(began + hour))
  assessment = assess(samples, Criteria { period })
  "{headline(assessment.verdict)}. {explanation(assessment)}"
}

test "a flat floor is said to be flat, however noisy its lows, with a swing or without" {
  var rng = random.new(each(0..200))
  teeth = Teeth {
    hours: pick(edit rng, [72.05, 96.0]),
    cycle_seconds: pick(edit rng, [1730.0, 1800.0, 2700.0]),
    floor_noise_mib: pick(edit rng, [0.0, 0.3, 0.5, 1.5]),
    seed: rng.below(1000),
    every_seconds: 180,
  }

  (day, began) = (draw_day(edit rng), 24.0 * rng.float())
  (swing_mib, period) = each<(F64, Duration?)>((0.0, none), (80.0, 24h))
  expect explain_flat(teeth, day, began, swing_mib, period) == "NO LEAK. The floor is flat."
}

test "a cache that stands out from the noise is still said to have warmed up" {
  var rng = random.new(each(0..50))
  mib = pick(edit rng, [20.0, 100.0])
  expect explain_move(edit rng, mib, time => min(time, 1.0))
    == "NO LEAK. The floor rose and then leveled off, as a warming cache does."
}
