import random
import ./graphs { Teeth, pick, sawtooth, slow_teeth }

// Two to four days of teeth, on a floor that has made all of its move by a third of the way.
fn explain_move(edit rng: random.Rng, mib: F64, share_done: fn(F64) -> F64) -> Text {
  teeth = Teeth {
    ..slow_teeth(48.0 + 48.0 * rng.float()),
    floor_noise_mib: pick(edit rng, [0.0, 0.3, 1.5]),
    seed: rng.below(1000),
  }

  samples = sawtooth(teeth, hour => 2000.0 + mib * share_done(3.0 * hour / teeth.hours))
  assessment = assess(samples, Criteria {})
  "{headline(assessment.verdict)}. {explanation(assessment)}"
}

type Smooth = straight | tapering | s_curve

test "a floor that rises or sinks smoothly is never explained by sudden steps" {
  var rng = random.new(each(0..100))
  (kind, mib) = (each(Smooth.all), pick(edit rng, [-400.0, -100.0, -20.0, 20.0, 100.0, 400.0]))
  begins = 0.5 * rng.float()
  words = explain_move(edit rng, mib, time => {
    part = ((time - begins) / (1.0 - begins)).clamp(0.0, 1.0)
    match kind {
      :straight => part
      :tapering => 1.0 - (1.0 - part).powi(2)
      :s_curve => part * part * (3.0 - 2.0 * part)
    }
  })

  expect not words.contains("steps")
}

test "a floor that did step up is explained by that" {
  var rng = random.new(each(0..50))
  (mib, when) = (pick(edit rng, [100.0, 400.0]), 0.5 + 0.5 * rng.float())
  expect explain_move(edit rng, mib, time => if time < when { 0.0 } else { 1.0 })
    == "NO LEAK. The floor moved in sudden steps, and has held since."
}
