// A last stretch is judged apart from a long past.
import random
import /src/criteria { Criteria }
import /src/stretch { in_stretch }
import /src/test_helpers/draws { draw_clean_teeth, draw_day, pick }
import /src/test_helpers/graphs { readings_before, sawtooth }
import /src/verdict { assess }
import ./verdicts { verdict_on_last }

test "a leak is found after twenty flat days, and a floor is cleared after twenty that leaked" {
  var rng = random.new(each(0..30))
  (teeth, period) = (draw_clean_teeth(edit rng, 576.0), each(none, some(24h)))
  swing_mib = if period is none { 0.0 } else { pick(edit rng, [30.0, 80.0, 200.0]) }
  day = draw_day(edit rng)
  began =
    sawtooth(teeth, hour => 300.0 + 4.0 * max(hour - 480.0, 0.0) + swing_mib * day.busyness(hour))
  ended = sawtooth(teeth, hour => 300.0 + 4.0 * min(hour, 480.0) + swing_mib * day.busyness(hour))
  expect verdict_on_last(began, 96h, period) == :leak
  expect verdict_on_last(ended, 96h, period) == :no_leak
}

test "a floor that comes back in each of the series' periods is no leak, though the stretch's differ" {
  dip_hours = [6.5, 17.0, 5.5, 10.5, 7.5, 23.5, 0.5, 10.5]
  samples = readings_before(174.02, hour => {
    is_dip = hour.floor_mod(24.0) == dip_hours[(hour / 24.0).floor().to_int_clamped()]
    300.0 + if is_dip { 0.0 } else { 3.0 * hour }
  })

  alone = assess(in_stretch(samples, 96h), Criteria { period: 24h })
  expect alone.verdict is :unsure(:may_be_tooth, _)
  expect verdict_on_last(samples, 96h, 24h) is :unsure(:came_back, _)
}
