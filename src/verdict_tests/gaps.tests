// Nobody saw what the floor did between two watches.
import random
import /src/assessment { Doubt }
import /src/test_helpers/draws { between, draw_any_watch, draw_long_watch, draw_settling, pick }
import /src/test_helpers/graphs { Teeth, flush_at, small_teeth }
import ./verdicts { TwoWatches, draw_two_watches }

test "a single step between two watches is never called a leak" {
  var rng = random.new(each(0..1000))
  teeth = draw_any_watch(edit rng)
  watches = draw_two_watches(edit rng, teeth)
  step = draw_settling(edit rng, :step, watches.gap_from_hour, watches.gap_from_hour)
  expect watches.verdict_on(hour => step.floor_mib(hour)) != :leak
}

test "a flush in or near a gap never clears a floor that has climbed ever since" {
  var rng = random.new(each(0..500))
  teeth = draw_any_watch(edit rng)
  watches = draw_two_watches(edit rng, teeth)
  rate = pick(edit rng, [2.0, 5.0, 20.0])

  // A flush is hardest to see if it's about what the floor gained during the gap.
  flush_mib = rate * watches.gap_hours * between(edit rng, 0.5, 1.2)
  gap_end = watches.gap_from_hour + watches.gap_hours
  near = teeth.hours * between(edit rng, 0.0, 0.04)
  flush_hour = each(watches.gap_from_hour - near, gap_end, gap_end + near)
  expect watches.verdict_on(hour => 9000.0 + rate * hour + flush_at(hour, flush_hour, flush_mib))
    != :no_leak
}

test "a flush just after a gap isn't taken for the end of a brief burst" {
  watches = TwoWatches { teeth: small_teeth(96.0), gap_from_hour: 31.0, gap_hours: 55.0 }

  // The faster climb shows in the lows since the flush. The slower one is lost in their blur.
  (rate, mib, expected) = each((1.5, 85.0, Doubt.turned_up), (1.2, 68.0, Doubt.lull))
  verdict = watches.verdict_on(hour => 500.0 + rate * hour + flush_at(hour, 86.9, mib))
  expect verdict is :unsure(doubt, _) and doubt == expected
}

test "a gap doesn't keep a long watch from its verdict" {
  var rng = random.new(each(0..60))
  teeth = draw_long_watch(edit rng)
  watches = draw_two_watches(edit rng, teeth)
  expect watches.verdict_on(_ => 500.0) == :no_leak
  expect watches.verdict_on(hour => 500.0 + 5.0 * hour) == :leak
}

test "a brief second watch at the old level takes no verdict away" {
  var rng = random.new(each(0..60))
  (first, rate) = (draw_long_watch(edit rng), each(0.0, 5.0))
  (gap_hours, second_hours) = (between(edit rng, 1.0, 3.0), between(edit rng, 0.1, 1.0))
  watches = TwoWatches {
    teeth: Teeth { ..first, hours: first.hours + gap_hours + second_hours },
    gap_from_hour: first.hours,
    gap_hours,
  }

  expect watches.verdict_on(hour => 500.0 + rate * hour)
    == if rate > 0.0 { :leak } else { :no_leak }
}

test "a doubt about a gap asks for time by what was watched, and that settles it" {
  rate = each(0.0, 5.0)
  var watches = TwoWatches {
    teeth: Teeth { hours: 169.5, every_seconds: 30, floor_noise_mib: 1.0 },
    gap_from_hour: 1.0,
    gap_hours: 168.0,
  }

  expect watches.verdict_on(_ => 500.0) is :unsure(:lull, wait) and 12h < wait < 14h
  for _ in 0..4 {
    :unsure(_, more) = watches.verdict_on(hour => 500.0 + rate * hour) else break
    watches.teeth.hours += more.float_seconds() / 3600.0
  }

  verdict = watches.verdict_on(hour => 500.0 + rate * hour)
  expect verdict == if rate > 0.0 { :leak } else { :no_leak }
}
