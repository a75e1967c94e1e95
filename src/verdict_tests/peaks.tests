// Old cycles can't clear memory that has since climbed far above its peaks.
import random
import /src/criteria { Criteria }
import /src/series { Sample }
import /src/test_helpers/draws { between, draw_long_watch, draw_rough_teeth }
import /src/test_helpers/graphs { Teeth, flush_at, hour_of, sample, sawtooth }
import /src/verdict { assess }
import ./verdicts { noisy_day }

// Which cleanups stop. If all do, a few may come again at the end, and leave memory where it is.
type Stopping = major_ones | all_for_good | all_for_a_while

test "a flat floor isn't cleared if cleanups have stopped and memory is climbing" {
  climb = List.filled_by(60, at => sample(86_410 + at * 10, 240.0 + 5.0 * F64(at)))
  samples = sawtooth(noisy_day(), _ => 200.0) + climb
  expect assess(samples, Criteria {}).verdict is :unsure(:climbing, _)
}

test "the peaks before a flush don't excuse a climb after the last cleanup" {
  climb = List.filled_by(40, at => sample(86_410 + at * 10, 240.0 + 5.0 * F64(at)))
  samples = sawtooth(noisy_day(), hour => 500.0 + flush_at(hour, 18.0, 300.0)) + climb
  expect assess(samples, Criteria {}).verdict is :unsure(:climbing, _)
}

test "one spike doesn't excuse a climb of gigabytes after the last cleanup" {
  spiking = sawtooth(Teeth { hours: 12.0 }, hour => if 8.0 < hour < 8.02 { 2500.0 } else { 500.0 })
  climb = List.filled_by(3000, at => sample(43_210 + at * 10, 540.0 + F64(at)))
  expect assess(spiking + climb, Criteria {}).verdict is :unsure(:climbing, _)
}

test "a minor tooth that's taller than the major ones isn't taken for a climb" {
  teeth = Teeth { hours: 14.914, cycle_seconds: 60.0, height_mib: 400.0, every_seconds: 2 }
  samples = sawtooth(teeth, hour => 500.0 + 100.0 * hour.floor_mod(1.0))
  expect assess(samples, Criteria { tolerance: 4096 }).verdict == :no_leak
}

test "memory that has climbed far and stayed there is never cleared, whatever came before" {
  var rng = random.new(each(0..200))
  teeth = draw_long_watch(edit rng)
  (burst_from, burst_mib) = (between(edit rng, 0.0, teeth.hours), between(edit rng, 0.0, 3000.0))
  burst_hours = teeth.cycle_seconds / 3600.0 * between(edit rng, 0.2, 4.0)
  var samples = sawtooth(teeth, hour => {
    500.0 + if 0.0 < hour - burst_from < burst_hours { burst_mib } else { 0.0 }
  })

  // It then goes for ten cycles or more without a cleanup.
  (last, count) = (samples[samples.size - 1], 160 + rng.below(500))
  climb_kib = (400 + rng.below(3000)) * 1024
  for at in 1..=count {
    at_ms = last.at_ms + at * teeth.every_seconds * 1000
    samples.push(Sample { at_ms, held_kib: last.held_kib + climb_kib * at / count })
  }

  expect assess(samples, Criteria {}).verdict != :no_leak
  expect assess(samples, Criteria {}, has_ended: true).verdict != :no_leak
}

test "old cycles never clear memory that has since climbed over a tooth above their peaks" {
  var rng = random.new(each(0..100))
  (stopping, stop_hour) = (each(Stopping.all), between(edit rng, 340.0, 500.0))
  major_mib = if stopping == :major_ones { between(edit rng, 60.0, 200.0) } else { 0.0 }

  // A tooth is at most 40 MiB more than the major one, so this is well over one above the peaks.
  climb_mib = (major_mib + 40.0) * between(edit rng, 2.4, 3.5)
  climb_hours = between(edit rng, 30.0, 300.0)
  teeth = draw_rough_teeth(edit rng, stop_hour + climb_hours + 3.5, 3600.0)
  floor = sawtooth(teeth, hour => {
    500.0
      + if hour < stop_hour {
        major_mib * ((hour - stop_hour) / 24.0).floor_mod(1.0)
      } else {
        climb_mib * (hour - stop_hour) / climb_hours
      }
  })

  samples = floor.map(sample => {
    share = (hour_of(sample) - stop_hour) / climb_hours
    is_bare =
      share > 0.0 and (stopping == :all_for_good or (stopping == :all_for_a_while and share < 1.0))
    if is_bare {
      graphs.sample(sample.at_ms / 1000, 500.0 + climb_mib * share)
    } else {
      sample
    }
  })

  expect assess(samples, Criteria {}).verdict != :no_leak
  expect assess(samples, Criteria {}, has_ended: true).verdict != :no_leak
}
