// A brief burst of work doesn't hide a leak.
import random
import /src/assessment { Verdict }
import /src/criteria { Criteria }
import /src/series { Sample }
import /src/test_helpers/draws { between, draw_rough_teeth, pick }
import /src/test_helpers/graphs { Teeth, flush_at, sawtooth, with_gap }
import /src/verdict { assess }
import ./verdicts { noisy_day, verdict_on }

// Memory that's taken at an even rate, held, and given back at an even rate.
data Hump { from_hour: F64, rise_hours: F64, hold_hours: F64, fall_hours: F64, mib: F64 }

fn Hump.end_hour(self) -> F64 { @from_hour + @rise_hours + @hold_hours + @fall_hours }

fn Hump.mib_at(self, hour: F64) -> F64 {
  if not (@from_hour < hour < @end_hour()) { return 0.0 }
  (risen, left) = ((hour - @from_hour) / @rise_hours, (@end_hour() - hour) / @fall_hours)
  @mib * min(min(risen, left), 1.0)
}

// A leak that has long since regained a flush, and a brief burst that came before that flush.
data BurstStory { teeth: Teeth, rate: F64, flush_hour: F64, flush_mib: F64, burst: Hump }

fn draw_burst_story(edit rng: random.Rng) -> BurstStory {
  hours = between(edit rng, 48.0, 96.0)
  cycle_count = pick(edit rng, [200.0, 400.0, 1500.0])
  teeth = draw_rough_teeth(edit rng, cycle_count, hours * 3600.0 / cycle_count)
  (rate, length) = (between(edit rng, 5.0, 15.0), hours * between(edit rng, 0.025, 0.055))
  (rise_share, fall_share) = (pick(edit rng, [0.001, 0.15]), pick(edit rng, [0.001, 0.15]))
  BurstStory {
    teeth,
    rate,
    flush_hour: hours * between(edit rng, 0.25, 0.4),
    flush_mib: rate * hours * between(edit rng, 0.2, 0.35),
    burst: Hump {
      from_hour: hours * between(edit rng, 0.05, 0.15),
      rise_hours: length * rise_share,
      hold_hours: length * (1.0 - rise_share - fall_share),
      fall_hours: length * fall_share,
      mib: between(edit rng, 2000.0, 9000.0),
    },
  }
}

// The burst moves once in each cycle, between cleanups, since a steep slope would hide them.
fn BurstStory.samples(self) -> List<Sample> {
  cycle_hours = @teeth.cycle_seconds / 3600.0
  sawtooth(@teeth, hour => {
    burst_mib = @burst.mib_at((hour / cycle_hours).round() * cycle_hours)
    500.0 + @rate * hour + burst_mib + flush_at(hour, @flush_hour, @flush_mib)
  })
}

type NoBurst = climbs_gradually | sinks_gradually | lasts_long | rises_in_gap | falls_in_gap

test "a high start and bursts of work don't hide a leak, or keep a flat floor from being cleared" {
  (rate, expected) = each((0.0, Verdict.no_leak), (5.0, Verdict.leak))
  verdict = verdict_on(noisy_day(), hour => {
    200.0 + rate * hour + if hour.floor_mod(11.6) < 0.25 { 500.0 } else { 0.0 }
  })

  expect verdict == expected
}

test "a brief burst early in the watch doesn't hide a leak, with a flush or without" {
  var rng = random.new(each(0..100))
  var story = draw_burst_story(edit rng)
  story.flush_mib *= each(1.0, 0.0)
  expect assess(story.samples(), Criteria {}).verdict == :leak
}

test "a leak has to pass any earlier height that wasn't a brief burst" {
  var rng = random.new(each(0..40))
  var story = draw_burst_story(edit rng)
  (kind, hours, burst) = (each(NoBurst.all), story.teeth.hours, story.burst)
  cycle_hours = story.teeth.cycle_seconds / 3600.0
  slope = Hump { ..burst, rise_hours: 0.001, hold_hours: 0.0, fall_hours: 0.001 }
  slope_hours = hours * between(edit rng, 0.035, 0.06)
  story.burst = match kind {
    :climbs_gradually => Hump { ..slope, rise_hours: slope_hours }
    :sinks_gradually => Hump { ..slope, fall_hours: slope_hours }
    :lasts_long => Hump { ..slope, hold_hours: hours / 16.0 + 3.0 * cycle_hours }
    :rises_in_gap | :falls_in_gap => Hump { ..slope, hold_hours: hours * 0.05 }
  }

  edge_hour = if kind == :rises_in_gap { burst.from_hour } else { story.burst.end_hour() }
  gap_hours = if kind is :rises_in_gap | :falls_in_gap { 2.5 * cycle_hours } else { 0.0 }
  samples = with_gap(story.samples(), edge_hour - gap_hours / 2.0, edge_hour + gap_hours / 2.0)
  expect assess(samples, Criteria {}).verdict is :unsure(_, _)
}
