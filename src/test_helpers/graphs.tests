// Made-up memory graphs for the tests.
import math
import random
import /src/series { Sample }

pub fn sample(seconds: Int, mib: F64) -> Sample {
  Sample { at_ms: seconds * 1000, held_kib: (mib * 1024.0).to_int() else panic("a huge size") }
}

// One reading every ten seconds, in MiB.
pub fn graph(sizes: [Int]) -> List<Sample> {
  List.filled_by(sizes.size, at => sample(at * 10, F64(sizes[at])))
}

pub data Teeth {
  hours: F64 = 6.0,
  cycle_seconds: F64 = 307.0,
  height_mib: F64 = 40.0,
  floor_noise_mib: F64 = 0.0,  // the standard deviation of what each cleanup leaves behind
  jitter_mib: F64 = 0.0,       // the standard deviation of each reading
  seed: Int = 0,
  every_seconds: Int = 10,  // the time between readings
}

// Teeth of this length, with ten readings in each, up to and including `hours`.
pub fn teeth_every(length: Duration, hours: F64) -> Teeth {
  Teeth { hours, cycle_seconds: length.float_seconds(), every_seconds: length.seconds() / 10 }
}

// Three teeth an hour, of half the usual height.
pub fn small_teeth(hours: F64) -> Teeth { Teeth { ..teeth_every(20m, hours), height_mib: 20.0 } }

// What a sudden step up at `step_hour` has added to the floor by this hour.
pub fn step_at(hour: F64, step_hour: F64, mib: F64) -> F64 {
  if hour >= step_hour { mib } else { 0.0 }
}

// The same for a cache that's emptied at `flush_hour`, so it's negative from then on.
pub fn flush_at(hour: F64, flush_hour: F64, mib: F64) -> F64 { -step_at(hour, flush_hour, mib) }

// `floor_mib` gives the floor at each hour.
pub fn sawtooth(teeth: Teeth, floor_mib: fn(F64) -> F64) -> List<Sample> {
  var rng = random.new(teeth.seed), samples = List<Sample>()
  var tooth = -1.0, left_behind = 0.0, seconds = 0
  while F64(seconds) <= teeth.hours * 3600.0 {
    phase = F64(seconds) / teeth.cycle_seconds
    if phase.floor() > tooth {
      (tooth, left_behind) = (phase.floor(), rng.normal() * teeth.floor_noise_mib)
    }

    garbage = (phase - tooth) * teeth.height_mib + rng.normal() * teeth.jitter_mib
    samples.push(sample(seconds, floor_mib(F64(seconds) / 3600.0) + left_behind + garbage))
    seconds += teeth.every_seconds
  }

  samples
}

// A reading every three minutes under two teeth an hour, up to and including `hours`.
pub fn readings_through(hours: F64, floor_mib: fn(F64) -> F64) -> List<Sample> {
  sawtooth(teeth_every(30m, hours + 0.01), floor_mib)
}

// The same, but for the reading at `hours`, as a watch that's given that long would take them.
pub fn readings_before(hours: F64, floor_mib: fn(F64) -> F64) -> List<Sample> {
  sawtooth(teeth_every(30m, hours - 0.01), floor_mib)
}

pub fn hour_of(reading: Sample) -> F64 { F64(reading.at_ms) / 3_600_000.0 }

// Leaves out the readings between these hours, and keeps any that are at either one.
pub fn with_gap(samples: [Sample], from_hour: F64, to_hour: F64) -> List<Sample> {
  samples.filter(reading => not (from_hour < hour_of(reading) < to_hour))
}

// The ways in which a day's traffic can move the floor.
pub type Day = two_humps | wave | office_hours | nightly_flush

// From 0 at the day's quietest, which includes three in the morning, to 1 at its busiest.
pub fn Day.busyness(self, hour: F64) -> F64 {
  since_three = (hour - 3.0).floor_mod(24.0)
  match self {
    :two_humps => {
      turns = [
        (0.0, 0.0),
        (2.0, 0.0),
        (5.0, 1.0),
        (9.0, 0.6),
        (14.0, 0.7),
        (17.0, 0.9),
        (21.0, 0.15),
        (22.0, 0.0),
        (24.0, 0.0),
      ]
      next = turns.partition_point(turn => turn.0 <= since_three)
      ((from_hour, from), (to_hour, to)) = (turns[next - 1], turns[next])
      from + (to - from) * (since_three - from_hour) / (to_hour - from_hour)
    }
    :wave => (1.0 - (math.tau * since_three / 24.0).cos()) / 2.0
    :office_hours => if 6.0 <= since_three < 15.0 { 1.0 } else { 0.0 }
    :nightly_flush => since_three / 24.0
  }
}
