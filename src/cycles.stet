// Finds the cleanup cycles in a series.
import ./humps { are_humps, join_humps }
import ./periods { Period }
import ./series { Sample }
import ./stats

// A pause in the readings is a gap if it's this many times as long as a pause next to it.
const gap_factor = 10

// With normal noise, this many times the lower quartile of the bends is about 8 standard
// deviations.
const noise_factor = 10.0

// A swing has up to about this many humps in a period. Teeth that come more often are cleanups.
const most_humps = 4.5

// A fall comes at the same time in two periods if it's within one of this many parts of a period.
const same_time_parts = 24

pub type Drop = Int where it > 0  // in KiB

// A complete cycle runs from the low of one cleanup, over a peak, to the low of the next. The
// fields are positions in the samples.
pub data Cycle { start: Size, peak: Size, end: Size }

// Each cycle rises and then falls by at least `drop`, and no stretch of time is counted twice.
pub spec fn are_complete(cycles: [Cycle], samples: [Sample], drop: Int) -> Bool {
  (every cycle in cycles {
    cycle.start < cycle.peak < cycle.end < samples.size - 1
      and samples[cycle.peak].held_kib - samples[cycle.start].held_kib >= drop
      and samples[cycle.peak].held_kib - samples[cycle.end].held_kib >= drop
  })
    and every later in 0..cycles.size {
      every earlier in 0..later { cycles[earlier].end <= cycles[later].start }
    }
}

pub fn find_cycles(samples: [Sample], min_drop: Drop, period: Period? = none) -> List<Cycle> {
  claim are_complete(result, samples, min_drop)

  cycles = find_minor_cycles(samples, min_drop)
  major = find_major_cycles(samples, cycles, min_drop)
  length = period else return (major else cycles)
  lows = cycles.map(cycle => samples[cycle.end])
  if major is some(slower) and not are_swing(samples, slower, lows, length) { return slower }

  has_humps = not cycles.is_empty()
    and usual_cycle_time(samples, cycles) < length * 9 / 10
    and are_swing(samples, cycles, samples, length)
    and are_humps(samples, cycles, length)
  if has_humps { join_humps(samples, cycles, length, min_drop) } else { cycles }
}

// The cycles of every cleanup, whether or not their lows form a slower sawtooth.
pub fn find_minor_cycles(samples: [Sample], min_drop: Drop) -> List<Cycle> {
  claim are_complete(result, samples, min_drop)

  drop = max(min_drop, cleanup_threshold(samples, min_drop))
  follow_turns(samples, drop, at => follows_gap(samples, at))
}

// Whether these cycles are the humps of a swing: they're slow, and they fall when the floor also
// fell a period before or after. A slower sawtooth that keeps its own time isn't a swing. Noise can
// add many brief cycles to a few slow ones, so this goes by the time that they take.
pub fn are_swing(samples: [Sample], cycles: [Cycle], floor: [Sample], period: Period) -> Bool {
  slow = cycles.filter(
    cycle => cycle.length(samples).float_seconds() * most_humps > period.float_seconds()
  )
  if slow.is_empty() or 2 * total_ms(samples, slow) < total_ms(samples, cycles) { return false }

  // So few can't show that they keep their own time, unless they're plainly longer than a period.
  if slow.size < 3 and usual_cycle_time(samples, slow) < period * 3 / 2 { return true }

  odd = slow.filter(cycle => not falls_again(samples, cycle, floor, period))
  2 * odd.size <= slow.size
}

fn total_ms(samples: [Sample], cycles: [Cycle]) -> Int {
  cycles.sum(cycle => cycle.length(samples).ms())
}

// That's taken on trust if neither of those times was watched.
fn falls_again(samples: [Sample], cycle: Cycle, floor: [Sample], period: Period) -> Bool {
  (peak, end, slack) = (samples[cycle.peak], samples[cycle.end], period.ms() / same_time_parts)
  deepest = [-period.ms(), period.ms()]
      .filter_map(
        shift => deepest_fall(floor, peak.at_ms + shift - slack, end.at_ms + shift + slack)
      )
      .max()
    else return true
  4 * deepest >= peak.held_kib - end.held_kib  // That period may have been far quieter.
}

// Returns none if nothing was seen between those times.
fn deepest_fall(samples: [Sample], from_ms: Int, to_ms: Int) -> Int? {
  later = samples[samples.partition_point(sample => sample.at_ms < from_ms)..]
  seen = later[..later.partition_point(sample => sample.at_ms <= to_ms)]
  var top = (try seen.first()).held_kib, deepest = 0
  for sample in seen {
    top = max(top, sample.held_kib)
    deepest = max(deepest, top - sample.held_kib)
  }

  deepest
}

// A cleanup has to be deeper than the jitter. But memory that grows in bursts bends the graph as
// jitter does, so half a tooth will do if there are teeth that jitter couldn't make.
fn cleanup_threshold(samples: [Sample], min_drop: Drop) -> Int {
  noise = noise_kib(samples)
  var drop: Drop = min_drop
  while drop < noise {
    cycles = follow_turns(samples, drop, at => follows_gap(samples, at))
    if plain_tooth_fall(samples, cycles, drop) is some(fall) { return min(noise, fall / 2) }
    drop *= 2
  }

  noise
}

// Returns the typical fall, if most cycles are plainly teeth. Jitter turns every three or four
// readings, or falls only just past the threshold, or gives back little of a steep rise.
fn plain_tooth_fall(samples: [Sample], cycles: [Cycle], drop: Drop) -> Int? {
  falls = cycles.filter_map(cycle => {
    peak = samples[cycle.peak].held_kib
    (rise, fall) = (peak - samples[cycle.start].held_kib, peak - samples[cycle.end].held_kib)
    if cycle.end - cycle.start >= 6 and fall >= 2 * drop and 2 * fall >= rise { fall } else { none }
  })

  if falls.size < 3 or 3 * falls.size < 2 * cycles.size { return none }
  falls.sorted()[falls.size / 2]
}

// Under a generational collector, the lows of minor cleanups form a slower sawtooth of their own,
// and each of its teeth looks like a leak. The true floor is then under the major cleanups. Returns
// none unless such teeth make up a third of the lows, as even a single complete one does.
fn find_major_cycles(samples: [Sample], minor: [Cycle], min_drop: Drop) -> List<Cycle>? {
  proved require are_complete(minor, samples, min_drop)

  claim if result is some(major) { are_complete(major, samples, min_drop) }

  if minor.is_empty() { return none }
  lows = minor.map(cycle => samples[cycle.end])
  drop = major_drop(samples, minor, lows, min_drop)
  major = follow_turns(lows, drop, at => minor[at].start != minor[at - 1].end)
  covered = major.filter(cycle => is_tooth(lows, cycle)).sum(cycle => cycle.end - cycle.start)
  if 3 * covered < lows.size { return none }

  major.map(cycle => {
    Cycle { start: minor[cycle.start].end, peak: minor[cycle.peak].end, end: minor[cycle.end].end }
  })
}

// The smallest fall in the lows that can be a major cleanup.
pub fn major_drop(samples: [Sample], minor: [Cycle], lows: [Sample], min_drop: Drop) -> Drop {
  claim result >= min_drop

  blur = (2.0 * blur_kib(samples, minor)).to_int() else panic("a rise is at most 2^48 KiB")
  max(min_drop, max(noise_kib(lows), blur))
}

// A tooth builds up over several lows, unlike a burst of work, and then gives most of its rise
// back.
fn is_tooth(lows: [Sample], cycle: Cycle) -> Bool {
  sizes = lows[cycle.start..=cycle.end].map(low => F64(low.held_kib))
  (start, peak, end) = (sizes[0], sizes[cycle.peak - cycle.start], sizes[sizes.size - 1])
  sizes.size > 4
    and stats.median(sizes) - start >= (peak - start) / 4.0
    and peak - end >= (peak - start) / 2.0
}

// A fall counts once it's `drop` deep. Its low counts once memory has risen by `drop` again, since
// until then the cleanup may still be under way.
pub fn follow_turns(samples: [Sample], drop: Drop, is_after_gap: fn(Int) -> Bool) -> List<Cycle> {
  claim are_complete(result, samples, drop)

  var cycles = List<Cycle>()
  var start: Size? = none, peak: Size = 0, low: Size? = none
  for at in 1..samples.size {
    // The cycles so far are complete, and the one under way has risen and fallen as far as it has
    // to.
    invariant are_complete(cycles, samples, drop) and peak < at
    invariant every cycle in cycles { cycle.end <= (start else peak) }
    invariant if start is some(from) {
      from < peak and samples[peak].held_kib - samples[from].held_kib >= drop
    }

    invariant if low is some(end) {
      peak < end < at and samples[peak].held_kib - samples[end].held_kib >= drop
    }

    held = samples[at].held_kib
    if is_after_gap(at) {
      (start, peak, low) = (none, at, none)
    } else if low is some(end) {
      if held < samples[end].held_kib {
        low = at
      } else if held - samples[end].held_kib >= drop {
        if start is some(from) { cycles.push(Cycle { start: from, peak, end }) }
        (start, peak, low) = (end, at, none)
      }
    } else if held >= samples[peak].held_kib {
      peak = at
    } else if samples[peak].held_kib - held >= drop {
      low = at
    }
  }

  cycles
}

// Nobody saw what happened during a gap, so no cycle that has one in it is complete.
fn follows_gap(samples: [Sample], at: Int) -> Bool {
  pause = pause_before(samples, at)
  (at > 1 and pause > gap_factor * pause_before(samples, at - 1))
    or (at + 1 < samples.size and pause > gap_factor * pause_before(samples, at + 1))
}

pub fn has_gap(samples: [Sample], from: Size) -> Bool {
  for at in from + 1..samples.size {
    if follows_gap(samples, at) { return true }
  }

  false
}

// The time from the first reading, or the one at `from`, to the last, less the gaps.
pub fn watched(samples: [Sample], from: Size = 0) -> Duration {
  var length = 0s
  for at in from + 1..samples.size {
    if not follows_gap(samples, at) { length += Duration.from_ms(pause_before(samples, at)) }
  }

  length
}

fn pause_before(samples: [Sample], at: Int) -> Int { samples[at].at_ms - samples[at - 1].at_ms }

// The largest fall that jitter alone could explain. It's judged by how much the graph bends from
// one reading to the next, which a steep rise doesn't affect, and a cleanup affects only twice.
fn noise_kib(samples: [Sample]) -> Int {
  if samples.size < 3 { return 0 }
  bends = stats.bends(samples.map(sample => F64(sample.held_kib)))
  (noise_factor * stats.quantile(bends, 0.25)).to_int() else panic("a bend is at most 2^49 KiB")
}

pub fn Cycle.length(self, samples: [Sample]) -> Duration {
  Duration.from_ms(samples[@end].at_ms - samples[@start].at_ms)
}

pub fn Cycle.rise_kib(self, samples: [Sample]) -> Int {
  samples[@peak].held_kib - samples[@start].held_kib
}

pub fn Cycle.fall_kib(self, samples: [Sample]) -> Int {
  samples[@peak].held_kib - samples[@end].held_kib
}

pub fn usual_cycle_time(samples: [Sample], cycles: [Cycle]) -> Duration {
  Duration.from_ms(total_ms(samples, cycles) / cycles.size)
}

// How far memory typically rises between a low and the next reading. The true low fell between two
// readings, so it may be up to this much below the one that was seen. That isn't so if memory had
// come to rest, and the reading before was about as low.
pub fn blur_kib(samples: [Sample], cycles: [Cycle]) -> F64 {
  require cycles.size > 0

  stats.median(cycles.map(cycle => {
    beside = min(samples[cycle.end - 1].held_kib, samples[cycle.end + 1].held_kib)
    F64(beside - samples[cycle.end].held_kib)
  }))
}
