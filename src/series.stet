// Readings of memory, and how they're divided into one series for each run of the service.

pub type Kib = Int where 0 <= it <= 1 << 47  // Linux has at most 2^57 bytes of address space.
pub type Millis = Int where 0 <= it <= 1 << 48

pub data Reading {
  process: Text,      // This differs for each run of a program, even if its pid is used again.
  uptime_ms: Millis,  // The machine's uptime, which doesn't jump when someone sets the date.
  resident_kib: Kib,
  swapped_kib: Kib,
  time: Moment,  // This is only shown, and never used to measure.
}

// All that the analysis sees of a reading. It can't tell swapped memory from resident memory.
pub data Sample { at_ms: Millis, held_kib: Held }
pub type Held = Int where 0 <= it <= 1 << 48

pub fn Reading.sample(self) -> Sample {
  Sample { at_ms: @uptime_ms, held_kib: @resident_kib + @swapped_kib }
}

// The readings that are at most `length` before the last one.
pub fn last_readings(samples: [Sample], length: Duration) -> [Sample] {
  from_ms = samples[samples.size - 1].at_ms - length.ms()
  samples[samples.partition_point(sample => sample.at_ms < from_ms)..]
}

pub proof fn swapping_changes_nothing(before: Reading, after: Reading, moved_kib: Int) {
  require after.uptime_ms == before.uptime_ms
  require after.resident_kib == before.resident_kib - moved_kib
  require after.swapped_kib == before.swapped_kib + moved_kib

  claim after.sample() == before.sample()
}

// The readings of one run of the service.
pub type Series {
  pub readonly first: Reading,
  pub readonly last: Reading,
  pub readonly samples: List<Sample>,
  pub readonly was_seen_to_end: Bool = false,
}
  claim @first.process == @last.process
  claim @samples.size > 0 and @samples[@samples.size - 1] == @last.sample()
  claim every at in 1..@samples.size { @samples[at - 1].at_ms < @samples[at].at_ms }

pub fn Series.length(self) -> Duration { Duration.from_ms(@last.uptime_ms - @first.uptime_ms) }

pub type History { pub readonly series: List<Series> }

pub fn History.new() -> History { History { series: [] } }

// What a watch can see happen.
pub type Event = reading(Reading) | ended(process: Text)

// Returns false, and changes nothing, if the event doesn't fit after the earlier ones.
pub fn History.apply(edit self, event: Event) -> Bool {
  claim result or @series == old @series

  // A reading of another process, or one after an exit, begins a new series and joins no other.
  claim if event is :reading(reading) and not continues(old @series, reading) {
    result
      and @series.size == (old @series).size + 1
      and @series[..@series.size - 1] == old @series
      and @series[@series.size - 1].samples == [reading.sample()]
      and @series[@series.size - 1].first == reading
      and not @series[@series.size - 1].was_seen_to_end
  }

  // A reading of the same process goes at the end of its series, and nowhere else.
  claim if event is :reading(reading) and continues(old @series, reading) {
    latest = (old @series).size - 1
    @series.size == latest + 1
      and @series[..latest] == (old @series)[..latest]
      and result == (reading.uptime_ms > (old @series)[latest].last.uptime_ms)
      and @series[latest].first == (old @series)[latest].first
      and @series[latest].samples
        == (old @series)[latest].samples + if result { [reading.sample()] } else { [] }
      and not @series[latest].was_seen_to_end
  }

  // An exit closes the latest series if it's that process's, and adds or removes no reading.
  claim if event is :ended(process) {
    latest = (old @series).size - 1
    result == (latest >= 0 and (old @series)[latest].first.process == process)
      and if result {
        @series.size == latest + 1
          and @series[..latest] == (old @series)[..latest]
          and @series[latest].first == (old @series)[latest].first
          and @series[latest].samples == (old @series)[latest].samples
          and @series[latest].was_seen_to_end
      }
  }

  match event {
    :reading(reading) => @add(reading)
    :ended(process) => {
      edit latest = @series.last() else return false
      if latest.last.process != process { return false }
      latest.was_seen_to_end = true
      true
    }
  }
}

// Returns false, and adds nothing, if the reading isn't later than its process's last one.
fn History.add(edit self, reading: Reading) -> Bool {
  if not (@series.last() is some(latest) and latest.is_running_as(reading.process)) {
    @series.push(Series { first: reading, last: reading, samples: [reading.sample()] })
    return true
  }

  @series[@series.size - 1].add(reading)
}

spec fn continues(series: [Series], reading: Reading) -> Bool {
  series.size > 0
    and series[series.size - 1].first.process == reading.process
    and not series[series.size - 1].was_seen_to_end
}

fn Series.is_running_as(self, process: Str) -> Bool {
  @last.process == process and not @was_seen_to_end
}

fn Series.add(edit self, reading: Reading) -> Bool {
  require reading.process == @last.process

  if reading.uptime_ms <= @last.uptime_ms { return false }
  @samples.push(reading.sample())
  @last = reading
  true
}
