// What the latest readings have to say about a verdict, where the cycles don't show it.
part of verdict

// A fall counts though the floor's own lows don't show it, and too few cycles have been seen since.
fn Evidence.check_hidden_fall(self, take found: Assessment) -> Assessment {
  claim result.cycles == found.cycles
  claim identical(result, found)
    or (result.verdict is :unsure(:just_fell, _) and @hidden_fall() is not none)
  claim found.verdict is not :unsure(_, _) or identical(result, found)

  if found.verdict is :unsure(_, _) { return found }
  low = @hidden_fall() else return found

  seen = @cycles.count(cycle => cycle.end >= low)
  for_cycles = @usual_cycle_time() * (@criteria.required_cycles - seen + 2)
  for_periods = if @criteria.period is some(period) {
    missing_time(watched(@samples, from: low), period) else 0s
  } else {
    0s
  }

  Assessment {
    verdict: :unsure(:just_fell, as_wait(max(for_cycles, for_periods))),
    cycles: found.cycles,
  }
}

// The position of the lowest reading after such a fall. The first low of a watch ends no cycle, and
// if the cleanups pause after a fall, there's just one low for all the time that it lasts.
fn Evidence.hidden_fall(self) -> Size? {
  if @low_since_cycles() is some(low) and @falls_to(low, @floor) { return low }

  for count in reverse max(@cycles.size - @criteria.required_cycles + 1, 2)..@cycles.size {
    next = @cycles.get(count + 1)?.end else @samples.size - 1
    if not @is_long(@cycles[count - 1].end, next) { continue }

    low = @lowest_between(@cycles[count - 1].end, @cycles[count].end)
    if @falls_to(low, @floor[..count]) and @stays_below(low, @floor[count - 1]) { return low }
  }

  none
}

// With no gap before it, a reading has to be some cleanup's low. Any other may be a shutdown.
fn Evidence.low_since_cycles(self) -> Size? {
  Cycle { peak, end, .. } = @cycles[@cycles.size - 1]
  if has_gap(@samples, from: end) { return @lowest_between(end + 1, @samples.size - 1) }
  minor = find_minor_cycles(@samples[peak..], @criteria.min_drop)
  minor
    .map(cycle => peak + cycle.end)
    .filter(low => low > end)
    .min_by(low => @samples[low].held_kib)
}

fn Evidence.lowest_between(self, from: Size, to: Size) -> Size {
  from
    + (@samples[from..=to].find_min_by(sample => sample.held_kib) else panic("there's a reading"))
}

// The floor is never above a reading, whatever the swing, so any reading can show that it fell.
fn Evidence.falls_to(self, low: Size, before: [Point]) -> Bool {
  jumps.would_fall_to(as_point(@samples[low], @samples[0]), before, @least_jump_kib())
}

// Memory that's soon back at its level has only dipped.
fn Evidence.stays_below(self, low: Size, level: Point) -> Bool {
  back = @samples[low..].find_where(sample => F64(sample.held_kib) >= level.kib) else return true
  @is_long(low, low + back)
}

// Whether half of the required cycles would usually fit between two readings.
fn Evidence.is_long(self, from: Size, to: Size) -> Bool {
  Duration.from_ms(@samples[to].at_ms - @samples[from].at_ms)
    > @usual_cycle_time() * @criteria.required_cycles / 2
}
