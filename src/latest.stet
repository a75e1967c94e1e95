// What the latest readings have to say about a verdict, where the cycles don't show it.
part of verdict

// The cycles can't vouch for memory that has since gone far beyond them.
fn Evidence.check_peaks(self, take found: Assessment) -> Assessment {
  proved require @cycles.size > 0 and are_complete(@cycles, @samples, @criteria.min_drop)

  claim identical(result, Assessment { ..found, verdict: result.verdict })
  claim result.verdict == found.verdict
    or (found.verdict is :no_leak and result.verdict is :unsure(:climbing, _))
  claim is_cleared_only_near_its_peaks(result.verdict, @samples, @cycles)
  claim if @fall is none and @ends_near_peaks() { result.verdict == found.verdict }

  if found.verdict != :no_leak or not @is_above_peaks() { return found }
  Assessment { ..found, verdict: @unsure(:climbing, watched(@samples) / 2) }
}

// Memory ends within even the smallest tooth of a height that it reached in its cycles.
spec fn Evidence.ends_near_peaks(self) -> Bool {
  any at in @cycles[0].start..=@cycles[@cycles.size - 1].end {
    every cycle in @cycles {
      @samples[@samples.size - 1].held_kib <= @samples[at].held_kib + cycle.rise_kib(@samples)
    }
  }
}

// Whether memory ends over a typical tooth above every peak since the last fall. Those peaks have
// the swing and any creep in them, so nothing more is allowed for.
fn Evidence.is_above_peaks(self) -> Bool {
  from = if @fall is some(fall) { @cycles[fall].end } else { @cycles[0].start }
  top = @samples[from..=@cycles[@cycles.size - 1].end].max_by(sample => sample.held_kib)
    else panic("a low is a reading")
  typical = @cycles.sorted_by(cycle => cycle.rise_kib(@samples))[@cycles.size / 2]
  @samples[@samples.size - 1].held_kib > top.held_kib + typical.rise_kib(@samples)
}

// A fall counts though the floor's own lows don't show it, and too few cycles have been seen since.
fn Evidence.check_hidden_fall(self, take found: Assessment) -> Assessment {
  claim result.cycles == found.cycles
  claim identical(result, found)
    or (result.verdict is :unsure(:just_fell, _) and @hidden_fall() is not none)
  claim found.verdict is not :unsure(_, _) or identical(result, found)

  if found.verdict is :unsure(_, _) { return found }
  low = @hidden_fall() else return found

  seen = @cycles.count(cycle => cycle.end >= low)
  for_cycles = @usual_cycle_time() * (@criteria.required_cycles - seen + 2)
  for_periods = if @criteria.period is some(period) {
    missing_time(watched(@samples, from: low), period) else 0s
  } else {
    0s
  }

  Assessment {
    verdict: :unsure(:just_fell, as_wait(max(for_cycles, for_periods))),
    cycles: found.cycles,
  }
}

// The position of the lowest reading after such a fall. The first low of a watch ends no cycle, and
// if the cleanups pause after a fall, there's just one low for all the time that it lasts.
fn Evidence.hidden_fall(self) -> Size? {
  if @low_since_cycles() is some(low) and @falls_to(low, @floor) { return low }

  for count in reverse max(@cycles.size - @criteria.required_cycles + 1, 2)..@cycles.size {
    next = @cycles.get(count + 1)?.end else @samples.size - 1
    if not @is_long(@cycles[count - 1].end, next) { continue }

    low = @lowest_between(@cycles[count - 1].end, @cycles[count].end)
    if @falls_to(low, @floor[..count]) and @stays_below(low, @floor[count - 1]) { return low }
  }

  none
}

// With no gap before it, a reading has to be some cleanup's low. Any other may be a shutdown.
fn Evidence.low_since_cycles(self) -> Size? {
  Cycle { peak, end, .. } = @cycles[@cycles.size - 1]
  if has_gap(@samples, from: end) { return @lowest_between(end + 1, @samples.size - 1) }
  minor = find_minor_cycles(@samples[peak..], @criteria.min_drop)
  minor
    .map(cycle => peak + cycle.end)
    .filter(low => low > end)
    .min_by(low => @samples[low].held_kib)
}

fn Evidence.lowest_between(self, from: Size, to: Size) -> Size {
  from
    + (@samples[from..=to].find_min_by(sample => sample.held_kib) else panic("there's a reading"))
}

// The floor is never above a reading, whatever the swing, so any reading can show that it fell.
fn Evidence.falls_to(self, low: Size, before: [Point]) -> Bool {
  jumps.would_fall_to(as_point(@samples[low], @samples[0]), before, @least_jump_kib())
}

// Memory that's soon back at its level has only dipped.
fn Evidence.stays_below(self, low: Size, level: Point) -> Bool {
  back = @samples[low..].find_where(sample => F64(sample.held_kib) >= level.kib) else return true
  @is_long(low, low + back)
}

// Whether half of the required cycles would usually fit between two readings.
fn Evidence.is_long(self, from: Size, to: Size) -> Bool {
  Duration.from_ms(@samples[to].at_ms - @samples[from].at_ms)
    > @usual_cycle_time() * @criteria.required_cycles / 2
}
