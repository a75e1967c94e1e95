// What the readings since the last complete cycle have to say about a verdict.
part of verdict

// The cycles can't vouch for memory that has since gone far beyond them.
fn Evidence.check_peaks(self, take found: Assessment) -> Assessment {
  claim identical(result, Assessment { ..found, verdict: result.verdict })
  claim result.verdict == found.verdict
    or (found.verdict is :no_leak and result.verdict is :unsure(:climbing, _) and @is_above_peaks())
  claim is_cleared_only_near_its_peaks(result.verdict, @samples, @cycles)

  if found.verdict != :no_leak or not @is_above_peaks() { return found }
  Assessment { ..found, verdict: @unsure(:climbing, watched(@samples) / 2) }
}

// Whether memory ends over a typical tooth above every peak since the last fall. Those peaks have
// the swing and any creep in them, so nothing more is allowed for.
fn Evidence.is_above_peaks(self) -> Bool {
  from = if @fall is some(fall) { @cycles[fall].end } else { @cycles[0].start }
  top = @samples[from..=@cycles[@cycles.size - 1].end].max_by(sample => sample.held_kib)
    else panic("a low is a reading")
  typical = @cycles.sorted_by(cycle => cycle.rise_kib(@samples))[@cycles.size / 2]
  @samples[@samples.size - 1].held_kib > top.held_kib + typical.rise_kib(@samples)
}
