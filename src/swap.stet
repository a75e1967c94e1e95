// The proof that swapping can't change a verdict. The program never calls this.
import ./criteria { Criteria }
import ./report
import ./series { Event, History, Series }

// Takes two runs of events that differ only in how much of the memory is in swap, and in the date.
pub fn swapping_changes_no_verdict(events: [Event], swapped: [Event], criteria: Criteria) -> Bool {
  proved require events.size == swapped.size
  proved require every at in 0..events.size { is_same_but_for_swap(events[at], swapped[at]) }

  claim result

  var history = History(), swapped_history = History()
  for at, event in events {
    invariant are_alike(history.series, swapped_history.series)

    _ = history.apply(event)
    _ = swapped_history.apply(swapped[at])
  }

  if history.series.is_empty() { return swapped_history.series.is_empty() }
  report.build(history, criteria).latest_verdict
    == report.build(swapped_history, criteria).latest_verdict
}

spec fn is_same_but_for_swap(event: Event, swapped: Event) -> Bool {
  match event {
    :reading(one) => swapped is :reading(other)
      and one.process == other.process
      and one.uptime_ms == other.uptime_ms
      and one.resident_kib + one.swapped_kib == other.resident_kib + other.swapped_kib
    :ended(_) => swapped == event
  }
}

spec fn are_alike(ones: [Series], others: [Series]) -> Bool {
  ones.size == others.size and every at in 0..ones.size {
    ones[at].first.process == others[at].first.process
      and ones[at].samples == others[at].samples
      and ones[at].was_seen_to_end == others[at].was_seen_to_end
  }
}
