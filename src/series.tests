fn reading(process: Str, uptime_ms: Millis, resident_kib: Kib, swapped_kib: Kib = 0) -> Reading {
  Reading { process, uptime_ms, resident_kib, swapped_kib, time: Moment.epoch() }
}

fn held_by_series(history: History) -> List<List<Int>> {
  history.series.map(series => series.samples.map(sample => Int(sample.held_kib)))
}

test "swapped memory is still held" {
  var history = History()
  expect history.add(reading("a", 1, 900))
  expect history.add(reading("a", 2, 100, swapped_kib: 800))
  expect held_by_series(history) == [[900, 900]]
}

test "a restart begins a new series, even after a reboot has reset the uptime" {
  var history = History()
  expect history.add(reading("a", 50, 900))
  expect history.add(reading("b", 60, 100))
  expect history.add(reading("b", 70, 200))
  expect history.add(reading("c", 5, 100))
  expect held_by_series(history) == [[900], [100, 200], [100]]
}

test "a reading that's out of order is refused" {
  var history = History()
  expect history.add(reading("a", 50, 900))
  expect not history.add(reading("a", each(49, 50), 100))
  expect held_by_series(history) == [[900]]
}

test "a reading after its process was seen to exit is from a new run, though the name is the same" {
  var history = History()
  expect history.apply(:reading(reading("a", 50, 900)))
  expect history.apply(:ended("a"))
  expect history.apply(:reading(reading("a", each(5, 60), 100)))
  expect held_by_series(history) == [[900], [100]]
  expect history.series.map(series => series.was_seen_to_end) == [true, false]
}

test "the end of some other process is refused" {
  var history = History()
  expect not history.apply(:ended("a"))
  expect history.apply(:reading(reading("b", 50, 900)))
  expect not history.apply(:ended("a"))
  expect not history.series[0].was_seen_to_end
}
