fn reading(process: Str, uptime_ms: Millis, resident_kib: Kib, swapped_kib: Kib = 0) -> Reading {
  Reading { process, uptime_ms, resident_kib, swapped_kib, time: Moment.epoch() }
}

fn held_by_series(history: History) -> List<List<Int>> {
  history.series.map(series => series.samples.map(sample => Int(sample.held_kib)))
}

test "swapped memory is still held" {
  var history = History()
  expect history.add(reading("a", 1, 900))
  expect history.add(reading("a", 2, 100, swapped_kib: 800))
  expect held_by_series(history) == [[900, 900]]
}

test "a restart begins a new series, even after a reboot has reset the uptime" {
  var history = History()
  expect history.add(reading("a", 50, 900))
  expect history.add(reading("b", 60, 100))
  expect history.add(reading("b", 70, 200))
  expect history.add(reading("c", 5, 100))
  expect held_by_series(history) == [[900], [100, 200], [100]]
}

test "a reading that's out of order is refused" {
  var history = History()
  expect history.add(reading("a", 50, 900))
  expect not history.add(reading("a", each(49, 50), 100))
  expect held_by_series(history) == [[900]]
}
