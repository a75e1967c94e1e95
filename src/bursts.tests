// Memory that rests at each of these lows, in MiB, under tall teeth. It then holds at the last one
// until there are 160. A low of -1 is one that wasn't watched.
fn flattened(lows: [Int]) -> List<Int> {
  var samples = List<Sample>()
  for at in 0..160 {
    mib = lows[min(at, lows.size - 1)]
    if mib < 0 { continue }
    for part, held in [9000, 9000, 9000, mib, mib, 9000, 9000, 9000, 9000, 9000, 9000, 9000] {
      samples.push(Sample { at_ms: (12 * at + part) * 60_000, held_kib: held * 1024 })
    }
  }

  found = cycles.find_cycles(samples, 1024)
  flatten_bursts(samples, found, floor.extract_floor(samples, found), 1024.0)
    .first_items(lows.size)
    .map(point => (point.kib / 1024.0).to_int_clamped())
}

fn height(lows: [Int]) -> Int { flattened(lows).max() else panic("there are lows") }

test "a burst is cut down, though it takes a few cycles or steps each way" {
  expect height([100, 900, 900, 900, 100]) == 100
  expect height([100, 100, 400, 700, 900, 900, 900, 900, 900, 500, 100]) == 100
  expect height([100, 100, 500, 500, 500, 900, 900, 900, 500, 500, 100]) == 100
  expect height([100, 100, 900, 900, 3000, 900, 900, 100]) == 100
  expect height([100, 100, 900, 900, 900, 100, 700, 700, 700, 100]) == 100
}

test "a burst lasts for up to a sixteenth of the watch" {
  expect height([100, 100] + List.filled(10, 900) + [100]) == 100
  expect height([100, 100] + List.filled(11, 900) + [100]) == 900
}

test "the floor has to come back to about where it was" {
  expect height([500, 500, 1500, 1500, 1500, each(400, 600)]) <= 600
  expect height([500, 500, 1500, 1500, 1500, each(100, 900)]) == 1500
}

test "a tooth isn't a burst, even if it begins with a small jump" {
  expect height([100, 100, 300, 500, 700, 900, 100]) == 900
  expect height([100, 100, 300, 300, 400, 500, 600, 700, 800, 900, 100]) == 900
  expect height([100, 100, 200, 300, 400, 500, 600, 700, 700, 700, 100]) == 700
  expect height([100, 100, 900, 700, 500, 300, 100]) == 900
}

test "a gap matters only if the rise or the fall was in it" {
  expect height([100, 100, -1, 900, 900, 900, 900, 100]) == 900
  expect height([100, 100, 900, 900, 900, 900, -1, 100]) == 900
  expect height([100, 100, 900, 900, -1, 900, 900, 100]) == 100
  expect height([100, 100, -1, 100, 900, 900, 900, 100]) == 100
}
