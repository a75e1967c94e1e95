const line = "42:900:7ffe:b007,61000,204800,1024,2027-01-09T10:00:00.250Z"

test "an event is read back as it was written" (
  uptime_ms: Millis,
  resident_kib: Kib,
  swapped_kib: Kib,
  seconds: u32,
) {
  moment = Moment.from_seconds(Int(seconds))
  reading = Reading { process: "42:900", uptime_ms, resident_kib, swapped_kib, time: moment }
  event = each(Event.reading(reading), Event.ended("42:900"))
  expect parse_line(format_line(event)) == event
}

test "no part of a line is taken for a reading" {
  expect parse_line(line) is not none
  for size in 0..line.size { expect parse_line(line.bytes[..size]) is none }
}

test "a line with a field that's out of range is no reading" {
  expect parse_line(line.replace("204800", each("-1", "140737488355329", "2.5", ""))) is none
  expect parse_line(line.replace("42:", "\u{1b}[2J")) is none
  expect parse_line("{line},more") is none
}
