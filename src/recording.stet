// The recording: a CSV file with a line for each reading.
import io
import time
import ./series { History, Kib, Millis, Reading }

// The time comes last because no part of a time is a valid one. So a line that a crash has cut
// short is never read as a smaller number or as another process.
pub const header = "process,uptime_ms,resident_kib,swapped_kib,time"

pub data Recording { history: History, damaged_lines: Int = 0 }

pub data NotARecording {}

pub fn format_line(reading: Reading) -> Text {
  sizes = "{reading.resident_kib},{reading.swapped_kib}"
  "{reading.process},{reading.uptime_ms},{sizes},{time.format(reading.time)}"
}

fn parse_line(line: [u8]) -> Reading? {
  text = try line.utf8()
  [process, uptime, resident, swapped, moment] = text.split(',').list() else return none
  if process.is_empty() or process.chars.any(c => c.is_unsafe_to_print()) { return none }

  Reading {
    process,
    uptime_ms: try Millis.of(try uptime.to_int()),
    resident_kib: try Kib.of(try resident.to_int()),
    swapped_kib: try Kib.of(try swapped.to_int()),
    time: try time.parse(moment),
  }
}

// Damaged lines are counted and passed over, so that one power cut doesn't spoil a week's watch.
pub fn load(take input: io.Reader) -> Recording {
  var recording = Recording { history: History() }
  first_line = input.read_line() else return recording
  if first_line != header.bytes { fail NotARecording {} }

  input.each_line(line => {
    was_added = parse_line(line) is some(reading) and recording.history.add(reading)
    if not was_added { recording.damaged_lines += 1 }
  })

  recording
}
