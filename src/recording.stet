// The recording: a CSV file with a line for each reading, and one for each end of a process.
import io
import time
import ./series { Event, History, Kib, Millis, Reading }

// The time comes last because no part of a time is a valid one. So a line that a crash has cut
// short is never read as a smaller number or as another process.
pub const header = "process,uptime_ms,resident_kib,swapped_kib,time"

pub data Recording { history: History, damaged_lines: Int = 0 }

pub data NotARecording {}
pub data InUse {}

fn format_line(event: Event) -> Text {
  match event {
    :reading(reading) => {
      sizes = "{reading.resident_kib},{reading.swapped_kib}"
      "{reading.process},{reading.uptime_ms},{sizes},{time.format(reading.time)}"
    }
    :ended(process) => "{process},,,,ended"
  }
}

fn parse_line(line: [u8]) -> Event? {
  text = try line.utf8()
  [process, uptime, resident, swapped, moment] = text.split(',').list() else return none
  if process.is_empty() or process.chars.any(c => c.is_unsafe_to_print()) { return none }
  if text.ends_with(",,,,ended") { return :ended(process) }

  :reading(Reading {
    process,
    uptime_ms: try Millis.of(try uptime.to_int()),
    resident_kib: try Kib.of(try resident.to_int()),
    swapped_kib: try Kib.of(try swapped.to_int()),
    time: try time.parse(moment),
  })
}

// Damaged lines are counted and passed over, so that one power cut doesn't spoil a week's watch.
pub fn load(take input: io.Reader) -> Recording {
  claim if succeeds {
    any io.Reader.read_line returned first { (first else header.bytes) == header.bytes }
  }

  var recording = Recording { history: History() }
  first_line = input.read_line() else return recording
  if first_line != header.bytes { fail NotARecording {} }

  input.each_line(line => {
    was_added = parse_line(line) is some(event) and recording.history.apply(event)
    if not was_added { recording.damaged_lines += 1 }
  })

  recording
}

// A recording that's being added to. It holds the file's lock, so no other watch can mix its
// readings in. Reading the file needs no lock.
pub type Recorder { appender: io.Appender }

// Creates the file, or carries on from what it has, which is also returned.
pub fn open(path: Path) -> (Recorder, Recording) {
  // No byte that's in the file is ever changed or removed.
  claim never uses files except [files.read, io.open_appender, io.Appender.add]
  claim before io.open_appender(_, _, _, append_only) { append_only }

  // Nothing is added until the file has been read as a recording, or as the start of its header.
  claim if succeeds { load returned _ }
  claim before io.Appender.add(_, _) {
    load returned _ or any io.File.read_all returned written { "{header}\n".starts_with(written) }
  }

  var appender = io.open_appender(
    path,
    wait: 0s,
    append_only: true,
  ) catch io.Error { reason: :busy, .. } {
    fail InUse {}
  }

  // The file may be new, or a crash may have cut its first line short.
  first_line = "{header}\n"
  if appender.size < first_line.size {
    written = appender.file.read_all()
    if not first_line.starts_with(written) { fail NotARecording {} }
    appender.add(first_line.bytes[written.size..])
  }

  recording = load(appender.file.reader())
  if appender.file.read_exact(appender.size - 1, 1) != ['\n'] { appender.add("\n") }
  (Recorder { appender }, recording)
}

pub fn Recorder.add(edit self, event: Event) {
  claim never uses files except [io.Appender.add, io.Appender.sync]

  @appender.add("{format_line(event)}\n")
  @appender.sync()
}
