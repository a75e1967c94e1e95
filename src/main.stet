// The command line. All the ways in which a run can fail end here.
import cli
import io
import system
import ./recording { NotARecording, Recording }
import ./report

// Tells a memory leak from garbage collection and warming caches.
type Command =
  | report(file: cli.FileOrDash)  // judge a recording

Command is cli.Cli

const error_exit_code: u8 = 2

data NoReadings {}

fn print_report(recorded: Recording) -> u8 {
  if recorded.damaged_lines > 0 {
    lines = recorded.damaged_lines.with_noun("damaged line", "damaged lines")
    io.print_error("sawtooth: passed over {lines} in the recording")
  }

  if recorded.history.series.is_empty() { fail NoReadings {} }
  io.write_stdout(report.describe(recorded.history, 1024))
  0
}

fn run(command: Command) -> u8 {
  match command {
    :report(file) => print_report(recording.load(io.reader_or_stdin(file.path())))
  }
}

fn main() -> u8 {
  command = cli.read<Command>("sawtooth") catch e { return cli.report(e) }
  run(command) catch e {
    message: Text = match e {
      io.Error(failure) => failure.unquoted()
      NotARecording(_) => "that file isn't a recording, which begins with {recording.header}"
      NoReadings(_) => "there are no readings to judge"
    }

    io.report(error_exit_code, "sawtooth: {system.unquoted_line(message)}")
  }
}
