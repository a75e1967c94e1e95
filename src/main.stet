// The command line. All the ways in which a run can fail end here.
import cli
import io
import system
import ./recording { NotARecording, Recording }
import ./report
import ./units { SizeOption }
import ./verdict { Criteria, RequiredCycles, Verdict }

// Tells a memory leak from garbage collection and warming caches. Exits with 0 for no leak, 1 for a
// leak, 2 for an error and 3 if it's unsure.
data Options {
  cycles: RequiredCycles = 12,            // complete cycles that a verdict requires
  tolerance: SizeOption = units.one_mib,  // growth an hour that isn't a leak
  drop: SizeOption = units.one_mib,       // the smallest fall that can be a cleanup
  command: Command,
}

type Command =
  | report(file: cli.FileOrDash)  // judge a recording

Options is cli.Cli {
  tolerance as "--tolerance SIZE"
  drop as "--drop SIZE"
  command as "COMMAND"
}

table exit_code(verdict: Verdict) -> u8 {
  :no_leak      => 0
  :leak         => 1
  :unsure(_, _) => 3
}

const error_exit_code: u8 = 2

data NoReadings {}

fn print_report(recorded: Recording, criteria: Criteria) -> u8 {
  if recorded.damaged_lines > 0 {
    lines = recorded.damaged_lines.with_noun("damaged line", "damaged lines")
    io.print_error("sawtooth: passed over {lines} in the recording")
  }

  if recorded.history.series.is_empty() { fail NoReadings {} }
  built = report.build(recorded.history, criteria)
  io.write_stdout(built.text)
  exit_code(built.latest_verdict)
}

fn run(options: Options) -> u8 {
  criteria = Criteria {
    required_cycles: options.cycles,
    tolerance: options.tolerance.kib,
    min_drop: options.drop.kib,
  }

  match options.command {
    :report(file) => print_report(recording.load(io.reader_or_stdin(file.path())), criteria)
  }
}

fn main() -> u8 {
  options = cli.read<Options>("sawtooth") catch e { return cli.report(e) }
  run(options) catch e {
    message: Text = match e {
      io.Error(failure) => failure.unquoted()
      NotARecording(_) => "that file isn't a recording, which begins with {recording.header}"
      NoReadings(_) => "there are no readings to judge"
    }

    io.report(error_exit_code, "sawtooth: {system.unquoted_line(message)}")
  }
}
