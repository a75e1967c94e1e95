// The command line. All the ways in which a run can fail end here.
import cli
import io
import system
import unix { Process }
import ./assessment { Assessment, Verdict }
import ./criteria { Criteria, RequiredCycles }
import ./cycles { are_complete }
import ./periods { Period, has_three_periods }
import ./proc { Pid, Unexpected }
import ./recording { InUse, NotARecording, Recorder, Recording }
import ./report
import ./series { History }
import ./stretch { Length, in_stretch, watched_in_stretch }
import ./target { Target }
import ./units { SizeOption }
import ./watch { NoTarget, Schedule }

// Watching changes neither the service nor any file, except by adding to a recording.
claim never uses files except [files.read, recording.open, recording.Recorder.add]
claim never uses programs
claim never uses Process except [Process.pid, Process.read_clock]

// Tells a memory leak from garbage collection and warming caches. Exits with 0 for no leak, 1 for a
// leak, 2 for an error and 3 if it's unsure.
data Options {
  cycles: RequiredCycles = 12,            // complete cycles that a verdict requires
  tolerance: SizeOption = units.one_mib,  // the rise or fall an hour that's still no leak
  drop: SizeOption = units.one_mib,       // the smallest fall that can be a cleanup
  period: Period?,                        // allow for a load that repeats this often, as in 24h
  last: Length?,                          // judge only this much of the end of the latest series
  command: Command,
}

type Command =
  | watch(Watch)                  // take readings of a running service, and then judge them
  | report(file: cli.FileOrDash)  // judge a recording

data Watch {
  pid: Pid?,             // watch this process until it ends
  pid_file: cli.File?,   // or the one that this file names, through restarts
  name: Text?,           // or the one with this name, through restarts
  log: cli.File?,        // add the readings to this recording, and judge all of it
  every: Interval = 5s,  // the time between readings
  length: Length?,       // stop after this long, and not only at Ctrl-C
}
  where [pid is not none, pid_file is not none, name is not none].count(is_given => is_given) == 1,
    "give just one of --pid, --pid-file and --name"

type Interval = Duration where it >= 1ms, "has to be at least 1ms"

Watch is cli.Cli { name as "--name NAME", length as "--for TIME" }

Options is cli.Cli {
  tolerance as "--tolerance SIZE"
  drop as "--drop SIZE"
  period as "--period TIME"
  last as "--last TIME"
  command as "COMMAND"
}

table exit_code(verdict: Verdict) -> u8 {
  :no_leak      => 0
  :leak         => 1
  :unsure(_, _) => 3
}

const error_exit_code: u8 = 2

data NoReadings {}

// Exit codes 0 and 1 need the required number of complete cycles since the last restart, and a
// growth range that's wholly above the tolerance for 1, or within it either way for 0. With a
// period, they need three of those as well. With `--last`, all of that is in the stretch.
spec fn is_right_exit_code(
  code: u8,
  found: Assessment,
  history: History,
  criteria: Criteria,
) -> Bool {
  samples = history.series[history.series.size - 1].samples
  length = watched_in_stretch(samples, criteria.last)
  has_enough = found.cycles.size >= criteria.required_cycles
    and are_complete(found.cycles, in_stretch(samples, criteria.last), criteria.min_drop)
    and (criteria.period is not some(period) or has_three_periods(length, period))
  tolerance = F64(criteria.tolerance)
  match found.verdict {
    :leak =>
      code == 1 and has_enough and found.trend is some(trend) and trend.growth.low() > tolerance
    :no_leak => code == 0
      and has_enough
      and found.trend is some(trend)
      and trend.growth.low() >= -tolerance
      and trend.growth.high() <= tolerance
    :unsure(_, _) => code == 3
  }
}

fn print_report(recorded: Recording, criteria: Criteria) -> u8 {
  claim if succeeds {
    io.printed() == report.build(recorded.history, criteria).text
  }

  claim if succeeds {
    found = report.assess_latest(recorded.history, criteria)
    is_right_exit_code(result, found, recorded.history, criteria)
  }

  if recorded.damaged_lines > 0 {
    lines = recorded.damaged_lines.with_noun("damaged line", "damaged lines")
    io.print_error("sawtooth: passed over {lines} in the recording")
  }

  if recorded.history.series.is_empty() { fail NoReadings {} }
  built = report.build(recorded.history, criteria)
  io.write_stdout(built.text)
  exit_code(built.latest_verdict)
}

fn Watch.target(self) -> Target {
  if @pid is some(pid) { return :pid(pid) }
  if @pid_file is some(file) { return :pid_file(file.path()) }
  :name(@name else panic("one of the three is given"))
}

fn run_watch(options: Watch, criteria: Criteria) -> u8 {
  target = options.target()
  first = watch.find_first(target)
  schedule = Schedule { every: options.every, length: options.length else forever }
  var recorder: Recorder? = none, recorded = Recording { history: History() }
  if options.log is some(log) { (recorder, recorded) = recording.open(log.path()) }

  watch.follow(target, first, schedule, event => {
    if recorded.history.apply(event) and edit recorder is some(file) { file.add(event) }
  }) catch e {
    // The readings so far may have taken days, so they're still judged.
    if not recorded.history.series.is_empty() { _ = print_report(recorded, criteria) }
    fail e
  }

  print_report(recorded, criteria)
}

fn run(options: Options) -> u8 {
  claim if succeeds { last print_report returned code and code == result }
  claim before print_report(_, criteria) {
    criteria.required_cycles == options.cycles
      and criteria.tolerance == options.tolerance.kib
      and criteria.min_drop == options.drop.kib
      and criteria.period == options.period
      and criteria.last == options.last
  }

  criteria = Criteria {
    required_cycles: options.cycles,
    tolerance: options.tolerance.kib,
    min_drop: options.drop.kib,
    period: options.period,
    last: options.last,
  }

  match options.command {
    :watch(watch_options) => run_watch(watch_options, criteria)
    :report(file) => print_report(recording.load(io.reader_or_stdin(file.path())), criteria)
  }
}

fn main() -> u8 {
  // Once the options have been read, any exit code but 2 is the report's.
  claim if run called { result == 2 or (last run returned code and code == result) }
  claim if result is 1 | 3 { run called }
  claim after cli.read<Options>(_, _, _, _, _) returned _ { run called }
  claim before run(given) {
    any cli.read<Options>(_, _, _, _, _) returned read { identical(given, read) }
  }

  options = cli.read<Options>("sawtooth") catch e { return cli.report(e) }
  run(options) catch e {
    message: Text = match e {
      io.Error(failure) => failure.unquoted()
      NotARecording(_) => "that file isn't a recording, which begins with {recording.header}"
      NoTarget(:not_running) => "no such process is running, or it has no memory of its own"
      NoTarget(:several(pids)) => "processes {pids} all have that name; use --pid or --pid-file"
      Unexpected(unexpected) => "{unexpected.file} isn't in the form that was expected"
      InUse(_) => "another watch is adding to that recording"
      NoReadings(_) => "there are no readings to judge"
    }

    io.report(error_exit_code, "sawtooth: {system.unquoted_line(message)}")
  }
}
