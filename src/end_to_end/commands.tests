// Helpers for the tests in this folder, which run the real main on a simulated machine.
import server/scenarios { CommandResult, run_command, wait }
import /src/recording
import /src/series { Sample }
import /src/test_helpers/fake_proc { FakeProcess }
import /src/test_helpers/graphs { Day, Teeth, sawtooth }

pub fn report_on(lines: Str, options: Str = "") -> CommandResult {
  run_command("report - {options}", input: "{recording.header}\n{lines}")
}

// The lines of a recording, with this many percent of the memory in swap at each position.
pub fn lines_for(process: Str, samples: [Sample], swapped_percent: fn(Int) -> Int) -> Text {
  var text = ""
  for at, sample in samples {
    swapped = sample.held_kib * swapped_percent(at) / 100
    text += "{process},{sample.at_ms},{sample.held_kib - swapped},{swapped},2027-01-09T10:00:00Z\n"
  }

  text
}

pub fn report_on_run(samples: [Sample], options: Str = "") -> CommandResult {
  report_on(lines_for("7", samples, _ => 0), options)
}

pub fn report_on_days(samples: [Sample]) -> CommandResult { report_on_run(samples, "--period 24h") }

// The lines of a run under the usual teeth, with nothing in swap.
pub fn run_of(process: Str, hours: F64, floor_mib: fn(F64) -> F64) -> Text {
  lines_for(process, sawtooth(Teeth { hours }, floor_mib), _ => 0)
}

pub fn refusal(message: Str) -> CommandResult {
  CommandResult { exit_code: 2, stderr: "sawtooth: {message}\n" }
}

pub fn is_unsure_because(result: CommandResult, reason: Str) -> Bool {
  result.exit_code == 3
    and result.stdout.contains("Verdict:  UNSURE. {reason}\n")
    and result.stdout.contains("\nNext:     Watch for about ")
}

// Plays teeth of ten seconds, over a floor that rises with each.
pub fn play_teeth(edit process: FakeProcess, count: Int, leak_mib: Int) {
  for _ in 0..count {
    for second in 1..=10 {
      wait(1s)
      process.resident_mib += if second < 10 { 5 } else { leak_mib - 45 }
      process.show()
    }
  }
}

// How far a day's readers raise the floor, in MiB.
pub fn readers(hour: F64) -> F64 { 80.0 * Day.two_humps.busyness(hour) }
