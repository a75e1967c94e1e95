// These tests run the real main on a simulated machine.
import server/scenarios { CommandResult, run_command }
import ./graphs { Teeth, sample, sawtooth }
import ./series { Sample }

fn report_on(lines: Str, options: Str = "") -> CommandResult {
  run_command("report - {options}", input: "{recording.header}\n{lines}")
}

// The lines of a recording, with this many percent of the memory in swap at each position.
fn lines_for(process: Str, samples: [Sample], swapped_percent: fn(Int) -> Int) -> Text {
  var text = ""
  for at, sample in samples {
    swapped = sample.held_kib * swapped_percent(at) / 100
    text += "{process},{sample.at_ms},{sample.held_kib - swapped},{swapped},2027-01-09T10:00:00Z\n"
  }

  text
}

fn run_of(process: Str, hours: F64, floor_mib: fn(F64) -> F64) -> Text {
  lines_for(process, sawtooth(Teeth { hours }, floor_mib), _ => 0)
}

fn refusal(message: Str) -> CommandResult {
  CommandResult { exit_code: 2, stderr: "sawtooth: {message}\n" }
}

test "a report has a part for each series, and passes over damaged lines" with scenarios {
  scenarios.run(main, autostart: false, () => {
    result = report_on("""
      7:1,1000,9000,0,2027-01-09T10:00:00Z
      7:1,61000,1000,9240,2027-01-09T10:01:00Z
      7:1,121000,10
      8:2,181000,300,200,2027-01-09T10:03:00Z
      """)
    expect result.stderr == "sawtooth: passed over 1 damaged line in the recording\n"
    expect result.stdout.contains("Series 1 of 2: process 7, from 2027-01-09 10:00 UTC")
    expect result.stdout.contains("Watched:  1m, 2 readings\n")
    expect result.stdout.contains("500 KiB at the last reading, with 200 KiB of it in swap\n")
    expect result.stdout.contains("Series 2 of 2: process 8")
  })
}

test "what isn't a recording is refused" with scenarios {
  scenarios.run(main, autostart: false, files: [("notes", "a\nb\n")], () => {
    expect run_command("report missing") == refusal("missing: no such file or folder")
    expect run_command("report notes")
      == refusal("that file isn't a recording, which begins with {recording.header}")
    expect report_on("") == refusal("there are no readings to judge")
  })
}

test "each verdict has its words and its exit code" with scenarios {
  scenarios.run(main, autostart: false, () => {
    leaking = report_on(run_of("7", 3.0, hour => 100.0 + 20.0 * hour))
    expect leaking.exit_code == 1 and leaking.stdout.contains("Verdict:  LEAK. ")

    flat = report_on(run_of("7", 3.0, _ => 100.0))
    expect flat.exit_code == 0 and flat.stdout.ends_with("Verdict:  NO LEAK. The floor is flat.\n")

    brief = report_on(run_of("7", 0.62, hour => 100.0 + 200.0 * hour))
    expect brief.exit_code == 3 and brief.stdout.contains("6 complete (12 required)")
    expect brief.stdout.contains("Verdict:  UNSURE. There are too few complete cycles")
    expect brief.stdout.contains("Next:     Watch for about 30m")
  })
}

test "the options set the criteria" with scenarios {
  scenarios.run(main, autostart: false, () => {
    lines = run_of("7", 3.0, hour => 100.0 + 20.0 * hour)
    expect report_on(lines, "--tolerance 50M").exit_code == 0
    expect report_on(lines, "--cycles 34").exit_code == 1
    expect report_on(lines, "--cycles 35").exit_code == 3
    expect report_on(lines, "--drop 100M").stdout.contains("Cycles:   0 complete")
    for option in ["--cycles 7", "--tolerance 0", "--drop 100", "--drop lots"] {
      expect report_on(lines, option).exit_code == 2
    }
  })
}

test "swapping in and out changes nothing in the report" with scenarios {
  scenarios.run(main, autostart: false, () => {
    samples = sawtooth(Teeth { hours: 3.0 }, hour => 100.0 + 20.0 * hour)
    swapping = lines_for("7", samples, at => (samples.size - 1 - at) % 90)
    expect report_on(swapping) == report_on(lines_for("7", samples, _ => 0))
  })
}

test "a service that restarts over and over has no cleanups" with scenarios {
  scenarios.run(main, autostart: false, () => {
    climb = sawtooth(Teeth { hours: 20.0 / 12.0 }, hour => 100.0 + 50.0 * hour)
    runs = List.filled_by(19, run => lines_for("{run}", climb[run * 307 / 10 + 1..][..29], _ => 0))
    result = report_on(runs.join(""))
    expect result.exit_code == 3
    expect result.stdout.count("Cycles:   0 complete") == 19
  })
}

test "an earlier series keeps its own verdict, and lends the next no cycles" with scenarios {
  scenarios.run(main, autostart: false, () => {
    leaking = run_of("7", 3.0, hour => 100.0 + 20.0 * hour)
    result = report_on(leaking + run_of("8", 0.62, hour => 160.0 + 20.0 * hour))
    expect result.exit_code == 3
    expect result.stdout.contains("Verdict:  LEAK\n\nSeries 2 of 2")
    expect result.stdout.contains("Cycles:   6 complete")
  })
}

test "memory that's freed on the way to a restart isn't taken for a cleanup" with scenarios {
  scenarios.run(main, autostart: false, () => {
    shutdown = [sample(10_810, 20.0), sample(10_820, 20.0)]
    leaking = sawtooth(Teeth { hours: 3.0 }, hour => 100.0 + 20.0 * hour) + shutdown
    result = report_on(lines_for("7", leaking, _ => 0) + run_of("8", 0.1, _ => 100.0))
    expect result.stdout.contains("Verdict:  LEAK\n\nSeries 2 of 2")
  })
}
