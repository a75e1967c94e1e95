// These tests run the real main on a simulated machine.
import server/scenarios { CommandResult, run_command }

fn report_on(lines: Str, options: Str = "") -> CommandResult {
  run_command("report - {options}", input: "{recording.header}\n{lines}")
}

fn refusal(message: Str) -> CommandResult {
  CommandResult { exit_code: 2, stderr: "sawtooth: {message}\n" }
}

test "a report has a part for each series, and passes over damaged lines" with scenarios {
  scenarios.run(main, autostart: false, () => {
    result = report_on("""
      7:1,1000,9000,0,2027-01-09T10:00:00Z
      7:1,61000,1000,9240,2027-01-09T10:01:00Z
      7:1,121000,10
      8:2,181000,500,0,2027-01-09T10:03:00Z
      """)
    expect result.stderr == "sawtooth: passed over 1 damaged line in the recording\n"
    expect result.stdout.contains("Series 1 of 2: process 7, from 2027-01-09T10:00:00")
    expect result.stdout.contains("Watched:  1m, 2 readings\n")
    expect result.stdout.contains("10.0 MiB at the last reading, with 9.0 MiB of it in swap\n")
    expect result.stdout.contains("Series 2 of 2: process 8")
  })
}

test "what isn't a recording is refused" with scenarios {
  scenarios.run(main, autostart: false, files: [("notes", "a\nb\n")], () => {
    expect run_command("report missing") == refusal("missing: no such file or folder")
    expect run_command("report notes")
      == refusal("that file isn't a recording, which begins with {recording.header}")
    expect report_on("") == refusal("there are no readings to judge")
  })
}
