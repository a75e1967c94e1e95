// How a recording is read, added to and kept safe.
import server/scenarios { CommandResult, read_file, run_command, start_command, wait, write_file }
import /src/main
import /src/recording
import /src/test_helpers/fake_proc { FakeProcess }
import ./commands { refusal, report_on }

test "a report has a part for each series, and passes over damaged lines" with scenarios {
  scenarios.run(main.main, autostart: false, () => {
    result = report_on("""
      7:1,1000,9000,0,2027-01-09T10:00:00Z
      7:1,61000,1000,9240,2027-01-09T10:01:00Z
      7:1,121000,10
      8:2,181000,300,200,2027-01-09T10:03:00Z
      """)
    expect result.stderr == "sawtooth: passed over 1 damaged line in the recording\n"
    expect result.stdout.contains("Series 1 of 2: process 7, from 2027-01-09 10:00 UTC")
    expect result.stdout.contains("Watched:  1m, 2 readings\n")
    expect result.stdout.contains("500 KiB at the last reading, with 200 KiB of it in swap\n")
    expect result.stdout.contains("Series 2 of 2: process 8")
  })
}

test "what isn't a recording is refused" with scenarios {
  scenarios.run(main.main, autostart: false, files: [("notes", "a\nb\n")], () => {
    expect run_command("report missing") == refusal("missing: no such file or folder")
    expect run_command("report notes")
      == refusal("that file isn't a recording, which begins with {recording.header}")
    expect report_on("") == refusal("there are no readings to judge")
  })
}

test "a recording gives the report that the watch gave, and can be carried on" with scenarios {
  scenarios.run(main.main, autostart: false, () => {
    FakeProcess { swapped_mib: 20 }.show()
    first = run_command("watch --pid 42 --log log --for 12s")
    expect run_command("report log") == CommandResult { ..first, stderr: "" }
    wait(1m)
    second = run_command("watch --pid 42 --log log --for 12s")
    expect second.stdout.contains("Series 1 of 1") and second.stdout.contains("6 readings")
    expect run_command("report log").stdout == second.stdout
  })
}

test "a second watch can't add to a recording that's in use, but a report can read it"
    with scenarios {
  scenarios.run(main.main, autostart: false, () => {
    FakeProcess {}.show()
    watcher = start_command("watch --pid 42 --log log --for 22s")
    wait(7s)
    expect run_command("watch --pid 42 --log log")
      == refusal("another watch is adding to that recording")
    expect run_command("report log").stdout.contains("2 readings")
    expect watcher.wait_for_exit(1m) == 3
    expect run_command("report log").stdout.contains("5 readings")
  })
}

test "a file that isn't a recording is left as it was" with scenarios {
  contents = each("42\n", "a long line of someone's notes, which is longer than the header is")
  scenarios.run(main.main, autostart: false, files: [("notes", contents.bytes)], () => {
    FakeProcess {}.show()
    expect run_command("watch --pid 42 --log notes").exit_code == 2
    expect read_file("notes") == contents
  })
}

test "a recording can be carried on wherever a crash cut it" with scenarios {
  whole = "{recording.header}\n7:1,1000,9000,0,2027-01-09T10:00:00Z\n"
  scenarios.run(main.main, autostart: false, () => {
    FakeProcess {}.show()
    for size in 0..=whole.size {
      write_file("log", whole[..size])
      expect run_command("watch --pid 42 --log log --for 7s").exit_code == 3
      expect read_file("log") is some(text) and text.starts_with(whole[..size])
      expect run_command("report log").stdout.contains("Watched:  5s, 2 readings")
    }
  })
}

test "a power cut loses no reading that was taken" with scenarios {
  scenarios.run(main.main, autostart: false, () => {
    FakeProcess {}.show()
    _ = start_command("watch --pid 42 --log log")
    wait(22s)
    scenarios.power_loss()
    expect run_command("report log").stdout.contains("5 readings")
  })
}

test "a full disk ends the watch with an error" with scenarios {
  scenarios.run(main.main, autostart: false, () => {
    FakeProcess {}.show()
    watcher = start_command("watch --pid 42 --log log")
    wait(7s)
    scenarios.set_disk_fault(:full)
    expect watcher.wait_for_exit(5s) == 2
    expect watcher.stdout().contains("3 readings")
    scenarios.set_disk_fault(:ok)
    expect run_command("report log").stdout.contains("2 readings")
  })
}
