// These tests run the real main on a simulated machine.
import math
import random
import server/scenarios {
  CommandResult, DiskFault, read_file, remove_file, run_command, start_command, wait, write_file,
}
import ./chart
import ./fake_proc { FakeProcess, FakeThread, exiting }
import ./graphs {
  Day, Teeth, flush_at, readings_before, readings_through, sample, sawtooth, small_teeth, step_at,
  teeth_every, with_gap,
}
import ./series { Sample }

fn report_on(lines: Str, options: Str = "") -> CommandResult {
  run_command("report - {options}", input: "{recording.header}\n{lines}")
}

// The lines of a recording, with this many percent of the memory in swap at each position.
fn lines_for(process: Str, samples: [Sample], swapped_percent: fn(Int) -> Int) -> Text {
  var text = ""
  for at, sample in samples {
    swapped = sample.held_kib * swapped_percent(at) / 100
    text += "{process},{sample.at_ms},{sample.held_kib - swapped},{swapped},2027-01-09T10:00:00Z\n"
  }

  text
}

fn run_of(process: Str, hours: F64, floor_mib: fn(F64) -> F64) -> Text {
  lines_for(process, sawtooth(Teeth { hours }, floor_mib), _ => 0)
}

fn refusal(message: Str) -> CommandResult {
  CommandResult { exit_code: 2, stderr: "sawtooth: {message}\n" }
}

test "a report has a part for each series, and passes over damaged lines" with scenarios {
  scenarios.run(main, autostart: false, () => {
    result = report_on("""
      7:1,1000,9000,0,2027-01-09T10:00:00Z
      7:1,61000,1000,9240,2027-01-09T10:01:00Z
      7:1,121000,10
      8:2,181000,300,200,2027-01-09T10:03:00Z
      """)
    expect result.stderr == "sawtooth: passed over 1 damaged line in the recording\n"
    expect result.stdout.contains("Series 1 of 2: process 7, from 2027-01-09 10:00 UTC")
    expect result.stdout.contains("Watched:  1m, 2 readings\n")
    expect result.stdout.contains("500 KiB at the last reading, with 200 KiB of it in swap\n")
    expect result.stdout.contains("Series 2 of 2: process 8")
  })
}

test "what isn't a recording is refused" with scenarios {
  scenarios.run(main, autostart: false, files: [("notes", "a\nb\n")], () => {
    expect run_command("report missing") == refusal("missing: no such file or folder")
    expect run_command("report notes")
      == refusal("that file isn't a recording, which begins with {recording.header}")
    expect report_on("") == refusal("there are no readings to judge")
  })
}

test "each verdict has its words and its exit code" with scenarios {
  scenarios.run(main, autostart: false, () => {
    leaking = report_on(run_of("7", 3.0, hour => 100.0 + 20.0 * hour))
    expect leaking.exit_code == 1 and leaking.stdout.contains("Verdict:  LEAK. ")

    flat = report_on(run_of("7", 3.0, _ => 100.0))
    expect flat.exit_code == 0 and flat.stdout.ends_with("Verdict:  NO LEAK. The floor is flat.\n")

    brief = report_on(run_of("7", 0.62, hour => 100.0 + 200.0 * hour))
    expect brief.exit_code == 3 and brief.stdout.contains("6 complete (12 required)")
    expect brief.stdout.contains("Verdict:  UNSURE. There are too few complete cycles")
    expect brief.stdout.contains("Next:     Watch for about 40m")
  })
}

test "the printed range is the one that the verdict came from" with scenarios {
  // With no noise, each margin is 1.5 times the rise in one reading, over the span of the lows.
  (rate, range, cycle_count, words) = each(
    (20.0, "19.2 MiB to 20.8 MiB", 16, "LEAK."),
    (0.0, "-614 KiB to 614 KiB", 16, "NO LEAK."),
    (1.0, "-315 KiB to 2.3 MiB", 8, "UNSURE."),
  )

  scenarios.run(main, autostart: false, () => {
    report = report_on_run(sawtooth(small_teeth(6.0), hour => 100.0 + rate * hour)).stdout
    expect report.lines().filter(line => line.starts_with("Growth:"))
      == ["Growth:   {range} an hour over the last {cycle_count} cycles (1.0 MiB tolerated)"]
    expect report.contains("\nVerdict:  {words} ")
  })
}

test "the largest options leave it unsure or clear it, and never crash it" with scenarios {
  scenarios.run(main, autostart: false, () => {
    lines = run_of("7", 3.0, hour => 100.0 + 20.0 * hour) + each("", "7,,,,ended\n")
    endless = report_on(lines, "--cycles {Int.max_value()}")
    expect endless.exit_code == 3 and endless.stdout.contains("\nNext:  ")
    expect report_on(lines, "--drop 8000000000G").exit_code == 3
    expect report_on(lines, "--tolerance 8000000000G").exit_code == 0
  })
}

test "the options set the criteria" with scenarios {
  scenarios.run(main, autostart: false, () => {
    lines = run_of("7", 3.0, hour => 100.0 + 20.0 * hour)
    expect report_on(lines, "--tolerance 50M").exit_code == 0
    expect report_on(lines, "--cycles 34").exit_code == 1
    expect report_on(lines, "--cycles 35").exit_code == 3
    expect report_on(lines, "--drop 100M").stdout.contains("Cycles:   0 complete")
    for option in ["--cycles 7", "--tolerance 0", "--drop 100", "--drop lots"] {
      expect report_on(lines, option).exit_code == 2
    }
  })
}

// A floor that starts at 600 MiB, and gives back `flush_mib` at hour 18.
fn flushing(hours: F64, mib_an_hour: F64, flush_mib: F64) -> List<Sample> {
  sawtooth(small_teeth(hours), hour => 600.0 + mib_an_hour * hour + flush_at(hour, 18.0, flush_mib))
}

fn report_on_run(samples: [Sample], options: Str = "") -> CommandResult {
  report_on(lines_for("7", samples, _ => 0), options)
}

test "a service that flushes a cache is cleared only if it doesn't leak" with scenarios {
  scenarios.run(main, autostart: false, () => {
    expect report_on_run(flushing(24.0, 0.0, 300.0)).exit_code == 0
    expect report_on_run(flushing(24.0, -3.0, 0.0)).exit_code == 3
    expect report_on_run(flushing(24.0, 5.0, 0.0)).exit_code == 1

    leaking = flushing(24.0, 5.0, 300.0)
    restarted = lines_for("7", leaking[..540], _ => 0) + lines_for("8", leaking[540..], _ => 0)
    expect report_on(restarted).exit_code == 1
    expect report_on_run(leaking, "--tolerance 10M").exit_code == 0

    result = report_on_run(leaking)
    expect result.exit_code == 3
    expect result.stdout.contains("Next:     Watch for about ")
  })
}

test "the explanation after a flush is true of the floor" with scenarios {
  (hours, rate, words) = each(
    (19.0, 5.0, "and too few cycles have been seen since.\nNext:     Watch for about 3h 40m more."),
    (48.0, 5.0, "It's climbing, but hasn't passed its earlier height."),
    (24.0, 0.4, "and its growth is now within the tolerance."),
  )

  scenarios.run(main, autostart: false, () => {
    report = report_on_run(flushing(hours, rate, 300.0)).stdout
    expect report.contains(". The floor fell suddenly") and report.contains(words)
  })
}

test "swapping in and out changes nothing in the report" with scenarios {
  scenarios.run(main, autostart: false, () => {
    samples = sawtooth(Teeth { hours: 3.0 }, hour => 100.0 + 20.0 * hour)
    swapping = lines_for("7", samples, at => (samples.size - 1 - at) % 90)
    expect report_on(swapping) == report_on(lines_for("7", samples, _ => 0))
  })
}

test "a service that restarts over and over has no cleanups" with scenarios {
  scenarios.run(main, autostart: false, () => {
    climb = sawtooth(Teeth { hours: 20.0 / 12.0 }, hour => 100.0 + 50.0 * hour)
    runs = List.filled_by(19, run => lines_for("{run}", climb[run * 307 / 10 + 1..][..29], _ => 0))
    result = report_on(runs.join(""))
    expect result.exit_code == 3
    expect result.stdout.count("Cycles:   0 complete") == 19
  })
}

test "an earlier series keeps its own verdict, and lends the next no cycles" with scenarios {
  scenarios.run(main, autostart: false, () => {
    leaking = run_of("7", 3.0, hour => 100.0 + 20.0 * hour)
    result = report_on(leaking + run_of("8", 0.62, hour => 160.0 + 20.0 * hour))
    expect result.exit_code == 3
    expect result.stdout.contains("Verdict:  LEAK\n\nSeries 2 of 2")
    expect result.stdout.contains("Cycles:   6 complete")
  })
}

test "memory that's freed on the way to a restart isn't taken for a cleanup" with scenarios {
  scenarios.run(main, autostart: false, () => {
    shutdown = List.filled_by(40, at => sample(10_810 + at * 10, 20.0))
    leaking = sawtooth(Teeth { hours: 3.0 }, hour => 100.0 + 20.0 * hour) + shutdown
    result = report_on(lines_for("7", leaking, _ => 0) + run_of("8", 0.1, _ => 100.0))
    expect result.stdout.contains("Verdict:  LEAK\n\nSeries 2 of 2")
    expect report_on(lines_for("7", leaking, _ => 0) + "7,,,,ended\n").exit_code == 1
  })
}

// Plays teeth of ten seconds, over a floor that rises with each.
fn play_teeth(edit process: FakeProcess, count: Int, leak_mib: Int) {
  for _ in 0..count {
    for second in 1..=10 {
      wait(1s)
      process.resident_mib += if second < 10 { 5 } else { leak_mib - 45 }
      process.show()
    }
  }
}

test "a watch finds a leak, and reports at Ctrl-C or SIGTERM" with scenarios {
  scenarios.run(main, autostart: false, () => {
    var process = FakeProcess {}
    process.show()
    watcher = start_command("watch --pid 42 --every 1s")
    wait(500ms)
    play_teeth(edit process, 15, 3)
    watcher.signal(each(:int, :term))
    expect watcher.wait_for_exit(1s) == 1
    expect watcher.stderr() == "sawtooth: watching process 42\n"
    expect watcher.stdout().contains("Verdict:  LEAK")
  })
}

test "a watch sees no cleanups in memory that only goes to swap and back" with scenarios {
  scenarios.run(main, autostart: false, () => {
    FakeProcess {}.show()
    watcher = start_command("watch --pid 42 --every 1s --for 150s")
    wait(500ms)
    for second in 0..150 {
      swapped_mib = 90 - second % 10 * 10
      FakeProcess { resident_mib: 100 - swapped_mib, swapped_mib }.show()
      wait(1s)
    }

    expect watcher.wait_for_exit(5s) == 3
    expect watcher.stdout().contains("Cycles:   0 complete")
  })
}

test "a watch stops when its time is up, or its process ends" with scenarios {
  scenarios.run(main, autostart: false, () => {
    FakeProcess { swapped_mib: 20 }.show()
    timed = run_command("watch --pid 42 --for 62s")
    expect timed.exit_code == 3 and timed.stdout.contains("Watched:  1m, 13 readings")
    expect timed.stdout.contains("120.0 MiB at the last reading, with 20.0 MiB of it in swap")

    watcher = start_command("watch --pid 42 --log log")
    wait(12s)
    FakeProcess {}.exit()
    expect watcher.wait_for_exit(5s) == 3
    expect watcher.stderr().ends_with("the process has ended\n")
    expect watcher.stdout().contains("This run has ended. Watch the next one")
    expect run_command("report log") == CommandResult { exit_code: 3, stdout: watcher.stdout() }
  })
}

test "each kind of restart begins a new series" with scenarios {
  scenarios.run(main, autostart: false, files: [("pid", "42\n")], () => {
    before = FakeProcess { resident_mib: 900 }
    before.show()
    watcher = start_command("watch {each("--name paywall", "--pid-file pid")} --for 62s")
    wait(22s)
    before.exit()
    wait(each(0s, 10s))
    after = each(FakeProcess { pid: 50 }, FakeProcess { started: 9000 }, FakeProcess { stack: 1 })
    after.show()
    write_file("pid", "{after.pid}\n")
    expect watcher.wait_for_exit(1m) == 3
    expect watcher.stdout().contains("Series 1 of 2: process 42")
    expect watcher.stdout().contains("Watched:  20s, 5 readings")
    expect watcher.stdout().contains("Series 2 of 2: process {after.pid}")
  })
}

test "restarts by exec aren't cleanups, though another user's stack is hidden" with scenarios {
  scenarios.run(main, autostart: false, () => {
    FakeProcess { stack: 0, peak_size_mib: 600, peak_resident_mib: 100 }.show()
    watcher = start_command("watch --pid 42 --every 1s")
    wait(500ms)
    for second in 1..155 {
      mib = 100 + 3 * (second / 10) + 5 * (second % 10)
      FakeProcess {
        stack: 0,
        resident_mib: mib,
        peak_size_mib: 500 + mib,
        peak_resident_mib: mib,
      }.show()

      wait(1s)
    }

    watcher.signal(:term)
    expect watcher.wait_for_exit(1s) == 3
    expect watcher.stdout().count("Cycles:   0 complete") == 16
  })
}

// Linux's count of resident pages is inexact, and mremap counts a moving block twice for a moment.
// So either peak can slip back by itself.
type Change = growth | cleanup | resident_peak_slips | size_peak_slips | exec

test "each exec begins a series, and nothing else does, wherever the stack is" with scenarios {
  var rng = random.new(each(0..10))
  stack_move = each(0, 4096)
  scenarios.run(main, autostart: false, () => {
    var process = FakeProcess { stack: stack_move }, runs = 1
    process.show()
    watcher = start_command("watch {each("--pid 42", "--name paywall")} --every 1s --log log")
    wait(500ms)
    for _ in 0..30 {
      match Change.all[rng.below(Change.all.size)] {
        :growth => {
          process.resident_mib += 50
          process.peak_size_mib += 50
          process.peak_resident_mib += 50
        }
        :cleanup => process.resident_mib /= 2
        :resident_peak_slips => process.peak_resident_mib -= 1
        :size_peak_slips => process.peak_size_mib -= 100
        :exec => {
          process = FakeProcess {
            stack: process.stack + stack_move,
            peak_size_mib: process.peak_size_mib - 1 - rng.below(100),
            peak_resident_mib: process.peak_resident_mib - 1 - rng.below(100),
          }

          runs += 1
        }
      }

      process.show()
      wait(1s)
    }

    watcher.signal(:term)
    _ = watcher.wait_for_exit(1s)
    expect watcher.stdout().contains("Series {runs} of {runs}:")
    expect run_command("report log").stdout == watcher.stdout()
  })
}

// Up to three threads of any kind come and go, besides one that's running. That's the main thread
// until it exits.
fn change_threads(edit rng: random.Rng, edit process: FakeProcess) {
  process.exit()
  if rng.below(4) == 0 {
    process.state = if process.state == "S" { exiting } else { "Z" }
  }

  first_id = 50 + rng.below(100)
  process.threads = List.filled_by(rng.below(4), at => {
    FakeThread { id: first_id + at, state: ["S", exiting, "Z", "X"][rng.below(4)] }
  })

  if process.state != "S" {
    process.threads.push(FakeThread { id: 200 + rng.below(1000) })
  }

  process.show()
}

test "a process is one series for as long as any thread runs, and ends when none does"
    with scenarios {
  var rng = random.new(each(0..8))
  target = each("--pid 42", "--name paywall", "--pid-file pid")
  scenarios.run(main, autostart: false, files: [("pid", "42\n")], () => {
    var process = FakeProcess { swapped_mib: 20, lazy_free_mib: 10 }
    process.show()
    for _ in 0..rng.below(12) { change_threads(edit rng, edit process) }
    watcher = start_command("watch {target} --every 1s --for 30s --log log")
    wait(500ms)
    for _ in 0..20 {
      change_threads(edit rng, edit process)
      wait(1s)
    }

    expect watcher.stderr() == "sawtooth: watching process 42\n"

    // Nothing collects it. A debugger may keep its other threads as zombies, too.
    process.exit()
    zombies = List.filled_by(rng.below(3), at => FakeThread { id: 50 + at, state: "Z" })
    FakeProcess { ..process, state: "Z", threads: zombies }.show()
    expect watcher.wait_for_exit(1m) == 3
    expect watcher.stdout().starts_with("Series 1 of 1: process 42")
    expect watcher.stdout().contains("This run has ended.")
    lines = (read_file("log") else panic("it was written")).lines().map(line => copy line)
    expect lines.size == 23 and lines.count(line => line.contains(",92160,20480,")) == 21
    expect run_command("watch {target}")
      == refusal("no such process is running, or it has no memory of its own")
  })
}

test "a process hasn't ended while it has a thread that came too lately to be listed"
    with scenarios {
  scenarios.run(main, autostart: false, () => {
    process = FakeProcess { state: "Z", threads: [FakeThread { id: 50 }] }
    process.show()
    remove_file("/proc/42/task/50/stat")
    watcher = start_command("watch --pid 42 --every 1s --for 6500ms")
    wait(1500ms)
    process.show()
    wait(2s)
    remove_file("/proc/42/task/50/stat")
    wait(2s)
    process.show()
    expect watcher.wait_for_exit(5s) == 3
    expect watcher.stderr() == "sawtooth: watching process 42\n"
    expect watcher.stdout().contains("Series 1 of 1") and watcher.stdout().contains(", 3 readings")
  })
}

test "a watch that fails still judges what it has read" with scenarios {
  scenarios.run(main, autostart: false, () => {
    FakeProcess {}.show()
    watcher = start_command("watch --pid 42")
    wait(12s)
    write_file("/proc/42/stat", "nonsense")
    expect watcher.wait_for_exit(5s) == 2
    expect watcher.stdout().contains("3 readings")
    expect watcher.stderr().ends_with("/proc/42/stat isn't in the form that was expected\n")
  })
}

test "a watch needs exactly one running process" with scenarios {
  scenarios.run(main, autostart: false, () => {
    FakeProcess {}.show()
    FakeProcess { pid: 43 }.show()
    expect run_command("watch --name paywall")
      == refusal("processes [42, 43] all have that name; use --pid or --pid-file")
    for option in ["--pid 44", "--name paywal", "--pid-file pid"] {
      expect run_command("watch {option}")
        == refusal("no such process is running, or it has no memory of its own")
    }

    for options in ["", "--pid 42 --name paywall", "--pid 0", "--pid 42 --every 0s"] {
      expect run_command("watch {options}").exit_code == 2
    }
  })
}

test "a recording gives the report that the watch gave, and can be carried on" with scenarios {
  scenarios.run(main, autostart: false, () => {
    FakeProcess { swapped_mib: 20 }.show()
    first = run_command("watch --pid 42 --log log --for 12s")
    expect run_command("report log") == CommandResult { ..first, stderr: "" }
    wait(1m)
    second = run_command("watch --pid 42 --log log --for 12s")
    expect second.stdout.contains("Series 1 of 1") and second.stdout.contains("6 readings")
    expect run_command("report log").stdout == second.stdout
  })
}

test "a second watch can't add to a recording that's in use, but a report can read it"
    with scenarios {
  scenarios.run(main, autostart: false, () => {
    FakeProcess {}.show()
    watcher = start_command("watch --pid 42 --log log --for 22s")
    wait(7s)
    expect run_command("watch --pid 42 --log log")
      == refusal("another watch is adding to that recording")
    expect run_command("report log").stdout.contains("2 readings")
    expect watcher.wait_for_exit(1m) == 3
    expect run_command("report log").stdout.contains("5 readings")
  })
}

test "a file that isn't a recording is left as it was" with scenarios {
  contents = each("42\n", "a long line of someone's notes, which is longer than the header is")
  scenarios.run(main, autostart: false, files: [("notes", contents.bytes)], () => {
    FakeProcess {}.show()
    expect run_command("watch --pid 42 --log notes").exit_code == 2
    expect read_file("notes") == contents
  })
}

test "a recording can be carried on wherever a crash cut it" with scenarios {
  whole = "{recording.header}\n7:1,1000,9000,0,2027-01-09T10:00:00Z\n"
  scenarios.run(main, autostart: false, () => {
    FakeProcess {}.show()
    for size in 0..=whole.size {
      write_file("log", whole[..size])
      expect run_command("watch --pid 42 --log log --for 7s").exit_code == 3
      expect read_file("log") is some(text) and text.starts_with(whole[..size])
      expect run_command("report log").stdout.contains("Watched:  5s, 2 readings")
    }
  })
}

test "a power cut loses no reading that was taken" with scenarios {
  scenarios.run(main, autostart: false, () => {
    FakeProcess {}.show()
    _ = start_command("watch --pid 42 --log log")
    wait(22s)
    scenarios.power_loss()
    expect run_command("report log").stdout.contains("5 readings")
  })
}

test "a full disk ends the watch with an error" with scenarios {
  scenarios.run(main, autostart: false, () => {
    FakeProcess {}.show()
    watcher = start_command("watch --pid 42 --log log")
    wait(7s)
    scenarios.set_disk_fault(:full)
    expect watcher.wait_for_exit(5s) == 2
    expect watcher.stdout().contains("3 readings")
    scenarios.set_disk_fault(:ok)
    expect run_command("report log").stdout.contains("2 readings")
  })
}

test "the week between two watches isn't counted as time that was watched" with scenarios {
  scenarios.run(main, autostart: false, () => {
    samples = sawtooth(small_teeth(172.0), _ => 100.0)
    report = report_on_run(with_gap(samples, 2.0, 170.0)).stdout
    expect report.contains("Watched:  4h in 7d 4h, 122 readings\n")
    expect report.contains("Cycles:   8 complete")
    expect report.contains("Next:     Watch for about 2h 24m more.")
  })
}

fn report_on_floor(hours: F64, floor_mib: fn(F64) -> F64) -> CommandResult {
  report_on_run(sawtooth(Teeth { ..small_teeth(hours), height_mib: 40.0 }, floor_mib))
}

// Slowly gives back 400 MiB from its start.
fn releasing(hour: F64) -> F64 { 300.0 + 400.0 * (-hour / 4.0).exp() }

test "a leak isn't cleared while a release or the day's ebb makes the floor sink" with scenarios {
  scenarios.run(main, autostart: false, () => {
    released = report_on_floor(10.0, hour => releasing(hour) + 5.0 * hour)
    ebbing = report_on_floor(18.0, hour => {
      300.0 + 3.0 * hour + 40.0 * (math.tau * (hour - 2.0) / 24.0).sin()
    })

    for result in [released, ebbing] {
      expect result.exit_code == 3
      expect result.stdout.contains("UNSURE. The floor is still sinking, which could hide a leak.")
      expect result.stdout.contains("\nNext:     Watch for about ")
    }
  })
}

test "a floor that has leveled off, or sinks within the tolerance, is cleared" with scenarios {
  scenarios.run(main, autostart: false, () => {
    expect report_on_floor(60.0, releasing).exit_code == 0
    expect report_on_floor(48.0, hour => 600.0 - 0.4 * hour).exit_code == 0
    expect report_on_run(flushing(24.0, -3.0, 0.0), "--tolerance 5M").exit_code == 0
  })
}

// A job holds 2,000 MiB from hour 5 to hour 7, and a flush frees 100 MiB at hour 14.
fn job_and_flush(hour: F64) -> F64 {
  (if 5.0 <= hour < 7.0 { 2000.0 } else { 0.0 }) + flush_at(hour, 14.0, 100.0)
}

test "an early burst of work doesn't hide a leak, though a gradual climb counts" with scenarios {
  scenarios.run(main, autostart: false, () => {
    expect report_on_floor(48.0, hour => 600.0 + 5.0 * hour + job_and_flush(hour)).exit_code == 1
    expect report_on_floor(48.0, hour => 600.0 + job_and_flush(hour)).exit_code == 0
    expect report_on_floor(30.0, hour => 600.0 + 20.0 * hour.floor_mod(16.0)).exit_code == 3
  })
}

test "a floor that sank smoothly isn't said to have moved in sudden steps" with scenarios {
  scenarios.run(main, autostart: false, () => {
    expect report_on_floor(60.0, releasing).stdout
      .ends_with("NO LEAK. The floor has moved, but its growth is now within the tolerance.\n")
  })
}

fn report_on_days(samples: [Sample]) -> CommandResult { report_on_run(samples, "--period 24h") }

test "both commands take a period, which is written like --for and isn't stored" with scenarios {
  scenarios.run(main, autostart: false, () => {
    FakeProcess {}.show()
    watch = run_command("watch --pid 42 --log log --for 62s --period 20s")
    expect watch.stdout.contains("(12 required)\nPeriod:   20s, 3 watched (3 required)\n")
    expect run_command("report log --period 20s").stdout == watch.stdout
    expect not run_command("report log").stdout.contains("Period:")
    for length in ["0s", "-1h", "24", "daily"] {
      expect run_command("report log --period {length}").exit_code == 2
      expect run_command("watch --pid 42 --for 1s --period {length}").exit_code == 2
    }
  })
}

test "a verdict needs three periods, less a hundredth of one" with scenarios {
  (rate, exit_code) = each((0.0, 0), (5.0, 1))
  ending = each("", "7,,,,ended\n")
  scenarios.run(main, autostart: false, () => {
    samples = readings_before(72.0, hour => 300.0 + rate * hour)
    enough = report_on(lines_for("7", samples[..=1436], _ => 0) + ending, "--period 24h")
    expect enough.exit_code == exit_code and enough.stdout.contains("24h, 3 watched")

    short = report_on(lines_for("7", samples[..=1435], _ => 0) + ending, "--period 24h")
    expect short.exit_code == 3 and short.stdout.contains("24h, 2 watched (3 required)\n")
    expect short.stdout.contains("UNSURE. Too few periods were watched")
    expect short.stdout.ends_with(if ending == "" { " 15m more.\n" } else { " about 3d.\n" })
  })
}

test "the time that's asked for is never cut short of the missing periods" with scenarios {
  scenarios.run(main, autostart: false, () => {
    samples = readings_before(each(0.1, 0.6), _ => 300.0)
    expect report_on_days(samples).stdout.ends_with("Next:     Watch for about 3d more.\n")
  })
}

test "gaps aren't periods, and a restart begins the count again" with scenarios {
  scenarios.run(main, autostart: false, () => {
    samples = readings_before(96.0, hour => 300.0 + 10.0 * hour)
    gapped = report_on_days(with_gap(samples, 40.0, 65.0))
    expect gapped.exit_code == 3 and gapped.stdout.ends_with("Watch for about 1h 3m more.\n")

    runs = lines_for("7", samples[..1440], _ => 0) + lines_for("8", samples[1440..], _ => 0)
    restarted = report_on(runs, "--period 24h")
    expect restarted.exit_code == 3
    expect restarted.stdout.lines().filter(line => line.starts_with("Period:"))
      == ["Period:   24h, 3 watched (3 required)", "Period:   24h, 1 watched (3 required)"]
  })
}

test "only an unsure report on 48 hours of watching, with no period, suggests one" with scenarios {
  scenarios.run(main, autostart: false, () => {
    sinking = readings_before(50.0, hour => 900.0 - 5.0 * hour)
    expect report_on_run(sinking[..=960]).stdout
      .contains("\nHint:     If the load repeats each day, try --period 24h.\nNext:  ")

    restarted = lines_for("7", sinking, _ => 0) + lines_for("8", sinking[..9], _ => 0)
    for result in [
      report_on_run(sinking[..960]),
      report_on_run(with_gap(sinking, 19.95, 25.0)),
      report_on_days(sinking),
      report_on_run(readings_before(50.0, _ => 300.0)),
      report_on(restarted),
    ] {
      expect not result.stdout.contains("--period")
    }
  })
}

// How far a day's readers raise the floor, in MiB.
fn readers(hour: F64) -> F64 { 80.0 * Day.two_humps.busyness(hour) }

test "a swing is no leak, and the report shows it" with scenarios {
  scenarios.run(main, autostart: false, () => {
    samples = readings_before(72.0, hour => 300.0 + readers(hour))
    result = report_on_days(samples)
    expect result.exit_code == 0
    expect result.stdout.contains("""
      Cycles:   142 complete (12 required)
      Period:   24h, 3 watched (3 required)
      Swing:    80.0 MiB in a typical period
      Shapes:   how far each typically missed the lows that came later
                flat floor           0 KiB  <- chosen
      """)
    expect result.stdout.ends_with("Verdict:  NO LEAK. The floor is flat.\n")
    expect result.stdout.contains(chart.draw(samples, cycles.find_cycles(samples, 1024, 24h)))
    expect not report_on_days(samples[..1400]).stdout.contains("Swing:")
  })
}

test "three days show a leak beneath the swing" with scenarios {
  scenarios.run(main, autostart: false, () => {
    result =
      report_on_days(readings_before(72.0, hour => 300.0 + 3.0 * hour + readers(12.0 + hour)))
    expect result.exit_code == 1 and result.stdout.contains("Swing:    80.0 MiB")
    expect result.stdout.contains("Growth:   2.9 MiB to 3.1 MiB an hour")
  })
}

test "a busy day and a quiet weekend neither make a leak nor hide one" with scenarios {
  (rate, exit_code, scales) = each(
    (0.0, 0, [1.0, 1.0, 2.5, 1.0, 1.0, 0.375, 0.375]),
    (2.0, 1, [2.5, 2.5, 2.5, 2.5, 2.5, 0.625, 0.625]),
  )

  scenarios.run(main, autostart: false, () => {
    samples = readings_before(168.0, hour => {
      300.0 + rate * hour + scales[(hour / 24.0).floor().to_int_clamped()] * readers(3.0 + hour)
    })

    expect report_on_days(samples).exit_code == exit_code
  })
}

test "a nightly flush is no sudden fall, and a warm cache under a swing is no leak" with scenarios {
  scenarios.run(main, autostart: false, () => {
    flushing = readings_before(96.0, hour => 300.0 + 5.0 * (hour - 3.0).floor_mod(24.0))
    expect report_on_days(flushing).stdout.ends_with("NO LEAK. The floor is flat.\n")

    warming = readings_before(144.0, hour => 500.0 - 200.0 * (-hour / 2.0).exp() + readers(hour))
    expect report_on_days(warming).stdout.contains("NO LEAK. The floor rose and then leveled off")
  })
}

test "after a step or a fall that doesn't repeat, no leak needs three periods since"
    with scenarios {
  (mib, words) = each(
    (-200.0, "fell suddenly"),
    (-30.0, "fell suddenly"),
    (30.0, "stepped up, or rose in a gap"),
  )
  swing = each(0.0, 1.0)
  scenarios.run(main, autostart: false, () => {
    samples =
      readings_before(102.0, hour => 600.0 + swing * readers(hour) + step_at(hour, 30.0, mib))
    early = report_on_days(samples[..1920])
    expect early.exit_code == 3
    expect early.stdout.ends_with("""
      UNSURE. The floor {words}, and too few periods have been watched since.
      Next:     Watch for about 6h 3m more.

      """)
    expect report_on_days(samples).exit_code == 0
  })
}

test "a step in a gap needs three periods since too, and so does a small one after weeks"
    with scenarios {
  scenarios.run(main, autostart: false, () => {
    stepped = readings_before(194.0, hour => 600.0 + readers(hour) + step_at(hour, 100.0, 30.0))
    expect report_on_days(with_gap(stepped[..3800], 95.95, 120.0)).exit_code == 3
    expect report_on_days(with_gap(stepped, 95.95, 120.0)).exit_code == 0

    late = readings_before(960.0, hour => 600.0 + readers(hour) + step_at(hour, 925.0, 20.0))
    expect report_on_days(late).stdout.contains("UNSURE. The floor stepped up")
  })
}

test "a floor that ends above every earlier day isn't cleared until it has been quiet again"
    with scenarios {
  scenarios.run(main, autostart: false, () => {
    samples =
      readings_before(100.0, hour => 300.0 + (if hour > 75.0 { 1.5 } else { 1.0 }) * readers(hour))
    high = report_on_days(samples[..1720])
    expect high.exit_code == 3
    expect high.stdout.contains("UNSURE. The floor is above the same hours of every earlier period")
    expect high.stdout.ends_with("Next:     Watch for about 12h 33m more.\n")
    expect report_on_days(samples[..1720 + 251]).exit_code == 0

    // It's enough that one earlier day was as busy.
    twice = readings_before(
      86.0,
      hour => 300.0 + (if 27.0 < hour < 75.0 { 1.0 } else { 1.5 }) * readers(hour),
    )
    expect report_on_days(twice).exit_code == 0
    expect report_on_days(
      readings_before(86.0, hour => 300.0 + 0.8 * hour + readers(hour))
    ).exit_code == 0
  })
}

test "three periods of watching with only two nights in them give no verdict" with scenarios {
  rate = each(0.0, 5.0)
  scenarios.run(main, autostart: false, () => {
    samples = readings_before(144.0, hour => 300.0 + rate * hour + readers(hour))
    result = report_on_days(
      samples[240..840] + samples[1200..1800] + samples[2160..2280] + samples[2640..2770]
    )
    expect result.exit_code == 3 and result.stdout.contains("3 watched")
    expect result.stdout.contains("UNSURE. The quiet hours have been seen in too few periods.")
  })
}

test "a floor that comes back to one level each day is no leak, however high it goes"
    with scenarios {
  scenarios.run(main, autostart: false, () => {
    busier = readings_before(120.0, hour => 300.0 + (1.0 + hour / 10.0) * readers(3.0 + hour))
    expect report_on_days(busier).exit_code == 0

    // Just one cleanup a day goes all the way down, and never at the same time.
    dipping = readings_before(120.0, hour => {
      300.0
        + if (hour + 5.0 * (hour / 24.0).floor()).floor_mod(24.0) < 0.4 { 0.0 } else { 3.0 * hour }
    })

    expect report_on_days(dipping).exit_code == 3
  })
}

test "one rise between two quiet times isn't steady growth" with scenarios {
  scenarios.run(main, autostart: false, () => {
    filling = readings_before(
      72.0,
      hour => 300.0 + 2.0 * (hour - 22.0).clamp(0.0, 20.0) + 2.0 * readers(9.0 + hour),
    )
    tapering = readings_before(
      72.0,
      hour => 900.0 - 600.0 * (-hour / 14.0).exp() + 2.0 * readers(21.0 + hour),
    )
    expect report_on_days(filling).exit_code != 1
    expect report_on_days(tapering).exit_code == 3

    // After a quick warm-up, the last day's busy hours bear out the rise.
    leaking = readings_before(
      72.0,
      hour => 500.0 - 200.0 * (-hour / 2.0).exp() + 3.0 * hour + readers(hour),
    )
    expect report_on_days(leaking).exit_code == 1
  })
}

test "a service with no cleanups but its swing needs the required cycles of that" with scenarios {
  (rate, exit_code) = each((0.0, 0), (2.0, 1))
  scenarios.run(main, autostart: false, () => {
    teeth = Teeth { hours: 326.0, height_mib: 0.0, every_seconds: 600 }
    samples = sawtooth(teeth, hour => 300.0 + rate * hour + readers(hour))
    early = report_on_days(samples[..1440])
    expect early.exit_code == 3 and early.stdout.contains("too few complete cycles")
    expect early.stdout.contains("Swing:    80.0 MiB")
    expect report_on_days(samples).exit_code == exit_code

    stepped = sawtooth(teeth, hour => 300.0 + readers(hour) + step_at(hour, 280.0, 30.0))
    expect report_on_days(stepped).stdout.contains("UNSURE. The floor stepped up")

    busier = sawtooth(teeth, hour => 300.0 + (if hour > 315.0 { 1.5 } else { 1.0 }) * readers(hour))
    expect report_on_days(busier).stdout.contains("above the same hours of every earlier period")
  })
}

test "a floor that has gone below its last quiet level isn't cleared, though it's busy now"
    with scenarios {
  scenarios.run(main, autostart: false, () => {
    samples = readings_before(160.0, hour => {
      300.0 + 120.0 * Day.nightly_flush.busyness(hour) - 8.0 * (hour - 147.0).clamp(0.0, 5.0)
    })

    expect report_on_days(samples).stdout
      .contains("UNSURE. The floor has gone below its last quiet level")
  })
}

// Three flat days, and then one that leaks 4 MiB an hour.
fn late_leak() -> List<Sample> {
  readings_through(96.0, hour => 300.0 + 4.0 * max(hour - 72.0, 0.0))
}

test "both commands take --last, which is written like --for and isn't stored" with scenarios {
  scenarios.run(main, autostart: false, () => {
    FakeProcess {}.show()
    watch = run_command("watch --pid 42 --log log --for 62s --last 22s")
    expect watch.stdout.contains("Watched:  1m, 13 readings\nJudged:   the last 22s, 5 readings\n")
    expect run_command("report log --last 22s").stdout == watch.stdout
    expect not run_command("report log").stdout.contains("Judged:")
    for length in ["0s", "-1h", "24", "lately"] {
      for command in ["report log", "watch --pid 42 --for 1s"] {
        refused = run_command("{command} --last {length}")
        expect refused.exit_code == 2 and refused.stderr.contains("--last")
      }
    }
  })
}

test "a watch records the same with --last as without, and keeps what was there" with scenarios {
  earlier = "{recording.header}\n{lines_for("7", late_leak()[..9], _ => 0)}"
  scenarios.run(
    main,
    autostart: false,
    files: [("all", earlier.bytes), ("last", earlier.bytes)],
    () => {
      var process = FakeProcess {}
      process.show()
      _ = start_command("watch --pid 42 --every 1s --for 30500ms --log all")
      _ = start_command("watch --pid 42 --every 1s --for 30500ms --log last --last 5s")
      wait(500ms)
      play_teeth(edit process, 4, 3)
      expect read_file("last") == read_file("all")
      expect read_file("last") is some(text)
        and text.starts_with(earlier)
        and text.lines().size == 41
    },
  )
}

test "only the last stretch is judged, and a reading at its very start is in it" with scenarios {
  scenarios.run(main, autostart: false, () => {
    leaking = report_on_run(late_leak(), "--last 24h")
    expect leaking.exit_code == 1
    expect leaking.stdout.contains(
      "Watched:  4d, 1,921 readings\nJudged:   the last 24h, 481 readings\nHeld: "
    )
    expect report_on_run(late_leak(), "--last 23h59m59s").stdout.contains(", 480 readings\n")

    mended = readings_through(96.0, hour => 300.0 + 4.0 * min(hour, 72.0))
    expect report_on_run(mended, "--last 24h").exit_code == 0
  })
}

test "the required cycles have to lie in the stretch, and the advice says to lengthen it"
    with scenarios {
  scenarios.run(main, autostart: false, () => {
    short = report_on_run(late_leak(), "--last 3h")
    expect short.exit_code == 3 and short.stdout.contains("Cycles:   4 complete (12 required)")
    expect short.stdout.ends_with("Next:     Watch for about 5h more, and add that to --last.\n")

    ended = report_on(lines_for("7", late_leak(), _ => 0) + "7,,,,ended\n", "--last 3h")
    expect ended.stdout.ends_with("This run has ended. Watch the next one for about 8h.\n")

    lone = report_on_run(late_leak(), "--last 1s")
    expect lone.exit_code == 3 and lone.stdout.contains("Judged:   the last 1s, 1 reading\n")
  })
}

test "gaps count toward the length of the stretch" with scenarios {
  scenarios.run(main, autostart: false, () => {
    samples = readings_through(49.0, _ => 300.0)
    result = report_on_run(with_gap(samples, 24.0, 47.0), "--last 24h")
    expect result.exit_code == 3 and result.stdout.contains("the last 24h, 41 readings\n")
  })
}

test "the required periods have to lie in the stretch" with scenarios {
  scenarios.run(main, autostart: false, () => {
    samples = readings_through(408.0, hour => 300.0 + 4.0 * max(hour - 312.0, 0.0) + readers(hour))
    enough = report_on_run(samples, "--last 96h --period 24h")
    expect enough.exit_code == 1 and enough.stdout.contains("24h, 4 watched (3 required)\nSwing: ")

    short = report_on_run(samples.last_items(1921), "--last 48h --period 24h")
    expect short.exit_code == 3 and short.stdout.contains("24h, 2 watched (3 required)\nGrowth: ")
    expect short.stdout.ends_with("Watch for about 24h more, and add that to --last.\n")
  })
}

test "a gap that begins the stretch isn't time watched, though a lone reading follows it"
    with scenarios {
  scenarios.run(main, autostart: false, () => {
    samples = readings_through(96.0, hour => 300.0 + 4.0 * hour)
    gapped = with_gap(with_gap(samples, 10.0, 70.0), 70.0, 80.0)
    result = report_on_run(gapped, "--last 86h --period 24h")
    expect result.exit_code == 3 and result.stdout.contains("24h, 0 watched")
  })
}

test "the hint about --period goes by the time watched in the stretch" with scenarios {
  scenarios.run(main, autostart: false, () => {
    sinking = readings_through(96.0, hour => 900.0 - 5.0 * hour)
    expect report_on_run(sinking, "--last 48h").stdout.contains("\nHint: ")
    expect not report_on_run(sinking, "--last 47h").stdout.contains("\nHint: ")
    expect not report_on_run(with_gap(sinking, 59.95, 65.0), "--last 50h").stdout
      .contains("\nHint: ")
  })
}

test "earlier series are reported as before, and so is a latest one that's all in the stretch"
    with scenarios {
  scenarios.run(main, autostart: false, () => {
    lines = lines_for("7", readings_through(each(8.0, 24.0), hour => 700.0 + 10.0 * hour), _ => 0)
      + lines_for("8", readings_through(each(2.0, 8.0), _ => 300.0), _ => 0)
    plain = report_on(lines)
    for length in ["8h", "12h", "1000000h"] { expect report_on(lines, "--last {length}") == plain }

    (before, _) = plain.stdout.cut_text("Held:")
    expect report_on(lines, "--last 1h").stdout.starts_with("{before}Judged:   the last 1h, 21 ")
  })
}

// The wait for one more tooth goes by the whole of an earlier one, which a stretch may cut short.
fn below_heading(report: Str) -> Text {
  below = report.cut_text("Held:").1 else panic("a report has that row")
  if below.contains("it has done so before") { return copy below.cut_text("Next:").0 }
  below.replace(", and add that to --last", "")
}

test "below its heading, the report is the one for the stretch's readings alone" with scenarios {
  var rng = random.new(each(0..12))
  (options, ending) = (each("", "--period 24h"), ["", "7,,,,ended\n"][rng.below(2)])
  hours = 4 + rng.below(if options == "" { 50 } else { 150 })
  (rate_before, rate) = (F64(rng.below(21) - 10), F64(4 * rng.below(3) - 4))
  (move_hour, move_mib) = (200.0 * rng.float(), F64(200 * rng.below(3) - 200))
  teeth = Teeth { ..small_teeth(200.0), floor_noise_mib: 0.3, seed: rng.below(1000) }
  samples = sawtooth(teeth, hour => {
    since = hour - F64(200 - hours)
    3000.0
      + since * (if since < 0.0 { rate_before } else { rate })
      + step_at(hour, move_hour, move_mib)
  })

  scenarios.run(main, autostart: false, () => {
    cut = report_on(lines_for("7", samples, _ => 0) + ending, "--last {hours}h {options}")
    alone = report_on(lines_for("7", samples.last_items(30 * hours + 1), _ => 0) + ending, options)
    expect cut.exit_code == alone.exit_code
    expect below_heading(cut.stdout) == below_heading(alone.stdout)
  })
}

test "the rising side of a major tooth isn't called a leak, though it's all of the stretch"
    with scenarios {
  scenarios.run(main, autostart: false, () => {
    samples = readings_through(119.0, hour => 300.0 + 5.0 * hour.floor_mod(24.0))
    result = report_on_run(samples, "--last 12h")
    expect result.exit_code == 3
    expect result.stdout.ends_with("""
      Growth:   4.4 MiB to 5.6 MiB an hour over the last 22 cycles (1.0 MiB tolerated)
      Verdict:  UNSURE. The floor is rising, but it has done so before and been cleaned up.
      Next:     Watch for about 2d 1h more, and add that to --last.

      """)
  })
}

test "one stair of a climb since a fall isn't cleared, though it's all of the stretch"
    with scenarios {
  scenarios.run(main, autostart: false, () => {
    samples = readings_through(
      142.0,
      hour => 600.0 + 100.0 * (hour / 24.0).floor() + flush_at(hour, 30.0, 300.0),
    )
    result = report_on_run(samples, "--last 20h")
    expect result.exit_code == 3
    expect result.stdout.contains(
      "UNSURE. The floor is level now, but it has been climbing in steps."
    )
    expect result.stdout.ends_with(" more, and add that to --last.\n")
  })
}

fn is_unsure_because(result: CommandResult, reason: Str) -> Bool {
  result.exit_code == 3
    and result.stdout.contains("Verdict:  UNSURE. {reason}\n")
    and result.stdout.contains("\nNext:     Watch for about ")
}

test "days of climbing aren't cleared by the cycles from before the cleanups stopped"
    with scenarios {
  scenarios.run(main, autostart: false, () => {
    reason = "The floor was level, but memory has now climbed far above its usual peaks."
    nightly = sawtooth(teeth_every(1h, 420.0), hour => {
      300.0 + 4.0 * if hour < 336.0 { hour.floor_mod(24.0) } else { hour - 336.0 }
    })

    expect is_unsure_because(report_on_run(nightly), reason)

    days = sawtooth(teeth_every(1h, 96.0), hour => if 8.0 <= hour.floor_mod(24.0) < 20.0 {
      380.0
    } else {
      300.0
    })

    climb = List.filled_by(480, at => sample(360 * (961 + at), 300.4 + 0.4 * F64(at)))
    expect is_unsure_because(report_on_days(days + climb), reason)
  })
}

test "a flush between two watches counts, though no complete cycle follows it" with scenarios {
  scenarios.run(main, autostart: false, () => {
    nightly = sawtooth(teeth_every(1h, 456.0), hour => {
      if hour < 336.0 { 800.0 + 4.0 * hour.floor_mod(24.0) } else { 300.0 + 4.0 * (hour - 336.0) }
    })

    climb = List.filled_by(481, at => sample(180 * (960 + at), 300.0 + F64(at)))
    for samples in [with_gap(nightly, 330.0, 336.0), readings_through(47.0, _ => 800.0) + climb] {
      expect is_unsure_because(
        report_on_run(samples),
        "The floor fell suddenly, and too few cycles have been seen since.",
      )
    }
  })
}

test "one stair isn't cleared if the steps took hours, or the floor never fell, or fell long ago"
    with scenarios {
  scenarios.run(main, autostart: false, () => {
    job = readings_through(234.0, hour => {
      if hour < 100.0 { return 800.0 }
      (days, time) = (((hour - 100.0) / 24.0).floor(), (hour - 100.0).floor_mod(24.0))
      300.0 + 100.0 * (days + max(time - 18.0, 0.0) / 6.0)
    })

    never_fell = sawtooth(teeth_every(1h, 468.0), hour => 300.0 + 200.0 * (hour / 48.0).floor())
    fell_early = readings_through(396.0, hour => {
      if hour < 24.0 { 800.0 } else { 300.0 + 200.0 * ((hour - 24.0) / 48.0).floor() }
    })

    for (samples, last) in [(job, "12h"), (never_fell, "24h"), (fell_early, "24h")] {
      expect is_unsure_because(
        report_on_run(samples, "--last {last}"),
        "The floor is level now, but it has been climbing in steps.",
      )
    }
  })
}

test "major teeth on a flat floor aren't a leak, though the watch began with a quiet time"
    with scenarios {
  (quiet_hours, last_rate, hours) = each((26.0, 4.4, 103.8), (312.0, 5.0, 493.8))
  scenarios.run(main, autostart: false, () => {
    samples = readings_through(hours, hour => {
      rate = if hour <= quiet_hours { 0.0 } else if hour < hours - 25.8 { 4.0 } else { last_rate }
      300.0 + rate * hour.floor_mod(26.0)
    })

    expect is_unsure_because(
      report_on_run(samples),
      "The floor is rising, but it has done so before and been cleaned up.",
    )
  })
}

test "with a period, one step isn't a leak, if it's sudden, takes hours or lies in a gap"
    with scenarios {
  scenarios.run(main, autostart: false, () => {
    before_flush = readings_through(
      72.0,
      hour => 300.0 + 4.0 * hour.floor_mod(24.0) + step_at(hour, 22.0, 200.0),
    )
    slow = readings_through(120.0, hour => {
      (if 8.0 <= hour.floor_mod(24.0) < 20.0 { 380.0 } else { 300.0 })
        + 100.0 * (hour - 91.0).clamp(0.0, 2.0)
    })

    unseen = readings_through(
      96.0,
      hour => 300.0 + 12.0 * hour.floor_mod(24.0) + step_at(hour, 45.0, 200.0),
    )
    for samples in [before_flush, slow, with_gap(unseen, 44.0, 50.0)] {
      expect is_unsure_because(
        report_on_days(samples),
        "The floor has risen, but a single step could account for that.",
      )
    }
  })
}

// Starts a watch, holds it up at each of these files in turn, and has the process exec meanwhile.
fn watch_through_execs(options: Str, names: [Str]) -> CommandResult {
  var process = FakeProcess {}
  process.show()
  scenarios.set_disk_fault(:stalled("/proc/42/{names[0]}"))
  watcher = start_command("watch {options}")
  for at in 1..=names.size {
    wait(500ms)
    process.stack += 4096
    process.show()
    next = if names.get(at) is some(name) { DiskFault.stalled("/proc/42/{name}") } else { :ok }
    scenarios.set_disk_fault(next, optional: true)
  }

  exit_code = watcher.wait_for_exit(1m) else panic("its time is up")
  CommandResult { exit_code, stdout: watcher.stdout(), stderr: watcher.stderr() }
}

test "a process that execs just as the watch begins is watched" with scenarios {
  scenarios.run(main, autostart: false, () => {
    result = watch_through_execs("--pid 42 --for 1s", ["status"])
    expect result.exit_code == 3 and result.stderr == "sawtooth: watching process 42\n"
  })
}

test "a running process gets its reading, wherever in it and however often it execs"
    with scenarios {
  (target, first, count) =
    (each("--pid 42", "--name paywall", "--pid-file pid"), each(0..3), each(1..=6))
  files = ["stat", "status", "smaps_rollup"]
  scenarios.run(main, autostart: false, files: [("pid", "42\n")], () => {
    names = List.filled_by(count, at => files[(first + at) % files.size])
    result = watch_through_execs("{target} --for 1s", names)
    expect result.exit_code == 3 and result.stderr == "sawtooth: watching process 42\n"
    expect result.stdout.contains(", 1 reading\nHeld:     100.0 MiB")
  })
}

test "a process with no memory, such as a kernel thread, is refused" with scenarios {
  scenarios.run(main, autostart: false, () => {
    FakeProcess { state: each(exiting, "Z") }.show()
    expect run_command("watch --pid 42 --for 1s")
      == refusal("no such process is running, or it has no memory of its own")
  })
}

test "three flat days aren't said to have warmed up" with scenarios {
  scenarios.run(main, autostart: false, () => {
    teeth = Teeth {
      hours: 72.05,
      cycle_seconds: 1730.0,
      floor_noise_mib: 1.0,
      seed: 35,
      every_seconds: 180,
    }

    result = report_on_days(sawtooth(teeth, hour => 300.0 + readers(6.0 + hour)))
    expect result.exit_code == 0 and result.stdout.ends_with("NO LEAK. The floor is flat.\n")
  })
}

test "with a period, a climb since a flush isn't cleared, though it's above the last quiet level"
    with scenarios {
  scenarios.run(main, autostart: false, () => {
    samples = readings_through(240.0, hour => {
      800.0
        + 12.0 * hour.floor_mod(24.0)
        + if hour > 232.0 { 20.0 * (hour - 232.0) - 200.0 } else { 0.0 }
    })

    expect is_unsure_because(
      report_on_days(samples),
      "The floor was lower not long ago, and has been climbing since.",
    )
  })
}
