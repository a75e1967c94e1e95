// How `watch` finds a process, reads it and follows it through restarts.
import random
import server/scenarios {
  CommandResult, DiskFault, read_file, remove_file, run_command, start_command, wait, write_file,
}
import /src/main
import /src/test_helpers/fake_proc { FakeProcess, FakeThread, exiting }
import ./commands { play_teeth, refusal }

// Linux's count of resident pages is inexact, and mremap counts a moving block twice for a moment.
// So either peak can slip back by itself.
type Change = growth | cleanup | resident_peak_slips | size_peak_slips | exec

// Starts a watch, holds it up at each of these files in turn, and has the process exec meanwhile.
fn watch_through_execs(options: Str, names: [Str]) -> CommandResult {
  var process = FakeProcess {}
  process.show()
  scenarios.set_disk_fault(:stalled("/proc/42/{names[0]}"))
  watcher = start_command("watch {options}")
  for at in 1..=names.size {
    wait(500ms)
    process.stack += 4096
    process.show()
    next = if names.get(at) is some(name) { DiskFault.stalled("/proc/42/{name}") } else { :ok }
    scenarios.set_disk_fault(next, optional: true)
  }

  exit_code = watcher.wait_for_exit(1m) else panic("its time is up")
  CommandResult { exit_code, stdout: watcher.stdout(), stderr: watcher.stderr() }
}

// Up to three threads of any kind come and go, besides one that's running. That's the main thread
// until it exits.
fn change_threads(edit rng: random.Rng, edit process: FakeProcess) {
  process.exit()
  if rng.below(4) == 0 {
    process.state = if process.state == "S" { exiting } else { "Z" }
  }

  first_id = 50 + rng.below(100)
  process.threads = List.filled_by(rng.below(4), at => {
    FakeThread { id: first_id + at, state: ["S", exiting, "Z", "X"][rng.below(4)] }
  })

  if process.state != "S" {
    process.threads.push(FakeThread { id: 200 + rng.below(1000) })
  }

  process.show()
}

test "a watch finds a leak, and reports at Ctrl-C or SIGTERM" with scenarios {
  scenarios.run(main.main, autostart: false, () => {
    var process = FakeProcess {}
    process.show()
    watcher = start_command("watch --pid 42 --every 1s")
    wait(500ms)
    play_teeth(edit process, 15, 3)
    watcher.signal(each(:int, :term))
    expect watcher.wait_for_exit(1s) == 1
    expect watcher.stderr() == "sawtooth: watching process 42\n"
    expect watcher.stdout().contains("Verdict:  LEAK")
  })
}

test "a watch sees no cleanups in memory that only goes to swap and back" with scenarios {
  scenarios.run(main.main, autostart: false, () => {
    FakeProcess {}.show()
    watcher = start_command("watch --pid 42 --every 1s --for 150s")
    wait(500ms)
    for second in 0..150 {
      swapped_mib = 90 - second % 10 * 10
      FakeProcess { resident_mib: 100 - swapped_mib, swapped_mib }.show()
      wait(1s)
    }

    expect watcher.wait_for_exit(5s) == 3
    expect watcher.stdout().contains("Cycles:   0 complete")
  })
}

test "a watch stops when its time is up, or its process ends" with scenarios {
  scenarios.run(main.main, autostart: false, () => {
    FakeProcess { swapped_mib: 20 }.show()
    timed = run_command("watch --pid 42 --for 62s")
    expect timed.exit_code == 3 and timed.stdout.contains("Watched:  1m, 13 readings")
    expect timed.stdout.contains("120.0 MiB at the last reading, with 20.0 MiB of it in swap")

    watcher = start_command("watch --pid 42 --log log")
    wait(12s)
    FakeProcess {}.exit()
    expect watcher.wait_for_exit(5s) == 3
    expect watcher.stderr().ends_with("the process has ended\n")
    expect watcher.stdout().contains("This run has ended. Watch the next one")
    expect run_command("report log") == CommandResult { exit_code: 3, stdout: watcher.stdout() }
  })
}

test "a watch that fails still judges what it has read" with scenarios {
  scenarios.run(main.main, autostart: false, () => {
    FakeProcess {}.show()
    watcher = start_command("watch --pid 42")
    wait(12s)
    write_file("/proc/42/stat", "nonsense")
    expect watcher.wait_for_exit(5s) == 2
    expect watcher.stdout().contains("3 readings")
    expect watcher.stderr().ends_with("/proc/42/stat isn't in the form that was expected\n")
  })
}

test "a watch needs exactly one running process" with scenarios {
  scenarios.run(main.main, autostart: false, () => {
    FakeProcess {}.show()
    FakeProcess { pid: 43 }.show()
    expect run_command("watch --name paywall")
      == refusal("processes [42, 43] all have that name; use --pid or --pid-file")
    for option in ["--pid 44", "--name paywal", "--pid-file pid"] {
      expect run_command("watch {option}")
        == refusal("no such process is running, or it has no memory of its own")
    }

    for options in ["", "--pid 42 --name paywall", "--pid 0", "--pid 42 --every 0s"] {
      expect run_command("watch {options}").exit_code == 2
    }
  })
}

test "a process with no memory, such as a kernel thread, is refused" with scenarios {
  scenarios.run(main.main, autostart: false, () => {
    FakeProcess { state: each(exiting, "Z") }.show()
    expect run_command("watch --pid 42 --for 1s")
      == refusal("no such process is running, or it has no memory of its own")
  })
}

test "each kind of restart begins a new series" with scenarios {
  scenarios.run(main.main, autostart: false, files: [("pid", "42\n")], () => {
    before = FakeProcess { resident_mib: 900 }
    before.show()
    watcher = start_command("watch {each("--name paywall", "--pid-file pid")} --for 62s")
    wait(22s)
    before.exit()
    wait(each(0s, 10s))
    after = each(FakeProcess { pid: 50 }, FakeProcess { started: 9000 }, FakeProcess { stack: 1 })
    after.show()
    write_file("pid", "{after.pid}\n")
    expect watcher.wait_for_exit(1m) == 3
    expect watcher.stdout().contains("Series 1 of 2: process 42")
    expect watcher.stdout().contains("Watched:  20s, 5 readings")
    expect watcher.stdout().contains("Series 2 of 2: process {after.pid}")
  })
}

test "restarts by exec aren't cleanups, though another user's stack is hidden" with scenarios {
  scenarios.run(main.main, autostart: false, () => {
    FakeProcess { stack: 0, peak_size_mib: 600, peak_resident_mib: 100 }.show()
    watcher = start_command("watch --pid 42 --every 1s")
    wait(500ms)
    for second in 1..155 {
      mib = 100 + 3 * (second / 10) + 5 * (second % 10)
      FakeProcess {
        stack: 0,
        resident_mib: mib,
        peak_size_mib: 500 + mib,
        peak_resident_mib: mib,
      }.show()

      wait(1s)
    }

    watcher.signal(:term)
    expect watcher.wait_for_exit(1s) == 3
    expect watcher.stdout().count("Cycles:   0 complete") == 16
  })
}

test "each exec begins a series, and nothing else does, wherever the stack is" with scenarios {
  var rng = random.new(each(0..10))
  stack_move = each(0, 4096)
  scenarios.run(main.main, autostart: false, () => {
    var process = FakeProcess { stack: stack_move }, runs = 1
    process.show()
    watcher = start_command("watch {each("--pid 42", "--name paywall")} --every 1s --log log")
    wait(500ms)
    for _ in 0..30 {
      match Change.all[rng.below(Change.all.size)] {
        :growth => {
          process.resident_mib += 50
          process.peak_size_mib += 50
          process.peak_resident_mib += 50
        }
        :cleanup => process.resident_mib /= 2
        :resident_peak_slips => process.peak_resident_mib -= 1
        :size_peak_slips => process.peak_size_mib -= 100
        :exec => {
          process = FakeProcess {
            stack: process.stack + stack_move,
            peak_size_mib: process.peak_size_mib - 1 - rng.below(100),
            peak_resident_mib: process.peak_resident_mib - 1 - rng.below(100),
          }

          runs += 1
        }
      }

      process.show()
      wait(1s)
    }

    watcher.signal(:term)
    _ = watcher.wait_for_exit(1s)
    expect watcher.stdout().contains("Series {runs} of {runs}:")
    expect run_command("report log").stdout == watcher.stdout()
  })
}

test "a process that execs just as the watch begins is watched" with scenarios {
  scenarios.run(main.main, autostart: false, () => {
    result = watch_through_execs("--pid 42 --for 1s", ["status"])
    expect result.exit_code == 3 and result.stderr == "sawtooth: watching process 42\n"
  })
}

test "a running process gets its reading, wherever in it and however often it execs"
    with scenarios {
  (target, first, count) =
    (each("--pid 42", "--name paywall", "--pid-file pid"), each(0..3), each(1..=6))
  files = ["stat", "status", "smaps_rollup"]
  scenarios.run(main.main, autostart: false, files: [("pid", "42\n")], () => {
    names = List.filled_by(count, at => files[(first + at) % files.size])
    result = watch_through_execs("{target} --for 1s", names)
    expect result.exit_code == 3 and result.stderr == "sawtooth: watching process 42\n"
    expect result.stdout.contains(", 1 reading\nHeld:     100.0 MiB")
  })
}

test "a process is one series for as long as any thread runs, and ends when none does"
    with scenarios {
  var rng = random.new(each(0..8))
  target = each("--pid 42", "--name paywall", "--pid-file pid")
  scenarios.run(main.main, autostart: false, files: [("pid", "42\n")], () => {
    var process = FakeProcess { swapped_mib: 20, lazy_free_mib: 10 }
    process.show()
    for _ in 0..rng.below(12) { change_threads(edit rng, edit process) }
    watcher = start_command("watch {target} --every 1s --for 30s --log log")
    wait(500ms)
    for _ in 0..20 {
      change_threads(edit rng, edit process)
      wait(1s)
    }

    expect watcher.stderr() == "sawtooth: watching process 42\n"

    // Nothing collects it. A debugger may keep its other threads as zombies, too.
    process.exit()
    zombies = List.filled_by(rng.below(3), at => FakeThread { id: 50 + at, state: "Z" })
    FakeProcess { ..process, state: "Z", threads: zombies }.show()
    expect watcher.wait_for_exit(1m) == 3
    expect watcher.stdout().starts_with("Series 1 of 1: process 42")
    expect watcher.stdout().contains("This run has ended.")
    lines = (read_file("log") else panic("it was written")).lines().map(line => copy line)
    expect lines.size == 23 and lines.count(line => line.contains(",92160,20480,")) == 21
    expect run_command("watch {target}")
      == refusal("no such process is running, or it has no memory of its own")
  })
}

test "a process hasn't ended while it has a thread that came too lately to be listed"
    with scenarios {
  scenarios.run(main.main, autostart: false, () => {
    process = FakeProcess { state: "Z", threads: [FakeThread { id: 50 }] }
    process.show()
    remove_file("/proc/42/task/50/stat")
    watcher = start_command("watch --pid 42 --every 1s --for 6500ms")
    wait(1500ms)
    process.show()
    wait(2s)
    remove_file("/proc/42/task/50/stat")
    wait(2s)
    process.show()
    expect watcher.wait_for_exit(5s) == 3
    expect watcher.stderr() == "sawtooth: watching process 42\n"
    expect watcher.stdout().contains("Series 1 of 1") and watcher.stdout().contains(", 3 readings")
  })
}
