// What `report` says and exits with, for the plain options, swap, gaps and restarts.
import server/scenarios
import /src/main
import /src/test_helpers/graphs { Teeth, sample, sawtooth, small_teeth, with_gap }
import ./commands { lines_for, report_on, report_on_run, run_of }

test "each verdict has its words and its exit code" with scenarios {
  scenarios.run(main.main, autostart: false, () => {
    leaking = report_on(run_of("7", 3.0, hour => 100.0 + 20.0 * hour))
    expect leaking.exit_code == 1 and leaking.stdout.contains("Verdict:  LEAK. ")

    flat = report_on(run_of("7", 3.0, _ => 100.0))
    expect flat.exit_code == 0 and flat.stdout.ends_with("Verdict:  NO LEAK. The floor is flat.\n")

    brief = report_on(run_of("7", 0.62, hour => 100.0 + 200.0 * hour))
    expect brief.exit_code == 3 and brief.stdout.contains("6 complete (12 required)")
    expect brief.stdout.contains("Verdict:  UNSURE. There are too few complete cycles")
    expect brief.stdout.contains("Next:     Watch for about 40m")
  })
}

test "the printed range is the one that the verdict came from" with scenarios {
  // With no noise, each margin is 1.5 times the rise in one reading, over the span of the lows.
  (rate, range, cycle_count, words) = each(
    (20.0, "19.2 MiB to 20.8 MiB", 16, "LEAK."),
    (0.0, "-614 KiB to 614 KiB", 16, "NO LEAK."),
    (1.0, "-315 KiB to 2.3 MiB", 8, "UNSURE."),
  )

  scenarios.run(main.main, autostart: false, () => {
    report = report_on_run(sawtooth(small_teeth(6.0), hour => 100.0 + rate * hour)).stdout
    expect report.lines().filter(line => line.starts_with("Growth:"))
      == ["Growth:   {range} an hour over the last {cycle_count} cycles (1.0 MiB tolerated)"]
    expect report.contains("\nVerdict:  {words} ")
  })
}

test "the largest options leave it unsure or clear it, and never crash it" with scenarios {
  scenarios.run(main.main, autostart: false, () => {
    lines = run_of("7", 3.0, hour => 100.0 + 20.0 * hour) + each("", "7,,,,ended\n")
    endless = report_on(lines, "--cycles {Int.max_value()}")
    expect endless.exit_code == 3 and endless.stdout.contains("\nNext:  ")
    expect report_on(lines, "--drop 8000000000G").exit_code == 3
    expect report_on(lines, "--tolerance 8000000000G").exit_code == 0
  })
}

test "the options set the criteria" with scenarios {
  scenarios.run(main.main, autostart: false, () => {
    lines = run_of("7", 3.0, hour => 100.0 + 20.0 * hour)
    expect report_on(lines, "--tolerance 50M").exit_code == 0
    expect report_on(lines, "--cycles 34").exit_code == 1
    expect report_on(lines, "--cycles 35").exit_code == 3
    expect report_on(lines, "--drop 100M").stdout.contains("Cycles:   0 complete")
    for option in ["--cycles 7", "--tolerance 0", "--drop 100", "--drop lots"] {
      expect report_on(lines, option).exit_code == 2
    }
  })
}

test "swapping in and out changes nothing in the report" with scenarios {
  scenarios.run(main.main, autostart: false, () => {
    samples = sawtooth(Teeth { hours: 3.0 }, hour => 100.0 + 20.0 * hour)
    swapping = lines_for("7", samples, at => (samples.size - 1 - at) % 90)
    expect report_on(swapping) == report_on(lines_for("7", samples, _ => 0))
  })
}

test "the week between two watches isn't counted as time that was watched" with scenarios {
  scenarios.run(main.main, autostart: false, () => {
    samples = sawtooth(small_teeth(172.0), _ => 100.0)
    report = report_on_run(with_gap(samples, 2.0, 170.0)).stdout
    expect report.contains("Watched:  4h in 7d 4h, 122 readings\n")
    expect report.contains("Cycles:   8 complete")
    expect report.contains("Next:     Watch for about 2h 24m more.")
  })
}

test "a service that restarts over and over has no cleanups" with scenarios {
  scenarios.run(main.main, autostart: false, () => {
    climb = sawtooth(Teeth { hours: 20.0 / 12.0 }, hour => 100.0 + 50.0 * hour)
    runs = List.filled_by(19, run => lines_for("{run}", climb[run * 307 / 10 + 1..][..29], _ => 0))
    result = report_on(runs.join(""))
    expect result.exit_code == 3
    expect result.stdout.count("Cycles:   0 complete") == 19
  })
}

test "an earlier series keeps its own verdict, and lends the next no cycles" with scenarios {
  scenarios.run(main.main, autostart: false, () => {
    leaking = run_of("7", 3.0, hour => 100.0 + 20.0 * hour)
    result = report_on(leaking + run_of("8", 0.62, hour => 160.0 + 20.0 * hour))
    expect result.exit_code == 3
    expect result.stdout.contains("Verdict:  LEAK\n\nSeries 2 of 2")
    expect result.stdout.contains("Cycles:   6 complete")
  })
}

test "memory that's freed on the way to a restart isn't taken for a cleanup" with scenarios {
  scenarios.run(main.main, autostart: false, () => {
    shutdown = List.filled_by(40, at => sample(10_810 + at * 10, 20.0))
    leaking = sawtooth(Teeth { hours: 3.0 }, hour => 100.0 + 20.0 * hour) + shutdown
    result = report_on(lines_for("7", leaking, _ => 0) + run_of("8", 0.1, _ => 100.0))
    expect result.stdout.contains("Verdict:  LEAK\n\nSeries 2 of 2")
    expect report_on(lines_for("7", leaking, _ => 0) + "7,,,,ended\n").exit_code == 1
  })
}
