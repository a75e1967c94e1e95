// What `--period` does.
import server/scenarios { run_command }
import /src/chart
import /src/cycles
import /src/main
import /src/test_helpers/fake_proc { FakeProcess }
import /src/test_helpers/graphs {
  Day, Teeth, readings_before, readings_through, sawtooth, step_at, with_gap,
}
import ./commands {
  is_unsure_because, lines_for, readers, report_on, report_on_days, report_on_run,
}

test "both commands take a period, which is written like --for and isn't stored" with scenarios {
  scenarios.run(main.main, autostart: false, () => {
    FakeProcess {}.show()
    watch = run_command("watch --pid 42 --log log --for 62s --period 20s")
    expect watch.stdout.contains("(12 required)\nPeriod:   20s, 3 watched (3 required)\n")
    expect run_command("report log --period 20s").stdout == watch.stdout
    expect not run_command("report log").stdout.contains("Period:")
    for length in ["0s", "-1h", "24", "daily"] {
      expect run_command("report log --period {length}").exit_code == 2
      expect run_command("watch --pid 42 --for 1s --period {length}").exit_code == 2
    }
  })
}

test "a verdict needs three periods, less a hundredth of one" with scenarios {
  (rate, exit_code) = each((0.0, 0), (5.0, 1))
  ending = each("", "7,,,,ended\n")
  scenarios.run(main.main, autostart: false, () => {
    samples = readings_before(72.0, hour => 300.0 + rate * hour)
    enough = report_on(lines_for("7", samples[..=1436], _ => 0) + ending, "--period 24h")
    expect enough.exit_code == exit_code and enough.stdout.contains("24h, 3 watched")

    short = report_on(lines_for("7", samples[..=1435], _ => 0) + ending, "--period 24h")
    expect short.exit_code == 3 and short.stdout.contains("24h, 2 watched (3 required)\n")
    expect short.stdout.contains("UNSURE. Too few periods were watched")
    expect short.stdout.ends_with(if ending == "" { " 15m more.\n" } else { " about 3d.\n" })
  })
}

test "the time that's asked for is never cut short of the missing periods" with scenarios {
  scenarios.run(main.main, autostart: false, () => {
    samples = readings_before(each(0.1, 0.6), _ => 300.0)
    expect report_on_days(samples).stdout.ends_with("Next:     Watch for about 3d more.\n")
  })
}

test "gaps aren't periods, and a restart begins the count again" with scenarios {
  scenarios.run(main.main, autostart: false, () => {
    samples = readings_before(96.0, hour => 300.0 + 10.0 * hour)
    gapped = report_on_days(with_gap(samples, 40.0, 65.0))
    expect gapped.exit_code == 3 and gapped.stdout.ends_with("Watch for about 1h 3m more.\n")

    runs = lines_for("7", samples[..1440], _ => 0) + lines_for("8", samples[1440..], _ => 0)
    restarted = report_on(runs, "--period 24h")
    expect restarted.exit_code == 3
    expect restarted.stdout.lines().filter(line => line.starts_with("Period:"))
      == ["Period:   24h, 3 watched (3 required)", "Period:   24h, 1 watched (3 required)"]
  })
}

test "only an unsure report on 48 hours of watching, with no period, suggests one" with scenarios {
  scenarios.run(main.main, autostart: false, () => {
    sinking = readings_before(50.0, hour => 900.0 - 5.0 * hour)
    expect report_on_run(sinking[..=960]).stdout
      .contains("\nHint:     If the load repeats each day, try --period 24h.\nNext:  ")

    restarted = lines_for("7", sinking, _ => 0) + lines_for("8", sinking[..9], _ => 0)
    for result in [
      report_on_run(sinking[..960]),
      report_on_run(with_gap(sinking, 19.95, 25.0)),
      report_on_days(sinking),
      report_on_run(readings_before(50.0, _ => 300.0)),
      report_on(restarted),
    ] {
      expect not result.stdout.contains("--period")
    }
  })
}

test "a swing is no leak, and the report shows it" with scenarios {
  scenarios.run(main.main, autostart: false, () => {
    samples = readings_before(72.0, hour => 300.0 + readers(hour))
    result = report_on_days(samples)
    expect result.exit_code == 0
    expect result.stdout.contains("""
      Cycles:   142 complete (12 required)
      Period:   24h, 3 watched (3 required)
      Swing:    80.0 MiB in a typical period
      Shapes:   how far each typically missed the lows that came later
                flat floor           0 KiB  <- chosen
      """)
    expect result.stdout.ends_with("Verdict:  NO LEAK. The floor is flat.\n")
    expect result.stdout.contains(chart.draw(samples, cycles.find_cycles(samples, 1024, 24h)))
    expect not report_on_days(samples[..1400]).stdout.contains("Swing:")
  })
}

test "three flat days aren't said to have warmed up" with scenarios {
  scenarios.run(main.main, autostart: false, () => {
    teeth = Teeth {
      hours: 72.05,
      cycle_seconds: 1730.0,
      floor_noise_mib: 1.0,
      seed: 35,
      every_seconds: 180,
    }

    result = report_on_days(sawtooth(teeth, hour => 300.0 + readers(6.0 + hour)))
    expect result.exit_code == 0 and result.stdout.ends_with("NO LEAK. The floor is flat.\n")
  })
}

test "three days show a leak beneath the swing" with scenarios {
  scenarios.run(main.main, autostart: false, () => {
    result =
      report_on_days(readings_before(72.0, hour => 300.0 + 3.0 * hour + readers(12.0 + hour)))
    expect result.exit_code == 1 and result.stdout.contains("Swing:    80.0 MiB")
    expect result.stdout.contains("Growth:   2.9 MiB to 3.1 MiB an hour")
  })
}

test "a busy day and a quiet weekend neither make a leak nor hide one" with scenarios {
  (rate, exit_code, scales) = each(
    (0.0, 0, [1.0, 1.0, 2.5, 1.0, 1.0, 0.375, 0.375]),
    (2.0, 1, [2.5, 2.5, 2.5, 2.5, 2.5, 0.625, 0.625]),
  )

  scenarios.run(main.main, autostart: false, () => {
    samples = readings_before(168.0, hour => {
      300.0 + rate * hour + scales[(hour / 24.0).floor().to_int_clamped()] * readers(3.0 + hour)
    })

    expect report_on_days(samples).exit_code == exit_code
  })
}

test "a nightly flush is no sudden fall, and a warm cache under a swing is no leak" with scenarios {
  scenarios.run(main.main, autostart: false, () => {
    flushing = readings_before(96.0, hour => 300.0 + 5.0 * (hour - 3.0).floor_mod(24.0))
    expect report_on_days(flushing).stdout.ends_with("NO LEAK. The floor is flat.\n")

    warming = readings_before(144.0, hour => 500.0 - 200.0 * (-hour / 2.0).exp() + readers(hour))
    expect report_on_days(warming).stdout.contains("NO LEAK. The floor rose and then leveled off")
  })
}

test "a floor that comes back to one level each day is no leak, however high it goes"
    with scenarios {
  scenarios.run(main.main, autostart: false, () => {
    busier = readings_before(120.0, hour => 300.0 + (1.0 + hour / 10.0) * readers(3.0 + hour))
    expect report_on_days(busier).exit_code == 0

    // Just one cleanup a day goes all the way down, and never at the same time.
    dipping = readings_before(120.0, hour => {
      300.0
        + if (hour + 5.0 * (hour / 24.0).floor()).floor_mod(24.0) < 0.4 { 0.0 } else { 3.0 * hour }
    })

    expect report_on_days(dipping).exit_code == 3
  })
}

test "a service with no cleanups but its swing needs the required cycles of that" with scenarios {
  (rate, exit_code) = each((0.0, 0), (2.0, 1))
  scenarios.run(main.main, autostart: false, () => {
    teeth = Teeth { hours: 326.0, height_mib: 0.0, every_seconds: 600 }
    samples = sawtooth(teeth, hour => 300.0 + rate * hour + readers(hour))
    early = report_on_days(samples[..1440])
    expect early.exit_code == 3 and early.stdout.contains("too few complete cycles")
    expect early.stdout.contains("Swing:    80.0 MiB")
    expect report_on_days(samples).exit_code == exit_code

    stepped = sawtooth(teeth, hour => 300.0 + readers(hour) + step_at(hour, 280.0, 30.0))
    expect report_on_days(stepped).stdout.contains("UNSURE. The floor stepped up")

    busier = sawtooth(teeth, hour => 300.0 + (if hour > 315.0 { 1.5 } else { 1.0 }) * readers(hour))
    expect report_on_days(busier).stdout.contains("above the same hours of every earlier period")
  })
}

test "one rise between two quiet times isn't steady growth" with scenarios {
  scenarios.run(main.main, autostart: false, () => {
    filling = readings_before(
      72.0,
      hour => 300.0 + 2.0 * (hour - 22.0).clamp(0.0, 20.0) + 2.0 * readers(9.0 + hour),
    )
    tapering = readings_before(
      72.0,
      hour => 900.0 - 600.0 * (-hour / 14.0).exp() + 2.0 * readers(21.0 + hour),
    )
    expect report_on_days(filling).exit_code != 1
    expect report_on_days(tapering).exit_code == 3

    // After a quick warm-up, the last day's busy hours bear out the rise.
    leaking = readings_before(
      72.0,
      hour => 500.0 - 200.0 * (-hour / 2.0).exp() + 3.0 * hour + readers(hour),
    )
    expect report_on_days(leaking).exit_code == 1
  })
}

test "with a period, one step isn't a leak, if it's sudden, takes hours or lies in a gap"
    with scenarios {
  scenarios.run(main.main, autostart: false, () => {
    before_flush = readings_through(
      72.0,
      hour => 300.0 + 4.0 * hour.floor_mod(24.0) + step_at(hour, 22.0, 200.0),
    )
    slow = readings_through(120.0, hour => {
      (if 8.0 <= hour.floor_mod(24.0) < 20.0 { 380.0 } else { 300.0 })
        + 100.0 * (hour - 91.0).clamp(0.0, 2.0)
    })

    unseen = readings_through(
      96.0,
      hour => 300.0 + 12.0 * hour.floor_mod(24.0) + step_at(hour, 45.0, 200.0),
    )
    for samples in [before_flush, slow, with_gap(unseen, 44.0, 50.0)] {
      expect is_unsure_because(
        report_on_days(samples),
        "The floor has risen, but a single step could account for that.",
      )
    }
  })
}

test "after a step or a fall that doesn't repeat, no leak needs three periods since"
    with scenarios {
  (mib, words) = each(
    (-200.0, "fell suddenly"),
    (-30.0, "fell suddenly"),
    (30.0, "stepped up, or rose in a gap"),
  )
  swing = each(0.0, 1.0)
  scenarios.run(main.main, autostart: false, () => {
    samples =
      readings_before(102.0, hour => 600.0 + swing * readers(hour) + step_at(hour, 30.0, mib))
    early = report_on_days(samples[..1920])
    expect early.exit_code == 3
    expect early.stdout.ends_with("""
      UNSURE. The floor {words}, and too few periods have been watched since.
      Next:     Watch for about 6h 3m more.

      """)
    expect report_on_days(samples).exit_code == 0
  })
}

test "a step in a gap needs three periods since too, and so does a small one after weeks"
    with scenarios {
  scenarios.run(main.main, autostart: false, () => {
    stepped = readings_before(194.0, hour => 600.0 + readers(hour) + step_at(hour, 100.0, 30.0))
    expect report_on_days(with_gap(stepped[..3800], 95.95, 120.0)).exit_code == 3
    expect report_on_days(with_gap(stepped, 95.95, 120.0)).exit_code == 0

    late = readings_before(960.0, hour => 600.0 + readers(hour) + step_at(hour, 925.0, 20.0))
    expect report_on_days(late).stdout.contains("UNSURE. The floor stepped up")
  })
}

test "a floor that ends above every earlier day isn't cleared until it has been quiet again"
    with scenarios {
  scenarios.run(main.main, autostart: false, () => {
    samples =
      readings_before(100.0, hour => 300.0 + (if hour > 75.0 { 1.5 } else { 1.0 }) * readers(hour))
    high = report_on_days(samples[..1720])
    expect high.exit_code == 3
    expect high.stdout.contains("UNSURE. The floor is above the same hours of every earlier period")
    expect high.stdout.ends_with("Next:     Watch for about 12h 33m more.\n")
    expect report_on_days(samples[..1720 + 251]).exit_code == 0

    // It's enough that one earlier day was as busy.
    twice = readings_before(
      86.0,
      hour => 300.0 + (if 27.0 < hour < 75.0 { 1.0 } else { 1.5 }) * readers(hour),
    )
    expect report_on_days(twice).exit_code == 0
    expect report_on_days(
      readings_before(86.0, hour => 300.0 + 0.8 * hour + readers(hour))
    ).exit_code == 0
  })
}

test "a floor that has gone below its last quiet level isn't cleared, though it's busy now"
    with scenarios {
  scenarios.run(main.main, autostart: false, () => {
    samples = readings_before(160.0, hour => {
      300.0 + 120.0 * Day.nightly_flush.busyness(hour) - 8.0 * (hour - 147.0).clamp(0.0, 5.0)
    })

    expect report_on_days(samples).stdout
      .contains("UNSURE. The floor has gone below its last quiet level")
  })
}

test "with a period, a climb since a flush isn't cleared, though it's above the last quiet level"
    with scenarios {
  scenarios.run(main.main, autostart: false, () => {
    samples = readings_through(240.0, hour => {
      800.0
        + 12.0 * hour.floor_mod(24.0)
        + if hour > 232.0 { 20.0 * (hour - 232.0) - 200.0 } else { 0.0 }
    })

    expect is_unsure_because(
      report_on_days(samples),
      "The floor was lower not long ago, and has been climbing since.",
    )
  })
}

test "three periods of watching with only two nights in them give no verdict" with scenarios {
  rate = each(0.0, 5.0)
  scenarios.run(main.main, autostart: false, () => {
    samples = readings_before(144.0, hour => 300.0 + rate * hour + readers(hour))
    result = report_on_days(
      samples[240..840] + samples[1200..1800] + samples[2160..2280] + samples[2640..2770]
    )
    expect result.exit_code == 3 and result.stdout.contains("3 watched")
    expect result.stdout.contains("UNSURE. The quiet hours have been seen in too few periods.")
  })
}
