// What `--last` does.
import random
import server/scenarios { read_file, run_command, start_command, wait }
import /src/main
import /src/recording
import /src/series { Sample }
import /src/test_helpers/fake_proc { FakeProcess }
import /src/test_helpers/graphs {
  Teeth, flush_at, readings_through, sawtooth, small_teeth, step_at, teeth_every, with_gap,
}
import ./commands { is_unsure_because, lines_for, play_teeth, readers, report_on, report_on_run }

// Three flat days, and then one that leaks 4 MiB an hour.
fn late_leak() -> List<Sample> {
  readings_through(96.0, hour => 300.0 + 4.0 * max(hour - 72.0, 0.0))
}

// The wait for one more tooth goes by the whole of an earlier one, which a stretch may cut short.
fn below_heading(report: Str) -> Text {
  below = report.cut_text("Held:").1 else panic("a report has that row")
  if below.contains("it has done so before") { return copy below.cut_text("Next:").0 }
  below.replace(", and add that to --last", "")
}

test "both commands take --last, which is written like --for and isn't stored" with scenarios {
  scenarios.run(main.main, autostart: false, () => {
    FakeProcess {}.show()
    watch = run_command("watch --pid 42 --log log --for 62s --last 22s")
    expect watch.stdout.contains("Watched:  1m, 13 readings\nJudged:   the last 22s, 5 readings\n")
    expect run_command("report log --last 22s").stdout == watch.stdout
    expect not run_command("report log").stdout.contains("Judged:")
    for length in ["0s", "-1h", "24", "lately"] {
      for command in ["report log", "watch --pid 42 --for 1s"] {
        refused = run_command("{command} --last {length}")
        expect refused.exit_code == 2 and refused.stderr.contains("--last")
      }
    }
  })
}

test "a watch records the same with --last as without, and keeps what was there" with scenarios {
  earlier = "{recording.header}\n{lines_for("7", late_leak()[..9], _ => 0)}"
  scenarios.run(
    main.main,
    autostart: false,
    files: [("all", earlier.bytes), ("last", earlier.bytes)],
    () => {
      var process = FakeProcess {}
      process.show()
      _ = start_command("watch --pid 42 --every 1s --for 30500ms --log all")
      _ = start_command("watch --pid 42 --every 1s --for 30500ms --log last --last 5s")
      wait(500ms)
      play_teeth(edit process, 4, 3)
      expect read_file("last") == read_file("all")
      expect read_file("last") is some(text)
        and text.starts_with(earlier)
        and text.lines().size == 41
    },
  )
}

test "only the last stretch is judged, and a reading at its very start is in it" with scenarios {
  scenarios.run(main.main, autostart: false, () => {
    leaking = report_on_run(late_leak(), "--last 24h")
    expect leaking.exit_code == 1
    expect leaking.stdout.contains(
      "Watched:  4d, 1,921 readings\nJudged:   the last 24h, 481 readings\nHeld: "
    )
    expect report_on_run(late_leak(), "--last 23h59m59s").stdout.contains(", 480 readings\n")

    mended = readings_through(96.0, hour => 300.0 + 4.0 * min(hour, 72.0))
    expect report_on_run(mended, "--last 24h").exit_code == 0
  })
}

test "the required cycles have to lie in the stretch, and the advice says to lengthen it"
    with scenarios {
  scenarios.run(main.main, autostart: false, () => {
    short = report_on_run(late_leak(), "--last 3h")
    expect short.exit_code == 3 and short.stdout.contains("Cycles:   4 complete (12 required)")
    expect short.stdout.ends_with("Next:     Watch for about 5h more, and add that to --last.\n")

    ended = report_on(lines_for("7", late_leak(), _ => 0) + "7,,,,ended\n", "--last 3h")
    expect ended.stdout.ends_with("This run has ended. Watch the next one for about 8h.\n")

    lone = report_on_run(late_leak(), "--last 1s")
    expect lone.exit_code == 3 and lone.stdout.contains("Judged:   the last 1s, 1 reading\n")
  })
}

test "gaps count toward the length of the stretch" with scenarios {
  scenarios.run(main.main, autostart: false, () => {
    samples = readings_through(49.0, _ => 300.0)
    result = report_on_run(with_gap(samples, 24.0, 47.0), "--last 24h")
    expect result.exit_code == 3 and result.stdout.contains("the last 24h, 41 readings\n")
  })
}

test "the required periods have to lie in the stretch" with scenarios {
  scenarios.run(main.main, autostart: false, () => {
    samples = readings_through(408.0, hour => 300.0 + 4.0 * max(hour - 312.0, 0.0) + readers(hour))
    enough = report_on_run(samples, "--last 96h --period 24h")
    expect enough.exit_code == 1 and enough.stdout.contains("24h, 4 watched (3 required)\nSwing: ")

    short = report_on_run(samples.last_items(1921), "--last 48h --period 24h")
    expect short.exit_code == 3 and short.stdout.contains("24h, 2 watched (3 required)\nGrowth: ")
    expect short.stdout.ends_with("Watch for about 24h more, and add that to --last.\n")
  })
}

test "a gap that begins the stretch isn't time watched, though a lone reading follows it"
    with scenarios {
  scenarios.run(main.main, autostart: false, () => {
    samples = readings_through(96.0, hour => 300.0 + 4.0 * hour)
    gapped = with_gap(with_gap(samples, 10.0, 70.0), 70.0, 80.0)
    result = report_on_run(gapped, "--last 86h --period 24h")
    expect result.exit_code == 3 and result.stdout.contains("24h, 0 watched")
  })
}

test "the hint about --period goes by the time watched in the stretch" with scenarios {
  scenarios.run(main.main, autostart: false, () => {
    sinking = readings_through(96.0, hour => 900.0 - 5.0 * hour)
    expect report_on_run(sinking, "--last 48h").stdout.contains("\nHint: ")
    expect not report_on_run(sinking, "--last 47h").stdout.contains("\nHint: ")
    expect not report_on_run(with_gap(sinking, 59.95, 65.0), "--last 50h").stdout
      .contains("\nHint: ")
  })
}

test "earlier series are reported as before, and so is a latest one that's all in the stretch"
    with scenarios {
  scenarios.run(main.main, autostart: false, () => {
    lines = lines_for("7", readings_through(each(8.0, 24.0), hour => 700.0 + 10.0 * hour), _ => 0)
      + lines_for("8", readings_through(each(2.0, 8.0), _ => 300.0), _ => 0)
    plain = report_on(lines)
    for length in ["8h", "12h", "1000000h"] { expect report_on(lines, "--last {length}") == plain }

    (before, _) = plain.stdout.cut_text("Held:")
    expect report_on(lines, "--last 1h").stdout.starts_with("{before}Judged:   the last 1h, 21 ")
  })
}

test "below its heading, the report is the one for the stretch's readings alone" with scenarios {
  var rng = random.new(each(0..12))
  (options, ending) = (each("", "--period 24h"), ["", "7,,,,ended\n"][rng.below(2)])
  hours = 4 + rng.below(if options == "" { 50 } else { 150 })
  (rate_before, rate) = (F64(rng.below(21) - 10), F64(4 * rng.below(3) - 4))
  (move_hour, move_mib) = (200.0 * rng.float(), F64(200 * rng.below(3) - 200))
  teeth = Teeth { ..small_teeth(200.0), floor_noise_mib: 0.3, seed: rng.below(1000) }
  samples = sawtooth(teeth, hour => {
    since = hour - F64(200 - hours)
    3000.0
      + since * (if since < 0.0 { rate_before } else { rate })
      + step_at(hour, move_hour, move_mib)
  })

  scenarios.run(main.main, autostart: false, () => {
    cut = report_on(lines_for("7", samples, _ => 0) + ending, "--last {hours}h {options}")
    alone = report_on(lines_for("7", samples.last_items(30 * hours + 1), _ => 0) + ending, options)
    expect cut.exit_code == alone.exit_code
    expect below_heading(cut.stdout) == below_heading(alone.stdout)
  })
}

test "the rising side of a major tooth isn't called a leak, though it's all of the stretch"
    with scenarios {
  scenarios.run(main.main, autostart: false, () => {
    samples = readings_through(119.0, hour => 300.0 + 5.0 * hour.floor_mod(24.0))
    result = report_on_run(samples, "--last 12h")
    expect result.exit_code == 3
    expect result.stdout.ends_with("""
      Growth:   4.4 MiB to 5.6 MiB an hour over the last 22 cycles (1.0 MiB tolerated)
      Verdict:  UNSURE. The floor is rising, but it has done so before and been cleaned up.
      Next:     Watch for about 2d 1h more, and add that to --last.

      """)
  })
}

test "one stair of a climb since a fall isn't cleared, though it's all of the stretch"
    with scenarios {
  scenarios.run(main.main, autostart: false, () => {
    samples = readings_through(
      142.0,
      hour => 600.0 + 100.0 * (hour / 24.0).floor() + flush_at(hour, 30.0, 300.0),
    )
    result = report_on_run(samples, "--last 20h")
    expect result.exit_code == 3
    expect result.stdout.contains(
      "UNSURE. The floor is level now, but it has been climbing in steps."
    )
    expect result.stdout.ends_with(" more, and add that to --last.\n")
  })
}

test "one stair isn't cleared if the steps took hours, or the floor never fell, or fell long ago"
    with scenarios {
  scenarios.run(main.main, autostart: false, () => {
    job = readings_through(234.0, hour => {
      if hour < 100.0 { return 800.0 }
      (days, time) = (((hour - 100.0) / 24.0).floor(), (hour - 100.0).floor_mod(24.0))
      300.0 + 100.0 * (days + max(time - 18.0, 0.0) / 6.0)
    })

    never_fell = sawtooth(teeth_every(1h, 468.0), hour => 300.0 + 200.0 * (hour / 48.0).floor())
    fell_early = readings_through(396.0, hour => {
      if hour < 24.0 { 800.0 } else { 300.0 + 200.0 * ((hour - 24.0) / 48.0).floor() }
    })

    for (samples, last) in [(job, "12h"), (never_fell, "24h"), (fell_early, "24h")] {
      expect is_unsure_because(
        report_on_run(samples, "--last {last}"),
        "The floor is level now, but it has been climbing in steps.",
      )
    }
  })
}
