// What `report` says of floors that fall, sink, burst or climb.
import math
import server/scenarios { CommandResult }
import /src/main
import /src/series { Sample }
import /src/test_helpers/graphs {
  Teeth, flush_at, readings_through, sample, sawtooth, small_teeth, teeth_every, with_gap,
}
import ./commands { is_unsure_because, lines_for, report_on, report_on_days, report_on_run }

// A floor that starts at 600 MiB, and gives back `flush_mib` at hour 18.
fn flushing(hours: F64, mib_an_hour: F64, flush_mib: F64) -> List<Sample> {
  sawtooth(small_teeth(hours), hour => 600.0 + mib_an_hour * hour + flush_at(hour, 18.0, flush_mib))
}

fn report_on_floor(hours: F64, floor_mib: fn(F64) -> F64) -> CommandResult {
  report_on_run(sawtooth(Teeth { ..small_teeth(hours), height_mib: 40.0 }, floor_mib))
}

// Slowly gives back 400 MiB from its start.
fn releasing(hour: F64) -> F64 { 300.0 + 400.0 * (-hour / 4.0).exp() }

// A job holds 2,000 MiB from hour 5 to hour 7, and a flush frees 100 MiB at hour 14.
fn job_and_flush(hour: F64) -> F64 {
  (if 5.0 <= hour < 7.0 { 2000.0 } else { 0.0 }) + flush_at(hour, 14.0, 100.0)
}

test "a service that flushes a cache is cleared only if it doesn't leak" with scenarios {
  scenarios.run(main.main, autostart: false, () => {
    expect report_on_run(flushing(24.0, 0.0, 300.0)).exit_code == 0
    expect report_on_run(flushing(24.0, -3.0, 0.0)).exit_code == 3
    expect report_on_run(flushing(24.0, 5.0, 0.0)).exit_code == 1

    leaking = flushing(24.0, 5.0, 300.0)
    restarted = lines_for("7", leaking[..540], _ => 0) + lines_for("8", leaking[540..], _ => 0)
    expect report_on(restarted).exit_code == 1
    expect report_on_run(leaking, "--tolerance 10M").exit_code == 0

    result = report_on_run(leaking)
    expect result.exit_code == 3
    expect result.stdout.contains("Next:     Watch for about ")
  })
}

test "the explanation after a flush is true of the floor" with scenarios {
  (hours, rate, words) = each(
    (19.0, 5.0, "and too few cycles have been seen since.\nNext:     Watch for about 3h 40m more."),
    (48.0, 5.0, "It's climbing, but hasn't passed its earlier height."),
    (24.0, 0.4, "and its growth is now within the tolerance."),
  )

  scenarios.run(main.main, autostart: false, () => {
    report = report_on_run(flushing(hours, rate, 300.0)).stdout
    expect report.contains(". The floor fell suddenly") and report.contains(words)
  })
}

test "a flush between two watches counts, though no complete cycle follows it" with scenarios {
  scenarios.run(main.main, autostart: false, () => {
    nightly = sawtooth(teeth_every(1h, 456.0), hour => {
      if hour < 336.0 { 800.0 + 4.0 * hour.floor_mod(24.0) } else { 300.0 + 4.0 * (hour - 336.0) }
    })

    climb = List.filled_by(481, at => sample(180 * (960 + at), 300.0 + F64(at)))
    for samples in [with_gap(nightly, 330.0, 336.0), readings_through(47.0, _ => 800.0) + climb] {
      expect is_unsure_because(
        report_on_run(samples),
        "The floor fell suddenly, and too few cycles have been seen since.",
      )
    }
  })
}

test "a leak isn't cleared while a release or the day's ebb makes the floor sink" with scenarios {
  scenarios.run(main.main, autostart: false, () => {
    released = report_on_floor(10.0, hour => releasing(hour) + 5.0 * hour)
    ebbing = report_on_floor(18.0, hour => {
      300.0 + 3.0 * hour + 40.0 * (math.tau * (hour - 2.0) / 24.0).sin()
    })

    for result in [released, ebbing] {
      expect result.exit_code == 3
      expect result.stdout.contains("UNSURE. The floor is still sinking, which could hide a leak.")
      expect result.stdout.contains("\nNext:     Watch for about ")
    }
  })
}

test "a floor that has leveled off, or sinks within the tolerance, is cleared" with scenarios {
  scenarios.run(main.main, autostart: false, () => {
    expect report_on_floor(60.0, releasing).exit_code == 0
    expect report_on_floor(48.0, hour => 600.0 - 0.4 * hour).exit_code == 0
    expect report_on_run(flushing(24.0, -3.0, 0.0), "--tolerance 5M").exit_code == 0
  })
}

test "a floor that sank smoothly isn't said to have moved in sudden steps" with scenarios {
  scenarios.run(main.main, autostart: false, () => {
    expect report_on_floor(60.0, releasing).stdout
      .ends_with("NO LEAK. The floor has moved, but its growth is now within the tolerance.\n")
  })
}

test "an early burst of work doesn't hide a leak, though a gradual climb counts" with scenarios {
  scenarios.run(main.main, autostart: false, () => {
    expect report_on_floor(48.0, hour => 600.0 + 5.0 * hour + job_and_flush(hour)).exit_code == 1
    expect report_on_floor(48.0, hour => 600.0 + job_and_flush(hour)).exit_code == 0
    expect report_on_floor(30.0, hour => 600.0 + 20.0 * hour.floor_mod(16.0)).exit_code == 3
  })
}

test "days of climbing aren't cleared by the cycles from before the cleanups stopped"
    with scenarios {
  scenarios.run(main.main, autostart: false, () => {
    reason = "The floor was level, but memory has now climbed far above its usual peaks."
    nightly = sawtooth(teeth_every(1h, 420.0), hour => {
      300.0 + 4.0 * if hour < 336.0 { hour.floor_mod(24.0) } else { hour - 336.0 }
    })

    expect is_unsure_because(report_on_run(nightly), reason)

    days = sawtooth(teeth_every(1h, 96.0), hour => if 8.0 <= hour.floor_mod(24.0) < 20.0 {
      380.0
    } else {
      300.0
    })

    climb = List.filled_by(480, at => sample(360 * (961 + at), 300.4 + 0.4 * F64(at)))
    expect is_unsure_because(report_on_days(days + climb), reason)
  })
}

test "major teeth on a flat floor aren't a leak, though the watch began with a quiet time"
    with scenarios {
  (quiet_hours, last_rate, hours) = each((26.0, 4.4, 103.8), (312.0, 5.0, 493.8))
  scenarios.run(main.main, autostart: false, () => {
    samples = readings_through(hours, hour => {
      rate = if hour <= quiet_hours { 0.0 } else if hour < hours - 25.8 { 4.0 } else { last_rate }
      300.0 + rate * hour.floor_mod(26.0)
    })

    expect is_unsure_because(
      report_on_run(samples),
      "The floor is rising, but it has done so before and been cleaned up.",
    )
  })
}
