// Whole reports, to the letter.
import time
import server/scenarios { run_command }
import /src/main
import /src/recording

const process = "1:1:1:b"

fn line(minute: Int, held_kib: Int, swapped_kib: Int = 0) -> Text {
  moment = (time.parse("2027-01-01T00:00:00Z") else panic("it's a time")) + 1m * minute
  "{process},{minute * 60_000},{held_kib - swapped_kib},{swapped_kib},{time.format(moment)}\n"
}

// The readings at these positions, under teeth of ten readings that gain 4 MiB with each.
fn lines_at(from: Int, to: Int, every_minutes: Int, floor_kib: fn(Int) -> Int) -> Text {
  var text = ""
  for at in from..=to {
    text += line(at * every_minutes, floor_kib(at) + at % 10 * 4096)
  }

  text
}

test "a leak, with half of the memory in swap now and then" with scenarios {
  var lines = ""
  for at in 0..163 {
    held_kib = (300 + at + at % 10 * 4) * 1024
    lines += line(3 * at, held_kib, swapped_kib: at / 23 % 2 * held_kib / 2)
  }

  scenarios.run(main.main, autostart: false, () => {
    result = run_command("report -", input: "{recording.header}\n{lines}")
    expect result.exit_code == 1 and result.stderr == ""
    expect result.stdout == """
      Series 1 of 1: process 1, from 2027-01-01 00:00 UTC
      Watched:  8h 6m, 163 readings
      Held:     470.0 MiB at the last reading, with 235.0 MiB of it in swap
        495.0 MiB │                                                            ░  ░░
                  │                                                    ░  ░░ ░░ ░░░ ●
                  │                                           ░░  ░░ ░░░░░  ●░  ●
                  │                                   ░░  ░░ ░░░░░ ●░░ ●░
                  │                           ░░ ░░░ ░░░░░ ●░  ●░
                  │                   ░  ░░░ ░░░░░ ●░  ●░
                  │           ░  ░░ ░░░ ░░ ●░  ●
                  │   ░  ░░ ░░  ░░ ●░  ●
                  │ ░░ ░░░ ●░  ●
        300.0 MiB │░░  ░
                  └──────────────────────────────────────────────────────────────────
                   ░ held  ● floor  over 8h 6m
      Cycles:   15 complete (12 required)
      Shapes:   how far each typically missed the lows that came later
                flat floor        55.0 MiB
                leveling curve    20.4 MiB
                sudden steps      35.0 MiB
                steady growth        0 KiB  <- chosen
      Growth:   18.9 MiB to 21.1 MiB an hour over the last 15 cycles (1.0 MiB tolerated)
      Verdict:  LEAK. The floor is rising steadily, and shows no sign of leveling off.

      """
  })
}

test "a leak from just the cycles that --cycles asks for" with scenarios {
  lines = lines_at(0, 91, 3, at => (300 + at) * 1024)
  scenarios.run(main.main, autostart: false, () => {
    result = run_command("report - --cycles 8", input: "{recording.header}\n{lines}")
    expect result.exit_code == 1 and result.stderr == ""
    expect result.stdout == """
      Series 1 of 1: process 1, from 2027-01-01 00:00 UTC
      Watched:  4h 33m, 92 readings
      Held:     395.0 MiB at the last reading, with 0 KiB of it in swap
        425.0 MiB │                                                         ░     ░░
                  │                                                  ░    ░░    ░░
                  │                                          ░    ░░░░  ░░░   ░░    ●
                  │                                  ░░    ░░    ░░  ░ ░     ●
                  │                     ░    ░░░   ░░░   ░░    ░░    ●░
                  │             ░     ░░░   ░░    ░    ░░     ●
                  │     ░░    ░░░   ░░  ░ ░░    ●░     ●
                  │    ░░    ░    ░░    ●░
                  │  ░░   ░░░    ●░
        300.0 MiB │░░     ░
                  └──────────────────────────────────────────────────────────────────
                   ░ held  ● floor  over 4h 33m
      Cycles:   8 complete (8 required)
      Shapes:   how far each typically missed the lows that came later
                flat floor        35.0 MiB
                leveling curve    16.9 MiB
                sudden steps      22.5 MiB
                steady growth        0 KiB  <- chosen
      Growth:   17.9 MiB to 22.1 MiB an hour over the last 8 cycles (1.0 MiB tolerated)
      Verdict:  LEAK. The floor is rising steadily, and shows no sign of leveling off.

      """
  })
}

test "teeth that are smaller than --drop, and the hint about --period" with scenarios {
  lines = lines_at(0, 200, 15, at => 300 * 1024 + at * 1280)
  scenarios.run(main.main, autostart: false, () => {
    result = run_command("report - --drop 40M", input: "{recording.header}\n{lines}")
    expect result.exit_code == 3 and result.stderr == ""
    expect result.stdout == """
      Series 1 of 1: process 1, from 2027-01-01 00:00 UTC
      Watched:  2d 2h, 201 readings
      Held:     550.0 MiB at the last reading, with 0 KiB of it in swap
        584.8 MiB │                                                           ░ ░░ ░░
                  │                                                    ░ ░░ ░░░░░░░ ░
                  │                                             ░ ░░░░░░░░ ░  ░
                  │                                   ░  ░░░░░░░░░░ ░░
                  │                             ░ ░░ ░░░░░░░ ░░
                  │                      ░  ░░░░░░░░░  ░
                  │               ░░ ░░░░░░░ ░░ ░
                  │      ░ ░░ ░░░░░░░ ░░
                  │ ░░ ░░░░░░░  ░
        300.0 MiB │░░ ░░ ░
                  └──────────────────────────────────────────────────────────────────
                   ░ held  ● floor  over 2d 2h
      Cycles:   0 complete (12 required)
      Growth:   not known yet
      Verdict:  UNSURE. No complete cycle has been seen. If the graph is jagged, take readings more often.
      Hint:     If the load repeats each day, try --period 24h.
      Next:     Watch for about 2d 2h more.

      """
  })
}

test "two runs that have ended, with a line that's cut short and one that's out of order"
    with scenarios {
  lines = lines_at(0, 168, 3, at => (300 + at) * 1024)
    + line(507, 20 * 1024)
    + "{process},,,,ended\n"
    + lines_at(180, 199, 3, _ => 300 * 1024)
    + "{process},3590\n"
    + line(549, 312 * 1024)
    + lines_at(200, 222, 3, _ => 300 * 1024)
    + "{process},,,,ended\n"
  scenarios.run(main.main, autostart: false, () => {
    result = run_command("report -", input: "{recording.header}\n{lines}")
    expect result.exit_code == 3
      and result.stderr == "sawtooth: passed over 2 damaged lines in the recording\n"
    expect result.stdout == """
      Series 1 of 2: process 1, from 2027-01-01 00:00 UTC
      Watched:  8h 27m, 170 readings
      Cycles:   15 complete (12 required)
      Growth:   18.9 MiB to 21.1 MiB an hour over the last 15 cycles (1.0 MiB tolerated)
      Verdict:  LEAK

      Series 2 of 2: process 1, from 2027-01-01 09:00 UTC
      Watched:  2h 6m, 43 readings
      Held:     308.0 MiB at the last reading, with 0 KiB of it in swap
        336.0 MiB │         ░         ░         ░         ░
                  │        ░         ░         ░         ░
                  │       ░         ░         ░         ░
                  │      ░         ░         ░         ░
                  │     ░         ░         ░         ░
                  │    ░         ░         ░         ░
                  │   ░         ░         ░         ░
                  │  ░         ░         ░         ░         ░
                  │ ░         ░         ░         ░         ░
        300.0 MiB │░         ░         ●         ●         ●
                  └───────────────────────────────────────────
                   ░ held  ● floor  over 2h 6m
      Cycles:   3 complete (12 required)
      Growth:   not known yet
      Verdict:  UNSURE. There are too few complete cycles to judge, however the graph looks.
      Next:     This run has ended. Watch the next one for about 7h 36m.

      """
  })
}

test "a step in a gap" with scenarios {
  lines = lines_at(0, 82, 3, _ => 300 * 1024) + lines_at(400, 482, 3, _ => 360 * 1024)
  scenarios.run(main.main, autostart: false, () => {
    result = run_command("report -", input: "{recording.header}\n{lines}")
    expect result.exit_code == 3 and result.stderr == ""
    expect result.stdout == """
      Series 1 of 1: process 1, from 2027-01-01 00:00 UTC
      Watched:  8h 12m in 24h 6m, 166 readings
      Held:     368.0 MiB at the last reading, with 0 KiB of it in swap
        396.0 MiB │                                                       ░░░░░░░░░░░
                  │                                                       ░░░░░░░░░░░
                  │                                                       ░░░░░░░░░░░
                  │                                                      ░ ░●●░●●●░●●
                  │
                  │
                  │ ░░░ ░░░░░░
                  │░░░░░░░░░░░
                  │░░░░░░░░░░░
        300.0 MiB │░░●░●●●░●●●░
                  └──────────────────────────────────────────────────────────────────
                   ░ held  ● floor  over 24h 6m
      Cycles:   14 complete (12 required)
      Shapes:   how far each typically missed the lows that came later
                flat floor        40.1 MiB
                leveling curve     401 KiB
                sudden steps         0 KiB  <- chosen
                steady growth      3.0 MiB
      Growth:   -2.0 MiB to 2.0 MiB an hour over the last 7 cycles (1.0 MiB tolerated)
      Verdict:  UNSURE. The growth range is too wide to tell a leak from none.
      Next:     Watch for about 8h 50m more.

      """
  })
}

test "five daily steps after a calm month" with scenarios {
  lines = lines_at(0, 8620, 6, at => (300 + 100 * max(at / 240 - 30, 0)) * 1024)
  scenarios.run(main.main, autostart: false, () => {
    result = run_command("report - --last 20h", input: "{recording.header}\n{lines}")
    expect result.exit_code == 3 and result.stderr == ""
    expect result.stdout == """
      Series 1 of 1: process 1, from 2027-01-01 00:00 UTC
      Watched:  35d 22h, 8,621 readings
      Judged:   the last 20h, 201 readings
      Held:     800.0 MiB at the last reading, with 0 KiB of it in swap
        836.0 MiB │  ░   ░  ░  ░   ░  ░  ░   ░  ░  ░  ░   ░  ░  ░   ░  ░  ░   ░  ░  ░
                  │  ░  ░░  ░  ░  ░░  ░  ░  ░░  ░  ░  ░  ░░  ░  ░  ░░  ░  ░  ░░  ░  ░
                  │  ░  ░░ ░░  ░  ░░ ░░  ░  ░░ ░░  ░  ░  ░░ ░░  ░  ░░ ░░  ░  ░░ ░░  ░
                  │ ░   ░░ ░░ ░   ░░ ░░ ░   ░░ ░░ ░░ ░   ░░ ░░ ░   ░░ ░░ ░   ░░ ░░ ░░
                  │ ░  ░ ░ ░░ ░  ░ ░ ░░ ░  ░ ░ ░░ ░░ ░  ░ ░ ░░ ░  ░ ░ ░░ ░  ░ ░ ░░ ░░
                  │ ░  ░ ░░ ░ ░  ░ ░░ ░ ░  ░ ░░ ░ ░░ ░  ░ ░░ ░ ░  ░ ░░ ░ ░  ░ ░░ ░ ░░
                  │░   ░ ░░ ░░   ░ ░░ ░░   ░ ░░ ░░ ░░   ░ ░░ ░░   ░ ░░ ░░   ░ ░░ ░░ ░
                  │░  ░  ░░ ░░  ░  ░░ ░░  ░  ░░ ░░ ░░  ░  ░░ ░░  ░  ░░ ░░  ░  ░░ ░░ ░
                  │░  ░  ░  ░░  ░  ░  ░░  ░  ░  ░░ ░░  ░  ░  ░░  ░  ░  ░░  ░  ░  ░░ ░
        800.0 MiB │░  ░  ●  ●   ●  ●  ●   ●  ●  ●  ●   ●  ●  ●   ●  ●  ●   ●  ●  ●  ░
                  └──────────────────────────────────────────────────────────────────
                   ░ held  ● floor  over 20h
      Cycles:   18 complete (12 required)
      Shapes:   how far each typically missed the lows that came later
                flat floor           0 KiB  <- chosen
                leveling curve       0 KiB
                sudden steps         0 KiB
                steady growth        0 KiB
      Growth:   -361 KiB to 361 KiB an hour over the last 18 cycles (1.0 MiB tolerated)
      Verdict:  UNSURE. The floor is level now, but it has been climbing in steps.
      Next:     Watch for about 28h more, and add that to --last.

      """
  })
}

test "the fourth of some three-day teeth, with --period and --last" with scenarios {
  lines = lines_at(0, 2868, 6, at => (300 + at % 720) * 1024)
  scenarios.run(main.main, autostart: false, () => {
    result = run_command("report - --period 24h --last 72h", input: "{recording.header}\n{lines}")
    expect result.exit_code == 3 and result.stderr == ""
    expect result.stdout == """
      Series 1 of 1: process 1, from 2027-01-01 00:00 UTC
      Watched:  11d 22h, 2,869 readings
      Judged:   the last 3d, 721 readings
      Held:     1.02 GiB at the last reading, with 0 KiB of it in swap
         1.03 GiB │░░                                                          ░░░●●●
                  │ ░                                                   ░░░░●●●●●●
                  │ ░                                            ░░░●●●●●●●●
                  │ ░                                     ░░░░●●●●●●
                  │ ░                              ░░░░●●●●●●●
                  │ ░                       ░░░░●●●●●●●
                  │ ░                 ░░░●●●●●●●
                  │ ░          ░░░●●●●●●●
                  │ ░   ░░░●●●●●●●
        300.0 MiB │ ●●●●●●●
                  └──────────────────────────────────────────────────────────────────
                   ░ held  ● floor  over 3d
      Cycles:   71 complete (12 required)
      Period:   24h, 3 watched (3 required)
      Swing:    0 KiB in a typical period
      Shapes:   how far each typically missed the lows that came later
                flat floor       265.6 MiB
                leveling curve    97.6 MiB
                sudden steps     114.3 MiB
                steady growth        0 KiB  <- chosen
      Growth:   9.9 MiB to 10.1 MiB an hour over the last 71 cycles (1.0 MiB tolerated)
      Verdict:  UNSURE. The floor is rising, but it has done so before and been cleaned up.
      Next:     Watch for about 6d 2h more, and add that to --last.

      """
  })
}

test "a CSV file that isn't a recording" with scenarios {
  scenarios.run(main.main, autostart: false, files: [("notes.txt", "time,memory\n1,2\n")], () => {
    result = run_command("report notes.txt")
    expect result.exit_code == 2 and result.stdout == ""
    expect result.stderr
      == "sawtooth: that file isn't a recording, which begins with {recording.header}\n"
  })
}
