# sawtooth

`sawtooth` tells you whether a service on Linux is leaking memory. That's hard to see on a graph, since
memory climbs and drops with each garbage collection, and a cache that's warming up climbs too.

The program takes readings of a process's private memory, including what's in swap. Each climb and the
cleanup that ends it make one *cycle*, or one *tooth* of the graph. The low points of the cycles make the
*floor*, and a leak is a floor that keeps rising. The program reports a verdict and a range for the
floor's growth. If it's unsure, it says why, and how much longer to watch.

## Try it
Run `stet build` in this folder, which writes the program to tmp/main. These commands then make up a
recording of a service that leaks 12 MiB an hour, and judge it:

```sh
awk 'BEGIN {
  print "process,uptime_ms,resident_kib,swapped_kib,time"
  for (minute = 0; minute <= 360; minute += 2) {
    mib = 300 + minute / 5 + minute % 20 * 4
    time = sprintf("2027-01-09T%02d:%02d:00Z", 6 + minute / 60, minute % 60)
    printf "4182,%d,%d,0,%s\n", minute * 60000, mib * 1024, time
  }
}' > tmp/example.csv
tmp/main report tmp/example.csv
```

```text
Series 1 of 1: process 4182, from 2027-01-09 06:00 UTC
Watched:  6h, 181 readings
Held:     372.0 MiB at the last reading, with 0 KiB of it in swap
  443.6 MiB │                                                      ░   ░  ░   ░
            │                                       ░   ░  ░░  ░   ░  ░░  ░  ░░
            │                            ░   ░  ░░  ░  ░░  ░░ ░░  ░░ ░░░ ░  ░░░
            │              ░  ░   ░  ░░  ░  ░░  ░░ ░░  ░░ ░░░ ░  ░░░ ░ ░░░  ░ ░
            │   ░  ░   ░  ░░  ░  ░░  ░░ ░   ░░ ░ ░ ░  ░░░ ░ ░░░  ░ ░░░ ░░  ░░ ░
            │  ░░  ░  ░░  ░░ ░   ░░ ░ ░ ░  ░ ░ ░ ░░   ░ ░░  ░░  ░  ●░  ●   ●
            │  ░░ ░   ░░ ░ ░ ░  ░ ░ ░ ░░   ░ ░░  ░░  ●  ●░  ●   ●
            │ ░ ░░░  ░ ░░░ ░░   ░ ░░  ░░  ●  ●   ●
            │░░ ░░  ░░ ░░  ●░  ●  ●   ●
  300.0 MiB │░  ░░  ●  ●
            └──────────────────────────────────────────────────────────────────
             ░ held  ● floor  over 6h
Cycles:   16 complete (12 required)
Shapes:   how far each typically missed the lows that came later
          flat floor        23.0 MiB
          leveling curve     8.3 MiB
          sudden steps      14.0 MiB
          steady growth        0 KiB  <- chosen
Growth:   9.5 MiB to 14.5 MiB an hour over the last 16 cycles (1.0 MiB tolerated)
Verdict:  LEAK. The floor is rising steadily, and shows no sign of leveling off.
```

The program fits four shapes to the floor, and checks each against the lows that came later. Here steady
growth predicted best, and the whole growth range is above the tolerance, so it's a leak. To be cleared,
a floor needs its whole range to be within the tolerance, both up and down.

The exit code is 0 for no leak, 1 for a leak, 2 for an error and 3 if it's unsure.

## Watch a service
This watches your own shell for three seconds. It ends unsure, since it sees no cycles in that time.

```sh
tmp/main watch --pid $$ --every 1s --for 3s --log tmp/shell.csv
```

For a real service, give its name or its pid file in place of `--pid`, and watch for hours or days. Run
the program as the service's user, or as root. You can copy tmp/main to your PATH as `sawtooth`.

`watch` reports when its time is up, or at Ctrl-C or SIGTERM. To watch for longer, run it again with the
same `--log`. `report` judges a recording, even while a watch is adding to it. Each restart of the service
begins a new *series* of readings. Each series is judged alone, and the latest one sets the exit code.

| Option of `watch` | What it does |
|-|-|
| `--name NAME` or `--pid-file PATH` | Watches this service, and follows it through restarts. |
| `--pid N` | Watches this process until it ends. |
| `--for TIME` | Stops after this long. |
| `--every TIME` | Sets the time between readings, which is `5s` by default. Aim for ten or more in each cycle. |
| `--log PATH` | Adds the readings to this recording, and judges all of it. |

| Option of both commands | What it does |
|-|-|
| `--cycles N` | Sets how many complete cycles a verdict requires. The default is 12, and the least is 8. |
| `--tolerance SIZE` | Sets how far the floor may rise or sink in an hour and still be cleared. The default is `1M`. |
| `--drop SIZE` | Sets the smallest fall that can be a cleanup. The default is `1M`. |
| `--period TIME` | Allows for a load that repeats this often. |
| `--last TIME` | Judges only this much of the end of the latest series. |

**If the load repeats each day, give `--period 24h`.** A floor that rises with the morning's traffic and
sinks at night can pass for a leak, or hide one. With a period, the program takes out that *swing*, and
measures growth from one day's quiet hours to the next's. A verdict then needs three periods of watching.

**To see how the service is doing now, give `--last 96h` or the like.** Weeks of flat floor can leave a few
days of leaking unsure. With this option only that *stretch* is judged, though what came before can still
leave it unsure. If it does end unsure, watch for as long as it asks, and add that time to `--last`.

Neither option is stored, so you can try them on any recording. [NOTES.md](NOTES.md) has the finer rules.

## Limits
**It sees only what the kernel shows.**
- A runtime that keeps its freed memory shows no cleanups.
- For anyone but the service's user or root, Linux hides memory that was freed by `MADV_FREE`, hugetlb
  pages and the stack's address.
- A restart by `exec` is noticed by the stack's new address. If that's hidden, or address randomization
  is off, it's noticed only during a watch, and only if the new run's peak size and peak resident size
  are both still below the old run's at the next reading.

**It can mistake what it watched.**
- `--name` compares only 15 bytes. After a restart, it can settle on a child that the old run left behind.
- Given a thread's id, `--pid` says that the process has ended when that thread does.
- Lone readings between two watches can make the gaps count as time watched.

**A verdict is only about the time that was watched, and it can be wrong.**
- A cache that's still filling at a nearly steady rate, or that filled too lately for that to stand out
  from the noise, can look like a leak. So does the rising side of a day's traffic, or of a slow, major
  cycle whose top was never watched. Watch for longer than those take, and give `--period` for the traffic.
- A release of memory that just cancels a leak, to within the tolerance, looks like a flat floor, and
  is cleared. The ebb of a day's traffic can do that too.
- A leak that began too lately to stand out from the noise can be cleared.
- A fall that's too slow or shallow to count as sudden still tilts the growth range down. It can hide a
  leak until the climb after it is clearly above the tolerance.
- Once the cleanups stop, memory that has been over a tooth above its peaks can still be cleared if the
  last reading is a low one.
- Memory that sinks for days with no cleanup can be cleared as flat.
- A rise isn't called a leak while it may be one more tooth of a slower sawtooth. After a long quiet
  start, the wait for that tooth can be weeks too long.

**With `--last`, choose a stretch that's longer than the service's habits.**
- A cache that's refilling after one flush can pass for a leak.
- The end of a long daily job can count as a sudden fall, so `--last` can clear one of the level stairs
  between the steps that the job leaves.

**With `--period`, the period is taken on trust, and a wrong one can give a wrong verdict.**
- A period that's too short is no help. Three periods of `1h` fit in a morning's rise, which is called a
  leak.
- One that's a little off, such as `23h`, compares ever different hours. That drift can pass for a leak,
  or cancel one.
- A multiple, such as `48h`, is safe, but takes longer. What comes round more slowly than the period
  isn't allowed for, so give `168h` if the nights differ through the week too.

**Even with the right period, the swing hides some things.**
- What the floor did since the last quiet hours is partly hidden. A cache that filled at a steady rate
  until then can look like a leak on a quiet day, and one that has been full for 32 of 72 hours can be
  called a leak.
- A step or a fall that's small beside the swing, or beside the change from one low to the next, can be
  missed, most of all in a gap.
- A step can be too small to tell from the swing, and then it counts as growth. If the periods are alike,
  the limit is the largest of a thirty-second of the swing, four times the scatter of the lows, and twice
  what memory rises in one reading after a cleanup. If some periods are much busier than others, the limit
  is the busiest one's swing, and a step up to that size is, rarely, called a leak.
- A floor that only stepped down can be said to have risen in steps.
- If the quiet hours are never watched, the quietest hours that were watched stand in for them.

## What is proved, and what is only tested
The proofs hold for every run that doesn't crash. They go by the cycles, gaps, steps and falls that the
program finds, and don't show that it finds the right ones. The limits above have cases where it doesn't.

These are proved of the program's verdicts and of what it does to your machine:
- **Swapping changes no verdict.** Two runs of readings that differ only in how much is in swap get the
  same verdict for the latest series. Reading the figures from /proc or a recording is only tested, and
  not with real swapping.
- **A restart begins a new series.** A reading from a different process, or one after an exit, joins no
  earlier series. The cycles behind the exit code all lie in the latest one. What's left out as the
  shutdown of a series comes after its last complete cycle, and is no higher than the last reading that's
  kept. How long a shutdown may be, and telling runs apart, are only tested.
- **A verdict has enough cycles.** A report exits with 0 or 1 only if it has the cycles that `--cycles`
  asks for. Each one rises and falls by at least `--drop`, and no two overlap. Memory that never falls is
  never called a leak. That every cycle is found, and that jitter isn't taken for one, is only tested.
- **It has enough periods.** With `--period`, a report exits with 0 or 1 only if the latest series was
  watched for three periods, less a hundredth of one. Otherwise it's unsure for that reason, and asks for
  at least the time that's missing. Working out the time watched, with the gaps left out, is only tested.
- **It goes by the last stretch.** With `--last`, the stretch is the readings that are at most that long
  before the last one. For exit code 0 or 1, the required cycles and periods lie within it. The range
  comes from its readings alone, and earlier readings can change its verdict only to unsure. When they do
  so is only tested, and so is that `--last` doesn't change what a watch records.
- **It agrees with the range.** For exit code 1, the whole growth range is above `--tolerance`. For 0, all
  of it is within the tolerance either way. That the range holds the true rate is only tested.
- **An unsure verdict has a time to watch,** and the report ends with the line that's made from it.
  Whether that time is enough is only tested.
- **The program does no harm.** It signals no process and starts none. It only ever creates a file or
  appends to one, and it appends only once it has read that file as a recording, as empty or as part of a
  header.

These are proved of the code that judges one series. That the report shows its answer correctly is only
tested.
- **A verdict's range is measured on the latest lows,** with any swing taken out. Taking it out is only
  tested.
- **A floor that comes back is no leak.** With `--period`, it isn't called one if every whole period has a
  low that's exactly as low as the lowest of all. A shutdown is left out. With `--last`, that goes for the
  whole series' periods too. Real lows differ a little, and for those the rule is only tested.
- **Memory that ends far above its peaks isn't cleared.** That's if its last reading is more than the
  tallest tooth above all that it held up to its last low. A shutdown is left out. The closer limits that
  the program really keeps to are only tested.
- **A sudden fall starts the count again.** After the last one that's found, "no leak" needs the required
  number of cycles, and a range from those alone. The search is always made, and misses no fall from one
  low to the next that passes its tests for "sudden" and "lasting". That those tests match the rules in
  NOTES.md is only tested, and so is finding a fall that's spread over many cycles, or that no complete
  cycle shows.
- **Plain evidence gets a verdict,** given the required cycles and no period, sudden fall or long pause.
  It's "leak" if steady growth is the chosen shape, the range is above the tolerance, and the rise hasn't
  slowed, fallen behind or been given back. It's "no leak" if the floor is flat or has leveled off, its
  later half is within the tolerance (and all of it, if it's flat), nothing has climbed lately, and memory
  ends within a tooth of its peaks. After that, only the wait for one more tooth or stair can make it
  unsure. Choosing the shape, each of those checks and those two waits are only tested.
- **Two reasons for being unsure are backed up.** It says "has risen in sudden steps" only if it found a
  step up, and "still sinking" only if the whole range is below minus the tolerance. The other reasons
  that speak of steps are only tested.

Everything else is only tested. That includes these:
- A flat floor, a warm cache and a single step aren't called leaks.
- A leak, a late climb and a climb since a fall aren't cleared, and a leak has to pass the floor's
  earlier height.
- No cycle spans a gap, and a verdict allows for a long pause.
- A process hasn't ended while one of its threads runs, and an `exec` doesn't spoil a watch.
- The rest of what `--period` does, the recording's format, and the report's words and numbers are right.

The tests use thousands of drawn floors with noise, steps, bursts, flushes, gaps and daily swings. They
also use a simulated machine with restarts, power cuts and a full disk, real processes, and a month of
readings. The drawn caches are full by seven tenths of the way through the watch, or later if they would
have gained several teeth since.

Two things are checked as the program runs. The time to watch is a second or more, and the program can
read only /proc and the files that you name, and can write only to `--log`.

## Change it
Start with src/verdict.stet, which has the steps from readings to a verdict. Each rule that it applies is
in src/rules. The tests in src/verdict_tests judge made-up readings, those in src/end_to_end run the
commands on a simulated machine, and the scripts in test/ run the built program.

Before you commit, run `stet prove --thorough` and `stet test --thorough --scripts`.
