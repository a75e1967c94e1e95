# sawtooth

Tells a memory leak from garbage collection and warming caches, on Linux. It samples a process's
private memory, finds the cleanup cycles, and follows the floor beneath them. It fits four shapes to
that floor, and checks each against the lows that came later. Then it gives a verdict, a growth range
and, if it's unsure, how much longer to watch.

Build it with `stet build`, and copy tmp/main to somewhere on your PATH as `sawtooth`.

    sawtooth watch --name paywall --for 6h --log paywall.csv
    sawtooth report paywall.csv

Here is the report for a made-up service that leaks 12 MiB an hour:

```
Series 1 of 1: process 4182, from 2027-01-09 06:00 UTC
Watched:  6h, 4,321 readings
Held:     397.1 MiB at the last reading, with 20.0 MiB of it in swap
  453.3 MiB │                                                     ░   ░  ░░  ░░
            │                                      ░  ░   ░   ░  ░░  ░░  ░░ ░░░
            │                      ░░  ░   ░  ░░  ░░ ░░  ░░  ░░ ░░░ ░░░ ░░░ ░ ░
            │           ░   ░  ░░  ░░  ░  ░░  ░░ ░░░ ░░ ░░░ ░░░ ░ ░░░ ░░░ ░░  ░
            │   ░  ░░  ░░  ░░  ░░ ░░░ ░░ ░░░ ░░░ ░ ░░░░ ░ ░ ░ ░░░ ░░  ░░  ░░  ░
            │  ░░  ░░  ░░ ░░░ ░░░░░ ░░░░ ░ ░░░ ░░░ ░░ ░░░ ░░░ ░░  ●░  ●░  ●   ●
            │  ░░ ░░░ ░░░ ░ ░░░ ░░  ░░ ░░░ ░░  ░░  ░  ●░  ●░  ●
            │ ░ ░░░ ░░░ ░░░ ░░  ░░  ░  ●░  ●   ●   ●
            │░░ ░░  ░░  ░░  ●   ●   ●
  310.2 MiB │░  ░░  ●   ●
            └──────────────────────────────────────────────────────────────────
             ░ held  ● floor  over 6h
Cycles:   16 complete (12 required)
Shapes:   how far each typically missed the lows that came later
          flat floor        22.0 MiB
          leveling curve     7.8 MiB
          sudden steps      13.2 MiB
          steady growth      1.4 MiB  <- chosen
Growth:   10.7 MiB to 12.1 MiB an hour over the last 16 cycles (1.0 MiB tolerated)
Verdict:  LEAK. The floor is rising steadily, and shows no sign of leveling off.
```

`watch` reports when its time is up, or at Ctrl-C or SIGTERM. `report` reads a recording, even while
a watch is adding to it. To watch for longer, run `watch` again with the same `--log`.

| Option | Meaning |
|-|-|
| `--name NAME`, `--pid-file PATH` | Watch this service, and follow it through restarts |
| `--pid N` | Watch this process until it ends |
| `--every 5s` | The time between readings. Aim for ten or more in each cycle |
| `--cycles 12` | The complete cycles that a verdict requires |
| `--tolerance 1M` | How far the floor may rise or sink in an hour and still be cleared |
| `--drop 1M` | The smallest fall that can be a cleanup |
| `--period TIME` | Allow for a load that repeats this often, as in `--period 24h` |
| `--last TIME` | Judge only this much of the end of the latest series, as in `--last 96h` |

A process is running for as long as any of its threads is, even if its main thread has exited, and its
memory is counted once. One with no live thread has ended, whether or not its parent has collected it.
A process can be watched from the moment it's started, even while it's still calling `exec`.

It exits with 0 for no leak, 1 for a leak, 2 for an error and 3 if it's unsure.

## When you want to know how it's doing now
Weeks of flat floor can leave a few days of leaking unsure. Give `--last` to `watch` or `report`, and
only that much of the latest series is judged. It isn't stored, and a watch still records everything.

    sawtooth report paywall.csv --last 24h

```
Watched:  4d, 1,921 readings
Judged:   the last 24h, 481 readings
```

- **The stretch** is counted back from the series' last reading, by elapsed time, gaps included. If it
  holds all of the series, the report is as it is without the option. Earlier series aren't cut.
- **The chart, cycles, periods, swing, shapes and range** are the stretch's, so the required cycles and
  periods have to lie within it. If it's unsure, watch for as long as it asks, and add that to `--last`.
- **The past can still leave it unsure,** though it never gives a verdict or moves the range. The whole
  series is searched for [teeth and stairs](#when-it-may-be-one-tooth-or-one-stair), and a rise isn't
  called a leak if the floor comes back in each of the whole series' periods.

Otherwise the verdict is the one for a watch that began where the stretch does, so **choose a stretch
that's longer than the service's habits.** A cache that's refilling after one flush can pass for a leak.

## When it may be one tooth or one stair
These hold with `--last` and without.

- **A rise isn't called a leak while it may be one more tooth** of a slower sawtooth. It has to be half as
  tall again as any earlier tooth, or last three times as long. But if the major lows keep climbing, it's
  a leak at once, unless `--last` leaves some of the series out.
- **A level floor isn't cleared while it may be one stair.** If it has stepped up twice or more since its
  last sudden fall, or since its series began, and faster than the tolerance overall, it has to hold for
  twice the longest time between those steps. A rise of up to a day between level stretches is a step.
  One climb that has stopped is cleared.

## When the cleanups stop
Old cycles can't clear memory that has since climbed over a tooth above its earlier peaks, however slowly
it got there. The verdict is unsure.

## When the load repeats
A floor that rises with the morning's readers and sinks at night can pass for a leak, or hide one. Give
`--period 24h` to `watch` or `report`, and like is compared with like. It isn't stored, so it works on
any recording. Without it, an unsure report on 48 hours of watching or more suggests it.

    sawtooth watch --name paywall --for 72h --period 24h --log paywall.csv

```
Cycles:   142 complete (12 required)
Period:   24h, 3 watched (3 required)
Swing:    80.0 MiB in a typical period
```

- **The swing** is what repeats in each period, even if it's abrupt, like a nightly flush. It's no
  growth, sinking, step or fall. The chart still shows the real readings, but the shapes, the range and
  the explanation are of the floor without it.
- **Growth** is how far the floor moves from one period's quiet hours to the next's. So a weekend or a
  big story neither makes a leak nor hides one. Periods go by elapsed time, gaps included.
- **A verdict needs three periods** of watching in one series, as well as the required cycles. Gaps
  don't count, and a hundredth of one period is overlooked. After a lasting step or sudden fall that
  doesn't repeat, "no leak" needs three periods since.
- **The cycles** are the cleanups within the periods. With no other cleanup, each swing is one cycle.
- **A floor that ends clearly above** the same hours of every earlier period isn't cleared until the
  quiet hours have been seen again. Nor is one that has gone below its last quiet level, or is climbing
  back from a flush.
- **A single step isn't a leak.** That's one rise that takes up to three hours, or a third of the period
  if that's less, or lies in a gap. The quiet hours have to show growth without it.
- **A step can be too small to tell from the swing.** If the periods are alike, the limit is the largest of
  a thirty-second of the swing, four times the scatter of the lows, and twice what memory rises in one
  reading after a cleanup. A smaller step counts as growth. If some periods are much busier than others,
  the limit is the busiest one's swing, and a step up to that size is, rarely, called a leak.

The period is taken on trust, and **a wrong one can give a wrong verdict:**
- One that's too short is no help. Three periods of `1h` fit in a morning's rise, which is called a leak.
- One that's a little off, such as `23h`, compares ever different hours. That drift can pass for a leak,
  or cancel one.
- A multiple, such as `48h`, is safe, but takes longer. What comes round more slowly than the period
  isn't allowed for, so give `168h` if the nights differ through the week too.

## When the floor sinks
Memory that's slowly being given back can hide a leak beneath it. So "no leak" needs the whole growth
range to be within the tolerance either way, which is from -1 to 1 MiB an hour by default. If all of
the range is below that, the verdict is unsure, and the report says that the floor is still sinking.
If only part of it is, the range is too wide. A floor that has leveled off is cleared.

## When the floor falls
A sudden, lasting fall of the floor, such as a cache flush, is no evidence that growth has stopped.
After one, "no leak" goes only by the floor since, and needs the required number of cycles there,
counting the one that ended the fall. "Leak" needs the floor to have climbed past its earlier height,
which is the highest that it held over five lows, apart from a high start and any brief burst. Until
one of those holds, the verdict is unsure. A fall in a gap counts as any other does, even if no complete
cycle follows it.

A fall counts if it's all of these:
- **Deep.** It's at least `--drop`, about five times the scatter of the lows, and twice what memory
  rises in one reading after a cleanup. If the floor was sinking anyway, it's that much more than
  twice the usual sinking. A fall that's spread out has to be this deep in each eighth of it.
- **Sudden.** It's over within 8 cycles, or within a thirtieth of the watch if that's longer. It may
  count up to a fifteenth. A gap in the readings counts as one cycle.
- **Lasting.** The floor was up for over a sixteenth of the watch before it, and stays down for as
  long, or for most of the time since. So a brief burst of work and a brief dip don't count.

A burst doesn't set the earlier height if the floor is seen to jump up suddenly and, within a sixteenth
of the watch, to come suddenly back to about where it was. A height that it climbed to or left
gradually still counts, and so does one whose rise or fall was in a gap.

If flushes come so regularly that the lows form a slower sawtooth, they're the cleanups, and the
floor is the one beneath them.

## When the watch has a gap
Nobody saw what the floor did between two watches. One step up there can pass for a leak, and one
flush can hide one. So "leak" and "no leak" both have to hold with any one long pause between lows
left out, whether it was the readings or the cleanups that paused. If they don't, the verdict is
unsure, and the range that's shown leaves that pause out.

## What it can't see
- A verdict is about the time that was watched. A cache that's still filling at a nearly steady rate,
  or filled too lately for that to stand out from the noise, can look like a leak. So does the rising
  side of a day's traffic, or of a major cycle whose top was never watched. Watch for longer than
  those take, and give `--period` for the traffic.
- A release of memory that just cancels a leak, to within the tolerance, looks like a flat floor, and
  is cleared. The ebb of a day's traffic can do that too.
- With a period, what the floor did since the last quiet hours is partly hidden by the swing. A cache
  that filled at a steady rate until then can look like a leak on a quiet day. A step or a fall that's
  small beside the swing, or the change from one low to the next, can be missed, most of all in a gap.
  If the quiet hours are never watched, the quietest that were stand in for them.
- A leak that began too lately to stand out from the noise can be cleared.
- A fall that's too slow or shallow to count still tilts the growth range down. It can hide a leak
  until the climb after it is clearly above the tolerance.
- It sees what the kernel sees. A runtime that keeps its freed memory shows no cleanups.
- Run it as the service's user, or as root. For anyone else, Linux hides memory that was freed by
  `MADV_FREE`, hugetlb pages and the stack's address.
- A restart by `exec` is noticed by the stack's new address. If that's hidden, or address randomization
  is off, it's noticed only during a watch, and only if the new run's peak size and peak resident size
  are both still below the old run's at the next reading.

## How sure it is
The proofs are about runs that don't crash. Here is what they show, and where each one stops. They go
by the cycles, gaps, steps and falls that the program finds, and don't show that it finds the right
ones. REVIEWS.md has cases where it doesn't, and gives a wrong verdict.

- **Swap.** Two runs of readings that differ only in how much is in swap get the same verdict for the
  latest series. Reading the figures from /proc or a recording is only tested, and not with real
  swapping.
- **Restarts.** A reading from a different process, or one after an exit, begins a new series and joins
  no earlier one. The cycles behind the exit code all lie in the latest series. What's left out of a
  series that has ended comes after its last complete cycle, and is no higher than the last reading
  that's kept. How long that may be, and telling runs apart, is only tested.
- **Enough cycles.** A report exits with 0 or 1 only if it has the cycles that `--cycles` asks for. Each
  one rises and falls by at least `--drop`, and no two overlap. Memory that never falls is never called
  a leak. That every cycle is found, and that jitter isn't taken for one, is only tested.
- **Enough periods.** With `--period`, a report exits with 0 or 1 only if the latest series' time watched
  comes to three periods, less a hundredth of one. Otherwise it's unsure for that reason, and asks for at
  least the time that's missing. Working out the time watched, with the gaps left out, is only tested.
- **The last stretch.** With `--last`, the stretch is the readings that are at most TIME before the last
  one. For exit code 0 or 1, the required cycles and periods lie within it. If it's only part of the
  series, the range comes from its readings alone, and earlier readings can change its verdict only to
  unsure. That they do so for one tooth or one stair is only tested, and so is that `--last` doesn't
  change what a watch records.
- **The range.** For exit code 1, the whole growth range is above `--tolerance`. For 0, all of it is
  within the tolerance either way. That the range holds the true rate is only tested.
- **A time to watch.** An unsure verdict always has one, and the report ends with the line that's made
  from it. Whether that time is enough is only tested.
- **Doing no harm.** It signals no process and starts none. It only ever creates a file or appends to
  one, and it appends only once it has read that file as a recording, as empty or as part of a header.

The rest are proved of the code that judges one series. That the report passes its answer on unchanged is
only tested.

- **The latest lows.** The range behind "leak" or "no leak" is measured on the latest lows, with any
  swing taken out. Taking it out is only tested.
- **Coming back.** With `--period`, it isn't a leak if every whole period has a low that's exactly as low
  as the lowest of all. A shutdown is left out. With `--last`, that goes for the whole series' periods
  too. Real lows differ a little, and for those the rule is only tested.
- **Earlier peaks.** Memory isn't cleared if its last reading is more than the tallest tooth above all that
  it held up to its last low. A shutdown is left out. The closer limits that it really keeps to, by a
  typical tooth and by recent peaks, are only tested.
- **A sudden fall.** After the last one that's found, "no leak" needs the required number of cycles, and
  a range from those alone. The search is always made, and misses no fall from one low to the next that
  passes its tests for "sudden" and "lasting". That those tests pick out the falls described above is
  only tested, and so is finding one that's spread over many cycles, or that no complete cycle shows.
- **Reaching a verdict.** Plain evidence gets one, given the required cycles and no period, sudden fall
  or long pause. It's "leak" if steady growth is the chosen shape, the range is above the tolerance, and
  the rise hasn't slowed, fallen behind or been given back. It's "no leak" if the floor is flat or has
  leveled off, its later half is within the tolerance (and all of it, if it's flat), nothing has climbed
  lately, and memory ends within a tooth of its peaks. After that, only the wait for one more tooth or
  stair can make it unsure. Choosing the shape, each of those checks and those two waits are only tested,
  and so is reaching a verdict with `--last`.
- **The reason for being unsure.** It says "has risen in sudden steps" only if it found a step up, and
  "still sinking" only if the whole range is below minus the tolerance. The other reasons that speak of
  steps are only tested.

**Only tested,** besides those: that a flat floor, a warm cache and a single step aren't called leaks,
that a leak, a late climb or a climb since a fall isn't cleared, that no cycle spans a gap, the earlier
height that a leak has to pass, that a process hasn't ended while a thread runs, that an `exec` doesn't
spoil a watch, the handling of long pauses, the rest of what `--period` does, the recording's format,
and the words and numbers in the report.

The tests use thousands of drawn floors with noise, steps, bursts, flushes, gaps and daily swings, a
simulated machine with restarts, power cuts and a full disk, real processes, and a month of readings.
The drawn caches are full by seven tenths of the way through the watch, or later if they would have
gained several teeth since.

**Checked as it runs:** the time to watch is a second or more. The program can read only /proc and the
files that you name, and can write only to `--log`.
