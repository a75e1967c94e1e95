# sawtooth

Tells a memory leak from garbage collection and warming caches, on Linux. It samples a process's
private memory, finds the cleanup cycles, and follows the floor beneath them. It fits four shapes to
that floor, and checks each against the lows that came later. Then it gives a verdict, a growth range
and, if it's unsure, how much longer to watch.

Build it with `stet build`, and copy tmp/main to somewhere on your PATH as `sawtooth`.

    sawtooth watch --name paywall --for 6h --log paywall.csv
    sawtooth report paywall.csv

Here is the report for a made-up service that leaks 12 MiB an hour:

```
Series 1 of 1: process 4182, from 2027-01-09 06:00 UTC
Watched:  6h, 4,321 readings
Held:     397.1 MiB at the last reading, with 20.0 MiB of it in swap
  453.3 MiB │                                                     ░   ░  ░░  ░░
            │                                      ░  ░   ░   ░  ░░  ░░  ░░ ░░░
            │                      ░░  ░   ░  ░░  ░░ ░░  ░░  ░░ ░░░ ░░░ ░░░ ░ ░
            │           ░   ░  ░░  ░░  ░  ░░  ░░ ░░░ ░░ ░░░ ░░░ ░ ░░░ ░░░ ░░  ░
            │   ░  ░░  ░░  ░░  ░░ ░░░ ░░ ░░░ ░░░ ░ ░░░░ ░ ░ ░ ░░░ ░░  ░░  ░░  ░
            │  ░░  ░░  ░░ ░░░ ░░░░░ ░░░░ ░ ░░░ ░░░ ░░ ░░░ ░░░ ░░  ●░  ●░  ●   ●
            │  ░░ ░░░ ░░░ ░ ░░░ ░░  ░░ ░░░ ░░  ░░  ░  ●░  ●░  ●
            │ ░ ░░░ ░░░ ░░░ ░░  ░░  ░  ●░  ●   ●   ●
            │░░ ░░  ░░  ░░  ●   ●   ●
  310.2 MiB │░  ░░  ●   ●
            └──────────────────────────────────────────────────────────────────
             ░ held  ● floor  over 6h
Cycles:   16 complete (12 required)
Shapes:   how far each typically missed the lows that came later
          flat floor        22.0 MiB
          leveling curve     7.8 MiB
          sudden steps      13.2 MiB
          steady growth      1.4 MiB  <- chosen
Growth:   10.7 MiB to 12.1 MiB an hour over the last 16 cycles (1.0 MiB tolerated)
Verdict:  LEAK. The floor is rising steadily, and shows no sign of leveling off.
```

`watch` reports when its time is up, or at Ctrl-C or SIGTERM. `report` reads a recording, even while
a watch is adding to it. To watch for longer, run `watch` again with the same `--log`.

| Option | Meaning |
|-|-|
| `--name NAME`, `--pid-file PATH` | Watch this service, and follow it through restarts |
| `--pid N` | Watch this process until it ends |
| `--every 5s` | The time between readings. Aim for ten or more in each cycle |
| `--cycles 12` | The complete cycles that a verdict requires |
| `--tolerance 1M` | Growth an hour that doesn't count as a leak |
| `--drop 1M` | The smallest fall that can be a cleanup |

It exits with 0 for no leak, 1 for a leak, 2 for an error and 3 if it's unsure.

## When the floor falls
A sudden, lasting fall of the floor, such as a cache flush, is no evidence that growth has stopped.
After one, "no leak" goes only by the floor since, and needs the required number of cycles there,
counting the one that ended the fall. "Leak" needs the floor to have climbed past its earlier height.
Until one of those holds, the verdict is unsure.

A fall counts if it's all of these:
- **Deep.** It's at least `--drop`, about five times the scatter of the lows, and twice what memory
  rises in one reading after a cleanup. If the floor was sinking anyway, it's that much more than
  twice the usual sinking. A fall that's spread out has to be this deep in each eighth of it.
- **Sudden.** It's over within 8 cycles, or within a thirtieth of the watch if that's longer. It may
  count up to a fifteenth. A gap in the readings counts as one cycle.
- **Lasting.** The floor was up for over a sixteenth of the watch before it, and stays down for as
  long, or for most of the time since. So a brief burst of work and a brief dip don't count.

If flushes come so regularly that the lows form a slower sawtooth, they're the cleanups, and the
floor is the one beneath them.

## What it can't see
- A verdict is about the time that was watched. A cache that's still filling at a nearly steady rate,
  or filled only just now, looks like a leak. So does the rising side of a day's traffic. Watch for
  longer than those take.
- A fall that's too slow or shallow to count still tilts the growth range down. It can hide a leak
  until the climb after it is clearly above the tolerance.
- It sees what the kernel sees. A runtime that keeps its freed memory shows no cleanups.
- Run it as the service's user, or as root. For anyone else, Linux hides a restart by `exec`, memory
  that was freed by `MADV_FREE`, and hugetlb pages. A restart by `exec` is noticed by the stack's new
  address, so it's also hidden if address randomization is off.

## How sure it is
**Proved:**
- Moving memory between RAM and swap doesn't change the figure that's analyzed.
- A reading from a different process begins a new series, and joins no earlier one. Telling processes
  apart is only tested.
- Neither "leak" nor "no leak" is given with fewer than the required number of cycles. Each cycle that
  is counted rises and falls by at least `--drop`, and no two overlap. Memory that never falls is
  never called a leak.
- For "leak", the whole growth range is above the tolerance. For "no leak", none of it is. That the
  range holds the true rate is only tested.
- Once a sudden fall has been found, "no leak" needs the required number of cycles since it, and a
  growth range from no more cycles than that. Finding the fall is only tested, and so is that the
  range is measured on the latest cycles.

**Only tested:** finding the cycles, choosing the shape and the explanation, reaching a verdict when
there's enough to go on, the time to watch, reading /proc, the recording and the printed report. The
tests use made-up floors with noise, a simulated machine with restarts, power cuts and a full disk,
real processes, and a month of readings. Swap is tested with simulated /proc files, and not with real
swapping.

**Checked as it runs:** an unsure verdict has a time to watch, of a second or more. The program can
read only /proc and the files that you name, and can write only to `--log`.
