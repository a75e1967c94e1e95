# Notes

## Rules that must always hold
1. Memory that moves to swap still counts as held, so swapping never looks like a cleanup.
2. A restart begins a new series. The fall across it is never taken for a cleanup.
3. No leak is declared from fewer than the required number of complete cycles, however steep the
   graph looks.
4. A sawtooth on a flat floor, a cache that has warmed up and a single step aren't called leaks.
5. We're never told "no leak" while the growth range reaches beyond the tolerance in either direction.
6. If the tool is unsure, it says how much longer to watch.
7. Watching never changes the service, and never damages a recording or any other file.
8. We're never told that the floor rose in steps when it only stepped down.
9. We're never told "no leak" while the floor has been climbing faster than the tolerance ever since
   its last sudden fall, whether or not that fall was watched.
10. A service is never said to have ended while one of its threads is running.
11. With a period, we never get "leak" or "no leak" from fewer than three periods of watching.
12. With a period, a floor that comes back to the same level in every period is never called a leak.
13. With `--last`, the growth range never goes by a low from before the stretch.
14. `--last` never changes what a watch records.
15. We're never told "no leak" on old cycles while memory has since climbed over a tooth above its
    earlier peaks.

## Other rules
- A verdict requires 12 complete cycles, and `--cycles` can set any number from 8 up. With fewer
  there's too little to fit a shape to and then check it against.
- The tolerance is 1 MiB an hour, or `--tolerance`, either way. Both ends are within it.
- A floor that's still sinking is to be watched for as long again.
- A service with no cleanups stays "unsure", however fast it grows.
- A service is one process. For a pool of workers, watch one worker.
- A process's name is its main thread's, even once that has exited.
- A reading that's spoiled by an exec, or by threads that exit, is taken again at once. It's skipped
  after 20 tries, or if no thread is found that has memory.
- Private memory is anonymous memory, in RAM or in swap, and private hugetlb pages, less what was
  freed by `MADV_FREE`. Mapped files and shared memory don't count.
- A complete cycle runs from one cleanup's low to the next. A low counts once memory has risen again.
- A fall has to be deeper than the graph's jitter to be a cleanup.
- If the lows form a slower sawtooth of their own, its cycles are the ones that count. That goes for
  a cache that's flushed over and over, too, but not for the swing of a `--period`.
- A pause in the readings of over ten times the one beside it is a gap. No cycle spans one.
- The time between two watches is no evidence by itself. Two short watches a week apart that end at
  the same height are unsure until what was really watched is enough.
- A lull is a time between two lows that's over three times the usual, and over an eighth of the
  stretch that's being judged. It may be a gap, or a pause in the cleanups. "Leak" and "no leak" both
  have to hold with any one lull left out.
- A leak has to be steady, over the whole floor, its later half or the floor since a sudden fall. That
  stretch has to have the required cycles by itself.
- A brief burst doesn't set the earlier height that a leak has to pass, whether that's after a fall or
  for the later half alone. Its sixteenth of the watch is of the time watched, to within a cycle.
- A burst's jump is sudden if it's about ten times the scatter of the lows, four times what the floor
  moved in as many cycles on either side, and a third of the burst's height. The floor also has to stay
  at the top for about as long as the jump took.
- A floor is back to about where it was if it's within an eighth of the jump, or the scatter of the
  lows, allowing for its usual climb. After a larger flush or step in the middle of a burst it isn't
  back, so the burst's height counts.
- "Leak" isn't given if the last lows, or the readings since, are clearly below the line through the
  lows before them.
- "Leak" isn't given while the rise may be one more tooth of a slower sawtooth. That's until it's half
  as tall again as any earlier tooth, or has been watched for three times as long, which is the time
  that's asked for.
- An earlier tooth gave back half its rise or more, and the middle half of that rise took an eighth of
  the time that the range is from, or more. If there's just one, it has to end within a quarter of its
  rise of where it began.
- There's no wait for a tooth if the last two both ended higher than they began, the last by more than
  the tolerance, unless `--last` leaves some of the series out.
- A cache has warmed up (rule 4) once its flat stretch stands out from the noise.
- "No leak" goes by the later half, unless the whole floor is flat. It never reaches back past a
  sudden fall. Once a fall is in the earlier half, the later half is enough.
- A fall counts even if no complete cycle follows it, and holds back "leak" as well. After a gap, any
  reading can show one. With no gap it takes a cleanup's low, since a last reading may be a shutdown.
- "No leak" isn't given while the floor is clearly climbing from its lowest recent point, however it
  got down there, or over any stretch at the end that has the required cycles.
- "No leak" isn't given while memory is over a tooth above its tallest recent peak, or has stayed that
  far above a typical one for three cycles' time. That allows for the swing, and for as much creep as
  the lows have shown, up to the tolerance. Above every peak since the last fall, it allows for neither.
- Gaps don't count as time watched. With too few cycles, the time to watch allows for two more than
  are missing, since a new watch begins partway through one.
- The growth range is a 99% interval, widened by what could have been missed between two readings.
- A cleared floor is said to be flat unless it moved suddenly, or the shape that's chosen is taller than
  four times the scatter of the lows plus what could have been missed between two readings.
- An explanation speaks of sudden steps only if a sudden, lasting step up was found. The table of
  shapes may still mark them as chosen for a smooth floor, since it shows which predicted best.
- After several steps up, the floor has to hold for twice the longest time between them. A fall
  doesn't cancel that, unless the steps are before the stretch of `--last`.
- Since the last sudden fall, or the start of the series, a lasting rise of up to a day between level
  stretches is a step for that rule, if the floor has risen faster than the tolerance overall. So is a rise
  in a gap. A longer one is a climb. With a period, a slow step is timed only to within about one.
  A long calm doesn't excuse the steps after it: it's enough that the floor has risen faster than the
  tolerance since one of them.
- Each series is judged alone, and the latest one sets the exit code. The last fall of a series that
  has ended is left out, as part of its shutdown. That's at most an eighth of the watch, or five minutes
  if that's longer.
- A watch won't begin unless just one process fits. After a restart it waits until just one does.
- A recording is CSV, with the columns `process,uptime_ms,resident_kib,swapped_kib,time`. The line
  `PROCESS,,,,ended` says that a process was seen to exit or restart, so a later reading begins a new
  series whatever its name. Lines that are damaged or out of order are passed over, with a warning.
- Only one watch at a time can add to a recording. A file that isn't a recording is left alone.
- A watch that fails partway still prints its report, and then exits with 2.

## Other rules, with `--period`
- Too few periods is the reason that's given before any other, and no range or shapes are shown until
  there are three. The time to watch is rounded up to what's printed.
- A shutdown that's left out still counts toward the three periods.
- A swing that doesn't stand out from the noise and blur of the lows is shown as 0 KiB, and that floor
  is judged as it is.
- Slower teeth are the swing if they come up to four times a period, and mostly at the same times. If
  they're more frequent, or keep their own time, they're major cleanups.
- With no other cleanup, a swing with several humps is still one cycle.
- The quiet hours are those that are typically within a thirty-second of the swing of the quietest.
  A verdict needs them in three periods. In one of those, hours within a quarter period will do.
- A leak's stretch has to have three quiet times in it, or else each of the last two periods has to
  have risen by more than the tolerance, with no sign of slowing.
- "Leak" isn't given if the last whole period, or the time since, has a low within one period's
  tolerance of the lowest of all.
- "Leak" isn't given if one rise, or one gap, holds a quarter of the growth or more, and the quiet hours
  that can be compared without it show no growth beyond the tolerance. Such a rise takes up to three
  hours, or a third of a period if that's less.
- What the floor gained in a gap, beyond its usual climb, counts as a step.
- "Clearly above the same hours" is for the last two lows, by more than their noise and blur and the
  growth that was measured. Periods from before a sudden fall don't count.
- A sudden rise since the last quiet hours can't be told from a big story yet, so it isn't a step. It
  holds back "no leak" only if the floor ends above every earlier period, so after an even busier day
  it can be cleared until the next quiet hours show it.
- "No leak" waits for another period if the last quiet level is below the one before by more than the
  tolerance allows, since that may have been a sudden fall. So it does if the floor has dropped suddenly
  below a typical period's since the quiet hours before last, and has been gaining on that since.
- A big story on a floor with no swing isn't a busy hour. It's judged as it is without a period, and
  can leave the verdict unsure.

## Other rules, with `--last`
- Where a rule goes by a share of the watch, that's a share of the stretch. A shutdown is part of the
  stretch, and is then left out of it.
- For a run that has ended, the time to watch the next one goes by the stretch.
- Rule 12 holds for the periods of the stretch, and also for those of the whole series.
- TIME is printed as other lengths are, so `96h` is shown as "4d".
