# Notes
There are no open questions about the spec. README.md explains the terms, and its limits list the known
cases in which the program falls short of these rules.

## Rules that must always hold
1. Memory that moves to swap still counts as held, so swapping never looks like a cleanup.
2. A restart begins a new series. The fall across it is never taken for a cleanup.
3. We never get "leak" or "no leak" from fewer than the required number of complete cycles, however steep
   the graph looks, or, with a period, from fewer than three periods of watching.
4. A sawtooth on a flat floor, a cache that has warmed up and a single step aren't called leaks. With a
   period, nor is a floor that comes back to the same level in every period.
5. We're never told "no leak" while the growth range reaches beyond the tolerance in either direction.
6. We're never told "no leak" while the floor has been climbing faster than the tolerance ever since
   its last sudden fall, whether or not that fall was watched.
7. We're never told "no leak" on old cycles while memory has since climbed over a tooth above its
   earlier peaks.
8. We're never told that the floor rose in steps when it only stepped down.
9. If the tool is unsure, it says how much longer to watch.
10. With `--last`, the growth range never goes by a low from before the stretch.
11. Watching never changes the service, and never damages a recording or any other file. It records every
    reading, however few of them `--last` judges.
12. A service is never said to have ended while one of its threads is running.

## Other rules
### Watching and recording
- A service is one process. For a pool of workers, watch one worker. A watch won't begin unless just one
  process fits, and after a restart it waits until just one does.
- A process's name is its main thread's, even once that has exited, and its memory is counted once. With
  no live thread it has ended, whether or not its parent has collected it.
- Private memory is anonymous memory, in RAM or in swap, and private hugetlb pages, less what was freed
  by `MADV_FREE`. Mapped files and shared memory don't count.
- A process can be watched from the moment it's started. A reading that's spoiled by an exec, or by threads
  that exit, is taken again at once. It's skipped after 20 tries, or if no thread is found that has memory.
- A recording is CSV, with the columns `process,uptime_ms,resident_kib,swapped_kib,time`. The line
  `PROCESS,,,,ended` says that a process was seen to exit or restart, so a later reading begins a new
  series whatever its name. Lines that are damaged or out of order are passed over, with a warning.
- Only one watch at a time can add to a recording. A file that isn't a recording is refused.
- A watch that fails partway still prints its report, and then exits with 2.

### Cycles and gaps
- A complete cycle runs from one cleanup's low to the next. A low counts once memory has risen again, and
  a fall has to be deeper than the graph's jitter to be a cleanup.
- If the lows form a slower sawtooth of their own, its major cycles are the ones that count. That goes for
  a cache that's flushed over and over, too, but not for the swing of a `--period`.
- A service with no cleanups stays "unsure", however fast it grows.
- With too few cycles, the time to watch allows for two more than are missing, since a new watch begins
  partway through one.
- The last fall of a series that has ended is left out, as part of its shutdown. That's at most an eighth
  of the watch, or five minutes if that's longer.
- A pause in the readings of over ten times the one beside it is a gap. No cycle spans one, and it isn't
  time watched. So two short watches a week apart that end at the same height are unsure until what was
  really watched is enough.
- A lull is a time between two lows that's over three times the usual, and over an eighth of the floor
  that's being judged. It may be a gap, or a pause in the cleanups. "Leak" and "no leak" both have to hold
  with any one lull left out. If they don't, the range that's shown leaves it out.

### The range and the report
- The growth range is a 99% interval, widened by what could have been missed between two readings.
- Both ends of the tolerance are within it. If all of the range is below it, the floor is "still sinking",
  and is to be watched for as long again. If only part is, the range is too wide.
- A cleared floor is said to be flat unless it moved suddenly, or the shape that's chosen is taller than
  four times the scatter of the lows plus what could have been missed between two readings.
- An explanation speaks of sudden steps only if a sudden, lasting step up was found. The table of shapes
  may still mark them as chosen for a smooth floor, since it shows which predicted best.
- With no period, an unsure report on 48 hours of watching or more suggests `--period 24h`.

### Calling it a leak
- A leak has to be steady, over the whole floor, its later half or the floor since a sudden fall. That
  part has to have the required cycles by itself.
- "Leak" isn't given if the last lows, or the readings since, are clearly below the line through the lows
  before them. A cache has warmed up (rule 4) once its flat part stands out from the noise.
- After a sudden fall, or for the later half alone, a leak has to pass the floor's earlier height. After a
  fall, that's the highest that it held over five lows, apart from a high start.
- A brief burst doesn't set that height. In a burst, the floor is seen to jump up suddenly and to come
  suddenly back to about where it was, within a sixteenth of the time watched, give or take a cycle. A
  height that it climbed to or left gradually counts, and so does one whose rise or fall was in a gap.
  - A jump is sudden if it's about ten times the scatter of the lows, four times what the floor moved in
    as many cycles on either side, and a third of the burst's height. The floor also has to stay at the
    top for about as long as the jump took.
  - The floor is back if it's within an eighth of the jump, or the scatter of the lows, allowing for its
    usual climb. After a larger flush or step in the middle of a burst, it isn't back.
- "Leak" isn't given while the rise may be one more tooth of a slower sawtooth. That's until it's half as
  tall again as any earlier tooth, or has been watched for three times as long, which is the time that's
  asked for.
  - An earlier tooth gave back half its rise or more, and the middle half of that rise took an eighth of
    the time that the range is from, or more. If there's just one, it has to end within a quarter of its
    rise of where it began.
  - There's no wait if the last two teeth both ended higher than they began, the last by more than the
    tolerance, unless `--last` leaves some of the series out.

### Clearing it
- "No leak" goes by the later half, unless the whole floor is flat. So a floor that has leveled off, or one
  climb that has stopped, is cleared.
- It isn't given while the floor is clearly climbing from its lowest recent point, however it got down
  there, or over any part at the end that has the required cycles.
- It isn't given while memory is over a tooth above its tallest recent peak, or has stayed that far above a
  typical one for three cycles' time (rule 7). That allows for the swing, and for as much creep as the lows
  have shown, up to the tolerance. Above every peak since the last fall, it allows for neither.
- After two or more steps up, the floor has to hold for twice the longest time between them. A fall doesn't
  cancel the sudden steps before it, unless they're before the stretch of `--last`.
  - Since the last sudden fall, or the start of the series, any lasting rise of up to a day between level
    times is a step too, and so is a rise in a gap. A longer rise is a climb. With a period, a slow step is
    timed only to within about one.
  - Those count if the floor has risen faster than the tolerance, overall or since one of them. So a long
    calm doesn't excuse the steps after it.

### Sudden falls
- After a sudden, lasting fall, such as a flush, "no leak" goes only by the floor since. It needs the
  required cycles there, counting the one that ended the fall. Once the fall is in the earlier half, the
  later half is enough.
- A fall counts if it's all of these:
  - **Deep.** It's at least `--drop`, about five times the scatter of the lows, and twice what memory rises
    in one reading after a cleanup. If the floor was sinking anyway, it's that much more than twice the
    usual sinking. A fall that's spread out has to be this deep in each eighth of it.
  - **Sudden.** It's over within 8 cycles, or within a thirtieth of the watch if that's longer. It may
    count up to a fifteenth. A gap counts as one cycle.
  - **Lasting.** The floor was up for over a sixteenth of the watch before it, and stays down for as long,
    or for most of the time since. So a brief burst of work and a brief dip don't count.
- A fall counts even if it's in a gap, or no complete cycle follows it, and holds back "leak" as well. After
  a gap, any reading can show one. With no gap it takes a cleanup's low, since a last reading may be a
  shutdown.

### With `--period`
- Periods go by elapsed time, gaps included. But the three that a verdict needs are of time watched in one
  series, with any shutdown included, and a hundredth of one period is overlooked.
- Too few periods is the reason that's given before any other, and no range or shapes are shown until there
  are three. The time to watch is rounded up to what's printed.
- The swing is what repeats in each period, even if it's abrupt, like a nightly flush. It's no growth,
  sinking, step or fall. The chart shows the real readings, but the shapes, the range and the explanation
  are of the floor without it. A weekend or a big story neither makes a leak nor hides one.
- A swing that doesn't stand out from the noise and blur of the lows is shown as 0 KiB, and that floor is
  judged as it is. A big story on it isn't a busy hour, and can leave the verdict unsure.
- The cycles are the cleanups within the periods. Slower teeth are the swing if they come up to four times
  a period, and mostly at the same times. Otherwise they're major cleanups. With no other cleanup, each
  swing is one cycle, however many humps it has.
- The quiet hours are those that are typically within a thirty-second of the swing of the quietest. A
  verdict needs them in three periods. In one of those, hours within a quarter period will do.
- "Leak" isn't given in these cases:
  - The last whole period, or the time since, has a low within one period's tolerance of the lowest of all.
  - The growth has fewer than three quiet times in it, unless each of the last two periods has risen by more
    than the tolerance, with no sign of slowing.
  - One step holds a quarter of the growth or more, and the quiet hours that can be compared without it show
    no growth beyond the tolerance. Such a step lies in a gap, or takes up to three hours, or a third of a
    period if that's less.
- After a lasting step or sudden fall that doesn't repeat, "no leak" needs three periods since. What the
  floor gained in a gap, beyond its usual climb, counts as a step.
- "No leak" waits for the next quiet hours if the floor has gone below its last quiet level, or ends clearly
  above the same hours of every earlier period.
  - "Clearly above" is for the last two lows, by more than their noise and blur and the growth that was
    measured. Periods from before a sudden fall don't count.
  - A sudden rise since the last quiet hours can't be told from a big story yet, so it isn't a step. After
    an even busier day, it can be cleared until the next quiet hours show it.
- "No leak" waits for another period if the last quiet level is below the one before by more than the
  tolerance allows, since that may have been a sudden fall. So it does if the floor has dropped suddenly
  below a typical period's since the quiet hours before last, and has been gaining on that since.

### With `--last`
- The stretch is counted back from the series' last reading, by elapsed time, gaps included. If it holds
  all of the series, the option has no effect. Earlier series aren't cut.
- The stretch is judged as a watch that began where it does. So the chart, cycles, periods, swing, shapes
  and range are its own, and so is any share of the watch that a rule goes by. A shutdown is part of the
  stretch, and is then left out of it.
- The whole series is searched for teeth and stairs, and for a floor that comes back in each of its periods.
- For a run that has ended, the time to watch the next one goes by the stretch.
- TIME is printed as other lengths are, so `96h` is shown as "4d".
