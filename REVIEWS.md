# Reviews
Each review is as it was written. Of their bugs, the first review's 4 and 5 and the second's 4 are still
open. Of their gaps, the nine steps and the flush since the last quiet hours are closed.

## 2027-01-09, of da34693
I tried some 30,000 drawn recordings with known answers, with and without `--last` and `--period`, and
found no panic. A month of one-second readings took under 2 s with each set of options. Without `--last`,
360 reports matched those of the program before it. I watched a real process, with its recording rotated,
replaced, removed, cut short, linked, doubled and piped back in, and nothing was lost without a warning.
I didn't try real swapping, or another user's process.

To repeat a case, save this as rec.py, and run `python3 rec.py 'FLOOR' HOURS ['WHEN'] | tmp/main report - OPTIONS`.
FLOOR is in MiB at hour `h`, under half-hour teeth, and WHEN says which readings are taken.

```python
import sys
floor, hours = eval("lambda h: " + sys.argv[1]), float(sys.argv[2])
is_read = eval("lambda h: " + (sys.argv[3:] + ["True"])[0])
print("process,uptime_ms,resident_kib,swapped_kib,time")
for i in range(round(hours * 20) + 1):
    if is_read(i / 20):
        print(f"1:1,{i * 180000},{round(1024 * (floor(i / 20) + i % 10 * 4))},0,2027-01-01T00:00:00Z")
```

### Bugs, worst first
The rules are those of NOTES.md.

1. **`--last` clears a floor that has climbed 4 MiB an hour ever since a flush.** Both of these should be
   unsure, by rule 9, which NOTES.md says outranks the ticket. Both say "NO LEAK. The floor is flat.", and
   exit with 0.
   - A flush, and then a six-hour job that leaves 100 MiB behind each day, five days running:
     `'800 if h < 100 else 300 + 100 * ((h - 100) // 24 + max(0, (h - 100) % 24 - 18) / 6)' 234`, with
     `--last 12h`. Without the option, the report says "The floor fell suddenly. It's climbing".
   - A flush, and then seven sudden steps of 200 MiB, two days apart:
     `'800 if h < 24 else 300 + 200 * ((h - 24) // 48)' 396`, with `--last 24h`. At 348 hours it's rightly
     unsure, so one more step gets it cleared. Without the option it's LEAK. The day before the flush is
     now under a sixteenth of the series, but NOTES.md says that with `--last` such shares are of the stretch.
2. **Major teeth on a flat floor are called a leak, with no options, if the watch began with a quiet time.**
   `'300 + (h > 26) * (h % 26) * (4.4 if h >= 78 else 4)' 103.8` is a flat day and then three teeth, the
   last a tenth taller. Both major cleanups go back to 300 MiB, so by rules 3 and 4 it isn't a leak. It says
   LEAK, at 4.2 to 4.6 MiB an hour. With a tooth in place of the flat day, it's unsure. Six major cleanups
   don't help: `'300 + (h > 312) * (h % 26) * (5 if h >= 468 else 4)' 493.8` is LEAK too. The last
   ticket's closing note mentioned this fault.
3. **`--period` with `--last` calls one of many equal teeth a leak.** `'300 + 10 * (h % 72)' 286.8`, with
   `--period 24h --last 72h`, is the fourth tooth of a sawtooth that goes back to 300 MiB every three days.
   It should be unsure, by rule 4 and README.md's "one more tooth", as it is with either option alone. It says
   LEAK, and still does on the fourteenth tooth (1006.8 hours). Teeth of 76 to 96 hours do it too.
4. **Days that nobody watched count as periods.** `300 117 'h <= 7 or h in (30, 100) or h >= 110'`, with
   `--period 24h`, is two 7-hour watches, and between them two that took one reading each, as `--for 3s` or
   a quick Ctrl-C does. That's 14 hours, so it should be unsure, by rule 11, as it is without those two
   readings. It says "Watched: 3d 12h", "3 watched" and NO LEAK. With the floor `'300 + 4 * h'`, it says LEAK.
5. **With `--period`, a floor that only stepped down "has risen in sudden steps".**
   `'600 - 100 * (h >= 59) - 100 * (h >= 79) + (8 <= h % 24 < 20) * (120 if h < 96 else 40)' 144`, with
   `--period 24h`, is two flushes under an abrupt daily swing, with a quiet weekend. The swing is no step,
   so rule 8 forbids those words. Unsure is the right verdict. About 1 in 30 such drawn weeks spoke of a step up.

### For the owner to decide
These are as README.md or NOTES.md describes them, but could hurt. I saw each one.
- **A floor that has gained 1.8 GiB in nine steps is cleared, as "The floor is flat",** if it has never fallen:
  `'300 + 200 * (h // 48)' 468`, with `--last 24h`. Should that depend on whether there was once a flush?
- **A cache that's refilling after one flush is LEAK,** while it's still 160 MiB below where it was:
  `'700 if h < 100 else 300 + min(400, 8 * (h - 100))' 130`, with `--last 24h`.
- **One old climb and flush undoes the ticket's own case.** With a 100-hour climb, a flush, 16 flat days and
  then four that leak 4 MiB an hour, `--last 96h` is unsure once the lows have any noise. In 7 of 8 tries it
  asked for 29 to 47 more days, though the rise would outgrow that tooth in under three.
- **Seven to nine hours of a morning can be LEAK** on a healthy service, and nothing suggests `--period` before
  48 hours. README.md's first example is a six-hour watch.
- **Memory that grows 100 MiB an hour with no cleanup** stays unsure, and is told to watch for another day.
- **A leak is cleared** while a release cancels it, and for its first four hours at 4 MiB an hour in noisy
  lows. So is a 60 MiB step since the last quiet hours, if an earlier day was busier.

## 2027-01-09, a second look, of a855e8c
The code is as it was, so the bugs above stand. I looked at what comes after the last low, at each hour of
the day for a step under `--period`, and at how a watch finds its process. The cases use rec.py, above.

I tried 60,000 drawn recordings with known answers, with other periods, `--cycles 8`, ended runs, odd teeth,
too few readings in a cycle, and a change of `--every` between watches. Eleven came out wrong: four called
a step or a cache a leak under `--period`, five were like the last review's bug 5, and two called a flat
floor under ever taller teeth a leak. Most of the cases below came from sweeps that were made by hand.
I found no panic. Nothing went wrong with CRLF, a byte order mark, extreme options, a full standard output,
a pid file that's linked or whose folder is remade, or a storm of forks and threads. A month of readings
with periods down to a minute took under 2 s. I didn't try real swapping, hugetlb or another user's process.

### Bugs, worst first
1. **A flush between two watches gets a leak cleared, with no options.** Both of these have climbed ever
   since a 500 MiB flush, so by rule 9 they can't be cleared, and README.md says that a verdict has to allow
   for a flush in a gap. With no gap, both are unsure. With it, they say "NO LEAK. The floor is flat.", exit
   with 0, and give a range "over the last" cycles that all lie in the first watch.
   - Two weeks with a nightly cleanup, a six-hour gap, and then five days that leak 4 MiB an hour:
     `'800 + 4 * (h % 24) if h < 336 else 300 + 4 * (h - 336)' 456 'not 330 < h < 336'`. The second watch
     alone is LEAK, from 238 cycles.
   - Two flat days, a one-hour gap, and then a day that gains 480 MiB with no cleanup:
     `'800 if h < 48 else 300 + 20 * (h - 48) - round(h * 20) % 10 * 4' 72 'not 47 < h < 48'`.
2. **When the cleanups stop, days of climbing are cleared.** NOTES.md rules out "no leak" while memory is over
   a tooth above its tallest recent peak. Both of these should be unsure, and say "NO LEAK. The floor is flat."
   - A nightly cleanup of 96 MiB stops, and the floor climbs 4 MiB an hour for three and a half days:
     `'300 + 4 * (h % 24 if h < 336 else h - 336)' 420`. It ends at 636 MiB, and no peak before was over 432.
   - Under a daily swing, teeth of 36 MiB stop, and memory climbs as fast for two days:
     `'300 + 80 * (8 <= h % 24 < 20) if h < 96 else 300 + 4 * (h - 96) - round(h * 20) % 10 * 4' 144`, with
     `--period 24h`. It ends at 492 MiB in the quiet hours, which were at 300, and no peak before was over 416.
3. **With `--period 24h`, a single step is called a leak.** Rule 4 forbids that. Each of these has one step
   of 200 MiB, and says "LEAK. The floor is rising steadily", at about 4 MiB an hour. In watches of three
   or four days, it happened for about 1 in 500 sudden steps, and 1 in 60 that took two or three hours.
   - Two hours before a nightly flush, with two identical days after it:
     `'300 + 4 * (h % 24) + 200 * (h >= 22)' 72`.
   - Over two hours of the fourth evening: `'300 + 80 * (8 <= h % 24 < 20) + 100 * min(2, max(0, h - 91))' 120`.
   - In a six-hour gap: `'300 + 12 * (h % 24) + 200 * (h > 44)' 96 'not 44 < h < 50'`.
4. **Given a thread's id, `--pid` says that a running service has ended.** htop lists such ids under "PID".
   It should refuse the id, or watch until the process ends, by rule 10. It says "watching process", and when
   that thread exits, "the process has ended" and "This run has ended". This one stops after 2 s, not 5:

       python3 -c 'import threading as t, time; x = t.Thread(target=time.sleep, args=[2]); x.start()
       print(x.native_id, flush=True); time.sleep(9)' | (read id; tmp/main watch --pid $id --every 100ms --for 5s)

### For the owner to decide
I saw each of these. They may be meant, but could hurt.
- **After a restart, `--name` can settle on a child that the old run left behind,** since for a moment it's
  the only one with that name. It doesn't look again while that child lives. The new run leaked 10 MiB a
  second, and the report was the child's NO LEAK, with exit code 0.
- **`--name` compares only 15 bytes,** which neither README.md nor NOTES.md says. With the API not running,
  `--name subscription-service-api` watched subscription-service-worker, and showed only its pid.
- **Memory that has sunk 1.4 GiB over three days with no cleanup is "flat",** and cleared on the cycles from
  before: `'3000 if h < 48 else 3000 - 20 * (h - 48) - round(h * 20) % 10 * 4' 120`. Should it be "still sinking"?
- **With `--period 24h`, a flush since the last quiet hours can hide a steep climb,** even when it's two thirds
  of the swing: `'800 + 12 * (h % 24) + (h > 232) * (20 * (h - 232) - 200)' 240` is NO LEAK.
- **With `--period 24h`, a cache that has been full for 32 of 72 hours is LEAK:**
  `'300 + 12 * (h % 24) + 5 * min(h, 40)' 72`. README.md warns of this only for a quiet day.
