# Reviews

## 2027-01-09, of da34693
I tried some 30,000 drawn recordings with known answers, with and without `--last` and `--period`, and
found no panic. A month of one-second readings took under 2 s with each set of options. Without `--last`,
360 reports matched those of the program before it. I watched a real process, with its recording rotated,
replaced, removed, cut short, linked, doubled and piped back in, and nothing was lost without a warning.
I didn't try real swapping, or another user's process.

To repeat a case, save this as rec.py, and run `python3 rec.py 'FLOOR' HOURS ['WHEN'] | tmp/main report - OPTIONS`.
FLOOR is in MiB at hour `h`, under half-hour teeth, and WHEN says which readings are taken.

```python
import sys
floor, hours = eval("lambda h: " + sys.argv[1]), float(sys.argv[2])
is_read = eval("lambda h: " + (sys.argv[3:] + ["True"])[0])
print("process,uptime_ms,resident_kib,swapped_kib,time")
for i in range(round(hours * 20) + 1):
    if is_read(i / 20):
        print(f"1:1,{i * 180000},{round(1024 * (floor(i / 20) + i % 10 * 4))},0,2027-01-01T00:00:00Z")
```

### Bugs, worst first
The rules are those of NOTES.md.

1. **`--last` clears a floor that has climbed 4 MiB an hour ever since a flush.** Both of these should be
   unsure, by rule 9, which NOTES.md says outranks the ticket. Both say "NO LEAK. The floor is flat.", and
   exit with 0.
   - A flush, and then a six-hour job that leaves 100 MiB behind each day, five days running:
     `'800 if h < 100 else 300 + 100 * ((h - 100) // 24 + max(0, (h - 100) % 24 - 18) / 6)' 234`, with
     `--last 12h`. Without the option, the report says "The floor fell suddenly. It's climbing".
   - A flush, and then seven sudden steps of 200 MiB, two days apart:
     `'800 if h < 24 else 300 + 200 * ((h - 24) // 48)' 396`, with `--last 24h`. At 348 hours it's rightly
     unsure, so one more step gets it cleared. Without the option it's LEAK. The day before the flush is
     now under a sixteenth of the series, but NOTES.md says that with `--last` such shares are of the stretch.
2. **Major teeth on a flat floor are called a leak, with no options, if the watch began with a quiet time.**
   `'300 + (h > 26) * (h % 26) * (4.4 if h >= 78 else 4)' 103.8` is a flat day and then three teeth, the
   last a tenth taller. Both major cleanups go back to 300 MiB, so by rules 3 and 4 it isn't a leak. It says
   LEAK, at 4.2 to 4.6 MiB an hour. With a tooth in place of the flat day, it's unsure. Six major cleanups
   don't help: `'300 + (h > 312) * (h % 26) * (5 if h >= 468 else 4)' 493.8` is LEAK too. The last
   ticket's closing note mentioned this fault.
3. **`--period` with `--last` calls one of many equal teeth a leak.** `'300 + 10 * (h % 72)' 286.8`, with
   `--period 24h --last 72h`, is the fourth tooth of a sawtooth that goes back to 300 MiB every three days.
   It should be unsure, by rule 4 and README.md's "one more tooth", as it is with either option alone. It says
   LEAK, and still does on the fourteenth tooth (1006.8 hours). Teeth of 76 to 96 hours do it too.
4. **Days that nobody watched count as periods.** `300 117 'h <= 7 or h in (30, 100) or h >= 110'`, with
   `--period 24h`, is two 7-hour watches, and between them two that took one reading each, as `--for 3s` or
   a quick Ctrl-C does. That's 14 hours, so it should be unsure, by rule 11, as it is without those two
   readings. It says "Watched: 3d 12h", "3 watched" and NO LEAK. With the floor `'300 + 4 * h'`, it says LEAK.
5. **With `--period`, a floor that only stepped down "has risen in sudden steps".**
   `'600 - 100 * (h >= 59) - 100 * (h >= 79) + (8 <= h % 24 < 20) * (120 if h < 96 else 40)' 144`, with
   `--period 24h`, is two flushes under an abrupt daily swing, with a quiet weekend. The swing is no step,
   so rule 8 forbids those words. Unsure is the right verdict. About 1 in 30 such drawn weeks spoke of a step up.

### For the owner to decide
These are as README.md or NOTES.md describes them, but could hurt. I saw each one.
- **A floor that has gained 1.8 GiB in nine steps is cleared, as "The floor is flat",** if it has never fallen:
  `'300 + 200 * (h // 48)' 468`, with `--last 24h`. Should that depend on whether there was once a flush?
- **A cache that's refilling after one flush is LEAK,** while it's still 160 MiB below where it was:
  `'700 if h < 100 else 300 + min(400, 8 * (h - 100))' 130`, with `--last 24h`.
- **One old climb and flush undoes the ticket's own case.** With a 100-hour climb, a flush, 16 flat days and
  then four that leak 4 MiB an hour, `--last 96h` is unsure once the lows have any noise. In 7 of 8 tries it
  asked for 29 to 47 more days, though the rise would outgrow that tooth in under three.
- **Seven to nine hours of a morning can be LEAK** on a healthy service, and nothing suggests `--period` before
  48 hours. README.md's first example is a six-hour watch.
- **Memory that grows 100 MiB an hour with no cleanup** stays unsure, and is told to watch for another day.
- **A leak is cleared** while a release cancels it, and for its first four hours at 4 MiB an hour in noisy
  lows. So is a 60 MiB step since the last quiet hours, if an earlier day was busier.
