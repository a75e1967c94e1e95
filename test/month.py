#!/usr/bin/env python3
"""Gives the built program, $PROGRAM, a month of readings taken a second apart."""
import os
import random
import subprocess

DAY = 24 * 3600


def check(flush_kib, burst_kib, exit_code, *phrases, swing_kib=0, options=()):
    rng = random.Random(1)
    with open("month.csv", "w") as file:
        file.write("process,uptime_ms,resident_kib,swapped_kib,time\n")
        for second in range(30 * DAY):
            # The leak is 2 MiB an hour, under teeth of 47 seconds.
            held = 300_000 + second * 2048 // 3600 + second % 47 * 1500 + int(rng.random() * 2000)
            held += swing_kib * abs(second % DAY - DAY // 2) // (DAY // 2)
            if second < 22 * DAY:
                held += flush_kib
            if 2 * DAY < second < 20 * DAY and second % (DAY // 4) < 600:
                held += burst_kib
            file.write(f"7:1,{second * 1000},{held - 5000},5000,2027-01-09T10:00:00Z\n")

    done = subprocess.run(
        [os.environ["PROGRAM"], "report", "month.csv", *options],
        capture_output=True, text=True, timeout=60,
    )
    os.remove("month.csv")
    assert done.returncode == exit_code, done.stdout + done.stderr
    assert all(phrase in done.stdout for phrase in phrases), done.stdout


check(0, 0, 1, "55147 complete", "Growth:   2.0 MiB to 2.0 MiB an hour")
check(4_000_000, 0, 3, "The floor fell suddenly", "Growth:   2.0 MiB to 2.0 MiB an hour")
check(100_000, 4_000_000, 1, "Verdict:  LEAK", "Growth:   1.6 MiB to 2.1 MiB an hour")
check(
    0, 0, 1, "55147 complete", "24h, 30 watched", "Growth:   2.0 MiB to 2.0 MiB an hour",
    swing_kib=200_000, options=["--period", "24h"],
)
check(
    4_000_000, 0, 1, "Judged:   the last 4d, 345,601 readings", "Growth:   2.0 MiB to 2.0 MiB an hour",
    swing_kib=200_000, options=["--last", "96h", "--period", "24h"],
)
check(
    0, 4_000_000, 1, "Verdict:  LEAK",
    swing_kib=200_000, options=["--period", "24h", "--cycles", "50000"],
)
check(4_000_000, 0, 0, "Judged:   the last 4d", options=["--last", "96h", "--tolerance", "3M"])
