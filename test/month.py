#!/usr/bin/env python3
"""Gives the built program, $PROGRAM, a month of readings taken a second apart."""
import os
import random
import re
import subprocess

rng = random.Random(1)
with open("month.csv", "w") as file:
    file.write("process,uptime_ms,resident_kib,swapped_kib,time\n")
    for second in range(30 * 24 * 3600):
        # The leak is 2 MiB an hour, under teeth of 47 seconds.
        held = 300_000 + second * 2048 // 3600 + second % 47 * 1500 + int(rng.random() * 2000)
        file.write(f"7:1,{second * 1000},{held - 5000},5000,2027-01-09T10:00:00Z\n")

done = subprocess.run(
    [os.environ["PROGRAM"], "report", "month.csv"], capture_output=True, text=True, timeout=60
)
os.remove("month.csv")
assert done.returncode == 1, done.stdout + done.stderr
assert "55147 complete" in done.stdout, done.stdout
assert re.search(r"Growth: +2\.0 MiB to 2\.0 MiB an hour", done.stdout), done.stdout
