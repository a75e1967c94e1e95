#!/usr/bin/env python3
"""Runs README.md's examples as they're shown, with the built program, $PROGRAM, as tmp/main."""
import os
import re
import subprocess
from pathlib import Path

readme = (Path(__file__).parent.parent / "README.md").read_text(encoding="utf-8")
report, watch = re.findall(r"```sh\n(.*?)```", readme, re.DOTALL)
[shown] = re.findall(r"```text\n(.*?)```", readme, re.DOTALL)

os.makedirs("readme/tmp")
os.symlink(os.path.abspath(os.environ["PROGRAM"]), "readme/tmp/main")


def run(commands):
    return subprocess.run(
        ["sh"], input=commands, cwd="readme", capture_output=True, encoding="utf-8", timeout=60
    )


done = run(report)
assert (done.returncode, done.stdout, done.stderr) == (1, shown, ""), done

done = run(watch)
assert done.returncode == 3 and "No complete cycle has been seen" in done.stdout, done
