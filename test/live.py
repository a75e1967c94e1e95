#!/usr/bin/env python3
"""Watches real processes with the built program, $PROGRAM.

After each change to its memory, a service waits until the recording has grown. So a slow machine
makes this test slower, but doesn't hide a tooth from the watch.
"""
import ctypes
import mmap
import os
import signal
import subprocess
import sys
import threading
import time
from concurrent.futures import ThreadPoolExecutor

MIB = 1 << 20


def allocate(mib):
    flags = mmap.MAP_PRIVATE | mmap.MAP_ANONYMOUS | mmap.MAP_POPULATE
    return mmap.mmap(-1, mib * MIB, flags=flags)


def await_readings(log):
    """Waits for two readings, since the first may have begun before this was called."""
    def count():
        return open(log).read().count("\n") if os.path.exists(log) else 0

    goal, deadline = max(count(), 1) + 2, time.monotonic() + 60
    while count() < goal:
        assert time.monotonic() < deadline, "no readings came"
        time.sleep(0.002)


def serve(kind, log):
    kept, began = [], time.monotonic()
    for _ in range(28 if kind in ("leak", "flat", "lazy") else 1):
        garbage = []
        for _ in range(3):
            garbage.append(allocate(8))
            await_readings(log)
        while kind == "leak" and len(kept) < 16 * (time.monotonic() - began):
            kept.append(allocate(1))
        for block in garbage:
            if kind == "lazy":
                block.madvise(mmap.MADV_FREE)
                kept.append(block)
            else:
                block.close()
        await_readings(log)
    kept.append(allocate(8))
    await_readings(log)
    if kind == "exec":
        os.execv(sys.executable, [sys.executable, __file__, "once", log])


def serve_without_main_thread(kind, log):
    """The main thread exits, at once or after some readings, and another one leaks."""
    def work():
        try:
            serve("leak", log)
        finally:
            os._exit(0)

    if kind == "main-exits-later":
        await_readings(log)
    threading.Thread(target=work).start()
    ctypes.CDLL(None).pthread_exit(None)


def start_service(kind, log):
    return subprocess.Popen([sys.executable, __file__, kind, log])


def start_watch(log, *options):
    command = [os.environ["PROGRAM"], "watch", "--every", "20ms", "--log", log, *options]
    return subprocess.Popen(command, stdout=subprocess.PIPE, stderr=subprocess.PIPE, text=True)


def check(watch, exit_code, *phrases):
    try:
        out, err = watch.communicate(timeout=120)
    finally:
        watch.kill()
    assert watch.returncode == exit_code and all(p in out for p in phrases), out + err


def watch_to_the_end(kind, exit_code, *phrases):
    # These run for seconds, so the tolerance is scaled up to suit. The leak is 56G an hour.
    service = start_service(kind, kind + ".csv")
    watch = start_watch(kind + ".csv", "--pid", str(service.pid), "--tolerance", "4G")
    check(watch, exit_code, *phrases)
    assert service.wait() == 0


def watch_without_main_thread(kind):
    service = start_service(kind, kind + ".csv")
    while kind == "main-exits-first" and "zombie" not in open(f"/proc/{service.pid}/status").read():
        time.sleep(0.002)
    watch = start_watch(kind + ".csv", "--pid", str(service.pid), "--tolerance", "4G")
    try:
        # The watch has to see the service end before this collects it.
        check(watch, 1, "Series 1 of 1", "Verdict:  LEAK")
    finally:
        service.kill()
        service.wait()


def follow_a_pid_file():
    watch = None
    try:
        for _ in range(2):
            service = start_service("once", "restart.csv")
            with open("service.pid", "w") as file:
                file.write(f"{service.pid}\n")
            watch = watch or start_watch("restart.csv", "--pid-file", "service.pid")
            assert service.wait() == 0
    finally:
        watch.send_signal(signal.SIGTERM)
    check(watch, 3, f"process {service.pid}", "Series 2 of", "0 complete")


def watch_as_it_starts():
    """The process execs several times, just as the watch takes its only reading."""
    for _ in range(200):
        service = subprocess.Popen(["env"] * 8 + ["sleep", "60"])
        try:
            command = [os.environ["PROGRAM"], "watch", "--pid", str(service.pid), "--for", "1s"]
            done = subprocess.run(command, capture_output=True, text=True, timeout=60)
        finally:
            service.kill()
            service.wait()
        assert done.returncode == 3 and "1 reading" in done.stdout, done.stdout + done.stderr


def main():
    watch_as_it_starts()
    with ThreadPoolExecutor(7) as pool:
        for job in [
            pool.submit(watch_to_the_end, "leak", 1, "Verdict:  LEAK"),
            pool.submit(watch_to_the_end, "flat", 0, "Verdict:  NO LEAK"),
            pool.submit(watch_to_the_end, "lazy", 0, "Verdict:  NO LEAK"),
            pool.submit(watch_to_the_end, "exec", 3, "Series 2 of", "0 complete"),
            pool.submit(watch_without_main_thread, "main-exits-first"),
            pool.submit(watch_without_main_thread, "main-exits-later"),
            pool.submit(follow_a_pid_file),
        ]:
            job.result()


if __name__ == "__main__":
    if len(sys.argv) == 1:
        main()
    elif sys.argv[1].startswith("main-exits"):
        serve_without_main_thread(*sys.argv[1:])
    else:
        serve(*sys.argv[1:])
