#!/usr/bin/env python3
"""Suspends a busy daemon again and again, for longer than its patience. That takes six minutes.

Run it with the built program's path in PROGRAM. README.md says when it's needed.
"""
import os
import pathlib
import random
import signal
import sys
import time
from concurrent.futures import ThreadPoolExecutor

sys.dont_write_bytecode = True
sys.path.insert(0, str(pathlib.Path(__file__).resolve().parent.parent / "test"))
from harness import (
    POLISH, Client, error_of, helper_pid, is_running, isolated, run, sample_daemon, start, wait_for,
)


def keep_putting(length):
    """Ends when the daemon does."""
    client = Client()
    while True:
        client.put("E-1", "Lis", str(time.monotonic()) + "x" * random.choice([0, length]))


@isolated
def check(patience_ms, suspensions, length):
    with ThreadPoolExecutor() as threads, sample_daemon(f"{patience_ms}ms") as process:
        run("try", POLISH)
        serving, trial = helper_pid(1), helper_pid(2)
        putting = threads.submit(keep_putting, length)

        for number in range(suspensions):
            process.send_signal(signal.SIGSTOP)
            time.sleep(1.2 * patience_ms / 1000)
            process.send_signal(signal.SIGCONT)
            time.sleep(random.uniform(0.002, 0.006))
            assert is_running(serving) and is_running(trial), f"killed at suspension {number + 1}"
            assert len(run("search", "--trial", "Kowalski")) == 3

        os.kill(trial, signal.SIGSTOP)
        wait_for(lambda: not is_running(trial))
        assert error_of(start("search", "--trial", "Kowalski")) == "no trial is under way"
        assert is_running(serving) and putting.running()


check(patience_ms=1000, suspensions=150, length=0)
check(patience_ms=100, suspensions=1000, length=300_000)  # These orders overfill a pipe.
