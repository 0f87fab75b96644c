#!/usr/bin/env python3
"""A helper is killed for its own silence, and never for time that the daemon spent elsewhere.

The daemon is held up by a signal here. A disk that's slow to sync does the same.
"""
import os
import signal
import sys
import time

sys.dont_write_bytecode = True
from harness import Client, daemon, helper_pid, is_running, isolated, wait_for

PATIENCE = 2
LONG = "x" * (3 << 20)


def hold_up(daemon_pid, helper, stalls):
    """Lets the two run in turn, so that only a pipeful passes between them for each stall."""
    time.sleep(0.05)
    for seconds in stalls:
        os.kill(daemon_pid, signal.SIGSTOP)
        os.kill(helper, signal.SIGCONT)
        time.sleep(seconds)
        os.kill(helper, signal.SIGSTOP)
        os.kill(daemon_pid, signal.SIGCONT)
        time.sleep(0.05)
        assert is_running(helper), "a healthy helper was killed"
    os.kill(helper, signal.SIGCONT)


@isolated
def check_stalls(order, reply, stalls):
    with daemon("--patience", f"{PATIENCE}s") as process:
        client, helper = Client(), helper_pid(1)
        for id in "abc":
            client.put(id, "Nowak", reply)
        assert client.search("Lis") == []

        os.kill(helper, signal.SIGSTOP)
        if order:
            client.put("d", "Lis", order)
        client.send("search", name="Nowak")
        hold_up(process.pid, helper, stalls)
        assert [grave["details"] for grave in client.receive()["graves"]] == [reply] * 3
        assert is_running(helper)


@isolated
def check_hung_helper():
    """However busy the daemon is, a helper that's really stuck is replaced."""
    with daemon("--patience", f"{PATIENCE}s"):
        client, helper = Client(), helper_pid(1)
        os.kill(helper, signal.SIGSTOP)
        client.put("a", "Nowak", LONG)
        wait_for(lambda: client.put("b", "Lis", str(time.monotonic())) and not is_running(helper))
        assert client.search("Nowak") == ["a"]


# The time is lost on the way to the helper or on the way back, bit by bit or all at once.
for order, reply in [("", ""), (LONG, ""), ("", LONG)]:
    for stalls in [[PATIENCE / 5] * 6, [PATIENCE * 1.1]]:
        print(f"an order of {len(order)} bytes, a reply of {3 * len(reply)}, stalls of {stalls}")
        check_stalls(order, reply, stalls)

check_hung_helper()
