#!/usr/bin/env python3
"""Searches while volunteers do nothing but correct, as fast as the daemon takes their edits."""
import contextlib
import sys
import threading
import time
from concurrent.futures import ThreadPoolExecutor

sys.dont_write_bytecode = True
from harness import Client, daemon, isolated


def keep_correcting(number, details, stop):
    client = Client()
    grave = {"id": f"volunteer-{number}", "surname": "Lis"}
    while not stop.is_set():
        for version in range(5):
            client.send("correct", edits=[{"put": {**grave, "details": f"{version}{details}"}}])
        for _ in range(5):
            assert client.receive()["reply"] == "saved"
    client.close()


@contextlib.contextmanager
def crowd(volunteers, details):
    stop = threading.Event()
    with ThreadPoolExecutor(volunteers) as pool:
        work = [pool.submit(keep_correcting, n, details, stop) for n in range(volunteers)]
        try:
            yield
        finally:
            stop.set()
        for each in work:
            each.result()


def time_search(client, volunteers):
    """A search's wait mustn't grow with the time that the crowd has been at work.

    The wait is counted in corrections, so that the machine's speed doesn't matter.
    """
    time.sleep(1.5)
    client.send("search", name="Nowak")
    client.send("status")
    before = client.receive()["position"]
    meanwhile = client.receive()["position"] - before
    print(f"{volunteers} volunteers: {before} corrections before a search, {meanwhile} during it")
    assert meanwhile <= before // 3 + 5 * volunteers


@isolated
def check_searches_keep_up(volunteers, details_bytes):
    with daemon():
        client = Client()
        with crowd(volunteers, "x" * details_bytes):
            time_search(client, volunteers)
            assert client.ask("rebuild", rules="w -> v")["reply"] == "switched"
            time_search(client, volunteers)


# From a few volunteers to nearly all the connections, with short records and long ones.
for volunteers, details_bytes in [(4, 20), (16, 20), (16, 4000), (200, 4000), (500, 20)]:
    check_searches_keep_up(volunteers, details_bytes)
