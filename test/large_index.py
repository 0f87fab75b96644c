#!/usr/bin/env python3
"""Rebuilds and tries a large index while volunteers work, and prints how long they waited.

Set GRAVES for another size.
"""
import os
import random
import signal
import subprocess
import sys
import threading
import time
from concurrent.futures import ThreadPoolExecutor

sys.dont_write_bytecode = True
from harness import PROGRAM, Client, daemon, helper_pid, read_log, wait_for

GRAVES = int(os.environ.get("GRAVES", 200_000))
SYLLABLES = "ko wa szy mań no lis rze cza bą dro wiś nie ka miń le wan do zie ja łu".split()
ENDINGS = ["ski", "ska", "k", "kówna"]
NO_LETTERS = ",".join("abcdefghijklmnopqrstuvwyząłńóś") + " ->"

random.seed(1)
with open("graves.csv", "w", encoding="utf-8") as rows:
    rows.write("id,surname,details\n")
    for n in range(GRAVES):
        surname = "".join(random.choices(SYLLABLES, k=random.randint(2, 4))) + random.choice(ENDINGS)
        rows.write(f"grave-{n},{surname.capitalize()},Śp. Jan 1850-1901 Pokój jego duszy\n")


def volunteer(number, stop):
    """Returns the number of corrections made, and the longest waits for one and for a search."""
    client, count, put_wait, search_wait = Client(), 0, 0, 0
    while not stop.is_set():
        began = time.monotonic()
        client.put(f"volunteer-{number}", f"Test{number}x{count}")
        saved = time.monotonic()
        assert client.search(f"Test{number}x{count}") == [f"volunteer-{number}"]
        put_wait = max(put_wait, saved - began)
        search_wait = max(search_wait, time.monotonic() - saved)
        assert client.search(f"Test{number}x{count - 1}") == []
        count += 1
    return count, put_wait, search_wait


def run_under_load(command, rules):
    stop = threading.Event()
    with ThreadPoolExecutor() as pool:
        volunteers = [pool.submit(volunteer, number, stop) for number in range(4)]
        with open("new.rules", "w", encoding="utf-8") as file:
            file.write(rules)
        began = time.monotonic()
        try:
            ran = subprocess.run([PROGRAM, command, "new.rules"], capture_output=True, timeout=120)
        finally:
            stop.set()
        counts, put_waits, search_waits = zip(*[each.result() for each in volunteers])
    lines = ran.stdout.decode().splitlines()
    print(
        f"{lines[0]} ({len(lines)} lines) in {time.monotonic() - began:.1f} s, with {sum(counts)}",
        f"corrections. Longest correction {max(put_waits):.3f} s, search {max(search_waits):.3f} s",
    )
    assert min(counts) > 0
    return sum(counts), lines


def kill_after_switch(old, new):
    wait_for(lambda: f"helper {new} took over" in read_log())
    os.kill(helper_pid(old), signal.SIGKILL)


with daemon():
    subprocess.run([PROGRAM, "load", "graves.csv"], check=True)
    client = Client()
    client.put("known", "Kowalska")
    client.search("Kowalska")  # This waits for the helper to catch up with the load.
    client.ask("save_search", search={"name": "Kovalski", "grave": "known"}, required=True)
    position = GRAVES + 1

    # The last rules make nearly every name match every other, which gives the largest report.
    for rules, outcome in [
        ("ska$ -> ski\nw -> v\nówna$ ->", "switched"),
        ("w -> v", "refused"),
        (NO_LETTERS, "switched"),
    ]:
        count, lines = run_under_load("rebuild", rules)
        position += count
        assert lines[0].startswith(outcome), lines[:5]

    status = client.ask("status")
    assert (status["position"], status["records"]) == (position, GRAVES + 5)
    assert len(client.search("Kovalski")) == GRAVES + 1

    # Going back gives as large a report. This one is made again, from a snapshot of its own.
    os.kill(helper_pid(4), signal.SIGSTOP)
    with ThreadPoolExecutor() as pool:
        killer = pool.submit(kill_after_switch, old=4, new=5)
        _, lines = run_under_load("rebuild", "ska$ -> ski\nw -> v")
        killer.result()
    assert any(line.startswith("kovalski lost") for line in lines), lines[:5]

    # A trial's reply is as large, and so is its search. Then it goes live.
    _, lines = run_under_load("try", NO_LETTERS)
    assert lines[0].startswith("tried"), lines[:5]
    assert len(client.ask("search", name="Kovalski", trial=True)["graves"]) == GRAVES + 1
    assert len(client.search("Kovalski")) < GRAVES / 100
    _, lines = run_under_load("rebuild", NO_LETTERS)
    assert lines[0].startswith("switched") and "helper 7 took over" in read_log(), lines[:5]
