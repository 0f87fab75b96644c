#!/usr/bin/env python3
"""Repeats puts, mostly by loading a file again, and looks at the real journal."""
import os
import pathlib
import shutil
import sys

sys.dont_write_bytecode = True
from harness import SAMPLE, Client, daemon, isolated, run, sample_daemon

# The sample was loaded into this twice, when every put was an edit. Its unused end is cut off.
OLD_JOURNAL = pathlib.Path(__file__).resolve().parent / "loaded-twice"


def load(file):
    [line] = run("load", file)
    return line


def contents(folder):
    """The log sets room aside ahead of its records, so its size alone could hide a few."""
    return {name: pathlib.Path(folder, name).read_bytes() for name in os.listdir(folder)}


@isolated
def check_journal_stays_as_it_is():
    with open("many.csv", "w") as rows:
        rows.write("id,surname,details\n")
        rows.writelines(f"grave-{n},Nowak{n},Jan 1850-1901\n" for n in range(100_000))
    with sample_daemon():
        assert load("many.csv") == "saved: position 100006, records 100006"
        first = contents("graves")
        for _ in range(9):
            assert load("many.csv") == "saved: position 100006, records 100006, unchanged 100000"
        assert contents("graves") == first


@isolated
def check_old_journal_keeps_its_position():
    shutil.copytree(OLD_JOURNAL, "old")
    for _ in range(2):
        with daemon("--dir", "old"):
            assert run("status") == ["position 12, records 6"]
            assert load(SAMPLE / "graves.csv") == "saved: position 12, records 6, unchanged 6"
            assert Client().ask("search", name="Nowak")["position"] == 12


@isolated
def check_longest_correction():
    """Its puts are all of one grave, and every other one is unchanged."""
    edits = [{"put": {"id": "a", "surname": "AABB"[n % 4], "details": ""}} for n in range(76_000)]
    with daemon():
        client = Client()
        saved = client.ask("correct", edits=edits)
        assert saved == {"reply": "saved", "position": 38_000, "records": 1, "unchanged": 38_000}
        assert client.search("B") == ["a"]


check_journal_stays_as_it_is()
check_old_journal_keeps_its_position()
check_longest_correction()
