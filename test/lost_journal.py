#!/usr/bin/env python3
"""Meddles with a running daemon's journal. Each check begins with the sample."""
import os
import subprocess
import sys

sys.dont_write_bytecode = True
from harness import (
    SAMPLE, Client, daemon, error_of, isolated, load_sample, run, sample_daemon, start,
)

LOAD = ("load", SAMPLE / "graves.csv")
RELOADED = ["saved: position 6, records 6, unchanged 6"]
REFUSAL = "the journal can't be written"


def shell(command):
    subprocess.run(command, shell=True, check=True)


@isolated
def check_nothing_is_saved_after(mishap):
    with daemon():
        shell("cp -a graves older")
        load_sample()
        shell(mishap)
        assert error_of(start(*LOAD)) == f"after loading 0 rows: {REFUSAL}"
        assert error_of(start("put", "A-1", "Kowalski", "Jan, 1851-1919")) == REFUSAL
        assert Client().ask("correct", edits=[])["code"] == "unavailable"
        assert error_of(start("put", "E-2", "Lis", "")) == REFUSAL
        assert Client().search("Nowak") == ["C-3"]


@isolated
def check_backup_and_move(backup):
    with sample_daemon():
        shell(backup)
        assert run(*LOAD) == RELOADED
        os.rename("graves", "elsewhere")
        assert error_of(start("put", "E-2", "Lis", "")) == REFUSAL
        assert error_of(start(*LOAD)) == f"after loading 0 rows: {REFUSAL}"
        os.rename("elsewhere", "graves")
        assert run(*LOAD) == RELOADED
    with daemon():
        assert run("status") == ["position 6, records 6"]


for mishap in ["rm -r graves", "truncate -s 0 graves/*", "cp older/* graves"]:
    print(mishap)
    check_nothing_is_saved_after(mishap)

for backup in ["cp -r graves backup", "cp -al graves backup"]:
    print(backup)
    check_backup_and_move(backup)
