#!/usr/bin/env python3
"""What the commands print when a helper is stuck or dies. Each check begins with the sample."""
import contextlib
import os
import signal
import sys
import tempfile
import time

sys.dont_write_bytecode = True
from harness import SAMPLE, Client, daemon, helper_pid, lines_of, read_log, start, wait_for


@contextlib.contextmanager
def stuck_helper():
    """The helper stays stuck for as long as the check needs."""
    with tempfile.TemporaryDirectory(dir=".") as folder:
        with daemon("--dir", folder, "--patience", "10m"):
            lines_of(start("load", SAMPLE / "graves.csv"))
            assert lines_of(start("search", "Lis")) == []
            os.kill(helper_pid(1), signal.SIGSTOP)
            yield helper_pid(1)


def switch_from_stuck_helper():
    rebuild = start("rebuild", SAMPLE / "polish.rules")
    wait_for(lambda: "helper 2 took over" in read_log())
    return rebuild


def check_report_is_made_again():
    with stuck_helper() as helper:
        rebuild = switch_from_stuck_helper()
        os.kill(helper, signal.SIGKILL)
        lines = lines_of(rebuild)
        assert lines == [
            "switched: position 6, records 6",
            "kovalsky gained 2 graves: kowalska, kowalski",
            "kowalska gained 2 graves: kovalsky, kowalski",
            "kowalski gained 2 graves: kovalsky, kowalska",
            "nowak gained 1 grave: nowakówna",
            "nowakówna gained 1 grave: nowak",
        ], lines
        assert lines_of(start("report")) == lines
        assert Client().ask("report")["changes_position"] == 6


def check_later_report_gives_its_position():
    with stuck_helper() as helper:
        rebuild = switch_from_stuck_helper()
        assert lines_of(start("put", "E-1", "Kowalsky", "")) == ["saved: position 7, records 7"]
        os.kill(helper, signal.SIGKILL)
        lines = lines_of(rebuild)
        assert lines == [
            "switched: position 6, records 6",
            "changes at position 7",
            "kovalsky gained 3 graves: kowalska, kowalski, kowalsky",
            "kowalska gained 3 graves: kovalsky, kowalski, kowalsky",
            "kowalski gained 3 graves: kovalsky, kowalska, kowalsky",
            "kowalsky gained 3 graves: kovalsky, kowalska, kowalski",
            "nowak gained 1 grave: nowakówna",
            "nowakówna gained 1 grave: nowak",
        ], lines
        assert Client().ask("report")["changes_position"] == 7


def check_searches_that_left():
    with stuck_helper():
        for _ in range(600):
            client = Client()
            client.send("search", name="Nowak")
            client.close()
        began = time.monotonic()
        assert lines_of(start("put", "E-1", "Lis", "")) == ["saved: position 7, records 7"]
        assert time.monotonic() - began < 1
        assert lines_of(start("status")) == ["position 7, records 7"]
        assert lines_of(start("show", "E-1")) == ["E-1\tLis\t"]


def check_searches_that_stay():
    with stuck_helper() as helper:
        # Asking for the status first makes sure that the daemon takes these searches in order.
        waiting = []
        for _ in range(448):
            waiting.append(client := Client())
            client.ask("status")
            client.send("search", name="Nowak")
        late = Client()
        late.ask("status")
        refusal = late.ask("search", name="Nowak")
        assert refusal["code"] == "busy" and "try again" in refusal["message"], refusal

        # The other connections are all free for corrections.
        for number, volunteer in enumerate([late] + [Client() for _ in range(63)]):
            volunteer.put("E-1", "Lis", str(number))

        os.kill(helper, signal.SIGCONT)
        for client in waiting:
            assert [grave["id"] for grave in client.receive()["graves"]] == ["C-3"]
        assert late.search("Nowak") == ["C-3"]


check_report_is_made_again()
check_later_report_gives_its_position()
check_searches_that_left()
check_searches_that_stay()
