#!/usr/bin/env python3
"""What the commands print when a helper is stuck or dies. Each check begins with the sample."""
import contextlib
import os
import signal
import sys
import time

sys.dont_write_bytecode = True
from harness import (
    POLISH, POLISH_CHANGES, Client, helper_pid, isolated, lines_of, read_log, run, sample_daemon,
    start, wait_for, waiting_searches,
)


@contextlib.contextmanager
def stuck_helper():
    with sample_daemon():
        assert run("search", "Lis") == []  # It has caught up with the load.
        os.kill(helper_pid(1), signal.SIGSTOP)
        yield helper_pid(1)


def switch_from_stuck_helper():
    rebuild = start("rebuild", POLISH)
    wait_for(lambda: "helper 2 took over" in read_log())
    return rebuild


@isolated
def check_report_is_made_again():
    with stuck_helper() as helper:
        rebuild = switch_from_stuck_helper()
        os.kill(helper, signal.SIGKILL)
        lines = lines_of(rebuild)
        assert lines == ["switched: position 6, records 6", *POLISH_CHANGES], lines
        assert run("report") == lines
        assert Client().ask("report")["changes_position"] == 6


@isolated
def check_later_report_gives_its_position():
    with stuck_helper() as helper:
        rebuild = switch_from_stuck_helper()
        assert run("put", "E-1", "Kowalsky", "") == ["saved: position 7, records 7"]
        os.kill(helper, signal.SIGKILL)
        lines = lines_of(rebuild)
        assert lines == [
            "switched: position 6, records 6",
            "changes at position 7",
            "kovalsky gained 3 graves: kowalska, kowalski, kowalsky",
            "kowalska gained 3 graves: kovalsky, kowalski, kowalsky",
            "kowalski gained 3 graves: kovalsky, kowalska, kowalsky",
            "kowalsky gained 3 graves: kovalsky, kowalska, kowalski",
            "nowak gained 1 grave: nowakówna",
            "nowakówna gained 1 grave: nowak",
        ], lines
        assert Client().ask("report")["changes_position"] == 7


@isolated
def check_searches_that_left():
    with stuck_helper():
        for _ in range(600):
            client = Client()
            client.send("search", name="Nowak")
            client.close()
        began = time.monotonic()
        assert run("put", "E-1", "Lis", "") == ["saved: position 7, records 7"]
        assert time.monotonic() - began < 1
        assert run("status") == ["position 7, records 7"]
        assert run("show", "E-1") == ["E-1\tLis\t"]


@isolated
def check_searches_that_stay():
    with stuck_helper() as helper:
        waiting = waiting_searches(448, name="Nowak")
        late = Client()
        refusal = late.ask("search", name="Nowak")
        assert refusal["code"] == "busy" and "try again" in refusal["message"], refusal

        # The other connections are all free for corrections.
        for number, volunteer in enumerate([late] + [Client() for _ in range(63)]):
            volunteer.put("E-1", "Lis", str(number))

        os.kill(helper, signal.SIGCONT)
        for client in waiting:
            assert [grave["id"] for grave in client.receive()["graves"]] == ["C-3"]
        assert late.search("Nowak") == ["C-3"]


check_report_is_made_again()
check_later_report_gives_its_position()
check_searches_that_left()
check_searches_that_stay()
