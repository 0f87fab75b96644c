#!/usr/bin/env python3
"""Trials with real helpers that are stuck or killed. Each check begins with the sample."""
import os
import signal
import subprocess
import sys
import time

sys.dont_write_bytecode = True
from harness import (
    POLISH, POLISH_CHANGES, PROGRAM, Client, daemon, helper_pid, is_gone, isolated, read_log, run,
    sample_daemon, wait_for, waiting_searches,
)

TRIED = ["tried: position 6, records 6", *POLISH_CHANGES]


def ids(*arguments):
    return [line.split("\t")[0] for line in run("search", *arguments)]


def within_a_second(*arguments):
    began = time.monotonic()
    lines = run(*arguments)
    assert time.monotonic() - began < 1
    return lines


@isolated
def check_trials_process_goes_live():
    with sample_daemon():
        run("try", POLISH)
        run("put", "E-1", "Kowalsky", "")
        run("remove", "A-2")
        found = Client().ask("search", name="Kowalski", trial=True)
        assert found["position"] == 8
        assert [grave["id"] for grave in found["graves"]] == ["A-1", "B-7", "E-1"]

        assert run("rebuild", POLISH)[0] == "switched: position 8, records 6"
        wait_for(lambda: is_gone(helper_pid(1)))
        assert ids("Kowalski") == ["A-1", "B-7", "E-1"]
        assert not is_gone(helper_pid(2)) and "helper 3" not in read_log()


@isolated
def check_trial_outlasts_its_client():
    with sample_daemon():
        leaver, client = Client(), Client()
        leaver.send("try", rules=POLISH.read_text(encoding="utf-8"))
        leaver.close()
        wait_for(lambda: client.ask("report")["reply"] == "tried")
        assert run("report") == TRIED


@isolated
def check_stuck_trial_is_killed():
    with sample_daemon():
        run("try", POLISH)
        os.kill(helper_pid(2), signal.SIGSTOP)
        waiting = waiting_searches(16, name="Nowak", trial=True)
        assert Client().ask("search", name="Nowak", trial=True)["code"] == "busy"
        assert within_a_second("put", "E-1", "Lis", "") == ["saved: position 7, records 7"]
        assert within_a_second("search", "Lis") == ["E-1\tLis\t"]

        os.kill(helper_pid(2), signal.SIGKILL)
        assert [client.receive()["code"] for client in waiting] == ["unavailable"] * 16
        assert Client().ask("status")["is_trying"] is False
        assert run("try", POLISH)[0] == "tried: position 7, records 7"


@isolated
def check_stuck_trial_is_canceled():
    with sample_daemon():
        run("try", POLISH)
        os.kill(helper_pid(2), signal.SIGSTOP)
        [waiting] = waiting_searches(1, name="Nowak", trial=True)
        assert run("cancel") == ["canceled: the old helper stays"]
        assert waiting.receive()["code"] == "canceled"
        wait_for(lambda: is_gone(helper_pid(2)))
        assert Client().ask("cancel")["code"] == "not_found"
        assert Client().ask("rebuild", rules="w -> v")["reply"] == "switched"


@isolated
def check_trial_outlasts_all_but_the_daemon():
    with sample_daemon(patience="1s"):
        run("try", POLISH)
        time.sleep(3)
        os.kill(helper_pid(1), signal.SIGKILL)
        assert ids("--trial", "Kowalski") == ["A-1", "A-2", "B-7"]
        assert ids("Kowalski") == ["A-1"]

    with daemon("--patience", "1s"):
        assert Client().ask("search", name="Kowalski", trial=True)["code"] == "not_found"
        assert Client().ask("rules", trial=True)["code"] == "not_found"
        assert ids("Kowalski") == ["A-1"]


@isolated
def check_trial_beside_stuck_serving_helper():
    with sample_daemon():
        os.kill(helper_pid(1), signal.SIGSTOP)
        assert run("try", POLISH) == TRIED
        ordinary = waiting_searches(448, name="Nowak")
        assert ids("--trial", "Nowak") == ["C-3", "C-4"]
        assert run("put", "E-1", "Lis", "") == ["saved: position 7, records 7"]

        # With both helpers stuck, the other 48 connections are all free, and one can go live.
        os.kill(helper_pid(2), signal.SIGSTOP)
        others = [Client() for _ in range(47)]
        others[0].send("rebuild", rules=POLISH.read_text(encoding="utf-8"))
        wait_for(lambda: others[1].ask("status")["is_rebuilding"])
        trial = waiting_searches(16, name="Nowak", trial=True)
        assert run("status")[1:] == ["a trial is under way", "a rebuild is under way"]
        for number, volunteer in enumerate(others[1:] + [Client()]):
            volunteer.put("E-1", "Lis", str(number))

        os.kill(helper_pid(2), signal.SIGCONT)
        for client in trial + ordinary:
            assert [grave["id"] for grave in client.receive()["graves"]] == ["C-3", "C-4"]


@isolated
def check_longest_rules_are_read_back():
    """They fill a rebuild's request, and are printed to a pipe, and to a disk that's full."""
    room = (4 << 20) - len('{"op":"rebuild","rules":""}\n')
    text = "w -> v # ó".encode().ljust(room, b"x")
    with open("long.rules", "wb") as file:
        file.write(text)
    with sample_daemon():
        for command, reading in [("try", ["rules", "--trial"]), ("rebuild", ["rules"])]:
            run(command, "long.rules")
            assert subprocess.check_output([PROGRAM, *reading]) == text
        with open("/dev/full", "wb") as full:
            ran = subprocess.run([PROGRAM, "rules"], stdout=full, stderr=subprocess.DEVNULL)
        assert ran.returncode == 101


check_trials_process_goes_live()
check_trial_outlasts_its_client()
check_stuck_trial_is_killed()
check_stuck_trial_is_canceled()
check_trial_outlasts_all_but_the_daemon()
check_trial_beside_stuck_serving_helper()
check_longest_rules_are_read_back()
