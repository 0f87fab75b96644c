#!/usr/bin/env python3
"""Tests the built program with real signals, stuck helpers and rude clients."""
import itertools
import os
import resource
import signal
import subprocess
import sys

sys.dont_write_bytecode = True
from harness import PROGRAM, Client, daemon, helper_pid, is_running, wait_for

with daemon() as process:
    client = Client()
    client.put("a", "Nowak")

    # A search that a frozen helper never answers goes to its replacement.
    os.kill(helper_pid(1), signal.SIGSTOP)
    client.put("b", "Nowak")
    client.send("search", name="Nowak")
    assert Client().ask("status")["records"] == 2
    os.kill(helper_pid(1), signal.SIGKILL)
    assert [grave["id"] for grave in client.receive()["graves"]] == ["a", "b"]

    # A rebuild goes on without its client, and the old helper is reaped.
    leaver = Client()
    leaver.send("rebuild", rules="w -> v")
    leaver.close()
    wait_for(lambda: client.ask("report")["reply"] == "switched")
    assert client.search("Novak") == ["a", "b"]
    wait_for(lambda: not os.path.exists(f"/proc/{helper_pid(2)}"))

    # The largest request is taken, and a longer one is refused without ending the connection.
    empty = '{"op":"correct","edits":[{"put":{"id":"big","surname":"Lis","details":"%s"}}]}'
    room = (4 << 20) - len(empty % "" + "\n")
    for size, reply in [(room + 1, "error"), (room, "saved")]:
        client.socket.sendall((empty % ("x" * size) + "\n").encode())
        assert client.receive()["reply"] == reply

    # A load that's refused partway says how far it got.
    with open("big.csv", "w") as rows:
        rows.write(f"id,surname,details\nc,Sowa,{'x' * 70_000}\nd,Sowa,{'x' * (3 << 20)}\n")
    usual = resource.prlimit(process.pid, resource.RLIMIT_FSIZE)
    nearly_full = os.path.getsize("graves/journal.0") + (2 << 20)
    resource.prlimit(process.pid, resource.RLIMIT_FSIZE, (nearly_full, usual[1]))
    ran = subprocess.run([PROGRAM, "load", "big.csv"], capture_output=True, text=True)
    resource.prlimit(process.pid, resource.RLIMIT_FSIZE, usual)
    assert ran.returncode == 1 and "after loading 1 row: the journal can't be" in ran.stderr
    assert client.search("Sowa") == ["c"]

    # A row that's taken by itself is taken after another too.
    with open("big.csv", "w") as rows:
        rows.write(f"id,surname,details\ne,Wilk,{'x' * 1000}\nbig,Lis,{'y' * room}\n")
    subprocess.run([PROGRAM, "load", "big.csv"], check=True)

    # A file is loaded whole if each row would be taken by itself, and otherwise not at all. Each has
    # a surname of its own, as long as the one that `room` allows for.
    fitting = ["", "x" * 60_000, "x" * 70_000, "x" * room, "\1" * (room // 6)]
    too_long = ["x" * (room + 1), "\1" * (room // 6 + 1)]
    for number, (first, second) in enumerate(itertools.product(fitting + too_long, repeat=2)):
        with open("big.csv", "w") as rows:
            rows.write(f"id,surname,details\none,{number:03},{first}\ntwo,{number:03},{second}\n")
        before = client.ask("status")["position"]
        ran = subprocess.run([PROGRAM, "load", "big.csv"], capture_output=True)
        outcome = ran.returncode, client.ask("status")["position"] - before
        expected = (0, 2) if first in fitting and second in fitting else (1, 0)
        assert outcome == expected, (len(first), len(second), outcome)

    # Clients that never read, or never finish a line, hold up nobody, and lose nothing.
    deaf, mute = Client(), Client()
    mute.socket.sendall(b'{"op":"sta')
    for _ in range(5):
        deaf.send("search", name="Lis")
    for _ in range(20):
        assert client.search("Novak") == ["a", "b"]
    for _ in range(5):
        assert len(deaf.receive()["graves"][0]["details"]) == room

    # A daemon that's killed takes its helper with it.
    os.kill(helper_pid(3), signal.SIGSTOP)
    process.kill()
    wait_for(lambda: not is_running(helper_pid(3)))

with daemon("--patience", "2s") as process:
    client = Client()
    assert client.search("Novak") == ["a", "b"]

    # A hung helper is noticed and killed.
    os.kill(helper_pid(1), signal.SIGSTOP)
    assert client.search("Novak") == ["a", "b"]
    assert not is_running(helper_pid(1))

    process.terminate()
    assert process.wait(30) == 0
    assert not is_running(helper_pid(2))
