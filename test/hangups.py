#!/usr/bin/env python3
"""A command that loses its connection says that its request may or may not have been done."""
import itertools
import os
import signal
import socket
import sys

sys.dont_write_bytecode = True
from harness import daemon, start, wait_for

IN_DOUBT = "the daemon stopped before it answered, so this may or may not have been done"


def expect_doubt(command, prefix=""):
    stdout, stderr = command.communicate(timeout=30)
    assert (command.returncode, stdout, stderr) == (1, "", f"reindex: {prefix}{IN_DOUBT}\n"), stderr


def is_connected(path):
    """The kernel lists the listener, and each connection to it, even one that isn't accepted."""
    with open("/proc/net/unix") as table:
        return sum(line.rstrip().endswith(os.path.basename(path)) for line in table) > 1


def check_daemon_that_never_read():
    path = f"./{os.getpid()}.sock"
    with daemon("--socket", path) as process:
        process.send_signal(signal.SIGSTOP)
        put = start("--socket", path, "put", "E-1", "Lis", "")
        wait_for(lambda: is_connected(path))
        process.kill()
        expect_doubt(put)


def hang_up(listener, reads, reply):
    """Stands in for a daemon that gets only so far with a request."""
    with listener.accept()[0] as connection, connection.makefile("rb") as lines:
        if reads == "a byte":
            connection.recv(1)
        elif reads == "the line":
            lines.readline()
        connection.sendall(reply)


def check_every_ending():
    """The long requests don't fit in the socket, so they're cut off while they're being sent."""
    with open("long.csv", "w") as rows:
        rows.write(f"id,surname,details\na,Lis,{'x' * (3 << 20)}\n")
    with open("long.rules", "w") as rules:
        rules.write("w -> v " + "#" * (3 << 20))
    commands = ["put a Lis x", "remove a", "search Lis", "rebuild long.rules", "load long.csv"]
    replies = [b"", b'{"reply":"sa', b'{"reply":"saved","position":1,"records":1}']

    with socket.socket(socket.AF_UNIX) as listener:
        listener.bind("fake.sock")
        listener.listen()
        listener.settimeout(30)
        for words, reads, reply in itertools.product(
            commands, ["nothing", "a byte", "the line"], replies
        ):
            print(f"{words}: the daemon reads {reads}, and writes {reply}")
            command = start("--socket", "./fake.sock", *words.split())
            hang_up(listener, reads, reply)
            expect_doubt(command, "after loading 0 rows: " if words.startswith("load") else "")


def check_no_daemon():
    """There's no doubt about a request that was never sent."""
    put = start("--socket", "./none.sock", "put", "E-1", "Lis", "")
    assert "may or may not" not in put.communicate(timeout=30)[1] and put.returncode == 1


check_daemon_that_never_read()
check_every_ending()
check_no_daemon()
