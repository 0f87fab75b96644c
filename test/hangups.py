#!/usr/bin/env python3
"""A command that loses its connection says that its request may or may not have been done."""
import os
import signal
import sys

sys.dont_write_bytecode = True
from harness import daemon, start, wait_for

IN_DOUBT = "the daemon stopped before it answered, so this may or may not have been done"


def expect_doubt(command, prefix=""):
    stdout, stderr = command.communicate(timeout=30)
    assert (command.returncode, stdout, stderr) == (1, "", f"reindex: {prefix}{IN_DOUBT}\n"), stderr


def is_connected(path):
    """The kernel lists the listener, and each connection to it, even one that isn't accepted."""
    with open("/proc/net/unix") as table:
        return sum(line.rstrip().endswith(os.path.basename(path)) for line in table) > 1


def check_daemon_that_never_read():
    path = f"./{os.getpid()}.sock"
    with daemon("--socket", path) as process:
        process.send_signal(signal.SIGSTOP)
        put = start("--socket", path, "put", "E-1", "Lis", "")
        wait_for(lambda: is_connected(path))
        process.kill()
        expect_doubt(put)


check_daemon_that_never_read()
