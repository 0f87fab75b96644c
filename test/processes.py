#!/usr/bin/env python3
"""Tests the built program with real signals, stuck helpers and rude clients."""
import contextlib
import os
import signal
import sys

sys.dont_write_bytecode = True
from harness import (
    BIG_PUT, MAX_DETAILS, Client, daemon, helper_pid, is_gone, is_running, isolated, wait_for,
)


@contextlib.contextmanager
def two_nowaks(patience="1m"):
    with daemon("--patience", patience) as process:
        client = Client()
        client.put("a", "Nowak")
        client.put("b", "Nowak")
        yield process, client


def put_big(client, size):
    client.socket.sendall((BIG_PUT % ("x" * size)).encode())
    return client.receive()["reply"]


@isolated
def check_search_goes_to_the_replacement():
    with daemon():
        client = Client()
        client.put("a", "Nowak")
        os.kill(helper_pid(1), signal.SIGSTOP)
        client.put("b", "Nowak")
        client.send("search", name="Nowak")
        assert Client().ask("status")["records"] == 2
        os.kill(helper_pid(1), signal.SIGKILL)
        assert [grave["id"] for grave in client.receive()["graves"]] == ["a", "b"]


@isolated
def check_rebuild_outlasts_its_client():
    """It takes over from a replacement, which is then reaped."""
    with two_nowaks() as (_, client):
        os.kill(helper_pid(1), signal.SIGKILL)
        replacement = helper_pid(2)
        leaver = Client()
        leaver.send("rebuild", rules="w -> v")
        leaver.close()
        wait_for(lambda: client.ask("report")["reply"] == "switched")
        assert client.search("Novak") == ["a", "b"]
        wait_for(lambda: is_gone(replacement))


@isolated
def check_largest_request():
    """A longer one is refused without ending the connection."""
    with daemon():
        client = Client()
        assert put_big(client, MAX_DETAILS + 1) == "error"
        assert put_big(client, MAX_DETAILS) == "saved"


@isolated
def check_rude_clients():
    """Those who never read, or never finish a line, hold up nobody, and lose nothing."""
    with two_nowaks() as (_, client):
        assert put_big(client, MAX_DETAILS) == "saved"
        deaf, mute = Client(), Client()
        mute.socket.sendall(b'{"op":"sta')
        for _ in range(5):
            deaf.send("search", name="Lis")
        for _ in range(20):
            assert client.search("Nowak") == ["a", "b"]
        for _ in range(5):
            assert len(deaf.receive()["graves"][0]["details"]) == MAX_DETAILS


@isolated
def check_killed_daemon():
    """It takes even a stuck helper with it, and the next one has its graves and rules."""
    with two_nowaks() as (process, client):
        assert client.ask("rebuild", rules="w -> v")["reply"] == "switched"
        os.kill(helper_pid(2), signal.SIGSTOP)
        process.kill()
        wait_for(lambda: not is_running(helper_pid(2)))

    with daemon():
        assert Client().search("Novak") == ["a", "b"]


@isolated
def check_hung_helper_and_clean_stop():
    """The hung helper is killed, and its replacement stops with the daemon."""
    with two_nowaks(patience="2s") as (process, client):
        assert client.search("Nowak") == ["a", "b"]
        os.kill(helper_pid(1), signal.SIGSTOP)
        assert client.search("Nowak") == ["a", "b"]
        assert not is_running(helper_pid(1))

        process.terminate()
        assert process.wait(30) == 0
        assert not is_running(helper_pid(2))


check_search_goes_to_the_replacement()
check_rebuild_outlasts_its_client()
check_largest_request()
check_rude_clients()
check_killed_daemon()
check_hung_helper_and_clean_stop()
