"""Starts the built daemon, $PROGRAM, and talks to it. Scripts run in an empty folder."""
import contextlib
import json
import os
import pathlib
import re
import socket
import subprocess
import time

PROGRAM = os.environ["PROGRAM"]
SAMPLE = pathlib.Path(__file__).resolve().parent.parent / "sample"


def wait_for(condition):
    deadline = time.monotonic() + 60
    while not (result := condition()):
        assert time.monotonic() < deadline, "waited too long"
        time.sleep(0.005)
    return result


def read_log():
    with open("daemon.log") as log:
        return log.read()


@contextlib.contextmanager
def daemon(*options):
    with open("daemon.log", "w") as log:
        process = subprocess.Popen([PROGRAM, "serve", *options], stderr=log)
    try:
        helper_pid(1)
        yield process
    except BaseException:
        print(read_log())
        raise
    finally:
        process.kill()
        process.wait()


def start(*arguments):
    pipe = subprocess.PIPE
    return subprocess.Popen([PROGRAM, *arguments], stdout=pipe, stderr=pipe, text=True)


def lines_of(command):
    """Waits for a command that has to succeed."""
    stdout, stderr = command.communicate(timeout=30)
    assert (command.returncode, stderr) == (0, ""), stderr
    return stdout.splitlines()


def error_of(command):
    """Waits for a command that has to be refused."""
    stdout, stderr = command.communicate(timeout=30)
    assert (command.returncode, stdout) == (1, ""), stdout
    return stderr.removeprefix("reindex: ").removesuffix("\n")


def helper_pid(number):
    return int(wait_for(lambda: re.search(rf"helper {number} is process (\d+)\n", read_log()))[1])


def is_running(pid):
    try:
        with open(f"/proc/{pid}/stat") as stat:
            return stat.read().rpartition(")")[2].split()[0] != "Z"
    except (FileNotFoundError, ProcessLookupError):
        return False


class Client:
    def __init__(self):
        self.socket = socket.socket(socket.AF_UNIX)
        self.socket.connect("reindex.sock")
        self.socket.settimeout(120)
        self.lines = self.socket.makefile("rb")

    def send(self, op, **fields):
        self.socket.sendall(json.dumps({"op": op, **fields}).encode() + b"\n")

    def receive(self):
        return json.loads(self.lines.readline())

    def ask(self, op, **fields):
        self.send(op, **fields)
        return self.receive()

    def put(self, id, surname, details=""):
        grave = {"id": id, "surname": surname, "details": details}
        response = self.ask("correct", edits=[{"put": grave}])
        assert response["reply"] == "saved", response
        return response

    def search(self, name):
        return [grave["id"] for grave in self.ask("search", name=name)["graves"]]

    def close(self):
        self.lines.close()
        self.socket.close()
