"""Starts the built daemon, $PROGRAM, and talks to it."""
import contextlib
import functools
import json
import os
import pathlib
import re
import socket
import subprocess
import tempfile
import time

PROGRAM = os.path.abspath(os.environ["PROGRAM"])
SAMPLE = pathlib.Path(__file__).resolve().parent.parent / "sample"
POLISH = SAMPLE / "polish.rules"

# What those rules change among the sample's graves.
POLISH_CHANGES = [
    "kovalsky gained 2 graves: kowalska, kowalski",
    "kowalska gained 2 graves: kovalsky, kowalski",
    "kowalski gained 2 graves: kovalsky, kowalska",
    "nowak gained 1 grave: nowakówna",
    "nowakówna gained 1 grave: nowak",
]

# A request for one put, and the most details that it has room for.
BIG_PUT = '{"op":"correct","edits":[{"put":{"id":"big","surname":"Lis","details":"%s"}}]}\n'
MAX_DETAILS = (4 << 20) - len(BIG_PUT % "")


def isolated(check):
    """Runs a check in an empty folder, which then has its daemon's journal, socket and log."""

    @functools.wraps(check)
    def in_own_folder(*arguments, **options):
        home = os.getcwd()
        with tempfile.TemporaryDirectory(dir=home) as folder:
            os.chdir(folder)
            try:
                check(*arguments, **options)
            finally:
                os.chdir(home)

    return in_own_folder


def wait_for(condition):
    deadline = time.monotonic() + 60
    while not (result := condition()):
        assert time.monotonic() < deadline, "waited too long"
        time.sleep(0.005)
    return result


def read_log():
    with open("daemon.log") as log:
        return log.read()


@contextlib.contextmanager
def daemon(*options):
    with open("daemon.log", "w") as log:
        process = subprocess.Popen([PROGRAM, "serve", *options], stderr=log)
    try:
        helper_pid(1)
        yield process
    except BaseException:
        print(read_log())
        raise
    finally:
        process.kill()
        process.wait()


@contextlib.contextmanager
def sample_daemon(patience="10m"):
    """It has loaded the sample. By default, a stopped helper stays for as long as a check needs."""
    with daemon("--patience", patience) as process:
        load_sample()
        yield process


def load_sample():
    return run("load", SAMPLE / "graves.csv")


def start(*arguments):
    pipe = subprocess.PIPE
    return subprocess.Popen([PROGRAM, *arguments], stdout=pipe, stderr=pipe, text=True)


def lines_of(command):
    """Waits for a command that has to succeed."""
    stdout, stderr = command.communicate(timeout=30)
    assert (command.returncode, stderr) == (0, ""), stderr
    return stdout.splitlines()


def run(*arguments):
    return lines_of(start(*arguments))


def error_of(command):
    """Waits for a command that has to be refused."""
    stdout, stderr = command.communicate(timeout=30)
    assert (command.returncode, stdout) == (1, ""), stdout
    return stderr.removeprefix("reindex: ").removesuffix("\n")


def helper_pid(number):
    return int(wait_for(lambda: re.search(rf"helper {number} is process (\d+)\n", read_log()))[1])


def is_running(pid):
    try:
        with open(f"/proc/{pid}/stat") as stat:
            return stat.read().rpartition(")")[2].split()[0] != "Z"
    except (FileNotFoundError, ProcessLookupError):
        return False


def is_gone(pid):
    """The process has ended, and has been reaped too."""
    return not os.path.exists(f"/proc/{pid}")


class Client:
    def __init__(self):
        self.socket = socket.socket(socket.AF_UNIX)
        self.socket.connect("reindex.sock")
        self.socket.settimeout(120)
        self.lines = self.socket.makefile("rb")

    def send(self, op, **fields):
        self.socket.sendall(json.dumps({"op": op, **fields}).encode() + b"\n")

    def receive(self):
        return json.loads(self.lines.readline())

    def ask(self, op, **fields):
        self.send(op, **fields)
        return self.receive()

    def put(self, id, surname, details=""):
        grave = {"id": id, "surname": surname, "details": details}
        response = self.ask("correct", edits=[{"put": grave}])
        assert response["reply"] == "saved", response
        return response

    def search(self, name):
        return [grave["id"] for grave in self.ask("search", name=name)["graves"]]

    def close(self):
        self.lines.close()
        self.socket.close()


def waiting_searches(count, **fields):
    """Requests are taken in turn, so these are all waiting once a later one has been answered."""
    clients = [Client() for _ in range(count)]
    for client in clients:
        client.ask("status")
        client.send("search", **fields)
    Client().ask("status")
    return clients
