#!/usr/bin/env python3
"""What `load` takes and refuses, with the longest rows and with many of them."""
import itertools
import os
import resource
import sys

sys.dont_write_bytecode = True
from harness import MAX_DETAILS, Client, daemon, error_of, isolated, run, sample_daemon, start


def write_rows(*rows):
    with open("rows.csv", "w") as file:
        file.writelines(f"{row}\n" for row in ["id,surname,details", *rows])


@isolated
def check_refusal_says_how_far_it_got():
    """Once the journal can grow again, the load can be finished, and outlasts a restart."""
    write_rows(f"c,Sowa,{'x' * 70_000}", f"d,Sowa,{'x' * (3 << 20)}")
    with daemon() as process:
        usual = resource.prlimit(process.pid, resource.RLIMIT_FSIZE)
        nearly_full = os.path.getsize("graves/journal.0") + (2 << 20)
        resource.prlimit(process.pid, resource.RLIMIT_FSIZE, (nearly_full, usual[1]))
        error = error_of(start("load", "rows.csv"))
        resource.prlimit(process.pid, resource.RLIMIT_FSIZE, usual)
        assert error == "after loading 1 row: the journal can't be written", error
        assert Client().search("Sowa") == ["c"]
        run("load", "rows.csv")

    with daemon():
        assert Client().search("Sowa") == ["c", "d"]


@isolated
def check_longest_row_after_another():
    write_rows(f"e,Wilk,{'x' * 1000}", f"big,Lis,{'y' * MAX_DETAILS}")
    with daemon():
        assert run("load", "rows.csv") == ["saved: position 2, records 2"]


@isolated
def check_all_rows_or_none():
    """A file is loaded whole if each row would be taken by itself, and otherwise not at all.

    Each file has a surname of its own. It and the ids are as long as MAX_DETAILS allows for.
    """
    fitting = ["", "x" * 60_000, "x" * 70_000, "x" * MAX_DETAILS, "\1" * (MAX_DETAILS // 6)]
    too_long = ["x" * (MAX_DETAILS + 1), "\1" * (MAX_DETAILS // 6 + 1)]
    with daemon():
        client = Client()
        for number, (first, second) in enumerate(itertools.product(fitting + too_long, repeat=2)):
            write_rows(f"one,{number:03},{first}", f"two,{number:03},{second}")
            before = client.ask("status")["position"]
            command = start("load", "rows.csv")
            command.communicate(timeout=30)
            outcome = command.returncode, client.ask("status")["position"] - before
            expected = (0, 2) if first in fitting and second in fitting else (1, 0)
            assert outcome == expected, (len(first), len(second), outcome)

    with daemon():
        assert run("status") == [f"position {2 * len(fitting) ** 2}, records 2"]


@isolated
def check_rows_that_clash_far_apart():
    between = (f"grave-{n},Nowak," for n in range(100_000))
    write_rows("E-1,Sowa,", "X-1,Lis,first", *between, "X-1,Wilk,second", "E-1,Sowa,third")
    with sample_daemon():
        error = error_of(start("load", "rows.csv"))
        assert error == "two rows for grave X-1 differ, so nothing was loaded"
        assert run("status") == ["position 6, records 6"]


check_refusal_says_how_far_it_got()
check_longest_row_after_another()
check_all_rows_or_none()
check_rows_that_clash_far_apart()
