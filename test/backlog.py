#!/usr/bin/env python3
"""Applies a large backlog with the built program. It kills the program several times, changes the
worker count, and compares what readers saw with a serial replay.

An optional argument is the number of transactions.
"""
import json
import random
import re
import subprocess
import sys

from harness import SPACED, insert, new_replica, plain, run, start, write

COUNT = int(sys.argv[1]) if len(sys.argv) > 1 else 200_000


def customer(number, free_emails):
    """Yields the transactions of one user, who takes an email that another has freed."""
    email = free_emails.pop() if free_emails else f"{number}@example.org"
    user = {"id": number, "email": email, "name": f"User {number}"}
    yield [insert("users", user)]

    orders = [{"id": 3 * number + n, "user": number, "item": "lamp"} for n in range(3)]
    for order in orders:
        yield [insert("orders", order)]

    free_emails.append(email)
    if number % 3 == 0:
        deletes = [{"table": "orders", "before": order} for order in orders]
        yield deletes + [{"table": "users", "before": user}]
    else:
        moved = {**user, "email": f"{number}@example.net"}
        yield [{"table": "users", "before": user, "after": moved}]


def backlog():
    rng, free_emails, active = random.Random(1), [], [iter([])] * 20
    for seq in range(1, COUNT + 1):
        slot = rng.randrange(len(active))
        while (changes := next(active[slot], None)) is None:
            active[slot] = customer(seq, free_emails)
        yield plain(seq, changes, SPACED)


def read_snapshot():
    header, *rows = map(json.loads, run("read", "db").splitlines())
    return header["position"], {(row["table"], row["row"]["id"]): row["row"] for row in rows}


def count_finished():
    status = run("status", "db")
    count = int(re.match(r"readers see ([\d,]+)", status)[1].replace(",", ""))
    for first, last in re.findall(r"(\d+)(?:-(\d+))?", status.partition("past a gap:")[2]):
        count += int(last or first) - int(first) + 1
    return count


def apply_and_kill(workers):
    """Returns a snapshot that was read during the run, and one from after the kill."""
    options = [f"--workers={workers}", "--script=uneven", "--trace"]
    with start("apply", "db", "log", *options, stdout=subprocess.PIPE) as process:
        try:
            # The run blocks once we stop reading its trace, so it can't end before the kill.
            for _ in range(COUNT // 3):
                assert process.stdout.readline().startswith(b"tick ")
            during = read_snapshot()
        finally:
            process.kill()

    assert process.returncode == -9
    return [during, read_snapshot()]


def check_against_replay(snapshots):
    rows = {}
    with open("log") as log:
        replayed = 0
        for position, seen in snapshots:
            assert position >= replayed, f"readers went back from {replayed} to {position}"
            for _ in range(position - replayed):
                for change in json.loads(next(log))["changes"]:
                    if "before" in change:
                        del rows[change["table"], change["before"]["id"]]
                    if "after" in change:
                        rows[change["table"], change["after"]["id"]] = change["after"]
            replayed = position
            assert seen == rows, f"the snapshot at {position} isn't the source's"


write("log", backlog())
write("uneven", ["worker 1 takes 90 7\n", "worker 2 takes 1 4 2\n"])
new_replica()
snapshots, left_gaps = [], False
for workers in [8, 3, 64]:
    snapshots += apply_and_kill(workers)
    left_gaps |= "gaps: " in run("status", "db")
assert left_gaps, "a kill should have left gaps to fill"

missing = COUNT - count_finished()
report = run("apply", "db", "log", "--workers=5")
assert report.startswith(f"applied {missing:,} transactions"), report
snapshots.append(read_snapshot())
assert snapshots[-1][0] == COUNT
check_against_replay(snapshots)
