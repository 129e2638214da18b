#!/usr/bin/env python3
"""Seals, checks and applies a large delivery with the built program. The logs overlap, one is
damaged, and all come through pipes.
"""
import subprocess
import time

from harness import SPACED, insert, new_replica, plain, run, sealed, start, user, write

COUNT, STEP = 100_000, 10_000


def lines(first, last):
    numbers = range(first, last + 1)
    return [plain(seq, [insert("users", user(seq, "Zoë"))], SPACED) for seq in numbers]


def sealed_log(first, last):
    return "".join(map(sealed, lines(first, last)))


def start_on_pipe(*arguments):
    return start(*arguments, stdin=subprocess.PIPE, stdout=subprocess.DEVNULL, encoding="utf-8")


def run_on_pipes(command, logs):
    pipes = " ".join(f"<(cat {log})" for log in logs)
    script = f'"$PROGRAM" {command} db {pipes}'
    return subprocess.run(["bash", "-c", script], capture_output=True, text=True, timeout=60)


def write_logs():
    """Each log reaches halfway into the next. The first has a flipped bit in that overlap."""
    for first in range(1, COUNT, STEP):
        last = min(first + STEP * 3 // 2 - 1, COUNT)
        log = run("seal", "/dev/stdin", input="".join(lines(first, last)).rstrip("\n"))
        assert log == sealed_log(first, last)
        yield write(f"{first}.log", [log.replace('"10005@', '"10004@') if first == 1 else log])


def check_and_apply_in_reverse():
    logs = list(write_logs())[::-1]
    new_replica()
    checked = run_on_pipes("check", logs)
    *_, damaged, forecast = checked.stdout.splitlines()
    assert damaged.endswith(": 1-10004, sealed, then a fault at line 10005"), checked
    assert forecast == f"readers would see {COUNT:,} transactions and {COUNT:,} rows"

    applied = run_on_pipes("apply", logs)
    assert applied.stdout.splitlines()[1] == forecast.replace("would ", ""), applied
    assert applied.returncode == checked.returncode == 1
    assert applied.stderr == checked.stderr and "damaged" in applied.stderr


def apply_while_a_pipe_is_open():
    """A run applies what has arrived without waiting for a log's end, and can be checked."""
    new_replica()
    write("early.log", [sealed_log(1, 2)])
    options = ["--window=1", "--batch=1"]
    with start_on_pipe("apply", "db", "/dev/stdin", "early.log", *options) as process:
        process.stdin.write(sealed_log(2, 3))
        process.stdin.flush()
        deadline = time.monotonic() + 30
        while "would see 3 " not in run("check", "db", "early.log"):
            assert time.monotonic() < deadline, "the run should have got as far as its pipe"
            time.sleep(0.05)

    assert process.returncode == 0


def give_one_pipe_twice():
    new_replica()
    checked = run("check", "db", "/dev/stdin", "/dev/fd/0", input="".join(lines(1, STEP)))
    assert checked.splitlines() == [
        f"/dev/stdin: 1-{STEP}, not sealed",
        f"/dev/fd/0: 1-{STEP}, not sealed",
        f"readers would see {STEP:,} transactions and {STEP:,} rows",
    ]


def stop_while_a_pipe_is_open():
    """A run that has got to its stop doesn't wait for more."""
    new_replica()
    with start_on_pipe("apply", "--until", str(COUNT), "db", "/dev/stdin") as process:
        process.stdin.write(sealed_log(1, COUNT))
        process.stdin.flush()
        assert process.wait(timeout=60) == 0

    assert run("status", "db") == f"readers see {COUNT:,} transactions and {COUNT:,} rows\n"


check_and_apply_in_reverse()
apply_while_a_pipe_is_open()
give_one_pipe_twice()
stop_while_a_pipe_is_open()
