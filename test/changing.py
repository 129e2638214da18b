#!/usr/bin/env python3
"""Changes a log while the built program has it open."""
import os
import re
import subprocess

from harness import COMPACT, insert, new_replica, plain, run, sealed, start, user, write

LOGS = {"mon": range(1, 20_001), "tue": range(20_001, 40_001), "wed": range(40_001, 60_001)}


def ann(seq):
    return user(seq, f"Ann {seq}")


LINES = {
    name: [plain(seq, [insert("users", ann(seq))]) for seq in numbers]
    for name, numbers in LOGS.items()
}
SEALED_TUE = [sealed(line) for line in LINES["tue"]]


def write_logs():
    for name, numbers in LOGS.items():
        write(name, LINES[name])

        # A log that was carried in is older than a tick of the disk's clock.
        os.utime(name, (10**9, 10**9 + numbers[0]))


def interrupt(arguments, change):
    """Runs the shell command `change` once the program has begun to print. It blocks until we read
    on, so it can't have got far."""
    new_replica()
    write_logs()
    pipes = {"stdout": subprocess.PIPE, "stderr": subprocess.PIPE, "text": True}
    with start(*arguments.split(), **pipes) as process:
        first = process.stdout.readline()
        subprocess.run(change, shell=True, check=True)
        output, message = first + process.stdout.read(), process.stderr.read()

    return process.returncode, output.splitlines(keepends=True), message


def lines_before_change(message):
    found = re.search(r"line (\d+) of the log: .*changed", message)
    assert found, f"no change was noticed: {message!r}"
    return int(found[1]) - 1


def read_position():
    """Checks that readers see a prefix of the source, and returns its length."""
    header, *rows = run("read", "db").splitlines()
    for seq, row in enumerate(rows, 1):
        assert row == COMPACT.encode({"table": "users", "row": ann(seq)}), f"row {seq} is {row}"
    assert header == f'{{"position":{len(rows)}}}'
    return len(rows)


def a_write_ends_the_log(change):
    for until in ["", "--until 30000"]:
        code, _, message = interrupt(f"apply db mon tue --trace {until}", change)
        assert read_position() == 20_000 + lines_before_change(message) and code == 1
        write_logs()
        run("apply", "db", "tue")
        assert read_position() == 40_000

    code, lines, message = interrupt("seal tue", change)
    assert lines == SEALED_TUE[: lines_before_change(message)] and code == 1


def a_change_of_name_is_harmless(change):
    code, _, message = interrupt("apply db mon tue --trace", change)
    assert (code, message, read_position()) == (0, "", 40_000)
    assert interrupt("seal tue", change) == (0, SEALED_TUE, "")


for change in ["rm tue", "mv wed tue", "mv tue done"]:
    a_change_of_name_is_harmless(change)
for change in ["cp wed tue", "cp -p wed tue", "cat wed 1<> tue", ": > tue"]:
    a_write_ends_the_log(change)
