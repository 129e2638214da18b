#!/usr/bin/env python3
"""Changes a log while the built program, $PROGRAM, has it open, in an empty folder."""
import os
import re
import shutil
import subprocess
import zlib

PROGRAM = os.environ["PROGRAM"]
SCHEMA = os.path.join(os.path.dirname(os.path.abspath(__file__)), "../demo/schema.json")
LOGS = {"mon": range(1, 20_001), "tue": range(20_001, 40_001), "wed": range(40_001, 60_001)}


def user(seq):
    return f'{{"id":{seq},"email":"{seq}@example.org","name":"Ann {seq}"}}'


def plain(seq):
    return f'{{"seq":{seq},"changes":[{{"table":"users","after":{user(seq)}}}]}}'


def sealed(numbers):
    return [f"{zlib.crc32(plain(seq).encode()):08x} {plain(seq)}" for seq in numbers]


def run(*arguments):
    return subprocess.check_output([PROGRAM, *arguments], text=True, timeout=60)


def write_logs():
    for name, numbers in LOGS.items():
        with open(name, "w") as log:
            log.writelines(plain(seq) + "\n" for seq in numbers)

        # A log that was carried in is older than a tick of the disk's clock.
        os.utime(name, (10**9, 10**9 + numbers[0]))


def interrupt(arguments, change):
    """Runs the shell command `change` once the program has begun to print. It blocks until we read
    on, so it can't have got far."""
    shutil.rmtree("db", ignore_errors=True)
    run("init", "db", SCHEMA)
    write_logs()
    pipes = {"stdout": subprocess.PIPE, "stderr": subprocess.PIPE, "text": True}
    with subprocess.Popen([PROGRAM, *arguments.split()], **pipes) as process:
        first = process.stdout.readline()
        subprocess.run(change, shell=True, check=True)
        output, message = first + process.stdout.read(), process.stderr.read()

    return process.returncode, output.splitlines(), message


def lines_before_change(message):
    found = re.search(r"line (\d+) of the log: .*changed", message)
    assert found, f"no change was noticed: {message!r}"
    return int(found[1]) - 1


def read_position():
    """Checks that readers see a prefix of the source, and returns its length."""
    header, *rows = run("read", "db").splitlines()
    for seq, row in enumerate(rows, 1):
        assert row == f'{{"table":"users","row":{user(seq)}}}', f"row {seq} is {row}"
    assert header == f'{{"position":{len(rows)}}}'
    return len(rows)


def a_write_ends_the_log(change):
    for until in ["", "--until 30000"]:
        code, _, message = interrupt(f"apply db mon tue --trace {until}", change)
        assert read_position() == 20_000 + lines_before_change(message) and code == 1
        write_logs()
        run("apply", "db", "tue")
        assert read_position() == 40_000

    code, lines, message = interrupt("seal tue", change)
    assert lines == sealed(LOGS["tue"][: lines_before_change(message)]) and code == 1


def a_change_of_name_is_harmless(change):
    code, _, message = interrupt("apply db mon tue --trace", change)
    assert (code, message, read_position()) == (0, "", 40_000)
    assert interrupt("seal tue", change) == (0, sealed(LOGS["tue"]), "")


for change in ["rm tue", "mv wed tue", "mv tue done"]:
    a_change_of_name_is_harmless(change)
for change in ["cp wed tue", "cp -p wed tue", "cat wed 1<> tue", ": > tue"]:
    a_write_ends_the_log(change)
