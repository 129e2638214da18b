#!/usr/bin/env python3
"""Seals, checks and applies a large delivery with the built program, $PROGRAM, in an empty folder.
The logs overlap, one is damaged, and all come through pipes.
"""
import json
import os
import subprocess
import time
import zlib

PROGRAM = os.environ["PROGRAM"]
SCHEMA = os.path.join(os.path.dirname(os.path.abspath(__file__)), "../demo/schema.json")
COUNT, STEP = 100_000, 10_000


def plain(seq):
    user = {"id": seq, "email": f"{seq}@example.org", "name": "Zoë"}
    line = {"seq": seq, "changes": [{"table": "users", "after": user}]}
    return json.dumps(line, ensure_ascii=False).encode()


def sealed(seq):
    return b"%08x %s\n" % (zlib.crc32(plain(seq)), plain(seq))


def run(*arguments, **options):
    return subprocess.run([PROGRAM, *arguments], capture_output=True, timeout=60, **options)


def run_on_pipes(command, logs):
    pipes = " ".join(f"<(cat {log})" for log in logs)
    script = f'"$PROGRAM" {command} db {pipes}'
    return subprocess.run(["bash", "-c", script], capture_output=True, text=True, timeout=60)


def write_logs():
    """Each log reaches halfway into the next. The first has a flipped bit in that overlap."""
    for first in range(1, COUNT, STEP):
        numbers = range(first, min(first + STEP * 3 // 2, COUNT + 1))
        log = run("seal", "/dev/stdin", input=b"\n".join(map(plain, numbers))).stdout
        assert log == b"".join(map(sealed, numbers))
        with open(f"{first}.log", "wb") as file:
            file.write(log.replace(b'"10005@', b'"10004@') if first == 1 else log)
        yield f"{first}.log"


def check_and_apply_in_reverse():
    logs = list(write_logs())[::-1]
    run("init", "db", SCHEMA, check=True)
    checked = run_on_pipes("check", logs)
    *_, damaged, forecast = checked.stdout.splitlines()
    assert damaged.endswith(": 1-10004, sealed, then a fault at line 10005"), checked
    assert forecast == f"readers would see {COUNT:,} transactions and {COUNT:,} rows"

    applied = run_on_pipes("apply", logs)
    assert applied.stdout.splitlines()[1] == forecast.replace("would ", ""), applied
    assert applied.returncode == checked.returncode == 1
    assert applied.stderr == checked.stderr and "damaged" in applied.stderr


def apply_while_a_pipe_is_open():
    """A run applies what has arrived without waiting for a log's end, and can be checked."""
    run("init", "live", SCHEMA, check=True)
    with open("early.log", "wb") as file:
        file.write(sealed(1) + sealed(2))

    command = [PROGRAM, "apply", "live", "/dev/stdin", "early.log", "--window=1", "--batch=1"]
    with subprocess.Popen(command, stdin=subprocess.PIPE, stdout=subprocess.DEVNULL) as process:
        process.stdin.write(sealed(2) + sealed(3))
        process.stdin.flush()
        deadline = time.monotonic() + 30
        while b"would see 3 " not in run("check", "live", "early.log", check=True).stdout:
            assert time.monotonic() < deadline, "the run should have got as far as its pipe"
            time.sleep(0.05)

    assert process.returncode == 0


def give_one_pipe_twice():
    run("init", "twice", SCHEMA, check=True)
    log = b"".join(plain(seq) + b"\n" for seq in range(1, STEP + 1))
    checked = run("check", "twice", "/dev/stdin", "/dev/fd/0", input=log, check=True)
    assert checked.stdout.decode().splitlines() == [
        f"/dev/stdin: 1-{STEP}, not sealed",
        f"/dev/fd/0: 1-{STEP}, not sealed",
        f"readers would see {STEP:,} transactions and {STEP:,} rows",
    ]


def stop_while_a_pipe_is_open():
    """A run that has got to its stop doesn't wait for more."""
    run("init", "until", SCHEMA, check=True)
    command = [PROGRAM, "apply", "--until", str(COUNT), "until", "/dev/stdin"]
    with subprocess.Popen(command, stdin=subprocess.PIPE, stdout=subprocess.DEVNULL) as process:
        process.stdin.write(b"".join(map(sealed, range(1, COUNT + 1))))
        process.stdin.flush()
        assert process.wait(timeout=60) == 0

    status = run("status", "until", text=True).stdout
    assert status == f"readers see {COUNT:,} transactions and {COUNT:,} rows\n"


check_and_apply_in_reverse()
apply_while_a_pipe_is_open()
give_one_pipe_twice()
stop_while_a_pipe_is_open()
