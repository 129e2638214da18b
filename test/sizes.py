#!/usr/bin/env python3
"""Times the built program. However the same work is divided up, it may take at most twice as long.
"""
import json
import os
import random
import resource

from harness import SCHEMA, insert, new_replica, plain, run, user, write

LOG_COUNT = min(8000, resource.getrlimit(resource.RLIMIT_NOFILE)[1] - 100)
PER_LOG = 50
COUNT = LOG_COUNT * PER_LOG
NUMBERS = range(1, COUNT + 1)
TABLE_COUNT = 20_000


def seconds(command, schema, logs):
    """Returns a run's processor time, which depends less on what else the machine is doing."""
    new_replica(schema)
    before = os.times()
    report = run(command, "db", *logs)
    after = os.times()
    assert f"see {COUNT:,} transactions and {COUNT:,} rows" in report
    return (after.children_user - before.children_user) + (
        after.children_system - before.children_system
    )


def compare(what, command, whole, divided):
    """A busy machine can slow any one run, so the two are timed up to three times."""
    for _ in range(3):
        ratio = seconds(command, *divided) / seconds(command, *whole)
        print(f"{command} of {what} took {ratio:.1f} times as long")
        if ratio <= 2:
            return
    raise AssertionError(f"{command} of {what} is too slow")


def many_logs():
    lines = [plain(seq, [insert("users", user(seq))]) for seq in NUMBERS]
    whole = SCHEMA, [write("whole", lines)]
    hourly = [write(f"{at}.log", lines[at : at + PER_LOG]) for at in range(0, COUNT, PER_LOG)]
    compare("hourly logs", "apply", whole, (SCHEMA, hourly))

    # A log should cost nothing before its first number or after its last, wherever it's given.
    others = range(LOG_COUNT - 1)
    for what, logs in {
        "logs in reverse": hourly[::-1],
        "shuffled logs": random.Random(1).sample(hourly, LOG_COUNT),
        "empty logs": ["whole"] + [write(f"{n}.empty", []) for n in others],
        "logs that end early": ["whole"] + [write(f"{n}.early", lines[:1]) for n in others],
        "logs that begin late": [write(f"{n}.late", lines[-1:]) for n in others] + ["whole"],
    }.items():
        compare(what, "check", whole, (SCHEMA, logs))


def tenant(number):
    return f"tenant_{number:05}_events"


def event(seq, tenant_number):
    return plain(seq, [insert(tenant(tenant_number), {"id": seq, "v": None})])


def write_schema(name, numbers, **constraints):
    shape = {"columns": ["id", "v"], "key": ["id"], **constraints}
    return write(name, [json.dumps({"tables": [{"name": tenant(n), **shape} for n in numbers]})])


def many_tables():
    tenants = range(TABLE_COUNT)
    together = [write("together", (event(seq, 0) for seq in NUMBERS))]
    apart = [write("apart", (event(seq, seq % TABLE_COUNT) for seq in NUMBERS))]
    whole = write_schema("one", [0]), together
    compare("many tables", "apply", whole, (write_schema("many", tenants), apart))

    # A table should cost nothing to a transaction that doesn't write it, or to another's reference.
    references = [{"columns": ["v"], "parent": tenant(n)} for n in tenants[-3:]]
    for what, divided in {
        "idle tables after the busy one": ("many", together),
        "idle tables before it": (write_schema("reversed", tenants[::-1]), together),
        "tables that have parents": (write_schema("linked", tenants, references=references), apart),
    }.items():
        compare(what, "check", whole, divided)


many_logs()
many_tables()
