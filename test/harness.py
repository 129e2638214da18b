"""What the scripts share. Each starts in an empty folder, with the built program in $PROGRAM."""
import json
import os
import shutil
import subprocess
import zlib

PROGRAM = os.environ["PROGRAM"]
PROJECT = os.path.dirname(os.path.dirname(os.path.abspath(__file__)))
SCHEMA = os.path.join(PROJECT, "demo/schema.json")
COMPACT = json.JSONEncoder(ensure_ascii=False, separators=(",", ":"))
SPACED = json.JSONEncoder(ensure_ascii=False)


def run(*arguments, input=""):
    """Returns what a command prints, with its line endings as they are. It has to succeed."""
    output = subprocess.check_output([PROGRAM, *arguments], input=input.encode(), timeout=60)
    return output.decode()


def start(*arguments, **options):
    return subprocess.Popen([PROGRAM, *arguments], **options)


def new_replica(schema=SCHEMA):
    """Creates an empty replica in db, in place of any other."""
    shutil.rmtree("db", ignore_errors=True)
    run("init", "db", schema)


def write(name, lines):
    with open(name, "w", encoding="utf-8") as file:
        file.writelines(lines)
    return name


def user(number, name="Ann"):
    return {"id": number, "email": f"{number}@example.org", "name": name}


def insert(table, row):
    return {"table": table, "after": row}


def plain(seq, changes, style=COMPACT):
    """Returns a log's line, with its ending."""
    return style.encode({"seq": seq, "changes": changes}) + "\n"


def sealed(line):
    """Seals a plain line by zlib's CRC-32, and not by the program's."""
    return f"{zlib.crc32(line[:-1].encode()):08x} {line}"
