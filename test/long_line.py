#!/usr/bin/env python3
"""Seals a line of over 1 GiB with the built program."""
import subprocess
import zlib

from harness import start


def first_load():
    """Yields the pieces of one transaction that inserts 1,100,000 users."""
    change = b'{"table":"users","after":{"id":%d,"email":null,"name":"' + b"a" * 1000 + b'"}}'
    for first in range(0, 1_100_000, 1000):
        yield b"," if first else b'{"seq":1,"changes":['
        yield b",".join(change % user for user in range(first, first + 1000))
    yield b"]}"


def start_sealing(ending):
    pipes = {stream: subprocess.PIPE for stream in ["stdin", "stdout", "stderr"]}
    process = start("seal", "/dev/stdin", **pipes)
    process.stdin.writelines(first_load())
    process.stdin.write(ending)
    process.stdin.close()
    return process


with start_sealing(b"\n") as process:
    seal, checksum = process.stdout.read(9), 0
    assert seal, process.stderr.read()
    for piece in first_load():
        assert process.stdout.read(len(piece)) == piece
        checksum = zlib.crc32(piece, checksum)
    assert seal == b"%08x " % checksum and process.stdout.read() == b"\n" and process.wait() == 0

with start_sealing(b"}\n") as process:
    assert process.stdout.read(1) == b"" and process.wait() == 1
    assert process.stderr.read() == b"catchup: line 1 of the log: it isn't JSON\n"
