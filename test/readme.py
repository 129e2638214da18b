#!/usr/bin/env python3
"""Runs README.md's examples in order, as in a fresh checkout, and compares what they print."""
import os
import re
import shutil
import subprocess

from harness import PROGRAM, PROJECT

shutil.copytree(os.path.join(PROJECT, "demo"), "demo")
os.mkdir("tmp")
os.symlink(PROGRAM, "tmp/main")

with open(os.path.join(PROJECT, "README.md"), encoding="utf-8") as readme:
    examples = "".join(re.findall(r"^```console\n(.*?)^```", readme.read(), re.M | re.S))

steps = re.findall(r"^\$ (.*)\n((?:[^$].*\n)*)", examples, re.M)
assert steps
for command, shown in steps:
    ran = subprocess.run(
        command, shell=True, stdout=subprocess.PIPE, stderr=subprocess.STDOUT, text=True, timeout=60
    )
    assert ran.stdout == shown, f"{command} printed:\n{ran.stdout}"
    assert (ran.returncode != 0) == ("catchup: " in shown), f"{command} gave {ran.returncode}"
