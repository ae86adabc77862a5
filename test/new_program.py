#!/usr/bin/env python3
"""Follows README.md in a new, empty program: adds the package, and runs each example.

`stet add` makes a proof of its own, for any function that an importer could pass and without
proofs/found/, so it can fail though `stet prove` passes here. To keep the program, name its folder.
"""
import os
import re
import subprocess
import sys
import tempfile
from pathlib import Path

PACKAGE = os.getcwd()
README = Path("README.md").read_text(encoding="utf-8")


def stet(folder, *arguments):
    """Returns the lines that the command printed, once it has passed with nothing unproved."""
    done = subprocess.run(
        ["stet", *arguments],
        cwd=folder,
        stdout=subprocess.PIPE,
        stderr=subprocess.STDOUT,
        encoding="utf-8",
    )
    assert done.returncode == 0, f"exit status {done.returncode}:\n{done.stdout}"
    assert "not proved" not in done.stdout.lower(), done.stdout
    return done.stdout.splitlines()


def check_adding(program):
    [command] = re.findall(r"`stet (add PATH/TO/THIS/FOLDER .*?)`", README)
    arguments = [word.replace("PATH/TO/THIS/FOLDER", PACKAGE) for word in command.split()]

    # The second time replaces the first copy.
    for _ in range(2):
        printed = stet(program, *arguments)
        assert printed[-1] == "add: passed.", printed


def run_example(program, source):
    Path(program, "src/main.stet").write_text(source, encoding="utf-8")
    stet(program, "build", "src/main.stet", "--dev", "-o", "tmp/example")
    return subprocess.check_output([Path(program, "tmp/example")], encoding="utf-8").splitlines()


def check_examples(program):
    first, sync, feed = re.findall(r"```stet\n([^`]*)```\n```text\n([^`]*)```", README)
    assert run_example(program, first[0]) == first[1].splitlines()
    assert run_example(program, feed[0]) == feed[1].splitlines()

    # README.md wraps this one's statement.
    assert run_example(program, sync[0]) == [" ".join(sync[1].splitlines())]


with tempfile.TemporaryDirectory() as folder:
    program = os.path.abspath(sys.argv[1] if len(sys.argv) > 1 else os.path.join(folder, "app"))
    stet(folder, "new", program, "tool", "empty")
    check_adding(program)
    check_examples(program)
