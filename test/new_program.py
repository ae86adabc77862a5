#!/usr/bin/env python3
"""Adds the package to a new, empty program, as a user would."""
import os
import subprocess
import tempfile

PACKAGE = os.getcwd()


def stet(folder, *arguments):
    """Returns the lines that the command printed, once it has passed with nothing unproved."""
    done = subprocess.run(
        ["stet", *arguments],
        cwd=folder,
        stdout=subprocess.PIPE,
        stderr=subprocess.STDOUT,
        encoding="utf-8",
    )
    assert done.returncode == 0, f"exit status {done.returncode}:\n{done.stdout}"
    assert "not proved" not in done.stdout.lower(), done.stdout
    return done.stdout.splitlines()


def check_adding(program):
    # The second time replaces the first copy.
    for _ in range(2):
        printed = stet(program, "add", PACKAGE, "local/bulkwrite")
        assert printed[-1] == "add: passed.", printed


with tempfile.TemporaryDirectory() as program:
    stet(program, "new", ".", "tool", "empty", "--name", "app")
    check_adding(program)
