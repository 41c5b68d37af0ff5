#!/usr/bin/env python3
"""Starts the built server in ways that it can't run."""
import subprocess

from harness import ADDRESS, PROGRAM, running_server


def expect_exit(code, arguments, reason):
    run = subprocess.run([PROGRAM, *arguments], capture_output=True, text=True, timeout=20)
    assert run.returncode == code and reason in run.stderr and run.stdout == "", run


expect_exit(2, [], "--listen is needed")
expect_exit(2, ["--listen", "nonsense"], "--listen has to be HOST:PORT")
with running_server():
    expect_exit(1, ["--listen", ADDRESS], "in use")
