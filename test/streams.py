#!/usr/bin/env python3
"""Tests that the built program, $PROGRAM, ends when its standard streams stall or fail."""
import os
import pty
import select
import subprocess
import time

from rig import order, regatta, time_limit

time_limit(55)

# The officer has frozen the terminal with Ctrl-S.
keyboard, terminal = pty.openpty()
with regatta(first_start=600, stdin=terminal, stdout=terminal, stderr=terminal) as (timer, _, _):
    assert b"starts: F0" in os.read(keyboard, 100)
    os.write(keyboard, b"\x13")
    while select.select([], [terminal], [], 0)[1]:
        time.sleep(0.01)
    os.write(keyboard, b"quit\n")
    assert timer.wait(timeout=10) == 1  # Output was lost.

# As with `2>&1 | less`, both streams go to one pipe. The list of this many starts fills it.
with regatta(first_start=600, fleets=100_000, stderr=subprocess.STDOUT) as (timer, _, _):
    assert timer.stdout.read(1)
    order(timer, "quit")
    assert timer.wait(timeout=10) == 1

# If standard error still works, it says what went wrong. The simulated machine can't show this.
with regatta(first_start=600, fleets=100_000, stderr=subprocess.PIPE) as (timer, _, _):
    assert timer.stdout.read(1)
    order(timer, "quit")
    assert timer.wait(timeout=10) == 1
    assert timer.stderr.read() == "rolling-start: output was lost\n"

with regatta(first_start=600, stderr=subprocess.PIPE) as (timer, _, _):
    timer.stdout.readline()
    timer.stdout.close()
    order(timer, "status")
    assert timer.wait(timeout=10) == 1
    assert timer.stderr.read() == "rolling-start: output was lost\n"

unreadable = os.open(".", os.O_RDONLY)
with regatta(first_start=600, stdin=unreadable, stderr=subprocess.PIPE) as (timer, _, _):
    assert timer.wait(timeout=10) == 1
    assert timer.stderr.read() == "rolling-start: orders can't be read\n"
