#!/usr/bin/env python3
"""Freezes the built program, $PROGRAM, across a signal, and gives it orders meanwhile."""
import signal
import time

from rig import expect_line, expect_nothing_more, order, regatta, time_limit

time_limit(55)

with regatta(first_start=308) as (timer, flags, horn):
    assert "starts: F0" in timer.stdout.readline()
    timer.send_signal(signal.SIGSTOP)
    time.sleep(9.5)
    order(timer, "status\nquit")
    timer.send_signal(signal.SIGCONT)
    assert "ALERT: warning for F0: too late to send" in timer.stdout.readline()
    for line in ["halted, with F0 next", "the flags stay as they are"]:
        expect_line(timer, line)
    assert timer.wait() == 0
    expect_nothing_more(horn)
