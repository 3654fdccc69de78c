#!/usr/bin/env python3
"""Tests the built program with real sockets, pipes, signals and time."""
import datetime
import signal

from rig import expect_line, expect_nothing_more, order, regatta, time_limit

time_limit(55)

# A warning, a postponement, a resumption and SIGTERM.
with regatta(first_start=304) as (timer, flags, horn):
    assert "starts: F0" in timer.stdout.readline()
    expect_line(timer, "signal: warning for F0")
    order(timer, "postpone")
    for line in ["accepted: postpone", "signal: postponement", "waiting for resume, with F0 next"]:
        expect_line(timer, line)
    order(timer, "resume")
    expect_line(timer, "accepted: resume")
    assert "starts: F0" in timer.stdout.readline()
    expect_line(timer, "signal: flag down, one minute to the warning")
    timer.send_signal(signal.SIGTERM)
    expect_line(timer, "the flags stay as they are")
    assert timer.wait() == 0
    for line in ["show class=F0", "show AP", "show"]:
        expect_line(flags, line)
    for line in ["sound one", "sound two", "sound one"]:
        expect_line(horn, line)
    expect_nothing_more(horn)

# A horn controller that has died.
with regatta(first_start=304) as (timer, flags, horn):
    horn.kill()
    timer.stdout.readline()
    assert "ALERT: warning for F0: the horn didn't confirm it" in timer.stdout.readline()
    order(timer, "quit")
    assert timer.wait() == 0

# `prep` changes the flag that's listed, and sends nothing.
with regatta(first_start=600) as (timer, flags, horn):
    timer.stdout.readline()
    order(timer, "prep Black\nx\nquit")
    for line in ["accepted: prep", " black", "refused: no fleet has just started"]:
        expect_line(timer, line)
    assert timer.wait() == 0
    expect_nothing_more(flags)

# `resume` with a time, and then with an earlier one.
with regatta(first_start=600) as (timer, flags, horn):
    timer.stdout.readline()
    for days in [3, 2]:
        start = (datetime.datetime.now() + datetime.timedelta(days=days)).astimezone()
        order(timer, "postpone")
        for line in ["accepted: postpone", "signal: postponement", "with F0 next"]:
            expect_line(timer, line)
        order(timer, f"resume {start.isoformat()}")
        expect_line(timer, "accepted: resume")
        expect_line(timer, f"starts: F0 {start:%F %T}")
    order(timer, "quit")
    assert timer.wait() == 0

# The list of this many starts fills the pipe, which nobody reads. Signals and orders still work.
with regatta(first_start=308, fleets=100_000) as (timer, flags, horn):
    expect_line(flags, "show class=F0")
    order(timer, "postpone")
    expect_line(flags, "show AP")
    timer.send_signal(signal.SIGINT)
    assert timer.wait() == 1  # Output was lost.
