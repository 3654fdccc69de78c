#!/usr/bin/env python3
"""Times a whole countdown and both kinds of recall in real time, which takes five minutes.

Run it in an empty folder, with the built program's path in PROGRAM.
"""
import pathlib
import sys
import time

sys.path.insert(0, str(pathlib.Path(__file__).resolve().parent.parent / "test"))
from rig import expect_line, expect_nothing_more, order, regatta, time_limit

time_limit(330)

with regatta(first_start=303, fleets=2) as (timer, flags, horn):
    times = []
    for shown, sound in [("F0", "one"), ("F0 P", "one"), ("F0", "long"), ("F1", "one")]:
        expect_line(flags, f"show class={shown}")
        expect_line(horn, f"sound {sound}")
        times.append(time.monotonic())
    errors = [at - times[0] - due for at, due in zip(times, [0, 60, 240, 300])]
    print("errors in ms:", [round(error * 1000, 1) for error in errors])
    assert all(abs(error) < 0.1 for error in errors)

    time.sleep(1)  # The start has to be confirmed first.
    order(timer, "x\nclear")
    expect_line(flags, "show class=F1 X")
    expect_line(horn, "sound one")
    assert abs(time.monotonic() - times[3] - 3) < 0.1
    expect_line(flags, "show class=F1")

    order(timer, "recall\nquit")
    expect_line(flags, "show first-substitute")
    expect_line(horn, "sound two")
    assert timer.wait() == 0
    expect_nothing_more(horn)
