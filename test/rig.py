"""Runs the built program, $PROGRAM, against the demo's controllers, in the current folder."""
import contextlib
import datetime
import os
import pathlib
import signal
import subprocess
import sys

CONTROLLER = pathlib.Path(__file__).resolve().parent.parent / "demo" / "controller.py"


def time_limit(seconds):
    signal.signal(signal.SIGALRM, lambda *_: sys.exit("the script took too long"))
    signal.alarm(seconds)


@contextlib.contextmanager
def started(*command, stdin=subprocess.PIPE, stdout=subprocess.PIPE, stderr=None):
    process = subprocess.Popen(command, stdin=stdin, stdout=stdout, stderr=stderr, text=True)
    try:
        yield process
    finally:
        process.kill()
        process.wait()


@contextlib.contextmanager
def regatta(first_start, fleets=1, **streams):
    """Yields the timer and both controllers. The first start is that many seconds from now."""
    controller = (sys.executable, CONTROLLER, "0")
    with started(*controller) as flags, started(*controller) as horn:
        addresses = ["127.0.0.1:" + each.stdout.readline().split()[-1] for each in (flags, horn)]
        now = datetime.datetime.now(datetime.timezone.utc)
        with open("starts", "w") as schedule:
            for i in range(fleets):
                start = now + datetime.timedelta(seconds=first_start + 300 * i)
                print(f"F{i} {start.isoformat()}", file=schedule)
        options = ("--flags", addresses[0], "--horn", addresses[1])
        with started(os.environ["PROGRAM"], "starts", *options, **streams) as timer:
            yield timer, flags, horn


def order(timer, text):
    timer.stdin.write(text + "\n")
    timer.stdin.flush()


def expect_line(process, ending):
    line = process.stdout.readline()
    assert line.endswith(ending + "\n"), f"expected {ending!r}, but got {line!r}"


def expect_nothing_more(controller):
    controller.kill()
    assert controller.stdout.read() == ""
