#!/usr/bin/env python3
"""Sends the built program real signals while it's assembling."""

import fnmatch
import os
import resource
import signal
import subprocess
import time

from harness import PROGRAM, STOPS, finish, pause_when, write_profile
from camera import Camera, record

LINES = 40_000
CAMERA = Camera(1, 2048, (0, 0, 0))
SENT = CAMERA.send(0, lambda _: bytes(range(256)) * 24)
PIXEL_BYTES = 4 * CAMERA.width * LINES


def write_scan(name, counters):
    with open(name, "wb") as file:
        file.write(CAMERA.header())
        file.writelines(record(n, SENT) for n in counters)


def hidden_files():
    return [f"pictures/{name}" for name in os.listdir("pictures") if name != "tape.pam"]


def start(scan, out, cores, ignored=None):
    def prepare():
        for stop in STOPS:
            signal.signal(stop, signal.SIG_IGN if stop == ignored else signal.SIG_DFL)
        resource.setrlimit(resource.RLIMIT_FSIZE, (4 * PIXEL_BYTES,) * 2)  # in case it doesn't stop

    with open("pictures/tape.pam", "w") as file:
        file.write("old")
    return subprocess.Popen(
        [PROGRAM, "assemble", scan, "-p", "camera.json", "-o", out, "--max-gap", "4000000000"],
        env={**os.environ, "STET_CORES": str(cores)},
        stdout=subprocess.PIPE,
        stderr=subprocess.STDOUT,
        preexec_fn=prepare,
    )


def pause_while_saving(process, size=1 << 20):
    """Suspends an assembly once its hidden file is over `size`, and returns that file's name."""
    pause_when(process, lambda: hidden_files() and os.path.getsize(hidden_files()[0]) > size)
    return hidden_files()[0]


def resume_with(process, stop):
    return finish(process, stop, signal.SIGCONT, timeout=30)


def expect_stop(scan, out, cores, stop, size=1 << 20):
    case = f"{scan} to {out} on {cores} cores, with {stop.name}"
    process = start(scan, out, cores)
    with open(pause_while_saving(process, size), "rb") as draft:
        assert resume_with(process, stop) == (-stop, b""), case
        assert hidden_files() == [], f"{case}: it left {hidden_files()}"
        draft.seek(PIXEL_BYTES)
        rest = draft.read(4096)
        assert len(rest) < 4096 and not any(rest), f"{case}: it drew all of {LINES} rows"
    with open("pictures/tape.pam", "rb") as file:
        assert file.read() == b"old", case


os.mkdir("pictures")
os.symlink("pictures/tape.pam", "link.pam")
write_profile(CAMERA)
write_scan("tape.scan", range(LINES))
WAYS = [("pictures/tape.pam", 1), ("pictures/tape.pam", 2), ("pictures/tape.pam", 4), ("link.pam", 4)]
for out, cores in WAYS:
    for stop in STOPS:
        expect_stop("tape.scan", out, cores, stop)

# It draws a long gap without reading anything, and reads damaged records without drawing anything.
write_scan("gap.scan", [*range(3000), 4_000_000_000])
write_scan("damaged.scan", [0])
with open("damaged.scan", "r+b") as file:
    file.seek(10_000_000 * len(record(0, SENT)), os.SEEK_END)  # This hole takes up no space.
    file.write(record(1, SENT))
for out, cores in WAYS:
    expect_stop("gap.scan", out, cores, signal.SIGINT, size=4 * CAMERA.width * 4000)
expect_stop("damaged.scan", "pictures/tape.pam", 1, signal.SIGINT, size=0)

# /dev/null has no hidden file to wait for, and this gap would take it many minutes.
process = start("gap.scan", "/dev/null", 1)
time.sleep(0.5)
assert resume_with(process, signal.SIGINT) == (-signal.SIGINT, b"")

# Under nohup it carries on. These lines are all alike, but uneven, so the scan is clean.
for out, cores in WAYS:
    process = start("tape.scan", out, cores, ignored=signal.SIGHUP)
    pause_while_saving(process)
    assert resume_with(process, signal.SIGHUP) == (0, b"picture: 2048 x 40000, with 0 incomplete rows\n")
    assert hidden_files() == [] and os.path.getsize("pictures/tape.pam") > PIXEL_BYTES

# A kill leaves the hidden file, under the name that README.md gives.
process = start("tape.scan", "link.pam", 4)
name = pause_while_saving(process)
assert resume_with(process, signal.SIGKILL) == (-signal.SIGKILL, b"")
assert hidden_files() == [name] and fnmatch.fnmatch(name, "pictures/.tape.pam.*.saving~")
