#!/usr/bin/env python3
"""Sends the built program real signals while it's assembling."""

import os
import resource
import signal
import subprocess
import sys
import time

sys.path.insert(0, os.path.join(os.path.dirname(__file__), "..", "demo"))
from camera import Camera, record

PROGRAM = os.environ["PROGRAM"]
STOPS = [signal.SIGINT, signal.SIGTERM, signal.SIGHUP]
LINES = 40_000
CAMERA = Camera(1, 2048, (0, 0, 0))
SENT = CAMERA.send(0, lambda _: bytes(range(256)) * 24)
PIXEL_BYTES = 4 * CAMERA.width * LINES


def write_scan(name, counters):
    with open(name, "wb") as file:
        file.write(CAMERA.header())
        file.writelines(record(n, SENT) for n in counters)


def hidden_files():
    return [f"pictures/{name}" for name in os.listdir("pictures") if name != "tape.pam"]


def pause_while_saving(scan, out, cores, ignored=None):
    """Starts an assembly, and returns it suspended, with its hidden file open for reading."""

    def prepare():
        for stop in STOPS:
            signal.signal(stop, signal.SIG_IGN if stop == ignored else signal.SIG_DFL)
        resource.setrlimit(resource.RLIMIT_FSIZE, (4 * PIXEL_BYTES,) * 2)  # in case it doesn't stop

    with open("pictures/tape.pam", "w") as file:
        file.write("old")
    process = subprocess.Popen(
        [PROGRAM, "assemble", scan, "-p", "camera.json", "-o", out, "--max-gap", "4000000000"],
        env={**os.environ, "STET_CORES": str(cores)},
        stdout=subprocess.PIPE,
        stderr=subprocess.STDOUT,
        preexec_fn=prepare,
    )
    while True:
        os.kill(process.pid, signal.SIGSTOP)
        assert os.WIFSTOPPED(os.waitpid(process.pid, os.WUNTRACED)[1]), "it ended too soon"
        if hidden_files() and os.path.getsize(hidden_files()[0]) > 1 << 20:
            return process, open(hidden_files()[0], "rb")
        process.send_signal(signal.SIGCONT)
        time.sleep(0.001)


def resume_with(process, stop):
    """Returns the exit code and all that was printed."""
    process.send_signal(stop)
    process.send_signal(signal.SIGCONT)
    try:
        printed, _ = process.communicate(timeout=30)
    finally:
        process.kill()
    return process.returncode, printed


def expect_stop(scan, out, cores, stop):
    case = f"{scan} to {out} on {cores} cores, with {stop.name}"
    process, draft = pause_while_saving(scan, out, cores)
    with draft:
        assert resume_with(process, stop) == (-stop, b""), case
        assert hidden_files() == [], f"{case}: it left {hidden_files()}"
        assert os.fstat(draft.fileno()).st_size < PIXEL_BYTES, f"{case}: it went on drawing"
    with open("pictures/tape.pam", "rb") as file:
        assert file.read() == b"old", case


os.mkdir("pictures")
os.symlink("pictures/tape.pam", "link.pam")
with open("camera.json", "w") as file:
    file.write(
        '{"zone_width": 2048, "delays": {"red": 0, "green": 0, "blue": 0}, "outputs": [%s]}'
        % ", ".join(
            '{"color": "%s", "zone": 0, "direction": "forward"}' % color
            for color in ["red", "green", "blue"]
        )
    )

write_scan("tape.scan", range(LINES))
WAYS = [("pictures/tape.pam", 1), ("pictures/tape.pam", 2), ("pictures/tape.pam", 4), ("link.pam", 4)]
for out, cores in WAYS:
    for stop in STOPS:
        expect_stop("tape.scan", out, cores, stop)

# Under nohup it carries on. These lines are all alike, but uneven, so the scan is clean.
for out, cores in WAYS:
    process, draft = pause_while_saving("tape.scan", out, cores, ignored=signal.SIGHUP)
    draft.close()
    assert resume_with(process, signal.SIGHUP) == (0, b"picture: 2048 x 40000, with 0 incomplete rows\n")
    assert hidden_files() == [] and os.path.getsize("pictures/tape.pam") > PIXEL_BYTES
