#!/usr/bin/env python3
"""Overwrites a scan, or adds to it, while the built program is reading it."""

import json
import os
import random
import shutil
import signal
import subprocess
import sys
import time

sys.path.insert(0, os.path.join(os.path.dirname(__file__), "..", "demo"))
from camera import COLORS, Camera, record

LINES = 10_000
CAMERA = Camera(4, 1024, (0, 4, 8))
CHANGED = (2, "zipscan: tape.scan: it changed while it was being read")


def write_tape(mode, seed, first, end):
    rng = random.Random(seed)
    sent = [CAMERA.send(0, lambda _: rng.randbytes(3 * CAMERA.width)) for _ in range(61)]
    with open("tape.scan", mode) as file:
        if first == 0:
            file.write(CAMERA.header())
        file.seek(len(CAMERA.header()) + first * len(record(0, sent[0])))
        file.writelines(record(n, sent[n % len(sent)]) for n in range(first, end))


def run_while_writing(command, seed, first, end):
    """Writes those records once the command has begun its output. Returns how the command ends."""
    write_tape("wb", 1, 0, LINES)
    arguments = f"{command} tape.scan -p camera.json -o out/result".split()
    process = subprocess.Popen(
        [os.environ["PROGRAM"], *arguments], stdout=subprocess.PIPE, stderr=subprocess.STDOUT, text=True
    )
    try:
        while True:
            os.kill(process.pid, signal.SIGSTOP)
            assert os.WIFSTOPPED(os.waitpid(process.pid, os.WUNTRACED)[1]), "it ended too soon"
            if os.listdir("out"):
                break
            process.send_signal(signal.SIGCONT)
            time.sleep(0.0005)
        write_tape("r+b", seed, first, end)
        process.send_signal(signal.SIGCONT)
        printed, _ = process.communicate(timeout=120)
    finally:
        process.kill()
    return process.returncode, printed.splitlines()[0]


with open("camera.json", "w") as file:
    outputs = [
        {"color": COLORS[color], "zone": zone, "direction": "backward" if back else "forward"}
        for color, zone, back in CAMERA.outputs
    ]
    json.dump({"zone_width": 1024, "delays": dict(zip(COLORS, CAMERA.delays)), "outputs": outputs}, file)

for command in ["assemble", "frames --height 2048"]:
    os.mkdir("out")
    for first, end in [(0, LINES), (LINES - 100, LINES - 50), (LINES - 100, LINES + 100)]:
        outcome = run_while_writing(command, 2, first, end)
        assert outcome == CHANGED and os.listdir("out") == [], outcome

    outcome = run_while_writing(command, 1, LINES, LINES + 100)
    assert outcome == (0, f"picture: 4096 x {LINES + 8}, with 16 incomplete rows"), outcome
    shutil.rmtree("out")
