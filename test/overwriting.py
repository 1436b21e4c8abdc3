#!/usr/bin/env python3
"""Overwrites a scan, or adds to it, while the built program is reading it."""

import os
import random
import shutil
import signal
import subprocess

from harness import PERIOD, PROGRAM, finish, pause_when, write_profile
from camera import Camera, record

LINES = 10_000
CAMERA = Camera(4, 1024, (0, 4, 8))
CHANGED = (2, "zipscan: tape.scan: it changed while it was being read")


def write_tape(mode, seed, first, end):
    rng = random.Random(seed)
    sent = [CAMERA.send(0, lambda _: rng.randbytes(3 * CAMERA.width)) for _ in range(PERIOD)]
    with open("tape.scan", mode) as file:
        if first == 0:
            file.write(CAMERA.header())
        file.seek(len(CAMERA.header()) + first * len(record(0, sent[0])))
        file.writelines(record(n, sent[n % len(sent)]) for n in range(first, end))


def run_while_writing(command, seed, first, end):
    """Writes those records once the command has begun its output. Returns how the command ends."""
    write_tape("wb", 1, 0, LINES)
    arguments = f"{command} tape.scan -p camera.json -o out/result".split()
    process = subprocess.Popen(
        [PROGRAM, *arguments], stdout=subprocess.PIPE, stderr=subprocess.STDOUT, text=True
    )
    try:
        pause_when(process, lambda: os.listdir("out"))
        write_tape("r+b", seed, first, end)
        code, printed = finish(process, signal.SIGCONT)
    finally:
        process.kill()
    return code, printed.splitlines()[0]


write_profile(CAMERA)
for command in ["assemble", "frames --height 2048"]:
    os.mkdir("out")
    for first, end in [(0, LINES), (LINES - 100, LINES - 50), (LINES - 100, LINES + 100)]:
        outcome = run_while_writing(command, 2, first, end)
        assert outcome == CHANGED and os.listdir("out") == [], outcome

    outcome = run_while_writing(command, 1, LINES, LINES + 100)
    assert outcome == (0, f"picture: 4096 x {LINES + 8}, with 16 incomplete rows"), outcome
    shutil.rmtree("out")
