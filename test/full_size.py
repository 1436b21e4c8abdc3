#!/usr/bin/env python3
"""Calibrates and assembles at real sizes with the built program, and checks every byte.

The other tests run vector code a lane at a time, so this is what tries the real shuffles.
"""

import filecmp
import functools
import json
import os
import random
import subprocess

from harness import PERIOD, PROGRAM, profile_of
from camera import Camera, record, target_tape


def run(expected_code, arguments):
    done = subprocess.run([PROGRAM, *arguments.split()], capture_output=True, text=True)
    assert done.returncode == expected_code, done
    return done.stdout + done.stderr


def between_lines(tape, hundredths):
    """Returns a tape on which each color sees every place this much of a line later."""

    def blended(place):
        row = bytearray(tape(place))
        for color, late in enumerate(hundredths):
            pairs = zip(row[color::3], tape(place - 1)[color::3])
            row[color::3] = bytes((a * (100 - late) + b * late + 50) // 100 for a, b in pairs)
        return row

    return functools.cache(blended)


def calibrate(camera, hundredths=None, lines=range(-10, 100), is_fine=False):
    run(0, f"target --outputs {len(camera.outputs)} --zone-width {camera.zone_width} -o target.ppm")
    if is_fine:
        with open("target.ppm", "wb") as file:
            pixels = random.Random(1).randbytes(3 * camera.width * 64)
            file.write(b"P6\n%d 64\n255\n" % camera.width + pixels)
    tape = target_tape("target.ppm", camera.width)
    if hundredths:
        tape = between_lines(tape, hundredths)
    with open("target.scan", "wb") as file:
        file.write(camera.header())
        file.writelines(record(line, camera.send(line, tape)) for line in lines)
    run(0, "calibrate target.scan -t target.ppm -o camera.json")
    with open("camera.json") as file:
        assert json.load(file) == profile_of(camera)


def assemble(camera, lines, lost, repeats=()):
    rng = random.Random(lines)
    tape = [rng.randbytes(3 * camera.width) for _ in range(PERIOD)]
    sent = [camera.send(line, lambda place: tape[place % PERIOD]) for line in range(PERIOD)]
    with open("tape.scan", "wb") as file:
        file.write(camera.header())
        numbers = sorted([*range(lines), *repeats])
        file.writelines(record(n - 50, sent[n % PERIOD]) for n in numbers if n not in lost)
    report = run(1 if lost else 0, "assemble tape.scan -p camera.json -o tape.pam")
    assert (f"repeated: {len(repeats):,} records\n" in report) == bool(repeats), report

    places = range(-max(camera.delays), lines)
    with open("tape.pam", "rb") as file:
        header = b"".join(file.readline() for _ in range(7))
        assert f"WIDTH {camera.width}\nHEIGHT {len(places)}\n".encode() in header
        for place in places:
            seen = [0 <= place + d < lines and place + d not in lost for d in camera.delays]
            expected = bytearray(4 * camera.width)
            for color in range(3):
                if seen[color]:
                    expected[color::4] = tape[place % PERIOD][color::3]
            if all(seen):
                expected[3::4] = b"\xff" * camera.width
            assert file.read(len(expected)) == expected, f"place {place} differs"
        assert file.read() == b""


for zones, zone_width, delays, lines, lost in [
    (1, 2048, (0, 0, 0), 300, set()),
    (1, 65535, (0, 1, 2), 100, {50}),
    (2, 1001, (16, 8, 0), 300, {1, 100, 108}),
    (3, 37, (3, 0, 20), 300, set(range(40, 200))),
    (5, 33, (0, 2, 4), 300, set()),
    (6, 100, (0, 2, 4), 300, set()),
    (16, 1024, (0, 8, 16), 300, {7}),
    (4, 1024, (0, 4, 8), 20_000, {5000, 5001, 19_998}),
]:
    camera = Camera(zones, zone_width, delays, seed=zone_width)
    calibrate(camera)
    assemble(camera, lines, lost)

# The last of those scans is long enough for several cores. Its picture replaces a file as any does.
with open("old.pam", "w") as file:
    os.chmod(file.name, 0o640)
os.symlink("old.pam", "link.pam")
for out in ["old.pam", "link.pam", "/dev/null"]:
    run(1, f"assemble tape.scan -p camera.json -o {out}")
    run(2, f"assemble tape.scan -p camera.json -o {out} --max-gap 1")
    assert filecmp.cmp("old.pam", "tape.pam", shallow=False)
    assert os.stat("old.pam").st_mode & 0o777 == 0o640 and os.path.islink("link.pam")
    assert not [name for name in os.listdir() if name.startswith(".old")]

# Every line is sent twice, so parts begin with repeats. One is sent for longer than a part.
camera = Camera(4, 1024, (0, 4, 8))
calibrate(camera, lines=sorted([*range(-10, 100)] * 2 + [30] * 301))
assemble(camera, 3000, set(), [*range(3000)] + [899] * 1201)

# Delays of 3.9 and 7.8, and of 4.35 and 7.65, with a target that begins between two lines.
calibrate(Camera(4, 1024, (0, 4, 8)), hundredths=(55, 45, 35))
calibrate(Camera(1, 65535, (0, 4, 8)), hundredths=(50, 85, 15))

# Long scans are read in parts, and with a target of random pixels they're scored in several batches.
calibrate(Camera(16, 512, (0, 4, 8)), (40, 50, 30), range(-2468, 2532))
calibrate(Camera(4, 1024, (0, 4, 8)), (40, 50, 30), range(-650, 400), is_fine=True)

# A second pass of that target is refused, though it's three batches later.
camera = Camera(4, 1024, (0, 4, 8))
tape = target_tape("target.ppm", camera.width)
sent = [camera.send(line, tape) for line in range(-10, 100)]
with open("target.scan", "wb") as file:
    file.write(camera.header())
    file.writelines(record(n, line) for n, line in enumerate(sent + [sent[0]] * 1000 + sent))
assert "is ambiguous" in run(3, "calibrate target.scan -t target.ppm -o camera.json")

# Every output with a wrong test sample is named, however long that makes the message.
camera = Camera(100, 16, (0, 4, 8))
calibrate(camera)
tape = target_tape("target.ppm", camera.width)
with open("target.scan", "ab") as file:
    file.write(record(100, b"\x54" * 300 + camera.send(100, tape)[300:]))
refusal = run(3, "calibrate target.scan -t target.ppm -o camera.json")
assert refusal.count("has bit 0 stuck low on line 110") == 300, refusal
