"""Times zipscan on three cameras at full size.

    python3 demo/timing.py FOLDER PROGRAM...

The scans are made once and kept in FOLDER, which needs 12 GB. Programs take turns, and each time
that's printed is a median.
"""

import functools
import os
import random
import shutil
import statistics
import subprocess
import sys
import time

from camera import Camera, noisy, record, target_tape

PERIOD = 61  # The tape repeats, so that a long scan is quick to make.
STARTS = (2468.4, 2472.5, 2476.3)  # The lines on which red, green and blue see the target.


def scan_target(camera, target_path, path):
    tape, rng = target_tape(target_path, camera.width), random.Random(1)

    def seen(line):
        row = bytearray(3 * camera.width)
        for color, start in enumerate(STARTS):
            place, part = divmod(line - start, 1)
            pairs = zip(tape(int(place))[color::3], tape(int(place) + 1)[color::3])
            row[color::3] = bytes(round(a + part * (b - a)) for a, b in pairs)
        return noisy(row, rng)

    send = functools.cache(lambda line: camera.send(line, functools.cache(seen)))
    with open(path, "wb") as file:
        file.write(camera.header())
        file.writelines(record(n, send(n if 2460 < n < 2550 else n % PERIOD)) for n in range(5000))


def scan_tape(camera, path):
    rng = random.Random(2)
    sent = [camera.send(0, lambda _: rng.randbytes(3 * camera.width)) for _ in range(PERIOD)]
    with open(path, "wb") as file:
        file.write(camera.header())
        lines = range(2 * 10**9 // len(sent[0]))
        file.writelines(record(n, sent[n % PERIOD]) for n in lines if n % 5000 != 2500)


def compare(programs, runs, exit_code, arguments, out):
    times = {program: [] for program in programs}
    for program in programs * runs:
        if os.path.isdir(out):
            shutil.rmtree(out)
        elif os.path.exists(out):
            os.remove(out)
        start = time.perf_counter()
        done = subprocess.run([program, *arguments.split(), "-o", out], capture_output=True)
        times[program].append(time.perf_counter() - start)
        assert done.returncode == exit_code, done
    print(f"{arguments:44}", *(f"{1000 * statistics.median(t):9.1f} ms" for t in times.values()))


def main(folder, *programs):
    programs = [os.path.abspath(program) for program in programs]
    os.chdir(folder)
    for n, zone_width in [(12, 1024), (3, 2048), (48, 512)]:
        if not os.path.exists(f"tape{n}.scan"):
            camera = Camera(n // 3, zone_width, delays=(0, 0, 0))
            drawing = f"target --outputs {n} --zone-width {zone_width} -o {n}.ppm"
            subprocess.run([programs[0], *drawing.split()], check=True)
            scan_target(camera, f"{n}.ppm", f"target{n}.scan")
            scan_tape(camera, f"tape{n}.scan")
            os.sync()
        compare(programs, 5, 0, f"calibrate target{n}.scan -t {n}.ppm", f"{n}.json")
        compare(programs, 5, 1, f"assemble tape{n}.scan -p {n}.json", "tape.pam")
        compare(programs, 5, 1, f"frames tape{n}.scan -p {n}.json --height 2048", "frames")


if __name__ == "__main__":
    if len(sys.argv) < 3:
        sys.exit(__doc__)
    main(*sys.argv[1:])
