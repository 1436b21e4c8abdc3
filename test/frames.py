#!/usr/bin/env python3
"""Cuts frames at real sizes with the built program, and stops it, kills it and races it."""

import os
import random
import re
import resource
import shutil
import signal
import struct
import subprocess
import zlib

from harness import PERIOD, PROGRAM, STOPS, finish, pause_when, write_profile
from camera import Camera, record

OUT = "cut/frames"


def write_inputs(zones, zone_width, delays, lines):
    camera, rng = Camera(zones, zone_width, delays), random.Random(1)
    sent = [camera.send(0, lambda _: rng.randbytes(3 * camera.width)) for _ in range(PERIOD)]
    with open("tape.scan", "wb") as file:
        file.write(camera.header())
        file.writelines(record(n, sent[n % PERIOD]) for n in lines)
    write_profile(camera)


def start(options, cores=4, max_file_size=None):
    def prepare():
        for stop in STOPS:
            signal.signal(stop, signal.SIG_DFL)
        if max_file_size:
            resource.setrlimit(resource.RLIMIT_FSIZE, (max_file_size,) * 2)

    return subprocess.Popen(
        [PROGRAM, "frames", "tape.scan", "-p", "camera.json", "-o", OUT, *options.split()],
        env={**os.environ, "STET_CORES": str(cores)},
        stdout=subprocess.PIPE,
        stderr=subprocess.STDOUT,
        text=True,
        preexec_fn=prepare,
    )


def read(path):
    with open(path, "rb") as file:
        return file.read()


def decode_png(data):
    """Returns the width and the pixels."""
    assert data[:8] == b"\x89PNG\r\n\x1a\n"
    chunks, at = [], 8
    while at < len(data):
        end = at + 8 + struct.unpack_from(">I", data, at)[0]
        chunks.append(data[at + 4:end])
        assert struct.unpack_from(">I", data, end)[0] == zlib.crc32(chunks[-1])
        at = end + 4
    kind, width, height, *rest = struct.unpack(">4sII5B", chunks[0])
    assert (kind, rest, chunks[-1]) == (b"IHDR", [8, 6, 0, 0, 0], b"IEND")
    assert all(chunk.startswith(b"IDAT") for chunk in chunks[1:-1])
    rows, stride = zlib.decompress(b"".join(chunk[4:] for chunk in chunks[1:-1])), 1 + 4 * width
    assert len(rows) == height * stride and not any(rows[::stride])
    return width, b"".join(rows[at + 1:at + stride] for at in range(0, len(rows), stride))


def check_frames(height, overlap):
    arguments = "assemble tape.scan -p camera.json -o tape.pam".split()
    assembled = subprocess.run([PROGRAM, *arguments], capture_output=True, text=True)
    width, rows = map(int, re.match(r"picture: (\d+) x (\d+)", assembled.stdout).groups())
    picture = read("tape.pam")[-4 * width * rows:]
    firsts = range(0, max(rows - overlap, 1), height - overlap)
    names = [f"frame-{number:06}.png" for number in range(len(firsts))]
    checksums = set()
    for cores in [1, 4]:
        code, printed = finish(start(f"--height {height} --overlap {overlap}", cores))
        assert code == assembled.returncode and printed.startswith(assembled.stdout), printed
        assert os.listdir("cut") == ["frames"] and sorted(os.listdir(OUT)) == names + ["report.txt"]
        assert read(f"{OUT}/report.txt") == printed.encode()
        checksum = zlib.crc32(printed.encode())
        for name, first in zip(names, firsts):
            data = read(f"{OUT}/{name}")
            checksum = zlib.crc32(data, checksum)
            expected = picture[4 * width * first:4 * width * (first + height)]
            assert decode_png(data) == (width, expected), name
        checksums.add(checksum)
        shutil.rmtree(OUT)
    assert len(checksums) == 1


def pause_while_drawing(process):
    return pause_when(process, lambda: any("frame-000000.png" in names for _, _, names in os.walk("cut")))


os.mkdir("cut")
for zones, zone_width, delays, lines, height, overlap in [
    (1, 65535, (0, 1, 2), [*range(20), *range(21, 40)], 16, 3),
    (3, 37, (23, 3, 400), [*range(40), *range(200, 300)], 7, 6),
    (1, 2, (0, 65535, 9), range(1_000_000), 1_000_000, 0),
    (4, 1024, (0, 4, 8), sorted([*range(2000)] * 2 + [899] * 1201), 512, 10),
    (4, 1024, (0, 4, 8), [*range(5000), *range(5002, 12_000)], 2048, 100),
]:
    write_inputs(zones, zone_width, delays, lines)
    check_frames(height, overlap)

for cores in [1, 4]:
    for stop, height in zip(STOPS, [1, 2048, 1_000_000]):
        process = pause_while_drawing(start(f"--height {height}", cores))
        assert finish(process, stop, signal.SIGCONT) == (-stop, "") and os.listdir("cut") == []

    code, printed = finish(start("--height 2048", cores, max_file_size=1 << 20))
    assert code == 2 and re.fullmatch(rf"zipscan: {OUT}/frame-\d+.png: it's too large\n", printed), printed
    assert os.listdir("cut") == []

    # No frame is written unless it's chosen.
    code, printed = finish(start("--height 2048 --rows 0-4000 --flawed", cores, 4096))
    assert code == 1 and printed.endswith("frames: 0 of 6 saved\n")
    shutil.rmtree(OUT)

# A folder that takes the name meanwhile isn't replaced, though it's empty.
process = pause_while_drawing(start("--height 2048"))
os.mkdir(OUT)
assert finish(process, signal.SIGCONT) == (2, f"zipscan: {OUT}: it already exists\n")
assert os.listdir("cut") == ["frames"]
os.rmdir(OUT)

# A second run fails, and doesn't disturb the first.
process = pause_while_drawing(start("--height 2048"))
code, printed = finish(start("--height 100"))
assert finish(process, signal.SIGCONT)[0] == 1 and len(os.listdir(OUT)) == 7
assert code == 2 and "already exists" in printed and os.listdir("cut") == ["frames"]
shutil.rmtree(OUT)

# A kill leaves the hidden folder that README.md names, and the next run removes it.
finish(pause_while_drawing(start("--height 2048")), signal.SIGKILL)
assert os.listdir("cut") == [".partial-tree-of-frames"]
assert finish(start("--height 100 --rows 500-500"))[0] == 1 and os.listdir("cut") == ["frames"]
assert sorted(os.listdir(OUT)) == ["frame-000005.png", "report.txt"]
shutil.rmtree(OUT)

# The longest gap takes no time to pass over, and can be stopped though drawing it reads nothing.
write_inputs(1, 2048, (0, 0, 0), [0, 2**32 - 1])
tallest = f"--height 1000000 --max-gap {2**32 - 1}"
process = pause_while_drawing(start(tallest, max_file_size=1 << 30))
assert finish(process, signal.SIGINT, signal.SIGCONT) == (-signal.SIGINT, "")
assert os.listdir("cut") == []
code, printed = finish(start(f"--height 1 --max-gap {2**32 - 1} --rows {2**32 - 2}-{2**32}"))
assert code == 1 and printed.endswith(
    "frames: 2 of 4294967296 saved\n"
    "frame-4294967294.png: rows 4294967294-4294967294; 1 incomplete; lost lines\n"
    "frame-4294967295.png: rows 4294967295-4294967295; 0 incomplete\n"
)
