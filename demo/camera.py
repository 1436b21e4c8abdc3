"""A simulated camera, for trying zipscan without a plant.

    python3 demo/camera.py TARGET.ppm FOLDER

The camera has 12 outputs of 128 pixels. This writes two scans to FOLDER: target.scan, of the
target, and zipper.scan, of a zipper. The second has three lost lines and a stuck bit.
"""

import os
import random
import struct
import sys
import zlib

COLORS = ["red", "green", "blue"]


class Camera:
    """A camera whose outputs are in a random order, and run in random directions."""

    def __init__(self, zones, zone_width, delays, seed=1):
        rng = random.Random(seed)
        self.zone_width, self.width, self.delays = zone_width, zones * zone_width, delays
        self.outputs = [(c, zone, rng.random() < 0.5) for c in range(3) for zone in range(zones)]
        rng.shuffle(self.outputs)

    def header(self):
        return b"ZIPSCAN1" + struct.pack("<HH", len(self.outputs), self.zone_width)

    def send(self, line, tape):
        """Returns a line's test and pixel samples. tape(place) is a row of RGB pixels."""
        count = len(self.outputs)
        planes = [tape(line - delay)[color::3] for color, delay in enumerate(self.delays)]
        sent = bytearray(count * (2 + self.zone_width))
        for output, (color, zone, is_backward) in enumerate(self.outputs):
            pixels = planes[color][zone * self.zone_width:(zone + 1) * self.zone_width]
            sent[output::count] = b"\x55\xaa" + (pixels[::-1] if is_backward else pixels)
        return sent


def record(counter, sent):
    body = struct.pack("<I", counter % 2**32) + sent
    return body + struct.pack("<I", zlib.crc32(body))


def noisy(row, rng):
    return bytes(min(255, max(0, value + rng.randrange(-6, 7))) for value in row)


def target_tape(path, width):
    """Returns a gray tape that has, from place 0, a target as zipscan draws it."""
    with open(path, "rb") as file:
        _, size, _, pixels = file.read().split(b"\n", 3)
    target_width, height = map(int, size.split())
    if target_width != width:
        sys.exit(f"the camera is {width} pixels wide, but {path} is {target_width}")
    stride = 3 * width
    return lambda y: pixels[y * stride:(y + 1) * stride] if 0 <= y < height else b"\x80" * stride


def zipper_pixel(x, y):
    """Brass teeth on blue woven tape, with a red stitch on the left and a white one on the right."""
    for body, head, phase in [(226, 264, 0), (286, 248, 16)]:
        along = (y + phase) % 32 - 16
        is_body = abs(x - body) < 30 and abs(along) < 6
        if is_body or ((x - head) / 13) ** 2 + (along / 9) ** 2 < 1:
            shine = 1 - abs(along + 2) / 22
            return int(240 * shine), int(195 * shine), int(90 * shine)
    if abs(x - 256) < 24 or abs(x - 256) > 200:
        return 24, 24, 28
    if abs(abs(x - 256) - 130) < 3 and y % 16 < 11:
        return (220, 50, 50) if x < 256 else (235, 235, 235)
    weave = 14 * ((x // 4 + y // 4) % 2)
    return 30 + weave, 60 + weave, 130 + weave


def main(target_path, folder):
    camera, rng = Camera(4, 128, delays=(0, 4, 8)), random.Random(2)

    target = target_tape(target_path, camera.width)
    rows = {y: noisy(target(y), rng) for y in range(-28, 92)}
    with open(os.path.join(folder, "target.scan"), "wb") as file:
        file.write(camera.header())
        for line in range(-20, 92):
            file.write(record(1000 + line, camera.send(line, rows.get)))

    rows = {
        y: noisy([value for x in range(camera.width) for value in zipper_pixel(x, y)], rng)
        for y in range(-8, 400)
    }
    with open(os.path.join(folder, "zipper.scan"), "wb") as file:
        file.write(camera.header())
        for line in range(400):
            sent = camera.send(line, rows.get)
            sent[5::12] = bytes(sample | 0x20 for sample in sent[5::12])
            if line not in (250, 251, 252):
                file.write(record(9000 + line, sent))


if __name__ == "__main__":
    if len(sys.argv) != 3:
        sys.exit(__doc__)
    main(*sys.argv[1:])
