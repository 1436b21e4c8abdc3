"""What the scripts here share. Importing it also lets them import demo/camera.py."""

import json
import os
import signal
import sys
import time

sys.path.insert(0, os.path.join(os.path.dirname(__file__), "..", "demo"))
from camera import COLORS

PROGRAM = os.environ["PROGRAM"]
STOPS = [signal.SIGINT, signal.SIGTERM, signal.SIGHUP]
PERIOD = 61  # The tape repeats, so that a long scan is quick to make.


def profile_of(camera):
    return {
        "zone_width": camera.zone_width,
        "delays": dict(zip(COLORS, camera.delays)),
        "outputs": [
            {"color": COLORS[color], "zone": zone, "direction": "backward" if back else "forward"}
            for color, zone, back in camera.outputs
        ],
    }


def write_profile(camera):
    with open("camera.json", "w") as file:
        json.dump(profile_of(camera), file)


def pause_when(process, is_due):
    """Lets a process run a moment at a time, and leaves it suspended once is_due() is true."""
    while True:
        os.kill(process.pid, signal.SIGSTOP)
        assert os.WIFSTOPPED(os.waitpid(process.pid, os.WUNTRACED)[1]), "it ended too soon"
        if is_due():
            return process
        process.send_signal(signal.SIGCONT)
        time.sleep(0.0005)


def finish(process, *signals, timeout=120):
    """Sends the signals, and returns the exit code and all that was printed."""
    for number in signals:
        process.send_signal(number)
    try:
        printed, _ = process.communicate(timeout=timeout)
    finally:
        process.kill()
    return process.returncode, printed
