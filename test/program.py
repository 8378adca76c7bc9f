"""Writes a map and runs the built program on it, for the other scripts."""
import os
import subprocess
import time
from collections import namedtuple

SECONDS_ALLOWED = 60

Printed = namedtuple("Printed", "map report")


def feature(kind, coordinates):
    return '{"type":"Feature","geometry":{"type":"%s","coordinates":%s}}' % (kind, coordinates)


def map_of(features):
    """Each feature starts a line, and the first is on line 2."""
    return '{"type":"FeatureCollection","features":[\n' + ",\n".join(features) + "\n]}"


def run(title, features, *options, exit_code):
    """Takes each feature's text. Checks the exit code, and says how long the run took."""
    with open("map", "wb") as file:
        file.write(map_of(features).encode())
    start = time.monotonic()
    done = subprocess.run([os.environ["PROGRAM"], "map", *options],
                          capture_output=True, timeout=SECONDS_ALLOWED)
    print(title, *options, f"took {time.monotonic() - start:.1f} s")
    assert done.returncode == exit_code, (done.returncode, done.stderr[-1000:])

    # Text mode would change the map's line ends.
    return Printed(done.stdout.decode(), done.stderr.decode())
