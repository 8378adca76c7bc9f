"""Runs the built program among real files, and checks every file after each run.

Each run starts in a new folder `here`, with a copy of MAP at in/ward, at fixed/other, at ../far/away
and on standard input. `setup` is a shell command that's run there first.
"""
import os
import subprocess
import tempfile
from collections import namedtuple

from program import SECONDS_ALLOWED

MAP = b'{"type":"Polygon","coordinates":[[[0,0],[0,1.50],[1,1]]]}'
FIXED = b'{"type":"Polygon","coordinates":[[[0,0],[1,1],[0,1.50],[0,0]]]}'
REPORT = b"1 feature: 1 repaired, 0 needed no repair, 0 reported and left as is\n"

LONGEST_NAME = 255  # The most bytes that the disk allows in a file's name.

# package.stet names each spelling of an option by itself, so both are tried. `file` is where the
# output goes if the option names fixed/.
Output = namedtuple("Output", "option long_option noun file contents")
OUTPUTS = [Output("-o", "--out", "map", "fixed/ward", FIXED),
           Output("--out", "--out", "map", "fixed/ward", FIXED),
           Output("-r", "--report", "report", "fixed/ward.txt", REPORT),
           Output("--report", "--report", "report", "fixed/ward.txt", REPORT)]


def contents(path):
    if os.path.islink(path):
        return os.readlink(path)
    if not os.path.isfile(path):
        return os.stat(path).st_mode
    with open(path, "rb") as file:
        return file.read()


def snapshot(top):
    paths = [f"{at}/{name}" for at, folders, files in os.walk(top) for name in folders + files]
    return {os.path.relpath(path, f"{top}/here"): contents(path) for path in paths}


def run(setup, arguments, redirection=""):
    """Returns the exit code, standard error, and what's now at each name that changed."""
    with tempfile.TemporaryDirectory(dir=".") as top:
        for name in ["here/in/ward", "here/fixed/other", "far/away"]:
            os.makedirs(os.path.dirname(f"{top}/{name}"))
            with open(f"{top}/{name}", "wb") as file:
                file.write(MAP)
        subprocess.run(setup, shell=True, check=True, cwd=f"{top}/here")
        before = snapshot(top)
        done = subprocess.run(["sh", "-c", f'exec "$PROGRAM" "$@" {redirection}', "sh", *arguments.split()],
                              input=MAP, cwd=f"{top}/here", capture_output=True, timeout=SECONDS_ALLOWED)
        after = snapshot(top)
    changes = {name: after.get(name) for name, _ in before.items() ^ after.items()}
    return done.returncode, done.stderr, changes


def expect_saved(setup, arguments, files, redirection=""):
    outcome = run(setup, arguments, redirection)
    assert outcome == (0, REPORT, files), (setup, arguments, outcome)


def expect_refused(setup, arguments, exit_code, message, redirection=""):
    code, stderr, changes = run(setup, arguments, redirection)
    assert (code, changes) == (exit_code, {}), (setup, arguments, code, changes, stderr)
    assert stderr.decode().splitlines()[-1].startswith(f"ringfix: {message}"), stderr


def test(function):
    """Runs a test as it's defined, so that none can be left out."""
    print(function.__name__.replace("_", " "))
    function()
