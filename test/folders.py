#!/usr/bin/env python3
"""Saves into real folders, with links and odd names, and checks every file after each run."""
import fcntl
import itertools
import os
import struct
import subprocess
import tempfile

MAP = b'{"type":"Polygon","coordinates":[[[0,0],[0,1.50],[1,1]]]}'
FIXED = b'{"type":"Polygon","coordinates":[[[0,0],[1,1],[0,1.50],[0,0]]]}'
REPORT = b"1 feature: 1 repaired, 0 needed no repair, 0 reported and left as is\n"


def contents(path):
    if os.path.islink(path):
        return os.readlink(path)
    if not os.path.isfile(path):
        return os.stat(path).st_mode
    with open(path, "rb") as file:
        return file.read()


def snapshot(top):
    paths = [f"{at}/{name}" for at, folders, files in os.walk(top) for name in folders + files]
    return {os.path.relpath(path, f"{top}/here"): contents(path) for path in paths}


def run(setup, arguments, redirection=""):
    """Returns the exit code, standard error, and what's now at each name that changed."""
    with tempfile.TemporaryDirectory(dir=".") as top:
        for name in ["here/in/ward", "here/fixed/other", "far/away"]:
            os.makedirs(os.path.dirname(f"{top}/{name}"))
            with open(f"{top}/{name}", "wb") as file:
                file.write(MAP)
        subprocess.run(setup, shell=True, check=True, cwd=f"{top}/here")
        before = snapshot(top)
        done = subprocess.run(["sh", "-c", f'exec "$PROGRAM" "$@" {redirection}', "sh", *arguments.split()],
                              input=MAP, cwd=f"{top}/here", capture_output=True, timeout=60)
        after = snapshot(top)
    changes = {name: after.get(name) for name, _ in before.items() ^ after.items()}
    return done.returncode, done.stderr, changes


def expect_saved(setup, arguments, files, redirection=""):
    outcome = run(setup, arguments, redirection)
    assert outcome == (0, REPORT, files), (setup, arguments, outcome)


def expect_refused(setup, arguments, exit_code, message, redirection=""):
    code, stderr, changes = run(setup, arguments, redirection)
    assert (code, changes) == (exit_code, {}), (setup, arguments, code, changes, stderr)
    assert stderr.decode().splitlines()[-1].startswith(f"ringfix: {message}"), stderr


# A link that the command line names is followed, unless it leaves a folder that an option names.
link = "ln -s ../far link"
expect_saved(link, "in/ward -o link -r link/", {"../far/ward": FIXED, "../far/ward.txt": REPORT})
expect_saved(link, "in/ward --out=link/map -rin", {"../far/map": FIXED, "in/ward.txt": REPORT})
expect_saved(link, "link/away --out fixed", {"fixed/away": FIXED})
expect_saved("ln -s in link", "link/ward --out . --report link", {"ward": FIXED, "in/ward.txt": REPORT})
for arguments, path in [("in/ward --out . --report link", "link"), ("in/ward --out=link/map -r.", "link/map"),
                        ("link/away --out .", "link/away")]:
    expect_refused(link, arguments, 2, f'"{path}": access is denied')
for arguments in ["in/latest -o in", "in/latest -o fixed -r in"]:
    expect_refused("ln -s ../../far/away in/latest", arguments, 2, '"in/latest": access is denied')

# The name is the one that was typed.
expect_saved("ln -s ../../far/away in/latest", "in/latest -o fixed -r fixed",
             {"fixed/latest": FIXED, "fixed/latest.txt": REPORT})
for name in [".hidden", "-ward", "ward.txt", "stdin", "63", "a\\..\\{b}", "Süd",
             os.fsdecode(b"S\xfcd"), "w" * 251]:
    expect_saved(f"cp in/ward 'in/{name}'", f"in/{name} -o fixed -r fixed",
                 {f"fixed/{name}": FIXED, f"fixed/{name}.txt": REPORT})

longest = "w" * 255
expect_saved(f"cp in/ward {longest}", f"{longest} -o fixed", {f"fixed/{longest}": FIXED})
expect_refused(f"cp in/ward {longest}", f"{longest} -r fixed", 3, "couldn't write the report")

for options, what, file, saved in [(["-o", "--out"], "map", "fixed/ward", FIXED),
                                   (["-r", "--report"], "report", "fixed/ward.txt", REPORT)]:
    for option in options:
        arguments = f"in/ward {option} fixed"

        # A development build warns that a hard link keeps its contents, as it does for a named file.
        _, warned, _ = run(f"ln fixed/other {file}", f"in/ward {option} {file}")
        assert run(f"ln fixed/other {file}", arguments) == (0, warned, {file: saved})

        for make in ["ln in/ward", "ln -s ../in/ward"]:
            expect_refused(f"{make} {file}", arguments, 2, f"{options[1]} would overwrite the original")
        for target in ["other", "missing", os.path.basename(file), ".",
                       "../../far", "../../far/away", "../../far/missing"]:
            expect_refused(f"ln -s {target} {file}", arguments, 3, f"couldn't write the {what}")
        for make in ["mkdir", "mkfifo"]:
            expect_refused(f"{make} {file}", arguments, 3, f"couldn't write the {what}")

# A link in one option's folder gets the same refusal whatever the other names, in either spelling.
for out, report, other in itertools.product(["-o", "--out"], ["-r", "--report"],
                                            ["in", ".", "..", "fixed", "../far", "in/new"]):
    setup = "mkdir in/may; mv in/ward in/may; ln -s ../in/may/ward fixed/latest"
    for option, file, options in [("--out", "ward", f"{out} fixed {report} {other}"),
                                  ("--report", "ward.txt", f"{out} {other} {report} fixed")]:
        for target in ["../in/may/ward", '"$PWD/in/may/ward"', "latest"]:
            expect_refused(f"{setup}; ln -s {target} fixed/{file}", f"in/may/ward {options}",
                           2, f"{option} would overwrite the original")
    for target in ["other", "../../far/away", "../in/missing"]:
        expect_refused(f"{setup}; ln -s {target} fixed/ward.txt",
                       f"in/may/ward {out} {other} {report} fixed", 3, "couldn't write the report")

for setup, arguments in [("ln -s in link", "in/ward -o link"),
                         ("ln -s ../in/ward fixed/ward", "in/ward -o fixed -r in"),
                         ("ln -s ../in/ward fixed/ward", "in/ward -o fixed -r ."),
                         ("ln -s ../fixed/other in/other", "in/other -o fixed")]:
    expect_refused(setup, arguments, 2, "--out would overwrite the original")

# A descriptor's name is no ward's, so its map is only saved under names that the options spell out.
for stream, redirection in itertools.product(
        ["/dev/stdin", "/dev/fd/0", "/dev/fd/7", "/proc/self/fd/7"], ["7<&0", "<in/ward 7<&0"]):
    expect_saved("", stream, {}, redirection)
    expect_saved("", f"{stream} -o fixed/map -r todo", {"fixed/map": FIXED, "todo": REPORT}, redirection)
    for options in ["-o fixed", "-r fixed/", "-o link -r todo", "-o map -r link", "-o . -r ."]:
        expect_refused(link, f"{stream} {options}", 2, "the map has no file name", redirection)


def hidden(name, number=""):
    """The file that a save of this name writes first. It has a number if another save is running."""
    fnv = 0xcbf29ce484222325
    for byte in os.fsencode(name).lower():
        fnv = (fnv ^ byte) * 0x100000001b3 % 2**64
    return f".{name}.{fnv:016x}{number}.saving~"


# However MAP leads to such a file, and however an option leads to its name, it isn't lost.
for file, options in itertools.product(
        [f"fixed/{hidden(name, number)}" for name in ["w", "w.txt"] for number in ["", "-2"]],
        ["-o fixed/w", "-r fixed/w.txt", "-o fixed", "-r fixed", "-o latest", "-o fixed/w -r todo"]):
    setup = f"cp in/ward {file}; ln -s ../{file} in/w; ln -s in/w w; ln -s fixed link; ln -s fixed/w latest"
    for original in [file, file.replace("fixed", "link"), "in/w", "w", "/dev/stdin"]:
        message = "a save could remove the original map"
        if original == "/dev/stdin" and options.endswith(" fixed"):
            message = "the map has no file name"
        elif original.endswith("~") and options == "-o fixed":
            message = "--out would overwrite the original map"
        expect_refused(setup, f"{original} {options}", 2, message, f"<{file}")

# A hidden file's name has just the start of a long one.
for name in [os.fsdecode(b"\xfc" * 200), "w" * 250]:
    file = hidden(name).replace(name, name[:222])
    expect_refused(f"cp in/ward {file}", f"{file} -o {name}", 2, "a save could remove the original map")

# A save into a folder removes all that killed saves of its names left, and nothing that's like it.
for name in ["w", ".w", "ward3.geojson", os.fsdecode(b"S\xfcd"), "w" * 196]:
    stale = [hidden(name + suffix, number) for suffix in ["", ".txt"] for number in ["", "-2", "-3", "-70"]]
    others = [hidden(other, "-2") for other in ["other", name.swapcase(), f".{name}", f"{name}.2", hidden(name)[1:-8]]]
    others += [hidden(name, "-copy"), hidden(name, "-"), hidden(name, "-2") + ".bak"]
    setup = "; ".join([f"cp in/ward in/{name}; cd fixed; touch {' '.join(stale + others)}",
                       f"ln -s other {hidden(name, '-4')}", f"mkdir {hidden(name, '-5')}",
                       f"mkfifo {hidden(name, '-6')}"])
    expect_saved(setup, f"in/{name} -o fixed -r fixed",
                 {f"fixed/{name}": FIXED, f"fixed/{name}.txt": REPORT, **{f"fixed/{s}": None for s in stale}})

# A running save holds a lock on its file, which stays until the lock is gone.
with tempfile.TemporaryDirectory(dir=".") as folder, open(f"{folder}/draft", "w") as running:
    file = f"fixed/{hidden('ward', '-2')}"
    setup = f"ln {os.path.abspath(running.name)} {file}"
    fcntl.fcntl(running, fcntl.F_OFD_SETLK, struct.pack("hhqqi4x", fcntl.F_WRLCK, 0, 1 << 62, 1, 0))
    expect_saved(setup, "in/ward -o fixed", {"fixed/ward": FIXED})
    running.close()
    expect_saved(setup, "in/ward -o fixed", {"fixed/ward": FIXED, file: None})
