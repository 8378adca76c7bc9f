#!/usr/bin/env python3
"""Saves beside the hidden files that other saves have left, or are still writing."""
import fcntl
import itertools
import os
import struct
import tempfile

from disk import FIXED, REPORT, expect_refused, expect_saved, test

# These are all the choices of Stet's library, which does the saving.
ENDING = ".saving~"
FNV_OFFSET_BASIS = 0xcbf29ce484222325
FNV_PRIME = 0x100000001b3
NAME_BYTES_KEPT = 222  # A hidden file's name has just the start of a longer one.
IN_USE_BYTE = 1 << 62  # A running save locks its file at this offset, which is `system.in_use_byte`.


def hidden(name, number=""):
    """The file that a save of this name writes first. It has a number if another save is running."""
    fnv = FNV_OFFSET_BASIS
    for byte in os.fsencode(name).lower():
        fnv = (fnv ^ byte) * FNV_PRIME % 2**64
    return f".{os.fsdecode(os.fsencode(name)[:NAME_BYTES_KEPT])}.{fnv:016x}{number}{ENDING}"


def with_hash(name):
    """Another ward's name, whose hidden files begin just as this one's do."""
    return hidden(name)[1:-len(ENDING)]


@test
def a_hidden_file_is_not_lost_however_map_and_the_options_lead_to_it():
    files = [f"fixed/{hidden(name, number)}" for name in ["w", "w.txt"] for number in ["", "-2"]]
    saves = ["-o fixed/w", "-r fixed/w.txt", "-o fixed", "-r fixed", "-o latest", "-o fixed/w -r todo"]
    for file, options in itertools.product(files, saves):
        setup = (f"cp in/ward {file}; ln -s ../{file} in/w; ln -s in/w w; "
                 "ln -s fixed link; ln -s fixed/w latest")
        for original in [file, file.replace("fixed", "link"), "in/w", "w", "/dev/stdin"]:
            message = "a save could remove the original map"
            if original == "/dev/stdin" and options.endswith(" fixed"):
                message = "the map has no file name"
            elif original.endswith(ENDING) and options == "-o fixed":
                message = "--out would overwrite the original map"
            expect_refused(setup, f"{original} {options}", 2, message, f"<{file}")


@test
def a_long_names_hidden_file_is_not_lost():
    for name in [os.fsdecode(b"\xfc" * 200), "w" * 250]:
        expect_refused(f"cp in/ward {hidden(name)}", f"{hidden(name)} -o {name}",
                       2, "a save could remove the original map")


@test
def a_save_into_a_folder_removes_its_names_hidden_files_and_nothing_like_them():
    # A numbered file is only removed if it has the whole name, and the report's is the longer one.
    longest = "w" * (NAME_BYTES_KEPT - len(".txt"))
    for name in ["w", ".w", "ward3.geojson", os.fsdecode(b"S\xfcd"), longest]:
        its_own = [hidden(name + suffix, number) for suffix in ["", ".txt"] for number in ["", "-2", "-3", "-70"]]
        others = [hidden(other, "-2")
                  for other in ["other", name.swapcase(), f".{name}", f"{name}.2", with_hash(name)]]
        others += [hidden(name, "-copy"), hidden(name, "-"), hidden(name, "-2") + ".bak"]
        setup = "; ".join([f"cp in/ward in/{name}; cd fixed; touch {' '.join(its_own + others)}",
                           f"ln -s other {hidden(name, '-4')}", f"mkdir {hidden(name, '-5')}",
                           f"mkfifo {hidden(name, '-6')}"])
        removed = {f"fixed/{file}": None for file in its_own}
        expect_saved(setup, f"in/{name} -o fixed -r fixed",
                     {f"fixed/{name}": FIXED, f"fixed/{name}.txt": REPORT, **removed})


@test
def a_running_saves_hidden_file_stays_until_its_lock_is_gone():
    with tempfile.TemporaryDirectory(dir=".") as folder, open(f"{folder}/draft", "w") as running:
        file = f"fixed/{hidden('ward', '-2')}"
        setup = f"ln {os.path.abspath(running.name)} {file}"

        # C's `struct flock` has a type, an origin, an offset, a length and a process.
        lock = struct.pack("hhqqi4x", fcntl.F_WRLCK, os.SEEK_SET, IN_USE_BYTE, 1, 0)
        fcntl.fcntl(running, fcntl.F_OFD_SETLK, lock)
        expect_saved(setup, "in/ward -o fixed", {"fixed/ward": FIXED})
        running.close()
        expect_saved(setup, "in/ward -o fixed", {"fixed/ward": FIXED, file: None})
