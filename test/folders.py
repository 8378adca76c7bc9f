#!/usr/bin/env python3
"""Saves maps into real folders, under odd names and from pipes."""
import itertools
import os

from disk import FIXED, LONGEST_NAME, OUTPUTS, REPORT, expect_refused, expect_saved, test


@test
def any_name_is_kept():
    for name in [".hidden", "-ward", "ward.txt", "stdin", "63", "a\\..\\{b}", "Süd",
                 os.fsdecode(b"S\xfcd"), "w" * (LONGEST_NAME - len(".txt"))]:
        expect_saved(f"cp in/ward 'in/{name}'", f"in/{name} -o fixed -r fixed",
                     {f"fixed/{name}": FIXED, f"fixed/{name}.txt": REPORT})


@test
def the_longest_name_has_no_room_for_the_reports_suffix():
    name = "w" * LONGEST_NAME
    expect_saved(f"cp in/ward {name}", f"{name} -o fixed", {f"fixed/{name}": FIXED})
    expect_refused(f"cp in/ward {name}", f"{name} -r fixed", 3, "couldn't write the report")


@test
def a_folder_or_a_pipe_that_has_the_name_is_not_replaced():
    for output, make in itertools.product(OUTPUTS, ["mkdir", "mkfifo"]):
        expect_refused(f"{make} {output.file}", f"in/ward {output.option} fixed",
                       3, f"couldn't write the {output.noun}")


# Each name for a descriptor, with a pipe behind it and then with a file.
PIPED_MAPS = list(itertools.product(["/dev/stdin", "/dev/fd/0", "/dev/fd/7", "/proc/self/fd/7"],
                                    ["7<&0", "<in/ward 7<&0"]))


@test
def a_piped_map_is_printed_or_saved_to_named_files():
    for stream, redirection in PIPED_MAPS:
        for options, files in [("", {}), ("--out fixed/map", {"fixed/map": FIXED}),
                               ("-o fixed/map -r todo", {"fixed/map": FIXED, "todo": REPORT})]:
            expect_saved("", f"{stream} {options}", files, redirection)


@test
def a_piped_map_is_refused_with_a_folder():
    for stream, redirection in PIPED_MAPS:
        for options in ["-o fixed", "--out fixed/", "-r fixed/",
                        "-o link -r todo", "-o map -r link", "-o . -r ."]:
            expect_refused("ln -s ../far link", f"{stream} {options}",
                           2, "the map has no file name, so name a file and not a folder", redirection)


@test
def another_spelling_of_a_pipe_is_saved_under_its_last_part():
    expect_saved("", "/dev//stdin -o fixed -r fixed", {"fixed/stdin": FIXED, "fixed/stdin.txt": REPORT})
