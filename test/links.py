#!/usr/bin/env python3
"""Saves by way of links, and into folders that hold them."""
import itertools
import os

from disk import FIXED, OUTPUTS, REPORT, expect_refused, expect_saved, run, test

LINK_TO_FAR = "ln -s ../far link"
LINK_TO_FAR_MAP = "ln -s ../../far/away in/latest"


@test
def a_link_on_the_command_line_is_followed():
    expect_saved(LINK_TO_FAR, "in/ward -o link -r link/", {"../far/ward": FIXED, "../far/ward.txt": REPORT})
    expect_saved(LINK_TO_FAR, "in/ward --out=link/map -rin", {"../far/map": FIXED, "in/ward.txt": REPORT})
    expect_saved(LINK_TO_FAR, "link/away --out fixed", {"fixed/away": FIXED})
    expect_saved("ln -s in link", "link/ward --out . --report link", {"ward": FIXED, "in/ward.txt": REPORT})


@test
def a_link_that_leaves_a_named_folder_is_denied():
    for setup, arguments, path in [(LINK_TO_FAR, "in/ward --out . --report link", "link"),
                                   (LINK_TO_FAR, "in/ward --out=link/map -r.", "link/map"),
                                   (LINK_TO_FAR, "link/away --out .", "link/away"),
                                   (LINK_TO_FAR_MAP, "in/latest -o in", "in/latest"),
                                   (LINK_TO_FAR_MAP, "in/latest -o fixed -r in", "in/latest")]:
        expect_refused(setup, arguments, 2, f'"{path}": access is denied')


@test
def a_linked_map_is_saved_under_the_name_that_was_typed():
    expect_saved(LINK_TO_FAR_MAP, "in/latest -o fixed -r fixed",
                 {"fixed/latest": FIXED, "fixed/latest.txt": REPORT})


@test
def a_hard_link_to_another_ward_is_replaced():
    for output in OUTPUTS:
        setup = f"ln fixed/other {output.file}"

        # A development build warns that a hard link keeps its contents, as it does for a named file.
        _, warned, _ = run(setup, f"in/ward {output.option} {output.file}")
        assert run(setup, f"in/ward {output.option} fixed") == (0, warned, {output.file: output.contents})


@test
def a_symbolic_link_in_the_folder_is_not_replaced_or_saved_through():
    for output in OUTPUTS:
        for target in ["other", "missing", os.path.basename(output.file), ".",
                       "../../far", "../../far/away", "../../far/missing"]:
            expect_refused(f"ln -s {target} {output.file}", f"in/ward {output.option} fixed",
                           3, f"couldn't write the {output.noun}")


def expect_original_spared(setup, arguments, long_option):
    expect_refused(setup, arguments, 2, f"{long_option} would overwrite the original map")


@test
def the_original_is_spared_under_a_second_name():
    for output, make in itertools.product(OUTPUTS, ["ln", "ln -s"]):
        for arguments in [f"in/ward {output.option} second", f"second {output.option} in/ward"]:
            expect_original_spared(f"{make} in/ward second", arguments, output.long_option)


@test
def the_original_is_spared_if_the_folder_has_a_link_to_it():
    for output, make in itertools.product(OUTPUTS, ["ln in/ward", "ln -s ../in/ward"]):
        expect_original_spared(f"{make} {output.file}", f"in/ward {output.option} fixed", output.long_option)


@test
def the_original_is_spared_wherever_the_link_is():
    for setup, arguments in [("ln -s in link", "in/ward -o link"),
                             ("ln -s ../in/ward fixed/ward", "in/ward -o fixed -r in"),
                             ("ln -s ../in/ward fixed/ward", "in/ward -o fixed -r ."),
                             ("ln -s ../fixed/other in/other", "in/other -o fixed")]:
        expect_original_spared(setup, arguments, "--out")


@test
def a_link_in_one_options_folder_is_refused_alike_whatever_the_other_names():
    setup = "mkdir in/may; mv in/ward in/may; ln -s ../in/may/ward fixed/latest"
    for out, report, other in itertools.product(["-o", "--out"], ["-r", "--report"],
                                                ["in", ".", "..", "fixed", "../far", "in/new"]):
        map_into_fixed = f"in/may/ward {out} fixed {report} {other}"
        report_into_fixed = f"in/may/ward {out} {other} {report} fixed"
        for original in ["../in/may/ward", '"$PWD/in/may/ward"', "latest"]:
            expect_original_spared(f"{setup}; ln -s {original} fixed/ward", map_into_fixed, "--out")
            expect_original_spared(f"{setup}; ln -s {original} fixed/ward.txt", report_into_fixed, "--report")
        for elsewhere in ["other", "../../far/away", "../in/missing"]:
            expect_refused(f"{setup}; ln -s {elsewhere} fixed/ward.txt", report_into_fixed,
                           3, "couldn't write the report")


@test
def a_link_to_the_original_may_be_denied_by_way_of_a_second_link():
    expect_refused("ln -s fixed link; ln -s ../in/ward fixed/ward", "in/ward -o link -r .",
                   3, "couldn't write the map: \"link/ward\": access is denied")
