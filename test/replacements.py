#!/usr/bin/env python3
"""A group stays if the job renames lasting work over one of its files."""
from harness import HANDLES, Plan, expect, path_of, record_command, run_tests, set_scene

CP, SED = path_of("cp"), path_of("sed")
REWRITE = "cp six out/frame; sed -i 1s/y/n/ out/frame"


def test_a_frame_that_is_rewritten_in_place():
    set_scene()
    record_command("sh", "-ec", REWRITE)
    for plan in Plan("-m64M"), Plan("-m64M", "--mixed"):
        expect((plan.row(CP, "out"), plan.moved), ((1, "6.0 MiB", "12.0 MiB", HANDLES), []))


def test_a_frame_that_is_rewritten_twice():
    set_scene()
    record_command("sh", "-ec", f"{REWRITE}; perl -pi -e s/n/m/ out/frame")
    expect([Plan("-m64M").row(program, "out")[-1] for program in (CP, SED)], [HANDLES] * 2)


def test_a_frame_that_is_rewritten_and_then_removed():
    set_scene()
    record_command("sh", "-ec", f"{REWRITE}; rm out/frame")
    plan = Plan("-m64M")
    expect(plan.moved_groups(), {(CP, "out"), (SED, "out")})
    expect(plan.summary[1], "That saves about 18.0 MiB of the 18.0 MiB of scratch traffic.")


def test_a_file_that_is_only_read_to_make_a_lasting_one():
    set_scene()
    record_command("sh", "-ec", "cp six out/frame; gzip out/frame")
    expect(Plan("-m64M").moved_groups(), {(CP, "out")})


run_tests(globals())
