#!/usr/bin/env python3
"""A group stays if its program renames or links something into its folder from another."""
import os

from harness import (PYTHON, Plan, expect, leave, path_of, record, record_command, run_tests,
                     set_scene)

ARRIVE = "files arrive from another folder"
VIA_CACHE = "cp six t/a; cp forty cache/b; mv cache/b t/b; rm t/a t/b"


def whole(folder):
    return f"--whole={os.path.abspath(folder)}"


def test_a_whole_folder_that_gets_a_folder_or_scratch_or_an_input():
    for job in ("cp six t/a; rm t/a; mkdir out/shot; cp forty out/shot/f; mv out/shot t/shot",
                VIA_CACHE, "cp six t/a; rm t/a; mv out/scene t/scene"):
        set_scene()
        leave("out/scene", 40 << 20)
        record_command("sh", "-ec", job)
        for plan in Plan(whole("t"), "-m6M"), Plan(whole("t"), "-m6M", "--mixed"):
            expect((plan.row("(all)", "t"), plan.moved), ((1, "6.0 MiB", "6.0 MiB", ARRIVE), []))


def test_a_program_that_renames_its_own_scratch_into_another_folder():
    set_scene()
    record("""
        os.close(make("t/a", 6 << 20)); os.close(make("cache/b", 40 << 20))
        os.rename("cache/b", "t/b"); os.unlink("t/a"); os.unlink("t/b")
    """)
    small, large = Plan("-m6M"), Plan("-m64M")
    expect((small.row(PYTHON, "t")[-1], small.moved), (ARRIVE, []))
    expect(large.moved_groups(), {(PYTHON, "cache")})
    expect(large.summary[1], "That saves about 40.0 MiB of the 46.0 MiB of scratch traffic.")


def test_a_rename_inside_a_whole_folder_or_by_another_program():
    set_scene()
    record_command("sh", "-ec", "cp six t/a; cp four t/sub/b; mv t/sub/b t/b; rm t/a t/b")
    expect(Plan(whole("t"), "-m10M").row("(all)", "t"), (2, "10.0 MiB", "10.0 MiB", "moves"))
    record_command("sh", "-ec", VIA_CACHE)
    expect(Plan("-m6M").moved_groups(), {(path_of("cp"), "t")})


run_tests(globals())
