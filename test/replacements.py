#!/usr/bin/env python3
"""A group stays if the job renames lasting work over one of its files."""
from harness import (HANDLES, OUTLIVES, PYTHON, Plan, expect, path_of, record, record_command,
                     record_with, run, run_tests, set_scene, whole)

CP, SED = path_of("cp"), path_of("sed")
REWRITE = "cp six out/frame; sed -i 1s/y/n/ out/frame"


def test_a_frame_that_is_rewritten_in_place():
    set_scene()
    record_command("sh", "-ec", REWRITE)
    for plan in Plan("-m64M"), Plan("-m64M", "--mixed"):
        expect((plan.row(CP, "out"), plan.moved), ((1, "6.0 MiB", "12.0 MiB", HANDLES), []))


def test_a_frame_that_is_rewritten_twice():
    set_scene()
    record_command("sh", "-ec", f"{REWRITE}; perl -pi -e s/n/m/ out/frame")
    expect([Plan("-m64M").row(program, "out")[-1] for program in (CP, SED)], [HANDLES] * 2)


def test_a_frame_that_is_rewritten_and_then_removed():
    set_scene()
    record_command("sh", "-ec", f"{REWRITE}; rm out/frame")
    plan = Plan("-m64M")
    expect(plan.moved_groups(), {(CP, "out"), (SED, "out")})
    expect(plan.summary[1], "That saves about 18.0 MiB of the 18.0 MiB of scratch traffic.")


def test_a_file_that_is_only_read_to_make_a_lasting_one():
    set_scene()
    record_command("sh", "-ec", "cp six out/frame; gzip out/frame")
    expect(Plan("-m64M").moved_groups(), {(CP, "out")})


def test_a_frame_that_loses_its_name_before_it_is_replaced():
    set_scene()
    record_command("sh", "-ec", "cp six out/frame; sed -i.bak 1s/y/n/ out/frame; rm out/frame.bak")
    plan = Plan("-m64M")
    expect(plan.row(CP, "out"), (1, "6.0 MiB", "12.0 MiB", "moves"))
    expect(plan.row(SED, "out")[-1], OUTLIVES)


def test_an_input_from_inside_a_whole_folder_replaces_one_of_its_files():
    job = "cp six t/a; mv t/old t/a"
    set_scene()
    run("cp", "four", "t/old", check=True)
    record_command("sh", "-ec", job)
    plan = Plan(whole("t"), "-m64M", "--mixed")
    expect((plan.row("(all)", "t"), plan.moved), ((1, "6.0 MiB", "6.0 MiB", HANDLES), []))

    run("mv", "t/a", "t/old", check=True)
    record_command("sh", "-ec", f"{job}; rm t/a")
    plan = Plan(whole("t"), "-m64M")
    expect(plan.moved_groups(), {("(all)", "t")})
    expect(plan.summary[1], "That saves about 6.0 MiB of the 6.0 MiB of scratch traffic.")


# Each is given the job's out/frame, and the inputs out/old and out/older.
WAYS_TO_BE_REPLACED = [
    "mv out/old out/frame",
    "mv out/old out/frame; mv out/older out/frame",
    "mv out/old out/frame; echo >> out/frame",
    "mv out/old out/frame; sed -i 1s/y/n/ out/frame",
    "sed -i 1s/y/n/ out/frame; mv out/frame kept",
    "mv out/frame .; sed -i 1s/y/n/ frame",
    "ln out/old out/new; mv out/new out/frame; rm out/frame",
    "echo > new; ln -f new out/frame",
]

WAYS_TO_BE_SCRATCH = [
    "mv out/old out/frame; rm out/frame",
    "mv out/old out/frame; echo >> out/frame; rm out/frame",
    "rm out/frame; mv out/old out/frame",
    "mv -n out/old out/frame || true; rm out/frame",
    "ln -s frame out/link; mv -T out/old out/link; rm out/frame",
    "ln -s old out/link; mv out/link out/frame",
    "ln out/old out/new; mv out/older out/new; mv out/old out/frame; rm out/frame",
]


def test_a_group_stays_just_if_a_file_that_took_its_files_place_lasts():
    for way in WAYS_TO_BE_REPLACED + WAYS_TO_BE_SCRATCH:
        run("sh", "-ec", "rm -rf ./*; mkdir out; echo y | tee out/old out/older input", check=True)
        record_command("sh", "-ec", f"cp input out/frame; {way}")
        verdict = HANDLES if way in WAYS_TO_BE_REPLACED else "moves"
        expect((way, Plan("-m64M", "--mixed").row(CP, "out")[-1]), (way, verdict))


def test_an_input_that_cannot_be_watched_is_taken_to_last():
    set_scene()
    record_with("one_watch", """
        os.close(make("frame", 1)); os.rename("four", "frame"); os.unlink("frame")
    """, gaps=["not_watched"])
    expect(Plan("-m64M").row(PYTHON, ".")[-1], HANDLES)


def test_several_processes_replace_a_file_at_the_same_time():
    # Each version is made in a folder of its own, so all but the last one's group are replaced.
    record("""
        for n in range(400): os.mkdir(f"{n}"); os.close(make(f"{n}/new", 1))
        os.rename("0/new", "frame")
        for first in range(1, 5):
            if os.fork() == 0:
                for n in range(first, 400, 4): os.rename(f"{n}/new", "frame")
                os._exit(0)
        for _ in range(4): os.wait()
    """)
    expect(sorted(row["WHY"] for row in Plan("-m64M").left),
           [HANDLES] * 399 + [OUTLIVES])


run_tests(globals())
