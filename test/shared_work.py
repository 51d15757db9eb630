#!/usr/bin/env python3
"""Lasting work holds back each group that writes to it, renames it or links it."""
import os
import shutil

from harness import PYTHON, Plan, expect, path_of, record, record_command, run, run_tests, skip

HANDLES = "it handles another group's lasting work"
OUTLIVES = "its files outlive the job"

# Leaves scratch traffic in out, and a finished frame in work.
RENDER = """
os.makedirs("out", exist_ok=True); os.makedirs("work", exist_ok=True)
os.close(make("out/tile", 1 << 20)); os.unlink("out/tile"); os.close(make("work/f", 1 << 20))
"""


def verdicts(*options):
    """Returns each group's program, folder, count of files, and reason to stay or "moves"."""
    plan = Plan("--memory", "64M", *options)
    return {(row["PROGRAM"], os.path.relpath(row["FOLDER"]), int(row["FILES"]),
             row.get("WHY", "moves")) for row in plan.moved + plan.left}


def expect_verdicts(*expected):
    expect((verdicts(), verdicts("--mixed")), (set(expected), set(expected)))


def test_a_frame_that_is_renamed_or_linked_into_a_folder():
    for publish in ("os.rename('work/f', 'out/f')",
                    "os.link('work/f', 'out/f'); os.unlink('work/f')"):
        record(RENDER + publish)
        expect_verdicts((PYTHON, "work", 1, OUTLIVES), (PYTHON, "out", 1, HANDLES))
        os.unlink("out/f")

        record(RENDER + publish + "; os.unlink('out/f')")
        expect_verdicts((PYTHON, "work", 1, "moves"), (PYTHON, "out", 1, "moves"))
        expect(Plan("--memory", "64M").summary, [
            "Together they peak at 1.0 MiB of the 64.0 MiB allowed.",
            "That saves about 2.0 MiB of the 2.0 MiB of scratch traffic.",
        ])


def test_a_frame_that_another_program_renames():
    record(RENDER + "subprocess.run(['mv', 'work/f', 'out/f'], check=True)")
    expect_verdicts((PYTHON, "work", 1, OUTLIVES), (PYTHON, "out", 1, "moves"))
    expect(Plan("--memory", "64M").summary[1],
           "That saves about 1.0 MiB of the 1.0 MiB of scratch traffic.")


def test_output_through_an_inherited_descriptor():
    run("sh", "-c", "seq 300000 > n", check=True)
    record_command("sh", "-c", "sort -r -S 1M -T . n > sorted")
    expect([row["PROGRAM"] for row in Plan("--memory", "64M").moved], [path_of("sort")])


def test_a_database_that_one_program_copies_and_another_edits():
    if not shutil.which("sqlite3"):
        skip("there's no sqlite3 for the last test")
    os.mkdir("proj")
    run("sqlite3", "template", "create table shots (n); insert into shots values (1), (2)", check=True)
    job = "cp template proj/db; sqlite3 proj/db 'update shots set n = n + 1'"
    cp, sqlite = path_of("cp"), path_of("sqlite3")

    record_command("sh", "-c", job)
    expect_verdicts((cp, "proj", 1, OUTLIVES), (sqlite, "proj", 1, HANDLES))
    record_command("sh", "-c", job + "; rm proj/db")
    expect_verdicts((cp, "proj", 1, "moves"), (sqlite, "proj", 1, "moves"))


run_tests(globals())
