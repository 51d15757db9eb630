#!/usr/bin/env python3
"""A file that was there before the job is the job's, once the job opens it for writing."""
import os

from harness import (HANDLES, MIXED, OUTLIVES, PYTHON, SHELL, Plan, expect, leave, record,
                     record_command, report, run_tests)

RENDER = "printf '%8192s' '' > tile; printf '%4096s' '' >> frames; rm tile"


def expect_row(rows, **cells):
    """Expects a table of just one row, with these cells among others."""
    expect([{heading: row[heading] for heading in cells} for row in rows], [cells])


def expect_stays(plan, why):
    expect(plan.moved, [])
    expect_row(plan.left, WHY=why)


def test_a_second_run_leaves_lasting_work_in_place():
    for _ in range(2):
        record_command("sh", "-c", RENDER)
        expect_stays(Plan("--memory", "1M"), MIXED)
    expect_row(report(), FILES="2", OUTLIVE="1", PEAK="16.0 KiB", WRITTEN="12.0 KiB")


def test_a_mixed_group_needs_room_for_what_its_files_held():
    leave("frames", 4096)
    record_command("sh", "-c", RENDER)
    expect(Plan("--mixed", "--memory", "16K").summary, [
        "Together they peak at 16.0 KiB of the 16.0 KiB allowed.",
        "That saves about 8.0 KiB of the 8.0 KiB of scratch traffic.",
        f"Warning: copy out the 1 file left by {SHELL} in {os.getcwd()}.",
    ])
    expect_stays(Plan("--mixed", "--memory", "12K"), "too large by itself")


def test_a_file_that_is_edited_in_place():
    leave("scene", 40960)
    record("os.pwrite(os.open('scene', os.O_RDWR), bytes(100), 20000)")
    expect_row(report("--files"),
               NAME="scene", LIFE="outlives", LARGEST="40.0 KiB", WRITTEN="100 B", READ="0 B")


def test_a_file_that_is_opened_for_writing_and_left_untouched():
    leave("scene", 40960)
    record("""
        os.close(make("tile", 8192)); os.close(os.open("scene", os.O_RDWR)); os.unlink("tile")
    """)
    expect_row(report(), FILES="2", PEAK="48.0 KiB")
    expect_stays(Plan("--memory", "1M"), MIXED)
    expect_row(Plan("--mixed", "--memory", "1M").moved, FILES="2")


def test_a_file_that_is_only_opened_for_reading():
    leave("scene", 40960)
    record("""
        os.close(make("tile", 8192)); open("scene", "rb").read(); os.unlink("tile")
    """)
    expect_row(report(), FILES="1", PEAK="8.0 KiB")
    expect_row(Plan("--memory", "8K").moved, FILES="1")


def test_an_old_file_that_is_removed_was_scratch():
    leave("left", 8192)
    record("""
        open("left", "ab").write(bytes(4096)); open("left", "rb").read(); os.unlink("left")
    """)
    expect_row(report(), OUTLIVE="0", PEAK="12.0 KiB", REREAD="0")
    expect(Plan("--memory", "12K").summary, [
        "Together they peak at 12.0 KiB of the 12.0 KiB allowed.",
        "That saves about 16.0 KiB of the 16.0 KiB of scratch traffic.",
    ])


def test_an_old_file_belongs_to_the_first_program_that_opens_it_for_writing():
    leave("log", 4096)
    record("""
        subprocess.run(["sh", "-c", "printf '%100s' '' >> log"], check=True)
        open("log", "ab").write(bytes(100)); os.close(make("tile", 8192)); os.unlink("tile")
    """)
    expect_row([row for row in report("--files") if row["NAME"] == "log"],
               PROGRAM=SHELL, WRITTEN="200 B")
    plan = Plan("--memory", "8K")
    expect({row["PROGRAM"]: row["WHY"] for row in plan.left}, {SHELL: OUTLIVES, PYTHON: HANDLES})


def test_a_database_that_is_updated_beside_its_journal():
    for _ in range(2):
        record("""
            import sqlite3
            sqlite3.connect("shots").executescript(
                "create table if not exists shots (n); insert into shots values (1)")
        """)
        expect_stays(Plan("--memory", "1M"), MIXED)


def test_an_inherited_descriptor_is_only_followed_once_the_job_empties_it():
    leave("log", 4096)
    with open("log", "ab") as log:
        expect(record("os.write(0, bytes(100))", stdin=log).files, [])
        recording = record("os.ftruncate(0, 0); os.write(0, bytes(100))", stdin=log)
    expect(recording.file("log")["sizes"], [0, 100])


def test_several_processes_open_an_old_file_at_the_same_time():
    leave("log", 4096)
    record_command("sh", "-c", "for i in $(seq 40); do printf '%100s' '' >> log & done; wait")
    expect_row(report(), FILES="1", PEAK="8.0 KiB", WRITTEN="3.9 KiB")


run_tests(globals())
