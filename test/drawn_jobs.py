#!/usr/bin/env python3
"""Records jobs that are drawn at random, in folders where an earlier run has left files."""
import os

from harness import Plan, expect, run_tests
from model import EVERY_KIND, IN_PLACE, Job, contents, pages


def test_no_plan_loses_work_or_leaves_it_no_room():
    """This is judged by what's on the disk afterward, and not by the model or the recording."""
    moved_count = held_back_count = 0
    for seed in range(50):
        job = Job(seed, IN_PLACE)
        before = contents()
        job.record()
        work = [(os.path.dirname(path), pages(len(held)))
                for path, held in contents().items() if held != before.get(path)]

        plan, mixed = Plan("--memory", "1G"), Plan("--memory", "1G", "--mixed")
        for row in plan.moved:
            assert row["FOLDER"] not in dict(work), f"work would be lost in {row['FOLDER']}"
        for row in mixed.moved:
            needed = sum(space for folder, space in work if folder == row["FOLDER"])
            assert float(row["PEAK"].removesuffix(" KiB")) * 1024 >= needed, (row, needed)
        moved_count += len(plan.moved)
        held_back_count += len(mixed.moved) - len(plan.moved)
    assert min(moved_count, held_back_count) >= 10, "too few of these jobs have anything to move"


def test_the_recording_and_the_plan_agree_with_the_model():
    for seed in range(50):
        job = Job(seed, EVERY_KIND)
        expect([((file["program"], file["folder"], file["name"]), max(file["sizes"]),
                 file["bytes_written"], file["bytes_read"], file["bytes_mapped"], file["is_gone"])
                for file in job.record().files],
               [(file.origin, file.largest, file.written, file.read, file.mapped,
                 file not in job.names.values()) for file in job.files])

        plan = Plan("--memory", "1G", "--mixed")
        if moved := [(row["PROGRAM"], row["FOLDER"]) for row in plan.moved]:
            peak = job.peak(moved) / 1024
            expect(plan.summary[0], f"Together they peak at {peak} KiB of the 1.0 GiB allowed.")


run_tests(globals())
