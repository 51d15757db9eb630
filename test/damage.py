#!/usr/bin/env python3
"""A real job's recording is refused once it has been damaged."""
import os

from harness import PROGRAM, Plan, expect, record_command, run, run_tests


def test_a_recording_that_loses_lines_from_its_middle_is_refused():
    record_command("sh", "-c", "mkdir spill; seq 100000 > n; sort -r -S 400K -T spill -o sorted n")
    plan = Plan("--memory", "64M")
    expect((plan.heading[1:], plan.moved[0]["FOLDER"]), ([], os.path.abspath("spill")))

    with open("../recording") as lines, open("damaged", "w") as damaged:
        damaged.writelines(line for line in lines if '"resized"' not in line)
    result = run(PROGRAM, "plan", "damaged", "--memory", "1M")
    expect((result.returncode, result.stdout), (125, b""))
    assert b"lines are missing" in result.stderr, result.stderr


run_tests(globals())
