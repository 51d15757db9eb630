#!/usr/bin/env python3
"""A job may do as it likes with the folder of its recording."""
import os

from harness import PROGRAM, expect, run, run_tests


def record_to(output, *command):
    result = run(PROGRAM, "record", "-o", output, "--", *command)
    return result.returncode, result.stdout.decode(), result.stderr.decode()


def test_a_job_that_cleans_the_folder():
    os.mkdir("out")
    expect(record_to("out/r", "sh", "-c", "rm -rf out; mkdir out; exit 3"), (3, "", ""))
    run(PROGRAM, "report", "out/r", check=True)


def test_a_job_that_lists_the_folder():
    os.mkdir("out")
    expect(record_to("out/r", "ls", "-A", "out"), (0, "", ""))


def test_a_job_that_removes_the_folder():
    os.mkdir("out")
    expect(record_to("out/r", "rm", "-rf", "out"),
           (125, "", "scratch: can't save the recording: out/r: no such file or folder\n"))


def test_a_folder_that_is_missing_from_the_start():
    expect((record_to("nope/r", "touch", "ran")[0], os.listdir()), (125, []))


run_tests(globals())
