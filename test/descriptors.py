#!/usr/bin/env python3
"""Closing a descriptor that a job inherited has the same effect on others as when it runs alone."""
from harness import PROGRAM, expect, run, run_tests


def bash(script):
    result = run("timeout", "-s", "KILL", "60", "bash", "-o", "pipefail", "-c", script, PROGRAM)
    return result.returncode, result.stderr


def test_a_job_that_closes_its_output_and_waits_for_an_answer():
    expect(bash("""mkfifo back
                   "$0" record -o r -- sh -c 'seq 3; exec >&-; cat >&2' < back | sort -r > back"""),
           (0, b"3\n2\n1\n"))


def test_a_job_that_closes_a_lock():
    expect(bash("""exec 9> lock; flock 9
                   exec "$0" record -o r -- sh -c 'exec 9>&-; flock -w 3 lock true'"""), (0, b""))


run_tests(globals())
