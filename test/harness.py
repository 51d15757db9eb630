"""Helpers for the scripts that record real jobs with the built program."""
import os
import subprocess
import sys
import tempfile

PROGRAM = os.environ["PROGRAM"]


def expect(actual, expected):
    assert actual == expected, f"expected {expected!r}, but got {actual!r}"


def run(*command, **options):
    return subprocess.run(command, capture_output=True, timeout=240, **options)


def recorder(*command):
    return [PROGRAM, "record", "-o", "../recording", "--", *command]


def run_tests(names):
    """Runs each function whose name begins with test_, in an empty folder of its own."""
    top = os.getcwd()
    for name, test in list(names.items()):
        if name.startswith("test_"):
            print(name, file=sys.stderr, flush=True)
            with tempfile.TemporaryDirectory(dir=top) as folder:
                os.mkdir(f"{folder}/work")
                os.chdir(f"{folder}/work")
                test()
                os.chdir(top)
