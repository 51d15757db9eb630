#!/usr/bin/env python3
"""A recording is saved whole or not at all, whatever the job does with its folder."""
import itertools
import os
import resource
import signal

from harness import PROGRAM, ask, expect, recorder, run, run_tests


def record_to(output, *command):
    result = run(PROGRAM, "record", "-o", output, "--", *command)
    return result.returncode, result.stdout.decode(), result.stderr.decode()


def test_a_job_that_cleans_the_folder():
    os.mkdir("out")
    expect(record_to("out/r", "sh", "-c", "rm -rf out; mkdir out; exit 3"), (3, "", ""))
    run(PROGRAM, "report", "out/r", check=True)


def test_a_job_that_lists_the_folder():
    os.mkdir("out")
    expect(record_to("out/r", "ls", "-A", "out"), (0, "", ""))


def test_a_job_that_removes_the_folder():
    os.mkdir("out")
    expect(record_to("out/r", "rm", "-rf", "out"),
           (125, "", "scratch: can't save the recording: out/r: no such file or folder\n"))


def test_a_job_that_moves_the_folder_that_the_recorder_was_started_in():
    top = os.getcwd()
    os.mkdir("out")
    os.chdir("out")
    expect(record_to("r", "mv", "../out", "../done"), (0, "", ""))
    expect(ask("report", recordings=[f"{top}/done/r"])[1:], [["The job made no files."]])


def test_a_folder_that_is_missing_from_the_start():
    expect((record_to("nope/r", "touch", "ran")[0], os.listdir()), (125, []))


# Each has what a job does, and the reason that the recording then can't be saved, if there's one.
DEEDS = {
    "true": None,
    "find a/out -mindepth 1 -delete": None,
    "rm -r a; mkdir -p a/out": None,
    "mv a/out a/old; mkdir a/out": None,
    "mv a/out b; ln -s ../b a/out": None,
    "echo mine > a/out/r": None,
    "chmod 0 a/out; chmod 700 a/out": None,
    "rm -r a": "no such file or folder",
    "mv a/out a/old": "no such file or folder",
    "rm -r a/out; touch a/out": "it isn't a folder",
    "rm -f a/out/r; mkdir a/out/r": "it's a folder",
    "chmod 500 a/out": "access is denied",
}

IN_LOCKED_FOLDER = " (it's writable, but its replacement couldn't be created in the same folder)"


def test_the_job_finds_nothing_of_ours_and_the_recording_is_saved_if_it_can_be():
    def start_afresh():
        run("sh", "-ec", "chmod -R u+w .; rm -rf ./*; mkdir -p a/out", check=True)
        if has_earlier:
            run("sh", "-c", "echo earlier > a/out/r", check=True)

    def all_files():
        return run("sh", "-c", "find . | sort; grep -rx earlier . | sort").stdout.decode().splitlines()

    outputs = "a/out/r", os.path.abspath("a/out/r")
    for (deed, reason), has_earlier, output in itertools.product(DEEDS.items(), [0, 1], outputs):
        job = "sh", "-c", f"find . | sort; grep -r '' .; {deed}; find . | sort; exit 3"
        start_afresh()
        printed, left = run(*job).stdout.decode(), all_files()
        start_afresh()
        note = IN_LOCKED_FOLDER if has_earlier and deed == "chmod 500 a/out" else ""
        error = f"scratch: can't save the recording: {output}{note}: {reason}\n" if reason else ""
        expect((deed, record_to(output, *job)), (deed, (125 if reason else 3, printed, error)))
        if reason:
            expect((deed, all_files()), (deed, left))
        else:
            run(PROGRAM, "report", output, check=True)
            expect((deed, os.listdir("a/out")), (deed, ["r"]))
    start_afresh()


def test_no_job_starts_if_its_recording_could_not_be_saved_then():
    run("sh", "-ec", "mkdir folder locked; touch file kept; mkfifo pipe; chmod 500 locked kept", check=True)
    for output in "folder", "locked/r", "file/r", "kept", "pipe", "/dev/stdout":
        code, printed, error = record_to(output, "echo", "ran")
        expect((output, code, printed, len(error.splitlines())), (output, 125, "", 1))
    expect(record_to("/dev/null", "echo", "ran"), (0, "ran\n", ""))


def test_a_job_that_cannot_run_leaves_the_old_recording():
    with open("../recording", "w") as old:
        old.write("old")
    missing = run(*recorder("no-such-program"))
    expect((missing.returncode, missing.stderr),
           (127, b"scratch: no-such-program: No such file or directory\n"))
    expect(run(*recorder("/etc/passwd")).returncode, 126)
    with open("../recording") as old:
        expect(old.read(), "old")


def test_a_job_runs_to_its_end_when_its_recording_cannot_be_written():
    def limit_file_size():
        signal.signal(signal.SIGXFSZ, signal.SIG_IGN)
        resource.setrlimit(resource.RLIMIT_FSIZE, (1000, 1000))

    with open("../recording", "w") as old:
        old.write("old")
    script = "for i in $(seq 2000); do : > $i; done; echo done"
    result = run(*recorder("sh", "-c", script), preexec_fn=limit_file_size)
    expect((result.returncode, result.stdout), (125, b"done\n"))
    assert result.stderr.startswith(b"scratch: can't save the recording: "), result.stderr
    expect(sorted(os.listdir("..")), ["recording", "work"])
    with open("../recording") as old:
        expect(old.read(), "old")


def test_a_job_is_not_started_without_a_place_for_its_recording():
    result = run(PROGRAM, "record", "-o", "missing/recording", "echo", "ran")
    expect((result.returncode, result.stdout), (125, b""))


run_tests(globals())
