#!/usr/bin/env python3
"""With no file handles, an inode's number is all that tells a new file from one that has gone."""
import collections
import os

from harness import PYTHON, SHELL, Plan, expect, leave, record_with, run_tests
from reused_inodes import COMPETE, prepare_frame_job


def expect_count_or_warning(recording, count):
    if recording.gaps != ["not_told_apart"]:
        expect((len(recording.files), recording.gaps), (count, []))


def test_a_name_that_is_used_again_is_a_new_file_even_with_no_handles():
    recording = record_with("no_handles", """
        for size in 1, 2, 3: os.close(make("a", size)); os.unlink("a")
    """)
    expect([file["sizes"] for file in recording.files], [[0, 1, 0], [0, 2, 0], [0, 3, 0]])


def test_a_frame_is_made_just_as_a_linked_file_goes():
    recording = record_with("no_handles", prepare_frame_job(), gaps=None)
    expect_count_or_warning(recording, 4)
    assert PYTHON not in [row["PROGRAM"] for row in Plan("--memory", "64M").moved]


def test_a_frame_is_made_just_as_an_input_that_replaced_a_file_goes():
    # The input is made first, so that its number is the first to be given again.
    os.mkdir("out")
    leave("out/input", 1)
    job = prepare_frame_job("touch out/b; echo > out/a; mv out/input out/a")
    recording = record_with("no_handles", job)
    expect([file["is_gone"] for file in recording.files if file["sizes"][1:2] == [7]], [False])
    expect(Plan("--memory", "64M").row(SHELL, "out")[-1], "moves")


def test_linked_and_nameless_files_are_made_side_by_side():
    recording = record_with("no_handles", """
        if os.fork() == 0:
            for _ in range(1000):
                os.close(make("a", 1)); os.link("a", "b"); os.unlink("a"); os.unlink("b")
            os._exit(0)
        for _ in range(1000): os.close(os.open(".", os.O_TMPFILE | os.O_RDWR))
        os.wait()
    """, gaps=None)
    expect_count_or_warning(recording, 2000)


def tally(recording):
    return collections.Counter((max(file["sizes"]), file["bytes_written"]) for file in recording.files)


def test_each_file_counts_once_and_one_that_is_in_doubt_lasts():
    script = "compete(unnamed, unlinked, renamed, linked, linked_while_nameless)"
    recording = record_with("no_handles", COMPETE + script, gaps=None)
    expect(tally(recording), {(size, size): 500 for size in range(1, 6)})
    is_in_doubt = not all(file["is_gone"] for file in recording.files)
    expect(recording.gaps, ["not_told_apart"] if is_in_doubt else [])


def test_a_job_with_no_hard_links_has_no_file_in_doubt():
    recording = record_with("no_handles", COMPETE + "compete(unnamed, unlinked, renamed, unnamed)")
    expect(tally(recording), {(size, size): 500 for size in range(1, 5)})
    assert all(file["is_gone"] for file in recording.files)


def test_a_linked_file_that_really_is_still_held_keeps_its_space():
    recording = record_with("early no_handles", """
        a = make("a", 1); os.link("a", "b"); os.unlink("a"); os.unlink("b")
        os.close(os.open(f"/dev/fd/{a}", os.O_RDONLY)); os.write(a, bytes(9)); os.close(a)
    """, gaps=["not_told_apart"])
    expect((recording.story, recording.peak), (["a"], 10))


run_tests(globals())
