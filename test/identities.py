#!/usr/bin/env python3
"""A new file is told from an old one, even if it gets the old one's inode number."""
import collections
import ctypes

from harness import SHELL, Plan, expect, record, run_tests, skip
from reused_inodes import COMPETE, prepare_frame_job


def test_lasting_work_gets_the_number_of_a_linked_file_that_has_just_gone():
    record(prepare_frame_job())
    expect([row["PROGRAM"] for row in Plan("--memory", "1M").moved], [SHELL])


def test_each_file_counts_once_while_processes_compete_for_numbers():
    recording = record(COMPETE + "compete(linked, linked_while_nameless, unnamed, unlinked)")
    expect(collections.Counter((*file["sizes"], file["bytes_written"]) for file in recording.files),
           {(0, size, 0, size): 500 for size in range(1, 5)})


def test_files_that_cannot_be_watched_count_once_each():
    recording = record("""
        for _ in range(2):
            for size in 5, 6:
                a = os.open("a", os.O_WRONLY | os.O_CREAT | os.O_TRUNC, 0o200)
                os.write(a, bytes(size)); os.close(a)
            os.unlink("a")
    """, gaps=["not_watched"])
    expect([file["sizes"] for file in recording.files], [[0, 5, 0, 6]] * 2)


def has_file_handles():
    handle = (ctypes.c_uint * 34)(128)
    return ctypes.CDLL(None).name_to_handle_at(-100, b".", handle, (ctypes.c_int * 1)(), 0) == 0


if not has_file_handles():
    skip("this file system can't say whether an inode number has been used again")

run_tests(globals())
