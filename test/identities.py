#!/usr/bin/env python3
"""A new file is told from an old one, even if it gets the old one's inode number."""
import collections
import ctypes
import mmap
import os
import threading
import time

from harness import SHELL, Plan, expect, leave, record, run_tests, skip


def test_lasting_work_gets_the_number_of_a_linked_file_that_has_just_gone():
    # The job waits without a system call, so the recorder hears of both files at once.
    leave("flags", 2)
    flags = mmap.mmap(os.open("flags", os.O_RDWR), 2)

    def remove_when_asked():
        while not flags[0]:
            time.sleep(0.01)
        os.unlink("out/a")
        os.unlink("out/b")
        flags[1] = 1

    threading.Thread(target=remove_when_asked, daemon=True).start()
    record("""
        flags = mmap.mmap(os.open("flags", os.O_RDWR), 2); os.mkdir("out")
        os.close(nameless("out/tile", 5)); os.system("echo > out/a; ln out/a out/b")
        flags[0] = 1
        while not flags[1]: pass
        frame = os.open("out", os.O_TMPFILE | os.O_RDWR); os.write(frame, bytes(7))
        assert libc.linkat(-100, b"/proc/self/fd/%d" % frame, -100, b"out/frame", 0x400) == 0
    """)
    expect([row["PROGRAM"] for row in Plan("--memory", "1M").moved], [SHELL])


def test_each_file_counts_once_while_processes_compete_for_numbers():
    recording = record("""
        def linked():
            a = make("a"); os.link("a", "b"); os.unlink("a"); os.unlink("b"); return a
        def linked_while_nameless():
            a = unnamed()
            assert libc.linkat(-100, b"/proc/self/fd/%d" % a, -100, b"c", 0x400) == 0
            os.unlink("c"); return a
        def unnamed(): return os.open(".", os.O_TMPFILE | os.O_RDWR)
        def unlinked(): return nameless("d")

        for size, kind in enumerate([linked, linked_while_nameless, unnamed, unlinked], 1):
            if os.fork() == 0:
                for _ in range(500): a = kind(); os.write(a, bytes(size)); os.close(a)
                os._exit(0)
        for _ in range(4): os.wait()
    """)
    expect(collections.Counter((*file["sizes"], file["bytes_written"]) for file in recording.files),
           {(0, size, 0, size): 500 for size in range(1, 5)})


def test_files_that_cannot_be_watched_count_once_each():
    recording = record("""
        for _ in range(2):
            for size in 5, 6:
                a = os.open("a", os.O_WRONLY | os.O_CREAT | os.O_TRUNC, 0o200)
                os.write(a, bytes(size)); os.close(a)
            os.unlink("a")
    """, gaps=["not_watched"])
    expect([file["sizes"] for file in recording.files], [[0, 5, 0, 6]] * 2)


def has_file_handles():
    handle = (ctypes.c_uint * 34)(128)
    return ctypes.CDLL(None).name_to_handle_at(-100, b".", handle, (ctypes.c_int * 1)(), 0) == 0


if not has_file_handles():
    skip("this file system can't say whether an inode number has been used again")

run_tests(globals())
