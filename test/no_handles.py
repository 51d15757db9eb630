#!/usr/bin/env python3
"""With no file handles, an inode's number is all that tells a new file from one that has gone."""
import mmap
import os
import threading
import time

from harness import PYTHON, Plan, expect, leave, record_with, run_tests


def expect_count_or_warning(recording, count):
    if recording.gaps != ["not_told_apart"]:
        expect((len(recording.files), recording.gaps), (count, []))


def test_a_frame_is_made_just_as_a_linked_file_goes():
    # The job waits without a system call, so the recorder hears of both files at once.
    leave("flags", 2)
    flags = mmap.mmap(os.open("flags", os.O_RDWR), 2)

    def remove_when_asked():
        while not flags[0]:
            time.sleep(0.01)
        os.unlink("out/a")
        os.unlink("out/b")
        flags[1] = 1

    threading.Thread(target=remove_when_asked, daemon=True).start()
    recording = record_with("no_handles", """
        flags = mmap.mmap(os.open("flags", os.O_RDWR), 2); os.mkdir("out")
        os.close(nameless("out/tile", 5)); os.system("echo > out/a; ln out/a out/b")
        flags[0] = 1
        while not flags[1]: pass
        frame = os.open("out", os.O_TMPFILE | os.O_RDWR); os.write(frame, bytes(7))
        assert libc.linkat(-100, b"/proc/self/fd/%d" % frame, -100, b"out/frame", 0x400) == 0
    """, gaps=None)
    expect_count_or_warning(recording, 4)
    assert PYTHON not in [row["PROGRAM"] for row in Plan("--memory", "64M").moved]


def test_linked_and_nameless_files_are_made_side_by_side():
    recording = record_with("no_handles", """
        if os.fork() == 0:
            for _ in range(1000):
                os.close(make("a", 1)); os.link("a", "b"); os.unlink("a"); os.unlink("b")
            os._exit(0)
        for _ in range(1000): os.close(os.open(".", os.O_TMPFILE | os.O_RDWR))
        os.wait()
    """, gaps=None)
    expect_count_or_warning(recording, 2000)


run_tests(globals())
