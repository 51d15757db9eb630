#!/usr/bin/env python3
"""One task frees space while another is in the middle of a long call."""
import itertools
import os
import signal
import subprocess
import textwrap
import time

from harness import Plan, Recording, expect, leave, python_job, record, recorder, report, run_tests

SIZE = 16 << 20

WAYS_TO_GROW = [
    "os.write(new, data)",
    "os.pwritev(new, [data], 0)",
    "os.sendfile(new, source, 0, len(data))",
    "os.copy_file_range(source, new, len(data))",
]

# Each is what comes before the long call, and what then frees the old file's space.
WAYS_TO_FREE = [
    ("os.close(old)", "os.unlink('old')"),
    ("os.close(old); make('other')", "os.rename('other', 'old')"),
    ("os.unlink('old')", "os.close(old)"),
    ("os.unlink('old'); child = os.fork() or signal.pause(); os.close(old)", "os.kill(child, 9)"),
    ("", "os.ftruncate(old, 0)"),
    ("", "os.ftruncate(old, 1)"),
    ("", "os.truncate('old', 0)"),
    ("", "os.open('old', os.O_WRONLY | os.O_TRUNC)"),
]


def test_a_file_goes_while_another_is_being_written():
    record("""
        os.close(make("old", 48 << 20)); new = make("new")
        writer = threading.Thread(target=os.write, args=(new, bytes(48 << 20))); writer.start()
        while os.stat("new").st_size == 0: pass
        os.unlink("old"); writer.join(); os.unlink("new")
    """)
    expect(Plan("--memory", "48M").moved, [])


def test_the_peak_covers_what_the_job_itself_saw():
    leave("source", SIZE)
    for grow, (prepare, free) in itertools.product(WAYS_TO_GROW, WAYS_TO_FREE):
        recording = record(f"""
            old, child = make("old", {SIZE}), None
            {prepare}
            new, source, data = make("new"), os.open("source", os.O_RDONLY), bytes({SIZE})
            writer = threading.Thread(target=lambda: {grow}); writer.start()
            while not (seen := os.stat("new").st_size): pass
            {free}
            writer.join(); child and os.wait(); mark(str(seen))
        """)
        seen = int(recording.files[-1]["name"].removeprefix("mark "))
        assert SIZE + seen <= recording.peak <= 2 * SIZE, (grow, free, seen, recording.peak)
        for name in set(os.listdir()) - {"source"}:
            os.unlink(name)


def test_a_file_is_emptied_while_it_is_being_written():
    recording = record(f"""
        new = make("new")
        writer = threading.Thread(target=os.write, args=(new, bytes({SIZE}))); writer.start()
        while os.stat("new").st_size == 0: pass
        os.ftruncate(new, 0); writer.join()
    """)
    expect(recording.peak, SIZE)


def test_a_file_is_emptied_during_a_write_at_its_end():
    for _ in range(5):
        record("""
            a = nameless("a", 16 << 20)
            writer = threading.Thread(target=os.write, args=(a, bytes(48 << 20))); writer.start()
            while os.fstat(a).st_size <= 17 << 20: pass
            os.ftruncate(a, 0); writer.join()
        """)
        expect([row["PEAK"] for row in report()], ["64.0 MiB"])


# Each adds `data` to the file a, which is HEAD long. Its descriptor `at_end` is at its end, `at_start`
# is at its start, and `appending` has O_APPEND.
HEAD = 1 << 20
WAYS_TO_EXTEND = [
    "os.write(at_end, data)",
    "os.write(appending, data)",
    "os.writev(at_end, [data[:5], data[5:]])",
    f"os.pwrite(at_start, data, {HEAD})",
    "os.pwrite(appending, data, 1 << 40)",
    f"os.pwritev(at_start, [data], {HEAD})",
    "os.pwritev(at_end, [data], -1, os.RWF_DSYNC)",
    "os.pwritev(at_start, [data], 0, os.RWF_APPEND)",
    "os.sendfile(at_end, source, 0, len(data))",
    "os.copy_file_range(source, at_end, len(data))",
    f"os.copy_file_range(source, at_start, len(data), 0, {HEAD})",
]
WAYS_TO_CUT = [
    "os.ftruncate(at_end, 0); os.lseek(at_end, 0, 0)",
    f"os.ftruncate(at_end, {HEAD})",
    "os.truncate('a', 1)",
    "os.open('a', os.O_WRONLY | os.O_TRUNC)",
]
OPEN_EACH_WAY = f"""
at_end, at_start = make("a", {HEAD}), make("a")
appending, source = os.open("a", os.O_WRONLY | os.O_APPEND), os.open("source", os.O_RDONLY)
data = bytes({SIZE})
"""


def test_however_a_file_is_extended_and_cut_the_write_counts_in_full_and_no_more():
    leave("source", SIZE)
    for extend, cut in itertools.product(WAYS_TO_EXTEND, WAYS_TO_CUT + ["pass"]):
        recording = record(OPEN_EACH_WAY + textwrap.dedent(f"""
            writer = threading.Thread(target=lambda: {extend}); writer.start()
            while os.stat("a").st_size == {HEAD}: pass
            {cut}; writer.join(); os.unlink("a")
        """))
        expect((extend, cut, recording.peak), (extend, cut, HEAD + SIZE))


def test_several_threads_append_while_another_cuts():
    leave("source", 0)
    for descriptor, cut in itertools.product(["at_end", "appending"], [True, False]):
        recording = record(OPEN_EACH_WAY + textwrap.dedent(f"""
            writers = [threading.Thread(target=os.write, args=({descriptor}, data)) for _ in range(3)]
            for writer in writers: writer.start()
            while os.stat("a").st_size <= {HEAD + 2 * SIZE}: pass
            {cut} and os.truncate("a", 0)
            for writer in writers: writer.join()
            os.unlink("a")
        """))
        assert recording.peak == HEAD + 3 * SIZE or cut and recording.peak > HEAD + 3 * SIZE, (
            descriptor, cut, recording.peak)


def test_one_thread_cuts_what_another_has_just_lengthened():
    recording = record("""
        a = make("a")
        def keep_cutting():
            while True: os.ftruncate(a, 1)
        threading.Thread(target=keep_cutting, daemon=True).start()
        for length in range(100, 600): os.ftruncate(a, length); os.ftruncate(a, 1)
    """)
    expect(set(range(100, 600)) - set(recording.file("a")["sizes"]), set())


def test_a_file_goes_before_the_recorder_hears_of_a_write_that_was_cut():
    for write in "os.write(new, data)", "os.writev(new, [data])":
        leave("old", SIZE)
        process = subprocess.Popen(recorder(*python_job(f"""
            os.close(make("old")); new, data = make("new"), bytes({8 * SIZE})
            writer = threading.Thread(target=lambda: {write}); writer.start()
            while not os.fstat(new).st_size: pass
            os.ftruncate(new, 0); writer.join(); mark("cut")
            while os.path.exists("old"): pass
        """)))
        def length():
            return os.path.getsize("new") if os.path.exists("new") else 0

        # The recorder is held up from the middle of the write until old has gone.
        while length() < 2 * SIZE and not os.path.exists("mark cut"):
            pass
        process.send_signal(signal.SIGSTOP)
        patience = time.monotonic() + 2
        while length():
            if time.monotonic() > patience:
                process.send_signal(signal.SIGCONT)
        time.sleep(0.3)  # for both calls to return
        os.unlink("old")
        process.send_signal(signal.SIGCONT)
        expect((process.wait(), write, Recording().peak), (0, write, 9 * SIZE))
        os.unlink("mark cut")


run_tests(globals())
