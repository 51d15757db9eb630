#!/usr/bin/env python3
"""One task frees space while another is in the middle of a long call."""
import itertools
import os

from harness import Plan, expect, leave, record, report, run_tests

SIZE = 16 << 20

WAYS_TO_GROW = [
    "os.write(new, data)",
    "os.pwritev(new, [data], 0)",
    "os.sendfile(new, source, 0, len(data))",
    "os.copy_file_range(source, new, len(data))",
]

# Each is what comes before the long call, and what then frees the old file's space.
WAYS_TO_FREE = [
    ("os.close(old)", "os.unlink('old')"),
    ("os.close(old); make('other')", "os.rename('other', 'old')"),
    ("os.unlink('old')", "os.close(old)"),
    ("os.unlink('old'); child = os.fork() or signal.pause(); os.close(old)", "os.kill(child, 9)"),
    ("", "os.ftruncate(old, 0)"),
    ("", "os.ftruncate(old, 1)"),
    ("", "os.truncate('old', 0)"),
    ("", "os.open('old', os.O_WRONLY | os.O_TRUNC)"),
]


def test_a_file_goes_while_another_is_being_written():
    record("""
        os.close(make("old", 48 << 20)); new = make("new")
        writer = threading.Thread(target=os.write, args=(new, bytes(48 << 20))); writer.start()
        while os.stat("new").st_size == 0: pass
        os.unlink("old"); writer.join(); os.unlink("new")
    """)
    expect(Plan("--memory", "48M").moved, [])


def test_the_peak_covers_what_the_job_itself_saw():
    leave("source", SIZE)
    for grow, (prepare, free) in itertools.product(WAYS_TO_GROW, WAYS_TO_FREE):
        recording = record(f"""
            old, child = make("old", {SIZE}), None
            {prepare}
            new, source, data = make("new"), os.open("source", os.O_RDONLY), bytes({SIZE})
            writer = threading.Thread(target=lambda: {grow}); writer.start()
            while not (seen := os.stat("new").st_size): pass
            {free}
            writer.join(); child and os.wait(); mark(str(seen))
        """)
        seen = int(recording.files[-1]["name"].removeprefix("mark "))
        assert SIZE + seen <= recording.peak <= 2 * SIZE, (grow, free, seen, recording.peak)
        for name in set(os.listdir()) - {"source"}:
            os.unlink(name)


def test_a_file_is_emptied_while_it_is_being_written():
    recording = record(f"""
        new = make("new")
        writer = threading.Thread(target=os.write, args=(new, bytes({SIZE}))); writer.start()
        while os.stat("new").st_size == 0: pass
        os.ftruncate(new, 0); writer.join()
    """)
    expect(recording.peak, SIZE)


def test_a_file_is_emptied_during_a_write_at_its_end():
    for _ in range(5):
        record("""
            a = nameless("a", 16 << 20)
            writer = threading.Thread(target=os.write, args=(a, bytes(48 << 20))); writer.start()
            while os.fstat(a).st_size <= 17 << 20: pass
            os.ftruncate(a, 0); writer.join()
        """)
        expect([row["PEAK"] for row in report()], ["64.0 MiB"])


run_tests(globals())
