#!/usr/bin/env python3
"""One task frees space while another is in the middle of a long call."""
from harness import Plan, expect, record, run_tests


def test_a_file_goes_while_another_is_being_written():
    record("""
        os.close(make("old", 48 << 20)); new = make("new")
        writer = threading.Thread(target=os.write, args=(new, bytes(48 << 20))); writer.start()
        while os.stat("new").st_size == 0: pass
        os.unlink("old"); writer.join(); os.unlink("new")
    """)
    expect(Plan("--memory", "48M").moved, [])


run_tests(globals())
