#!/usr/bin/env python3
"""A signal that a job ignores doesn't interrupt it, though tracing delivers it all the same."""
import sys
import textwrap

from harness import PRELUDE, expect, record, run, run_tests

HELPERS = """
import errno, select, time
from signal import *
libc = ctypes.CDLL(None, use_errno=True)
epoll, events = libc.epoll_create1(0), ctypes.create_string_buffer(100)

def children_exit(count):
    for n in range(1, count + 1):
        if os.fork() == 0: time.sleep(0.1 * n); os._exit(0)

def end_children():
    try:
        while True: os.wait()
    except ChildProcessError: pass

def outcome(result):
    return result if result >= 0 else errno.errorcode[ctypes.get_errno()]
"""


def check(script):
    """Runs a job whose assertions hold when it's alone, and have to when it's recorded."""
    script = HELPERS + textwrap.dedent(script)
    alone = run(sys.executable, "-BSc", PRELUDE + script)
    expect((alone.stderr, alone.returncode), (b"", 0))
    record(script)


def test_children_exit_during_epoll_wait():
    for count in 1, 20:
        check(f"""
            children_exit({count}); start = time.monotonic()
            assert outcome(libc.epoll_wait(epoll, events, 1, 500)) == 0
            assert 0.5 <= time.monotonic() - start < 1.8
            end_children()
        """)


def test_a_child_interrupts_a_job_that_has_a_handler():
    check("""
        signal(SIGCHLD, lambda *_: None); children_exit(1)
        assert outcome(libc.epoll_wait(epoll, events, 1, 20000)) == "EINTR"
        end_children()
    """)


run_tests(globals())
