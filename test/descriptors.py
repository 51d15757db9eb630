#!/usr/bin/env python3
"""Closing a descriptor that a job inherited has the same effect on others as when it runs alone."""
import fcntl
import itertools
import os
import select
import socket
import struct
import subprocess
import sys

from harness import PROGRAM, expect, record_with, recorder, run, run_tests


def bash(script):
    result = run("timeout", "-s", "KILL", "60", "bash", "-o", "pipefail", "-c", script, PROGRAM)
    return result.returncode, result.stderr


def test_a_job_that_closes_its_output_and_waits_for_an_answer():
    expect(bash("""mkfifo back
                   "$0" record -o r -- sh -c 'seq 3; exec >&-; cat >&2' < back | sort -r > back"""),
           (0, b"3\n2\n1\n"))


def test_a_job_that_closes_a_lock():
    expect(bash("""exec 9> lock; flock 9
                   exec "$0" record -o r -- sh -c 'exec 9>&-; flock -w 3 lock true'"""), (0, b""))


def test_a_job_inherits_a_file_that_cannot_be_looked_at():
    with open("stale", "w") as file:
        record_with("stale", "pass", pass_fds=[file.fileno()])


WHOLE_FILE = struct.pack("hhqqi4x", fcntl.F_WRLCK, 0, 0, 0, 0)


# Each returns the job's descriptor, one for an onlooker, what the job's process does to its own
# before it starts, and whether the onlooker sees it as let go.
def channel(pair):
    def is_closed(other):
        poller = select.poll()
        poller.register(other, 0)
        return bool(poller.poll(0))

    return lambda: (*pair(), lambda _: None, is_closed)


def lock(take):
    def is_free(other):
        try:
            take(other)
        except BlockingIOError:
            return False
        return True

    return lambda: (*(os.open("lock", os.O_RDWR | os.O_CREAT) for _ in range(2)), take, is_free)


KINDS = {
    "pipe's reader": channel(os.pipe),
    "pipe's writer": channel(lambda: os.pipe()[::-1]),
    "socket": channel(lambda: [end.detach() for end in socket.socketpair()]),
    "terminal": channel(lambda: os.openpty()[::-1]),
    "flock": lock(lambda file: fcntl.flock(file, fcntl.LOCK_EX | fcntl.LOCK_NB)),
    "open file's lock": lock(lambda file: fcntl.fcntl(file, fcntl.F_OFD_SETLK, WHOLE_FILE)),
    "process's lock": lock(lambda file: fcntl.fcntl(file, fcntl.F_SETLK, WHOLE_FILE)),
}

WAYS = [
    "os.close(n)",
    "os.dup2(2, n)",
    "os.closerange(n, n + 1)",
    "thread = threading.Thread(target=os.close, args=(n,)); thread.start(); thread.join()",
    "os.set_inheritable(n, False); os.execlp('sh', 'sh', '-c', 'printf . >&2; read line <&2; true')",
    "os.dup(n); os.close(n)",
    "os.close(twin)",
    "os.fork() or (os.close(n), os._exit(0)); os.wait()",
]


def watch(command, kind, numbers):
    """Says whether an onlooker sees the descriptor as let go, at each of the job's two pauses."""
    given, other, prepare, is_let_go = KINDS[kind]()
    near, far = socket.socketpair()

    def set_up():
        for number in numbers:
            os.dup2(given, number)
        os.close(given)
        os.close(other)
        prepare(numbers[0])

    job = subprocess.Popen(command, stderr=far, preexec_fn=set_up, close_fds=False)
    os.close(given)
    far.close()
    seen = []
    for _ in range(2):
        expect(near.recv(1000), b".")
        seen.append(is_let_go(other))
        near.send(b"\n")
    expect(job.wait(60), 0)
    os.close(other)
    return seen


def test_others_see_the_same_whatever_is_closed_and_however():
    outcomes = set()
    for kind, (turn, way) in itertools.product(KINDS, enumerate(WAYS)):
        for n in [0, 1, 100] if turn == 0 else [100]:
            numbers = [n, n + 1] if "twin" in way else [n]
            job = sys.executable, "-Sc", (
                f"import os, threading; n, twin = {n}, {n + 1}\ndef pause(): os.write(2, b'.'); os.read(2, 1)\n"
                f"pause(); {way}; pause()")
            alone = watch(job, kind, numbers)
            # Stet's runtime loses this one before main, as README.md says.
            expected = [True, True] if (kind, n) == ("process's lock", 0) else alone
            expect((kind, way, n, watch(recorder(*job), kind, numbers)), (kind, way, n, expected))
            outcomes.add(tuple(alone))
    expect(outcomes, {(False, False), (False, True)})


run_tests(globals())
