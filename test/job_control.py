#!/usr/bin/env python3
"""Ctrl-Z, fg and bg work on a recorded job in an interactive shell."""
import os
import select
import shlex
import signal
import subprocess
import sys
import tempfile
import time
from concurrent.futures import ThreadPoolExecutor

from harness import PROGRAM, expect, run_tests, start

CTRL_Z = "\x1a"

# Begins each job. `tidy_and_stop` is a handler like an editor's.
PRELUDE = """
import os, signal, sys, threading, time
from signal import SIGTSTP, SIGSTOP, SIGTTIN, SIG_DFL, SIG_IGN
def say(word): os.write(1, f"<{word}>\\n".encode())
def tidy_and_stop(number=SIGTSTP, delay=0, target=os.getpid(), by=None):
    def handler(*_):
        time.sleep(delay); say("tidied")
        signal.signal(number, SIG_DFL); os.kill(target, by or number); signal.signal(number, handler)
        say("resumed")
    signal.signal(number, handler)
def wait_to_tidy_and_stop():
    def wait():
        while signal.sigwait([SIGTSTP]):
            time.sleep(0.5); say("tidied"); signal.raise_signal(SIGSTOP); say("resumed")
    signal.pthread_sigmask(signal.SIG_BLOCK, [SIGTSTP])
    threading.Thread(target=wait, daemon=True).start()
def work():
    say("ready")
    while not os.path.exists(sys.argv[1]): time.sleep(0.01)
    say("finished")
"""


class Terminal:
    """An interactive bash, which is made to record a job that's written in Python."""

    def __init__(self, script, wrapper="{}", ending=""):
        self.master, slave = os.openpty()
        self.unread, self.last_step = b"", tempfile.mkdtemp(dir=".") + "/finish"
        settings = {**os.environ, "PS1": "", "HISTFILE": "", "LC_ALL": "C", "JOB": PRELUDE + script}
        self.shell = subprocess.Popen(["setsid", "--ctty", "bash", "--norc", "--noediting", "-ib"],
                                      stdin=slave, stdout=slave, stderr=slave, env=settings)
        os.close(slave)
        job = wrapper.format(f'{sys.executable} -Sc "$JOB" {self.last_step}')
        self.type(f"{shlex.quote(PROGRAM)} record -o {self.last_step}.jsonl -- {job} {ending}\n")

    def __enter__(self):
        return self

    def __exit__(self, *_):
        open(self.last_step, "w").close()
        os.close(self.master)  # The shell hangs up its jobs.
        self.shell.wait()

    def type(self, keys):
        os.write(self.master, keys.encode())

    def wait_for(self, *texts):
        """Expects these in order, and no other stop among them."""
        for text in texts:
            while text.encode() not in self.unread:
                assert select.select([self.master], [], [], 30)[0], f"no {text} in {self.unread}"
                self.unread += os.read(self.master, 4096)
            skipped, self.unread = self.unread.split(text.encode(), 1)
            assert b"Stopped" not in skipped, skipped

    def resume(self, command="fg"):
        time.sleep(0.3)
        self.type(f"{command}\n")

    def finish(self):
        open(self.last_step, "w").close()
        self.wait_for("<finished>")
        self.type("echo exit=$?\n")
        self.wait_for("exit=0")


def side_by_side(check, cases):
    with ThreadPoolExecutor(8) as pool:
        list(pool.map(check, cases))


def test_a_job_with_its_own_handler_finishes_after_fg():
    def check(delay):
        with Terminal(f"tidy_and_stop(delay={delay}); work()") as terminal:
            terminal.wait_for("<ready>")
            terminal.type(CTRL_Z)
            terminal.wait_for("Stopped")
            terminal.resume()
            terminal.finish()

    side_by_side(check, [0, 0.05] * 20)


CHILD = "sh -c '\"$@\"; exit' sh {}"

# Each has a job, a way to run it, and what's seen between Ctrl-Z and "Stopped".
WAYS_TO_STOP = [
    ("", "{}", []),
    ("", CHILD, []),
    ("", "timeout 200 {}", []),  # This leaves the recorder's process group.
    ("tidy_and_stop(delay=1.5)", "{}", ["<tidied>"]),
    ("tidy_and_stop(delay=0.05, by=SIGSTOP)", "{}", ["<tidied>"]),
    ("tidy_and_stop(delay=0.05, target=0)", "{}", ["<tidied>"]),
    ("tidy_and_stop(delay=0.05, target=0, by=SIGSTOP)", "{}", ["<tidied>"]),
    ("tidy_and_stop(delay=0.05); threading.Thread(target=time.sleep, args=[200], daemon=True).start()",
     "{}", ["<tidied>"]),
    ("wait_to_tidy_and_stop()", "{}", ["<tidied>"]),
    ("tidy_and_stop(delay=0.05)", CHILD, []),
    ("tidy_and_stop(delay=2)", CHILD, []),
    ("signal.signal(SIGTSTP, SIG_IGN)", CHILD, []),
]


def test_however_a_job_stops_the_shell_says_so_once_and_it_carries_on():
    def check(way):
        script, wrapper, seen = way
        with Terminal(f"{script}\nwork()", wrapper) as terminal:
            terminal.wait_for("<ready>")
            for commands in ["fg"], ["bg", "fg"]:
                terminal.type(CTRL_Z)
                terminal.wait_for(*seen, "Stopped")
                for command in commands:
                    terminal.resume(command)
                terminal.wait_for(*["<resumed>"] * ("tidy" in script))
                time.sleep(1)  # for the shell to hand over the terminal
            terminal.finish()

    side_by_side(check, WAYS_TO_STOP)


def test_a_job_that_declines_to_stop_carries_on():
    def check(action):
        with Terminal(f"signal.signal(SIGTSTP, {action}); work()") as terminal:
            terminal.wait_for("<ready>")
            terminal.type(CTRL_Z)
            time.sleep(1.5)
            terminal.finish()

    side_by_side(check, ["SIG_IGN", "lambda *_: None"])


def test_a_job_with_its_own_handler_reads_the_terminal_from_the_background():
    def check(delay):
        with Terminal(f"tidy_and_stop(SIGTTIN, {delay}); say(input()); work()", ending="&") as terminal:
            terminal.wait_for("Stopped")
            terminal.resume()
            terminal.type("typed\n")
            terminal.wait_for("<typed>", "<ready>")
            terminal.finish()

    side_by_side(check, [0, 0.05] * 4)


# These two keep our session, since Linux doesn't stop a process group that's an orphan.

def test_a_stop_that_is_only_sent_to_the_recorder():
    process, _ = start("echo $$; cat", leave_group=os.setpgrp)
    process.send_signal(signal.SIGTSTP)
    expect(os.WSTOPSIG(os.waitpid(process.pid, os.WUNTRACED)[1]), signal.SIGTSTP)
    process.send_signal(signal.SIGCONT)
    expect(process.communicate(b"awake", 30)[0], b"awake")


def test_a_job_that_declined_to_stop_is_later_stopped_and_continued_by_itself():
    process, line = start("trap '' TSTP; echo $$; cat", leave_group=os.setpgrp)
    job = int(line)
    for target, number in (-process.pid, signal.SIGTSTP), (job, signal.SIGSTOP), (job, signal.SIGCONT):
        os.kill(target, number)
        time.sleep(1.5)
    expect(process.communicate(b"awake", 30)[0], b"awake")


# Whatever runs this script may have left these ignored, and a shell would pass that on.
for number in signal.SIGTSTP, signal.SIGTTIN, signal.SIGTTOU, signal.SIGHUP:
    signal.signal(number, signal.SIG_DFL)

run_tests(globals())
