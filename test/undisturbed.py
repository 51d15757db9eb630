#!/usr/bin/env python3
"""A job that's being recorded behaves as it does alone."""
import itertools
import os
import random
import resource
import select
import signal
import sys
import textwrap
import time

from harness import Recording, expect, recorder, run, run_tests, start


def expect_same(*command, **options):
    alone, recorded = run(*command, **options), run(*recorder(*command), **options)
    expect((recorded.stdout, recorded.stderr), (alone.stdout, alone.stderr))
    expect(recorded.returncode, alone.returncode)


def test_streams_arguments_and_exit_code():
    script = 'cat; printf "[%s]" "$@"; echo oops >&2; exit 7'
    expect_same("sh", "-c", script, "sh", "", "--help", "--", b"caf\xe9", input=b"hello")
    expect(Recording().events[-1]["exit_code"], 7)


def test_inherited_state():
    def change_state():
        resource.setrlimit(resource.RLIMIT_NOFILE, (200, 400))
        signal.signal(signal.SIGHUP, signal.SIG_IGN)
        signal.signal(signal.SIGINT, signal.SIG_IGN)

    expect_same("grep", "-E", "Sig(Blk|Ign)|Umask|NoNewPrivs|Max ", "/proc/self/status",
                "/proc/self/limits", preexec_fn=change_state)
    expect_same("ls", "/proc/self/fd")
    expect_same("env")


def test_a_job_starts_with_a_signal_blocked_and_its_input_closed():
    def change_state():
        signal.pthread_sigmask(signal.SIG_BLOCK, [signal.SIGUSR1])
        signal.signal(signal.SIGHUP, signal.SIG_DFL)
        signal.signal(signal.SIGCHLD, signal.SIG_IGN)  # This is lost, as README.md says.
        os.close(0)

    script = "import signal, sys; print(signal.pthread_sigmask(signal.SIG_BLOCK, []), sys.stdin is None)"
    expect_same(sys.executable, "-c", script, preexec_fn=change_state)
    expect(Recording().gaps, [])


def test_any_signals_may_be_blocked_or_ignored():
    numbers, rng = sorted(signal.valid_signals() - {signal.SIGKILL, signal.SIGSTOP}), random.Random(1)
    drawn = [rng.sample(numbers, rng.randint(1, 40)) for _ in range(40)]
    for blocked, ignored in [([], numbers), (numbers, []), *zip(drawn[:20], drawn[20:])]:
        def change_state():
            signal.pthread_sigmask(signal.SIG_SETMASK, blocked)
            for number in set(ignored) - {signal.SIGCHLD}:
                signal.signal(number, signal.SIG_IGN)

        expect_same("sed", "-nE", "/Sig(Blk|Ign)/p", "/proc/self/status", preexec_fn=change_state)


def test_any_standard_streams_may_be_closed():
    script = 'for n in 0 1 2; do test -e /proc/$$/fd/$n; found=$((found * 2 + $?)); done; exit $found'
    for count in range(4):
        for closed in itertools.combinations(range(3), count):
            def change_state():
                signal.signal(signal.SIGHUP, signal.SIG_DFL)
                for descriptor in closed:
                    os.close(descriptor)

            expect_same("sh", "-c", script, preexec_fn=change_state)


def test_an_input_that_is_dev_null_stays_open():
    check = "sh", "-c", "test -e /proc/$$/fd/0"
    for mode in "r", "w", "r+":
        # The recorder's parent is a shell, since it may not inspect this process, which is root.
        with open("/dev/null", mode) as null:
            expect(run("sh", "-c", '"$@"; exit', "sh", *recorder(*check), stdin=null).returncode, 0)

    # nohup replaces a terminal with a /dev/null that can't be read.
    _master, terminal = os.openpty()
    expect(run("nohup", *recorder(*check), stdin=terminal).returncode, 0)


def test_signals():
    expect_same("sh", "-c", "trap 'echo caught' USR1 TRAP; kill -USR1 $$; kill -TRAP $$")
    expect_same("sh", "-c", "yes | head -1")
    expect(run(*recorder("sh", "-c", "kill -KILL $$")).returncode, 137)


def test_exec_from_a_thread():
    expect_same(sys.executable, "-c", "import os, threading, time\n"
                "threading.Thread(target=os.execlp, args=('echo', 'echo', 'hi')).start()\n"
                "time.sleep(60)")


def test_busy_processes_do_not_starve_the_rest():
    script = ("for i in $(seq 64); do dd if=/dev/zero of=/dev/null bs=1 & pids=\"$pids $!\"; done;"
              "seq 1000 | while read line; do :; done; kill $pids; wait")
    expect(run(*recorder("timeout", "-s", "KILL", "200", "sh", "-c", script)).returncode, 0)


def test_a_stopped_job_stays_stopped():
    process, line = start("echo $$; kill -STOP $$; echo awake")
    time.sleep(1)
    expect(process.poll(), None)
    while process.poll() is None:
        try:
            os.kill(int(line), signal.SIGCONT)
        except ProcessLookupError:
            break
        time.sleep(0.1)
    expect((process.stdout.read(), process.wait()), (b"awake\n", 0))


def test_ctrl_c_ends_the_job_and_keeps_the_recording():
    process, _ = start("echo ready; read line")
    os.killpg(process.pid, signal.SIGINT)
    expect(process.wait(60), 130)
    expect(Recording().events[-1]["exit_code"], 130)


def test_a_request_to_stop_is_passed_on():
    process, _ = start("trap 'exit 9' TERM; echo ready; read line")
    process.terminate()
    expect(process.wait(60), 9)
    expect(Recording().events[-1]["exit_code"], 9)


# Prints a dot for each signal that it gets, until its input ends. It may leave them to a thread.
COUNTER = """
import os, signal, sys, threading
number, has_thread = map(int, sys.argv[1:])
dots, wakeups = os.pipe(); os.set_blocking(wakeups, False)
signal.signal(number, lambda *_: None); signal.set_wakeup_fd(wakeups)
def count():
    while os.read(dots, 1): os.write(1, b".")
threading.Thread(target=count, daemon=True).start()
if has_thread: signal.pthread_sigmask(signal.SIG_BLOCK, [number])
os.write(1, b"ready\\n"); sys.stdin.read()
"""


def test_each_signal_reaches_the_job_once_however_it_is_sent():
    numbers = signal.SIGTERM, signal.SIGHUP, signal.SIGUSR1, signal.SIGUSR2
    jobs = {}
    for case in itertools.product(numbers, [os.kill, os.killpg], [0, 1], [(), (signal.SIGALRM,)]):
        number, _, has_thread, blocked = case
        jobs[case], _ = start(f"exec {sys.executable} -Sc '{COUNTER}' {number} {has_thread}", blocked)

    for _ in range(2):
        for (number, send, *_), process in jobs.items():
            send(process.pid, number)
        for case, process in jobs.items():
            assert select.select([process.stdout], [], [], 30)[0], f"no signal came for {case}"
            expect(process.stdout.read(1), b".")

    time.sleep(1)
    for case, process in jobs.items():
        expect((case, process.communicate()[0], process.returncode), (case, b"", 0))


# The same, for a job that blocks the signal and takes it when it chooses, after `delay` seconds.
TAKER = """
import ctypes, os, signal, struct, sys, threading, time
number, way, delay = int(sys.argv[1]), sys.argv[2], float(sys.argv[3])
signal.pthread_sigmask(signal.SIG_BLOCK, [number])
if "read" in way: queue = ctypes.CDLL(None).signalfd(-1, struct.pack("Q120x", 1 << number - 1), 0)
def sigwait(): signal.sigwait([number])
def sigtimedwait(): signal.sigtimedwait([number], 200)
def read(): os.read(queue, 1024)
def readv(): os.readv(queue, [bytearray(2), bytearray(200)])
def count():
    while True:
        while delay and number not in signal.sigpending(): time.sleep(0.01)
        time.sleep(delay); globals()[way](); os.write(1, b".")
threading.Thread(target=count, daemon=True).start()
os.write(1, b"ready\\n"); sys.stdin.read()
"""


def test_each_signal_reaches_the_job_once_however_it_is_taken():
    ways, delays = ["sigwait", "sigtimedwait", "read", "readv"], [0, 0.1, 0.15, 0.2, 0.5]
    jobs = {}
    for case in itertools.product([signal.SIGTERM, signal.SIGUSR1], ways, delays):
        jobs[case], _ = start("exec {} -Sc '{}' {} {} {}".format(sys.executable, TAKER, *case))

    for send in os.kill, os.kill, os.killpg, os.killpg:
        for (number, *_), process in jobs.items():
            send(process.pid, number)
        for case, process in jobs.items():
            assert select.select([process.stdout], [], [], 30)[0], f"no signal came for {case}"
            expect(process.stdout.read(1), b".")

    time.sleep(1.5)
    for case, process in jobs.items():
        expect((case, process.communicate()[0], process.returncode), (case, b"", 0))


def test_a_job_that_waits_for_its_groups_signal_gets_one():
    expect_same(sys.executable, "-c", textwrap.dedent("""
        import os, signal
        signal.pthread_sigmask(signal.SIG_BLOCK, [signal.SIGTERM]); os.killpg(0, signal.SIGTERM)
        while signal.sigtimedwait([signal.SIGTERM], 1): print("one")
    """), start_new_session=True)
    expect(Recording().gaps, [])


def test_a_job_that_stops_its_own_helpers_carries_on():
    script = "sleep 60 & trap '' TERM; kill 0; wait; trap - TERM; sleep 1; echo done"
    expect_same("sh", "-c", script, start_new_session=True)


def test_the_job_survives_the_recorder():
    process, _ = start("echo ready; read line; echo $line")
    process.kill()
    process.wait()
    expect(process.communicate(b"still here\n")[0], b"still here\n")
    assert not os.path.exists("../recording")


def test_a_process_that_is_left_behind_runs_on():
    process, _ = start("exec 3<&0; (read line <&3; echo $line) & echo ready")
    expect(process.wait(60), 0)
    expect(Recording().events[-2], {"event": "missed", "gap": "left_running"})
    expect(process.communicate(b"still here\n")[0], b"still here\n")


run_tests(globals())
