#!/usr/bin/env python3
"""A signal that a job ignores doesn't interrupt it, though tracing delivers it all the same."""
import os
import sys
import textwrap

from harness import PRELUDE, expect, record, run, run_tests

HELPERS = """
import atexit, errno, pty, select, struct, termios, time, tty
from signal import *
libc = ctypes.CDLL(None, use_errno=True)
epoll, events = libc.epoll_create1(0), ctypes.create_string_buffer(100)

def children_exit(count):
    for n in range(1, count + 1):
        if os.fork() == 0: time.sleep(0.1 * n); os._exit(0)

def end_children():
    try:
        while True: os.wait()
    except ChildProcessError: pass

# Has another process keep sending us a signal, until the `with` ends.
class Pestered:
    def __init__(self, number, every=0.01): self.number, self.every = number, every
    def __enter__(self):
        parent, self.child = os.getpid(), os.fork()
        while self.child == 0: time.sleep(self.every); os.kill(parent, self.number)
    def __exit__(self, *_): os.kill(self.child, SIGKILL); os.waitpid(self.child, 0)

# Under tracing, threads that are making calls often take a signal that woke another.
def start_busy_threads():
    def work():
        while True: libc.getpid()
    for _ in range(3): threading.Thread(target=work, daemon=True).start()

def timed_terminal(ms):
    master, terminal = pty.openpty(); tty.setraw(terminal); modes = termios.tcgetattr(terminal)
    modes[6][termios.VMIN], modes[6][termios.VTIME] = 0, ms // 100
    termios.tcsetattr(terminal, termios.TCSANOW, modes)
    return master, terminal

def outcome(result):
    return result if result >= 0 else errno.errorcode[ctypes.get_errno()]
"""


def check(script):
    """Runs a job whose assertions hold when it's alone, and have to when it's recorded."""
    script = HELPERS + textwrap.dedent(script)
    alone = run(sys.executable, "-BSc", PRELUDE + script)
    expect((alone.stderr, alone.returncode), (b"", 0))
    record(script, gaps=None)


def test_children_exit_during_epoll_wait():
    for count in 1, 20:
        check(f"""
            children_exit({count}); start = time.monotonic()
            assert outcome(libc.epoll_wait(epoll, events, 1, 500)) == 0
            assert 0.5 <= time.monotonic() - start < 1.8
            end_children()
        """)


def test_a_child_interrupts_a_job_that_has_a_handler():
    check("""
        signal(SIGCHLD, lambda *_: None); children_exit(1)
        assert outcome(libc.epoll_wait(epoll, events, 1, 20000)) == "EINTR"
        end_children()
    """)


# Each of these calls waits for something that never comes, and for `ms` at most.
TIMED_WAITS = """
def timed_waits(ms):
    limit, word = struct.pack("ll", ms // 1000, ms % 1000 * 1000000), ctypes.c_long
    def timed(made):
        for option in socket.SO_RCVTIMEO, socket.SO_SNDTIMEO:
            made.setsockopt(socket.SOL_SOCKET, option, struct.pack("ll", ms // 1000, ms % 1000 * 1000))
        return made
    def full_listener(family, address):
        listener, first = socket.socket(family), socket.socket(family)
        listener.bind(address); listener.listen(0); first.connect(listener.getsockname())
        return listener, first
    def dial(listener):
        made, address = timed(socket.socket(listener.family)), ctypes.create_string_buffer(128)
        libc.getsockname(listener.fileno(), address, ctypes.byref(size := ctypes.c_int(128)))
        return libc.connect(made.fileno(), address, size)

    no_signals, vector = bytes(128), struct.pack("PN", ctypes.addressof(events), 1)
    idle, full = map(timed, socket.socketpair()); quiet, _peer = map(timed, socket.socketpair())
    while libc.send(full.fileno(), events, 1, socket.MSG_DONTWAIT) > 0: pass
    listener = timed(socket.create_server(("127.0.0.1", 0)))
    local, _first = full_listener(socket.AF_UNIX, "")
    tcp, _second = full_listener(socket.AF_INET, ("127.0.0.1", 0))
    _, terminal = timed_terminal(ms)
    aio = ctypes.c_ulong(); libc.syscall(206, 1, ctypes.byref(aio))
    ring, pipe = libc.syscall(425, 1, ctypes.create_string_buffer(120)), os.pipe()
    kept_limit = ctypes.create_string_buffer(limit)
    ring_limit = struct.pack("QIIP", 0, 0, 0, ctypes.addressof(kept_limit))
    semaphore = libc.semget(0, 1, 0o600); atexit.register(libc.semctl, semaphore, 0, 0)

    yield "epoll_wait", 0, lambda: libc.epoll_wait(epoll, events, 1, ms)
    yield "epoll_pwait", 0, lambda: libc.epoll_pwait(epoll, events, 1, ms, no_signals)
    yield "epoll_pwait2", 0, lambda: libc.syscall(441, epoll, events, 1, limit, None, word(8))
    yield "sigtimedwait", "EAGAIN", lambda: libc.sigtimedwait(no_signals, None, limit)
    yield "semtimedop", "EAGAIN", lambda: libc.semtimedop(semaphore, struct.pack("hhh", 0, -1, 0), 1, limit)
    yield "poll", 0, lambda: libc.poll(None, 0, ms)
    yield "pselect", 0, lambda: libc.pselect(0, None, None, None, limit, None)
    yield "nanosleep", 0, lambda: libc.nanosleep(limit, None)
    yield "read", "EAGAIN", lambda: libc.read(quiet.fileno(), events, 1)
    yield "readv", "EAGAIN", lambda: libc.readv(quiet.fileno(), vector, 1)
    yield "recv", "EAGAIN", lambda: libc.recv(quiet.fileno(), events, 1, 0)
    yield "splice", "EAGAIN", lambda: libc.splice(quiet.fileno(), None, pipe[1], None, 1, 0)
    yield "write", "EAGAIN", lambda: libc.write(full.fileno(), events, 1)
    yield "send", "EAGAIN", lambda: libc.send(full.fileno(), events, 1, 0)
    yield "accept", "EAGAIN", lambda: libc.accept(listener.fileno(), None, None)
    yield "local connect", "EAGAIN", lambda: dial(local)
    yield "TCP connect", "EINPROGRESS", lambda: dial(tcp)
    yield "terminal read", 0, lambda: libc.read(terminal, events, 1)
    yield "io_getevents", 0, lambda: libc.syscall(208, aio, word(1), word(1), events, limit)
    yield "io_pgetevents", 0, lambda: libc.syscall(333, aio, word(1), word(1), events, limit, None)
    if ring >= 0:
        yield "io_uring_enter", "ETIME", lambda: libc.syscall(426, ring, 0, 1, 9, ring_limit, word(24))
"""


def test_each_timed_wait_ends_as_it_does_alone_while_ignored_signals_keep_coming():
    for number, setup in [("SIGCHLD", ""), ("SIGCONT", ""), ("SIGWINCH", "start_busy_threads()"),
                          ("SIGPIPE", "")]:  # Python ignores this one.
        check(TIMED_WAITS + textwrap.dedent(f"""
            with Pestered({number}):
                {setup}
                for name, expected, call in timed_waits(100):
                    start = time.monotonic()
                    assert (actual := outcome(call())) == expected, (name, actual)
                    assert time.monotonic() - start > 0.09, name
        """))


def test_a_signal_that_is_handled_interrupts_each_wait_among_ignored_ones():
    check(TIMED_WAITS + textwrap.dedent("""
        signal(SIGUSR1, lambda *_: None)
        with Pestered(SIGWINCH):
            for name, _, call in timed_waits(20000):
                with Pestered(SIGUSR1, every=0.05):
                    assert (actual := outcome(call())) == "EINTR", (name, actual)
    """))


def test_a_wait_ends_with_what_it_was_waiting_for():
    check("""
        out, into = os.pipe(); waiter = select.epoll(); waiter.register(out)
        semaphore = libc.semget(0, 1, 0o600); atexit.register(libc.semctl, semaphore, 0, 0)
        def change(by): return outcome(libc.semop(semaphore, struct.pack("hhh", 0, by, 0), 1))
        with Pestered(SIGURG):
            for ms in -1, 60000:
                threading.Timer(0.1, os.write, (into, b".")).start()
                assert outcome(libc.epoll_wait(waiter.fileno(), events, 1, ms)) == 1
                os.read(out, 1)
            threading.Timer(0.1, change, [1]).start()
            assert change(-1) == 0
            master, terminal = timed_terminal(100); threading.Timer(0.5, os.write, (terminal, b".")).start()
            assert os.read(master, 1) == b"."
    """)


def test_a_wait_is_interrupted_by_a_stop_or_a_handler_that_came_later():
    check("""
        def handle_and_send():
            libc.signal(SIGURG, libc.getpid); pthread_kill(threading.main_thread().ident, SIGURG)
        with Pestered(SIGWINCH):
            threading.Timer(0.5, handle_and_send).start()
            assert outcome(libc.epoll_wait(epoll, events, 1, 20000)) == "EINTR"
            stopper = subprocess.Popen("sleep 0.5; kill -STOP $PPID; sleep 0.5; kill -CONT $PPID", shell=True)
            assert outcome(libc.epoll_wait(epoll, events, 1, 20000)) == "EINTR"
            stopper.wait()
    """)


# `slowly` has another process read what's sent, a little at a time, and returns the sender's count.
TRANSFERS = """
data = os.urandom(1 << 20); parts = [data[:5], b"", data[5:400000], data[400000:]]
def sockets(): return [end.detach() for end in socket.socketpair()]
def as_socket(descriptor): return socket.socket(fileno=os.dup(descriptor))

def slowly(ends, send):
    near, far = ends
    if (reader := os.fork()) == 0:
        os.close(far); got = b""
        while len(got) < len(data) and (piece := os.read(near, 1 << 16)):
            got += piece; time.sleep(len(piece) / 5e6)
        os._exit(0 if got == data else 1)
    count = send(far); os.close(far); os.close(near)
    assert os.waitpid(reader, 0)[1] == 0
    return count
"""


def test_each_long_transfer_is_whole_while_ignored_signals_keep_coming():
    for setup in "", "start_busy_threads()":
        check(TRANSFERS + textwrap.dedent(f"""
            with Pestered(SIGWINCH):
                {setup}
                for channel in os.pipe, sockets, lambda: timed_terminal(0):
                    assert slowly(channel(), lambda far: os.write(far, data)) == len(data)
                    assert slowly(channel(), lambda far: os.writev(far, parts)) == len(data)
                assert slowly(sockets(), lambda far: as_socket(far).send(data)) == len(data)
                assert slowly(sockets(), lambda far: as_socket(far).sendmsg(parts)) == len(data)
                source = make("source"); os.write(source, data)
                assert slowly(sockets(), lambda far: os.sendfile(far, source, 0, 1 << 62)) == len(data)

                for receive in (lambda near: near.recv(10, socket.MSG_WAITALL),
                                lambda near: near.recvmsg(10, 0, socket.MSG_WAITALL)[0]):
                    near, far = socket.socketpair(); far.send(b"early")
                    threading.Timer(0.2, far.send, [b" late"]).start()
                    assert receive(near) == b"early late"

                room = mmap.mmap(-1, 32 << 20); start = (ctypes.c_char * 1).from_buffer(room)
                for device in "/dev/zero", "/dev/urandom":
                    assert libc.read(os.open(device, os.O_RDONLY), start, len(room)) == len(room)
                assert libc.getrandom(start, len(room), 0) == len(room)

                source, size = nameless("source", len(room)), len(room)
                assert os.sendfile(nameless("copy"), source, 0, size) == size
                assert os.copy_file_range(source, nameless("copy"), size, 0) == size
        """))


def test_a_transfer_that_is_short_alone_is_short_when_recorded():
    check(TRANSFERS + textwrap.dedent("""
        with Pestered(SIGWINCH, every=0.0001):
            for _ in range(200):
                near, far = os.pipe(); os.set_blocking(far, False)
                assert os.write(far, data) == len(os.read(near, len(data))) == 1 << 16
                os.close(near); os.close(far)
                near, far = socket.socketpair(type=socket.SOCK_DGRAM); far.send(b"a"); far.send(b"b")
                assert near.recv(10, socket.MSG_WAITALL) == b"a"

        signal(SIGPIPE, SIG_DFL); signal(SIGALRM, lambda *_: None)
        with Pestered(SIGWINCH):
            near, far = socket.socketpair(); threading.Timer(0.2, near.close).start()
            assert 0 < os.write(far.fileno(), data) < len(data)

            near, far = socket.socketpair()
            far.setsockopt(socket.SOL_SOCKET, socket.SO_SNDTIMEO, struct.pack("ll", 0, 200000))
            assert far.send(data) == len(near.recv(len(data))) < len(data)

            near, far = os.pipe(); setitimer(ITIMER_REAL, 0.2, 0.2)
            assert os.write(far, data) == 1 << 16
    """))


def test_a_process_that_is_left_behind_in_a_long_write_loses_and_repeats_nothing():
    near, far = os.pipe()
    record(HELPERS + textwrap.dedent(f"""
        if (writer := os.fork()) == 0:
            os.close(1); os.close(2); rest = bytes(range(251)) * 1000
            while rest: rest = rest[os.write({far}, rest):]
            os._exit(0)
        for _ in range(10): time.sleep(0.02); os.kill(writer, SIGWINCH)
        time.sleep(0.1)
    """), gaps=["left_running"], pass_fds=[far])
    os.close(far)
    assert open(near, "rb").read() == bytes(range(251)) * 1000


run_tests(globals())
