#!/usr/bin/env python3
"""A signal that a job ignores doesn't interrupt a wait, though tracing delivers it all the same."""
import textwrap

from harness import run_tests
from pestering import check


def test_children_exit_during_epoll_wait():
    for count in 1, 20:
        check(f"""
            children_exit({count}); start = time.monotonic()
            assert outcome(libc.epoll_wait(epoll, events, 1, 500)) == 0
            assert 0.5 <= time.monotonic() - start < 1.8
            end_children()
        """)


def test_a_child_interrupts_a_job_that_has_a_handler():
    check("""
        signal(SIGCHLD, lambda *_: None); children_exit(1)
        assert outcome(libc.epoll_wait(epoll, events, 1, 20000)) == "EINTR"
        end_children()
    """)


def test_a_child_exits_during_a_wait_that_is_meant_never_to_end():
    check("""
        near, far = socket.socketpair()
        near.setsockopt(socket.SOL_SOCKET, socket.SO_RCVTIMEO, struct.pack("ll", (2**63 - 1) // 1000, 0))
        children_exit(1); threading.Timer(0.5, far.send, [b"."]).start()
        assert outcome(libc.read(near.fileno(), events, 1)) == 1
    """)


# Each of these calls waits for something that never comes, and for `ms` at most.
TIMED_WAITS = """
def timed_waits(ms):
    limit, word = struct.pack("ll", ms // 1000, ms % 1000 * 1000000), ctypes.c_long
    def timed(made):
        for option in socket.SO_RCVTIMEO, socket.SO_SNDTIMEO:
            made.setsockopt(socket.SOL_SOCKET, option, struct.pack("ll", ms // 1000, ms % 1000 * 1000))
        return made
    def full_listener(family, address):
        listener, first = socket.socket(family), socket.socket(family)
        listener.bind(address); listener.listen(0); first.connect(listener.getsockname())
        return listener, first
    def dial(listener):
        made, address = timed(socket.socket(listener.family)), ctypes.create_string_buffer(128)
        libc.getsockname(listener.fileno(), address, ctypes.byref(size := ctypes.c_int(128)))
        return libc.connect(made.fileno(), address, size)

    no_signals, vector = bytes(128), struct.pack("PN", ctypes.addressof(events), 1)
    idle, full = map(timed, socket.socketpair()); quiet, _peer = map(timed, socket.socketpair())
    while libc.send(full.fileno(), events, 1, socket.MSG_DONTWAIT) > 0: pass
    listener = timed(socket.create_server(("127.0.0.1", 0)))
    local, _first = full_listener(socket.AF_UNIX, "")
    tcp, _second = full_listener(socket.AF_INET, ("127.0.0.1", 0))
    _, terminal = timed_terminal(ms)
    aio = ctypes.c_ulong(); libc.syscall(206, 1, ctypes.byref(aio))
    ring, pipe = libc.syscall(425, 1, ctypes.create_string_buffer(120)), os.pipe()
    kept_limit = ctypes.create_string_buffer(limit)
    ring_limit = struct.pack("QIIP", 0, 0, 0, ctypes.addressof(kept_limit))
    semaphore = libc.semget(0, 1, 0o600); atexit.register(libc.semctl, semaphore, 0, 0)
    take_one = struct.pack("hhh", 0, -1, 0)

    yield "epoll_wait", 0, lambda: libc.epoll_wait(epoll, events, 1, ms)
    yield "epoll_pwait", 0, lambda: libc.epoll_pwait(epoll, events, 1, ms, no_signals)
    yield "epoll_pwait2", 0, lambda: libc.syscall(441, epoll, events, 1, limit, None, word(8))
    yield "sigtimedwait", "EAGAIN", lambda: libc.sigtimedwait(no_signals, None, limit)
    yield "semtimedop", "EAGAIN", lambda: libc.semtimedop(semaphore, take_one, 1, limit)
    yield "poll", 0, lambda: libc.poll(None, 0, ms)
    yield "pselect", 0, lambda: libc.pselect(0, None, None, None, limit, None)
    yield "nanosleep", 0, lambda: libc.nanosleep(limit, None)
    yield "read", "EAGAIN", lambda: libc.read(quiet.fileno(), events, 1)
    yield "readv", "EAGAIN", lambda: libc.readv(quiet.fileno(), vector, 1)
    yield "recv", "EAGAIN", lambda: libc.recv(quiet.fileno(), events, 1, 0)
    yield "splice", "EAGAIN", lambda: libc.splice(quiet.fileno(), None, pipe[1], None, 1, 0)
    yield "write", "EAGAIN", lambda: libc.write(full.fileno(), events, 1)
    yield "send", "EAGAIN", lambda: libc.send(full.fileno(), events, 1, 0)
    yield "accept", "EAGAIN", lambda: libc.accept(listener.fileno(), None, None)
    yield "local connect", "EAGAIN", lambda: dial(local)
    yield "TCP connect", "EINPROGRESS", lambda: dial(tcp)
    yield "terminal read", 0, lambda: libc.read(terminal, events, 1)
    yield "io_getevents", 0, lambda: libc.syscall(208, aio, word(1), word(1), events, limit)
    yield "io_pgetevents", 0, lambda: libc.syscall(333, aio, word(1), word(1), events, limit, None)
    if ring >= 0:
        yield "io_uring_enter", "ETIME", lambda: libc.syscall(426, ring, 0, 1, 9, ring_limit, word(24))
"""


def test_each_timed_wait_ends_as_it_does_alone_while_ignored_signals_keep_coming():
    for number, setup in [("SIGCHLD", ""), ("SIGCONT", ""), ("SIGWINCH", "start_busy_threads()"),
                          ("SIGPIPE", "")]:  # Python ignores this one.
        check(TIMED_WAITS + textwrap.dedent(f"""
            with Pestered({number}):
                {setup}
                for name, expected, call in timed_waits(100):
                    start = time.monotonic()
                    assert (actual := outcome(call())) == expected, (name, actual)
                    assert time.monotonic() - start > 0.09, name
        """))


def test_a_signal_that_is_handled_interrupts_each_wait_among_ignored_ones():
    check(TIMED_WAITS + textwrap.dedent("""
        signal(SIGUSR1, lambda *_: None)
        with Pestered(SIGWINCH):
            for name, _, call in timed_waits(20000):
                with Pestered(SIGUSR1, every=0.05):
                    assert (actual := outcome(call())) == "EINTR", (name, actual)
    """))


def test_a_wait_ends_with_what_it_was_waiting_for():
    check("""
        out, into = os.pipe(); waiter = select.epoll(); waiter.register(out)
        semaphore = libc.semget(0, 1, 0o600); atexit.register(libc.semctl, semaphore, 0, 0)
        def change(by): return outcome(libc.semop(semaphore, struct.pack("hhh", 0, by, 0), 1))
        with Pestered(SIGURG):
            for ms in -1, 60000:
                threading.Timer(0.1, os.write, (into, b".")).start()
                assert outcome(libc.epoll_wait(waiter.fileno(), events, 1, ms)) == 1
                os.read(out, 1)
            threading.Timer(0.1, change, [1]).start()
            assert change(-1) == 0
            master, terminal = timed_terminal(100)
            threading.Timer(0.5, os.write, (terminal, b".")).start()
            assert os.read(master, 1) == b"."
    """)


def test_a_timeout_may_be_of_any_length():
    check("""
        near, far = socket.socketpair(); waiter = select.epoll(); waiter.register(near)
        def wait_by(call):
            threading.Timer(0.02, far.send, [b"."]).start()
            assert outcome(call()) == 1, seconds
        with Pestered(SIGURG, every=0.002):
            for seconds in [2**bits - 1 for bits in range(8, 64)] + [2**60 // 10**6, 2**63 // 10**6]:
                limit = struct.pack("ll", seconds, 999999)
                for option in socket.SO_RCVTIMEO, socket.SO_SNDTIMEO:
                    near.setsockopt(socket.SOL_SOCKET, option, limit)
                wait_by(lambda: libc.read(near.fileno(), events, 1))
                wait_by(lambda: libc.syscall(441, waiter.fileno(), events, 1, limit, None, ctypes.c_long(8)))
                near.recv(1)
    """)


def test_a_wait_is_interrupted_by_a_stop_or_a_handler_that_came_later():
    check("""
        def handle_and_send():
            libc.signal(SIGURG, libc.getpid); pthread_kill(threading.main_thread().ident, SIGURG)
        with Pestered(SIGWINCH):
            threading.Timer(0.5, handle_and_send).start()
            assert outcome(libc.epoll_wait(epoll, events, 1, 20000)) == "EINTR"
            script = "sleep 0.5; kill -STOP $PPID; sleep 0.5; kill -CONT $PPID"
            stopper = subprocess.Popen(script, shell=True)
            assert outcome(libc.epoll_wait(epoll, events, 1, 20000)) == "EINTR"
            stopper.wait()
    """)


run_tests(globals())
