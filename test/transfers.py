#!/usr/bin/env python3
"""A signal that a job ignores doesn't cut a long read or write short."""
import os
import textwrap

from harness import record, run_tests
from pestering import HELPERS, check

# `slowly` has another process read what's sent, a little at a time, and returns the sender's count.
TRANSFERS = """
data = os.urandom(1 << 20); parts = [data[:5], b"", data[5:400000], data[400000:]]
def sockets(): return [end.detach() for end in socket.socketpair()]
def as_socket(descriptor): return socket.socket(fileno=os.dup(descriptor))

def slowly(ends, send):
    near, far = ends
    if (reader := os.fork()) == 0:
        os.close(far); got = b""
        while len(got) < len(data) and (piece := os.read(near, 1 << 16)):
            got += piece; time.sleep(len(piece) / 5e6)
        os._exit(0 if got == data else 1)
    count = send(far); os.close(far); os.close(near)
    assert os.waitpid(reader, 0)[1] == 0
    return count
"""


def test_each_long_transfer_is_whole_while_ignored_signals_keep_coming():
    for setup in "", "start_busy_threads()":
        check(TRANSFERS + textwrap.dedent(f"""
            with Pestered(SIGWINCH):
                {setup}
                for channel in os.pipe, sockets, lambda: timed_terminal(0):
                    assert slowly(channel(), lambda far: os.write(far, data)) == len(data)
                    assert slowly(channel(), lambda far: os.writev(far, parts)) == len(data)
                assert slowly(sockets(), lambda far: as_socket(far).send(data)) == len(data)
                assert slowly(sockets(), lambda far: as_socket(far).sendmsg(parts)) == len(data)
                source = make("source"); os.write(source, data)
                assert slowly(sockets(), lambda far: os.sendfile(far, source, 0, 1 << 62)) == len(data)

                for receive in (lambda near: near.recv(10, socket.MSG_WAITALL),
                                lambda near: near.recvmsg(10, 0, socket.MSG_WAITALL)[0]):
                    near, far = socket.socketpair(); far.send(b"early")
                    threading.Timer(0.2, far.send, [b" late"]).start()
                    assert receive(near) == b"early late"

                room = mmap.mmap(-1, 32 << 20); start = (ctypes.c_char * 1).from_buffer(room)
                for device in "/dev/zero", "/dev/urandom":
                    assert libc.read(os.open(device, os.O_RDONLY), start, len(room)) == len(room)
                assert libc.getrandom(start, len(room), 0) == len(room)

                source, size = nameless("source", len(room)), len(room)
                assert os.sendfile(nameless("copy"), source, 0, size) == size
                assert os.copy_file_range(source, nameless("copy"), size, 0) == size
        """))


def test_a_transfer_that_is_short_alone_is_short_when_recorded():
    check(TRANSFERS + textwrap.dedent("""
        with Pestered(SIGWINCH, every=0.0001):
            for _ in range(200):
                near, far = os.pipe(); os.set_blocking(far, False)
                assert os.write(far, data) == len(os.read(near, len(data))) == 1 << 16
                os.close(near); os.close(far)
                near, far = socket.socketpair(type=socket.SOCK_DGRAM); far.send(b"a"); far.send(b"b")
                assert near.recv(10, socket.MSG_WAITALL) == b"a"

        signal(SIGPIPE, SIG_DFL); signal(SIGALRM, lambda *_: None)
        with Pestered(SIGWINCH):
            near, far = socket.socketpair(); threading.Timer(0.2, near.close).start()
            assert 0 < os.write(far.fileno(), data) < len(data)

            near, far = socket.socketpair()
            far.setsockopt(socket.SOL_SOCKET, socket.SO_SNDTIMEO, struct.pack("ll", 0, 200000))
            assert far.send(data) == len(near.recv(len(data))) < len(data)

            near, far = os.pipe(); setitimer(ITIMER_REAL, 0.2, 0.2)
            assert os.write(far, data) == 1 << 16
    """))


def test_a_process_that_is_left_behind_in_a_long_write_loses_and_repeats_nothing():
    near, far = os.pipe()
    record(HELPERS + textwrap.dedent(f"""
        if (writer := os.fork()) == 0:
            os.close(1); os.close(2); rest = bytes(range(251)) * 1000
            while rest: rest = rest[os.write({far}, rest):]
            os._exit(0)
        for _ in range(10): time.sleep(0.02); os.kill(writer, SIGWINCH)
        time.sleep(0.1)
    """), gaps=["left_running"], pass_fds=[far])
    os.close(far)
    assert open(near, "rb").read() == bytes(range(251)) * 1000


run_tests(globals())
