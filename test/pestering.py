"""Helpers for jobs that are sent signals in the middle of their calls."""
import textwrap

from harness import expect, python_job, record, run

HELPERS = """
import atexit, errno, pty, select, struct, termios, time, tty
from signal import *
libc = ctypes.CDLL(None, use_errno=True)
epoll, events = libc.epoll_create1(0), ctypes.create_string_buffer(100)

def children_exit(count):
    for n in range(1, count + 1):
        if os.fork() == 0: time.sleep(0.1 * n); os._exit(0)

def end_children():
    try:
        while True: os.wait()
    except ChildProcessError: pass

# Has another process keep sending us a signal, until the `with` ends.
class Pestered:
    def __init__(self, number, every=0.01): self.number, self.every = number, every
    def __enter__(self):
        parent, self.child = os.getpid(), os.fork()
        while self.child == 0: time.sleep(self.every); os.kill(parent, self.number)
    def __exit__(self, *_): os.kill(self.child, SIGKILL); os.waitpid(self.child, 0)

# Under tracing, threads that are making calls often take a signal that woke another.
def start_busy_threads():
    def work():
        while True: libc.getpid()
    for _ in range(3): threading.Thread(target=work, daemon=True).start()

def timed_terminal(ms):
    master, terminal = pty.openpty(); tty.setraw(terminal); modes = termios.tcgetattr(terminal)
    modes[6][termios.VMIN], modes[6][termios.VTIME] = 0, ms // 100
    termios.tcsetattr(terminal, termios.TCSANOW, modes)
    return master, terminal

def outcome(result):
    return result if result >= 0 else errno.errorcode[ctypes.get_errno()]
"""


def check(script):
    """Runs a job whose assertions hold when it's alone, and have to when it's recorded."""
    script = HELPERS + textwrap.dedent(script)
    alone = run(*python_job(script))
    expect((alone.stderr, alone.returncode), (b"", 0))
    record(script, gaps=None)
