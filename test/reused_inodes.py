"""Jobs in which a new file is likely to get the inode number of one that has gone."""
import mmap
import os
import threading
import time

from harness import leave


def prepare_frame_job(first="echo > out/a; ln out/a out/b"):
    """Returns a job that runs a shell's line, and then makes a lasting frame just as out/a and out/b
    go. Starts the thread that will remove them."""
    # The job waits without a system call, so the recorder hears of both files at once.
    leave("flags", 2)
    flags = mmap.mmap(os.open("flags", os.O_RDWR), 2)

    def remove_when_asked():
        while not flags[0]:
            time.sleep(0.01)
        os.unlink("out/a")
        os.unlink("out/b")
        flags[1] = 1

    threading.Thread(target=remove_when_asked, daemon=True).start()
    return f"""
        flags = mmap.mmap(os.open("flags", os.O_RDWR), 2)
        os.makedirs("out", exist_ok=True)
        os.close(nameless("out/tile", 5)); os.system({first!r})
        flags[0] = 1
        while not flags[1]: pass
        frame = os.open("out", os.O_TMPFILE | os.O_RDWR); os.write(frame, bytes(7))
        assert libc.linkat(-100, b"/proc/self/fd/%d" % frame, -100, b"out/frame", 0x400) == 0
    """


# Each kind of file has a process, and a size, of its own.
COMPETE = """
def unnamed(): return os.open(".", os.O_TMPFILE | os.O_RDWR)
def unlinked(): return nameless("a")
def renamed():
    a = make("b"); os.rename("b", "c"); os.unlink("c"); return a
def linked():
    a = make("d"); os.link("d", "e"); os.unlink("d"); os.unlink("e"); return a
def linked_while_nameless():
    a = unnamed()
    assert libc.linkat(-100, b"/proc/self/fd/%d" % a, -100, b"f", 0x400) == 0
    os.unlink("f"); return a

def compete(*kinds):
    for size, kind in enumerate(kinds, 1):
        if os.fork() == 0:
            for _ in range(500): a = kind(); os.write(a, bytes(size)); os.close(a)
            os._exit(0)
    for _ in kinds: os.wait()
"""
