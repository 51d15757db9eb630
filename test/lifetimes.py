#!/usr/bin/env python3
"""A file counts once, from when it's made until nothing holds it."""
from harness import expect, record, run_tests


def expect_held(script):
    """The script makes a file, a, of 5000 bytes, and lets go of it between its two marks."""
    recording = record(script)
    expect(recording.story, ["a", "mark held", "a gone", "mark free"])
    expect(recording.peak, 5000)


def test_a_closed_file_with_a_name():
    expect_held("""
        os.close(make("a", 5000)); mark("held"); os.unlink("a"); mark("free")
    """)


def test_an_open_file_with_no_name():
    expect_held("""
        a = nameless("a", 5000); mark("held"); os.close(a); mark("free")
    """)


def test_a_copied_descriptor():
    expect_held("""
        a = nameless("a", 5000); other = os.dup(a); os.close(a)
        mark("held"); os.dup2(0, other); mark("free")
    """)


def test_a_mapping():
    expect_held("""
        a = nameless("a", 5000)
        libc.mmap.restype = ctypes.c_void_p
        address = libc.mmap(None, 5000, 3, 1, a, 0); os.close(a)
        mark("held"); libc.munmap(ctypes.c_void_p(address), 5000); mark("free")
    """)


def test_a_descriptor_in_flight():
    expect_held("""
        a = nameless("a", 1000); left, right = socket.socketpair()
        socket.send_fds(left, [b"."], [a]); os.close(a); mark("held")
        [a] = socket.recv_fds(right, 1, 1)[1]; os.write(a, bytes(4000)); os.close(a); mark("free")
    """)


def test_children_that_share_a_file_and_are_killed():
    expect_held("""
        a = nameless("a", 1000); done, say = os.pipe(); children = []
        for _ in range(4):
            children.append(os.fork())
            if children[-1] == 0:
                os.write(a, bytes(1000)); os.write(say, b"."); signal.pause()
            os.read(done, 1)
        os.close(a)
        for child in children:
            if child == children[-1]: mark("held")
            os.kill(child, 9); os.waitpid(child, 0)
        mark("free")
    """)


def test_close_on_exec():
    expect_held("""
        nameless("a", 5000); mark("held"); os.execlp("touch", "touch", "mark free")
    """)


def test_a_renamed_file_that_is_then_replaced():
    with open("old", "w") as old:
        old.write("not the job's")
    expect_held("""
        os.close(make("a", 5000)); os.rename("a", "b")
        mark("held"); os.rename("old", "b"); mark("free")
    """)


def test_a_file_with_two_names():
    expect_held("""
        a = make("a", 1000); os.link("a", "b"); os.unlink("a"); os.close(a)
        b = os.open("b", os.O_WRONLY | os.O_APPEND); os.write(b, bytes(4000)); os.close(b)
        mark("held"); os.unlink("b"); mark("free")
    """)


def test_a_file_that_is_open_at_exit_goes_with_the_job():
    recording = record("os.write(os.open('.', os.O_TMPFILE | os.O_RDWR), bytes(7))")
    [file] = recording.files
    expect((file["sizes"], file["was_nameless"]), ([0, 7, 0], True))


def test_files_that_get_a_lasting_name_outlive_the_job():
    recording = record("""
        a = os.open(".", os.O_TMPFILE | os.O_RDWR); os.write(a, bytes(7))
        assert libc.linkat(-100, b"/proc/self/fd/%d" % a, -100, b"picture", 0x400) == 0
        os.close(make("b", 8)); os.rename("b", "film")
        os.close(make("c", 9)); os.link("c", "sound"); os.unlink("c")
    """)
    expect([file["sizes"] for file in recording.files], [[0, 7], [0, 8], [0, 9]])


def test_a_file_that_a_leftover_process_holds_outlives_the_job():
    recording = record("""
        nameless("a", 7); recorder = os.getppid()
        if os.fork() == 0:
            import select
            select.select([os.pidfd_open(recorder)], [], [], 60)
    """, gaps=["left_running"])
    expect(recording.story, ["a"])


def test_a_name_that_is_used_again_is_a_new_file():
    recording = record("""
        for size in range(1, 201):
            os.close(make("a", size)); os.unlink("a")
    """)
    expect([file["sizes"] for file in recording.files], [[0, size, 0] for size in range(1, 201)])


def test_threads_and_processes_at_the_same_time():
    recording = record("""
        shared = os.open("shared", os.O_WRONLY | os.O_CREAT | os.O_APPEND); os.unlink("shared")
        def work():
            for size in range(1, 101):
                own = nameless(f"own {threading.get_native_id()}", size)
                os.write(shared, bytes(10)); os.pread(own, 1000, 0); os.close(own)
        for _ in range(3):
            if os.fork() == 0:
                threads = [threading.Thread(target=work) for _ in range(4)]
                for thread in threads: thread.start()
                for thread in threads: thread.join()
                os._exit(0)
        for _ in range(3): os.wait()
    """)
    shared, *own = recording.files
    expect((shared["sizes"][-2:], shared["bytes_written"]), ([12000, 0], 12000))
    expect(sorted((file["sizes"], file["bytes_written"], file["bytes_read"]) for file in own),
           [([0, size, 0], size, size) for size in range(1, 101) for _ in range(12)])


run_tests(globals())
