#!/usr/bin/env python3
"""When the kernel can't or won't say, the recording is cautious, and admits it."""
import itertools
import os
import textwrap
import threading
import time

from harness import (Recording, expect, leave, python_job, record, record_with, recorder, run,
                     run_tests)


def test_an_early_notice_for_a_linked_file_that_is_open():
    recording = record_with("early", """
        a = make("a", 1); os.link("a", "b"); os.unlink("a"); os.unlink("b")
        os.close(os.open(f"/dev/fd/{a}", os.O_RDONLY))
        mark("held"); os.write(a, bytes(9)); os.close(a); mark("free")
    """)
    expect(recording.story, ["a", "mark held", "a gone", "mark free"])
    expect(recording.peak, 10)


def test_an_early_notice_for_a_linked_file_that_is_only_mapped():
    recording = record_with("early", """
        a = make("a", 1); os.link("a", "b"); os.unlink("a"); os.unlink("b")
        reader = os.open(f"/dev/fd/{a}", os.O_RDONLY)
        libc.mmap(None, 1, 1, 1, a, 0); os.close(a); os.close(reader)
    """, gaps=["not_watched"])
    expect(recording.story, ["a"])


def test_an_early_notice_for_a_linked_file_that_is_only_in_a_message():
    recording = record_with("early", """
        a = make("a", 5); os.link("a", "b"); os.unlink("a"); os.unlink("b")
        reader = os.open(f"/dev/fd/{a}", os.O_RDONLY); left, right = socket.socketpair()
        socket.send_fds(left, [b"."], [a]); os.close(a); os.close(reader); mark("held")
        [a] = socket.recv_fds(right, 1, 1)[1]; os.write(a, bytes(5))
    """, gaps=["not_watched"])
    expect(recording.story, ["a", "mark held"])
    expect(recording.peak, 10)


def test_an_early_notice_for_a_linked_file_that_only_a_running_call_holds():
    recording = record_with("early", """
        a = make("a", 5); os.link("a", "b"); os.unlink("a"); os.unlink("b")
        reader = os.open(f"/dev/fd/{a}", os.O_RDONLY); finish = start_call(a)
        os.close(a); os.close(reader); mark("held"); finish(); mark("free")
    """)
    expect(recording.story, ["a", "mark held", "a gone", "mark free"])
    expect(recording.peak, 10)


def test_a_linked_file_goes_beside_a_socket_that_has_no_descriptor_in_it():
    recording = record("""
        left, right = socket.socketpair(); left.send(b".")
        os.close(make("a", 5)); os.link("a", "b"); os.unlink("a"); os.unlink("b"); mark("free")
    """)
    expect(recording.story, ["a", "a gone", "mark free"])


def test_an_early_notice_for_a_file_that_was_linked_before_the_job():
    leave("a", 1)
    os.link("a", "b")
    recording = record_with("early", """
        a = os.open("a", os.O_WRONLY | os.O_APPEND); os.unlink("a"); os.unlink("b")
        os.close(os.open(f"/dev/fd/{a}", os.O_RDONLY))
        mark("held"); os.write(a, bytes(9)); os.close(a); mark("free")
    """)
    expect(recording.story, ["a", "mark held", "a gone", "mark free"])
    expect(recording.peak, 10)


def test_a_file_with_two_names_is_kept_while_held_whenever_it_got_and_lost_them():
    steps = link, hold, follow, unlink = (
        "os.link('a', 'b')", "held = os.open('a', os.O_RDONLY)",
        "b = os.open('b', os.O_WRONLY)", "os.unlink('a')")
    for order in itertools.permutations(steps):
        at = order.index
        if not (at(link) < at(follow) and at(link) < at(unlink) and at(hold) < at(unlink)):
            continue
        for is_linked_already in [False, True] if order[0] == link else [False]:
            leave("a", 1)
            if is_linked_already:
                os.link("a", "b")
            script = "; ".join(order[is_linked_already:])
            recording = record_with("early", f"""
                {script}; os.unlink("b"); os.close(b)
                os.close(os.open("/dev/fd/%d" % held, os.O_RDONLY))
                mark("held"); os.close(held); mark("free")
            """)
            expect((script, recording.story), (script, ["b", "mark held", "b gone", "mark free"]))


def link_once_it_exists():
    while not os.path.exists("a"):
        time.sleep(0.01)
    os.link("a", "b")


def test_a_linked_file_is_kept_whoever_linked_it_and_whatever_holds_it():
    # Each has the lines that take hold of the file and let it go, and the gaps that follow.
    holders = [
        ("other = os.dup(a)", "os.close(other)", []),
        ("child = os.fork() or signal.pause()", "os.kill(child, 9); os.wait()", []),
        ("libc.mmap(None, 1, 1, 1, a, 0)", "", ["not_watched"]),
        ("pair = socket.socketpair(); socket.send_fds(pair[0], [b'.'], [a])", "", ["not_watched"]),
        ("finish = start_call(a)", "finish()", []),
    ]
    for linker, (hold, let_go, gaps) in itertools.product(["job", "earlier", "outsider"], holders):
        if linker == "earlier":
            leave("a", 0)
            os.link("a", "b")
        elif linker == "outsider":
            threading.Thread(target=link_once_it_exists, daemon=True).start()
        recording = record_with("early", f"""
            a = make("a"); {"os.link('a', 'b')" if linker == "job" else ""}
            while not os.path.exists("b"): pass
            os.write(a, bytes(5)); os.unlink("a"); os.unlink("b")
            {hold}
            reader = os.open("/dev/fd/%d" % a, os.O_RDONLY); os.close(a); os.close(reader)
            mark("held"); {let_go}
        """, gaps)
        expect((linker, hold, recording.story),
               (linker, hold, ["a", "mark held"] + ([] if gaps else ["a gone"])))


def test_files_that_cannot_be_watched_are_never_gone():
    for fault in "no_watches", "no_watches no_handles":
        recording = record_with(fault, """
            for size in 1, 2, 3: os.close(nameless("a", size))
        """, gaps=["not_watched"])
        expect([file["sizes"] for file in recording.files], [[0, 1], [0, 2], [0, 3]])


def test_an_old_file_that_cannot_be_watched_counts_once():
    for fault in "no_watches", "no_watches no_handles":
        leave("a", 7)
        recording = record_with(fault, """
            make("a"); a = make("a"); os.ftruncate(a, 0); os.write(a, bytes(3))
        """, gaps=["not_watched"])
        expect([file["sizes"] for file in recording.files], [[0, 7, 0, 3]])


def test_a_program_that_refuses_to_be_inspected():
    recording = record("""
        make("a"); libc.prctl(4, ctypes.c_long(0)); make("b")  # PR_SET_DUMPABLE
    """, gaps=["not_inspected"])
    expect(recording.story, ["a"])


def test_truncating_a_symlink_loop_needs_no_warning():
    record("os.symlink('loop', 'loop'); assert libc.truncate(b'loop', 0) < 0")


CALLS_ON_A_PATH = """
def try_each_call(path):
    return [libc.truncate(path, 5), libc.open(path, os.O_WRONLY),
            libc.linkat(-100, path, -100, b"linked", 0x400), libc.rename(path, b"renamed")]
"""


def test_no_call_that_fails_on_its_path_gets_a_warning():
    record(CALLS_ON_A_PATH + textwrap.dedent("""
        os.symlink("loop", "loop"); os.mkdir("locked", 0); make("file")
        for path in (b"loop/a", b"locked/a", b"missing/a", b"file/a", b"a" * 300, b"a/" * 3000, b"",
                     None, b"/proc/1/fd/0/a"):
            results = try_each_call(path) + [libc.link(b"file", path), libc.rename(b"file", path)]
            assert max(results) < 0, (path, results)
        os.rmdir("locked")
    """))


def test_each_call_that_succeeds_on_a_path_that_cannot_be_followed_gets_a_warning():
    # This leaves no room for the way into the job's working folder.
    path = "b'./' * 2045 + b'%s'"
    for call in (f"truncate({path % 'a'}, 5)", f"link({path % 'a'}, {path % 'b'})",
                 f"rename({path % 'a'}, {path % 'c'})"):
        record(f"make('a'); assert libc.{call} == 0", gaps=["not_inspected"])


def test_a_child_that_asks_not_to_be_traced():
    record("""
        if libc.syscall(56, ctypes.c_long(0x800000 | 17), None, None, None, None) == 0:  # clone
            make("a"); os._exit(0)
        os.wait()
    """, gaps=["not_inspected"])


def test_however_a_child_is_made_there_is_a_warning_just_if_its_file_is_missing():
    vfork, untraced = 0x4000, 0x800000
    for flags, exit_signal in itertools.product([0, vfork, untraced, vfork | untraced], [0, 17]):
        for call in (f"56, ctypes.c_long({flags | exit_signal}), None, None, None, None",
                     f"435, (ctypes.c_uint64 * 8)({flags}, 0, 0, 0, {exit_signal}), 64"):
            script = f"""
                if (child := ctypes.PyDLL(None).syscall({call})) == 0: make("a"); os._exit(0)
                os.waitpid(child, 0x40000000)  # __WALL
            """
            run(*recorder(*python_job(script)), check=True)
            os.unlink("a")
            recording = Recording()
            assert (recording.story, recording.gaps) in [(["a"], []), ([], ["not_inspected"])], call


def test_tasks_that_are_killed_mid_call_leave_no_gap():
    recording = record("""
        for _ in range(30):
            if os.fork() == 0:
                a = make("a"); os.link("a", "b"); os.unlink("a"); os.unlink("b")
                def work():
                    while True: os.pwrite(a, b"12345", 0)
                for _ in range(4): threading.Thread(target=work).start()
                os.pwrite(a, b"12345", 0); os._exit(0)
            os.wait()
    """)
    expect([file["sizes"] for file in recording.files], [[0, 5, 0]] * 30)


def test_asynchronous_io():
    record("""
        context = ctypes.c_ulong()
        assert libc.syscall(206, 1, ctypes.byref(context)) == 0  # io_setup
        assert libc.syscall(209, context, ctypes.c_long(0), None) == 0  # io_submit
    """, gaps=["async_io"])


run_tests(globals())
