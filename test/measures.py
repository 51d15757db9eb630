#!/usr/bin/env python3
"""The sizes, traffic and origins that are recorded for a real job."""
import os

from harness import PROGRAM, PYTHON, SHELL, expect, path_of, record, record_command, run, run_tests


def traffic(file):
    return file["bytes_written"], file["bytes_read"], file["bytes_mapped"]


def test_each_way_to_read_and_write():
    recording = record("""
        a = make("a", 1); os.pwrite(a, bytes(2), 1); os.lseek(a, 3, 0); os.writev(a, [bytes(4)])
        os.pwritev(a, [bytes(8)], 7); os.pwritev(a, [bytes(16)], 15, os.RWF_DSYNC)
        os.lseek(a, 0, 0); os.read(a, 1); os.pread(a, 2, 0); os.readv(a, [bytearray(4)])
        os.preadv(a, [bytearray(8)], 0); os.pread(a, 1000, 15)
        mmap.mmap(a, 20)
        assert libc.write(os.open("a", os.O_RDONLY), b"refused", 7) == libc.write(99, b"", 0) == -1
    """)
    expect(traffic(recording.file("a")), (31, 31, 20))
    expect(recording.file("a")["sizes"], [0, 31])


def test_copies_inside_the_kernel():
    recording = record("""
        a, b = make("a", 100), make("b"); out, into = os.pipe()
        os.sendfile(b, a, 0, 1); os.copy_file_range(a, b, 2, 0)
        os.splice(a, into, 12, 0); os.splice(out, b, 4)
    """)
    expect([traffic(file) for file in recording.files], [(100, 15, 0), (7, 0, 0)])
    expect(recording.file("b")["sizes"], [0, 7])


def test_each_way_to_resize():
    recording = record("""
        a = make("a"); os.ftruncate(a, 900); os.truncate("a", 10)
        os.truncate(os.path.abspath("a"), 800); os.truncate(f"/dev/fd/{a}", 20)
        os.posix_fallocate(a, 0, 700); os.open("a", os.O_WRONLY | os.O_TRUNC)
        assert libc.fallocate(a, 1, ctypes.c_long(100), ctypes.c_long(500)) == 0
    """)
    expect(recording.file("a")["sizes"], [0, 900, 10, 800, 20, 700, 0, 600])


def test_each_name_for_a_descriptor_means_the_jobs_own():
    recording = record("""
        a = nameless("a")
        for stream in range(3): os.dup2(a, stream)
        for size, path in enumerate(["/dev/stdin", "/dev/stdout", "/dev/stderr", "/dev/fd/1",
                                     "/proc/self/fd/1", "/proc/thread-self/fd/1"], 1):
            os.truncate(path, size); os.ftruncate(a, 0)
    """)
    expect(recording.file("a")["sizes"], [0, 1, 0, 2, 0, 3, 0, 4, 0, 5, 0, 6, 0, 0])


def test_inputs_and_special_files_are_not_the_jobs():
    for name, text in ("input", "scene"), ("empty", ""), ("stale", "left from before"):
        with open(name, "w") as file:
            file.write(text)
    recording = record("""
        os.read(os.open("input", os.O_RDONLY | os.O_CREAT), 5); os.unlink("input")
        os.open("stale", os.O_PATH | os.O_RDWR); mark("unopened")
        os.open("empty", os.O_RDONLY); os.mkfifo("pipe"); os.open("pipe", os.O_RDWR)
        open("/dev/null", "w").write("x"); open("/proc/self/comm", "w").write("x")
        open("stale", "w").write("new"); os.unlink("stale")
    """)
    expect(recording.story, ["mark unopened", "stale", "stale gone"])


def test_an_output_from_an_earlier_run_counts_in_full_until_it_is_emptied():
    with open("sorted", "w") as file:
        file.write("left from before")
    recording = record("""
        out = make("sorted"); os.ftruncate(out, 0); os.write(out, bytes(5)); os.ftruncate(out, 0)
    """)
    expect(recording.file("sorted")["sizes"], [0, 16, 0, 5, 0])
    expect(recording.story, ["sorted"])


def test_a_file_belongs_to_the_program_that_made_it():
    recording = record_command("sh", "-c", "seq 1000 > a; cp a b; cat b b > /dev/null; rm a b")
    expect([(file["program"], file["folder"], traffic(file)) for file in recording.files], [
        (SHELL, os.getcwd(), (3893, 3893, 0)),
        (path_of("cp"), os.getcwd(), (3893, 7786, 0)),
    ])


def test_a_file_in_memory_is_marked():
    recording = record("os.open('/dev/shm', os.O_TMPFILE | os.O_RDWR)")
    expect([file["is_in_memory"] for file in recording.files], [True])


def test_temporary_folders_give_way_to_the_one_that_lasts():
    record("""
        import tempfile
        os.mkdir("cache")
        for _ in range(3):
            with tempfile.TemporaryDirectory(dir="cache") as folder:
                os.mkdir(f"{folder}/deeper"); os.close(make(f"{folder}/deeper/a", 1))
    """)
    [row] = run(PROGRAM, "report", "../recording").stdout.decode().splitlines()[3:]
    expect((row.split()[0], row.split()[-1]), ("3", f"{os.getcwd()}/cache"))


def test_odd_folder_names_stay_distinct_and_are_safe_to_print():
    record(r"""
        for folder in b"\xff", b"\xfe", b"a\n\x1b[2Jb":
            os.mkdir(folder); nameless(folder + b"/a", 1)
    """)
    report = run(PROGRAM, "report", "../recording").stdout.decode()
    expect((len(report.splitlines()), "\x1b" in report), (6, False))


def test_from_a_job_to_a_plan():
    record("""
        for folder in "tiles", "shadows", "film", "out": os.mkdir(folder)
        tiles, shadows = nameless("tiles/a", 3 << 20), nameless("shadows/a", 2 << 20)
        for _ in range(3): os.pread(tiles, 3 << 20, 0)
        os.close(tiles); os.close(shadows)
        os.close(nameless("film/a", 4 << 20)); make("out/picture", 1000)
    """)
    plan = run(PROGRAM, "plan", "../recording", "--memory", "4M").stdout.decode()
    for path, word in (PYTHON, "python"), (os.getcwd(), "."):
        plan = plan.replace(path, word)
    expect([" ".join(line.split()) for line in plan.splitlines()[1:] if line], [
        "Move into memory:",
        "FILES PEAK TRAFFIC PROGRAM FOLDER",
        "1 3.0 MiB 12.0 MiB python ./tiles",
        "1 4.0 MiB 4.0 MiB python ./film",
        "Leave in place:",
        "FILES PEAK TRAFFIC PROGRAM FOLDER WHY",
        "1 2.0 MiB 2.0 MiB python ./shadows doesn't fit beside the chosen groups",
        "1 4.0 KiB 0 B python ./out its files outlive the job",
        "Together they peak at 4.0 MiB of the 4.0 MiB allowed.",
        "That saves about 16.0 MiB of the 18.0 MiB of scratch traffic.",
    ])


run_tests(globals())
