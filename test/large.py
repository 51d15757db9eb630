#!/usr/bin/env python3
"""Jobs and recordings that are far larger than the other tests'."""
import itertools
import json
import os
import random
import resource
import time

from harness import Plan, expect, record, run_tests


def test_more_files_go_at_once_than_inotify_can_queue():
    # Each file that goes queues two events, and by default there's room for 16,384.
    count = min(9000, resource.getrlimit(resource.RLIMIT_NOFILE)[1] - 100)
    recording = record(f"""
        resource.setrlimit(resource.RLIMIT_NOFILE, ({count} + 100,) * 2)
        make("kept", 1)
        if os.fork() == 0:
            for _ in range({count}): nameless("a", 1)
            os._exit(0)
        os.wait(); mark("free")
    """)
    expect(recording.story, ["kept"] + ["a"] * count + ["a gone"] * count + ["mark free"])
    expect(recording.peak, count + 1)


def test_a_file_is_mapped_for_more_bytes_than_an_integer_holds():
    recording = record("""
        a, length = nameless("a", 1), ctypes.c_size_t(1 << 46); libc.mmap.restype = ctypes.c_void_p
        at, map_fixed = libc.mmap(None, length, 1, 1, a, 0), 0x10
        for _ in range(1 << 17):
            assert libc.mmap(ctypes.c_void_p(at), length, 1, 1 | map_fixed, a, 0) == at
    """)
    expect(recording.file("a")["bytes_mapped"], 1)


def test_a_file_is_replaced_many_times_over():
    # Each version is from a folder of its own, or each is kept under another name.
    for make_new in "os.mkdir(f'{n}'); new = f'{n}/new'", "os.link('frame', f'old{n}'); new = 'new'":
        recording = record(f"""
            os.close(make("frame"))
            for n in range(5000): {make_new}; os.close(make(new)); os.rename(new, "frame")
        """)
        expect({event["by"]["folder"] for event in recording.events if event["event"] == "handled"},
               {file["folder"] for file in recording.files[:-1]})
        assert len(recording.events) < 10 * 5000


def write_recording(file_count, group_count, name="../recording", seed=1):
    """Makes up a job that keeps 500 files at a time. Returns its changes, as (folder, bytes)."""
    rng, live, changes = random.Random(seed), [], []
    with open(name, "w") as out:
        def emit(event, **fields):
            print(json.dumps({"event": event, **fields}), file=out)

        emit("started", command=["render"])
        for file in range(file_count + 500):
            if file < file_count:
                folder, size = f"/g{rng.randrange(group_count)}", rng.randrange(1, 257) * 4096
                emit("made", file=file, at=file, origin={"program": "render", "folder": folder},
                     name="tile", is_in_memory=False)
                emit("resized", file=file, size=size)
                emit("used", file=file, usage={"bytes_written": size})
                live.append((file, folder, size))
                changes.append((folder, size))
            if file >= 500:
                gone, folder, size = live.pop(rng.randrange(len(live)))
                emit("gone", file=gone, at=file)
                changes.append((folder, -size))
        emit("ended", at=file_count + 500, exit_code=0)
    return changes


def check_plan(file_count, group_count):
    """Checks that the printed plan fits and uses most of the memory, and returns it."""
    changes = write_recording(file_count, group_count)
    plan = Plan("--memory", "128M")
    chosen = {row["FOLDER"] for row in plan.moved}
    total = peak = 0
    for folder, growth in changes:
        total += growth if folder in chosen else 0
        peak = max(peak, total)
    assert 120 << 20 < peak <= 128 << 20, peak
    return plan


def test_many_files_in_a_few_groups_get_the_best_plan():
    assert not check_plan(100_000, 12).may_not_be_best()


def test_many_groups_get_a_plan_that_fits():
    assert check_plan(100_000, 20_000).may_not_be_best()


def test_many_folders_are_moved_as_a_whole():
    peak = max(itertools.accumulate(growth for _, growth in write_recording(100_000, 20_000)))
    for memory, verdict in (peak, "moves"), (peak - 1, "too large by itself"):
        expect(Plan("--whole=/", f"-m{memory}").verdicts(),
               {("(all)", os.path.relpath("/"), 100_000, verdict)})


def test_a_hundred_runs_are_planned_within_ten_seconds():
    names = [f"run{number}" for number in range(100)]
    runs = [write_recording(5000, 10, name, seed) for seed, name in enumerate(names)]

    def need(chosen):
        peaks = [max(itertools.accumulate(growth * (folder in chosen) for folder, growth in changes))
                 for changes in runs]
        return sum(sorted(peaks)[-4:])

    memory = need({f"/g{group}" for group in range(10)}) // 2
    start = time.monotonic()
    plan = Plan("--at-once=4", f"-m{memory}", recordings=names)
    assert time.monotonic() - start < 10
    chosen = {row["FOLDER"] for row in plan.moved}
    assert memory * 0.8 < need(chosen) <= memory, plan.moved
    assert not plan.may_not_be_best()


run_tests(globals())
