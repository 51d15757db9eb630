#!/usr/bin/env python3
"""Lasting work holds back each group that writes to it, renames it, links it or gives way to it."""
import collections
import os
import shutil

from harness import (ARRIVE, HANDLES, MIXED, OUTLIVES, PYTHON, Plan, expect, path_of, record,
                     record_command, run, run_tests, skip)
from model import HANDING_ON, REPLACING, Job

# Leaves scratch traffic in out, and a finished frame in work.
RENDER = """
os.makedirs("out", exist_ok=True); os.makedirs("work", exist_ok=True)
os.close(make("out/tile", 1 << 20)); os.unlink("out/tile"); os.close(make("work/f", 1 << 20))
"""


def expect_verdicts(*expected):
    for plan in Plan("-m64M"), Plan("-m64M", "--mixed"):
        expect(plan.verdicts(), set(expected))


def test_a_frame_that_is_renamed_or_linked_into_a_folder():
    for publish in ("os.rename('work/f', 'out/f')",
                    "os.link('work/f', 'out/f'); os.unlink('work/f')"):
        record(RENDER + publish)
        expect_verdicts((PYTHON, "work", 1, OUTLIVES), (PYTHON, "out", 1, HANDLES))
        os.unlink("out/f")

        record(RENDER + publish + "; os.unlink('out/f')")
        expect_verdicts((PYTHON, "work", 1, "moves"), (PYTHON, "out", 1, ARRIVE))
        expect(Plan("--memory", "64M").summary, [
            "Together they peak at 1.0 MiB of the 64.0 MiB allowed.",
            "That saves about 1.0 MiB of the 2.0 MiB of scratch traffic.",
        ])


def test_a_frame_that_another_program_renames():
    record(RENDER + "subprocess.run(['mv', 'work/f', 'out/f'], check=True)")
    expect_verdicts((PYTHON, "work", 1, OUTLIVES), (PYTHON, "out", 1, "moves"))
    expect(Plan("--memory", "64M").summary[1],
           "That saves about 1.0 MiB of the 1.0 MiB of scratch traffic.")


def test_output_through_an_inherited_descriptor():
    run("sh", "-c", "seq 300000 > n", check=True)
    record_command("sh", "-c", "sort -r -S 1M -T . n > sorted")
    expect([row["PROGRAM"] for row in Plan("--memory", "64M").moved], [path_of("sort")])


def test_a_drawn_job_holds_back_just_the_groups_that_handle_its_lasting_work():
    counts = collections.Counter()
    for seed, kinds in enumerate([HANDING_ON] * 100 + [REPLACING] * 80):
        job = Job(seed, kinds)
        job.record()
        lasting = [file for file in job.files if file in job.names.values()]
        expected = {}
        for group in {file.origin[:2] for file in job.files}:
            own = [file for file in job.files if file.origin[:2] == group]
            if all(file in lasting for file in own):
                verdict = OUTLIVES
            elif any(group in file.handlers and file not in own for file in lasting):
                verdict = HANDLES
            elif any(group in file.replaced and file not in own for file in job.names.values()):
                verdict = HANDLES
                counts["replaced"] += 1
            elif group in job.receivers:
                verdict = ARRIVE
            elif not any(file.written for file in own if file not in lasting):
                verdict = "no traffic to save"
            else:
                verdict = MIXED if any(file in lasting for file in own) else "moves"
            expected[group[0], os.path.relpath(group[1]), len(own)] = verdict

        expect({row[:3]: row[3] for row in Plan("-m64M").verdicts()}, expected)
        expect({row[:3]: row[3] for row in Plan("-m64M", "--mixed").verdicts()},
               {group: verdict.replace(MIXED, "moves") for group, verdict in expected.items()})
        counts.update(expected.values())
    outcomes = OUTLIVES, HANDLES, "replaced", ARRIVE, MIXED, "moves"
    assert min(counts[outcome] for outcome in outcomes) >= 10, counts


# Each is given the lasting file work/f, descriptors for work and out, and a symlink `to` for out.
WAYS_TO_HANDLE = [
    "os.rename('f', 'f', src_dir_fd=work, dst_dir_fd=out)",
    "os.rename('work/f', os.path.abspath('out/f'))",
    "os.rename('work/f', 'to/f')",
    "os.rename('work/f', 'work/../out/./f')",
    "os.rename('work/f', f'/proc/self/fd/{out}/f')",
    "os.chdir('out'); os.rename('../work/f', 'f')",
    "os.rename('work/f', 'out/f'); os.rename('out/f', 'work/f')",
    "os.mkdir('out/d'); os.rename('work/f', 'out/d/f'); os.link('out/d/f', 'f'); "
    "os.unlink('out/d/f'); os.rmdir('out/d')",
    "assert libc.renameat2(work, b'f', out, b'f', 1) == 0",  # RENAME_NOREPLACE
    "os.mkfifo('out/g'); assert libc.renameat2(work, b'f', out, b'g', 2) == 0",  # RENAME_EXCHANGE
    "os.mkfifo('out/g'); assert libc.renameat2(out, b'g', work, b'f', 2) == 0",
    "os.link('f', 'f', src_dir_fd=work, dst_dir_fd=out)",
    "os.symlink('work/f', 's'); assert libc.linkat(-100, b's', out, b'f', 0x400) == 0",  # follows
    "assert libc.linkat(-100, b'/dev/fd/%d' % os.open('work/f', 0), out, b'f', 0x400) == 0",
    "os.system('mv work/f out'); os.open('out/f', os.O_WRONLY)",
    "os.system('ln work/f out'); os.open('to/f', os.O_RDWR)",
    "os.system('mv work/f out'); os.symlink('out/f', 's'); libc.creat(b's', 0o600)",
    "os.system('mv work/f out'); os.open('/dev/fd/%d' % os.open('out/f', 0), os.O_WRONLY)",
]

WAYS_TO_LEAVE_ALONE = [
    "os.system('mv work/f out'); os.open('out/f', os.O_RDONLY)",
    "a = make('work/f'); os.system('mv work/f out'); os.write(a, b'.'); os.ftruncate(a, 0)",
    "os.symlink('../work/f', 's'); os.rename('s', 'work/s'); os.rename('work/s', 'out/s')",
    "os.symlink('work/f', 's'); assert libc.link(b's', b'out/s') == 0",
    "os.symlink('work/f', 's'); assert libc.linkat(-100, b's', out, b's', 0) == 0",
    "os.system('ln work/f out'); assert libc.link(b'work/f', b'out/f') < 0",
    "os.mkdir('out/f'); assert libc.rename(b'work/f', b'out/f') < 0",
]


def test_each_way_to_handle_a_file_holds_a_group_back_and_nothing_else_does():
    for way in WAYS_TO_HANDLE + WAYS_TO_LEAVE_ALONE:
        run("sh", "-c", "rm -rf ./*; ln -s out to", check=True)
        record(RENDER + f"work, out = os.open('work', 0), os.open('out', 0); {way}")
        verdict = HANDLES if way in WAYS_TO_HANDLE else "moves"
        assert (PYTHON, "out", 1, verdict) in Plan("-m64M", "--mixed").verdicts(), way


def test_renaming_a_folder_is_not_handling_the_files_in_it():
    record(RENDER + "os.rename('work', 'out/work')")
    expect_verdicts((PYTHON, ".", 1, OUTLIVES), (PYTHON, "out", 1, ARRIVE))


def test_a_file_is_renamed_as_soon_as_another_process_has_made_it():
    record("""
        for n in range(100): os.mkdir(f"{n}"); os.close(nameless(f"{n}/tile", 1))
        if os.fork() == 0:
            for n in range(100):
                while libc.rename(b"f%d" % n, b"%d/f" % n) < 0: pass
            os._exit(0)
        for n in range(100):
            os.close(make(f"f{n}"))
            while not os.path.exists(f"{n}/f"): pass
        os.wait()
    """)
    expect(Plan("--memory", "64M").moved, [])


def test_a_database_that_one_program_copies_and_another_edits():
    if not shutil.which("sqlite3"):
        skip("there's no sqlite3 for the last test")
    os.mkdir("proj")
    run("sqlite3", "template", "create table shots (n); insert into shots values (1), (2)", check=True)
    job = "cp template proj/db; sqlite3 proj/db 'update shots set n = n + 1'"
    cp, sqlite = path_of("cp"), path_of("sqlite3")

    record_command("sh", "-c", job)
    expect_verdicts((cp, "proj", 1, OUTLIVES), (sqlite, "proj", 1, HANDLES))
    record_command("sh", "-c", job + "; rm proj/db")
    expect_verdicts((cp, "proj", 1, "moves"), (sqlite, "proj", 1, "moves"))


run_tests(globals())
