#!/usr/bin/env python3
"""A group stays if its program renames or links something into its folder from another."""
import collections
import os
import random

from harness import (ARRIVE, PYTHON, Plan, expect, keep_recording, leave, path_of, record,
                     record_command, run, run_tests, set_scene, whole)

VIA_CACHE = "cp six t/a; cp forty cache/b; mv cache/b t/b; rm t/a t/b"


def test_a_whole_folder_that_gets_a_folder_or_scratch_or_an_input():
    for job in ("cp six t/a; rm t/a; mkdir out/shot; cp forty out/shot/f; mv out/shot t/shot",
                VIA_CACHE, "cp six t/a; rm t/a; mv out/scene t/scene"):
        set_scene()
        leave("out/scene", 40 << 20)
        record_command("sh", "-ec", job)
        for plan in Plan(whole("t"), "-m6M"), Plan(whole("t"), "-m6M", "--mixed"):
            expect((plan.row("(all)", "t"), plan.moved), ((1, "6.0 MiB", "6.0 MiB", ARRIVE), []))


def test_a_program_that_renames_its_own_scratch_into_another_folder():
    set_scene()
    record("""
        os.close(make("t/a", 6 << 20)); os.close(make("cache/b", 40 << 20))
        os.rename("cache/b", "t/b"); os.unlink("t/a"); os.unlink("t/b")
    """)
    small, large = Plan("-m6M"), Plan("-m64M")
    expect((small.row(PYTHON, "t")[-1], small.moved), (ARRIVE, []))
    expect(large.moved_groups(), {(PYTHON, "cache")})
    expect(large.summary[1], "That saves about 40.0 MiB of the 46.0 MiB of scratch traffic.")


def test_a_rename_inside_a_whole_folder_or_by_another_program():
    set_scene()
    record_command("sh", "-ec", "cp six t/a; cp four t/sub/b; mv t/sub/b t/b; rm t/a t/b")
    expect(Plan(whole("t"), "-m10M").row("(all)", "t"), (2, "10.0 MiB", "10.0 MiB", "moves"))
    record_command("sh", "-ec", VIA_CACHE)
    expect(Plan("-m6M").moved_groups(), {(path_of("cp"), "t")})


def test_an_input_that_one_run_renames_into_a_folder_does_not_keep_it_there_for_another():
    set_scene()
    record("os.rename('forty', 't/scene')")
    renaming = keep_recording("renaming")
    run("rm", "-r", "t", check=True)
    record("os.mkdir('t'); os.close(make('t/a', 6 << 20)); os.unlink('t/a'); os.rmdir('t')")
    queue = keep_recording("spilling"), renaming

    expect(Plan("-m6M", recordings=queue).row(PYTHON, "."), (1, "6.0 MiB", "6.0 MiB", "moves"))
    plan = Plan("-m6M", whole("t"), recordings=queue)
    expect((plan.row("(all)", "t")[-1], plan.moved), (ARRIVE, []))


def test_an_empty_folder_that_another_run_renames_to_be_a_groups():
    set_scene()
    os.rmdir("t/sub")
    record("os.close(make('t/a', 6 << 20)); os.unlink('t/a')")
    expect(Plan("-m6M").moved_groups(), {(PYTHON, "t")})
    spilling = keep_recording("spilling")

    record("os.rename('cache', 't')")
    plan = Plan("-m6M", "--mixed", recordings=[spilling, keep_recording("renaming")])
    expect((plan.row(PYTHON, "t")[-1], plan.moved), (ARRIVE, []))


FOLDERS = "a", "a/s", "a/s/deep", "ab", "b", "b/s"

# Each makes a thing at a path, or has it there before the job.
THINGS = {
    "scratch": "os.close(make({!r}, 1))",
    "input": "",
    "folder": "os.mkdir({!r})",
    "symlink": "os.symlink('nowhere', {!r})",
}

# Each has its program, or None if it fails.
MOVES = [
    (PYTHON, "os.rename({0!r}, {1!r})"),
    (PYTHON, "os.link({0!r}, {1!r}, follow_symlinks=False)"),
    (PYTHON, "os.mkfifo({1!r}); assert libc.renameat2(-100, b{1!r}, -100, b{0!r}, 2) == 0"),
    (path_of("mv"), "assert os.system('mv {0} {1}') == 0"),
    (path_of("ln"), "assert os.system('ln {0} {1}') == 0"),
    (None, "os.mkfifo({1!r}); assert libc.renameat2(-100, b{0!r}, -100, b{1!r}, 1) < 0"),
    (None, "os.mkfifo({1!r}); assert libc.link(b{0!r}, b{1!r}) < 0"),
]


def is_in_or_below(folder, top):
    return f"{folder}/".startswith(f"{top}/")


def test_a_drawn_job_holds_back_just_the_groups_that_get_something_from_another_folder():
    seen = collections.Counter()
    for seed in range(80):
        rng, arrivals = random.Random(seed), []
        run("sh", "-ec", f"rm -rf ./*; mkdir {' '.join(FOLDERS)}", check=True)
        lines = [f"os.close(nameless('{folder}/tile', 1))" for folder in FOLDERS]
        for number in range(rng.randint(1, 6)):
            thing, (program, move) = rng.choice(list(THINGS)), rng.choice(MOVES)
            source, target = rng.choices(FOLDERS, k=2)
            old, new = f"{source}/old{number}", f"{target}/new{number}"
            if thing == "folder" and program and ("link" in move or "ln" in move):
                continue
            if thing == "input":
                leave(old, 1)
            lines += [THINGS[thing].format(old), move.format(old, new)]
            if thing == "scratch":
                lines.append(f"os.system('rm -f {old} {new}')")
            if program and thing != "symlink":
                arrivals.append((program, source, target))
        gone = rng.choice([[], ["a/s/deep"], ["a/s", "a/s/deep", "b/s"]])
        lines.append(f"os.system('rm -rf {' '.join(gone)}')")
        record("\n".join(lines))

        for top in None, rng.choice(FOLDERS):
            def group(program, folder):
                if top and is_in_or_below(folder, top):
                    return "(all)", top
                while folder in gone:
                    folder = os.path.dirname(folder)
                return program, folder

            held = {group(program, target) for program, source, target in arrivals
                    if group(program, source) != group(program, target)}
            groups = {group(PYTHON, folder) for folder in FOLDERS}
            plan = Plan("-m64M", *[whole(top)] if top else [], *rng.choice([[], ["--mixed"]]))
            expect((seed, top, {it: plan.row(*it)[-1] for it in groups}),
                   (seed, top, {it: ARRIVE if it in held else "moves" for it in groups}))
            seen.update((it[0], it in held) for it in groups)
    assert len(seen) == 4 and min(seen.values()) >= 8, seen


# Each is given the input in/f, the folder in/d, descriptors for in and t, and a symlink `to` for t.
WAYS_TO_ARRIVE = [
    "os.rename('in/d/', 't/d//')",
    "os.rename('d', 'd', src_dir_fd=source, dst_dir_fd=t)",
    "os.chdir('in/d'); os.rename('../d', '../../to/d')",
    "os.rename('t/../in/f', 't/f')",
    "os.rename('in/f', 't/f'); os.rename('t/f', 'in/f')",
    "os.close(make('t/g')); assert libc.renameat2(t, b'g', source, b'f', 2) == 0; os.unlink('in/f')"
    "; os.unlink('t/g')",
    "os.symlink('../in/f', 't/s'); assert libc.linkat(t, b's', t, b'f', 0x400) == 0",
    "publish(os.open('in/f', 0))",
    "publish(os.open('in', os.O_TMPFILE | os.O_RDWR))",
    "os.rename('in', 't')",
    "assert libc.renameat2(-100, b't/', -100, b'in/', 2) == 0",
]

WAYS_TO_STAY_PUT = [
    "os.mkdir('t/d'); os.rename('t/d/', 'to/e/')",
    "os.mkdir('t/d'); os.chdir('t/d'); os.rename('../d', '../e')",
    "os.system('cp in/f t'); os.symlink('t/f', 's'); assert libc.linkat(-100, b's', t, b'g', 0x400) == 0"
    "; os.unlink('t/f'); os.unlink('t/g')",
    "publish(os.open('t', os.O_TMPFILE | os.O_RDWR))",
    "os.mkdir('t/d'); make('t/d/f'); os.rename('t/d/f', 't/f'); os.rmdir('t/d'); os.unlink('t/f')",
    "os.rename('t', 't')",
    "os.rename('in/f', 'f'); os.rename('in/d', 't2')",
    "os.mkfifo('in/pipe'); os.rename('in/pipe', 't/pipe')",
]


def test_a_folder_is_known_however_it_is_named():
    for way in WAYS_TO_ARRIVE + WAYS_TO_STAY_PUT:
        run("sh", "-ec", "rm -rf ./*; mkdir -p t in/d; echo > in/f; ln -s t to", check=True)
        record(f"""
            def publish(file):
                assert libc.linkat(-100, b"/proc/self/fd/%d" % file, t, b"f", 0x400) == 0
                os.unlink("t/f"); os.close(file)
            os.close(nameless("t/tile", 1)); source, t = os.open("in", 0), os.open("t", 0); {way}
        """)
        verdict = ARRIVE if way in WAYS_TO_ARRIVE else "moves"
        rows = Plan("-m64M").row(PYTHON, "t"), Plan("-m64M", whole("t")).row("(all)", "t")
        expect((way, [row[-1] for row in rows]), (way, [verdict] * 2))


def test_several_processes_rename_at_once_what_another_has_just_made():
    record("""
        for n in range(100): os.mkdir(f"{n}"); os.close(nameless(f"{n}/tile", 1))
        for first in 0, 1:
            if os.fork() == 0:
                for n in range(first, 100, 2):
                    while libc.rename(b"d%d" % n, b"%d/d" % n) < 0: pass
                os._exit(0)
        for n in range(100):
            os.mkdir(f"d{n}")
            while not os.path.exists(f"{n}/d"): pass
        os.wait(); os.wait()
    """)
    expect([row["WHY"] for row in Plan("-m64M").left], [ARRIVE] * 100)


run_tests(globals())
