#!/usr/bin/env python3
"""Plans queues of real jobs, and compares the plans for drawn ones with trying every choice."""
import collections
import itertools
import json
import os
import random

from harness import (HANDLES, OUTLIVES, PROGRAM, PYTHON, Plan, expect, keep_recording, path_of,
                     record, record_command, run, run_tests, set_scene)

MIB = 1 << 20


def test_real_jobs_that_share_their_folders():
    record("os.makedirs('tiles/part'); os.close(make('tiles/part/t', 20 << 20))\n"
           "os.unlink('tiles/part/t'); os.rmdir('tiles/part'); os.rmdir('tiles')")
    removing = keep_recording("removing")
    os.mkdir("tiles"), os.mkdir("cache")
    record("make('tiles/t', 6 << 20); make('cache/c', 2 << 20)\n"
           "os.unlink('tiles/t'); os.unlink('cache/c')")
    rendering = keep_recording("rendering")
    with open("source", "wb") as source:
        source.write(b"x" * MIB)
    record("subprocess.run(['cp', 'source', 'cache/db'], check=True); open('cache/db', 'a')")
    editing = keep_recording("editing")

    expect(Plan("-m", "64M", recordings=[removing]).groups(),
           {(PYTHON, "."): (1, "20.0 MiB", "20.0 MiB", "moves")})
    expect(Plan("-m", "8M", recordings=[rendering, removing]).groups(), {
        (PYTHON, "cache"): (1, "2.0 MiB", "2.0 MiB", "moves"),
        (PYTHON, "tiles"): (2, "20.0 MiB", "26.0 MiB", "too large by itself")})
    plan = Plan("--at-once", "2", "-m", "64M", "--mixed", recordings=[rendering, editing, rendering])
    expect(plan.groups(), {
        (PYTHON, "tiles"): (2, "12.0 MiB", "12.0 MiB", "moves"),
        (PYTHON, "cache"): (2, "4.0 MiB", "4.0 MiB", HANDLES),
        (path_of("cp"), "cache"): (1, "1.0 MiB", "0 B", OUTLIVES)})


def test_a_real_job_whose_programs_share_a_folder_that_it_removes():
    spill = os.path.abspath(os.fsdecode(b"sp\xffill"))
    with open("source", "wb") as source:
        source.write(b"x" * MIB)
    record_command("sh", "-ec", 'mkdir -p "$0/sub"; cp source "$0/a"; dd if=source of="$0/sub/b"; '
                                'rm -r "$0"; cp source kept', spill)

    expect([row["PROGRAM"] for row in Plan("-m", "2M").moved], [path_of("dd")])
    plan = Plan("-m", "2M", "--whole", spill)
    expect([(row["FILES"], row["PEAK"], row["PROGRAM"], row["FOLDER"])
            for row in plan.moved + plan.left],
           [("2", "2.0 MiB", "(all)", os.path.abspath("sp\ufffdill")),
            ("1", "1.0 MiB", path_of("cp"), os.getcwd())])
    expect([row["WHY"] for row in plan.left], [OUTLIVES])


EARLIER_RECORDING = """\
{"event":"started","command":["render","hall.scene"],"has_handlers":true}
{"event":"ended","at":2000000,"exit_code":0,"seal":{"line_count":2,"checksum":3215218063}}
"""


def test_only_an_earlier_versions_recording_gets_its_warning():
    set_scene()
    record_command("sh", "-ec", "cp six t/a; rm t/a")
    new = keep_recording("new")
    with open("old", "w") as old:
        old.write(EARLIER_RECORDING)

    plan = Plan("-m6M", recordings=[new, "old"])
    expect(plan.moved_groups(), {(path_of("cp"), "t")})
    expect(plan.heading[1:], [
        "Job old: render hall.scene (2.0 s)",
        "Warning: this recording is too old to show all that's renamed, replaced or mapped. "
        "Record it again."])
    expect([tuple(row.values()) for row in plan.runs],
           [("6.0 MiB", "6.0 MiB", new), ("0 B", "0 B", "old")])


# The model follows the rules' own words, and shares nothing with the program.

FOLDERS = "/p", "/p/a", "/p/a/b", "/p/ab"
File = collections.namedtuple("File", "place traffic lasts")


def upward(folder):
    return [folder] + (upward(os.path.dirname(folder)) if folder != "/" else [])


class DrawnRun:
    """A place is a program and a folder. `moments` has each file's size, at every moment."""

    def __init__(self, rng, name):
        def draw_place():
            return rng.choice(["r", "r", "s"]), rng.choice(FOLDERS)

        def emit(event, **fields):
            lines.append(json.dumps({"event": event, **fields}))

        self.name, self.files, self.handlers, self.moments = name, [], [], [{}]
        self.gone = rng.choice([[], [], ["/p/a/b"], ["/p/a", "/p/a/b"], FOLDERS[1:]])
        lines, sizes = [], {}
        emit("started", command=["render"], has_handlers=True, has_arrivals=True)
        while len(self.files) < 3 or any(not self.files[number].lasts for number in sizes):
            step = rng.choice(["make", "resize", "resize", "handle", "remove"]) if sizes else "make"
            number = rng.choice(list(sizes) or [None])
            if step == "make" and len(self.files) < 4:
                number = len(self.files)
                file = File(draw_place(), rng.randrange(9) * MIB, rng.random() < 0.15)
                self.files.append(file)
                emit("made", file=number, at=0, name="f", is_in_memory=False,
                     origin=dict(zip(("program", "folder"), file.place)))
                emit("used", file=number, usage={"bytes_written": file.traffic})
                step = "resize"
            if step == "resize":
                sizes[number] = rng.randrange(1, 9) * MIB
                emit("resized", file=number, size=sizes[number])
            elif step == "handle":
                self.handlers.append((self.files[number], place := draw_place()))
                emit("handled", file=number, by=dict(zip(("program", "folder"), place)))
            elif step == "remove" and not self.files[number].lasts:
                del sizes[number]
                emit("gone", file=number, at=0)
            self.moments.append(dict(sizes))
        self.arrivals = [(rng.choice(FOLDERS), draw_place()) for _ in range(rng.choice([0, 0, 1]))]
        for source, place in self.arrivals:
            emit("arrived", by=dict(zip(("program", "folder"), place)), **{"from": source})
        for folder in self.gone:
            emit("folder_gone", folder=folder, within=self.group(("", folder), ())[1])
        emit("ended", at=0, exit_code=0)
        with open(name, "w") as out:
            print(*lines, sep="\n", file=out)

    def group(self, place, still_there):
        program, folder = place
        return program, next(it for it in upward(folder) if it not in self.gone or it in still_there)


class Model:
    def __init__(self, runs, at_once, whole):
        def group(job, place):
            return ("(all)", whole) if whole in upward(place[1]) else job.group(place, there)

        self.runs, self.at_once = runs, at_once
        there = {job.group(file.place, ())[1] for job in runs for file in job.files}
        there |= {job.group(place, ())[1] for job in runs for _, place in job.handlers}
        self.groups_of = {job: [group(job, file.place) for file in job.files] for job in runs}
        self.files = [pair for job in runs for pair in zip(self.groups_of[job], job.files)]
        self.groups = sorted({group for group, _ in self.files})
        self.mixed = {group for group, file in self.files if file.lasts}
        self.handling = {group(job, place) for job in runs for file, place in job.handlers
                         if file.lasts and group(job, place) != group(job, file.place)}
        self.receiving = {group(job, place) for job in runs for source, place in job.arrivals
                          if group(job, place) != group(job, (place[0], source))}

    def spaces(self, job, choice):
        return [sum(size for number, size in sizes.items() if self.groups_of[job][number] in choice)
                for sizes in job.moments]

    def need(self, choice):
        """Each run is waiting, finished, or running and at any of its moments."""
        spaces = [self.spaces(job, choice) for job in self.runs]
        states = [{(0, 0), (0, own[-1])} | {(1, space) for space in own} for own in spaces]
        return max(sum(space for _, space in timing) for timing in itertools.product(*states)
                   if sum(running for running, _ in timing) <= self.at_once)

    def saving(self, runs, choice):
        return sum(file.traffic for job in runs for group, file in zip(self.groups_of[job], job.files)
                   if group in choice and not file.lasts)


def shown(size):
    return f"{size / MIB} MiB" if size else "0 B"


def check_drawn_queues(seeds, wholes):
    """Returns how often each outcome was seen, for the group `(all)` if there's a whole folder."""
    seen = collections.Counter()
    for seed in seeds:
        rng = random.Random(seed)
        runs = rng.choices([DrawnRun(rng, name) for name in "xyz"], k=rng.randint(2, 3))
        at_once, memory, mixed = rng.randint(1, len(runs)), rng.randint(4, 30), rng.random() < 0.5
        whole = rng.choice(wholes)
        model = Model(runs, at_once, whole)
        names = [job.name for job in runs]
        options = [f"--at-once={at_once}", f"-m{memory}M", *["--mixed"] * mixed,
                   *[f"--whole={whole}"] * bool(whole)]
        if whole and ("(all)", whole) not in model.groups:
            refusal = run(PROGRAM, "plan", *names, *options)
            expect((refusal.returncode, refusal.stdout), (2, b""))
            seen["refused"] += 1
            continue

        plan = Plan(*options, recordings=names)
        moved, left, summary = plan.moved, plan.left, plan.summary
        expect(len(moved + left), len(model.groups))
        expect({(row["PROGRAM"], row["FOLDER"]): (row["FILES"], row["PEAK"], row["TRAFFIC"])
                for row in moved + left},
               {group: (str(sum(own == group for own, _ in model.files)), shown(model.need([group])),
                        shown(model.saving(runs, [group]))) for group in model.groups})

        chosen = {(row["PROGRAM"], row["FOLDER"]) for row in moved}
        allowed = set(model.groups) - model.handling - model.receiving
        allowed -= set() if mixed else model.mixed
        assert chosen <= allowed and model.need(chosen) <= memory * MIB, seed
        for count in range(len(allowed) + 1):
            for other in itertools.combinations(allowed, count):
                if model.saving(runs, other) > model.saving(runs, chosen):
                    assert model.need(other) > memory * MIB, (seed, other)

        expect([tuple(row.values()) for row in plan.runs],
               [(shown(max(model.spaces(job, chosen))), shown(model.saving([job], chosen)), job.name)
                for job in runs if chosen])
        expect(summary[:2], [
            f"With up to {at_once} running at once, they need {shown(model.need(chosen))} "
            f"of the {memory}.0 MiB allowed.",
            f"That saves about {shown(model.saving(runs, chosen))} "
            f"of the {shown(model.saving(runs, model.groups))} of scratch traffic.",
        ] if chosen else [f"Nothing is worth moving into {memory}.0 MiB of memory."])
        if whole:
            seen.update(row.get("WHY", "moves") for row in moved + left if row["PROGRAM"] == "(all)")
        else:
            seen.update([row["WHY"] for row in left] + ["copy out"] * bool(summary[2:]))
    return seen


def test_drawn_queues_get_the_best_plan_that_fits_any_timing():
    seen = check_drawn_queues(range(300), [None])
    assert len(seen) == 8 and min(seen.values()) >= 10, seen


def test_drawn_queues_with_a_whole_folder():
    seen = check_drawn_queues(range(300, 900), ["/", *FOLDERS, *FOLDERS[1:]])
    assert len(seen) == 9 and min(seen.values()) >= 10, seen


run_tests(globals())
