"""Helpers for the scripts that record real jobs with the built program."""
import ctypes
import json
import os
import re
import shutil
import signal
import subprocess
import sys
import tempfile
import textwrap


def path_of(program):
    return os.path.realpath(shutil.which(program))


PROGRAM = os.environ["PROGRAM"]
PYTHON, SHELL = path_of(sys.executable), path_of("sh")
FAULTS = os.path.abspath("faults.so")

ARRIVE = "files arrive from another folder"
HANDLES = "it handles another group's lasting work"
MIXED = "some of its files outlive the job (see --mixed)"
OUTLIVES = "its files outlive the job"


def expect(actual, expected):
    assert actual == expected, f"expected {expected!r}, but got {actual!r}"


def run(*command, **options):
    return subprocess.run(command, capture_output=True, timeout=240, **options)


def recorder(*command):
    return [PROGRAM, "record", "-o", "../recording", "--", *command]


def start(script, blocked=(), leave_group=os.setsid):
    """Starts recording a shell script, and returns once it has printed a line."""
    def set_up():
        leave_group()
        for number in signal.SIGINT, signal.SIGHUP:
            signal.signal(number, signal.SIG_DFL)
        signal.pthread_sigmask(signal.SIG_BLOCK, blocked)

    process = subprocess.Popen(recorder("sh", "-c", script), stdin=subprocess.PIPE,
                               stdout=subprocess.PIPE, bufsize=0, preexec_fn=set_up)
    return process, process.stdout.readline()


# Begins each job that's written in Python. mark() shows in the recording how far the job has got.
PRELUDE = """
import ctypes, mmap, os, resource, signal, socket, subprocess, threading
libc = ctypes.CDLL(None)

def make(name, size=0):
    descriptor = os.open(name, os.O_RDWR | os.O_CREAT)
    os.write(descriptor, bytes(size))
    return descriptor

def nameless(name, size=0):
    descriptor = make(name)
    os.unlink(name)
    os.write(descriptor, bytes(size))
    return descriptor

def mark(name):
    os.close(make("mark " + name))

# Leaves a thread waiting in a call that will add 5 bytes to a file. Returns a way to finish it.
def start_call(descriptor):
    out, into = os.pipe()
    thread = threading.Thread(target=os.splice, args=(out, descriptor, 5)); thread.start()
    def state(name): return open(f"/proc/self/task/{thread.native_id}/{name}").read()
    while not (state("syscall").startswith("275 ") and ") S " in state("stat")): pass
    return lambda: (os.write(into, bytes(5)), thread.join())
"""


def python_job(script):
    return sys.executable, "-BSc", PRELUDE + textwrap.dedent(script)


class Recording:
    """`story` lists files' births and ends, and the job's marks, in order."""

    def __init__(self):
        with open("../recording") as lines:
            self.events = [json.loads(line) for line in lines]
        self.gaps = [event["gap"] for event in self.events if event["event"] == "missed"]
        self.files, self.story, self.peak = [], [], 0
        total = 0
        for event in self.events:
            kind = event["event"]
            if kind == "made":
                self.files.append({**event, **event["origin"], "sizes": [0], "is_gone": False})
                self.story.append(event["name"])
            elif kind == "used":
                self.files[event["file"]].update(event["usage"])
            elif kind in ("resized", "gone"):
                file = self.files[event["file"]]
                total += event.get("size", 0) - file["sizes"][-1]
                self.peak = max(self.peak, total)
                file["sizes"].append(event.get("size", 0))
                if kind == "gone":
                    file["is_gone"] = True
                    self.story.append(f"{file['name']} gone")

    def file(self, name):
        [file] = [file for file in self.files if file["name"] == name]
        return file


def record_command(*command, gaps=(), **options):
    """Expects the recording to have just these gaps, unless they're None."""
    result = run(*recorder(*command), **options)
    assert result.returncode == 0, result.stderr
    recording = Recording()
    if gaps is not None:
        expect(recording.gaps, list(gaps))
    return recording


def record(script, gaps=(), **options):
    return record_command(*python_job(script), gaps=gaps, **options)


def record_with(fault, script, gaps=(), **options):
    """Records a job on a kernel that seems to have some of the faults in faults.c."""
    if not os.path.exists(FAULTS):
        source = f"{os.path.dirname(__file__)}/faults.c"
        run("cc", "-shared", "-fPIC", "-o", FAULTS, source, check=True)
    return record(script, gaps, env={**os.environ, "LD_PRELOAD": FAULTS, "FAULT": fault}, **options)


def leave(name, size):
    """Makes a file before the job starts, as an earlier run would have."""
    with open(name, "wb") as file:
        file.write(bytes(size))


def set_scene():
    """Clears the job's folder, and makes its usual folders, and text files of 4, 6 and 40 MiB."""
    run("sh", "-ec", "rm -rf ./*; mkdir -p t/sub cache out; yes | head -c 40M > forty; "
                     "head -c 6M forty > six; head -c 4M forty > four", check=True)


def keep_recording(name):
    """Saves the latest recording from being replaced by the next, and returns its path."""
    os.rename("../recording", f"../{name}")
    return f"../{name}"


def ask(command, *options, recordings=("../recording",)):
    """Returns the paragraphs that a command prints about the recordings, as lists of lines."""
    output = run(PROGRAM, command, *recordings, *options, check=True).stdout.decode()
    return [paragraph.splitlines() for paragraph in output.split("\n\n")]


def table(lines):
    headings, *rows = [re.split(" {2,}", line.strip()) for line in lines]
    return [dict(zip(headings, row)) for row in rows]


def report(*options):
    return table(ask("report", *options)[1])


def whole(folder):
    return f"--whole={os.path.abspath(folder)}"


class Plan:
    """What `plan` prints: the lines of its `heading`, the rows of the groups that are `moved` and
    `left`, those of the `runs` if it's a queue, and the lines of its `summary`."""

    def __init__(self, *options, recordings=("../recording",)):
        self.heading, *tables, self.summary = ask("plan", *options, recordings=recordings)
        rows = {title: table(lines) for title, *lines in tables}
        self.moved, self.left = rows.get("Move into memory:", []), rows.get("Leave in place:", [])
        self.runs = rows.get("Each run:", [])

    def groups(self):
        """Returns the files, peak and traffic of each program and folder, and its reason to stay or
        "moves". The folders are relative."""
        rows = self.moved + self.left
        groups = {(row["PROGRAM"], os.path.relpath(row["FOLDER"])):
                  (int(row["FILES"]), row["PEAK"], row["TRAFFIC"], row.get("WHY", "moves"))
                  for row in rows}
        expect(len(groups), len(rows))
        expect([row["FOLDER"] for row in rows], [os.path.abspath(folder) for _, folder in groups])
        return groups

    def row(self, program, folder):
        return self.groups()[program, folder]

    def verdicts(self):
        """Returns each group's program, folder, count of files, and reason to stay or "moves"."""
        return {(*group, files, verdict) for group, (files, _, _, verdict) in self.groups().items()}

    def may_not_be_best(self):
        return any("another may save more" in line for line in self.summary)

    def moved_groups(self):
        return {(row["PROGRAM"], os.path.relpath(row["FOLDER"])) for row in self.moved}


def skip(reason):
    """Ends a script that can't run on this machine."""
    with open(os.environ["SKIP_FILE"], "w") as file:
        file.write(reason)
    sys.exit()


def drop_capabilities():
    """A student isn't root, so the programs that we start mustn't have root's powers either."""
    capbset_drop = 24
    for capability in range(64):
        ctypes.CDLL(None).prctl(capbset_drop, ctypes.c_long(capability))


def run_tests(names):
    """Runs each function whose name begins with test_, in an empty folder of its own."""
    drop_capabilities()
    top = os.getcwd()
    for name, test in list(names.items()):
        if name.startswith("test_"):
            print(name, file=sys.stderr, flush=True)
            with tempfile.TemporaryDirectory(dir=top) as folder:
                os.mkdir(f"{folder}/work")
                os.chdir(f"{folder}/work")
                test()
                os.chdir(top)
