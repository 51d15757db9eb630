"""Draws jobs at random, and says what should be recorded of them."""
import dataclasses
import glob
import os
import random
import shutil
import sys

from harness import PYTHON, SHELL, leave, record

PATHS = [f"{folder}/{name}" for folder in "ab" for name in "xyz"]
SIZES = [0, 100, 4096, 10000]


def pages(length):
    return -(-length // 4096) * 4096


@dataclasses.dataclass(eq=False)
class File:
    length: int = 0
    origin: tuple = None  # the program, folder and name, once it's the job's
    largest: int = 0
    written: int = 0
    read: int = 0
    mapped: int = 0  # These jobs only map from a file's start, and this is how far.
    # Each program and folder that has opened it for writing, renamed it or linked it.
    handlers: set = dataclasses.field(default_factory=set)
    # The group of each file that it has replaced, or that those had.
    replaced: set = dataclasses.field(default_factory=set)

    def note_handler(self, program, path):
        self.handlers.add((program, os.path.dirname(os.path.abspath(path))))

    def replace(self, other):
        self.replaced |= other.replaced | ({other.origin[:2]} if other.origin else set())

    def append(self, size):
        self.length += size
        self.written += size


class Job:
    """Draws a job's `lines` of Python, and is a plain model of what README.md says of its files."""

    def __init__(self, seed, kinds, step_counts=(3, 20)):
        self.rng, self.lines = random.Random(seed), []
        self.names, self.descriptors = {}, {}
        self.files, self.moments = [], []
        self.receivers = set()  # the groups that get a file from another folder
        for folder in "ab":
            shutil.rmtree(folder, ignore_errors=True)
            os.mkdir(folder)
        for path in self.rng.sample(PATHS, self.rng.randint(4, 6)):
            self.names[path] = File(self.rng.choice(SIZES))
            leave(path, self.names[path].length)
        for _ in range(self.rng.randint(*step_counts)):
            self.take_step(self.rng.choice(kinds))
        print(f"  seed {seed}: {'; '.join(self.lines)}", file=sys.stderr)

    def record(self):
        return record("\n".join(self.lines))

    def take_step(self, kind):
        kind(self, self.rng.choice(PATHS), self.rng.choice(SIZES))
        self.note_moment()

    def held(self):
        return [*self.names.values(), *(file for file, _ in self.descriptors.values())]

    def note_moment(self):
        held = self.held()
        self.moments.append({file: pages(file.length) for file in self.files if file in held})
        for file in self.files:
            file.largest = max(file.largest, file.length)

    def peak(self, groups):
        return max(sum(space for file, space in moment.items() if file.origin[:2] in groups)
                   for moment in self.moments)

    def open_for_writing(self, program, path):
        file = self.names.setdefault(path, File())
        file.note_handler(program, path)
        if file.origin is None:
            file.origin = (program, *os.path.split(os.path.abspath(path)))
            file.written = file.read = file.mapped = 0
            self.files.append(file)
        return file

    def note_new_name(self, source, target):
        self.names[target].note_handler(PYTHON, target)
        if os.path.dirname(source) != os.path.dirname(target):
            self.receivers.add((PYTHON, os.path.dirname(os.path.abspath(target))))

    def descriptor(self, *modes):
        """Draws one that's open in one of these modes, and returns its variable and its file."""
        found = [(name, file) for name, (file, mode) in self.descriptors.items() if mode in modes]
        return self.rng.choice(found) if found else (None, None)

    # The kinds of step. Each does nothing if it has nothing to work on.

    def open(self, path, _):
        mode = flags = self.rng.choice(["os.O_RDONLY", "os.O_WRONLY", "os.O_RDWR"])
        if mode != "os.O_RDONLY":
            file = self.open_for_writing(PYTHON, path)
            flags += " | os.O_CREAT"
            if self.rng.random() < 0.2:
                flags, file.length = flags + " | os.O_TRUNC", 0
        if path in self.names:
            name = f"d{len(self.lines)}"
            self.descriptors[name] = self.names[path], mode
            self.lines.append(f"{name} = os.open({path!r}, {flags})")

    def close(self, *_):
        name, _ = self.descriptor("os.O_RDONLY", "os.O_WRONLY", "os.O_RDWR")
        if name:
            del self.descriptors[name]
            self.lines.append(f"os.close({name})")

    def write(self, _, size):
        name, file = self.descriptor("os.O_WRONLY", "os.O_RDWR")
        if name and size:
            offset = self.rng.choice([0, file.length])
            file.length, file.written = max(file.length, offset + size), file.written + size
            self.lines.append(f"os.pwrite({name}, b'x' * {size}, {offset})")

    def resize(self, _, size):
        name, file = self.descriptor("os.O_WRONLY", "os.O_RDWR")
        if name:
            file.length = size
            self.lines.append(f"os.ftruncate({name}, {size})")

    def read(self, _, size):
        name, file = self.descriptor("os.O_RDONLY", "os.O_RDWR")
        if name:
            file.read += min(size, file.length)
            self.lines.append(f"os.pread({name}, {size}, 0)")

    def map(self, *_):
        name, file = self.descriptor("os.O_RDONLY", "os.O_RDWR")
        if name and file.length:
            file.mapped = max(file.mapped, file.length)
            self.lines.append(f"mmap.mmap({name}, 0, prot=mmap.PROT_READ).close()")

    def remove(self, path, _):
        if self.names.pop(path, None):
            self.lines.append(f"os.unlink({path!r})")

    def append(self, path, size):
        self.open_for_writing(PYTHON, path).append(size)
        self.lines.append(f"open({path!r}, 'ab').write(b'x' * {size})")

    def use_scratch(self, path, size):
        self.open_for_writing(PYTHON, f"{path}.tmp").append(size)
        self.note_moment()
        del self.names[f"{path}.tmp"]
        self.lines.append(f"os.close(make('{path}.tmp', {size})); os.unlink('{path}.tmp')")

    def rename(self, path, _):
        target = self.rng.choice(PATHS)
        if path in self.names and self.names[path] is not self.names.get(target):
            if target in self.names:
                self.names[path].replace(self.names[target])
            self.names[target] = self.names.pop(path)
            self.note_new_name(path, target)
            self.lines.append(f"os.rename({path!r}, {target!r})")

    def exchange(self, path, _):
        target = self.rng.choice(PATHS)
        first, second = self.names.get(path), self.names.get(target)
        if first and second and first is not second:
            first.replace(second)
            second.replace(first)
            self.names[path], self.names[target] = second, first
            self.note_new_name(path, target)
            self.note_new_name(target, path)
            self.lines.append(f"assert libc.renameat2(-100, b{path!r}, -100, b{target!r}, 2) == 0")

    def rewrite(self, path, size):
        """One of two programs writes a new version, which a third renames into place."""
        self.rng.choice([self.append, self.append_by_shell])(f"{path}.new", size)
        if path in self.names:
            self.names[f"{path}.new"].replace(self.names[path])
        self.names[path] = self.names.pop(f"{path}.new")
        self.lines.append(f"os.system('mv {path}.new {path}')")

    def link(self, path, _):
        target = self.rng.choice(PATHS)
        if path in self.names and target not in self.names:
            self.names[target] = self.names[path]
            self.note_new_name(path, target)
            self.lines.append(f"os.link({path!r}, {target!r})")

    def append_by_shell(self, path, size):
        self.open_for_writing(SHELL, path).append(size)
        self.lines.append(f"os.system(\"printf %{size}s '' >> {path}\")")

    def use_scratch_by_shell(self, path, size):
        self.append_by_shell(f"{path}.tmp", size)
        self.note_moment()
        self.remove(f"{path}.tmp", size)


# With only these steps, each folder is one group, and its files stay in it.
IN_PLACE = [Job.open, Job.open, Job.open, Job.close, Job.write, Job.write, Job.resize, Job.read,
            Job.map, Job.remove, Job.append, Job.use_scratch, Job.use_scratch]
EVERY_KIND = IN_PLACE + [Job.rename, Job.link, Job.append_by_shell]

# These pass files between groups, and give each group scratch files that would be worth moving.
HANDING_ON = [Job.append, Job.append_by_shell, Job.rename, Job.rename, Job.link, Job.remove,
              Job.use_scratch, Job.use_scratch_by_shell]

# These often put one file in another's place, whether or not either is the job's.
REPLACING = [Job.append_by_shell, Job.rewrite, Job.rewrite, Job.rename, Job.rename, Job.exchange,
             Job.link, Job.remove, Job.remove]


def contents():
    return {os.path.abspath(path): open(path, "rb").read() for path in glob.glob("*/*")}
