#!/usr/bin/env python3
"""Each byte of a file that's ever mapped counts once as traffic."""
import random

from harness import PYTHON, Plan, expect, leave, record, record_with, report, run_tests, set_scene


def test_a_mapping_that_grows():
    set_scene()
    record("""
        a = make("t/a"); os.ftruncate(a, 4096)
        mapping = mmap.mmap(a, 4096); mapping.resize(64 << 20); mapping[:] = bytes(64 << 20)
        make("cache/b", 1 << 20); os.unlink("t/a"); os.unlink("cache/b")
    """)
    plan = Plan("-m64M")
    expect(plan.moved_groups(), {(PYTHON, "t")})
    expect(plan.summary[1], "That saves about 64.0 MiB of the 65.0 MiB of scratch traffic.")


def test_mappings_that_overlap():
    for spans, traffic in (([(0, 1)] * 64, "1.0 MiB"), ([(at, 1) for at in range(64)], "64.0 MiB"),
                           ([(0, 2), (1, 2)], "3.0 MiB")):
        record(f"""
            a = nameless("a"); os.ftruncate(a, 64 << 20)
            for at, size in {spans}: mmap.mmap(a, size << 20, offset=at << 20).close()
        """)
        expect(Plan("-m64M").row(PYTHON, ".")[2], traffic)


PAGE = 4096

HELPERS = """
libc.mmap.restype = libc.mremap.restype = ctypes.c_long
def call(function, *arguments): return function(*map(ctypes.c_long, arguments))
def done(function, *arguments):
    assert (result := call(function, *arguments)) != -1
    return result
"""


class MappingJob:
    """Draws a job that maps two files, an input and plain memory. Notes each byte that it maps."""

    def __init__(self, seed):
        self.rng, self.mappings = random.Random(seed), []
        self.largest, self.mapped = {"a": 0, "b": 0}, {"a": set(), "b": set()}
        self.lines = [HELPERS, "a, b, scene = make('a'), nameless('b'), os.open('scene', os.O_RDONLY)"]
        steps = [self.resize, self.map, self.map, self.remap, self.remap, self.duplicate, self.unmap,
                 self.rearrange, self.fail, self.remap_in_child]
        for _ in range(self.rng.randint(5, 25)):
            self.rng.choice(steps if self.mappings else steps[:3])(f"m{len(self.lines)}")
        self.lines.append("os.close(a); os.close(b); os.unlink('a')")

    def size(self):
        return self.rng.randint(1, 5) * PAGE - self.rng.choice([0, 0, 100])

    def cover(self, file, offset, size):
        self.mapped.get(file, set()).update(range(offset, offset + size))

    def take_tail(self):
        """Returns the address, file, offset and size of a mapping from one of its pages on."""
        name, file, offset, size = self.mappings.pop(self.rng.randrange(len(self.mappings)))
        skipped = self.rng.randrange(0, size, PAGE)
        return f"{name} + {skipped}", file, offset + skipped, size - skipped

    def resize(self, _):
        file, length = self.rng.choice("ab"), self.rng.randrange(30 * PAGE)
        self.largest[file] = max(self.largest[file], length)
        self.lines.append(f"os.ftruncate({file}, {length})")

    def map(self, name):
        file, size = self.rng.choice(["a", "a", "b", "b", "scene", "-1"]), self.size()
        offset, flags = (0, 0x21) if file == "-1" else (self.rng.randrange(30) * PAGE, 1)
        self.cover(file, offset, size)
        self.mappings.append((name, file, offset, size))
        self.lines.append(f"{name} = done(libc.mmap, 0, {size}, 1, {flags}, {file}, {offset})")

    def remap(self, name, keeps_old=False):
        (address, file, offset, old), size = self.take_tail(), self.size()
        self.cover(file, offset, size if keeps_old or size > old else 0)
        self.mappings.append((name, file, offset, size))
        self.lines.append(f"{name} = done(libc.mremap, {address}, {0 if keeps_old else old}, {size}, 1)")

    def duplicate(self, name):
        self.remap(name, keeps_old=True)

    def remap_in_child(self, name):
        self.remap(name)
        self.mappings.pop()
        self.lines[-1] = f"if os.fork() == 0: {self.lines[-1]}; os._exit(0)\nassert os.wait()[1] == 0"

    def rearrange(self, _):
        (address, file, _, _), page = self.take_tail(), self.rng.randrange(30)
        if file in self.mapped:
            self.cover(file, page * PAGE, PAGE)
            self.lines.append(f"done(libc.remap_file_pages, {address}, {PAGE}, 0, {page}, 0)")

    def unmap(self, _):
        address, _, _, size = self.take_tail()
        self.lines.append(f"done(libc.munmap, {address}, {size})")

    def fail(self, _):
        address, _, _, size = self.take_tail()
        self.lines.append(f"assert call(libc.mremap, {address}, {size}, 1 << 20, 0x100) == -1")
        self.lines.append("assert call(libc.mmap, 0, 1 << 20, 1, 1, a, 1) == -1")


def test_a_drawn_job_counts_each_mapped_byte_once_on_new_kernels_and_old():
    leave("scene", 40 * PAGE)
    for seed in range(100):
        job = MappingJob(seed)
        recording = record_with("no_map_query" if seed % 2 else "", "\n".join(job.lines))
        expect((seed, [file["bytes_mapped"] for file in recording.files]),
               (seed, [sum(byte < job.largest[file] for byte in job.mapped[file]) for file in "ab"]))


def test_several_threads_grow_their_mappings_at_once():
    recording = record(HELPERS + """
def grow(a):
    at = done(libc.mmap, 0, 4096, 1, 1, a, 0); os.ftruncate(a, 1 << 20); os.close(a)
    for pages in range(1, 100): at = done(libc.mremap, at, pages << 12, pages + 1 << 12, 1)
    done(libc.munmap, at, 100 << 12)
for n in range(8): threading.Thread(target=grow, args=(nameless(f"{n}"),)).start()
""")
    expect([file["bytes_mapped"] for file in recording.files], [100 * PAGE] * 8)


def test_a_file_that_has_no_bytes_to_map_is_still_shown_as_mapped():
    record(HELPERS + "a = nameless('a'); done(libc.fallocate, a, 1, 0, 8192)\n"
                     "done(libc.mmap, 0, 8192, 1, 1, a, 1 << 62); done(libc.mmap, 0, 8192, 1, 1, a, 0)")
    expect((report()[0]["MAPPED"], report("--files")[0]["SIGNS"]), ("1", "nameless,mapped"))
    expect(Plan("-m64M").row(PYTHON, ".")[2], "0 B")


run_tests(globals())
