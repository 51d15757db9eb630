#!/usr/bin/env python3
"""Records drawn jobs whose processes copy, pass, map and inherit each other's files."""
import collections
import dataclasses

from harness import PYTHON, expect, python_job, record, run, run_tests
from model import IN_PLACE, Job, contents, pages

ANY_MODE = "os.O_RDONLY", "os.O_WRONLY", "os.O_RDWR"

# A child runs the lines that it's told, one at a time, so that the job's steps have one order.
HELPERS = """
import fcntl
libc.mmap.restype = ctypes.c_void_p
outbox, inbox = socket.socketpair()

def spawn():
    near, far = socket.socketpair(type=socket.SOCK_SEQPACKET)
    if child := os.fork():
        far.close()
        return child, near
    near.close()
    while line := far.recv(1000):
        exec(line, globals())
        far.send(b".")
    os._exit(1)

def tell(child, line):
    child[1].send(line.encode())
    assert child[1].recv(1)

def end(child):
    os.kill(child[0], signal.SIGKILL)
    os.waitpid(child[0], 0)
"""


@dataclasses.dataclass(eq=False)
class Process:
    name: str
    descriptors: dict
    mappings: dict


class SharedJob(Job):
    """Each step is taken by one of several processes, and is followed by a mark."""

    def __init__(self, seed, kinds):
        self.main = Process("main", {}, {})
        self.processes, self.in_flight = [self.main], []
        self.alive_at_marks, self.only_holders = [], set()
        super().__init__(seed, kinds, step_counts=(30, 70))

    def script(self):
        ends = [f"end({child.name})" for child in self.processes[1:]]
        return HELPERS + "\n".join(self.lines + ends)

    def holders(self):
        """Lists each file that's held, with the way in which it is."""
        found = [(file, "name") for file in self.names.values()]
        found += [(file, "message") for file, _ in self.in_flight]
        for process in self.processes:
            whose = "own" if process is self.main else "child's"
            found += [(file, f"{whose} descriptor") for file, _ in process.descriptors.values()]
            found += [(file, f"{whose} mapping") for file in process.mappings.values()]
        return found

    def held(self):
        return [file for file, _ in self.holders()]

    def take_step(self, kind):
        is_mains = kind in (SharedJob.fork, SharedJob.hand_over, SharedJob.kill)
        self.process = self.main if is_mains else self.rng.choice(self.processes)
        self.descriptors, line_count = self.process.descriptors, len(self.lines)
        super().take_step(kind)
        if len(self.lines) == line_count:
            return

        if self.process is not self.main:
            self.lines[-1] = f"tell({self.process.name}, {self.lines[-1]!r})"
        self.lines.append(f"mark('{line_count}')")
        self.alive_at_marks.append([file in self.moments[-1] for file in self.files])
        for file in self.files:
            if len(ways := {way for other, way in self.holders() if other is file}) == 1:
                self.only_holders |= ways

    # More kinds of step.

    def open_nameless(self, path, size):
        file = self.open_for_writing(PYTHON, f"{path}.tmp")
        file.append(size)
        del self.names[f"{path}.tmp"]
        name = f"d{len(self.lines)}"
        self.descriptors[name] = file, "os.O_RDWR"
        self.lines.append(f"{name} = nameless('{path}.tmp', {size})")

    def copy(self, *_):
        source, _ = self.descriptor(*ANY_MODE)
        if source:
            name = f"d{len(self.lines)}"
            self.descriptors[name] = self.descriptors[source]
            self.lines.append(name + self.rng.choice([
                f" = libc.dup({source})", f" = fcntl.fcntl({source}, fcntl.F_DUPFD, 100)"]))

    def copy_over(self, *_):
        (source, _), (target, _) = self.descriptor(*ANY_MODE), self.descriptor(*ANY_MODE)
        if source:
            self.descriptors[target] = self.descriptors[source]
            self.lines.append(f"os.dup2({source}, {target})")

    def send(self, *_):
        name, _ = self.descriptor(*ANY_MODE)
        if name:
            self.in_flight.append(self.descriptors.pop(name))
            self.lines.append(f"socket.send_fds(outbox, [b'.'], [{name}]); os.close({name})")

    def receive(self, *_):
        if self.in_flight:
            name = f"d{len(self.lines)}"
            self.descriptors[name] = self.in_flight.pop(0)
            self.lines.append(f"[{name}] = socket.recv_fds(inbox, 1, 1)[1]")

    def discard_message(self, *_):
        if self.in_flight:
            del self.in_flight[0]
            self.lines.append("inbox.recv(1)")

    def map_and_close(self, *_):
        descriptor, file = self.descriptor("os.O_RDONLY", "os.O_RDWR")
        if descriptor:
            name = f"m{len(self.lines)}"
            file.mapped = max(file.mapped, 4096)
            self.process.mappings[name] = file
            del self.descriptors[descriptor]
            self.lines.append(
                f"{name} = libc.mmap(None, 4096, 1, 1, {descriptor}, 0); os.close({descriptor})")

    def unmap(self, *_):
        if self.process.mappings:
            name = self.rng.choice(list(self.process.mappings))
            del self.process.mappings[name]
            self.lines.append(f"assert libc.munmap(ctypes.c_void_p({name}), 4096) == 0")

    def fork(self, *_):
        name = f"p{len(self.lines)}"
        self.processes.append(Process(name, dict(self.main.descriptors), dict(self.main.mappings)))
        self.lines.append(f"{name} = spawn()")

    def hand_over(self, *_):
        """Leaves all that the main process holds to a new child."""
        self.fork()
        for name in self.main.descriptors:
            self.lines[-1] += f"; os.close({name})"
        for name in self.main.mappings:
            self.lines[-1] += f"; libc.munmap(ctypes.c_void_p({name}), 4096)"
        self.main.descriptors.clear()
        self.main.mappings.clear()

    def kill(self, *_):
        if children := self.processes[1:]:
            child = self.rng.choice(children)
            self.processes.remove(child)
            self.lines.append(f"end({child.name})")


SHARING = IN_PLACE + [
    Job.rename, Job.append_by_shell, Job.close, Job.remove, SharedJob.open_nameless,
    SharedJob.open_nameless, SharedJob.copy, SharedJob.copy_over, SharedJob.send, SharedJob.receive,
    SharedJob.discard_message, SharedJob.map_and_close, SharedJob.unmap, SharedJob.fork,
    SharedJob.hand_over, SharedJob.kill]

# A hard-linked file that goes while a descriptor is in flight can't be known to be gone, so one job
# doesn't have both. gaps.py tests that.
LINKING = [Job.link if kind is SharedJob.send else kind for kind in SHARING]


def replay(recording):
    """Returns the job's files, the space of each at every moment, and which exist at each mark."""
    files, spaces, moments, alive_at_marks = [], {}, [{}], []
    for event in recording.events:
        kind, number = event["event"], event.get("file")
        if kind == "made" and event["name"].startswith("mark "):
            alive_at_marks.append([file["file"] in spaces for file in files])
        elif kind == "made":
            files.append(recording.files[number])
            spaces[number] = 0
        elif kind == "resized":
            spaces[number] = pages(event["size"])
        elif kind == "gone":
            del spaces[number]
        moments.append(dict(spaces))
    return files, [[at.get(file["file"], 0) for file in files] for at in moments], alive_at_marks


def crowded(moments):
    """Leaves out each moment that another covers. The rest give the peak of any choice of files."""
    moments = set(map(tuple, moments))
    return sorted(moment for moment in moments if not any(
        other != moment and all(a <= b for a, b in zip(moment, other)) for other in moments))


def test_a_file_counts_once_and_goes_with_its_last_holder():
    only_holders = collections.Counter()
    for seed, kinds in enumerate([SHARING] * 40 + [LINKING] * 20):
        job = SharedJob(seed, kinds)
        files, moments, alive_at_marks = replay(record(job.script()))
        expect([((file["program"], file["folder"], file["name"]), file["bytes_written"],
                 file["bytes_read"], file["bytes_mapped"], file["is_gone"]) for file in files],
               [(file.origin, file.written, file.read, min(file.mapped, file.largest),
                 file not in job.names.values()) for file in job.files])
        expect(alive_at_marks, job.alive_at_marks)
        expect(crowded(moments),
               crowded([moment.get(file, 0) for file in job.files] for moment in job.moments))
        only_holders.update(job.only_holders)
    assert len(only_holders) == 6 and min(only_holders.values()) >= 5, only_holders


def test_a_job_leaves_the_same_files_as_it_does_alone():
    for seed in range(10):
        run(*python_job(SharedJob(seed, SHARING).script()), check=True)
        alone = contents()
        record(SharedJob(seed, SHARING).script())
        expect(contents(), alone)


run_tests(globals())
