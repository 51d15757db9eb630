# Reviews

## 2027-01-09, of a33700e
I built the program, and recorded real jobs on ext4, as root.

These gave the right answers: `--whole` at the edge of the memory, with `/`, extra slashes, repeats,
a queue and `--mixed`; folders and arguments with spaces, newlines or bytes that aren't UTF-8; a
command of 1.5 MB; recordings that are cut short, doubled, missing a line or read from a pipe; an
output that's a symlink, a folder or shared by two recorders; the recorder inside itself; gcc, SQLite,
multiprocessing and a memfd; `kill 0`; threads that map nameless files as the job exits; and the
job's environment, limits, signals and descriptors. Plans for 200,000 files and for 2,000 runs each
took under 3 seconds. I didn't try an overlay, an older kernel, inotify's limit or Ctrl-Z.

In the inputs below, the folders t, cache and out are there before the job starts.

### Bugs, worst first

**1. A mapping that grows isn't counted as traffic, so the plan moves the wrong group.** Record this
Python, and run `plan -m 64M`:

    import mmap, os
    f = os.open("t/a", os.O_RDWR | os.O_CREAT); os.ftruncate(f, 4096)
    m = mmap.mmap(f, 4096); m.resize(64 << 20); m[:] = bytes(64 << 20)
    open("cache/b", "wb").write(bytes(1 << 20))
    os.unlink("t/a"); os.unlink("cache/b")

- Right: move t, and save 64.0 MiB of 65.0 MiB. README.md says that TRAFFIC has "each mapped byte
  once", and that's the plan if the file is mapped at its full size from the start.
- Seen: t has a PEAK of 64.0 MiB but a TRAFFIC of 4.0 KiB, and stays. Only cache moves, which "saves
  about 1.0 MiB of the 1.0 MiB". There's no warning, against rules 5 and 7 of NOTES.md.
- It errs the other way too. A job that maps just the first 1 MiB of a 64 MiB file, 64 times over,
  gets a TRAFFIC of 64.0 MiB, and not 1.0 MiB.

**2. A job that cleans the folder of its recording loses the recording, and its exit code.** Run
`scratch record -o out/job.jsonl -- sh -c 'rm -rf out; mkdir out'`. A job that begins with
`git clean -fdx` does the same to `-o job.jsonl`.

- Right: exit with the job's 0, and save the recording, since the destination can be written both
  before and after the job. Rule 6 says that recording doesn't change what a job reads or exits with,
  and README.md lists no such exception.
- Seen: the whole job runs, nothing is saved, and the exit code is 125. It prints "a file that was
  synced has been removed or replaced … remove it with Disk.unlink", and then "can't save the
  recording: out/job.jsonl: it's busy".
- A job that reads the folder changes too. With `-o out/job.jsonl -- tar cf frames.tar out`, the
  archive gains `out/.job.jsonl.386aa52aed9e54b4.saving~`, with no warning. NOTES.md mentions the
  hidden file, but neither effect.

**3. Recording takes minutes if a job with many threads and open files uses hard links.** This
publishes each tile by a link, as a lock file or a cache does so as not to overwrite another:

    import os, threading
    stop = threading.Event()
    for _ in range(64): threading.Thread(target=stop.wait).start()
    held = [os.open("/etc/passwd", os.O_RDONLY) for _ in range(1000)]
    for _ in range(1000):
        with open("t/new", "wb") as f: f.write(bytes(4096))
        os.link("t/new", "t/tile"); os.unlink("t/new")
        os.unlink("t/tile")
    stop.set()

- Right: about a second, at README.md's "tens of microseconds a call". The job takes 0.2 s alone, and
  0.9 s to record with a rename in place of the link and the first unlink.
- Seen: 263 s, or 55 s with 32 threads and 500 open files. `report` gives a median life of 254 ms for
  files that live for under a millisecond.

**4. A job is said to have left processes running when it has left none.** In bash, run
`scratch record -o job.jsonl -- echo hi > >(tee log)`, and then `report` or `plan`.

- Right: no warning, as with `| tee log`. The job is just `echo`, and all of it was recorded.
- Seen: "Warning: the job left processes running, and what they did later wasn't recorded."

### Known gaps, for the owner to decide
README.md or NOTES.md allows each of these. But in each, `plan -m 6M` says to move t or a folder in
it, that "they peak at 6.0 MiB", and gives no warning. Except in the last two, the job also has `cp`
write 6 MiB of scratch in t.

Lasting work would end up in memory, without `--mixed`, and wouldn't fit:
- **A folder is renamed into t.** The job writes 40 MiB in out/shot, and runs `mv out/shot t/shot`.
  `--whole` on t moves `(all)`.
- **An earlier file is renamed into t.** The job runs `mv out/scene t/scene` on a 40 MiB file that it
  never opens for writing. `--whole` on t moves `(all)`, and no row shows the file.
- **A lasting folder is made in t.** `cp` leaves 40 MiB in a folder from `mktemp -d -p t`. Without
  `--whole`, cp in t moves and cp in t/tmp.IIwqQPrI1C is to stay, though the one is inside the other.
- **The job's output is sent to t,** as by `scratch record … > t/frames`, and gets 40 MiB. `--whole`
  on t moves `(all)`, and no row shows the file.

The memory would overflow:
- **Scratch is renamed into t.** `cp` writes 40 MiB in cache, which is renamed into t and later
  removed. t holds 46 MiB, but `--whole` on t moves `(all)`. Without `--whole`, cp in t moves even if
  it's cp that writes the 40 MiB, once the file is in t.
- **The job also keeps 40 MiB in /dev/shm.** That isn't counted, though README.md suggests /dev/shm as
  the memory-backed folder.
- **An earlier run left 40 MiB in t,** which the job overwrites later on. Only the new contents count.
- **A process outside the job** adds 40 MiB to the job's 6 MiB file in t, just before it's removed.
- **The job leaves empty folders from `mktemp -d -p t`,** two of which each held 6 MiB at once. The
  plan says to move one and leave the other, by names that the next run won't have.
