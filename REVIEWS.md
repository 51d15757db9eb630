# Reviews

## 2027-01-09, of a33700e
I built the program, and recorded real jobs on ext4, as root.

These gave the right answers: `--whole` at the edge of the memory, with `/`, extra slashes, repeats,
a queue and `--mixed`; folders and arguments with spaces, newlines or bytes that aren't UTF-8; a
command of 1.5 MB; recordings that are cut short, doubled, missing a line or read from a pipe; an
output that's a symlink, a folder or shared by two recorders; the recorder inside itself; gcc, SQLite,
multiprocessing and a memfd; `kill 0`; threads that map nameless files as the job exits; and the
job's environment, limits, signals and descriptors. Plans for 200,000 files and for 2,000 runs each
took under 3 seconds. I didn't try an overlay, an older kernel, inotify's limit or Ctrl-Z.

In the inputs below, the folders t, cache and out are there before the job starts.

### Bugs, worst first

**1. A mapping that grows isn't counted as traffic, so the plan moves the wrong group.** Record this
Python, and run `plan -m 64M`:

    import mmap, os
    f = os.open("t/a", os.O_RDWR | os.O_CREAT); os.ftruncate(f, 4096)
    m = mmap.mmap(f, 4096); m.resize(64 << 20); m[:] = bytes(64 << 20)
    open("cache/b", "wb").write(bytes(1 << 20))
    os.unlink("t/a"); os.unlink("cache/b")

- Right: move t, and save 64.0 MiB of 65.0 MiB. README.md says that TRAFFIC has "each mapped byte
  once", and that's the plan if the file is mapped at its full size from the start.
- Seen: t has a PEAK of 64.0 MiB but a TRAFFIC of 4.0 KiB, and stays. Only cache moves, which "saves
  about 1.0 MiB of the 1.0 MiB". There's no warning, against rules 5 and 7 of NOTES.md.
- It errs the other way too. A job that maps just the first 1 MiB of a 64 MiB file, 64 times over,
  gets a TRAFFIC of 64.0 MiB, and not 1.0 MiB.

**2. A job that cleans the folder of its recording loses the recording, and its exit code.** Run
`scratch record -o out/job.jsonl -- sh -c 'rm -rf out; mkdir out'`. A job that begins with
`git clean -fdx` does the same to `-o job.jsonl`.

- Right: exit with the job's 0, and save the recording, since the destination can be written both
  before and after the job. Rule 6 says that recording doesn't change what a job reads or exits with,
  and README.md lists no such exception.
- Seen: the whole job runs, nothing is saved, and the exit code is 125. It prints "a file that was
  synced has been removed or replaced … remove it with Disk.unlink", and then "can't save the
  recording: out/job.jsonl: it's busy".
- A job that reads the folder changes too. With `-o out/job.jsonl -- tar cf frames.tar out`, the
  archive gains `out/.job.jsonl.386aa52aed9e54b4.saving~`, with no warning. NOTES.md mentions the
  hidden file, but neither effect.

**3. Recording takes minutes if a job with many threads and open files uses hard links.** This
publishes each tile by a link, as a lock file or a cache does so as not to overwrite another:

    import os, threading
    stop = threading.Event()
    for _ in range(64): threading.Thread(target=stop.wait).start()
    held = [os.open("/etc/passwd", os.O_RDONLY) for _ in range(1000)]
    for _ in range(1000):
        with open("t/new", "wb") as f: f.write(bytes(4096))
        os.link("t/new", "t/tile"); os.unlink("t/new")
        os.unlink("t/tile")
    stop.set()

- Right: about a second, at README.md's "tens of microseconds a call". The job takes 0.2 s alone, and
  0.9 s to record with a rename in place of the link and the first unlink.
- Seen: 263 s, or 55 s with 32 threads and 500 open files. `report` gives a median life of 254 ms for
  files that live for under a millisecond.

**4. A job is said to have left processes running when it has left none.** In bash, run
`scratch record -o job.jsonl -- echo hi > >(tee log)`, and then `report` or `plan`.

- Right: no warning, as with `| tee log`. The job is just `echo`, and all of it was recorded.
- Seen: "Warning: the job left processes running, and what they did later wasn't recorded."

### Known gaps, for the owner to decide
README.md or NOTES.md allows each of these. But in each, `plan -m 6M` says to move t or a folder in
it, that "they peak at 6.0 MiB", and gives no warning. Except in the last two, the job also has `cp`
write 6 MiB of scratch in t.

Lasting work would end up in memory, without `--mixed`, and wouldn't fit:
- **A folder is renamed into t.** The job writes 40 MiB in out/shot, and runs `mv out/shot t/shot`.
  `--whole` on t moves `(all)`.
- **An earlier file is renamed into t.** The job runs `mv out/scene t/scene` on a 40 MiB file that it
  never opens for writing. `--whole` on t moves `(all)`, and no row shows the file.
- **A lasting folder is made in t.** `cp` leaves 40 MiB in a folder from `mktemp -d -p t`. Without
  `--whole`, cp in t moves and cp in t/tmp.IIwqQPrI1C is to stay, though the one is inside the other.
- **The job's output is sent to t,** as by `scratch record … > t/frames`, and gets 40 MiB. `--whole`
  on t moves `(all)`, and no row shows the file.

The memory would overflow:
- **Scratch is renamed into t.** `cp` writes 40 MiB in cache, which is renamed into t and later
  removed. t holds 46 MiB, but `--whole` on t moves `(all)`. Without `--whole`, cp in t moves even if
  it's cp that writes the 40 MiB, once the file is in t.
- **The job also keeps 40 MiB in /dev/shm.** That isn't counted, though README.md suggests /dev/shm as
  the memory-backed folder.
- **An earlier run left 40 MiB in t,** which the job overwrites later on. Only the new contents count.
- **A process outside the job** adds 40 MiB to the job's 6 MiB file in t, just before it's removed.
- **The job leaves empty folders from `mktemp -d -p t`,** two of which each held 6 MiB at once. The
  plan says to move one and leave the other, by names that the next run won't have.

## 2027-01-09, a second look, of c85dda6
The code is as it was for the review above, so I didn't repeat its cases. I recorded real jobs on
ext4, as root.

These gave the right answers: builds by go, cargo and `gcc -flto`, `git gc`, tar and split; a main
thread that exits first; files that go with a killed helper or a socket at exit; a scratch program
that's removed while it runs; a path over 4,096 bytes; a job's own `-o` and `--help`; pipes given to
`-o`; limits on memory, file size and CPU; odd sizes for `-m`; the rounding of 3,000 peaks; each byte
of a recording changed or dropped; 2,500 recordings with extreme values; one run of 100,000 groups;
and Ctrl-Z followed by `kill` or a hangup. I didn't try an overlay, an older kernel or another user.

In the inputs below, the folders t, cache and out are there before the job starts, and `in` is a file
of 6 MiB.

### Bugs, worst first

**1. Reserved space that the job gives back still counts, so a group that fits is "too large".** This
Python reserves room for each tile, and trims the tile once it's written. Run `plan -m 64M`:

    import ctypes, os
    libc, L = ctypes.CDLL(None), ctypes.c_long
    for i in range(20):
        f = os.open(f"t/{i}", os.O_RDWR | os.O_CREAT)
        libc.fallocate(f, 1, L(0), L(16 << 20))  # FALLOC_FL_KEEP_SIZE
        os.write(f, bytes(1 << 20)); os.ftruncate(f, 1 << 20); os.close(f)
    for i in range(20): os.unlink(f"t/{i}")

- Right: move t, with a PEAK of 35.0 MiB, for 19 tiles and one reservation. PEAK is "the most space
  that the group took up at once". `du` gives 20 MiB before the unlinks, on ext4 and in /dev/shm.
- Seen: a PEAK of 320.0 MiB, "too large by itself" and "Nothing is worth moving", with no warning.

**2. A job that closes its output and waits for an answer hangs.** After `mkfifo back`, run:

    scratch record -o job.jsonl -- sh -c 'seq 3; exec >&-; cat >&2' < back | sort -r > back

- Right: print 3, 2 and 1 and exit with 0, as the job does alone in 6 ms. Rule 6 says that recording
  doesn't change what a job reads or exits with, and README.md lists no such exception.
- Seen: `sort` doesn't get the end of its input. I killed the recorder after 20 s. A caller that reads
  all of a job's output before it writes the reply hangs too.
- Likewise, an inherited lock stays held once the job has closed it. After `exec 9> lock; flock 9`,
  exec the job `sh -c 'exec 9>&-; flock -w 3 lock true'`. Its `flock` succeeds alone, and fails when
  it's recorded.

**3. Ctrl-Z often freezes the terminal if the job is starting programs.** Record this under an
interactive bash, with Python 3.11, and press Ctrl-Z after a second:

    import subprocess
    for _ in range(20000): subprocess.run(["true"])

- Right: "Stopped" and a prompt, as often as when it runs alone. README.md lists no such difference.
- Seen: no prompt in 40 of 60 tries. Another Ctrl-Z and Ctrl-C do nothing, and it took a SIGCONT from
  outside the terminal to free it. With `["sleep", "0.02"]` as the program, it was 9 of 60.
- Python can freeze like this alone too, but it did so in only 4 and 1 of 60 tries.

**4. A very long socket timeout makes the recorder panic.** This job's timeout is the largest count of
milliseconds, as a way to say "never". A child exits while it waits:

    import os, socket, struct, threading, time
    a, b = socket.socketpair()
    a.setsockopt(socket.SOL_SOCKET, socket.SO_RCVTIMEO, struct.pack("ll", (2**63 - 1) // 1000, 0))
    if os.fork() == 0: time.sleep(0.1); os._exit(0)
    threading.Timer(0.5, b.send, [b"x"]).start()
    a.recv(1)

- Right: exit with the job's 0, and save the recording.
- Seen: "Panic at src/linux.stet:120", exit code 101, and no recording. The hidden file is left. The
  same job in C also gets -1 from its `read`. Timeouts of 10^12 and 2^63 - 1 seconds are fine.

**5. A job with many files can't use inotify itself.** The limit was 206,315 watches here:

    import ctypes, os, sys
    libc = ctypes.CDLL(None, use_errno=True)
    for i in range(int(open("/proc/sys/fs/inotify/max_user_watches").read())):
        os.close(os.open(f"out/{i}", os.O_WRONLY | os.O_CREAT))
    if libc.inotify_add_watch(libc.inotify_init(), b"t", 0x100) < 0:
        sys.exit(os.strerror(ctypes.get_errno()))

- Right: exit with 0, as it does alone, by rule 6. NOTES.md says what the limit does to the recording,
  but nothing says that it changes the job.
- Seen: the job's only watch fails with "No space left on device", and it exits with 1. `report` warns
  of that exit code, and doesn't mention the limit.

**6. A gone folder is still a group if a file has taken its name.** This job packs a folder into an
archive of the same name. Run `plan -m 6M`:

    sh -c 'mkdir out/shot; cp in out/shot/a; tar cf out/x -C out shot; rm -r out/shot; mv out/x out/shot'

- Right: cp's row is for out. NOTES.md says that a folder that's gone when the job ends counts as the
  nearest folder above it that's still there.
- Seen: it says to move cp in out/shot, which is no folder, but the job's lasting archive.

### Known gaps, for the owner to decide
The documents allow these, or don't rule them out. None gets a warning.
- **Lasting work that's rewritten by a second program counts as scratch.** The job is
  `cp in out/frame; sed -i 1s/y/n/ out/frame`. `plan -m 6M` moves cp in out, since sed replaces the
  file. But if cp is pointed at memory, sed edits the frame there, and a restart loses it.
- **Following the plan can break the job.** Python writes t/a, renames it to cache/a, and removes it.
  The plan moves t, with or without `--whole`. With t in /dev/shm, the rename fails with "Invalid
  cross-device link".
- **Ctrl-C doesn't end a loop of recordings,** as in `for i in 1 2 3; do scratch record -o j$i --
  sleep 2; done` under an interactive bash. It ends one job, and the rest run. Alone, it ends the loop.
- **A job that signals its parent gets the signal itself.** `sh -c 'kill -USR1 $PPID; sleep 1'` exits
  with 138 when it's recorded. Alone, under a parent that traps the signal, it exits with 0.
- **An alarm that's set before `record` starts is lost.** The job isn't ended by
  `perl -e 'alarm 1; exec @ARGV' scratch record -o j -- sleep 3`.
- **Tight memory makes a long queue slower than README.md says.** 3,000 runs that each have three
  folders of their own, and 1 MiB in a shared t, took 5 s with `-m 2M` and 34 s with `-m 1M`.
