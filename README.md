# scratch

A job such as a render writes many temporary files, and may run faster if they're kept in a
memory-backed folder such as /dev/shm. That memory is limited, and a restart empties it. `scratch`
records a job's files, even those that have no name, and tells you which to move there. It chooses
files that fit together and save the most disk traffic, and leaves your finished work where it is.

It needs x86-64 Linux, 5.14 or later, and doesn't need root. To build it you need Stet and a C
compiler. The program needs out/scratch.foreign to stay beside it.

    stet release -o out/scratch
    PATH=$PWD/out:$PATH

## Recording a job and planning it

First record the job. Here `sort` stands in for a renderer, and keeps its temporary files in spill.
The examples all run in this new folder, one after another.

    cd "$(mktemp -d)"
    mkdir spill && seq 1000000 > numbers
    scratch record -o job.jsonl -- sort -r -S 4M -T spill -o sorted numbers

Then ask for a plan, and say how much memory you have for it.

    scratch plan job.jsonl --memory 64M

It prints something like this, though your folders and figures will differ:

    Job: sort -r -S 4M -T spill -o sorted numbers (309.0 ms)

    Move into memory:
    FILES     PEAK   TRAFFIC  PROGRAM        FOLDER
       26  7.3 MiB  21.6 MiB  /usr/bin/sort  /home/ann/spill

    Leave in place:
    FILES     PEAK  TRAFFIC  PROGRAM        FOLDER     WHY
        1  6.6 MiB      0 B  /usr/bin/sort  /home/ann  its files outlive the job

    Together they peak at 7.3 MiB of the 64.0 MiB allowed.
    That saves about 21.6 MiB of the 21.6 MiB of scratch traffic.

Each row is a *group*, which is the files that one program makes in one folder, since that's what you
can redirect. A file that's gone when the job ends is *scratch*, and one that outlives the job is
*lasting work*.

The tool moves nothing itself. Point each chosen program at the memory-backed folder, with `TMPDIR`
or its own option, as in `sort -T /dev/shm`. Another run may need more memory, so leave some spare.
Before you trust a plan with work that matters, read the first two sections of the
[limits](#limits).

## Seeing what a job did

You can ask about a recording as often as you like. The first of these commands prints a row for each
group, and the second prints a row for each file.

    scratch report job.jsonl
    scratch report job.jsonl --files

| Column | Meaning |
|-|-|
| OUTLIVE | files that weren't gone when the job ended |
| NAMELESS | files that were used while they had no name |
| PEAK | the most space that the group took up at once, in whole pages |
| WRITTEN, READ | bytes that passed through system calls |
| REREAD | files from which more was read than was written to them or fitted in them |
| MAPPED | files that were mapped into memory, where reads and writes can't be seen |
| TRAFFIC | for the group's scratch files, the bytes written and read, and each mapped byte once |

A mapped byte counts once however many mappings cover it, including those that grow, and never if
it's past the file's largest size.

The job's files are the regular files that it opens for writing, whether or not they held anything
before, and whether or not it then changes them. Files that it only opens for reading aren't
followed. Nor is a descriptor that it inherits, as from `scratch record ... >> log`, unless the job
empties its file.

- A file belongs to the first program that opens it for writing, and to the folder that it's in then.
- Its lifetime starts at that opening, which `report --files` shows as MADE. From then it takes up
  space for its whole length, and its traffic is what the job reads, writes and maps from then on.
- A folder that's gone when the job ends, such as one from mkdtemp, counts as the nearest folder
  above it that's still there. A lasting folder inside another is a group of its own.

## Why a group stays

The plan gives a reason for each group that it leaves in place. A group may not fit, have no traffic
to save or be in memory already. There are four other reasons, and the first of these that applies
is the one shown.

**Its files outlive the job.** They're all lasting work, so moving them would save nothing.

**It handles another group's lasting work.** Its program opens such a file for writing in its folder,
or renames or links one into that folder. Or the job renames a lasting file over one of the group's
files, as `sed -i` does, even if there were several replacements in between. The group stays even
with `--mixed`, since its peak doesn't cover that file. Writing through an inherited descriptor isn't
handling a file, and nor is renaming the folder that it's in. A file that's only read to make a
lasting one under another name, as by `gzip`, is still scratch.

**Files arrive from another folder.** Its program renames or links something into its folder from a
different one. That's a folder or any regular file, whether it's scratch, lasting or not the job's at
all. A folder that's gone isn't different from the one that it counts as. This group also stays even
with `--mixed`.

**Some of its files outlive the job.** A restart would lose them. With `plan --mixed` the group may
move, and you're reminded to copy those files out. They take up memory, and save nothing.

## Moving a whole folder

If all of a job's programs share one `TMPDIR`, you can't easily move just some of them. With
`--whole FOLDER`, the files that are made in that folder, or at any depth below it, are one group,
whichever programs make them. Files elsewhere are grouped as usual.

    TMPDIR=$PWD/spill scratch record -o piped.jsonl -- sh -c 'sort -r -S 4M numbers | tac > sorted'
    scratch plan piped.jsonl --whole "$PWD/spill" --memory 64M

Here `sort` and `tac` share a row, and you can point `TMPDIR` at memory for the whole job:

    Move into memory:
    FILES      PEAK   TRAFFIC  PROGRAM  FOLDER
       27  11.0 MiB  34.8 MiB  (all)    /home/ann/spill

The group is planned like any other, in a queue and with `--mixed` too. So it stays if any program
handles lasting work from elsewhere in or below the folder, or renames or links something from
outside to the folder or below it.

FOLDER is an absolute path as the tables would show it, with no symlinks, and a slash at its end is
ignored. It needn't exist when you plan. A folder that the job removes usually counts with its
parent, but this one doesn't, so you can also use it to plan a spill folder by itself. If FOLDER
isn't absolute, is given twice, or had no file made in or below it by any run, there's no plan, and
the exit code is 2.

## Planning a queue

If you redirect your folders once and then run many jobs, record each by itself and plan them
together. Name a recording once for each run. `--at-once` is the most runs that go at the same time,
from 1, which is the default, to the number of recordings.

    seq 400000 > fewer
    scratch record -o small.jsonl -- sort -r -S 4M -T spill -o few fewer
    scratch plan job.jsonl small.jsonl small.jsonl --at-once 2 --memory 64M

Each run's warnings, if it has any, come under its own line:

    Job job.jsonl: sort -r -S 4M -T spill -o sorted numbers (309.0 ms)
    Job small.jsonl: sort -r -S 4M -T spill -o few fewer (124.6 ms)
    Job small.jsonl: sort -r -S 4M -T spill -o few fewer (124.6 ms)

    Move into memory:
    FILES     PEAK   TRAFFIC  PROGRAM        FOLDER
       46  9.8 MiB  31.9 MiB  /usr/bin/sort  /home/ann/spill

    Leave in place:
    FILES      PEAK  TRAFFIC  PROGRAM        FOLDER     WHY
        3  11.8 MiB      0 B  /usr/bin/sort  /home/ann  its files outlive the job

    Each run:
       PEAK     SAVED  RECORDING
    7.3 MiB  21.6 MiB  job.jsonl
    2.6 MiB   5.1 MiB  small.jsonl
    2.6 MiB   5.1 MiB  small.jsonl

    With up to 2 running at once, they need 9.8 MiB of the 64.0 MiB allowed.
    That saves about 31.9 MiB of the 31.9 MiB of scratch traffic.

The runs may go in any order, and start at any times. So the plan leaves room for any two of these
to be at their peaks together. With `--mixed`, it also leaves room for what each of the others has
left behind, so you needn't copy anything out until the queue has ended.

A program and folder is one group in all the runs, and lasting work in any run holds it back. Its
FILES and TRAFFIC are totals, and its PEAK is what it would need if it alone moved. "Each run" gives
a run's own peak and saving for the groups that move.

If any recording is missing or refused, there's no plan.

## Recordings and exit codes

`record` exits with its job's code, or with 127 or 126 if the command is missing or can't be run.
The tool's own failures give 125, and a wrong command line gives 2.

A destination that can't be written is refused before the job starts. The recording is then kept in
memory until the job ends, so the job finds nothing of it, and may clean or remake its folder. If it
can't be saved then, you're told why, the exit code is 125, and an earlier recording isn't touched.

A recording ends with a count and a checksum of its lines. It's refused if they don't match, or if
it's cut short or makes no sense. One by an earlier version is still read, with a warning to record
the job again.

## How it works

`record` stops the job at each system call with ptrace. It asks /proc which file a descriptor stands
for, and inotify when a file is really gone.

Linux delivers even an ignored signal to a traced job. If that interrupts a wait such as epoll_wait,
or a long write, `record` has the job carry on with the call for the time or the bytes that are
left.

The system calls are in src/linux.c, which runs inside the program and outside package.stet's limits.

## What's proved, and what's tested

These rules are proved of the plan, for any recordings. Each is a heading among the claims on
`advise`, in src/advice.stet.

- **It fits.** The files that it moves fit in the memory together, whenever the runs start, so long
  as no more than `--at-once` go at the same time. The need that it gives is the most that they could
  take up. Each file counts once, at its latest size in whole pages, until its recording says that
  it's gone.
- **Lasting work stays.** It moves no group that's recorded as opening another group's lasting file
  for writing, renaming it or linking it, or as having a file replaced by one. Without `--mixed`, it
  also moves no group that has a lasting file in any run. Nor does it then move a `--whole` folder if
  any program makes a lasting file there, opens one there for writing, or renames or links one of the
  job's into it.
- **Nothing arrives.** It moves no group whose program is recorded as renaming or linking something
  into its folder from one that counts as another. It doesn't move a `--whole` folder if any program
  is recorded as doing that from outside it. Both hold even with `--mixed`.
- **Each file is in one group.** With `--whole`, the files that are made in or below the folder all
  move, or none do.
- **The figures are exact.** Its saving is the recorded traffic of the scratch files that move, apart
  from those that were already in memory. Each run's own peak and saving are exactly those of its
  files that move.
- **It saves the most.** No other choice that fits and keeps to these rules would save more, unless
  the plan says that there were too many choices to try. Even then, it saves as much as any one group
  could by itself.

One rule is proved of recording, by the claims in src/ledger.stet and by `fits_all_that_was_seen` in
src/proofs/advice.stet.

- **No peak is lost.** A recording leaves out some of the sizes that were measured, but that loses no
  peak and makes none up. So a plan that fits one recording also fits every size that was measured in
  that run.

These rules are about the recorded files, each in the group in which it was made. They don't cover
all that may end up in a folder that you redirect, as the limits below explain. Nor do the proofs
cover measuring the job, saving and loading its recording, or printing the plan, and they don't rule
out a crash.

These aren't proved, but are checked each time:
- A recording's events are in order, and it has an end.
- Its count and checksum match its lines, if it has them. That catches accidents, but not forgery.
- If the search for the best plan stops early, it then adds any groups that still fit. The program
  stops unless the result fits and saves no less.

The rest is only tested:
- A sound recording is accepted, and the search gets to the best plan for small jobs. It's compared
  with trying every choice. Wherever it stops, no group that's left out would have fitted.
- Drawn queues' plans, with and without `--whole`, are compared with a model that tries every choice
  and every timing. That covers which folder a gone one counts as in a queue.
- Tests cover saving and loading the lines, the checksum, the limit of 4 EiB, the options, and all
  that's printed. That includes the warnings, that each group gets one row, and when FOLDER is
  refused.
- The job's files are found, measured and counted once each, and are known to be gone when they are.
  Jobs that are drawn at random are compared with a model, and with what they leave on the disk. They
  use an earlier run's files and hard links, and their processes copy, pass, inherit and map
  descriptors. Other jobs free space or truncate a file during another thread's long call, and
  compete for inode numbers.
- Each mapped byte counts once. Drawn jobs that map, grow and rearrange their mappings are compared
  with a model.
- The recorder sees who opens, renames and links each file or folder, and from where to where, and
  finds which files were replaced by lasting ones. Drawn jobs' plans are compared with a model.
- A job behaves as it does alone. That and the rest of `record` are tried on real jobs with threads
  and signals, and under an interactive bash. The ways of older kernels are only imitated.

## Limits

### Following a plan can lose work or break the job

These can put lasting work in the memory-backed folder, or overflow it, with no warning:
- The plan doesn't count a file that isn't the job's, such as the log in `scratch record ... > log`.
- Without `--whole`, it doesn't count what another program renames or links into a moved folder, or
  the files in a folder inside it that outlasts the job.
- It doesn't notice a folder that's renamed to be one of those above a moved folder.
- A file that loses its name before a lasting one takes it, as with `sed -i.bak`, is still scratch,
  so its group may move. So is one that's replaced at the very moment that it's made.
- In a queue, a folder doesn't count as still there if a run only renames or links a folder, or a
  file that isn't the job's, into it. So if it's gone in another run, whose files then count with the
  folder above, that group may move.
- A file only counts from when the job opens it for writing, so files that you keep in the
  memory-backed folder between runs need room besides. So do the job's groups that are already in
  memory, as in /dev/shm.
- If a process outside the job resizes one of its files, that's only seen when the job next uses the
  file.
- A peak can be too low if several threads append to a file at once, and it's cut to a length that no
  one of them would have passed alone.
- An older kernel may say too soon that a hard-linked file is gone. It's then taken for gone if only
  a process outside the job holds it, or if such a process gave it a second name and the job never
  used it while it had both.

A job that renames a file out of a moved folder can fail with a cross-device error, since the two
folders are then on different file systems. The plan doesn't warn of that.

An earlier version's recording doesn't show what arrives from another folder or which files are
replaced, and may miscount mappings. Older ones don't show who else handles each file. The oldest
also have no checksum, and may leave out files that were edited in place.

### Recording can change or break a job

- A recorded job can't gain privileges by setuid, or use ptrace itself.
- Each of its files takes one of your inotify watches, so if it has enough to use them all up, it
  can't add a watch itself.
- If it closes its standard error, others don't notice until it ends, since the recorder keeps that
  for its own messages. That goes for its output too, if they're the same pipe, as after `2>&1`.
- If it's started holding a lock from `fcntl(F_SETLK)` or `lockf`, the recorder holds that for it
  until its command closes a descriptor that it inherited for the file. The job can't unlock it in
  any other way, or take it again. Stet's runtime loses such a lock on the standard input before the
  job starts.
- A signal that it ignores can still make sendmmsg, splice, a wait of io_uring or AIO and the like
  return the part that they've done. It can also let in a signal that a call such as epoll_pwait was
  holding back.
- If the recorder is killed during a call that it has restarted, a wait may last longer, and a write
  may report fewer bytes than it wrote.
- Once Ctrl-Z has stopped its command, all of its processes wait until the recorder is continued, as
  by `fg` or `bg`. If the command stops without Ctrl-Z, the shell isn't told until you press that.
- Ctrl-Z is likelier to freeze the terminal if it comes while the job is starting a program.
- Ctrl-C ends the job, but doesn't end a shell's loop of recordings.
- A signal that the job sends to its parent, such as SIGUSR1, comes back to the job.
- An alarm that was set before `record` started is lost.
- The job starts with SIGCHLD not ignored. Stet's runtime resets that before the tool can look.
- The runtime also fills a closed standard stream with a /dev/null that's open the wrong way, so the
  job gets such a stream closed, even after `0> /dev/null`. It stays open if the recorder can see
  that its parent has it too, or if it's the input and SIGHUP is ignored, as under nohup. So an
  input that was closed is open if SIGHUP is ignored.

### Some figures and rows can mislead

- Traffic is an estimate. It's what the job asked of the file system, and the page cache may have
  kept some of it from the disk.
- Space that the job reserves with fallocate can still count after the job has trimmed it away, so a
  group that would fit may be called too large.
- If one thread truncates a file while others are writing to it, their writes are taken to have
  finished first, so the peak may be too high.
- A gone folder is still a group if a file has taken its name. So is an empty folder that
  `mktemp -d` left, though the next run won't use that name.
- If the output goes to a process substitution, as in `scratch record ... > >(tee log)`, you get a
  false warning that the job left processes running.
- On a file system that has no file handles, such as most containers' overlays, an inode's number is
  all that tells files apart.
  - If a nameless file has the number of a hard-linked one that seems to have gone, you're warned,
    and the linked one counts as outliving the job. That can hold back groups that were safe to move.
  - Such a file, or one that can't be watched, counts again each time it's overwritten. A later file
    with its number is taken for it, unless that's empty when it's opened.
  - If the job renames or links a file that isn't its own, a lasting file that later gets its number
    holds back that group too, with no warning.

### Some jobs and queues are slow

- Recording costs tens of microseconds a system call, so a job that makes many small calls runs far
  slower, and its lifetimes stretch. The recorder needs about 40 MB for 100,000 files.
- Hard links record slowly if the job has many threads and open files. With 64 threads and 1,000 open
  files, each linked file that goes can take a quarter of a second.
- Before Linux 6.11, a call that grows a mapping costs more the more mappings there are.
- Planning a hundred recordings of 5,000 files each takes about a second. The cost also grows with
  the runs times the groups, so 3,000 runs that each have three folders of their own take about 6
  seconds and 1.5 GB. With tight memory, such a queue can take over half a minute.
