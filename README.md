# scratch

Measures the sizes and lifetimes of a job's temporary files, even those with no name, and chooses
which to keep in a memory-backed folder of a given size. Files are grouped by the program that
writes them and the folder that they're in, since that's what you can redirect.

It needs x86-64 Linux, 5.14 or later, and doesn't need root. To build it, you need a C compiler:

    stet release -o out/scratch    # keep out/scratch.foreign beside the program

## Using it

Record a job once, and then ask about it as often as you like. Here `sort` stands in for a renderer.

    mkdir spill && seq 1000000 > numbers
    out/scratch record -o job.jsonl -- sort -r -S 4M -T spill -o sorted numbers
    out/scratch report job.jsonl            # a row for each group
    out/scratch report job.jsonl --files    # a row for each file
    out/scratch plan job.jsonl --memory 64M

The plan looks like this:

    Job: sort -r -S 4M -T spill -o sorted numbers (309.0 ms)

    Move into memory:
    FILES     PEAK   TRAFFIC  PROGRAM        FOLDER
       26  7.3 MiB  21.6 MiB  /usr/bin/sort  /home/ann/spill

    Leave in place:
    FILES     PEAK  TRAFFIC  PROGRAM        FOLDER     WHY
        1  6.6 MiB      0 B  /usr/bin/sort  /home/ann  its files outlive the job

    Together they peak at 7.3 MiB of the 64.0 MiB allowed.
    That saves about 21.6 MiB of the 21.6 MiB of scratch traffic.

Then point each chosen program at the memory-backed folder, with `TMPDIR` or its own option, as in
`sort -T /dev/shm`. The tool moves nothing itself.

A folder that's gone when the job ends, such as one from mkdtemp, counts as the nearest folder above
it that's still there. A lasting folder inside another is a group of its own.

A group in which some files outlive the job stays where it is, because a restart would lose them.
With `plan --mixed` it may move, and you're reminded to copy those files out.

Such a file also holds back the group of each other program that opens it for writing, in the folder
that it's in then, and of each program that renames or links it, in the folder of the new name.
Those groups stay even with `--mixed`, since their peaks don't cover the file. Writing through an
inherited descriptor isn't handling a file, and nor is renaming the folder that it's in.

If the job renames a lasting file over one of a group's files, as `sed -i` does, that group counts
as handling the lasting file. So it does if its file is replaced several times over, and the last
replacement lasts. But a file that's only read to make a lasting one under another name, as by
`gzip`, is still scratch. So is one that loses its name before another takes it, as with
`sed -i.bak`, or that's replaced at the very moment that it's made.

A group also stays, even with `--mixed`, if its program renames or links something into its folder
from a different one. That's a folder or any regular file, whether it's scratch, lasting or not the
job's at all. Its WHY is "files arrive from another folder", unless its files all outlive the job or
it handles lasting work. A folder that's gone isn't different from the one that it counts as.

| Column | Meaning |
|-|-|
| OUTLIVE | files that weren't gone when the job ended |
| NAMELESS | files that were used while they had no name |
| PEAK | the most space that the group took up at once, in whole pages |
| WRITTEN, READ | bytes that passed through system calls |
| REREAD | files from which more was read than was written to them or fitted in them |
| MAPPED | files that were mapped into memory, where reads and writes can't be seen |
| TRAFFIC | for the group's scratch files, the bytes written and read, and each mapped byte once |

A mapped byte counts once however many mappings cover it, including those that grow, and never if
it's past the file's largest size. Traffic is an estimate. It's what the job asked of the file
system, and the page cache may have kept some of it from the disk. Another run of the job may need
more memory, so leave some spare. Files that you keep in the memory-backed folder between runs need
room besides, since a file only counts from when the job opens it for writing.

`record` exits with its job's code, or with 127 or 126 if the command is missing or can't be run.
The tool's own failures give 125, and a wrong command line gives 2.

A destination that can't be written is refused before the job starts. The recording is then kept in
memory until the job ends, which takes about 40 MB for 100,000 files. So the job finds nothing of
it, and may clean or remake its folder. If it can't be saved then, you're told why, the exit code is
125, and an earlier recording isn't touched.

## Moving a whole folder

If all of a job's programs share one `TMPDIR`, you can't easily move just some of them. With
`--whole FOLDER`, the files that are made in that folder, or at any depth below it, are one group,
whichever programs make them. Files elsewhere are grouped as usual.

    TMPDIR=$PWD/spill out/scratch record -o piped.jsonl -- sh -c 'sort -r -S 4M numbers | tac > sorted'
    out/scratch plan piped.jsonl --whole "$PWD/spill" --memory 64M

Here `sort` and `tac` share a row, and you can point `TMPDIR` at memory for the whole job:

    Move into memory:
    FILES      PEAK   TRAFFIC  PROGRAM  FOLDER
       27  11.0 MiB  34.8 MiB  (all)    /home/ann/spill

The group is planned like any other, in a queue and with `--mixed` too. So it stays if any program
handles lasting work from elsewhere in or below the folder, or renames or links something from
outside to the folder or below it.

FOLDER is an absolute path as the tables would show it, with no symlinks, and a slash at its end is
ignored. It needn't exist when you plan. A folder that the job removes usually counts with its
parent, but this one doesn't, so you can also use it to plan a spill folder by itself. If FOLDER
isn't absolute, is given twice, or had no file made in or below it by any run, there's no plan, and
the exit code is 2.

## Planning a queue

If you redirect your folders once and then run many jobs, record each by itself and plan them
together. Name a recording once for each run. `--at-once` is the most runs that go at the same time,
from 1, which is the default, to the number of recordings.

    seq 400000 > fewer
    out/scratch record -o small.jsonl -- sort -r -S 4M -T spill -o few fewer
    out/scratch plan job.jsonl small.jsonl small.jsonl --at-once 2 --memory 64M

Each run's warnings, if it has any, come under its own line:

    Job job.jsonl: sort -r -S 4M -T spill -o sorted numbers (309.0 ms)
    Job small.jsonl: sort -r -S 4M -T spill -o few fewer (124.6 ms)
    Job small.jsonl: sort -r -S 4M -T spill -o few fewer (124.6 ms)

    Move into memory:
    FILES     PEAK   TRAFFIC  PROGRAM        FOLDER
       46  9.8 MiB  31.9 MiB  /usr/bin/sort  /home/ann/spill

    Leave in place:
    FILES      PEAK  TRAFFIC  PROGRAM        FOLDER     WHY
        3  11.8 MiB      0 B  /usr/bin/sort  /home/ann  its files outlive the job

    Each run:
       PEAK     SAVED  RECORDING
    7.3 MiB  21.6 MiB  job.jsonl
    2.6 MiB   5.1 MiB  small.jsonl
    2.6 MiB   5.1 MiB  small.jsonl

    With up to 2 running at once, they need 9.8 MiB of the 64.0 MiB allowed.
    That saves about 31.9 MiB of the 31.9 MiB of scratch traffic.

The runs may go in any order, and start at any times. So the plan leaves room for any two of these
to be at their peaks together. With `--mixed`, it also leaves room for what each of the others has
left behind, so you needn't copy anything out until the queue has ended.

A program and folder is one group in all the runs, and lasting work in any run holds it back. Its
FILES and TRAFFIC are totals, and its PEAK is what it would need if it alone moved. "Each run" gives
a run's own peak and saving for the groups that move.

A folder doesn't count as still there if a run only renames or links a folder, or a file that isn't
the job's, into it. So if it's gone in another run, whose files then count with the folder above,
that group may move.

If any recording is missing or refused, there's no plan. A hundred recordings of 5,000 files each
take about a second. The cost also grows with the runs times the groups, so 3,000 runs that each
have three folders of their own take about 6 seconds and 1.5 GB.

## Which files count as the job's

Every regular file that the job opens for writing, whether or not it held anything before, and
whether or not the job then changes it.

- It belongs to the first program that opens it for writing, and to the folder that it's in then.
- Its lifetime starts at that opening, which `report --files` shows as MADE. From then it takes up
  space for its whole length, and its traffic is what the job reads, writes and maps from then on.
- If it's gone when the job ends, it was scratch. If not, it outlives the job.

Files that the job only opens for reading aren't followed. Nor is a descriptor that the job
inherits, as from `scratch record ... >> log`, unless the job empties its file.

A recording ends with a count and a checksum of its lines, and is refused if they don't match. One
by an earlier version doesn't show what arrives from another folder or which files are replaced, and
may miscount mappings. Older ones don't show who else handles each file. The oldest also have no
checksum, and may leave out files that were edited in place. They're all still read, with a warning
to record the job again.

## How it works

`record` stops the job at each system call with ptrace. It asks /proc which file a descriptor stands
for, and inotify when a file is really gone. That costs tens of microseconds a call, so a job that
makes many small calls runs far slower, and its lifetimes stretch. Before Linux 6.11, a call that
grows a mapping costs more the more mappings there are. If a process outside the job resizes one of
its files, that's only seen when the job next uses the file. If one thread truncates a file while
others are writing to it, their writes are taken to have finished first, so the peak may be too
high. It can be too low if several append at once, and the file is cut to a length that no one of
them would have passed alone.

Linux delivers even an ignored signal to a traced job. If that interrupts a wait such as epoll_wait,
or a long write, `record` has the job carry on with the call for the time or the bytes that are
left.

A job that's being recorded can differ from one that runs alone:
- It can't gain privileges by setuid, or use ptrace itself.
- If it closes its standard error, others don't notice until it ends, since the recorder keeps that
  for its own messages. That goes for its output too, if they're the same pipe, as after `2>&1`.
- If it's started holding a lock from `fcntl(F_SETLK)` or `lockf`, the recorder holds that for it
  until its command closes a descriptor that it inherited for the file. The job can't unlock it in
  any other way, or take it again. Stet's runtime loses such a lock on the standard input before the
  job starts.
- A signal that it ignores can still make sendmmsg, splice, a wait of io_uring or AIO and the like
  return the part that they've done. It can also let in a signal that a call such as epoll_pwait was
  holding back.
- If the recorder is killed during a call that it has restarted, a wait may last longer, and a write
  may report fewer bytes than it wrote.
- Once Ctrl-Z has stopped its command, all of its processes wait until the recorder is continued, as
  by `fg` or `bg`. If the command stops without Ctrl-Z, the shell isn't told until you press that.
- Ctrl-Z is likelier to freeze the terminal if it comes while the job is starting a program.
- Each of its files takes one of your inotify watches, so if it has enough to use them all up, it
  can't add a watch itself.
- It starts with SIGCHLD not ignored. Stet's runtime resets that before the tool can look.
- The runtime also fills a closed standard stream with a /dev/null that's open the wrong way, so the
  job gets such a stream closed, even after `0> /dev/null`. It stays open if the recorder can see
  that its parent has it too, or if it's the input and SIGHUP is ignored, as under nohup. So an
  input that was closed is open if SIGHUP is ignored.

The system calls are in src/linux.c, which runs inside the program and outside package.stet's limits.

## What's proved, and what's tested

These rules are proved of the plan, for any recordings. Each is a heading among the claims on
`advise`, in src/advice.stet.

- **It fits.** The files that it moves fit in the memory together, whenever the runs start, so long
  as no more than `--at-once` go at the same time. The need that it gives is the most that they could
  take up. Each file counts once, at its latest size in whole pages, until its recording says that
  it's gone.
- **Lasting work stays.** It moves no group that's recorded as opening another group's lasting file
  for writing, renaming it or linking it, or as having a file replaced by one. Without `--mixed`, it
  also moves no group that has a lasting file in any run. Nor does it then move a `--whole` folder if
  any program makes a lasting file there, opens one there for writing, or renames or links one of the
  job's into it.
- **Nothing arrives.** It moves no group whose program is recorded as renaming or linking something
  into its folder from one that counts as another. It doesn't move a `--whole` folder if any program
  is recorded as doing that from outside it. Both hold even with `--mixed`.
- **Each file is in one group.** With `--whole`, the files that are made in or below the folder all
  move, or none do.
- **The figures are exact.** Its saving is the recorded traffic of the scratch files that move, apart
  from those that were already in memory. Each run's own peak and saving are exactly those of its
  files that move.
- **It saves the most.** No other choice that fits and keeps to these rules would save more, unless
  the plan says that there were too many choices to try. Even then, it saves as much as any one group
  could by itself.

One rule is proved of recording, by the claims in src/ledger.stet and by `fits_all_that_was_seen` in
src/proofs/advice.stet.

- **No peak is lost.** A recording leaves out some of the sizes that were measured, but that loses no
  peak and makes none up. So a plan that fits one recording also fits every size that was measured in
  that run.

These rules are about the recorded files, each in the group in which it was made. They don't cover
all that may end up in a folder that you redirect. So these can overflow the memory, or put lasting
work in it, with no warning:
- a file that isn't the job's, such as the log in `scratch record ... > log`
- what comes with a folder that's renamed to be one of the folders above it
- without `--whole`, what another program renames or links into it, and the files in a folder inside
  it that outlasts the job

The proofs don't cover measuring the job, saving and loading its recording, or printing the plan, and
they don't rule out a crash.

If the search stops early, it then adds any groups that still fit. That the result fits and saves no
less is checked each time, and the program stops if it doesn't.

Checked each time that a recording is read:
- Its events are in order, and it has an end.
- Its count and checksum match its lines. That catches accidents, but not forgery, and an earlier
  version's recording gets only the warning.

Only tested:
- That a sound recording is accepted, and that the search gets to the best plan for small jobs. It's
  compared with trying every choice. Wherever it stops, no group that's left out would have fitted.
- Which folder a gone one counts as in a queue, and the limit of 4 EiB. Drawn queues' plans, with and
  without `--whole`, are compared with a model that tries every choice and every timing.
- Saving and loading the lines, the checksum, the options, and all that's printed, including the
  warnings and that each group gets one row. That includes reading FOLDER, and when it's refused.
- Finding the job's files, measuring them, counting each once, and knowing when it's gone. Jobs that
  are drawn at random are compared with a model, and with what they leave on the disk. They use an
  earlier run's files and hard links, and their processes copy, pass, inherit and map descriptors.
  Other jobs free space or truncate a file during another thread's long call, and compete for inode
  numbers.
- Counting each mapped byte once. Drawn jobs that map, grow and rearrange their mappings are compared
  with a model.
- Seeing who opens, renames and links each file or folder, and from where to where. Drawn jobs' plans
  are compared with a model. That includes finding which files were replaced by lasting ones.
- That a job behaves as it does alone, and the rest of `record`, on real jobs with threads and
  signals, and under an interactive bash.

The early notices of older kernels are only imitated. On such a kernel, a
hard-linked file may be taken for gone while only a process outside the job holds it, or if such a
process gave it a second name and the job never used it while it had both.

On a file system that has no file handles, such as most containers' overlays, an inode's number is
all that tells files apart. If a nameless file has the number of a hard-linked one that seems to
have gone, you're warned, and the linked one counts as outliving the job. That can hold back groups
that were safe to move. Such a file, or one that can't be watched, counts again each time it's
overwritten, and a later file with its number is taken for it unless that's empty when it's opened.
And if the job renames or links a file that isn't its own, a lasting file that later gets its number
holds back that group too, with no warning.
