# Notes

## Rules that must always hold
1. The groups that I'm told to move fit in my memory together, with all that their files already
   held, at every recorded moment, in whatever order the runs go, and however up to `--at-once` of
   them overlap.
2. A file counts once, however many processes, descriptors or names it has.
3. A file takes up space until it's known to be gone. Closing it isn't enough, and nor is removing
   its name.
4. A file that outlives the job is lasting work, even if an earlier run began it, and is never
   treated as scratch. Without `--mixed`, I'm never told to move a group that, in any run, includes
   such a file, opens one for writing in its folder, renames or links one there, or has a file
   replaced by one.
5. I'm never told to move a group that gets files or folders from another folder, by a rename or a
   link.
6. Each file is in exactly one row of the plan. With `--whole`, I'm never told to move only some of
   the files that are made in or below that folder.
7. I'm not told that a choice is the best if another that fits would save more.
8. A job that I record reads, writes and finishes as it would alone, with the same exit code, and I
   get its recording if that can be saved. README.md lists the exceptions.
9. If a recording is damaged or may have missed something, I'm told.

## Other rules
What's recorded:
- A job ends when its command exits, as for `time`. Processes that it leaves running are let go,
  what they still hold has outlived the job, and `report` and `plan` warn of them.
- A file's program is an executable, so a script's files belong to its interpreter. A file keeps its
  folder even if it's renamed later.
- Opening an inherited file again for writing, as by /dev/stdout, makes it the job's like any other.
- The kernel's own files, in /proc and /sys, are never the job's.
- A file's space is its length, or what the job has reserved with fallocate if that's more, rounded
  up to 4 KiB. Holes count, since a mapping can fill them unseen. Contents that the opening itself
  discards, as `>` does, never count.
- A mapping covers the bytes that the job asks for, and not the rest of its last page. Bytes past the
  greatest length that its file reaches never count, even if space is reserved for them.
- A file that can't be watched, because its owner can't read it or inotify is at its limit, counts as
  outliving the job. `report` and `plan` warn of that, of any other gap, and of a job that failed.
- Older kernels may say too soon that a hard-linked file is gone. So if the job still maps it then, or
  has any descriptor waiting in a socket, it counts as a file that can't be watched.

Renames and links:
- A rename or a link holds a group back even if the file only becomes the job's later, or is moved
  on again. So does one whose process is killed during it. One that fails doesn't.
- A folder that's renamed to be a group's folder, or the one for `--whole`, counts as files arriving
  there, even if it's empty. A symlink, a pipe or the like holds nothing back.
- A file that's linked by its descriptor, or through a symlink, comes from the folder that it's
  really in. One from O_TMPFILE is in the folder that it was made in.
- A file that isn't the job's counts as lasting work if it replaces one that is, unless it's gone too
  when the job ends. Two files that are exchanged each replace the other, and so do two that are
  renamed to one name at the same time.

Planning:
- Files in different runs are different files, even if they have the same path.
- A group that handles another group's lasting work in one run stays, even if all of its own files
  are in other runs.
- In a queue, a folder counts as still there in every run if it's a group's folder in any one of them,
  for any program, or if one of them renames or links one of its files into it. That goes by the
  folders that each run has when it's planned alone, without `--whole`. Opening a file there for
  writing counts too, since a recording doesn't tell that from a rename.
- With `--whole`, a program that handles another group's lasting work in or below that folder holds
  back `(all)`, and not the group in the folder above.
- The folder for `--whole` is compared with the recorded ones byte for byte, apart from slashes at its
  end. So a symlink or `..` in it isn't followed, and a character that the tables replace with U+FFFD
  has to be given as it really is.
- Files that are already in memory, as in /dev/shm, save nothing. But if their group moves for its
  other files, in another run or elsewhere under `--whole`, they count against `--memory` too.
- Sizes such as 512M are powers of 1,024. A peak, and the memory allowed beside it, are shown rounded up.
- The search for the best plan stops after a fixed amount of work.
- A recording is refused if it adds up to over 4 EiB, and so is a queue. If several of a queue's
  recordings are refused, the error names the first.

The recorder:
- Ctrl-C and Ctrl-\ are left to the job. SIGTERM, SIGHUP, SIGUSR1 and SIGUSR2 are passed on to it,
  unless it has the same signal waiting or has had it within about a second, as when its whole
  process group is sent one.
- After Ctrl-Z, the recorder stops once the job's command has, and not at all if that carries on.
  The job's other processes get a second to stop too. One that's slower is continued when it stops
  itself.
- If the recorder is killed, the job carries on, and there's no recording.
- A relative `--output` starts at the folder that `record` was started in, even if the job has moved
  that folder or removed it.
