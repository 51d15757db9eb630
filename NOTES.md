# Notes

## Open questions
- In a queue, should a folder count as still there if a run only renames or links a folder, or a file
  that isn't the job's, into it? For now it doesn't, since folders count as they did before. So if
  it's gone in another run, whose files then count with the folder above, that group may move.

## Rules that must always hold
1. The groups that I'm told to move fit in my memory together, at every recorded moment, in whatever
   order the runs go, and however up to `--at-once` of them overlap.
2. A file counts once, however many processes, descriptors or names it has.
3. A file takes up space until it's known to be gone. Closing it isn't enough, and nor is removing
   its name.
4. A file that outlives the job is never treated as scratch.
5. I'm not told that a choice is the best if another that fits would save more.
6. Recording doesn't change what my job reads, writes or exits with. README.md lists the exceptions.
7. If a recording is damaged or may have missed something, I'm told.
8. Without `--mixed`, I'm never told to move a group that includes lasting work in any run, whether
   that run or an earlier one began the file.
9. The memory that a plan says it needs covers what the job's files already held.
10. Without `--mixed`, I'm never told to redirect a program's folder if it opened the job's lasting
    work for writing there, or renamed or linked it there, in any run.
11. With `--whole`, I'm never told to move only some of the files that are made in or below that
    folder.
12. Each file is in exactly one row of the plan.
13. I'm never told to move a group that gets files or folders from another folder, by a rename or a
    link.
14. Without `--mixed`, I'm never told to move a group whose file the job replaces with lasting work.
15. A job that I record finishes as it would alone, and I get its recording if that can be saved.
    README.md lists the exceptions.

## Other rules
- A group with both scratch and lasting files stays unless the student passes `--mixed`. Its lasting
  files then take up memory until the whole queue has ended, and save nothing.
- Files in different runs are different files, even if they have the same path.
- A group that handles another group's lasting work in one run stays, even if all of its own files
  are in other runs.
- An old file takes up space from when the job opens it for writing. So contents that the opening
  itself discards, as `>` does, never count.
- A job ends when its command exits, as for `time`. Processes that it leaves running are let go,
  what they still hold has outlived the job, and `report` and `plan` warn of them.
- A recording with no checksum is read, and `report` and `plan` warn each time that damage to it
  can't be seen.
- A file's program is an executable, so a script's files belong to its interpreter. A file keeps its
  folder even if it's renamed later.
- A rename or a link holds a group back even if the file only becomes the job's later, or is moved
  on again. So does one whose process is killed during it. One that fails doesn't.
- A folder that's renamed to be a group's folder, or the one for `--whole`, counts as files arriving
  there, even if it's empty. A symlink, a pipe or the like holds nothing back.
- A file that's linked by its descriptor, or through a symlink, comes from the folder that it's
  really in. One from O_TMPFILE is in the folder that it was made in.
- A file that isn't the job's counts as lasting work if it replaces one that is, unless it's gone too
  when the job ends. Two files that are exchanged each replace the other, and so do two that are
  renamed to one name at the same time.
- Opening an inherited file again for writing, as by /dev/stdout, makes it the job's like any other.
- The kernel's own files, in /proc and /sys, are never the job's.
- A folder that's gone when the job ends, such as one from mkdtemp, counts as the nearest folder
  above it that's still there. A lasting folder inside another is a group of its own.
- In a queue, a folder counts as still there in every run if it's a group's folder in any one of them,
  for any program, or if one of them renames or links one of its files into it. That goes by the
  folders that each run has when it's planned alone, without `--whole`. Opening a file there for
  writing counts too, since a recording doesn't tell that from a rename.
- With `--whole`, the files that are made in or below that folder are one group, `(all)`, whichever
  programs make them, and even if the job removes the folder. Any program that handles another
  group's lasting work in or below it holds back `(all)`, and not the group in the folder above.
- The folder for `--whole` is compared with the recorded ones byte for byte, apart from slashes at its
  end. So a symlink or `..` in it isn't followed, and a character that the tables replace with U+FFFD
  has to be given as it really is.
- There's no plan, and the exit code is 2, if that folder isn't absolute, if no run made a file in or
  below it, or if `--whole` is given twice, even with the same folder.
- A file's space is its length, or what the job has reserved with fallocate if that's more, rounded
  up to 4 KiB. Holes count, since a mapping can fill them unseen.
- A mapping covers the bytes that the job asks for, and not the rest of its last page. Bytes past the
  greatest length that its file reaches never count, even if space is reserved for them.
- Files that are already in memory, as in /dev/shm, save nothing. Their groups aren't chosen, and
  don't count against `--memory`. But if a group moves for its other files, in another run or
  elsewhere under `--whole`, they all count.
- A file that can't be watched, because its owner can't read it or inotify is at its limit, counts as
  outliving the job. `report` and `plan` warn of that, of any other gap, and of a job that failed.
- Older kernels may say too soon that a hard-linked file is gone. So if the job still maps it then, or
  has any descriptor waiting in a socket, it counts as a file that can't be watched.
- Sizes such as 512M are powers of 1,024. A peak, and the memory allowed beside it, are shown rounded up.
- The search for the best plan stops after a fixed amount of work, and the plan then says so. It still
  saves at least as much as any one group that could be moved by itself.
- Ctrl-C and Ctrl-\ are left to the job. SIGTERM, SIGHUP, SIGUSR1 and SIGUSR2 are passed on to it,
  unless it has the same signal waiting or has had it within about a second, as when its whole
  process group is sent one.
- After Ctrl-Z, the recorder stops once the job's command has, and not at all if that carries on.
  The job's other processes get a second to stop too. One that's slower is continued when it stops
  itself.
- If the recorder is killed, the job carries on, and there's no recording.
- A relative `--output` starts at the folder that `record` was started in, even if the job has moved
  that folder or removed it.
- A recording that's cut short or makes no sense is refused, as is one that adds up to over 4 EiB.
  A queue gets no plan if any of its recordings is refused, or if together they're over 4 EiB. The
  error names the first one that's refused.
