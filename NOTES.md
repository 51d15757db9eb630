# Notes

## Open questions
- **May a group move if some of its files outlive the job?** Redirecting a group moves all of its
  files, and an output in memory is lost at the next restart. So such a group isn't recommended
  unless the student passes `--mixed`. Its lasting files then take up memory, and save nothing.
- **When does a job end?** When its command exits, as for `time`. Processes that it leaves running
  are let go, what they still hold has outlived the job, and `report` and `plan` warn of them.

## Rules that must always hold
1. The groups that I'm told to move fit in my memory together, at every recorded moment.
2. A file counts once, however many processes, descriptors or names it has.
3. A file takes up space until it's known to be gone. Closing it isn't enough, and nor is removing
   its name.
4. A file that outlives the job is never treated as scratch.
5. I'm not told that a choice is the best if another that fits would save more.
6. Recording doesn't change what my job reads, writes or exits with.
7. If a recording is damaged or may have missed something, I'm told.

## Other rules
- A file is the job's if it's a regular file that was empty when the job opened it for writing, or
  that the job emptied. So inputs, and files that are edited in place, aren't followed.
- A file's program is the executable that made it, so a script's files belong to its interpreter.
  Its folder is the one that it was made in, even if it's renamed later.
- A folder that's gone when the job ends, such as one from mkdtemp, counts as the nearest folder
  above it that's still there. A lasting folder inside another is a group of its own.
- A file's space is its length, or what fallocate has reserved if that's more, rounded up to 4 KiB.
  Holes count, since a mapping can fill them unseen.
- Files that are already in memory, as in /dev/shm, save nothing. Their groups aren't chosen, and
  don't count against `--memory`.
- A file that can't be watched, because its owner can't read it or inotify is at its limit, counts as
  outliving the job. `report` and `plan` warn of that, of any other gap, and of a job that failed.
- Sizes such as 512M are powers of 1,024.
- The search for the best plan stops after a fixed amount of work, and the plan then says so.
- Ctrl-C and Ctrl-\ are left to the job, and SIGTERM and SIGHUP are passed on to it. The recording is
  saved when the job ends, and is a hidden file beside its destination until then. If the recorder is
  killed, the job carries on.
- A recording that's cut short or makes no sense is refused, as is one that adds up to over 4 EiB.
