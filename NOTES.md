# Notes

## Open questions
- **May a group move if some of its files outlive the job?** Redirecting a group moves all of its
  files, and an output in memory is lost at the next restart. So such a group isn't recommended
  unless the student passes `--mixed`. Its lasting files then take up memory, and save nothing.
- **When does a job end?** When its command exits, as for `time`. Processes that it leaves running
  are let go with a warning, and what they still hold has outlived the job.

## Rules that must always hold
1. The groups that I'm told to move fit in my memory together, at every recorded moment.
2. A file counts once, however many processes, descriptors or names it has.
3. A file takes up space until it's known to be gone. Closing it isn't enough, and nor is removing
   its name.
4. A file that outlives the job is never treated as scratch.
5. I'm not told that a choice is the best if another that fits would save more.
6. Recording doesn't change what my job reads, writes or exits with.
7. If a recording is damaged or may have missed something, I'm told.
