// What `report` prints, and the warnings and refusals that every command gives.
import server/scenarios { CommandResult, run_command }
import ./main { expect_output, expect_run, with_recordings }
import ./recording { Gap, Missed }
import ./sample_events { gone, render_events }
import ./samples { recording_of }

test "the report has a row for each program and folder" with scenarios {
  expect_output(
    recording_of(render_events()),
    "report job",
    """

      FILES  OUTLIVE  NAMELESS     PEAK  WRITTEN      READ  REREAD  MAPPED  MEDIAN LIFE   LONGEST  PROGRAM      FOLDER
          2        0         1  6.0 MiB  6.0 MiB  14.0 MiB       1       0        1.5 s     1.5 s  /bin/render  /tmp
          1        0         0  8.0 MiB  8.0 MiB       0 B       0       0     100.0 ms  100.0 ms  /bin/encode  /tmp
          1        0         0  5.0 MiB      0 B       0 B       0       1      20.0 ms   20.0 ms  /bin/shade   /tmp
          2        1         0  3.0 MiB  4.0 MiB   1.0 MiB       0       0     100.0 ms  100.0 ms  /bin/render  /work
          1        0         0  1.0 MiB  1.0 MiB       0 B       0       0      50.0 ms   50.0 ms  /bin/encode  /dev/shm
      """,
  )
}

test "the report can list each file" with scenarios {
  expect_output(
    recording_of(render_events()),
    "report job --files",
    """

         MADE      LIFE  LARGEST  WRITTEN      READ  SIGNS            PROGRAM      FOLDER    NAME
       0.0 ms     1.5 s  4.0 MiB  4.0 MiB  12.0 MiB  nameless,reread  /bin/render  /tmp      f0
      10.0 ms   20.0 ms  2.0 MiB  2.0 MiB   2.0 MiB  read             /bin/render  /tmp      f1
      20.0 ms   20.0 ms  5.0 MiB      0 B       0 B  mapped           /bin/shade   /tmp      f2
        1.6 s  100.0 ms  8.0 MiB  8.0 MiB       0 B  -                /bin/encode  /tmp      f3
        1.7 s  100.0 ms  1.0 MiB  1.0 MiB   1.0 MiB  read             /bin/render  /work     f4
        1.8 s  outlives  3.0 MiB  3.0 MiB       0 B  -                /bin/render  /work     f5
        1.9 s   50.0 ms  1.0 MiB  1.0 MiB       0 B  -                /bin/encode  /dev/shm  f6
      """,
  )
}

test "a failed job and a gap in the recording are pointed out" with scenarios {
  expect_output(
    recording_of([:missed(Missed { gap: :async_io })], exit_code: 130),
    "report job",
    """
      Warning: the job exited with 130, so a full run may need more.
      Warning: the job used io_uring or AIO, so files, sizes and traffic may be missing.

      The job made no files.
      """,
  )
}

test "a damaged or missing recording is refused" with scenarios {
  expect_run(recording_of(gone(0, 1)), "report job", CommandResult {
    exit_code: 125,
    stderr: "scratch: job: line 2: this event is about a file that hasn't been made, or is gone\n",
  })

  expect_run("", "report other", CommandResult {
    exit_code: 125,
    stderr: "scratch: other: no such file or folder\n",
  })
}

const commands: List<Text> = ["report job", "report job --files", "plan job --memory 1M"]

test "every command warns of every kind of gap" with scenarios {
  gap = each(Gap.all)
  recording = recording_of(render_events() + [:missed(Missed { gap })])
  with_recordings([("job", recording)], () => {
    for command in commands {
      expect run_command(command).stdout.lines()[1] == "Warning: {gap.warning}."
    }
  })
}

test "a recording that has lost its sizes is refused" with scenarios {
  lines = recording_of(render_events()).lines().filter(line => not line.contains("resized"))
  expect_run(lines.join("\n"), each(commands), CommandResult {
    exit_code: 125,
    stderr: "scratch: job: line 22: the checksum doesn't match, so lines are missing or have been changed\n",
  })
}

const too_old =
  "Warning: this recording is too old to show who else handles lasting work. Record it again."

test "an earlier version's recording is read, with a warning" with scenarios {
  expect_output(
    """
      \{"event":"started","command":["render","hall.scene"]}
      \{"event":"ended","at":2000000,"exit_code":0}
      """,
    each(commands),
    """
      Warning: this recording has no checksum, so damage can't be seen. Record it again.
      {too_old}

      The job made no files.
      """,
  )
}

test "a sealed recording that doesn't say who handles each file is read, with a warning"
    with scenarios {
  expect_output(
    """
      \{"event":"started","command":["render","hall.scene"]}
      \{"event":"ended","at":2000000,"exit_code":0,"seal":\{"line_count":2,"checksum":3233924752}}
      """,
    each(commands),
    "{too_old}\n\nThe job made no files.",
  )
}

test "a recording that doesn't show arrivals, replacements or mapped bytes is read, with a warning"
    with scenarios {
  expect_output(
    """
      \{"event":"started","command":["render","hall.scene"],"has_handlers":true}
      \{"event":"ended","at":2000000,"exit_code":0,"seal":\{"line_count":2,"checksum":3215218063}}
      """,
    each(commands),
    """
      Warning: this recording is too old to show all that's renamed, replaced or mapped. Record it again.

      The job made no files.
      """,
  )
}
