// What `plan` prints for one run.
import server/scenarios { run_command }
import ./main { expect_output, size_in, with_recordings }
import ./recording { Usage }
import ./sample_events { arrived, gone, handled, made, mib, render_events, usage }
import ./samples { recording_of }

test "groups that take turns share the memory, and the rest have a reason" with scenarios {
  expect_output(
    recording_of(render_events()),
    "plan job --memory 8M",
    """

      Move into memory:
      FILES     PEAK   TRAFFIC  PROGRAM      FOLDER
          2  6.0 MiB  20.0 MiB  /bin/render  /tmp
          1  8.0 MiB   8.0 MiB  /bin/encode  /tmp

      Leave in place:
      FILES     PEAK  TRAFFIC  PROGRAM      FOLDER    WHY
          1  5.0 MiB  5.0 MiB  /bin/shade   /tmp      doesn't fit beside the chosen groups
          2  3.0 MiB  2.0 MiB  /bin/render  /work     some of its files outlive the job (see --mixed)
          1  1.0 MiB      0 B  /bin/encode  /dev/shm  already in memory

      Together they peak at 8.0 MiB of the 8.0 MiB allowed.
      That saves about 28.0 MiB of the 35.0 MiB of scratch traffic.
      """,
  )
}

test "with --mixed, a file that outlives the job takes up memory and saves nothing" with scenarios {
  expect_output(
    recording_of(render_events()),
    "plan job -m 3M --mixed",
    """

      Move into memory:
      FILES     PEAK  TRAFFIC  PROGRAM      FOLDER
          2  3.0 MiB  2.0 MiB  /bin/render  /work

      Leave in place:
      FILES     PEAK   TRAFFIC  PROGRAM      FOLDER    WHY
          2  6.0 MiB  20.0 MiB  /bin/render  /tmp      too large by itself
          1  8.0 MiB   8.0 MiB  /bin/encode  /tmp      too large by itself
          1  5.0 MiB   5.0 MiB  /bin/shade   /tmp      too large by itself
          1  1.0 MiB       0 B  /bin/encode  /dev/shm  already in memory

      Together they peak at 3.0 MiB of the 3.0 MiB allowed.
      That saves about 2.0 MiB of the 35.0 MiB of scratch traffic.
      Warning: copy out the 1 file left by /bin/render in /work.
      """,
  )
}

test "a group of outputs, or of idle files, never moves" with scenarios {
  events = made(0, 0, "render", "/work", mib, usage(1, 9))
    + made(1, 0, "render", "/tmp", 0, Usage {})
    + gone(1, 5)
  expect_output(
    recording_of(events),
    "plan job -m 1G {each("", "--mixed")}",
    """

      Leave in place:
      FILES     PEAK  TRAFFIC  PROGRAM      FOLDER  WHY
          1  1.0 MiB      0 B  /bin/render  /work   its files outlive the job
          1      0 B      0 B  /bin/render  /tmp    no traffic to save

      Nothing is worth moving into 1.0 GiB of memory.
      """,
  )
}

test "a group that handles another's lasting work stays, even with --mixed" with scenarios {
  events = made(0, 0, "render", "/work", mib, usage(1, 0))
    + made(1, 0, "render", "/out", mib, usage(3, 0))
    + made(2, 0, "encode", "/out", mib, usage(1, 0))
    + made(3, 0, "shade", "/out", mib, usage(2, 0))
    + made(4, 0, "tag", "/out", 0, Usage {})
    + ["render", "encode", "tag", "mv"].flat_map(program => handled(0, program, "/out"))
    + handled(1, "shade", "/out")
    + [1, 3, 4].flat_map(file => gone(Size(file), 5))
  expect_output(
    recording_of(events),
    "plan job -m 1G {each("", "--mixed")}",
    """

      Move into memory:
      FILES     PEAK  TRAFFIC  PROGRAM     FOLDER
          1  1.0 MiB  2.0 MiB  /bin/shade  /out

      Leave in place:
      FILES     PEAK  TRAFFIC  PROGRAM      FOLDER  WHY
          1  1.0 MiB  3.0 MiB  /bin/render  /out    it handles another group's lasting work
          1  1.0 MiB      0 B  /bin/render  /work   its files outlive the job
          1  1.0 MiB      0 B  /bin/encode  /out    its files outlive the job
          1      0 B      0 B  /bin/tag     /out    it handles another group's lasting work

      Together they peak at 1.0 MiB of the 1.0 GiB allowed.
      That saves about 2.0 MiB of the 5.0 MiB of scratch traffic.
      """,
  )
}

test "a group that gets files from elsewhere stays, and only lasting work is a better reason"
    with scenarios {
  events = made(0, 0, "render", "/out", mib, usage(1, 0))
    + made(1, 0, "encode", "/out", mib, usage(4, 0))
    + made(2, 0, "shade", "/out", 2048 * mib, usage(3, 0))
    + made(3, 0, "tag", "/out", mib, usage(2, 0))
    + made(4, 0, "tag", "/out", mib, usage(1, 0))
    + made(5, 0, "tag", "/dev/shm", mib, usage(1, 0))
    + made(6, 0, "touch", "/out", 0, Usage {})
    + handled(0, "encode", "/out")
    + ["render", "encode", "shade", "tag", "touch"].flat_map(it => arrived(it, "/work", "/out"))
    + arrived("tag", "/dev/shm/a", "/dev/shm")
    + [1, 2, 3, 5, 6].flat_map(file => gone(Size(file), 5))
  expect_output(
    recording_of(events),
    "plan job -m 1G {each("", "--mixed")}",
    """

      Leave in place:
      FILES     PEAK  TRAFFIC  PROGRAM      FOLDER    WHY
          1  1.0 MiB  4.0 MiB  /bin/encode  /out      it handles another group's lasting work
          1  2.0 GiB  3.0 MiB  /bin/shade   /out      files arrive from another folder
          2  2.0 MiB  2.0 MiB  /bin/tag     /out      files arrive from another folder
          1  1.0 MiB      0 B  /bin/render  /out      its files outlive the job
          1  1.0 MiB      0 B  /bin/tag     /dev/shm  files arrive from another folder
          1      0 B      0 B  /bin/touch   /out      files arrive from another folder

      Nothing is worth moving into 1.0 GiB of memory.
      """,
  )
}

test "a folder of the size that a plan gives is large enough" with scenarios {
  expect_output(
    recording_of(made(0, 0, "render", "/tmp", 1070 * mib, usage(1070, 0)) + gone(0, 5)),
    "plan job -m 2G",
    """

      Move into memory:
      FILES     PEAK  TRAFFIC  PROGRAM      FOLDER
          1  1.1 GiB  1.0 GiB  /bin/render  /tmp

      Together they peak at 1.1 GiB of the 2.0 GiB allowed.
      That saves about 1.0 GiB of the 1.0 GiB of scratch traffic.
      """,
  )
}

type Mantissa = Int where 1 <= it <= 1 << 20

test "each peak that's printed is enough, and within a tenth of what's needed" (
  pages: Mantissa,
  scale: u8,
) with scenarios {
  size = Size((pages * 4096) << (scale % 20))
  recording = recording_of(made(0, 0, "render", "/tmp", size, usage(1, 0)) + gone(0, 5))
  with_recordings([("job", recording)], () => {
    table = run_command("report job").stdout.lines()
    plan = run_command("plan job -m {size}").stdout.lines()
    peaks = [
      size_in(table[3].words().list()[3..].join(" ")),
      size_in(plan[4].words().list()[1..].join(" ")),
      size_in(plan[6].trim_prefix("Together they peak at ")),
    ]
    for peak in peaks { expect size <= peak <= size + size / 10 }
    expect peaks[2] <= size_in(plan[6].cut_text("of the ").1 else "")
  })
}

test "the memory has to be a size" with scenarios {
  with_recordings([("job", recording_of([]))], () => {
    expect run_command("plan job {each("", "--memory=lots", "--memory=-1")}").exit_code == 2
  })
}
