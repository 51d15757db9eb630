// These tests run the real main on a simulated machine, with recordings that are written by hand.
import server/scenarios { CommandResult, run_command }
import ./recording { Event, Gap, Gone, Handled, Made, Missed, Origin, Resized, Usage, Used }
import ./samples { recording_of }

const mib = 1 << 20

fn made(file: Size, ms: Size, program: Str, folder: Str, size: Size, usage: Usage) -> List<Event> {
  origin = Origin { program: "/bin/{program}", folder }
  is_in_memory = folder == "/dev/shm"
  [
    :made(Made { file, at: ms * 1000, origin, name: "f{file}", is_in_memory }),
    :resized(Resized { file, size }),
    :used(Used { file, usage }),
  ]
}

fn gone(file: Size, ms: Size) -> List<Event> { [:gone(Gone { file, at: ms * 1000 })] }

fn usage(written: Size, read_back: Size) -> Usage {
  Usage { bytes_written: written * mib, bytes_read: read_back * mib }
}

// The tiles overlap the shadow map, and both are gone before the encoder starts. The renderer's
// output is in the same folder as one of its temporary files.
fn render_events() -> List<Event> {
  made(0, 0, "render", "/tmp", 4 * mib, Usage { ..usage(4, 12), was_nameless: true })
    + made(1, 10, "render", "/tmp", 2 * mib, usage(2, 2))
    + made(2, 20, "shade", "/tmp", 5 * mib, Usage { bytes_mapped: 10 * mib })
    + gone(1, 30)
    + gone(2, 40)
    + gone(0, 1500)
    + made(3, 1600, "encode", "/tmp", 8 * mib, usage(8, 0))
    + gone(3, 1700)
    + made(4, 1700, "render", "/work", mib, usage(1, 1))
    + gone(4, 1800)
    + made(5, 1800, "render", "/work", 3 * mib, usage(3, 0))
    + made(6, 1900, "encode", "/dev/shm", mib, usage(1, 0))
    + gone(6, 1950)
}

fn expect_run(recording: Str, arguments: Str, expected: CommandResult) {
  scenarios.run(main, autostart: false, files: [("job", recording)], () => {
    expect run_command(arguments) == expected
  })
}

fn expect_output(recording: Str, arguments: Str, output: Str) {
  expect_run(recording, arguments, CommandResult {
    stdout: "Job: render hall.scene (2.0 s)\n{output}\n",
  })
}

test "the report has a row for each program and folder" with scenarios {
  expect_output(
    recording_of(render_events()),
    "report job",
    """

      FILES  OUTLIVE  NAMELESS     PEAK  WRITTEN      READ  REREAD  MAPPED  MEDIAN LIFE   LONGEST  PROGRAM      FOLDER
          2        0         1  6.0 MiB  6.0 MiB  14.0 MiB       1       0        1.5 s     1.5 s  /bin/render  /tmp
          1        0         0  8.0 MiB  8.0 MiB       0 B       0       0     100.0 ms  100.0 ms  /bin/encode  /tmp
          1        0         0  5.0 MiB      0 B       0 B       0       1      20.0 ms   20.0 ms  /bin/shade   /tmp
          2        1         0  3.0 MiB  4.0 MiB   1.0 MiB       0       0     100.0 ms  100.0 ms  /bin/render  /work
          1        0         0  1.0 MiB  1.0 MiB       0 B       0       0      50.0 ms   50.0 ms  /bin/encode  /dev/shm
      """,
  )
}

test "the report can list each file" with scenarios {
  expect_output(
    recording_of(render_events()),
    "report job --files",
    """

         MADE      LIFE  LARGEST  WRITTEN      READ  SIGNS            PROGRAM      FOLDER    NAME
       0.0 ms     1.5 s  4.0 MiB  4.0 MiB  12.0 MiB  nameless,reread  /bin/render  /tmp      f0
      10.0 ms   20.0 ms  2.0 MiB  2.0 MiB   2.0 MiB  read             /bin/render  /tmp      f1
      20.0 ms   20.0 ms  5.0 MiB      0 B       0 B  mapped           /bin/shade   /tmp      f2
        1.6 s  100.0 ms  8.0 MiB  8.0 MiB       0 B  -                /bin/encode  /tmp      f3
        1.7 s  100.0 ms  1.0 MiB  1.0 MiB   1.0 MiB  read             /bin/render  /work     f4
        1.8 s  outlives  3.0 MiB  3.0 MiB       0 B  -                /bin/render  /work     f5
        1.9 s   50.0 ms  1.0 MiB  1.0 MiB       0 B  -                /bin/encode  /dev/shm  f6
      """,
  )
}

test "a failed job and a gap in the recording are pointed out" with scenarios {
  expect_output(
    recording_of([:missed(Missed { gap: :async_io })], exit_code: 130),
    "report job",
    """
      Warning: the job exited with 130, so a full run may need more.
      Warning: the job used io_uring or AIO, so files, sizes and traffic may be missing.

      The job made no files.
      """,
  )
}

test "a damaged or missing recording is refused" with scenarios {
  expect_run(recording_of(gone(0, 1)), "report job", CommandResult {
    exit_code: 125,
    stderr: "scratch: job: line 2: this event is about a file that hasn't been made, or is gone\n",
  })

  expect_run("", "report other", CommandResult {
    exit_code: 125,
    stderr: "scratch: other: no such file or folder\n",
  })
}

const commands: List<Text> = ["report job", "report job --files", "plan job --memory 1M"]

test "every command warns of every kind of gap" with scenarios {
  gap = each(Gap.all)
  recording = recording_of(render_events() + [:missed(Missed { gap })])
  scenarios.run(main, autostart: false, files: [("job", recording)], () => {
    for command in commands {
      expect run_command(command).stdout.lines()[1] == "Warning: {gap.warning}."
    }
  })
}

test "a recording that has lost its sizes is refused" with scenarios {
  lines = recording_of(render_events()).lines().filter(line => not line.contains("resized"))
  expect_run(lines.join("\n"), each(commands), CommandResult {
    exit_code: 125,
    stderr: "scratch: job: line 22: the checksum doesn't match, so lines are missing or have been changed\n",
  })
}

const too_old =
  "Warning: this recording is too old to show who else handles lasting work. Record it again."

test "an earlier version's recording is read, with a warning" with scenarios {
  expect_output(
    """
      \{"event":"started","command":["render","hall.scene"]}
      \{"event":"ended","at":2000000,"exit_code":0}
      """,
    each(commands),
    """
      Warning: this recording has no checksum, so damage can't be seen. Record it again.
      {too_old}

      The job made no files.
      """,
  )
}

test "a sealed recording that doesn't say who handles each file is read, with a warning"
    with scenarios {
  expect_output(
    """
      \{"event":"started","command":["render","hall.scene"]}
      \{"event":"ended","at":2000000,"exit_code":0,"seal":\{"line_count":2,"checksum":3233924752}}
      """,
    each(commands),
    "{too_old}\n\nThe job made no files.",
  )
}

test "groups that take turns share the memory, and the rest have a reason" with scenarios {
  expect_output(
    recording_of(render_events()),
    "plan job --memory 8M",
    """

      Move into memory:
      FILES     PEAK   TRAFFIC  PROGRAM      FOLDER
          2  6.0 MiB  20.0 MiB  /bin/render  /tmp
          1  8.0 MiB   8.0 MiB  /bin/encode  /tmp

      Leave in place:
      FILES     PEAK  TRAFFIC  PROGRAM      FOLDER    WHY
          1  5.0 MiB  5.0 MiB  /bin/shade   /tmp      doesn't fit beside the chosen groups
          2  3.0 MiB  2.0 MiB  /bin/render  /work     some of its files outlive the job (see --mixed)
          1  1.0 MiB      0 B  /bin/encode  /dev/shm  already in memory

      Together they peak at 8.0 MiB of the 8.0 MiB allowed.
      That saves about 28.0 MiB of the 35.0 MiB of scratch traffic.
      """,
  )
}

test "with --mixed, a file that outlives the job takes up memory and saves nothing" with scenarios {
  expect_output(
    recording_of(render_events()),
    "plan job -m 3M --mixed",
    """

      Move into memory:
      FILES     PEAK  TRAFFIC  PROGRAM      FOLDER
          2  3.0 MiB  2.0 MiB  /bin/render  /work

      Leave in place:
      FILES     PEAK   TRAFFIC  PROGRAM      FOLDER    WHY
          2  6.0 MiB  20.0 MiB  /bin/render  /tmp      too large by itself
          1  8.0 MiB   8.0 MiB  /bin/encode  /tmp      too large by itself
          1  5.0 MiB   5.0 MiB  /bin/shade   /tmp      too large by itself
          1  1.0 MiB       0 B  /bin/encode  /dev/shm  already in memory

      Together they peak at 3.0 MiB of the 3.0 MiB allowed.
      That saves about 2.0 MiB of the 35.0 MiB of scratch traffic.
      Warning: copy out the 1 file left by /bin/render in /work.
      """,
  )
}

test "a group of outputs, or of idle files, never moves" with scenarios {
  events = made(0, 0, "render", "/work", mib, usage(1, 9))
    + made(1, 0, "render", "/tmp", 0, Usage {})
    + gone(1, 5)
  expect_output(
    recording_of(events),
    "plan job -m 1G {each("", "--mixed")}",
    """

      Leave in place:
      FILES     PEAK  TRAFFIC  PROGRAM      FOLDER  WHY
          1  1.0 MiB      0 B  /bin/render  /work   its files outlive the job
          1      0 B      0 B  /bin/render  /tmp    no traffic to save

      Nothing is worth moving into 1.0 GiB of memory.
      """,
  )
}

fn handled(file: Size, program: Str, folder: Str) -> List<Event> {
  [:handled(Handled { file, by: Origin { program: "/bin/{program}", folder } })]
}

test "a group that handles another's lasting work stays, even with --mixed" with scenarios {
  events = made(0, 0, "render", "/work", mib, usage(1, 0))
    + made(1, 0, "render", "/out", mib, usage(3, 0))
    + made(2, 0, "encode", "/out", mib, usage(1, 0))
    + made(3, 0, "shade", "/out", mib, usage(2, 0))
    + made(4, 0, "tag", "/out", 0, Usage {})
    + ["render", "encode", "tag", "mv"].flat_map(program => handled(0, program, "/out"))
    + handled(1, "shade", "/out")
    + [1, 3, 4].flat_map(file => gone(Size(file), 5))
  expect_output(
    recording_of(events),
    "plan job -m 1G {each("", "--mixed")}",
    """

      Move into memory:
      FILES     PEAK  TRAFFIC  PROGRAM     FOLDER
          1  1.0 MiB  2.0 MiB  /bin/shade  /out

      Leave in place:
      FILES     PEAK  TRAFFIC  PROGRAM      FOLDER  WHY
          1  1.0 MiB  3.0 MiB  /bin/render  /out    it handles another group's lasting work
          1  1.0 MiB      0 B  /bin/render  /work   its files outlive the job
          1  1.0 MiB      0 B  /bin/encode  /out    its files outlive the job
          1      0 B      0 B  /bin/tag     /out    it handles another group's lasting work

      Together they peak at 1.0 MiB of the 1.0 GiB allowed.
      That saves about 2.0 MiB of the 5.0 MiB of scratch traffic.
      """,
  )
}

test "a folder of the size that a plan gives is large enough" with scenarios {
  expect_output(
    recording_of(made(0, 0, "render", "/tmp", 1070 * mib, usage(1070, 0)) + gone(0, 5)),
    "plan job -m 2G",
    """

      Move into memory:
      FILES     PEAK  TRAFFIC  PROGRAM      FOLDER
          1  1.1 GiB  1.0 GiB  /bin/render  /tmp

      Together they peak at 1.1 GiB of the 2.0 GiB allowed.
      That saves about 1.0 GiB of the 1.0 GiB of scratch traffic.
      """,
  )
}

type Mantissa = Int where 1 <= it <= 1 << 20

fn size_in(text: Str) -> Int {
  Memory.read(text.words().list()[..2].join(""))?.bytes else panic("a size is printed here")
}

test "each peak that's printed is enough, and within a tenth of what's needed" (
  pages: Mantissa,
  scale: u8,
) with scenarios {
  size = Size((pages * 4096) << (scale % 20))
  recording = recording_of(made(0, 0, "render", "/tmp", size, usage(1, 0)) + gone(0, 5))
  scenarios.run(main, autostart: false, files: [("job", recording)], () => {
    table = run_command("report job").stdout.lines()
    plan = run_command("plan job -m {size}").stdout.lines()
    peaks = [
      size_in(table[3].words().list()[3..].join(" ")),
      size_in(plan[4].words().list()[1..].join(" ")),
      size_in(plan[6].trim_prefix("Together they peak at ")),
    ]
    for peak in peaks { expect size <= peak <= size + size / 10 }
    expect peaks[2] <= size_in(plan[6].cut_text("of the ").1 else "")
  })
}

test "the memory has to be a size" with scenarios {
  scenarios.run(main, autostart: false, files: [("job", recording_of([]))], () => {
    expect run_command("plan job {each("", "--memory=lots", "--memory=-1")}").exit_code == 2
  })
}
