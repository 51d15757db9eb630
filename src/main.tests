// These tests run the real main on a simulated machine, with recordings that are written by hand.
import server/scenarios { CommandResult, run_command }
import ./recording { Event, Gap, Missed, Usage }
import ./sample_events {
  arrived, folder_gone, gone, handled, made, mib, render_events, usage, written,
}
import ./samples { recording_of }

// Runs `check` on a machine that has these recordings, each under its name.
fn with_recordings(recordings: [(Text, Text)], check: fn()) {
  scenarios.run(main, autostart: false, () => {
    for (name, recording) in recordings { scenarios.write_file(name, recording) }
    check()
  })
}

fn expect_run(recording: Str, arguments: Str, expected: CommandResult) {
  with_recordings([("job", recording)], () => { expect run_command(arguments) == expected })
}

fn expect_output(recording: Str, arguments: Str, output: Str) {
  expect_run(recording, arguments, CommandResult {
    stdout: "Job: render hall.scene (2.0 s)\n{output}\n",
  })
}

test "the report has a row for each program and folder" with scenarios {
  expect_output(
    recording_of(render_events()),
    "report job",
    """

      FILES  OUTLIVE  NAMELESS     PEAK  WRITTEN      READ  REREAD  MAPPED  MEDIAN LIFE   LONGEST  PROGRAM      FOLDER
          2        0         1  6.0 MiB  6.0 MiB  14.0 MiB       1       0        1.5 s     1.5 s  /bin/render  /tmp
          1        0         0  8.0 MiB  8.0 MiB       0 B       0       0     100.0 ms  100.0 ms  /bin/encode  /tmp
          1        0         0  5.0 MiB      0 B       0 B       0       1      20.0 ms   20.0 ms  /bin/shade   /tmp
          2        1         0  3.0 MiB  4.0 MiB   1.0 MiB       0       0     100.0 ms  100.0 ms  /bin/render  /work
          1        0         0  1.0 MiB  1.0 MiB       0 B       0       0      50.0 ms   50.0 ms  /bin/encode  /dev/shm
      """,
  )
}

test "the report can list each file" with scenarios {
  expect_output(
    recording_of(render_events()),
    "report job --files",
    """

         MADE      LIFE  LARGEST  WRITTEN      READ  SIGNS            PROGRAM      FOLDER    NAME
       0.0 ms     1.5 s  4.0 MiB  4.0 MiB  12.0 MiB  nameless,reread  /bin/render  /tmp      f0
      10.0 ms   20.0 ms  2.0 MiB  2.0 MiB   2.0 MiB  read             /bin/render  /tmp      f1
      20.0 ms   20.0 ms  5.0 MiB      0 B       0 B  mapped           /bin/shade   /tmp      f2
        1.6 s  100.0 ms  8.0 MiB  8.0 MiB       0 B  -                /bin/encode  /tmp      f3
        1.7 s  100.0 ms  1.0 MiB  1.0 MiB   1.0 MiB  read             /bin/render  /work     f4
        1.8 s  outlives  3.0 MiB  3.0 MiB       0 B  -                /bin/render  /work     f5
        1.9 s   50.0 ms  1.0 MiB  1.0 MiB       0 B  -                /bin/encode  /dev/shm  f6
      """,
  )
}

test "a failed job and a gap in the recording are pointed out" with scenarios {
  expect_output(
    recording_of([:missed(Missed { gap: :async_io })], exit_code: 130),
    "report job",
    """
      Warning: the job exited with 130, so a full run may need more.
      Warning: the job used io_uring or AIO, so files, sizes and traffic may be missing.

      The job made no files.
      """,
  )
}

test "a damaged or missing recording is refused" with scenarios {
  expect_run(recording_of(gone(0, 1)), "report job", CommandResult {
    exit_code: 125,
    stderr: "scratch: job: line 2: this event is about a file that hasn't been made, or is gone\n",
  })

  expect_run("", "report other", CommandResult {
    exit_code: 125,
    stderr: "scratch: other: no such file or folder\n",
  })
}

const commands: List<Text> = ["report job", "report job --files", "plan job --memory 1M"]

test "every command warns of every kind of gap" with scenarios {
  gap = each(Gap.all)
  recording = recording_of(render_events() + [:missed(Missed { gap })])
  with_recordings([("job", recording)], () => {
    for command in commands {
      expect run_command(command).stdout.lines()[1] == "Warning: {gap.warning}."
    }
  })
}

test "a recording that has lost its sizes is refused" with scenarios {
  lines = recording_of(render_events()).lines().filter(line => not line.contains("resized"))
  expect_run(lines.join("\n"), each(commands), CommandResult {
    exit_code: 125,
    stderr: "scratch: job: line 22: the checksum doesn't match, so lines are missing or have been changed\n",
  })
}

const too_old =
  "Warning: this recording is too old to show who else handles lasting work. Record it again."

test "an earlier version's recording is read, with a warning" with scenarios {
  expect_output(
    """
      \{"event":"started","command":["render","hall.scene"]}
      \{"event":"ended","at":2000000,"exit_code":0}
      """,
    each(commands),
    """
      Warning: this recording has no checksum, so damage can't be seen. Record it again.
      {too_old}

      The job made no files.
      """,
  )
}

test "a sealed recording that doesn't say who handles each file is read, with a warning"
    with scenarios {
  expect_output(
    """
      \{"event":"started","command":["render","hall.scene"]}
      \{"event":"ended","at":2000000,"exit_code":0,"seal":\{"line_count":2,"checksum":3233924752}}
      """,
    each(commands),
    "{too_old}\n\nThe job made no files.",
  )
}

test "a recording that doesn't show arrivals, replacements or mapped bytes is read, with a warning"
    with scenarios {
  expect_output(
    """
      \{"event":"started","command":["render","hall.scene"],"has_handlers":true}
      \{"event":"ended","at":2000000,"exit_code":0,"seal":\{"line_count":2,"checksum":3215218063}}
      """,
    each(commands),
    """
      Warning: this recording is too old to show all that's renamed, replaced or mapped. Record it again.

      The job made no files.
      """,
  )
}

test "groups that take turns share the memory, and the rest have a reason" with scenarios {
  expect_output(
    recording_of(render_events()),
    "plan job --memory 8M",
    """

      Move into memory:
      FILES     PEAK   TRAFFIC  PROGRAM      FOLDER
          2  6.0 MiB  20.0 MiB  /bin/render  /tmp
          1  8.0 MiB   8.0 MiB  /bin/encode  /tmp

      Leave in place:
      FILES     PEAK  TRAFFIC  PROGRAM      FOLDER    WHY
          1  5.0 MiB  5.0 MiB  /bin/shade   /tmp      doesn't fit beside the chosen groups
          2  3.0 MiB  2.0 MiB  /bin/render  /work     some of its files outlive the job (see --mixed)
          1  1.0 MiB      0 B  /bin/encode  /dev/shm  already in memory

      Together they peak at 8.0 MiB of the 8.0 MiB allowed.
      That saves about 28.0 MiB of the 35.0 MiB of scratch traffic.
      """,
  )
}

test "with --mixed, a file that outlives the job takes up memory and saves nothing" with scenarios {
  expect_output(
    recording_of(render_events()),
    "plan job -m 3M --mixed",
    """

      Move into memory:
      FILES     PEAK  TRAFFIC  PROGRAM      FOLDER
          2  3.0 MiB  2.0 MiB  /bin/render  /work

      Leave in place:
      FILES     PEAK   TRAFFIC  PROGRAM      FOLDER    WHY
          2  6.0 MiB  20.0 MiB  /bin/render  /tmp      too large by itself
          1  8.0 MiB   8.0 MiB  /bin/encode  /tmp      too large by itself
          1  5.0 MiB   5.0 MiB  /bin/shade   /tmp      too large by itself
          1  1.0 MiB       0 B  /bin/encode  /dev/shm  already in memory

      Together they peak at 3.0 MiB of the 3.0 MiB allowed.
      That saves about 2.0 MiB of the 35.0 MiB of scratch traffic.
      Warning: copy out the 1 file left by /bin/render in /work.
      """,
  )
}

test "a group of outputs, or of idle files, never moves" with scenarios {
  events = made(0, 0, "render", "/work", mib, usage(1, 9))
    + made(1, 0, "render", "/tmp", 0, Usage {})
    + gone(1, 5)
  expect_output(
    recording_of(events),
    "plan job -m 1G {each("", "--mixed")}",
    """

      Leave in place:
      FILES     PEAK  TRAFFIC  PROGRAM      FOLDER  WHY
          1  1.0 MiB      0 B  /bin/render  /work   its files outlive the job
          1      0 B      0 B  /bin/render  /tmp    no traffic to save

      Nothing is worth moving into 1.0 GiB of memory.
      """,
  )
}

test "a group that handles another's lasting work stays, even with --mixed" with scenarios {
  events = made(0, 0, "render", "/work", mib, usage(1, 0))
    + made(1, 0, "render", "/out", mib, usage(3, 0))
    + made(2, 0, "encode", "/out", mib, usage(1, 0))
    + made(3, 0, "shade", "/out", mib, usage(2, 0))
    + made(4, 0, "tag", "/out", 0, Usage {})
    + ["render", "encode", "tag", "mv"].flat_map(program => handled(0, program, "/out"))
    + handled(1, "shade", "/out")
    + [1, 3, 4].flat_map(file => gone(Size(file), 5))
  expect_output(
    recording_of(events),
    "plan job -m 1G {each("", "--mixed")}",
    """

      Move into memory:
      FILES     PEAK  TRAFFIC  PROGRAM     FOLDER
          1  1.0 MiB  2.0 MiB  /bin/shade  /out

      Leave in place:
      FILES     PEAK  TRAFFIC  PROGRAM      FOLDER  WHY
          1  1.0 MiB  3.0 MiB  /bin/render  /out    it handles another group's lasting work
          1  1.0 MiB      0 B  /bin/render  /work   its files outlive the job
          1  1.0 MiB      0 B  /bin/encode  /out    its files outlive the job
          1      0 B      0 B  /bin/tag     /out    it handles another group's lasting work

      Together they peak at 1.0 MiB of the 1.0 GiB allowed.
      That saves about 2.0 MiB of the 5.0 MiB of scratch traffic.
      """,
  )
}

test "a group that gets files from elsewhere stays, and only lasting work is a better reason"
    with scenarios {
  events = made(0, 0, "render", "/out", mib, usage(1, 0))
    + made(1, 0, "encode", "/out", mib, usage(4, 0))
    + made(2, 0, "shade", "/out", 2048 * mib, usage(3, 0))
    + made(3, 0, "tag", "/out", mib, usage(2, 0))
    + made(4, 0, "tag", "/out", mib, usage(1, 0))
    + made(5, 0, "tag", "/dev/shm", mib, usage(1, 0))
    + made(6, 0, "touch", "/out", 0, Usage {})
    + handled(0, "encode", "/out")
    + ["render", "encode", "shade", "tag", "touch"].flat_map(it => arrived(it, "/work", "/out"))
    + arrived("tag", "/dev/shm/a", "/dev/shm")
    + [1, 2, 3, 5, 6].flat_map(file => gone(Size(file), 5))
  expect_output(
    recording_of(events),
    "plan job -m 1G {each("", "--mixed")}",
    """

      Leave in place:
      FILES     PEAK  TRAFFIC  PROGRAM      FOLDER    WHY
          1  1.0 MiB  4.0 MiB  /bin/encode  /out      it handles another group's lasting work
          1  2.0 GiB  3.0 MiB  /bin/shade   /out      files arrive from another folder
          2  2.0 MiB  2.0 MiB  /bin/tag     /out      files arrive from another folder
          1  1.0 MiB      0 B  /bin/render  /out      its files outlive the job
          1  1.0 MiB      0 B  /bin/tag     /dev/shm  files arrive from another folder
          1      0 B      0 B  /bin/touch   /out      files arrive from another folder

      Nothing is worth moving into 1.0 GiB of memory.
      """,
  )
}

test "a folder of the size that a plan gives is large enough" with scenarios {
  expect_output(
    recording_of(made(0, 0, "render", "/tmp", 1070 * mib, usage(1070, 0)) + gone(0, 5)),
    "plan job -m 2G",
    """

      Move into memory:
      FILES     PEAK  TRAFFIC  PROGRAM      FOLDER
          1  1.1 GiB  1.0 GiB  /bin/render  /tmp

      Together they peak at 1.1 GiB of the 2.0 GiB allowed.
      That saves about 1.0 GiB of the 1.0 GiB of scratch traffic.
      """,
  )
}

type Mantissa = Int where 1 <= it <= 1 << 20

fn size_in(text: Str) -> Int {
  Memory.read(text.words().list()[..2].join(""))?.bytes else panic("a size is printed here")
}

test "each peak that's printed is enough, and within a tenth of what's needed" (
  pages: Mantissa,
  scale: u8,
) with scenarios {
  size = Size((pages * 4096) << (scale % 20))
  recording = recording_of(made(0, 0, "render", "/tmp", size, usage(1, 0)) + gone(0, 5))
  with_recordings([("job", recording)], () => {
    table = run_command("report job").stdout.lines()
    plan = run_command("plan job -m {size}").stdout.lines()
    peaks = [
      size_in(table[3].words().list()[3..].join(" ")),
      size_in(plan[4].words().list()[1..].join(" ")),
      size_in(plan[6].trim_prefix("Together they peak at ")),
    ]
    for peak in peaks { expect size <= peak <= size + size / 10 }
    expect peaks[2] <= size_in(plan[6].cut_text("of the ").1 else "")
  })
}

test "the memory has to be a size" with scenarios {
  with_recordings([("job", recording_of([]))], () => {
    expect run_command("plan job {each("", "--memory=lots", "--memory=-1")}").exit_code == 2
  })
}

// A queue of runs.

fn both_at_once(tiles: Size, cache: Size) -> List<Event> {
  written(0, "render", "/p/tiles", tiles)
    + written(1, "render", "/p/cache", cache)
    + gone(0)
    + gone(1)
}

// One renderer's runs, which share the folders in /p.
fn renders() -> List<(Text, Text)> {
  big_cache = recording_of(both_at_once(1, 7))
  in_turn =
    written(0, "render", "/p/tiles", 4) + gone(0) + written(1, "render", "/p/cache", 4) + gone(1)
  edits_copy = written(0, "cp", "/p/cache", 1) + handled(0, "render", "/p/cache")
  removes_tiles =
    written(0, "render", "/p/tiles/part", 20) + gone(0) + folder_gone("/p/tiles/part", "/p")
  moves_to_tiles = written(0, "render", "/p/cache", 1) + handled(0, "render", "/p/tiles")
  half_limit = made(0, 0, "render", "/tmp", 0, Usage { bytes_read: 1 << 61 }) + gone(0)
  [
    ("big_tiles", recording_of(both_at_once(6, 2))),
    ("big_cache", big_cache),
    ("in_turn", recording_of(in_turn)),
    ("keeps_tile", recording_of(written(0, "render", "/p/tiles", 9))),
    ("edits_copy", recording_of(edits_copy)),
    ("removes_tiles", recording_of(removes_tiles)),
    ("moves_to_tiles", recording_of(moves_to_tiles)),
    ("half_limit", recording_of(half_limit)),
    ("failed", recording_of([], exit_code: 3)),
    ("gap\n", recording_of([:missed(Missed { gap: :async_io })])),
    ("short", big_cache.lines()[..3].join("\n")),
  ]
}

// Returns the lines that follow the runs' own, with one space between their words.
fn planned(arguments: Str) -> List<Text> {
  ran = run_command("plan {arguments}")
  expect ran.exit_code == 0 and ran.stderr == ""
  lines = ran.stdout.lines().filter(line => not line.is_empty() and not line.starts_with("Job"))
  lines
    .map(line => line.words().list().join(" ").replace("/bin/", ""))
    .filter(line => not line.starts_with("FILES") and not line.starts_with("PEAK"))
}

test "a queue's plan has a line and a row for each run" with scenarios {
  with_recordings(renders(), () => {
    expect run_command("plan big_tiles big_cache -m 7M") == CommandResult {
      stdout: """
        Job big_tiles: render hall.scene (2.0 s)
        Job big_cache: render hall.scene (2.0 s)

        Move into memory:
        FILES     PEAK  TRAFFIC  PROGRAM      FOLDER
            2  7.0 MiB  9.0 MiB  /bin/render  /p/cache

        Leave in place:
        FILES     PEAK  TRAFFIC  PROGRAM      FOLDER    WHY
            2  6.0 MiB  7.0 MiB  /bin/render  /p/tiles  doesn't fit beside the chosen groups

        Each run:
           PEAK    SAVED  RECORDING
        2.0 MiB  2.0 MiB  big_tiles
        7.0 MiB  7.0 MiB  big_cache

        With up to 1 running at once, they need 7.0 MiB of the 7.0 MiB allowed.
        That saves about 9.0 MiB of the 16.0 MiB of scratch traffic.

        """,
    }
  })
}

test "runs that take turns share the memory" with scenarios {
  with_recordings(renders(), () => {
    expect planned("big_tiles big_cache -m 8M") == [
      "Move into memory:",
      "2 7.0 MiB 9.0 MiB render /p/cache",
      "2 6.0 MiB 7.0 MiB render /p/tiles",
      "Each run:",
      "8.0 MiB 8.0 MiB big_tiles",
      "8.0 MiB 8.0 MiB big_cache",
      "With up to 1 running at once, they need 8.0 MiB of the 8.0 MiB allowed.",
      "That saves about 16.0 MiB of the 16.0 MiB of scratch traffic.",
    ]
    expect planned("big_tiles big_cache -m 6M")[..5] == [
      "Move into memory:",
      "2 6.0 MiB 7.0 MiB render /p/tiles",
      "Leave in place:",
      "2 7.0 MiB 9.0 MiB render /p/cache too large by itself",
      "Each run:",
    ]
  })
}

test "runs that overlap need room for each one's peak" with scenarios {
  with_recordings(renders(), () => {
    expect planned("big_tiles big_cache --at-once 2 -m 16M").last_items(2) == [
      "With up to 2 running at once, they need 16.0 MiB of the 16.0 MiB allowed.",
      "That saves about 16.0 MiB of the 16.0 MiB of scratch traffic.",
    ]
    expect planned("big_tiles big_cache --at-once 2 -m 8M") == [
      "Move into memory:",
      "2 7.0 MiB 7.0 MiB render /p/tiles",
      "Leave in place:",
      "2 9.0 MiB 9.0 MiB render /p/cache too large by itself",
      "Each run:",
      "6.0 MiB 6.0 MiB big_tiles",
      "1.0 MiB 1.0 MiB big_cache",
      "With up to 2 running at once, they need 7.0 MiB of the 8.0 MiB allowed.",
      "That saves about 7.0 MiB of the 16.0 MiB of scratch traffic.",
    ]
  })
}

test "a recording that's named twice is two runs, in any order" with scenarios {
  with_recordings(renders(), () => {
    lines = planned(
      "{each("big_tiles big_tiles big_cache", "big_cache big_tiles big_tiles")} --at-once 2 -m 12M"
    )
    expect lines[..3]
      == ["Move into memory:", "3 12.0 MiB 13.0 MiB render /p/tiles", "Leave in place:"]
    expect lines.last_items(2) == [
      "With up to 2 running at once, they need 12.0 MiB of the 12.0 MiB allowed.",
      "That saves about 13.0 MiB of the 24.0 MiB of scratch traffic.",
    ]
  })
}

test "groups that take turns in each run still share the memory when runs overlap" with scenarios {
  with_recordings(renders(), () => {
    expect planned("in_turn in_turn --at-once 2 -m 8M") == [
      "Move into memory:",
      "2 8.0 MiB 8.0 MiB render /p/tiles",
      "2 8.0 MiB 8.0 MiB render /p/cache",
      "Each run:",
      "4.0 MiB 8.0 MiB in_turn",
      "4.0 MiB 8.0 MiB in_turn",
      "With up to 2 running at once, they need 8.0 MiB of the 8.0 MiB allowed.",
      "That saves about 16.0 MiB of the 16.0 MiB of scratch traffic.",
    ]
  })
}

test "a lasting file in any run makes its group mixed, and stays until the queue ends"
    with scenarios {
  with_recordings(renders(), () => {
    expect planned("big_tiles keeps_tile -m 64M")[..4] == [
      "Move into memory:",
      "1 2.0 MiB 2.0 MiB render /p/cache",
      "Leave in place:",
      "2 15.0 MiB 6.0 MiB render /p/tiles some of its files outlive the job (see --mixed)",
    ]
    expect planned("big_tiles keeps_tile --mixed -m 17M").last_items(5) == [
      "8.0 MiB 8.0 MiB big_tiles",
      "9.0 MiB 0 B keeps_tile",
      "With up to 1 running at once, they need 17.0 MiB of the 17.0 MiB allowed.",
      "That saves about 8.0 MiB of the 8.0 MiB of scratch traffic.",
      "Warning: copy out the 1 file left by render in /p/tiles.",
    ]
    expect planned("big_tiles keeps_tile --mixed -m 16M").last_items(3) == [
      "With up to 1 running at once, they need 15.0 MiB of the 16.0 MiB allowed.",
      "That saves about 6.0 MiB of the 8.0 MiB of scratch traffic.",
      "Warning: copy out the 1 file left by render in /p/tiles.",
    ]
    expect planned("big_tiles keeps_tile keeps_tile --mixed -m 26M").last_items(3) == [
      "With up to 1 running at once, they need 26.0 MiB of the 26.0 MiB allowed.",
      "That saves about 8.0 MiB of the 8.0 MiB of scratch traffic.",
      "Warning: copy out the 2 files left by render in /p/tiles.",
    ]
  })
}

test "a group stays if it handles another's lasting work in any run" with scenarios {
  with_recordings(renders(), () => {
    expect planned(
      "{each("big_tiles edits_copy", "edits_copy big_tiles")} -m 64M {each("", "--mixed")}"
    )[..6]
      == [
        "Move into memory:",
        "1 6.0 MiB 6.0 MiB render /p/tiles",
        "Leave in place:",
        "1 2.0 MiB 2.0 MiB render /p/cache it handles another group's lasting work",
        "1 1.0 MiB 0 B cp /p/cache its files outlive the job",
        "Each run:",
      ]
  })
}

test "a folder that's gone in one run is still there if it's a group's in another" with scenarios {
  with_recordings(renders(), () => {
    expect planned("removes_tiles -m 64M")[..2]
      == ["Move into memory:", "1 20.0 MiB 20.0 MiB render /p"]
    expect planned("removes_tiles removes_tiles -m 64M")[..2]
      == ["Move into memory:", "2 20.0 MiB 40.0 MiB render /p"]
    expect planned("{each("big_tiles removes_tiles", "removes_tiles big_tiles")} -m 8M")[..5] == [
      "Move into memory:",
      "1 2.0 MiB 2.0 MiB render /p/cache",
      "Leave in place:",
      "2 20.0 MiB 26.0 MiB render /p/tiles too large by itself",
      "Each run:",
    ]
  })
}

test "a run that only renames lasting work into a folder holds it back where it's gone"
    with scenarios {
  with_recordings(renders(), () => {
    expect planned("{each("removes_tiles moves_to_tiles", "moves_to_tiles removes_tiles")} -m 64M")
      == [
        "Leave in place:",
        "1 20.0 MiB 20.0 MiB render /p/tiles it handles another group's lasting work",
        "1 1.0 MiB 0 B render /p/cache its files outlive the job",
        "Nothing is worth moving into 64.0 MiB of memory.",
      ]
  })
}

test "if nothing moves, there's no table of runs" with scenarios {
  with_recordings(renders(), () => {
    expect planned("keeps_tile keeps_tile -m 64M") == [
      "Leave in place:",
      "2 18.0 MiB 0 B render /p/tiles its files outlive the job",
      "Nothing is worth moving into 64.0 MiB of memory.",
    ]
    expect planned("failed failed -m 64M").last() == "The job made no files."
  })
}

test "one run at once changes nothing for one recording" with scenarios {
  with_recordings(renders(), () => {
    expect run_command("plan big_tiles --at-once 1 -m 8M") == run_command("plan big_tiles -m 8M")
  })
}

test "each run's warnings are under its own line, which its name can't break" with scenarios {
  with_recordings(renders(), () => {
    expect run_command("plan big_tiles failed 'gap\n' -m 8M").stdout.lines()[..6] == [
      "Job big_tiles: render hall.scene (2.0 s)",
      "Job failed: render hall.scene (2.0 s)",
      "Warning: the job exited with 3, so a full run may need more.",
      "Job gap\u{FFFD}: render hall.scene (2.0 s)",
      "Warning: {Gap.async_io.warning}.",
      "",
    ]
  })
}

test "a queue gets no plan if one of its recordings is refused or missing" with scenarios {
  with_recordings(renders(), () => {
    expect run_command("plan big_tiles short big_cache -m 8M") == CommandResult {
      exit_code: 125,
      stderr: "scratch: short: line 3: the recording stops before the job's end\n",
    }

    expect run_command("plan big_tiles other -m 8M")
      == CommandResult { exit_code: 125, stderr: "scratch: other: no such file or folder\n" }
  })
}

test "recordings are refused if together they pass 4 EiB" with scenarios {
  with_recordings(renders(), () => {
    expect planned("half_limit half_limit -m 1M").last()
      == "That saves about 4.0 EiB of the 4.0 EiB of scratch traffic."
    expect run_command(
      "plan half_limit half_limit {each("big_tiles", "half_limit half_limit half_limit")} -m 1M"
    )
      == CommandResult {
        exit_code: 125,
        stderr: "scratch: the recordings together: the sizes add up to more than 4 EiB\n",
      }
  })
}

test "the runs at once have to be from 1 to the number of recordings" with scenarios {
  with_recordings(renders(), () => {
    ran = run_command(
      "plan big_tiles big_cache -m 8M --at-once={each("0", "3", "1.5", "-1", "9".repeat(30))}"
    )
    expect ran.exit_code == 2 and ran.stdout == ""
    expect ran.stderr.contains("name a recording once for each run")
    expect run_command("plan -m 8M").exit_code == 2
  })
}

// Moving a whole folder.

// Jobs whose programs share the folders in /p.
fn pipelines() -> List<(Text, Text)> {
  all_gone = gone(0) + gone(1) + gone(2)
  together =
    written(0, "cp", "/p/t", 6) + written(1, "dd", "/p/t", 4) + written(2, "dd", "/p/cache", 3)
  in_turn = written(0, "cp", "/p/t", 6) + gone(0) + written(1, "dd", "/p/t", 4) + gone(1)
  nested =
    written(0, "cp", "/p/t", 2) + written(1, "dd", "/p/t/sub", 3) + written(2, "cp", "/p/t2", 1)
  spilled = written(0, "cp", "/p/spill", 6) + gone(0) + written(1, "cp", "/p", 1)
  [
    ("together", recording_of(together + all_gone)),
    ("in_turn", recording_of(in_turn)),
    ("nested", recording_of(nested + all_gone)),
    ("removes_spill", recording_of(spilled + folder_gone("/p/spill", "/p"))),
    ("keeps_file", recording_of(written(0, "tar", "/p/t/sub", 1) + handled(0, "dd", "/p/t"))),
    ("moves_work_in", recording_of(written(0, "tar", "/p", 1) + handled(0, "mv", "/p/t/sub"))),
    ("empty", recording_of([])),
  ]
}

test "a whole folder is one row, and isn't moved in part" with scenarios {
  with_recordings(pipelines(), () => {
    expect planned("together -m 9M")[..4] == [
      "Move into memory:",
      "1 6.0 MiB 6.0 MiB cp /p/t",
      "1 3.0 MiB 3.0 MiB dd /p/cache",
      "Leave in place:",
    ]
    expect run_command("plan together -m 9M --whole /p/t") == CommandResult {
      stdout: """
        Job: render hall.scene (2.0 s)

        Move into memory:
        FILES     PEAK  TRAFFIC  PROGRAM  FOLDER
            1  3.0 MiB  3.0 MiB  /bin/dd  /p/cache

        Leave in place:
        FILES      PEAK   TRAFFIC  PROGRAM  FOLDER  WHY
            2  10.0 MiB  10.0 MiB  (all)    /p/t    too large by itself

        Together they peak at 3.0 MiB of the 9.0 MiB allowed.
        That saves about 3.0 MiB of the 13.0 MiB of scratch traffic.

        """,
    }
  })
}

test "a whole folder competes for memory like any other group" with scenarios {
  with_recordings(pipelines(), () => {
    expect planned("together --whole /p/t -m 10M") == [
      "Move into memory:",
      "2 10.0 MiB 10.0 MiB (all) /p/t",
      "Leave in place:",
      "1 3.0 MiB 3.0 MiB dd /p/cache doesn't fit beside the chosen groups",
      "Together they peak at 10.0 MiB of the 10.0 MiB allowed.",
      "That saves about 10.0 MiB of the 13.0 MiB of scratch traffic.",
    ]
    expect planned("together --whole /p/t -m 13M")[..4] == [
      "Move into memory:",
      "2 10.0 MiB 10.0 MiB (all) /p/t",
      "1 3.0 MiB 3.0 MiB dd /p/cache",
      "Together they peak at 13.0 MiB of the 13.0 MiB allowed.",
    ]
  })
}

test "programs that take turns in a whole folder share its memory" with scenarios {
  with_recordings(pipelines(), () => {
    expect planned("in_turn --whole /p/t -m 6M")[..2]
      == ["Move into memory:", "2 6.0 MiB 10.0 MiB (all) /p/t"]
  })
}

test "a whole folder takes in those below it, and slashes at its end are ignored" with scenarios {
  (folder, rows): (Text, List<Text>) = each(
    ("/p/t", ["2 5.0 MiB 5.0 MiB (all) /p/t", "1 1.0 MiB 1.0 MiB cp /p/t2"]),
    (
      "/p/t/sub",
      [
        "1 3.0 MiB 3.0 MiB (all) /p/t/sub",
        "1 2.0 MiB 2.0 MiB cp /p/t",
        "1 1.0 MiB 1.0 MiB cp /p/t2",
      ],
    ),
    ("/", ["3 6.0 MiB 6.0 MiB (all) /"]),
  )
  with_recordings(pipelines(), () => {
    expect planned("nested --whole {folder}{each("", "/", "//")} -m 64M")
      == ["Move into memory:"] + rows + [
        "Together they peak at 6.0 MiB of the 64.0 MiB allowed.",
        "That saves about 6.0 MiB of the 6.0 MiB of scratch traffic.",
      ]
  })
}

test "a whole folder that the job removes isn't counted with its parent" with scenarios {
  with_recordings(pipelines(), () => {
    expect planned("removes_spill -m 64M").last()
      == "Nothing is worth moving into 64.0 MiB of memory."
    expect planned("removes_spill -m 64M --whole /p/spill") == [
      "Move into memory:",
      "1 6.0 MiB 6.0 MiB (all) /p/spill",
      "Leave in place:",
      "1 1.0 MiB 0 B cp /p its files outlive the job",
      "Together they peak at 6.0 MiB of the 64.0 MiB allowed.",
      "That saves about 6.0 MiB of the 6.0 MiB of scratch traffic.",
    ]
  })
}

test "a whole folder is one group in every run of a queue" with scenarios {
  with_recordings(pipelines(), () => {
    expect planned("together in_turn --at-once 2 --whole /p/t -m 16M") == [
      "Move into memory:",
      "4 16.0 MiB 20.0 MiB (all) /p/t",
      "Leave in place:",
      "1 3.0 MiB 3.0 MiB dd /p/cache doesn't fit beside the chosen groups",
      "Each run:",
      "10.0 MiB 10.0 MiB together",
      "6.0 MiB 10.0 MiB in_turn",
      "With up to 2 running at once, they need 16.0 MiB of the 16.0 MiB allowed.",
      "That saves about 20.0 MiB of the 23.0 MiB of scratch traffic.",
    ]
    expect planned("together nested --whole /p/t2 -m 64M").has("1 1.0 MiB 1.0 MiB (all) /p/t2")
  })
}

test "any program's lasting file makes a whole folder mixed" with scenarios {
  with_recordings(pipelines(), () => {
    expect planned("in_turn keeps_file --whole /p/t -m 64M")[..2] == [
      "Leave in place:",
      "3 7.0 MiB 10.0 MiB (all) /p/t some of its files outlive the job (see --mixed)",
    ]
    expect planned("in_turn keeps_file --whole /p/t -m 64M --mixed").last_items(3) == [
      "With up to 1 running at once, they need 7.0 MiB of the 64.0 MiB allowed.",
      "That saves about 10.0 MiB of the 10.0 MiB of scratch traffic.",
      "Warning: copy out the 1 file left by (all) in /p/t.",
    ]
  })
}

test "a whole folder stays if any program puts lasting work from elsewhere in it" with scenarios {
  with_recordings(pipelines(), () => {
    expect planned("in_turn moves_work_in --whole /p/t -m 64M {each("", "--mixed")}") == [
      "Leave in place:",
      "2 6.0 MiB 10.0 MiB (all) /p/t it handles another group's lasting work",
      "1 1.0 MiB 0 B tar /p its files outlive the job",
      "Nothing is worth moving into 64.0 MiB of memory.",
    ]
  })
}

test "the whole folder has to be absolute, given once, and have a file made in it" with scenarios {
  (arguments, why): (Text, Text) = each(
    ("together --whole t", "--whole must be an absolute path"),
    ("together --whole=", "--whole must be an absolute path"),
    ("together --whole /p/t --whole /p/cache", "--whole was given twice"),
    ("--whole=/p/t together -m 1M --whole=/p/t", "--whole was given twice"),
    ("together --whole /p/t2", "no run made a file in or below /p/t2"),
    ("together --whole /p/cache/../t", "no run made a file in or below /p/cache/../t"),
    ("moves_work_in --whole /p/t", "no run made a file in or below /p/t"),
    ("empty empty --whole /", "no run made a file in or below /"),
  )
  with_recordings(pipelines(), () => {
    ran = run_command("plan {arguments} -m 64M")
    expect ran.exit_code == 2 and ran.stdout == "" and ran.stderr.contains(why)
  })
}

test "other options may still be repeated, and a recording may be called --whole" with scenarios {
  with_recordings(pipelines(), () => {
    scenarios.write_file(
      "--whole",
      scenarios.read_file("together") else panic("together is one of the jobs"),
    )
    expect planned("-m 1M -m 10M --whole /p/t -- --whole")
      == planned("together --whole /p/t -m 10M")
  })
}

test "the help shows --whole, which only plan takes" with scenarios {
  with_recordings(pipelines(), () => {
    expect run_command("plan --help").stdout
      .lines()
      .has("  --whole FOLDER     plan the files made in or below one folder as one group")
    expect run_command("report together --whole /p/t").exit_code == 2
  })
}
