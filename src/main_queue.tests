// What `plan` prints for a queue of runs.
import server/scenarios { CommandResult, run_command }
import ./main { planned, with_recordings }
import ./recording { Event, Gap, Missed, Usage }
import ./sample_events { folder_gone, gone, handled, made, written }
import ./samples { recording_of }

fn both_at_once(tiles: Size, cache: Size) -> List<Event> {
  written(0, "render", "/p/tiles", tiles)
    + written(1, "render", "/p/cache", cache)
    + gone(0)
    + gone(1)
}

// One renderer's runs, which share the folders in /p.
fn renders() -> List<(Text, Text)> {
  big_cache = recording_of(both_at_once(1, 7))
  in_turn =
    written(0, "render", "/p/tiles", 4) + gone(0) + written(1, "render", "/p/cache", 4) + gone(1)
  edits_copy = written(0, "cp", "/p/cache", 1) + handled(0, "render", "/p/cache")
  removes_tiles =
    written(0, "render", "/p/tiles/part", 20) + gone(0) + folder_gone("/p/tiles/part", "/p")
  moves_to_tiles = written(0, "render", "/p/cache", 1) + handled(0, "render", "/p/tiles")
  half_limit = made(0, 0, "render", "/tmp", 0, Usage { bytes_read: 1 << 61 }) + gone(0)
  [
    ("big_tiles", recording_of(both_at_once(6, 2))),
    ("big_cache", big_cache),
    ("in_turn", recording_of(in_turn)),
    ("keeps_tile", recording_of(written(0, "render", "/p/tiles", 9))),
    ("edits_copy", recording_of(edits_copy)),
    ("removes_tiles", recording_of(removes_tiles)),
    ("moves_to_tiles", recording_of(moves_to_tiles)),
    ("half_limit", recording_of(half_limit)),
    ("failed", recording_of([], exit_code: 3)),
    ("gap\n", recording_of([:missed(Missed { gap: :async_io })])),
    ("short", big_cache.lines()[..3].join("\n")),
  ]
}

test "a queue's plan has a line and a row for each run" with scenarios {
  with_recordings(renders(), () => {
    expect run_command("plan big_tiles big_cache -m 7M") == CommandResult {
      stdout: """
        Job big_tiles: render hall.scene (2.0 s)
        Job big_cache: render hall.scene (2.0 s)

        Move into memory:
        FILES     PEAK  TRAFFIC  PROGRAM      FOLDER
            2  7.0 MiB  9.0 MiB  /bin/render  /p/cache

        Leave in place:
        FILES     PEAK  TRAFFIC  PROGRAM      FOLDER    WHY
            2  6.0 MiB  7.0 MiB  /bin/render  /p/tiles  doesn't fit beside the chosen groups

        Each run:
           PEAK    SAVED  RECORDING
        2.0 MiB  2.0 MiB  big_tiles
        7.0 MiB  7.0 MiB  big_cache

        With up to 1 running at once, they need 7.0 MiB of the 7.0 MiB allowed.
        That saves about 9.0 MiB of the 16.0 MiB of scratch traffic.

        """,
    }
  })
}

test "runs that take turns share the memory" with scenarios {
  with_recordings(renders(), () => {
    expect planned("big_tiles big_cache -m 8M") == [
      "Move into memory:",
      "2 7.0 MiB 9.0 MiB render /p/cache",
      "2 6.0 MiB 7.0 MiB render /p/tiles",
      "Each run:",
      "8.0 MiB 8.0 MiB big_tiles",
      "8.0 MiB 8.0 MiB big_cache",
      "With up to 1 running at once, they need 8.0 MiB of the 8.0 MiB allowed.",
      "That saves about 16.0 MiB of the 16.0 MiB of scratch traffic.",
    ]
    expect planned("big_tiles big_cache -m 6M")[..5] == [
      "Move into memory:",
      "2 6.0 MiB 7.0 MiB render /p/tiles",
      "Leave in place:",
      "2 7.0 MiB 9.0 MiB render /p/cache too large by itself",
      "Each run:",
    ]
  })
}

test "runs that overlap need room for each one's peak" with scenarios {
  with_recordings(renders(), () => {
    expect planned("big_tiles big_cache --at-once 2 -m 16M").last_items(2) == [
      "With up to 2 running at once, they need 16.0 MiB of the 16.0 MiB allowed.",
      "That saves about 16.0 MiB of the 16.0 MiB of scratch traffic.",
    ]
    expect planned("big_tiles big_cache --at-once 2 -m 8M") == [
      "Move into memory:",
      "2 7.0 MiB 7.0 MiB render /p/tiles",
      "Leave in place:",
      "2 9.0 MiB 9.0 MiB render /p/cache too large by itself",
      "Each run:",
      "6.0 MiB 6.0 MiB big_tiles",
      "1.0 MiB 1.0 MiB big_cache",
      "With up to 2 running at once, they need 7.0 MiB of the 8.0 MiB allowed.",
      "That saves about 7.0 MiB of the 16.0 MiB of scratch traffic.",
    ]
  })
}

test "a recording that's named twice is two runs, in any order" with scenarios {
  with_recordings(renders(), () => {
    lines = planned(
      "{each("big_tiles big_tiles big_cache", "big_cache big_tiles big_tiles")} --at-once 2 -m 12M"
    )
    expect lines[..3]
      == ["Move into memory:", "3 12.0 MiB 13.0 MiB render /p/tiles", "Leave in place:"]
    expect lines.last_items(2) == [
      "With up to 2 running at once, they need 12.0 MiB of the 12.0 MiB allowed.",
      "That saves about 13.0 MiB of the 24.0 MiB of scratch traffic.",
    ]
  })
}

test "groups that take turns in each run still share the memory when runs overlap" with scenarios {
  with_recordings(renders(), () => {
    expect planned("in_turn in_turn --at-once 2 -m 8M") == [
      "Move into memory:",
      "2 8.0 MiB 8.0 MiB render /p/tiles",
      "2 8.0 MiB 8.0 MiB render /p/cache",
      "Each run:",
      "4.0 MiB 8.0 MiB in_turn",
      "4.0 MiB 8.0 MiB in_turn",
      "With up to 2 running at once, they need 8.0 MiB of the 8.0 MiB allowed.",
      "That saves about 16.0 MiB of the 16.0 MiB of scratch traffic.",
    ]
  })
}

test "a lasting file in any run makes its group mixed, and stays until the queue ends"
    with scenarios {
  with_recordings(renders(), () => {
    expect planned("big_tiles keeps_tile -m 64M")[..4] == [
      "Move into memory:",
      "1 2.0 MiB 2.0 MiB render /p/cache",
      "Leave in place:",
      "2 15.0 MiB 6.0 MiB render /p/tiles some of its files outlive the job (see --mixed)",
    ]
    expect planned("big_tiles keeps_tile --mixed -m 17M").last_items(5) == [
      "8.0 MiB 8.0 MiB big_tiles",
      "9.0 MiB 0 B keeps_tile",
      "With up to 1 running at once, they need 17.0 MiB of the 17.0 MiB allowed.",
      "That saves about 8.0 MiB of the 8.0 MiB of scratch traffic.",
      "Warning: copy out the 1 file left by render in /p/tiles.",
    ]
    expect planned("big_tiles keeps_tile --mixed -m 16M").last_items(3) == [
      "With up to 1 running at once, they need 15.0 MiB of the 16.0 MiB allowed.",
      "That saves about 6.0 MiB of the 8.0 MiB of scratch traffic.",
      "Warning: copy out the 1 file left by render in /p/tiles.",
    ]
    expect planned("big_tiles keeps_tile keeps_tile --mixed -m 26M").last_items(3) == [
      "With up to 1 running at once, they need 26.0 MiB of the 26.0 MiB allowed.",
      "That saves about 8.0 MiB of the 8.0 MiB of scratch traffic.",
      "Warning: copy out the 2 files left by render in /p/tiles.",
    ]
  })
}

test "a group stays if it handles another's lasting work in any run" with scenarios {
  with_recordings(renders(), () => {
    expect planned(
      "{each("big_tiles edits_copy", "edits_copy big_tiles")} -m 64M {each("", "--mixed")}"
    )[..6]
      == [
        "Move into memory:",
        "1 6.0 MiB 6.0 MiB render /p/tiles",
        "Leave in place:",
        "1 2.0 MiB 2.0 MiB render /p/cache it handles another group's lasting work",
        "1 1.0 MiB 0 B cp /p/cache its files outlive the job",
        "Each run:",
      ]
  })
}

test "a folder that's gone in one run is still there if it's a group's in another" with scenarios {
  with_recordings(renders(), () => {
    expect planned("removes_tiles -m 64M")[..2]
      == ["Move into memory:", "1 20.0 MiB 20.0 MiB render /p"]
    expect planned("removes_tiles removes_tiles -m 64M")[..2]
      == ["Move into memory:", "2 20.0 MiB 40.0 MiB render /p"]
    expect planned("{each("big_tiles removes_tiles", "removes_tiles big_tiles")} -m 8M")[..5] == [
      "Move into memory:",
      "1 2.0 MiB 2.0 MiB render /p/cache",
      "Leave in place:",
      "2 20.0 MiB 26.0 MiB render /p/tiles too large by itself",
      "Each run:",
    ]
  })
}

test "a run that only renames lasting work into a folder holds it back where it's gone"
    with scenarios {
  with_recordings(renders(), () => {
    expect planned("{each("removes_tiles moves_to_tiles", "moves_to_tiles removes_tiles")} -m 64M")
      == [
        "Leave in place:",
        "1 20.0 MiB 20.0 MiB render /p/tiles it handles another group's lasting work",
        "1 1.0 MiB 0 B render /p/cache its files outlive the job",
        "Nothing is worth moving into 64.0 MiB of memory.",
      ]
  })
}

test "if nothing moves, there's no table of runs" with scenarios {
  with_recordings(renders(), () => {
    expect planned("keeps_tile keeps_tile -m 64M") == [
      "Leave in place:",
      "2 18.0 MiB 0 B render /p/tiles its files outlive the job",
      "Nothing is worth moving into 64.0 MiB of memory.",
    ]
    expect planned("failed failed -m 64M").last() == "The job made no files."
  })
}

test "one run at once changes nothing for one recording" with scenarios {
  with_recordings(renders(), () => {
    expect run_command("plan big_tiles --at-once 1 -m 8M") == run_command("plan big_tiles -m 8M")
  })
}

test "each run's warnings are under its own line, which its name can't break" with scenarios {
  with_recordings(renders(), () => {
    expect run_command("plan big_tiles failed 'gap\n' -m 8M").stdout.lines()[..6] == [
      "Job big_tiles: render hall.scene (2.0 s)",
      "Job failed: render hall.scene (2.0 s)",
      "Warning: the job exited with 3, so a full run may need more.",
      "Job gap\u{FFFD}: render hall.scene (2.0 s)",
      "Warning: {Gap.async_io.warning}.",
      "",
    ]
  })
}

test "a queue gets no plan if one of its recordings is refused or missing" with scenarios {
  with_recordings(renders(), () => {
    expect run_command("plan big_tiles short big_cache -m 8M") == CommandResult {
      exit_code: 125,
      stderr: "scratch: short: line 3: the recording stops before the job's end\n",
    }

    expect run_command("plan big_tiles other -m 8M")
      == CommandResult { exit_code: 125, stderr: "scratch: other: no such file or folder\n" }
  })
}

test "recordings are refused if together they pass 4 EiB" with scenarios {
  with_recordings(renders(), () => {
    expect planned("half_limit half_limit -m 1M").last()
      == "That saves about 4.0 EiB of the 4.0 EiB of scratch traffic."
    expect run_command(
      "plan half_limit half_limit {each("big_tiles", "half_limit half_limit half_limit")} -m 1M"
    )
      == CommandResult {
        exit_code: 125,
        stderr: "scratch: the recordings together: the sizes add up to more than 4 EiB\n",
      }
  })
}

test "the runs at once have to be from 1 to the number of recordings" with scenarios {
  with_recordings(renders(), () => {
    ran = run_command(
      "plan big_tiles big_cache -m 8M --at-once={each("0", "3", "1.5", "-1", "9".repeat(30))}"
    )
    expect ran.exit_code == 2 and ran.stdout == ""
    expect ran.stderr.contains("name a recording once for each run")
    expect run_command("plan -m 8M").exit_code == 2
  })
}
