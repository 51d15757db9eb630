// What `plan` prints with --whole.
import server/scenarios { CommandResult, run_command }
import ./main { planned, with_recordings }
import ./sample_events { folder_gone, gone, handled, written }
import ./samples { recording_of }

// Jobs whose programs share the folders in /p.
fn pipelines() -> List<(Text, Text)> {
  all_gone = gone(0) + gone(1) + gone(2)
  together =
    written(0, "cp", "/p/t", 6) + written(1, "dd", "/p/t", 4) + written(2, "dd", "/p/cache", 3)
  in_turn = written(0, "cp", "/p/t", 6) + gone(0) + written(1, "dd", "/p/t", 4) + gone(1)
  nested =
    written(0, "cp", "/p/t", 2) + written(1, "dd", "/p/t/sub", 3) + written(2, "cp", "/p/t2", 1)
  spilled = written(0, "cp", "/p/spill", 6) + gone(0) + written(1, "cp", "/p", 1)
  [
    ("together", recording_of(together + all_gone)),
    ("in_turn", recording_of(in_turn)),
    ("nested", recording_of(nested + all_gone)),
    ("removes_spill", recording_of(spilled + folder_gone("/p/spill", "/p"))),
    ("keeps_file", recording_of(written(0, "tar", "/p/t/sub", 1) + handled(0, "dd", "/p/t"))),
    ("moves_work_in", recording_of(written(0, "tar", "/p", 1) + handled(0, "mv", "/p/t/sub"))),
    ("empty", recording_of([])),
  ]
}

test "a whole folder is one row, and isn't moved in part" with scenarios {
  with_recordings(pipelines(), () => {
    expect planned("together -m 9M")[..4] == [
      "Move into memory:",
      "1 6.0 MiB 6.0 MiB cp /p/t",
      "1 3.0 MiB 3.0 MiB dd /p/cache",
      "Leave in place:",
    ]
    expect run_command("plan together -m 9M --whole /p/t") == CommandResult {
      stdout: """
        Job: render hall.scene (2.0 s)

        Move into memory:
        FILES     PEAK  TRAFFIC  PROGRAM  FOLDER
            1  3.0 MiB  3.0 MiB  /bin/dd  /p/cache

        Leave in place:
        FILES      PEAK   TRAFFIC  PROGRAM  FOLDER  WHY
            2  10.0 MiB  10.0 MiB  (all)    /p/t    too large by itself

        Together they peak at 3.0 MiB of the 9.0 MiB allowed.
        That saves about 3.0 MiB of the 13.0 MiB of scratch traffic.

        """,
    }
  })
}

test "a whole folder competes for memory like any other group" with scenarios {
  with_recordings(pipelines(), () => {
    expect planned("together --whole /p/t -m 10M") == [
      "Move into memory:",
      "2 10.0 MiB 10.0 MiB (all) /p/t",
      "Leave in place:",
      "1 3.0 MiB 3.0 MiB dd /p/cache doesn't fit beside the chosen groups",
      "Together they peak at 10.0 MiB of the 10.0 MiB allowed.",
      "That saves about 10.0 MiB of the 13.0 MiB of scratch traffic.",
    ]
    expect planned("together --whole /p/t -m 13M")[..4] == [
      "Move into memory:",
      "2 10.0 MiB 10.0 MiB (all) /p/t",
      "1 3.0 MiB 3.0 MiB dd /p/cache",
      "Together they peak at 13.0 MiB of the 13.0 MiB allowed.",
    ]
  })
}

test "programs that take turns in a whole folder share its memory" with scenarios {
  with_recordings(pipelines(), () => {
    expect planned("in_turn --whole /p/t -m 6M")[..2]
      == ["Move into memory:", "2 6.0 MiB 10.0 MiB (all) /p/t"]
  })
}

test "a whole folder takes in those below it, and slashes at its end are ignored" with scenarios {
  (folder, rows): (Text, List<Text>) = each(
    ("/p/t", ["2 5.0 MiB 5.0 MiB (all) /p/t", "1 1.0 MiB 1.0 MiB cp /p/t2"]),
    (
      "/p/t/sub",
      [
        "1 3.0 MiB 3.0 MiB (all) /p/t/sub",
        "1 2.0 MiB 2.0 MiB cp /p/t",
        "1 1.0 MiB 1.0 MiB cp /p/t2",
      ],
    ),
    ("/", ["3 6.0 MiB 6.0 MiB (all) /"]),
  )
  with_recordings(pipelines(), () => {
    expect planned("nested --whole {folder}{each("", "/", "//")} -m 64M")
      == ["Move into memory:"] + rows + [
        "Together they peak at 6.0 MiB of the 64.0 MiB allowed.",
        "That saves about 6.0 MiB of the 6.0 MiB of scratch traffic.",
      ]
  })
}

test "a whole folder that the job removes isn't counted with its parent" with scenarios {
  with_recordings(pipelines(), () => {
    expect planned("removes_spill -m 64M").last()
      == "Nothing is worth moving into 64.0 MiB of memory."
    expect planned("removes_spill -m 64M --whole /p/spill") == [
      "Move into memory:",
      "1 6.0 MiB 6.0 MiB (all) /p/spill",
      "Leave in place:",
      "1 1.0 MiB 0 B cp /p its files outlive the job",
      "Together they peak at 6.0 MiB of the 64.0 MiB allowed.",
      "That saves about 6.0 MiB of the 6.0 MiB of scratch traffic.",
    ]
  })
}

test "a whole folder is one group in every run of a queue" with scenarios {
  with_recordings(pipelines(), () => {
    expect planned("together in_turn --at-once 2 --whole /p/t -m 16M") == [
      "Move into memory:",
      "4 16.0 MiB 20.0 MiB (all) /p/t",
      "Leave in place:",
      "1 3.0 MiB 3.0 MiB dd /p/cache doesn't fit beside the chosen groups",
      "Each run:",
      "10.0 MiB 10.0 MiB together",
      "6.0 MiB 10.0 MiB in_turn",
      "With up to 2 running at once, they need 16.0 MiB of the 16.0 MiB allowed.",
      "That saves about 20.0 MiB of the 23.0 MiB of scratch traffic.",
    ]
    expect planned("together nested --whole /p/t2 -m 64M").has("1 1.0 MiB 1.0 MiB (all) /p/t2")
  })
}

test "any program's lasting file makes a whole folder mixed" with scenarios {
  with_recordings(pipelines(), () => {
    expect planned("in_turn keeps_file --whole /p/t -m 64M")[..2] == [
      "Leave in place:",
      "3 7.0 MiB 10.0 MiB (all) /p/t some of its files outlive the job (see --mixed)",
    ]
    expect planned("in_turn keeps_file --whole /p/t -m 64M --mixed").last_items(3) == [
      "With up to 1 running at once, they need 7.0 MiB of the 64.0 MiB allowed.",
      "That saves about 10.0 MiB of the 10.0 MiB of scratch traffic.",
      "Warning: copy out the 1 file left by (all) in /p/t.",
    ]
  })
}

test "a whole folder stays if any program puts lasting work from elsewhere in it" with scenarios {
  with_recordings(pipelines(), () => {
    expect planned("in_turn moves_work_in --whole /p/t -m 64M {each("", "--mixed")}") == [
      "Leave in place:",
      "2 6.0 MiB 10.0 MiB (all) /p/t it handles another group's lasting work",
      "1 1.0 MiB 0 B tar /p its files outlive the job",
      "Nothing is worth moving into 64.0 MiB of memory.",
    ]
  })
}

test "the whole folder has to be absolute, given once, and have a file made in it" with scenarios {
  (arguments, why): (Text, Text) = each(
    ("together --whole t", "--whole must be an absolute path"),
    ("together --whole=", "--whole must be an absolute path"),
    ("together --whole /p/t --whole /p/cache", "--whole was given twice"),
    ("--whole=/p/t together -m 1M --whole=/p/t", "--whole was given twice"),
    ("together --whole /p/t2", "no run made a file in or below /p/t2"),
    ("together --whole /p/cache/../t", "no run made a file in or below /p/cache/../t"),
    ("moves_work_in --whole /p/t", "no run made a file in or below /p/t"),
    ("empty empty --whole /", "no run made a file in or below /"),
  )
  with_recordings(pipelines(), () => {
    ran = run_command("plan {arguments} -m 64M")
    expect ran.exit_code == 2 and ran.stdout == "" and ran.stderr.contains(why)
  })
}

test "other options may still be repeated, and a recording may be called --whole" with scenarios {
  with_recordings(pipelines(), () => {
    scenarios.write_file(
      "--whole",
      scenarios.read_file("together") else panic("together is one of the jobs"),
    )
    expect planned("-m 1M -m 10M --whole /p/t -- --whole")
      == planned("together --whole /p/t -m 10M")
  })
}

test "the help shows --whole, which only plan takes" with scenarios {
  with_recordings(pipelines(), () => {
    expect run_command("plan --help").stdout
      .lines()
      .has("  --whole FOLDER     plan the files made in or below one folder as one group")
    expect run_command("report together --whole /p/t").exit_code == 2
  })
}
