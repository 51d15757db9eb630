import ./reading { ended, gone, handled, made, read_lines, reader_of, started }

fn gone_within(folder: Str, within: Str) -> Text {
  `{"event":"folder_gone",` + "\"folder\":\"{folder}\",\"within\":\"{within}\"}"
}

test "a folder that's gone gives way to the one that it was in" {
  folder_gone = gone_within("/tmp/x1", "/tmp")
  expect read_lines([started, made, gone, folder_gone, ended]).files[0].origin.folder == "/tmp"
}

test "a lasting file is another group's work to all but its own, once gone folders give way" {
  folder_gone = gone_within("/tmp/x1", "/tmp")
  lines: List<Text> = [
    started,
    made,
    handled("/bin/r", "/tmp"),
    handled("/bin/r", "/out"),
    handled("/bin/s", "/tmp/x1"),
  ]
  expect read_lines(lines + [folder_gone, ended]).handling_others_work.keys()
    == [Origin { program: "/bin/r", folder: "/out" }, Origin { program: "/bin/s", folder: "/tmp" }]
  expect read_lines(lines + [gone, ended]).handling_others_work.is_empty()
}

// A run in which another program keeps a file in this folder.
fn keeping_in(folder: Str) -> List<Text> {
  [started, made.replace("/tmp/x1", folder).replace("/bin/r", "/bin/other"), ended]
}

fn read_queue(recordings: [List<Text>], whole: Text? = none) -> List<History> {
  finish_all(recordings.map(lines => reader_of(lines)), whole)
}

test "a folder that's gone gives way to the nearest one that's there, in its run or for a group" {
  own: List<Text> = [
    started,
    made.replace("/tmp/x1", "/p/q/rr/s"),
    gone,
    gone_within("/p/q/rr/s", "/p/q"),
    ended,
  ]
  (others, expected): (List<Text>, Text) = each(
    (["/p/q/rr/s", "/p/q/rr"], "/p/q/rr/s"),
    (["/p/q", "/p/q/rr"], "/p/q/rr"),
    (["/", "/p"], "/p/q"),
    (["/p/q/r", "/p/q/rr/s/t", "/p/q/rr/t"], "/p/q"),
  )
  runs = read_queue(others.map(folder => keeping_in(folder)) + [own])
  expect runs[others.size].files[0].origin.folder == expected
}

test "a folder that's still there for another run changes who handles whose work" {
  in_gone: List<Text> = [started, made, handled("/bin/r", "/tmp"), handled("/bin/s", "/tmp/x1")]
  own = in_gone + [gone_within("/tmp/x1", "/tmp"), ended]
  expect read_queue([own, own])[0].handling_others_work.keys()
    == [Origin { program: "/bin/s", folder: "/tmp" }]
  expect read_queue([own, keeping_in("/tmp/x1")])[0].handling_others_work.keys() == [
    Origin { program: "/bin/r", folder: "/tmp" },
    Origin { program: "/bin/s", folder: "/tmp/x1" },
  ]
}

test "a folder is still there if another run only handles a file in it, unless it's gone there too" {
  in_gone = made.replace("/tmp/x1", "/p/q/r")
  own: List<Text> = [started, in_gone, gone, gone_within("/p/q/r", "/p"), ended]
  (ending, expected): (List<Text>, Text) = each(
    ([ended], "/p/q/r"),
    ([gone, ended], "/p/q/r"),
    ([gone_within("/p/q/r", "/p/q"), ended], "/p/q"),
    ([gone_within("/p/q/r", "/p"), ended], "/p"),
  )
  other: List<Text> = [started, made, handled("/bin/mv", "/p/q/r")]
  expect read_queue([own, other + ending])[0].files[0].origin.folder == expected
}

test "a whole folder takes the files that are made in or below it, and no others" {
  (whole, folder, is_taken): (Text, Text, Bool) = each(
    ("/p/t", "/p/t", true),
    ("/p/t", "/p/t/a/b", true),
    ("/p/t", "/p/t2", false),
    ("/p/t", "/p", false),
    ("/p/t", "/q/p/t", false),
    ("/", "/", true),
    ("/", "/p/t", true),
  )
  expected = if is_taken { whole_group(whole) } else { Origin { program: "/bin/other", folder } }
  expect read_queue([keeping_in(folder)], whole)[0].files[0].origin == expected
}

test "a whole folder keeps its files if it's gone, and takes none from the gone folder above it" {
  lines: List<Text> = [started, made, gone, gone_within("/tmp/x1", "/"), ended]
  (whole, expected): (Text, Origin) = each(
    ("/tmp/x1", Origin { program: "(all)", folder: "/tmp/x1" }),
    ("/tmp", Origin { program: "(all)", folder: "/tmp" }),
    ("/tmp/x1/y", Origin { program: "/bin/r", folder: "/" }),
  )
  expect read_queue([lines], whole)[0].files[0].origin == expected
}

test "a whole folder doesn't change which other folders are still there" {
  spill = made.replace("/tmp/x1", "/tmp/x1/spill")
  runs = read_queue(
    [
      [started, spill, gone, gone_within("/tmp/x1/spill", "/tmp/x1"), ended],
      [started, made, gone, gone_within("/tmp/x1", "/tmp"), ended],
    ],
    whole: "/tmp/x1/spill",
  )
  expect runs[1].files[0].origin == Origin { program: "/bin/r", folder: "/tmp/x1" }
}

test "all that's handled in or below a whole folder is handled by its group" {
  lines: List<Text> = [
    started,
    made,
    handled("/bin/s", "/tmp/x1"),
    handled("/bin/s", "/out/gone"),
    gone_within("/out/gone", "/out"),
    ended,
  ]
  in_tmp = Origin { program: "/bin/s", folder: "/tmp/x1" }
  (whole, expected): (Text, List<Origin>) = each(
    ("/tmp", [Origin { program: "/bin/s", folder: "/out" }]),
    ("/out", [in_tmp, whole_group("/out")]),
    ("/out/gone", [in_tmp, whole_group("/out/gone")]),
    ("/", []),
  )
  expect read_queue([lines], whole)[0].handling_others_work.keys() == expected
}
