import ./recording { Writer }

const started = `{"event":"started","command":["render"]}`
const made = `{"event":"made","file":0,"at":5,"origin":{"program":"/bin/r","folder":"/tmp/x1"},"name":"a","is_in_memory":false}`
const gone = `{"event":"gone","file":0,"at":9}`
const ended = `{"event":"ended","at":10,"exit_code":0}`

fn resized(size: Int) -> Text { `{"event":"resized","file":0,"size":` + "{size}}" }

fn handled(program: Str, folder: Str) -> Text {
  `{"event":"handled","file":0,"by":` + "\{\"program\":\"{program}\",\"folder\":\"{folder}\"}}"
}

fn read_lines(lines: [Text]) -> History {
  var reader = Reader()
  for line in lines { reader.add_line(line) }
  reader.finish()
}

test "a file's events are put together, and its space is in whole pages" {
  used = `{"event":"used","file":0,"usage":{"bytes_written":5000,"bytes_read":7}}`
  history = read_lines([started, made, resized(4097), resized(4096), used, gone, ended])
  expect history.changes.map(change => change.space) == [8192, 4096, 0]
  expect history.files == [
    File {
      origin: Origin { program: "/bin/r", folder: "/tmp/x1" },
      name: "a",
      is_in_memory: false,
      made_at: 5,
      gone_at: 9,
      largest_size: 4097,
      usage: Usage { bytes_written: 5000, bytes_read: 7 },
    },
  ]
}

test "a file keeps its space unless the recording says that it's gone" {
  history = read_lines([started, made, resized(1), ended])
  expect history.changes == [Change { file: 0, space: 4096 }]
  expect history.files[0].gone_at is none
}

test "a folder that's gone gives way to the one that it was in" {
  folder_gone = gone_within("/tmp/x1", "/tmp")
  expect read_lines([started, made, gone, folder_gone, ended]).files[0].origin.folder == "/tmp"
}

test "a lasting file is another group's work to all but its own, once gone folders give way" {
  folder_gone = gone_within("/tmp/x1", "/tmp")
  lines: List<Text> = [
    started,
    made,
    handled("/bin/r", "/tmp"),
    handled("/bin/r", "/out"),
    handled("/bin/s", "/tmp/x1"),
  ]
  expect read_lines(lines + [folder_gone, ended]).handling_others_work.keys()
    == [Origin { program: "/bin/r", folder: "/out" }, Origin { program: "/bin/s", folder: "/tmp" }]
  expect read_lines(lines + [gone, ended]).handling_others_work.is_empty()
}

fn gone_within(folder: Str, within: Str) -> Text {
  `{"event":"folder_gone",` + "\"folder\":\"{folder}\",\"within\":\"{within}\"}"
}

// A run in which another program keeps a file in this folder.
fn keeping_in(folder: Str) -> List<Text> {
  [started, made.replace("/tmp/x1", folder).replace("/bin/r", "/bin/other"), ended]
}

fn read_queue(recordings: [List<Text>], whole: Text? = none) -> List<History> {
  readers = recordings.map(lines => {
    var reader = Reader()
    for line in lines { reader.add_line(line) }
    reader
  })

  finish_all(readers, whole)
}

test "a folder that's gone gives way to the nearest one that's there, in its run or for a group" {
  own: List<Text> = [
    started,
    made.replace("/tmp/x1", "/p/q/rr/s"),
    gone,
    gone_within("/p/q/rr/s", "/p/q"),
    ended,
  ]
  (others, expected): (List<Text>, Text) = each(
    (["/p/q/rr/s", "/p/q/rr"], "/p/q/rr/s"),
    (["/p/q", "/p/q/rr"], "/p/q/rr"),
    (["/", "/p"], "/p/q"),
    (["/p/q/r", "/p/q/rr/s/t", "/p/q/rr/t"], "/p/q"),
  )
  runs = read_queue(others.map(folder => keeping_in(folder)) + [own])
  expect runs[others.size].files[0].origin.folder == expected
}

test "a folder that's still there for another run changes who handles whose work" {
  in_gone: List<Text> = [started, made, handled("/bin/r", "/tmp"), handled("/bin/s", "/tmp/x1")]
  own = in_gone + [gone_within("/tmp/x1", "/tmp"), ended]
  expect read_queue([own, own])[0].handling_others_work.keys()
    == [Origin { program: "/bin/s", folder: "/tmp" }]
  expect read_queue([own, keeping_in("/tmp/x1")])[0].handling_others_work.keys() == [
    Origin { program: "/bin/r", folder: "/tmp" },
    Origin { program: "/bin/s", folder: "/tmp/x1" },
  ]
}

test "a folder is still there if another run only handles a file in it, unless it's gone there too" {
  in_gone = made.replace("/tmp/x1", "/p/q/r")
  own: List<Text> = [started, in_gone, gone, gone_within("/p/q/r", "/p"), ended]
  (ending, expected): (List<Text>, Text) = each(
    ([ended], "/p/q/r"),
    ([gone, ended], "/p/q/r"),
    ([gone_within("/p/q/r", "/p/q"), ended], "/p/q"),
    ([gone_within("/p/q/r", "/p"), ended], "/p"),
  )
  other: List<Text> = [started, made, handled("/bin/mv", "/p/q/r")]
  expect read_queue([own, other + ending])[0].files[0].origin.folder == expected
}

test "a whole folder takes the files that are made in or below it, and no others" {
  (whole, folder, is_taken): (Text, Text, Bool) = each(
    ("/p/t", "/p/t", true),
    ("/p/t", "/p/t/a/b", true),
    ("/p/t", "/p/t2", false),
    ("/p/t", "/p", false),
    ("/p/t", "/q/p/t", false),
    ("/", "/", true),
    ("/", "/p/t", true),
  )
  expected = if is_taken { whole_group(whole) } else { Origin { program: "/bin/other", folder } }
  expect read_queue([keeping_in(folder)], whole)[0].files[0].origin == expected
}

test "a whole folder keeps its files if it's gone, and takes none from the gone folder above it" {
  lines: List<Text> = [started, made, gone, gone_within("/tmp/x1", "/"), ended]
  (whole, expected): (Text, Origin) = each(
    ("/tmp/x1", Origin { program: "(all)", folder: "/tmp/x1" }),
    ("/tmp", Origin { program: "(all)", folder: "/tmp" }),
    ("/tmp/x1/y", Origin { program: "/bin/r", folder: "/" }),
  )
  expect read_queue([lines], whole)[0].files[0].origin == expected
}

test "a whole folder doesn't change which other folders are still there" {
  spill = made.replace("/tmp/x1", "/tmp/x1/spill")
  runs = read_queue(
    [
      [started, spill, gone, gone_within("/tmp/x1/spill", "/tmp/x1"), ended],
      [started, made, gone, gone_within("/tmp/x1", "/tmp"), ended],
    ],
    whole: "/tmp/x1/spill",
  )
  expect runs[1].files[0].origin == Origin { program: "/bin/r", folder: "/tmp/x1" }
}

test "all that's handled in or below a whole folder is handled by its group" {
  lines: List<Text> = [
    started,
    made,
    handled("/bin/s", "/tmp/x1"),
    handled("/bin/s", "/out/gone"),
    gone_within("/out/gone", "/out"),
    ended,
  ]
  in_tmp = Origin { program: "/bin/s", folder: "/tmp/x1" }
  (whole, expected): (Text, List<Origin>) = each(
    ("/tmp", [Origin { program: "/bin/s", folder: "/out" }]),
    ("/out", [in_tmp, whole_group("/out")]),
    ("/out/gone", [in_tmp, whole_group("/out/gone")]),
    ("/", []),
  )
  expect read_queue([lines], whole)[0].handling_others_work.keys() == expected
}

test "a recording that's cut short is refused" {
  lines: List<Text> = [started, made, resized(1), gone, ended]
  expect read_lines(lines[..each(0..5)]) fails Problem.cut_short
}

test "a recording that makes no sense is refused" {
  expect read_lines(["hello"]) fails Problem.not_an_event
  expect read_lines([started, made, resized(-1)]) fails Problem.not_an_event
  expect read_lines([made]) fails Problem.out_of_order
  expect read_lines([started, started]) fails Problem.out_of_order
  expect read_lines([started, made, made]) fails Problem.out_of_order
  expect read_lines([started, ended, ended]) fails Problem.out_of_order
  expect read_lines([started, made, gone.replace("9", "4")]) fails Problem.out_of_order
  expect read_lines([started, gone]) fails Problem.no_such_file
  expect read_lines([started, handled("/bin/r", "/out")]) fails Problem.no_such_file
  expect read_lines([started, made, gone, resized(1)]) fails Problem.no_such_file
  expect read_lines([started, made, resized(Int.max_value())]) fails Problem.too_large
}

// This is spelled out so that a change to the checksum can't disown the recordings that people
// have.
const sealed =
  `{"event":"ended","at":10,"exit_code":0,"seal":{"line_count":6,"checksum":3760253792}}`

fn sealed_lines() -> List<Text> { [started, made, resized(4097), resized(1), gone, sealed] }

test "a sealed recording is read" {
  expect read_lines(sealed_lines()).changes.map(change => change.space) == [8192, 4096, 0]
}

test "a sealed recording is refused if a line is lost, repeated or moved" {
  var lines = sealed_lines()
  at = each(0..5)
  match each("lost", "repeated", "moved") {
    "lost" => _ = lines.remove(at)
    "repeated" => lines.insert(at, lines[at])
    else => lines.swap(at, at + 1)
  }

  expect read_lines(lines) fails Problem(_)
}

test "a changed bit anywhere gets a recording refused, or leaves it with no seal" {
  whole = sealed_lines().join("\n")
  for at in 0..whole.size {
    for bit in 0..7 {
      var bytes = copy whole.bytes
      bytes[at] ^= u8(1 << bit)
      lines = bytes.utf8_lossy().lines().map(line => "{line}")
      history = read_lines(lines) catch _ { continue }
      expect history.ended.seal is none
    }
  }
}

test "an event reads back as it was written, apart from its seal" (event: Event) {
  var writer = Writer()
  line = writer.line(event).trim_end()
  expected: Event = match event {
    :ended(end) => :ended(Ended { ..end, seal: recording.empty_seal.after(event, line) })
    else => event
  }

  expect json.decode<Event>(line) == expected
}

test "no order of events crashes the reader" (events: List<Event>) {
  var reader = Reader()
  for line in [started, made] { reader.add_line(line) }
  for event in events {
    reader.add_line(json.encode(event)) catch _ { continue }
  }
}
