import ./history { History }
import ./recording { Writer }

pub const started = `{"event":"started","command":["render"]}`
pub const made = `{"event":"made","file":0,"at":5,"origin":{"program":"/bin/r","folder":"/tmp/x1"},"name":"a","is_in_memory":false}`
pub const gone = `{"event":"gone","file":0,"at":9}`
pub const ended = `{"event":"ended","at":10,"exit_code":0}`

fn resized(size: Int) -> Text { `{"event":"resized","file":0,"size":` + "{size}}" }

pub fn handled(program: Str, folder: Str) -> Text {
  `{"event":"handled","file":0,"by":` + "\{\"program\":\"{program}\",\"folder\":\"{folder}\"}}"
}

pub fn reader_of(lines: [Text]) -> Reader {
  var reader = Reader()
  for line in lines { reader.add_line(line) }
  reader
}

pub fn read_lines(lines: [Text]) -> History { history.finish(reader_of(lines)) }

test "a file's events are put together, and its space is in whole pages" {
  used = `{"event":"used","file":0,"usage":{"bytes_written":5000,"bytes_read":7}}`
  history = read_lines([started, made, resized(4097), resized(4096), used, gone, ended])
  expect history.changes.map(change => change.space) == [8192, 4096, 0]
  expect history.files == [
    File {
      origin: Origin { program: "/bin/r", folder: "/tmp/x1" },
      name: "a",
      is_in_memory: false,
      made_at: 5,
      gone_at: 9,
      largest_size: 4097,
      usage: Usage { bytes_written: 5000, bytes_read: 7 },
    },
  ]
}

test "a file keeps its space unless the recording says that it's gone" {
  history = read_lines([started, made, resized(1), ended])
  expect history.changes == [Change { file: 0, space: 4096 }]
  expect history.files[0].gone_at is none
}

test "a recording that's cut short is refused" {
  lines: List<Text> = [started, made, resized(1), gone, ended]
  expect read_lines(lines[..each(0..5)]) fails Problem.cut_short
}

test "a recording that makes no sense is refused" {
  expect read_lines(["hello"]) fails Problem.not_an_event
  expect read_lines([started, made, resized(-1)]) fails Problem.not_an_event
  expect read_lines([made]) fails Problem.out_of_order
  expect read_lines([started, started]) fails Problem.out_of_order
  expect read_lines([started, made, made]) fails Problem.out_of_order
  expect read_lines([started, ended, ended]) fails Problem.out_of_order
  expect read_lines([started, made, gone.replace("9", "4")]) fails Problem.out_of_order
  expect read_lines([started, gone]) fails Problem.no_such_file
  expect read_lines([started, handled("/bin/r", "/out")]) fails Problem.no_such_file
  expect read_lines([started, made, gone, resized(1)]) fails Problem.no_such_file
  expect read_lines([started, made, resized(Int.max_value())]) fails Problem.too_large
}

// This is spelled out so that a change to the checksum can't disown the recordings that people
// have.
const sealed =
  `{"event":"ended","at":10,"exit_code":0,"seal":{"line_count":6,"checksum":3760253792}}`

fn sealed_lines() -> List<Text> { [started, made, resized(4097), resized(1), gone, sealed] }

test "a sealed recording is read" {
  expect read_lines(sealed_lines()).changes.map(change => change.space) == [8192, 4096, 0]
}

test "a sealed recording is refused if a line is lost, repeated or moved" {
  var lines = sealed_lines()
  at = each(0..5)
  match each("lost", "repeated", "moved") {
    "lost" => _ = lines.remove(at)
    "repeated" => lines.insert(at, lines[at])
    else => lines.swap(at, at + 1)
  }

  expect read_lines(lines) fails Problem(_)
}

test "a changed bit anywhere gets a recording refused, or leaves it with no seal" {
  whole = sealed_lines().join("\n")
  for at in 0..whole.size {
    for bit in 0..7 {
      var bytes = copy whole.bytes
      bytes[at] ^= u8(1 << bit)
      lines = bytes.utf8_lossy().lines().map(line => "{line}")
      history = read_lines(lines) catch _ { continue }
      expect history.ended.seal is none
    }
  }
}

test "an event reads back as it was written, apart from its seal" (event: Event) {
  var writer = Writer()
  line = writer.line(event).trim_end()
  expected: Event = match event {
    :ended(end) => :ended(Ended { ..end, seal: recording.empty_seal.after(event, line) })
    else => event
  }

  expect json.decode<Event>(line) == expected
}

test "no order of events crashes the reader" (events: List<Event>) {
  var reader = reader_of([started, made])
  for event in events {
    reader.add_line(json.encode(event)) catch _ { continue }
  }
}
