// The calls that wait until all of their bytes have moved, unless a signal cuts them short.
import ./calls { c_int, descriptor_path }
import ./linux { Call, ChannelKind, Linux, Task }

// Some bytes of a task's memory.
pub data Span { address: Int, size: Int }

// Linux moves no more than this in one call.
pub const max_size = 0x7ffff000

// The size is a call's argument, which is unsigned.
pub fn Span.new(address: Int, size: Int) -> Span {
  Span { address, size: Int(min(u64.wrap(size), max_size)) }
}

const no_sigpipe = 0x4000   // MSG_NOSIGNAL
const wait_for_all = 0x100  // MSG_WAITALL
const peek = 0x2            // MSG_PEEK

const endless_devices: List<Text> = ["/dev/zero", "/dev/random", "/dev/urandom"]

// Reads an array of iovecs. It's empty if Linux would refuse so many.
pub fn vector(task: Task, address: Int, count: Int) -> List<Span> {
  if not (0 <= count <= 1024) { return [] }
  words = Linux.read_words(task, address, 2 * count)
  List.filled_by(count, at => Span(words[2 * at], words[2 * at + 1]))
}

// If the call is one of those, and has more than `moved` bytes, this returns the next of them.
pub fn rest(task: Task, call: Call, moved: Int) -> Span? {
  [a, b, c, d, e, _] = call.arguments
  match call.number {
    1 | 44 => skip([Span(b, c)], moved)                  // write, sendto
    20 => skip(vector(task, b, c_int(c)), moved)         // writev
    46 => skip(message(task, b), moved)                  // sendmsg
    45 if waits_for_all(d) => skip([Span(b, c)], moved)  // recvfrom
    // recvmsg, unless it has room for descriptors, which recvfrom would drop
    47 if waits_for_all(c) and Linux.read_words(task, b, 5)[4] == 0 => skip(message(task, b), moved)
    40 => skip([Span(0, d)], moved)   // sendfile
    326 => skip([Span(0, e)], moved)  // copy_file_range
    318 => skip([Span(a, b)], moved)  // getrandom
    // read. A device only stops between pages, which spares most reads the question.
    0 if moved < c and moved % 4096 == 0 and is_endless(task, c_int(a)) => skip([Span(b, c)], moved)
    else => none
  }
}

fn message(task: Task, address: Int) -> List<Span> {
  header = Linux.read_words(task, address, 4)
  vector(task, header[2], header[3])
}

fn waits_for_all(flags: Int) -> Bool { (flags & (wait_for_all | peek)) == wait_for_all }

fn is_endless(task: Task, descriptor: Int) -> Bool {
  path = Linux.read_link(descriptor_path(task, descriptor))
  endless_devices.any(device => path == device.bytes)
}

// What's left of the span that has the byte after this many.
pub fn skip(spans: [Span], count: Int) -> Span? {
  var left = count
  for span in spans {
    if left < span.size { return Span(span.address +% left, span.size - left) }
    left -= span.size
  }

  none
}

// Returns a call that moves some of this one's bytes, or none if it doesn't wait for them all with
// this kind of descriptor.
pub fn call_for(process: Task, call: Call, span: Span) -> Call? {
  [a, b, c, d, _, f] = call.arguments
  kind = if call.number is 0 | 318 | 326 {
    ChannelKind.other
  } else {
    Linux.channel(process, c_int(a)).kind
  }

  match (call.number, kind) {
    (0, _) => on_span(0, a, span)
    (318, _) => Call { ..call, arguments: [span.address, span.size, c, 0, 0, 0] }
    (326, _) => Call { ..call, arguments: [a, b, c, d, span.size, f] }
    (40, :pipe) => none
    (40, _) => Call { ..call, arguments: [a, b, c, span.size, 0, 0] }
    (_, :pipe | :terminal) => on_span(1, a, span)
    (45, :stream_socket) => on_span(45, a, span, d)
    (47, :stream_socket) => on_span(45, a, span, c)
    // Once a socket has taken some bytes, the call raises no SIGPIPE.
    (44, :stream_socket) => on_span(44, a, span, d | no_sigpipe)
    (46, :stream_socket) => on_span(44, a, span, c | no_sigpipe)
    (_, :stream_socket) => on_span(44, a, span, no_sigpipe)
    (_, :other) => none
  }
}

fn on_span(number: Int, descriptor: Int, span: Span, flags: Int = 0) -> Call {
  Call { is_native: true, number, arguments: [descriptor, span.address, span.size, flags, 0, 0] }
}

test "the rest of a vector starts inside a span, or at the next one that isn't empty" {
  spans = [Span(100, 5), Span(200, 0), Span(300, 2)]
  expect skip(spans, 3) == Span(103, 2)
  expect skip(spans, 5) == Span(300, 2)
  expect skip(spans, 7) is none
}
