// The calls that wait until all of their bytes have moved, unless a signal cuts them short.
import ./calls { c_int, descriptor_path }
import ./linux { Call, ChannelKind, Linux, Task }
import ./system_calls { SystemCall, name_of }

// Some bytes of a task's memory.
pub data Span { address: Int, size: Int }

// Linux moves no more than this in one call.
pub const max_size = 0x7ffff000

// The size is a call's argument, which is unsigned.
pub fn Span.new(address: Int, size: Int) -> Span {
  Span { address, size: Int(min(u64.wrap(size), max_size)) }
}

const no_sigpipe = 0x4000   // MSG_NOSIGNAL
const wait_for_all = 0x100  // MSG_WAITALL
const peek = 0x2            // MSG_PEEK

const endless_devices: List<Text> = ["/dev/zero", "/dev/random", "/dev/urandom"]

// Reads an array of iovecs. It's empty if Linux would refuse so many.
pub fn vector(task: Task, address: Int, count: Int) -> List<Span> {
  if not (0 <= count <= 1024) { return [] }
  words = Linux.read_words(task, address, 2 * count)
  List.filled_by(count, at => Span(words[2 * at], words[2 * at + 1]))
}

// If the call is one of those, and has more than `moved` bytes, this returns the next of them.
pub fn rest(task: Task, call: Call, moved: Int) -> Span? {
  [a, b, c, d, e, _] = call.arguments
  match try name_of(call) {
    :write | :sendto => skip([Span(b, c)], moved)
    :writev => skip(vector(task, b, c_int(c)), moved)
    :sendmsg => skip(message(task, b), moved)
    :recvfrom if waits_for_all(d) => skip([Span(b, c)], moved)
    // If it has room for descriptors, recvfrom would drop them.
    :recvmsg if waits_for_all(c) and Linux.read_words(task, b, 5)[4] == 0 =>
      skip(message(task, b), moved)
    :sendfile => skip([Span(0, d)], moved)
    :copy_file_range => skip([Span(0, e)], moved)
    :getrandom => skip([Span(a, b)], moved)
    // A device only stops between pages, which spares most reads the question.
    :read if moved < c and moved % 4096 == 0 and is_endless(task, c_int(a)) =>
      skip([Span(b, c)], moved)
    else => none
  }
}

fn message(task: Task, address: Int) -> List<Span> {
  header = Linux.read_words(task, address, 4)
  vector(task, header[2], header[3])
}

fn waits_for_all(flags: Int) -> Bool { (flags & (wait_for_all | peek)) == wait_for_all }

fn is_endless(task: Task, descriptor: Int) -> Bool {
  path = Linux.read_link(descriptor_path(task, descriptor))
  endless_devices.any(device => path == device.bytes)
}

// What's left of the span that has the byte after this many.
pub fn skip(spans: [Span], count: Int) -> Span? {
  var left = count
  for span in spans {
    if left < span.size { return Span(span.address +% left, span.size - left) }
    left -= span.size
  }

  none
}

// Returns a call that moves some of this one's bytes, or none if it doesn't wait for them all with
// this kind of descriptor.
pub fn call_for(process: Task, call: Call, span: Span) -> Call? {
  [a, b, c, d, _, f] = call.arguments
  name = try name_of(call)
  kind = if name is :read | :getrandom | :copy_file_range {
    ChannelKind.other
  } else {
    Linux.channel(process, c_int(a)).kind
  }

  match (name, kind) {
    (:read, _) => on_span(:read, a, span)
    (:getrandom, _) => name.call([span.address, span.size, c, 0, 0, 0])
    (:copy_file_range, _) => name.call([a, b, c, d, span.size, f])
    (:sendfile, :pipe) => none
    (:sendfile, _) => name.call([a, b, c, span.size, 0, 0])
    (_, :pipe | :terminal) => on_span(:write, a, span)
    (:recvfrom, :stream_socket) => on_span(:recvfrom, a, span, d)
    (:recvmsg, :stream_socket) => on_span(:recvfrom, a, span, c)
    // Once a socket has taken some bytes, the call raises no SIGPIPE.
    (:sendto, :stream_socket) => on_span(:sendto, a, span, d | no_sigpipe)
    (:sendmsg, :stream_socket) => on_span(:sendto, a, span, c | no_sigpipe)
    (_, :stream_socket) => on_span(:sendto, a, span, no_sigpipe)
    (_, :other) => none
  }
}

fn on_span(name: SystemCall, descriptor: Int, span: Span, flags: Int = 0) -> Call {
  name.call([descriptor, span.address, span.size, flags, 0, 0])
}

test "the rest of a vector starts inside a span, or at the next one that isn't empty" {
  spans = [Span(100, 5), Span(200, 0), Span(300, 2)]
  expect skip(spans, 3) == Span(103, 2)
  expect skip(spans, 5) == Span(300, 2)
  expect skip(spans, 7) is none
}
