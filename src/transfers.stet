// The calls that wait until all of their bytes have moved, unless a signal cuts them short.
import ./calls { c_int, descriptor_path }
import ./linux { Call, Linux, Task }

// Some bytes of a task's memory.
pub data Span { address: Int, size: Int }

const no_sigpipe = 0x4000   // MSG_NOSIGNAL
const wait_for_all = 0x100  // MSG_WAITALL
const peek = 0x2            // MSG_PEEK

const endless_devices: List<Text> = ["/dev/zero", "/dev/random", "/dev/urandom"]

// Reads an array of iovecs. It's empty if Linux would refuse so many.
pub fn vector(task: Task, address: Int, count: Int) -> List<Span> {
  if not (0 <= count <= 1024) { return [] }
  words = Linux.read_words(task, address, 2 * count)
  List.filled_by(count, at => Span { address: words[2 * at], size: words[2 * at + 1] })
}

// If the call is one of those, and has more than `moved` bytes, this returns the next of them.
pub fn rest(task: Task, call: Call, moved: Int) -> Span? {
  [a, b, c, d, _, _] = call.arguments
  buffer = Span { address: b, size: c }
  match call.number {
    1 | 44 => skip([buffer], moved)               // write, sendto
    20 => skip(vector(task, b, c_int(c)), moved)  // writev
    46 => {                                       // sendmsg
      header = Linux.read_words(task, b, 4)
      skip(vector(task, header[2], header[3]), moved)
    }
    45 if (d & (wait_for_all | peek)) == wait_for_all => skip([buffer], moved)  // recvfrom
    318 => skip([Span { address: a, size: b }], moved)                          // getrandom
    // read. A device only stops between pages, which spares most reads the question.
    0 if moved < c and moved % 4096 == 0 and is_endless(task, c_int(a)) => skip([buffer], moved)
    else => none
  }
}

fn is_endless(task: Task, descriptor: Int) -> Bool {
  path = Linux.read_link(descriptor_path(task, descriptor))
  endless_devices.any(device => path == device.bytes)
}

// What's left of the span that has the byte after this many.
pub fn skip(spans: [Span], count: Int) -> Span? {
  var left = count
  for span in spans {
    if left < span.size {
      return Span { address: span.address + left, size: span.size - left }
    }

    left -= span.size
  }

  none
}

// Returns a call that moves some of this one's bytes, or none if its descriptor keeps messages
// apart or is never cut short.
pub fn call_for(process: Task, call: Call, span: Span) -> Call? {
  [a, _, c, d, _, _] = call.arguments
  if call.number == 318 {
    return Call { ..call, arguments: [span.address, span.size, c, 0, 0, 0] }
  }

  if call.number == 0 { return on_span(0, a, span) }

  match (Linux.channel(process, c_int(a)).kind, call.number) {
    (:pipe | :terminal, _) => on_span(1, a, span)
    (:stream_socket, 45) => on_span(45, a, span, d)
    // Once a socket has taken some bytes, the call raises no SIGPIPE.
    (:stream_socket, 44) => on_span(44, a, span, d | no_sigpipe)
    (:stream_socket, 46) => on_span(44, a, span, c | no_sigpipe)
    (:stream_socket, _) => on_span(44, a, span, no_sigpipe)
    (:other, _) => none
  }
}

fn on_span(number: Int, descriptor: Int, span: Span, flags: Int = 0) -> Call {
  Call { is_native: true, number, arguments: [descriptor, span.address, span.size, flags, 0, 0] }
}

test "the rest of a vector starts inside a span, or at the next one that isn't empty" {
  spans = [
    Span { address: 100, size: 5 },
    Span { address: 200, size: 0 },
    Span { address: 300, size: 2 },
  ]
  expect skip(spans, 3) == Span { address: 103, size: 2 }
  expect skip(spans, 5) == Span { address: 300, size: 2 }
  expect skip(spans, 7) is none
}
