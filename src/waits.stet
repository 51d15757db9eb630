// The calls that Linux doesn't restart by itself after a signal, or restarts with their whole
// timeout.
import ./calls { c_int }
import ./linux { Call, Linux, Task }
import ./system_calls { name_of }

// `timed_out` is the call's result when its time is up.
pub data Wait { timeout: Duration?, timed_out: Int }

const try_again = -11     // EAGAIN
const timer_ended = -62   // ETIME
const in_progress = -115  // EINPROGRESS

// The flags of io_uring_enter that say what its timeout is, and those of one that's relative.
const ring_timeout_flags = 0x08 | 0x20 | 0x40
const ring_relative = 0x08

// Returns none if the call isn't one of those.
pub fn wait_of(process: Task, call: Call) -> Wait? {
  [a, _, c, d, e, _] = call.arguments
  match try name_of(call) {
    :epoll_wait | :epoll_pwait => Wait { timeout: milliseconds(c_int(d)), timed_out: 0 }
    :epoll_pwait2 => until(process, d, 0)
    :rt_sigtimedwait => until(process, c, try_again)
    :semop => Wait { timeout: none, timed_out: try_again }
    :semtimedop => until(process, d, try_again)
    :io_getevents | :io_pgetevents => until(process, e, 0)
    :io_uring_enter => {
      is_relative = (d & ring_timeout_flags) == ring_relative
      until(process, if is_relative { Linux.read_words(process, e, 3)[2] } else { 0 }, timer_ended)
    }
    :read | :readv | :preadv2 => receiving(process, a)
    :recvfrom | :recvmsg | :recvmmsg => receiving(process, a)
    :accept | :accept4 => receiving(process, a)
    :write | :writev | :pwritev2 => sending(process, a)
    :sendto | :sendmsg | :sendmmsg | :sendfile => sending(process, a)
    :splice => receiving(process, a) else sending(process, c)
    :connect if Linux.channel(process, c_int(a)).is_local => sending(process, a)
    :connect => Wait { ..try sending(process, a), timed_out: in_progress }
    else => none
  }
}

fn milliseconds(count: Int) -> Duration? {
  if count >= 0 { Duration.from_ms(count) } else { none }
}

// The address is that of a timespec, or is 0 for no timeout.
fn until(process: Task, address: Int, timed_out: Int) -> Wait {
  if address == 0 { return Wait { timeout: none, timed_out } }

  words = Linux.read_words(process, address, 2)
  Wait { timeout: Duration.from_seconds(words[0]) + 1us * words[1].ceil_div(1000), timed_out }
}

fn receiving(process: Task, descriptor: Int) -> Wait? {
  channel = Linux.channel(process, c_int(descriptor))
  if channel.receive_timeout == 0s { return none }
  Wait {
    timeout: channel.receive_timeout,
    timed_out: if channel.kind is :terminal { 0 } else { try_again },
  }
}

fn sending(process: Task, descriptor: Int) -> Wait? {
  timeout = Linux.channel(process, c_int(descriptor)).send_timeout
  if timeout == 0s { none } else { Wait { timeout, timed_out: try_again } }
}
