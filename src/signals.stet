// What the system shows of the job's threads and their signals.
import codec
import io
import unix { SignalKind }
import ./linux { Linux, Task }

// A set of signals, with the lowest bit for signal 1.
pub type Mask = u64

pub fn bit(signal: Int) -> Mask { u64(1) << (signal - 1) }

const ignored_by_default: List<SignalKind> = [:chld, :cont, :urg, :winch]

pub data SignalState {
  process: Task,
  pending_for_thread: Mask,
  pending_for_process: Mask,
  blocked: Mask,
  ignored: Mask,
}

pub fn state_of(task: Task) -> SignalState { parse_state(io.read("/proc/{task}/status")) }

fn parse_state(status: [u8]) -> SignalState {
  by_default = ignored_by_default.sum(kind => bit(kind.number)) & ~mask(status, "SigCgt:")
  SignalState {
    process: field(status, "Tgid:").to_int() else panic("a process's id is a number"),
    pending_for_thread: mask(status, "SigPnd:"),
    pending_for_process: mask(status, "ShdPnd:"),
    blocked: mask(status, "SigBlk:"),
    ignored: mask(status, "SigIgn:") | by_default,
  }
}

fn field(status: [u8], label: Str) -> [u8] {
  for line in status.split('\n') {
    if line.strip_prefix(label) is some(value) { return value.trim() }
  }

  panic("Linux gives this for every task")
}

fn mask(status: [u8], label: Str) -> Mask {
  codec.from_hex(field(status, label))?.be64(0) else panic("a mask is 16 hex digits")
}

// The signals that the task would take if it ran now.
pub fn SignalState.due(self) -> Mask { (@pending_for_thread | @pending_for_process) & ~@blocked }

pub fn SignalState.ignores(self, signals: Mask) -> Bool { (signals & ~@ignored) == 0 }

// The signals that a process's threads have taken, and are stopped with.
pub fn being_delivered(process: Task) -> Mask {
  var signals: Mask = 0
  for name in io.list_names("/proc/{process}/task") {
    thread = name.to_int() else panic("/proc names threads by number")
    if Linux.signal_of(thread) is some(signal) { signals |= bit(signal) }
  }

  signals
}

pub fn is_thread_of(task: Task, process: Task) -> Bool {
  _pin = Linux.pin("/proc/{process}/task/{task}") catch _ { return false }
  true
}

test "a signal is ignored by choice, or by default if it has no handler" {
  state = parse_state("""
    Name:\tTgid: 1
    Tgid:\t7
    SigPnd:\t0000000000000002
    ShdPnd:\t0000000000010004
    SigBlk:\t8000000000000004
    SigIgn:\t0000000000001000
    SigCgt:\t0000000000020000
    """)
  expect state.process == 7 and state.due() == (bit(2) | bit(17))
  expect [1, 13, 17, 18].filter(signal => state.ignores(bit(signal))) == [13, 17]
}
