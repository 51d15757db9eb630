// Passes on to the job the signals that were only sent to the recorder.
//
// The two are in one process group, so a signal for the group reaches both, and mustn't be
// repeated. Nothing says how a signal was sent. So each waits a moment, and is dropped if the job
// has had one of its own by then.
import sockets { SignalQueue }
import unix { SignalKind }
import ./linux { Linux, Task }

const passed_on: List<SignalKind> = [:term, :hup, :usr1, :usr2]

// The terminal sends Ctrl-C and Ctrl-\ to the job as well.
const left_to_job: List<SignalKind> = [:int, :quit]

// How long after the recorder's signal, or before it, the job's may be seen.
const patience = 100ms
const memory = 1s

// Its keys are the signals' numbers. `sent` has those that are still on their way from us.
pub type Relay {
  leader: Task,
  waiting_since: Map<Int, MonotonicTime> = Map(),
  delivered_at: Map<Int, MonotonicTime> = Map(),
  sent: Set<Int> = Set(),
}

pub fn Relay.new(leader: Task) -> Relay { Relay { leader } }

// Runs `work`, which is given the signals to relay. A request to stop is the job's to answer, so
// that there's a recording of a job that's interrupted.
pub fn with_signals_held<E>(work: fn(SignalQueue) -> u8 fails E) -> u8 {
  sockets.receive_signals(passed_on + left_to_job, work)
}

// Call this when any of the job's tasks is about to get a signal.
pub fn Relay.note_delivery(edit self, task: Task, signal: Int) {
  if not passed_on.any(kind => kind.number == signal) or not @is_in_leader(task) { return }
  if not @sent.swap_remove(signal) { @delivered_at[signal] = Clock.monotonic() }
}

fn Relay.is_in_leader(self, task: Task) -> Bool {
  _pin = Linux.pin("/proc/{@leader}/task/{task}") catch _ { return false }
  true
}

// Call this several times a second.
pub fn Relay.pass_on(edit self, signals: SignalQueue) {
  now = Clock.monotonic()
  while signals.next(wait: 0s) is some(kind) {
    if passed_on.has(kind) { _ = @waiting_since.get_or_insert(kind.number, now) }
  }

  for signal, since in copy @waiting_since {
    if now - since < patience { continue }
    _ = @waiting_since.swap_remove(signal)
    if @delivered_at.get(signal) is some(at) and since - at < memory { continue }

    Linux.send_signal(@leader, signal)
    @sent.add(signal)
  }
}
