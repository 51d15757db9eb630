// Passes on to the job the signals that were only sent to the recorder.
//
// The two are in one process group, so a signal for the group reaches both, and mustn't be
// repeated. Nothing says how a signal was sent. So each waits a moment, and is dropped if the job
// has had one of its own by then, or has one waiting.
import sockets { SignalQueue }
import unix { SignalKind }
import ./linux { Linux, Report, Task }
import ./pauses { Pauses }
import ./signals { bit, is_thread_of }
import ./takings { Takings }

// If the job doesn't get one of these too, it's passed on, except that SIGTSTP stops the recorder.
const awaited: List<SignalKind> = [:term, :hup, :usr1, :usr2, :tstp]

// The terminal sends Ctrl-C and Ctrl-\ to the job as well.
const left_to_job: List<SignalKind> = [:int, :quit]

// How long after the recorder's signal, or before it, the job's may be seen.
const patience = 100ms
const memory = 1s

// `sent` has the signals that are still on their way from us.
pub type Relay {
  leader: Task,
  pauses: Pauses,
  takings: Takings = Takings(),
  waiting_since: Map<SignalKind, MonotonicTime> = Map(),
  delivered_at: Map<SignalKind, MonotonicTime> = Map(),
  sent: Set<SignalKind> = Set(),
}

pub fn Relay.new(leader: Task) -> Relay { Relay { leader, pauses: Pauses(leader) } }

// Runs `work`, which is given the signals to relay. A request to stop is the job's to answer, so
// that there's a recording of a job that's interrupted.
pub fn with_signals_held<E>(work: fn(SignalQueue) -> u8 fails E) -> u8 {
  sockets.receive_signals(awaited + left_to_job + [:cont], work)
}

// Call this before the task is let go.
pub fn Relay.observe(edit self, report: Report) {
  @pauses.observe(report)
  for signal in @takings.signals_in(report) { @note_delivery(report.task, signal) }
}

fn Relay.note_delivery(edit self, task: Task, number: Int) {
  signal = SignalKind.of_number(number) else return
  if not awaited.has(signal) or not is_thread_of(task, @leader) { return }
  if not @sent.swap_remove(signal) { @delivered_at[signal] = Clock.monotonic() }
}

fn Relay.is_pending(self, signal: SignalKind) -> Bool {
  state = signals.state_of(@leader) catch _ { return false }
  (state.pending_for_process & bit(signal.number)) != 0
}

// Call this several times a second.
pub fn Relay.pass_on(edit self, queue: SignalQueue) {
  now = Clock.monotonic()
  while queue.next(wait: 0s) is some(signal) {
    if awaited.has(signal) { _ = @waiting_since.get_or_insert(signal, now) }
    if signal is :cont {
      _ = @waiting_since.swap_remove(:tstp)
      @pauses.call_off()
    }
  }

  for signal, since in copy @waiting_since {
    has_job_had_it =
      (@delivered_at.get(signal) is some(at) and since - at < memory) or @is_pending(signal)
    if not has_job_had_it and now - since < patience { continue }

    _ = @waiting_since.swap_remove(signal)
    if signal is :tstp {
      if has_job_had_it { @pauses.ask_to_stop() } else { Linux.suspend() }
    } else if not has_job_had_it {
      Linux.send_signal(@leader, signal.number)
      @sent.add(signal)
    }
  }

  if @pauses.stop_if_ready() { _ = @delivered_at.swap_remove(:tstp) }
}
