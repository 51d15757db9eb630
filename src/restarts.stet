// Carries on with a call that only ended because the job is traced.
//
// Linux discards a signal that a task ignores, unless it's traced. Then the signal wakes it, and
// ends the call that it was waiting in. So we have the task make that call again, and end it
// ourselves when its original time is up. Nothing is changed until such a signal has come.
import ./linux { Call, Linux, Report, Task }
import ./signals { Mask, bit }
import ./waits

type Stage =
  | first_attempt
  | rewound(answer: Int)  // The task is about to call again. If it doesn't, this is the result.
  | later_attempt

// A call that a task is in, as the job made it.
data Run {
  call: Call,
  began_at: MonotonicTime,
  attempted_at: MonotonicTime,
  stage: Stage = :first_attempt,
  deadline: MonotonicTime? = none,
}

fn Run.is_overdue(self) -> Bool {
  @deadline is some(deadline) and deadline <= Clock.monotonic()
}

data Delivery { signal: Mask, at: MonotonicTime }

pub type Restarts {
  runs: Map<Task, Run> = Map(),
  latest_deliveries: Map<Task, Delivery> = Map(),  // for each process
}

pub fn Restarts.new() -> Restarts { Restarts {} }

// Call this before the task is let go. If the system won't show what's needed, as when the task has
// been killed, its call just ends.
pub fn Restarts.observe(edit self, report: Report) {
  task = report.task
  match report.stop {
    :entered(call) => @enter(task, call)
    :returned(result) => @leave(task, result)
    :signaled(signal, _) => {
      is_ignored = @note_delivery(task, bit(signal)) catch _ { false }
      if not is_ignored { @give_up(task) }
    }
    :suspended => @give_up(task)
    :executed(former) => for thread in [task, former] { _ = @runs.swap_remove(thread) }
    :exited(_) | :killed(_) => {
      _ = @runs.swap_remove(task)
      _ = @latest_deliveries.swap_remove(task)
    }
    :spawned(_) | :paused => {}
  }
}

// Call this at each tick.
pub fn Restarts.keep_deadlines(self) {
  now = Clock.monotonic()
  for task, run in @runs {
    (:later_attempt, some(deadline)) = (run.stage, run.deadline) else continue
    if deadline <= now { Linux.interrupt(task) } else { Linux.tick_within(deadline - now) }
  }
}

fn Restarts.enter(edit self, task: Task, call: Call) {
  now = Clock.monotonic()
  if edit @runs.get(task) is some(run) {
    run.stage = :later_attempt
    run.attempted_at = now
    if run.deadline is some(deadline) { Linux.tick_within(deadline - now) }
  } else if call.is_native {
    @runs[task] = Run { call, began_at: now, attempted_at: now }
  }
}

// EINTR, ERESTARTSYS and ERESTARTNOHAND. The job never sees the last two.
fn is_interruption(result: Int) -> Bool { result is -4 | -512 | -514 }

type Next = again(Call, deadline: MonotonicTime?) | end(result: Int)

fn Restarts.leave(edit self, task: Task, result: Int) {
  run = @runs.swap_remove(task) else return
  next = @decide(task, run, result) catch _ { Next.end(result) }
  match next {
    :again(call, deadline) => {
      Linux.call_again(task, call)
      @runs[task] = Run { ..run, stage: :rewound(result), deadline }
    }
    :end(answer) => if answer != result {
      Linux.end_call(task, run.call, answer, was_rewound: false)
    }
  }
}

fn Restarts.decide(self, task: Task, run: Run, result: Int) -> Next {
  if not is_interruption(result) { return :end(result) }
  if not run.is_overdue() and not @was_woken_in_vain(task, run) { return :end(result) }

  wait = waits.wait_of(signals.state_of(task).process, run.call) else return :end(result)
  deadline = wait.timeout.map(timeout => run.began_at + timeout)
  if deadline is some(at) and at <= Clock.monotonic() { return :end(wait.timed_out) }
  :again(run.call, deadline)
}

// Whether it was only signals that it ignores that ended the task's latest attempt.
fn Restarts.was_woken_in_vain(self, task: Task, run: Run) -> Bool {
  state = signals.state_of(task)
  var causes = state.due()
  if causes == 0 {
    // Any thread that we let go may take a signal that woke another.
    causes = signals.being_delivered(state.process)
    if @latest_deliveries.get(state.process) is some(latest) and latest.at >= run.attempted_at {
      causes |= latest.signal
    }
  }

  causes != 0 and state.ignores(causes)
}

// Returns whether the signal is ignored.
fn Restarts.note_delivery(edit self, task: Task, signal: Mask) -> Bool {
  state = signals.state_of(task)
  @latest_deliveries[state.process] = Delivery { signal, at: Clock.monotonic() }
  state.ignores(signal)
}

// A handler or a stop ends the call, as it would if the job were alone.
fn Restarts.give_up(edit self, task: Task) {
  run = @runs.swap_remove(task) else return
  if run.stage is :rewound(answer) { Linux.end_call(task, run.call, answer, was_rewound: true) }
}
