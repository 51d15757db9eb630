// Carries on with a call that only ended because the job is traced.
//
// Linux discards a signal that a task ignores, unless it's traced. Then the signal wakes it, and
// ends the call that it was waiting in. So we have the task make that call again, or one for the
// bytes that are left, and end it ourselves when its original time is up. Nothing is changed until
// such a signal has come.
import ./linux { Call, Linux, Report, Task }
import ./signals { Mask, bit }
import ./transfers
import ./waits

type Stage =
  | first_attempt
  | rewound(answer: Int)  // The task is about to call again. If it doesn't, this is the result.
  | later_attempt

// A call that a task is in, as the job made it. If it's a transfer, `moved` adds up its attempts'
// results, and `asked_for` is the size of a later attempt.
data Run {
  call: Call,
  began_at: MonotonicTime,
  attempted_at: MonotonicTime,
  stage: Stage = :first_attempt,
  deadline: MonotonicTime? = none,
  moved: Int = 0,
  asked_for: Int? = none,
}

fn Run.limit_to(edit self, timeout: Duration?) {
  if @deadline is none and timeout is some(length) { @deadline = @began_at + length }
}

fn Run.is_overdue(self) -> Bool {
  @deadline is some(deadline) and deadline <= Clock.monotonic()
}

data Delivery { signal: Mask, at: MonotonicTime }

pub type Restarts {
  runs: Map<Task, Run> = Map(),
  latest_deliveries: Map<Task, Delivery> = Map(),  // for each process
}

pub fn Restarts.new() -> Restarts { Restarts {} }

// Call this before the task is let go. If the system won't show what's needed, as when the task has
// been killed, its call just ends.
pub fn Restarts.observe(edit self, report: Report) {
  task = report.task
  match report.stop {
    :entered(call) => @enter(task, call)
    :returned(result) => @leave(task, result)
    :signaled(signal, _) => {
      is_ignored = @note_delivery(task, bit(signal)) catch _ { false }
      if not is_ignored { @give_up(task) }
    }
    :suspended => @give_up(task)
    :executed(former) => for thread in [task, former] { _ = @runs.swap_remove(thread) }
    :exited(_) | :killed(_) => {
      _ = @runs.swap_remove(task)
      _ = @latest_deliveries.swap_remove(task)
    }
    :spawned(_) | :paused => {}
  }
}

// Call this at each tick.
pub fn Restarts.keep_deadlines(self) {
  now = Clock.monotonic()
  for task, run in @runs {
    (:later_attempt, some(deadline)) = (run.stage, run.deadline) else continue
    if deadline <= now { Linux.interrupt(task) } else { Linux.tick_within(deadline - now) }
  }
}

// Left to itself, a task that's finishing a transfer would get the count of just its last attempt.
// So this ends them, and the caller has to go on tracing until it returns true.
pub fn Restarts.wind_up(edit self) -> Bool {
  for _, edit run in @runs {
    if run.moved > 0 { run.deadline = run.began_at }
  }

  @keep_deadlines()
  @runs.all((_, run) => run.moved == 0)
}

fn Restarts.enter(edit self, task: Task, call: Call) {
  now = Clock.monotonic()
  if edit @runs.get(task) is some(run) and run.stage is :rewound(_) {
    run.stage = :later_attempt
    run.attempted_at = now
    if run.deadline is some(deadline) { Linux.tick_within(deadline - now) }
  } else if call.is_native {
    @runs[task] = Run { call, began_at: now, attempted_at: now }
  }
}

// EINTR, ERESTARTSYS and ERESTARTNOHAND. The job never sees the last two.
fn is_interruption(result: Int) -> Bool { result is -4 | -512 | -514 }

fn Restarts.leave(edit self, task: Task, result: Int) {
  var run = @runs.swap_remove(task) else return
  if result > 0 { run.moved += result }

  answer = if run.moved > 0 { run.moved } else { result }
  next = @decide(task, edit run, result) catch _ { Next.end }
  match next {
    :again(call) => {
      Linux.call_again(task, call)
      @runs[task] = Run { ..run, stage: :rewound(answer) }
    }
    :time_out(timed_out) => Linux.end_call(task, run.call, timed_out, was_rewound: false)
    :end => if run.stage is :later_attempt {
      Linux.end_call(task, run.call, answer, was_rewound: false)
    }
  }
}

type Next = again(Call) | time_out(result: Int) | end

fn Restarts.decide(self, task: Task, edit run: Run, result: Int) -> Next {
  if result <= 0 and not is_interruption(result) { return :end }
  if run.moved > 0 {
    @decide_transfer(task, edit run, result)
  } else {
    @decide_wait(task, edit run)
  }
}

fn Restarts.decide_wait(self, task: Task, edit run: Run) -> Next {
  if not run.is_overdue() and not @was_woken_in_vain(task, run) { return :end }

  wait = waits.wait_of(signals.state_of(task).process, run.call) else return :end
  run.limit_to(wait.timeout)
  if run.is_overdue() { :time_out(wait.timed_out) } else { :again(run.call) }
}

fn Restarts.decide_transfer(self, task: Task, edit run: Run, result: Int) -> Next {
  rest = transfers.rest(task, run.call, run.moved) else return :end
  if result != run.asked_for and not @was_woken_in_vain(task, run) { return :end }

  process = signals.state_of(task).process
  run.limit_to(waits.wait_of(process, run.call)?.timeout)
  if run.is_overdue() { return :end }

  run.asked_for = rest.size
  :again(transfers.call_for(process, run.call, rest) else return :end)
}

// Whether it was only signals that it ignores that ended the task's latest attempt.
fn Restarts.was_woken_in_vain(self, task: Task, run: Run) -> Bool {
  state = signals.state_of(task)
  var causes = state.due()
  if causes == 0 {
    // Any thread that we let go may take a signal that woke another.
    causes = signals.being_delivered(state.process)
    if @latest_deliveries.get(state.process) is some(latest) and latest.at >= run.attempted_at {
      causes |= latest.signal
    }
  }

  causes != 0 and state.ignores(causes)
}

// Returns whether the signal is ignored.
fn Restarts.note_delivery(edit self, task: Task, signal: Mask) -> Bool {
  state = signals.state_of(task)
  @latest_deliveries[state.process] = Delivery { signal, at: Clock.monotonic() }
  state.ignores(signal)
}

// A handler or a stop ends the call, as it would if the job were alone.
fn Restarts.give_up(edit self, task: Task) {
  run = @runs.swap_remove(task) else return
  if run.stage is :rewound(answer) { Linux.end_call(task, run.call, answer, was_rewound: true) }
}
