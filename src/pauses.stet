// Stops the recorder for Ctrl-Z, but only once the job has stopped.
//
// The shell only sees the recorder, and no task gets past a system call while that's stopped. If it
// stopped first, a job's own handler for Ctrl-Z would be put off until `fg`, and then stop the job.
import unix { SignalKind }
import ./linux { Linux, Report, Task }
import ./signals { is_thread_of }

// How long the job's other processes get to stop, once its command has.
const grace = 1s

// `late` has the tasks that were still running when the recorder last stopped with the job.
pub type Pauses {
  leader: Task,
  is_asked_to_stop: Bool = false,
  leader_stopped_at: MonotonicTime? = none,
  running: Set<Task> = Set(),
  late: Set<Task> = Set(),
}

pub fn Pauses.new(leader: Task) -> Pauses { Pauses { leader } }

pub fn Pauses.ask_to_stop(edit self) { @is_asked_to_stop = true }

pub fn Pauses.call_off(edit self) { @is_asked_to_stop = false }

// Call this before the task is let go.
pub fn Pauses.observe(edit self, report: Report) {
  task = report.task
  match report.stop {
    :suspended => {
      _ = @running.swap_remove(task)
      if is_thread_of(task, @leader) { @leader_stopped_at = Clock.monotonic() }
    }
    :paused => {  // It's new, or has been continued.
      @running.add(task)
      if is_thread_of(task, @leader) { @leader_stopped_at = none }
    }
    :executed(former) => {
      _ = @running.swap_remove(former)
      @running.add(task)
    }
    :exited(_) | :killed(_) => _ = @running.swap_remove(task)
    :signaled(signal, sender) => @note_signal(task, signal, sender)
    :entered(_) | :returned(_) | :spawned(_) => {}
  }
}

fn Pauses.note_signal(edit self, task: Task, signal: Int, sender: Task) {
  some(:tstp | :stop) = SignalKind.of_number(signal) else return
  if is_thread_of(task, sender) {
    // Alone, it would have stopped itself before the job was continued.
    if @late.swap_remove(task) { Linux.send_signal(task, SignalKind.cont.number) }
  } else if signal == SignalKind.tstp.number {
    @late.clear()
  } else if is_thread_of(task, @leader) {
    // Whoever sent this SIGSTOP may only continue the job, which couldn't wake the recorder.
    @call_off()
  }
}

// Stops the recorder if it's time to, and returns true once it has been continued.
pub fn Pauses.stop_if_ready(edit self) -> Bool {
  stopped_at = @leader_stopped_at else return false
  if not @is_asked_to_stop { return false }
  if not @running.is_empty() and Clock.monotonic() - stopped_at < grace { return false }

  @call_off()
  @late = @running
  Linux.suspend()
  true
}
