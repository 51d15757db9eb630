// Runs a job under ptrace, so that it behaves as it would alone, and reports its system calls.
import io
import sockets { SignalQueue }
import ./inherited { Inherited }
import ./linux { Call, Linux, Report, SystemError, Task }
import ./relay { Relay }
import ./restarts { Restarts }
import ./startup

pub type Activity =
  | appeared
  | entered(Call)
  | returned(Int)  // with the call's result, which is negative for an error
  | spawned        // Its call has made a task that's traced too.
  | vanished       // The task has ended or become another program, perhaps in the middle of a call.

pub data CannotRun { reason: SystemError }

// Whether a task has given up its memory, after which /proc shows its files to root alone.
pub fn is_ending(task: Task) -> Bool {
  sizes = io.read("/proc/{task}/statm") catch e { return e.reason is :missing }
  sizes.starts_with("0 ")
}

// Passes `observe` each thing that a task does, while that task waits. Returns when the command
// itself ends, with the exit code that a shell would report.
pub fn trace_job<E>(
  command: [List<u8>],
  signals: SignalQueue,
  observe: fn(Task, Activity) fails E,
) -> u8 {
  var inherited = Inherited()
  leader = Linux.start(command, startup.inheritance())
  inherited.hand_over()

  var has_started = false, exit_code: u8? = none, relay = Relay(leader), restarts = Restarts()
  loop {
    reports = Linux.wait()
    if reports.is_empty() and exit_code is none {
      restarts.keep_deadlines()
      relay.pass_on(signals)
    }

    for report in reports {
      announce(report, observe)
      relay.observe(report)
      restarts.observe(report)
      inherited.observe(report, leader)
      let_go(report)
      match report.stop {
        :executed(_) => has_started = true
        :exited(code) if report.task == leader => {
          if not has_started { fail CannotRun { reason: Linux.error(code) } }
          exit_code = code
        }
        :killed(signal) if report.task == leader => exit_code = u8(128 + signal)
        else => {}
      }
    }

    if exit_code is some(code) and restarts.wind_up() { return code }
  }
}

fn announce<E>(report: Report, observe: fn(Task, Activity) fails E) {
  task = report.task
  match report.stop {
    :entered(call) => observe(task, :entered(call))
    :returned(result) => observe(task, :returned(result))
    :executed(former) => {
      observe(task, :vanished)
      if former != task { observe(former, :vanished) }
      observe(task, :appeared)
    }
    :spawned(child) => {
      observe(task, :spawned)
      observe(child, :appeared)
    }
    :exited(_) | :killed(_) => observe(task, :vanished)
    :signaled(_, _) | :suspended | :paused => {}
  }
}

// Lets a task carry on as it would have if it weren't traced.
fn let_go(report: Report) {
  match report.stop {
    :exited(_) | :killed(_) => {}
    :suspended => Linux.leave_suspended(report.task)
    :signaled(signal, _) => Linux.resume(report.task, signal)
    :entered(_) | :returned(_) | :executed(_) | :spawned(_) | :paused =>
      Linux.resume(report.task, 0)
  }
}
