// What the system shows of the job's threads and their signals.
import ./linux { Linux, Task }

pub fn is_thread_of(task: Task, process: Task) -> Bool {
  _pin = Linux.pin("/proc/{process}/task/{task}") catch _ { return false }
  true
}
