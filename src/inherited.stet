// Gives up this program's copies of the descriptors that the job inherits, so that others notice
// when the job closes its own. Standard error is kept, for our own messages.
//
// A lock from F_SETLK belongs to a process, so it stays ours, and closing any descriptor of its
// file would end it. Those are kept until the job's command closes one, as it would have held it
// till then.
import io
import unix { Process }
import ./calls { descriptor_path }
import ./linux { Identity, Linux, Report, Task }
import ./signals { is_thread_of }

const standard_error = 2
const close_on_exec = 0o2000000

// `file` is none if the system won't say, which is no reason not to run the job.
data Descriptor { number: Int, file: Identity?, has_lock: Bool }

pub type Inherited { kept: List<Descriptor> }

pub fn Inherited.new() -> Inherited {
  Inherited { kept: io.list_names("/proc/{Process.pid()}/fd").filter_map(name => describe(name)) }
}

// Returns none for one that this program opened itself.
fn describe(name: Str) -> Descriptor? {
  details = io.read_text("/proc/self/fdinfo/{name}") catch io.Error { reason: :missing, .. } {
    return none
  }

  flags =
    details.cut_text("flags:").1?.words().first()?.parse_digits(8) else panic("Linux gives these")
  if (flags & close_on_exec) != 0 { return none }

  number = name.to_int() else panic("/proc names descriptors by number")
  has_lock = details.lines().any(line => line.starts_with("lock:") and line.contains(" POSIX "))
  file: Identity? = file_of(Process.pid(), number) catch _ { none }
  Descriptor { number, file, has_lock }
}

fn file_of(task: Task, descriptor: Int) -> Identity {
  Linux.status(Linux.pin(descriptor_path(task, descriptor))).identity
}

// Call this once the job has its copies, and before it runs.
pub fn Inherited.hand_over(edit self) {
  locked = @kept.filter(it => it.has_lock).map(it => it.file)
  @give_up(file => not locked.has(file))
}

// Call this before the task is let go.
pub fn Inherited.observe(edit self, report: Report, leader: Task) {
  if @kept.is_empty() or report.stop is not :returned(_) { return }
  if not is_thread_of(report.task, leader) { return }

  closed = @kept.filter(it => has_closed(report.task, it)).map(it => it.file)
  @give_up(file => closed.has(file))
}

fn has_closed(task: Task, descriptor: Descriptor) -> Bool {
  (file_of(task, descriptor.number) != descriptor.file) catch e { e.is_absence() }
}

fn Inherited.give_up(edit self, is_chosen: fn(Identity?) -> Bool) {
  for descriptor in @kept {
    if is_chosen(descriptor.file) and descriptor.number != standard_error {
      Linux.replace_with_null(descriptor.number)
    }
  }

  @kept.retain(descriptor => not is_chosen(descriptor.file))
}
