// Sees the signals that a job takes by a call, since ptrace only reports those that are delivered.
import ./calls { c_int, descriptor_path }
import ./linux { Call, Linux, Report, Task }
import ./system_calls { name_of }
import ./transfers { Span }

// A read of a signalfd gives a record of this size for each signal, which begins with its number.
const record_size = 128

// Reads are only looked at once the job has made a signalfd.
pub type Takings { has_signalfd: Bool = false, calls: Map<Task, Call> = Map() }

pub fn Takings.new() -> Takings { Takings {} }

// Returns the signals that the report's task has just got, by a call or otherwise.
pub fn Takings.signals_in(edit self, report: Report) -> List<Int> {
  task = report.task
  match report.stop {
    :signaled(signal, _) => return [signal]
    :entered(call) if call.is_native => match name_of(call) else return [] {
      :signalfd | :signalfd4 => @has_signalfd = true
      :read | :readv if @has_signalfd => @calls[task] = call
      :rt_sigtimedwait => @calls[task] = call
      else => {}
    }
    :returned(result) => if @calls.swap_remove(task) is some(call) and result > 0 {
      return if name_of(call) == :rt_sigtimedwait {
        [result]
      } else {
        signals_read(task, call, result) catch _ { [] }
      }
    }
    :executed(former) => for thread in [task, former] { _ = @calls.swap_remove(thread) }
    :exited(_) | :killed(_) => _ = @calls.swap_remove(task)
    else => {}
  }

  []
}

fn signals_read(task: Task, call: Call, size: Int) -> List<Int> {
  [a, b, c, _, _, _] = call.arguments
  if size % record_size != 0 { return [] }
  if Linux.read_link(descriptor_path(task, c_int(a))) != "anon_inode:[signalfd]".bytes { return [] }

  spans = if name_of(call) == :read {
    [Span { address: b, size }]
  } else {
    transfers.vector(task, b, c_int(c))
  }

  var signals = List<Int>()
  for at in 0..size by record_size {
    record = transfers.skip(spans, at) else break
    signals.push(Linux.read_words(task, record.address, 1)[0] & 0xff)
  }

  signals
}
