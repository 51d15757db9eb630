// Counts what the calls that work on the job's files do to them, even if those calls overlap.
//
// A write's growth is only measured as it returns, and another task may have freed space by then,
// or truncated the same file. We can't know which came first, so we take it that the write did.
import ./calls { Role, WriteRequest }
import ./ledger { FileNumber, Ledger }
import ./linux { Linux, Pin, Task }
import ./transfers { max_size }

// One of the job's files that a call is working on. The pin lets us measure it afterward, even if
// another thread has closed the descriptor, or the task was killed.
pub data Touch { file: FileNumber, role: Role, pin: Pin, write: Write? }

// The calls that are under way.
pub type Touches { running: Map<Task, List<Touch>> = Map() }

pub fn Touches.new() -> Touches { Touches {} }

pub fn Touches.begin(edit self, task: Task, take touches: List<Touch>) { @running[task] = touches }

pub fn Touches.end(edit self, task: Task) -> List<Touch> {
  @running.swap_remove(task) else panic("only a call that has begun is ended")
}

// Returns a pin of the file, if a call is working on it.
pub fn Touches.pin_of(self, file: FileNumber) -> Pin? {
  for _, touches in @running {
    if touches.first_where(it => it.file == file) is some(touch) {
      return Linux.copy_pin(touch.pin)
    }
  }

  none
}

// Call this before freeing any space. Other tasks' calls may already have grown their files, and
// that growth is part of the same peak.
pub fn Touches.catch_up(self, edit ledger: Ledger) {
  var lengths = List<(FileNumber, Int)>()
  for _, touches in @running {
    for touch in touches {
      length = touch.length_reached(ledger) catch _ { return ledger.note_gap(:not_inspected) }
      lengths.push((touch.file, length))
    }
  }

  for (file, length) in lengths { lengthen(edit ledger, file, length) }
}

// If a running call's file has been truncated, this takes it that the call finished first.
fn Touch.length_reached(self, ledger: Ledger) -> Int {
  length = Linux.status(@pin).length
  if length >= ledger.length(@file) { length } else { @write?.planned_end() else length }
}

// Call this if the call succeeds. `length` is the file's, now that it has returned.
pub fn Touch.count(self, edit ledger: Ledger, result: Int, length: Int) {
  match @role {
    :read_from => ledger.usage(@file).bytes_read += result
    :written_to(_) => {
      ledger.usage(@file).bytes_written += result
      if result > 0 and @write is some(write) {
        was_cut = length < max(write.start + result, ledger.length(@file))
        if was_cut {
          end = write.furthest_end(result, ledger.usage(@file).bytes_written)
          lengthen(edit ledger, @file, end)
        }
      }

      lengthen(edit ledger, @file, result)
    }
    :truncated(new_length) => lengthen(edit ledger, @file, new_length)
    :reserved(offset, size) => ledger.reserve(@file, offset + size)
    :mapped(offset, size) => ledger.note_mapped(@file, offset, size)
    :resized | :closed => {}
  }
}

fn lengthen(edit ledger: Ledger, file: FileNumber, length: Int) {
  if length > ledger.length(file) { ledger.set_length(file, length) }
}

// A write that's under way. `size` is the most that it may write, if its call says.
// `written_before` is how much the job had written to the file when it began.
pub data Write { start: Int, is_at_offset: Bool, size: Int?, written_before: Int }

// `length` is the file's, as the call begins.
pub fn begin_write(task: Task, request: WriteRequest, length: Int, written_before: Int) -> Write {
  cursor = Linux.cursor(task, request.descriptor)
  (start, is_at_offset) = if request.appends else cursor.appends {
    (length, false)
  } else {
    match request.start {
      :position => (cursor.position, false)
      :offset(offset) => (offset, true)
      :offset_at(address) => (Linux.read_words(task, address, 1)[0], true)
    }
  }

  Write { start, is_at_offset, size: size_of(task, request), written_before }
}

fn size_of(task: Task, request: WriteRequest) -> Int? {
  match request.size {
    :bytes(count) => min(count, max_size)
    :vector(address, count) =>
      min(transfers.vector(task, address, count).sum(span => span.size), max_size)
    :unknown => none
  }
}

// Where it will end if all goes well.
fn Write.planned_end(self) -> Int? { @start.checked_add(try @size) }

// Where it ended, or may have if others wrote to the file meanwhile, since they could have gone
// first.
fn Write.furthest_end(self, count: Int, written_now: Int) -> Int {
  @start + (if @is_at_offset { count } else { written_now - @written_before })
}
