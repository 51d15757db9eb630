// Works out how long a write made its file, in case another task truncates that before we look.
import ./calls { WriteRequest }
import ./linux { Linux, Task }
import ./transfers { max_size }

// A write that's under way. `size` is the most that it may write, if its call says.
// `written_before` is how much the job had written to the file when it began.
pub data Write { start: Int, is_at_offset: Bool, size: Int?, written_before: Int }

// `length` is the file's, as the call begins.
pub fn begin(task: Task, request: WriteRequest, length: Int, written_before: Int) -> Write {
  cursor = Linux.cursor(task, request.descriptor)
  (start, is_at_offset) = if request.appends else cursor.appends {
    (length, false)
  } else {
    match request.start {
      :position => (cursor.position, false)
      :offset(offset) => (offset, true)
      :offset_at(address) => (Linux.read_words(task, address, 1)[0], true)
    }
  }

  Write { start, is_at_offset, size: size_of(task, request), written_before }
}

fn size_of(task: Task, request: WriteRequest) -> Int? {
  match request.size {
    :bytes(count) => min(count, max_size)
    :vector(address, count) =>
      min(transfers.vector(task, address, count).sum(span => span.size), max_size)
    :unknown => none
  }
}

// Where it will end if all goes well.
pub fn Write.planned_end(self) -> Int? { @start.checked_add(try @size) }

// Where it ended, or may have if others wrote to the file meanwhile, since they could have gone
// first.
pub fn Write.furthest_end(self, count: Int, written_now: Int) -> Int {
  @start + (if @is_at_offset { count } else { written_now - @written_before })
}
