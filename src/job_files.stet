// Follows each of the job's files in the ledger, from when it's opened for writing until it's gone.
//
// There's no model of descriptor tables here. While a task is stopped at a call, /proc says which
// file a descriptor stands for, however the task came by it. And the watcher says when it's gone.
import system
import ./births { Birth }
import ./calls { Operand, Role, descriptor_path }
import ./holders { Holder }
import ./identities { Followed, Identities }
import ./ledger { FileNumber, Ledger }
import ./linux { Identity, Linux, Pin, Status, Task }
import ./recording { Micros }
import ./touches { Touch, Touches, Write }
import ./watcher { Watcher }

// `tasks` and `touches` are what may be holding or growing a file when we hear that one has gone.
pub type JobFiles {
  pub ledger: Ledger = Ledger(),
  pub tasks: Set<Task> = Set(),
  touches: Touches = Touches(),
  start: MonotonicTime,
  watcher: Watcher,
  identities: Identities = Identities(),
  gone: List<Identity> = [],
}

pub fn JobFiles.new() -> JobFiles { JobFiles { start: Clock.monotonic(), watcher: Watcher() } }

pub fn JobFiles.now(self) -> Micros { (Clock.monotonic() - @start).micros() }

// Returns none if the file isn't the job's. The caller has to hold a pin of it. A new file may have
// the identity of one that's gone, but the old one's notice was sent before the new one existed.
pub fn JobFiles.recognize(edit self, identity: Identity) -> Followed? {
  if @identities.get(identity) is none { return none }
  @collect_gone()
  @identities.get(identity)
}

// The same, for a caller that has called `collect_gone` since it took its pin.
pub fn JobFiles.number_of(self, identity: Identity) -> FileNumber? {
  @identities.get(identity)?.number
}

// How a file becomes the job's.

// A file that has just become the job's.
pub data Newcomer { identity: Identity, number: FileNumber }

// Looks at a file that has just been opened or emptied, and follows it if that makes it the job's.
pub fn JobFiles.examine(edit self, task: Task, descriptor: Int, was_opened: Bool) -> Newcomer? {
  pin = Linux.pin(descriptor_path(task, descriptor))
  status = Linux.status(pin)
  if not status.is_regular { return none }

  recognized = @recognize(status.identity)
  if status.name_count > 1 { @identities.mark_linked(status.identity) }
  if recognized is some(followed) {
    // An unwatched file may have gone, and left its identity to one that was just created.
    may_have_gone = not followed.is_watched and status.identity.may_be_reused()
    may_be_new = may_have_gone and was_opened and status.length == 0
    if not may_be_new {
      @measure(followed.number, status)
      if was_opened and births.birth(task, descriptor, pin) is some(as_if_new) {
        @ledger.note_handler(followed.number, as_if_new.origin)
      }

      return none
    }
  }

  @follow(try births.birth(task, descriptor, pin), pin, status)
}

fn JobFiles.follow(edit self, birth: Birth, pin: Pin, status: Status) -> Newcomer {
  number = @ledger.make(@now(), birth.origin, birth.name, birth.is_in_memory)
  @measure(number, status)

  // A notice that's waiting for an earlier file with this identity mustn't be taken for this one's.
  @collect_gone()
  is_watched = @watch(status.identity, pin)
  @identities.put(status.identity, Followed { number, is_watched })
  Newcomer { identity: status.identity, number }
}

// What calls do to it.

// Call this as a call that works on files begins. Returns false if it has a path that we can't
// follow, and then it mustn't be ended.
pub fn JobFiles.begin_touches(edit self, task: Task, operands: [(Operand, Role)]) -> Bool {
  var touched = List<Touch>()
  for (operand, role) in operands {
    pin = match operand {
      :descriptor(descriptor) => Linux.pin(descriptor_path(task, descriptor))
      :path(name) => Linux.pin(system.raw_name_bytes(name.path_from_outside(task))) catch _ {
        return false
      }
    }

    status = Linux.status(pin)
    if @recognize(status.identity) is some(followed) {
      write = @begin_write(task, role, followed.number, status.length)
      touched.push(Touch { file: followed.number, role, pin, write })
    }
  }

  @touches.begin(task, touched)
  true
}

// A task that's on its own has nobody to truncate the file under it, and is spared the cost.
fn JobFiles.begin_write(self, task: Task, role: Role, file: FileNumber, length: Int) -> Write? {
  :written_to(request) = role else return none
  if @tasks.size == 1 and @tasks.has(task) { return none }
  touches.begin_write(task, request, length, @ledger.usage(file).bytes_written) catch _ { none }
}

// `result` is none if the call failed, or never returned.
pub fn JobFiles.end_touches(edit self, task: Task, result: Int?) {
  for touch in @touches.end(task) {
    status = Linux.status(touch.pin)
    if result is some(amount) { touch.count(edit @ledger, amount, status.length) }
    @measure(touch.file, status)
  }
}

// Counts the bytes that a mapping has come to cover, if it's of one of the job's files.
pub fn JobFiles.note_remapping(edit self, task: Task, address: Int, length: Int) {
  if @identities.is_empty() { return }
  mapping = Linux.mapping_at(task, address)
  @collect_gone()
  followed = @identities.mapped_by(mapping) else return
  offset = Int.of(mapping.offset) else return  // No file is that long.
  @ledger.note_mapped(followed.number, offset, length)
}

pub fn JobFiles.measure(edit self, file: FileNumber, status: Status) {
  if status.length < @ledger.length(file) { @catch_up() }
  @ledger.set_length(file, status.length)
  if status.name_count == 0 { @ledger.usage(file).was_nameless = true }
  if status.name_count > 1 { @identities.mark_linked(status.identity) }
}

pub fn JobFiles.catch_up(edit self) { @touches.catch_up(edit @ledger) }

// Call this when any file is about to get another name.
pub fn JobFiles.note_link(edit self, pin: Pin) {
  identity = Linux.status(pin).identity
  _ = @recognize(identity)
  @identities.mark_linked(identity)
}

// How it goes.

// Has `take_gone` tell when any file goes. Returns false if it can't, and the recording says so.
pub fn JobFiles.watch(edit self, identity: Identity, pin: Pin) -> Bool {
  is_watched = @watcher.add(identity, pin)
  if not is_watched { @ledger.note_gap(:not_watched) }
  is_watched
}

// Reads the watcher's notices, and ends the life of each of the job's files that has gone.
pub fn JobFiles.collect_gone(edit self) {
  for identity in take @watcher.take_gone() {
    if @identities.get(identity) is some(followed) {
      if @identities.is_linked(identity) and @is_still_held(identity, followed.number) { continue }

      @catch_up()
      @ledger.remove(followed.number, @now())
      @identities.remove(identity)
    }

    @gone.push(identity)
  }
}

// Returns the watched files that have been found to be gone since the last call.
pub fn JobFiles.take_gone(edit self) -> List<Identity> { replace(edit @gone, []) }

// If the file may still be held, this also replaces its spent watch.
fn JobFiles.is_still_held(edit self, identity: Identity, number: FileNumber) -> Bool {
  @identities.put(identity, Followed { number, is_watched: false })
  holder = @find_holder(identity, number) catch _ {
    @ledger.note_gap(:not_watched)
    return true
  }

  match take holder {
    :nobody => return false
    // This may be a new file with the same number, which `examine` will follow as one of its own.
    :descriptor(_) if identity.may_be_reused() => @ledger.note_gap(:not_told_apart)
    :descriptor(pin) => {
      is_watched = @watch(identity, pin)
      @identities.put(identity, Followed { number, is_watched })
    }
    // Only root can reach a file through a mapping, and nobody can through a message.
    :mapping | :message => @ledger.note_gap(:not_watched)
  }

  true
}

// A running call holds its file even once the descriptor is closed, and /proc doesn't show that.
fn JobFiles.find_holder(self, identity: Identity, file: FileNumber) -> Holder {
  if @touches.pin_of(file) is some(pin) { return :descriptor(pin) }
  holders.find(@tasks.keys(), identity)
}
