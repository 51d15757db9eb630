// Follows the job's files through its system calls, and keeps the ledger.
//
// There's no model of descriptor tables here. While a task is stopped at a call, /proc says which
// file a descriptor stands for, however the task came by it. And inotify says when a file is gone,
// which is once it has no name, and no descriptor, mapping or message in flight holds it.
import system
import ./births { Birth }
import ./calls { Operand, Remapping, Role, descriptor_path }
import ./holders
import ./identities { Followed, Identities }
import ./ledger { FileNumber, Ledger }
import ./linux { Call, Identity, Linux, Pin, SystemError, Task }
import ./namings { Naming, Sighting }
import ./recording { Event, Gap, Micros, Origin }
import ./replacements { Ownership, Replacements, Version }
import ./touches { Touch, Touches, Write }
import ./tracer { Activity }
import ./watcher { Watcher }

type CallInProgress =
  | opening
  | emptying(descriptor: Int)
  | touching
  | remapping(Remapping)
  | naming(List<Naming>)
  | hiding(Gap)

pub type Follower {
  ledger: Ledger = Ledger(),
  start: MonotonicTime,
  watcher: Watcher,
  identities: Identities = Identities(),
  // Who has renamed or linked each file that isn't the job's, in case it's opened for writing
  // later.
  early_handlers: Map<Identity, List<Origin>> = Map(),
  replacements: Replacements = Replacements(),
  touches: Touches = Touches(),
  tasks: Set<Task> = Set(),
  calls: Map<Task, CallInProgress> = Map(),
}

pub fn Follower.new() -> Follower { Follower { start: Clock.monotonic(), watcher: Watcher() } }

pub fn Follower.now(self) -> Micros { (Clock.monotonic() - @start).micros() }

pub fn Follower.take_events(edit self) -> List<Event> { @ledger.take_events() }

pub fn Follower.observe(edit self, task: Task, activity: Activity) {
  {
    match activity {
      :appeared => @tasks.add(task)
      :entered(call) => @enter(task, call)
      :returned(result) => @leave(task, if result >= 0 { result } else { none })
      :spawned => _ = @calls.swap_remove(task)  // So the call hides nothing.
      :vanished => {
        _ = @tasks.swap_remove(task)
        @leave(task, none, has_vanished: true)
      }
    }
  } catch SystemError(e) {
    // A job may name a descriptor or a path that doesn't exist, and a task may be killed any time.
    if not e.is_absence() and not tracer.is_ending(task) { @ledger.note_gap(:not_inspected) }
  }

  if activity is not :entered(_) { @collect_gone() }
}

// Call this once the job's command has ended.
pub fn Follower.finish(edit self) {
  if Linux.has_tasks() { @ledger.note_gap(:left_running) }
  for task in @calls.keys() { @observe(task, :vanished) }
  for succession in @replacements.successions() {
    match succession.lasting {
      some(file) => @ledger.note_handler(file, succession.replaced)
      none => @ledger.note_supplanted(succession.replaced)
    }
  }

  @ledger.finish()
  for folder in @ledger.used_folders() {
    within = births.lasting_folder(folder)
    if within != folder { @ledger.note_folder_gone(folder, within) }
  }
}

fn Follower.enter(edit self, task: Task, call: Call) {
  // This is the last chance to see how far other tasks' writes have got.
  if calls.may_truncate(call) { @touches.catch_up(edit @ledger) }

  match calls.meaning(call) {
    :opens => @calls[task] = :opening
    :empties(descriptor) => @calls[task] = :emptying(descriptor)
    :hides(gap) => @calls[task] = :hiding(gap)
    :remaps(remapping) => @calls[task] = :remapping(remapping)
    :touches(operands) => {
      var touched = List<Touch>()
      for (operand, role) in operands {
        pin = pin_operand(task, operand) catch e {
          if operand is :descriptor(_) { fail e }

          // The call will most likely fail on the path too, and then nothing has been missed.
          @calls[task] = :hiding(:not_inspected)
          return
        }

        status = Linux.status(pin)
        if @recognize(status.identity) is some(followed) {
          write = @begin_write(task, role, followed.number, status.length)
          touched.push(Touch { file: followed.number, role, pin, write })
        }
      }

      @touches.begin(task, touched)
      @calls[task] = :touching
    }
    :renames(new_names) =>
      @calls[task] = :naming(new_names.map(new_name => namings.begin(task, new_name)))
    :links(new_name) => {
      naming = namings.begin(task, new_name)
      if naming.before is :file(pin, _) {
        identity = Linux.status(pin).identity
        _ = @recognize(identity)
        @identities.mark_linked(identity)
      }

      @calls[task] = :naming([naming])
    }
    :nothing => {}
  }
}

// A task that's on its own has nobody to truncate the file under it, and is spared the cost.
fn Follower.begin_write(self, task: Task, role: Role, file: FileNumber, length: Int) -> Write? {
  :written_to(request) = role else return none
  if @tasks.size == 1 and @tasks.has(task) { return none }
  touches.begin_write(task, request, length, @ledger.usage(file).bytes_written) catch _ { none }
}

fn pin_operand(task: Task, operand: Operand) -> Pin {
  match operand {
    :descriptor(descriptor) => Linux.pin(descriptor_path(task, descriptor))
    :path(name) => Linux.pin(system.raw_name_bytes(name.path_from_outside(task)))
  }
}

// The caller has to hold a pin of the file. A new file may have the identity of one that's gone,
// but the old one's notice was sent before the new one existed.
fn Follower.recognize(edit self, identity: Identity) -> Followed? {
  if @identities.get(identity) is none and not @replacements.has(identity) { return none }
  @collect_gone()
  @identities.get(identity)
}

// `result` is none if the call failed, or never returned.
fn Follower.leave(edit self, task: Task, result: Int?, has_vanished: Bool = false) {
  match @calls.swap_remove(task) else return {
    :opening => if result is some(descriptor) { @examine(task, descriptor, was_opened: true) }
    :emptying(descriptor) => if result is not none { @examine(task, descriptor, was_opened: false) }
    :hiding(gap) => if result is not none { @ledger.note_gap(gap) }
    :touching => for touch in @touches.end(task) {
      status = Linux.status(touch.pin)
      if result is some(amount) { touch.count(edit @ledger, amount, status.length) }
      @measure(touch.file, status)
    }
    :remapping(Remapping { address, length }) => if result is some(returned) {
      @note_remapping(task, address else returned, length)
    }
    :naming(all) => for naming in all {
      // A call that never returned may have been done all the same.
      if result is not none or has_vanished {
        @note_naming(naming.before)
        @note_replacements(naming, naming.before)
      }

      if result is none { continue }

      after = naming.after(task)
      if naming.before is :unseen and after is :unseen { @ledger.note_gap(:not_inspected) }
      @note_naming(after)
      if naming.before is not :file(_, _) { @note_replacements(naming, after) }
    }
  }
}

fn Follower.note_remapping(edit self, task: Task, address: Int, length: Int) {
  if @identities.is_empty() { return }
  mapping = Linux.mapping_at(task, address)
  @collect_gone()
  followed = @identities.mapped_by(mapping) else return
  offset = Int.of(mapping.offset) else return  // No file is that long.
  @ledger.note_mapped(followed.number, offset, length)
}

fn Follower.note_naming(edit self, sighting: Sighting) {
  if sighting.arrival() is some(arrived) { @ledger.note_arrival(arrived) }

  :file(pin, route) = sighting else return
  (status, by) = (Linux.status(pin), route.handler())
  if @recognize(status.identity) is some(followed) {
    @ledger.note_handler(followed.number, by)
    @measure(followed.number, status)
  } else {
    _ = @early_handlers.get_or_insert(status.identity, []).push_unique(by)
  }
}

fn Follower.note_replacements(edit self, naming: Naming, sighting: Sighting) {
  :file(pin, route) = sighting else return
  match naming.displaced {
    :found(displaced) => @note_replacement(displaced, pin)
    :nothing => {}
    :unseen => @ledger.note_gap(:not_inspected)
  }

  // We can't know which of two renames at once came last, but the other's file has lost the name.
  for rival in naming.rivals {
    @note_replacement(rival, pin)
    @note_replacement(pin, rival)
  }

  for _, edit call in @calls {
    if edit call is :naming(others) {
      for edit other in others {
        if other.may_replace(route.target) { other.rivals.push(Linux.copy_pin(pin)) }
      }
    }
  }
}

fn Follower.note_replacement(edit self, displaced: Pin, pin: Pin) {
  (replaced, by) = (@version(displaced), @version(pin))
  if replaced.ownership is none and not @replacements.has(replaced.identity) { return }

  if by.ownership is none and not @replacements.has(by.identity) { _ = @watch(by.identity, pin) }
  @replacements.note(replaced, by)
}

fn Follower.version(edit self, pin: Pin) -> Version {
  identity = Linux.status(pin).identity
  followed = @recognize(identity) else return Version { identity, ownership: none }
  Version {
    identity,
    ownership: Ownership { number: followed.number, origin: @ledger.origin(followed.number) },
  }
}

fn Follower.measure(edit self, file: FileNumber, status: linux.Status) {
  if status.length < @ledger.length(file) { @touches.catch_up(edit @ledger) }
  @ledger.set_length(file, status.length)
  if status.name_count == 0 { @ledger.usage(file).was_nameless = true }
  if status.name_count > 1 { @identities.mark_linked(status.identity) }
}

// Looks at a file that has just been opened or emptied, and follows it if that makes it the job's.
fn Follower.examine(edit self, task: Task, descriptor: Int, was_opened: Bool) {
  pin = Linux.pin(descriptor_path(task, descriptor))
  status = Linux.status(pin)
  if not status.is_regular { return }

  recognized = @recognize(status.identity)
  if status.name_count > 1 { @identities.mark_linked(status.identity) }
  if recognized is some(followed) {
    // An unwatched file may have gone, and left its identity to one that was just created.
    may_have_gone = not followed.is_watched and status.identity.may_be_reused()
    may_be_new = may_have_gone and was_opened and status.length == 0
    if not may_be_new {
      @measure(followed.number, status)
      if was_opened and births.birth(task, descriptor, pin) is some(as_if_new) {
        @ledger.note_handler(followed.number, as_if_new.origin)
      }

      return
    }
  }

  if births.birth(task, descriptor, pin) is some(birth) { @follow(birth, pin, status) }
}

fn Follower.follow(edit self, birth: Birth, pin: Pin, status: linux.Status) {
  number = @ledger.make(@now(), birth.origin, birth.name, birth.is_in_memory)
  @measure(number, status)
  for by in @early_handlers.swap_remove(status.identity) else [] {
    @ledger.note_handler(number, by)
  }

  @replacements.adopt(Version {
    identity: status.identity,
    ownership: Ownership { number, origin: birth.origin },
  })

  is_watched = @watch(status.identity, pin)
  @identities.put(status.identity, Followed { number, is_watched })
}

fn Follower.watch(edit self, identity: Identity, pin: Pin) -> Bool {
  is_watched = @watcher.add(identity, pin)
  if not is_watched { @ledger.note_gap(:not_watched) }
  is_watched
}

fn Follower.collect_gone(edit self) {
  for identity in @watcher.take_gone() {
    if @identities.get(identity) is some(followed) {
      if @identities.is_linked(identity) and @is_still_held(identity, followed.number) { continue }

      @touches.catch_up(edit @ledger)
      @ledger.remove(followed.number, @now())
      @identities.remove(identity)
    }

    @replacements.forget(identity)
  }
}

// If the file may still be held, this also replaces its spent watch.
fn Follower.is_still_held(edit self, identity: Identity, number: FileNumber) -> Bool {
  @identities.put(identity, Followed { number, is_watched: false })
  holder = @find_holder(identity, number) catch _ {
    @ledger.note_gap(:not_watched)
    return true
  }

  match take holder {
    :nobody => return false
    // This may be a new file with the same number, which `examine` will follow as one of its own.
    :descriptor(_) if identity.may_be_reused() => @ledger.note_gap(:not_told_apart)
    :descriptor(pin) => {
      is_watched = @watch(identity, pin)
      @identities.put(identity, Followed { number, is_watched })
    }
    // Only root can reach a file through a mapping, and nobody can through a message.
    :mapping | :message => @ledger.note_gap(:not_watched)
  }

  true
}

// A running call holds its file even once the descriptor is closed, and /proc doesn't show that.
fn Follower.find_holder(self, identity: Identity, file: FileNumber) -> holders.Holder {
  if @touches.pin_of(file) is some(pin) { return :descriptor(pin) }
  holders.find(@tasks.keys(), identity)
}
