// Passes each of the job's system calls to the module that knows what it does to the job's files.
import ./births
import ./calls { Remapping }
import ./job_files { JobFiles }
import ./linux { Call, Identity, Linux, Pin, SystemError, Task }
import ./namings { Naming, Sighting }
import ./recording { Event, Gap, Micros, Origin }
import ./replacements { Ownership, Replacements, Version }
import ./tracer { Activity }

type CallInProgress =
  | opening
  | emptying(descriptor: Int)
  | touching
  | remapping(Remapping)
  | naming(List<Naming>)
  | hiding(Gap)

pub type Follower {
  files: JobFiles,
  // Who has renamed or linked each file that isn't the job's, in case it's opened for writing
  // later.
  early_handlers: Map<Identity, List<Origin>> = Map(),
  replacements: Replacements = Replacements(),
  calls: Map<Task, CallInProgress> = Map(),
}

pub fn Follower.new() -> Follower { Follower { files: JobFiles() } }

pub fn Follower.now(self) -> Micros { @files.now() }

pub fn Follower.take_events(edit self) -> List<Event> { @files.ledger.take_events() }

pub fn Follower.observe(edit self, task: Task, activity: Activity) {
  {
    match activity {
      :appeared => @files.tasks.add(task)
      :entered(call) => @enter(task, call)
      :returned(result) => @leave(task, if result >= 0 { result } else { none })
      :spawned => _ = @calls.swap_remove(task)  // So the call hides nothing.
      :vanished => {
        _ = @files.tasks.swap_remove(task)
        @leave(task, none, has_vanished: true)
      }
    }
  } catch SystemError(e) {
    // A job may name a descriptor or a path that doesn't exist, and a task may be killed any time.
    if not e.is_absence() and not tracer.is_ending(task) { @files.ledger.note_gap(:not_inspected) }
  }

  if activity is not :entered(_) {
    @files.collect_gone()
    @forget_gone()
  }
}

// Call this once the job's command has ended.
pub fn Follower.finish(edit self) {
  if Linux.has_tasks() { @files.ledger.note_gap(:left_running) }
  for task in @calls.keys() { @observe(task, :vanished) }
  for succession in @replacements.successions() {
    match succession.lasting {
      some(file) => @files.ledger.note_handler(file, succession.replaced)
      none => @files.ledger.note_supplanted(succession.replaced)
    }
  }

  @files.ledger.finish()
  for folder in @files.ledger.used_folders() {
    within = births.lasting_folder(folder)
    if within != folder { @files.ledger.note_folder_gone(folder, within) }
  }
}

fn Follower.enter(edit self, task: Task, call: Call) {
  // This is the last chance to see how far other tasks' writes have got.
  if calls.may_truncate(call) { @files.catch_up() }

  match calls.meaning(call) {
    :opens => @calls[task] = :opening
    :empties(descriptor) => @calls[task] = :emptying(descriptor)
    :hides(gap) => @calls[task] = :hiding(gap)
    :remaps(remapping) => @calls[task] = :remapping(remapping)
    :touches(operands) => {
      // The call will most likely fail on a path that we couldn't follow, and then hides nothing.
      is_seen = @files.begin_touches(task, operands)
      @calls[task] = if is_seen { :touching } else { :hiding(:not_inspected) }
    }
    :renames(new_names) =>
      @calls[task] = :naming(new_names.map(new_name => namings.begin(task, new_name)))
    :links(new_name) => {
      naming = namings.begin(task, new_name)
      if naming.before is :file(pin, _) { @files.note_link(pin) }
      @calls[task] = :naming([naming])
    }
    :nothing => {}
  }
}

// `result` is none if the call failed, or never returned.
fn Follower.leave(edit self, task: Task, result: Int?, has_vanished: Bool = false) {
  match @calls.swap_remove(task) else return {
    :opening => if result is some(descriptor) { @examine(task, descriptor, was_opened: true) }
    :emptying(descriptor) => if result is not none { @examine(task, descriptor, was_opened: false) }
    :hiding(gap) => if result is not none { @files.ledger.note_gap(gap) }
    :touching => @files.end_touches(task, result)
    :remapping(Remapping { address, length }) => if result is some(returned) {
      @files.note_remapping(task, address else returned, length)
    }
    :naming(all) => for naming in all {
      // A call that never returned may have been done all the same.
      if result is not none or has_vanished {
        @note_naming(naming.before)
        @note_replacements(naming, naming.before)
      }

      if result is none { continue }

      after = naming.after(task)
      if naming.before is :unseen and after is :unseen { @files.ledger.note_gap(:not_inspected) }
      @note_naming(after)
      if naming.before is not :file(_, _) { @note_replacements(naming, after) }
    }
  }
}

fn Follower.note_naming(edit self, sighting: Sighting) {
  if sighting.arrival() is some(arrived) { @files.ledger.note_arrival(arrived) }

  :file(pin, route) = sighting else return
  (status, by) = (Linux.status(pin), route.handler())
  if @files.recognize(status.identity) is some(followed) {
    @files.ledger.note_handler(followed.number, by)
    @files.measure(followed.number, status)
  } else {
    _ = @early_handlers.get_or_insert(status.identity, []).push_unique(by)
  }
}

fn Follower.note_replacements(edit self, naming: Naming, sighting: Sighting) {
  :file(pin, route) = sighting else return
  match naming.displaced {
    :found(displaced) => @note_replacement(displaced, pin)
    :nothing => {}
    :unseen => @files.ledger.note_gap(:not_inspected)
  }

  // We can't know which of two renames at once came last, but the other's file has lost the name.
  for rival in naming.rivals {
    @note_replacement(rival, pin)
    @note_replacement(pin, rival)
  }

  for _, edit call in @calls {
    if edit call is :naming(others) {
      for edit other in others {
        if other.may_replace(route.target) { other.rivals.push(Linux.copy_pin(pin)) }
      }
    }
  }
}

fn Follower.note_replacement(edit self, displaced: Pin, pin: Pin) {
  @files.collect_gone()
  @forget_gone()
  (replaced, by) = (@version(displaced), @version(pin))
  if replaced.ownership is none and not @replacements.has(replaced.identity) { return }

  if by.ownership is none and not @replacements.has(by.identity) {
    _ = @files.watch(by.identity, pin)
  }

  @replacements.note(replaced, by)
}

fn Follower.version(self, pin: Pin) -> Version {
  identity = Linux.status(pin).identity
  Version {
    identity,
    ownership: @files.number_of(identity)
      .map(number => Ownership { number, origin: @files.ledger.origin(number) }),
  }
}

fn Follower.examine(edit self, task: Task, descriptor: Int, was_opened: Bool) {
  newcomer = @files.examine(task, descriptor, was_opened) else return
  for by in @early_handlers.swap_remove(newcomer.identity) else [] {
    @files.ledger.note_handler(newcomer.number, by)
  }

  @forget_gone()
  @replacements.adopt(Version {
    identity: newcomer.identity,
    ownership: Ownership { number: newcomer.number, origin: @files.ledger.origin(newcomer.number) },
  })
}

fn Follower.forget_gone(edit self) {
  for identity in @files.take_gone() { @replacements.forget(identity) }
}
