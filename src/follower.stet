// Passes each of the job's system calls to the module that knows what it does to the job's files.
import ./births
import ./calls { Remapping }
import ./job_files { JobFiles }
import ./linux { Call, Linux, SystemError, Task }
import ./recording { Event, Gap, Micros }
import ./renames { Outcome, Renames }
import ./tracer { Activity }

// `files` has the details of a call that's touching, and `renames` those of one that's naming.
type CallInProgress =
  | opening
  | emptying(descriptor: Int)
  | touching
  | remapping(Remapping)
  | naming
  | hiding(Gap)

pub type Follower {
  files: JobFiles,
  renames: Renames = Renames(),
  calls: Map<Task, CallInProgress> = Map(),
}

pub fn Follower.new() -> Follower { Follower { files: JobFiles() } }

pub fn Follower.now(self) -> Micros { @files.now() }

pub fn Follower.take_events(edit self) -> List<Event> { @files.ledger.take_events() }

pub fn Follower.observe(edit self, task: Task, activity: Activity) {
  {
    match activity {
      :appeared => @files.tasks.add(task)
      :entered(call) => @enter(task, call)
      :returned(result) => @leave(task, if result >= 0 { result } else { none })
      :spawned => _ = @calls.swap_remove(task)  // So the call hides nothing.
      :vanished => {
        _ = @files.tasks.swap_remove(task)
        @leave(task, none, has_vanished: true)
      }
    }
  } catch SystemError(e) {
    // A job may name a descriptor or a path that doesn't exist, and a task may be killed any time.
    if not e.is_absence() and not tracer.is_ending(task) { @files.ledger.note_gap(:not_inspected) }
  }

  if activity is not :entered(_) {
    @files.collect_gone()
    @renames.forget_gone(edit @files)
  }
}

// Call this once the job's command has ended.
pub fn Follower.finish(edit self) {
  if Linux.has_tasks() { @files.ledger.note_gap(:left_running) }
  for task in @calls.keys() { @observe(task, :vanished) }
  @renames.finish(edit @files)
  @files.ledger.finish()
  for folder in @files.ledger.used_folders() {
    within = births.lasting_folder(folder)
    if within != folder { @files.ledger.note_folder_gone(folder, within) }
  }
}

fn Follower.enter(edit self, task: Task, call: Call) {
  // This is the last chance to see how far other tasks' writes have got.
  if calls.may_truncate(call) { @files.catch_up() }

  match calls.meaning(call) {
    :opens => @calls[task] = :opening
    :empties(descriptor) => @calls[task] = :emptying(descriptor)
    :hides(gap) => @calls[task] = :hiding(gap)
    :remaps(remapping) => @calls[task] = :remapping(remapping)
    :touches(operands) => {
      // The call will most likely fail on a path that we couldn't follow, and then hides nothing.
      is_seen = @files.begin_touches(task, operands)
      @calls[task] = if is_seen { :touching } else { :hiding(:not_inspected) }
    }
    :renames(new_names) => {
      @renames.begin_rename(task, new_names)
      @calls[task] = :naming
    }
    :links(new_name) => {
      @renames.begin_link(edit @files, task, new_name)
      @calls[task] = :naming
    }
    :nothing => {}
  }
}

// `result` is none if the call failed, or never returned.
fn Follower.leave(edit self, task: Task, result: Int?, has_vanished: Bool = false) {
  match @calls.swap_remove(task) else return {
    :opening => if result is some(descriptor) { @examine(task, descriptor, was_opened: true) }
    :emptying(descriptor) => if result is not none { @examine(task, descriptor, was_opened: false) }
    :hiding(gap) => if result is not none { @files.ledger.note_gap(gap) }
    :touching => @files.end_touches(task, result)
    :remapping(Remapping { address, length }) => if result is some(returned) {
      @files.note_remapping(task, address else returned, length)
    }
    :naming => {
      outcome: Outcome = if has_vanished {
        :never_returned
      } else if result is none {
        :failed
      } else {
        :done
      }

      @renames.end(edit @files, task, outcome)
    }
  }
}

fn Follower.examine(edit self, task: Task, descriptor: Int, was_opened: Bool) {
  newcomer = @files.examine(task, descriptor, was_opened) else return
  @renames.adopt(edit @files, newcomer)
}
