// Follows a rename or a link from its beginning to its end, and records what can hold a group back:
// that something arrived from another folder, that a program handled one of the job's files, or
// that one file replaced another.
//
// Another task may make the file or folder just before the call, or move it on just after. So it's
// looked for twice: by its old name as the call begins, and by its new one as the call ends.
import system { decode_file_name, raw_name_bytes }
import ./births
import ./calls { Name, NewName }
import ./job_files { JobFiles, Newcomer }
import ./linux { Identity, Linux, Pin, Task }
import ./recording { Arrived, Origin }
import ./replacements { Ownership, Replacements, Version }

// A name in a folder, whose path is the real one.
data Place { folder: Text, name: Text }

data Route { program: Text, source: Place, target: Place }

// What's getting the new name.
type Sighting =
  | file(Pin, Route)
  | folder(Route)
  | other  // a symlink or the like
  | unseen

// What had the new name as a rename began.
type Displaced = found(Pin) | nothing | unseen

// A new name that a call is giving. `rivals` are the files that other tasks have renamed to the
// same name since it began.
data Naming { new_name: NewName, before: Sighting, displaced: Displaced, rivals: List<Pin> = [] }

// A call that never returned may have been done all the same.
pub type Outcome = done | failed | never_returned

pub type Renames {
  running: Map<Task, List<Naming>> = Map(),
  // Who has renamed or linked each file that isn't the job's, in case it's opened for writing
  // later.
  early_handlers: Map<Identity, List<Origin>> = Map(),
  replacements: Replacements = Replacements(),
}

pub fn Renames.new() -> Renames { Renames {} }

// An exchange gives two new names.
pub fn Renames.begin_rename(edit self, task: Task, new_names: [NewName]) {
  @running[task] = new_names.map(new_name => look_before(task, new_name))
}

pub fn Renames.begin_link(edit self, edit files: JobFiles, task: Task, new_name: NewName) {
  naming = look_before(task, new_name)
  if naming.before is :file(pin, _) { files.note_link(pin) }
  @running[task] = [naming]
}

pub fn Renames.end(edit self, edit files: JobFiles, task: Task, outcome: Outcome) {
  namings = @running.swap_remove(task) else panic("only a call that has begun is ended")
  if outcome is :failed { return }

  for naming in namings {
    @note_move(edit files, naming.before)
    @note_takeover(edit files, naming, naming.before)
    if outcome is :never_returned { continue }

    after = look_after(task, naming.new_name)
    if naming.before is :unseen and after is :unseen { files.ledger.note_gap(:not_inspected) }
    @note_move(edit files, after)
    if naming.before is not :file(_, _) { @note_takeover(edit files, naming, after) }
  }
}

// Notes what has arrived in the new name's folder, and who has handled it.
fn Renames.note_move(edit self, edit files: JobFiles, sighting: Sighting) {
  if sighting.arrival() is some(arrived) { files.ledger.note_arrival(arrived) }

  :file(pin, route) = sighting else return
  (status, by) = (Linux.status(pin), route.handler())
  if files.recognize(status.identity) is some(followed) {
    files.ledger.note_handler(followed.number, by)
    files.measure(followed.number, status)
  } else {
    _ = @early_handlers.get_or_insert(status.identity, []).push_unique(by)
  }
}

fn Route.handler(self) -> Origin { Origin { program: @program, folder: @target.folder } }

// Returns none if the call brings nothing into any folder.
fn Sighting.arrival(self) -> Arrived? {
  match self {
    :file(_, route) if route.source.folder != route.target.folder => Arrived {
      from: route.source.folder,
      by: route.handler(),
    }
    :folder(route) if route.source != route.target => Arrived {
      from: route.source.folder,
      by: route.handler(),
      as_folder: "{route.target.folder.trim_suffix("/")}/{route.target.name}",
    }
    else => none
  }
}

// Notes each file that has lost the new name to this one.
fn Renames.note_takeover(edit self, edit files: JobFiles, naming: Naming, sighting: Sighting) {
  :file(pin, route) = sighting else return
  match naming.displaced {
    :found(displaced) => @note_replacement(edit files, displaced, pin)
    :nothing => {}
    :unseen => files.ledger.note_gap(:not_inspected)
  }

  // We can't know which of two renames at once came last, but the other's file has lost the name.
  for rival in naming.rivals {
    @note_replacement(edit files, rival, pin)
    @note_replacement(edit files, pin, rival)
  }

  for _, edit others in @running {
    for edit other in others {
      if other.may_replace(route.target) { other.rivals.push(Linux.copy_pin(pin)) }
    }
  }
}

fn Naming.may_replace(self, place: Place) -> Bool {
  @new_name.may_replace and @before is :file(_, route) and route.target == place
}

// A replacement matters if it's of one of the job's files, or of one that has stood in for such a
// file. A stand-in that isn't the job's is watched, since it's only lasting work if it lasts.
fn Renames.note_replacement(edit self, edit files: JobFiles, displaced: Pin, pin: Pin) {
  files.collect_gone()
  @forget_gone(edit files)
  (replaced, by) = (version_of(files, displaced), version_of(files, pin))
  if replaced.ownership is none and not @replacements.has(replaced.identity) { return }

  if by.ownership is none and not @replacements.has(by.identity) {
    _ = files.watch(by.identity, pin)
  }

  @replacements.note(replaced, by)
}

fn version_of(files: JobFiles, pin: Pin) -> Version {
  identity = Linux.status(pin).identity
  number = files.number_of(identity) else return Version { identity, ownership: none }
  Version { identity, ownership: Ownership { number, origin: files.ledger.origin(number) } }
}

// What comes of a rename later.

// A file may have been renamed or linked before it became the job's.
pub fn Renames.adopt(edit self, edit files: JobFiles, newcomer: Newcomer) {
  Newcomer { identity, number } = newcomer
  for by in @early_handlers.swap_remove(identity) else [] { files.ledger.note_handler(number, by) }

  @forget_gone(edit files)
  ownership = Ownership { number, origin: files.ledger.origin(number) }
  @replacements.adopt(Version { identity, ownership })
}

// This comes before any use of `replacements`, since a new file may get a gone one's identity.
pub fn Renames.forget_gone(edit self, edit files: JobFiles) {
  for identity in files.take_gone() { @replacements.forget(identity) }
}

// Records which groups' files gave way to lasting ones. Call this once the job has ended.
pub fn Renames.finish(edit self, edit files: JobFiles) {
  @forget_gone(edit files)
  for succession in @replacements.successions() {
    match succession.lasting {
      some(file) => files.ledger.note_handler(file, succession.replaced)
      none => files.ledger.note_supplanted(succession.replaced)
    }
  }
}

// Looking at what has a name.

fn look_before(task: Task, new_name: NewName) -> Naming {
  before = look(task, new_name.source, new_name.follows_symlink, new_name)
  Naming { new_name, before, displaced: displaced_by(task, new_name) }
}

fn look_after(task: Task, new_name: NewName) -> Sighting {
  look(task, new_name.target, follows_symlink: false, new_name: new_name)
}

fn displaced_by(task: Task, new_name: NewName) -> Displaced {
  if not new_name.may_replace { return :nothing }
  pin = Linux.pin_itself(raw_name_bytes(new_name.target.path_from_outside(task))) catch e {
    return if e.is_absence() { :nothing } else { :unseen }
  }

  :found(pin)
}

fn look(task: Task, name: Name, follows_symlink: Bool, new_name: NewName) -> Sighting {
  {
    path = raw_name_bytes(name.path_from_outside(task))
    pin = if follows_symlink { Linux.pin(path) } else { Linux.pin_itself(path) }
    status = Linux.status(pin)
    if not status.is_regular and not status.is_folder { return :other }

    route = Route {
      program: births.program_of(task),
      source: place_of(task, new_name.source, new_name.follows_symlink),
      target: place_of(task, new_name.target, follows_symlink: false),
    }

    if status.is_folder { Sighting.folder(route) } else { Sighting.file(pin, route) }
  } catch _ {
    :unseen
  }
}

fn place_of(task: Task, name: Name, follows_symlink: Bool) -> Place {
  path = name.path_from_outside(task)
  if follows_symlink {
    resolved = resolve(path)
    (folder, last) = births.split_path(resolved)
    return Place { folder, name: last }
  }

  // The path starts at the root, and a folder's may end with slashes.
  (parent, last) = births.split_path(path.trim_chars("/"))
  Place { folder: resolve("/{parent}"), name: last }
}

fn resolve(path: Str) -> Text {
  decode_file_name(Linux.path_of(Linux.pin(raw_name_bytes(path))))
}
