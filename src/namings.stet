// Finds the file or folder that a rename or a link gives a new name, and where both names are.
//
// Another task may make it just before the call, or move it on just after. So it's looked for
// twice: by its old name as the call begins, and by its new one as the call ends.
import system { decode_file_name, raw_name_bytes }
import ./births
import ./calls { Name, NewName }
import ./linux { Linux, Pin, Task }
import ./recording { Arrived, Origin }

// A name in a folder, whose path is the real one.
pub data Place { folder: Text, name: Text }

pub data Route { program: Text, source: Place, target: Place }

pub fn Route.handler(self) -> Origin { Origin { program: @program, folder: @target.folder } }

pub type Sighting =
  | file(Pin, Route)
  | folder(Route)
  | other  // a symlink or the like
  | unseen

// Returns none if the call brings nothing into any folder.
pub fn Sighting.arrival(self) -> Arrived? {
  match self {
    :file(_, route) if route.source.folder != route.target.folder => Arrived {
      from: route.source.folder,
      by: route.handler(),
    }
    :folder(route) if route.source != route.target => Arrived {
      from: route.source.folder,
      by: route.handler(),
      as_folder: "{route.target.folder.trim_suffix("/")}/{route.target.name}",
    }
    else => none
  }
}

// What had the new name as a rename began.
pub type Displaced = found(Pin) | nothing | unseen

// A rename or a link that's under way. `rivals` are the files that other tasks have renamed to the
// same name since.
pub data Naming {
  new_name: NewName,
  before: Sighting,
  displaced: Displaced,
  rivals: List<Pin> = [],
}

pub fn begin(task: Task, new_name: NewName) -> Naming {
  before = look(task, new_name.source, new_name.follows_symlink, new_name)
  Naming { new_name, before, displaced: displaced_by(task, new_name) }
}

fn displaced_by(task: Task, new_name: NewName) -> Displaced {
  if not new_name.may_replace { return :nothing }
  pin = Linux.pin_itself(raw_name_bytes(new_name.target.path_from_outside(task))) catch e {
    return if e.is_absence() { :nothing } else { :unseen }
  }

  :found(pin)
}

pub fn Naming.may_replace(self, place: Place) -> Bool {
  @new_name.may_replace and @before is :file(_, route) and route.target == place
}

pub fn Naming.after(self, task: Task) -> Sighting {
  look(task, @new_name.target, follows_symlink: false, new_name: @new_name)
}

fn look(task: Task, name: Name, follows_symlink: Bool, new_name: NewName) -> Sighting {
  {
    path = raw_name_bytes(name.path_from_outside(task))
    pin = if follows_symlink { Linux.pin(path) } else { Linux.pin_itself(path) }
    status = Linux.status(pin)
    if not status.is_regular and not status.is_folder { return :other }

    route = Route {
      program: births.program_of(task),
      source: place_of(task, new_name.source, new_name.follows_symlink),
      target: place_of(task, new_name.target, follows_symlink: false),
    }

    if status.is_folder { Sighting.folder(route) } else { Sighting.file(pin, route) }
  } catch _ {
    :unseen
  }
}

fn place_of(task: Task, name: Name, follows_symlink: Bool) -> Place {
  path = name.path_from_outside(task)
  if follows_symlink {
    resolved = resolve(path)
    (folder, last) = births.split_path(resolved)
    return Place { folder, name: last }
  }

  // The path starts at the root, and a folder's may end with slashes.
  (parent, last) = births.split_path(path.trim_chars("/"))
  Place { folder: resolve("/{parent}"), name: last }
}

fn resolve(path: Str) -> Text {
  decode_file_name(Linux.path_of(Linux.pin(raw_name_bytes(path))))
}
