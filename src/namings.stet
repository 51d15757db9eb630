// Finds the file that a rename or a link gives a new name, and the folder of that name.
//
// Another task may make the file just before the call, or move it on just after. So it's looked for
// twice: by its old name as the call begins, and by its new one as the call ends.
import system { decode_file_name, raw_name_bytes }
import ./births
import ./calls { Name, NewName }
import ./linux { Linux, Pin, Task }
import ./recording { Origin }

pub type Sighting =
  | file(pin: Pin, by: Origin)
  | other  // a folder, a symlink or the like
  | unseen

// A rename or a link that's under way.
pub data Naming { new_name: NewName, before: Sighting }

pub fn begin(task: Task, new_name: NewName) -> Naming {
  before = look(task, new_name.source, new_name.follows_symlink, new_name.target)
  Naming { new_name, before }
}

pub fn Naming.after(self, task: Task) -> Sighting {
  look(task, @new_name.target, follows_symlink: false, target: @new_name.target)
}

fn look(task: Task, name: Name, follows_symlink: Bool, target: Name) -> Sighting {
  {
    path = raw_name_bytes(name.path_from_outside(task))
    pin = if follows_symlink { Linux.pin(path) } else { Linux.pin_itself(path) }
    if not Linux.status(pin).is_regular { return :other }

    parent = Linux.pin(raw_name_bytes(target.path_from_outside(task).cut_last('/').0))
    folder = decode_file_name(Linux.path_of(parent))
    Sighting.file(pin, Origin { program: births.program_of(task), folder })
  } catch _ {
    :unseen
  }
}
