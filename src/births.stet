// Recognizes a file that has just become the job's, and finds out its program and folder.
import system { decode_file_name }
import ./calls { descriptor_path }
import ./linux { Linux, Pin, Task }
import ./recording { Origin }

pub data Birth { origin: Origin, name: Text, is_in_memory: Bool }

type Storage = disk | memory | kernel

// The numbers are statfs's.
table storage(file_system_type: Int) -> Storage {
  0x01021994 or 0x858458f6 or 0x958458f6 => :memory  // tmpfs, ramfs, hugetlbfs
  0x9fa0 or 0x62656572                   => :kernel  // proc, sysfs
  0x27e0eb or 0x63677270                 => :kernel  // cgroup, cgroup2
  0x64626720 or 0x74726163               => :kernel  // debugfs, tracefs
  else                                   => :disk
}

// /proc adds a mark to the path of a file that has lost its name.
fn real_path(shown: [u8], is_nameless: Bool) -> Text {
  path = decode_file_name(shown)
  if is_nameless { path.trim_suffix(" (deleted)") } else { path }
}

// Splits an absolute path into its folder and its last name.
pub fn split_path(path: Str) -> (Str, Str) {
  (folder, name) = path.cut_last('/')
  (if folder.is_empty() { "/" } else { folder }, name else "")
}

// Describes a regular file that a task has just opened or emptied. If it's open for writing it's
// the job's, whatever it already holds, since redirecting the program would move it too.
pub fn birth(task: Task, descriptor: Int, pin: Pin) -> Birth? {
  if not Linux.is_open_for_writing(descriptor_path(task, descriptor)) { return none }

  kept_in = storage(Linux.file_system_type(pin))
  if kept_in is :kernel { return none }

  shown = Linux.path_of(pin)
  path = real_path(shown, is_nameless: Linux.status(pin).name_count == 0)
  (folder, name) = split_path(path)
  origin = Origin { program: program_of(task), folder }
  Birth { origin, name, is_in_memory: kept_in is :memory }
}

pub fn program_of(task: Task) -> Text {
  decode_file_name(Linux.read_link("/proc/{task}/exe")).trim_suffix(" (deleted)")
}

// Returns the folder itself if it still exists, or else the nearest one above it that does.
pub fn lasting_folder(folder: Str) -> Text {
  var nearest = folder
  while nearest != "/" and is_gone(nearest) { nearest = split_path(nearest).0 }
  nearest
}

fn is_gone(path: Str) -> Bool {
  _pin = Linux.pin(system.raw_name_bytes(path)) catch e { return e.is_absence() }
  false
}

expect split_path("/tmp/a/b") == ("/tmp/a", "b")
expect split_path("/b") == ("/", "b")
expect real_path("/a (deleted)", is_nameless: true) == "/a"
expect real_path("/a (deleted)", is_nameless: false) == "/a (deleted)"
