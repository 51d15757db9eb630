// What each of x86-64's system calls may do to a file.
//
// Calls that copy or drop descriptors, or remove names, needn't be understood. The kernel says
// which file a descriptor stands for, and when a file is gone.
import system
import ./linux { Call, Linux, Task }
import ./recording { Gap }
import ./system_calls { name_of }

// A path at an address in the task's memory. It starts at a folder's descriptor, or at
// `working_folder`.
pub data Name { folder: Int, address: Int }

// A file that a call works on.
pub type Operand = descriptor(Int) | path(Name)

pub data NewName {
  source: Name,
  target: Name,
  follows_symlink: Bool = false,
  may_replace: Bool = false,
}

const working_folder = -100  // AT_FDCWD

pub type WriteStart = position | offset(Int) | offset_at(address: Int)
pub type WriteSize = bytes(Int) | vector(address: Int, count: Int) | unknown

// `appends` is none if that's left to the descriptor. A write that appends ignores its `start`.
pub data WriteRequest { descriptor: Int, start: WriteStart, size: WriteSize, appends: Bool? = none }

pub type Role =
  | read_from                 // The call's result is the number of bytes.
  | written_to(WriteRequest)  // The same.
  | truncated(length: Int)
  | resized
  | reserved(offset: Int, length: Int)
  | mapped(offset: Int, length: Int)
  | closed

// A call that has a mapping cover other bytes. `address` is none if it's the call's result.
pub data Remapping { address: Int?, length: Int }

pub type Meaning =
  | opens                     // Its result is a descriptor, perhaps of a new file.
  | empties(descriptor: Int)  // This makes even an inherited file the job's.
  | touches(List<(Operand, Role)>)
  | remaps(Remapping)
  | renames(List<NewName>)
  | links(NewName)
  | hides(Gap)  // If it succeeds, the job can do things that we don't see.
  | nothing

const page_mask = -4096
const map_anonymous = 0x20
const open_truncates = 0x200  // O_TRUNC
const append = 0x10           // RWF_APPEND
const no_append = 0x20        // RWF_NOAPPEND
const rename_no_replace = 0x1
const rename_exchange = 0x2
const link_follows = 0x400 | 0x1000  // AT_SYMLINK_FOLLOW, and AT_EMPTY_PATH, which /proc makes one
const clone_file = 0x40049409        // FICLONE
const clone_file_range = 0x4020940d  // FICLONERANGE

// The flags of fallocate that punch a hole, or cut out or insert a range, and so reserve nothing.
const not_reserving = 0x02 | 0x08 | 0x20

// The upper half of the register that holds a C int is undefined.
pub fn c_int(argument: Int) -> Int { i32.wrap(argument) }

fn on_descriptor(argument: Int, role: Role) -> Meaning {
  :touches([(:descriptor(c_int(argument)), role)])
}

// The flags are pwritev2's.
fn writes(target: Int, start: WriteStart, size: WriteSize, flags: Int = 0) -> Meaning {
  appends: Bool? = if (flags & (append | no_append)) != 0 { (flags & append) != 0 } else { none }
  on_descriptor(target, :written_to(WriteRequest {
    descriptor: c_int(target),
    start,
    size,
    appends,
  }))
}

// The target comes first, so that its growth is counted even if the source is found to have shrunk.
fn copies(source: Int, target: Int, offset_address: Int = 0) -> Meaning {
  start: WriteStart = if offset_address == 0 { :position } else { :offset_at(offset_address) }
  request = WriteRequest { descriptor: c_int(target), start, size: :unknown }
  :touches([
    (:descriptor(c_int(target)), :written_to(request)),
    (:descriptor(c_int(source)), :read_from),
  ])
}

fn name_at(folder: Int, address: Int) -> Name { Name { folder: c_int(folder), address } }

fn name(address: Int) -> Name { name_at(working_folder, address) }

fn renames(source: Name, target: Name, flags: Int = 0) -> Meaning {
  forth = NewName { source, target, may_replace: (flags & rename_no_replace) == 0 }
  if (flags & rename_exchange) == 0 { return :renames([forth]) }
  :renames([forth, NewName { ..forth, source: target, target: source }])
}

fn links(source: Name, target: Name, flags: Int = 0) -> Meaning {
  :links(NewName { source, target, follows_symlink: (flags & link_follows) != 0 })
}

pub fn meaning(call: Call) -> Meaning {
  if not call.is_native { return :hides(:foreign_calls) }

  [a, b, c, d, e, f] = call.arguments
  match name_of(call) else return :nothing {
    :open | :creat | :openat | :openat2 | :open_by_handle_at => :opens
    :read | :pread64 | :readv | :preadv | :preadv2 => on_descriptor(a, :read_from)
    :write => writes(a, :position, :bytes(c))
    :pwrite64 => writes(a, :offset(d), :bytes(c))
    :writev => writes(a, :position, :vector(b, c_int(c)))
    :pwritev => writes(a, :offset(d), :vector(b, c_int(c)))
    :pwritev2 if d == -1 => writes(a, :position, :vector(b, c_int(c)), f)
    :pwritev2 => writes(a, :offset(d), :vector(b, c_int(c)), f)
    :sendfile => copies(b, a)
    :splice | :copy_file_range => copies(a, c, d)
    :rename => renames(name(a), name(b))
    :renameat => renames(name_at(a, b), name_at(c, d))
    :renameat2 => renames(name_at(a, b), name_at(c, d), e)
    :link => links(name(a), name(b))
    :linkat => links(name_at(a, b), name_at(c, d), e)
    :truncate => :touches([(:path(name(a)), :truncated(b))])
    :ftruncate if b == 0 => :empties(c_int(a))
    :ftruncate => on_descriptor(a, :truncated(b))
    :fallocate if (b & not_reserving) == 0 => on_descriptor(a, :reserved(c, d))
    :fallocate => on_descriptor(a, :resized)
    :ioctl if c_int(b) == clone_file or c_int(b) == clone_file_range => on_descriptor(a, :resized)
    :mmap if (d & map_anonymous) == 0 => on_descriptor(e, :mapped(f, b))
    :mremap if c > b => :remaps(Remapping { address: none, length: c })
    :remap_file_pages => :remaps(Remapping { address: a & page_mask, length: b & page_mask })
    :close => on_descriptor(a, :closed)
    :io_submit | :io_uring_setup => :hides(:async_io)
    :clone | :clone3 => :hides(:not_inspected)  // unless the child is traced
    else => :nothing
  }
}

pub fn may_truncate(call: Call) -> Bool {
  match name_of(call) else return false {
    :truncate | :ftruncate | :creat | :openat2 => true
    :open => (call.arguments[1] & open_truncates) != 0
    :openat => (call.arguments[2] & open_truncates) != 0
    else => false
  }
}

pub fn descriptor_path(task: Task, descriptor: Int) -> Text { "/proc/{task}/fd/{descriptor}" }

const standard_streams: List<Text> = ["/dev/stdin", "/dev/stdout", "/dev/stderr"]

// Returns a path by which this program can reach the file that a task means.
pub fn Name.path_from_outside(self, task: Task) -> Text {
  path_from_outside(task, @folder, system.decode_file_name(Linux.read_string(task, @address)))
}

fn path_from_outside(task: Task, folder: Int, path: Str) -> Text {
  if (path.strip_prefix("/proc/self/") else path.strip_prefix("/proc/thread-self/")) is some(rest) {
    return "/proc/{task}/{rest}"
  }

  if path.strip_prefix("/dev/fd/") is some(rest) { return "/proc/{task}/fd/{rest}" }
  if standard_streams.find(path) is some(descriptor) { return descriptor_path(task, descriptor) }
  if path.starts_with("/") { return "/proc/{task}/root{path}" }

  start = if folder == working_folder { "/proc/{task}/cwd" } else { descriptor_path(task, folder) }
  if path.is_empty() { start } else { "{start}/{path}" }
}
