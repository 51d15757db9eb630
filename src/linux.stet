// The system calls that Stet's library doesn't have. linux.c answers the port, and decides nothing.
//
// Only the thread that started a job may trace it. So no operation has a `within`, which would move
// the call to another thread.

pub data SystemError { number: Int, message: Text }

pub const no_such_file = 2  // ENOENT

// Whether it only means that there's no such file, task or address: ENOENT, ESRCH, EFAULT or
// ENOTDIR.
pub fn SystemError.is_absence(self) -> Bool { @number is 2 | 3 | 14 | 20 }

// The kernel's id for a thread.
pub type Task = Int

// `is_native` is false for a call that's numbered in some other way than x86-64's.
pub data Call { is_native: Bool, number: Int, arguments: [Int; 6] }

pub type Stop =
  | entered(Call)
  | returned(Int)                // with the call's result, which is negative for an error
  | executed(Task)               // It became a new program. A thread had this id until then.
  | spawned(Task)                // It has made this new process or thread.
  | signaled(Int, sender: Task)  // This signal is about to be delivered. The kernel's sender is 0.
  | suspended                    // by SIGSTOP, Ctrl-Z or the like
  | paused                       // for any other reason
  | exited(u8)
  | killed(Int)  // by this signal

pub data Report { task: Task, stop: Stop }

// An O_PATH descriptor. It stands for one file whatever happens to that file's names, and keeps the
// file from going until it's dropped.
pub foreign type Pin

// Until this is dropped, whatever is written to standard error is discarded.
pub foreign type Silence

// No two files that exist at the same time have the same identity. A new file may get a gone one's
// inode, but not its handle, which is empty if the file system has none.
pub data Identity { device: u64, inode: u64, handle: List<u8> = [] }

pub fn Identity.may_be_reused(self) -> Bool { @handle.is_empty() }

pub data Status {
  identity: Identity,
  is_regular: Bool,
  is_folder: Bool,
  length: Int,
  name_count: Int,
}

// The number that inotify gives to a file that it's watching.
pub type Watch = Int

pub type Notice =
  | gone(Watch)
  | overflowed  // Some notices were lost.

pub type ChannelKind = pipe | terminal | stream_socket | other

// What a descriptor leads to. A timeout is 0 if there's none. `is_local` is for a Unix socket.
pub data Channel {
  kind: ChannelKind,
  is_local: Bool,
  receive_timeout: Duration,
  send_timeout: Duration,
}

// Where a descriptor writes.
pub data Cursor { position: Int, appends: Bool }

// The file and offset that an address stands for. The inode is 0 for plain memory.
pub data Mapping { device: u64, inode: u64, offset: u64 }

// What a job starts with. The lowest bit of `blocked_signals` is for signal 1.
pub data Inheritance { max_open_files: Int, blocked_signals: u64, closed_streams: List<Int> }

pub port Linux {
  // The second returns the signal mask that this thread was given in between, however briefly, or 0
  // if it wasn't given one. If every signal is blocked already, it just returns that mask. It also
  // puts back the signals' actions and the ambient capabilities, which a failed exec.replace
  // resets.
  start_watching_mask()
  stop_watching_mask() -> u64

  // Whether a standard stream is /dev/null, and can only be used the other way from its own.
  is_backward_null(stream: Int) readonly -> Bool
  is_shared_with_parent(descriptor: Int) readonly -> Bool

  // Closes one of this program's descriptors, and leaves /dev/null in its place.
  replace_with_null(descriptor: Int) fails SystemError

  silence_errors() -> Silence

  // Starts a traced child, all of whose descendants are traced too. If the command can't be run,
  // the child exits with the error's number, and is never reported as `executed`.
  start(command: [List<u8>], inheritance: Inheritance) -> Task fails SystemError

  // Waits until any task stops or ends, and reports all that have. Taking them one at a time would
  // let busy tasks starve the rest. At each tick, ten times a second, it reports none, so that the
  // caller can look for signals.
  wait() -> List<Report> fails SystemError

  // Brings the next tick forward, unless it's due by then.
  tick_within(delay: Duration)

  // Lets a task run until it next enters or leaves a call. It gets the signal, unless that's 0.
  resume(task: Task, signal: Int) fails SystemError

  // Leaves a suspended task asleep until it gets SIGCONT.
  leave_suspended(task: Task) fails SystemError

  // Ends the call that a task is waiting in, as a signal would.
  interrupt(task: Task) fails SystemError

  // Rewinds a task that has just left a call, so that it makes this one next.
  call_again(task: Task, call: Call) fails SystemError

  // Has a stopped task carry on as if it had just made this call, and got this result.
  end_call(task: Task, call: Call, answer: Int, was_rewound: Bool) fails SystemError

  // The signal that a task has taken, if it's stopped with one.
  signal_of(task: Task) readonly -> Int?

  send_signal(process: Task, signal: Int) fails SystemError

  // Stops this program as Ctrl-Z would, and returns once it's continued.
  suspend()

  has_tasks() readonly -> Bool
  error(number: Int) readonly -> SystemError
  read_string(task: Task, address: Int) readonly -> List<u8> fails SystemError
  read_words(task: Task, address: Int, count: Size) readonly -> List<Int> fails SystemError
  cursor(task: Task, descriptor: Int) readonly -> Cursor fails SystemError
  mapping_at(task: Task, address: Int) readonly -> Mapping fails SystemError
  channel(process: Task, descriptor: Int) readonly -> Channel fails SystemError

  pin(path: [u8]) -> Pin fails SystemError
  pin_itself(path: [u8]) -> Pin fails SystemError  // even if it's a symlink
  copy_pin(pin: Pin) -> Pin fails SystemError
  status(pin: Pin) readonly -> Status fails SystemError
  path_of(pin: Pin) readonly -> List<u8> fails SystemError
  file_system_type(pin: Pin) readonly -> Int fails SystemError
  read_link(path: [u8]) readonly -> List<u8> fails SystemError

  // The path is a descriptor's in /proc.
  is_open_for_writing(path: [u8]) readonly -> Bool fails SystemError

  // Returns the descriptor of a new inotify instance.
  open_watcher() -> Int fails SystemError
  watch(watcher: Int, pin: Pin) -> Watch fails SystemError

  // Returns all of the notices that are waiting, and doesn't wait for more.
  read_notices(watcher: Int) -> List<Notice> fails SystemError
}
