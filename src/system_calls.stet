// The names of the system calls that we look at, and their numbers on x86-64.
import ./linux { Call }

pub table SystemCall | number: Int {
  read               | 0
  write              | 1
  open               | 2
  close              | 3
  mmap               | 9
  ioctl              | 16
  pread64            | 17
  pwrite64           | 18
  readv              | 19
  writev             | 20
  mremap             | 25
  sendfile           | 40
  connect            | 42
  accept             | 43
  sendto             | 44
  recvfrom           | 45
  sendmsg            | 46
  recvmsg            | 47
  clone              | 56
  semop              | 65
  truncate           | 76
  ftruncate          | 77
  rename             | 82
  creat              | 85
  link               | 86
  rt_sigtimedwait    | 128
  io_getevents       | 208
  io_submit          | 209
  remap_file_pages   | 216
  semtimedop         | 220
  epoll_wait         | 232
  openat             | 257
  renameat           | 264
  linkat             | 265
  splice             | 275
  epoll_pwait        | 281
  signalfd           | 282
  fallocate          | 285
  accept4            | 288
  signalfd4          | 289
  preadv             | 295
  pwritev            | 296
  recvmmsg           | 299
  open_by_handle_at  | 304
  sendmmsg           | 307
  renameat2          | 316
  getrandom          | 318
  copy_file_range    | 326
  preadv2            | 327
  pwritev2           | 328
  io_pgetevents      | 333
  io_uring_setup     | 425
  io_uring_enter     | 426
  clone3             | 435
  openat2            | 437
  epoll_pwait2       | 441
}

// This is looked up several times for each call that the job makes.
const by_number: List<SystemCall?> = index_by_number()

fn index_by_number() -> List<SystemCall?> {
  var index = List<SystemCall?>()
  for known in SystemCall.all {
    index.grow_to(known.number + 1, none)
    index[known.number] = known
  }

  index
}

// Returns none if the call's number isn't in the table. Only a native call is numbered as it says.
pub fn name_of(call: Call) -> SystemCall? { try by_number.get(call.number) }

pub fn SystemCall.call(self, arguments: [Int; 6]) -> Call {
  Call { is_native: true, number: @number, arguments }
}

test "each call is found by its own number" {
  known = each(SystemCall.all)
  expect name_of(known.call([0; 6])) == known
}

test "any other number has no name" {
  number = each(-1, 4, 438, 1 << 30)
  expect name_of(Call { is_native: true, number, arguments: [0; 6] }) is none
}
