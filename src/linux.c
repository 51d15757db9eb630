// The C side of linux.stet, which describes each function.
// cc: -D_GNU_SOURCE
#include "stet.h"

#include <dirent.h>
#include <errno.h>
#include <fcntl.h>
#include <limits.h>
#include <linux/audit.h>
#include <linux/kcmp.h>
#include <signal.h>
#include <stdio.h>
#include <stdlib.h>
#include <string.h>
#include <sys/inotify.h>
#include <sys/ioctl.h>
#include <sys/prctl.h>
#include <sys/ptrace.h>
#include <sys/resource.h>
#include <sys/socket.h>
#include <sys/stat.h>
#include <sys/statfs.h>
#include <sys/syscall.h>
#include <sys/sysmacros.h>
#include <sys/time.h>
#include <sys/uio.h>
#include <sys/user.h>
#include <sys/wait.h>
#include <termios.h>
#include <unistd.h>

#ifndef __x86_64__
#error "calls.stet knows the system calls of x86-64 only"
#endif

static SystemError linux_error(int64_t number) {
  return (SystemError){.number = number, .message = stet_string(strerror(number))};
}

static StetOutcome fail_with_errno(void) { return fail_with_SystemError(linux_error(errno)); }

static char *c_string(Bytes bytes) {
  char *string = stet_allocate(bytes.size + 1);
  memcpy(string, bytes.data, bytes.size);
  return string;
}

static volatile sig_atomic_t has_ticked;

static void tick(int signal) {
  (void)signal;
  has_ticked = true;
}

static void change_mask(int how, int signal) {
  sigset_t signals;
  sigemptyset(&signals);
  sigaddset(&signals, signal);
  sigprocmask(how, &signals, NULL);
}

// The handler has no SA_RESTART, so that a tick interrupts waitpid.
static void start_ticking(void) {
  struct timeval period = {.tv_usec = 100000};
  sigaction(SIGALRM, &(struct sigaction){.sa_handler = tick}, NULL);
  change_mask(SIG_UNBLOCK, SIGALRM);
  setitimer(ITIMER_REAL, &(struct itimerval){period, period}, NULL);
}

// The longest Duration is about 36,000 years, which is as good as forever.
#define MAX_DURATION ((int64_t)1 << 60)

static Duration duration_of(struct timeval time) {
  return time.tv_sec < MAX_DURATION / 1000000 ? time.tv_sec * 1000000 + time.tv_usec : MAX_DURATION;
}

static void linux_tick_within(Duration delay) {
  struct itimerval timer;
  getitimer(ITIMER_REAL, &timer);
  if (delay >= duration_of(timer.it_value)) return;

  // A delay of 0 would stop the timer.
  timer.it_value = (struct timeval){.tv_usec = delay > 0 ? delay : 1};
  setitimer(ITIMER_REAL, &timer, NULL);
}

static struct {
  sigset_t mask;
  int spare_signal;
  struct sigaction actions[NSIG];
  bool is_ambient[64];
} watched;

static void note_mask(int signal, siginfo_t *info, void *context) {
  (void)signal, (void)info;
  memcpy(&watched.mask, &((ucontext_t *)context)->uc_sigmask, sizeof(uint64_t));
}

// Leaves a spare signal blocked and pending, so that its handler runs when the mask is replaced.
static void linux_start_watching_mask(void) {
  for (int signal = 1; signal < NSIG; signal++) sigaction(signal, NULL, &watched.actions[signal]);
  for (long right = 0; right < 64; right++) {
    watched.is_ambient[right] = prctl(PR_CAP_AMBIENT, PR_CAP_AMBIENT_IS_SET, right, 0L, 0L) > 0;
  }

  sigprocmask(SIG_BLOCK, NULL, &watched.mask);
  struct sigaction action = {.sa_sigaction = note_mask, .sa_flags = SA_SIGINFO};
  for (int signal = SIGRTMAX; signal > 0; signal--) {
    if (sigismember(&watched.mask, signal) || sigaction(signal, &action, NULL) < 0) continue;

    watched.spare_signal = signal;
    sigemptyset(&watched.mask);
    change_mask(SIG_BLOCK, signal);
    raise(signal);
    return;
  }
}

static uint64_t linux_stop_watching_mask(void) {
  uint64_t mask;
  memcpy(&mask, &watched.mask, sizeof mask);
  if (watched.spare_signal) change_mask(SIG_UNBLOCK, watched.spare_signal);

  for (int signal = 1; signal < NSIG; signal++) {
    struct sigaction now;
    if (sigaction(signal, NULL, &now) == 0 && now.sa_handler != watched.actions[signal].sa_handler) {
      sigaction(signal, &watched.actions[signal], NULL);
    }
  }

  for (long right = 0; right < 64; right++) {
    if (watched.is_ambient[right]) prctl(PR_CAP_AMBIENT, PR_CAP_AMBIENT_RAISE, right, 0L, 0L);
  }

  return mask;
}

static bool linux_is_backward_null(int64_t stream) {
  struct stat file;
  return fstat(stream, &file) == 0 && S_ISCHR(file.st_mode) && file.st_rdev == makedev(1, 3) &&
         (fcntl(stream, F_GETFL) & O_ACCMODE) == (stream == STDIN_FILENO ? O_WRONLY : O_RDONLY);
}

static bool linux_is_shared_with_parent(int64_t descriptor) {
  char path[32];
  snprintf(path, sizeof path, "/proc/%d/fd", getppid());
  DIR *listing = opendir(path);
  if (!listing) return false;

  bool is_shared = false;
  for (struct dirent *entry; !is_shared && (entry = readdir(listing));) {
    long other = atol(entry->d_name);
    is_shared = syscall(SYS_kcmp, getpid(), getppid(), KCMP_FILE, descriptor, other) == 0;
  }

  closedir(listing);
  return is_shared;
}

// Puts /dev/null in a descriptor's place, so that nothing else gets its number.
static bool replace_with_null(int descriptor) {
  int null = open("/dev/null", O_RDWR | O_CLOEXEC);
  if (null < 0) return false;
  bool is_done = TEMP_FAILURE_RETRY(dup3(null, descriptor, O_CLOEXEC)) >= 0;
  close(null);
  return is_done;
}

static StetOutcome linux_replace_with_null(int64_t descriptor, StetOutcome ok(void)) {
  return replace_with_null(descriptor) ? ok() : fail_with_errno();
}

struct Silence {
  int errors;
};

// If this fails, standard error is just left as it was.
static Silence *linux_silence_errors(void) {
  Silence *silence = malloc(sizeof *silence);
  if (!silence) abort();
  silence->errors = fcntl(STDERR_FILENO, F_DUPFD_CLOEXEC, 3);
  if (silence->errors >= 0) replace_with_null(STDERR_FILENO);
  return silence;
}

static void linux_free_Silence(Silence *silence) {
  TEMP_FAILURE_RETRY(dup2(silence->errors, STDERR_FILENO));
  close(silence->errors);
  free(silence);
}

// Waits until the other process shuts its end of the socket.
static void wait_for_peer(int socket) {
  char byte;
  while (read(socket, &byte, 1) < 0 && errno == EINTR) {}
}

// Runs in the child, which says when it can be traced, and then waits until it is.
static _Noreturn void become_job(char **arguments, Inheritance inheritance, int gate[2]) {
  // A Stet program isn't dumpable, so only root could trace its copy. exec resets this anyway.
  prctl(PR_SET_DUMPABLE, 1L);
  close(gate[1]);
  shutdown(gate[0], SHUT_WR);
  wait_for_peer(gate[0]);

  IntList closed = inheritance.closed_streams;
  for (size_t i = 0; i < closed.size; i++) close(closed.data[i]);
  syscall(SYS_rt_sigprocmask, SIG_SETMASK, &inheritance.blocked_signals, NULL, sizeof(uint64_t));
  struct rlimit files;
  if (getrlimit(RLIMIT_NOFILE, &files) < 0) _exit(errno);
  files.rlim_cur = inheritance.max_open_files;
  if (setrlimit(RLIMIT_NOFILE, &files) < 0) _exit(errno);

  execvp(arguments[0], arguments);
  _exit(errno);
}

static StetOutcome linux_start(BytesList command, Inheritance inheritance,
                               StetOutcome ok(int64_t result)) {
  char **arguments = stet_allocate((command.size + 1) * sizeof *arguments);
  for (size_t i = 0; i < command.size; i++) arguments[i] = c_string(command.data[i]);

  int gate[2];
  if (socketpair(AF_UNIX, SOCK_STREAM | SOCK_CLOEXEC, 0, gate) < 0) return fail_with_errno();
  pid_t child = fork();
  if (child == 0) become_job(arguments, inheritance, gate);
  int error = child < 0 ? errno : 0;
  close(gate[0]);
  wait_for_peer(gate[1]);

  // There's no PTRACE_O_EXITKILL and no seccomp filter, so the job can carry on without us.
  long options = PTRACE_O_TRACESYSGOOD | PTRACE_O_TRACEEXEC | PTRACE_O_TRACEFORK |
                 PTRACE_O_TRACEVFORK | PTRACE_O_TRACECLONE;
  if (!error && ptrace(PTRACE_SEIZE, child, 0L, options) < 0) {
    error = errno;
    kill(child, SIGKILL);
    waitpid(child, NULL, 0);
  }

  close(gate[1]);
  if (error) return fail_with_SystemError(linux_error(error));

  start_ticking();
  return ok(child);
}

// These two return false if the kernel wouldn't say, and leave the reason in errno.
static bool describe_call(pid_t task, Stop *stop) {
  struct __ptrace_syscall_info info;
  if (ptrace(PTRACE_GET_SYSCALL_INFO, task, sizeof info, &info) < 0) return false;

  if (info.op == PTRACE_SYSCALL_INFO_ENTRY) {
    bool is_x32 = (info.entry.nr >> 30) == 1;
    bool is_native = info.arch == AUDIT_ARCH_X86_64 && !is_x32;
    *stop = (Stop){Stop_entered, .entered = {.is_native = is_native, .number = info.entry.nr}};
    memcpy(stop->entered.arguments.data, info.entry.args, sizeof info.entry.args);
  } else if (info.op == PTRACE_SYSCALL_INFO_EXIT) {
    *stop = (Stop){Stop_returned, .returned = info.exit.rval};
  }

  return true;
}

static bool describe_stop(pid_t task, int status, Stop *stop) {
  int event = status >> 16, signal = WSTOPSIG(status);
  if (WIFEXITED(status)) {
    *stop = (Stop){Stop_exited, .exited = WEXITSTATUS(status)};
  } else if (WIFSIGNALED(status)) {
    *stop = (Stop){Stop_killed, .killed = WTERMSIG(status)};
  } else if (signal == (SIGTRAP | 0x80)) {
    return describe_call(task, stop);
  } else if (event == 0) {
    siginfo_t info;
    if (ptrace(PTRACE_GETSIGINFO, task, 0L, &info) < 0) return false;
    *stop = (Stop){Stop_signaled, .signaled = {signal, info.si_code <= SI_USER ? info.si_pid : 0}};
  } else if (event == PTRACE_EVENT_STOP && signal != SIGTRAP) {
    *stop = (Stop){Stop_suspended};
  } else if (event != PTRACE_EVENT_STOP) {
    unsigned long other;
    if (ptrace(PTRACE_GETEVENTMSG, task, 0L, &other) < 0) return false;
    *stop = event == PTRACE_EVENT_EXEC ? (Stop){Stop_executed, .executed = other}
                                       : (Stop){Stop_spawned, .spawned = other};
  }

  return true;
}

// Any stopped task may be killed at any time, which makes ptrace fail with ESRCH. That's no error,
// since a later wait reports its end.
static StetOutcome linux_wait(StetOutcome ok(ReportList result)) {
  ReportList reports = {0};
  if (has_ticked) {
    has_ticked = false;
    return ok(reports);
  }

  for (;;) {
    int status;
    pid_t task = waitpid(-1, &status, __WALL | (reports.size > 0 ? WNOHANG : 0));
    if (task <= 0) return reports.size > 0 || errno == EINTR ? ok(reports) : fail_with_errno();

    Stop stop = {Stop_paused};
    if (!describe_stop(task, status, &stop) && errno != ESRCH) return fail_with_errno();
    stet_push(&reports, (Report){.task = task, .stop = stop});
  }
}

static StetOutcome linux_resume(int64_t task, int64_t signal, StetOutcome ok(void)) {
  bool failed = ptrace(PTRACE_SYSCALL, (pid_t)task, 0L, signal) < 0 && errno != ESRCH;
  return failed ? fail_with_errno() : ok();
}

static StetOutcome linux_leave_suspended(int64_t task, StetOutcome ok(void)) {
  bool failed = ptrace(PTRACE_LISTEN, (pid_t)task, 0L, 0L) < 0 && errno != ESRCH;
  return failed ? fail_with_errno() : ok();
}

static StetOutcome linux_interrupt(int64_t task, StetOutcome ok(void)) {
  bool failed = ptrace(PTRACE_INTERRUPT, (pid_t)task, 0L, 0L) < 0 && errno != ESRCH;
  return failed ? fail_with_errno() : ok();
}

#define SYSCALL_INSTRUCTION_SIZE 2

// rax has a call's number before the instruction, and its result after.
static StetOutcome set_call(pid_t task, Call call, int64_t rax, int step, StetOutcome ok(void)) {
  struct user_regs_struct cpu;
  if (ptrace(PTRACE_GETREGS, task, 0L, &cpu) < 0) return errno != ESRCH ? fail_with_errno() : ok();

  unsigned long long *arguments[] = {&cpu.rdi, &cpu.rsi, &cpu.rdx, &cpu.r10, &cpu.r8, &cpu.r9};
  for (int i = 0; i < 6; i++) *arguments[i] = call.arguments.data[i];
  cpu.orig_rax = call.number;
  cpu.rax = rax;
  cpu.rip += step * SYSCALL_INSTRUCTION_SIZE;
  bool failed = ptrace(PTRACE_SETREGS, task, 0L, &cpu) < 0 && errno != ESRCH;
  return failed ? fail_with_errno() : ok();
}

static StetOutcome linux_call_again(int64_t task, Call call, StetOutcome ok(void)) {
  return set_call(task, call, call.number, -1, ok);
}

static StetOutcome linux_end_call(int64_t task, Call call, int64_t answer, bool was_rewound,
                                  StetOutcome ok(void)) {
  return set_call(task, call, answer, was_rewound ? 1 : 0, ok);
}

// ptrace shows its own stops as SIGTRAP.
static IntOrNone linux_signal_of(int64_t task) {
  siginfo_t info;
  if (ptrace(PTRACE_GETSIGINFO, (pid_t)task, 0L, &info) < 0) return (IntOrNone){0};
  return (IntOrNone){.is_some = info.si_signo != SIGTRAP, .value = info.si_signo};
}

static StetOutcome linux_send_signal(int64_t process, int64_t signal, StetOutcome ok(void)) {
  return kill(process, signal) < 0 ? fail_with_errno() : ok();
}

// Stet's runtime keeps SIGTSTP blocked, so it's let through for just this one.
static void linux_suspend(void) {
  raise(SIGTSTP);
  change_mask(SIG_UNBLOCK, SIGTSTP);
  change_mask(SIG_BLOCK, SIGTSTP);
}

static bool linux_has_tasks(void) {
  siginfo_t info;
  return waitid(P_ALL, 0, &info, WEXITED | WNOHANG | WNOWAIT | __WALL) == 0;
}

static StetOutcome linux_read_string(int64_t task, int64_t address, StetOutcome ok(Bytes result)) {
  // The string may end just before a page that isn't mapped, so each page is asked for separately.
  char string[PATH_MAX];
  size_t first = PATH_MAX - (uint64_t)address % PATH_MAX;
  struct iovec here = {string, sizeof string};
  struct iovec there[] = {{(void *)address, first}, {(char *)address + first, PATH_MAX - first}};
  ssize_t size = process_vm_readv(task, &here, 1, there, 2, 0);
  return size < 0 ? fail_with_errno() : ok(stet_bytes(string, strnlen(string, size)));
}

static StetOutcome linux_read_words(int64_t task, int64_t address, int64_t count,
                                    StetOutcome ok(IntList result)) {
  size_t size = count * sizeof(int64_t);
  struct iovec here = {stet_allocate(size), size}, there = {(void *)address, size};
  ssize_t size_read = process_vm_readv(task, &here, 1, &there, 1, 0);
  if (size_read < 0) return fail_with_errno();
  if ((size_t)size_read < size) return fail_with_SystemError(linux_error(EFAULT));
  return ok((IntList){here.iov_base, count});
}

static StetOutcome linux_cursor(int64_t task, int64_t descriptor, StetOutcome ok(Cursor result)) {
  char path[64], details[64] = {0};
  snprintf(path, sizeof path, "/proc/%d/fdinfo/%d", (int)task, (int)descriptor);
  int file = TEMP_FAILURE_RETRY(open(path, O_RDONLY | O_CLOEXEC));
  if (file < 0) return fail_with_errno();
  int error = TEMP_FAILURE_RETRY(read(file, details, sizeof details - 1)) < 0 ? errno : EIO;
  close(file);

  long position;
  unsigned flags;
  if (sscanf(details, "pos: %ld flags: %o", &position, &flags) != 2) {
    return fail_with_SystemError(linux_error(error));
  }

  return ok((Cursor){.position = position, .appends = flags & O_APPEND});
}

// The kernel's procmap_query, which older headers lack. Linux 6.11 and later answer it.
struct map_query {
  uint64_t size, query_flags, address, start, end, flags, page_size, offset, inode;
  uint32_t major, minor, name_size, build_id_size;
  uint64_t name_address, build_id_address;
};

static bool search_maps(FILE *maps, struct map_query *query) {
  while (fscanf(maps, "%lx-%lx %*s %lx %x:%x %lu%*[^\n]", &query->start, &query->end,
                &query->offset, &query->major, &query->minor, &query->inode) == 6) {
    if (query->start <= query->address && query->address < query->end) return true;
  }

  if (!ferror(maps)) errno = ENOENT;
  return false;
}

static StetOutcome linux_mapping_at(int64_t task, int64_t address, StetOutcome ok(Mapping result)) {
  char path[32];
  snprintf(path, sizeof path, "/proc/%d/maps", (int)task);
  FILE *maps = fopen(path, "re");
  if (!maps) return fail_with_errno();

  struct map_query query = {.size = sizeof query, .address = address};
  bool is_found =
      ioctl(fileno(maps), _IOWR('f', 17, struct map_query), &query) == 0 || search_maps(maps, &query);
  int error = errno;
  fclose(maps);
  if (!is_found) return fail_with_SystemError(linux_error(error));

  return ok((Mapping){.device = makedev(query.major, query.minor),
                      .inode = query.inode,
                      .offset = query.offset + (address - query.start)});
}

// These two return 0 for anything but a socket.
static int socket_number(int descriptor, int option) {
  int number = 0;
  getsockopt(descriptor, SOL_SOCKET, option, &number, &(socklen_t){sizeof number});
  return number;
}

static Duration socket_timeout(int descriptor, int option) {
  struct timeval time = {0};
  getsockopt(descriptor, SOL_SOCKET, option, &time, &(socklen_t){sizeof time});
  return duration_of(time);
}

static StetOutcome linux_channel(int64_t process, int64_t descriptor,
                                 StetOutcome ok(Channel result)) {
  int handle = syscall(SYS_pidfd_open, process, 0);
  if (handle < 0) return fail_with_errno();
  int copy = syscall(SYS_pidfd_getfd, handle, descriptor, 0), error = errno;
  close(handle);
  if (copy < 0) return fail_with_SystemError(linux_error(error));

  Channel channel = {
      .kind_ = ChannelKind_other,
      .is_local = socket_number(copy, SO_DOMAIN) == AF_UNIX,
      .receive_timeout = socket_timeout(copy, SO_RCVTIMEO),
      .send_timeout = socket_timeout(copy, SO_SNDTIMEO),
  };

  struct termios modes;
  if (fcntl(copy, F_GETPIPE_SZ) >= 0) {
    channel.kind_ = ChannelKind_pipe;
  } else if (socket_number(copy, SO_TYPE) == SOCK_STREAM) {
    channel.kind_ = ChannelKind_stream_socket;
  } else if (tcgetattr(copy, &modes) == 0) {
    channel.kind_ = ChannelKind_terminal;
    // A pseudo-terminal's master shows the other end's modes, and never times out itself.
    bool is_master = ioctl(copy, TIOCGPTN, &(unsigned){0}) == 0;
    bool is_timed = !is_master && !(modes.c_lflag & ICANON) && modes.c_cc[VMIN] == 0;
    channel.receive_timeout = is_timed ? modes.c_cc[VTIME] * 100000 : 0;
  }

  close(copy);
  return ok(channel);
}

struct Pin {
  int descriptor;
};

static void linux_free_Pin(Pin *pin) {
  close(pin->descriptor);
  free(pin);
}

static StetOutcome pin_path(const char *path, int flags, StetOutcome ok(Pin *result)) {
  int descriptor = TEMP_FAILURE_RETRY(open(path, O_PATH | O_CLOEXEC | flags));
  if (descriptor < 0) return fail_with_errno();

  Pin *pin = malloc(sizeof *pin);
  if (!pin) abort();
  pin->descriptor = descriptor;
  return ok(pin);
}

static char *proc_path(Pin *pin) {
  char *path = stet_allocate(32);
  snprintf(path, 32, "/proc/self/fd/%d", pin->descriptor);
  return path;
}

static StetOutcome linux_pin(Bytes path, StetOutcome ok(Pin *result)) {
  return pin_path(c_string(path), 0, ok);
}

static StetOutcome linux_pin_itself(Bytes path, StetOutcome ok(Pin *result)) {
  return pin_path(c_string(path), O_NOFOLLOW, ok);
}

static StetOutcome linux_copy_pin(Pin *pin, StetOutcome ok(Pin *result)) {
  return pin_path(proc_path(pin), 0, ok);
}

static Bytes handle_of(Pin *pin) {
  struct file_handle *handle = stet_allocate(sizeof *handle + MAX_HANDLE_SZ);
  handle->handle_bytes = MAX_HANDLE_SZ;
  int mount;
  bool failed = name_to_handle_at(pin->descriptor, "", handle, &mount, AT_EMPTY_PATH) < 0;
  return stet_bytes(handle->f_handle, failed ? 0 : handle->handle_bytes);
}

static StetOutcome linux_status(Pin *pin, StetOutcome ok(Status result)) {
  // Without DONT_SYNC, a network file system would flush the job's writes each time.
  int flags = AT_EMPTY_PATH | AT_STATX_DONT_SYNC;
  struct statx file;
  if (TEMP_FAILURE_RETRY(statx(pin->descriptor, "", flags, STATX_BASIC_STATS, &file)) < 0) {
    return fail_with_errno();
  }

  return ok((Status){
      .identity = {.device = makedev(file.stx_dev_major, file.stx_dev_minor),
                   .inode = file.stx_ino,
                   .handle = handle_of(pin)},
      .is_regular = S_ISREG(file.stx_mode),
      .is_folder = S_ISDIR(file.stx_mode),
      .length = file.stx_size,
      .name_count = file.stx_nlink,
  });
}

static StetOutcome link_target(const char *path, StetOutcome ok(Bytes result)) {
  char target[PATH_MAX];
  ssize_t size = readlink(path, target, sizeof target);
  return size < 0 ? fail_with_errno() : ok(stet_bytes(target, size));
}

static StetOutcome linux_path_of(Pin *pin, StetOutcome ok(Bytes result)) {
  return link_target(proc_path(pin), ok);
}

static StetOutcome linux_read_link(Bytes path, StetOutcome ok(Bytes result)) {
  return link_target(c_string(path), ok);
}

static StetOutcome linux_file_system_type(Pin *pin, StetOutcome ok(int64_t result)) {
  struct statfs system;
  if (TEMP_FAILURE_RETRY(fstatfs(pin->descriptor, &system)) < 0) return fail_with_errno();
  return ok(system.f_type);
}

static StetOutcome linux_is_open_for_writing(Bytes path, StetOutcome ok(bool result)) {
  struct stat link;
  return lstat(c_string(path), &link) < 0 ? fail_with_errno() : ok(link.st_mode & S_IWUSR);
}

static StetOutcome linux_open_watcher(StetOutcome ok(int64_t result)) {
  int watcher = inotify_init1(IN_NONBLOCK | IN_CLOEXEC);
  return watcher < 0 ? fail_with_errno() : ok(watcher);
}

static StetOutcome linux_watch(int64_t watcher, Pin *pin, StetOutcome ok(int64_t result)) {
  int watch = TEMP_FAILURE_RETRY(inotify_add_watch(watcher, proc_path(pin), IN_DELETE_SELF));
  return watch < 0 ? fail_with_errno() : ok(watch);
}

static StetOutcome linux_read_notices(int64_t watcher, StetOutcome ok(NoticeList result)) {
  // Only files are watched, so no event is followed by a name.
  struct inotify_event event;
  NoticeList notices = {0};
  while (read(watcher, &event, sizeof event) > 0) {
    if (event.mask & IN_DELETE_SELF) stet_push(&notices, (Notice){Notice_gone, .gone = event.wd});
    if (event.mask & IN_Q_OVERFLOW) stet_push(&notices, (Notice){Notice_overflowed});
  }

  return errno == EAGAIN ? ok(notices) : fail_with_errno();
}
