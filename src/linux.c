// The C side of linux.stet, which describes each function.
// cc: -D_GNU_SOURCE
#include "stet.h"

#include <errno.h>
#include <fcntl.h>
#include <linux/audit.h>
#include <signal.h>
#include <stdlib.h>
#include <string.h>
#include <sys/ptrace.h>
#include <sys/resource.h>
#include <sys/time.h>
#include <sys/wait.h>
#include <unistd.h>

#ifndef __x86_64__
#error "calls.stet knows the system calls of x86-64 only"
#endif

static SystemError linux_error(int64_t number) {
  return (SystemError){.number = number, .message = stet_string(strerror(number))};
}

static StetOutcome fail_with_errno(void) { return fail_with_SystemError(linux_error(errno)); }

static char *c_string(Bytes bytes) {
  char *string = stet_allocate(bytes.size + 1);
  memcpy(string, bytes.data, bytes.size);
  return string;
}

static volatile sig_atomic_t has_ticked;

static void tick(int signal) {
  (void)signal;
  has_ticked = true;
}

// The handler has no SA_RESTART, so that a tick interrupts waitpid.
static void start_ticking(void) {
  struct timeval period = {.tv_usec = 100000};
  sigaction(SIGALRM, &(struct sigaction){.sa_handler = tick}, NULL);
  setitimer(ITIMER_REAL, &(struct itimerval){period, period}, NULL);
}

// Runs in the child. The parent closes the pipe once it's tracing.
static _Noreturn void become_job(char **arguments, rlim_t max_open_files, int gate[2]) {
  char byte;
  close(gate[1]);
  while (read(gate[0], &byte, 1) < 0 && errno == EINTR) {}

  // Stet's runtime changes these, and a new program would inherit them.
  sigset_t none;
  sigemptyset(&none);
  sigprocmask(SIG_SETMASK, &none, NULL);
  struct rlimit files;
  if (getrlimit(RLIMIT_NOFILE, &files) < 0) _exit(errno);
  files.rlim_cur = max_open_files;
  if (setrlimit(RLIMIT_NOFILE, &files) < 0) _exit(errno);

  execvp(arguments[0], arguments);
  _exit(errno);
}

static StetOutcome linux_start(BytesList command, int64_t max_open_files,
                               StetOutcome ok(int64_t result)) {
  char **arguments = stet_allocate((command.size + 1) * sizeof *arguments);
  for (size_t i = 0; i < command.size; i++) arguments[i] = c_string(command.data[i]);

  int gate[2];
  if (pipe2(gate, O_CLOEXEC) < 0) return fail_with_errno();
  pid_t child = fork();
  if (child == 0) become_job(arguments, max_open_files, gate);

  // There's no PTRACE_O_EXITKILL and no seccomp filter, so the job can carry on without us.
  long options = PTRACE_O_TRACESYSGOOD | PTRACE_O_TRACEEXEC | PTRACE_O_TRACEFORK |
                 PTRACE_O_TRACEVFORK | PTRACE_O_TRACECLONE;
  int error = child < 0 || ptrace(PTRACE_SEIZE, child, 0L, options) < 0 ? errno : 0;
  if (error && child > 0) {
    kill(child, SIGKILL);
    waitpid(child, NULL, 0);
  }

  close(gate[0]);
  close(gate[1]);
  if (error) return fail_with_SystemError(linux_error(error));

  start_ticking();
  return ok(child);
}

// These two return false if the kernel wouldn't say, and leave the reason in errno.
static bool describe_call(pid_t task, Stop *stop) {
  struct __ptrace_syscall_info info;
  if (ptrace(PTRACE_GET_SYSCALL_INFO, task, sizeof info, &info) < 0) return false;

  if (info.op == PTRACE_SYSCALL_INFO_ENTRY) {
    bool is_x32 = (info.entry.nr >> 30) == 1;
    bool is_native = info.arch == AUDIT_ARCH_X86_64 && !is_x32;
    *stop = (Stop){Stop_entered, .entered = {.is_native = is_native, .number = info.entry.nr}};
    memcpy(stop->entered.arguments.data, info.entry.args, sizeof info.entry.args);
  } else if (info.op == PTRACE_SYSCALL_INFO_EXIT) {
    *stop = (Stop){Stop_returned, .returned = info.exit.rval};
  }

  return true;
}

static bool describe_stop(pid_t task, int status, Stop *stop) {
  int event = status >> 16, signal = WSTOPSIG(status);
  if (WIFEXITED(status)) {
    *stop = (Stop){Stop_exited, .exited = WEXITSTATUS(status)};
  } else if (WIFSIGNALED(status)) {
    *stop = (Stop){Stop_killed, .killed = WTERMSIG(status)};
  } else if (signal == (SIGTRAP | 0x80)) {
    return describe_call(task, stop);
  } else if (event == 0) {
    *stop = (Stop){Stop_signaled, .signaled = signal};
  } else if (event == PTRACE_EVENT_STOP && signal != SIGTRAP) {
    *stop = (Stop){Stop_suspended};
  } else if (event == PTRACE_EVENT_EXEC) {
    unsigned long former;
    if (ptrace(PTRACE_GETEVENTMSG, task, 0L, &former) < 0) return false;
    *stop = (Stop){Stop_executed, .executed = former};
  }

  return true;
}

// Any stopped task may be killed at any time, which makes ptrace fail with ESRCH. That's no error,
// since a later wait reports its end.
static StetOutcome linux_wait(StetOutcome ok(ReportOrNone result)) {
  int status;
  pid_t task = -1;
  while (task < 0 && !has_ticked) {
    task = waitpid(-1, &status, __WALL);
    if (task < 0 && errno != EINTR) return fail_with_errno();
  }

  if (task < 0) {
    has_ticked = false;
    return ok((ReportOrNone){.is_some = false});
  }

  Stop stop = {Stop_paused};
  if (!describe_stop(task, status, &stop) && errno != ESRCH) return fail_with_errno();
  return ok((ReportOrNone){.is_some = true, .value = {.task = task, .stop = stop}});
}

static StetOutcome linux_resume(int64_t task, int64_t signal, StetOutcome ok(void)) {
  bool failed = ptrace(PTRACE_SYSCALL, (pid_t)task, 0L, signal) < 0 && errno != ESRCH;
  return failed ? fail_with_errno() : ok();
}

static StetOutcome linux_leave_suspended(int64_t task, StetOutcome ok(void)) {
  bool failed = ptrace(PTRACE_LISTEN, (pid_t)task, 0L, 0L) < 0 && errno != ESRCH;
  return failed ? fail_with_errno() : ok();
}

static StetOutcome linux_send_signal(int64_t process, int64_t signal, StetOutcome ok(void)) {
  return kill(process, signal) < 0 ? fail_with_errno() : ok();
}

static bool linux_has_tasks(void) {
  siginfo_t info;
  return waitid(P_ALL, 0, &info, WEXITED | WNOHANG | WNOWAIT | __WALL) == 0;
}
