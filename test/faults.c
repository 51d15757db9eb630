// Preloaded into the recorder, to make the kernel seem to do each thing that FAULT names.
#define _GNU_SOURCE
#include <errno.h>
#include <limits.h>
#include <stdio.h>
#include <stdlib.h>
#include <string.h>
#include <sys/inotify.h>
#include <sys/syscall.h>
#include <unistd.h>

static int watcher = -1;

static int is_fault(const char *name) { return strstr(getenv("FAULT"), name) != NULL; }

int name_to_handle_at(int folder, const char *path, void *handle, int *mount, int flags) {
  if (is_fault("no_handles")) return errno = EOPNOTSUPP, -1;
  return syscall(SYS_name_to_handle_at, folder, path, handle, mount, flags);
}

// With "early", the first file's watch ends when a reader closes it, as if the file had gone.
int inotify_add_watch(int descriptor, const char *path, uint32_t mask) {
  if (is_fault("no_watches")) return errno = ENOSPC, -1;
  if (is_fault("one_watch") && watcher >= 0) return errno = ENOSPC, -1;
  if (is_fault("early") && watcher < 0) mask = IN_CLOSE_NOWRITE | IN_ONESHOT;
  watcher = descriptor;
  return syscall(SYS_inotify_add_watch, descriptor, path, mask);
}

// As on a network file system whose server has gone, for a file with "stale" in its path.
int statx(int folder, const char *path, int flags, unsigned mask, void *status) {
  char link[32], target[PATH_MAX] = {0};
  snprintf(link, sizeof link, "/proc/self/fd/%d", folder);
  if (is_fault("stale") && readlink(link, target, sizeof target - 1) > 0 && strstr(target, "stale")) {
    return errno = ESTALE, -1;
  }

  return syscall(SYS_statx, folder, path, flags, mask, status);
}

// Linux only has PROCMAP_QUERY from 6.11 on.
int ioctl(int descriptor, unsigned long request, void *argument) {
  if (is_fault("no_map_query") && (request & 0xffff) == ('f' << 8 | 17)) return errno = ENOTTY, -1;
  return syscall(SYS_ioctl, descriptor, request, argument);
}

ssize_t read(int descriptor, void *buffer, size_t size) {
  ssize_t count = syscall(SYS_read, descriptor, buffer, size);
  struct inotify_event *event = buffer;
  if (descriptor == watcher && count > 0 && event->mask == IN_CLOSE_NOWRITE) {
    event->mask = IN_DELETE_SELF;
  }

  return count;
}
