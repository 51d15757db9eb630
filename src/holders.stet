// Searches the job's tasks for one that still holds a file with no name.
//
// Older kernels tell inotify that a file is gone when any one of its former names is let go, even
// if it's still open by another. So for a file that has had several, the notice isn't enough.
import io
import ./calls { descriptor_path }
import ./linux { Identity, Linux, Pin, Task }
import ./tracer

pub type Holder =
  | descriptor(Pin)
  | mapping
  | message  // A socket has descriptors waiting in it, and /proc doesn't say whose they are.
  | nobody

pub fn find(tasks: [Task], identity: Identity) -> Holder {
  var holder = Holder.nobody
  for task in tasks {
    {
      match take find_in_descriptors(task, identity) {
        :descriptor(pin) => return :descriptor(pin)
        :message => holder = :message
        :mapping | :nobody => {}
      }

      if io.read("/proc/{task}/maps").split('\n').any(line => maps_file(line, identity)) {
        holder = :mapping
      }
    } catch e {
      if not tracer.is_ending(task) { fail e }
    }
  }

  holder
}

fn find_in_descriptors(task: Task, identity: Identity) -> Holder {
  var holder = Holder.nobody
  for name in io.list_names("/proc/{task}/fd") {
    descriptor = name.to_int() else panic("/proc names descriptors by number")
    pin = Linux.pin(descriptor_path(task, descriptor)) catch e {
      if e.is_absence() { continue }
      fail e
    }

    status = Linux.status(pin)
    if status.identity == identity and status.name_count == 0 { return :descriptor(pin) }
    if not status.is_regular and has_descriptors_waiting(task, descriptor) { holder = :message }
  }

  holder
}

fn has_descriptors_waiting(task: Task, descriptor: Int) -> Bool {
  details = io.read("/proc/{task}/fdinfo/{descriptor}") catch io.Error { reason: :missing, .. } {
    return false
  }

  details.split('\n').any(line => line.strip_prefix("scm_fds: ") is some(count) and count != "0")
}

// The line's device is ignored, since on Btrfs and overlays it isn't the one that stat gives.
fn maps_file(line: [u8], identity: Identity) -> Bool {
  line.ends_with(" (deleted)") and line.words().get(4)?.to_u64() == identity.inode
}

test "a line of a task's maps is matched by its inode" {
  line = "7f00-7f10 rw-s 00000000 fe:00 42    /tmp/a b (deleted)"
  expect maps_file(line, Identity { device: 1, inode: 42 })
  expect not maps_file(line, Identity { device: 1, inode: 4 })
  expect not maps_file(line.trim_suffix(" (deleted)"), Identity { device: 1, inode: 42 })
}
