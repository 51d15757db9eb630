// Asks inotify when a file is gone, which is once it has no name, and no descriptor, mapping or
// message in flight holds it.
import io
import ./linux { Identity, Linux, Pin, Watch }

pub type Watcher { descriptor: Int, watched: Map<Watch, Identity> = Map() }

pub fn Watcher.new() -> Watcher { Watcher { descriptor: Linux.open_watcher() } }

// Returns false if inotify refuses the file, which then can't be known to be gone.
pub fn Watcher.add(edit self, identity: Identity, pin: Pin) -> Bool {
  watch = Linux.watch(@descriptor, pin) catch _ { return false }
  @watched[watch] = identity
  true
}

// Returns the files that have gone since the last call. They're no longer watched.
pub fn Watcher.take_gone(edit self) -> List<Identity> {
  var gone = List<Identity>()
  for notice in Linux.read_notices(@descriptor) {
    match notice {
      // After an overflow, we may find that a file is gone before we read its notice.
      :gone(watch) => if @watched.swap_remove(watch) is some(identity) { gone.push(identity) }
      :overflowed => gone.append(@take_unnoticed())
    }
  }

  gone
}

// The queue overflows when thousands of files go at once. A file's watch goes with it, so the
// watches that are left tell us which ones those were.
fn Watcher.take_unnoticed(edit self) -> List<Identity> {
  listing = io.read_text("/proc/self/fdinfo/{@descriptor}")
  left = Set.of(listing.lines().filter_map(line => listed_watch(line)))
  gone = @watched.filter_map((watch, identity) => if left.has(watch) { none } else { identity })
  @watched.retain((watch, _) => left.has(watch))
  gone
}

fn listed_watch(line: Str) -> Watch? {
  Watch.of(try (try line.strip_prefix("inotify wd:")).cut(' ').0.parse_digits(16))
}

expect listed_watch("inotify wd:1f ino:98401b sdev:fe00000 mask:400") == 31
expect listed_watch("pos:\t0") is none
