// The format of a recording: one event on each line, as JSON, in the order that they were seen.
import crc
import json { Json }
import ./timeline { ByteCount }

// The time since the job started.
pub type Micros = Int where it >= 0

// A file is `made` when it becomes the job's, even if it was there before, and what it already held
// follows as growth. Files are numbered from 0, in that order. Paths are in the form that
// `system.decode_file_name` gives, so one that isn't UTF-8 stays distinct.
pub type Event =
  | started(Started)
  | made(Made)
  | resized(Resized)
  | used(Used)
  | handled(Handled)
  | supplanted(Supplanted)
  | arrived(Arrived)
  | gone(Gone)
  | missed(Missed)
  | folder_gone(FolderGone)
  | ended(Ended)

pub Event is Json {
  tag = :member("event")
  is_saved = true
}

// Earlier versions wrote no `handled` events. Those with no `arrived` events also overlooked the
// files that were replaced, and miscounted mappings.
pub data Started { command: List<Text>, has_handlers: Bool = false, has_arrivals: Bool = false }

pub data Made { file: Size, at: Micros, origin: Origin, name: Text, is_in_memory: Bool }
pub data Resized { file: Size, size: ByteCount }
pub data Used { file: Size, usage: Usage }

// A program opened the file for writing while it was in a folder, or renamed or linked it into one.
// Or this lasting file took the place of one that it made there, perhaps after several others.
pub data Handled { file: Size, by: Origin }

// A file of this origin was replaced in the same way, by a lasting one that isn't the job's.
pub data Supplanted { origin: Origin }

// A program renamed or linked a folder or any regular file, from the folder `from` into the one in
// `by`. If it was a folder, `as_folder` is its new path.
pub data Arrived { from: Text, by: Origin, as_folder: Text? = none }

pub data Gone { file: Size, at: Micros }
pub data Missed { gap: Gap }

// Earlier versions wrote no seal.
pub data Ended { at: Micros, exit_code: u8, seal: Seal? = none }

// Sums up a recording's lines, so that a reader can tell if any were lost or changed.
pub data Seal { line_count: Size, checksum: u32 }

// When the job ended, this folder no longer existed. `within` is the nearest one above that did.
pub data FolderGone { folder: Text, within: Text }

// A program and a folder. A file's own are the program that first opened it for writing, and the
// folder that it was in then.
pub data Origin { program: Text, folder: Text }

// What decides a file's group, besides its own recording. `still_there` has the folders that count
// as lasting because of the rest of its queue, and `whole` is one that's to be moved at once.
pub data Folders { still_there: Set<Text> = Set(), whole: Text? = none }

// The one group of a folder that's moved at once. A real program's path begins with a slash.
pub fn whole_group(folder: Str) -> Origin { Origin { program: "(all)", folder } }

// All that the job did with one file.
pub data Usage {
  bytes_written: ByteCount = 0,
  bytes_read: ByteCount = 0,
  bytes_mapped: ByteCount = 0,  // Earlier versions added up the mappings' lengths.
  was_mapped: Bool = false,     // even if only past its end
  was_nameless: Bool = false,   // It was used while it had no name.
}

// A reason that a recording may not show all that the job did.
pub table Gap    | warning: Str {
  left_running   | "the job left processes running, and what they did later wasn't recorded"
  async_io       | "the job used io_uring or AIO, so files, sizes and traffic may be missing"
  foreign_calls  | "the job ran 32-bit code, whose files and traffic are missing"
  not_inspected  | "the system wouldn't show some of the job's files, so they may be missing"
  not_watched    | "some files couldn't be watched, so they count as outliving the job"
  not_told_apart | "some hard-linked files couldn't be told from newer ones, so they count as outliving the job"
}

pub const empty_seal = Seal { line_count: 0, checksum: 0 }

// Returns the seal of the lines so far and one more, which is `event` without its line ending.
pub fn Seal.after(self, event: Event, line: [u8]) -> Seal {
  // The last line holds the seal, so it's the rest of what that line says that's covered.
  checksum = match event {
    :ended(ended) => crc.crc32(@checksum, "{ended.at} {ended.exit_code}")
    else => crc.crc32(@checksum, line)
  }

  Seal { line_count: @line_count + 1, checksum }
}

pub type Writer { seal: Seal = empty_seal }

pub fn Writer.new() -> Writer { Writer {} }

// Returns the recording's next line, and seals the last one.
pub fn Writer.line(edit self, event: Event) -> Text {
  line = json.encode(event)
  @seal = @seal.after(event, line)
  :ended(ended) = event else return "{line}\n"
  "{json.encode(Event.ended(Ended { ..ended, seal: @seal }))}\n"
}

// What a recording's events mean. The claims about writing and reading one are in these terms.

// A file's latest size. It stays until another is recorded, or the file is gone.
pub spec fn size_after(events: [Event], file: Int) -> Int {
  claim result >= 0

  last = events.last() else return 0
  match last {
    :resized(resized) if resized.file == file => resized.size
    :gone(gone) if gone.file == file => 0
    else => size_after(events[..events.size - 1], file)
  }
}

// The memory that a file needs, which is its latest size in whole pages.
pub spec fn memory_after(events: [Event], file: Int) -> Int {
  (size_after(events, file) + 4095) / 4096 * 4096
}

pub spec fn is_gone_after(events: [Event], file: Int) -> Bool {
  any event in events { event is :gone(gone) and gone.file == file }
}

pub spec fn usage_after(events: [Event], file: Int) -> Usage {
  last = events.last() else return Usage {}
  match last {
    :used(used) if used.file == file => used.usage
    else => usage_after(events[..events.size - 1], file)
  }
}

pub spec fn largest_size_in(events: [Event], file: Int) -> Int {
  if events.is_empty() { return 0 }
  max(largest_size_in(events[..events.size - 1], file), size_after(events, file))
}

// The folder that a file counts as being in, if it was made in this one and its run is planned
// alone.
pub spec fn folder_after(events: [Event], folder: Text) -> Text {
  claim result.size <= max(folder.size, Size.max_items())

  last = events.last() else return folder
  match last {
    :folder_gone(gone) if gone.folder == folder => gone.within
    else => folder_after(events[..events.size - 1], folder)
  }
}

// The nearest of `still_there` on the way up from a folder, or `within` if that comes first.
pub spec fn nearest_there(folder: Text, within: Text, still_there: Set<Text>) -> Text {
  claim result.size <= max(folder.size, within.size)
  decreases folder.size

  if folder.size <= within.size { return within }
  if still_there.has(folder) { return folder }
  (above, some(_)) = folder.cut_last('/') else return within
  nearest_there(above, within, still_there)
}

// Only the root's path ends with a slash.
pub spec fn is_in_or_below(folder: Text, top: Text) -> Bool {
  folder == top or folder.starts_with(top) and (top == "/" or folder.bytes.get(top.size) == '/')
}

// The group that a program and folder count as.
pub spec fn group_after(events: [Event], folders: Folders, place: Origin) -> Origin {
  if folders.whole is some(whole) and is_in_or_below(place.folder, whole) {
    return whole_group(whole)
  }

  within = folder_after(events, place.folder)
  Origin { ..place, folder: nearest_there(place.folder, within, folders.still_there) }
}

// Whether a file that's never gone was handled by a program and folder that count as this group.
pub spec fn handles_lasting_file(
  events: [Event],
  folders: Folders,
  origin: Origin,
  handled: Handled,
) -> Bool {
  not is_gone_after(events, handled.file) and origin == group_after(events, folders, handled.by)
}

// Whether this brought something into a group's folder from one that counts as another, or made
// another folder into the group's.
pub spec fn arrives_in(
  events: [Event],
  folders: Folders,
  origin: Origin,
  arrived: Arrived,
) -> Bool {
  origin == group_after(events, folders, arrived.by)
      and origin != group_after(events, folders, Origin { ..arrived.by, folder: arrived.from })
    or arrived.as_folder == origin.folder
      and origin.program
        == if folders.whole == origin.folder {
          whole_group(origin.folder).program
        } else {
          arrived.by.program
        }
}

// Whether no file is larger after `events` than it is after `others`.
pub spec fn is_within(events: [Event], others: [Event]) -> Bool {
  every file: Size { size_after(events, file) <= size_after(others, file) }
}

pub spec fn is_ever_within(events: [Event], others: [Event]) -> Bool {
  any count in 0..=others.size { is_within(events, others[..count]) }
}

// Whether each moment of `events` has one in `others` at which every file is at least as large.
// Then no choice of files has a lower peak in `others`.
pub spec fn has_every_peak(others: [Event], events: [Event]) -> Bool {
  every count in 0..=events.size { is_ever_within(events[..count], others) }
}
