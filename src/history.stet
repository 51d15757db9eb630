// Reads a recording, checks that it makes sense, and puts together what happened to each file.
import json
import ./recording {
  Arrived, Ended, Event, Folders, Gap, Handled, Micros, Origin, Seal, Started, Supplanted, Usage,
  arrives_in, folder_after, group_after, group_within, handles_lasting_file, is_gone_after,
  is_in_or_below, largest_size_in, memory_after, nearest_there, size_after, usage_after,
  whole_group,
}
import ./timeline { ByteCount, Change, space_after }

// A memory-backed folder gives each file whole pages.
const page_size = 4096

// All of a queue's sizes and traffic together stay below this, so that no total overflows.
const max_total = i128(1) << 62

pub data File {
  origin: Origin,
  name: Text,
  is_in_memory: Bool,
  made_at: Micros,
  gone_at: Micros? = none,
  largest_size: ByteCount = 0,
  usage: Usage = Usage {},
}

pub fn File.outlives_job(self) -> Bool { @gone_at is none }

pub fn File.lifetime(self) -> Micros? { (try @gone_at) - @made_at }

// Whether more was read from it than one pass over its contents would explain.
pub fn File.was_reread(self) -> Bool {
  @usage.bytes_read > max(@usage.bytes_written, @largest_size)
}

// Earlier versions only say so by the count.
pub fn File.was_mapped(self) -> Bool { @usage.was_mapped or @usage.bytes_mapped > 0 }

// What passes through a mapping can't be seen, so each mapped byte is taken to be touched once.
pub fn File.traffic(self) -> Int {
  @usage.bytes_written + @usage.bytes_read + min(@usage.bytes_mapped, @largest_size)
}

// The moment of the timeline that comes just after these events.
pub spec fn moment_after(events: [Event]) -> Int {
  events.count(event => event is :resized(_) | :gone(_))
}

// After each event, the changes give every file the memory that the recording says it needs.
pub spec fn has_every_size(changes: [Change], events: [Event]) -> Bool {
  opaque
  changes.size == moment_after(events) and every count in 0..=events.size {
    every file: Size {
      space_after(changes[..moment_after(events[..count])], file)
        == memory_after(events[..count], file)
    }
  }
}

// No file is left out, and each is gone, and was used, just as the recording says.
pub spec fn has_every_file(files: [File], events: [Event]) -> Bool {
  files.size == events.count(event => event is :made(_)) and every file: Size {
    if file < files.size {
      (files[file].gone_at is not none) == is_gone_after(events, file)
        and files[file].usage == usage_after(events, file)
    } else {
      not is_gone_after(events, file) and usage_after(events, file) == Usage {}
    }
  }
}

pub spec fn has_every_largest_size(files: [File], events: [Event]) -> Bool {
  every file: Size {
    largest_size_in(events, file) == (files.get(file)?.largest_size else 0)
      and size_after(events, file) <= largest_size_in(events, file)
  }
}

// Each file is in the group that the program and folder of its making count as.
pub spec fn has_every_origin(files: [File], events: [Event], folders: Folders) -> Bool {
  every event in events {
    if event is :made(made) {
      files.get(made.file) is some(file)
        and file.origin == group_after(events, folders, made.origin)
        and file.is_in_memory == made.is_in_memory
    }
  }
}

pub spec fn has_every_gap(gaps: [Gap], events: [Event]) -> Bool {
  every event in events {
    if event is :missed(missed) { gaps.has(missed.gap) }
  }
}

// Whether this program, in this folder, handles a file of another group's that outlives the job, or
// has a file replaced by a lasting one that's no group's.
pub spec fn handles_others_work(
  files: [File],
  events: [Event],
  folders: Folders,
  origin: Origin,
) -> Bool {
  (any event in events {
    event is :handled(handled)
      and handles_lasting_file(events, folders, origin, handled)
      and files.get(handled.file) is some(file)
      and file.origin != origin
  })
    or any event in events {
      event is :supplanted(supplanted) and origin == group_after(events, folders, supplanted.origin)
    }
}

pub spec fn gets_arrivals(events: [Event], folders: Folders, origin: Origin) -> Bool {
  any event in events {
    event is :arrived(arrived) and arrives_in(events, folders, origin, arrived)
  }
}

// `events` has one for each line that was read.
pub type History {
  pub readonly started: Started,
  pub readonly files: List<File>,
  pub readonly changes: List<Change>,
  pub readonly handling_others_work: Set<Origin>,
  pub readonly getting_arrivals: Set<Origin>,
  pub readonly gaps: List<Gap>,
  pub readonly ended: Ended,
  pub readonly events: ProofOnly<List<Event>>,
  pub readonly folders: ProofOnly<Folders>,
}
  claim has_every_size(@changes, @events)
  claim has_every_file(@files, @events)
  claim has_every_gap(@gaps, @events)
  claim has_every_largest_size(@files, @events)
  claim has_every_origin(@files, @events, @folders)
  claim every event in @events {
    if event is :handled(handled) { handled.file < @files.size }
  }
  claim every origin: Origin {
    @handling_others_work.has(origin) == handles_others_work(@files, @events, @folders, origin)
  }
  claim every origin: Origin {
    @getting_arrivals.has(origin) == gets_arrivals(@events, @folders, origin)
  }
  claim @events.last() == Event.ended(@ended)
  claim if @ended.seal is some(seal) { seal.line_count == @events.size }

pub fn History.has_file_of(self, group: Origin) -> Bool { @files.any(file => file.origin == group) }

pub table Problem | message: Str {
  not_an_event    | "this isn't an event of a recording"
  out_of_order    | "this event is out of order"
  no_such_file    | "this event is about a file that hasn't been made, or is gone"
  too_large       | "the sizes add up to more than 4 EiB"
  cut_short       | "the recording stops before the job's end"
  damaged         | "the checksum doesn't match, so lines are missing or have been changed"
}

pub type Reader {
  started: Started? = none,
  files: List<File> = [],
  changes: List<Change> = [],
  handled: List<Handled> = [],
  supplanted: List<Supplanted> = [],
  arrivals: List<Arrived> = [],
  gaps: List<Gap> = [],
  lasting_folders: Map<Text, Text> = Map(),
  now: Micros = 0,
  total: i128 = 0,
  ended: Ended? = none,
  seal: Seal = recording.empty_seal,
  events: ProofOnly<List<Event>> = proof_only([]),
}
  claim has_every_size(@changes, @events)
  claim has_every_file(@files, @events)
  claim has_every_gap(@gaps, @events)
  claim has_every_largest_size(@files, @events)
  claim every event in @events {
    if event is :made(made) {
      @files.get(made.file) is some(file)
        and file.origin == made.origin
        and file.is_in_memory == made.is_in_memory
    }
  }
  claim every handled in @handled {
    handled.file < @files.size and @events.has(:handled(handled))
  }
  claim every event in @events {
    if event is :handled(handled) { @handled.has(handled) }
  }
  claim every supplanted in @supplanted { @events.has(:supplanted(supplanted)) }
  claim every event in @events {
    if event is :supplanted(supplanted) { @supplanted.has(supplanted) }
  }
  claim every arrived in @arrivals { @events.has(:arrived(arrived)) }
  claim every event in @events {
    if event is :arrived(arrived) { @arrivals.has(arrived) }
  }
  claim every folder: Text {
    folder_after(@events, folder) == (@lasting_folders.get(folder) else folder)
  }
  claim @seal.line_count == @events.size
  claim if @ended is some(ended) {
    @events.last() == Event.ended(ended) and if ended.seal is some(seal) { seal == @seal }
  }

pub fn Reader.new() -> Reader {
  claim result.events.is_empty()

  Reader {}
}

pub fn Reader.add_line(edit self, line: [u8]) {
  claim if succeeds { @events == old @events + [json.decode<Event>(line)] }

  event = json.decode<Event>(line) catch _ { fail Problem.not_an_event }
  seal = @seal.after(event, line)
  is_first = @started is none
  if is_first != (event is :started(_)) or @ended is not none { fail Problem.out_of_order }

  spec events = @events + [event]
  spec changes = @changes
  match take event {
    :started(started) => @started = started
    :made(made) => {
      if made.file != @files.size { fail Problem.out_of_order }
      @advance_to(made.at)
      @files.push(File {
        origin: made.origin,
        name: made.name,
        is_in_memory: made.is_in_memory,
        made_at: made.at,
      })
    }
    :resized(resized) => {
      @check_exists(resized.file)
      largest = @files[resized.file].largest_size
      if resized.size > largest {
        @count(i128(resized.size - largest) + page_size)
        @files[resized.file].largest_size = resized.size
      }

      @changes.push(Change { file: resized.file, space: resized.size.round_up(page_size) })
    }
    :used(used) => {
      @check_exists(used.file)
      @count(i128(used.usage.bytes_written) + used.usage.bytes_read)
      @files[used.file].usage = used.usage
    }
    :handled(handled) => {
      @check_exists(handled.file)
      @handled.push(handled)
    }
    :supplanted(supplanted) => @supplanted.push(supplanted)
    :arrived(arrived) => @arrivals.push(arrived)
    :gone(gone) => {
      @advance_to(gone.at)
      @check_exists(gone.file)
      @changes.push(Change { file: gone.file, space: 0 })
      @files[gone.file].gone_at = gone.at
    }
    :missed(missed) => @gaps.push_unique(missed.gap)
    :folder_gone(gone) => @lasting_folders[gone.folder] = gone.within
    :ended(ended) => {
      @advance_to(ended.at)
      if ended.seal is some(written) and written != seal { fail Problem.damaged }
      @ended = ended
    }
  }

  @seal = seal
  @events = proof_only(events)
  proof keeps_every_size(changes, @changes, old @events, events[events.size - 1])
}

proof fn keeps_every_size(before: [Change], after: [Change], events: [Event], event: Event) {
  require has_every_size(before, events)
  require if event is :resized(_) | :gone(_) {
    after.size == before.size + 1 and after[..before.size] == before
  } else {
    after == before
  }

  require if event is :resized(resized) {
    after[before.size].file == resized.file
      and after[before.size].space == (resized.size + 4095) / 4096 * 4096
  }

  require if event is :gone(gone) { after[before.size] == Change { file: gone.file, space: 0 } }
  claim has_every_size(after, events + [event])
}

fn Reader.advance_to(edit self, at: Micros) {
  if at < @now { fail Problem.out_of_order }
  @now = at
}

fn Reader.check_exists(self, file: Size) {
  if file >= @files.size or @files[file].gone_at is not none { fail Problem.no_such_file }
}

fn Reader.count(edit self, bytes: i128) {
  @total += bytes
  if @total > max_total { fail Problem.too_large }
}

pub fn Reader.check_ended(self) {
  if @ended is none { fail Problem.cut_short }
}

// Whether a file counts as made or handled in this folder when the run is planned alone.
pub spec fn Reader.uses_folder(self, folder: Text) -> Bool {
  (any file in @files { folder_after(@events, file.origin.folder) == folder })
    or any handled in @handled { folder_after(@events, handled.by.folder) == folder }
}

fn Reader.add_used_folders(self, edit folders: Set<Text>) {
  claim every folder: Text {
    folders.has(folder) == ((old folders).has(folder) or @uses_folder(folder))
  }

  for file in @files {
    folders.add(@lasting_folders.get(file.origin.folder) else file.origin.folder)
  }

  for handled in @handled {
    folders.add(@lasting_folders.get(handled.by.folder) else handled.by.folder)
  }
}

fn used_folders(readers: [Reader]) -> Set<Text> {
  claim every folder: Text {
    result.has(folder) == any reader in readers { reader.uses_folder(folder) }
  }

  var folders = Set<Text>()
  for reader in readers { reader.add_used_folders(edit folders) }
  folders
}

// Finishes the recordings of runs that are planned together. A folder in which one of them makes or
// handles a file counts as still there in all, even if `whole` takes that file.
pub fn finish_all(take readers: List<Reader>, whole: Text? = none) -> List<History> {
  claim if succeeds {
    result.size == (old readers).size
      and every at, run in result { run.events == (old readers)[at].events }
  }

  claim if succeeds {
    every run in result {
      run.folders.whole == whole and every folder: Text {
        run.folders.still_there.has(folder)
          == (result.size > 1 and any reader in old readers { reader.uses_folder(folder) })
      }
    }
  }

  if readers.sum(reader => reader.total) > max_total { fail Problem.too_large }

  still_there = if readers.size > 1 { used_folders(readers) } else { Set<Text>() }
  folders = Folders { still_there, whole }
  var runs = List<History>()
  for reader in take readers { runs.push(reader.finish(folders)) }
  runs
}

// A folder that's gone by the end, such as one from mkdtemp, can't be redirected, so its files are
// credited to the lasting folder that it was in, unless they're in or below `folders.whole`.
pub fn Reader.finish(take self, folders: Folders = Folders {}) -> History {
  claim if succeeds {
    result.events == (old self).events and result.folders == folders
  }

  claim succeeds == ((old self).ended is not none)

  ended = @ended else fail Problem.cut_short
  started = @started else panic("a recording's first event is its start")
  spec made_in = @files
  for at, edit file in @files {
    invariant @files.size == made_in.size and every number, made in made_in {
      @files[number] == if number < at { regrouped(made, @events, folders) } else { made }
    }

    regroup(edit file.origin, @lasting_folders, folders)
  }

  History {
    started,
    files: @files,
    changes: @changes,
    handling_others_work: find_handlers(@files, @handled, @supplanted, @lasting_folders, folders),
    getting_arrivals: find_receivers(@arrivals, @lasting_folders, folders),
    gaps: @gaps,
    ended,
    events: @events,
    folders: proof_only(folders),
  }
}

spec fn regrouped(file: File, events: [Event], folders: Folders) -> File {
  File { ..file, origin: group_after(events, folders, file.origin) }
}

spec fn group_by(lasting_folders: Map<Text, Text>, folders: Folders, place: Origin) -> Origin {
  group_within(place, lasting_folders.get(place.folder) else place.folder, folders)
}

// Turns a recorded program and folder into the group that they count as.
fn regroup(edit place: Origin, lasting_folders: Map<Text, Text>, folders: Folders) {
  claim place == group_by(lasting_folders, folders, old place)

  if folders.whole is some(whole) and covers(whole, place.folder) {
    place = whole_group(whole)
  } else if lasting_folders.get(place.folder) is some(within) {
    place.folder = nearest_folder(place.folder, within, folders.still_there)
  }
}

fn covers(top: Str, folder: Str) -> Bool {
  claim result == is_in_or_below(folder, top)

  below = folder.strip_prefix(top) else return false
  below.is_empty() or below.starts_with("/") or top == "/"
}

fn nearest_folder(folder: Str, within: Str, still_there: Set<Text>) -> Text {
  claim result == nearest_there(folder, within, still_there)

  var nearest = folder
  while nearest.size > within.size {
    if still_there.has(nearest) { return nearest }
    (above, some(_)) = nearest.cut_last('/') else return within
    nearest = above
  }

  within
}

spec fn is_handler(
  files: [File],
  handled: Handled,
  lasting_folders: Map<Text, Text>,
  folders: Folders,
  origin: Origin,
) -> Bool {
  origin == group_by(lasting_folders, folders, handled.by)
    and files.get(handled.file) is some(file)
    and file.gone_at is none
    and file.origin != origin
}

// The programs and folders that handle another group's lasting work.
fn find_handlers(
  files: [File],
  all_handled: [Handled],
  all_supplanted: [Supplanted],
  lasting_folders: Map<Text, Text>,
  folders: Folders,
) -> Set<Origin> {
  claim every origin: Origin {
    result.has(origin)
      == ((any handled in all_handled {
        is_handler(files, handled, lasting_folders, folders, origin)
      })
        or any supplanted in all_supplanted {
          origin == group_by(lasting_folders, folders, supplanted.origin)
        })
  }

  var found = Set<Origin>()
  for at, handled in all_handled {
    invariant every origin: Origin {
      found.has(origin) == any done in all_handled[..at] {
        is_handler(files, done, lasting_folders, folders, origin)
      }
    }

    var origin = handled.by
    regroup(edit origin, lasting_folders, folders)
    file = files[handled.file]
    if file.outlives_job() and file.origin != origin { found.add(origin) }
  }

  for supplanted in all_supplanted {
    var origin = supplanted.origin
    regroup(edit origin, lasting_folders, folders)
    found.add(origin)
  }

  found
}

spec fn is_receiver(
  arrived: Arrived,
  lasting_folders: Map<Text, Text>,
  folders: Folders,
  origin: Origin,
) -> Bool {
  origin == group_by(lasting_folders, folders, arrived.by)
      and origin
        != group_by(lasting_folders, folders, Origin { ..arrived.by, folder: arrived.from })
    or arrived.as_folder == origin.folder
      and origin.program
        == if folders.whole == origin.folder { "(all)" } else { arrived.by.program }
}

// The programs and folders that get files or folders from another folder.
fn find_receivers(
  arrivals: [Arrived],
  lasting_folders: Map<Text, Text>,
  folders: Folders,
) -> Set<Origin> {
  claim every origin: Origin {
    result.has(origin)
      == any arrived in arrivals { is_receiver(arrived, lasting_folders, folders, origin) }
  }

  var found = Set<Origin>()
  for at, arrived in arrivals {
    invariant every origin: Origin {
      found.has(origin)
        == any done in arrivals[..at] { is_receiver(done, lasting_folders, folders, origin) }
    }

    var source = Origin { ..arrived.by, folder: arrived.from }, target = arrived.by
    regroup(edit source, lasting_folders, folders)
    regroup(edit target, lasting_folders, folders)
    if source != target { found.add(target) }

    // A folder that's given the name of a group's folder brings all that's in it.
    if arrived.as_folder is some(folder) {
      found.add(
        if folders.whole == folder { whole_group(folder) } else { Origin { ..arrived.by, folder } }
      )
    }
  }

  found
}
