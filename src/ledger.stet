// Keeps the state of the files that exist, and turns what's seen of them into a recording's events.
//
// A file may grow at every write, but only its size just before some space is freed can be part of
// a peak. So growth is held back until then, which keeps a recording small and loses no peak.
import ./coverage { Coverage }
import ./recording {
  Arrived, Event, FolderGone, Gap, Gone, Handled, Made, Micros, Missed, Origin, Resized, Supplanted,
  Usage, Used, has_every_peak, is_ever_within, is_within, size_after,
}
import ./timeline { ByteCount }

part proofs/ledger

pub type FileNumber = Size

// `reserved` is how far space has been allocated ahead, which may be past the file's end.
data Entry {
  origin: Origin,
  length: ByteCount = 0,
  reserved: ByteCount = 0,
  largest_length: ByteCount = 0,
  mapped: Coverage = Coverage(),
  usage: Usage = Usage {},
  handlers: Set<Origin> = Set(),
}

fn Entry.size(self) -> ByteCount { max(@length, @reserved) }

// How much of a mapping lay in the file is only known once that can't grow any more.
fn Entry.final_usage(self) -> Usage {
  Usage {
    ..@usage,
    bytes_mapped: @mapped.count(@largest_length),
    was_mapped: not @mapped.is_empty(),
  }
}

// `seen` has an event for every size that a file has had, as if nothing were held back.
pub type Ledger {
  entries: Map<FileNumber, Entry> = Map(),
  next_file: FileNumber = 0,
  grown: Set<FileNumber> = Set(),
  folders: Set<Text> = Set(),
  arrivals: Set<Arrived> = Set(),
  gaps: Set<Gap> = Set(),
  events: List<Event> = [],
  taken: ProofOnly<List<Event>> = proof_only([]),
  pub readonly seen: ProofOnly<List<Event>> = proof_only([]),
}
  claim every file, _ in @entries { file < @next_file }
  claim every file: Size { size_after(@seen, file) == size_in(@entries, file) }
  claim every file: Size {
    @grown.has(file) or size_after(@written(), file) == size_after(@seen, file)
  }
  claim may_still_get_every_peak(@written(), @seen)

  // No peak is made up.
  claim is_within(@written(), @seen) and has_every_peak(@seen, @written())

  // No other method changes a size. The last two only lend a place.
  claim every method except [set_length, reserve, grow, remove, entry, usage] { @seen == old @seen }

// All of its events so far, whether or not they've been taken.
pub spec fn Ledger.written(self) -> [Event] { @taken + @events }

pub fn Ledger.new() -> Ledger {
  claim result.seen.is_empty() and result.written().is_empty()

  Ledger {}
}

// Adds an empty file.
pub fn Ledger.make(
  edit self,
  at: Micros,
  origin: Origin,
  name: Str,
  is_in_memory: Bool,
) -> FileNumber {
  file = @next_file
  @next_file += 1
  @entries[file] = Entry { origin }
  @folders.add(origin.folder)
  @write(:made(Made { file, at, origin, name, is_in_memory }))
  file
}

// Adds an event that changes no size.
fn Ledger.write(edit self, take event: Event) {
  proved require event is not :resized(_) | :gone(_)
  claim @written() == (old self).written() + [old event]
  claim identical(self, Ledger { ..old self, events: @events })

  @events.push(event)
}

fn Ledger.entry(self, file: FileNumber) -> edit Entry {
  @entries.get(file) else panic("a file's number isn't used once it's gone")
}

pub fn Ledger.usage(self, file: FileNumber) -> edit Usage { @entry(file).usage }

pub fn Ledger.origin(self, file: FileNumber) -> Origin { @entry(file).origin }

pub fn Ledger.length(self, file: FileNumber) -> ByteCount { @entry(file).length }

pub fn Ledger.set_length(edit self, file: FileNumber, length: ByteCount) {
  claim (old @seen).is_prefix_of(@seen) and every other: Size {
    size_after(@seen, other)
      == if other != file {
        size_after(old @seen, other)
      } else if (old @entries).get(file) is some(was) and length < was.length {
        length
      } else {
        max(length, size_after(old @seen, file))
      }
  }

  before = @entry(file).length
  if length == before { return }

  // Truncating a file also gives back what was reserved past its end.
  if length < before {
    @write_growth()
    spec freed = Event.resized(Resized { file, size: length })
    proof freeing_is_safe(@written(), @seen, freed)
    edit entry = @entry(file)
    entry.length = length
    entry.reserved = 0
    @events.push(:resized(Resized { file, size: length }))
    @seen = proof_only(@seen + [freed])
  } else {
    @grow(file, length, @entry(file).reserved)
  }
}

pub fn Ledger.reserve(edit self, file: FileNumber, end: ByteCount) {
  claim (old @seen).is_prefix_of(@seen)
  claim size_after(@seen, file) == max(end, size_after(old @seen, file))

  @grow(file, @entry(file).length, max(@entry(file).reserved, end))
}

fn Ledger.grow(edit self, file: FileNumber, length: ByteCount, reserved: ByteCount) {
  proved require max(length, reserved) >= size_after(@seen, file)
  claim @seen == old @seen + [Event.resized(Resized { file, size: max(length, reserved) })]

  edit entry = @entry(file)
  entry.length = length
  entry.largest_length = max(entry.largest_length, length)
  entry.reserved = reserved
  @grown.add(file)
  @seen = proof_only(@seen + [Event.resized(Resized { file, size: max(length, reserved) })])
}

pub fn Ledger.remove(edit self, file: FileNumber, at: Micros) {
  claim @seen == old @seen + [Event.gone(Gone { file, at })]

  @write_growth()
  @write(:used(Used { file, usage: @entry(file).final_usage() }))
  proof freeing_is_safe(@written(), @seen, :gone(Gone { file, at }))
  @events.push(:gone(Gone { file, at }))
  _ = @entries.swap_remove(file)
  @seen = proof_only(@seen + [Event.gone(Gone { file, at })])
}

pub fn Ledger.note_mapped(edit self, file: FileNumber, offset: ByteCount, length: ByteCount) {
  @entry(file).mapped.add(offset, length)
}

pub fn Ledger.note_handler(edit self, file: FileNumber, by: Origin) {
  if @entry(file).handlers.has(by) { return }
  @entry(file).handlers.add(by)
  @folders.add(by.folder)
  @write(:handled(Handled { file, by }))
}

pub fn Ledger.note_supplanted(edit self, origin: Origin) {
  @write(:supplanted(Supplanted { origin }))
}

pub fn Ledger.note_arrival(edit self, arrived: Arrived) {
  if @arrivals.has(arrived) { return }
  @arrivals.add(arrived)
  @folders.add(arrived.from)
  @folders.add(arrived.by.folder)
  @write(:arrived(arrived))
}

// Every folder that a file has been made or handled in, or that anything has arrived in or from.
pub fn Ledger.used_folders(self) -> List<Text> { @folders.keys() }

pub fn Ledger.note_folder_gone(edit self, folder: Str, within: Str) {
  @write(:folder_gone(FolderGone { folder, within }))
}

pub fn Ledger.note_gap(edit self, gap: Gap) {
  if @gaps.has(gap) { return }
  @gaps.add(gap)
  @write(:missed(Missed { gap }))
}

// Writes what's been held back about the files that outlive the job.
pub fn Ledger.finish(edit self) {
  claim @seen == old @seen and has_every_peak(@written(), @seen)

  @write_growth()
  for file in @entries.keys() {
    @write(:used(Used { file, usage: @entry(file).final_usage() }))
  }

  proof gets_every_peak(@written(), @seen)
}

// Returns the events since the last call.
pub fn Ledger.take_events(edit self) -> List<Event> {
  claim @taken == old @taken + result and @taken == (old self).written() and @events.is_empty()

  @taken = proof_only(@written())
  replace(edit @events, [])
}

fn Ledger.write_growth(edit self) {
  claim @grown.is_empty() and @seen == old @seen and identical(@entries, old @entries)

  files = replace(edit @grown, Set()).keys()
  for at, file in files {
    invariant may_still_get_every_peak(@taken + @events, @seen)
    invariant is_within(@taken + @events, @seen) and has_every_peak(@seen, @taken + @events)
    invariant every other: Size {
      files[at..].has(other) or size_after(@taken + @events, other) == size_after(@seen, other)
    }

    entry = @entries.get(file) else panic("growth is written before its file goes")
    growth = Event.resized(Resized { file, size: entry.size() })
    proof writing_is_safe(@taken + @events, @seen, growth)
    @events.push(growth)
  }
}
