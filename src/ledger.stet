// Keeps the state of the files that exist, and turns what's seen of them into a recording's events.
//
// A file may grow at every write, but only its size just before some space is freed can be part of
// a peak. So growth is held back until then, which keeps a recording small and loses no peak.
import ./recording {
  Event, FolderGone, Gap, Gone, Made, Micros, Missed, Origin, Resized, Usage, Used,
}
import ./timeline { ByteCount }

pub type FileNumber = Size

// `reserved` is how far space has been allocated ahead, which may be past the file's end.
data Entry { length: ByteCount = 0, reserved: ByteCount = 0, usage: Usage = Usage {} }

fn Entry.size(self) -> ByteCount { max(@length, @reserved) }

pub type Ledger {
  entries: Map<FileNumber, Entry> = Map(),
  next_file: FileNumber = 0,
  grown: Set<FileNumber> = Set(),
  folders: Set<Text> = Set(),
  gaps: Set<Gap> = Set(),
  events: List<Event> = [],
}

pub fn Ledger.new() -> Ledger { Ledger {} }

// Adds an empty file.
pub fn Ledger.make(
  edit self,
  at: Micros,
  origin: Origin,
  name: Str,
  is_in_memory: Bool,
) -> FileNumber {
  file = @next_file
  @next_file += 1
  @entries[file] = Entry {}
  @folders.add(origin.folder)
  @events.push(:made(Made { file, at, origin, name, is_in_memory }))
  file
}

fn Ledger.entry(self, file: FileNumber) -> edit Entry {
  @entries.get(file) else panic("a file's number isn't used once it's gone")
}

pub fn Ledger.usage(self, file: FileNumber) -> edit Usage { @entry(file).usage }

pub fn Ledger.set_length(edit self, file: FileNumber, length: ByteCount) {
  before = @entry(file).length
  if length == before { return }

  // Truncating a file also gives back what was reserved past its end.
  if length < before {
    @write_growth()
    @entry(file).reserved = 0
    @events.push(:resized(Resized { file, size: length }))
  } else {
    @grown.add(file)
  }

  @entry(file).length = length
}

pub fn Ledger.reserve(edit self, file: FileNumber, end: ByteCount) {
  edit entry = @entry(file)
  entry.reserved = max(entry.reserved, end)
  @grown.add(file)
}

pub fn Ledger.remove(edit self, file: FileNumber, at: Micros) {
  @write_growth()
  @events.push(:used(Used { file, usage: @usage(file) }))
  @events.push(:gone(Gone { file, at }))
  _ = @entries.swap_remove(file)
}

// Every folder that a file has been made in.
pub fn Ledger.used_folders(self) -> List<Text> { @folders.keys() }

pub fn Ledger.note_folder_gone(edit self, folder: Str, within: Str) {
  @events.push(:folder_gone(FolderGone { folder, within }))
}

pub fn Ledger.note_gap(edit self, gap: Gap) {
  if @gaps.has(gap) { return }
  @gaps.add(gap)
  @events.push(:missed(Missed { gap }))
}

// Writes what's been held back about the files that outlive the job.
pub fn Ledger.finish(edit self) {
  @write_growth()
  for file, entry in @entries { @events.push(:used(Used { file, usage: entry.usage })) }
}

// Returns the events since the last call.
pub fn Ledger.take_events(edit self) -> List<Event> { replace(edit @events, []) }

fn Ledger.write_growth(edit self) {
  for file in replace(edit @grown, Set()) {
    @events.push(:resized(Resized { file, size: @entry(file).size() }))
  }
}
