// Reads a recording, checks that it makes sense, and puts together what happened to each file.
import json
import ./recording { Ended, Event, Gap, Micros, Origin, Seal, Usage }
import ./timeline { ByteCount, Change }

// A memory-backed folder gives each file whole pages.
const page_size = 4096

// All of a recording's sizes and traffic together stay below this, so that no total overflows.
const max_total = i128(1) << 62

pub data File {
  origin: Origin,
  name: Text,
  is_in_memory: Bool,
  made_at: Micros,
  gone_at: Micros? = none,
  largest_size: ByteCount = 0,
  usage: Usage = Usage {},
}

pub fn File.outlives_job(self) -> Bool { @gone_at is none }

pub fn File.lifetime(self) -> Micros? { (try @gone_at) - @made_at }

// Whether more was read from it than one pass over its contents would explain.
pub fn File.was_reread(self) -> Bool {
  @usage.bytes_read > max(@usage.bytes_written, @largest_size)
}

// What passes through a mapping can't be seen, so each mapped byte is taken to be touched once.
pub fn File.traffic(self) -> Int {
  @usage.bytes_written + @usage.bytes_read + min(@usage.bytes_mapped, @largest_size)
}

pub data History {
  command: List<Text>,
  files: List<File>,
  changes: List<Change>,
  gaps: List<Gap>,
  ended: Ended,
}

pub table Problem | message: Str {
  not_an_event    | "this isn't an event of a recording"
  out_of_order    | "this event is out of order"
  no_such_file    | "this event is about a file that hasn't been made, or is gone"
  too_large       | "the sizes add up to more than 4 EiB"
  cut_short       | "the recording stops before the job's end"
  damaged         | "the checksum doesn't match, so lines are missing or have been changed"
}

pub type Reader {
  command: List<Text>? = none,
  files: List<File> = [],
  changes: List<Change> = [],
  gaps: List<Gap> = [],
  lasting_folders: Map<Text, Text> = Map(),
  now: Micros = 0,
  total: i128 = 0,
  ended: Ended? = none,
  seal: Seal = recording.empty_seal,
}

pub fn Reader.new() -> Reader { Reader {} }

pub fn Reader.add_line(edit self, line: [u8]) {
  event = json.decode<Event>(line) catch _ { fail Problem.not_an_event }
  seal = @seal.after(event, line)
  if event is :ended(ended) and ended.seal is some(written) and written != seal {
    fail Problem.damaged
  }

  @add(event)
  @seal = seal
}

fn Reader.add(edit self, take event: Event) {
  is_first = @command is none
  if is_first != (event is :started(_)) or @ended is not none { fail Problem.out_of_order }

  match take event {
    :started(started) => @command = started.command
    :made(made) => {
      if made.file != @files.size { fail Problem.out_of_order }
      @advance_to(made.at)
      @files.push(File {
        origin: made.origin,
        name: made.name,
        is_in_memory: made.is_in_memory,
        made_at: made.at,
      })
    }
    :resized(resized) => @resize(resized.file, resized.size)
    :used(used) => {
      @check_exists(used.file)
      @count(i128(used.usage.bytes_written) + used.usage.bytes_read)
      @files[used.file].usage = used.usage
    }
    :gone(gone) => {
      @advance_to(gone.at)
      @resize(gone.file, 0)
      @files[gone.file].gone_at = gone.at
    }
    :missed(missed) => @gaps.push_unique(missed.gap)
    :folder_gone(gone) => @lasting_folders[gone.folder] = gone.within
    :ended(ended) => {
      @advance_to(ended.at)
      @ended = ended
    }
  }
}

fn Reader.advance_to(edit self, at: Micros) {
  if at < @now { fail Problem.out_of_order }
  @now = at
}

fn Reader.check_exists(self, file: Size) {
  if file >= @files.size or @files[file].gone_at is not none { fail Problem.no_such_file }
}

fn Reader.count(edit self, bytes: i128) {
  @total += bytes
  if @total > max_total { fail Problem.too_large }
}

fn Reader.resize(edit self, file: Size, size: ByteCount) {
  @check_exists(file)
  if size > @files[file].largest_size {
    @count(i128(size - @files[file].largest_size) + page_size)
    @files[file].largest_size = size
  }

  @changes.push(Change { file, space: size.round_up(page_size) })
}

// A folder that's gone by the end, such as one from mkdtemp, can't be redirected, so its files are
// credited to the lasting folder that it was in.
pub fn Reader.finish(take self) -> History {
  ended = @ended else fail Problem.cut_short
  command = @command else panic("a recording's first event has its command")
  for edit file in @files {
    if @lasting_folders.get(file.origin.folder) is some(within) { file.origin.folder = within }
  }

  History { command, files: @files, changes: @changes, gaps: @gaps, ended }
}
