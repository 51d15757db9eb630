// Reads a recording, checks that it makes sense, and puts together what happened to each file.
import json
import ./recording {
  Arrived, Ended, Event, Gap, Handled, Micros, Origin, Seal, Started, Supplanted, Usage,
  folder_after, is_gone_after, largest_size_in, memory_after, size_after, usage_after,
}
import ./timeline { ByteCount, Change, space_after }

part proofs/reading

// A memory-backed folder gives each file whole pages.
const page_size = 4096

// All of a queue's sizes and traffic together stay below this, so that no total overflows.
const max_total = i128(1) << 62

pub data File {
  origin: Origin,
  name: Text,
  is_in_memory: Bool,
  made_at: Micros,
  gone_at: Micros? = none,
  largest_size: ByteCount = 0,
  usage: Usage = Usage {},
}

pub fn File.outlives_job(self) -> Bool { @gone_at is none }

pub fn File.lifetime(self) -> Micros? { (try @gone_at) - @made_at }

// Whether more was read from it than one pass over its contents would explain.
pub fn File.was_reread(self) -> Bool {
  @usage.bytes_read > max(@usage.bytes_written, @largest_size)
}

// Earlier versions only say so by the count.
pub fn File.was_mapped(self) -> Bool { @usage.was_mapped or @usage.bytes_mapped > 0 }

// What passes through a mapping can't be seen, so each mapped byte is taken to be touched once.
pub fn File.traffic(self) -> Int {
  @usage.bytes_written + @usage.bytes_read + min(@usage.bytes_mapped, @largest_size)
}

// The moment of the timeline that comes just after these events.
pub spec fn moment_after(events: [Event]) -> Int {
  events.count(event => event is :resized(_) | :gone(_))
}

// After each event, the changes give every file the memory that the recording says it needs.
pub spec fn has_every_size(changes: [Change], events: [Event]) -> Bool {
  opaque
  changes.size == moment_after(events) and every count in 0..=events.size {
    every file: Size {
      space_after(changes[..moment_after(events[..count])], file)
        == memory_after(events[..count], file)
    }
  }
}

// No file is left out, and each is gone, and was used, just as the recording says.
pub spec fn has_every_file(files: [File], events: [Event]) -> Bool {
  files.size == events.count(event => event is :made(_)) and every file: Size {
    if file < files.size {
      (files[file].gone_at is not none) == is_gone_after(events, file)
        and files[file].usage == usage_after(events, file)
    } else {
      not is_gone_after(events, file) and usage_after(events, file) == Usage {}
    }
  }
}

pub spec fn has_every_largest_size(files: [File], events: [Event]) -> Bool {
  every file: Size {
    largest_size_in(events, file) == (files.get(file)?.largest_size else 0)
      and size_after(events, file) <= largest_size_in(events, file)
  }
}

pub spec fn has_every_gap(gaps: [Gap], events: [Event]) -> Bool {
  every event in events {
    if event is :missed(missed) { gaps.has(missed.gap) }
  }
}

pub table Problem | message: Str {
  not_an_event    | "this isn't an event of a recording"
  out_of_order    | "this event is out of order"
  no_such_file    | "this event is about a file that hasn't been made, or is gone"
  too_large       | "the sizes add up to more than 4 EiB"
  cut_short       | "the recording stops before the job's end"
  damaged         | "the checksum doesn't match, so lines are missing or have been changed"
}

// Origins are as they were recorded. `gone_folders` has each folder that was gone when the job
// ended, with the nearest one above it that wasn't.
pub type Reader {
  pub readonly started: Started? = none,
  pub readonly files: List<File> = [],
  pub readonly changes: List<Change> = [],
  pub readonly handled: List<Handled> = [],
  pub readonly supplanted: List<Supplanted> = [],
  pub readonly arrivals: List<Arrived> = [],
  pub readonly gaps: List<Gap> = [],
  pub readonly gone_folders: Map<Text, Text> = Map(),
  now: Micros = 0,
  total: i128 = 0,
  pub readonly ended: Ended? = none,
  seal: Seal = recording.empty_seal,
  pub readonly events: ProofOnly<List<Event>> = proof_only([]),
}
  claim has_every_size(@changes, @events)
  claim has_every_file(@files, @events)
  claim has_every_gap(@gaps, @events)
  claim has_every_largest_size(@files, @events)
  claim every event in @events {
    if event is :made(made) {
      @files.get(made.file) is some(file)
        and file.origin == made.origin
        and file.is_in_memory == made.is_in_memory
    }
  }
  claim every handled in @handled {
    handled.file < @files.size and @events.has(:handled(handled))
  }
  claim every event in @events {
    if event is :handled(handled) { @handled.has(handled) }
  }
  claim every supplanted in @supplanted { @events.has(:supplanted(supplanted)) }
  claim every event in @events {
    if event is :supplanted(supplanted) { @supplanted.has(supplanted) }
  }
  claim every arrived in @arrivals { @events.has(:arrived(arrived)) }
  claim every event in @events {
    if event is :arrived(arrived) { @arrivals.has(arrived) }
  }
  claim every folder: Text {
    folder_after(@events, folder) == (@gone_folders.get(folder) else folder)
  }
  claim @seal.line_count == @events.size
  claim if @ended is some(ended) {
    @events.last() == Event.ended(ended) and if ended.seal is some(seal) { seal == @seal }
  }

pub fn Reader.new() -> Reader {
  claim result.events.is_empty()

  Reader {}
}

pub fn Reader.add_line(edit self, line: [u8]) {
  claim if succeeds { @events == old @events + [json.decode<Event>(line)] }

  event = json.decode<Event>(line) catch _ { fail Problem.not_an_event }
  seal = @seal.after(event, line)
  is_first = @started is none
  if is_first != (event is :started(_)) or @ended is not none { fail Problem.out_of_order }

  spec events = @events + [event]
  spec changes = @changes
  match take event {
    :started(started) => @started = started
    :made(made) => {
      if made.file != @files.size { fail Problem.out_of_order }
      @advance_to(made.at)
      @files.push(File {
        origin: made.origin,
        name: made.name,
        is_in_memory: made.is_in_memory,
        made_at: made.at,
      })
    }
    :resized(resized) => {
      @check_exists(resized.file)
      largest = @files[resized.file].largest_size
      if resized.size > largest {
        @count(i128(resized.size - largest) + page_size)
        @files[resized.file].largest_size = resized.size
      }

      @changes.push(Change { file: resized.file, space: resized.size.round_up(page_size) })
    }
    :used(used) => {
      @check_exists(used.file)
      @count(i128(used.usage.bytes_written) + used.usage.bytes_read)
      @files[used.file].usage = used.usage
    }
    :handled(handled) => {
      @check_exists(handled.file)
      @handled.push(handled)
    }
    :supplanted(supplanted) => @supplanted.push(supplanted)
    :arrived(arrived) => @arrivals.push(arrived)
    :gone(gone) => {
      @advance_to(gone.at)
      @check_exists(gone.file)
      @changes.push(Change { file: gone.file, space: 0 })
      @files[gone.file].gone_at = gone.at
    }
    :missed(missed) => @gaps.push_unique(missed.gap)
    :folder_gone(gone) => @gone_folders[gone.folder] = gone.within
    :ended(ended) => {
      @advance_to(ended.at)
      if ended.seal is some(written) and written != seal { fail Problem.damaged }
      @ended = ended
    }
  }

  @seal = seal
  @events = proof_only(events)
  proof keeps_every_size(changes, @changes, old @events, events[events.size - 1])
}

fn Reader.advance_to(edit self, at: Micros) {
  if at < @now { fail Problem.out_of_order }
  @now = at
}

fn Reader.check_exists(self, file: Size) {
  if file >= @files.size or @files[file].gone_at is not none { fail Problem.no_such_file }
}

fn Reader.count(edit self, bytes: i128) {
  @total += bytes
  if @total > max_total { fail Problem.too_large }
}

pub fn Reader.check_ended(self) {
  if @ended is none { fail Problem.cut_short }
}

// What a reader has found in a whole recording, for the caller to keep or change.
pub data Contents {
  started: Started,
  files: List<File>,
  changes: List<Change>,
  handled: List<Handled>,
  supplanted: List<Supplanted>,
  arrivals: List<Arrived>,
  gaps: List<Gap>,
  gone_folders: Map<Text, Text>,
  ended: Ended,
}

pub fn Reader.into_contents(take self) -> Contents {
  ended = @ended else fail Problem.cut_short
  Contents {
    started: @started else panic("a recording's first event is its start"),
    files: @files,
    changes: @changes,
    handled: @handled,
    supplanted: @supplanted,
    arrivals: @arrivals,
    gaps: @gaps,
    gone_folders: @gone_folders,
    ended,
  }
}

// For the recordings of runs that are planned together.
pub fn check_total(readers: [Reader]) {
  if readers.sum(reader => reader.total) > max_total { fail Problem.too_large }
}
