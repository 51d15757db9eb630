// The terms of the claims on `advise`, under the same headings.
part of advice

// The programs and folders that the student is told to redirect.
pub spec fn Advice.moved(self) -> [Origin] { chosen_origins(@groups, @plan.chosen) }

// It fits.

// The memory that's needed after these events, if these origins are moved. Each file appears once
// in the sum.
pub spec fn memory_needed(files: [File], moved: [Origin], events: [Event]) -> Int {
  range_list(0, files.size)
    .sum(file => if moved.has(files[file].origin) { memory_after(events, file) } else { 0 })
}

pub spec fn fits(history: History, moved: [Origin], memory: Int) -> Bool {
  every count in 0..=history.events.size {
    memory_needed(history.files, moved, history.events[..count]) <= memory
  }
}

// How many events each run has had. It's a spec type so that the counts have no limit.
pub spec data Timing { counts: List<Int> }

// Whether the runs could be this far through their events at the same time. One that has had none
// hasn't started, and one that has had them all has finished.
pub spec fn is_timing(runs: [History], at_once: Int, counts: [Int]) -> Bool {
  counts.size == runs.size
    and (every run, count in counts { 0 <= count <= runs[run].events.size })
    and range_list(0, runs.size).count(run => 0 < counts[run] < runs[run].events.size) <= at_once
}

pub spec fn memory_needed_by_all(runs: [History], moved: [Origin], counts: [Int]) -> Int {
  range_list(0, runs.size)
    .sum(run => memory_needed(runs[run].files, moved, runs[run].events[..counts[run]]))
}

pub spec fn always_fits(runs: [History], at_once: Int, moved: [Origin], memory: Int) -> Bool {
  every timing: Timing {
    if is_timing(runs, at_once, timing.counts) {
      memory_needed_by_all(runs, moved, timing.counts) <= memory
    }
  }
}

// Lasting work stays.

pub spec fn moves_only_scratch(history: History, moved: [Origin]) -> Bool {
  every number, file in history.files {
    if moved.has(file.origin) { is_gone_after(history.events, number) }
  }
}

pub spec fn leaves_others_work(history: History, moved: [Origin]) -> Bool {
  every origin in moved {
    not handles_others_work(history.files, history.events, history.folders, origin)
  }
}

// Redirecting a program's folder puts no lasting work in memory, whoever's it is.
pub spec fn moves_no_handler(run: History, moved: [Origin]) -> Bool {
  every event in run.events {
    if event is :handled(handled) {
      every origin in moved {
        not handles_lasting_file(run.events, run.folders, origin, handled)
      }
    }
  }
}

// Nor does it if the lasting work is an input that's renamed over one of the program's files.
pub spec fn moves_nothing_supplanted(run: History, moved: [Origin]) -> Bool {
  every event in run.events {
    if event is :supplanted(supplanted) {
      not moved.has(group_after(run.events, run.folders, supplanted.origin))
    }
  }
}

// Whether any program makes or handles a file that's never gone, in or below this folder.
pub spec fn has_lasting_work_in(events: [Event], whole: Text) -> Bool {
  any event in events {
    match event {
      :made(made) =>
        is_in_or_below(made.origin.folder, whole) and not is_gone_after(events, made.file)
      :handled(handled) =>
        is_in_or_below(handled.by.folder, whole) and not is_gone_after(events, handled.file)
      else => false
    }
  }
}

// Nothing arrives.

pub spec fn lets_nothing_arrive(history: History, moved: [Origin]) -> Bool {
  every origin in moved { not gets_arrivals(history.events, history.folders, origin) }
}

// Whether any program renames or links something from outside this folder, to it or below it.
pub spec fn has_arrivals_in(events: [Event], whole: Text) -> Bool {
  any event in events {
    event is :arrived(arrived)
      and arrived.by.program != whole_group(whole).program  // No real program has that name.
      and not is_in_or_below(arrived.from, whole)
      and (is_in_or_below(arrived.by.folder, whole) or arrived.as_folder == whole)
  }
}

// Each file is in one group.

// Whether each file that's made in or below this folder moves just if the folder's group does.
pub spec fn moves_as_one(run: History, moved: [Origin], whole: Text) -> Bool {
  every event in run.events {
    if event is :made(made) and is_in_or_below(made.origin.folder, whole) {
      run.files.get(made.file) is some(file)
        and moved.has(file.origin) == moved.has(whole_group(whole))
    }
  }
}

// The figures are exact.

// The traffic that counts as saved when a file moves, in README.md's words.
pub spec fn scratch_bytes(file: File) -> Int {
  claim result >= 0

  if file.gone_at is none or file.is_in_memory { return 0 }
  file.usage.bytes_written + file.usage.bytes_read + min(file.usage.bytes_mapped, file.largest_size)
}

pub spec fn traffic_saved(files: [File], moved: [Origin]) -> Int {
  files.sum(file => if moved.has(file.origin) { scratch_bytes(file) } else { 0 })
}

pub spec fn is_share(run: History, moved: [Origin], share: Share) -> Bool {
  fits(run, moved, share.peak)
    and not fits(run, moved, share.peak - 1)
    and share.saving == traffic_saved(run.files, moved)
}

// It saves the most.

// Whether the student could be told to move these origins.
pub spec fn is_allowed(runs: [History], setup: Setup, moved: [Origin]) -> Bool {
  always_fits(runs, setup.at_once, moved, setup.memory) and every run in runs {
    leaves_others_work(run, moved)
      and lets_nothing_arrive(run, moved)
      and (setup.mixed is :may_move or moves_only_scratch(run, moved))
  }
}
