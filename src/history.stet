// Decides which group each of a run's files is in, and which groups the run holds back.
import ./reading {
  File, Problem, Reader, has_every_file, has_every_gap, has_every_largest_size, has_every_size,
}
import ./recording {
  Arrived, Ended, Event, Folders, Gap, Handled, Origin, Started, Supplanted, arrives_in,
  folder_after, group_after, handles_lasting_file, is_in_or_below, nearest_there, whole_group,
}
import ./timeline { Change }

// Each file is in the group that the program and folder of its making count as.
pub spec fn has_every_origin(files: [File], events: [Event], folders: Folders) -> Bool {
  every event in events {
    if event is :made(made) {
      files.get(made.file) is some(file)
        and file.origin == group_after(events, folders, made.origin)
        and file.is_in_memory == made.is_in_memory
    }
  }
}

spec fn handles_others_file(
  files: [File],
  events: [Event],
  folders: Folders,
  origin: Origin,
  handled: Handled,
) -> Bool {
  handles_lasting_file(events, folders, origin, handled)
    and files.get(handled.file) is some(file)
    and file.origin != origin
}

// Whether this program, in this folder, handles a file of another group's that outlives the job, or
// has a file replaced by a lasting one that's no group's.
pub spec fn handles_others_work(
  files: [File],
  events: [Event],
  folders: Folders,
  origin: Origin,
) -> Bool {
  (any event in events {
    event is :handled(handled) and handles_others_file(files, events, folders, origin, handled)
  })
    or any event in events {
      event is :supplanted(supplanted) and origin == group_after(events, folders, supplanted.origin)
    }
}

pub spec fn gets_arrivals(events: [Event], folders: Folders, origin: Origin) -> Bool {
  any event in events {
    event is :arrived(arrived) and arrives_in(events, folders, origin, arrived)
  }
}

// `events` has one for each line that was read.
pub type History {
  pub readonly started: Started,
  pub readonly files: List<File>,
  pub readonly changes: List<Change>,
  pub readonly handling_others_work: Set<Origin>,
  pub readonly getting_arrivals: Set<Origin>,
  pub readonly gaps: List<Gap>,
  pub readonly ended: Ended,
  pub readonly events: ProofOnly<List<Event>>,
  pub readonly folders: ProofOnly<Folders>,
}
  claim has_every_size(@changes, @events)
  claim has_every_file(@files, @events)
  claim has_every_gap(@gaps, @events)
  claim has_every_largest_size(@files, @events)
  claim has_every_origin(@files, @events, @folders)
  claim every event in @events {
    if event is :handled(handled) { handled.file < @files.size }
  }
  claim every origin: Origin {
    @handling_others_work.has(origin) == handles_others_work(@files, @events, @folders, origin)
  }
  claim every origin: Origin {
    @getting_arrivals.has(origin) == gets_arrivals(@events, @folders, origin)
  }
  claim @events.last() == Event.ended(@ended)
  claim if @ended.seal is some(seal) { seal.line_count == @events.size }

pub fn History.has_file_of(self, group: Origin) -> Bool { @files.any(file => file.origin == group) }

// Whether a file counts as made or handled in this folder when the run is planned alone.
pub spec fn keeps_folder_there(reader: Reader, folder: Text) -> Bool {
  (any file in reader.files { folder_after(reader.events, file.origin.folder) == folder })
    or any handled in reader.handled { folder_after(reader.events, handled.by.folder) == folder }
}

fn add_folders_kept_there(reader: Reader, edit folders: Set<Text>) {
  claim every folder: Text {
    folders.has(folder) == ((old folders).has(folder) or keeps_folder_there(reader, folder))
  }

  for file in reader.files {
    folders.add(reader.gone_folders.get(file.origin.folder) else file.origin.folder)
  }

  for handled in reader.handled {
    folders.add(reader.gone_folders.get(handled.by.folder) else handled.by.folder)
  }
}

fn folders_still_there(readers: [Reader]) -> Set<Text> {
  claim every folder: Text {
    result.has(folder) == any reader in readers { keeps_folder_there(reader, folder) }
  }

  var folders = Set<Text>()
  for reader in readers { add_folders_kept_there(reader, edit folders) }
  folders
}

// Finishes the recordings of runs that are planned together. A folder in which one of them makes or
// handles a file counts as still there in all, even if `whole` takes that file.
pub fn finish_all(take readers: List<Reader>, whole: Text? = none) -> List<History> {
  claim if succeeds {
    result.size == (old readers).size
      and every at, run in result { run.events == (old readers)[at].events }
  }

  claim if succeeds {
    every run in result {
      run.folders.whole == whole and every folder: Text {
        run.folders.still_there.has(folder)
          == (result.size > 1 and any reader in old readers { keeps_folder_there(reader, folder) })
      }
    }
  }

  reading.check_total(readers)

  still_there = if readers.size > 1 { folders_still_there(readers) } else { Set<Text>() }
  folders = Folders { still_there, whole }
  var runs = List<History>()
  for reader in take readers { runs.push(finish(reader, folders)) }
  runs
}

// A folder that's gone by the end, such as one from mkdtemp, can't be redirected, so its files are
// credited to the lasting folder that it was in, unless they're in or below `folders.whole`.
pub fn finish(take reader: Reader, folders: Folders = Folders {}) -> History {
  claim if succeeds {
    result.events == (old reader).events and result.folders == folders
  }

  claim succeeds == ((old reader).ended is not none)

  spec events = reader.events
  var contents = reader.into_contents()
  regrouper = Regrouper { gone_folders: contents.gone_folders, folders, events: proof_only(events) }
  for edit file in contents.files { regrouper.regroup(edit file.origin) }

  handling_others_work = regrouper.handlers(contents.files, contents.handled, contents.supplanted)
  History {
    started: contents.started,
    files: contents.files,
    changes: contents.changes,
    handling_others_work,
    getting_arrivals: regrouper.receivers(contents.arrivals),
    gaps: contents.gaps,
    ended: contents.ended,
    events: proof_only(events),
    folders: proof_only(folders),
  }
}

// All that decides the groups in the run that has these events.
type Regrouper {
  gone_folders: read Map<Text, Text>,
  folders: read Folders,
  events: ProofOnly<List<Event>>,
}
  claim every folder: Text {
    folder_after(@events, folder) == (@gone_folders.get(folder) else folder)
  }

// Turns a recorded program and folder into the group that they count as.
fn Regrouper.regroup(self, edit place: Origin) {
  claim place == group_after(@events, @folders, old place)

  if @folders.whole is some(whole) and covers(whole, place.folder) {
    place = whole_group(whole)
  } else if @gone_folders.get(place.folder) is some(within) {
    place.folder = nearest_folder(place.folder, within, @folders.still_there)
  }
}

fn covers(top: Str, folder: Str) -> Bool {
  claim result == is_in_or_below(folder, top)

  below = folder.strip_prefix(top) else return false
  below.is_empty() or below.starts_with("/") or top == "/"
}

fn nearest_folder(folder: Str, within: Str, still_there: Set<Text>) -> Text {
  claim result == nearest_there(folder, within, still_there)

  var nearest = folder
  while nearest.size > within.size {
    if still_there.has(nearest) { return nearest }
    (above, some(_)) = nearest.cut_last('/') else return within
    nearest = above
  }

  within
}

// The groups that handle another group's lasting work.
fn Regrouper.handlers(
  self,
  files: [File],
  all_handled: [Handled],
  all_supplanted: [Supplanted],
) -> Set<Origin> {
  proved require has_every_file(files, @events)
  claim every origin: Origin {
    result.has(origin)
      == ((any handled in all_handled {
        handles_others_file(files, @events, @folders, origin, handled)
      })
        or any supplanted in all_supplanted {
          origin == group_after(@events, @folders, supplanted.origin)
        })
  }

  var found = Set<Origin>()
  for at, handled in all_handled {
    invariant every origin: Origin {
      found.has(origin) == any done in all_handled[..at] {
        handles_others_file(files, @events, @folders, origin, done)
      }
    }

    var origin = handled.by
    @regroup(edit origin)
    file = files[handled.file]
    if file.outlives_job() and file.origin != origin { found.add(origin) }
  }

  for supplanted in all_supplanted {
    var origin = supplanted.origin
    @regroup(edit origin)
    found.add(origin)
  }

  found
}

// The groups that get files or folders from another folder.
fn Regrouper.receivers(self, arrivals: [Arrived]) -> Set<Origin> {
  claim every origin: Origin {
    result.has(origin) == any arrived in arrivals { arrives_in(@events, @folders, origin, arrived) }
  }

  var found = Set<Origin>()
  for at, arrived in arrivals {
    invariant every origin: Origin {
      found.has(origin)
        == any done in arrivals[..at] { arrives_in(@events, @folders, origin, done) }
    }

    var source = Origin { ..arrived.by, folder: arrived.from }, target = arrived.by
    @regroup(edit source)
    @regroup(edit target)
    if source != target { found.add(target) }

    // A folder that's given the name of a group's folder brings all that's in it.
    if arrived.as_folder is some(folder) {
      found.add(
        if @folders.whole == folder { whole_group(folder) } else { Origin { ..arrived.by, folder } }
      )
    }
  }

  found
}
