// Groups the runs' files by the program that made them and the folder that it made them in.
import ./history { History }
import ./queue { AtOnce, Queue }
import ./reading { File }
import ./recording { Origin }
import ./timeline { Timeline }

// `files` are those of every run, and `peak` is the most space that they could take up at once.
pub data Group {
  origin: Origin,
  files: List<File>,
  peak: Int,
  handles_others_work: Bool,
  gets_arrivals: Bool,
}

// The queue's groups are positions in `groups`, and its runs and their files are the histories'.
pub data Grouping { groups: List<Group>, queue: Queue } where groups.size == queue.group_count

// Files in different runs are different files.
pub spec fn all_files(runs: [History]) -> [File] { runs.flat_map(run => run.files) }

pub spec fn has_one_for_each_origin(groups: [Group]) -> Bool {
  every later in 0..groups.size {
    every earlier in 0..later { groups[earlier].origin != groups[later].origin }
  }
}

// Whether `group_of` has the position of each file's group.
pub spec fn are_groups_of(groups: [Group], files: [File], group_of: [Size]) -> Bool {
  group_of.size == files.size and every at, file in files {
    group_of[at] < groups.size and groups[group_of[at]].origin == file.origin
  }
}

// Whether there's one group for each origin, and it has just that origin's files.
pub spec fn are_sorted_into(files: [File], groups: [Group]) -> Bool {
  has_one_for_each_origin(groups)
    and (every file in files {
      any group in groups { group.origin == file.origin }
    })
    and every group in groups {
      group.files == files.filter(file => file.origin == group.origin)
    }
}

// `files` are those that have been added so far.
type Sorter {
  groups: List<Group> = [],
  numbers: Map<Origin, Size> = Map(),
  files: ProofOnly<List<File>> = proof_only([]),
}
  claim are_sorted_into(@files, @groups)
  claim every origin, known in @numbers { known < @groups.size and @groups[known].origin == origin }
  claim every known, group in @groups { @numbers.get(group.origin) == Size(known) }

spec fn keeps_numbers(before: [Group], after: [Group]) -> Bool {
  before.size <= after.size
    and every number, group in before { after[number].origin == group.origin }
}

// Returns the position of the file's group.
fn Sorter.add(edit self, file: File) -> Size {
  claim @files == old @files + [file] and keeps_numbers(old @groups, @groups)
  claim result < @groups.size and @groups[result].origin == file.origin

  number = @numbers.get_or_insert(file.origin, @groups.size)
  if number == @groups.size {
    @groups.push(Group {
      origin: file.origin,
      files: [],
      peak: 0,
      handles_others_work: false,
      gets_arrivals: false,
    })
  }

  @groups[number].files.push(file)
  @files = proof_only(@files + [file])
  number
}

fn Sorter.add_all(edit self, files: [File]) -> List<Size> {
  claim @files == old @files + files and keeps_numbers(old @groups, @groups)
  claim are_groups_of(@groups, files, result)

  var group_of = List<Size>()
  for file in files { group_of.push(@add(file)) }

  group_of
}

pub spec fn Grouping.is_of(self, runs: [History]) -> Bool {
  are_sorted_into(all_files(runs), @groups)
    and @queue.runs.size == runs.size
    and (every number, run in runs {
      @queue.runs[number].changes == run.changes
        and are_groups_of(@groups, run.files, @queue.runs[number].group_of)
    })
    and every group in @groups {
      group.handles_others_work == any run in runs { run.handling_others_work.has(group.origin) }
        and group.gets_arrivals == any run in runs { run.getting_arrivals.has(group.origin) }
    }
}

pub fn group_files(runs: [History], at_once: AtOnce = 1) -> Grouping {
  claim result.is_of(runs) and result.queue.at_once == at_once
  claim every number, group in result.groups {
    result.queue.needs(result.queue.only(number), group.peak)
  }

  var sorter = Sorter {}, groups_of = List<List<Size>>()
  for at, run in runs {
    invariant sorter.files == all_files(runs[..at]) and groups_of.size == at

    groups_of.push(sorter.add_all(run.files))
  }

  var groups = take sorter.groups
  group_count = groups.size
  timelines = List.filled_by(runs.size, at => {
    Timeline { group_count, group_of: groups_of[at], changes: runs[at].changes }
  })

  queue = Queue { group_count, runs: timelines, at_once }
  for number, track in queue.tracks() {
    edit group = groups[number]
    group.peak = track.need(at_once)
    group.handles_others_work = runs.any(run => run.handling_others_work.has(group.origin))
    group.gets_arrivals = runs.any(run => run.getting_arrivals.has(group.origin))
  }

  Grouping { groups, queue }
}

pub fn Group.traffic(self) -> Int { @files.sum(file => file.traffic()) }

pub fn Group.outliving_count(self) -> Int { @files.count(file => file.outlives_job()) }
