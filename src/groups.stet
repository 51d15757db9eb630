// Groups a job's files by the program that made them and the folder that it made them in.
import ./history { File, History }
import ./recording { Origin }
import ./timeline { Timeline, peak_of }

// `peak` is the most space that its files take up at once.
pub data Group { origin: Origin, files: List<File>, peak: Int, handles_others_work: Bool }

// The timeline's groups are positions in `groups`, and its files are the history's.
pub data Grouping { groups: List<Group>, timeline: Timeline }
  where groups.size == timeline.group_count

pub spec fn has_one_for_each_origin(groups: [Group]) -> Bool {
  every later in 0..groups.size {
    every earlier in 0..later { groups[earlier].origin != groups[later].origin }
  }
}

pub fn group_files(history: History) -> Grouping {
  claim result.timeline.changes == history.changes
  claim result.timeline.group_of.size == history.files.size

  // What's claimed of a group's files covers every file that the timeline puts in that group.
  claim every at, file in history.files {
    result.groups[result.timeline.group_of[at]].files.has(file)
  }

  // There's one group for each origin, and it has just that origin's files.
  claim every at, file in history.files {
    result.groups[result.timeline.group_of[at]].origin == file.origin
  }

  claim has_one_for_each_origin(result.groups)
  claim every group in result.groups {
    group.files == history.files.filter(file => file.origin == group.origin)
  }

  claim every group in result.groups {
    group.handles_others_work == history.handling_others_work.has(group.origin)
  }

  claim every number, group in result.groups { result.timeline.is_group_peak(number, group.peak) }

  var numbers = Map<Origin, Size>(), groups = List<Group>(), group_of = List<Size>()
  for at, file in history.files {
    invariant every i in 0..at {
      group_of[i] < groups.size and groups[group_of[i]].files.has(history.files[i])
    }

    invariant group_of.size == at
      and every i in 0..at { groups[group_of[i]].origin == history.files[i].origin }
    invariant every origin, known in numbers {
      known < groups.size and groups[known].origin == origin
    }

    invariant every known, group in groups { numbers.get(group.origin) == Size(known) }
    invariant every group in groups {
      group.files == history.files[..at].filter(done => done.origin == group.origin)
    }

    invariant every group in groups {
      group.handles_others_work == history.handling_others_work.has(group.origin)
    }

    number = numbers.get_or_insert(file.origin, groups.size)
    if number == groups.size {
      handles_others_work = history.handling_others_work.has(file.origin)
      groups.push(Group { origin: file.origin, files: [], peak: 0, handles_others_work })
    }

    groups[number].files.push(file)
    group_of.push(number)
  }

  timeline = Timeline { group_count: groups.size, group_of, changes: history.changes }
  for number, steps in timeline.steps_by_group() { groups[number].peak = peak_of(steps) }

  Grouping { groups, timeline }
}

pub fn Group.traffic(self) -> Int { @files.sum(file => file.traffic()) }

pub fn Group.outliving_count(self) -> Int { @files.count(file => file.outlives_job()) }
