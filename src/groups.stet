// Groups a job's files by the program that made them and the folder that it made them in.
import ./history { File, History }
import ./recording { Origin }
import ./timeline { Timeline, peak_of }

// `peak` is the most space that its files take up at once.
pub data Group { origin: Origin, files: List<File>, peak: Int }

// The timeline's groups are positions in `groups`, and its files are the history's.
pub data Grouping { groups: List<Group>, timeline: Timeline }
  where groups.size == timeline.group_count

pub fn group_files(history: History) -> Grouping {
  claim result.timeline.changes == history.changes
  claim result.timeline.group_of.size == history.files.size

  // What's claimed of a group's files covers every file that the timeline puts in that group.
  claim every at, file in history.files {
    result.groups[result.timeline.group_of[at]].files.has(file)
  }

  var numbers = Map<Origin, Size>(), groups = List<Group>(), group_of = List<Size>()
  for at, file in history.files {
    invariant every i in 0..at {
      group_of[i] < groups.size and groups[group_of[i]].files.has(history.files[i])
    }

    number = numbers.get_or_insert(file.origin, groups.size)
    if number == groups.size {
      groups.push(Group { origin: file.origin, files: [], peak: 0 })
    }

    groups[number].files.push(file)
    group_of.push(number)
  }

  timeline = Timeline { group_count: groups.size, group_of, changes: history.changes }
  for number, steps in timeline.steps_by_group() { groups[number].peak = peak_of(steps) }

  Grouping { groups, timeline }
}

pub fn Group.traffic(self) -> Int { @files.sum(file => file.traffic()) }

pub fn Group.outliving_count(self) -> Int { @files.count(file => file.outlives_job()) }
