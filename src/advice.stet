// Decides which groups may move into memory, which of those should, and why the rest stay.
import ./groups { Group, Grouping }
import ./history { File }
import ./planner { Plan }
import ./timeline { ByteCount }

// What to do with a group that has both scratch files and files that outlive the job.
pub type MixedGroups = stay | may_move

pub table Reason | text: Str {
  outlives_job   | "its files outlive the job"
  mixed          | "some of its files outlive the job (see --mixed)"
  in_memory      | "already in memory"
  no_traffic     | "no traffic to save"
  too_large      | "too large by itself"
  no_room        | "doesn't fit beside the chosen groups"
}

// The traffic that would be saved if this file were in memory.
fn file_saving(file: File) -> Int {
  claim if file.gone_at is none { result == 0 }

  if file.outlives_job() or file.is_in_memory { 0 } else { file.traffic() }
}

pub fn scratch_traffic(group: Group) -> Int { group.files.sum(file => file_saving(file)) }

fn is_held_back(group: Group, mixed: MixedGroups) -> Bool {
  mixed is :stay and group.files.any(file => file.outlives_job())
}

pub fn advise(grouping: Grouping, memory: ByteCount, mixed: MixedGroups) -> Plan {
  claim result.chosen.size == grouping.groups.size
  claim every moment in 0..=grouping.timeline.changes.size {
    grouping.timeline.used(result.chosen, moment) <= memory
  }

  // Nobody's output is sent to a folder that a restart empties, unless they ask for that.
  claim every number, group in grouping.groups {
    if result.chosen[number] and mixed is :stay {
      every file in group.files { file.gone_at is not none }
    }
  }

  savings = grouping.groups.map(group => if is_held_back(group, mixed) {
    0
  } else {
    scratch_traffic(group)
  })

  planner.plan(grouping.timeline, savings, memory)
}

// Explains why a group that wasn't chosen stays where it is.
pub fn reason_to_stay(group: Group, memory: ByteCount, mixed: MixedGroups) -> Reason {
  if group.files.all(file => file.outlives_job()) { return :outlives_job }
  if group.files.all(file => file.is_in_memory) { return :in_memory }
  if scratch_traffic(group) == 0 { return :no_traffic }
  if is_held_back(group, mixed) { return :mixed }
  if group.peak > memory { :too_large } else { :no_room }
}
