// Decides which groups may move into memory, which of those should, and why the rest stay.
import ./groups { Group, Grouping, has_one_for_each_origin }
import ./history { File, History, handles_others_work, moment_after }
import ./knapsack { picked_sum }
import ./planner { Plan, moves_alone }
import ./queue { Queue }
import ./recording {
  Event, Origin, handles_lasting_file, has_every_peak, is_gone_after, is_within, memory_after,
  size_after,
}
import ./timeline { ByteCount, Timeline }

part proofs/advice

// What to do with a group that has both scratch files and files that outlive the job.
pub type MixedGroups = stay | may_move

pub table Reason | text: Str {
  outlives_job   | "its files outlive the job"
  others_work    | "it handles another group's lasting work"
  mixed          | "some of its files outlive the job (see --mixed)"
  in_memory      | "already in memory"
  no_traffic     | "no traffic to save"
  too_large      | "too large by itself"
  no_room        | "doesn't fit beside the chosen groups"
}

// The traffic that counts as saved when a file moves, in README.md's words.
pub spec fn scratch_bytes(file: File) -> Int {
  claim result >= 0

  if file.gone_at is none or file.is_in_memory { return 0 }
  file.usage.bytes_written + file.usage.bytes_read + min(file.usage.bytes_mapped, file.largest_size)
}

// The traffic that would be saved if this file were in memory.
fn file_saving(file: File) -> Int {
  claim result == scratch_bytes(file)
  claim if file.gone_at is none { result == 0 }

  if file.outlives_job() or file.is_in_memory { 0 } else { file.traffic() }
}

pub fn scratch_traffic(group: Group) -> Int {
  claim result == group.files.sum(file => scratch_bytes(file))

  group.files.sum(file => file_saving(file))
}

// Another group's file isn't in this one's peak, so even with `:may_move` there'd be no room for
// it.
fn is_held_back(group: Group, mixed: MixedGroups) -> Bool {
  group.handles_others_work or (mixed is :stay and group.files.any(file => file.outlives_job()))
}

// The plan's choices are about these groups.
pub data Advice { groups: List<Group>, plan: Plan } where plan.chosen.size == groups.size

// The programs and folders that the student is told to redirect.
pub spec fn Advice.moved(self) -> [Origin] { chosen_origins(@groups, @plan.chosen) }

// The memory that's needed after these events, if these origins are moved. Each file appears once
// in the sum.
pub spec fn memory_needed(files: [File], moved: [Origin], events: [Event]) -> Int {
  range_list(0, files.size)
    .sum(file => if moved.has(files[file].origin) { memory_after(events, file) } else { 0 })
}

pub spec fn fits(history: History, moved: [Origin], memory: Int) -> Bool {
  every count in 0..=history.events.size {
    memory_needed(history.files, moved, history.events[..count]) <= memory
  }
}

pub spec fn moves_only_scratch(history: History, moved: [Origin]) -> Bool {
  every number, file in history.files {
    if moved.has(file.origin) { is_gone_after(history.events, number) }
  }
}

pub spec fn leaves_others_work(history: History, moved: [Origin]) -> Bool {
  every origin in moved {
    not handles_others_work(history.files, history.events, origin)
  }
}

pub spec fn traffic_saved(files: [File], moved: [Origin]) -> Int {
  files.sum(file => if moved.has(file.origin) { scratch_bytes(file) } else { 0 })
}

// Whether the student could be told to move these origins.
pub spec fn is_allowed(history: History, moved: [Origin], memory: Int, mixed: MixedGroups) -> Bool {
  fits(history, moved, memory)
    and leaves_others_work(history, moved)
    and (mixed is :may_move or moves_only_scratch(history, moved))
}

pub fn advise(history: History, memory: ByteCount, mixed: MixedGroups) -> Advice {
  claim fits(history, result.moved(), result.plan.peak) and result.plan.peak <= memory
  claim if mixed is :stay { moves_only_scratch(history, result.moved()) }
  claim leaves_others_work(history, result.moved())
  claim result.plan.saving == traffic_saved(history.files, result.moved())

  // Redirecting a whole folder puts no lasting work in memory, whoever's it is.
  claim every event in history.events {
    if mixed is :stay and event is :handled(handled) {
      every origin in result.moved() { not handles_lasting_file(history.events, origin, handled) }
    }
  }

  // A plan that isn't known to be the best still saves as much as any one group could.
  claim every origin: Origin {
    if is_allowed(history, [origin], memory, mixed) {
      traffic_saved(history.files, [origin]) <= result.plan.saving
    }
  }

  claim if result.plan.is_best {
    every other: List<Origin> {
      if is_allowed(history, other, memory, mixed) {
        traffic_saved(history.files, other) <= result.plan.saving
      }
    }
  }

  grouping = groups.group_files(history)
  plan = choose(grouping, memory, mixed)
  proof chosen_means_moved(grouping.groups, plan.chosen)
  proof fit_carries_over(
    history,
    grouping.timeline,
    plan.chosen,
    chosen_origins(grouping.groups, plan.chosen),
    plan.peak,
  )
  proof same_saving(
    history.files,
    grouping.groups,
    plan.chosen,
    chosen_origins(grouping.groups, plan.chosen),
  )
  prove every other: List<Origin> {
    if is_allowed(history, other, memory, mixed) {
      may_choose(grouping, choice_of(grouping.groups, other), memory, mixed)
        and picked_sum(group_savings(grouping.groups), choice_of(grouping.groups, other))
          == traffic_saved(history.files, other)
    }
  } by {
    rival_carries_over(history, grouping, other, memory, mixed)
  }

  prove every origin: Origin {
    if is_allowed(history, [origin], memory, mixed) {
      traffic_saved(history.files, [origin]) <= plan.saving
    }
  } by {
    rival_carries_over(history, grouping, [origin], memory, mixed)
    single_carries_over(grouping, origin, memory, mixed, plan.saving)
  }

  Advice { groups: grouping.groups, plan }
}

// With the ledger's claims, this shows that a choice which fits the recording also fits every size
// that the ledger saw, including those that it never wrote.
pub proof fn fits_all_that_was_seen(
  history: History,
  written: [Event],
  seen: [Event],
  moved: [Origin],
  memory: Int,
) {
  require history.events.first() is some(:started(_)), written.is_prefix_of(history.events[1..])
  require has_every_peak(written, seen), fits(history, moved, memory)
  claim every count in 0..=seen.size {
    memory_needed(history.files, moved, seen[..count]) <= memory
  }

  prove every count in 0..=seen.size {
    memory_needed(history.files, moved, seen[..count]) <= memory
  } by {
    prove every recorded in 0..=written.size {
      if is_within(seen[..count], written[..recorded]) {
        memory_needed(history.files, moved, seen[..count]) <= memory
      }
    } by {
      start_changes_no_size(history.events[0], written[..recorded])
      smaller_files_need_less(history.files, moved, seen[..count], history.events[..recorded + 1])
    }
  }
}

fn choose(grouping: Grouping, memory: ByteCount, mixed: MixedGroups) -> Plan {
  claim result.chosen.size == grouping.groups.size
  claim every moment in 0..=grouping.timeline.changes.size {
    grouping.timeline.used(result.chosen, moment) <= result.peak
  }

  claim result.peak <= memory
  claim result.saving == picked_sum(group_savings(grouping.groups), result.chosen)

  // Nobody's output is sent to a folder that a restart empties, unless they ask for that.
  claim every number, group in grouping.groups {
    if result.chosen[number] and mixed is :stay {
      every file in group.files { file.gone_at is not none }
    }
  }

  claim every number, group in grouping.groups {
    if group.handles_others_work { not result.chosen[number] }
  }

  claim beats_each_group(grouping, memory, mixed, result.saving)
  claim if result.is_best {
    every other: List<Bool> {
      if may_choose(grouping, other, memory, mixed) {
        picked_sum(group_savings(grouping.groups), other) <= result.saving
      }
    }
  }

  savings = grouping.groups.map(group => if is_held_back(group, mixed) {
    0
  } else {
    scratch_traffic(group)
  })

  prove every other: List<Bool> {
    if may_choose(grouping, other, memory, mixed) {
      picked_sum(group_savings(grouping.groups), other) == picked_sum(savings, other)
    }
  }

  queue = Queue { group_count: savings.size, runs: [grouping.timeline], at_once: 1 }
  planner.plan(queue, savings, memory)
}

// Explains why a group that wasn't chosen stays where it is.
pub fn reason_to_stay(group: Group, memory: ByteCount, mixed: MixedGroups) -> Reason {
  if group.files.all(file => file.outlives_job()) { return :outlives_job }
  if group.handles_others_work { return :others_work }
  if group.files.all(file => file.is_in_memory) { return :in_memory }
  if scratch_traffic(group) == 0 { return :no_traffic }
  if is_held_back(group, mixed) { return :mixed }
  if group.peak > memory { :too_large } else { :no_room }
}
