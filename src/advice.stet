// Decides which groups may move into memory, which of those should, and why the rest stay.
import ./groups {
  Group, Grouping, all_files, are_groups_of, are_sorted_into, has_one_for_each_origin,
}
import ./history { History, gets_arrivals, handles_others_work }
import ./knapsack { picked_sum }
import ./planner { Plan, saves_alone }
import ./queue { AtOnce, Queue }
import ./reading { File, moment_after }
import ./recording {
  Event, Origin, group_after, handles_lasting_file, has_every_peak, is_gone_after, is_in_or_below,
  is_within, memory_after, size_after, whole_group,
}
import ./timeline { ByteCount, Timeline }

part proofs/advice

// What to do with a group that has both scratch files and files that outlive the job.
pub type MixedGroups = stay | may_move

pub table Reason | text: Str {
  outlives_job   | "its files outlive the job"
  others_work    | "it handles another group's lasting work"
  arrivals       | "files arrive from another folder"
  mixed          | "some of its files outlive the job (see --mixed)"
  in_memory      | "already in memory"
  no_traffic     | "no traffic to save"
  too_large      | "too large by itself"
  no_room        | "doesn't fit beside the chosen groups"
}

// The traffic that counts as saved when a file moves, in README.md's words.
pub spec fn scratch_bytes(file: File) -> Int {
  claim result >= 0

  if file.gone_at is none or file.is_in_memory { return 0 }
  file.usage.bytes_written + file.usage.bytes_read + min(file.usage.bytes_mapped, file.largest_size)
}

// The traffic that would be saved if this file were in memory.
fn file_saving(file: File) -> Int {
  claim result == scratch_bytes(file)
  claim if file.gone_at is none { result == 0 }

  if file.outlives_job() or file.is_in_memory { 0 } else { file.traffic() }
}

pub fn scratch_traffic(group: Group) -> Int {
  claim result == group.files.sum(file => scratch_bytes(file))

  group.files.sum(file => file_saving(file))
}

// Neither another group's file nor what arrives from another folder is in this one's peak, so even
// with `:may_move` there'd be no room for it.
fn is_held_back(group: Group, mixed: MixedGroups) -> Bool {
  group.handles_others_work
    or group.gets_arrivals
    or (mixed is :stay and group.files.any(file => file.outlives_job()))
}

// What the student has to plan for.
pub data Setup { memory: ByteCount, at_once: AtOnce, mixed: MixedGroups }

// One run's own peak and saving, for the groups that move.
pub data Share { peak: Int, saving: Int }

// The plan's choices are about these groups. `shares` has one for each run.
pub data Advice { groups: List<Group>, plan: Plan, shares: List<Share> }
  where plan.chosen.size == groups.size

// The programs and folders that the student is told to redirect.
pub spec fn Advice.moved(self) -> [Origin] { chosen_origins(@groups, @plan.chosen) }

// The memory that's needed after these events, if these origins are moved. Each file appears once
// in the sum.
pub spec fn memory_needed(files: [File], moved: [Origin], events: [Event]) -> Int {
  range_list(0, files.size)
    .sum(file => if moved.has(files[file].origin) { memory_after(events, file) } else { 0 })
}

pub spec fn fits(history: History, moved: [Origin], memory: Int) -> Bool {
  every count in 0..=history.events.size {
    memory_needed(history.files, moved, history.events[..count]) <= memory
  }
}

// How many events each run has had. It's a spec type so that the counts have no limit.
pub spec data Timing { counts: List<Int> }

// Whether the runs could be this far through their events at the same time. One that has had none
// hasn't started, and one that has had them all has finished.
pub spec fn is_timing(runs: [History], at_once: Int, counts: [Int]) -> Bool {
  counts.size == runs.size
    and (every run, count in counts { 0 <= count <= runs[run].events.size })
    and range_list(0, runs.size).count(run => 0 < counts[run] < runs[run].events.size) <= at_once
}

pub spec fn memory_needed_by_all(runs: [History], moved: [Origin], counts: [Int]) -> Int {
  range_list(0, runs.size)
    .sum(run => memory_needed(runs[run].files, moved, runs[run].events[..counts[run]]))
}

pub spec fn always_fits(runs: [History], at_once: Int, moved: [Origin], memory: Int) -> Bool {
  every timing: Timing {
    if is_timing(runs, at_once, timing.counts) {
      memory_needed_by_all(runs, moved, timing.counts) <= memory
    }
  }
}

pub spec fn moves_only_scratch(history: History, moved: [Origin]) -> Bool {
  every number, file in history.files {
    if moved.has(file.origin) { is_gone_after(history.events, number) }
  }
}

pub spec fn leaves_others_work(history: History, moved: [Origin]) -> Bool {
  every origin in moved {
    not handles_others_work(history.files, history.events, history.folders, origin)
  }
}

pub spec fn lets_nothing_arrive(history: History, moved: [Origin]) -> Bool {
  every origin in moved { not gets_arrivals(history.events, history.folders, origin) }
}

pub spec fn traffic_saved(files: [File], moved: [Origin]) -> Int {
  files.sum(file => if moved.has(file.origin) { scratch_bytes(file) } else { 0 })
}

// Whether the student could be told to move these origins.
pub spec fn is_allowed(runs: [History], setup: Setup, moved: [Origin]) -> Bool {
  always_fits(runs, setup.at_once, moved, setup.memory) and every run in runs {
    leaves_others_work(run, moved)
      and lets_nothing_arrive(run, moved)
      and (setup.mixed is :may_move or moves_only_scratch(run, moved))
  }
}

pub spec fn is_share(run: History, moved: [Origin], share: Share) -> Bool {
  fits(run, moved, share.peak)
    and not fits(run, moved, share.peak - 1)
    and share.saving == traffic_saved(run.files, moved)
}

// Whether each file that's made in or below this folder moves just if the folder's group does.
pub spec fn moves_as_one(run: History, moved: [Origin], whole: Text) -> Bool {
  every event in run.events {
    if event is :made(made) and is_in_or_below(made.origin.folder, whole) {
      run.files.get(made.file) is some(file)
        and moved.has(file.origin) == moved.has(whole_group(whole))
    }
  }
}

// Whether any program makes or handles a file that's never gone, in or below this folder.
pub spec fn has_lasting_work_in(events: [Event], whole: Text) -> Bool {
  any event in events {
    match event {
      :made(made) =>
        is_in_or_below(made.origin.folder, whole) and not is_gone_after(events, made.file)
      :handled(handled) =>
        is_in_or_below(handled.by.folder, whole) and not is_gone_after(events, handled.file)
      else => false
    }
  }
}

// Whether any program renames or links something from outside this folder, to it or below it.
pub spec fn has_arrivals_in(events: [Event], whole: Text) -> Bool {
  any event in events {
    event is :arrived(arrived)
      and arrived.by.program != whole_group(whole).program  // No real program has that name.
      and not is_in_or_below(arrived.from, whole)
      and (is_in_or_below(arrived.by.folder, whole) or arrived.as_folder == whole)
  }
}

pub fn advise(runs: [History], setup: Setup) -> Advice {
  claim always_fits(runs, setup.at_once, result.moved(), result.plan.peak)
  claim not always_fits(runs, setup.at_once, result.moved(), result.plan.peak - 1)
  claim result.plan.peak <= setup.memory
  claim every run in runs {
    if setup.mixed is :stay { moves_only_scratch(run, result.moved()) }
  }

  claim every run in runs { leaves_others_work(run, result.moved()) }
  claim every run in runs { lets_nothing_arrive(run, result.moved()) }
  claim result.plan.saving == traffic_saved(all_files(runs), result.moved())
  claim result.shares.size == runs.size
    and every number, run in runs { is_share(run, result.moved(), result.shares[number]) }

  claim are_sorted_into(all_files(runs), result.groups)
  claim every run in runs {
    if run.folders.whole is some(whole) { moves_as_one(run, result.moved(), whole) }
  }

  // Pointing every program at memory, as with TMPDIR, loses nobody's work.
  claim every run in runs {
    if setup.mixed is :stay
        and run.folders.whole is some(whole)
        and has_lasting_work_in(run.events, whole) {
      not result.moved().has(whole_group(whole))
    }
  }

  // Nor does it let in anything that the plan left no room for.
  claim every run in runs {
    if run.folders.whole is some(whole) and has_arrivals_in(run.events, whole) {
      not result.moved().has(whole_group(whole))
    }
  }

  // Redirecting a program's folder puts no lasting work in memory, whoever's it is.
  claim every run in runs {
    every event in run.events {
      if setup.mixed is :stay and event is :handled(handled) {
        every origin in result.moved() {
          not handles_lasting_file(run.events, run.folders, origin, handled)
        }
      }
    }
  }

  // Nor does it if the lasting work is an input that's renamed over one of the program's files.
  claim every run in runs {
    every event in run.events {
      if event is :supplanted(supplanted) {
        not result.moved().has(group_after(run.events, run.folders, supplanted.origin))
      }
    }
  }

  // A plan that isn't known to be the best still saves as much as any one group could.
  claim every origin: Origin {
    if is_allowed(runs, setup, [origin]) {
      traffic_saved(all_files(runs), [origin]) <= result.plan.saving
    }
  }

  claim if result.plan.is_best {
    every other: List<Origin> {
      if is_allowed(runs, setup, other) {
        traffic_saved(all_files(runs), other) <= result.plan.saving
      }
    }
  }

  grouping = groups.group_files(runs, setup.at_once)
  plan = choose(grouping, setup.memory, setup.mixed)
  spec moved = chosen_origins(grouping.groups, plan.chosen)
  proof chosen_means_moved(grouping.groups, plan.chosen)
  proof fit_carries_over(runs, grouping.queue, plan.chosen, moved, plan.peak)
  proof if always_fits(runs, setup.at_once, moved, plan.peak - 1) {
    fit_carries_back(runs, grouping.queue, plan.chosen, moved, plan.peak - 1)
  }

  proof if setup.mixed is :stay { scratch_carries_over(runs, grouping, plan.chosen, moved) }
  proof same_saving(all_files(runs), grouping.groups, plan.chosen, moved)
  prove every other: List<Origin> {
    if is_allowed(runs, setup, other) {
      may_choose(grouping, choice_of(grouping.groups, other), setup.memory, setup.mixed)
        and picked_sum(group_savings(grouping.groups), choice_of(grouping.groups, other))
          == traffic_saved(all_files(runs), other)
    }
  } by {
    rival_carries_over(runs, setup, grouping, other)
  }

  prove every origin: Origin {
    if is_allowed(runs, setup, [origin]) { traffic_saved(all_files(runs), [origin]) <= plan.saving }
  } by {
    rival_carries_over(runs, setup, grouping, [origin])
    single_carries_over(grouping, origin, setup.memory, setup.mixed, plan.saving)
  }

  shares = List.filled_by(runs.size, at => share_of(runs[at], grouping.queue.runs[at], plan.chosen))
  Advice { groups: grouping.groups, plan, shares }
}

fn share_of(run: History, timeline: Timeline, chosen: [Bool]) -> Share {
  claim every moved: List<Origin> {
    if is_same_choice(run, timeline, chosen, moved) { is_share(run, moved, result) }
  }

  savings = List.filled_by(run.files.size, at => {
    if chosen[timeline.group_of[at]] { file_saving(run.files[at]) } else { 0 }
  })

  peak = timeline.peak(chosen)
  prove every moved: List<Origin> {
    if is_same_choice(run, timeline, chosen, moved) {
      fits(run, moved, peak.bytes) and not fits(run, moved, peak.bytes - 1)
    }
  } by {
    run_fit_carries_over(run, timeline, chosen, moved, peak.bytes)
    same_need(run, timeline, chosen, moved, count_at(run.events, peak.moment))
  }

  Share { peak: peak.bytes, saving: savings.sum() }
}

// With the ledger's claims, this shows that a choice which fits the recording also fits every size
// that the ledger saw, including those that it never wrote.
pub proof fn fits_all_that_was_seen(
  history: History,
  written: [Event],
  seen: [Event],
  moved: [Origin],
  memory: Int,
) {
  require history.events.first() is some(:started(_)), written.is_prefix_of(history.events[1..])
  require has_every_peak(written, seen), fits(history, moved, memory)
  claim every count in 0..=seen.size {
    memory_needed(history.files, moved, seen[..count]) <= memory
  }

  prove every count in 0..=seen.size {
    memory_needed(history.files, moved, seen[..count]) <= memory
  } by {
    prove every recorded in 0..=written.size {
      if is_within(seen[..count], written[..recorded]) {
        memory_needed(history.files, moved, seen[..count]) <= memory
      }
    } by {
      start_changes_no_size(history.events[0], written[..recorded])
      smaller_files_need_less(history.files, moved, seen[..count], history.events[..recorded + 1])
    }
  }
}

fn choose(grouping: Grouping, memory: ByteCount, mixed: MixedGroups) -> Plan {
  claim result.chosen.size == grouping.groups.size
  claim grouping.queue.needs(result.chosen, result.peak)
  claim result.peak <= memory
  claim result.saving == picked_sum(group_savings(grouping.groups), result.chosen)

  // Nobody's output is sent to a folder that a restart empties, unless they ask for that.
  claim every number, group in grouping.groups {
    if result.chosen[number] and mixed is :stay {
      every file in group.files { file.gone_at is not none }
    }
  }

  claim every number, group in grouping.groups {
    if group.handles_others_work or group.gets_arrivals { not result.chosen[number] }
  }

  claim beats_each_group(grouping, memory, mixed, result.saving)
  claim if result.is_best {
    every other: List<Bool> {
      if may_choose(grouping, other, memory, mixed) {
        picked_sum(group_savings(grouping.groups), other) <= result.saving
      }
    }
  }

  savings = grouping.groups.map(group => if is_held_back(group, mixed) {
    0
  } else {
    scratch_traffic(group)
  })

  prove every other: List<Bool> {
    if may_choose(grouping, other, memory, mixed) {
      picked_sum(group_savings(grouping.groups), other) == picked_sum(savings, other)
    }
  }

  planner.plan(grouping.queue, savings, memory)
}

// Explains why a group that wasn't chosen stays where it is.
pub fn reason_to_stay(group: Group, memory: ByteCount, mixed: MixedGroups) -> Reason {
  if group.files.all(file => file.outlives_job()) { return :outlives_job }
  if group.handles_others_work { return :others_work }
  if group.gets_arrivals { return :arrivals }
  if group.files.all(file => file.is_in_memory) { return :in_memory }
  if scratch_traffic(group) == 0 { return :no_traffic }
  if is_held_back(group, mixed) { return :mixed }
  if group.peak > memory { :too_large } else { :no_room }
}
