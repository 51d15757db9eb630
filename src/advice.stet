// Decides which groups may move into memory, which of those should, and why the rest stay.
import ./groups {
  Group, Grouping, all_files, are_groups_of, are_sorted_into, has_one_for_each_origin,
}
import ./history { History, gets_arrivals, handles_others_work }
import ./knapsack { picked_sum }
import ./planner { Plan, saves_alone }
import ./queue { AtOnce, Queue }
import ./reading { File, moment_after }
import ./recording {
  Event, Origin, group_after, handles_lasting_file, has_every_peak, is_gone_after, is_in_or_below,
  is_within, memory_after, size_after, whole_group,
}
import ./timeline { ByteCount, Timeline }

part promises, proofs/advice

// What to do with a group that has both scratch files and files that outlive the job.
pub type MixedGroups = stay | may_move

pub table Reason | text: Str {
  outlives_job   | "its files outlive the job"
  others_work    | "it handles another group's lasting work"
  arrivals       | "files arrive from another folder"
  mixed          | "some of its files outlive the job (see --mixed)"
  in_memory      | "already in memory"
  no_traffic     | "no traffic to save"
  too_large      | "too large by itself"
  no_room        | "doesn't fit beside the chosen groups"
}

// What the student has to plan for.
pub data Setup { memory: ByteCount, at_once: AtOnce, mixed: MixedGroups }

// One run's own peak and saving, for the groups that move.
pub data Share { peak: Int, saving: Int }

// The plan's choices are about these groups. `shares` has one for each run.
pub data Advice { groups: List<Group>, plan: Plan, shares: List<Share> }
  where plan.chosen.size == groups.size

// Each heading below is one of the proved rules in README.md. src/promises.stet has their terms.
pub fn advise(runs: [History], setup: Setup) -> Advice {
  // It fits.
  claim always_fits(runs, setup.at_once, result.moved(), result.plan.peak)
  claim not always_fits(runs, setup.at_once, result.moved(), result.plan.peak - 1)
  claim result.plan.peak <= setup.memory

  // Lasting work stays. These two hold even with --mixed.
  claim every run in runs { leaves_others_work(run, result.moved()) }
  claim every run in runs { moves_nothing_supplanted(run, result.moved()) }

  // These three hold without it. By the last, pointing every program at memory loses nobody's work.
  claim every run in runs {
    if setup.mixed is :stay { moves_only_scratch(run, result.moved()) }
  }

  claim every run in runs {
    if setup.mixed is :stay { moves_no_handler(run, result.moved()) }
  }

  claim every run in runs {
    if setup.mixed is :stay
        and run.folders.whole is some(whole)
        and has_lasting_work_in(run.events, whole) {
      not result.moved().has(whole_group(whole))
    }
  }

  // Nothing arrives.
  claim every run in runs { lets_nothing_arrive(run, result.moved()) }
  claim every run in runs {
    if run.folders.whole is some(whole) and has_arrivals_in(run.events, whole) {
      not result.moved().has(whole_group(whole))
    }
  }

  // Each file is in one group.
  claim are_sorted_into(all_files(runs), result.groups)
  claim every run in runs {
    if run.folders.whole is some(whole) { moves_as_one(run, result.moved(), whole) }
  }

  // The figures are exact.
  claim result.plan.saving == traffic_saved(all_files(runs), result.moved())
  claim result.shares.size == runs.size
    and every number, run in runs { is_share(run, result.moved(), result.shares[number]) }

  // It saves the most, or else as much as any one group could.
  claim if result.plan.is_best {
    every other: List<Origin> {
      if is_allowed(runs, setup, other) {
        traffic_saved(all_files(runs), other) <= result.plan.saving
      }
    }
  }

  claim every origin: Origin {
    if is_allowed(runs, setup, [origin]) {
      traffic_saved(all_files(runs), [origin]) <= result.plan.saving
    }
  }

  grouping = groups.group_files(runs, setup.at_once)
  plan = choose(grouping, setup.memory, setup.mixed)
  spec moved = chosen_origins(grouping.groups, plan.chosen)
  proof chosen_means_moved(grouping.groups, plan.chosen)
  proof fit_carries_over(runs, grouping.queue, plan.chosen, moved, plan.peak)
  proof if always_fits(runs, setup.at_once, moved, plan.peak - 1) {
    fit_carries_back(runs, grouping.queue, plan.chosen, moved, plan.peak - 1)
  }

  proof if setup.mixed is :stay { scratch_carries_over(runs, grouping, plan.chosen, moved) }
  proof same_saving(all_files(runs), grouping.groups, plan.chosen, moved)
  prove every other: List<Origin> {
    if is_allowed(runs, setup, other) {
      may_choose(grouping, choice_of(grouping.groups, other), setup.memory, setup.mixed)
        and picked_sum(group_savings(grouping.groups), choice_of(grouping.groups, other))
          == traffic_saved(all_files(runs), other)
    }
  } by {
    rival_carries_over(runs, setup, grouping, other)
  }

  prove every origin: Origin {
    if is_allowed(runs, setup, [origin]) { traffic_saved(all_files(runs), [origin]) <= plan.saving }
  } by {
    rival_carries_over(runs, setup, grouping, [origin])
    single_carries_over(grouping, origin, setup.memory, setup.mixed, plan.saving)
  }

  shares = List.filled_by(runs.size, at => share_of(runs[at], grouping.queue.runs[at], plan.chosen))
  Advice { groups: grouping.groups, plan, shares }
}

fn share_of(run: History, timeline: Timeline, chosen: [Bool]) -> Share {
  claim every moved: List<Origin> {
    if is_same_choice(run, timeline, chosen, moved) { is_share(run, moved, result) }
  }

  savings = List.filled_by(run.files.size, at => {
    if chosen[timeline.group_of[at]] { file_saving(run.files[at]) } else { 0 }
  })

  peak = timeline.peak(chosen)
  prove every moved: List<Origin> {
    if is_same_choice(run, timeline, chosen, moved) {
      fits(run, moved, peak.bytes) and not fits(run, moved, peak.bytes - 1)
    }
  } by {
    run_fit_carries_over(run, timeline, chosen, moved, peak.bytes)
    same_need(run, timeline, chosen, moved, count_at(run.events, peak.moment))
  }

  Share { peak: peak.bytes, saving: savings.sum() }
}

fn choose(grouping: Grouping, memory: ByteCount, mixed: MixedGroups) -> Plan {
  claim result.chosen.size == grouping.groups.size
  claim grouping.queue.needs(result.chosen, result.peak)
  claim result.peak <= memory
  claim result.saving == picked_sum(group_savings(grouping.groups), result.chosen)

  // Nobody's output is sent to a folder that a restart empties, unless they ask for that.
  claim every number, group in grouping.groups {
    if result.chosen[number] and mixed is :stay {
      every file in group.files { file.gone_at is not none }
    }
  }

  claim every number, group in grouping.groups {
    if group.handles_others_work or group.gets_arrivals { not result.chosen[number] }
  }

  claim beats_each_group(grouping, memory, mixed, result.saving)
  claim if result.is_best {
    every other: List<Bool> {
      if may_choose(grouping, other, memory, mixed) {
        picked_sum(group_savings(grouping.groups), other) <= result.saving
      }
    }
  }

  savings = grouping.groups.map(group => if is_held_back(group, mixed) {
    0
  } else {
    scratch_traffic(group)
  })

  prove every other: List<Bool> {
    if may_choose(grouping, other, memory, mixed) {
      picked_sum(group_savings(grouping.groups), other) == picked_sum(savings, other)
    }
  }

  planner.plan(grouping.queue, savings, memory)
}

// The traffic that would be saved if this file were in memory.
fn file_saving(file: File) -> Int {
  claim result == scratch_bytes(file)

  if file.outlives_job() or file.is_in_memory { 0 } else { file.traffic() }
}

pub fn scratch_traffic(group: Group) -> Int {
  claim result == group.files.sum(file => scratch_bytes(file))

  group.files.sum(file => file_saving(file))
}

// Neither another group's file nor what arrives from another folder is in this one's peak, so even
// with `:may_move` there'd be no room for it.
fn is_held_back(group: Group, mixed: MixedGroups) -> Bool {
  group.handles_others_work
    or group.gets_arrivals
    or (mixed is :stay and group.files.any(file => file.outlives_job()))
}

// Explains why a group that wasn't chosen stays where it is.
pub fn reason_to_stay(group: Group, memory: ByteCount, mixed: MixedGroups) -> Reason {
  if group.files.all(file => file.outlives_job()) { return :outlives_job }
  if group.handles_others_work { return :others_work }
  if group.gets_arrivals { return :arrivals }
  if group.files.all(file => file.is_in_memory) { return :in_memory }
  if scratch_traffic(group) == 0 { return :no_traffic }
  if is_held_back(group, mixed) { return :mixed }
  if group.peak > memory { :too_large } else { :no_room }
}
