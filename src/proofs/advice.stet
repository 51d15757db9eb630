// Carries what's proved of groups and the timeline over to files and the recording's events.
part of advice

spec fn chosen_origins(groups: [Group], chosen: [Bool]) -> [Origin] {
  range_list(0, groups.size)
    .filter(number => chosen.get(number) == true)
    .map(number => groups[number].origin)
}

proof fn chosen_means_moved(groups: [Group], chosen: [Bool]) {
  require chosen.size == groups.size, has_one_for_each_origin(groups)
  claim every number, group in groups {
    chosen_origins(groups, chosen).has(group.origin) == chosen[number]
  }
}

// Whether a choice among the timeline's groups moves the same files as these origins do.
spec fn is_same_choice(
  history: History,
  timeline: Timeline,
  chosen: [Bool],
  moved: [Origin],
) -> Bool {
  timeline.changes == history.changes
    and timeline.group_of.size == history.files.size
    and chosen.size == timeline.group_count
    and every number, file in history.files {
      chosen[timeline.group_of[number]] == moved.has(file.origin)
    }
}

proof fn same_need(
  history: History,
  timeline: Timeline,
  chosen: [Bool],
  moved: [Origin],
  count: Int,
) {
  require is_same_choice(history, timeline, chosen, moved), 0 <= count <= history.events.size
  claim 0 <= moment_after(history.events[..count]) <= timeline.changes.size
  claim memory_needed(history.files, moved, history.events[..count])
    == timeline.used(chosen, moment_after(history.events[..count]))
}

proof fn run_fit_carries_over(
  history: History,
  timeline: Timeline,
  chosen: [Bool],
  moved: [Origin],
  memory: Int,
) {
  require is_same_choice(history, timeline, chosen, moved)
  require every moment in 0..=timeline.changes.size { timeline.used(chosen, moment) <= memory }
  claim fits(history, moved, memory)

  prove every count in 0..=history.events.size {
    memory_needed(history.files, moved, history.events[..count]) <= memory
  } by {
    same_need(history, timeline, chosen, moved, count)
  }
}

spec fn moments_after(runs: [History], counts: [Int]) -> [Int] {
  range_list(0, runs.size).map(run => moment_after(runs[run].events[..counts[run]]))
}

// Whether a choice among the groups moves the same files in every run as these origins do.
spec fn moves_the_same(runs: [History], queue: Queue, chosen: [Bool], moved: [Origin]) -> Bool {
  queue.runs.size == runs.size
    and every number, run in runs { is_same_choice(run, queue.runs[number], chosen, moved) }
}

proof fn same_need_of_all(
  runs: [History],
  queue: Queue,
  chosen: [Bool],
  moved: [Origin],
  counts: [Int],
) {
  require moves_the_same(runs, queue, chosen, moved), is_timing(runs, queue.at_once, counts)
  claim queue.may_be_at(moments_after(runs, counts))
  claim memory_needed_by_all(runs, moved, counts) == queue.used(chosen, moments_after(runs, counts))

  moments = moments_after(runs, counts)
  prove every number, run in runs {
    0 <= moments[number] <= queue.runs[number].changes.size
      and memory_needed(run.files, moved, run.events[..counts[number]])
        == queue.runs[number].used(chosen, moments[number])
  } by {
    same_need(run, queue.runs[number], chosen, moved, counts[number])
  }
}

proof fn fit_carries_over(
  runs: [History],
  queue: Queue,
  chosen: [Bool],
  moved: [Origin],
  memory: Int,
) {
  require moves_the_same(runs, queue, chosen, moved), queue.fits(chosen, memory)
  claim always_fits(runs, queue.at_once, moved, memory)

  prove every timing: Timing {
    if is_timing(runs, queue.at_once, timing.counts) {
      memory_needed_by_all(runs, moved, timing.counts) <= memory
    }
  } by {
    same_need_of_all(runs, queue, chosen, moved, timing.counts)
  }
}

spec fn group_savings(groups: [Group]) -> [Int] {
  groups.map(group => group.files.sum(file => scratch_bytes(file)))
}

spec fn origin_savings(files: [File], groups: [Group]) -> [Int] {
  groups.map(group => files.sum(file => if file.origin == group.origin {
    scratch_bytes(file)
  } else {
    0
  }))
}

// Adding up file by file gives what adding up group by group does.
proof fn same_saving(files: [File], groups: [Group], chosen: [Bool], moved: [Origin]) {
  require has_one_for_each_origin(groups), chosen.size == groups.size
  require every number, group in groups { moved.has(group.origin) == chosen[number] }
  require every file in files {
    any group in groups { group.origin == file.origin }
  }

  require every group in groups {
    group.files == files.filter(file => file.origin == group.origin)
  }

  claim picked_sum(group_savings(groups), chosen) == traffic_saved(files, moved)

  prove every number, group in groups {
    group_savings(groups)[number] == origin_savings(files, groups)[number]
  } by {
    filter_sum(files, file => file.origin == group.origin, file => scratch_bytes(file))
  }

  same_saving_by_origin(files, groups, chosen, moved)
}

proof fn same_saving_by_origin(files: [File], groups: [Group], chosen: [Bool], moved: [Origin]) {
  require has_one_for_each_origin(groups), chosen.size == groups.size
  require every number, group in groups { moved.has(group.origin) == chosen[number] }
  require every file in files {
    any group in groups { group.origin == file.origin }
  }

  claim picked_sum(origin_savings(files, groups), chosen) == traffic_saved(files, moved)

  if files.last() is some(last)
      and groups.find_where(group => group.origin == last.origin) is some(own) {
    earlier = files[..files.size - 1]
    same_saving_by_origin(earlier, groups, chosen, moved)
    (before, after) = (origin_savings(earlier, groups), origin_savings(files, groups))

    sum_differs_at(
      range_list(0, groups.size),
      own,
      group => if chosen.get(group) == true { before[group] } else { 0 },
      group => if chosen.get(group) == true { after[group] } else { 0 },
    )
  }
}

spec fn choice_of(groups: [Group], moved: [Origin]) -> [Bool] {
  groups.map(group => moved.has(group.origin))
}

spec fn may_choose(grouping: Grouping, chosen: [Bool], memory: Int, mixed: MixedGroups) -> Bool {
  grouping.queue.fits(chosen, memory) and every number, group in grouping.groups {
    if chosen[number] { may_move(group, mixed) }
  }
}

spec fn may_move(group: Group, mixed: MixedGroups) -> Bool {
  not group.handles_others_work
    and not group.gets_arrivals
    and (mixed is :may_move or every file in group.files { file.gone_at is not none })
}

// A file is in its group's list, whichever run it's from.
proof fn scratch_carries_over(
  runs: [History],
  grouping: Grouping,
  chosen: [Bool],
  moved: [Origin],
) {
  require grouping.is_of(runs), chosen.size == grouping.groups.size
  require every number, group in grouping.groups { moved.has(group.origin) == chosen[number] }
  require every number, group in grouping.groups {
    if chosen[number] {
      every file in group.files { file.gone_at is not none }
    }
  }

  claim every run in runs { moves_only_scratch(run, moved) }

  prove every run in runs {
    every file in run.files { all_files(runs).has(file) }
  }
}

// The timeline has no moments but those of the events. This is how many come before one.
spec fn count_at(events: [Event], moment: Int) -> Int {
  claim 0 <= result <= events.size
  claim if 0 <= moment <= moment_after(events) { moment_after(events[..result]) == moment }

  if moment <= 0 { return 0 }
  if moment >= moment_after(events) { return events.size }
  count_at(events[..events.size - 1], moment)
}

proof fn fit_carries_back(
  runs: [History],
  queue: Queue,
  chosen: [Bool],
  moved: [Origin],
  memory: Int,
) {
  require moves_the_same(runs, queue, chosen, moved), chosen.size == queue.group_count
  require always_fits(runs, queue.at_once, moved, memory)
  claim queue.fits(chosen, memory)

  prove every moments: List<Int> {
    if queue.may_be_at(moments) { queue.used(chosen, moments) <= memory }
  } by {
    counts = range_list(0, runs.size).map(run => count_at(runs[run].events, moments[run]))
    prove every number, run in runs { moment_after(run.events) == queue.runs[number].changes.size }
    prove every number, run in runs {
      if 0 < counts[number] < run.events.size {
        0 < moments[number] < queue.runs[number].changes.size
      }
    }

    same_need_of_all(runs, queue, chosen, moved, counts)
    prove moments_after(runs, counts) == moments
  }
}

// Any origins that could be moved are a choice that the planner had, with the same saving.
proof fn rival_carries_over(runs: [History], setup: Setup, grouping: Grouping, moved: [Origin]) {
  require is_allowed(runs, setup, moved), grouping.is_of(runs)
  require grouping.queue.at_once == setup.at_once

  spec chosen = choice_of(grouping.groups, moved)
  claim may_choose(grouping, chosen, setup.memory, setup.mixed)
  claim picked_sum(group_savings(grouping.groups), chosen) == traffic_saved(all_files(runs), moved)

  same_saving(all_files(runs), grouping.groups, chosen, moved)
  fit_carries_back(runs, grouping.queue, chosen, moved, setup.memory)
  prove every group in grouping.groups {
    if moved.has(group.origin) { not group.handles_others_work and not group.gets_arrivals }
  }

  prove every file in all_files(runs) {
    if setup.mixed is :stay and moved.has(file.origin) { file.gone_at is not none }
  }
}

spec fn beats_each_group(grouping: Grouping, memory: Int, mixed: MixedGroups, saving: Int) -> Bool {
  saving >= 0 and every number, group in grouping.groups {
    if grouping.queue.fits(grouping.queue.only(number), memory) and may_move(group, mixed) {
      group_savings(grouping.groups)[number] <= saving
    }
  }
}

proof fn single_carries_over(
  grouping: Grouping,
  origin: Origin,
  memory: Int,
  mixed: MixedGroups,
  saving: Int,
) {
  spec chosen = choice_of(grouping.groups, [origin])

  require has_one_for_each_origin(grouping.groups), may_choose(grouping, chosen, memory, mixed)
  require beats_each_group(grouping, memory, mixed, saving)

  claim picked_sum(group_savings(grouping.groups), chosen) <= saving

  if grouping.groups.find_where(group => group.origin == origin) is some(number) {
    saves_alone(group_savings(grouping.groups), chosen, number)
  }
}

// With the ledger's claims, this shows that a choice which fits the recording also fits every size
// that the ledger saw, including those that it never wrote.
pub proof fn fits_all_that_was_seen(
  history: History,
  written: [Event],
  seen: [Event],
  moved: [Origin],
  memory: Int,
) {
  require history.events.first() is some(:started(_)), written.is_prefix_of(history.events[1..])
  require has_every_peak(written, seen), fits(history, moved, memory)
  claim every count in 0..=seen.size {
    memory_needed(history.files, moved, seen[..count]) <= memory
  }

  prove every count in 0..=seen.size {
    memory_needed(history.files, moved, seen[..count]) <= memory
  } by {
    prove every recorded in 0..=written.size {
      if is_within(seen[..count], written[..recorded]) {
        memory_needed(history.files, moved, seen[..count]) <= memory
      }
    } by {
      start_changes_no_size(history.events[0], written[..recorded])
      smaller_files_need_less(history.files, moved, seen[..count], history.events[..recorded + 1])
    }
  }
}

proof fn start_changes_no_size(start: Event, events: [Event]) {
  require start is :started(_)
  claim every file: Size {
    size_after([start] + events, file) == size_after(events, file)
  }

  if not events.is_empty() { start_changes_no_size(start, events[..events.size - 1]) }
}

proof fn smaller_files_need_less(files: [File], moved: [Origin], events: [Event], others: [Event]) {
  require is_within(events, others), files.size <= 1 << 48
  claim memory_needed(files, moved, events) <= memory_needed(files, moved, others)
}
