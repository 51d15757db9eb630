// Carries what's proved of groups and the timeline over to files and the recording's events.
part of advice

spec fn chosen_origins(groups: [Group], chosen: [Bool]) -> [Origin] {
  range_list(0, groups.size)
    .filter(number => chosen.get(number) == true)
    .map(number => groups[number].origin)
}

proof fn chosen_means_moved(groups: [Group], chosen: [Bool]) {
  require chosen.size == groups.size, has_one_for_each_origin(groups)
  claim every number, group in groups {
    chosen_origins(groups, chosen).has(group.origin) == chosen[number]
  }
}

// Whether a choice among the timeline's groups moves the same files as these origins do.
spec fn is_same_choice(
  history: History,
  timeline: Timeline,
  chosen: [Bool],
  moved: [Origin],
) -> Bool {
  timeline.changes == history.changes
    and timeline.group_of.size == history.files.size
    and chosen.size == timeline.group_count
    and every number, file in history.files {
      chosen[timeline.group_of[number]] == moved.has(file.origin)
    }
}

proof fn same_need(
  history: History,
  timeline: Timeline,
  chosen: [Bool],
  moved: [Origin],
  count: Int,
) {
  require is_same_choice(history, timeline, chosen, moved), 0 <= count <= history.events.size
  claim 0 <= moment_after(history.events[..count]) <= timeline.changes.size
  claim memory_needed(history.files, moved, history.events[..count])
    == timeline.used(chosen, moment_after(history.events[..count]))
}

proof fn fit_carries_over(
  history: History,
  timeline: Timeline,
  chosen: [Bool],
  moved: [Origin],
  memory: Int,
) {
  require is_same_choice(history, timeline, chosen, moved)
  require every moment in 0..=timeline.changes.size { timeline.used(chosen, moment) <= memory }
  claim fits(history, moved, memory)

  prove every count in 0..=history.events.size {
    memory_needed(history.files, moved, history.events[..count]) <= memory
  } by {
    same_need(history, timeline, chosen, moved, count)
  }
}

spec fn group_savings(groups: [Group]) -> [Int] {
  groups.map(group => group.files.sum(file => scratch_bytes(file)))
}

spec fn origin_savings(files: [File], groups: [Group]) -> [Int] {
  groups.map(group => files.sum(file => if file.origin == group.origin {
    scratch_bytes(file)
  } else {
    0
  }))
}

// Adding up file by file gives what adding up group by group does.
proof fn same_saving(files: [File], groups: [Group], chosen: [Bool], moved: [Origin]) {
  require has_one_for_each_origin(groups), chosen.size == groups.size
  require every number, group in groups { moved.has(group.origin) == chosen[number] }
  require every file in files {
    any group in groups { group.origin == file.origin }
  }

  require every group in groups {
    group.files == files.filter(file => file.origin == group.origin)
  }

  claim picked_sum(group_savings(groups), chosen) == traffic_saved(files, moved)

  prove every number, group in groups {
    group_savings(groups)[number] == origin_savings(files, groups)[number]
  } by {
    filter_sum(files, file => file.origin == group.origin, file => scratch_bytes(file))
  }

  same_saving_by_origin(files, groups, chosen, moved)
}

proof fn same_saving_by_origin(files: [File], groups: [Group], chosen: [Bool], moved: [Origin]) {
  require has_one_for_each_origin(groups), chosen.size == groups.size
  require every number, group in groups { moved.has(group.origin) == chosen[number] }
  require every file in files {
    any group in groups { group.origin == file.origin }
  }

  claim picked_sum(origin_savings(files, groups), chosen) == traffic_saved(files, moved)

  if files.last() is some(last)
      and groups.find_where(group => group.origin == last.origin) is some(own) {
    earlier = files[..files.size - 1]
    same_saving_by_origin(earlier, groups, chosen, moved)
    (before, after) = (origin_savings(earlier, groups), origin_savings(files, groups))

    sum_differs_at(
      range_list(0, groups.size),
      own,
      group => if chosen.get(group) == true { before[group] } else { 0 },
      group => if chosen.get(group) == true { after[group] } else { 0 },
    )
  }
}

spec fn choice_of(groups: [Group], moved: [Origin]) -> [Bool] {
  groups.map(group => moved.has(group.origin))
}

spec fn may_choose(grouping: Grouping, chosen: [Bool], memory: Int, mixed: MixedGroups) -> Bool {
  grouping.timeline.fits(chosen, memory) and every number, group in grouping.groups {
    if chosen[number] { may_move(group, mixed) }
  }
}

spec fn may_move(group: Group, mixed: MixedGroups) -> Bool {
  not group.handles_others_work
    and (mixed is :may_move or every file in group.files { file.gone_at is not none })
}

// The timeline has no moments but those of the events.
proof fn moment_is_recorded(events: [Event], moment: Int) {
  require 0 <= moment <= moment_after(events)
  claim any count in 0..=events.size { moment_after(events[..count]) == moment }
  decreases events.size

  if moment < moment_after(events) { moment_is_recorded(events[..events.size - 1], moment) }
}

// Any origins that could be moved are a choice that the planner had, with the same saving.
proof fn rival_carries_over(
  history: History,
  grouping: Grouping,
  moved: [Origin],
  memory: Int,
  mixed: MixedGroups,
) {
  require is_allowed(history, moved, memory, mixed), has_one_for_each_origin(grouping.groups)
  require grouping.timeline.changes == history.changes
  require grouping.timeline.group_of.size == history.files.size
  require every at, file in history.files {
    grouping.groups[grouping.timeline.group_of[at]].origin == file.origin
  }

  require every group in grouping.groups {
    group.files == history.files.filter(file => file.origin == group.origin)
  }

  require every group in grouping.groups {
    group.handles_others_work == history.handling_others_work.has(group.origin)
  }

  spec chosen = choice_of(grouping.groups, moved)
  claim may_choose(grouping, chosen, memory, mixed)
  claim picked_sum(group_savings(grouping.groups), chosen) == traffic_saved(history.files, moved)

  timeline = grouping.timeline
  same_saving(history.files, grouping.groups, chosen, moved)
  prove every moment in 0..=timeline.changes.size { timeline.used(chosen, moment) <= memory } by {
    moment_is_recorded(history.events, moment)
    prove every count in 0..=history.events.size {
      timeline.used(chosen, moment_after(history.events[..count])) <= memory
    } by {
      same_need(history, timeline, chosen, moved, count)
    }
  }
}

spec fn beats_each_group(grouping: Grouping, memory: Int, mixed: MixedGroups, saving: Int) -> Bool {
  saving >= 0 and every number, group in grouping.groups {
    if grouping.timeline.fits_alone(number, memory) and may_move(group, mixed) {
      group_savings(grouping.groups)[number] <= saving
    }
  }
}

proof fn single_carries_over(
  grouping: Grouping,
  origin: Origin,
  memory: Int,
  mixed: MixedGroups,
  saving: Int,
) {
  spec chosen = choice_of(grouping.groups, [origin])

  require has_one_for_each_origin(grouping.groups), may_choose(grouping, chosen, memory, mixed)
  require beats_each_group(grouping, memory, mixed, saving)

  claim picked_sum(group_savings(grouping.groups), chosen) <= saving

  if grouping.groups.find_where(group => group.origin == origin) is some(number) {
    moves_alone(grouping.timeline, group_savings(grouping.groups), chosen, number)
  }
}

proof fn start_changes_no_size(start: Event, events: [Event]) {
  require start is :started(_)
  claim every file: Size {
    size_after([start] + events, file) == size_after(events, file)
  }

  if not events.is_empty() { start_changes_no_size(start, events[..events.size - 1]) }
}

proof fn smaller_files_need_less(files: [File], moved: [Origin], events: [Event], others: [Event]) {
  require is_within(events, others), files.size <= 1 << 48
  claim memory_needed(files, moved, events) <= memory_needed(files, moved, others)
}
