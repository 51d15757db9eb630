// Carries what's proved of groups and the timeline over to files and the recording's events.
part of advice

spec fn chosen_origins(groups: [Group], chosen: [Bool]) -> [Origin] {
  range_list(0, groups.size)
    .filter(number => chosen.get(number) == true)
    .map(number => groups[number].origin)
}

proof fn chosen_means_moved(groups: [Group], chosen: [Bool]) {
  require chosen.size == groups.size, has_one_for_each_origin(groups)
  claim every number, group in groups {
    chosen_origins(groups, chosen).has(group.origin) == chosen[number]
  }
}

// Whether a choice among the timeline's groups moves the same files as these origins do.
spec fn is_same_choice(
  history: History,
  timeline: Timeline,
  chosen: [Bool],
  moved: [Origin],
) -> Bool {
  timeline.changes == history.changes
    and timeline.group_of.size == history.files.size
    and chosen.size == timeline.group_count
    and every number, file in history.files {
      chosen[timeline.group_of[number]] == moved.has(file.origin)
    }
}

proof fn same_need(
  history: History,
  timeline: Timeline,
  chosen: [Bool],
  moved: [Origin],
  count: Int,
) {
  require is_same_choice(history, timeline, chosen, moved), 0 <= count <= history.events.size
  claim 0 <= moment_after(history.events[..count]) <= timeline.changes.size
  claim memory_needed(history, moved, count)
    == timeline.used(chosen, moment_after(history.events[..count]))
}

proof fn fit_carries_over(
  history: History,
  timeline: Timeline,
  chosen: [Bool],
  moved: [Origin],
  memory: Int,
) {
  require is_same_choice(history, timeline, chosen, moved)
  require every moment in 0..=timeline.changes.size { timeline.used(chosen, moment) <= memory }
  claim fits(history, moved, memory)

  prove every count in 0..=history.events.size {
    memory_needed(history, moved, count) <= memory
  } by {
    same_need(history, timeline, chosen, moved, count)
  }
}
