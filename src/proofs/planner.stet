// Why the best pick among the candidates is the best choice among all of the groups.
part of planner

spec fn is_worth_moving(queue: Queue, savings: [Int], memory: Int, group: Int) -> Bool {
  (savings.get(group) else 0) > 0 and queue.fits(queue.only(group), memory)
}

spec fn are_candidates(queue: Queue, savings: [Int], memory: Int, groups: [Int]) -> Bool {
  savings.size == queue.group_count
    and groups
      == range_list(0, savings.size).filter(group => is_worth_moving(queue, savings, memory, group))
}

// Whether the plan's peak and saving are those of its choice.
spec fn is_measured(queue: Queue, savings: [Int], plan: Plan) -> Bool {
  queue.needs(plan.chosen, plan.peak) and plan.saving == picked_sum(savings, plan.chosen)
}

// The part of a choice that's about these groups.
spec fn among(groups: [Int], chosen: [Bool]) -> [Bool] {
  groups.map(group => chosen.get(group) == true)
}

spec fn spaces(timeline: Timeline, moment: Int) -> [Int] {
  range_list(0, timeline.group_count).map(group => timeline.group_space(group, moment))
}

// Adding up group by group gives what adding up file by file does.
proof fn groups_add_up(timeline: Timeline, chosen: [Bool], moment: Int) {
  require chosen.size == timeline.group_count, 0 <= moment <= timeline.changes.size
  claim picked_sum(spaces(timeline, moment), chosen) == timeline.used(chosen, moment)
  decreases moment

  if moment == 0 {
    prove every space in spaces(timeline, 0) { space == 0 }
  } else {
    groups_add_up(timeline, chosen, moment - 1)
    own = timeline.group_of[timeline.changes[moment - 1].file]
    (before, after) = (spaces(timeline, moment - 1), spaces(timeline, moment))
    prove every group in 0..chosen.size {
      after[group] - before[group] == if group == own { timeline.growth_at(moment - 1) } else { 0 }
    } by {
      one_group_grows(timeline, group, moment - 1)
    }

    choice_grows(timeline, chosen, moment - 1)
    sum_differs_at(
      range_list(0, chosen.size),
      own,
      group => if chosen.get(group) == true { before[group] } else { 0 },
      group => if chosen.get(group) == true { after[group] } else { 0 },
    )
  }
}

spec fn queue_spaces(queue: Queue, moments: [Int]) -> [Int] {
  range_list(0, queue.group_count).map(group => queue.group_space(group, moments))
}

spec fn chosen_space(queue: Queue, chosen: [Bool], moments: [Int], run: Int, group: Int) -> Int {
  timeline = queue.runs.get(run) else return 0
  if chosen.get(group) == true { timeline.group_space(group, moments.get(run) else 0) } else { 0 }
}

// Adding up group by group gives what adding up run by run does.
proof fn runs_add_up(queue: Queue, chosen: [Bool], moments: [Int]) {
  require chosen.size == queue.group_count, queue.may_be_at(moments)
  claim picked_sum(queue_spaces(queue, moments), chosen) == queue.used(chosen, moments)

  (runs, groups) = (range_list(0, queue.runs.size), range_list(0, queue.group_count))
  prove every run in runs {
    queue.used_in(run, chosen, moments)
      == groups.sum(group => chosen_space(queue, chosen, moments, run, group))
  } by {
    groups_add_up(queue.runs[run], chosen, moments[run])
  }

  amounts = queue_spaces(queue, moments)
  prove every group in groups {
    (if chosen.get(group) == true { amounts[group] } else { 0 })
      == runs.sum(run => chosen_space(queue, chosen, moments, run, group))
  } by {
    cases chosen[group]
  }

  sum_by_rows_or_columns(
    runs,
    groups,
    (run, group) => chosen_space(queue, chosen, moments, run, group),
    run => queue.used_in(run, chosen, moments),
    group => if chosen.get(group) == true { amounts.get(group) else 0 } else { 0 },
  )
}

proof fn sum_among(groups: [Int], amounts: [Int], chosen: [Bool]) {
  require every group in groups { 0 <= group < amounts.size }
  claim picked_sum(groups.map(group => amounts[group]), among(groups, chosen))
    == groups.sum(group => if chosen.get(group) == true { amounts[group] } else { 0 })
}

// This is a lemma of its own because it takes a far longer search beside the queue's other sums.
proof fn candidates_are_a_part(
  queue: Queue,
  savings: [Int],
  memory: Int,
  groups: [Int],
  amounts: [Int],
  chosen: [Bool],
) {
  require are_candidates(queue, savings, memory, groups), amounts.size == savings.size
  require every amount in amounts { amount >= 0 }
  claim groups.sum(group => if chosen.get(group) == true { amounts[group] } else { 0 })
    <= picked_sum(amounts, chosen)
}

proof fn candidates_fit(
  queue: Queue,
  savings: [Int],
  memory: Int,
  groups: [Int],
  chosen: [Bool],
  moments: [Int],
) {
  require are_candidates(queue, savings, memory, groups), queue.fits(chosen, memory)
  require queue.may_be_at(moments)
  claim picked_sum(groups.map(group => queue.group_space(group, moments)), among(groups, chosen))
    <= memory

  amounts = queue_spaces(queue, moments)
  runs_add_up(queue, chosen, moments)
  candidates_are_a_part(queue, savings, memory, groups, amounts, chosen)

  // A pick among the candidates adds up to that same part.
  sum_among(groups, amounts, chosen)
  prove groups.map(group => queue.group_space(group, moments))
    == groups.map(group => amounts[group])
}

proof fn candidates_have_the_saving(
  queue: Queue,
  savings: [Int],
  memory: Int,
  groups: [Int],
  chosen: [Bool],
) {
  require are_candidates(queue, savings, memory, groups), queue.fits(chosen, memory)
  claim picked_sum(savings, chosen)
    <= picked_sum(groups.map(group => savings[group]), among(groups, chosen))

  sum_among(groups, savings, chosen)
  prove every group, is_chosen in chosen {
    if is_chosen { queue.fits(queue.only(group), memory) }
  } by {
    // Without this, the proof takes a far longer search.
    part_fits(queue, chosen, group, memory)
  }
}

pub proof fn saves_alone(savings: [Int], chosen: [Bool], group: Int) {
  require chosen.size == savings.size, 0 <= group < chosen.size
  require every number, is_chosen in chosen { is_chosen == (number == group) }
  claim picked_sum(savings, chosen) == savings[group]

  sum_differs_at(
    range_list(0, savings.size),
    group,
    number => if chosen.get(number) == true { savings[number] } else { 0 },
    _ => 0,
  )
}
