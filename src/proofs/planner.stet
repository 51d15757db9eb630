// Why the best pick among the candidates is the best choice among all of the groups.
part of planner

spec fn is_worth_moving(timeline: Timeline, savings: [Int], memory: Int, group: Int) -> Bool {
  (savings.get(group) else 0) > 0 and timeline.fits_alone(group, memory)
}

spec fn are_candidates(timeline: Timeline, savings: [Int], memory: Int, groups: [Int]) -> Bool {
  savings.size == timeline.group_count
    and groups == range_list(0, savings.size)
      .filter(group => is_worth_moving(timeline, savings, memory, group))
}

// Whether the plan's peak and saving are those of its choice.
spec fn is_measured(timeline: Timeline, savings: [Int], plan: Plan) -> Bool {
  timeline.fits(plan.chosen, plan.peak)
    and plan.saving == picked_sum(savings, plan.chosen)
    and any moment in 0..=timeline.changes.size { timeline.used(plan.chosen, moment) == plan.peak }
}

// The part of a choice that's about these groups.
spec fn among(groups: [Int], chosen: [Bool]) -> [Bool] {
  groups.map(group => chosen.get(group) == true)
}

spec fn spaces(timeline: Timeline, moment: Int) -> [Int] {
  range_list(0, timeline.group_count).map(group => timeline.group_space(group, moment))
}

// Adding up group by group gives what adding up file by file does.
proof fn groups_add_up(timeline: Timeline, chosen: [Bool], moment: Int) {
  require chosen.size == timeline.group_count, 0 <= moment <= timeline.changes.size
  claim picked_sum(spaces(timeline, moment), chosen) == timeline.used(chosen, moment)
  decreases moment

  if moment == 0 {
    prove every space in spaces(timeline, 0) { space == 0 }
  } else {
    groups_add_up(timeline, chosen, moment - 1)
    own = timeline.group_of[timeline.changes[moment - 1].file]
    (before, after) = (spaces(timeline, moment - 1), spaces(timeline, moment))
    prove every group in 0..chosen.size {
      after[group] - before[group] == if group == own { timeline.growth_at(moment - 1) } else { 0 }
    } by {
      one_group_grows(timeline, group, moment - 1)
    }

    choice_grows(timeline, chosen, moment - 1)
    sum_differs_at(
      range_list(0, chosen.size),
      own,
      group => if chosen.get(group) == true { before[group] } else { 0 },
      group => if chosen.get(group) == true { after[group] } else { 0 },
    )
  }
}

proof fn sum_among(groups: [Int], amounts: [Int], chosen: [Bool]) {
  require every group in groups { 0 <= group < amounts.size }
  claim picked_sum(groups.map(group => amounts[group]), among(groups, chosen))
    == groups.sum(group => if chosen.get(group) == true { amounts[group] } else { 0 })
}

proof fn candidates_fit(
  timeline: Timeline,
  savings: [Int],
  memory: Int,
  groups: [Int],
  chosen: [Bool],
  moment: Int,
) {
  require are_candidates(timeline, savings, memory, groups), timeline.fits(chosen, memory)
  require 0 <= moment <= timeline.changes.size
  claim picked_sum(groups.map(group => timeline.group_space(group, moment)), among(groups, chosen))
    <= memory

  amounts = spaces(timeline, moment)
  groups_add_up(timeline, chosen, moment)
  sum_among(groups, amounts, chosen)
  prove groups.map(group => timeline.group_space(group, moment))
    == groups.map(group => amounts[group])
}

proof fn candidates_have_the_saving(
  timeline: Timeline,
  savings: [Int],
  memory: Int,
  groups: [Int],
  chosen: [Bool],
) {
  require are_candidates(timeline, savings, memory, groups), timeline.fits(chosen, memory)
  claim picked_sum(savings, chosen)
    <= picked_sum(groups.map(group => savings[group]), among(groups, chosen))

  sum_among(groups, savings, chosen)
  prove every group, is_chosen in chosen {
    if is_chosen { timeline.fits_alone(group, memory) }
  }
}

pub proof fn moves_alone(timeline: Timeline, savings: [Int], chosen: [Bool], group: Int) {
  require chosen.size == savings.size == timeline.group_count, 0 <= group < chosen.size
  require every number, is_chosen in chosen { is_chosen == (number == group) }
  claim picked_sum(savings, chosen) == savings[group]
  claim every moment in 0..=timeline.changes.size {
    timeline.used(chosen, moment) == timeline.group_space(group, moment)
  }

  sum_differs_at(
    range_list(0, savings.size),
    group,
    number => if chosen.get(number) == true { savings[number] } else { 0 },
    _ => 0,
  )
}
