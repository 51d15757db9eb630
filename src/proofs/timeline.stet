// Why a group's steps agree with the whole timeline.
part of timeline

// How much a change adds to its file's space.
pub spec fn Timeline.growth_at(self, at: Int) -> Int {
  change = @changes.get(at) else return 0
  change.space - space_after(@changes[..at], change.file)
}

pub proof fn one_group_grows(timeline: Timeline, group: Int, at: Int) {
  require 0 <= at < timeline.changes.size
  claim timeline.group_space(group, at + 1) - timeline.group_space(group, at)
    == if timeline.group_of[timeline.changes[at].file] == group {
      timeline.growth_at(at)
    } else {
      0
    }

  (before, after) = (timeline.changes.first_items(at), timeline.changes.first_items(at + 1))
  sum_differs_at(
    range_list(0, timeline.group_of.size),
    timeline.changes[at].file,
    file => if timeline.group_of[file] == group { space_after(before, file) } else { 0 },
    file => if timeline.group_of[file] == group { space_after(after, file) } else { 0 },
  )
}

pub proof fn choice_grows(timeline: Timeline, chosen: [Bool], at: Int) {
  require chosen.size == timeline.group_count, 0 <= at < timeline.changes.size
  claim timeline.used(chosen, at + 1) - timeline.used(chosen, at)
    == if chosen[timeline.group_of[timeline.changes[at].file]] { timeline.growth_at(at) } else { 0 }
}

// Whether these are a group's steps for the timeline's first `count` changes.
spec fn Timeline.has_steps_until(self, group: Int, steps: [Step], count: Int) -> Bool {
  opaque
  steps.sum(step => step.growth) == @group_space(group, count)
    and (every moment in 0..=@changes.size {
      growth_before(steps, moment) == @group_space(group, min(moment, count))
    })
    and (every moment in 0..=count { @group_space(group, moment) <= highest(steps) })
    and any moment in 0..=count { @group_space(group, moment) == highest(steps) }
}

proof fn takes_a_step(timeline: Timeline, group: Int, before: [Step], after: [Step], at: Int) {
  require 0 <= at < timeline.changes.size, timeline.has_steps_until(group, before, at)
  require if timeline.group_of[timeline.changes[at].file] == group {
    after.last() is some(step)
      and after == before + [step]
      and step.at == at
      and step.growth == timeline.growth_at(at)
  } else {
    after == before
  }

  claim timeline.has_steps_until(group, after, at + 1)

  one_group_grows(timeline, group, at)
}

pub proof fn moves_alone(timeline: Timeline, chosen: [Bool], group: Int) {
  require chosen.size == timeline.group_count, 0 <= group < chosen.size
  require every number, is_chosen in chosen { is_chosen == (number == group) }
  claim every moment in 0..=timeline.changes.size {
    timeline.used(chosen, moment) == timeline.group_space(group, moment)
  }
}
