// Chooses the groups that save the most traffic while they fit in memory together.
//
// A job has far too many moments to search over, but few of them matter. So the search begins by
// knowing none. Each choice that it proposes is measured against the whole timeline, and either
// fits and is kept, or teaches the search the moment at which it overflowed.
import ./greedy { Candidate }
import ./knapsack { Knapsacks, picked_sum }
import ./timeline {
  ByteCount, Step, Timeline, choice_grows, highest, one_group_grows, peak_of, space_at,
}

part proofs/planner

// The problem is NP-hard, so the search stops after this many steps, which take a second or two.
pub const default_work = 1_000_000_000

// `chosen` has an entry for each group. `is_best` is false if the search had to stop early.
pub data Plan { chosen: List<Bool>, peak: Int, saving: Int, is_best: Bool }

// Turns a pick among `groups` into a choice among all of the job's groups.
fn chosen_groups(groups: [Int], picked: [Bool], group_count: Size) -> List<Bool> {
  claim result.size == group_count
  claim every group, is_chosen in result {
    if is_chosen { groups.has(group) }
  }

  var chosen = List.filled(group_count, false)
  for at, group in groups { chosen[group] = picked[at] }
  chosen
}

fn total_saving(savings: [Int], chosen: [Bool]) -> Int {
  claim result == picked_sum(savings, chosen)

  List.filled_by(savings.size, group => if chosen[group] { savings[group] } else { 0 }).sum()
}

// Returns the groups that save something, and fit by themselves.
fn worth_moving(timeline: Timeline, steps: [List<Step>], savings: [Int], memory: Int) -> List<Int> {
  proved require steps.size == savings.size == timeline.group_count
  proved require every group, own in steps { timeline.is_group_peak(group, highest(own)) }
  claim are_candidates(timeline, savings, memory, result)

  var groups = List<Int>()
  for group, saving in savings {
    if saving > 0 and peak_of(steps[group]) <= memory { groups.push(group) }
  }

  groups
}

// Moves just the one of `groups` that saves most, if there is one.
fn best_single(timeline: Timeline, savings: [Int], groups: [Int]) -> Plan {
  proved require savings.size == timeline.group_count
  proved require every group in groups { 0 <= group < savings.size and savings[group] > 0 }
  claim is_measured(timeline, savings, result) and not result.is_best
  claim result.saving >= 0 and every group in groups { savings[group] <= result.saving }
  claim every group, is_chosen in result.chosen {
    if is_chosen { groups.has(group) }
  }

  claim result.peak == 0 or any group in groups { timeline.is_group_peak(group, result.peak) }

  favorite = groups.max_by(group => savings[group])
  chosen = List.filled_by(savings.size, group => favorite == group)
  proof if favorite is some(group) { moves_alone(timeline, savings, chosen, group) }
  Plan {
    chosen,
    peak: timeline.peak(chosen).bytes,
    saving: total_saving(savings, chosen),
    is_best: false,
  }
}

// Measures a choice that has all of a plan's groups, and whatever else fits beside them.
fn top_up(
  timeline: Timeline,
  savings: [Int],
  memory: Int,
  plan: Plan,
  take chosen: List<Bool>,
) -> Plan {
  proved require chosen.size == savings.size == timeline.group_count
  claim result.chosen == old chosen
    and is_measured(timeline, savings, result)
    and not result.is_best
  claim result.peak <= memory and result.saving >= plan.saving

  peak = timeline.peak(chosen).bytes
  saving = total_saving(savings, chosen)
  if peak > memory or saving < plan.saving {
    panic("a greedy pick fits, and keeps what came first")
  }

  Plan { chosen, peak, saving, is_best: false }
}

// `savings` has the traffic that moving each group would save.
pub fn plan(
  timeline: Timeline,
  savings: [Int],
  memory: ByteCount,
  work: Int = default_work,
) -> Plan {
  require savings.size == timeline.group_count
  claim result.chosen.size == savings.size
  claim every moment in 0..=timeline.changes.size {
    timeline.used(result.chosen, moment) <= result.peak
  }

  claim any moment in 0..=timeline.changes.size {
    timeline.used(result.chosen, moment) == result.peak
  }

  claim result.peak <= memory
  claim result.saving == picked_sum(savings, result.chosen)
  claim every group, is_chosen in result.chosen {
    if is_chosen { savings[group] > 0 }
  }

  // Even a search that stops early moves something, if anything is worth moving.
  claim result.saving >= 0
  claim every group, saving in savings {
    if timeline.fits_alone(group, memory) { saving <= result.saving }
  }

  claim if result.is_best {
    every other: List<Bool> {
      if timeline.fits(other, memory) { picked_sum(savings, other) <= result.saving }
    }
  }

  steps = timeline.steps_by_group()
  groups = worth_moving(timeline, steps, savings, memory)
  candidates = groups.map(group => Candidate { saving: savings[group], steps: steps[group] })

  var best = best_single(timeline, savings, groups)
  var knapsacks = Knapsacks(candidates.map(candidate => candidate.saving), memory)
  var proposal = greedy.pick(candidates, timeline.changes.size, memory), work_left = work
  loop {
    // The search is never told more than the timeline says, so it can't rule out a choice that
    // fits.
    invariant every other: List<Bool> {
      if timeline.fits(other, memory) { knapsacks.can_hold(among(groups, other)) }
    }

    invariant is_measured(timeline, savings, best) and best.peak <= memory and not best.is_best
    invariant best.saving >= 0 and every group in groups { savings[group] <= best.saving }
    invariant knapsacks.capacity == memory
      and knapsacks.values == groups.map(group => savings[group])

    chosen = chosen_groups(groups, proposal, savings.size)
    peak = timeline.peak(chosen)
    if peak.bytes <= memory {
      saving = total_saving(savings, chosen)
      if saving >= best.saving {
        best = Plan { chosen, peak: peak.bytes, saving, is_best: false }
      }
    } else {
      weights = candidates.map(candidate => space_at(candidate.steps, peak.moment))
      prove weights == groups.map(group => timeline.group_space(group, peak.moment))
      prove every other: List<Bool> {
        if timeline.fits(other, memory) { picked_sum(weights, among(groups, other)) <= memory }
      } by {
        candidates_fit(timeline, savings, memory, groups, other, peak.moment)
      }

      knapsacks.add(weights)
    }

    work_left -= timeline.changes.size
    match knapsacks.search(best.saving, edit work_left) {
      :better(picked) => proposal = picked
      :nothing_better => {
        prove every other: List<Bool> {
          if timeline.fits(other, memory) { picked_sum(savings, other) <= best.saving }
        } by {
          candidates_have_the_saving(timeline, savings, memory, groups, other)
        }

        return Plan { ..best, is_best: true }
      }
      :out_of_work => {
        kept = groups.map(group => best.chosen[group])
        picked = greedy.pick(candidates, timeline.changes.size, memory, first: kept)
        return top_up(timeline, savings, memory, best, chosen_groups(groups, picked, savings.size))
      }
    }
  }
}
