// Chooses the groups that save the most traffic while they fit in memory together.
//
// A queue has far too many ways for its runs to overlap to search over, but few of them matter. So
// the search begins by knowing none. Each choice that it proposes is measured against the whole
// queue, and either fits and is kept, or teaches the search the moments at which it overflowed.
import ./greedy { Candidate }
import ./knapsack { Knapsacks, picked_sum }
import ./queue { Queue, Track, none_take_no_room, part_fits, track_has_space }
import ./timeline { ByteCount, Timeline, choice_grows, one_group_grows }

part proofs/planner

// The problem is NP-hard, so the search stops after this many steps, which take a second or two.
pub const default_work = 1_000_000_000

// `chosen` has an entry for each group, and `peak` is the most that they could take up together.
// `is_best` is false if the search had to stop early.
pub data Plan { chosen: List<Bool>, peak: Int, saving: Int, is_best: Bool }

// Turns a pick among `groups` into a choice among all of the queue's groups.
fn chosen_groups(groups: [Int], picked: [Bool], group_count: Size) -> List<Bool> {
  claim result.size == group_count
  claim every group, is_chosen in result {
    if is_chosen { groups.has(group) }
  }

  var chosen = List.filled(group_count, false)
  for at, group in groups { chosen[group] = picked[at] }
  chosen
}

fn total_saving(savings: [Int], chosen: [Bool]) -> Int {
  claim result == picked_sum(savings, chosen)

  List.filled_by(savings.size, group => if chosen[group] { savings[group] } else { 0 }).sum()
}

// Returns the groups that save something, and fit by themselves.
fn worth_moving(queue: Queue, tracks: [Track], savings: [Int], memory: Int) -> List<Int> {
  proved require tracks.size == savings.size == queue.group_count
  proved require every group, track in tracks { queue.is_track(group, track) }
  claim are_candidates(queue, savings, memory, result)

  var groups = List<Int>()
  for group, saving in savings {
    if saving > 0 and tracks[group].need(queue.at_once) <= memory { groups.push(group) }
  }

  groups
}

// Moves just the one of `groups` that saves most, if there is one.
fn best_single(queue: Queue, savings: [Int], groups: [Int]) -> Plan {
  proved require savings.size == queue.group_count
  proved require every group in groups { 0 <= group < savings.size and savings[group] > 0 }
  claim is_measured(queue, savings, result) and not result.is_best
  claim result.saving >= 0 and every group in groups { savings[group] <= result.saving }
  claim every group, is_chosen in result.chosen {
    if is_chosen { groups.has(group) }
  }

  claim result.peak <= 0 or any group in groups { queue.needs(queue.only(group), result.peak) }

  favorite = groups.max_by(group => savings[group])
  chosen = List.filled_by(savings.size, group => favorite == group)
  proof if favorite is some(group) {
    saves_alone(savings, chosen, group)
  } else {
    none_take_no_room(queue, chosen)
  }

  Plan {
    chosen,
    peak: queue.need(chosen).bytes,
    saving: total_saving(savings, chosen),
    is_best: false,
  }
}

// Measures a choice that has all of a plan's groups, and whatever else fits beside them.
fn top_up(queue: Queue, savings: [Int], memory: Int, plan: Plan, take chosen: List<Bool>) -> Plan {
  proved require chosen.size == savings.size == queue.group_count
  claim result.chosen == old chosen and is_measured(queue, savings, result) and not result.is_best
  claim result.peak <= memory and result.saving >= plan.saving

  peak = queue.need(chosen).bytes
  saving = total_saving(savings, chosen)
  if peak > memory or saving < plan.saving {
    panic("a greedy pick fits, and keeps what came first")
  }

  Plan { chosen, peak, saving, is_best: false }
}

// `savings` has the traffic that moving each group would save.
pub fn plan(queue: Queue, savings: [Int], memory: ByteCount, work: Int = default_work) -> Plan {
  require savings.size == queue.group_count
  claim result.chosen.size == savings.size
  claim queue.needs(result.chosen, result.peak)
  claim result.peak <= memory
  claim result.saving == picked_sum(savings, result.chosen)
  claim every group, is_chosen in result.chosen {
    if is_chosen { savings[group] > 0 }
  }

  // Even a search that stops early moves something, if anything is worth moving.
  claim result.saving >= 0
  claim every group, saving in savings {
    if queue.fits(queue.only(group), memory) { saving <= result.saving }
  }

  claim if result.is_best {
    every other: List<Bool> {
      if queue.fits(other, memory) { picked_sum(savings, other) <= result.saving }
    }
  }

  tracks = queue.tracks()
  groups = worth_moving(queue, tracks, savings, memory)
  candidates = groups.map(group => Candidate { saving: savings[group], track: tracks[group] })

  var best = best_single(queue, savings, groups)
  var knapsacks = Knapsacks(candidates.map(candidate => candidate.saving), memory)
  var proposal = greedy.pick(candidates, queue, memory), work_left = work
  loop {
    // The search is never told more than the queue says, so it can't rule out a choice that fits.
    invariant every other: List<Bool> {
      if queue.fits(other, memory) { knapsacks.can_hold(among(groups, other)) }
    }

    invariant is_measured(queue, savings, best) and best.peak <= memory and not best.is_best
    invariant best.saving >= 0 and every group in groups { savings[group] <= best.saving }
    invariant knapsacks.capacity == memory
      and knapsacks.values == groups.map(group => savings[group])

    chosen = chosen_groups(groups, proposal, savings.size)
    need = queue.need(chosen)
    if need.bytes <= memory {
      saving = total_saving(savings, chosen)
      if saving >= best.saving {
        best = Plan { chosen, peak: need.bytes, saving, is_best: false }
      }
    } else {
      weights = candidates.map(candidate => candidate.track.space_at(need.moments))
      prove every at, group in groups { weights[at] == queue.group_space(group, need.moments) } by {
        track_has_space(queue, group, tracks[group], need.moments)
      }

      prove weights == groups.map(group => queue.group_space(group, need.moments))
      prove every other: List<Bool> {
        if queue.fits(other, memory) { picked_sum(weights, among(groups, other)) <= memory }
      } by {
        candidates_fit(queue, savings, memory, groups, other, need.moments)
      }

      knapsacks.add(weights)
    }

    work_left -= queue.change_count()
    match knapsacks.search(best.saving, edit work_left) {
      :better(picked) => proposal = picked
      :nothing_better => {
        prove every other: List<Bool> {
          if queue.fits(other, memory) { picked_sum(savings, other) <= best.saving }
        } by {
          candidates_have_the_saving(queue, savings, memory, groups, other)
          prove knapsacks.can_hold(among(groups, other))
          prove picked_sum(knapsacks.values, among(groups, other)) <= best.saving
        }

        return Plan { ..best, is_best: true }
      }
      :out_of_work => {
        kept = groups.map(group => best.chosen[group])
        picked = greedy.pick(candidates, queue, memory, first: kept)
        return top_up(queue, savings, memory, best, chosen_groups(groups, picked, savings.size))
      }
    }
  }
}
