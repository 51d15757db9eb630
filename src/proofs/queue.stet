// Why no timing of the runs takes up more than the worst overlap does.
part of queue

spec fn held_by(run: Int, footprints: [Footprint], is_running: [Bool]) -> Int {
  footprint = footprints.get(run) else return 0
  if is_running.get(run) == true { footprint.peak } else { footprint.left }
}

spec fn total_with(footprints: [Footprint], is_running: [Bool]) -> Int {
  range_list(0, footprints.size).sum(run => held_by(run, footprints, is_running))
}

spec fn excess(footprint: Footprint) -> Int { footprint.peak - footprint.left }

// Whether as many runs are running as may be, and none of the rest has more excess than they have.
spec fn is_worst(footprints: [Footprint], at_once: Int, is_running: [Bool]) -> Bool {
  is_running.size == footprints.size
    and is_running.count(it => it) == min(at_once, footprints.size)
    and every run, footprint in footprints {
      every other, rival in footprints {
        if is_running[run] and not is_running[other] { excess(rival) <= excess(footprint) }
      }
    }
}

// The most excess of any of the first `count` runs that isn't running.
spec fn bar(footprints: [Footprint], is_running: [Bool], count: Int) -> Int {
  claim result >= 0
  claim every run in 0..count {
    if is_running.get(run) == false and footprints.get(run) is some(footprint) {
      excess(footprint) <= result
    }
  }

  claim result == 0 or any run in 0..count {
    is_running.get(run) == false
      and footprints.get(run) is some(footprint)
      and excess(footprint) == result
  }

  if count <= 0 { return 0 }
  earlier = bar(footprints, is_running, count - 1)
  last = footprints.get(count - 1) else return earlier
  if is_running.get(count - 1) == false { max(earlier, excess(last)) } else { earlier }
}

// Each run that `other` adds gains at most `bar`, and each that it drops loses at least that.
proof fn swaps_are_bounded(
  footprints: [Footprint],
  worst: [Bool],
  other: [Bool],
  bar: Int,
  count: Int,
) {
  require 0 <= count <= footprints.size, worst.size == other.size == footprints.size
  require every run, footprint in footprints {
    if worst[run] { excess(footprint) >= bar } else { excess(footprint) <= bar }
  }

  claim range_list(0, count).sum(run => held_by(run, footprints, other))
      - range_list(0, count).sum(run => held_by(run, footprints, worst))
    <= bar * (other[..count].count(it => it) - worst[..count].count(it => it))
  decreases count

  if count > 0 { swaps_are_bounded(footprints, worst, other, bar, count - 1) }
}

proof fn none_is_worse(footprints: [Footprint], at_once: Int, worst: [Bool], other: [Bool]) {
  require is_worst(footprints, at_once, worst), other.size == footprints.size
  require other.count(it => it) <= at_once, every footprint in footprints { excess(footprint) >= 0 }
  claim total_with(footprints, other) <= total_with(footprints, worst)

  swaps_are_bounded(
    footprints,
    worst,
    other,
    bar(footprints, worst, footprints.size),
    footprints.size,
  )
}

spec fn has_footprint(run: Timeline, chosen: [Bool], footprint: Footprint) -> Bool {
  run.fits(chosen, footprint.peak)
    and run.used(chosen, run.changes.size) == footprint.left
    and any moment in 0..=run.changes.size { run.used(chosen, moment) == footprint.peak }
}

spec fn Queue.has_footprints(self, chosen: [Bool], footprints: [Footprint]) -> Bool {
  chosen.size == @group_count
    and footprints.size == @runs.size
    and every number, run in @runs { has_footprint(run, chosen, footprints[number]) }
}

spec fn Queue.running_at(self, moments: [Int]) -> [Bool] {
  range_list(0, @runs.size).map(run => 0 < moments[run] < @runs[run].changes.size)
}

proof fn timing_is_covered(queue: Queue, chosen: [Bool], footprints: [Footprint], moments: [Int]) {
  require queue.has_footprints(chosen, footprints), queue.may_be_at(moments)
  claim queue.used(chosen, moments) <= total_with(footprints, queue.running_at(moments))
  claim queue.running_at(moments).count(it => it) <= queue.at_once

  is_running = queue.running_at(moments)
  prove every run in 0..queue.runs.size {
    queue.used_in(run, chosen, moments) <= held_by(run, footprints, is_running)
  } by {
    prove queue.runs[run].used(chosen, 0) == 0
    prove footprints[run].left >= 0
  }

  sum_le(
    range_list(0, queue.runs.size),
    run => queue.used_in(run, chosen, moments),
    run => held_by(run, footprints, is_running),
  )
}

// Whether each run that's running is at its peak, and the rest have finished.
spec fn Queue.is_overlap(
  self,
  chosen: [Bool],
  footprints: [Footprint],
  is_running: [Bool],
  moments: [Int],
) -> Bool {
  moments.size == @runs.size and every number, run in @runs {
    0 <= moments[number] <= run.changes.size
      and if is_running[number] {
        run.used(chosen, moments[number]) == footprints[number].peak
      } else {
        moments[number] == run.changes.size
      }
  }
}

proof fn overlap_can_happen(
  queue: Queue,
  chosen: [Bool],
  footprints: [Footprint],
  is_running: [Bool],
  moments: [Int],
) {
  require queue.has_footprints(chosen, footprints), is_worst(footprints, queue.at_once, is_running)
  require queue.is_overlap(chosen, footprints, is_running, moments)
  claim queue.may_be_at(moments)
    and queue.used(chosen, moments) == total_with(footprints, is_running)
}

spec fn moment_of(run: Timeline, chosen: [Bool], bytes: Int) -> Int {
  range_list(0, run.changes.size + 1).find_where(moment => used_at(run, chosen, moment) == bytes)
    else 0
}

proof fn worst_is_needed(queue: Queue, chosen: [Bool], footprints: [Footprint], worst: [Bool]) {
  require queue.has_footprints(chosen, footprints), is_worst(footprints, queue.at_once, worst)
  claim queue.needs(chosen, total_with(footprints, worst))

  prove every moments: List<Int> {
    if queue.may_be_at(moments) { queue.used(chosen, moments) <= total_with(footprints, worst) }
  } by {
    timing_is_covered(queue, chosen, footprints, moments)
    none_is_worse(footprints, queue.at_once, worst, queue.running_at(moments))
  }

  peaks = range_list(0, queue.runs.size).map(run => if worst[run] {
    moment_of(queue.runs[run], chosen, footprints[run].peak)
  } else {
    queue.runs[run].changes.size
  })

  overlap_can_happen(queue, chosen, footprints, worst, peaks)
}

proof fn track_has_footprints(queue: Queue, group: Int, track: Track, footprints: [Footprint]) {
  require 0 <= group < queue.group_count, queue.is_track(group, track)
  require footprints.size == track.runs.size,
    every run, steps in track.runs {
      footprints[run].peak == highest(steps)
        and footprints[run].left == steps.sum(step => step.growth)
    }

  claim queue.has_footprints(queue.only(group), footprints)

  prove every number, run in queue.runs {
    has_footprint(run, queue.only(group), footprints[number])
  } by {
    moves_alone(run, queue.only(group), group)
  }
}

spec fn Queue.is_track_until(self, group: Int, track: Track, count: Int) -> Bool {
  track.runs.size == @runs.size and every run, steps in track.runs {
    if run < count { @runs[run].are_steps(group, steps) }
  }
}

pub proof fn track_has_space(queue: Queue, group: Int, track: Track, moments: [Int]) {
  require queue.is_track(group, track), queue.may_be_at(moments)
  claim track.growth_before(moments) == queue.group_space(group, moments)

  prove every run, steps in track.runs {
    growth_before(steps, moments[run]) == queue.runs[run].group_space(group, moments[run])
  }
}

pub proof fn none_take_no_room(queue: Queue, chosen: [Bool]) {
  require chosen.size == queue.group_count, every is_chosen in chosen { not is_chosen }
  claim queue.fits(chosen, 0)
}

// A group that's part of a choice that fits would fit by itself.
pub proof fn part_fits(queue: Queue, chosen: [Bool], group: Int, memory: Int) {
  require queue.fits(chosen, memory), chosen.get(group) == true
  claim queue.fits(queue.only(group), memory)

  prove every moments: List<Int> {
    queue.used(queue.only(group), moments) <= queue.used(chosen, moments)
  } by {
    // That holds run by run.
    prove every run in 0..queue.runs.size {
      queue.used_in(run, queue.only(group), moments) <= queue.used_in(run, chosen, moments)
    }
  }
}
