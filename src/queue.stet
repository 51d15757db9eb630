// The memory that a choice of groups needs for several runs, which may start at any times.
//
// The worst that can happen is that some of the runs are each at their own peak, and all the others
// have finished and still hold what they left.
import ./timeline { Step, Timeline, growth_before, highest, moves_alone, peak_of, space_at }

part proofs/queue

// The most runs that go at the same time.
pub type AtOnce = Int where it >= 1

// The runs all number their groups in the same way.
pub data Queue { group_count: Size, runs: List<Timeline>, at_once: AtOnce }
  where every run in runs { run.group_count == group_count }

// What a choice of groups takes up in one run, at its peak and once the run has finished.
pub data Footprint { peak: Int, left: Int }

// `moments` has one for each run, at which the runs take up `bytes` together.
pub data Need { bytes: Int, moments: List<Int> }

// Whether the runs could all be at these moments. One that's at its first moment needn't have
// started, and one that's at its last may have finished.
pub spec fn Queue.may_be_at(self, moments: [Int]) -> Bool {
  moments.size == @runs.size
    and (every run, moment in moments { 0 <= moment <= @runs[run].changes.size })
    and range_list(0, @runs.size).count(run => 0 < moments[run] < @runs[run].changes.size)
      <= @at_once
}

// The space that the chosen groups take up in one run, and 0 at a moment that it doesn't have.
pub spec fn used_at(run: Timeline, chosen: [Bool], moment: Int) -> Int {
  if chosen.size != run.group_count or not (0 <= moment <= run.changes.size) { return 0 }
  run.used(chosen, moment)
}

pub spec fn Queue.used_in(self, run: Int, chosen: [Bool], moments: [Int]) -> Int {
  timeline = @runs.get(run) else return 0
  moment = moments.get(run) else return 0
  used_at(timeline, chosen, moment)
}

// The space that the chosen groups take up when the runs are at these moments.
pub spec fn Queue.used(self, chosen: [Bool], moments: [Int]) -> Int {
  range_list(0, @runs.size).sum(run => @used_in(run, chosen, moments))
}

pub spec fn Queue.fits(self, chosen: [Bool], memory: Int) -> Bool {
  chosen.size == @group_count and every moments: List<Int> {
    if @may_be_at(moments) { @used(chosen, moments) <= memory }
  }
}

// Whether this is the least memory in which the chosen groups fit.
pub spec fn Queue.needs(self, chosen: [Bool], bytes: Int) -> Bool {
  @fits(chosen, bytes) and not @fits(chosen, bytes - 1)
}

// The choice of one group and no other.
pub spec fn Queue.only(self, group: Int) -> [Bool] {
  range_list(0, @group_count).map(number => number == group)
}

// The space that one group takes up when the runs are at these moments.
pub spec fn Queue.group_space(self, group: Int, moments: [Int]) -> Int {
  range_list(0, @runs.size).sum(run => @runs[run].group_space(group, moments.get(run) else 0))
}

// Returns whether each run is one of those that it's worst to have at their peaks. That goes by how
// far its peak is above what it leaves, since it would hold that much anyway.
fn worst_overlap(footprints: [Footprint], at_once: AtOnce) -> List<Bool> {
  claim is_worst(footprints, at_once, result)

  var order = List.filled_by(footprints.size, run => run)
  order.sort_by(run => footprints[run].left - footprints[run].peak)

  var is_running = List.filled(footprints.size, false)
  count = min(at_once, order.size)
  for at in 0..count {
    invariant is_running.size == order.size and is_running.count(it => it) == at
    invariant every place, run in order { is_running[run] == (place < at) }

    is_running[order[at]] = true
  }

  is_running
}

fn space_with(footprints: [Footprint], is_running: [Bool]) -> Int {
  claim result == total_with(footprints, is_running)

  spaces = List.filled_by(footprints.size, run => {
    if is_running[run] { footprints[run].peak } else { footprints[run].left }
  })

  spaces.sum()
}

// Returns the most that runs with these footprints could take up together.
pub fn most_space(footprints: [Footprint], at_once: AtOnce) -> Int {
  space_with(footprints, worst_overlap(footprints, at_once))
}

// Returns the most space that the chosen groups could take up, and when they would.
pub fn Queue.need(self, chosen: [Bool]) -> Need {
  require chosen.size == @group_count
  claim @needs(chosen, result.bytes)
  claim @may_be_at(result.moments) and @used(chosen, result.moments) == result.bytes

  peaks = @runs.map(run => run.peak(chosen))
  footprints = peaks.map(peak => Footprint { peak: peak.bytes, left: peak.left })
  is_running = worst_overlap(footprints, @at_once)
  moments = List.filled_by(@runs.size, run => if is_running[run] {
    peaks[run].moment
  } else {
    @runs[run].changes.size
  })

  proof worst_is_needed(self, chosen, footprints, is_running)
  proof overlap_can_happen(self, chosen, footprints, is_running, moments)
  Need { bytes: space_with(footprints, is_running), moments }
}

// One group's steps in each run.
pub data Track { runs: List<List<Step>> }

pub spec fn Queue.is_track(self, group: Int, track: Track) -> Bool {
  track.runs.size == @runs.size
    and every run, steps in track.runs { @runs[run].are_steps(group, steps) }
}

pub spec fn Track.growth_before(self, moments: [Int]) -> Int {
  range_list(0, @runs.size).sum(run => growth_before(@runs[run], moments.get(run) else 0))
}

pub fn Queue.tracks(self) -> List<Track> {
  claim result.size == @group_count
  claim every group, track in result { @is_track(group, track) }

  var tracks = List.filled_by(@group_count, _ => Track { runs: List.filled(@runs.size, []) })
  for run, timeline in @runs {
    invariant every group, track in tracks { @is_track_until(group, track, run) }

    for group, steps in take timeline.steps_by_group() { tracks[group].runs[run] = steps }
  }

  tracks
}

// Returns the memory that a group would need if it alone moved.
pub fn Track.need(self, at_once: AtOnce) -> Int {
  claim every queue: Queue {
    every group in 0..queue.group_count {
      if queue.is_track(group, self) and queue.at_once == at_once {
        queue.needs(queue.only(group), result)
      }
    }
  }

  footprints =
    @runs.map(steps => Footprint { peak: peak_of(steps), left: steps.sum(step => step.growth) })
  is_running = worst_overlap(footprints, at_once)
  prove every queue: Queue {
    every group in 0..queue.group_count {
      if queue.is_track(group, self) and queue.at_once == at_once {
        queue.needs(queue.only(group), total_with(footprints, is_running))
      }
    }
  } by {
    track_has_footprints(queue, group, self, footprints)
    worst_is_needed(queue, queue.only(group), footprints, is_running)
  }

  space_with(footprints, is_running)
}

// Returns the space that a group takes up when the runs are at these moments.
pub fn Track.space_at(self, moments: [Int]) -> Int {
  claim result == @growth_before(moments)

  List.filled_by(@runs.size, run => space_at(@runs[run], Size(moments[run]))).sum()
}

pub fn Queue.change_count(self) -> Int { @runs.sum(run => run.changes.size) }
