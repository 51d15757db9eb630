// The memory that a choice of groups needs for several runs, which may start at any times.
//
// The worst that can happen is that some of the runs are each at their own peak, and all the others
// have finished and still hold what they left.
import ./timeline { Step, Timeline, peak_of, space_at }

// The most runs that go at the same time.
pub type AtOnce = Int where it >= 1

// The runs all number their groups in the same way.
pub data Queue { group_count: Size, runs: List<Timeline>, at_once: AtOnce }
  where every run in runs { run.group_count == group_count }

// What a choice of groups takes up in one run, at its peak and once the run has finished.
pub data Footprint { peak: Int, left: Int }

// `moments` has one for each run, at which the runs take up `bytes` together.
pub data Need { bytes: Int, moments: List<Size> }

// Whether the runs could all be at these moments. One that's at its first moment needn't have
// started, and one that's at its last may have finished.
pub spec fn Queue.may_be_at(self, moments: [Int]) -> Bool {
  moments.size == @runs.size
    and (every run, moment in moments { 0 <= moment <= @runs[run].changes.size })
    and range_list(0, @runs.size).count(run => 0 < moments[run] < @runs[run].changes.size)
      <= @at_once
}

// The space that the chosen groups take up when the runs are at these moments.
pub spec fn Queue.used(self, chosen: [Bool], moments: [Int]) -> Int {
  range_list(0, @runs.size).sum(run => @runs[run].used(chosen, moments[run]))
}

pub spec fn Queue.fits(self, chosen: [Bool], memory: Int) -> Bool {
  chosen.size == @group_count and every moments: List<Int> {
    if @may_be_at(moments) { @used(chosen, moments) <= memory }
  }
}

// Whether this is the least memory in which the chosen groups fit.
pub spec fn Queue.needs(self, chosen: [Bool], bytes: Int) -> Bool {
  @fits(chosen, bytes) and not @fits(chosen, bytes - 1)
}

// The choice of one group and no other.
pub spec fn Queue.only(self, group: Int) -> [Bool] {
  range_list(0, @group_count).map(number => number == group)
}

// The space that one group takes up when the runs are at these moments.
pub spec fn Queue.group_space(self, group: Int, moments: [Int]) -> Int {
  range_list(0, @runs.size).sum(run => @runs[run].group_space(group, moments[run]))
}

// Returns whether each run is one of those that it's worst to have at their peaks. That goes by how
// far its peak is above what it leaves, since it would hold that much anyway.
fn worst_overlap(footprints: [Footprint], at_once: AtOnce) -> List<Bool> {
  var order = List.filled_by(footprints.size, run => run)
  order.sort_by(run => footprints[run].left - footprints[run].peak)

  var is_running = List.filled(footprints.size, false)
  for run in order.first_items(at_once) { is_running[run] = true }
  is_running
}

fn space_with(footprints: [Footprint], is_running: [Bool]) -> Int {
  var total = 0
  for run, footprint in footprints {
    total += if is_running[run] { footprint.peak } else { footprint.left }
  }

  total
}

// Returns the most that runs with these footprints could take up together.
pub fn most_space(footprints: [Footprint], at_once: AtOnce) -> Int {
  space_with(footprints, worst_overlap(footprints, at_once))
}

// Returns the most space that the chosen groups could take up, and when they would.
pub fn Queue.need(self, chosen: [Bool]) -> Need {
  require chosen.size == @group_count
  claim @needs(chosen, result.bytes)
  claim @may_be_at(result.moments) and @used(chosen, result.moments) == result.bytes

  peaks = @runs.map(run => run.peak(chosen))
  footprints = peaks.map(peak => Footprint { peak: peak.bytes, left: peak.left })
  is_running = worst_overlap(footprints, @at_once)
  moments = List.filled_by(@runs.size, run => if is_running[run] {
    peaks[run].moment
  } else {
    Size(@runs[run].changes.size)
  })

  Need { bytes: space_with(footprints, is_running), moments }
}

// One group's steps in each run.
pub data Track { runs: List<List<Step>> }

pub spec fn Queue.is_track(self, group: Int, track: Track) -> Bool {
  track.runs.size == @runs.size
    and every run, steps in track.runs { @runs[run].are_steps(group, steps) }
}

pub fn Queue.tracks(self) -> List<Track> {
  claim result.size == @group_count
  claim every group, track in result { @is_track(group, track) }

  var tracks = List.filled_by(@group_count, _ => Track { runs: List.filled(@runs.size, []) })
  for run, timeline in @runs {
    for group, steps in take timeline.steps_by_group() { tracks[group].runs[run] = steps }
  }

  tracks
}

// Returns the memory that a group would need if it alone moved.
pub fn Track.need(self, at_once: AtOnce) -> Int {
  footprints =
    @runs.map(steps => Footprint { peak: peak_of(steps), left: steps.sum(step => step.growth) })
  most_space(footprints, at_once)
}

// Returns the space that a group takes up when the runs are at these moments.
pub fn Track.space_at(self, moments: [Size]) -> Int {
  List.filled_by(@runs.size, run => space_at(@runs[run], moments[run])).sum()
}

pub fn Queue.change_count(self) -> Int { @runs.sum(run => run.changes.size) }
