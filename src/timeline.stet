// The space that each file takes up as a job goes on, and the peak for any choice of groups.

// From here until its next change, the file takes up `space` bytes. That's 0 once it's gone.
pub data Change { file: Size, space: ByteCount }

pub type ByteCount = Int where it >= 0

// Moment n is the state after the first n changes, so moment 0 is before the job has any files.
pub data Timeline { group_count: Size, group_of: List<Size>, changes: List<Change> }
  where every group in group_of { group < group_count },
    every change in changes { change.file < group_of.size }

pub data Peak { bytes: Int, moment: Size }

// The space that a file takes up after these changes, which is what the last one for it says.
pub spec fn space_after(changes: [Change], file: Int) -> Int {
  last = changes.last() else return 0
  if last.file == file { last.space } else { space_after(changes[..changes.size - 1], file) }
}

spec fn Timeline.counted_space(self, chosen: [Bool], moment: Int, file: Int) -> Int {
  if chosen[@group_of[file]] { space_after(@changes[..moment], file) } else { 0 }
}

// The space that the chosen groups take up at one moment. Each file appears once in the sum.
pub spec fn Timeline.used(self, chosen: [Bool], moment: Int) -> Int {
  range_list(0, @group_of.size).sum(file => @counted_space(chosen, moment, file))
}

// Returns the most space that the chosen groups take up together, and a moment when they do.
pub fn Timeline.peak(self, chosen: [Bool]) -> Peak {
  require chosen.size == @group_count
  claim every moment in 0..=@changes.size { @used(chosen, moment) <= result.bytes }
  claim result.moment <= @changes.size and @used(chosen, result.moment) == result.bytes

  var counted = List.filled(@group_of.size, 0), total = 0
  var peak = Peak { bytes: 0, moment: 0 }
  for at, change in @changes {
    invariant counted.size == @group_of.size and total == counted.sum()
    invariant every file in 0..counted.size { counted[file] == @counted_space(chosen, at, file) }
    invariant every moment in 0..=at { @used(chosen, moment) <= peak.bytes }
    invariant peak.moment <= at and @used(chosen, peak.moment) == peak.bytes

    if chosen[@group_of[change.file]] {
      total += change.space - counted[change.file]
      counted[change.file] = change.space
    }

    prove counted == range_list(0, counted.size).map(file => @counted_space(chosen, at + 1, file))
    prove total == @used(chosen, at + 1)
    if total > peak.bytes { peak = Peak { bytes: total, moment: at + 1 } }
  }

  peak
}

// A change to the space that a group takes up. `at` is its position in the timeline's changes.
pub data Step { at: Size, growth: Int }

// Returns each group's steps, in order.
pub fn Timeline.steps_by_group(self) -> List<List<Step>> {
  claim result.size == @group_count

  var steps = List.filled(@group_count, List<Step>()), spaces = List.filled(@group_of.size, 0)
  for at, change in @changes {
    steps[@group_of[change.file]].push(Step { at, growth: change.space - spaces[change.file] })
    spaces[change.file] = change.space
  }

  steps
}

// Returns the most space that one group takes up by itself.
pub fn peak_of(steps: [Step]) -> Int {
  var total = 0, peak = 0
  for step in steps {
    total += step.growth
    peak = max(peak, total)
  }

  peak
}

// Returns the space that one group takes up at a moment.
pub fn space_at(steps: [Step], moment: Size) -> Int {
  steps.sum(step => if step.at < moment { step.growth } else { 0 })
}
