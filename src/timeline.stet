// The space that each file takes up as a job goes on, and the peak for any choice of groups.
part proofs/timeline

// From here until its next change, the file takes up `space` bytes. That's 0 once it's gone.
pub data Change { file: Size, space: ByteCount }

pub type ByteCount = Int where it >= 0

// Moment n is the state after the first n changes, so moment 0 is before the job has any files.
pub data Timeline { group_count: Size, group_of: List<Size>, changes: List<Change> }
  where every group in group_of { group < group_count },
    every change in changes { change.file < group_of.size }

// `left` is the space that's still taken up when the job has ended.
pub data Peak { bytes: Int, moment: Size, left: Int }

// The space that a file takes up after these changes, which is what the last one for it says.
pub spec fn space_after(changes: [Change], file: Int) -> Int {
  claim result >= 0

  last = changes.last() else return 0
  if last.file == file { last.space } else { space_after(changes[..changes.size - 1], file) }
}

spec fn Timeline.counted_space(self, chosen: [Bool], moment: Int, file: Int) -> Int {
  if chosen[@group_of[file]] { space_after(@changes[..moment], file) } else { 0 }
}

// The space that the chosen groups take up at one moment. Each file appears once in the sum.
pub spec fn Timeline.used(self, chosen: [Bool], moment: Int) -> Int {
  range_list(0, @group_of.size).sum(file => @counted_space(chosen, moment, file))
}

pub spec fn Timeline.fits(self, chosen: [Bool], memory: Int) -> Bool {
  chosen.size == @group_count
    and every moment in 0..=@changes.size { @used(chosen, moment) <= memory }
}

// The space that one group takes up at one moment.
pub spec fn Timeline.group_space(self, group: Int, moment: Int) -> Int {
  claim result >= 0

  range_list(0, @group_of.size).sum(file => {
    if @group_of[file] == group {
      space_after(@changes.first_items(max(moment, 0)), file)
    } else {
      0
    }
  })
}

pub spec fn Timeline.fits_alone(self, group: Int, memory: Int) -> Bool {
  every moment in 0..=@changes.size { @group_space(group, moment) <= memory }
}

// Whether this is the most space that a group ever takes up.
pub spec fn Timeline.is_group_peak(self, group: Int, bytes: Int) -> Bool {
  @fits_alone(group, bytes)
    and any moment in 0..=@changes.size { @group_space(group, moment) == bytes }
}

// Returns the most space that the chosen groups take up together, and a moment when they do.
pub fn Timeline.peak(self, chosen: [Bool]) -> Peak {
  require chosen.size == @group_count
  claim every moment in 0..=@changes.size { @used(chosen, moment) <= result.bytes }
  claim result.moment <= @changes.size and @used(chosen, result.moment) == result.bytes
  claim result.left == @used(chosen, @changes.size)

  var counted = List.filled(@group_of.size, 0), total = 0
  var bytes = 0, peak_moment: Size = 0
  for at, change in @changes {
    invariant counted.size == @group_of.size and total == counted.sum()
    invariant every file in 0..counted.size { counted[file] == @counted_space(chosen, at, file) }
    invariant every moment in 0..=at { @used(chosen, moment) <= bytes }
    invariant peak_moment <= at and @used(chosen, peak_moment) == bytes

    if chosen[@group_of[change.file]] {
      total += change.space - counted[change.file]
      counted[change.file] = change.space
    }

    prove counted == range_list(0, counted.size).map(file => @counted_space(chosen, at + 1, file))
    prove total == @used(chosen, at + 1)
    if total > bytes {
      bytes = total
      peak_moment = at + 1
    }
  }

  Peak { bytes, moment: peak_moment, left: total }
}

// A change to the space that a group takes up. `at` is its position in the timeline's changes.
pub data Step { at: Size, growth: Int }

pub spec fn growth_before(steps: [Step], moment: Int) -> Int {
  steps.sum(step => if step.at < moment { step.growth } else { 0 })
}

// The highest that the steps' running total gets.
pub spec fn highest(steps: [Step]) -> Int {
  if steps.is_empty() { return 0 }
  max(highest(steps[..steps.size - 1]), steps.sum(step => step.growth))
}

// Whether these steps give a group's peak, what it leaves, and its space at every moment.
pub spec fn Timeline.are_steps(self, group: Int, steps: [Step]) -> Bool {
  opaque
  @is_group_peak(group, highest(steps))
    and steps.sum(step => step.growth) == @group_space(group, @changes.size)
    and every moment in 0..=@changes.size {
      growth_before(steps, moment) == @group_space(group, moment)
    }
}

// Returns each group's steps, in order.
pub fn Timeline.steps_by_group(self) -> List<List<Step>> {
  claim result.size == @group_count
  claim every group, steps in result { @are_steps(group, steps) }

  var steps = List.filled(@group_count, List<Step>()), spaces = List.filled(@group_of.size, 0)
  for at, change in @changes {
    invariant steps.size == @group_count and spaces.size == @group_of.size
    invariant every file, space in spaces { space == space_after(@changes[..at], file) }
    invariant every group, own in steps { @has_steps_until(group, own, at) }

    spec before = steps
    steps[@group_of[change.file]].push(Step { at, growth: change.space - spaces[change.file] })
    prove every group, own in steps { @has_steps_until(group, own, at + 1) } by {
      takes_a_step(self, group, before[group], own, at)
    }

    spaces[change.file] = change.space
  }

  steps
}

// Returns the most space that one group takes up by itself.
pub fn peak_of(steps: [Step]) -> Int {
  claim result == highest(steps)

  var total = 0, peak = 0
  for step in steps {
    total += step.growth
    peak = max(peak, total)
  }

  peak
}

// Returns the space that one group takes up at a moment.
pub fn space_at(steps: [Step], moment: Size) -> Int {
  claim result == growth_before(steps, moment)

  steps.sum(step => if step.at < moment { step.growth } else { 0 })
}
