import ./samples { SmallFile, SmallSpace, group_count, small_timeline }
import ./timeline { Timeline }

fn pick_from(timeline: Timeline, savings: [u8], memory: Int) -> List<Bool> {
  steps = timeline.steps_by_group()
  candidates =
    List.filled_by(savings.size, at => Candidate { saving: savings[at], steps: steps[at] })
  pick(candidates, timeline.changes.size, memory)
}

test "the group that saves most for its size goes first" {
  timeline = small_timeline([(0, 10), (2, 4), (4, 4)])
  expect pick_from(timeline, [10, 8, 6], 10) == [false, true, true]
}

test "groups that take turns share the memory" {
  timeline = small_timeline([(0, 10), (0, 0), (2, 10), (2, 0)])
  expect pick_from(timeline, [1, 1], 10) == [true, true]
}

test "the pick fits, and has no room for another group" (
  changes: List<(SmallFile, SmallSpace)>,
  savings: [u8; group_count],
  memory: u8,
) {
  timeline = small_timeline(changes)
  picked = pick_from(timeline, savings, memory)
  expect timeline.peak(picked).bytes <= memory
  for group in 0..group_count {
    if picked[group] { continue }
    expect timeline.peak(List.filled_by(group_count, at => picked[at] or at == group)).bytes
      > memory
  }
}
