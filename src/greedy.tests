import ./samples { FewAtOnce, SmallRun, group_count, small_queue }

fn pick_from(queue: Queue, savings: [u8], memory: Int) -> List<Bool> {
  tracks = queue.tracks()
  candidates =
    List.filled_by(savings.size, at => Candidate { saving: savings[at], track: tracks[at] })
  pick(candidates, queue, memory)
}

test "the group that saves most for its size goes first" {
  queue = small_queue([[(0, 10), (2, 4), (4, 4)]])
  expect pick_from(queue, [10, 8, 6], 10) == [false, true, true]
}

test "groups that take turns share the memory" {
  queue = small_queue([[(0, 10), (0, 0), (2, 10), (2, 0)]])
  expect pick_from(queue, [1, 1], 10) == [true, true]
}

test "the pick fits, and has no room for another group" (
  first: SmallRun,
  others: List<SmallRun>,
  at_once: FewAtOnce,
  savings: [u8; group_count],
  memory: u8,
) {
  queue = small_queue([first] + others, at_once)
  picked = pick_from(queue, savings, memory)
  expect queue.need(picked).bytes <= memory
  for group in 0..group_count {
    if picked[group] { continue }
    expect queue.need(List.filled_by(group_count, at => picked[at] or at == group)).bytes > memory
  }
}
