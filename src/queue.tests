import ./samples {
  FewAtOnce, SmallFile, SmallRun, SmallSpace, group_count, slow_need, slow_spaces, small_queue,
}

fn need_of_all(runs: [SmallRun], at_once: AtOnce) -> Int {
  small_queue(runs, at_once).need(List.filled(group_count, true)).bytes
}

test "runs that take turns need the highest peak, and runs that overlap add up" {
  runs: List<SmallRun> = [[(0, 3), (0, 0)], [(0, 8), (0, 0)], [(0, 5), (0, 0)]]
  expect [1, 2, 3].map(at_once => need_of_all(runs, at_once)) == [8, 13, 16]
}

test "a run's peak is that of the whole choice, and not the sum of each group's" {
  turns: SmallRun = [(0, 4), (0, 0), (2, 4), (2, 0)]
  expect need_of_all([turns, turns], 2) == 8
}

test "what a run leaves counts beside any other, whichever is named first" {
  (keeps, frees): (SmallRun, SmallRun) = ([(0, 9)], [(0, 6), (0, 0)])
  expect need_of_all([keeps, frees], 1) == 15
  expect need_of_all([frees, keeps], 1) == 15
}

test "the run with the highest peak isn't always the worst one to have running" {
  expect small_queue([[(0, 10), (0, 9)], [(0, 4), (0, 0)]]).need(List.filled(group_count, true))
    == Need { bytes: 13, moments: [2, 1] }
}

test "the need is the most that any timing of the runs takes up" (
  drawn: [[(SmallFile, SmallSpace); 5]; 4],
  chosen: [Bool; group_count],
  at_once: FewAtOnce,
) {
  // Each group has two files, and these are in the first two groups, so that they often shrink.
  runs = drawn.map(changes => changes.map(((file, space)) => (SmallFile(file % 4), space)))
  spaces = runs.map(changes => slow_spaces(changes, chosen))
  need = small_queue(runs, at_once).need(chosen)
  expect need.bytes == slow_need(spaces, at_once)
  expect need.bytes == List.filled_by(4, run => spaces[run][need.moments[run]]).sum()
}

test "a group's track agrees with the whole queue" (runs: List<SmallRun>, at_once: FewAtOnce) {
  queue = small_queue(runs, at_once)
  for group, track in queue.tracks() {
    need = queue.need(List.filled_by(group_count, number => number == group))
    expect track.need(at_once) == need.bytes
    expect track.space_at(need.moments) == need.bytes
  }
}
