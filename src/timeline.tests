// Files 0 and 1 are in group 0, and file 2 is in group 1.
fn timeline_of(changes: [(Size, ByteCount)]) -> Timeline {
  Timeline {
    group_count: 2,
    group_of: [0, 0, 1],
    changes: changes.map(((file, space)) => Change { file, space }),
  }
}

test "a job with no changes takes up nothing" {
  expect timeline_of([]).peak([true, true]) == Peak { bytes: 0, moment: 0, left: 0 }
}

test "a file's new size replaces its old one" {
  expect timeline_of([(0, 5), (0, 8), (0, 2)]).peak([true, true])
    == Peak { bytes: 8, moment: 2, left: 2 }
}

test "files that overlap add up, and files that take turns don't" {
  expect timeline_of([(0, 5), (2, 7), (0, 0)]).peak([true, true]).bytes == 12
  expect timeline_of([(0, 5), (0, 0), (2, 7)]).peak([true, true]).bytes == 7
}

test "only the chosen groups count" {
  timeline = timeline_of([(0, 5), (1, 1), (2, 7)])
  expect timeline.peak([true, false]).bytes == 6
  expect timeline.peak([false, true]).bytes == 7
  expect timeline.peak([false, false]).bytes == 0
}

test "a group's steps give the same peak as the whole timeline" (changes: List<(u8, u16)>) {
  timeline = timeline_of(changes.map(((file, space)) => (Size(file % 3), ByteCount(space))))
  steps = timeline.steps_by_group()
  expect peak_of(steps[0]) == timeline.peak([true, false]).bytes
  expect peak_of(steps[1]) == timeline.peak([false, true]).bytes
}
