import ./sample_events { gone, handled, mib, origin, written }
import ./samples { history_of }

test "a program and folder is one group in all runs, and each run's files are its own" {
  first = history_of(written(0, "render", "/a", 3) + gone(0))
  second =
    history_of(written(0, "render", "/b", 1) + written(1, "render", "/a", 2) + gone(0) + gone(1))
  grouping = group_files([first, second, first], at_once: 2)
  expect grouping.groups.map(group => (group.origin, group.files.size, group.peak / mib))
    == [(origin("render", "/a"), 3, 6), (origin("render", "/b"), 1, 1)]
  expect grouping.queue.runs.map(run => run.group_of) == [[0], [1, 0], [0]]
}

test "a group may handle another's lasting work in a run in which it has no files" {
  owner = history_of(written(0, "render", "/a", 1) + gone(0))
  handler = history_of(written(0, "render", "/b", 1) + handled(0, "render", "/a"))
  runs: List<History> = each([owner, handler], [handler, owner])
  expect group_files(runs).groups.filter(group => group.handles_others_work).map(it => it.origin)
    == [origin("render", "/a")]
}
