import ./recording { Event, Gone, Handled, Made, Resized }
import ./samples { history_of }

fn origin(folder: Str) -> Origin { Origin { program: "/bin/render", folder } }

fn made(file: Size, folder: Str, pages: Size) -> List<Event> {
  [
    :made(Made { file, at: 0, origin: origin(folder), name: "f", is_in_memory: false }),
    :resized(Resized { file, size: pages * 4096 }),
  ]
}

fn gone(file: Size) -> List<Event> { [:gone(Gone { file, at: 0 })] }

test "a program and folder is one group in all runs, and each run's files are its own" {
  first = history_of(made(0, "/a", 3) + gone(0))
  second = history_of(made(0, "/b", 1) + made(1, "/a", 2) + gone(0) + gone(1))
  grouping = group_files([first, second, first], at_once: 2)
  expect grouping.groups.map(group => (group.origin, group.files.size, group.peak / 4096))
    == [(origin("/a"), 3, 6), (origin("/b"), 1, 1)]
  expect grouping.queue.runs.map(run => run.group_of) == [[0], [1, 0], [0]]
}

test "a group may handle another's lasting work in a run in which it has no files" {
  owner = history_of(made(0, "/a", 1) + gone(0))
  handler = history_of(made(0, "/b", 1) + [:handled(Handled { file: 0, by: origin("/a") })])
  runs: List<History> = each([owner, handler], [handler, owner])
  expect group_files(runs).groups.filter(group => group.handles_others_work).map(it => it.origin)
    == [origin("/a")]
}
