// Small jobs and recordings, for the tests of several modules.
import ./history { History }
import ./queue { AtOnce, Queue }
import ./reading { Reader }
import ./recording { Ended, Event, Started, Writer }
import ./timeline { ByteCount, Change, Timeline }

pub const group_count = 8

pub type SmallFile = Int where 0 <= it < 16
pub type SmallSpace = Int where 0 <= it <= 12

// There are two files in each group.
pub fn small_timeline(changes: [(SmallFile, SmallSpace)]) -> Timeline {
  Timeline {
    group_count,
    group_of: List.filled_by(2 * group_count, file => Size(file / 2)),
    changes: changes.map(((file, space)) => Change { file: Size(file), space: ByteCount(space) }),
  }
}

pub type SmallRun = List<(SmallFile, SmallSpace)>

pub fn small_queue(runs: [SmallRun], at_once: AtOnce = 1) -> Queue {
  Queue { group_count, runs: runs.map(changes => small_timeline(changes)), at_once }
}

// The space that the chosen groups take up in one run, at each of its moments.
pub fn slow_spaces(changes: [(SmallFile, SmallSpace)], chosen: [Bool]) -> List<Int> {
  var spaces = List.filled(2 * group_count, 0), totals: List<Int> = [0]
  for (file, space) in changes {
    if chosen[file / 2] { spaces[file] = space }
    totals.push(spaces.sum())
  }

  totals
}

// Tries every run at every one of its moments. It's only running between its first and its last.
pub fn slow_need(runs: [List<Int>], at_once: Int) -> Int {
  spaces = runs.first() else return 0
  var most = 0
  for moment, space in spaces {
    running = if 0 < moment < spaces.size - 1 { 1 } else { 0 }
    if running <= at_once {
      most = max(most, space + slow_need(runs[1..], at_once - running))
    }
  }

  most
}

pub type FewAtOnce = Int where 1 <= it <= 4

// A whole recording of a job that took two seconds, with these events in its middle.
pub fn recording_of(events: [Event], exit_code: u8 = 0) -> Text {
  var writer = Writer()
  var text = writer.line(:started(Started {
    command: ["render", "hall.scene"],
    has_handlers: true,
    has_arrivals: true,
  }))

  for event in events { text += writer.line(event) }
  text + writer.line(:ended(Ended { at: 2_000_000, exit_code }))
}

pub fn history_of(events: [Event]) -> History {
  var reader = Reader()
  for line in recording_of(events).lines() { reader.add_line(line) }
  history.finish(reader)
}
