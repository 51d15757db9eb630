// Small jobs and recordings, for the tests of several modules.
import ./queue { AtOnce, Queue }
import ./recording { Ended, Event, Started, Writer }
import ./timeline { ByteCount, Change, Timeline }

pub const group_count = 8

pub type SmallFile = Int where 0 <= it < 16
pub type SmallSpace = Int where 0 <= it <= 12

// There are two files in each group.
pub fn small_timeline(changes: [(SmallFile, SmallSpace)]) -> Timeline {
  Timeline {
    group_count,
    group_of: List.filled_by(2 * group_count, file => Size(file / 2)),
    changes: changes.map(((file, space)) => Change { file: Size(file), space: ByteCount(space) }),
  }
}

pub type SmallRun = List<(SmallFile, SmallSpace)>

pub fn small_queue(runs: [SmallRun], at_once: AtOnce = 1) -> Queue {
  Queue { group_count, runs: runs.map(changes => small_timeline(changes)), at_once }
}

// A whole recording of a job that took two seconds, with these events in its middle.
pub fn recording_of(events: [Event], exit_code: u8 = 0) -> Text {
  var writer = Writer()
  var text =
    writer.line(:started(Started { command: ["render", "hall.scene"], has_handlers: true }))
  for event in events { text += writer.line(event) }
  text + writer.line(:ended(Ended { at: 2_000_000, exit_code }))
}
