// Small generated jobs, for the tests of the modules that choose groups.
import ./timeline { ByteCount, Change, Timeline }

pub const group_count = 8

pub type SmallFile = Int where 0 <= it < 16
pub type SmallSpace = Int where 0 <= it <= 12

// There are two files in each group.
pub fn small_timeline(changes: [(SmallFile, SmallSpace)]) -> Timeline {
  Timeline {
    group_count,
    group_of: List.filled_by(2 * group_count, file => Size(file / 2)),
    changes: changes.map(((file, space)) => Change { file: Size(file), space: ByteCount(space) }),
  }
}
