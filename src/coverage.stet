// Keeps track of which bytes of a file have ever been mapped.
import ./timeline { ByteCount }

// The longest mapping that has begun at each offset. It may run past the file's end.
pub type Coverage { lengths: Map<ByteCount, ByteCount> = Map() }

pub fn Coverage.new() -> Coverage { Coverage {} }

pub fn Coverage.is_empty(self) -> Bool { @lengths.is_empty() }

pub fn Coverage.add(edit self, offset: ByteCount, length: ByteCount) {
  edit longest = @lengths.get_or_insert(offset, 0)
  longest = max(longest, length)
}

// How many of a file's bytes are covered, if it's this long.
pub fn Coverage.count(self, file_length: ByteCount) -> ByteCount {
  claim result <= file_length

  var count = 0, reached = 0
  for offset in @lengths.keys().sorted() {
    if offset >= file_length { break }
    length = @lengths.get(offset) else panic("this is one of its keys")
    end = offset + min(length, file_length - offset)
    if end > reached {
      count += end - max(offset, reached)
      reached = end
    }
  }

  count
}

type Small = Int where 0 <= it <= 40

test "each byte that's covered counts once" (spans: List<(Small, Small)>, file_length: Small) {
  var coverage = Coverage(), bytes = Set<Int>()
  for (offset, length) in spans {
    coverage.add(offset, length)
    for byte in offset..min(offset + length, file_length) { bytes.add(byte) }
  }

  expect coverage.count(file_length) == bytes.size
}

test "a mapping may run past the largest integer" {
  var coverage = Coverage()
  coverage.add(Int.max_value() - 5, Int.max_value())
  expect coverage.count(Int.max_value()) == 5
}
