// Why holding growth back loses no peak.
part of ledger

spec fn size_in(entries: Map<FileNumber, Entry>, file: Size) -> Int {
  entry = entries.get(file) else return 0
  max(entry.length, entry.reserved)
}

// Each moment that's been seen is either covered by one that's written, or no larger than the
// present.
spec fn may_still_get_every_peak(written: [Event], seen: [Event]) -> Bool {
  every count in 0..=seen.size {
    is_within(seen[..count], seen) or is_ever_within(seen[..count], written)
  }
}

proof fn gets_every_peak(written: [Event], seen: [Event]) {
  require may_still_get_every_peak(written, seen), is_within(seen, written)
  claim has_every_peak(written, seen)
}

proof fn writing_is_safe(written: [Event], seen: [Event], event: Event) {
  require may_still_get_every_peak(written, seen), has_every_peak(seen, written)
  require is_within(written + [event], seen)
  claim may_still_get_every_peak(written + [event], seen), has_every_peak(seen, written + [event])
}

// Once nothing is held back, any event may follow.
proof fn freeing_is_safe(written: [Event], seen: [Event], event: Event) {
  require may_still_get_every_peak(written, seen), has_every_peak(seen, written)
  require every file: Size { size_after(written, file) == size_after(seen, file) }
  claim may_still_get_every_peak(written + [event], seen + [event])
  claim has_every_peak(seen + [event], written + [event])

  gets_every_peak(written, seen)
}
