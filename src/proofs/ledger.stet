// Why holding growth back loses no peak.
part of ledger

spec fn size_in(entries: Map<FileNumber, Entry>, file: Size) -> Int {
  entry = entries.get(file) else return 0
  max(entry.length, entry.reserved)
}

// Each moment that's been seen is either covered by one that's written, or no larger than the
// present.
spec fn may_still_get_every_peak(written: [Event], seen: [Event]) -> Bool {
  every count in 0..=seen.size {
    is_within(seen[..count], seen) or is_ever_within(seen[..count], written)
  }
}

proof fn stays_ever_within(events: [Event], others: [Event], event: Event) {
  claim if is_ever_within(events, others) { is_ever_within(events, others + [event]) }
  claim if is_within(events, others) { is_ever_within(events, others) }

  prove every count in 0..=others.size { (others + [event])[..count] == others[..count] }
  prove others[..others.size] == others
}

proof fn gets_every_peak(written: [Event], seen: [Event]) {
  require may_still_get_every_peak(written, seen), is_within(seen, written)
  claim has_every_peak(written, seen)

  prove written[..written.size] == written
  prove every count in 0..=seen.size {
    if is_within(seen[..count], seen) { is_within(seen[..count], written[..written.size]) }
  }
}

proof fn writing_is_safe(written: [Event], seen: [Event], event: Event) {
  require may_still_get_every_peak(written, seen), has_every_peak(seen, written)
  require is_within(written + [event], seen)
  claim may_still_get_every_peak(written + [event], seen), has_every_peak(seen, written + [event])

  prove every count in 0..=seen.size {
    if is_ever_within(seen[..count], written) { is_ever_within(seen[..count], written + [event]) }
  } by {
    stays_ever_within(seen[..count], written, event)
  }

  stays_ever_within(written + [event], seen, event)
  prove every count in 0..=written.size { (written + [event])[..count] == written[..count] }
  prove (written + [event])[..written.size + 1] == written + [event]
}

proof fn seeing_more_is_safe(written: [Event], seen: [Event], event: Event) {
  require has_every_peak(seen, written)
  claim has_every_peak(seen + [event], written)

  prove every count in 0..=written.size { is_ever_within(written[..count], seen + [event]) } by {
    stays_ever_within(written[..count], seen, event)
  }
}

proof fn holding_back_is_safe(written: [Event], seen: [Event], growth: Event) {
  require may_still_get_every_peak(written, seen), has_every_peak(seen, written)
  require is_within(seen, seen + [growth])
  claim may_still_get_every_peak(written, seen + [growth]), has_every_peak(seen + [growth], written)

  seeing_more_is_safe(written, seen, growth)
  prove every count in 0..=seen.size { (seen + [growth])[..count] == seen[..count] }
  prove (seen + [growth])[..seen.size + 1] == seen + [growth]
}

// Once nothing is held back, any event may follow.
proof fn freeing_is_safe(written: [Event], seen: [Event], event: Event) {
  require may_still_get_every_peak(written, seen), has_every_peak(seen, written)
  require every file: Size { size_after(written, file) == size_after(seen, file) }
  claim may_still_get_every_peak(written + [event], seen + [event])
  claim has_every_peak(seen + [event], written + [event])

  gets_every_peak(written, seen)
  seeing_more_is_safe(written, seen, event)
  prove every count in 0..=seen.size { (seen + [event])[..count] == seen[..count] }
  prove (seen + [event])[..seen.size + 1] == seen + [event]
  writing_is_safe(written, seen + [event], event)
}
