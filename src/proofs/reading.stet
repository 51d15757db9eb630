// Why the changes keep up with the events.
part of reading

proof fn keeps_every_size(before: [Change], after: [Change], events: [Event], event: Event) {
  require has_every_size(before, events)
  require if event is :resized(_) | :gone(_) {
    after.size == before.size + 1 and after[..before.size] == before
  } else {
    after == before
  }

  require if event is :resized(resized) {
    after[before.size].file == resized.file
      and after[before.size].space == (resized.size + 4095) / 4096 * 4096
  }

  require if event is :gone(gone) { after[before.size] == Change { file: gone.file, space: 0 } }
  claim has_every_size(after, events + [event])
}
