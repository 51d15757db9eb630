import ./groups
import ./samples { history_of }

fn Ledger.make_in(edit self, folder: Str) -> FileNumber {
  @make(0, Origin { program: "render", folder }, "tile", false)
}

fn Ledger.sizes(edit self) -> List<Int> {
  @finish()
  @take_events()
    .filter_map(event => if event is :resized(resized) { Int(resized.size) } else { none })
}

test "steady growth is one event, and a size before a truncation is kept" {
  var ledger = Ledger()
  file = ledger.make_in("/tmp")
  for length in 1..=1000 { ledger.set_length(file, length) }
  ledger.set_length(file, 10)
  ledger.set_length(file, 20)
  expect ledger.sizes() == [1000, 10, 20]
}

test "reserved space counts until the file is truncated" {
  var ledger = Ledger()
  file = ledger.make_in("/tmp")
  ledger.reserve(file, 500)
  ledger.set_length(file, 20)
  ledger.set_length(file, 10)
  expect ledger.sizes() == [500, 10]
}

test "each kind of gap is recorded once" {
  var ledger = Ledger()
  ledger.note_gap(:async_io)
  ledger.note_gap(:async_io)
  expect ledger.take_events() == [:missed(Missed { gap: :async_io })]
}

test "each program and folder that handles a file is recorded once" {
  var ledger = Ledger()
  (file, by) = (ledger.make_in("/tmp"), Origin { program: "mv", folder: "/out" })
  ledger.note_handler(file, by)
  ledger.note_handler(file, by)
  expect ledger.take_events()[1..] == [:handled(Handled { file, by })]
}

type Slot = Int where 0 <= it < 3
type Pages = Int where 0 <= it <= 9
type Action = resize(Slot, Pages) | replace_file(Slot)

test "holding growth back loses no peak, whichever groups are chosen" (
  actions: List<Action>,
  chosen: [Bool; 3],
) {
  var ledger = Ledger(), files = List<FileNumber>(), sizes = [0; 3], peak = 0
  for slot in 0..3 { files.push(ledger.make_in("/{slot}")) }
  for action in actions {
    match action {
      :resize(slot, pages) => {
        ledger.set_length(files[slot], pages * 4096)
        if chosen[slot] { sizes[slot] = pages * 4096 }
      }
      :replace_file(slot) => {
        ledger.remove(files[slot], 0)
        files[slot] = ledger.make_in("/{slot}")
        sizes[slot] = 0
      }
    }

    peak = max(peak, sizes.sum())
  }

  ledger.finish()
  expect groups.group_files([history_of(ledger.take_events())]).queue.need(chosen).bytes == peak
}
