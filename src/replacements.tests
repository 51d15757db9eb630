type Slot = Int where 0 <= it < 4
type Maker = Int where 0 <= it < 3
type Action = replace_file(Slot, by: Slot) | adopt(Slot, Maker) | remove(Slot)

// Each slot's identity is given to a new file when its old one is removed.
data Slow { version: Version, replaced: Set<Origin> = Set() }

fn fresh(slot: Int) -> Slow {
  Slow { version: Version { identity: Identity { device: 0, inode: u64(slot) }, ownership: none } }
}

test "each lasting file's origin is paired with those of all that it came after" (
  actions: List<Action>,
) {
  var replacements = Replacements(), files = List.filled_by(4, slot => fresh(slot))
  var origins = List<Origin>()
  for action in actions {
    match action {
      :replace_file(slot, by) => {
        replacements.note(files[slot].version, files[by].version)
        var replaced = files[by].replaced.union(files[slot].replaced)
        if files[slot].version.ownership is some(ownership) { replaced.add(ownership.origin) }
        files[by].replaced = replaced
      }
      :adopt(slot, maker) => if files[slot].version.ownership is none {
        origin = Origin { program: "/bin/{maker}", folder: "/out" }
        files[slot].version.ownership = Ownership { number: origins.size, origin }
        origins.push(origin)
        replacements.adopt(files[slot].version)
      }
      :remove(slot) => {
        replacements.forget(files[slot].version.identity)
        files[slot] = fresh(slot)
      }
    }
  }

  var expected = Set<(Origin, Origin?)>()
  for file in files {
    for origin in file.replaced { expected.add((origin, file.version.ownership?.origin)) }
  }

  found = replacements.successions().keys()
  expect Set.of(found.map(it => (it.replaced, it.lasting.map(number => origins[number]))))
    == expected
  expect found.all(it => files.any(file => file.version.ownership?.number == it.lasting))
}
