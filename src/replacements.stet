// Works out which of the job's files gave way to lasting ones, however many came in between.
//
// That's only known once the job has ended. So each replacement is noted as it's made, and they're
// then followed back from the files that are left.
import ./ledger { FileNumber }
import ./linux { Identity }
import ./recording { Origin }

pub data Ownership { number: FileNumber, origin: Origin }

// `ownership` is none if the file isn't the job's.
pub data Version { identity: Identity, ownership: Ownership? }

// A file that was made by `replaced` gave way to a lasting one, which is none if it isn't the
// job's.
pub data Succession { replaced: Origin, lasting: FileNumber? }

// These are positions in `versions`.
data Step { from: Size, to: Size }

// `current` has the position of each file that isn't known to be gone.
pub type Replacements {
  versions: List<Ownership?> = [],
  current: Map<Identity, Size> = Map(),
  steps: List<Step> = [],
}

pub fn Replacements.new() -> Replacements { Replacements {} }

pub fn Replacements.has(self, identity: Identity) -> Bool { @current.has(identity) }

pub fn Replacements.note(edit self, replaced: Version, by: Version) {
  step = Step { from: @position(replaced), to: @position(by) }
  @steps.push(step)
}

// Call this when a file becomes the job's.
pub fn Replacements.adopt(edit self, version: Version) {
  from = @current.swap_remove(version.identity) else return
  step = Step { from, to: @position(version) }
  @steps.push(step)
}

// Call this when a file is gone.
pub fn Replacements.forget(edit self, identity: Identity) { _ = @current.swap_remove(identity) }

fn Replacements.position(edit self, version: Version) -> Size {
  position = @current.get_or_insert(version.identity, @versions.size)
  if position == @versions.size { @versions.push(version.ownership) }
  position
}

// Lasting files that have one origin all hold back the same groups, so one stands for the rest.
pub fn Replacements.successions(self) -> Set<Succession> {
  var heirs = List.filled(@versions.size, Map<Origin?, FileNumber?>())
  for _, position in @current {
    ownership = @versions[position]
    heirs[position][ownership?.origin] = ownership?.number
  }

  var found = Set<Succession>()
  for step in reverse @steps {
    for origin, lasting in copy heirs[step.to] {
      _ = heirs[step.from].get_or_insert(origin, lasting)
      if @versions[step.from] is some(ownership) {
        found.add(Succession { replaced: ownership.origin, lasting })
      }
    }
  }

  found
}
