// Finds one of the job's files by what the kernel shows of it.
import ./ledger { FileNumber }
import ./linux { Identity, Mapping }

// A file that isn't watched can't be known to be gone.
pub data Followed { number: FileNumber, is_watched: Bool }

pub type Identities {
  files: Map<Identity, Followed> = Map(),
  // The same files by their inodes' numbers, which is how a mapping shows them. The newest is last.
  by_inode: Map<u64, List<Identity>> = Map(),
  // Files that have been seen with several names, including those that aren't the job's yet.
  linked: Set<Identity> = Set(),
}
  claim every identity: Identity {
    @files.has(identity) == (@by_inode.get(identity.inode) is some(all) and all.has(identity))
  }

pub fn Identities.new() -> Identities { Identities {} }

pub fn Identities.is_empty(self) -> Bool { @files.is_empty() }

pub fn Identities.get(self, identity: Identity) -> Followed? { @files.get(identity) }

// This replaces any file that had the identity.
pub fn Identities.put(edit self, identity: Identity, followed: Followed) {
  _ = @by_inode.get_or_insert(identity.inode, []).push_unique(identity)
  @files[identity] = followed
}

pub fn Identities.remove(edit self, identity: Identity) {
  _ = @files.swap_remove(identity)
  _ = @linked.swap_remove(identity)
  var others = @by_inode.swap_remove(identity.inode) else return
  others.retain(it => it != identity)
  if not others.is_empty() { @by_inode[identity.inode] = others }
}

pub fn Identities.mapped_by(self, mapping: Mapping) -> Followed? {
  candidates = try @by_inode.get(mapping.inode)

  // On Btrfs and overlays, a mapping's device isn't the one that stat gives.
  at = candidates.find_last_where(it => it.device == mapping.device) else candidates.size - 1
  @get(candidates[at])
}

// Any gone file that had this identity has to be removed first, or the mark would go with it.
pub fn Identities.mark_linked(edit self, identity: Identity) { @linked.add(identity) }

pub fn Identities.is_linked(self, identity: Identity) -> Bool { @linked.has(identity) }

test "a mapping is of the newest file with its inode, on its own device if there's one" {
  var identities = Identities()
  for number, device in [1, 1, 2] {
    identity = Identity { device: u64(device), inode: 7, handle: [u8(number)] }
    identities.put(identity, Followed { number, is_watched: true })
  }

  mapping = Mapping { device: 1, inode: 7, offset: 0 }
  expect identities.mapped_by(mapping)?.number == 1
  expect identities.mapped_by(Mapping { ..mapping, device: 3 })?.number == 2
  expect identities.mapped_by(Mapping { ..mapping, inode: 8 }) is none

  identities.remove(Identity { device: 1, inode: 7, handle: [1] })
  expect identities.mapped_by(mapping)?.number == 0
}
