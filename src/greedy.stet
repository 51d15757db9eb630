// A quick first choice of groups: take the ones that save most for their size, while they fit.
import ./queue { AtOnce, Footprint, Queue, Track, most_space }

// A group that's worth moving.
pub data Candidate { saving: Int, track: Track }

// A run of changes: what they add up to, and the highest that their running total gets.
data Span { growth: Int = 0, peak: Int = 0 }

// A segment tree over a timeline's changes, so that trying a group costs time for its own steps
// only. Node 1 is the root, node n has the children 2n and 2n + 1, and the leaves come last.
type PeakTree { spans: List<Span> }

fn PeakTree.new(change_count: Size) -> PeakTree {
  var leaves = 1
  while leaves < change_count { leaves *= 2 }
  PeakTree { spans: List.filled(2 * leaves, Span {}) }
}

fn PeakTree.footprint(self) -> Footprint {
  Footprint { peak: @spans[1].peak, left: @spans[1].growth }
}

fn PeakTree.set(edit self, at: Size, growth: Int) {
  var node = @spans.size / 2 + at
  @spans[node] = Span { growth, peak: max(growth, 0) }
  while node > 1 {
    node /= 2
    (left, right) = (@spans[2 * node], @spans[2 * node + 1])
    @spans[node] = Span {
      growth: left.growth + right.growth,
      peak: max(left.peak, left.growth + right.peak),
    }
  }
}

// The traffic that's saved for each byte of memory. A group that needs none comes first.
fn Candidate.density(self, at_once: AtOnce) -> F64 {
  need = @track.need(at_once)
  if need == 0 { F64.infinity() } else { F64(@saving) / F64(need) }
}

// Returns whether each candidate is picked. No other one could be added to those that are. Any that
// are true in `first` are tried before the rest.
pub fn pick(candidates: [Candidate], queue: Queue, memory: Int, first: [Bool] = []) -> List<Bool> {
  densities = candidates.map(candidate => candidate.density(queue.at_once))
  var order = List.filled_by(candidates.size, index => index)
  order.sort_by(index => (first.get(index) != true, -densities[index]))

  var trees = queue.runs.map(run => PeakTree(run.changes.size))
  var picked = List.filled(candidates.size, false)
  for index in order {
    track = candidates[index].track
    for run, steps in track.runs {
      for step in steps { trees[run].set(step.at, step.growth) }
    }

    picked[index] = most_space(trees.map(tree => tree.footprint()), queue.at_once) <= memory
    if picked[index] { continue }
    for run, steps in track.runs {
      for step in steps { trees[run].set(step.at, 0) }
    }
  }

  picked
}
