import ./samples {
  FewAtOnce, SmallFile, SmallSpace, group_count, slow_need, slow_spaces, small_queue,
}

test "two smaller groups beat the one that a greedy pick would take" {
  expect plan(small_queue([[(0, 6), (2, 5), (4, 5)]]), [7, 5, 5, 0, 0, 0, 0, 0], 10) == Plan {
    chosen: [false, true, true, false, false, false, false, false],
    peak: 10,
    saving: 10,
    is_best: true,
  }
}

test "with no work to spare, the plan is the greedy pick and isn't called the best" {
  expect plan(small_queue([[(0, 6), (2, 5), (4, 5)]]), [7, 5, 5, 0, 0, 0, 0, 0], 10, work: 0)
    == Plan {
      chosen: [true, false, false, false, false, false, false, false],
      peak: 6,
      saving: 7,
      is_best: false,
    }
}

test "a search that stops early doesn't let a tiny group crowd out a far better one" {
  expect plan(small_queue([[(0, 1), (2, 10)]]), [20, 100, 0, 0, 0, 0, 0, 0], 10, work: 0) == Plan {
    chosen: [false, true, false, false, false, false, false, false],
    peak: 10,
    saving: 100,
    is_best: false,
  }
}

test "a search that stops early still moves what fits beside the best single group" {
  queue = small_queue([[(0, 1), (2, 10), (0, 0), (2, 0), (4, 5)]])
  expect plan(queue, [20, 100, 3, 0, 0, 0, 0, 0], 10, work: 0) == Plan {
    chosen: [false, true, true, false, false, false, false, false],
    peak: 10,
    saving: 103,
    is_best: false,
  }
}

test "a job with no groups has an empty plan" {
  timeline = Timeline { group_count: 0, group_of: [], changes: [] }
  expect plan(Queue { group_count: 0, runs: [timeline], at_once: 1 }, [], 0)
    == Plan { chosen: [], peak: 0, saving: 0, is_best: true }
}

// The model's peak, which adds up every file again at every moment.
fn slow_peak(changes: [(SmallFile, SmallSpace)], chosen: [Bool]) -> Int {
  var spaces = List.filled(2 * group_count, 0), peak = 0
  for (file, space) in changes {
    if chosen[file / 2] { spaces[file] = space }
    peak = max(peak, spaces.sum())
  }

  peak
}

fn slow_saving(savings: [Int], chosen: [Bool]) -> Int {
  var total = 0
  for group, saving in savings {
    if chosen[group] { total += saving }
  }

  total
}

type SmallMemory = Int where 0 <= it <= 60

test "no choice that fits saves more than the plan" (
  changes: [(SmallFile, SmallSpace); 24],
  small_savings: [u8; group_count],
  memory: SmallMemory,
) {
  savings = small_savings.map(saving => Int(saving))
  var most = 0
  for bits in 0..(1 << group_count) {
    chosen = List.filled_by(group_count, group => ((bits >> group) & 1) == 1)
    if slow_peak(changes, chosen) <= memory { most = max(most, slow_saving(savings, chosen)) }
  }

  found = plan(small_queue([copy changes[..]]), savings, memory)
  expect found.is_best
  expect found.saving == most
  expect found.saving == slow_saving(savings, found.chosen)
  expect found.peak == slow_peak(changes, found.chosen)
  expect found.peak <= memory
}

test "wherever the search stops, the plan fits and only says that it's the best if it is" (
  changes: [(SmallFile, SmallSpace); 24],
  small_savings: [u8; group_count],
  memory: SmallMemory,
  work: u16,
) {
  savings = small_savings.map(saving => Int(saving))
  found = plan(small_queue([copy changes[..]]), savings, memory, work: work % 2000)
  expect slow_peak(changes, found.chosen) == found.peak and found.peak <= memory
  expect found.saving == slow_saving(savings, found.chosen)
  if found.is_best {
    expect found.saving == plan(small_queue([copy changes[..]]), savings, memory).saving
  }
}

test "wherever the search stops, no group that's left out would fit beside the chosen ones" (
  changes: [(SmallFile, SmallSpace); 24],
  small_savings: [u8; group_count],
  memory: SmallMemory,
  work: u16,
) {
  savings = small_savings.map(saving => Int(saving))
  found = plan(small_queue([copy changes[..]]), savings, memory, work: work % 300)
  for group, saving in savings {
    if saving == 0 or found.chosen[group] { continue }
    expect slow_peak(changes, List.filled_by(group_count, at => found.chosen[at] or at == group))
      > memory
  }
}

test "a queue's plan is the best for all of its runs, and not for any one" {
  queue = small_queue([[(0, 6), (2, 2), (0, 0), (2, 0)], [(0, 1), (2, 7), (0, 0), (2, 0)]], 2)
  expect plan(queue, [7, 9, 0, 0, 0, 0, 0, 0], 8) == Plan {
    chosen: [true, false, false, false, false, false, false, false],
    peak: 7,
    saving: 7,
    is_best: true,
  }
}

type ThreeRuns = [[(SmallFile, SmallSpace); 6]; 3]

// Each run ends by removing its files, apart from those that are `kept`.
fn with_cleanup(drawn: ThreeRuns, kept: [Bool]) -> List<List<(SmallFile, SmallSpace)>> {
  drawn.map(changes => {
    removed = changes.filter(((file, _)) => not kept[file])
    changes.map(change => change) + removed.map(((file, _)) => (file, SmallSpace(0)))
  })
}

test "a queue's plan fits however its runs overlap, and is as good as it says" (
  drawn: ThreeRuns,
  kept: [Bool; 2 * group_count],
  at_once: FewAtOnce,
  small_savings: [u8; group_count],
  memory: SmallMemory,
  work: u16,
) {
  (runs, savings) = (with_cleanup(drawn, kept), small_savings.map(saving => Int(saving)))
  queue = small_queue(runs, at_once)
  (full, hurried) = (plan(queue, savings, memory), plan(queue, savings, memory, work: work % 600))
  expect full.is_best
  for bits in 0..(1 << group_count) {
    chosen = List.filled_by(group_count, group => ((bits >> group) & 1) == 1)
    need = slow_need(runs.map(changes => slow_spaces(changes, chosen)), at_once)
    saving = slow_saving(savings, chosen)
    for found in [full, hurried] {
      if chosen == found.chosen {
        expect found.peak == need <= memory and found.saving == saving
      }

      adds_to_it = every group in 0..group_count { chosen[group] or not found.chosen[group] }
      if need <= memory and (found.is_best or adds_to_it or chosen.count(it => it) == 1) {
        expect saving <= found.saving
      }
    }
  }
}
