// Finds the most valuable choice of items that fits in each of several knapsacks of one size, by
// branch and bound. For the planner, an item is a group and a knapsack is a crowded moment.

data Load { item: Size, weight: Int }

// `sacks` lists what weighs anything in each knapsack, with the most value for its weight first.
pub type Knapsacks { values: List<Int>, capacity: Int, sacks: List<List<Load>> = [] }

type Decision = undecided | taken | left_out

pub type Outcome =
  | better(List<Bool>)  // says whether each item is taken
  | nothing_better
  | out_of_work

pub fn Knapsacks.new(take values: List<Int>, capacity: Int) -> Knapsacks {
  require values.all(value => value > 0)

  Knapsacks { values, capacity }
}

// Adds a knapsack, in which each item has this weight.
pub fn Knapsacks.add(edit self, weights: [Int]) {
  var loads = List.filled_by(weights.size, item => Load { item, weight: weights[item] })
  loads.retain(load => load.weight > 0)

  // The bound is only sound if this order is exact, so it doesn't use floats.
  loads.sort_with((a, b) => i128(@values[a.item]) * b.weight > i128(@values[b.item]) * a.weight)
  @sacks.push(loads)
}

// Returns a value that one knapsack forces us to give up, however the undecided items are decided.
// Returns none if the items that are taken already overfill it.
fn Knapsacks.least_loss(self, loads: [Load], decisions: [Decision]) -> Int? {
  var room =
    @capacity - loads.sum(load => if decisions[load.item] is :taken { load.weight } else { 0 })
  if room < 0 { return none }

  var loss = 0
  for load in loads {
    if decisions[load.item] is not :undecided { continue }
    if load.weight <= room {
      room -= load.weight
      continue
    }

    // Pretend that the part of the item which fits could be taken.
    value = @values[load.item]
    loss += value - Int(i128(value) * room / load.weight)
    room = 0
  }

  loss
}

// Returns a value that no way of deciding the rest can exceed, or none if no way fits.
fn Knapsacks.ceiling(self, decisions: [Decision]) -> Int? {
  var loss = 0, total = 0
  for loads in @sacks { loss = max(loss, try @least_loss(loads, decisions)) }
  for item, value in @values {
    if decisions[item] is not :left_out { total += value }
  }

  total - loss
}

// Returns the items that weigh something in any knapsack, with the most valuable first.
fn Knapsacks.contested(self) -> List<Size> {
  var items = Set.of(@sacks.flat_map(loads => loads.map(load => load.item))).keys()
  items.sort_by(item => (-@values[item], item))
  items
}

// Looks for the best choice that's worth more than `to_beat`, and takes the effort out of `work`.
// If the work runs out after it has found a better choice, that one may not be the best.
pub fn Knapsacks.search(self, to_beat: Int, edit work: Int) -> Outcome {
  order = @contested()
  var decisions = List.filled(@values.size, Decision.taken)
  for item in order { decisions[item] = :undecided }

  work_per_node = 1 + @values.size + @sacks.sum(loads => loads.size)
  var best: List<Bool>? = none, best_value = to_beat, depth = 0
  while work > 0 {
    work -= work_per_node
    if @ceiling(decisions) is some(ceiling) and ceiling > best_value {
      if depth < order.size {
        decisions[order[depth]] = :taken
        depth += 1
        continue
      }

      best = decisions.map(decision => decision is :taken)
      best_value = ceiling
    }

    // Go back to the latest item that was taken, and leave it out.
    while depth > 0 and decisions[order[depth - 1]] is :left_out {
      depth -= 1
      decisions[order[depth]] = :undecided
    }

    if depth == 0 { return :better(best else return :nothing_better) }
    decisions[order[depth - 1]] = :left_out
  }

  :better(best else return :out_of_work)
}
