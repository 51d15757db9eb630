// Finds the most valuable choice of items that fits in each of several knapsacks of one size, by
// branch and bound. For the planner, an item is a group and a knapsack is a crowded moment.
part proofs/knapsack

data Load { item: Size, weight: Int }

// `sacks` lists what weighs anything in each knapsack, with the most value for its weight first.
pub type Knapsacks {
  pub readonly values: List<Int>,
  pub readonly capacity: Int,
  sacks: List<List<Load>> = [],
}
  claim every value in @values { value > 0 }
  claim every loads in @sacks { is_sack(@values, loads) }

// The sum of the amounts that are picked.
pub spec fn picked_sum(amounts: [Int], pick: [Bool]) -> Int {
  range_list(0, amounts.size).sum(item => if pick.get(item) == true { amounts[item] } else { 0 })
}

// Whether the picked items fit in every knapsack.
pub spec fn Knapsacks.can_hold(self, pick: [Bool]) -> Bool {
  every loads in @sacks { weight_of(loads, pick) <= @capacity }
}

type Decision = undecided | taken | left_out

pub type Outcome =
  | better(List<Bool>)  // says whether each item is taken
  | nothing_better
  | out_of_work

pub fn Knapsacks.new(take values: List<Int>, capacity: Int) -> Knapsacks {
  require values.all(value => value > 0)
  claim result.values == old values and result.capacity == capacity
  claim every pick: List<Bool> { result.can_hold(pick) }

  Knapsacks { values, capacity }
}

// Adds a knapsack, in which each item has this weight.
pub fn Knapsacks.add(edit self, weights: [Int]) {
  proved require weights.size == @values.size
  claim @values == old @values and @capacity == old @capacity
  claim if every weight in weights { weight >= 0 } {
    every pick: List<Bool> {
      @can_hold(pick) == ((old self).can_hold(pick) and picked_sum(weights, pick) <= @capacity)
    }
  }

  var loads = List.filled_by(weights.size, item => Load { item, weight: weights[item] })
  loads.retain(load => load.weight > 0)

  // The bound is only sound if this order is exact, so it doesn't use floats.
  loads.sort_with((a, b) => i128(@values[a.item]) * b.weight > i128(@values[b.item]) * a.weight)
  prove is_sack(@values, loads)
  prove every pick: List<Bool> {
    if every weight in weights { weight >= 0 } {
      weight_of(loads, pick) == picked_sum(weights, pick)
    }
  }

  @sacks.push(loads)
}

// Returns a value that one knapsack forces us to give up, however the undecided items are decided.
// Returns none if the items that are taken already overfill it.
fn Knapsacks.least_loss(self, loads: [Load], decisions: [Decision]) -> Int? {
  proved require is_sack(@values, loads), decisions.size == @values.size
  claim every pick: List<Bool> {
    if follows(loads, decisions, pick) and weight_of(loads, pick) <= @capacity {
      result is some(loss) and loss <= given_up(@values, decisions, pick)
    }
  }

  var room =
    @capacity - loads.sum(load => if decisions[load.item] is :taken { load.weight } else { 0 })
  spec start = room
  prove every pick: List<Bool> {
    if follows(loads, decisions, pick) and weight_of(loads, pick) <= @capacity {
      start >= 0
        and filled(@values, loads, decisions, start).loss <= given_up(@values, decisions, pick)
    }
  } by {
    loss_is_forced(@values, loads, decisions, pick, @capacity, start)
  }

  if room < 0 { return none }

  var loss = 0
  for at, load in loads {
    invariant room >= 0 and filled(@values, loads[..at], decisions, start) == Filling { room, loss }

    if decisions[load.item] is not :undecided { continue }
    if load.weight <= room {
      room -= load.weight
      continue
    }

    // Pretend that the part of the item which fits could be taken.
    value = @values[load.item]
    loss += value - Int(i128(value) * room / load.weight)
    room = 0
  }

  loss
}

// Returns a value that no way of deciding the rest can exceed, or none if no way fits.
fn Knapsacks.ceiling(self, decisions: [Decision]) -> Int? {
  proved require decisions.size == @values.size
  claim every pick: List<Bool> {
    if @allows(decisions, pick) and @can_hold(pick) {
      result is some(most) and picked_sum(@values, pick) <= most
    }
  }

  prove every pick: List<Bool> {
    if @allows(decisions, pick) {
      given_up(@values, decisions, pick) >= 0
        and picked_sum(@values, pick) + given_up(@values, decisions, pick)
          <= kept(@values, decisions, @values.size)
    }
  }

  var loss = 0, total = 0
  for loads in @sacks {
    invariant every pick: List<Bool> {
      if @allows(decisions, pick) and @can_hold(pick) { loss <= given_up(@values, decisions, pick) }
    }

    loss = max(loss, try @least_loss(loads, decisions))
  }

  for item, value in @values {
    invariant total == kept(@values, decisions, item)

    if decisions[item] is not :left_out { total += value }
  }

  total - loss
}

// Returns the items that weigh something in any knapsack, with the most valuable first.
fn Knapsacks.contested(self) -> List<Size> {
  claim @is_order(result)

  var items = Set.of(@sacks.flat_map(loads => loads.map(load => load.item))).keys()
  items.sort_by(item => (-@values[item], item))
  items
}

// Looks for the best choice that's worth more than `to_beat`, and takes the effort out of `work`.
// If the work runs out after it has found a better choice, that one may not be the best.
pub fn Knapsacks.search(self, to_beat: Int, edit work: Int) -> Outcome {
  claim if result is :nothing_better {
    every pick: List<Bool> {
      if @can_hold(pick) { picked_sum(@values, pick) <= to_beat }
    }
  }

  order = @contested()
  var decisions = List.filled(@values.size, Decision.taken)
  for item in order { decisions[item] = :undecided }

  work_per_node = 1 + @values.size + @sacks.sum(loads => loads.size)
  var best: List<Bool>? = none, best_value = to_beat, depth = 0
  spec var path = List<Bool>()
  while work > 0 {
    // `path` says which of the first `depth` items are taken. Any better pick is still to come.
    invariant depth == path.size
      and is_at(order, path, decisions)
      and decisions.size == @values.size
    invariant best is not none or best_value == to_beat
    invariant every pick: List<Bool> {
      if @beats(pick, best_value) { is_below(order, path, pick) or is_later(order, path, pick) }
    }

    work -= work_per_node
    if @ceiling(decisions) is some(ceiling) and ceiling > best_value {
      if depth < order.size {
        decisions[order[depth]] = :taken
        depth += 1
        spec path = path + [true]
        continue
      }

      best = decisions.map(decision => decision is :taken)
      best_value = ceiling
    }

    // Go back to the latest item that was taken, and leave it out.
    while depth > 0 and decisions[order[depth - 1]] is :left_out {
      invariant depth == path.size
        and is_at(order, path, decisions)
        and decisions.size == @values.size
      invariant every pick: List<Bool> {
        if @beats(pick, best_value) { is_later(order, path, pick) }
      }

      depth -= 1
      spec path = path[..depth]
      decisions[order[depth]] = :undecided
    }

    if depth == 0 { return :better(best else return :nothing_better) }
    decisions[order[depth - 1]] = :left_out
    spec path = path[..depth - 1] + [false]
  }

  :better(best else return :out_of_work)
}
