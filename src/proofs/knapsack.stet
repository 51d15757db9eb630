// Why the search never passes over a better pick.
part of knapsack

spec fn is_denser(values: [Int], a: Load, b: Load) -> Bool {
  (values.get(a.item) else 0) * b.weight > (values.get(b.item) else 0) * a.weight
}

spec fn are_loads(values: [Int], loads: [Load]) -> Bool {
  every load in loads {
    load.item < values.size and load.weight > 0 and values[load.item] > 0
  }
}

spec fn are_distinct(loads: [Load]) -> Bool {
  every later in 0..loads.size {
    every earlier in 0..later { loads[earlier].item != loads[later].item }
  }
}

spec fn is_sack(values: [Int], loads: [Load]) -> Bool {
  are_loads(values, loads) and are_distinct(loads) and every later in 0..loads.size {
    every earlier in 0..later { not is_denser(values, loads[later], loads[earlier]) }
  }
}

spec fn weight_of(loads: [Load], pick: [Bool]) -> Int {
  loads.sum(load => if pick.get(load.item) == true { load.weight } else { 0 })
}

// The bound for one knapsack

// Whether the pick has each of these loads that's been taken.
spec fn follows(loads: [Load], decisions: [Decision], pick: [Bool]) -> Bool {
  every load in loads {
    if decisions.get(load.item) == Decision.taken { pick.get(load.item) == true }
  }
}

spec fn is_open(decisions: [Decision], item: Int) -> Bool {
  decisions.get(item) == Decision.undecided
}

// For each item, its value if it's undecided and the pick leaves it out.
spec fn losses(values: [Int], decisions: [Decision], pick: [Bool]) -> [Int] {
  range_list(0, values.size).map(item => {
    if is_open(decisions, item) and pick.get(item) != true { values[item] } else { 0 }
  })
}

spec fn given_up(values: [Int], decisions: [Decision], pick: [Bool]) -> Int {
  losses(values, decisions, pick).sum()
}

spec fn share_of(amounts: [Int], loads: [Load]) -> Int {
  loads.sum(load => amounts.get(load.item) else 0)
}

spec fn open_weight(loads: [Load], decisions: [Decision], pick: [Bool]) -> Int {
  loads.sum(load => if is_open(decisions, load.item) and pick.get(load.item) == true {
    load.weight
  } else {
    0
  })
}

spec data Filling { room: Int, loss: Int }

spec fn with_item(before: Filling, value: Int, weight: Int) -> Filling {
  if weight <= before.room or weight <= 0 {
    return Filling { ..before, room: before.room - weight }
  }

  Filling { room: 0, loss: before.loss + value - value * before.room / weight }
}

// What `least_loss` has worked out after these loads.
spec fn filled(values: [Int], loads: [Load], decisions: [Decision], start: Int) -> Filling {
  last = loads.last() else return Filling { room: start, loss: 0 }
  before = filled(values, loads[..loads.size - 1], decisions, start)
  if not is_open(decisions, last.item) { return before }
  with_item(before, values.get(last.item) else 0, last.weight)
}

// A pick has given up `behind` more value than the filling, and has `spare` more room. This says
// that items of this density can't make that up. Once the room is full, the loss has been rounded.
spec fn cannot_catch_up(behind: Int, spare: Int, room: Int, value: Int, weight: Int) -> Bool {
  opaque
  if room > 0 { behind * weight >= value * spare } else { (behind + 1) * weight > value * spare }
}

proof fn stays_behind(
  before: Filling,
  behind: Int,
  spare: Int,
  value: Int,
  weight: Int,
  is_picked: Bool,
) {
  require value > 0, weight > 0, before.room >= 0, spare >= 0
  require cannot_catch_up(behind, spare, before.room, value, weight)

  spec after = with_item(before, value, weight)
  spec now_behind = behind + (if is_picked { 0 } else { value }) - (after.loss - before.loss)
  spec now_spare = spare + before.room - after.room - (if is_picked { weight } else { 0 })
  claim after.room >= 0 and cannot_catch_up(now_behind, now_spare, after.room, value, weight)
  claim if now_spare >= 0 { now_behind >= 0 }
}

proof fn less_dense_is_no_help(
  behind: Int,
  spare: Int,
  room: Int,
  value: Int,
  weight: Int,
  next_value: Int,
  next_weight: Int,
) {
  require weight > 0, next_weight > 0, spare >= 0, next_value * weight <= value * next_weight
  require cannot_catch_up(behind, spare, room, value, weight)
  claim cannot_catch_up(behind, spare, room, next_value, next_weight)
}

proof fn no_pick_catches_up(
  values: [Int],
  loads: [Load],
  decisions: [Decision],
  pick: [Bool],
  start: Int,
  count: Int,
) {
  require is_sack(values, loads), 0 <= count <= loads.size
  require 0 <= open_weight(loads[..count], decisions, pick) <= start

  spec filling = filled(values, loads[..count], decisions, start)
  spec behind = share_of(losses(values, decisions, pick), loads[..count]) - filling.loss
  spec spare = start - filling.room - open_weight(loads[..count], decisions, pick)
  claim filling.room >= 0 and behind >= 0 and spare >= 0
  claim every at in count..loads.size {
    cannot_catch_up(behind, spare, filling.room, values[loads[at].item], loads[at].weight)
  }

  decreases count

  if count > 0 {
    (done, load) = (loads[..count - 1], loads[count - 1])
    prove loads[..count] == done + [load]
    prove open_weight(done, decisions, pick) >= 0
    no_pick_catches_up(values, loads, decisions, pick, start, count - 1)
    if is_open(decisions, load.item) {
      before = filled(values, done, decisions, start)
      stays_behind(
        before,
        share_of(losses(values, decisions, pick), done) - before.loss,
        start - before.room - open_weight(done, decisions, pick),
        values[load.item],
        load.weight,
        pick.get(load.item) == true,
      )
      prove spare >= 0
      prove cannot_catch_up(behind, spare, filling.room, values[load.item], load.weight)
      prove every at in count..loads.size {
        cannot_catch_up(behind, spare, filling.room, values[loads[at].item], loads[at].weight)
      } by {
        prove not is_denser(values, loads[at], load)
        less_dense_is_no_help(
          behind,
          spare,
          filling.room,
          values[load.item],
          load.weight,
          values[loads[at].item],
          loads[at].weight,
        )
      }
    }
  }
}

proof fn share_is_within_sum(amounts: [Int], loads: [Load]) {
  require are_distinct(loads), every amount in amounts { amount >= 0 }
  require every load in loads { load.item < amounts.size }
  claim share_of(amounts, loads) <= amounts.sum()
  decreases loads.size

  if loads.last() is some(last) {
    (earlier, others) = (loads[..loads.size - 1], amounts.with_item_at(last.item, 0))
    share_is_within_sum(others, earlier)
  }
}

proof fn loss_is_forced(
  values: [Int],
  loads: [Load],
  decisions: [Decision],
  pick: [Bool],
  capacity: Int,
  start: Int,
) {
  require is_sack(values, loads), every value in values { value > 0 }
  require follows(loads, decisions, pick), weight_of(loads, pick) <= capacity
  require start
    == capacity
      - loads.sum(load => if decisions.get(load.item) == Decision.taken { load.weight } else { 0 })
  claim start >= 0
  claim filled(values, loads, decisions, start).loss <= given_up(values, decisions, pick)

  no_pick_catches_up(values, loads, decisions, pick, start, loads.size)
  share_is_within_sum(losses(values, decisions, pick), loads)
}

// The bound for all of them

spec fn leaves_out(decisions: [Decision], pick: [Bool]) -> Bool {
  every item, decision in decisions {
    if decision is :left_out { pick.get(item) != true }
  }
}

spec fn Knapsacks.allows(self, decisions: [Decision], pick: [Bool]) -> Bool {
  leaves_out(decisions, pick) and every loads in @sacks { follows(loads, decisions, pick) }
}

// The value of the first `count` items, without those that are left out.
spec fn kept(values: [Int], decisions: [Decision], count: Int) -> Int {
  range_list(0, count)
    .sum(item => if decisions.get(item) == Decision.left_out { 0 } else { values.get(item) else 0 })
}

// The walk through the tree of choices

spec fn Knapsacks.beats(self, pick: [Bool], value: Int) -> Bool {
  @can_hold(pick) and picked_sum(@values, pick) > value
}

spec fn Knapsacks.is_order(self, order: [Size]) -> Bool {
  (every later in 0..order.size {
    every earlier in 0..later { order[earlier] != order[later] }
  })
    and (every item in order { item < @values.size })
    and every loads in @sacks {
      every load in loads { order.has(load.item) }
    }
}

spec fn is_at(order: [Size], path: [Bool], decisions: [Decision]) -> Bool {
  path.size <= order.size
    and (every at, item in order {
      item < decisions.size
        and decisions[item]
          == if at >= path.size {
            Decision.undecided
          } else if path[at] {
            Decision.taken
          } else {
            Decision.left_out
          }
    })
    and every item, decision in decisions {
      if decision is :left_out {
        any other in order { other == item }
      }
    }
}

// Whether the pick begins as the path does.
spec fn is_below(order: [Size], path: [Bool], pick: [Bool]) -> Bool {
  path.size <= order.size
    and every at, is_taken in path { (pick.get(order[at]) == true) == is_taken }
}

// Whether the pick is in a branch that the search will go back to.
spec fn is_later(order: [Size], path: [Bool], pick: [Bool]) -> Bool {
  is_taken = path.last() else return false
  above = path[..path.size - 1]
  is_later(order, above, pick) or (is_taken and is_below(order, above + [false], pick))
}
