fn search_with(values: [Int], sacks: [List<Int>], to_beat: Int, work: Int) -> Outcome {
  var knapsacks = Knapsacks(copy values, 10), work_left = work
  for weights in sacks { knapsacks.add(weights) }
  knapsacks.search(to_beat, edit work_left)
}

test "two plain items beat the densest one" {
  expect search_with([7, 5, 5], [[6, 5, 5]], 0, 1000) == :better([false, true, true])
  expect search_with([7, 5, 5], [[6, 5, 5]], 10, 1000) == :nothing_better
}

test "a choice has to fit in every knapsack" {
  expect search_with([7, 5, 4], [[6, 5, 5], [0, 6, 6]], 0, 1000) == :better([true, false, false])
}

test "an item that weighs nothing is always taken" {
  expect search_with([1, 9], [[0, 11]], 0, 1000) == :better([true, false])
}

test "a search that runs out of work doesn't say that there's nothing better" {
  expect search_with([7, 5, 5], [[6, 5, 5]], 7, 10) == :out_of_work
}
