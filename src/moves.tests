fn needed(order: [Int], suspects: [Int]) -> List<Int> {
  still_needed(order, Set.of(suspects)).keys().sorted()
}

test "moves that restore the order cancel out" {
  expect needed([1, 2, 3], [2]).is_empty()
  expect needed([1, 2, 3], [1, 2, 3]).is_empty()
}

test "a move past a clause that's since been struck isn't needed" {
  expect needed([1, 3], [1]).is_empty()
}

test "the fewest moves are kept, but only of clauses that were moved" {
  expect needed([2, 3, 1], [1, 2, 3]) == [1]
  expect needed([2, 3, 1], [2, 3]) == [2, 3]
  expect needed([3, 2, 1, 4], [1, 3, 4]) == [1, 3]
}
