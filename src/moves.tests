fn needed(order: [Int], suspects: [Int]) -> List<Int> {
  still_needed(order, Set.of(suspects)).keys().sorted()
}

test "moves that restore the order cancel out" {
  expect needed([1, 2, 3], [2]).is_empty()
  expect needed([1, 2, 3], [1, 2, 3]).is_empty()
}

test "a move past a clause that's since been struck isn't needed" {
  expect needed([1, 3], [1]).is_empty()
}

test "the fewest moves are kept, but only of clauses that were moved" {
  expect needed([2, 3, 1], [1, 2, 3]) == [1]
  expect needed([2, 3, 1], [2, 3]) == [2, 3]
  expect needed([3, 2, 1, 4], [1, 3, 4]) == [1, 3]
}

// Each amendment is the order that it leaves, and the clauses that it moved or put back.
fn away_after(amendments: [(List<Int>, List<Int>)]) -> List<(Int, Int)> {
  var places = Places()
  for (order, arrivals) in amendments { places.update(order, Set.of(arrivals)) }
  places.away.map((item, place) => (item, place)).sorted()
}

test "clauses that are sent to one gap all stand between the same two homes" {
  expect away_after([([3, 1, 2, 4], [1, 2])]) == [(1, 7), (2, 7)]
}

test "neighbors that come back into order go home, whichever moved first" {
  expect away_after([([2, 1, 3], [1]), ([1, 2, 3], [2])]).is_empty()
  expect away_after([([2, 1, 3], [2]), ([1, 2, 3], [1])]).is_empty()
  expect away_after([([1, 3, 2], [2]), ([1, 2, 3], [3])]).is_empty()
}

test "they stay away while another clause stands among their homes" {
  expect away_after([([2, 1, 3], [1]), ([2, 3, 1], [3]), ([3, 1, 2], [2])]).size == 3
  expect away_after([([1, 3, 2], [3]), ([3, 1, 2], [1]), ([2, 3, 1], [2])]).size == 3
}

test "a clause stays away while one that it passed is struck" {
  expect away_after([([2, 1, 3], [1]), ([1, 3], [])]) == [(1, 5)]
  expect away_after([([1, 3, 2], [3]), ([1, 3], [])]) == [(3, 3)]
}
