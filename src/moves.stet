// Decides which moves still matter.
import diff

// `order` has the original numbers of the clauses that remain, in their current order, and only
// the `suspects` may be out of place. Returns as few of those as it takes to explain the order.
// So a clause that nobody moved is never said to have moved, even if that would be shorter.
pub fn still_needed(order: [Int], suspects: Set<Int>) -> Set<Int> {
  // A suspect can only be back in place if it's between the same two unmoved clauses as before.
  unmoved = order.filter(clause => not suspects.has(clause))
  var near_home = List<Int>(), unmoved_before = 0
  for clause in order {
    if not suspects.has(clause) {
      unmoved_before += 1
    } else if unmoved.partition_point(other => other < clause) == unmoved_before {
      near_home.push(clause)
    }
  }

  var in_place = Set.of(unmoved)
  for change in diff.items(near_home.sorted(), near_home) {
    if change is :same(_, at) { in_place.add(near_home[at]) }
  }

  Set.of(order).difference(in_place)
}
