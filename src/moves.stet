// Decides which moves still matter.
import diff

// The orders that led to the current one, each with the places that explain it. Coming back to one
// forgets everything since, so the same clauses count as moved as did then.
//
// Each `order` here has the original numbers of the clauses that remain, in the text's order.
// Parts have a trail of their own, in which each goes by a number too.
pub type Trail { stages: List<Stage> }
  claim @stages.size > 0
  claim every j in 0..@stages.size {
    every i in 0..j { @stages[i].order != @stages[j].order }
  }

data Stage { order: List<Int>, places: Places }

pub fn Trail.new(order: [Int]) -> Trail { Trail { stages: [Stage { order, places: Places() }] } }

// Records an amendment, which moved or put back the `arrivals`.
pub fn Trail.update(edit self, order: [Int], arrivals: Set<Int>) {
  claim @stages[@stages.size - 1].order == order

  // An order that comes again leaves the trail just as it was then.
  claim every at, stage in old @stages {
    if stage.order == order { identical(@stages[..], (old @stages)[..at + 1]) }
  }

  claim if (old @stages).all(stage => stage.order != order) {
    identical(@stages[..@stages.size - 1], (old @stages)[..])
  }

  if @stages.find_where(stage => stage.order == order) is some(at) {
    @stages.truncate(at + 1)
    return
  }

  var places = @stages[@stages.size - 1].places
  places.update(order, arrivals)
  @stages.push(Stage { order, places })
}

// Returns the clauses that the combined amendment has to move. Here `order` also has the
// `stand_ins`, which no stage records, and which may be anywhere.
pub fn Trail.moved(self, order: [Int], stand_ins: Set<Int>) -> Set<Int> {
  @stages[@stages.size - 1].places.moved(order, stand_ins)
}

// Where the original's clauses stand, on a scale that no amendment changes. Clause n is at home at
// 2n, and one that's been moved stands at the odd number between two homes. A home stays where it
// is while its clause is away or struck, so a clause that goes and comes back leaves no trace.
type Places { away: Map<Int, Int> = Map() }

fn Places.new() -> Places { Places {} }

fn home(clause: Int) -> Int { 2 * clause }

fn Places.of(self, clause: Int) -> Int { @away.get(clause) else home(clause) }

fn Places.update(edit self, order: [Int], arrivals: Set<Int>) {
  claim every clause, _ in @away { (old @away).has(clause) or arrivals.has(clause) }

  wanted = order.map(clause => if arrivals.has(clause) { home(clause) } else { @of(clause) })
  strays = still_needed(wanted, Set.of(arrivals.map(clause => home(clause))))

  @away.clear()
  var place = 0
  for at, clause in order {
    // A clause that didn't land at home stands just after the one before it.
    place = if strays.has(wanted[at]) { place | 1 } else { wanted[at] }
    if place != home(clause) { @away[clause] = place }
  }

  @settle(order)
}

// Sends home each run of clauses, such as 3, 4 and 5, that only changed places with each other and
// are in order again.
fn Places.settle(edit self, order: [Int]) {
  claim every clause, _ in @away { (old @away).has(clause) }

  var start = 0
  for at, last in order {
    if order.get(at + 1) == last + 1 { continue }

    first = order[start]
    is_among_its_homes = home(first) - 1 <= @of(first) and @of(last) <= home(last) + 1
    has_no_intruder = (start == 0 or @of(order[start - 1]) < home(first))
      and (at + 1 == order.size or home(last) < @of(order[at + 1]))
    if is_among_its_homes and has_no_intruder {
      for clause in order[start..at + 1] { _ = @away.swap_remove(clause) }
    }

    start = at + 1
  }
}

fn Places.moved(self, order: [Int], stand_ins: Set<Int>) -> Set<Int> {
  claim every clause in result { @away.has(clause) or stand_ins.has(clause) }

  still_needed(order, Set.of(@away.keys()).union(stand_ins))
}

// Only the `suspects` in `order` may be out of place. Returns as few of those as it takes to
// explain the order. So a clause that nobody moved is never said to have moved, even if that would
// be shorter.
fn still_needed(order: [Int], suspects: Set<Int>) -> Set<Int> {
  claim every clause in result { suspects.has(clause) }

  // A suspect can only be back in place if it's between the same two unmoved clauses as before.
  unmoved = order.filter(clause => not suspects.has(clause))
  var near_home = List<Int>(), unmoved_before = 0
  for clause in order {
    if not suspects.has(clause) {
      unmoved_before += 1
    } else if unmoved.partition_point(other => other < clause) == unmoved_before {
      near_home.push(clause)
    }
  }

  var in_place = Set.of(unmoved)
  for change in diff.items(near_home.sorted(), near_home) {
    if change is :same(_, at) { in_place.add(near_home[at]) }
  }

  Set.of(order).difference(in_place)
}
