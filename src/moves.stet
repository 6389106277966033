// Decides which moves still matter.
//
// Clauses have one trail and parts have another, so an item here may be either. Each goes by a
// number that rises in the original's order: a clause's own number, or a part's `Address.key`. An
// `order` has the items that remain, as they now stand.
import diff

// The orders that led to the current one, each with the places that explain it. Coming back to one
// forgets everything since, so the same items count as moved as did then.
pub type Trail { stages: List<Stage> }
  claim @stages.size > 0
  claim every j in 0..@stages.size {
    every i in 0..j { @stages[i].order != @stages[j].order }
  }

data Stage { order: List<Int>, places: Places }

pub fn Trail.new(order: [Int]) -> Trail { Trail { stages: [Stage { order, places: Places() }] } }

// Records an amendment, which moved or put back the `arrivals`.
pub fn Trail.update(edit self, order: [Int], arrivals: Set<Int>) {
  claim @stages[@stages.size - 1].order == order

  // An order that comes again leaves the trail just as it was then.
  claim every at, stage in old @stages {
    if stage.order == order { identical(@stages[..], (old @stages)[..at + 1]) }
  }

  claim if (old @stages).all(stage => stage.order != order) {
    identical(@stages[..@stages.size - 1], (old @stages)[..])
  }

  if @stages.find_where(stage => stage.order == order) is some(at) {
    @stages.truncate(at + 1)
    return
  }

  var places = @stages[@stages.size - 1].places
  places.update(order, arrivals)
  @stages.push(Stage { order, places })
}

// Returns the items that the combined amendment has to move. Here `order` also has the
// `stand_ins`, which no stage records, and which may be anywhere.
pub fn Trail.moved(self, order: [Int], stand_ins: Set<Int>) -> Set<Int> {
  @stages[@stages.size - 1].places.moved(order, stand_ins)
}

// Where the original's items stand, on a scale that no amendment changes. Item n is at home at
// 2n, and one that's been moved stands at the odd number between two homes. A home stays where it
// is while its item is away or struck, so an item that goes and comes back leaves no trace.
type Places { away: Map<Int, Int> = Map() }

fn Places.new() -> Places { Places {} }

fn home(item: Int) -> Int { 2 * item }

// Where an item that didn't land at home stands, if the one before it is at `place`. After a home
// that's the next gap. After another that's away it's the same gap, since one more is a home.
fn just_after(place: Int) -> Int {
  if place % 2 == 0 { place + 1 } else { place }
}

fn Places.of(self, item: Int) -> Int { @away.get(item) else home(item) }

fn Places.update(edit self, order: [Int], arrivals: Set<Int>) {
  claim every item, _ in @away { (old @away).has(item) or arrivals.has(item) }

  wanted = order.map(item => if arrivals.has(item) { home(item) } else { @of(item) })
  strays = still_needed(wanted, Set.of(arrivals.map(item => home(item))))

  @away.clear()
  var place = 0
  for at, item in order {
    place = if strays.has(wanted[at]) { just_after(place) } else { wanted[at] }
    if place != home(item) { @away[item] = place }
  }

  @settle(order)
}

// Sends home each run of items, such as 3, 4 and 5, that only changed places with each other and
// are in order again.
fn Places.settle(edit self, order: [Int]) {
  claim every item, _ in @away { (old @away).has(item) }

  var start = 0
  for at, last in order {
    if order.get(at + 1) == last + 1 { continue }

    first = order[start]
    is_among_its_homes = home(first) - 1 <= @of(first) and @of(last) <= home(last) + 1
    has_no_intruder = (start == 0 or @of(order[start - 1]) < home(first))
      and (at + 1 == order.size or home(last) < @of(order[at + 1]))
    if is_among_its_homes and has_no_intruder {
      for item in order[start..at + 1] { _ = @away.swap_remove(item) }
    }

    start = at + 1
  }
}

fn Places.moved(self, order: [Int], stand_ins: Set<Int>) -> Set<Int> {
  claim every item in result { @away.has(item) or stand_ins.has(item) }

  still_needed(order, Set.of(@away.keys()).union(stand_ins))
}

// Only the `suspects` in `order` may be out of place. Returns as few of those as it takes to
// explain the order. So an item that nobody moved is never said to have moved, even if that would
// be shorter.
fn still_needed(order: [Int], suspects: Set<Int>) -> Set<Int> {
  claim every item in result { suspects.has(item) }

  // A suspect can only be back in place if it's between the same two unmoved items as before.
  unmoved = order.filter(item => not suspects.has(item))
  var near_home = List<Int>(), unmoved_before = 0
  for item in order {
    if not suspects.has(item) {
      unmoved_before += 1
    } else if unmoved.partition_point(other => other < item) == unmoved_before {
      near_home.push(item)
    }
  }

  var in_place = Set.of(unmoved)
  for change in diff.items(near_home.sorted(), near_home) {
    if change is :same(_, at) { in_place.add(near_home[at]) }
  }

  Set.of(order).difference(in_place)
}
