// Works out which clauses and parts an amendment leaves, and in what order.
import ./addressing { Address }
import ./amendment { Action, Host, Instruction, Place }
import ./lettering { max_parts }
import ./proposal { Proposal }
import ./source { Rejection }

// A clause or part of the text in force, or a new one, by the index of its instruction.
pub type Source = existing(Address) | inserted(instruction: Size)

// Where a clause of the amended text comes from, and each of its parts.
pub data Group { source: Source, parts: List<Source> }

// What stands at an address of the amended text.
pub spec fn source_at(groups: [Group], address: Address) -> Source? {
  if not (1 <= address.clause <= groups.size) { return none }
  group = groups[address.clause - 1]
  if address.is_part() { group.parts.get(address.part - 1) } else { group.source }
}

pub fn arrange(in_force: Proposal, instructions: [Instruction]) -> List<Group> {
  claim succeeds
    == (line_up(in_force, instructions) returns all
      and every clause in held_by(none, all) { held_by(clause, all).size <= max_parts })

  claim if succeeds {
    has_clear_addresses(in_force, instructions) and has_no_clash(instructions)
  }

  claim if succeeds {
    every group in result { group.parts.size <= max_parts }
  }

  claim if succeeds { is_rightly_held(result, in_force, instructions) }
  claim if succeeds { loses_nothing(result, in_force, instructions) }
  claim if succeeds { repeats_nothing(result) }

  // What's moved or new lands where it was sent, and the rest keep their order.
  claim if succeeds {
    are_in_order(result.map(group => group.source), instructions)
      and every group in result { are_in_order(group.parts, instructions) }
  }

  seats = line_up(in_force, instructions)
  members = by_holder(seats)
  groups = (members.get(none) else []).map(origin => Group {
    source: origin,
    parts: members.get(origin) else [],
  })

  for group in groups {
    if group.parts.size > max_parts { fail overcrowding(group, instructions) }
  }

  prove every clause: Source? {
    is_roll(held_by(clause, seats), clause, in_force, instructions)
  } by {
    holding_keeps_order(clause, seats, instructions)
  }

  prove is_roll(groups.map(group => group.source), none, in_force, instructions)
  prove every group in groups { is_roll(group.parts, group.source, in_force, instructions) }
  proof rolls_lose_nothing(groups, in_force, instructions)
  groups
}

// Nothing comes from nowhere, a clause stays a clause, and a part is in the clause where it
// belongs.
pub spec fn is_rightly_held(
  groups: [Group],
  in_force: Proposal,
  instructions: [Instruction],
) -> Bool {
  every address: Address {
    if source_at(groups, address) is some(origin) {
      remains(origin, in_force, instructions)
        and holder(origin, instructions)
          == if address.is_part() { source_at(groups, address.whole()) } else { none }
    }
  }
}

pub spec fn loses_nothing(
  groups: [Group],
  in_force: Proposal,
  instructions: [Instruction],
) -> Bool {
  every origin: Source {
    if remains(origin, in_force, instructions) {
      any address: Address { source_at(groups, address) == origin }
    }
  }
}

pub spec fn repeats_nothing(groups: [Group]) -> Bool {
  every a: Address {
    every b: Address {
      a == b or source_at(groups, a) is none or source_at(groups, a) != source_at(groups, b)
    }
  }
}

// Whether these are just the parts that belong in `clause`, or with none the clauses, in order.
spec fn is_roll(
  sources: [Source],
  clause: Source?,
  in_force: Proposal,
  instructions: [Instruction],
) -> Bool {
  are_in_order(sources, instructions) and every origin: Source {
    sources.has(origin)
      == (remains(origin, in_force, instructions) and holder(origin, instructions) == clause)
  }
}

proof fn holding_keeps_order(clause: Source?, seats: [Seat], instructions: [Instruction]) {
  require are_lined_up(seats, instructions)
  claim are_in_order(held_by(clause, seats), instructions)
  claim every origin: Source {
    held_by(clause, seats).has(origin)
      == seats.any(seat => seat.holder == clause and seat.source == origin)
  }

  if seats.last() is some(last) {
    earlier = seats[..seats.size - 1]
    holding_keeps_order(clause, earlier, instructions)
  }
}

proof fn rolls_lose_nothing(groups: [Group], in_force: Proposal, instructions: [Instruction]) {
  require has_clear_addresses(in_force, instructions)
  require is_roll(groups.map(group => group.source), none, in_force, instructions)
  require every group in groups {
    is_roll(group.parts, group.source, in_force, instructions) and group.parts.size <= max_parts
  }

  claim is_rightly_held(groups, in_force, instructions)
  claim loses_nothing(groups, in_force, instructions)
  claim repeats_nothing(groups)

  prove every index, group in groups {
    source_at(groups, Address { clause: index + 1 }) == group.source
      and every at, origin in group.parts {
        source_at(groups, Address { clause: index + 1, part: at + 1 }) == origin
      }
  }

  prove every origin: Source {
    if remains(origin, in_force, instructions) and holder(origin, instructions) is some(clause) {
      groups.any(group => group.source == clause)
    }
  }
}

spec fn are_lined_up(seats: [Seat], instructions: [Instruction]) -> Bool {
  every j in 0..seats.size {
    every i in 0..j {
      seats[i].source != seats[j].source
        and (seats[i].holder != seats[j].holder
          or belongs_ahead(seats[i].source, seats[j].source, instructions))
    }
  }
}

spec fn are_in_order(sources: [Source], instructions: [Instruction]) -> Bool {
  every j in 0..sources.size {
    every i in 0..j {
      sources[i] != sources[j] and belongs_ahead(sources[i], sources[j], instructions)
    }
  }
}

spec fn held_by(clause: Source?, seats: [Seat]) -> [Source] {
  seats.filter(seat => seat.holder == clause).map(seat => seat.source)
}

fn by_holder(seats: [Seat]) -> Map<Source?, List<Source>> {
  claim every clause: Source? { (result.get(clause) else []) == held_by(clause, seats) }

  var members = Map<Source?, List<Source>>()
  for seat in seats { members.get_or_insert(seat.holder, []).push(seat.source) }
  members
}

// Blames the last instruction that brings a part to the clause.
fn overcrowding(group: Group, instructions: [Instruction]) -> Rejection {
  arrivals = Set.of(group.parts)
  for index, instruction in reverse instructions {
    is_to_blame = if instruction.action is :move(address, _) {
      arrivals.has(:existing(address)) and group.source != :existing(address.whole())
    } else {
      arrivals.has(:inserted(index))
    }

    if is_to_blame {
      return Rejection {
        line: instruction.line,
        message: "a clause can't have more than {max_parts} parts",
      }
    }
  }

  panic("a clause in force has no more parts than it may")
}

// Returns each source under the address that it has in the amended text.
pub fn by_address(groups: [Group]) -> Map<Address, Source> {
  claim every address: Address { result.get(address) == source_at(groups, address) }

  var sources = Map<Address, Source>()
  for index, group in groups {
    invariant every address: Address {
      sources.get(address)
        == if address.clause <= index { source_at(groups, address) } else { none }
    }

    sources[Address { clause: index + 1 }] = group.source
    for at, origin in group.parts {
      invariant every address: Address {
        sources.get(address)
          == if address.clause <= index or (address.clause == index + 1 and address.part <= at) {
            source_at(groups, address)
          } else {
            none
          }
      }

      sources[Address { clause: index + 1, part: at + 1 }] = origin
    }
  }

  sources
}

// Returns a seat for each clause and part that remains. Those that have one holder are in order.
fn line_up(in_force: Proposal, instructions: [Instruction]) -> List<Seat> {
  claim succeeds == (has_clear_addresses(in_force, instructions) and has_no_clash(instructions))

  claim if succeeds { are_all_seated(result, in_force, instructions) }
  claim if succeeds {
    every seat in result { is_seated(seat, in_force, instructions) }
  }

  claim if succeeds { are_lined_up(result, instructions) }

  check_addresses(in_force, instructions)
  check_clashes(in_force, instructions)

  // The sort is stable, so those that are sent to one place stay in the order they're written.
  var seats = sent_seats(in_force, instructions) + staying_seats(in_force, instructions)
  seats.sort_by_int(seat => seat.rank)
  prove every j in 0..seats.size {
    every i in 0..j {
      if seats[i].rank == seats[j].rank {
        turn(seats[i], instructions) < turn(seats[j], instructions)
      }
    }
  }

  seats
}

pub spec fn is_struck(address: Address, instructions: [Instruction]) -> Bool {
  instructions.any(each => each.action == :strike(address))
}

pub spec fn is_moved(address: Address, instructions: [Instruction]) -> Bool {
  instructions.any(each => each.action is :move(moved, _) and moved == address)
}

// Whether it's struck by name, or is a part that isn't moved out of a struck clause.
pub spec fn is_removed(address: Address, instructions: [Instruction]) -> Bool {
  is_struck(address, instructions)
    or (is_struck(address.whole(), instructions) and not is_moved(address, instructions))
}

// Whether the amended text should have this clause or part.
pub spec fn remains(origin: Source, in_force: Proposal, instructions: [Instruction]) -> Bool {
  match origin {
    :existing(address) => in_force.has(address) and not is_removed(address, instructions)
    :inserted(index) => index < instructions.size and instructions[index].action is :insert(_, _, _)
  }
}

// Every address is in force, a part stays a part and a clause a clause, nothing is put beside what
// moves, and nothing is put in a struck clause.
pub spec fn has_clear_addresses(in_force: Proposal, instructions: [Instruction]) -> Bool {
  every each in instructions { is_clear(each.action, in_force, instructions) }
}

spec fn is_clear(action: Action, in_force: Proposal, instructions: [Instruction]) -> Bool {
  match action {
    :insert(_, place, _) => is_fixed(place, in_force, instructions)
    :move(address, place) => in_force.has(address)
      and address.is_part() == place.is_for_part()
      and is_fixed(place, in_force, instructions)
    :strike(address) | :reword(address, _) | :replace(address, _, _) => in_force.has(address)
    :reword_opening(clause, _) => in_force.has(Address { clause })
  }
}

spec fn is_fixed(place: Place, in_force: Proposal, instructions: [Instruction]) -> Bool {
  match place {
    :start | :end => true
    :before(address) | :after(address) => in_force.has(address)
      and not is_moved(address, instructions)
      and not (address.is_part() and is_struck(address.whole(), instructions))
    :start_of(:numbered(clause)) | :end_of(:numbered(clause)) =>
      in_force.has(Address { clause }) and not is_struck(Address { clause }, instructions)
    :start_of(:labeled(label)) | :end_of(:labeled(label)) =>
      labeled_clause(label, instructions) is not none
  }
}

// The index of the instruction that inserts a clause with this label.
spec fn labeled_clause(label: Str, instructions: [Instruction]) -> Int? {
  instructions.find_where(
    each => each.action is :insert(some(name), place, _)
      and name == label
      and not place.is_for_part()
  )
}

// No two instructions move or strike the same clause or part.
pub spec fn has_no_clash(instructions: [Instruction]) -> Bool {
  every j in 0..instructions.size {
    every i in 0..j { not clash(instructions[i].action, instructions[j].action) }
  }
}

spec fn clash(first: Action, second: Action) -> Bool {
  :move(a, _) | :strike(a) = first else return false
  :move(b, _) | :strike(b) = second else return false
  a == b or (first is :strike(_) and second is :strike(_) and (a.whole() == b or b.whole() == a))
}

// What decides a position: the old address, or else where an instruction sent the clause or part.
spec type Posting = stays(Address) | sent(place: Place, instruction: Int)

spec fn posting(origin: Source, instructions: [Instruction]) -> Posting {
  sender: Int? = match origin {
    :inserted(index) => index
    :existing(address) =>
      instructions.find_where(each => each.action is :move(a, _) and a == address)
  }

  if sender is some(index)
      and 0 <= index < instructions.size
      and instructions[index].action is :insert(_, place, _) | :move(_, place) {
    :sent(place, index)
  } else {
    :stays(if origin is :existing(address) { address } else { Address { clause: 0 } })
  }
}

// The clause that a part belongs in, or none for a clause.
pub spec fn holder(origin: Source, instructions: [Instruction]) -> Source? {
  match posting(origin, instructions) {
    :stays(address)
      | :sent(:before(address), _)
      | :sent(:after(address), _) => if address.is_part() {
        Source.existing(address.whole())
      } else {
        none
      }
    :sent(:start, _) | :sent(:end, _) => none
    :sent(:start_of(host), _) | :sent(:end_of(host), _) => match host {
      :numbered(clause) => Source.existing(Address { clause })
      :labeled(label) => Source.inserted(try Size.of(try labeled_clause(label, instructions)))
    }
  }
}

// Compares two clauses, or two parts of one clause.
spec fn belongs_ahead(first: Source, second: Source, instructions: [Instruction]) -> Bool {
  match (posting(first, instructions), posting(second, instructions)) {
    (:stays(a), :stays(b)) => a.position() < b.position()
    (:sent(place, _), :stays(address)) => is_ahead_of(place, address)
    (:stays(address), :sent(place, _)) => not is_ahead_of(place, address)
    (:sent(a, i), :sent(b, j)) => if a == b { i < j } else { is_ahead_of_place(a, b) }
  }
}

spec fn is_ahead_of(place: Place, address: Address) -> Bool {
  match place {
    :start | :start_of(_) => true
    :before(landmark) => landmark.position() <= address.position()
    :after(landmark) => landmark.position() < address.position()
    :end | :end_of(_) => false
  }
}

spec fn is_ahead_of_place(first: Place, second: Place) -> Bool {
  match second {
    :start | :start_of(_) => false
    :before(address) => first != second and is_ahead_of(first, address)
    :after(address) => is_ahead_of(first, address)
    :end | :end_of(_) => first != second
  }
}

// Clauses are put in order of their ranks, and so are the parts that one clause holds. The nth has
// rank 3n + 1 unless it's moved, which leaves a rank on each side for what's put before and after.
data Seat { holder: Source?, rank: Int, source: Source }

spec fn is_seated(seat: Seat, in_force: Proposal, instructions: [Instruction]) -> Bool {
  remains(seat.source, in_force, instructions)
    and seat.holder == holder(seat.source, instructions)
    and match posting(seat.source, instructions) {
      :stays(address) => seat.rank == 3 * address.position() + 1
      :sent(place, _) =>
        seat.rank == rank_of(place, in_force) and is_fixed(place, in_force, instructions)
    }
}

// Those that stay take their turn after every instruction.
spec fn turn(seat: Seat, instructions: [Instruction]) -> Int {
  match posting(seat.source, instructions) {
    :sent(_, index) => index
    :stays(address) => instructions.size + address.key()
  }
}

spec fn are_in_turn(seats: [Seat], instructions: [Instruction]) -> Bool {
  every j in 0..seats.size {
    every i in 0..j { turn(seats[i], instructions) < turn(seats[j], instructions) }
  }
}

spec fn are_all_seated(seats: [Seat], in_force: Proposal, instructions: [Instruction]) -> Bool {
  every origin: Source {
    if remains(origin, in_force, instructions) { seats.any(seat => seat.source == origin) }
  }
}

// Seats what's inserted or moved.
fn sent_seats(in_force: Proposal, instructions: [Instruction]) -> List<Seat> {
  proved require has_clear_addresses(in_force, instructions) and has_no_clash(instructions)
  claim every seat in result {
    is_seated(seat, in_force, instructions) and turn(seat, instructions) < instructions.size
  }

  claim are_in_turn(result, instructions)
  claim every origin: Source {
    if posting(origin, instructions) is :sent(_, _) and remains(origin, in_force, instructions) {
      result.any(seat => seat.source == origin)
    }
  }

  labels = labeled_clauses(instructions)
  var seats = List<Seat>()
  for index, instruction in instructions {
    invariant every seat in seats {
      is_seated(seat, in_force, instructions) and turn(seat, instructions) < index
    }

    invariant are_in_turn(seats, instructions)
    invariant every origin: Source {
      if posting(origin, instructions) is :sent(_, at)
          and at < index
          and remains(origin, in_force, instructions) {
        seats.any(seat => seat.source == origin)
      }
    }

    :insert(_, place, _) | :move(_, place) = instruction.action else continue
    origin: Source = if instruction.action is :move(address, _) {
      :existing(address)
    } else {
      :inserted(index)
    }

    prove posting(origin, instructions) == :sent(place, index)
    prove remains(origin, in_force, instructions)
    seats.push(Seat {
      holder: holder_at(place, labels),
      rank: rank_of(place, in_force),
      source: origin,
    })
  }

  seats
}

// Seats what's neither moved nor struck.
fn staying_seats(in_force: Proposal, instructions: [Instruction]) -> List<Seat> {
  claim every seat in result {
    is_seated(seat, in_force, instructions) and turn(seat, instructions) >= instructions.size
  }

  claim are_in_turn(result, instructions)
  claim every origin: Source {
    if posting(origin, instructions) is :stays(_) and remains(origin, in_force, instructions) {
      result.any(seat => seat.source == origin)
    }
  }

  (moved, struck) = (moved_addresses(instructions), struck_addresses(instructions))
  staying = in_force.addresses().filter(address => {
    not moved.has(address) and not struck.has(address) and not struck.has(address.whole())
  })

  staying.map(address => Seat {
    holder: clause_of(address),
    rank: 3 * address.position() + 1,
    source: :existing(address),
  })
}

fn check_clashes(in_force: Proposal, instructions: [Instruction]) {
  proved require has_clear_addresses(in_force, instructions)
  claim succeeds == has_no_clash(instructions)

  var moved = Set<Address>(), struck = Set<Address>()
  for index, instruction in instructions {
    invariant every a: Address { struck.has(a) == is_struck(a, instructions[..index]) }
    invariant every a: Address { moved.has(a) == is_moved(a, instructions[..index]) }
    invariant has_no_clash(instructions[..index])

    if clashing(instruction.action, in_force, moved, struck) is some(address) {
      fail Rejection {
        line: instruction.line,
        message: "this amendment already moves or strikes clause {address}",
      }
    }

    if instruction.action is :move(address, _) { moved.add(address) }
    if instruction.action is :strike(address) { struck.add(address) }
  }
}

// Returns a clause or part that an action would move or strike for a second time.
fn clashing(
  action: Action,
  in_force: Proposal,
  moved: Set<Address>,
  struck: Set<Address>,
) -> Address? {
  :move(address, _) | :strike(address) = action else return none
  if moved.has(address) or struck.has(address) { return address }
  if action is :move(_, _) { return none }
  if struck.has(address.whole()) { return address }
  in_force.parts_of(address).first_where(part => struck.has(part))
}

fn rank_of(place: Place, in_force: Proposal) -> Int {
  match place {
    :start | :start_of(_) => 0
    :before(address) => 3 * address.position()
    :after(address) => 3 * address.position() + 2
    :end => 3 * in_force.clauses.size + 3
    :end_of(_) => 3 * max_parts + 3
  }
}

fn holder_at(place: Place, labels: Map<Text, Size>) -> Source? {
  match place {
    :start | :end => none
    :before(address) | :after(address) => clause_of(address)
    :start_of(host) | :end_of(host) => match host {
      :numbered(clause) => Source.existing(Address { clause })
      :labeled(label) => Source.inserted(try labels.get(label))
    }
  }
}

fn clause_of(address: Address) -> Source? {
  if address.is_part() { Source.existing(address.whole()) } else { none }
}

fn check_addresses(in_force: Proposal, instructions: [Instruction]) {
  claim succeeds == has_clear_addresses(in_force, instructions)

  (moved, struck) = (moved_addresses(instructions), struck_addresses(instructions))
  labels = labeled_clauses(instructions)
  for instruction in instructions {
    line = instruction.line
    if subject_of(instruction.action) is some(address) { check_exists(address, in_force, line) }

    :insert(_, place, _) | :move(_, place) = instruction.action else continue
    check_place(place, in_force, moved, labels, line)
    if instruction.action is :move(address, _) and address.is_part() != place.is_for_part() {
      message = if address.is_part() {
        "a part can only go beside a part, or to the start or the end of a clause"
      } else {
        "a clause can't go to a part's place"
      }

      fail Rejection { line, message }
    }

    if holder_at(place, labels) is some(:existing(clause)) and struck.has(clause) {
      fail Rejection {
        line,
        message: "this place is in clause {clause}, which this amendment strikes",
      }
    }
  }
}

fn check_place(
  place: Place,
  in_force: Proposal,
  moved: Set<Address>,
  labels: Map<Text, Size>,
  line: Int,
) {
  match place {
    :start | :end => {}
    :before(address) | :after(address) => {
      check_exists(address, in_force, line)
      if moved.has(address) {
        fail Rejection {
          line,
          message: "this place is ambiguous, since this amendment moves clause {address}",
        }
      }
    }
    :start_of(host) | :end_of(host) => match host {
      :numbered(clause) => check_exists(Address { clause }, in_force, line)
      :labeled(label) => if not labels.has(label) {
        fail Rejection { line, message: "this amendment inserts no whole clause called {label}" }
      }
    }
  }
}

fn check_exists(address: Address, in_force: Proposal, line: Int) {
  claim succeeds == in_force.has(address)

  if in_force.has(address) { return }

  clause = address.whole()
  reason = if in_force.has(clause) {
    "clause {clause} has {in_force.parts_of(clause).size.with_noun("part", "parts")}"
  } else {
    "the text in force has {in_force.clauses.size.with_noun("clause", "clauses")}"
  }

  fail Rejection { line, message: "there is no clause {address}: {reason}" }
}

pub fn moved_addresses(instructions: [Instruction]) -> Set<Address> {
  claim every address: Address { result.has(address) == is_moved(address, instructions) }

  var moved = Set<Address>()
  for instruction in instructions {
    if instruction.action is :move(address, _) { moved.add(address) }
  }

  moved
}

fn struck_addresses(instructions: [Instruction]) -> Set<Address> {
  claim every address: Address { result.has(address) == is_struck(address, instructions) }

  var struck = Set<Address>()
  for instruction in instructions {
    if instruction.action is :strike(address) { struck.add(address) }
  }

  struck
}

// Maps the label of each new clause, but not of a new part, to the index of its instruction.
fn labeled_clauses(instructions: [Instruction]) -> Map<Text, Size> {
  claim every label: Text { result.get(label) == labeled_clause(label, instructions) }

  var labels = Map<Text, Size>()
  for index, instruction in instructions {
    :insert(some(label), place, _) = instruction.action else continue
    if not place.is_for_part() and not labels.has(label) { labels[label] = index }
  }

  labels
}

// The existing clause or part that an action changes.
fn subject_of(action: Action) -> Address? {
  match action {
    :move(address, _) | :strike(address) | :reword(address, _) | :replace(address, _, _) => address
    :reword_opening(clause, _) => Address { clause }
    :insert(_, _, _) => none
  }
}
