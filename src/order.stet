// Works out which clauses an amendment leaves, and in what order.
import ./amendment { Action, Instruction, Place }
import ./lettering { Address }
import ./proposal { Proposal }
import ./source { Rejection }

// A clause or part of the text in force, or a new one, by the index of its instruction.
pub type Source = existing(Address) | inserted(instruction: Size)

// Where a clause of the amended text comes from, and each of its parts.
pub data Group { source: Source, parts: List<Source> }

pub fn arrange(in_force: Proposal, instructions: [Instruction]) -> List<Group> {
  sources = line_up(in_force.clauses.size, instructions)
  for instruction in instructions {
    if instruction.action is :reword(address, _) | :replace(address, _, _)
        and not in_force.has(address) {
      fail Rejection { line: instruction.line, message: missing(in_force, address) }
    }
  }

  sources.map(origin => Group {
    source: origin,
    parts: if origin is :existing(address) {
      in_force.parts_of(address.clause).map(part => Source.existing(part))
    } else {
      []
    },
  })
}

// Returns each source under the address that it has in the amended text.
pub fn by_address(groups: [Group]) -> Map<Address, Source> {
  var sources = Map<Address, Source>()
  for index, group in groups {
    sources[Address { clause: index + 1 }] = group.source
    for at, origin in group.parts {
      sources[Address { clause: index + 1, part: at + 1 }] = origin
    }
  }

  sources
}

fn line_up(clause_count: Size, instructions: [Instruction]) -> List<Source> {
  claim succeeds == (has_clear_addresses(clause_count, instructions) and has_no_clash(instructions))

  // No clause comes from nowhere, or comes twice.
  claim if succeeds {
    every origin in result { is_real(origin, clause_count, instructions) }
  }

  claim if succeeds {
    every j in 0..result.size {
      every i in 0..j { result[i] != result[j] }
    }
  }

  // Each clause is there once unless it's struck, and so is each new one.
  claim if succeeds {
    every clause in 1..=clause_count {
      result.count(origin => origin == :existing(Address { clause }))
        == if is_struck(clause, instructions) { 0 } else { 1 }
    }
  }

  claim if succeeds {
    every index in 0..instructions.size {
      result.count(origin => origin == :inserted(index))
        == if instructions[index].action is :insert(_, _, _) { 1 } else { 0 }
    }
  }

  // The clauses that aren't moved keep their order.
  claim if succeeds {
    every i in 0..result.size {
      every j in i + 1..result.size {
        if result[i] is :existing(Address { clause: a, .. })
            and result[j] is :existing(Address { clause: b, .. }) {
          a <= b or is_moved(a, instructions) or is_moved(b, instructions)
        }
      }
    }
  }

  // A moved or new clause lands where it was sent.
  claim if succeeds {
    every i in 0..result.size {
      every j in i + 1..result.size { belongs_ahead(result[i], result[j], instructions) }
    }
  }

  check_addresses(clause_count, instructions)

  // The sort is stable, so clauses that are sent to one place stay in the order they're written.
  var seats = assign_seats(clause_count, instructions)
  seats.sort_by_int(seat => seat.rank)
  prove every j in 0..seats.size {
    every i in 0..j {
      if seats[i].rank == seats[j].rank {
        turn(seats[i], instructions) < turn(seats[j], instructions)
      }
    }
  }

  seats.map(seat => seat.source)
}

pub spec fn is_struck(clause: Int, instructions: [Instruction]) -> Bool {
  instructions.any(each => each.action == :strike(clause))
}

pub spec fn is_moved(clause: Int, instructions: [Instruction]) -> Bool {
  instructions.any(each => each.action is :move(moved, _) and moved == clause)
}

// Every number is that of a clause in force, and nothing is put beside a clause that moves.
pub spec fn has_clear_addresses(clause_count: Int, instructions: [Instruction]) -> Bool {
  every each in instructions { is_clear(each.action, clause_count, instructions) }
}

spec fn is_clear(action: Action, clause_count: Int, instructions: [Instruction]) -> Bool {
  match action {
    :insert(_, place, _) => is_fixed(place, clause_count, instructions)
    :move(clause, place) =>
      1 <= clause <= clause_count and is_fixed(place, clause_count, instructions)
    :strike(clause) | :reword_opening(clause, _) => 1 <= clause <= clause_count
    :reword(address, _) | :replace(address, _, _) => 1 <= address.clause <= clause_count
  }
}

spec fn is_fixed(place: Place, clause_count: Int, instructions: [Instruction]) -> Bool {
  :before(clause) | :after(clause) = place else return true
  1 <= clause <= clause_count and not is_moved(clause, instructions)
}

// No two instructions move or strike the same clause.
pub spec fn has_no_clash(instructions: [Instruction]) -> Bool {
  every j in 0..instructions.size {
    every i in 0..j { not clash(instructions[i].action, instructions[j].action) }
  }
}

spec fn clash(first: Action, second: Action) -> Bool {
  :move(a, _) | :strike(a) = first else return false
  :move(b, _) | :strike(b) = second else return false
  a == b
}

pub spec fn is_real(origin: Source, clause_count: Int, instructions: [Instruction]) -> Bool {
  match origin {
    :existing(Address { clause, .. }) => 1 <= clause <= clause_count
    :inserted(index) => index < instructions.size and instructions[index].action is :insert(_, _, _)
  }
}

// What decides a clause's position: its old number, or else where an instruction sent it.
spec type Posting = stays(clause: Int) | sent(place: Place, instruction: Int)

spec fn posting(origin: Source, instructions: [Instruction]) -> Posting {
  sender: Int? = match origin {
    :inserted(index) => index
    :existing(Address { clause, .. }) =>
      instructions.find_where(each => each.action is :move(n, _) and n == clause)
  }

  if sender is some(index)
      and 0 <= index < instructions.size
      and instructions[index].action is :insert(_, place, _) | :move(_, place) {
    :sent(place, index)
  } else {
    :stays(if origin is :existing(address) { address.clause } else { 0 })
  }
}

spec fn belongs_ahead(first: Source, second: Source, instructions: [Instruction]) -> Bool {
  match (posting(first, instructions), posting(second, instructions)) {
    (:stays(a), :stays(b)) => a < b
    (:sent(place, _), :stays(clause)) => is_ahead_of_clause(place, clause)
    (:stays(clause), :sent(place, _)) => not is_ahead_of_clause(place, clause)
    (:sent(a, i), :sent(b, j)) => if a == b { i < j } else { is_ahead_of_place(a, b) }
  }
}

spec fn is_ahead_of_clause(place: Place, clause: Int) -> Bool {
  match place {
    :start => true
    :before(landmark) => landmark <= clause
    :after(landmark) => landmark < clause
    :end => false
  }
}

spec fn is_ahead_of_place(first: Place, second: Place) -> Bool {
  match second {
    :start => false
    :before(clause) => first != second and is_ahead_of_clause(first, clause)
    :after(clause) => is_ahead_of_clause(first, clause)
    :end => first != second
  }
}

// Clauses are put in order of their ranks. Clause n has rank 3n + 1 unless it's moved, which leaves
// a rank on each side for what's put before and after it.
data Seat { rank: Int, source: Source }

spec fn is_seated(seat: Seat, clause_count: Int, instructions: [Instruction]) -> Bool {
  is_real(seat.source, clause_count, instructions) and match posting(seat.source, instructions) {
    :stays(clause) => seat.rank == 3 * clause + 1
    :sent(:start, _) => seat.rank == 0
    :sent(:before(clause), _) => seat.rank == 3 * clause and 1 <= clause <= clause_count
    :sent(:after(clause), _) => seat.rank == 3 * clause + 2 and 1 <= clause <= clause_count
    :sent(:end, _) => seat.rank == 3 * clause_count + 3
  }
}

// The clauses that stay take their turn after every instruction.
spec fn turn(seat: Seat, instructions: [Instruction]) -> Int {
  match posting(seat.source, instructions) {
    :sent(_, index) => index
    :stays(clause) => instructions.size + clause
  }
}

spec fn are_in_turn(seats: [Seat], instructions: [Instruction]) -> Bool {
  every j in 0..seats.size {
    every i in 0..j { turn(seats[i], instructions) < turn(seats[j], instructions) }
  }
}

fn assign_seats(clause_count: Size, instructions: [Instruction]) -> List<Seat> {
  proved require has_clear_addresses(clause_count, instructions)
  claim succeeds == has_no_clash(instructions)
  claim if succeeds {
    every seat in result { is_seated(seat, clause_count, instructions) }
  }

  claim if succeeds { are_in_turn(result, instructions) }
  claim if succeeds {
    every n in 1..=clause_count {
      result.count(seat => seat.source == :existing(Address { clause: n }))
        == if is_struck(n, instructions) { 0 } else { 1 }
    }
  }

  claim if succeeds {
    every at in 0..instructions.size {
      result.count(seat => seat.source == :inserted(at))
        == if instructions[at].action is :insert(_, _, _) { 1 } else { 0 }
    }
  }

  var seats = List<Seat>(), moved = Set<Int>(), struck = Set<Int>()
  for index, instruction in instructions {
    invariant every n: Int { struck.has(n) == is_struck(n, instructions[..index]) }
    invariant every n: Int { moved.has(n) == is_moved(n, instructions[..index]) }
    invariant has_no_clash(instructions[..index])
    invariant every seat in seats {
      is_seated(seat, clause_count, instructions) and turn(seat, instructions) < index
    }

    invariant are_in_turn(seats, instructions)
    invariant every n: Int { not (moved.has(n) and struck.has(n)) }
    invariant every n in 1..=clause_count {
      seats.count(seat => seat.source == :existing(Address { clause: n }))
        == if moved.has(n) { 1 } else { 0 }
    }

    invariant every at in 0..instructions.size {
      seats.count(seat => seat.source == :inserted(at))
        == if at < index and instructions[at].action is :insert(_, _, _) { 1 } else { 0 }
    }

    invariant every seat in seats {
      if seat.source is :existing(Address { clause: n, .. }) { is_moved(n, instructions) }
    }

    if instruction.action is :move(clause, _) | :strike(clause)
        and (moved.has(clause) or struck.has(clause)) {
      fail Rejection {
        line: instruction.line,
        message: "this amendment already moves or strikes clause {clause}",
      }
    }

    match instruction.action {
      :insert(_, place, _) =>
        seats.push(Seat { rank: rank_of(place, clause_count), source: :inserted(index) })
      :move(clause, place) => {
        moved.add(clause)
        seats.push(Seat {
          rank: rank_of(place, clause_count),
          source: :existing(Address { clause }),
        })
      }
      :strike(clause) => struck.add(clause)
      :reword(_, _) | :reword_opening(_, _) | :replace(_, _, _) => {}
    }
  }

  for clause in 1..clause_count + 1 {
    invariant every seat in seats {
      is_seated(seat, clause_count, instructions)
        and turn(seat, instructions) < instructions.size + clause
    }

    invariant are_in_turn(seats, instructions)
    invariant every n in 1..=clause_count {
      seats.count(seat => seat.source == :existing(Address { clause: n }))
        == if moved.has(n) or (n < clause and not struck.has(n)) { 1 } else { 0 }
    }

    invariant every at in 0..instructions.size {
      seats.count(seat => seat.source == :inserted(at))
        == if instructions[at].action is :insert(_, _, _) { 1 } else { 0 }
    }

    invariant every seat in seats {
      if seat.source is :existing(Address { clause: n, .. }) {
        seat.rank == 3 * n + 1 or is_moved(n, instructions)
      }
    }

    if not moved.has(clause) and not struck.has(clause) {
      seats.push(Seat { rank: 3 * clause + 1, source: :existing(Address { clause }) })
    }
  }

  seats
}

fn rank_of(place: Place, clause_count: Size) -> Int {
  match place {
    :start => 0
    :before(clause) => 3 * clause
    :after(clause) => 3 * clause + 2
    :end => 3 * clause_count + 3
  }
}

fn check_addresses(clause_count: Size, instructions: [Instruction]) {
  claim succeeds == has_clear_addresses(clause_count, instructions)

  moved = moved_clauses(instructions)
  for instruction in instructions {
    line = instruction.line
    for address in [subject_of(instruction.action), landmark_of(instruction.action)] {
      if address is some(clause) and not (1 <= clause <= clause_count) {
        in_force = clause_count.with_noun("clause", "clauses")
        fail Rejection {
          line,
          message: "there is no clause {clause}: the text in force has {in_force}",
        }
      }
    }

    if landmark_of(instruction.action) is some(clause) and moved.has(clause) {
      fail Rejection {
        line,
        message: "this place is ambiguous, since this amendment moves clause {clause}",
      }
    }
  }
}

fn missing(in_force: Proposal, address: Address) -> Text {
  part_count = in_force.parts_of(address.clause).size.with_noun("part", "parts")
  "there is no clause {address}: clause {address.clause} has {part_count}"
}

pub fn moved_clauses(instructions: [Instruction]) -> Set<Int> {
  claim every clause: Int { result.has(clause) == is_moved(clause, instructions) }

  var moved = Set<Int>()
  for instruction in instructions {
    if instruction.action is :move(clause, _) { moved.add(clause) }
  }

  moved
}

// The existing clause that an action changes.
fn subject_of(action: Action) -> Int? {
  match action {
    :move(clause, _) | :strike(clause) | :reword_opening(clause, _) => clause
    :reword(address, _) | :replace(address, _, _) => address.clause
    :insert(_, _, _) => none
  }
}

// The clause that an action puts another beside.
fn landmark_of(action: Action) -> Int? {
  :insert(_, place, _) | :move(_, place) = action else return none
  match place {
    :before(clause) | :after(clause) => clause
    :start | :end => none
  }
}
