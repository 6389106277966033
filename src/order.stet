// Works out which clauses an amendment leaves, and in what order.
import ./amendment { Action, Instruction, Place }
import ./source { Rejection }

// A clause of the text in force, by its number, or a new one, by the index of its instruction.
pub type Source = existing(clause: Int) | inserted(instruction: Size)

pub fn Source.old_number(self) -> Int? {
  if self is :existing(clause) { clause } else { none }
}

// Returns where each clause of the amended text comes from.
pub fn arrange(clause_count: Size, instructions: [Instruction]) -> List<Source> {
  // Each clause is there once unless it's struck, and so is each new one.
  claim if succeeds {
    every clause in 1..=clause_count {
      result.count(origin => origin == :existing(clause))
        == if is_struck(clause, instructions) { 0 } else { 1 }
    }
  }

  claim if succeeds {
    every index in 0..instructions.size {
      result.count(origin => origin == :inserted(index))
        == if instructions[index].action is :insert(_, _, _) { 1 } else { 0 }
    }
  }

  // The clauses that aren't moved keep their order.
  claim if succeeds {
    every i in 0..result.size {
      every j in i + 1..result.size {
        if result[i] is :existing(a) and result[j] is :existing(b) {
          a <= b or is_moved(a, instructions) or is_moved(b, instructions)
        }
      }
    }
  }

  check_addresses(clause_count, instructions)

  // The sort is stable, so clauses that are sent to one place stay in the order they're written.
  var seats = assign_seats(clause_count, instructions)
  seats.sort_by_int(seat => seat.rank)
  seats.map(seat => seat.source)
}

spec fn is_struck(clause: Int, instructions: [Instruction]) -> Bool {
  instructions.any(each => each.action == :strike(clause))
}

spec fn is_moved(clause: Int, instructions: [Instruction]) -> Bool {
  instructions.any(each => each.action is :move(moved, _) and moved == clause)
}

// Clauses are put in order of their ranks. Clause n has rank 3n + 1 unless it's moved, which leaves
// a rank on each side for what's put before and after it.
data Seat { rank: Int, source: Source }

fn assign_seats(clause_count: Size, instructions: [Instruction]) -> List<Seat> {
  var seats = List<Seat>(), moved = Set<Int>(), struck = Set<Int>()
  for index, instruction in instructions {
    invariant every n: Int { struck.has(n) == is_struck(n, instructions[..index]) }
    invariant every n: Int { not (moved.has(n) and struck.has(n)) }
    invariant every n in 1..=clause_count {
      seats.count(seat => seat.source == :existing(n)) == if moved.has(n) { 1 } else { 0 }
    }

    invariant every at in 0..instructions.size {
      seats.count(seat => seat.source == :inserted(at))
        == if at < index and instructions[at].action is :insert(_, _, _) { 1 } else { 0 }
    }

    invariant every seat in seats {
      if seat.source is :existing(n) { is_moved(n, instructions) }
    }

    if instruction.action is :move(clause, _) | :strike(clause)
        and (moved.has(clause) or struck.has(clause)) {
      fail Rejection {
        line: instruction.line,
        message: "this amendment already moves or strikes clause {clause}",
      }
    }

    match instruction.action {
      :insert(_, place, _) =>
        seats.push(Seat { rank: rank_of(place, clause_count), source: :inserted(index) })
      :move(clause, place) => {
        moved.add(clause)
        seats.push(Seat { rank: rank_of(place, clause_count), source: :existing(clause) })
      }
      :strike(clause) => struck.add(clause)
      :reword(_, _) | :replace(_, _, _) => {}
    }
  }

  for clause in 1..clause_count + 1 {
    invariant every n in 1..=clause_count {
      seats.count(seat => seat.source == :existing(n))
        == if moved.has(n) or (n < clause and not struck.has(n)) { 1 } else { 0 }
    }

    invariant every at in 0..instructions.size {
      seats.count(seat => seat.source == :inserted(at))
        == if instructions[at].action is :insert(_, _, _) { 1 } else { 0 }
    }

    invariant every seat in seats {
      if seat.source is :existing(n) { seat.rank == 3 * n + 1 or is_moved(n, instructions) }
    }

    if not moved.has(clause) and not struck.has(clause) {
      seats.push(Seat { rank: 3 * clause + 1, source: :existing(clause) })
    }
  }

  seats
}

fn rank_of(place: Place, clause_count: Size) -> Int {
  match place {
    :start => 0
    :before(clause) => 3 * clause
    :after(clause) => 3 * clause + 2
    :end => 3 * clause_count + 3
  }
}

fn check_addresses(clause_count: Size, instructions: [Instruction]) {
  moved = moved_clauses(instructions)
  for instruction in instructions {
    line = instruction.line
    for address in [subject_of(instruction.action), landmark_of(instruction.action)] {
      if address is some(clause) and not (1 <= clause <= clause_count) {
        in_force = clause_count.with_noun("clause", "clauses")
        fail Rejection {
          line,
          message: "there is no clause {clause}: the text in force has {in_force}",
        }
      }
    }

    if landmark_of(instruction.action) is some(clause) and moved.has(clause) {
      fail Rejection {
        line,
        message: "this place is ambiguous, since this amendment moves clause {clause}",
      }
    }
  }
}

pub fn moved_clauses(instructions: [Instruction]) -> Set<Int> {
  var moved = Set<Int>()
  for instruction in instructions {
    if instruction.action is :move(clause, _) { moved.add(clause) }
  }

  moved
}

pub fn struck_clauses(instructions: [Instruction]) -> List<Int> {
  instructions.filter_map(each => if each.action is :strike(clause) { clause } else { none })
}

// The existing clause that an action changes.
fn subject_of(action: Action) -> Int? {
  match action {
    :move(clause, _) | :strike(clause) | :reword(clause, _) | :replace(clause, _, _) => clause
    :insert(_, _, _) => none
  }
}

// The clause that an action puts another beside.
fn landmark_of(action: Action) -> Int? {
  :insert(_, place, _) | :move(_, place) = action else return none
  match place {
    :before(clause) | :after(clause) => clause
    :start | :end => none
  }
}
