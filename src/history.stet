// Follows the original's clauses through successive amendments.
import ./amendment { Instruction }
import ./moves { Trail }
import ./order
import ./proposal { Proposal }
import ./revision
import ./struck { Archive, are_origins, keeps_origins }

// `lineage` has the origins that last: those of the clauses that stayed or were put back. `origins`
// adds the new clauses that stand in for a struck one, which they do only while they have its
// words.
pub type History {
  pub readonly original: Proposal,
  pub readonly current: Proposal,
  pub readonly origins: List<Int?>,  // each current clause's original number, or none if it's new
  lineage: List<Int?>,
  trail: Trail,
  archive: Archive,
}
  // Each current clause has an entry, and no two are said to come from the same original clause.
  claim @origins.size == @current.clauses.size and are_origins(@origins, @original.clauses.size)
  claim keeps_origins(@origins, @lineage)
  claim @archive.first == @original.clauses

pub fn History.new(original: Proposal) -> History {
  claim result.original == original and result.current == original
  claim every at, origin in result.lineage { origin == at + 1 }

  origins: List<Int?> = List.filled_by(original.clauses.size, index => index + 1)
  History {
    original,
    current: original,
    origins,
    lineage: origins,
    trail: Trail(original.clauses.size),
    archive: Archive(original.clauses),
  }
}

pub fn History.amend(edit self, instructions: [Instruction]) {
  claim @original == old @original
  claim if fails { identical(self, old self) }
  claim succeeds == (revision.apply(old @current, instructions) returns _)
  claim if revision.apply(old @current, instructions) returns revised {
    @current == revised.proposal
  }

  // A clause keeps its lineage wherever it goes, and gains none, unless the text is the original
  // again.
  claim if revision.apply(old @current, instructions) returns revised and @current != @original {
    every at, old_number in revised.old_numbers {
      if old_number is some(number) { @lineage[at] == (old @lineage)[number - 1] }
    }
  }

  claim if succeeds and @current == @original {
    every at, origin in @lineage { origin == at + 1 }
  }

  revised = revision.apply(@current, instructions)

  // However the text came back to the original, there's nothing left to report.
  if revised.proposal == @original {
    self = History(revised.proposal)
    return
  }

  var arrivals = order.moved_clauses(instructions).filter_map(number => @lineage[number - 1])
  @archive.record(order.struck_clauses(instructions), @current.clauses, @lineage)
  @lineage = revised.old_numbers.map(number => @lineage[(try number) - 1])
  @current = revised.proposal

  // A clause that's put back may be in another place.
  is_inserted = revised.old_numbers.map(number => number is none)
  arrivals += @archive.reinstate(@current.clauses, is_inserted, edit @lineage)
  @trail.update(@lineage.filter_map(origin => origin), Set.of(arrivals))

  @origins = @lineage
  _ = @archive.reinstate(@current.clauses, @lineage.map(origin => origin is none), edit @origins)
}

// Returns the original numbers of the clauses that are out of place.
pub fn History.moved(self) -> Set<Int> {
  remaining = @origins.filter_map(origin => origin)
  stand_ins = Set.of(remaining).difference(Set.of(@lineage.filter_map(origin => origin)))
  @trail.moved(remaining, stand_ins)
}

// Returns each original clause's current number, or none if it was struck.
pub fn History.current_numbers(self) -> List<Int?> {
  claim result.size == @original.clauses.size
  claim every index in 0..result.size {
    if result[index] is some(number) {
      1 <= number <= @origins.size and @origins[number - 1] == index + 1
    } else {
      every origin in @origins { origin != index + 1 }
    }
  }

  // Each current clause that has an origin is in the table, under its own number.
  claim every at, origin in @origins {
    if origin is some(clause) { result[clause - 1] == at + 1 }
  }

  var numbers: List<Int?> = List.filled(@original.clauses.size, none)
  for index, origin in @origins {
    if origin is some(clause) { numbers[clause - 1] = index + 1 }
  }

  numbers
}
