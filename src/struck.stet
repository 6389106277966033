// Recognizes a struck clause when it's put back, so that the two changes cancel out.
//
// Two wordings match if they have the same words and refer to the same remaining clauses. Struck
// and new clauses aren't told apart as targets, since clauses that cite each other may return
// together.
import diff
import ./numbering

// Each original clause's words at first and when it was last struck. References use the original
// numbers, and the next number up for any new clause.
pub type Archive { pub readonly first: List<Text>, last: List<Text> }
  claim @last.size == @first.size

// Whether each origin is the number of one of `clause_count` clauses, and no two are the same.
pub spec fn are_origins(origins: [Int?], clause_count: Int) -> Bool {
  every at, origin in origins {
    if origin is some(clause) {
      1 <= clause <= clause_count and every earlier in 0..at { origins[earlier] != origin }
    }
  }
}

// Whether every clause that had an origin still has the same one.
pub spec fn keeps_origins(after: [Int?], before: [Int?]) -> Bool {
  after.size == before.size and every at, origin in before { origin is none or after[at] == origin }
}

pub fn Archive.new(clauses: [Text]) -> Archive { Archive { first: clauses, last: clauses } }

// Remembers the words of the clauses in force that have these `numbers`.
pub fn Archive.record(edit self, numbers: [Int], clauses: [Text], origins: [Int?]) {
  claim @first == old @first

  names = origins.map(origin => "{origin else (@first.size + 1)}")
  for number in numbers {
    if origins[number - 1] is some(clause) {
      @last[clause - 1] = numbering.rename_text(clauses[number - 1], names)
    }
  }
}

// Gives each eligible new clause that matches a struck one its origin, and returns those origins.
pub fn Archive.reinstate(
  self,
  clauses: [Text],
  is_eligible: [Bool],
  edit origins: List<Int?>,
) -> List<Int> {
  proved require are_origins(origins, @first.size)
  claim are_origins(origins, @first.size) and keeps_origins(origins, old origins)
  claim every at, origin in origins { origin == (old origins)[at] or is_eligible.get(at) == true }

  unchanged = match_up(@first, clauses, is_eligible, edit origins)
  unchanged + match_up(@last, clauses, is_eligible, edit origins)
}

type Identity = remaining(clause: Int) | worded(Text) | ineligible

fn match_up(
  wordings: [Text],
  clauses: [Text],
  is_eligible: [Bool],
  edit origins: List<Int?>,
) -> List<Int> {
  proved require are_origins(origins, wordings.size)
  claim are_origins(origins, wordings.size) and keeps_origins(origins, old origins)
  claim every at, origin in origins { origin == (old origins)[at] or is_eligible.get(at) == true }

  var remaining: List<Int?> = List.filled(wordings.size + 1, none)
  for at, origin in origins {
    invariant every earlier in origins[..at] {
      if earlier is some(n) { remaining[n - 1] is not none }
    }

    if origin is some(clause) { remaining[clause - 1] = clause }
  }

  before = identities(wordings, remaining)
  var after = identities(clauses, origins)
  for at, origin in origins {
    if origin is none and not is_eligible[at] { after[at] = :ineligible }
  }

  var reinstated = List<Int>()
  for (old_index, index) in pairs(before, after) {
    invariant every origin in origins {
      if origin is some(n) { remaining[n - 1] is not none }
    }

    if origins[index] is none and is_eligible[index] {
      // The pairs come from a diff, which isn't proved.
      if before[old_index] != after[index] or remaining[old_index] is not none {
        panic("a new clause is paired with a struck one that has its words, and only once")
      }

      remaining[old_index] = old_index + 1
      origins[index] = old_index + 1
      reinstated.push(old_index + 1)
    }
  }

  reinstated
}

fn identities(clauses: [Text], origins: [Int?]) -> List<Identity> {
  names = origins.map(origin => if origin is some(clause) { "{clause}" } else { "0" })
  List.filled_by(clauses.size, index => {
    if origins[index] is some(clause) { return Identity.remaining(clause) }
    :worded(numbering.rename_text(clauses[index], names))
  })
}

// Pairs the indexes of equal items. Of several that are alike, one that's in its old place is
// preferred.
fn pairs(before: [Identity], after: [Identity]) -> List<(Size, Size)> {
  changes = diff.items(before, after)
  var found = List<(Size, Size)>(), unpaired = Map<Identity, List<Size>>()
  for change in reverse changes {
    if change is :same(old_index, index) { found.push((old_index, index)) }
    if change is :removed(old_index) {
      unpaired.get_or_insert(before[old_index], []).push(old_index)
    }
  }

  for change in changes {
    :added(index) = change else continue
    edit alike = unpaired.get(after[index]) else continue
    if alike.pop() is some(old_index) { found.push((old_index, index)) }
  }

  found
}
