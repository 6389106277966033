// Recognizes a struck clause when it's put back, so that the two changes cancel out.
//
// Two wordings match if they have the same words and refer to the same remaining clauses. Struck
// and new clauses aren't told apart as targets, since clauses that cite each other may return
// together.
import diff
import ./numbering

// Each original clause's words at first and when it was last struck. References use the original
// numbers, and the next number up for any new clause.
pub type Archive { first: List<Text>, last: List<Text> }

pub fn Archive.new(clauses: [Text]) -> Archive { Archive { first: clauses, last: clauses } }

// Remembers the words of the clauses in force that have these `numbers`.
pub fn Archive.record(edit self, numbers: [Int], clauses: [Text], origins: [Int?]) {
  names = origins.map(origin => "{origin else (@first.size + 1)}")
  for number in numbers {
    if origins[number - 1] is some(clause) {
      @last[clause - 1] = numbering.rename_text(clauses[number - 1], names)
    }
  }
}

// Gives each new clause that matches a struck one its origin, and returns those origins.
pub fn Archive.reinstate(self, clauses: [Text], edit origins: List<Int?>) -> List<Int> {
  unchanged = match_up(@first, clauses, edit origins)
  unchanged + match_up(@last, clauses, edit origins)
}

type Identity = remaining(clause: Int) | worded(Text)

fn match_up(wordings: [Text], clauses: [Text], edit origins: List<Int?>) -> List<Int> {
  var remaining: List<Int?> = List.filled(wordings.size + 1, none)
  for origin in origins {
    if origin is some(clause) { remaining[clause - 1] = clause }
  }

  var reinstated = List<Int>()
  for (old_index, index) in pairs(identities(wordings, remaining), identities(clauses, origins)) {
    if origins[index] is none {
      origins[index] = old_index + 1
      reinstated.push(old_index + 1)
    }
  }

  reinstated
}

fn identities(clauses: [Text], origins: [Int?]) -> List<Identity> {
  names = origins.map(origin => if origin is some(clause) { "{clause}" } else { "0" })
  List.filled_by(clauses.size, index => {
    if origins[index] is some(clause) { return Identity.remaining(clause) }
    :worded(numbering.rename_text(clauses[index], names))
  })
}

// Pairs the indexes of equal items. Of several that are alike, one that's in its old place is
// preferred.
fn pairs(before: [Identity], after: [Identity]) -> List<(Size, Size)> {
  changes = diff.items(before, after)
  var found = List<(Size, Size)>(), unpaired = Map<Identity, List<Size>>()
  for change in reverse changes {
    if change is :same(old_index, index) { found.push((old_index, index)) }
    if change is :removed(old_index) {
      unpaired.get_or_insert(before[old_index], []).push(old_index)
    }
  }

  for change in changes {
    :added(index) = change else continue
    edit alike = unpaired.get(after[index]) else continue
    if alike.pop() is some(old_index) { found.push((old_index, index)) }
  }

  found
}
