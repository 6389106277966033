// Checks which clauses a range covers. Only its ends are renumbered, so a change between them would
// make it mean other clauses with no word of warning.
import ./lettering { Range }
import ./proposal { Origins, Proposal }
import ./references

// For each clause of an earlier text its number in a later one, and the reverse.
pub type Shift { new_numbers: List<Int?>, old_numbers: List<Int?> }

pub fn Shift.new(earlier: Proposal, later: Proposal, origins: Origins) -> Shift {
  var new_numbers = List<Int?>.filled(earlier.clauses.size, none)
  var old_numbers = List<Int?>.filled(later.clauses.size, none)
  for address, origin in origins {
    if address.is_part() { continue }
    new_numbers[origin.clause - 1] = address.clause
    old_numbers[address.clause - 1] = origin.clause
  }

  Shift { new_numbers, old_numbers }
}

// A clause that a range covers in just one of the two texts.
pub type Stray = lost(old_number: Int) | gained(new_number: Int)

// A range, in the earlier numbering, whose ends now have other clauses between them.
pub data Upset { range: Range, stray: Stray }

// Finds one of the earlier text's `ranges` that's still in `later_words`, but covers other clauses.
pub fn Shift.upset(self, ranges: [Range], later_words: Str) -> Upset? {
  if ranges.is_empty() { return none }

  later = references.ranges(later_words)
  for range in ranges {
    if @stray(range, later) is some(stray) { return Upset { range, stray } }
  }

  none
}

fn Shift.stray(self, range: Range, later: [Range]) -> Stray? {
  renumbered = Range {
    first: try @new_numbers[range.first - 1],
    last: try @new_numbers[range.last - 1],
  }

  if not later.has(renumbered) { return none }
  if first_to_leave(range, @new_numbers, renumbered) is some(number) { return :lost(number) }
  :gained(try first_to_leave(renumbered, @old_numbers, range))
}

// Finds a clause of `from` that has no counterpart in `to`.
fn first_to_leave(from: Range, counterparts: [Int?], to: Range) -> Int? {
  for number in from.first..from.last + 1 {
    if not to.has(counterparts[number - 1]) { return number }
  }

  none
}
