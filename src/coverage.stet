// Checks which clauses a range covers. Only its ends are renumbered, so a change between them would
// make it mean other clauses with no word of warning.
import ./addressing { Address }
import ./proposal { Origins, Proposal, are_origins }
import ./ranges { Range }
import ./references

// Whether each of `ranges` covers the same clauses as any of the `later` ones that has its ends.
pub spec fn are_intact(ranges: [Range], later: [Range], origins: Origins) -> Bool {
  every before in ranges {
    every after in later { is_intact(before, after, origins) }
  }
}

spec fn is_intact(before: Range, after: Range, origins: Origins) -> Bool {
  old_number(after.first, origins) != before.first
    or old_number(after.last, origins) != before.last
    or cover_alike(before, after, origins)
}

// No clause has joined the range, and none has left it.
spec fn cover_alike(before: Range, after: Range, origins: Origins) -> Bool {
  (every now in after.first..=after.last { before.has(old_number(now, origins)) })
    and every number in before.first..=before.last {
      any now in after.first..=after.last { old_number(now, origins) == number }
    }
}

spec fn old_number(clause: Int, origins: Origins) -> Int? {
  origins.get(Address { clause })?.clause
}

// For each clause of an earlier text its number in a later one, and the reverse.
pub type Shift { new_numbers: List<Int?>, old_numbers: List<Int?> }

pub spec fn Shift.agrees_with(self, origins: Origins) -> Bool {
  (every now: Int { counterpart(@old_numbers, now) == old_number(now, origins) })
    and leads_back(@old_numbers, @new_numbers)
    and leads_back(@new_numbers, @old_numbers)
}

spec fn leads_back(there: [Int?], back: [Int?]) -> Bool {
  every number: Int {
    if counterpart(there, number) is some(other) { counterpart(back, other) == number }
  }
}

spec fn counterpart(counterparts: [Int?], number: Int) -> Int? {
  if 1 <= number <= counterparts.size { counterparts[number - 1] } else { none }
}

pub fn Shift.new(earlier: Proposal, later: Proposal, origins: Origins) -> Shift {
  proved require are_origins(origins, later, earlier)
  claim result.agrees_with(origins)

  var new_numbers = List<Int?>.filled(earlier.clauses.size, none)
  var old_numbers = List<Int?>.filled(later.clauses.size, none)
  for address, origin in origins {
    invariant leads_back(old_numbers, new_numbers) and leads_back(new_numbers, old_numbers)
    invariant every now: Int {
      counterpart(old_numbers, now)
        == if _rest.has(Address { clause: now }) { none } else { old_number(now, origins) }
    }

    if address.is_part() { continue }
    new_numbers[origin.clause - 1] = address.clause
    old_numbers[address.clause - 1] = origin.clause
  }

  Shift { new_numbers, old_numbers }
}

// A clause that a range covers in just one of the two texts.
pub type Stray = lost(old_number: Int) | gained(new_number: Int)

// A range, in the earlier numbering, whose ends now have other clauses between them.
pub data Upset { range: Range, stray: Stray }

// Finds one of the earlier text's `ranges` that's still in `later_words`, but covers other clauses.
pub fn Shift.upset(self, ranges: [Range], later_words: Str) -> Upset? {
  claim every origins: Origins {
    if @agrees_with(origins) {
      (result is none) == are_intact(ranges, references.ranges(later_words), origins)
    }
  }

  if ranges.is_empty() { return none }

  later = references.ranges(later_words)
  for range in ranges {
    if @stray(range, later) is some(stray) { return Upset { range, stray } }
  }

  none
}

fn Shift.stray(self, range: Range, later: [Range]) -> Stray? {
  claim every origins: Origins {
    if @agrees_with(origins) {
      (result is none) == every after in later { is_intact(range, after, origins) }
    }
  }

  renumbered = Range {
    first: try @new_numbers[range.first - 1],
    last: try @new_numbers[range.last - 1],
  }

  if not later.has(renumbered) { return none }
  if first_to_leave(range, @new_numbers, renumbered) is some(number) { return :lost(number) }
  :gained(try first_to_leave(renumbered, @old_numbers, range))
}

// Finds a clause of `from` that has no counterpart in `to`.
fn first_to_leave(from: Range, counterparts: [Int?], to: Range) -> Int? {
  claim (result is none)
    == every number in from.first..=from.last { to.has(counterpart(counterparts, number)) }

  for number in from.first..from.last + 1 {
    if not to.has(counterparts[number - 1]) { return number }
  }

  none
}
