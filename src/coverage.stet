// Checks that an amendment leaves each range covering the clauses that it did. Only a range's ends
// are renumbered, so a change between them would make it mean other clauses with no word of
// warning.
import ./addressing { Address }
import ./amendment { Instruction }
import ./order { Source }
import ./proposal { Origins, Proposal, are_origins }
import ./references/ranges {
  Range, backward_range, forward_rule, may_have_range, mentions, ranges_in, run_forward,
}
import ./source { Rejection }
import ./words

// What an amendment does: where each clause and part comes from, and what changes each old one's
// words.
pub data Changes {
  instructions: [Instruction],
  sources: read Map<Address, Source>,
  edits: read Map<Address, List<Instruction>>,
}

// Checks that each old range covers the clauses that it did, and that each new one runs forward.
pub fn check_ranges(
  in_force: Proposal,
  amended: Proposal,
  old_addresses: Origins,
  changes: Changes,
) {
  proved require amended.heading.size == in_force.heading.size
  proved require are_origins(old_addresses, amended, in_force)
  spec is_heading_intact = every at, text in in_force.heading {
    are_intact(ranges_in(text), ranges_in(amended.heading[at]), old_addresses)
  }

  spec are_clauses_intact = every address, kept in old_addresses {
    are_intact(
      untouched_ranges(in_force.words_at(kept), changes.edits.get(kept) else []),
      ranges_in(amended.words_at(address)),
      old_addresses,
    )
  }

  spec all_run_forward = every address, _ in changes.sources {
    run_forward(ranges_in(amended.words_at(address)))
  }

  claim succeeds == (is_heading_intact and are_clauses_intact and all_run_forward)

  shift = Shift(in_force, amended, old_addresses)
  for at, text in in_force.heading {
    if shift.upset(ranges_in(text), amended.heading[at]) is some(upset) {
      fail changes.rejection(upset, "the heading")
    }
  }

  for address, kept in old_addresses {
    ranges = untouched_ranges(in_force.words_at(kept), changes.edits.get(kept) else [])
    if shift.upset(ranges, amended.words_at(address)) is some(upset) {
      advice = "have this amendment write that range again, or list the clauses"
      fail changes.rejection(upset, "clause {kept}; {advice}")
    }
  }

  for address, origin in changes.sources {
    range = backward_range(amended.words_at(address)) else continue
    line = match origin {
      :existing(kept) => changes.edits[kept][0].line
      :inserted(index) => changes.instructions[index].line
    }

    message = "after this amendment, its words would refer to {range}, but {forward_rule}"
    fail Rejection { line, message }
  }
}

// Returns the ranges in `text` that these edits don't write again. A rewording writes them all, and
// a replacement writes one if its quotation takes in both ends.
pub fn untouched_ranges(text: Str, edits: [Instruction]) -> List<Range> {
  claim if edits.is_empty() { result == ranges_in(text) }

  if edits.is_empty() { return ranges_in(text) }
  if edits.any(each => each.action is :reword(_, _)) or not may_have_range(text) { return [] }

  tokens = words.tokens(text)
  quoted = edits.filter_map(each => {
    :replace(_, quotation, _) = each.action else return none
    span_of(tokens, words.tokens(quotation))
  })

  mentions(tokens).filter_map(mention => {
    is_quoted = quoted.any(((start, end)) => start <= mention.first_at and mention.last_at < end)
    if is_quoted { none } else { mention.range }
  })
}

fn span_of(tokens: [Str], quoted: [Str]) -> (Int, Int)? {
  :once(start) = words.locate(tokens, quoted) else return none
  (start, start + quoted.size)
}

fn Changes.rejection(self, upset: Upset, place: Str) -> Rejection {
  Rejection {
    line: @line_behind(upset),
    message: "this changes what \"{upset.range}\" covers in {place}",
  }
}

// Returns the line that inserts, moves or strikes the stray, or else one that moves an end past it.
fn Changes.line_behind(self, upset: Upset) -> Int {
  stray = match upset.stray {
    :lost(number) => number
    :gained(number) => match @sources[Address { clause: number }] {
      :existing(kept) => kept.clause
      :inserted(index) => return @instructions[index].line
    }
  }

  @line_that_takes(stray)
    else @line_that_takes(upset.range.first)
    else @line_that_takes(upset.range.last)
    else panic("clauses that aren't moved or struck keep their order")
}

fn Changes.line_that_takes(self, clause: Int) -> Int? {
  @instructions.first_where(each => {
    each.action is :move(address, _) | :strike(address) and address == Address { clause }
  })?.line
}

// Whether each of `ranges` covers the same clauses as any of the `later` ones that has its ends.
pub spec fn are_intact(ranges: [Range], later: [Range], origins: Origins) -> Bool {
  every before in ranges {
    every after in later { is_intact(before, after, origins) }
  }
}

spec fn is_intact(before: Range, after: Range, origins: Origins) -> Bool {
  old_number(after.first, origins) != before.first
    or old_number(after.last, origins) != before.last
    or cover_alike(before, after, origins)
}

// No clause has joined the range, and none has left it.
spec fn cover_alike(before: Range, after: Range, origins: Origins) -> Bool {
  (every now in after.first..=after.last { before.has(old_number(now, origins)) })
    and every number in before.first..=before.last {
      any now in after.first..=after.last { old_number(now, origins) == number }
    }
}

spec fn old_number(clause: Int, origins: Origins) -> Int? {
  origins.get(Address { clause })?.clause
}

// For each clause of an earlier text its number in a later one, and the reverse.
pub type Shift { new_numbers: List<Int?>, old_numbers: List<Int?> }

pub spec fn Shift.agrees_with(self, origins: Origins) -> Bool {
  (every now: Int { counterpart(@old_numbers, now) == old_number(now, origins) })
    and leads_back(@old_numbers, @new_numbers)
    and leads_back(@new_numbers, @old_numbers)
}

spec fn leads_back(there: [Int?], back: [Int?]) -> Bool {
  every number: Int {
    if counterpart(there, number) is some(other) { counterpart(back, other) == number }
  }
}

spec fn counterpart(counterparts: [Int?], number: Int) -> Int? {
  if 1 <= number <= counterparts.size { counterparts[number - 1] } else { none }
}

pub fn Shift.new(earlier: Proposal, later: Proposal, origins: Origins) -> Shift {
  proved require are_origins(origins, later, earlier)
  claim result.agrees_with(origins)

  var new_numbers = List<Int?>.filled(earlier.clauses.size, none)
  var old_numbers = List<Int?>.filled(later.clauses.size, none)
  for address, origin in origins {
    invariant leads_back(old_numbers, new_numbers) and leads_back(new_numbers, old_numbers)
    invariant every now: Int {
      counterpart(old_numbers, now)
        == if _rest.has(Address { clause: now }) { none } else { old_number(now, origins) }
    }

    if address.is_part() { continue }
    new_numbers[origin.clause - 1] = address.clause
    old_numbers[address.clause - 1] = origin.clause
  }

  Shift { new_numbers, old_numbers }
}

// A clause that a range covers in just one of the two texts.
pub type Stray = lost(old_number: Int) | gained(new_number: Int)

// A range, in the earlier numbering, whose ends now have other clauses between them.
pub data Upset { range: Range, stray: Stray }

// Finds one of the earlier text's `ranges` that's still in `later_words`, but covers other clauses.
pub fn Shift.upset(self, ranges: [Range], later_words: Str) -> Upset? {
  claim every origins: Origins {
    if @agrees_with(origins) {
      (result is none) == are_intact(ranges, ranges_in(later_words), origins)
    }
  }

  if ranges.is_empty() { return none }

  later = ranges_in(later_words)
  for range in ranges {
    if @stray(range, later) is some(stray) { return Upset { range, stray } }
  }

  none
}

fn Shift.stray(self, range: Range, later: [Range]) -> Stray? {
  claim every origins: Origins {
    if @agrees_with(origins) {
      (result is none) == every after in later { is_intact(range, after, origins) }
    }
  }

  renumbered = Range {
    first: try @new_numbers[range.first - 1],
    last: try @new_numbers[range.last - 1],
  }

  if not later.has(renumbered) { return none }
  if first_to_leave(range, @new_numbers, renumbered) is some(number) { return :lost(number) }
  :gained(try first_to_leave(renumbered, @old_numbers, range))
}

// Finds a clause of `from` that has no counterpart in `to`.
fn first_to_leave(from: Range, counterparts: [Int?], to: Range) -> Int? {
  claim (result is none)
    == every number in from.first..=from.last { to.has(counterpart(counterparts, number)) }

  for number in from.first..from.last + 1 {
    if not to.has(counterparts[number - 1]) { return number }
  }

  none
}
