// Pairs new clauses and parts with struck ones that have their words, in the order of preference.
import diff
import ../addressing { Address }
import ../numbering
import ../proposal { Origins, Proposal, are_origins, keeps_origins }
import ./ids { AddressesById }

// How references are compared. Loosely, all that name a struck or a new clause are alike.
pub type Citing = loosely | exactly(AddressesById)

fn Citing.struck_name(self, id: Address, remaining: Origins) -> Address? {
  if self is :exactly(by_id) { by_id.get(id) } else { remaining.get(id) }
}

fn Citing.new_name(self, address: Address, origins: Origins) -> Address? {
  if self is :exactly(_) { address } else { origins.get(address) }
}

pub fn match_all(
  first: Proposal,
  last: Proposal,
  current: Proposal,
  eligible: Set<Address>,
  citing: Citing,
  edit origins: Origins,
) {
  proved require every address: Address { last.has(address) == first.has(address) }
  proved require are_origins(origins, current, first)
  claim are_origins(origins, current, first) and keeps_origins(origins, old origins)
  claim every address, _ in origins { (old origins).has(address) or eligible.has(address) }

  for pass in Pass.all {
    earlier = if pass.is_by_first_words { first } else { last }
    match_up(earlier, pass.likeness, citing, current, eligible, edit origins)
  }
}

// What has to match. The stricter kinds only decide among several that have the same words.
type Likeness = opening_and_parts | opening | part_in_its_clause | part

// In order of preference. Clauses come first, so that their parts can tell where they belong.
table Pass        | likeness: Likeness  | is_by_first_words: Bool {
  first_whole     | :opening_and_parts  | true
  last_whole      | :opening_and_parts  | false
  first_opening   | :opening            | true
  last_opening    | :opening            | false
  first_at_home   | :part_in_its_clause | true
  first_elsewhere | :part               | true
  last_at_home    | :part_in_its_clause | false
  last_elsewhere  | :part               | false
}

fn Likeness.suits(self, text: Proposal, address: Address) -> Bool {
  match self {
    :opening_and_parts => text.has_parts(address)
    :opening => not address.is_part()
    :part_in_its_clause | :part => address.is_part()
  }
}

type Identity =
  | remaining(Address)
  | clause(opening: Text, parts: List<Text>)
  | part(words: Text, clause: Address?)
  | ineligible

fn match_up(
  earlier: Proposal,
  likeness: Likeness,
  citing: Citing,
  current: Proposal,
  eligible: Set<Address>,
  edit origins: Origins,
) {
  proved require are_origins(origins, current, earlier)
  claim are_origins(origins, current, earlier) and keeps_origins(origins, old origins)
  claim every address, _ in origins { (old origins).has(address) or eligible.has(address) }

  candidates = Set.of(
    eligible.keys().filter(address => likeness.suits(current, address) and not origins.has(address))
  )
  if candidates.is_empty() { return }

  var remaining = Origins()
  for _, origin in origins { remaining[origin] = origin }

  (old_addresses, addresses) = (earlier.addresses(), current.addresses())
  before = old_addresses.map(address => {
    identity(earlier, address, remaining, likeness, id => citing.struck_name(id, remaining))
  })

  var after = addresses.map(address => {
    identity(current, address, origins, likeness, cited => citing.new_name(cited, origins))
  })

  var wanted = Set<Identity>()
  for at, address in addresses {
    if candidates.has(address) { wanted.add(after[at]) }
  }

  shared = enough_for_all(before, after, wanted)
  for at, address in addresses {
    if not origins.has(address) and not candidates.has(address) and not shared.has(after[at]) {
      after[at] = :ineligible
    }
  }

  for (old_index, index) in pairs(before, after) {
    invariant every _, origin in origins { remaining.has(origin) }
    invariant are_origins(origins, current, earlier) and keeps_origins(origins, old origins)
    invariant every address, _ in origins { (old origins).has(address) or eligible.has(address) }

    (origin, address) = (old_addresses[old_index], addresses[index])
    if candidates.has(address) and not origins.has(address) {
      // The pairs come from a diff, which isn't proved.
      if before[old_index] != after[index] or remaining.has(origin) {
        panic("a new clause is paired with a struck one that has its words, and only once")
      }

      remaining[origin] = origin
      origins[address] = origin
    }
  }
}

// Returns the `wanted` identities that `after` has no more of than `before` does. A new clause with
// one of those may be paired even if it can only stand in, since it leaves a match for each that's
// put back. So those that are alike keep their order.
fn enough_for_all(before: [Identity], after: [Identity], wanted: Set<Identity>) -> Set<Identity> {
  var spare = Map.of(wanted.keys(), each => (each, 0))
  for each in before {
    if spare.has(each) { spare[each] += 1 }
  }

  for each in after {
    if spare.has(each) { spare[each] -= 1 }
  }

  Set.of(spare.filter((_, count) => count >= 0).keys())
}

fn identity(
  text: Proposal,
  address: Address,
  origins: Origins,
  likeness: Likeness,
  name_of: fn(Address) -> Address?,
) -> Identity {
  claim (result is :remaining(_)) == origins.has(address)
  claim origins.has(address) or (result is :part(_, _)) == address.is_part()

  if origins.get(address) is some(origin) { return :remaining(origin) }

  words = wording(text, address, name_of)
  if address.is_part() {
    return :part(
      words,
      if likeness is :part_in_its_clause { origins.get(address.whole()) } else { none },
    )
  }

  parts = if likeness is :opening_and_parts { text.parts_of(address) } else { List<Address>() }
  :clause(words, parts.map(part => wording(text, part, name_of)))
}

// Returns the words at `address`, with their references renamed, or as 0 or 0(a) if they have no
// name.
fn wording(text: Proposal, address: Address, name_of: fn(Address) -> Address?) -> Text {
  numbering.rename_text(text.words_at(address), cited => {
    "{name_of(cited) else Address { clause: 0, part: min(cited.part, 1) }}"
  })
}

// Pairs the indexes of equal items. Of several that are alike, one that's in its old place is
// preferred.
fn pairs(before: [Identity], after: [Identity]) -> List<(Size, Size)> {
  changes = diff.items(before, after)
  var found = List<(Size, Size)>(), unpaired = Map<Identity, List<Size>>()
  for change in reverse changes {
    if change is :same(old_index, index) { found.push((old_index, index)) }
    if change is :removed(old_index) {
      unpaired.get_or_insert(before[old_index], []).push(old_index)
    }
  }

  for change in changes {
    :added(index) = change else continue
    edit alike = unpaired.get(after[index]) else continue
    if alike.pop() is some(old_index) { found.push((old_index, index)) }
  }

  found
}
