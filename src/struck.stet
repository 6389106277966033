// Recognizes a struck clause or part when it's put back, so that the two changes cancel out.
//
// Two wordings match if they have the same words and refer to the same clauses and parts, which may
// be put back along with them. A range is compared by its two ends.
import diff
import ./additions { Additions }
import ./addressing { Address }
import ./numbering
import ./proposal { Origins, Proposal, are_origins }
import ./together { Holders, Profile, Question, Words }

// The original's words at first, and as each clause and part was last struck. References name ids.
pub type Archive { pub readonly first: Proposal, last: Proposal, additions: Additions }
  claim every address: Address { @last.has(address) == @first.has(address) }

// Whether every clause that had an origin still has the same one.
pub spec fn keeps_origins(after: Origins, before: Origins) -> Bool {
  every address, origin in before { after.get(address) == origin }
}

pub fn Archive.new(original: Proposal) -> Archive {
  Archive { first: original, last: original, additions: Additions(original) }
}

// Remembers the words of the clauses and parts that an amendment strikes.
pub fn Archive.record(edit self, in_force: Proposal, origins: Origins, old_addresses: Origins) {
  claim @first == old @first

  kept = Set.of(old_addresses.values())
  for address, origin in origins {
    if kept.has(address) { continue }
    text = in_force.words_at(address)
    words = numbering.rename_text(text, cited => "{@additions.id_of(cited, origins)}")
    @last.set_words(origin, words)
  }

  @additions.record(in_force, origins, old_addresses)
}

// Gives each of the `inserted` that matches a struck one its origin, for good.
pub fn Archive.put_back(edit self, current: Proposal, inserted: [Address], edit origins: Origins) {
  proved require are_origins(origins, current, @first)
  claim @first == old @first
  claim are_origins(origins, current, @first) and keeps_origins(origins, old origins)
  claim every address, _ in origins { (old origins).has(address) or inserted.has(address) }

  returned = @reinstate(current, Set.of(inserted), edit origins)
  @additions.admit(current, inserted, origins, returned)
}

// Gives each eligible new clause or part that matches a struck one its origin. Returns those that
// came back along with one that cites them, including any that aren't the original's.
pub fn Archive.reinstate(
  self,
  current: Proposal,
  eligible: Set<Address>,
  edit origins: Origins,
) -> Holders {
  proved require are_origins(origins, current, @first)
  claim are_origins(origins, current, @first) and keeps_origins(origins, old origins)
  claim every address, _ in origins { (old origins).has(address) or eligible.has(address) }

  if eligible.all(address => origins.has(address)) { return Map() }

  var guess = origins
  @match_all(current, eligible, :loosely, edit guess)
  question = @question(current, eligible, origins, guess)
  returned = question.cited_returns()
  if question.wrong_guesses(returned).is_empty()
      and returned.all((id, address) => not @first.has(id) or guess.get(address) == id) {
    origins = guess
    return returned
  }

  // Now that it's known what each reference names, the rest can be compared exactly.
  var holders = question.holders
  for id, address in returned { holders[id] = address }
  adopt(returned.filter((id, _) => @first.has(id)), @first, current, eligible, edit origins)
  @match_all(current, eligible, :exactly(holders), edit origins)
  returned
}

fn Archive.question(
  self,
  current: Proposal,
  eligible: Set<Address>,
  origins: Origins,
  guess: Origins,
) -> Question {
  var question = Question { new: Map(), struck: Map(), holders: @additions.holders(origins), guess }
  for address, gap in gaps(current, origins) {
    if not eligible.has(address) { continue }
    wordings = extents(current, address).map(extent => Words(current, extent))
    question.new[address] = Profile { wordings, gap }
  }

  for id, gap in gaps(@first, Map.of(origins.values(), origin => (origin, origin))) {
    wordings = extents(@first, id).flat_map(extent => [Words(@first, extent), Words(@last, extent)])
    question.struck[id] = Profile { wordings, gap }
  }

  for id, profile in @additions.profiles {
    if not question.holders.has(id) { question.struck[id] = profile }
  }

  question
}

// Returns what may be compared: a clause with any parts that it has, and then its opening alone.
fn extents(text: Proposal, address: Address) -> List<List<Address>> {
  if text.has_parts(address) {
    [[address] + text.parts_of(address), [address]]
  } else {
    [[address]]
  }
}

// For each clause and part that has no origin, returns the origin of the one that it comes after.
fn gaps(text: Proposal, origins: Origins) -> Map<Address, Address?> {
  var found = Map<Address, Address?>(), last: Address? = none, last_clause: Address? = none
  for address in text.addresses() {
    if origins.get(address) is some(origin) {
      last = origin
      if not origin.is_part() { last_clause = origin }
    } else {
      found[address] = if address.is_part() { last } else { last_clause }
    }
  }

  found
}

// Adds the origins that a search found. It isn't proved, so they're checked here.
fn adopt(
  found: Holders,
  original: Proposal,
  current: Proposal,
  eligible: Set<Address>,
  edit origins: Origins,
) {
  proved require are_origins(origins, current, original)
  claim are_origins(origins, current, original) and keeps_origins(origins, old origins)
  claim every address, _ in origins { (old origins).has(address) or eligible.has(address) }

  var taken = Set<Address>()
  for _, origin in origins { taken.add(origin) }
  for origin, address in found {
    invariant every _, other in origins { taken.has(other) }

    is_new = current.has(address) and eligible.has(address) and not origins.has(address)
    is_struck = original.has(origin) and not taken.has(origin)
    if not (is_new and is_struck and address.is_part() == origin.is_part()) {
      panic("a new clause is paired with a struck one of its own kind, and only once")
    }

    taken.add(origin)
    origins[address] = origin
  }
}

// How references are compared. Loosely, all that name a struck or a new clause are alike.
type Citing = loosely | exactly(Holders)

fn Citing.struck_name(self, id: Address, remaining: Origins) -> Address? {
  if self is :exactly(holders) { holders.get(id) } else { remaining.get(id) }
}

fn Citing.new_name(self, address: Address, origins: Origins) -> Address? {
  if self is :exactly(_) { address } else { origins.get(address) }
}

fn Archive.match_all(
  self,
  current: Proposal,
  eligible: Set<Address>,
  citing: Citing,
  edit origins: Origins,
) {
  proved require are_origins(origins, current, @first)
  claim are_origins(origins, current, @first) and keeps_origins(origins, old origins)
  claim every address, _ in origins { (old origins).has(address) or eligible.has(address) }

  for pass in Pass.all {
    wordings = if pass.is_by_first_words { @first } else { @last }
    match_up(wordings, pass.likeness, citing, current, eligible, edit origins)
  }
}

// What has to match. The stricter kinds only decide among several that have the same words.
type Likeness = opening_and_parts | opening | part_in_its_clause | part

// In order of preference. Clauses come first, so that their parts can tell where they belong.
table Pass        | likeness: Likeness  | is_by_first_words: Bool {
  first_whole     | :opening_and_parts  | true
  last_whole      | :opening_and_parts  | false
  first_opening   | :opening            | true
  last_opening    | :opening            | false
  first_at_home   | :part_in_its_clause | true
  first_elsewhere | :part               | true
  last_at_home    | :part_in_its_clause | false
  last_elsewhere  | :part               | false
}

fn Likeness.suits(self, text: Proposal, address: Address) -> Bool {
  match self {
    :opening_and_parts => text.has_parts(address)
    :opening => not address.is_part()
    :part_in_its_clause | :part => address.is_part()
  }
}

type Identity =
  | remaining(Address)
  | clause(opening: Text, parts: List<Text>)
  | part(words: Text, clause: Address?)
  | ineligible

fn match_up(
  wordings: Proposal,
  likeness: Likeness,
  citing: Citing,
  current: Proposal,
  eligible: Set<Address>,
  edit origins: Origins,
) {
  proved require are_origins(origins, current, wordings)
  claim are_origins(origins, current, wordings) and keeps_origins(origins, old origins)
  claim every address, _ in origins { (old origins).has(address) or eligible.has(address) }

  candidates = Set.of(
    eligible.keys().filter(address => likeness.suits(current, address) and not origins.has(address))
  )
  if candidates.is_empty() { return }

  var remaining = Origins()
  for _, origin in origins { remaining[origin] = origin }

  (old_addresses, addresses) = (wordings.addresses(), current.addresses())
  before = old_addresses.map(address => {
    identity(wordings, address, remaining, likeness, id => citing.struck_name(id, remaining))
  })

  var after = addresses.map(address => {
    identity(current, address, origins, likeness, cited => citing.new_name(cited, origins))
  })

  var wanted = Set<Identity>()
  for at, address in addresses {
    if candidates.has(address) { wanted.add(after[at]) }
  }

  shared = enough_for_all(before, after, wanted)
  for at, address in addresses {
    if not origins.has(address) and not candidates.has(address) and not shared.has(after[at]) {
      after[at] = :ineligible
    }
  }

  for (old_index, index) in pairs(before, after) {
    invariant every _, origin in origins { remaining.has(origin) }
    invariant are_origins(origins, current, wordings) and keeps_origins(origins, old origins)
    invariant every address, _ in origins { (old origins).has(address) or eligible.has(address) }

    (origin, address) = (old_addresses[old_index], addresses[index])
    if candidates.has(address) and not origins.has(address) {
      // The pairs come from a diff, which isn't proved.
      if before[old_index] != after[index] or remaining.has(origin) {
        panic("a new clause is paired with a struck one that has its words, and only once")
      }

      remaining[origin] = origin
      origins[address] = origin
    }
  }
}

// Returns the `wanted` identities that `after` has no more of than `before` does. A new clause with
// one of those may be paired even if it can only stand in, since it leaves a match for each that's
// put back. So those that are alike keep their order.
fn enough_for_all(before: [Identity], after: [Identity], wanted: Set<Identity>) -> Set<Identity> {
  var spare = Map.of(wanted.keys(), each => (each, 0))
  for each in before {
    if spare.has(each) { spare[each] += 1 }
  }

  for each in after {
    if spare.has(each) { spare[each] -= 1 }
  }

  Set.of(spare.filter((_, count) => count >= 0).keys())
}

fn identity(
  text: Proposal,
  address: Address,
  origins: Origins,
  likeness: Likeness,
  name_of: fn(Address) -> Address?,
) -> Identity {
  claim (result is :remaining(_)) == origins.has(address)
  claim origins.has(address) or (result is :part(_, _)) == address.is_part()

  if origins.get(address) is some(origin) { return :remaining(origin) }

  words = wording(text, address, name_of)
  if address.is_part() {
    return :part(
      words,
      if likeness is :part_in_its_clause { origins.get(address.whole()) } else { none },
    )
  }

  parts = if likeness is :opening_and_parts { text.parts_of(address) } else { List<Address>() }
  :clause(words, parts.map(part => wording(text, part, name_of)))
}

// Returns the words at `address`, with their references renamed, or as 0 or 0(a) if they have no
// name.
fn wording(text: Proposal, address: Address, name_of: fn(Address) -> Address?) -> Text {
  numbering.rename_text(text.words_at(address), cited => {
    "{name_of(cited) else Address { clause: 0, part: min(cited.part, 1) }}"
  })
}

// Pairs the indexes of equal items. Of several that are alike, one that's in its old place is
// preferred.
fn pairs(before: [Identity], after: [Identity]) -> List<(Size, Size)> {
  changes = diff.items(before, after)
  var found = List<(Size, Size)>(), unpaired = Map<Identity, List<Size>>()
  for change in reverse changes {
    if change is :same(old_index, index) { found.push((old_index, index)) }
    if change is :removed(old_index) {
      unpaired.get_or_insert(before[old_index], []).push(old_index)
    }
  }

  for change in changes {
    :added(index) = change else continue
    edit alike = unpaired.get(after[index]) else continue
    if alike.pop() is some(old_index) { found.push((old_index, index)) }
  }

  found
}
