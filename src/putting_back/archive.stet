// Recognizes a struck clause or part when it's put back, so that the two changes cancel out.
//
// Two templates match if they have the same words and refer to the same clauses and parts, which
// may be put back along with them. A range is compared by its two ends.
import ../addressing { Address }
import ../numbering
import ../proposal { Origins, Proposal, are_origins, keeps_origins }
import ./additions { Additions }
import ./by_references
import ./by_words
import ./candidates { Candidates, NewCandidate, StruckCandidate, Templates }
import ./ids { AddressesById, Id }
import ./template { Template }

// The original's words at first, and as each clause and part was last struck. References name ids.
pub type Archive { pub readonly first: Proposal, last: Proposal, additions: Additions }
  claim every address: Address { @last.has(address) == @first.has(address) }

pub fn Archive.new(original: Proposal) -> Archive {
  Archive { first: original, last: original, additions: Additions(original) }
}

// Remembers the words of the clauses and parts that an amendment strikes.
pub fn Archive.record(edit self, in_force: Proposal, origins: Origins, old_addresses: Origins) {
  claim @first == old @first

  kept = Set.of(old_addresses.values())
  for address, origin in origins {
    if kept.has(address) { continue }
    text = in_force.words_at(address)
    words = numbering.rename_text(text, cited => "{@additions.id_of(cited, origins)}")
    @last.set_words(origin, words)
  }

  @additions.record(in_force, origins, old_addresses)
}

// Gives each of the `inserted` that matches a struck one its origin, for good.
pub fn Archive.put_back(edit self, current: Proposal, inserted: [Address], edit origins: Origins) {
  proved require are_origins(origins, current, @first)
  claim @first == old @first
  claim are_origins(origins, current, @first) and keeps_origins(origins, old origins)
  claim every address, _ in origins { (old origins).has(address) or inserted.has(address) }

  returned = @reinstate(current, Set.of(inserted), edit origins)
  @additions.admit(current, inserted, origins, returned)
}

// Gives each eligible new clause or part that matches a struck one its origin. Returns those that
// came back along with one that cites them, including any that aren't the original's.
pub fn Archive.reinstate(
  self,
  current: Proposal,
  eligible: Set<Address>,
  edit origins: Origins,
) -> AddressesById {
  proved require are_origins(origins, current, @first)
  claim are_origins(origins, current, @first) and keeps_origins(origins, old origins)
  claim every address, _ in origins { (old origins).has(address) or eligible.has(address) }

  if eligible.all(address => origins.has(address)) { return Map() }

  candidates = @candidates(current, eligible, origins)
  var guess = origins
  by_words.match_all(candidates, :loosely, edit guess)
  returned = by_references.cited_returns(candidates, guess)
  if by_references.wrong_guesses(candidates, guess, returned).is_empty()
      and returned.all((id, address) => not @first.has(id) or guess.get(address) == id) {
    origins = guess
    return returned
  }

  // Now that it's known what each reference names, the rest can be compared exactly.
  var addresses = candidates.in_force
  for id, address in returned { addresses[id] = address }
  adopt(returned.filter((id, _) => @first.has(id)), @first, current, eligible, edit origins)
  by_words.match_all(candidates, :exactly(addresses), edit origins)
  returned
}

fn Archive.candidates(
  self,
  current: Proposal,
  eligible: Set<Address>,
  origins: Origins,
) -> Candidates {
  from self, current
  claim result.original == @first and result.current == current
  claim every address, _ in result.new { eligible.has(address) }

  var new = Map<Address, NewCandidate>(), ineligible = Map<Address, Templates>()
  for address, gap in gaps(current, address => origins.get(address)) {
    templates = Templates(current, address, each => Template(current, each))
    if eligible.has(address) {
      new[address] = NewCandidate { templates, gap }
    } else {
      ineligible[address] = templates
    }
  }

  var struck = Map<Id, StruckCandidate>()
  remaining = Set.of(origins.values())
  for id, gap in gaps(@first, id => if remaining.has(id) { id } else { none }) {
    first = Templates(@first, id, each => Template(@first, each))
    last = Templates(@first, id, each => Template(@last, each))
    struck[id] = StruckCandidate { first, last, gap, is_added: false }
  }

  in_force = @additions.addresses(origins)
  for id, added in @additions.words {
    if not in_force.has(id) { struck[id] = added }
  }

  Candidates { original: @first, current, new, ineligible, struck, in_force }
}

// For each clause and part that has no origin, returns the origin of the one that it comes after.
fn gaps(text: Proposal, origin_of: fn(Address) -> Id?) -> Map<Address, Address?> {
  var found = Map<Address, Address?>(), last: Address? = none, last_clause: Address? = none
  for address in text.addresses() {
    if origin_of(address) is some(origin) {
      last = origin
      if not origin.is_part() { last_clause = origin }
    } else {
      found[address] = if address.is_part() { last } else { last_clause }
    }
  }

  found
}

// Adds the origins that a search found. It isn't proved, so they're checked here.
fn adopt(
  found: AddressesById,
  original: Proposal,
  current: Proposal,
  eligible: Set<Address>,
  edit origins: Origins,
) {
  proved require are_origins(origins, current, original)
  claim are_origins(origins, current, original) and keeps_origins(origins, old origins)
  claim every address, _ in origins { (old origins).has(address) or eligible.has(address) }

  var taken = Set<Address>()
  for _, origin in origins { taken.add(origin) }
  for origin, address in found {
    invariant every _, other in origins { taken.has(other) }

    is_new = current.has(address) and eligible.has(address) and not origins.has(address)
    is_struck = original.has(origin) and not taken.has(origin)
    if not (is_new and is_struck and address.is_part() == origin.is_part()) {
      panic("a new clause is paired with a struck one of its own kind, and only once")
    }

    taken.add(origin)
    origins[address] = origin
  }
}
