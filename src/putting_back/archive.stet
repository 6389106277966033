// Recognizes a struck clause or part when it's put back, so that the two changes cancel out.
//
// Two templates match if they have the same words and refer to the same clauses and parts, which
// may be put back along with them. A range is compared by its two ends.
import ../addressing { Address }
import ../numbering
import ../proposal { Origins, Proposal, are_origins, keeps_origins }
import ./additions { Additions }
import ./by_references { Candidates, Profile }
import ./by_words
import ./ids { AddressesById }
import ./template { Template }

// The original's words at first, and as each clause and part was last struck. References name ids.
pub type Archive { pub readonly first: Proposal, last: Proposal, additions: Additions }
  claim every address: Address { @last.has(address) == @first.has(address) }

pub fn Archive.new(original: Proposal) -> Archive {
  Archive { first: original, last: original, additions: Additions(original) }
}

// Remembers the words of the clauses and parts that an amendment strikes.
pub fn Archive.record(edit self, in_force: Proposal, origins: Origins, old_addresses: Origins) {
  claim @first == old @first

  kept = Set.of(old_addresses.values())
  for address, origin in origins {
    if kept.has(address) { continue }
    text = in_force.words_at(address)
    words = numbering.rename_text(text, cited => "{@additions.id_of(cited, origins)}")
    @last.set_words(origin, words)
  }

  @additions.record(in_force, origins, old_addresses)
}

// Gives each of the `inserted` that matches a struck one its origin, for good.
pub fn Archive.put_back(edit self, current: Proposal, inserted: [Address], edit origins: Origins) {
  proved require are_origins(origins, current, @first)
  claim @first == old @first
  claim are_origins(origins, current, @first) and keeps_origins(origins, old origins)
  claim every address, _ in origins { (old origins).has(address) or inserted.has(address) }

  returned = @reinstate(current, Set.of(inserted), edit origins)
  @additions.admit(current, inserted, origins, returned)
}

// Gives each eligible new clause or part that matches a struck one its origin. Returns those that
// came back along with one that cites them, including any that aren't the original's.
pub fn Archive.reinstate(
  self,
  current: Proposal,
  eligible: Set<Address>,
  edit origins: Origins,
) -> AddressesById {
  proved require are_origins(origins, current, @first)
  claim are_origins(origins, current, @first) and keeps_origins(origins, old origins)
  claim every address, _ in origins { (old origins).has(address) or eligible.has(address) }

  if eligible.all(address => origins.has(address)) { return Map() }

  var guess = origins
  by_words.match_all(@first, @last, current, eligible, :loosely, edit guess)
  candidates = @candidates(current, eligible, origins, guess)
  returned = candidates.cited_returns()
  if candidates.wrong_guesses(returned).is_empty()
      and returned.all((id, address) => not @first.has(id) or guess.get(address) == id) {
    origins = guess
    return returned
  }

  // Now that it's known what each reference names, the rest can be compared exactly.
  var addresses = candidates.in_force
  for id, address in returned { addresses[id] = address }
  adopt(returned.filter((id, _) => @first.has(id)), @first, current, eligible, edit origins)
  by_words.match_all(@first, @last, current, eligible, :exactly(addresses), edit origins)
  returned
}

fn Archive.candidates(
  self,
  current: Proposal,
  eligible: Set<Address>,
  origins: Origins,
  guess: Origins,
) -> Candidates {
  var candidates = Candidates {
    new: Map(),
    struck: Map(),
    in_force: @additions.addresses(origins),
    guess,
  }

  for address, gap in gaps(current, origins) {
    if not eligible.has(address) { continue }
    templates = extents(current, address).map(extent => Template(current, extent))
    candidates.new[address] = Profile { templates, gap }
  }

  for id, gap in gaps(@first, Map.of(origins.values(), origin => (origin, origin))) {
    templates =
      extents(@first, id).flat_map(extent => [Template(@first, extent), Template(@last, extent)])
    candidates.struck[id] = Profile { templates, gap }
  }

  for id, profile in @additions.profiles {
    if not candidates.in_force.has(id) { candidates.struck[id] = profile }
  }

  candidates
}

// Returns what may be compared: a clause with any parts that it has, and then its opening alone.
fn extents(text: Proposal, address: Address) -> List<List<Address>> {
  if text.has_parts(address) {
    [[address] + text.parts_of(address), [address]]
  } else {
    [[address]]
  }
}

// For each clause and part that has no origin, returns the origin of the one that it comes after.
fn gaps(text: Proposal, origins: Origins) -> Map<Address, Address?> {
  var found = Map<Address, Address?>(), last: Address? = none, last_clause: Address? = none
  for address in text.addresses() {
    if origins.get(address) is some(origin) {
      last = origin
      if not origin.is_part() { last_clause = origin }
    } else {
      found[address] = if address.is_part() { last } else { last_clause }
    }
  }

  found
}

// Adds the origins that a search found. It isn't proved, so they're checked here.
fn adopt(
  found: AddressesById,
  original: Proposal,
  current: Proposal,
  eligible: Set<Address>,
  edit origins: Origins,
) {
  proved require are_origins(origins, current, original)
  claim are_origins(origins, current, original) and keeps_origins(origins, old origins)
  claim every address, _ in origins { (old origins).has(address) or eligible.has(address) }

  var taken = Set<Address>()
  for _, origin in origins { taken.add(origin) }
  for origin, address in found {
    invariant every _, other in origins { taken.has(other) }

    is_new = current.has(address) and eligible.has(address) and not origins.has(address)
    is_struck = original.has(origin) and not taken.has(origin)
    if not (is_new and is_struck and address.is_part() == origin.is_part()) {
      panic("a new clause is paired with a struck one of its own kind, and only once")
    }

    taken.add(origin)
    origins[address] = origin
  }
}
