// Remembers the words of the clauses and parts that were struck.
//
// It also follows those that amendments added. They have no row to take back, but a struck clause
// may have cited one, and it's the same clause again only if it cites that very one.
import ../addressing { Address }
import ../proposal { Origins, Proposal }
import ./candidates { Candidates, NewCandidate, StruckCandidate, Templates, Version }
import ./ids { AddressesById, Id, IdsByAddress }
import ./template { Template }

// The templates here cite ids.
pub type Archive {
  pub readonly original: Proposal,
  added_ids: IdsByAddress = Map(),         // of the additions that are in force
  added_words: Map<Id, Template> = Map(),  // as each addition was first inserted
  last_words: Map<Id, Template> = Map(),   // as each original or addition was last struck
}

pub fn Archive.new(original: Proposal) -> Archive { Archive { original } }

// One that was never struck has only its first words.
fn Archive.template(self, id: Id, version: Version) -> Template {
  if version is :last and @last_words.get(id) is some(words) { return words }
  if @original.has(id) { Template(@original, id) } else { @added_words[id] }
}

// Returns the words at `address`, with the id of each clause and part that they cite.
fn Archive.with_ids(self, text: Proposal, address: Address, origins: Origins) -> Template {
  Template(text, address).renamed(cited => origins.get(cited) else @added_ids[cited])
}

// Returns the address of each clause and part in force, whether it's original or added.
fn Archive.in_force(self, origins: Origins) -> AddressesById {
  var addresses = AddressesById()
  for address, id in origins { addresses[id] = address }
  for address, id in @added_ids { addresses[id] = address }
  addresses
}

// Remembers the words of all that an amendment strikes, and follows the additions that it leaves.
pub fn Archive.record(edit self, in_force: Proposal, origins: Origins, old_addresses: Origins) {
  claim @original == old @original

  new_addresses = Map.of_pairs(old_addresses.map((address, old_address) => (old_address, address)))
  for address, id in origins {
    if not new_addresses.has(address) { @last_words[id] = @with_ids(in_force, address, origins) }
  }

  var kept = IdsByAddress()
  for address, id in @added_ids {
    if new_addresses.get(address) is some(new_address) {
      kept[new_address] = id
    } else {
      @last_words[id] = @with_ids(in_force, address, origins)
    }
  }

  @added_ids = kept
}

// Gives each of the `inserted` the id of a struck addition that has its words, or else a new one if
// it has no origin. Those that `returned` along with one that cites them are already known.
pub fn Archive.admit(
  edit self,
  current: Proposal,
  inserted: [Address],
  origins: Origins,
  returned: AddressesById,
) {
  claim @original == old @original

  if inserted.is_empty() { return }

  for id, address in returned {
    if @added_words.has(id) { @added_ids[address] = id }
  }

  var in_force = @in_force(origins), struck = Map<Template, List<Id>>(), fresh = List<Address>()
  for id in reverse @added_words.keys() {
    if in_force.has(id) { continue }
    for version in Version.all {
      words = @template(id, version).renamed(cited => in_force.get(cited))
      struck.get_or_insert(words, []).push(id)
    }
  }

  // Those with no origin choose first, since they have no other id.
  first_free = @original.clauses.size + @added_words.size + 1
  for address in inserted.sorted_by(each => origins.has(each)) {
    edit alike = struck.get_or_insert(Template(current, address), [])
    while not @added_ids.has(address) and alike.pop() is some(id) {
      if in_force.get_or_insert(id, address) == address { @added_ids[address] = id }
    }

    if @added_ids.has(address) or origins.has(address) { continue }
    @added_ids[address] = Address { ..address, clause: first_free + fresh.size }
    fresh.push(address)
  }

  // These may cite each other, so their words have to wait for all of their ids.
  for address in fresh {
    @added_words[@added_ids[address]] = @with_ids(current, address, origins)
  }
}

// Returns all that's struck, and all in `current` that has no origin.
pub fn Archive.candidates(
  self,
  current: Proposal,
  eligible: Set<Address>,
  origins: Origins,
) -> Candidates {
  from self, current
  claim result.original == @original and result.current == current
  claim every address, _ in result.new { eligible.has(address) }

  var new = Map<Address, NewCandidate>(), ineligible = Map<Address, Templates>()
  for address, gap in gaps(current, address => origins.get(address)) {
    templates = Templates(current, address, each => Template(current, each))
    if eligible.has(address) {
      new[address] = NewCandidate { templates, gap }
    } else {
      ineligible[address] = templates
    }
  }

  var struck = Map<Id, StruckCandidate>()
  in_force = @in_force(origins)
  for id, gap in gaps(@original, id => if in_force.has(id) { id } else { none }) {
    struck[id] = @struck_candidate(id, gap)
  }

  for id, _ in @added_words {
    if not in_force.has(id) { struck[id] = @struck_candidate(id, none) }
  }

  Candidates { original: @original, current, new, ineligible, struck, in_force }
}

// An addition has no parts in the original, so it's only ever compared alone.
fn Archive.struck_candidate(self, id: Id, gap: Id?) -> StruckCandidate {
  StruckCandidate {
    first: Templates(@original, id, each => @template(each, :first)),
    last: Templates(@original, id, each => @template(each, :last)),
    gap,
    is_added: not @original.has(id),
  }
}

// For each clause and part that has no origin, returns the origin of the one that it comes after.
fn gaps(text: Proposal, origin_of: fn(Address) -> Id?) -> Map<Address, Id?> {
  var found = Map<Address, Id?>(), last: Id? = none, last_clause: Id? = none
  for address in text.addresses() {
    if origin_of(address) is some(origin) {
      last = origin
      if not origin.is_part() { last_clause = origin }
    } else {
      found[address] = if address.is_part() { last } else { last_clause }
    }
  }

  found
}
