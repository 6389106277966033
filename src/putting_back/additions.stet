// Follows the clauses and parts that amendments added. They have no row to take back, but a struck
// clause may have cited one, and it's the same clause again only if it cites that very one.
import ../addressing { Address }
import ../proposal { Origins, Proposal }
import ./candidates { StruckCandidate, Templates, Version }
import ./ids { AddressesById, Id, IdsByAddress }
import ./template { Template }

// `ids` has those that are in force. `words` has each one's first words and its last.
pub type Additions {
  pub readonly ids: IdsByAddress,
  pub readonly words: Map<Id, StruckCandidate>,
  first_number: Int,
}

pub fn Additions.new(original: Proposal) -> Additions {
  Additions { ids: Map(), words: Map(), first_number: original.clauses.size + 1 }
}

pub fn Additions.id_of(self, address: Address, origins: Origins) -> Id {
  origins.get(address) else @ids[address]
}

fn Additions.words_at(self, text: Proposal, address: Address, origins: Origins) -> Template {
  words = Template(text, address)
  Template { shape: words.shape, cited: words.cited.map(cited => @id_of(cited, origins)) }
}

// Remembers the words of those that an amendment strikes, and follows the rest.
pub fn Additions.record(edit self, in_force: Proposal, origins: Origins, old_addresses: Origins) {
  new_addresses = Map.of_pairs(old_addresses.map((address, old_address) => (old_address, address)))
  var kept = IdsByAddress()
  for address, id in @ids {
    if new_addresses.get(address) is some(new_address) {
      kept[new_address] = id
    } else {
      @words[id].last.alone = @words_at(in_force, address, origins)
    }
  }

  @ids = kept
}

// Gives each of the `inserted` the id of a struck addition that has its words, or else a new one if
// it has no origin. Those that `returned` along with one that cites them are already known.
pub fn Additions.admit(
  edit self,
  current: Proposal,
  inserted: [Address],
  origins: Origins,
  returned: AddressesById,
) {
  if inserted.is_empty() { return }

  for id, address in returned {
    if @words.has(id) { @ids[address] = id }
  }

  var addresses = @addresses(origins), struck = Map<Template, List<Id>>(), fresh = List<Address>()
  for id in reverse @words.keys() {
    if addresses.has(id) { continue }
    for version in Version.all {
      words = @words[id].templates(version).alone.renamed(cited => addresses.get(cited))
      struck.get_or_insert(words, []).push(id)
    }
  }

  for address in inserted.sorted_by(each => origins.has(each)) {
    edit alike = struck.get_or_insert(Template(current, address), [])
    while not @ids.has(address) and alike.pop() is some(id) {
      if addresses.get_or_insert(id, address) == address { @ids[address] = id }
    }

    if @ids.has(address) or origins.has(address) { continue }
    @ids[address] = Address { ..address, clause: @first_number + @words.size + fresh.size }
    fresh.push(address)
  }

  for address in fresh {
    first = Templates { alone: @words_at(current, address, origins), with_parts: none }
    @words[@ids[address]] = StruckCandidate { first, last: first, gap: none, is_added: true }
  }
}

// Returns the address of each clause and part in force, whether it's original or added.
pub fn Additions.addresses(self, origins: Origins) -> AddressesById {
  var addresses = AddressesById()
  for address, id in origins { addresses[id] = address }
  for address, id in @ids { addresses[id] = address }
  addresses
}
