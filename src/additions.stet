// Follows the clauses and parts that amendments added. They have no row to take back, but a struck
// clause may have cited one, and it's the same clause again only if it cites that very one.
import ./addressing { Address }
import ./proposal { Origins, Proposal }
import ./together { Holders, Id, Profile, Words }

// `ids` has those that are in force. `profiles` has each one's first words and its last.
pub type Additions {
  pub readonly ids: Origins,
  pub readonly profiles: Map<Id, Profile>,
  first_number: Int,
}

pub fn Additions.new(original: Proposal) -> Additions {
  Additions { ids: Map(), profiles: Map(), first_number: original.clauses.size + 1 }
}

pub fn Additions.id_of(self, address: Address, origins: Origins) -> Id {
  origins.get(address) else @ids[address]
}

fn Additions.words_at(self, text: Proposal, address: Address, origins: Origins) -> Words {
  words = Words(text, [address])
  Words { shape: words.shape, cited: words.cited.map(cited => @id_of(cited, origins)) }
}

// Remembers the words of those that an amendment strikes, and follows the rest.
pub fn Additions.record(edit self, in_force: Proposal, origins: Origins, old_addresses: Origins) {
  new_addresses = Map.of_pairs(old_addresses.map((address, old_address) => (old_address, address)))
  var kept = Origins()
  for address, id in @ids {
    if new_addresses.get(address) is some(new_address) {
      kept[new_address] = id
    } else {
      @profiles[id].wordings[1] = @words_at(in_force, address, origins)
    }
  }

  @ids = kept
}

// Gives each of the `inserted` the id of a struck addition that has its words, or else a new one if
// it has no origin. Those that `returned` along with one that cites them are already known.
pub fn Additions.admit(
  edit self,
  current: Proposal,
  inserted: [Address],
  origins: Origins,
  returned: Holders,
) {
  if inserted.is_empty() { return }

  for id, address in returned {
    if @profiles.has(id) { @ids[address] = id }
  }

  var holders = @holders(origins), struck = Map<Words, List<Id>>(), fresh = List<Address>()
  for id in reverse @profiles.keys() {
    if holders.has(id) { continue }
    for words in @profiles[id].wordings.filter_map(each => each.in_force(holders)) {
      struck.get_or_insert(words, []).push(id)
    }
  }

  for address in inserted.sorted_by(each => origins.has(each)) {
    edit alike = struck.get_or_insert(Words(current, [address]), [])
    while not @ids.has(address) and alike.pop() is some(id) {
      if holders.get_or_insert(id, address) == address { @ids[address] = id }
    }

    if @ids.has(address) or origins.has(address) { continue }
    @ids[address] = Address { ..address, clause: @first_number + @profiles.size + fresh.size }
    fresh.push(address)
  }

  for address in fresh {
    words = @words_at(current, address, origins)
    @profiles[@ids[address]] = Profile { wordings: [words, words], is_added: true }
  }
}

// Returns the address of each clause and part in force, whether it's original or added.
pub fn Additions.holders(self, origins: Origins) -> Holders {
  var holders = Holders()
  for address, id in origins { holders[id] = address }
  for address, id in @ids { holders[id] = address }
  holders
}
