// Works out which struck clauses and parts are put back along with one that cites them.
//
// To take a new clause for a struck one, each clause that it cites has to be taken for the one that
// the struck one cited, and so on. So one pair decides all that it leads to, even around a circle.
import graph
import ../addressing { Address }
import ../proposal { Origins }
import ./candidates { Candidates, Extent, Preference, Version, fit }
import ./ids { AddressesById, Id, IdsByAddress }
import ./template { Template }

// Returns the struck ones that are back, and that another which is back cites. `guess` pairs them
// by their words, so it knows their places and parts, but may be wrong about what they cite.
pub fn cited_returns(candidates: Candidates, guess: Origins) -> AddressesById {
  var search = Search { candidates, guess }
  search.index_struck()
  order = search.narrow_down()
  search.choose_favorites()

  // Where there's a choice it's made once, so those with the least choice go first, and then those
  // that lead to the most.
  var starts = List<Start>()
  for address in reverse order {
    for extent in Extent.all {
      words = candidates.new[address].templates.at(extent) else continue
      if words.cited.any(cited => candidates.new.has(cited)) {
        starts.push(Start { address, extent, choices: search.options(words, search.only_id).size })
      }
    }
  }

  starts.sort_by(start => (start.choices, start.extent is :alone))
  for start in starts { search.settle(start.address, start.extent) }
  search.found
}

// A new one that cites another, and how many struck ones it may be.
data Start { address: Address, extent: Extent, choices: Size }

// Returns the new ones whose references don't bear out the guess, even with those `found`.
pub fn wrong_guesses(
  candidates: Candidates,
  guess: Origins,
  found: AddressesById,
) -> List<Address> {
  var addresses = candidates.in_force
  for address, id in guess { addresses[id] = address }
  for id, address in found { addresses[id] = address }

  candidates.new.keys().filter(address => {
    struck = candidates.struck[guess.get(address) else return false]
    Extent.all.any(extent => {
      words = candidates.new[address].templates.at(extent) else return false
      alike = Version.all.filter_map(version => {
        (try struck.templates(version).shaped_like(words)).renamed(id => addresses.get(id))
      })

      not alike.is_empty() and not alike.has(words)
    })
  })
}

type Search {
  candidates: read Candidates,
  guess: read Origins,

  // The struck ones that have each shape and cite a given id, or under none, all that have it.
  alike: Map<Text, Map<Id?, List<Id>>> = Map(),

  // For each new one, those that can't match unless it does.
  citers: Map<Address, List<Address>> = Map(),
  ruled_out: Set<Address> = Set(),
  only_id: IdsByAddress = Map(),

  // The guesses that are borne out however far they're followed, both ways round.
  favorites: Origins = Map(),
  favored: AddressesById = Map(),

  found: AddressesById = Map(),
  found_origins: Origins = Map(),
}

fn Search.index_struck(edit self) {
  for id, struck in @candidates.struck {
    for preference in Preference.all {
      words = struck.template(preference) else continue
      edit lists = @alike.get_or_insert(words.shape, Map())
      for at in 0..=words.cited.size {
        edit ids = lists.get_or_insert(words.cited.get(at), [])
        if ids.last() != id { ids.push(id) }
      }
    }
  }
}

// Returns struck ones that include all with these words, if the addresses in `ids` have those ids.
fn Search.options(self, words: Template, ids: IdsByAddress) -> [Id] {
  from self

  lists = @alike.get(words.shape) else return []
  narrowest =
    words.cited.filter_map(cited => ids.get(cited)).min_by(id => lists.get(id)?.size else 0)
  lists.get(narrowest) else []
}

// Finds the new ones that can have one id or none, so that a long chain of clauses that are alike
// isn't followed from each of its links. Returns the new ones, each after those that it cites.
fn Search.narrow_down(edit self) -> List<Address> {
  var cited_ids = Map<Address, List<Id>>(), edges = List<(Address, Address)>()
  for _, struck in @candidates.struck {
    for preference in Preference.all {
      words = struck.template(preference) else continue
      for id in words.cited {
        address = @candidates.in_force.get(id) else continue
        cited_ids.get_or_insert(address, []).push_unique(id)
      }
    }
  }

  for address, new in @candidates.new {
    for cited in new.templates.alone.cited {
      edges.push((address, cited))
      if not cited_ids.has(cited) { @citers.get_or_insert(cited, []).push(address) }
    }
  }

  nodes = Set.of(@candidates.new.keys().reversed() + edges.map(edge => edge.1)).keys()
  order = graph.strongly_connected_components(nodes, edges).flat_map(circle => circle)
  for address in order {
    var ids: List<Id> = copy cited_ids.get(address) else []
    if @candidates.new.get(address) is some(new) {
      ids.extend(@options(new.templates.alone, @only_id).first_items(2))
    }

    if ids.is_empty() { @rule_out(address) }
    if ids is [id] { @only_id[address] = id }
  }

  order.filter(address => @candidates.new.has(address))
}

fn Search.with_citers(self, addresses: [Address]) -> Set<Address> {
  graph.reachable(addresses, address => {
    (@citers.get(address) else []).filter(citer => not @ruled_out.has(citer))
  })
}

fn Search.rule_out(edit self, address: Address) { @ruled_out.add_all(@with_citers([address])) }

fn Search.choose_favorites(edit self) {
  // A part was guessed from its clause, so it's in doubt if that is.
  wrong = Set.of(wrong_guesses(@candidates, @guess, Map()))
  doubtful = @with_citers(
    @candidates.new.keys().filter(address => wrong.has(address) or wrong.has(address.whole()))
  )
  for address, _ in @candidates.new {
    id = @guess.get(address) else continue
    if doubtful.has(address) or @ruled_out.has(address) { continue }
    @favorites[address] = id
    @favored[id] = address
  }
}

// Looks for a struck one with a new one's words, and pairs all that they cite.
fn Search.settle(edit self, address: Address, extent: Extent) {
  if @ruled_out.has(address) { return }

  words = @candidates.new[address].templates.at(extent) else panic("it has that extent")
  likeliest = [@found_origins.get(address), @guess.get(address)].filter_map(id => id)
  pairs = @first_match(address, words, likeliest)
    else @first_match(address, words, @options(words, @guess))
    else @first_match(address, words, @options(words, @only_id)) else {
      if extent is :alone { @rule_out(address) }
      return
    }

  for id, its_address in pairs {
    @found[id] = its_address
    if not @candidates.struck[id].is_added { @found_origins[its_address] = id }
  }
}

fn Search.first_match(self, address: Address, words: Template, options: [Id]) -> AddressesById? {
  for id in options {
    if @found.get(id) is some(paired) and paired != address { continue }
    for choice in Choice.all {
      pairs = @follow(address, words, id, choice) else continue
      if not pairs.any((cited, its_address) => @is_outranked(its_address, cited)) { return pairs }
    }
  }

  none
}

// A reference only decides among those that are as good as each other.
fn Search.is_outranked(self, address: Address, id: Id) -> Bool {
  (new, struck) = (@candidates.new[address], @candidates.struck[id])
  if struck.is_added { return false }

  (@favorites.get(address) is some(other)
      and fit(new, @candidates.struck[other]) > fit(new, struck))
    or (@favored.get(id) is some(rival) and fit(@candidates.new[rival], struck) > fit(new, struck))
}

// A struck one's first and last words may differ only in what they cite. Trying both for each
// clause could take forever, so a trial chooses in the same way wherever both would do.
table Choice  | preferred: Version | other: Version {
  as_guessed  | :first             | :last
  first_words | :first             | :last
  last_words  | :last              | :first
}

// The pairs that follow from one, and those that have yet to be looked at.
type Trial {
  choice: Choice,
  pairs: AddressesById = Map(),
  origins: Origins = Map(),
  pending: List<(Address, Id)> = [],
}

// Returns the pairs that it takes for `start` to be `start_id`, or none if it can't be. They
// include that pair itself only if it's cited in turn.
fn Search.follow(
  self,
  start: Address,
  words: Template,
  start_id: Id,
  choice: Choice,
) -> AddressesById? {
  var trial = Trial { choice }, is_start_cited = false
  if not @pair(edit trial, start, words, start_id) { return none }

  while trial.pending.pop() is some((address, id)) {
    if id == start_id { is_start_cited = true }
    if @address_of(trial, id) is some(paired) {
      if paired != address { return none }
      continue
    }

    if not @pair(edit trial, address, (try @candidates.new.get(address)).templates.alone, id) {
      return none
    }

    // A part that's back in its own clause is another only if its clause is another too.
    if @is_at_home(address) and @upsets_favorite(address, id) {
      trial.pending.push((address.whole(), id.whole()))
    }
  }

  if not is_start_cited { _ = trial.pairs.swap_remove(start_id) }
  trial.pairs
}

fn Search.address_of(self, trial: Trial, id: Id) -> Address? {
  @candidates.in_force.get(id) else @found.get(id) else trial.pairs.get(id)
}

fn Search.is_at_home(self, address: Address) -> Bool {
  id = @favorites.get(address) else return false
  address.is_part() and @guess.get(address.whole()) == id.whole()
}

// Adds a pair, and leaves what the two cite pending. Returns false if they can't be a pair.
fn Search.pair(self, edit trial: Trial, address: Address, words: Template, id: Id) -> Bool {
  struck = @candidates.struck[id]
  trial.pairs[id] = address
  if not struck.is_added {
    origin = @found_origins.get(address) else trial.origins.get_or_insert(address, id)
    if origin != id { return false }
  }

  for version in [trial.choice.preferred, trial.choice.other] {
    old_words = struck.templates(version).shaped_like(words) else continue
    if @may_match(trial, words, old_words) {
      for at, cited in words.cited { trial.pending.push((cited, old_words.cited[at])) }
      return true
    }
  }

  false
}

// Whether the references of two templates that have one shape may name the same clauses.
fn Search.may_match(self, trial: Trial, new: Template, struck: Template) -> Bool {
  for at, address in new.cited {
    id = struck.cited[at]
    if @address_of(trial, id) is some(paired) and paired != address { return false }
    if @only_id.get(address) is some(only) and only != id { return false }
    if trial.choice is :as_guessed and @upsets_favorite(address, id) { return false }
  }

  true
}

fn Search.upsets_favorite(self, address: Address, id: Id) -> Bool {
  @candidates.struck.get(id)?.is_added == false
    and @favorites.get(address) != id
    and (@favorites.has(address) or @favored.has(id))
}
