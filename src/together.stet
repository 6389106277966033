// Works out which struck clauses and parts are put back along with one that cites them.
//
// To take a new clause for a struck one, each clause that it cites has to be taken for the one that
// the struck one cited, and so on. So one pair decides all that it leads to, even around a circle.
import graph
import ./addressing { Address }
import ./numbering
import ./proposal { Origins, Proposal }

// A clause's or a part's lasting name: its original address, or one past the original's end.
pub type Id = Address

// The current address of each clause and part that's in force.
pub type Holders = Map<Id, Address>

// Some words apart from their references, and what those references name.
pub data Words { shape: Text, cited: List<Address> }

pub fn Words.new(text: Proposal, addresses: [Address]) -> Words {
  var shape = "", cited = List<Address>()
  for address in addresses {
    if address.is_part() { shape.add("\n") }
    shape.add(numbering.rename_text(text.words_at(address), each => {
      cited.push(each)
      if each.is_part() { "0(a)" } else { "0" }
    }))
  }

  Words { shape, cited }
}

// Returns a struck one's words in the current numbering, if all that they cite is in force.
pub fn Words.in_force(self, holders: Holders) -> Words? {
  cited = @cited.filter_map(id => holders.get(id))
  if cited.size == @cited.size { Words { shape: @shape, cited } } else { none }
}

// `wordings` are the ways to match it, best first, so any that take in a clause's parts come before
// those of its opening. A struck one's cite ids. `gap` is the remaining one that it comes after.
pub data Profile { wordings: List<Words>, gap: Id? = none, is_added: Bool = false }

fn Profile.own_words(self) -> read Words { @wordings[@wordings.size - 1] }

// A pair is better for matching in a better way, and then for being in the same place.
fn fit(new: Profile, struck: Profile) -> (Int, Bool) {
  best = struck.wordings.find_where(words => new.wordings.any(each => each.shape == words.shape))
  (struck.wordings.size - (best else panic("a pair has words in common")), new.gap == struck.gap)
}

// The new ones that may be taken for struck ones. `guess` pairs them as if all that isn't in force
// were one clause, so it knows their places and parts, but may be wrong about what they cite.
pub data Question {
  new: Map<Address, Profile>,
  struck: Map<Id, Profile>,
  holders: Holders,
  guess: Origins,
}

// Returns the new ones whose references don't bear out the guess, even with those `found`.
pub fn Question.wrong_guesses(self, found: Holders) -> List<Address> {
  var holders = @holders
  for address, id in @guess { holders[id] = address }
  for id, address in found { holders[id] = address }

  @new.keys().filter(address => {
    id = @guess.get(address) else return false
    @new[address].wordings.any(words => {
      alike = @struck[id].wordings.filter(each => each.shape == words.shape)
      alike.size > 0 and not alike.any(each => each.in_force(holders) == words)
    })
  })
}

// Returns the struck ones that are back, and that another which is back cites.
pub fn Question.cited_returns(self) -> Holders {
  var search = Search { question: self }
  search.index_struck()
  order = search.narrow_down()
  search.choose_favorites()

  // Where there's a choice it's made once, so those with the least choice go first, and then those
  // that lead to the most.
  var citing = List<(Address, Words)>()
  for address in reverse order {
    for words in @new[address].wordings {
      if words.cited.any(cited => @new.has(cited)) { citing.push((address, words)) }
    }
  }

  keys = citing.map(((address, words)) => {
    (search.options(words, search.only_id).size, words == @new[address].own_words())
  })

  for at in List.filled_by(citing.size, at => at).sorted_by(at => keys[at]) {
    search.settle(citing[at].0, citing[at].1)
  }

  search.found
}

type Search {
  question: read Question,

  // The struck ones that have each shape and cite a given id, or under none, all that have it.
  alike: Map<Text, Map<Id?, List<Id>>> = Map(),

  // For each new one, those that can't match unless it does.
  citers: Map<Address, List<Address>> = Map(),
  ruled_out: Set<Address> = Set(),
  only_id: Origins = Map(),

  // The guesses that are borne out however far they're followed, both ways round.
  favorites: Origins = Map(),
  favored: Holders = Map(),

  found: Holders = Map(),
  found_origins: Origins = Map(),
}

fn Search.index_struck(edit self) {
  for id, profile in @question.struck {
    for words in profile.wordings {
      edit lists = @alike.get_or_insert(words.shape, Map())
      for at in 0..=words.cited.size {
        edit ids = lists.get_or_insert(words.cited.get(at), [])
        if ids.last() != id { ids.push(id) }
      }
    }
  }
}

// Returns struck ones that include all with these words, if the addresses in `ids` have those ids.
fn Search.options(self, words: Words, ids: Origins) -> [Id] {
  from self

  lists = @alike.get(words.shape) else return []
  narrowest =
    words.cited.filter_map(cited => ids.get(cited)).min_by(id => lists.get(id)?.size else 0)
  lists.get(narrowest) else []
}

// Finds the new ones that can have one id or none, so that a long chain of clauses that are alike
// isn't followed from each of its links. Returns the new ones, each after those that it cites.
fn Search.narrow_down(edit self) -> List<Address> {
  var held = Map<Address, List<Id>>(), edges = List<(Address, Address)>()
  for _, profile in @question.struck {
    for id in profile.wordings.flat_map(words => words.cited) {
      if @question.holders.get(id) is some(holder) {
        held.get_or_insert(holder, []).push_unique(id)
      }
    }
  }

  for address, profile in @question.new {
    for cited in profile.own_words().cited {
      edges.push((address, cited))
      if not held.has(cited) { @citers.get_or_insert(cited, []).push(address) }
    }
  }

  nodes = Set.of(@question.new.keys().reversed() + edges.map(edge => edge.1)).keys()
  order = graph.strongly_connected_components(nodes, edges).flat_map(circle => circle)
  for address in order {
    var ids: List<Id> = copy held.get(address) else []
    if @question.new.get(address) is some(profile) {
      ids.extend(@options(profile.own_words(), @only_id).first_items(2))
    }

    if ids.is_empty() { @rule_out(address) }
    if ids is [id] { @only_id[address] = id }
  }

  order.filter(address => @question.new.has(address))
}

fn Search.with_citers(self, addresses: [Address]) -> Set<Address> {
  graph.reachable(addresses, address => {
    (@citers.get(address) else []).filter(citer => not @ruled_out.has(citer))
  })
}

fn Search.rule_out(edit self, address: Address) { @ruled_out.add_all(@with_citers([address])) }

fn Search.choose_favorites(edit self) {
  // A part was guessed from its clause, so it's in doubt if that is.
  wrong = Set.of(@question.wrong_guesses(Map()))
  doubtful = @with_citers(
    @question.new.keys().filter(address => wrong.has(address) or wrong.has(address.whole()))
  )
  for address, _ in @question.new {
    id = @question.guess.get(address) else continue
    if doubtful.has(address) or @ruled_out.has(address) { continue }
    @favorites[address] = id
    @favored[id] = address
  }
}

// Looks for a struck one with these words, and pairs all that they cite.
fn Search.settle(edit self, address: Address, words: Words) {
  if @ruled_out.has(address) { return }

  likeliest = [@found_origins.get(address), @question.guess.get(address)].filter_map(id => id)
  pairs = @first_match(address, words, likeliest)
    else @first_match(address, words, @options(words, @question.guess))
    else @first_match(address, words, @options(words, @only_id)) else {
      if words == @question.new[address].own_words() { @rule_out(address) }
      return
    }

  for id, holder in pairs {
    @found[id] = holder
    if not @question.struck[id].is_added { @found_origins[holder] = id }
  }
}

fn Search.first_match(self, address: Address, words: Words, options: [Id]) -> Holders? {
  for id in options {
    if @found.get(id) is some(holder) and holder != address { continue }
    for choice in Choice.all {
      pairs = @follow(address, words, id, choice) else continue
      if not pairs.any((cited, holder) => @is_outranked(holder, cited)) { return pairs }
    }
  }

  none
}

// A reference only decides among those that are as good as each other.
fn Search.is_outranked(self, address: Address, id: Id) -> Bool {
  (new, struck) = (@question.new[address], @question.struck[id])
  if struck.is_added { return false }

  (@favorites.get(address) is some(other) and fit(new, @question.struck[other]) > fit(new, struck))
    or (@favored.get(id) is some(rival) and fit(@question.new[rival], struck) > fit(new, struck))
}

// A struck one's first and last words may differ only in what they cite. Trying both for each
// clause could take forever, so a trial chooses in the same way wherever both would do.
type Choice = as_guessed | first_words | last_words

// The pairs that follow from one, and those that have yet to be looked at.
type Trial {
  choice: Choice,
  pairs: Holders = Map(),
  origins: Origins = Map(),
  pending: List<(Address, Id)> = [],
}

// Returns the pairs that it takes for `start` to be `start_id`, or none if it can't be. They
// include that pair itself only if it's cited in turn.
fn Search.follow(self, start: Address, words: Words, start_id: Id, choice: Choice) -> Holders? {
  var trial = Trial { choice }, is_start_cited = false
  if not @pair(edit trial, start, words, start_id) { return none }

  while trial.pending.pop() is some((address, id)) {
    if id == start_id { is_start_cited = true }
    if @holder(trial, id) is some(holder) {
      if holder != address { return none }
      continue
    }

    if not @pair(edit trial, address, (try @question.new.get(address)).own_words(), id) {
      return none
    }

    // A part that's back in its own clause is another only if its clause is another too.
    if @is_at_home(address) and @upsets_favorite(address, id) {
      trial.pending.push((address.whole(), id.whole()))
    }
  }

  if not is_start_cited { _ = trial.pairs.swap_remove(start_id) }
  trial.pairs
}

fn Search.holder(self, trial: Trial, id: Id) -> Address? {
  @question.holders.get(id) else @found.get(id) else trial.pairs.get(id)
}

fn Search.is_at_home(self, address: Address) -> Bool {
  id = @favorites.get(address) else return false
  address.is_part() and @question.guess.get(address.whole()) == id.whole()
}

// Adds a pair, and leaves what the two cite pending. Returns false if they can't be a pair.
fn Search.pair(self, edit trial: Trial, address: Address, words: Words, id: Id) -> Bool {
  struck = @question.struck[id]
  trial.pairs[id] = address
  if not struck.is_added {
    origin = @found_origins.get(address) else trial.origins.get_or_insert(address, id)
    if origin != id { return false }
  }

  count = struck.wordings.size
  for turn in 0..count {
    wording = struck.wordings[if trial.choice is :last_words { count - 1 - turn } else { turn }]
    if @may_match(trial, words, wording) {
      for at, cited in words.cited { trial.pending.push((cited, wording.cited[at])) }
      return true
    }
  }

  false
}

fn Search.may_match(self, trial: Trial, new: Words, struck: Words) -> Bool {
  if new.shape != struck.shape { return false }

  for at, address in new.cited {
    id = struck.cited[at]
    if @holder(trial, id) is some(holder) and holder != address { return false }
    if @only_id.get(address) is some(only) and only != id { return false }
    if trial.choice is :as_guessed and @upsets_favorite(address, id) { return false }
  }

  true
}

fn Search.upsets_favorite(self, address: Address, id: Id) -> Bool {
  @question.struck.get(id)?.is_added == false
    and @favorites.get(address) != id
    and (@favorites.has(address) or @favored.has(id))
}
