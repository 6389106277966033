// A plain model of amending clauses that have parts, which shares no code with the program. As in
// model.tests, a reference holds a lasting id. That model has the finer points of quoting.
import ./model { Word }

pub type Pick = Int where 0 <= it <= 11  // chooses one of the clauses or parts

pub type Term = word(Word) | citation(Pick) | list(Pick, Pick)
pub data Phrase { first: Term, second: Term? = none }
pub type Spot = start | end | before(Pick) | after(Pick) | start_of(Pick) | end_of(Pick)

pub type Step =
  | insert(Spot, Phrase)
  | move(Pick, Spot)
  | strike(Pick)
  | reword(Pick, Phrase)
  | reword_opening(Pick, Phrase)
  | replace(Pick, Word, Phrase?)

pub data Steps { first: Step, more: [Step?; 2] = [none; 2] }

pub fn Steps.list(self) -> List<Step> { [@first] + @more.filter_map(step => step) }

pub type Item = word(Word) | citation(ids: List<Int>)

// A clause's opening, or a part of the clause whose id is `holder`.
pub data Provision { id: Int, holder: Int? = none, items: List<Item> }

pub data Draft { provisions: List<Provision>, next_id: Int }

pub const original = Draft {
  provisions: [
    Provision { id: 1, items: [:word(:dog), :word(:fee)] },
    Provision { id: 2, items: [:word(:fee), :word(:vans)] },
    Provision { id: 3, holder: 2, items: [:word(:coffee)] },
    Provision { id: 4, holder: 2, items: [:word(:fee), :word(:vans), :word(:dog)] },
    Provision { id: 5, holder: 2, items: [:word(:coffee), :citation([4])] },
    Provision { id: 6, items: [:word(:dog), :citation([7])] },
    Provision { id: 7, holder: 6, items: [:word(:fee)] },
    Provision { id: 8, holder: 6, items: [:citation([4, 6]), :word(:vans)] },
  ],
  next_id: 9,
}

pub fn Draft.get(self, id: Int) -> Provision? { @provisions.first_where(each => each.id == id) }

// The ids of a clause's parts, or with no holder, of the clauses.
pub fn Draft.held_by(self, holder: Int?) -> List<Int> {
  @provisions.filter(each => each.holder == holder).map(each => each.id)
}

// One that isn't in this draft goes by a label.
pub fn Draft.name_of(self, id: Int) -> Text {
  provision = @get(id) else return "{id}A"
  at = @held_by(provision.holder).find(id) else panic("it's among its own kind")
  holder = provision.holder else return "{at + 1}"
  "{@name_of(holder)}({"abcdefghijklmnopqrstuvwxyz"[at..at + 1]})"
}

pub fn Draft.spell(self, items: [Item]) -> Text {
  items
    .map(item => match item {
      :word(word) => "{word.text}"
      :citation([id]) => "clause {@name_of(id)}"
      :citation(ids) => "clauses {ids.map(id => @name_of(id)).join(" and ")}"
    })
    .join(" ")
}

pub fn Draft.text(self) -> Text {
  var text = ""
  for each in @provisions {
    name = @name_of(each.id)
    lead = if each.holder is none { "{name}." } else { "   {name.last_bytes(3)}" }
    text.add("{lead} {@spell(each.items)}\n")
  }

  text
}

// Returns the amendment that makes this draft into `wanted`, by moving and rewording all that it
// has of that, inserting the rest, and striking what's over.
pub fn Draft.amendment_to(self, wanted: Draft) -> Text {
  var lines = List<Text>()
  for each in wanted.provisions {
    (name, text) = (@name_of(each.id), @spell(each.items))
    place: Text = if each.holder is some(id) {
      "the end of clause {@name_of(id)}"
    } else {
      "the end"
    }

    opening = if each.holder is none { "the opening of " } else { "" }
    lines.push(
      if @get(each.id) is none {
        "Insert clause {name} at {place}: \"{text}\""
      } else {
        "Move clause {name} to {place}. Reword {opening}clause {name}: \"{text}\""
      }
    )
  }

  for each in @provisions {
    goes_with_clause = each.holder is some(id) and wanted.get(id) is none
    if wanted.get(each.id) is none and not goes_with_clause {
      lines.push("Strike clause {@name_of(each.id)}")
    }
  }

  lines.join("\n")
}

// An amendment's file, and the draft that it should give, or none if it should be rejected.
pub data Outcome { instructions: Text, draft: Draft? }

// `place` is as it's written, without "at" or "to".
data Arrival { id: Int, place: Text, holder: Int? }

// New words for one item.
data Patch { id: Int, at: Int, items: List<Item> }

// Takes one step after another, all in the lettering of `in_force`.
type Sitting {
  in_force: Draft,
  wordings: Map<Int, List<Item>>,
  next_id: Int,
  arrivals: List<Arrival> = [],
  patches: List<Patch> = [],
  struck: List<Int> = [],
  reworded: List<Int> = [],
  is_wrong: Bool = false,
}

// With nothing to choose from, the amendment is empty.
pub fn Draft.amend(self, steps: [Step]) -> Outcome {
  if @provisions.is_empty() { return Outcome { instructions: "", draft: self } }

  wordings = Map.of(@provisions, each => (each.id, each.items))
  var sitting = Sitting { in_force: self, wordings, next_id: @next_id }, lines = List<Text>()
  for step in steps { lines.push(sitting.perform(step)) }
  Outcome { instructions: lines.join("\n"), draft: sitting.finish() }
}

fn choose(ids: [Int], pick: Pick) -> Int { ids[pick % ids.size] }

fn Sitting.chosen(self, pick: Pick) -> Provision {
  @in_force.provisions[pick % @in_force.provisions.size]
}

fn Sitting.name(self, pick: Pick) -> Text { "clause {@in_force.name_of(@chosen(pick).id)}" }

// A citation may choose what this amendment has inserted.
fn Sitting.items(self, phrase: Phrase) -> List<Item> {
  ids = @wordings.keys().reversed()
  terms: List<Term?> = [phrase.first, phrase.second]
  terms.filter_map(term => match try term {
    :word(word) => Item.word(word)
    :citation(pick) => Item.citation([choose(ids, pick)])
    :list(a, b) => Item.citation([choose(ids, a), choose(ids, b)])
  })
}

// Returns the instruction that says what was done.
fn Sitting.perform(edit self, step: Step) -> Text {
  match step {
    :insert(spot, phrase) => {
      id = @next_id
      @next_id += 1
      quoted = @write(id, phrase)
      "Insert clause {id}A {@send(id, spot, "at")}: {quoted}"
    }
    :move(pick, spot) => "Move {@name(pick)} {@send(@chosen(pick).id, spot, "to")}"
    :strike(pick) => {
      @struck.push(@chosen(pick).id)
      "Strike {@name(pick)}"
    }
    :reword(pick, phrase) | :reword_opening(pick, phrase) => {
      (target, is_opening) = (@chosen(pick), step is :reword_opening(_, _))
      if is_opening and target.holder is not none { @is_wrong = true }
      if not is_opening and not @in_force.held_by(target.id).is_empty() { @is_wrong = true }
      @reworded.push(target.id)
      "Reword {if is_opening { "the opening of " } else { "" }}{@name(pick)}: {@write(target.id, phrase)}"
    }
    :replace(pick, word, phrase) => {
      items = if phrase is some(new) { @items(new) } else { List<Item>() }
      @patch(@chosen(pick).id, word, items)
      "In {@name(pick)}, replace \"{word.text}\" with \"{@in_force.spell(items)}\""
    }
  }
}

fn Sitting.write(edit self, id: Int, phrase: Phrase) -> Text {
  items = @items(phrase)
  @wordings[id] = items
  "\"{@in_force.spell(items)}\""
}

fn Sitting.patch(edit self, id: Int, word: Word, items: [Item]) {
  var found = List<Patch>()
  for each in @in_force.provisions.filter(each => each.id == id or each.holder == id) {
    for at, item in each.items {
      if item == :word(word) { found.push(Patch { id: each.id, at, items }) }
    }
  }

  if found.size == 1 { @patches += found } else { @is_wrong = true }
}

fn Sitting.send(edit self, id: Int, spot: Spot, preposition: Str) -> Text {
  new_clauses = @arrivals.filter(each => each.holder is none and @in_force.get(each.id) is none)
  hosts = new_clauses.map(each => each.id) + @in_force.held_by(none)
  arrival = match spot {
    :start | :end => Arrival { id, place: "the {spot.name}", holder: none }
    :before(pick) | :after(pick) => Arrival {
      id,
      place: "{spot.name} {@name(pick)}",
      holder: @chosen(pick).holder,
    }
    :start_of(pick) | :end_of(pick) => {
      holder = choose(hosts, pick)
      side = spot.name.trim_suffix("_of")
      Arrival { id, place: "the {side} of clause {@in_force.name_of(holder)}", holder }
    }
  }

  @arrivals.push(arrival)
  if arrival.place.starts_with("the") { "{preposition} {arrival.place}" } else { arrival.place }
}

fn Sitting.sent_to(self, place: Str) -> List<Int> {
  @arrivals.filter(each => each.place == place).map(each => each.id)
}

// Whether the amendment does things to one clause or part that can't go together.
fn Sitting.has_clash(self, subject: Provision) -> Bool {
  moves = @arrivals.filter(each => each.id == subject.id)
  if moves.any(each => (each.holder is none) != (subject.holder is none)) { return true }

  name = @in_force.name_of(subject.id)
  beside = @sent_to("before clause {name}") + @sent_to("after clause {name}")
  if moves.size > 0 and beside.size > 0 { return true }

  strikes = @struck.count(id => id == subject.id or (id == subject.holder and moves.is_empty()))
  rewordings = @reworded.count(id => id == subject.id)
  patched = @patches.filter(each => each.id == subject.id).map(each => each.at)
  moves.size + strikes > 1
    or strikes + rewordings + min(patched.size, 1) > 1
    or Set.of(patched).size < patched.size
}

// Returns what a clause holds afterward, or with no holder, the clauses.
fn Sitting.held_by(self, holder: Int?) -> List<Provision> {
  of_clause: Text = if holder is some(id) { " of clause {@in_force.name_of(id)}" } else { "" }
  var ids = @sent_to("the start{of_clause}")
  for id in @in_force.held_by(holder) {
    ids += @sent_to("before clause {@in_force.name_of(id)}")
    if not @struck.has(id) and not @arrivals.any(each => each.id == id) { ids.push(id) }
    ids += @sent_to("after clause {@in_force.name_of(id)}")
  }

  (ids + @sent_to("the end{of_clause}")).map(id => Provision { id, holder, items: @amended(id) })
}

fn Sitting.amended(self, id: Int) -> List<Item> {
  var items = @wordings[id]
  for patch in @patches.filter(each => each.id == id).sorted_by(each => -each.at) {
    items = items[..patch.at] + patch.items + items[patch.at + 1..]
  }

  items
}

fn Sitting.finish(self) -> Draft? {
  if @is_wrong or @in_force.provisions.any(each => @has_clash(each)) { return none }
  if @arrivals.any(each => each.holder is some(id) and @struck.has(id)) { return none }

  provisions = @held_by(none).flat_map(clause => [clause] + @held_by(clause.id))
  draft = Draft { provisions, next_id: @next_id }
  if provisions.any(each => each.items.is_empty() or draft.held_by(each.id).size > 26) {
    return none
  }

  items = provisions.flat_map(each => each.items)
  if items.any(item => item is :citation(ids) and ids.any(id => draft.get(id) is none)) {
    return none
  }

  draft
}
