// A plain model of amending, which shares no code with the program. Its references hold a clause's
// lasting id, so it never renumbers or searches any text.

pub type Pick = Int where 0 <= it <= 5  // chooses one of the clauses in force
pub type Word = fee | stall | dog

pub type Term = word(Word) | citation(Pick)
pub data Phrase { first: Term, more: [Term?; 3] }
pub type Spot = start | end | before(Pick) | after(Pick)

pub type Step =
  | insert(Spot, Phrase)
  | move(Pick, Spot)
  | strike(Pick)
  | reword(Pick, Phrase)
  | replace(Pick, Word, Phrase)

pub type Item = word(Word) | citation(id: Int)
pub data Clause { id: Int, items: List<Item> }
pub data Draft { clauses: List<Clause>, next_id: Int }

// An original clause's id is its number.
pub fn original() -> Draft {
  Draft {
    clauses: [
      Clause { id: 1, items: [:word(:fee), :word(:stall), :word(:dog)] },
      Clause { id: 2, items: [:word(:dog), :citation(4), :word(:fee)] },
      Clause { id: 3, items: [:word(:fee), :word(:stall), :word(:fee)] },
      Clause { id: 4, items: [:word(:stall), :citation(2)] },
      Clause { id: 5, items: [:word(:fee)] },
    ],
    next_id: 6,
  }
}

pub fn Draft.number_of(self, id: Int) -> Int? {
  (try @clauses.find_where(clause => clause.id == id)) + 1
}

// A clause that isn't in this draft goes by a label.
pub fn Draft.name_of(self, id: Int) -> Text {
  if @number_of(id) is some(number) { "clause {number}" } else { "clause {id}A" }
}

pub fn Draft.spell(self, items: [Item]) -> Text {
  items
    .map(item => match item {
      :word(word) => "{word.name}"
      :citation(id) => @name_of(id)
    })
    .join(" ")
}

pub fn Draft.text(self) -> Text {
  var text = ""
  for index, clause in @clauses { text.add("{index + 1}. {@spell(clause.items)}\n") }
  text
}

// An amendment's file, and the draft that it should give, or none if it should be rejected.
pub data Outcome { instructions: Text, draft: Draft? }

// Takes one step after another, all in the numbering of `in_force`.
type Sitting {
  in_force: Draft,
  wordings: Map<Int, List<Item>>,
  next_id: Int,
  changed: Set<Int> = Set(),
  gone: Set<Int> = Set(),
  arrivals: List<(Text, Int)> = [],  // a place, as it's written, and the clause that goes there
  is_rejected: Bool = false,
}

// A step is left out if it has no clause to choose, or if another has changed its clause.
pub fn Draft.amend(self, steps: [Step]) -> Outcome {
  wordings = Map.of(@clauses, clause => (clause.id, clause.items))
  var sitting = Sitting { in_force: self, wordings, next_id: @next_id }, lines = List<Text>()
  for step in steps {
    if @clauses.is_empty() { continue }
    if step is :move(pick, _) | :strike(pick) | :reword(pick, _) | :replace(pick, _, _) {
      if sitting.changed.has(sitting.id(pick)) { continue }
      sitting.changed.add(sitting.id(pick))
    }

    lines.push(sitting.perform(step))
  }

  Outcome { instructions: lines.join("\n"), draft: sitting.finish() }
}

fn Sitting.id(self, pick: Pick) -> Int { @in_force.clauses[pick % @in_force.clauses.size].id }

fn Sitting.name(self, pick: Pick) -> Text { @in_force.name_of(@id(pick)) }

// Returns the instruction that says what was done.
fn Sitting.perform(edit self, step: Step) -> Text {
  match step {
    :insert(spot, phrase) => {
      id = @next_id
      @next_id += 1
      items = @items(phrase)
      @wordings[id] = items
      "Insert {@in_force.name_of(id)} {@send(id, spot, "at")}: \"{@in_force.spell(items)}\""
    }
    :move(pick, spot) => {
      @gone.add(@id(pick))
      "Move {@name(pick)} {@send(@id(pick), spot, "to")}"
    }
    :strike(pick) => {
      @gone.add(@id(pick))
      "Strike {@name(pick)}"
    }
    :reword(pick, phrase) => {
      @wordings[@id(pick)] = @items(phrase)
      "Reword {@name(pick)}: \"{@in_force.spell(@items(phrase))}\""
    }
    :replace(pick, word, phrase) => {
      (items, new_items) = (@wording(@id(pick)), @items(phrase))
      if items.find(:word(word)) is some(at) and not items[at + 1..].has(:word(word)) {
        @wordings[@id(pick)] = items[..at] + new_items + items[at + 1..]
      } else {
        @is_rejected = true
      }

      "In {@name(pick)}, replace \"{word.name}\" with \"{@in_force.spell(new_items)}\""
    }
  }
}

fn Sitting.wording(self, id: Int) -> List<Item> {
  @wordings.get(id) else panic("every id has words")
}

// A citation may choose a clause that this amendment has inserted.
fn Sitting.items(self, phrase: Phrase) -> List<Item> {
  ids = @wordings.keys().reversed()
  terms: List<Term> = [phrase.first] + phrase.more.filter_map(term => term)
  terms.map(term => match term {
    :word(word) => Item.word(word)
    :citation(pick) => Item.citation(ids[pick % ids.size])
  })
}

fn Sitting.send(edit self, id: Int, spot: Spot, preposition: Str) -> Text {
  place: Text = match spot {
    :start | :end => spot.name
    :before(pick) | :after(pick) => "{spot.name} {@name(pick)}"
  }

  @arrivals.push((place, id))
  if spot is :start | :end { "{preposition} the {place}" } else { place }
}

fn Sitting.sent_to(self, place: Str) -> List<Int> {
  @arrivals.filter(arrival => arrival.0 == place).map(arrival => arrival.1)
}

fn Sitting.finish(self) -> Draft? {
  if @is_rejected { return none }

  var ids = @sent_to("start")
  for index, clause in @in_force.clauses {
    (before, after) = (@sent_to("before clause {index + 1}"), @sent_to("after clause {index + 1}"))
    is_moved = @arrivals.any(arrival => arrival.1 == clause.id)
    if is_moved and before.size + after.size > 0 { return none }

    ids += before
    if not @gone.has(clause.id) { ids.push(clause.id) }
    ids += after
  }

  ids += @sent_to("end")
  clauses = ids.map(id => Clause { id, items: @wording(id) })
  dangles =
    clauses.any(clause => clause.items.any(item => item is :citation(id) and not ids.has(id)))
  if dangles { none } else { Draft { clauses, next_id: @next_id } }
}
