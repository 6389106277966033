// A plain model of amending, which shares no code with the program. Its references hold a clause's
// lasting id, so it never renumbers or searches any text.

pub type Pick = Int where 0 <= it <= 5  // chooses one of the clauses in force

pub table Word | text: Str {
  fee          | "fee"
  coffee       | "coffee"  // A quotation of "fee" mustn't find this,
  vans         | "2 vans"  // and this number isn't a reference.
  dog          | "dog"
}

pub table Mark | text: Str {
  stop         | "."
  semicolon    | ";"
}

pub type Term = word(Word) | mark(Mark) | citation(Pick) | list(Pick, Pick?, Pick)
pub data Phrase { first: Term, more: [Term?; 3] }
pub type Spot = start | end | before(Pick) | after(Pick)

// A word that may not be in the clause, or one or two items that are.
pub type Quotation = word(Word) | one(at: Pick) | two(at: Pick)

pub type Step =
  | insert(Spot, Phrase)
  | move(Pick, Spot)
  | strike(Pick)
  | reword(Pick, Phrase)
  | replace(Pick, Quotation, Phrase?)

// An amendment is kept short, since a long random one is nearly always rejected.
pub data Steps { first: Step, more: [Step?; 2] }

pub fn Steps.list(self) -> List<Step> { [@first] + @more.filter_map(step => step) }

pub type Item = word(Word) | mark(Mark) | citation(ids: List<Int>)
pub data Clause { id: Int, items: List<Item> }

// A clause's words, apart from which clauses it cites.
pub fn Clause.shape(self) -> List<Item> {
  @items.map(item => if item is :citation(_) { Item.citation([]) } else { item })
}

pub data Draft { heading: List<Item>, clauses: List<Clause>, next_id: Int }

// What an original may have besides its first five clauses.
pub data Extras { heading: Phrase? = none, sixth: Phrase? = none }

// An original clause's id is its number.
pub fn original(extras: Extras) -> Draft {
  var clauses: List<Clause> = [
    Clause { id: 1, items: [:word(:fee), :mark(:semicolon), :word(:coffee), :word(:dog)] },
    Clause { id: 2, items: [:word(:dog), :citation([4]), :word(:vans), :mark(:stop)] },
    Clause { id: 3, items: [:word(:fee), :word(:coffee), :word(:fee)] },
    Clause { id: 4, items: [:word(:coffee), :citation([2, 4]), :mark(:stop)] },
    Clause { id: 5, items: [:word(:fee)] },
  ]

  ids = clauses.map(clause => clause.id)
  if extras.sixth is some(phrase) { clauses.push(Clause { id: 6, items: phrase.items(ids) }) }
  heading = if extras.heading is some(phrase) { phrase.items(ids) } else { List<Item>() }
  Draft { heading, clauses, next_id: clauses.size + 1 }
}

fn Phrase.items(self, ids: [Int]) -> List<Item> {
  terms: List<Term> = [@first] + @more.filter_map(term => term)
  terms.map(term => match term {
    :word(word) => Item.word(word)
    :mark(mark) => Item.mark(mark)
    :citation(pick) => Item.citation([ids[pick % ids.size]])
    :list(a, b, c) => {
      picks: List<Pick?> = [a, b, c]
      Item.citation(picks.filter_map(pick => ids[(try pick) % ids.size]))
    }
  })
}

pub fn Draft.ids(self) -> List<Int> { @clauses.map(clause => clause.id) }

pub fn Draft.number_of(self, id: Int) -> Int? { (try @ids().find(id)) + 1 }

pub fn Draft.clause(self, id: Int) -> Clause {
  @clauses.first_where(clause => clause.id == id) else panic("the clause is in this draft")
}

// A clause that isn't in this draft goes by a label.
fn Draft.bare_name_of(self, id: Int) -> Text {
  if @number_of(id) is some(number) { "{number}" } else { "{id}A" }
}

pub fn Draft.name_of(self, id: Int) -> Text { "clause {@bare_name_of(id)}" }

pub fn Draft.spell(self, items: [Item]) -> Text {
  var text = ""
  for item in items {
    if not text.is_empty() and item is not :mark(_) { text.add(" ") }
    match item {
      :word(word) => text.add(word.text)
      :mark(mark) => text.add(mark.text)
      :citation(ids) => {
        var names = ids.map(id => @bare_name_of(id))
        last = names.pop() else panic("a citation names a clause")
        text.add(if names.is_empty() { "clause " } else { "clauses {names.join(", ")} and " })
        text.add(last)
      }
    }
  }

  text
}

pub fn Draft.text(self) -> Text {
  var text = ""
  if not @heading.is_empty() { text.add("{@spell(@heading)}\n") }
  if not @heading.is_empty() and not @clauses.is_empty() { text.add("\n") }
  for index, clause in @clauses { text.add("{index + 1}. {@spell(clause.items)}\n") }
  text
}

// An amendment's file, and the draft that it should give, or none if it should be rejected.
pub data Outcome { instructions: Text, draft: Draft? }

// New words for the items of a clause from `start` up to `end`.
data Patch { id: Int, start: Int, end: Int, items: List<Item> }

// Takes one step after another, all in the numbering of `in_force`.
type Sitting {
  in_force: Draft,
  choices: List<Int>,  // the ids of the clauses that a step may pick
  next_id: Int,
  wordings: Map<Int, List<Item>>,
  patches: List<Patch> = [],
  moved: List<Int> = [],
  struck: List<Int> = [],
  reworded: List<Int> = [],
  arrivals: List<(Text, Int)> = [],  // a place, as it's written, and the clause that goes there
  is_misquoted: Bool = false,
}

pub fn Draft.amend(self, steps: [Step]) -> Outcome { @amend_among(@ids(), steps) }

// With no clause to choose, the amendment is empty.
pub fn Draft.amend_among(self, choices: [Int], steps: [Step]) -> Outcome {
  if choices.is_empty() { return Outcome { instructions: "", draft: self } }

  wordings = Map.of(@clauses, clause => (clause.id, clause.items))
  var sitting = Sitting { in_force: self, choices, wordings, next_id: @next_id }
  var lines = List<Text>()
  for step in steps { lines.push(sitting.perform(step)) }
  Outcome { instructions: lines.join("\n"), draft: sitting.finish() }
}

fn Sitting.clause(self, pick: Pick) -> Clause { @in_force.clause(@choices[pick % @choices.size]) }

fn Sitting.name(self, pick: Pick) -> Text { @in_force.name_of(@clause(pick).id) }

// Returns the instruction that says what was done.
fn Sitting.perform(edit self, step: Step) -> Text {
  match step {
    :insert(spot, phrase) => {
      id = @next_id
      @next_id += 1
      items = @items(phrase)
      @wordings[id] = items
      "Insert {@in_force.name_of(id)} {@send(id, spot, "at")}: \"{@in_force.spell(items)}\""
    }
    :move(pick, spot) => {
      @moved.push(@clause(pick).id)
      "Move {@name(pick)} {@send(@clause(pick).id, spot, "to")}"
    }
    :strike(pick) => {
      @struck.push(@clause(pick).id)
      "Strike {@name(pick)}"
    }
    :reword(pick, phrase) => {
      @reworded.push(@clause(pick).id)
      @wordings[@clause(pick).id] = @items(phrase)
      "Reword {@name(pick)}: \"{@in_force.spell(@items(phrase))}\""
    }
    :replace(pick, quotation, phrase) => {
      items = if phrase is some(new) { @items(new) } else { List<Item>() }
      "In {@name(pick)}, replace {@patch(@clause(pick), quotation, items)}"
    }
  }
}

fn Sitting.patch(edit self, clause: Clause, quotation: Quotation, items: [Item]) -> Text {
  quoted: List<Item> = match quotation {
    :word(word) => [Item.word(word)]
    :one(at) => clause.items[at % clause.items.size..].first_items(1)
    :two(at) => clause.items[at % clause.items.size..].first_items(2)
  }

  var starts = List<Int>()
  for at in 0..clause.items.size {
    if clause.items[at..].first_items(quoted.size) == quoted { starts.push(at) }
  }

  if starts is [start] {
    @patches.push(Patch { id: clause.id, start, end: start + quoted.size, items })
  } else {
    @is_misquoted = true
  }

  // A mark has no space before it, so a word that takes its place brings its own.
  needs_space = quoted[0] is :mark(_) and items.first() is some(:word(_) | :citation(_))
  space = if needs_space { " " } else { "" }
  "\"{@in_force.spell(quoted)}\" with \"{space}{@in_force.spell(items)}\""
}

// A citation may choose a clause that this amendment has inserted.
fn Sitting.items(self, phrase: Phrase) -> List<Item> {
  inserted = @wordings.keys()[@in_force.clauses.size..].reversed()
  phrase.items(inserted + @choices.reversed())
}

fn Sitting.send(edit self, id: Int, spot: Spot, preposition: Str) -> Text {
  place: Text = match spot {
    :start | :end => spot.name
    :before(pick) | :after(pick) => "{spot.name} {@name(pick)}"
  }

  @arrivals.push((place, id))
  if spot is :start | :end { "{preposition} the {place}" } else { place }
}

fn Sitting.sent_to(self, place: Str) -> List<Int> {
  @arrivals.filter(arrival => arrival.0 == place).map(arrival => arrival.1)
}

// Whether the amendment does things to one clause that can't go together.
fn Sitting.has_clash(self, clause: Clause) -> Bool {
  moves = @moved.count(id => id == clause.id)
  strikes = @struck.count(id => id == clause.id)
  rewordings = @reworded.count(id => id == clause.id)
  patches = @patches.filter(patch => patch.id == clause.id)
  for at in 0..clause.items.size {
    if patches.count(patch => patch.start <= at < patch.end) > 1 { return true }
  }

  moves + strikes > 1 or strikes + rewordings + min(patches.size, 1) > 1
}

fn Sitting.amended(self, id: Int) -> Clause {
  var items = @wordings.get(id) else panic("every id has words")
  for patch in @patches.filter(patch => patch.id == id).sorted_by(patch => -patch.start) {
    items = items[..patch.start] + patch.items + items[patch.end..]
  }

  Clause { id, items }
}

fn Sitting.finish(self) -> Draft? {
  if @is_misquoted or @in_force.clauses.any(clause => @has_clash(clause)) { return none }

  var ids = @sent_to("start")
  for index, clause in @in_force.clauses {
    (before, after) = (@sent_to("before clause {index + 1}"), @sent_to("after clause {index + 1}"))
    if @moved.has(clause.id) and before.size + after.size > 0 { return none }

    ids += before
    if not @moved.has(clause.id) and not @struck.has(clause.id) { ids.push(clause.id) }
    ids += after
  }

  ids += @sent_to("end")
  clauses = ids.map(id => @amended(id))
  if clauses.any(clause => clause.items.is_empty()) { return none }

  items = @in_force.heading + clauses.flat_map(clause => clause.items)
  if items.any(item => item is :citation(cited) and cited.any(id => not ids.has(id))) {
    return none
  }

  Draft { heading: @in_force.heading, clauses, next_id: @next_id }
}
