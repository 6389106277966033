// Compares the program with the model of clauses that have parts.
import ./amendment
import ./history { History }
import ./parts_model { Draft, Phrase, Provision, Spot, Step, Steps, original }
import ./proposal
import ./report
import ./revision
import ./source { Rejection }

// `moved` has the id of everything that an accepted amendment has moved.
type Run { draft: Draft, past: History, moved: Set<Int> = Set() }

fn Run.new() -> Run {
  Run { draft: original, past: History(proposal.parse(original.text())) }
}

fn Run.submit(edit self, text: Str) { @past.amend(amendment.parse(text)) }

// Gives an amendment to the model and to the program, which have to agree.
fn Run.amend(edit self, steps: [Step]) {
  outcome = @draft.amend(steps)
  next = outcome.draft else {
    expect @submit(outcome.instructions) fails Rejection { .. }
    return
  }

  @submit(outcome.instructions)
  expect @past.current.text() == next.text()

  for step in steps {
    if step is :move(pick, _) and not @draft.provisions.is_empty() {
      @moved.add(@draft.provisions[pick % @draft.provisions.size].id)
    }
  }

  @draft = if next.text() == original.text() { original } else { next }
}

fn Run.printed(self, section: report.Section) -> Text { report.write(@past, section) }

fn Run.table(self) -> List<List<Text>> {
  @printed(:numbers).lines()[1..].map(line => line.words().map(word => "{word}"))
}

fn Run.expect_report(self) {
  combined = @printed(:amendment)
  expect revision.apply(@past.original, amendment.parse(combined)).proposal.text() == @draft.text()

  rows = @table()
  var inserted = @draft.provisions.filter(each => original.get(each.id) is none)
  for at, first in original.provisions {
    (old_name, new_name) = (rows[at][0], rows[at][1])
    expect old_name == original.name_of(first.id)
    if @draft.get(first.id) is not none {
      expect new_name == @draft.name_of(first.id)
      expect @moved.has(first.id) or not combined.contains("Move clause {old_name} ")
    } else if new_name != "struck" {
      // The model counts one that's put back as new.
      index =
        inserted.find_where(each => @draft.name_of(each.id) == new_name) else panic("it's new")
      expect (inserted.remove(index).holder is none) == (first.holder is none)
    }
  }

  expect rows[original.provisions.size..].map(row => row.join(" "))
    == inserted.map(each => "inserted {@draft.name_of(each.id)}")
}

test "the text, the combined amendment and the table agree with a plain model" (
  amendments: List<Steps>,
) {
  var run = Run()
  for steps in amendments { run.amend(steps.list()) }
  run.expect_report()
}

fn each_spot() -> Spot {
  kind = each(0..3)
  if kind == 0 { return each(Spot.start, Spot.end) }
  if kind == 1 {
    host = each(0..4)
    return each(Spot.start_of(host), Spot.end_of(host))
  }

  pick = each(0..8)
  each(Spot.before(pick), Spot.after(pick))
}

const phrase = Phrase { first: :list(0, 4) }

// Random steps seldom meet in one gap or one part.
test "an insertion and a move agree with the model, for every pair of places" {
  var run = Run()
  run.amend([:insert(each_spot(), phrase), :move(each(1, 3), each_spot())])
  run.expect_report()
}

// Changes clause 3 or one of its parts.
fn each_change() -> Step {
  pick = each(5..8)
  each(
    Step.strike(pick),
    :move(pick, :end),
    :move(pick, :start_of(0)),
    :insert(:after(pick), phrase),
    :reword(pick, phrase),
    :reword_opening(pick, phrase),
    :replace(pick, :fee, phrase),
  )
}

test "two changes to one clause and its parts agree with the model, for every pair" {
  var run = Run()
  run.amend([:reword_opening(5, Phrase { first: :word(:dog) })])
  run.amend([each_change(), each_change()])
  run.expect_report()
}

test "whatever was done to the parts, undoing it leaves only the change that lasts" (
  amendments: List<Steps>,
) {
  var run = Run()
  for steps in amendments { run.amend(steps.list()) }

  // What was put back goes by its original id again.
  var ids = Map.of(run.draft.provisions, each => (each.id, each.id))
  for at, row in run.table()[..original.provisions.size] {
    if run.draft.provisions.first_where(each => run.draft.name_of(each.id) == row[1])
        is some(found) {
      ids[found.id] = original.provisions[at].id
    }
  }

  provisions = run.draft.provisions.map(each => Provision {
    id: ids[each.id],
    holder: each.holder.map(id => ids[id]),
    items: [],
  })

  undoing = Draft { ..run.draft, provisions }.amendment_to(original)
  run.submit("{undoing}\nInsert at the end: \"Lasting.\"")
  expect run.printed(:amendment) == "Insert clause 3A after clause 3: \"Lasting.\"\n"
}

fn each_part_move() -> Step {
  pick = each(2, 3, 4, 6)
  :move(pick, each(Spot.start_of(0), :start_of(1), :after(3), :end_of(1), :end_of(2)))
}

// Returns the instruction that puts a part back as it is in `plain`.
fn returning(id: Int, changed: Draft, plain: Draft) -> Text {
  part = plain.get(id) else panic("it's in the plain draft")
  holder = part.holder else panic("it's a part")
  (siblings, name) = (plain.held_by(holder), changed.name_of(id))
  ahead = siblings[..siblings.find(id) else panic("its clause holds it")].last()
  after: Text? = ahead.map(other => "after clause {changed.name_of(other)}")
  start = "the start of clause {changed.name_of(holder)}"
  if changed.get(id) is not none { return "Move clause {name} {after else "to {start}"}" }
  "Insert clause {name} {after else "at {start}"}: \"{changed.spell(part.items)}\""
}

test "a part that goes and comes back leaves no trace after any move that lasts" {
  var plain = Run()
  plain.amend([:insert(:end, Phrase { first: :word(:dog) }), each_part_move()])

  pick = each(1..8)
  subject = plain.draft.provisions[pick]
  if subject.holder is none { return }

  var changed = copy plain
  changed.amend([
    each(
      Step.strike(pick),
      :move(pick, :start_of(1)),
      :move(pick, :end_of(2)),
      :move(pick, :end_of(3)),
    ),
  ])

  // Such a move itself undoes the first, and then going back is a new one.
  if changed.draft.provisions.first_items(original.provisions.size) == original.provisions {
    return
  }

  // Its clause goes and comes back meanwhile.
  changed.submit("Move clause 2 after clause 3")
  changed.submit("Move clause 3 before clause 2")
  changed.submit(returning(subject.id, changed.draft, plain.draft))
  expect report.write(changed.past, none) == report.write(plain.past, none)
}
