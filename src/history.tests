import ./amendment
import ./combine
import ./helpers { old_numbers }
import ./model { Clause, Draft, Extras, Phrase, Spot, Step, Steps }
import ./proposal
import ./report
import ./source { Rejection }

// For each original clause, the model's clause that last stood for it. The model counts one that's
// put back as new, so this holds the program's choice to the rule in NOTES.md. The ids of the
// clauses that were just inserted start at `first_new_id`.
fn expect_origins(
  original: Draft,
  edit latest: List<Clause>,
  draft: Draft,
  first_new_id: Int,
  origins: [Int?],
) {
  for at, clause in draft.clauses {
    if latest.find_where(each => each.id == clause.id) is some(index) {
      expect origins[at] == index + 1
    } else if origins[at] is some(number) {
      expect draft.number_of(latest[number - 1].id) is none
      expect [original.clauses[number - 1].shape(), latest[number - 1].shape()].has(clause.shape())
    } else {
      // It stays new only if no struck clause had its words. Citations may make the words differ.
      for index, first in original.clauses {
        if origins.has(index + 1) or clause.items.any(item => item is :citation(_)) { continue }
        expect clause.items != first.items and clause.items != latest[index].items
      }
    }
  }

  // An older new clause only stands in, so it's held to the rule again after each amendment.
  for at, clause in draft.clauses {
    number = origins[at] else continue
    if clause.id == latest[number - 1].id or clause.id >= first_new_id {
      latest[number - 1] = clause
    }
  }
}

// Gives each amendment to the model and to the program, which have to agree.
fn run_both(original: Draft, amendments: [Steps]) -> (Draft, History) {
  var draft = original, past = History(proposal.parse(draft.text())), latest = original.clauses
  for steps in amendments {
    first_new_id = draft.next_id
    outcome = draft.amend(steps.list())
    instructions = amendment.parse(outcome.instructions)
    if outcome.draft is some(next) {
      past.amend(instructions)
      draft = next
    } else {
      expect past.amend(instructions) fails Rejection { .. }
    }

    expect past.current.text() == draft.text()
    if draft.text() == original.text() {
      draft = original
      latest = original.clauses
    }

    expect_origins(original, edit latest, draft, first_new_id, old_numbers(past))
  }

  (draft, past)
}

fn expect_agreement(original: Draft, amendments: [Steps]) {
  (draft, past) = run_both(original, amendments)
  combined = amendment.parse(combine.combined_text(past))
  expect revision.apply(past.original, combined).proposal.text() == draft.text()

  for index, origin in past.original.addresses() {
    number = past.current_addresses().get(origin)?.clause
    if draft.number_of(index + 1) is some(expected) {
      expect number == expected
    } else if number is some(put_back) {
      // The model counts a clause that's put back as a new one.
      expect draft.clauses[put_back - 1].id >= original.next_id
    }
  }

  var rows: List<Text> = ["Old New"]
  for old_number in original.ids() {
    new: Text = if old_numbers(past).find(old_number) is some(at) { "{at + 1}" } else { "struck" }
    rows.push("{old_number} {new}")
  }

  for at, origin in old_numbers(past) {
    if origin is none { rows.push("inserted {at + 1}") }
  }

  expect report.write(past, :numbers).lines().map(line => line.words().list().join(" ")) == rows
  expect report.write(past, :text) == draft.text()
}

test "the combined amendment and the table agree with a plain model" (
  extras: Extras,
  amendments: List<Steps>,
) {
  expect_agreement(model.original(extras), amendments)
}

fn each_spot() -> Spot {
  pick = each(0..5)
  each(Spot.start, Spot.end, Spot.before(pick), Spot.after(pick))
}

// Random steps seldom send two clauses to the same gap.
test "an insertion and a move agree with the model, for every pair of places" {
  phrase = Phrase { first: :citation(3), more: [none; 3] }
  expect_agreement(model.original(Extras { heading: phrase }), [
    Steps { first: :insert(each_spot(), phrase), more: [Step.move(1, each_spot()), none] },
  ])
}

fn each_change(clause: model.Pick) -> Step {
  phrase = Phrase { first: :list(0, 2, 3), more: [model.Term.mark(:stop), none, none] }
  kind = each(0..5)
  if kind == 0 { return :move(clause, :end) }
  if kind == 1 { return :strike(clause) }
  if kind == 2 { return :reword(clause, phrase) }

  at = each(0..4)
  :replace(clause, each(model.Quotation.one(at), :two(at)), if kind == 3 { phrase } else { none })
}

// Nor do they often change one clause twice in a way that's accepted.
test "two changes to one clause agree with the model, for every pair" {
  clause = each(0..3)
  expect_agreement(model.original(Extras {}), [
    Steps { first: each_change(clause), more: [each_change(clause), none] },
  ])
}

test "whatever was done, undoing it leaves only the change that lasts" (
  extras: Extras,
  amendments: List<Steps>,
) {
  original = model.original(extras)
  var past = run_both(original, amendments).1

  // This draft has the current numbering, and only serves to name the original clauses.
  in_force = Draft {
    ..original,
    clauses: old_numbers(past).map(origin => model.Clause { id: origin else 0, items: [] }),
  }

  var undoing = List<Text>()
  for index, origin in old_numbers(past) {
    if origin is none { undoing.push("Strike clause {index + 1}") }
  }

  for clause in original.clauses {
    (name, text) = (in_force.name_of(clause.id), in_force.spell(clause.items))
    if old_numbers(past).has(clause.id) {
      undoing.push("Move {name} to the end. Reword {name}: \"{text}\"")
    } else {
      undoing.push("Insert {name} at the end: \"{text}\"")
    }
  }

  undoing.push(`Insert at the end: "Lasting."`)
  past.amend(amendment.parse(undoing.join("\n")))
  last = original.clauses.size
  expect combine.combined_text(past) == "Insert clause {last}A after clause {last}: \"Lasting.\"\n"
}
