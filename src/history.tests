import ./amendment
import ./combine
import ./model { Draft, Spot, Step }
import ./proposal
import ./source { Rejection }

// An amendment is kept short, since a long random one is nearly always rejected.
data Steps { first: Step, more: [Step?; 2] }

// Gives each amendment to the model and to the program, which have to agree.
fn run_both(amendments: [Steps]) -> (Draft, History) {
  var draft = model.original(), past = History(proposal.parse(draft.text()))
  for steps in amendments {
    outcome = draft.amend([steps.first] + steps.more.filter_map(step => step))
    instructions = amendment.parse(outcome.instructions)
    if outcome.draft is some(next) {
      past.amend(instructions)
      draft = next
    } else {
      expect past.amend(instructions) fails Rejection { .. }
    }

    expect past.current.text() == draft.text()
    if draft.text() == model.original().text() { draft = model.original() }
  }

  (draft, past)
}

test "the combined amendment and the table agree with a plain model" (amendments: List<Steps>) {
  (draft, past) = run_both(amendments)
  combined = amendment.parse(combine.combined_text(past))
  expect revision.apply(past.original, combined).proposal.text() == draft.text()

  for index, number in past.current_numbers() {
    if draft.number_of(index + 1) is some(expected) {
      expect number == expected
    } else if number is some(put_back) {
      // The model counts a clause that's put back as a new one.
      expect draft.clauses[put_back - 1].id >= model.original().next_id
    }
  }
}

fn each_spot() -> Spot {
  pick = each(0..5)
  each(Spot.start, Spot.end, Spot.before(pick), Spot.after(pick))
}

// Random steps seldom send two clauses to the same gap.
test "an insertion and a move agree with the model, for every pair of places" {
  phrase = model.Phrase { first: :citation(3), more: [none; 3] }
  _ = run_both([
    Steps { first: :insert(each_spot(), phrase), more: [Step.move(1, each_spot()), none] },
  ])
}

test "whatever was done, undoing it leaves only the change that lasts" (amendments: List<Steps>) {
  var past = run_both(amendments).1

  // This draft has the current numbering, and only serves to name the original clauses.
  in_force = Draft {
    ..model.original(),
    clauses: past.origins.map(origin => model.Clause { id: origin else 0, items: [] }),
  }

  var undoing = List<Text>()
  for index, origin in past.origins {
    if origin is none { undoing.push("Strike clause {index + 1}") }
  }

  for clause in model.original().clauses {
    (name, text) = (in_force.name_of(clause.id), in_force.spell(clause.items))
    if past.origins.has(clause.id) {
      undoing.push("Move {name} to the end. Reword {name}: \"{text}\"")
    } else {
      undoing.push("Insert {name} at the end: \"{text}\"")
    }
  }

  undoing.push(`Insert at the end: "Lasting."`)
  past.amend(amendment.parse(undoing.join("\n")))
  expect combine.combined_text(past) == "Insert clause 5A after clause 5: \"Lasting.\"\n"
}
