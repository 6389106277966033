// Runs two histories side by side. They have the same amendments, but one also has a change that's
// later undone. A reader mustn't be able to tell them apart.
import ./amendment
import ./helpers { history_of }
import ./history { History }
import ./model { Draft, Item, Outcome, Phrase, Spot, Step, Steps }
import ./proposal
import ./report

const original = model.original(model.Extras {})

// No step touches this new clause, so the text never comes back to the original, which would clear
// the whole history.
const lasting_id = 6

type Timeline { draft: Draft, past: History, earlier_orders: List<List<Int>> = [] }

fn Timeline.new() -> Timeline {
  var timeline = Timeline { draft: original, past: History(proposal.parse(original.text())) }
  timeline.adopt(original.amend([:insert(:end, Phrase { first: :word(:dog), more: [none; 3] })]))
  timeline
}

fn Timeline.adopt(edit self, outcome: Outcome) {
  @past.amend(amendment.parse(outcome.instructions))
  @earlier_orders.push(order_of(@draft))
  @draft = outcome.draft else panic("only an accepted amendment is adopted")
}

// The original clauses that remain.
fn order_of(draft: Draft?) -> List<Int> {
  (draft else return []).ids().filter(id => id < original.next_id)
}

fn Timeline.would_go_back(self, next: Draft?) -> Bool {
  order_of(next) != order_of(@draft) and @earlier_orders.has(order_of(next))
}

fn Timeline.choices(self) -> List<Int> { @draft.ids().filter(id => id != lasting_id) }

// The clause that first had each wording, apart from what it cites.
type Wordings { owners: Map<List<Item>, Int> = Map() }

// Whether there's a draft, and it gives no clause the words of another. Those two could count as
// one clause that was struck and put back, as NOTES.md says.
fn Wordings.admit(edit self, draft: Draft?) -> Bool {
  some(next) = draft else return false
  for clause in next.clauses {
    if @owners.get_or_insert(clause.shape(), clause.id) != clause.id { return false }
  }

  true
}

fn moved_by(steps: [Step], choices: [Int]) -> List<Int> {
  if choices.is_empty() { return [] }
  steps.filter_map(step => if step is :move(pick, _) { choices[pick % choices.size] } else { none })
}

// The original clauses on either side of one.
fn neighbors(draft: Draft?, id: Int) -> List<Int> {
  ids = order_of(draft)
  at = ids.find(id) else return []
  ids[..at].last_items(1) + ids[at + 1..].first_items(1)
}

// Whether clause `id` has gone back past an original clause that it was out of order with.
fn restores_order(id: Int, before: Draft, after: Draft) -> Bool {
  original.ids().any(other => is_swapped(before, id, other) and not is_swapped(after, id, other))
}

fn is_swapped(draft: Draft, a: Int, b: Int) -> Bool {
  (some(first), some(second)) = (draft.number_of(a), draft.number_of(b)) else return false
  (a < b) != (first < second)
}

// The instruction that undoes `change` in `changed`, given the draft where it was never made.
fn undoing(change: Step, subject: Int, changed: Draft, plain: Draft) -> Text {
  name = changed.name_of(subject)
  number = plain.number_of(subject) else return "Strike {name}"
  words = changed.spell(plain.clause(subject).items)
  after: Text? = if number > 1 { "after {changed.name_of(plain.ids()[number - 2])}" } else { none }
  match change {
    :move(_, _) => "Move {name} {after else "to the start"}"
    :strike(_) => "Insert {name} {after else "at the start"}: \"{words}\""
    else => "Reword {name}: \"{words}\""
  }
}

fn expect_no_trace(earlier: [Steps], change: Step, meanwhile: [Steps]) {
  var plain = Timeline(), wordings = Wordings {}, moved = List<Int>()
  _ = wordings.admit(plain.draft)
  for steps in earlier {
    outcome = plain.draft.amend_among(plain.choices(), steps.list())
    if not wordings.admit(outcome.draft) { continue }
    moved += moved_by(steps.list(), plain.choices())
    plain.adopt(outcome)
  }

  choices = plain.choices()
  outcome = plain.draft.amend_among(choices, [change])
  if choices.is_empty() or not wordings.admit(outcome.draft) { return }

  var changed = copy plain
  changed.adopt(outcome)
  subject = match change {
    :insert(_, _) => plain.draft.next_id
    :move(pick, _) | :strike(pick) | :reword(pick, _) | :replace(pick, _, _) =>
      choices[pick % choices.size]
  }

  // Such a change may itself undo an earlier move, and then what follows is a new one.
  is_displaced = change is :move(_, _) | :strike(_) and subject < original.next_id
  if is_displaced and moved.has(subject) { return }
  if is_displaced
      and change is :move(_, _)
      and restores_order(subject, plain.draft, changed.draft) {
    return
  }

  was_reordered = order_of(changed.draft) != order_of(plain.draft)
  plain.draft.next_id = changed.draft.next_id
  for steps in meanwhile {
    others = plain.choices().filter(id => id != subject)
    a = plain.draft.amend_among(others, steps.list())
    b = changed.draft.amend_among(others, steps.list())

    // A move to just beside the clause or its empty place isn't the same move in both histories.
    beside = neighbors(a.draft, subject) + neighbors(b.draft, subject)
    if is_displaced and moved_by(steps.list(), others).any(id => beside.has(id)) { continue }

    // Nor is one that undoes the moves before it in only one of them.
    if is_displaced and plain.would_go_back(a.draft) != changed.would_go_back(b.draft) { continue }
    if not wordings.admit(a.draft) or not wordings.admit(b.draft) { continue }
    plain.adopt(a)
    changed.adopt(b)
  }

  // The clauses that it passed have all gone or passed it again, so there's no move left to undo.
  if was_reordered and order_of(changed.draft) == order_of(plain.draft) { return }

  changed.past.amend(amendment.parse(undoing(change, subject, changed.draft, plain.draft)))
  expect report.write(changed.past, none) == report.write(plain.past, none)
}

test "a change that's undone leaves no trace among those that last" (
  earlier: [Steps?; 3],
  change: Step,
  meanwhile: [Steps?; 3],
) {
  expect_no_trace(earlier.filter_map(each => each), change, meanwhile.filter_map(each => each))
}

fn each_move() -> Step {
  pick = each(0..5)
  gap = each(0..=5)
  :move(pick, if gap == 5 { Spot.end } else { :before(gap) })
}

// Random steps seldom take away the very clause that another was moved past.
test "a move or a strike that's undone leaves no trace after any move that lasts" {
  lasting = Steps { first: each_move(), more: [none; 2] }
  change = if each(true, false) { each_move() } else { Step.strike(each(0..5)) }
  expect_no_trace([lasting], change, [])
}

// Three clauses that are only rearranged, with every order that they've had.
type Shuffle { past: History, order: List<Int>, seen: List<List<Int>> = [] }

fn Shuffle.new() -> Shuffle {
  Shuffle { past: History(proposal.parse("1. c1\n2. c2\n3. c3")), order: [1, 2, 3] }
}

// Each amendment also makes a change that lasts, so that no text comes twice.
fn Shuffle.amend(edit self, instruction: Str) {
  @past.amend(amendment.parse("{instruction}. Insert at the end: \"Lasting.\""))
  @seen.push(@order)
}

fn Shuffle.move(edit self, from: Int, to: Int) {
  if from == to { return }

  @amend("Move clause {from} {if from < to { "after" } else { "before" }} clause {to}")
  clause = @order.remove(from - 1)
  @order.insert(to - 1, clause)
}

fn Shuffle.listed_moves(self) -> List<Text> {
  lines = report.write(@past, :amendment).lines().map(line => "{line}")
  lines.filter(line => line.starts_with("Move"))
}

test "a clause that goes and comes back changes no listed move, whatever was moved before" {
  var shuffle = Shuffle()
  for _ in 0..3 {
    (from, to) = each((1, 2), (1, 3), (2, 1), (2, 3), (3, 1), (3, 2))
    shuffle.move(from, to)
  }

  expected = shuffle.listed_moves()
  (from, to) = (each(1..=3), each(1..=3))
  if from == to {
    shuffle.amend("Strike clause {from}")
    shuffle.amend("Insert before clause {from}: \"c{shuffle.order[from - 1]}\"")
  } else {
    shuffle.move(from, to)

    // Such a move itself undoes earlier ones, and then going back is a new move.
    if shuffle.seen.has(shuffle.order) { return }
    shuffle.move(to, from)
  }

  expect shuffle.listed_moves() == expected
}

test "an undone change leaves no trace, even if a new clause has another's words" {
  (at, copied) = (each(1..=4), each("c1", "c2", "c3", "c4", "other"))
  first = "Insert before clause {at}: \"{copied}\". Strike clause 4"
  var clauses: List<Text> = ["c1", "c2", "c3"]
  clauses.insert(at - 1, copied)

  number = each(1..=4)
  (own, borrowed) = (clauses[number - 1], each("c1", "c4"))
  (change, undone) = each(
    ("Strike clause {number}", "Insert before clause {number}: \"{own}\""),
    ("Reword clause {number}: \"{borrowed}\"", "Reword clause {number}: \"{own}\""),
    ("Insert before clause {number}: \"{borrowed}\"", "Strike clause {number}"),
  )

  // With this, no change brings back the original text, which would undo `first` too.
  lasting: Text = `Insert at the end: "Lasting."`
  text = "1. c1\n2. c2\n3. c3\n4. c4"
  changed = history_of(text, [first, lasting, change, lasting, undone])
  plain = history_of(text, [first, lasting, lasting])
  expect report.write(changed, none) == report.write(plain, none)
}
