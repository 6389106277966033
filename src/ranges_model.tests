// Adds ranges to the plain model. A range here holds the lasting id of every clause that it covers,
// and not just its ends. The clauses are otherwise alike, so new ones often count as put back.
import ./amendment
import ./combine
import ./history { History }
import ./model { Clause, Draft, Phrase, Pick, Spot, Step }
import ./proposal
import ./revision
import ./source { Rejection }

type Shuffle = insert(Spot) | move(Pick, Spot) | strike(Pick)

fn Shuffle.step(self) -> Step {
  match self {
    :insert(spot) => :insert(spot, Phrase { first: :word(:fee), more: [none; 3] })
    :move(pick, spot) => :move(pick, spot)
    :strike(pick) => :strike(pick)
  }
}

// Gives an old clause a range. Its ends are picked from the amended text.
data Writing { clause: Pick, first: Pick, last: Pick, is_quoted: Bool }
data Round { shuffle: Shuffle, another: Shuffle? = none, writing: Writing? = none }

// `covered` has the range of each clause that has one.
data Ranged { draft: Draft, covered: Map<Int, List<Int>> }

fn Ranged.new() -> Ranged {
  clauses = List.filled_by(6, index => Clause { id: index + 1, items: [:word(:fee)] })
  var covered = Map<Int, List<Int>>()
  covered[6] = [2, 3, 4, 5]
  Ranged { draft: Draft { heading: [], clauses, next_id: 7 }, covered }
}

fn spell(draft: Draft, ids: [Int]) -> Text {
  if ids.is_empty() { return "fee" }

  names = ids.map(id => draft.name_of(id).replace("clause ", ""))
  "fee under clauses {names[0]} to {names[names.size - 1]}"
}

fn Ranged.words_of(self, id: Int) -> Text { spell(@draft, @covered.get(id) else []) }

fn Ranged.text(self) -> Text {
  var text = ""
  for index, id in @draft.ids() { text.add("{index + 1}. {@words_of(id)}\n") }
  text
}

// Whether reading from a range's first clause to its last gives just the clauses that it holds.
fn reads_rightly(covered: [Int], ids: [Int]) -> Bool {
  ids.find(covered[0]) is some(first)
    and ids.find(covered[covered.size - 1]) is some(last)
    and first < last
    and ids[first..last + 1].sorted() == covered.sorted()
}

// Returns an amendment's file, and what it should give, or none if it should be rejected.
fn Ranged.amend(self, round: Round) -> (Text, Ranged?) {
  shuffles: List<Shuffle?> = [round.shuffle, round.another]
  outcome = @draft.amend(shuffles.filter_map(shuffle => (try shuffle).step()))
  draft = outcome.draft else return (outcome.instructions, none)

  ids = draft.ids()
  old_ids = ids.filter(id => id < @draft.next_id)
  var instructions = outcome.instructions, covered = @covered.filter((id, _) => ids.has(id))
  if round.writing is some(writing) and not old_ids.is_empty() {
    id = old_ids[writing.clause % old_ids.size]
    (first, last) = (writing.first % ids.size, writing.last % ids.size)
    range: List<Int> = if first < last { ids[first..last + 1] } else { [ids[first], ids[last]] }
    (name, new_words) = (@draft.name_of(id), spell(@draft, range))
    instructions.add(
      if writing.is_quoted {
        "\nIn {name}, replace \"{@words_of(id)}\" with \"{new_words}\""
      } else {
        "\nReword {name}: \"{new_words}\""
      }
    )
    covered[id] = range
  }

  if not covered.all((_, range) => reads_rightly(range, ids)) { return (instructions, none) }
  (instructions, Ranged { draft, covered })
}

fn expect_agreement(rounds: [Round]) {
  var expected = Ranged(), past = History(proposal.parse(expected.text()))
  for round in rounds {
    (instructions, outcome) = expected.amend(round)
    if outcome is some(next) {
      past.amend(amendment.parse(instructions))
      expected = next
    } else {
      expect past.amend(amendment.parse(instructions)) fails Rejection { .. }
    }

    expect past.current.text() == expected.text()
    combined = amendment.parse(combine.combined_text(past))
    expect revision.apply(past.original, combined).proposal.text() == expected.text()
  }
}

test "ranges agree with a plain model" (rounds: List<Round>) { expect_agreement(rounds) }

fn each_shuffle() -> Shuffle {
  kind = each(0..3)
  if kind == 0 { return :strike(each(0..6)) }

  gap = each(0..=6)
  spot: Spot = if gap == 6 { :end } else { :before(gap) }
  if kind == 1 { :insert(spot) } else { :move(each(0..6), spot) }
}

test "a range agrees with the model, for every pair of insertions, moves and strikes" {
  expect_agreement([Round { shuffle: each_shuffle(), another: each_shuffle() }])
}

test "any range may be written along with any insertion, move or strike" {
  writing = Writing { clause: 5, first: each(0..6), last: each(0..6), is_quoted: each(true, false) }
  expect_agreement([Round { shuffle: each_shuffle(), writing }])
}
