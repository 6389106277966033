// Draws clauses and parts that differ in little but what they cite, strikes some, and puts some of
// those back.
import sim
import ./amendment
import ./helpers { combined }
import ./history { History }
import ./parts_model { Draft, Item, Provision }
import ./proposal
import ./report

// When a clause or a part is in force. All but the last are struck by one amendment.
type Fate = struck | back_later | back_soon | kept

data Case { all: List<Provision>, fates: List<Fate>, is_added: List<Bool> }

// Each one's id is its index. Some aren't in the original, if `has_additions`.
fn Case.new(has_additions: Bool) -> Case {
  var case = Case { all: [], fates: [], is_added: [] }, clause = 0
  count = 2 + Sim.below(8)
  for id in 0..count {
    if Sim.below(3) > 0 { clause = id }

    var items: List<Item> = [:word(if Sim.below(3) > 0 { :fee } else { :dog })]
    if Sim.below(3) > 0 {
      items.push(:citation(List.filled_by(1 + Sim.below(5) / 4, _ => Sim.below(count))))
    } else {
      items.grow_by(Sim.below(4), :word(:fee))
    }

    case.all.push(Provision { id, holder: if clause == id { none } else { clause }, items })
    case.fates.push([Fate.struck, :back_later, :back_soon, :back_soon, :kept][Sim.below(5)])
    is_in_added = clause < id and case.is_added[clause]
    case.is_added.push(has_additions and id > 0 and (is_in_added or Sim.below(3) == 0))
  }

  // Nothing is in force without its clause and what it cites.
  for _ in 0..count {
    for each in case.all {
      for other in cited_by(each) + [each.holder else each.id] {
        if Int(case.fates[other]) < Int(case.fates[each.id]) {
          case.fates[each.id] = case.fates[other]
        }
      }
    }
  }

  case
}

fn cited_by(provision: Provision) -> List<Int> {
  provision.items.flat_map(item => if item is :citation(ids) { ids } else { List<Int>() })
}

// One that comes to cite an addition starts with other words.
fn Case.original(self) -> Draft {
  provisions = @all.filter(each => not @is_added[each.id]).map(each => {
    if cited_by(each).any(id => @is_added[id]) {
      Provision { ..each, items: [:word(:vans)] }
    } else {
      each
    }
  })

  Draft { provisions, next_id: @all.size }
}

// Amends the original to each stage in turn. A stage has all whose fate is that one or a better,
// and a new clause that keeps the text from coming back to the original.
fn Case.history(self, stages: [Fate]) -> History {
  lasting = Provision { id: @all.size, items: [:word(:coffee)] }
  var draft = @original(), past = History(proposal.parse(draft.text()))
  for stage in stages {
    provisions = @all.filter(each => Int(@fates[each.id]) >= Int(stage)) + [lasting]
    next = Draft { provisions, next_id: @all.size + 1 }
    past.amend(amendment.parse(draft.amendment_to(next)))
    draft = next
  }

  past
}

// Whether two have the same words, and so has all that they cite, however far it's followed.
fn Case.has_twins(self) -> Bool {
  var kinds = @all.map(_ => 0)
  for _ in @all {
    looks = @all.map(
      each => (
        each.holder is none,
        each.items.filter(item => item is :word(_)),
        cited_by(each).map(id => kinds[id]),
      )
    )
    kinds = looks.map(look => looks.find(look) else panic("it's in the list"))
  }

  Set.of(kinds).size < kinds.size
}

const there_and_back: List<Fate> = [:struck, :kept, :back_soon, :back_later]

test "striking and putting back never counts as a change of words" (_seed: u64) {
  for _ in 0..5 {
    combined = report.write(Case(has_additions: false).history(there_and_back), :amendment)
    expect not combined.contains("replace") and not combined.contains("Reword")
  }
}

test "what's put back leaves no trace, if what it cites tells it from the others" (_seed: u64) {
  for _ in 0..5 {
    case = Case(has_additions: Sim.below(2) == 0)
    if case.has_twins() { continue }
    expect report.write(case.history(there_and_back), none)
      == report.write(case.history([:struck, :back_later]), none)
  }
}

fn strikes(numbers: [Int]) -> Text { numbers.map(number => "Strike clause {number}").join("\n") }

test "clauses with one opening are told apart by what their parts cite" {
  original = "1. Exempt:\n (a) pay\n (b) clauses 1(a) and 2\n2. Fee\n"
    + "3. Exempt:\n (a) pay\n (b) clauses 3(a) and 4\n4. Permit"
  (cited, gone) = each(("Fee", [3, 4]), ("Permit", [1, 2]))
  back = """
    Insert clause 1A at the end: "Exempt:"
    Insert clause 1B at the end of clause 1A: "pay"
    Insert at the end of clause 1A: "clauses 1B and 1C"
    Insert clause 1C at the end: "{cited}"
    """
  expect combined(original, [strikes([1, 2, 3, 4]), back]).join("\n") == strikes(gone)
}

test "of two struck clauses that are as good as each other, the one that's cited is put back" {
  (cited, gone) = each((1, 2), (2, 1))
  (letter, label) = each(("", "1A"), ("(a)", "1B"))
  original = "1. Must:\n (a) pay\n2. Must:\n (a) pay\n3. See clause {cited}{letter}"
  back = """
    Insert clause 1A at the end: "Must:"
    Insert clause 1B at the end of clause 1A: "pay"
    Insert at the end: "See clause {label}"
    """
  expect combined(original, [strikes([1, 2, 3]), back]) == ["Strike clause {gone}"]
}

test "a reference doesn't take a clause from its own place, or a part from its own clause" {
  expect combined("1. Spare\n2. Fee\n3. Spare\n4. See clause 3", [
    strikes([1, 3, 4]),
    `Insert clause 1A at the start: "Spare" Insert at the end: "See clause 1A"`,
  ]) == [`Insert clause 2A after clause 2: "See clause 1"`, "Strike clause 3", "Strike clause 4"]

  expect combined("1. Must:\n (a) pay\n2. May:\n (a) pay\n3. See clause 2(a)", [
    strikes([1, 2, 3]),
    `Insert clause 1A at the end: "Must:" Insert clause 1B at the end of clause 1A: "pay"`
      + `Insert at the end: "See clause 1B"`,
  ]) == [`Insert clause 1A after clause 1: "See clause 1(a)"`, "Strike clause 2", "Strike clause 3"]
}

test "a reference doesn't give a clause's row to a copy that's somewhere else" {
  expect combined("1. Spare\n2. Fee\n3. See clause 1", [
    strikes([1, 3]),
    `Insert at the start: "Spare" Insert clause 1A at the end: "Spare"`
      + `Insert at the end: "See clause 1A"`,
  ])
    == [
      `Insert clause 2A after clause 2: "Spare"`,
      `Insert clause 2B after clause 2: "See clause 2A"`,
      "Strike clause 3",
    ]
}

test "clauses that are alike keep their order, though a reference went from one to the other" {
  change = `In clause 1, replace "clause 2" with "clause 3"`
  expect combined("1. See clause 2\n2. Spare\n3. Spare", [
    change,
    strikes([1, 2, 3]),
    `Insert at the end: "See clause 1A" Insert at the end: "Spare"`
      + `Insert clause 1A at the end: "Spare"`,
  ]) == [change]
}

test "a clause that cited an added one is put back only if it cites that very one" {
  cited = each(2, 3)
  lines = combined("1. Hours\n2. Fee", [
    `Insert clause 2A at the end: "Cats" Insert at the end: "Dogs" Reword clause 1: "See clause 2A"`,
    strikes([1, 3]),
    `Insert after clause 1: "Cats"`,
    `Reword clause 2: "Hens"`,
    "Insert at the start: \"See clause {cited}\"",
  ])
  expect lines.has("Strike clause 1") == (cited == 3)
}

test "a clause that cites a stand-in counts as a struck one only while that stands in" {
  original = "1. Fee\n2. See clause 1\n3. Hours\n4. Dogs"
  (first, citing) =
    (strikes([1, 2, 4]) + ` Insert at the start: "Soon"`, `Insert after clause 1: "See clause 1"`)
  (change, undoing) = (`Reword clause 1: "Fee"`, `Reword clause 1: "Soon"`)
  expect combined(original, [first, change, citing]) == ["Strike clause 4"]
  expect combined(original, [first, change, citing, undoing]) == combined(original, [first, citing])
}
