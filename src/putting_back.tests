// When a new clause or part counts as a struck one, and which one if several are alike.
import sim
import ./amendment
import ./helpers { combined, history_of, lettered_market, market, old_numbers }
import ./history { History }
import ./parts_model { Draft, Item, Provision }
import ./proposal
import ./report

fn strikes(numbers: [Int]) -> Text { numbers.map(number => "Strike clause {number}").join("\n") }

// A change that keeps the text from coming back to the original, which would clear the history.
const lasting_change = `In clause 1, replace "Stalls" with "Shops"`

// What's put back

test "a clause that's put back is the same clause from then on" {
  expect combined(market, ["Strike clause 4", `Insert at the start: "No dogs."`])
    == ["Move clause 4 to the start"]

  (reword, strike) = (`Reword clause 4: "No cats."`, "Strike clause 4")
  (dogs, cats) = (`Insert at the end: "No dogs."`, `Insert at the end: "No cats."`)
  expect combined(market, [reword, strike, dogs]) == ["# No changes."]
  expect combined(market, each([strike, dogs, reword], [reword, strike, cats]))
    == [`In clause 4, replace "dogs." with "cats."`]
}

test "a moved clause that's struck and put back is still the one that moved" {
  lasting = [
    "Move clause 1 after clause 2",
    "Move clause 3 to the start",
    "Move clause 2 to the start",
  ]

  undone = ["Strike clause 3", `Insert after clause 2: "Stalls open at 8 am."`]
  expect combined(market, lasting) == ["Move clause 1 after clause 3"]
  expect combined(market, lasting[..] + undone) == ["Move clause 1 after clause 3"]
}

test "a clause that's struck and put back isn't confused with an earlier copy of it" {
  copying = `Insert clause 0A at the start: "No dogs."`
  expect combined(market, [copying, "Strike clause 5", `Insert at the end: "No dogs."`])
    == [copying]
}

test "a part that's put back is the same part, with its first words or its last" {
  (strike, back) = ("Strike clause 2(a)", `Insert at the start of clause 2: "hold a permit;"`)
  expect combined(lettered_market, [lasting_change, strike, back]) == [lasting_change]
  expect combined(lettered_market, [strike, `Insert at the end of clause 3: "hold a permit;"`])
    == ["Move clause 2(a) after clause 3(b)"]

  reworded = `In clause 2(a), replace "permit;" with "pass;"`
  expect combined(lettered_market, [lasting_change, reworded, strike, back]) == [lasting_change]
  expect combined(lettered_market, [reworded, strike, back.replace("permit", "pass")]) == [reworded]
}

test "a clause is put back with its parts, at once or by steps, or with only some" {
  opening = `Insert clause 2A at the end: "The clerk may:"`
  warn = `Insert at the end of clause N: "warn under clause 2(c)(i);"`
  close = `Insert at the end of clause N: "close a stall."`
  at_once = "{opening} {warn} {close}".replace("N:", "2A:")
  expect combined(lettered_market, [lasting_change, "Strike clause 3", at_once]) == [lasting_change]
  expect combined(lettered_market, [
    lasting_change,
    "Strike clause 3",
    opening,
    "{warn} {close}".replace("N:", "3:"),
  ]) == [lasting_change]
  expect combined(lettered_market, ["Strike clause 3", opening, close.replace("N:", "3:")])
    == ["Strike clause 3(a)"]
}

test "a part is never taken for a struck clause, nor a clause for a struck part" {
  expect combined(lettered_market, [
    "Strike clause 1",
    `Insert at the end of clause 2: "Stalls open at 8 am."`,
  ]) == ["Strike clause 1", `Insert clause 3A after clause 3(b): "Stalls open at 8 am."`]
  expect combined(lettered_market, ["Strike clause 3(b)", `Insert at the end: "close a stall."`])
    == ["Strike clause 3(b)", `Insert clause 3A after clause 3: "close a stall."`]
}

// What it has to cite

test "the same words about another clause make another clause" {
  expect combined(market, [
    "Strike clause 2",
    `Insert after clause 1: "Traders pay under clause 3."`,
  ]) == [`Insert clause 1A after clause 1: "Traders pay under clause 4."`, "Strike clause 2"]
}

test "a clause that cited an added one is put back by citing that very one, and not an original" {
  (cited, origin) = each((4, some(1)), (3, none))
  past = history_of(market, [
    `Insert clause 4A at the end: "No cats." Reword clause 1: "See clause 4A."`,
    "Strike clause 1",
    "Insert at the start: \"See clause {cited}.\"",
  ])

  expect old_numbers(past)[0] == origin
}

test "a clause that cited an added one is put back only if it cites that very one" {
  cited = each(2, 3)
  lines = combined("1. Hours\n2. Fee", [
    `Insert clause 2A at the end: "Cats" Insert at the end: "Dogs" Reword clause 1: "See clause 2A"`,
    strikes([1, 3]),
    `Insert after clause 1: "Cats"`,
    `Reword clause 2: "Hens"`,
    "Insert at the start: \"See clause {cited}\"",
  ])
  expect lines.has("Strike clause 1") == (cited == 3)
}

// Stand-ins

test "a new clause that had a struck one's words for a while is still new" {
  expect combined(market, [
    `Insert at the start: "No cats." Strike clause 4`,
    `In clause 1, replace "cats" with "dogs"`,
    `In clause 1, replace "dogs" with "cats"`,
  ]) == [`Insert clause 0A at the start: "No cats."`, "Strike clause 4"]
}

test "parts that were moved to a clause that stands in for their own are back in place" {
  expect combined(lettered_market, [
    lasting_change,
    `Insert clause 3A at the end: "The clerk may:"`
      + "Move clause 3(a) to the end of clause 3A. Move clause 3(b) to the end of clause 3A",
    "Strike clause 3",
  ]) == [lasting_change]
}

test "a clause that cites a stand-in counts as a struck one only while that stands in" {
  original = "1. Fee\n2. See clause 1\n3. Hours\n4. Dogs"
  (first, citing) =
    (strikes([1, 2, 4]) + ` Insert at the start: "Soon"`, `Insert after clause 1: "See clause 1"`)
  (change, undoing) = (`Reword clause 1: "Fee"`, `Reword clause 1: "Soon"`)
  expect combined(original, [first, change, citing]) == ["Strike clause 4"]
  expect combined(original, [first, change, citing, undoing]) == combined(original, [first, citing])
}

// The choice among those that are alike

test "of two struck clauses that are alike, the one in that place is put back" {
  (place, still_struck) = each(("start", 3), ("end", 1))
  expect combined("1. Reserved.\n2. No dogs.\n3. Reserved.", [
    "Strike clause 1. Strike clause 3",
    "Insert at the {place}: \"Reserved.\"",
  ]) == ["Strike clause {still_struck}"]
}

test "struck clauses that are alike keep their order when they're put back elsewhere" {
  past = history_of("1. Reserved.\n2. Reserved.\n3. A.\n4. B.\n5. C.", [
    "Strike clause 1. Strike clause 2",
    `Insert at the end: "Reserved." Insert at the end: "Reserved."`,
  ])
  expect old_numbers(past) == [3, 4, 5, 1, 2]
}

test "struck clauses that are alike keep their order when one is put back and one stands in" {
  lasting = `In clause 1, replace "A" with "C"`
  side = each("after", "before")
  expect combined("1. A stall\n2. Reserved.\n3. Reserved.\n4. B.", [
    `Strike clause 2. Strike clause 3. Insert after clause 1: "Soon."`,
    "{lasting} Reword clause 2: \"Reserved.\" Insert {side} clause 2: \"Reserved.\"",
  ]) == [lasting]
}

const alike = "1. Must:\n (a) pay\n (b) A\n2. Must:\n (a) pay\n (b) B\n3. C\n4. D\n5. E\n6. F\n7. G"

test "of two struck clauses with one opening, the one whose parts come too is put back" {
  (words, back, gone) = each(("A", 1, 2), ("B", 2, 1))
  lines = combined(alike, [
    "Strike clause 1. Strike clause 2",
    `Insert clause 5A at the end: "Must:" Insert at the end of clause 5A: "pay"`
      + "Insert at the end of clause 5A: \"{words}\"",
  ])
  expect lines == ["Strike clause {gone}", "Move clause {back} after clause 7"]
}

test "of two struck parts that are alike, the one from that clause is put back" {
  (back, gone) = each((1, 2), (2, 1))
  lines = combined(alike, [
    "Strike clause 1(a). Strike clause 2(a). Move clause {back} to the end",
    `Insert at the start of clause 7: "pay"`,
  ])
  expect lines == ["Strike clause {gone}(a)", "Move clause {back} after clause 7"]
}

test "clauses with one opening are told apart by what their parts cite" {
  original = "1. Exempt:\n (a) pay\n (b) clauses 1(a) and 2\n2. Fee\n"
    + "3. Exempt:\n (a) pay\n (b) clauses 3(a) and 4\n4. Permit"
  (cited, gone) = each(("Fee", [3, 4]), ("Permit", [1, 2]))
  back = """
    Insert clause 1A at the end: "Exempt:"
    Insert clause 1B at the end of clause 1A: "pay"
    Insert at the end of clause 1A: "clauses 1B and 1C"
    Insert clause 1C at the end: "{cited}"
    """
  expect combined(original, [strikes([1, 2, 3, 4]), back]).join("\n") == strikes(gone)
}

test "of two struck clauses that are as good as each other, the one that's cited is put back" {
  (cited, gone) = each((1, 2), (2, 1))
  (letter, label) = each(("", "1A"), ("(a)", "1B"))
  original = "1. Must:\n (a) pay\n2. Must:\n (a) pay\n3. See clause {cited}{letter}"
  back = """
    Insert clause 1A at the end: "Must:"
    Insert clause 1B at the end of clause 1A: "pay"
    Insert at the end: "See clause {label}"
    """
  expect combined(original, [strikes([1, 2, 3]), back]) == ["Strike clause {gone}"]
}

test "a reference doesn't take a clause from its own place, or a part from its own clause" {
  expect combined("1. Spare\n2. Fee\n3. Spare\n4. See clause 3", [
    strikes([1, 3, 4]),
    `Insert clause 1A at the start: "Spare" Insert at the end: "See clause 1A"`,
  ]) == [`Insert clause 2A after clause 2: "See clause 1"`, "Strike clause 3", "Strike clause 4"]

  expect combined("1. Must:\n (a) pay\n2. May:\n (a) pay\n3. See clause 2(a)", [
    strikes([1, 2, 3]),
    `Insert clause 1A at the end: "Must:" Insert clause 1B at the end of clause 1A: "pay"`
      + `Insert at the end: "See clause 1B"`,
  ]) == [`Insert clause 1A after clause 1: "See clause 1(a)"`, "Strike clause 2", "Strike clause 3"]
}

test "a reference doesn't give a clause's row to a copy that's somewhere else" {
  expect combined("1. Spare\n2. Fee\n3. See clause 1", [
    strikes([1, 3]),
    `Insert at the start: "Spare" Insert clause 1A at the end: "Spare"`
      + `Insert at the end: "See clause 1A"`,
  ])
    == [
      `Insert clause 2A after clause 2: "Spare"`,
      `Insert clause 2B after clause 2: "See clause 2A"`,
      "Strike clause 3",
    ]
}

test "clauses that are alike keep their order, though a reference went from one to the other" {
  change = `In clause 1, replace "clause 2" with "clause 3"`
  expect combined("1. See clause 2\n2. Spare\n3. Spare", [
    change,
    strikes([1, 2, 3]),
    `Insert at the end: "See clause 1A" Insert at the end: "Spare"`
      + `Insert clause 1A at the end: "Spare"`,
  ]) == [change]
}

// Drawn cases. Their clauses and parts differ in little but what they cite. Some are struck, and
// some of those are put back.

// When a clause or a part is in force. All but the last are struck by one amendment.
type Fate = struck | back_later | back_soon | kept

data Case { all: List<Provision>, fates: List<Fate>, is_added: List<Bool> }

// Each one's id is its index. Some aren't in the original, if `has_additions`.
fn Case.new(has_additions: Bool) -> Case {
  var case = Case { all: [], fates: [], is_added: [] }, clause = 0
  count = 2 + Sim.below(8)
  for id in 0..count {
    if Sim.below(3) > 0 { clause = id }

    var items: List<Item> = [:word(if Sim.below(3) > 0 { :fee } else { :dog })]
    if Sim.below(3) > 0 {
      items.push(:citation(List.filled_by(1 + Sim.below(5) / 4, _ => Sim.below(count))))
    } else {
      items.grow_by(Sim.below(4), :word(:fee))
    }

    case.all.push(Provision { id, holder: if clause == id { none } else { clause }, items })
    case.fates.push([Fate.struck, :back_later, :back_soon, :back_soon, :kept][Sim.below(5)])
    is_in_added = clause < id and case.is_added[clause]
    case.is_added.push(has_additions and id > 0 and (is_in_added or Sim.below(3) == 0))
  }

  // Nothing is in force without its clause and what it cites.
  for _ in 0..count {
    for each in case.all {
      for other in cited_by(each) + [each.holder else each.id] {
        if Int(case.fates[other]) < Int(case.fates[each.id]) {
          case.fates[each.id] = case.fates[other]
        }
      }
    }
  }

  case
}

fn cited_by(provision: Provision) -> List<Int> {
  provision.items.flat_map(item => if item is :citation(ids) { ids } else { List<Int>() })
}

// One that comes to cite an addition starts with other words.
fn Case.original(self) -> Draft {
  provisions = @all.filter(each => not @is_added[each.id]).map(each => {
    if cited_by(each).any(id => @is_added[id]) {
      Provision { ..each, items: [:word(:vans)] }
    } else {
      each
    }
  })

  Draft { provisions, next_id: @all.size }
}

// Amends the original to each stage in turn. A stage has all whose fate is that one or a better,
// and a new clause that keeps the text from coming back to the original.
fn Case.history(self, stages: [Fate]) -> History {
  lasting = Provision { id: @all.size, items: [:word(:coffee)] }
  var draft = @original(), past = History(proposal.parse(draft.text()))
  for stage in stages {
    provisions = @all.filter(each => Int(@fates[each.id]) >= Int(stage)) + [lasting]
    next = Draft { provisions, next_id: @all.size + 1 }
    past.amend(amendment.parse(draft.amendment_to(next)))
    draft = next
  }

  past
}

// Whether two have the same words, and so has all that they cite, however far it's followed.
fn Case.has_twins(self) -> Bool {
  var kinds = @all.map(_ => 0)
  for _ in @all {
    looks = @all.map(
      each => (
        each.holder is none,
        each.items.filter(item => item is :word(_)),
        cited_by(each).map(id => kinds[id]),
      )
    )
    kinds = looks.map(look => looks.find(look) else panic("it's in the list"))
  }

  Set.of(kinds).size < kinds.size
}

const there_and_back: List<Fate> = [:struck, :kept, :back_soon, :back_later]

test "striking and putting back never counts as a change of words" (_seed: u64) {
  for _ in 0..5 {
    combined = report.write(Case(has_additions: false).history(there_and_back), :amendment)
    expect not combined.contains("replace") and not combined.contains("Reword")
  }
}

test "what's put back leaves no trace, if what it cites tells it from the others" (_seed: u64) {
  for _ in 0..5 {
    case = Case(has_additions: Sim.below(2) == 0)
    if case.has_twins() { continue }
    expect report.write(case.history(there_and_back), none)
      == report.write(case.history([:struck, :back_later]), none)
  }
}
