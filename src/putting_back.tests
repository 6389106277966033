// Draws clauses and parts that differ in little but what they cite, strikes some, and puts some of
// those back.
import sim
import ./amendment
import ./history { History }
import ./parts_history { restoring }
import ./parts_model { Draft, Item, Provision }
import ./proposal
import ./report

// When a clause or a part is in force. All but the last are struck by one amendment.
type Fate = struck | back_later | back_soon | kept

data Case { all: List<Provision>, fates: List<Fate>, is_added: List<Bool> }

// Each one's id is its index. Some aren't in the original, if `has_additions`.
fn Case.new(has_additions: Bool) -> Case {
  var case = Case { all: [], fates: [], is_added: [] }, clause = 0
  count = 2 + Sim.below(8)
  for id in 0..count {
    if Sim.below(3) > 0 { clause = id }

    var items: List<Item> = [:word(if Sim.below(3) > 0 { :fee } else { :dog })]
    if Sim.below(3) > 0 {
      items.push(:citation(List.filled_by(1 + Sim.below(5) / 4, _ => Sim.below(count))))
    } else {
      items.grow_by(Sim.below(4), :word(:fee))
    }

    case.all.push(Provision { id, holder: if clause == id { none } else { clause }, items })
    case.fates.push([Fate.struck, :back_later, :back_soon, :back_soon, :kept][Sim.below(5)])
    is_in_added = clause < id and case.is_added[clause]
    case.is_added.push(has_additions and id > 0 and (is_in_added or Sim.below(3) == 0))
  }

  // Nothing is in force without its clause and what it cites.
  for _ in 0..count {
    for each in case.all {
      for other in cited_by(each) + [each.holder else each.id] {
        if Int(case.fates[other]) < Int(case.fates[each.id]) {
          case.fates[each.id] = case.fates[other]
        }
      }
    }
  }

  case
}

fn cited_by(provision: Provision) -> List<Int> {
  provision.items.flat_map(item => if item is :citation(ids) { ids } else { List<Int>() })
}

// One that comes to cite an addition starts with other words.
fn Case.original(self) -> Draft {
  provisions = @all.filter(each => not @is_added[each.id]).map(each => {
    if cited_by(each).any(id => @is_added[id]) {
      Provision { ..each, items: [:word(:vans)] }
    } else {
      each
    }
  })

  Draft { provisions, next_id: @all.size }
}

// Amends the original to each stage in turn. A stage has all whose fate is that one or a better,
// and a new clause that keeps the text from coming back to the original.
fn Case.history(self, stages: [Fate]) -> History {
  lasting = Provision { id: @all.size, items: [:word(:coffee)] }
  var draft = @original(), past = History(proposal.parse(draft.text()))
  for stage in stages {
    provisions = @all.filter(each => Int(@fates[each.id]) >= Int(stage)) + [lasting]
    next = Draft { provisions, next_id: @all.size + 1 }
    past.amend(amendment.parse(restoring(draft, next)))
    draft = next
  }

  past
}

// Whether two have the same words, and so has all that they cite, however far it's followed.
fn Case.has_twins(self) -> Bool {
  var kinds = @all.map(_ => 0)
  for _ in @all {
    looks = @all.map(
      each => (
        each.holder is none,
        each.items.filter(item => item is :word(_)),
        cited_by(each).map(id => kinds[id]),
      )
    )
    kinds = looks.map(look => looks.find(look) else panic("it's in the list"))
  }

  Set.of(kinds).size < kinds.size
}

const there_and_back: List<Fate> = [:struck, :kept, :back_soon, :back_later]

test "striking and putting back never counts as a change of words" (_seed: u64) {
  for _ in 0..5 {
    combined = report.write(Case(has_additions: false).history(there_and_back), :amendment)
    expect not combined.contains("replace") and not combined.contains("Reword")
  }
}

test "what's put back leaves no trace, if what it cites tells it from the others" (_seed: u64) {
  for _ in 0..5 {
    case = Case(has_additions: Sim.below(2) == 0)
    if case.has_twins() { continue }
    expect report.write(case.history(there_and_back), none)
      == report.write(case.history([:struck, :back_later]), none)
  }
}
