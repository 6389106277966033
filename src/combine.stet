// Writes the single amendment that turns the original into the current text.
//
// It compares the two texts clause by clause, and doesn't look at the instructions that led from
// one to the other. So successive edits merge, and those that were undone leave no trace.
import ./addressing { Address }
import ./amendment { Action, Place }
import ./coverage { Shift }
import ./differences
import ./history { History }
import ./numbering
import ./references/ranges { ranges_in }
import ./revision

// Returns the combined amendment, as it's printed.
pub fn combined_text(past: History) -> Text {
  claim is_equivalent(result, past)

  changes = actions(past)
  text = if changes.is_empty() { "# No changes.\n" } else { amendment.write(changes) }
  if not is_equivalent(text, past) { panic("the combined amendment doesn't give the final text") }
  text
}

// Whether one amendment gives the same text and the same table of numbers as the whole history.
pub fn is_equivalent(text: Str, past: History) -> Bool {
  claim if result {
    amendment.parse(text) returns instructions
      and revision.apply(past.original, instructions) returns revised
      and revised.proposal == past.current
      and revised.old_addresses == past.origins
  }

  revised = revision.apply(past.original, amendment.parse(text)) catch _ { return false }
  revised.proposal == past.current and revised.old_addresses == past.origins
}

// `names` has what the combined amendment calls each current clause and part.
type Comparison {
  past: read History,
  moved: Set<Address>,
  kept: Set<Address>,
  names: Map<Address, Text>,
  shift: Shift,
}

// An action, and the original clause or part at or after which a reader will come to its effect.
data Entry { position: Int, action: Action }

fn actions(past: History) -> List<Action> {
  moved = past.moved()
  comparison = Comparison {
    past,
    moved,
    kept: Set.of(past.origins.values()),
    names: names_of(past, moved),
    shift: Shift(past.original, past.current, past.origins),
  }

  comparison.changes(past.original.clause_addresses(), past.current.clause_addresses(), :start)
}

// Returns the actions that turn one run into another: all the clauses, or else one clause's parts.
fn Comparison.changes(
  self,
  originals: [Address],
  current: [Address],
  start: Place,
) -> List<Action> {
  var entries = List<Entry>(), position = 0, place = start
  for address in current {
    text = numbering.rename_text(@past.current.words_at(address), cited => @names[cited])
    var found = List<Action>()
    if @past.origins.get(address) is some(origin) {
      if @moved.has(origin) {
        found.push(:move(origin, place))
      } else {
        position = origin.position()
        place = :after(origin)
      }

      found += @word_changes(origin, address, text)
    } else {
      found.push(:insert(@names[address], place, text))
    }

    if not address.is_part() { found += @part_changes(address) }
    for action in found { entries.push(Entry { position, action }) }
  }

  for origin in originals {
    if not @kept.has(origin) {
      entries.push(Entry { position: origin.position(), action: :strike(origin) })
    }
  }

  entries.sort_by_int(entry => entry.position)
  entries.map(entry => entry.action)
}

// `text` has the words that are now at `address`, in the original numbering.
fn Comparison.word_changes(self, origin: Address, address: Address, text: Str) -> List<Action> {
  before = @past.original.words_at(origin)
  parts = @past.original.parts_of(origin).map(part => "{@past.original.words_at(part)}")

  // A range may come to cover other clauses only if it's written again, even in the same words.
  if @shift.upset(ranges_in(before), @past.current.words_at(address)) is not none {
    return [differences.rewording(origin, text, parts)]
  }

  differences.describe(origin, before, text, parts)
}

// A struck clause never comes here, so the parts that went with it aren't listed.
fn Comparison.part_changes(self, clause: Address) -> List<Action> {
  parts = @past.current.parts_of(clause)
  origin =
    @past.origins.get(clause) else return @changes([], parts, :start_of(:labeled(@names[clause])))
  @changes(@past.original.parts_of(origin), parts, :start_of(:numbered(origin.clause)))
}

// Gives each current clause and part its original address, or else a label, such as 2A for the
// first that's new in or after clause 2.
fn names_of(past: History, moved: Set<Address>) -> Map<Address, Text> {
  var names = Map<Address, Text>(), anchor = 0, labels_used = Map<Int, Int>()
  for address in past.current.addresses() {
    if past.origins.get(address) is some(origin) {
      names[address] = origin.text()
      if not origin.is_part() and not moved.has(origin) { anchor = origin.clause }
    } else {
      number = past.origins.get(address.whole())?.clause else anchor
      names[address] = "{number}{letters(labels_used.get(number) else 0)}"
      labels_used.increment(number)
    }
  }

  names
}

const alphabet = "ABCDEFGHIJKLMNOPQRSTUVWXYZ"

fn letters(index: Int) -> Text {
  prefix = if index < alphabet.size { "" } else { letters(index / alphabet.size - 1) }
  "{prefix}{Char(alphabet[index % alphabet.size])}"
}

expect [0, 25, 26, 701, 702].map(index => letters(index)) == ["A", "Z", "AA", "ZZ", "AAA"]
