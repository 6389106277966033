// Writes the single amendment that turns the original into the current text.
//
// It compares the two texts clause by clause, and doesn't look at the instructions that led from
// one to the other. So successive edits merge, and those that were undone leave no trace.
import ./amendment { Action, Place }
import ./differences
import ./history { History }
import ./lettering { Address }
import ./numbering
import ./revision

// Returns the combined amendment, as it's printed.
pub fn combined_text(past: History) -> Text {
  claim is_equivalent(result, past)

  changes = actions(past)
  text = if changes.is_empty() { "# No changes.\n" } else { amendment.write(changes) }
  if not is_equivalent(text, past) { panic("the combined amendment doesn't give the final text") }
  text
}

// Whether one amendment gives the same text and the same table of numbers as the whole history.
pub fn is_equivalent(text: Str, past: History) -> Bool {
  claim if result {
    amendment.parse(text) returns instructions
      and revision.apply(past.original, instructions) returns revised
      and revised.proposal == past.current
      and revised.old_addresses == past.origins
  }

  revised = revision.apply(past.original, amendment.parse(text)) catch _ { return false }
  revised.proposal == past.current and revised.old_addresses == past.origins
}

// An action, and the original clause at or after which a reader will come to its effect.
data Entry { position: Int, action: Action }

fn actions(past: History) -> List<Action> {
  moved = past.moved()
  names = clause_names(past, moved)
  var entries = List<Entry>(), anchor = 0
  for address in past.current.addresses().filter(address => not address.is_part()) {
    text = numbering.rename_text(past.current.words_at(address), cited => names[cited])
    place: Place = if anchor == 0 { :start } else { :after(anchor) }
    origin = past.origins.get(address) else {
      entries.push(Entry { position: anchor, action: :insert(names[address], place, text) })
      continue
    }

    if moved.has(origin) {
      entries.push(Entry { position: anchor, action: :move(origin.clause, place) })
    } else {
      anchor = origin.clause
    }

    for changed in [address] + past.current.parts_of(address.clause) {
      for action in word_changes(past, changed, names) {
        entries.push(Entry { position: anchor, action })
      }
    }
  }

  current_addresses = past.current_addresses()
  for origin in past.original.addresses() {
    if not origin.is_part() and not current_addresses.has(origin) {
      entries.push(Entry { position: origin.clause, action: :strike(origin.clause) })
    }
  }

  entries.sort_by_int(entry => entry.position)
  entries.map(entry => entry.action)
}

fn word_changes(past: History, address: Address, names: Map<Address, Text>) -> List<Action> {
  origin = past.origins[address]
  text = numbering.rename_text(past.current.words_at(address), cited => names[cited])
  parts = if origin.is_part() {
    List<Text>()
  } else {
    past.original.clauses[origin.clause - 1].parts
  }

  differences.describe(origin, past.original.words_at(origin), text, parts)
}

// What the combined amendment calls each current clause: its original number, or a label such as
// 2A for the first new clause after clause 2.
fn clause_names(past: History, moved: Set<Address>) -> Map<Address, Text> {
  var names = Map<Address, Text>(), anchor = 0, inserted = 0
  for address in past.current.addresses() {
    if past.origins.get(address) is some(origin) {
      names[address] = "{origin}"
      if not origin.is_part() and not moved.has(origin) {
        anchor = origin.clause
        inserted = 0
      }
    } else {
      names[address] = "{anchor}{letters(inserted)}"
      inserted += 1
    }
  }

  names
}

const alphabet = "ABCDEFGHIJKLMNOPQRSTUVWXYZ"

fn letters(index: Int) -> Text {
  prefix = if index < alphabet.size { "" } else { letters(index / alphabet.size - 1) }
  "{prefix}{Char(alphabet[index % alphabet.size])}"
}

expect [0, 25, 26, 701, 702].map(index => letters(index)) == ["A", "Z", "AA", "ZZ", "AAA"]
