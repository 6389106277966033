// Rewrites cross-references from one set of clause names to another.
import ./lettering { Address }
import ./references { OwnTitle, Piece }

// A reference to a name that no clause has.
pub data Dangling { name: Text }

// Maps each clause's name to its number, given the names in the clauses' order.
pub fn numbers_by_name(names: [Text]) -> Map<Text, Int> {
  claim every name in names { result.has(name) }
  claim every name, number in result { 1 <= number <= names.size and names[number - 1] == name }

  var numbers = Map<Text, Int>()
  for index, name in names { numbers[name] = index + 1 }
  numbers
}

// Maps "1" to 1, and so on.
pub fn unchanged(clause_count: Size) -> Map<Text, Int> {
  numbers_by_name(List.filled_by(clause_count, index => "{index + 1}"))
}

// Gives each reference the number that its clause now has.
pub fn renumber(parts: [Piece], numbers: Map<Text, Int>) -> List<Piece> {
  claim fails == parts.any(part => part is :reference(name) and not numbers.has(name))
  claim if succeeds {
    result.size == parts.size and every at in 0..parts.size {
      match parts[at] {
        :plain(_) => result[at] == parts[at]
        :reference(name) => numbers.get(name) is some(n) and result[at] == :reference("{n}")
      }
    }
  }

  var renumbered = List<Piece>()
  for part in parts {
    if part is :reference(name) {
      number = numbers.get(name) else fail Dangling { name }
      renumbered.push(:reference("{number}"))
    } else {
      renumbered.push(part)
    }
  }

  renumbered
}

// Whether `after` is `before`, with each reference's name replaced by its number.
pub spec fn is_renumbered(
  after: Str,
  before: Str,
  numbers: Map<Text, Int>,
  own_title: OwnTitle,
) -> Bool {
  references.pieces(before, own_title) returns parts
    and (every part in parts {
      if part is :reference(name) { numbers.has(name) }
    })
    and after == parts.flat_map(part => respelled(part, numbers))
}

spec fn respelled(part: Piece, numbers: Map<Text, Int>) -> [u8] {
  match part {
    :plain(content) => content.bytes
    :reference(name) => signed_decimal(numbers.get(name) else 0)
  }
}

pub fn renumber_text(text: Str, numbers: Map<Text, Int>, own_title: OwnTitle) -> Text {
  claim if succeeds { is_renumbered(result, text, numbers, own_title) }

  parts = references.pieces(text, own_title)
  renumbered = renumber(parts, numbers)
  prove every n in 0..=parts.size {
    references.spelled(renumbered[..n]) == parts[..n].flat_map(part => respelled(part, numbers))
  }

  references.join(renumbered)
}

// The reverse of `renumber_text`: each reference is given a name for the address that it has now.
pub fn rename_text(text: Str, name_of: fn(Address) -> Text) -> Text {
  parts = references.pieces(text) catch _ { panic("the text in force has no unclear references") }
  references.join(parts.map(part => {
    :reference(name) = part else return part
    clause = name.to_int() else panic("the text in force refers to clauses by their numbers")
    Piece.reference(name_of(Address { clause }))
  }))
}

test "each reference is renumbered once, and other numbers stay" {
  numbers = numbers_by_name(["2", "1A", "1"])
  title = OwnTitle("Market")
  expect renumber_text("1 stall: clauses 1, 2 and 1A", numbers, title)
    == "1 stall: clauses 3, 1 and 2"
  expect renumber_text("clause 3", numbers, title) fails Dangling { name: "3" }
}
