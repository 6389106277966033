// Rewrites cross-references from one set of clause names to another.
import ./addressing { Address }
import ./references { Piece }
import ./references/context { Context }

// A reference to a name that no clause or part has.
pub data Dangling { name: Text }

// Maps "2(b)" to 2(b), and so on.
pub fn unchanged(addresses: [Address]) -> Map<Text, Address> {
  claim every address in addresses { result.has(address.text()) }
  claim every name, address in result { addresses.has(address) and address.text() == name }

  var numbers = Map<Text, Address>()
  for address in addresses { numbers[address.text()] = address }
  numbers
}

// Gives each reference the address that its clause or part now has.
pub fn renumber(pieces: [Piece], numbers: Map<Text, Address>) -> List<Piece> {
  claim fails == pieces.any(piece => piece is :reference(name) and not numbers.has(name))
  claim if succeeds {
    result.size == pieces.size and every at in 0..pieces.size {
      match pieces[at] {
        :plain(_) => result[at] == pieces[at]
        :reference(name) =>
          numbers.get(name) is some(address) and result[at] == :reference(address.text())
      }
    }
  }

  var renumbered = List<Piece>()
  for piece in pieces {
    if piece is :reference(name) {
      address = numbers.get(name) else fail Dangling { name }
      renumbered.push(:reference(address.text()))
    } else {
      renumbered.push(piece)
    }
  }

  renumbered
}

// Whether `after` is `before`, with each reference's name replaced by its address.
pub spec fn is_renumbered(
  after: Str,
  before: Str,
  numbers: Map<Text, Address>,
  context: Context,
) -> Bool {
  references.pieces(before, context) returns pieces
    and (every piece in pieces {
      if piece is :reference(name) { numbers.has(name) }
    })
    and after == pieces.flat_map(piece => respelled(piece, numbers))
}

spec fn respelled(piece: Piece, numbers: Map<Text, Address>) -> [u8] {
  match piece {
    :plain(content) => content.bytes
    :reference(name) => (numbers.get(name) else Address { clause: 0 }).text().bytes
  }
}

pub fn renumber_text(text: Str, numbers: Map<Text, Address>, context: Context) -> Text {
  claim if succeeds { is_renumbered(result, text, numbers, context) }

  pieces = references.pieces(text, context)
  renumbered = renumber(pieces, numbers)
  prove every n in 0..=pieces.size {
    references.spelled(renumbered[..n]) == pieces[..n].flat_map(piece => respelled(piece, numbers))
  }

  references.join(renumbered)
}

// The reverse of `renumber_text`: each reference is given a name for the address that it has now.
pub fn rename_text(text: Str, name_of: fn(Address) -> Text) -> Text {
  pieces = references.pieces(text) catch _ { panic("the text in force has no unclear references") }
  references.join(pieces.map(piece => {
    :reference(name) = piece else return piece
    Piece.reference(name_of(Address.parse(name) else panic("the text in force has no labels")))
  }))
}

test "each reference is renumbered once, and other numbers stay" {
  numbers = Map<Text, Address>.of_pairs([
    ("2", Address { clause: 1 }),
    ("1A", Address { clause: 2 }),
    ("1", Address { clause: 3 }),
    ("1(a)", Address { clause: 2, part: 3 }),
  ])

  expect renumber_text("1 stall: clauses 1, 2 and 1A", numbers, Context {})
    == "1 stall: clauses 3, 1 and 2"
  expect renumber_text("clause 1(a)(i)", numbers, Context {}) == "clause 2(c)(i)"
  expect renumber_text("clause 3", numbers, Context {}) fails Dangling { name: "3" }
  expect renumber_text("clause 2(a)", numbers, Context {}) fails Dangling { name: "2(a)" }
}
