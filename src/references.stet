// Finds the cross-references in a text, as in "clause 3", "clauses 2, 4(a) and 5" and "clauses 2 to
// 4".
//
// Any word that starts with a digit counts as a clause's name here. So renumbering never changes
// which words are references, and one like "3.1" is rejected later because it names no clause.
import ./references/context { Context }
import ./references/refusals
import ./words

// A text is its pieces, joined. A reference holds only a name, such as "3", "3(b)" or "2A".
pub type Piece = plain(Text) | reference(Text)

pub fn pieces(text: Str, context: Context = Context {}) -> List<Piece> {
  claim if succeeds { spelled(result) == text }

  tokens = words.tokens(text)
  var is_reference = List.filled(tokens.size, false)
  for name in refusals.accepted_names(tokens, context) {
    for inside in name..context.name_end(tokens, name) { is_reference[inside] = true }
  }

  var found = List<Piece>(), pending = ""
  for at, token in tokens {
    invariant spelled(found) + pending == tokens[..at].join("")
    invariant at < tokens.size or pending == ""

    pending.add(token)
    if is_reference.get(at + 1) != is_reference[at] {
      content = replace(edit pending, "")
      found.push(if is_reference[at] { :reference(content) } else { :plain(content) })
    }
  }

  found
}

pub spec fn spelled(parts: [Piece]) -> [u8] {
  parts.flat_map(part => match part {
    :plain(content) | :reference(content) => content.bytes
  })
}

pub fn join(parts: [Piece]) -> Text {
  claim result == spelled(parts)

  var text = ""
  for part in parts {
    match part {
      :plain(content) | :reference(content) => text.add(content)
    }
  }

  text
}
