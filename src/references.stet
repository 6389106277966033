// Finds the cross-references in a text, as in "clause 3", "clauses 2, 4(a) and 5" and "clauses 2 to
// 4".
//
// Any word that starts with a digit counts as a clause's name here. So renumbering never changes
// which words are references, and one like "3.1" is rejected later because it names no clause.
import ./ranges { Range }
import ./references/citations { citation_at, range_ends }
import ./references/context { Context }
import ./references/ownership { owner_at }
import ./references/refusals
import ./words

// A text is its pieces, joined. A reference holds only a name, such as "3", "3(b)" or "2A".
pub type Piece = plain(Text) | reference(Text)

pub fn pieces(text: Str, context: Context = Context {}) -> List<Piece> {
  claim if succeeds { spelled(result) == text }

  tokens = words.tokens(text)
  var is_reference = List.filled(tokens.size, false)
  for name in refusals.accepted_names(tokens, context) {
    for inside in name..context.name_end(tokens, name) { is_reference[inside] = true }
  }

  var found = List<Piece>(), pending = ""
  for at, token in tokens {
    invariant spelled(found) + pending == tokens[..at].join("")
    invariant at < tokens.size or pending == ""

    pending.add(token)
    if is_reference.get(at + 1) != is_reference[at] {
      content = replace(edit pending, "")
      found.push(if is_reference[at] { :reference(content) } else { :plain(content) })
    }
  }

  found
}

pub spec fn spelled(parts: [Piece]) -> [u8] {
  parts.flat_map(part => match part {
    :plain(content) | :reference(content) => content.bytes
  })
}

pub fn join(parts: [Piece]) -> Text {
  claim result == spelled(parts)

  var text = ""
  for part in parts {
    match part {
      :plain(content) | :reference(content) => text.add(content)
    }
  }

  text
}

// Returns the ranges in words whose references have all been checked and given their numbers. It
// leaves out a range if one of the `quotations` takes in both of its ends.
pub fn ranges(text: Str, quotations: [Str] = []) -> List<Range> {
  if not may_have_range(text) { return [] }

  tokens = words.tokens(text)
  quoted = quotations.filter_map(quotation => span_of(tokens, words.tokens(quotation)))
  var found = List<Range>()
  for head in 0..tokens.size {
    (first, last) = range_ends(tokens, head) else continue
    if quoted.any(((start, end)) => start <= first and last < end) { continue }

    citation = citation_at(tokens, head) else panic("a range is a citation")
    if owner_at(tokens, citation.end) is :this_proposal {
      found.push(Range { first: clause_number(tokens[first]), last: clause_number(tokens[last]) })
    }
  }

  found
}

// Most texts have no range, and this is far quicker than splitting them into tokens.
fn may_have_range(text: [u8]) -> Bool {
  link = " to "
  for at in link.size..text.size {
    if text[at].is_digit() and text[at - link.size..at].equals_no_case_ascii(link) { return true }
  }

  false
}

fn span_of(tokens: [Str], quoted: [Str]) -> (Int, Int)? {
  :once(start) = words.locate(tokens, quoted) else return none
  (start, start + quoted.size)
}

fn clause_number(name: Str) -> Int { name.to_int() else panic("the text in force has no labels") }
