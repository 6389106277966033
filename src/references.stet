// Finds the cross-references in a text, as in "clause 3", "clauses 2, 4(a) and 5" and "clauses 2 to
// 4".
//
// Any word that starts with a digit counts as a clause's name here. So renumbering never changes
// which words are references, and one like "3.1" is rejected later because it names no clause.
import ./lettering { is_letter, letter_size }
import ./ranges { Range }
import ./references/citations { Citation, citation_at, is_plural, link_at, range_ends, skip_asides }
import ./references/ownership {
  OwnTitle, document_before, leads_to_other_document, may_share_owner, owner_at,
}
import ./references/stepping {
  closing_bracket, is_name, number_after, skip_comma, skip_space, skip_words, word_at,
}
import ./words

// A text is its pieces, joined. A reference holds only a name, such as "3", "3(b)" or "2A".
pub type Piece = plain(Text) | reference(Text)

// Words that may or may not be cross-references. We ask, since a wrong guess changes the proposal.
pub data Unclear { phrase: Text, doubt: Doubt }

pub table Doubt | advice: Str {
  range         | "write a range by itself and of whole clauses, as in \"clauses 2 to 4\", or else list them"
  inclusive     | "put \"inclusive\" in brackets, or leave it out"
  range_owner   | "write \"of this proposal\" after the range, or else write it as in \"clauses 2 to 4 and 6 of the Lease\""
  list          | "write a list as in \"clauses 2, 3 and 5\", and spell out any other number"
  quantity      | "put a comma before a quantity, or leave out the word before \"clause\""
  document      | "write \"of this proposal\", or else a title such as \"the Lease\", or \"clause no.\""
  shared_owner  | "write \"of this proposal\", or the other document's name, after it too"
  own_title     | "the heading has that title, so write \"of this proposal\", or else \"clause no.\""
  named_first   | "write \"of this proposal\", or the other document's name, after the number"
  spaced_letter | "write a part's letter with no space before it, as in \"clause 2(b)\""
  letter_first  | "write a part as in \"clause 2(b)\", or else the other document's title after it"
  bare_letter   | "list each part with its clause's number, as in \"clauses 2(a) and 2(b)\""
  run_on        | "put a space after the letter of a part that isn't in the original"
}

pub fn Unclear.message(self) -> Text { "\"{@phrase}\" is unclear: {@doubt.advice}" }

// What a reader has to know besides the text itself.
pub data Context {
  // This can only make words unclear. It never changes which are references.
  own_title: OwnTitle = ownership.no_title,

  // The labels and addresses of parts that aren't in the original. The combined amendment calls
  // each by a label, so the words around a part's label have to read just as they do around "2(b)".
  new_parts: Set<Text> = Set(),
}

pub fn pieces(text: Str, context: Context = Context {}) -> List<Piece> {
  claim if succeeds { spelled(result) == text }

  tokens = words.tokens(text)
  var is_reference = List.filled(tokens.size, false)
  for at in 0..tokens.size {
    check_paragraph(tokens, at, context.own_title)
    for name in cited_names(tokens, at, context) {
      for inside in name..name_end(tokens, name, context) { is_reference[inside] = true }
    }
  }

  check_without_inclusive(tokens, context)

  var found = List<Piece>(), pending = ""
  for at, token in tokens {
    invariant spelled(found) + pending == tokens[..at].join("")
    invariant at < tokens.size or pending == ""

    pending.add(token)
    if is_reference.get(at + 1) != is_reference[at] {
      content = replace(edit pending, "")
      found.push(if is_reference[at] { :reference(content) } else { :plain(content) })
    }
  }

  found
}

// Returns the position after a name. That takes in a part's letter, but not the "(i)" in "2(b)(i)".
fn name_end(tokens: [Str], name: Int, context: Context) -> Int {
  has_letter = is_letter(tokens, name + 1) and not context.new_parts.has(tokens[name])
  if has_letter { name + 1 + letter_size } else { name + 1 }
}

fn names_part(tokens: [Str], name: Int, context: Context) -> Bool {
  is_letter(tokens, name + 1) or context.new_parts.has(tokens[name])
}

pub spec fn spelled(parts: [Piece]) -> [u8] {
  parts.flat_map(part => match part {
    :plain(content) | :reference(content) => content.bytes
  })
}

pub fn join(parts: [Piece]) -> Text {
  claim result == spelled(parts)

  var text = ""
  for part in parts {
    match part {
      :plain(content) | :reference(content) => text.add(content)
    }
  }

  text
}

// Returns the ranges in words whose references have all been checked and given their numbers. It
// leaves out a range if one of the `quotations` takes in both of its ends.
pub fn ranges(text: Str, quotations: [Str] = []) -> List<Range> {
  if not may_have_range(text) { return [] }

  tokens = words.tokens(text)
  quoted = quotations.filter_map(quotation => span_of(tokens, words.tokens(quotation)))
  var found = List<Range>()
  for head in 0..tokens.size {
    (first, last) = range_ends(tokens, head) else continue
    if quoted.any(((start, end)) => start <= first and last < end) { continue }

    citation = citation_at(tokens, head) else panic("a range is a citation")
    if owner_at(tokens, citation.end) is :this_proposal {
      found.push(Range { first: clause_number(tokens[first]), last: clause_number(tokens[last]) })
    }
  }

  found
}

// Most texts have no range, and this is far quicker than splitting them into tokens.
fn may_have_range(text: [u8]) -> Bool {
  link = " to "
  for at in link.size..text.size {
    if text[at].is_digit() and text[at - link.size..at].equals_no_case_ascii(link) { return true }
  }

  false
}

fn span_of(tokens: [Str], quoted: [Str]) -> (Int, Int)? {
  :once(start) = words.locate(tokens, quoted) else return none
  (start, start + quoted.size)
}

fn clause_number(name: Str) -> Int { name.to_int() else panic("the text in force has no labels") }

// Whether these names are just the two ends of a range, and each is a whole clause.
fn is_plain_range(tokens: [Str], head: Int, names: [Int], context: Context) -> Bool {
  names is [first, last]
    and range_ends(tokens, head) == (first, last)
    and not names.any(name => names_part(tokens, name, context) or tokens.get(name + 1) == "(")
}

// Returns the positions of the names that the word at `head` introduces, if any.
fn cited_names(tokens: [Str], head: Size, context: Context) -> List<Int> {
  Citation { run, names, end, .. } = citation_at(tokens, head) else return []

  // A quantity seldom ends a sentence, and a list with no "and" may go on unless it does.
  ends_sentence = word_at(tokens, run.end) is "" | "." | "!" | "?" | ":" | ")" | "]"
  has_quantity = names.size < run.names.size
  has_unclear_end = run.links.last() == :comma and has_quantity == ends_sentence

  owner = owner_at(tokens, end)
  if owner is :this_proposal { check_letters(tokens, head, names, context) }

  doubt: Doubt = match owner {
    :titled(first, after) => {
      if not context.own_title.has(tokens[first..after]) { return [] }
      fail unclear(tokens[head..after], :own_title)
    }
    :unknown => :document
    :this_proposal if run.links.has(:range) and not is_plain_range(tokens, head, names, context) =>
      :range
    :this_proposal if is_range_to_clause(tokens, end) => :range
    :this_proposal if names.any(name => is_hyphenated_range(tokens[name])) => :range
    :this_proposal if is_plural(tokens[head]) != (names.size > 1) or has_unclear_end => :list
    :this_proposal if run.links.count(link => link == :conjunction) > 1 => :list
    :this_proposal if may_be_quantity(tokens, head) and not names_part(tokens, names[0], context) =>
      :quantity
    :this_proposal if may_share_owner(tokens, end) => :shared_owner
    :this_proposal => {
      check_surroundings(tokens, head, end)
      if run.links.has(:range) {
        check_range_owner(tokens, head, end)
        check_inclusive(tokens, head, end)
      }

      return names
    }
  }

  shown = if doubt is :document {
    tokens[head..].first_items(end - head + 5)
  } else {
    tokens[head..run.end]
  }

  fail unclear(shown, doubt)
}

fn unclear(shown: [Str], doubt: Doubt) -> Unclear {
  Unclear { phrase: shown.join("").trim(), doubt }
}

// Checks that the words on either side don't change what the reference from `head` to `end` means.
fn check_surroundings(tokens: [Str], head: Size, end: Int) {
  is_called_ours = skip_words(tokens, end, ["of", "this", "proposal"]) is not none
  if not is_called_ours and document_before(tokens, head) is some(start) {
    fail unclear(tokens[start..end], :named_first)
  }

  if number_after(tokens, end, ["as", "well", "as"]) is some(last) {
    fail unclear(tokens[head..last + 1], :list)
  }

  if number_after(tokens, end, ["up", "to", "clause"]) is some(last) {
    fail unclear(tokens[head..last + 1], :range)
  }
}

// Checks that a range doesn't start another document's list, as in "2 to 4, 6, 8 of the Lease".
fn check_range_owner(tokens: [Str], head: Size, end: Int) {
  var at = end
  while number_after(tokens, at, [","]) is some(number) { at = skip_asides(tokens, number + 1) }
  if owner_at(tokens, skip_comma(tokens, at)) is :titled(_, after) {
    fail unclear(tokens[head..after], :range_owner)
  }
}

// Checks that an "inclusive" after a range doesn't lead on to a number, even to a quantity.
fn check_inclusive(tokens: [Str], head: Size, end: Int) {
  next = skip_words(tokens, skip_comma(tokens, end), ["inclusive"]) else return
  if link_at(tokens, next) is some((_, at)) and is_name(tokens, at) {
    fail unclear(tokens[head..next], :inclusive)
  }
}

// The "inclusive" or "both inclusive" after the range at `head`, with any comma and space before
// it.
data Inclusive { head: Int, start: Int, end: Int }

fn inclusive_at(tokens: [Str], head: Size) -> Inclusive? {
  (_, last) = try range_ends(tokens, head)
  next = skip_asides(tokens, last + 1)
  first = skip_comma(tokens, next)
  word = skip_words(tokens, first, ["both"]) else first
  ("inclusive", number) = word_at(tokens, word).cut(',') else return none

  // With no space, as in "inclusive,6", a number is hidden in the same token.
  if number is not none { fail unclear(tokens[head..word + 1], :inclusive) }
  Inclusive { head, start: if tokens[next - 1] == " " { next - 1 } else { next }, end: word + 1 }
}

// Checks that each range would still be ours without its "inclusive".
fn check_without_inclusive(tokens: [Str], context: Context) {
  var found = List<Inclusive>()
  for head in 0..tokens.size {
    if inclusive_at(tokens, head) is some(inclusive) { found.push(inclusive) }
  }

  if found.is_empty() { return }

  // A comma after the word may go with it, or with the rest of the sentence.
  var dropped = Set<Int>()
  for drops_comma in [false, true] {
    for each in found {
      for at in each.start..each.end { dropped.add(at) }
      comma = skip_space(tokens, each.end)
      if drops_comma and tokens.get(comma) == "," { dropped.extend([each.end, comma]) }
    }

    kept = List.filled_by(tokens.size, at => at).filter(at => not dropped.has(at))
    rest = kept.map(at => tokens[at])
    for each in found {
      head = kept.partition_point(at => at < each.head)
      is_ours = (cited_names(rest, head, context).size > 0) catch _ { false }
      if not is_ours { fail unclear(tokens[each.head..each.end], :inclusive) }
    }
  }
}

// Checks that each letter in or beside a reference is joined to its clause's number. Any other
// wouldn't follow its part.
fn check_letters(tokens: [Str], head: Size, names: [Int], context: Context) {
  open = head - letter_size - 3
  if word_at(tokens, head - 2) == "of" and is_loose_letter(tokens, open) {
    fail unclear(tokens[open..names[0] + 1], :letter_first)
  }

  for name in names {
    if not names_part(tokens, name, context) {
      if word_at(tokens, name + 1) != " " or not is_letter(tokens, name + 2) { continue }
      fail unclear(tokens[head..name + 2 + letter_size], :spaced_letter)
    }

    if bare_letter_after(tokens, name) is some(bare) {
      fail unclear(tokens[head..bare + letter_size], :bare_letter)
    }

    end = name_end(tokens, name, context)
    if context.new_parts.has(tokens[name..end].join("")) and would_join_label(tokens[end..]) {
      fail unclear(tokens[head..].first_items(end - head + 2), :run_on)
    }
  }
}

// Whether a label would become one word with what follows it, as in "2A-based".
fn would_join_label(following: [Str]) -> Bool {
  text = "2A{following.first_items(4).join("")}"
  words.tokens(text)[0] != "2A"
}

// Finds a letter that continues the reference at `name`, as in "2(a) or (b)" but not "2(a)(i)".
fn bare_letter_after(tokens: [Str], name: Int) -> Int? {
  end = skip_asides(tokens, name + 1)
  var at = name + 1
  while at < end {
    if is_letter(tokens, at) and at - 1 != name and tokens[at - 1] != ")" { return at }
    at = (closing_bracket(tokens, at) else at) + 1
  }

  next =
    skip_words(tokens, end, ["as", "well", "as"]) else try skip_words(tokens, end, ["up", "to"])
  if is_letter(tokens, next) { next } else { none }
}

// Refuses "paragraph (b)", if that's what is at `head`, unless it's another document's.
fn check_paragraph(tokens: [Str], head: Size, own_title: OwnTitle) {
  word = tokens[head]
  if not word.equals_no_case_ascii("paragraph") and not word.equals_no_case_ascii("paragraphs") {
    return
  }

  open = skip_space(tokens, head + 1)
  if is_loose_letter(tokens, open)
      and not leads_to_other_document(tokens, skip_asides(tokens, open), own_title) {
    fail unclear(tokens[head..open + letter_size], :letter_first)
  }
}

// Whether there's a letter here that isn't a word's ending, as in "provision(s)".
fn is_loose_letter(tokens: [Str], open: Int) -> Bool {
  is_letter(tokens, open)
    and not (tokens[open + 1] == "s" and open > 0 and words.would_merge(tokens[open - 1], "s"))
}

// Whether "clause" is complete without the number after it, as in "under this clause 3 stalls
// open".
fn may_be_quantity(tokens: [Str], head: Size) -> Bool {
  word_at(tokens, head - 2) is "this" | "each" | "every" | "any"
    and word_at(tokens, head + 3) is " " | "%"
}

// Whether the words go on as in "clause 2 to clause 4".
fn is_range_to_clause(tokens: [Str], at: Int) -> Bool {
  (link, next) = link_at(tokens, at) else return false
  link is :range and word_at(tokens, next) == "clause" and is_name(tokens, next + 2)
}

// Whether a name is like "2-4", which is all one token.
fn is_hyphenated_range(name: Str) -> Bool {
  ["-", "‐", "‑"].any(hyphen => name.cut_text(hyphen).1 is some(rest) and rest[0].is_digit())
}
