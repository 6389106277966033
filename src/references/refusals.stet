// Refuses the wordings that can't be followed for certain. A wording may break several rules, and
// the first check that fails gives the message.
import ../lettering { is_letter, letter_size }
import ../words
import ./citations { Citation, citation_at, is_plural, link_at, range_ends, skip_asides }
import ./context { Context }
import ./doubts { Doubt, Unclear, unclear }
import ./inclusive
import ./ownership { OwnTitle, document_before, leads_to_other_document, may_share_owner, owner_at }
import ./stepping {
  closing_bracket, is_name, number_after, skip_comma, skip_space, skip_words, word_at,
}

// Returns the position of each name of one of our clauses or parts, unless some wording is refused.
pub fn accepted_names(tokens: [Str], context: Context) -> List<Int> {
  var names = List<Int>(), range_heads = List<Size>()
  for head in 0..tokens.size {
    check_paragraph(tokens, head, context.own_title)
    citation = citation_at(tokens, head) else continue
    if citation.has_range() { range_heads.push(head) }
    if accepts(tokens, citation, context) { names += citation.names }
  }

  inclusive.check_each_without(tokens, range_heads, (rest, head) => {
    citation_at(rest, head) is some(citation)
      and (accepts(rest, citation, context) catch _ { false })
  })

  names
}

// Returns false for another document's citation, and true for one of ours that passes every check.
fn accepts(tokens: [Str], citation: Citation, context: Context) -> Bool {
  if not is_ours(tokens, citation, context.own_title) { return false }

  check_letters(tokens, citation, context)
  check_range_form(tokens, citation, context)
  check_list_form(tokens, citation)
  check_quantity(tokens, citation, context)
  check_shared_owner(tokens, citation)
  check_named_first(tokens, citation)
  check_continuation(tokens, citation)
  if citation.has_range() {
    check_range_owner(tokens, citation)
    inclusive.check_no_number_follows(tokens, citation)
  }

  true
}

// An unknown owner is shown as far as the two words after "of", with their spaces.
const shown_owner_tokens = 5

// Refuses an owner that may or may not be this proposal.
fn is_ours(tokens: [Str], citation: Citation, own_title: OwnTitle) -> Bool {
  Citation { head, end, .. } = citation
  match owner_at(tokens, end) {
    :this_proposal => true
    :titled(first, after) if not own_title.has(tokens[first..after]) => false
    :titled(_, after) => fail unclear(tokens[head..after], :own_title)
    :unknown => fail unclear(tokens[head..].first_items(end - head + shown_owner_tokens), :document)
  }
}

// Checks that each letter in or beside a reference is joined to its clause's number. Any other
// wouldn't follow its part.
fn check_letters(tokens: [Str], citation: Citation, context: Context) {
  Citation { head, names, .. } = citation
  open = head - letter_size - 3
  if word_at(tokens, head - 2) == "of" and is_loose_letter(tokens, open) {
    fail unclear(tokens[open..names[0] + 1], :letter_first)
  }

  for name in names {
    if not context.names_part(tokens, name) {
      if word_at(tokens, name + 1) != " " or not is_letter(tokens, name + 2) { continue }
      fail unclear(tokens[head..name + 2 + letter_size], :spaced_letter)
    }

    if bare_letter_after(tokens, name) is some(bare) {
      fail unclear(tokens[head..bare + letter_size], :bare_letter)
    }

    end = context.name_end(tokens, name)
    if context.new_parts.has(tokens[name..end].join("")) and would_join_label(tokens[end..]) {
      fail unclear(tokens[head..].first_items(end - head + 2), :run_on)
    }
  }
}

// Whether a label would become one word with what follows it, as in "2A-based".
fn would_join_label(following: [Str]) -> Bool {
  text = "2A{following.first_items(4).join("")}"
  words.tokens(text)[0] != "2A"
}

// Finds a letter that continues the reference at `name`, as in "2(a) or (b)" but not "2(a)(i)".
fn bare_letter_after(tokens: [Str], name: Int) -> Int? {
  end = skip_asides(tokens, name + 1)
  var at = name + 1
  while at < end {
    if is_letter(tokens, at) and at - 1 != name and tokens[at - 1] != ")" { return at }
    at = (closing_bracket(tokens, at) else at) + 1
  }

  next =
    skip_words(tokens, end, ["as", "well", "as"]) else try skip_words(tokens, end, ["up", "to"])
  if is_letter(tokens, next) { next } else { none }
}

// Refuses any form of range but "clauses 2 to 4".
fn check_range_form(tokens: [Str], citation: Citation, context: Context) {
  if (citation.has_range() and not is_plain_range(tokens, citation, context))
      or is_range_to_clause(tokens, citation.end)
      or citation.names.any(name => is_hyphenated_range(tokens[name])) {
    fail unclear_run(tokens, citation, :range)
  }
}

// Whether the names are just the two ends of a range, and each is a whole clause.
fn is_plain_range(tokens: [Str], citation: Citation, context: Context) -> Bool {
  citation.names is [first, last]
    and range_ends(tokens, citation.head) == (first, last)
    and not citation.names.any(
      name => context.names_part(tokens, name) or tokens.get(name + 1) == "("
    )
}

// Whether the words go on as in "clause 2 to clause 4".
fn is_range_to_clause(tokens: [Str], at: Int) -> Bool {
  (link, next) = link_at(tokens, at) else return false
  link is :range and word_at(tokens, next) == "clause" and is_name(tokens, next + 2)
}

// Whether a name is like "2-4", which is all one token.
fn is_hyphenated_range(name: Str) -> Bool {
  ["-", "‐", "‑"].any(hyphen => name.cut_text(hyphen).1 is some(rest) and rest[0].is_digit())
}

// Refuses a list whose end is in doubt, as in "clause 2 or 5 pounds" and "clauses 2, 3 apply".
fn check_list_form(tokens: [Str], citation: Citation) {
  Citation { head, run, names, .. } = citation

  // A quantity seldom ends a sentence, and a list with no "and" may go on unless it does.
  ends_sentence = word_at(tokens, run.end) is "" | "." | "!" | "?" | ":" | ")" | "]"
  has_quantity = names.size < run.names.size
  has_unclear_end = run.links.last() == :comma and has_quantity == ends_sentence
  if has_unclear_end
      or is_plural(tokens[head]) != (names.size > 1)
      or run.links.count(link => link == :conjunction) > 1 {
    fail unclear_run(tokens, citation, :list)
  }
}

// Refuses a number that "clause" is complete without, as in "under this clause 3 stalls open".
fn check_quantity(tokens: [Str], citation: Citation, context: Context) {
  if word_at(tokens, citation.head - 2) is "this" | "each" | "every" | "any"
      and word_at(tokens, citation.head + 3) is " " | "%"
      and not context.names_part(tokens, citation.names[0]) {
    fail unclear_run(tokens, citation, :quantity)
  }
}

fn check_shared_owner(tokens: [Str], citation: Citation) {
  if may_share_owner(tokens, citation.end) { fail unclear_run(tokens, citation, :shared_owner) }
}

// Refuses "the Roads Act 1980, clause 2".
fn check_named_first(tokens: [Str], citation: Citation) {
  is_called_ours = skip_words(tokens, citation.end, ["of", "this", "proposal"]) is not none
  if not is_called_ours and document_before(tokens, citation.head) is some(start) {
    fail unclear(tokens[start..citation.end], :named_first)
  }
}

// Refuses a list or a range that goes on, as in "clauses 1 and 3 as well as 2".
fn check_continuation(tokens: [Str], citation: Citation) {
  Citation { head, end, .. } = citation
  if number_after(tokens, end, ["as", "well", "as"]) is some(last) {
    fail unclear(tokens[head..last + 1], :list)
  }

  if number_after(tokens, end, ["up", "to", "clause"]) is some(last) {
    fail unclear(tokens[head..last + 1], :range)
  }
}

// Refuses a range that may start another document's list, as in "2 to 4, 6, 8 of the Lease".
fn check_range_owner(tokens: [Str], citation: Citation) {
  var at = citation.end
  while number_after(tokens, at, [","]) is some(number) { at = skip_asides(tokens, number + 1) }
  if owner_at(tokens, skip_comma(tokens, at)) is :titled(_, after) {
    fail unclear(tokens[citation.head..after], :range_owner)
  }
}

// Refuses "paragraph (b)", if that's what is at `head`, unless it's another document's.
fn check_paragraph(tokens: [Str], head: Size, own_title: OwnTitle) {
  word = tokens[head]
  if not word.equals_no_case_ascii("paragraph") and not word.equals_no_case_ascii("paragraphs") {
    return
  }

  open = skip_space(tokens, head + 1)
  if is_loose_letter(tokens, open)
      and not leads_to_other_document(tokens, skip_asides(tokens, open), own_title) {
    fail unclear(tokens[head..open + letter_size], :letter_first)
  }
}

// Whether there's a letter here that isn't a word's ending, as in "provision(s)".
fn is_loose_letter(tokens: [Str], open: Int) -> Bool {
  is_letter(tokens, open)
    and not (tokens[open + 1] == "s" and open > 0 and words.would_merge(tokens[open - 1], "s"))
}

// Shows all of a citation's numbers, even any that were taken for quantities.
fn unclear_run(tokens: [Str], citation: Citation, doubt: Doubt) -> Unclear {
  unclear(tokens[citation.head..citation.run.end], doubt)
}
