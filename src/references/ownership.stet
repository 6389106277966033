// Decides whose clauses a citation names, from the words around it.
import unicode
import ../words
import ./citations { link_at, run_at, skip_asides }
import ./stepping { is_capitalized, is_name, is_possessive, skip_space, skip_words, word_at }

pub type Owner = this_proposal | titled(start: Int, end: Int) | unknown

// Says whose clauses a list names, from the words after it, such as "of the Roads Act".
pub fn owner_at(tokens: [Str], start: Int) -> Owner {
  if word_at(tokens, start) != "of" { return :this_proposal }

  var first = skip_space(tokens, start + 1)
  article = word_at(tokens, first)
  if article is "the" | "that" | "this" { first = skip_space(tokens, first + 1) }

  // "This year's Act", "that proposal" and "Proposal 17" may all be another document.
  next = skip_space(tokens, first + 1)
  if article == "this" {
    return if is_possessive(tokens, next) { :unknown } else { :this_proposal }
  }

  if word_at(tokens, first) == "proposal" {
    goes_on = is_possessive(tokens, next) or is_name(tokens, next) or is_capitalized(tokens, next)
    return if article == "that" or goes_on { :unknown } else { :this_proposal }
  }

  titled_owner(tokens, first)
}

// Reads the title that starts here. One such as "Market Proposal" may be ours under any heading.
fn titled_owner(tokens: [Str], start: Int) -> Owner {
  var at = start, first = start, end = start
  while is_capitalized(tokens, at) {
    end = at + 1
    at = skip_space(tokens, end)

    // In "the Council's Lease", the title is what follows.
    if is_possessive(tokens, at) {
      at = skip_space(tokens, at + 2)
      first = at
    }
  }

  is_title = first < end
    and word_at(tokens, end - 1) is not "proposal" | "draft"
    and word_at(tokens, at) is not "proposal" | "draft"
    and word_at(tokens, start) != "these"
  if is_title { :titled(first, end) } else { :unknown }
}

// Whether the words go on as in "clause 2 and clause 3 of the Roads Act".
pub fn may_share_owner(tokens: [Str], at: Int) -> Bool {
  some((:conjunction, next)) = link_at(tokens, at) else return false
  run_at(tokens, next) is some(run) and owner_at(tokens, run.end) is :titled(_, _)
}

// Finds an "Act" or a "Schedule" before `head`, with at most a number and a comma between.
pub fn document_before(tokens: [Str], head: Size) -> Int? {
  var at: Int = head, has_number = false, has_comma = false
  loop {
    at -= if tokens.get(at - 1) == " " { 2 } else { 1 }
    if is_name(tokens, at) and not has_number {
      has_number = true
    } else if tokens.get(at) == "," and not has_comma {
      has_comma = true
    } else {
      break
    }
  }

  if word_at(tokens, at) is "act" | "schedule" and is_capitalized(tokens, at) { at } else { none }
}

// Whether the words go on as in "of Schedule 1" or "of section 3 of the Roads Act".
pub fn leads_to_other_document(tokens: [Str], start: Int, own_title: OwnTitle) -> Bool {
  var at = start
  while skip_words(tokens, at, ["of"]) is some(division) {
    if skip_words(tokens, division, ["clause", "no", "."]) is not none { return true }
    if run_at(tokens, division) is none and owner_at(tokens, at) is :titled(first, after) {
      return not own_title.has(tokens[first..after])
    }

    number = skip_space(tokens, division + 1)
    at = skip_asides(tokens, if is_name(tokens, number) { number + 1 } else { number })
  }

  false
}

// The first paragraph of the proposal's heading. Any run of its words may be what staff call it.
pub type OwnTitle { key: Text }

pub const no_title = OwnTitle { key: "" }

pub fn OwnTitle.new(paragraph: Str) -> OwnTitle {
  text = words.tidy(paragraph)
  var tokens = words.tokens(text)

  // A cited letter is no word, and relettering mustn't change which titles are ours.
  for at in 0..tokens.size {
    if words.is_cited_letter(tokens, at) { tokens[at] = "" }
  }

  OwnTitle { key: search_key(tokens) }
}

pub fn OwnTitle.has(self, title: [Str]) -> Bool { @key.contains(search_key(title)) }

// Each token has a line to itself, so one key is found in another only as whole words.
fn search_key(tokens: [Str]) -> Text { unicode.fold_full("\n{tokens.join("\n")}\n") }
