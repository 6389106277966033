// Finds the cross-references in a text, as in "clause 3", "clauses 2, 4(a) and 5" and "clauses 2 to
// 4".
//
// Any word that starts with a digit counts as a clause's name here. So renumbering never changes
// which words are references, and one like "3.1" is rejected later because it names no clause.
import unicode
import ./lettering { is_letter, letter_size }
import ./ranges { Range }
import ./words

// A text is its pieces, joined. A reference holds only a name, such as "3", "3(b)" or "2A".
pub type Piece = plain(Text) | reference(Text)

// Words that may or may not be cross-references. We ask, since a wrong guess changes the proposal.
pub data Unclear { phrase: Text, doubt: Doubt }

pub table Doubt | advice: Str {
  range         | "write a range by itself and of whole clauses, as in \"clauses 2 to 4\", or else list them"
  inclusive     | "put \"inclusive\" in brackets, or leave it out"
  range_owner   | "write \"of this proposal\" after the range, or else write it as in \"clauses 2 to 4 and 6 of the Lease\""
  list          | "write a list as in \"clauses 2, 3 and 5\", and spell out any other number"
  quantity      | "put a comma before a quantity, or leave out the word before \"clause\""
  document      | "write \"of this proposal\", or else a title such as \"the Lease\", or \"clause no.\""
  shared_owner  | "write \"of this proposal\", or the other document's name, after it too"
  own_title     | "the heading has that title, so write \"of this proposal\", or else \"clause no.\""
  named_first   | "write \"of this proposal\", or the other document's name, after the number"
  spaced_letter | "write a part's letter with no space before it, as in \"clause 2(b)\""
  letter_first  | "write a part as in \"clause 2(b)\", or else the other document's title after it"
  bare_letter   | "list each part with its clause's number, as in \"clauses 2(a) and 2(b)\""
  run_on        | "put a space after the letter of a part that isn't in the original"
}

pub fn Unclear.message(self) -> Text { "\"{@phrase}\" is unclear: {@doubt.advice}" }

// The first paragraph of the proposal's heading. Any run of its words may be what staff call it.
pub type OwnTitle { key: Text }

pub fn OwnTitle.new(paragraph: Str) -> OwnTitle {
  text = words.tidy(paragraph)
  var tokens = words.tokens(text)

  // A cited letter is no word, and relettering mustn't change which titles are ours.
  for at in 0..tokens.size {
    if words.is_cited_letter(tokens, at) { tokens[at] = "" }
  }

  OwnTitle { key: search_key(tokens) }
}

fn OwnTitle.has(self, title: [Str]) -> Bool { @key.contains(search_key(title)) }

// Each token has a line to itself, so one key is found in another only as whole words.
fn search_key(tokens: [Str]) -> Text { unicode.fold_full("\n{tokens.join("\n")}\n") }

// What a reader has to know besides the text itself.
pub data Context {
  // This can only make words unclear. It never changes which are references.
  own_title: OwnTitle = OwnTitle { key: "" },

  // The labels and addresses of parts that aren't in the original. The combined amendment calls
  // each by a label, so the words around a part's label have to read just as they do around "2(b)".
  new_parts: Set<Text> = Set(),
}

pub fn pieces(text: Str, context: Context = Context {}) -> List<Piece> {
  claim if succeeds { spelled(result) == text }

  tokens = words.tokens(text)
  var is_reference = List.filled(tokens.size, false)
  for at in 0..tokens.size {
    check_paragraph(tokens, at, context.own_title)
    for name in cited_names(tokens, at, context) {
      for inside in name..name_end(tokens, name, context) { is_reference[inside] = true }
    }
  }

  check_without_inclusive(tokens, context)

  var found = List<Piece>(), pending = ""
  for at, token in tokens {
    invariant spelled(found) + pending == tokens[..at].join("")
    invariant at < tokens.size or pending == ""

    pending.add(token)
    if is_reference.get(at + 1) != is_reference[at] {
      content = replace(edit pending, "")
      found.push(if is_reference[at] { :reference(content) } else { :plain(content) })
    }
  }

  found
}

// Returns the position after a name. That takes in a part's letter, but not the "(i)" in "2(b)(i)".
fn name_end(tokens: [Str], name: Int, context: Context) -> Int {
  has_letter = is_letter(tokens, name + 1) and not context.new_parts.has(tokens[name])
  if has_letter { name + 1 + letter_size } else { name + 1 }
}

fn names_part(tokens: [Str], name: Int, context: Context) -> Bool {
  is_letter(tokens, name + 1) or context.new_parts.has(tokens[name])
}

pub spec fn spelled(parts: [Piece]) -> [u8] {
  parts.flat_map(part => match part {
    :plain(content) | :reference(content) => content.bytes
  })
}

pub fn join(parts: [Piece]) -> Text {
  claim result == spelled(parts)

  var text = ""
  for part in parts {
    match part {
      :plain(content) | :reference(content) => text.add(content)
    }
  }

  text
}

// Returns the ranges in words whose references have all been checked and given their numbers. It
// leaves out a range if one of the `quotations` takes in both of its ends.
pub fn ranges(text: Str, quotations: [Str] = []) -> List<Range> {
  if not may_have_range(text) { return [] }

  tokens = words.tokens(text)
  quoted = quotations.filter_map(quotation => span_of(tokens, words.tokens(quotation)))
  var found = List<Range>()
  for head in 0..tokens.size {
    (first, last) = range_ends(tokens, head) else continue
    if quoted.any(((start, end)) => start <= first and last < end) { continue }

    run = run_at(tokens, head) else panic("a range starts a run")
    if owner_at(tokens, list_in(run, tokens, head).end) is :this_proposal {
      found.push(Range { first: clause_number(tokens[first]), last: clause_number(tokens[last]) })
    }
  }

  found
}

// Most texts have no range, and this is far quicker than splitting them into tokens.
fn may_have_range(text: [u8]) -> Bool {
  link = " to "
  for at in link.size..text.size {
    if text[at].is_digit() and text[at - link.size..at].equals_no_case_ascii(link) { return true }
  }

  false
}

fn span_of(tokens: [Str], quoted: [Str]) -> (Int, Int)? {
  :once(start) = words.locate(tokens, quoted) else return none
  (start, start + quoted.size)
}

fn clause_number(name: Str) -> Int { name.to_int() else panic("the text in force has no labels") }

// Returns the positions of the two numbers, if the words at `head` are as in "clauses 2 to 4".
fn range_ends(tokens: [Str], head: Int) -> (Int, Int)? {
  first = try number_after(tokens, head, ["clauses"])
  (first, try number_after(tokens, skip_space(tokens, first + 1), ["to"]))
}

// Whether these names are just the two ends of a range, and each is a whole clause.
fn is_plain_range(tokens: [Str], head: Int, names: [Int], context: Context) -> Bool {
  names is [first, last]
    and range_ends(tokens, head) == (first, last)
    and not names.any(name => names_part(tokens, name, context) or tokens.get(name + 1) == "(")
}

// What stands between two numbers of a list.
type Link = comma | conjunction | range

// The positions of some numbers, the links between them, and the position of what follows the last.
data Run { names: List<Int>, links: List<Link>, end: Int }

// Reads the numbers after the word "clause" or "clauses", if that's what is at `head`.
fn run_at(tokens: [Str], head: Int) -> Run? {
  word = try tokens.get(head)
  if not word.equals_no_case_ascii("clause") and not word.equals_no_case_ascii("clauses") {
    return none
  }

  first = skip_space(tokens, head + 1)
  if not is_name(tokens, first) { return none }

  var run = Run { names: [first], links: [], end: skip_asides(tokens, first + 1) }
  while link_at(tokens, run.end) is some((link, next)) and is_name(tokens, next) {
    run.names.push(next)
    run.links.push(link)
    run.end = skip_asides(tokens, next + 1)
  }

  run
}

// The numbers of a run that name clauses, and the position of the words that say whose they are.
data NameList { names: List<Int>, end: Int }

// The numbers after the list's end are quantities, as in "under clause 2, 30 stalls may open".
fn list_in(run: Run, tokens: [Str], head: Size) -> NameList {
  var names = run.names
  if run.links.find_last_where(link => link != :comma) is some(last) {
    names.truncate(last + 2)
  } else if not is_plural(tokens[head]) {
    names.truncate(1)
  }

  NameList { end: skip_asides(tokens, names[names.size - 1] + 1), names }
}

fn is_plural(word: Str) -> Bool { word.equals_no_case_ascii("clauses") }

// Returns the positions of the names that the word at `head` introduces, if any.
fn cited_names(tokens: [Str], head: Size, context: Context) -> List<Int> {
  run = run_at(tokens, head) else return []
  NameList { names, end } = list_in(run, tokens, head)

  // A quantity seldom ends a sentence, and a list with no "and" may go on unless it does.
  ends_sentence = word_at(tokens, run.end) is "" | "." | "!" | "?" | ":" | ")" | "]"
  has_quantity = names.size < run.names.size
  has_unclear_end = run.links.last() == :comma and has_quantity == ends_sentence

  owner = owner_at(tokens, end)
  if owner is :this_proposal { check_letters(tokens, head, names, context) }

  doubt: Doubt = match owner {
    :titled(first, after) => {
      if not context.own_title.has(tokens[first..after]) { return [] }
      fail unclear(tokens[head..after], :own_title)
    }
    :unknown => :document
    :this_proposal if run.links.has(:range) and not is_plain_range(tokens, head, names, context) =>
      :range
    :this_proposal if is_range_to_clause(tokens, end) => :range
    :this_proposal if names.any(name => is_hyphenated_range(tokens[name])) => :range
    :this_proposal if is_plural(tokens[head]) != (names.size > 1) or has_unclear_end => :list
    :this_proposal if run.links.count(link => link == :conjunction) > 1 => :list
    :this_proposal if may_be_quantity(tokens, head) and not names_part(tokens, names[0], context) =>
      :quantity
    :this_proposal if may_share_owner(tokens, end) => :shared_owner
    :this_proposal => {
      check_surroundings(tokens, head, end)
      if run.links.has(:range) {
        check_range_owner(tokens, head, end)
        check_inclusive(tokens, head, end)
      }

      return names
    }
  }

  shown = if doubt is :document {
    tokens[head..].first_items(end - head + 5)
  } else {
    tokens[head..run.end]
  }

  fail unclear(shown, doubt)
}

fn unclear(shown: [Str], doubt: Doubt) -> Unclear {
  Unclear { phrase: shown.join("").trim(), doubt }
}

// Checks that the words on either side don't change what the reference from `head` to `end` means.
fn check_surroundings(tokens: [Str], head: Size, end: Int) {
  is_called_ours = skip_words(tokens, end, ["of", "this", "proposal"]) is not none
  if not is_called_ours and document_before(tokens, head) is some(start) {
    fail unclear(tokens[start..end], :named_first)
  }

  if number_after(tokens, end, ["as", "well", "as"]) is some(last) {
    fail unclear(tokens[head..last + 1], :list)
  }

  if number_after(tokens, end, ["up", "to", "clause"]) is some(last) {
    fail unclear(tokens[head..last + 1], :range)
  }
}

// Checks that a range doesn't start another document's list, as in "2 to 4, 6, 8 of the Lease".
fn check_range_owner(tokens: [Str], head: Size, end: Int) {
  var at = end
  while number_after(tokens, at, [","]) is some(number) { at = skip_asides(tokens, number + 1) }
  if owner_at(tokens, skip_comma(tokens, at)) is :titled(_, after) {
    fail unclear(tokens[head..after], :range_owner)
  }
}

// Checks that an "inclusive" after a range doesn't lead on to a number, even to a quantity.
fn check_inclusive(tokens: [Str], head: Size, end: Int) {
  next = skip_words(tokens, skip_comma(tokens, end), ["inclusive"]) else return
  if link_at(tokens, next) is some((_, at)) and is_name(tokens, at) {
    fail unclear(tokens[head..next], :inclusive)
  }
}

// The "inclusive" or "both inclusive" after the range at `head`, with any comma and space before
// it.
data Inclusive { head: Int, start: Int, end: Int }

fn inclusive_at(tokens: [Str], head: Size) -> Inclusive? {
  (_, last) = try range_ends(tokens, head)
  next = skip_asides(tokens, last + 1)
  first = skip_comma(tokens, next)
  word = skip_words(tokens, first, ["both"]) else first
  ("inclusive", number) = word_at(tokens, word).cut(',') else return none

  // With no space, as in "inclusive,6", a number is hidden in the same token.
  if number is not none { fail unclear(tokens[head..word + 1], :inclusive) }
  Inclusive { head, start: if tokens[next - 1] == " " { next - 1 } else { next }, end: word + 1 }
}

// Checks that each range would still be ours without its "inclusive".
fn check_without_inclusive(tokens: [Str], context: Context) {
  var found = List<Inclusive>()
  for head in 0..tokens.size {
    if inclusive_at(tokens, head) is some(inclusive) { found.push(inclusive) }
  }

  if found.is_empty() { return }

  // A comma after the word may go with it, or with the rest of the sentence.
  var dropped = Set<Int>()
  for drops_comma in [false, true] {
    for each in found {
      for at in each.start..each.end { dropped.add(at) }
      comma = skip_space(tokens, each.end)
      if drops_comma and tokens.get(comma) == "," { dropped.extend([each.end, comma]) }
    }

    kept = List.filled_by(tokens.size, at => at).filter(at => not dropped.has(at))
    rest = kept.map(at => tokens[at])
    for each in found {
      head = kept.partition_point(at => at < each.head)
      is_ours = (cited_names(rest, head, context).size > 0) catch _ { false }
      if not is_ours { fail unclear(tokens[each.head..each.end], :inclusive) }
    }
  }
}

// Checks that each letter in or beside a reference is joined to its clause's number. Any other
// wouldn't follow its part.
fn check_letters(tokens: [Str], head: Size, names: [Int], context: Context) {
  open = head - letter_size - 3
  if word_at(tokens, head - 2) == "of" and is_loose_letter(tokens, open) {
    fail unclear(tokens[open..names[0] + 1], :letter_first)
  }

  for name in names {
    if not names_part(tokens, name, context) {
      if word_at(tokens, name + 1) != " " or not is_letter(tokens, name + 2) { continue }
      fail unclear(tokens[head..name + 2 + letter_size], :spaced_letter)
    }

    if bare_letter_after(tokens, name) is some(bare) {
      fail unclear(tokens[head..bare + letter_size], :bare_letter)
    }

    end = name_end(tokens, name, context)
    if context.new_parts.has(tokens[name..end].join("")) and would_join_label(tokens[end..]) {
      fail unclear(tokens[head..].first_items(end - head + 2), :run_on)
    }
  }
}

// Whether a label would become one word with what follows it, as in "2A-based".
fn would_join_label(following: [Str]) -> Bool {
  text = "2A{following.first_items(4).join("")}"
  words.tokens(text)[0] != "2A"
}

// Finds a letter that continues the reference at `name`, as in "2(a) or (b)" but not "2(a)(i)".
fn bare_letter_after(tokens: [Str], name: Int) -> Int? {
  end = skip_asides(tokens, name + 1)
  var at = name + 1
  while at < end {
    if is_letter(tokens, at) and at - 1 != name and tokens[at - 1] != ")" { return at }
    at = (closing_bracket(tokens, at) else at) + 1
  }

  next =
    skip_words(tokens, end, ["as", "well", "as"]) else try skip_words(tokens, end, ["up", "to"])
  if is_letter(tokens, next) { next } else { none }
}

// Refuses "paragraph (b)", if that's what is at `head`, unless it's another document's.
fn check_paragraph(tokens: [Str], head: Size, own_title: OwnTitle) {
  word = tokens[head]
  if not word.equals_no_case_ascii("paragraph") and not word.equals_no_case_ascii("paragraphs") {
    return
  }

  open = skip_space(tokens, head + 1)
  if is_loose_letter(tokens, open)
      and not leads_to_other_document(tokens, skip_asides(tokens, open), own_title) {
    fail unclear(tokens[head..open + letter_size], :letter_first)
  }
}

// Whether the words go on as in "of Schedule 1" or "of section 3 of the Roads Act".
fn leads_to_other_document(tokens: [Str], start: Int, own_title: OwnTitle) -> Bool {
  var at = start
  while skip_words(tokens, at, ["of"]) is some(division) {
    if skip_words(tokens, division, ["clause", "no", "."]) is not none { return true }
    if run_at(tokens, division) is none and owner_at(tokens, at) is :titled(first, after) {
      return not own_title.has(tokens[first..after])
    }

    number = skip_space(tokens, division + 1)
    at = skip_asides(tokens, if is_name(tokens, number) { number + 1 } else { number })
  }

  false
}

// Whether there's a letter here that isn't a word's ending, as in "provision(s)".
fn is_loose_letter(tokens: [Str], open: Int) -> Bool {
  is_letter(tokens, open)
    and not (tokens[open + 1] == "s" and open > 0 and words.would_merge(tokens[open - 1], "s"))
}

// Finds an "Act" or a "Schedule" before `head`, with at most a number and a comma between.
fn document_before(tokens: [Str], head: Size) -> Int? {
  var at: Int = head, has_number = false, has_comma = false
  loop {
    at -= if tokens.get(at - 1) == " " { 2 } else { 1 }
    if is_name(tokens, at) and not has_number {
      has_number = true
    } else if tokens.get(at) == "," and not has_comma {
      has_comma = true
    } else {
      break
    }
  }

  if word_at(tokens, at) is "act" | "schedule" and is_capitalized(tokens, at) { at } else { none }
}

// Returns the position of the number, if the text goes on with these words and a number.
fn number_after(tokens: [Str], start: Int, expected: [Str]) -> Int? {
  at = try skip_words(tokens, start, expected)
  if is_name(tokens, at) { at } else { none }
}

// Whether "clause" is complete without the number after it, as in "under this clause 3 stalls
// open".
fn may_be_quantity(tokens: [Str], head: Size) -> Bool {
  word_at(tokens, head - 2) is "this" | "each" | "every" | "any"
    and word_at(tokens, head + 3) is " " | "%"
}

// Reads a link, and returns it with the position of what follows.
fn link_at(tokens: [Str], start: Int) -> (Link, Int)? {
  var link: Link? = none, at = start
  loop {
    found: Link = match word_at(tokens, at) {
      "," | ";" => link else :comma
      "and" | "or" | "nor" | "&" | "/" => :conjunction
      "to" | "through" | "-" | "‐" | "‑" | "‒" | "–" | "—" | "―" | "−" => :range
      else => return (try link, at)
    }

    link = found
    at = skip_space(tokens, at + 1)
  }
}

// Whether the words go on as in "clause 2 to clause 4".
fn is_range_to_clause(tokens: [Str], at: Int) -> Bool {
  (link, next) = link_at(tokens, at) else return false
  link is :range and word_at(tokens, next) == "clause" and is_name(tokens, next + 2)
}

// Whether a name is like "2-4", which is all one token.
fn is_hyphenated_range(name: Str) -> Bool {
  ["-", "‐", "‑"].any(hyphen => name.cut_text(hyphen).1 is some(rest) and rest[0].is_digit())
}

type Owner = this_proposal | titled(start: Int, end: Int) | unknown

// Says whose clauses a list names, from the words after it, such as "of the Roads Act".
fn owner_at(tokens: [Str], start: Int) -> Owner {
  if word_at(tokens, start) != "of" { return :this_proposal }

  var first = skip_space(tokens, start + 1)
  article = word_at(tokens, first)
  if article is "the" | "that" | "this" { first = skip_space(tokens, first + 1) }

  // "This year's Act", "that proposal" and "Proposal 17" may all be another document.
  next = skip_space(tokens, first + 1)
  if article == "this" {
    return if is_possessive(tokens, next) { :unknown } else { :this_proposal }
  }

  if word_at(tokens, first) == "proposal" {
    goes_on = is_possessive(tokens, next) or is_name(tokens, next) or is_capitalized(tokens, next)
    return if article == "that" or goes_on { :unknown } else { :this_proposal }
  }

  titled_owner(tokens, first)
}

// Reads the title that starts here. One such as "Market Proposal" may be ours under any heading.
fn titled_owner(tokens: [Str], start: Int) -> Owner {
  var at = start, first = start, end = start
  while is_capitalized(tokens, at) {
    end = at + 1
    at = skip_space(tokens, end)

    // In "the Council's Lease", the title is what follows.
    if is_possessive(tokens, at) {
      at = skip_space(tokens, at + 2)
      first = at
    }
  }

  is_title = first < end
    and word_at(tokens, end - 1) is not "proposal" | "draft"
    and word_at(tokens, at) is not "proposal" | "draft"
    and word_at(tokens, start) != "these"
  if is_title { :titled(first, end) } else { :unknown }
}

// Whether the words go on as in "clause 2 and clause 3 of the Roads Act".
fn may_share_owner(tokens: [Str], at: Int) -> Bool {
  some((:conjunction, next)) = link_at(tokens, at) else return false
  run_at(tokens, next) is some(run) and owner_at(tokens, run.end) is :titled(_, _)
}

fn is_capitalized(tokens: [Str], at: Int) -> Bool {
  tokens.get(at) is some(word) and unicode.is_upper(word.char_list()[0])
}

fn is_possessive(tokens: [Str], at: Int) -> Bool {
  word_at(tokens, at) is "'" | "’" and word_at(tokens, at + 1) == "s"
}

// Skips what may follow a clause's number, as in "3(a) and (b)", "3 (Fees)" or "3 above".
fn skip_asides(tokens: [Str], start: Int) -> Int {
  var end = skip_space(tokens, start)
  loop {
    if word_at(tokens, end) is "above" | "below" { end = skip_space(tokens, end + 1) }
    open = if link_at(tokens, end) is some((_, next)) { next } else { end }
    close = closing_bracket(tokens, open) else return end
    end = skip_space(tokens, close + 1)
  }
}

fn closing_bracket(tokens: [Str], open: Int) -> Int? {
  if word_at(tokens, open) != "(" { return none }

  var depth = 0
  for at in open..tokens.size {
    if tokens[at] == "(" { depth += 1 }
    if tokens[at] == ")" { depth -= 1 }
    if depth == 0 { return at }
  }

  none
}

// Returns the position of what follows these words, if they're at `start` in any case.
fn skip_words(tokens: [Str], start: Int, expected: [Str]) -> Int? {
  var at = start
  for word in expected {
    if not (try tokens.get(at)).equals_no_case_ascii(word) { return none }
    at = skip_space(tokens, at + 1)
  }

  at
}

fn skip_space(tokens: [Str], at: Int) -> Int {
  if tokens.get(at) == " " { at + 1 } else { at }
}

fn skip_comma(tokens: [Str], at: Int) -> Int { skip_words(tokens, at, [","]) else at }

fn is_name(tokens: [Str], at: Int) -> Bool { tokens.get(at) is some(word) and word[0].is_digit() }

// Returns a token in lower case, or "" past the end of the text.
fn word_at(tokens: [Str], at: Int) -> Text { (tokens.get(at) else "").lower_ascii() }
