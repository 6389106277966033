// A numbered proposal, and its file format.
import unicode
import ./addressing { Address }
import ./lettering { Part, max_parts }
import ./numbering
import ./references/context { Context }
import ./references/doubts { Unclear }
import ./references/ownership { OwnTitle }
import ./references/ranges
import ./source { Rejection }
import ./words

// `heading` has the paragraphs before clause 1. Clause n is `clauses[n - 1]`.
pub data Proposal { heading: List<Text>, clauses: List<Clause> }

// A clause with no parts is all opening.
pub data Clause { opening: Text, parts: List<Text> = [] } where parts.size <= max_parts

pub fn Proposal.own_title(self) -> OwnTitle { OwnTitle(@heading.first() else "") }

pub fn Proposal.has(self, address: Address) -> Bool {
  1 <= address.clause <= @clauses.size and address.part <= @clauses[address.clause - 1].parts.size
}

// Returns a part's words, or a clause's opening.
pub fn Proposal.words_at(self, address: Address) -> Str {
  clause = @clauses[address.clause - 1]
  if address.is_part() { clause.parts[address.part - 1] } else { clause.opening }
}

pub fn Proposal.set_words(edit self, address: Address, take text: Text) {
  claim every other: Address { @has(other) == (old self).has(other) }

  edit clause = @clauses[address.clause - 1]
  if address.is_part() { clause.parts[address.part - 1] = text } else { clause.opening = text }
}

pub fn Proposal.has_parts(self, address: Address) -> Bool {
  not address.is_part() and @has(Address { ..address, part: 1 })
}

pub fn Proposal.parts_of(self, address: Address) -> List<Address> {
  claim every other: Address {
    result.has(other) == (@has(other) and other.is_part() and other.whole() == address)
  }

  if not @has_parts(address) { return [] }
  List.filled_by(@clauses[address.clause - 1].parts.size, at => Address { ..address, part: at + 1 })
}

pub fn Proposal.clause_addresses(self) -> List<Address> {
  List.filled_by(@clauses.size, index => Address { clause: index + 1 })
}

// Returns every address, in the text's order.
pub fn Proposal.addresses(self) -> List<Address> {
  claim every address: Address { result.has(address) == @has(address) }
  claim every j in 0..result.size {
    every i in 0..j { result[i].key() < result[j].key() }
  }

  var addresses = List<Address>()
  for index, clause in @clauses {
    for part in 0..clause.parts.size + 1 {
      invariant every address: Address {
        addresses.has(address)
          == (@has(address)
            and (address.clause <= index or (address.clause == index + 1 and address.part < part)))
      }

      addresses.push(Address { clause: index + 1, part })
    }
  }

  addresses
}

// For each clause and part of one text that isn't new, its address in an earlier text.
pub type Origins = Map<Address, Address>

// Whether each origin leads from `current` to `earlier`, a part's to a part, and no two are the
// same.
pub spec fn are_origins(origins: Origins, current: Proposal, earlier: Proposal) -> Bool {
  every address, origin in origins {
    current.has(address)
      and earlier.has(origin)
      and address.is_part() == origin.is_part()
      and every other, its_origin in origins { other == address or its_origin != origin }
  }
}

// Whether every clause that had an origin still has the same one.
pub spec fn keeps_origins(after: Origins, before: Origins) -> Bool {
  every address, origin in before { after.get(address) == origin }
}

// A paragraph of the heading, an opening or a part, and the line where it starts. Only a part has
// an `indent`, which its further lines have to pass.
data Passage { line: Int, text: Text, indent: Int = 0 }

pub fn parse(text: Str) -> Proposal {
  claim if succeeds { not result.clauses.is_empty() }

  // Each clause is its opening and then its parts.
  var heading = List<Passage>(), clauses = List<List<Passage>>(), is_in_paragraph = false
  for index, row in text.lines() {
    line = index + 1
    content = unicode.trim(row)
    if content.is_empty() {
      is_in_paragraph = false
      continue
    }

    is_indented = not row.starts_with(content)
    if is_indented and not clauses.is_empty() {
      check_further_line(content, clauses.size, line)
      add_line(edit clauses[clauses.size - 1], content, indent_of(row), line)
    } else if is_numbered(content) or not clauses.is_empty() {
      clauses.push([start_clause(row, clauses.size + 1, line)])
    } else if is_in_paragraph {
      heading[heading.size - 1].text.add(" {content}")
    } else {
      heading.push(Passage { line, text: content })
      is_in_paragraph = true
    }
  }

  if clauses.is_empty() {
    message = `this proposal has no clauses; start each at the margin with "1.", "2." and so on`
    fail Rejection { line: 1, message }
  }

  var proposal = Proposal {
    heading: heading.map(passage => passage.text),
    clauses: clauses.map(passages => Clause {
      opening: passages[0].text,
      parts: passages[1..].map(passage => passage.text),
    }),
  }

  addresses = proposal.addresses()
  (numbers, context) = (numbering.unchanged(addresses), Context { own_title: proposal.own_title() })
  proposal.heading = heading.map(passage => finish(passage, numbers, context))
  for address in addresses {
    passages = clauses[address.clause - 1]
    finished = finish(passages[address.part], numbers, context)
    if finished.is_empty() {
      subject = if address.is_part() {
        "part"
      } else if passages.size > 1 {
        "opening"
      } else {
        "clause"
      }

      fail Rejection { line: passages[address.part].line, message: "this {subject} has no words" }
    }

    proposal.set_words(address, finished)
  }

  proposal
}

const tab_columns = 8

// Returns how many columns of white space a line starts with.
fn indent_of(row: Str) -> Int {
  var columns = 0
  for c in row.chars {
    if not c.is_space() { break }
    columns = if c == '\t' { (columns + 1).round_up(tab_columns) } else { columns + 1 }
  }

  columns
}

// Adds an indented line to a clause's passages.
fn add_line(edit passages: List<Passage>, content: Str, indent: Int, line: Int) {
  (part, text) = lettering.strip_letter(content) else {
    last = passages.size - 1
    if indent <= passages[last].indent {
      message = "indent this line further than \"{lettering.letter(last)}\" "
        + "if it continues that part, or else move closing words into the clause's opening"
      fail Rejection { line, message }
    }

    passages[last].text.add(" {content}")
    return
  }

  next = Part.of(passages.size)
    else fail Rejection { line, message: "a clause can't have more than {max_parts} parts" }

  if part != next {
    message = "expected part {lettering.letter(next)}; "
      + "if \"{lettering.letter(part)}\" starts no part, put it at the end of the line before"
    fail Rejection { line, message }
  }

  passages.push(Passage { line, text, indent })
}

// Whether a line looks like a first clause, even a misnumbered one. A date such as 7.1.2027
// doesn't.
fn is_numbered(content: Str) -> Bool {
  (digits, some(rest)) = content.cut('.') else return false
  if digits.is_empty() or not digits.bytes.all(b => b.is_digit()) { return false }
  if starts_with_date(content) { return false }
  digits == "1" or rest.is_empty() or not rest.starts_with(unicode.trim(rest))
}

const digits_and_points = ascii_set("0123456789.")

fn starts_with_date(content: Str) -> Bool {
  content[..content.skip(0, digits_and_points)].split('.').get(2)?.size == 4
}

fn is_subclause_of(content: Str, clause: Int) -> Bool {
  content.strip_prefix("{clause}.") is some(rest) and rest.get(0) is some(b) and b.is_digit()
}

// Returns the words after a clause's number and its point, if the text starts that clause.
fn after_number(text: Str, number: Int) -> Str? {
  if is_subclause_of(text, number) { none } else { text.strip_prefix("{number}.") }
}

// Checks that an indented line can only be more words of `clause`.
fn check_further_line(content: Str, clause: Int, line: Int) {
  if is_subclause_of(content, clause) {
    fail Rejection { line, message: "sub-clauses can't be numbered; use (a), (b) and so on" }
  }

  next = clause + 1
  if after_number(content, next) is not none {
    message =
      "put \"{next}.\" at the margin if it starts a clause, or else at the end of the line before"
    fail Rejection { line, message }
  }
}

fn start_clause(row: Str, number: Int, line: Int) -> Passage {
  if after_number(row, number) is some(text) { return Passage { line, text } }

  fail Rejection {
    line,
    message: "expected \"{number}.\" at the margin; a clause's further lines must be indented",
  }
}

// Tidies a passage, and checks that its references can be followed.
fn finish(passage: Passage, numbers: Map<Text, Address>, context: Context) -> Text {
  text = numbering.renumber_text(words.tidy(passage.text), numbers, context) catch e {
    message = match e {
      Unclear(unclear) => unclear.message()
      numbering.Dangling(dangling) => "this refers to clause {dangling.name}, which doesn't exist"
    }

    fail Rejection { line: passage.line, message }
  }

  if ranges.backward_range(text) is some(range) {
    message = "this refers to {range}, but {ranges.forward_rule}"
    fail Rejection { line: passage.line, message }
  }

  text
}

// Writes the proposal so that `parse` reads it back.
pub fn Proposal.text(self) -> Text {
  var paragraphs = @heading.map(paragraph => "{paragraph}\n"), body = ""
  for address in @addresses() {
    lead = if address.is_part() { "   {lettering.letter(address.part)}" } else { "{address}." }
    body.add("{lead} {@words_at(address)}\n")
  }

  if not body.is_empty() { paragraphs.push(body) }
  paragraphs.join("\n")
}
