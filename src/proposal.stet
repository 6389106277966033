// A numbered proposal, and its file format.
import unicode
import ./lettering { Address }
import ./numbering
import ./references { OwnTitle }
import ./source { Rejection }
import ./words

// `heading` has the paragraphs before clause 1. Clause n is `clauses[n - 1]`.
pub data Proposal { heading: List<Text>, clauses: List<Text> }

pub fn Proposal.own_title(self) -> OwnTitle { OwnTitle(@heading.first() else "") }

pub fn Proposal.has(self, address: Address) -> Bool { 1 <= address.clause <= @clauses.size }

pub fn Proposal.words_at(self, address: Address) -> Str { @clauses[address.clause - 1] }

pub fn Proposal.set_words(edit self, address: Address, take text: Text) {
  @clauses[address.clause - 1] = text
}

// Returns every address, in the text's order.
pub fn Proposal.addresses(self) -> List<Address> {
  List.filled_by(@clauses.size, index => Address { clause: index + 1 })
}

// A paragraph of the heading, or a clause, and the line where it starts.
data Passage { line: Int, text: Text }

pub fn parse(text: Str) -> Proposal {
  claim if succeeds { not result.clauses.is_empty() }

  var heading = List<Passage>(), clauses = List<Passage>(), is_in_paragraph = false
  for index, row in text.lines() {
    line = index + 1
    content = unicode.trim(row)
    if content.is_empty() {
      is_in_paragraph = false
      continue
    }

    is_indented = not row.starts_with(content)
    if is_indented and not clauses.is_empty() {
      check_further_line(content, clauses.size, line)
      clauses[clauses.size - 1].text.add(" {content}")
    } else if is_numbered(content) or not clauses.is_empty() {
      clauses.push(start_clause(row, clauses.size + 1, line))
    } else if is_in_paragraph {
      heading[heading.size - 1].text.add(" {content}")
    } else {
      heading.push(Passage { line, text: content })
      is_in_paragraph = true
    }
  }

  if clauses.is_empty() {
    message = `this proposal has no clauses; start each at the margin with "1.", "2." and so on`
    fail Rejection { line: 1, message }
  }

  numbers = numbering.unchanged(clauses.size)
  own_title = OwnTitle(heading.first()?.text else "")
  Proposal {
    heading: heading.map(passage => finish(passage, numbers, own_title)),
    clauses: clauses.map(passage => finish(passage, numbers, own_title)),
  }
}

// Whether a line looks like a first clause, even a misnumbered one. A date such as 7.1.2027
// doesn't.
fn is_numbered(content: Str) -> Bool {
  (digits, some(rest)) = content.cut('.') else return false
  if digits.is_empty() or not digits.bytes.all(b => b.is_digit()) { return false }
  if starts_with_date(content) { return false }
  digits == "1" or rest.is_empty() or not rest.starts_with(unicode.trim(rest))
}

const digits_and_points = ascii_set("0123456789.")

fn starts_with_date(content: Str) -> Bool {
  content[..content.skip(0, digits_and_points)].split('.').get(2)?.size == 4
}

fn is_subclause_of(content: Str, clause: Int) -> Bool {
  content.strip_prefix("{clause}.") is some(rest) and rest.get(0) is some(b) and b.is_digit()
}

// Returns the words after a clause's number and its point, if the text starts that clause.
fn after_number(text: Str, number: Int) -> Str? {
  if is_subclause_of(text, number) { none } else { text.strip_prefix("{number}.") }
}

// Checks that an indented line can only be more words of `clause`.
fn check_further_line(content: Str, clause: Int, line: Int) {
  if is_subclause_of(content, clause) {
    fail Rejection { line, message: "sub-clauses can't be numbered; use (a), (b) and so on" }
  }

  next = clause + 1
  if after_number(content, next) is not none {
    message =
      "put \"{next}.\" at the margin if it starts a clause, or else at the end of the line before"
    fail Rejection { line, message }
  }
}

fn start_clause(row: Str, number: Int, line: Int) -> Passage {
  if after_number(row, number) is some(text) { return Passage { line, text } }

  fail Rejection {
    line,
    message: "expected \"{number}.\" at the margin; a clause's further lines must be indented",
  }
}

// Tidies a passage, and checks that its references can be followed.
fn finish(passage: Passage, numbers: Map<Text, Int>, own_title: OwnTitle) -> Text {
  line = passage.line
  text = words.tidy(passage.text)
  if text.is_empty() { fail Rejection { line, message: "this clause has no words" } }

  numbering.renumber_text(text, numbers, own_title) catch e {
    message = match e {
      references.Unclear(unclear) => unclear.message()
      numbering.Dangling(dangling) => "this refers to clause {dangling.name}, which doesn't exist"
    }

    fail Rejection { line, message }
  }
}

// Writes the proposal so that `parse` reads it back.
pub fn Proposal.text(self) -> Text {
  var paragraphs = @heading.map(paragraph => "{paragraph}\n"), body = ""
  for index, clause in @clauses { body.add("{index + 1}. {clause}\n") }
  if not body.is_empty() { paragraphs.push(body) }
  paragraphs.join("\n")
}
