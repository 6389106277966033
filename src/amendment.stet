// An amendment's instructions, and their file format.
import scan
import ./lettering { Address, Part }
import ./source { Rejection }
import ./words

// Numbers and letters, here and in any new words, are those in force before the amendment.
pub type Action =
  | insert(label: Label?, place: Place, wording: Text)
  | move(clause: Int, place: Place)
  | strike(clause: Int)
  | reword(Address, wording: Text)
  | reword_opening(clause: Int, wording: Text)
  | replace(Address, quoted: Text, replacement: Text)

// A new clause's name, such as 2A. It ends in a letter, so it can't be taken for a clause's number.
pub type Label = Text where it.size > 0 and it[it.size - 1] is 'A'..='Z'

pub type Place = start | end | before(clause: Int) | after(clause: Int)

pub data Instruction { line: Int, action: Action }

pub fn parse(text: Str) -> List<Instruction> {
  lines = scan.LineIndex.new(text)
  var parser = Parser { scanner: scan.new(text, scan.Comments { line: "#" }), line: 1 }
  var instructions = List<Instruction>()
  while parser.scanner.skip_to_token() is not none {
    parser.line = lines.line_at(parser.scanner.offset())
    instructions.push(Instruction { line: parser.line, action: parser.action() })
    _ = parser.scanner.eat_token(".")
  }

  instructions
}

// `line` is where the instruction that's being read starts.
type Parser { scanner: scan.Scanner, line: Int }

const letters_and_digits = ascii_set_where(c => c is 'a'..='z' | 'A'..='Z' | '0'..='9')
const digits = ascii_set("0123456789")

fn Parser.action(edit self) -> Action {
  match @keyword(["insert", "move", "strike", "reword", "in"]) {
    "insert" => @insertion()
    "move" => {
      clause = @clause()
      :move(clause, @place(@keyword(["before", "after", "to"])))
    }
    "strike" => :strike(@clause())
    "reword" => @rewording()
    else => @replacement()
  }
}

fn Parser.insertion(edit self) -> Action {
  next = @keyword(["clause", "before", "after", "at"])
  if next != "clause" { return :insert(none, @place(next), @wording()) }

  label = @word()
  letters = label[label.skip(0, digits)..]
  if letters.size == label.size
      or letters.is_empty()
      or not letters.bytes.all(b => b is 'A'..='Z') {
    fail @mistake("a new clause's label is a number and capital letters, such as 2A")
  }

  :insert(label, @place(@keyword(["before", "after", "at"])), @wording())
}

fn Parser.rewording(edit self) -> Action {
  if @keyword(["clause", "the"]) == "clause" { return :reword(@number_and_letter(), @wording()) }

  _ = @keyword(["opening"])
  _ = @keyword(["of"])
  address = @address()
  if address.is_part() {
    fail @mistake("a part has no opening, so write \"Reword clause {address}\"")
  }

  :reword_opening(address.clause, @wording())
}

fn Parser.replacement(edit self) -> Action {
  address = @address()
  _ = @scanner.eat_token(",")
  _ = @keyword(["replace"])
  quoted = words.tidy(@quotation())
  if quoted.is_empty() {
    fail @mistake("there are no words to replace between the quotes")
  }

  // The new words aren't tidied until they're in the clause, since a space at their edge may
  // matter.
  _ = @keyword(["with"])
  :replace(address, quoted, @quotation())
}

// Reads the rest of a place, after its first word.
fn Parser.place(edit self, preposition: Str) -> Place {
  if preposition == "before" { return :before(@clause()) }
  if preposition == "after" { return :after(@clause()) }

  _ = @keyword(["the"])
  if @keyword(["start", "end"]) == "start" { :start } else { :end }
}

fn Parser.clause(edit self) -> Int {
  _ = @keyword(["clause"])
  @word().to_int() else fail @mistake("expected the number of a clause in the text in force")
}

fn Parser.address(edit self) -> Address {
  _ = @keyword(["clause"])
  @number_and_letter()
}

fn Parser.number_and_letter(edit self) -> Address {
  clause =
    @word().to_int() else fail @mistake("expected the number of a clause in the text in force")
  part: Part = lettering.strip_letter(@scanner.rest)?.0 else 0
  _ = @scanner.eat(lettering.letter(part))
  if @scanner.eat_token("(") {
    fail @mistake("write a part as one small letter with no space before it, as in \"clause 2(b)\"")
  }

  Address { clause, part }
}

fn Parser.wording(edit self) -> Text {
  _ = @scanner.eat_token(":")
  wording = words.tidy(@quotation())
  if wording.is_empty() { fail @mistake("a clause needs some words") }
  wording
}

fn Parser.quotation(edit self) -> Text {
  is_curly = @scanner.eat_token("“")
  if not is_curly and not @scanner.eat_token("\"") { fail @mistake("expected words in quotes") }

  unclosed = @mistake("these quotes are never closed")
  var text = "", open_inside = 0
  while open_inside > 0 or not @scanner.eat(if is_curly { "”" } else { "\"" }) {
    is_escaped = @scanner.eat("\\")
    c = @scanner.next() else fail unclosed
    if is_escaped and c is not '"' | '”' | '\\' {
      fail @mistake("a backslash must come before a closing quote or another backslash")
    }

    // Curly quotes nest, so one that's left open can't end at a later instruction's.
    if is_curly and c == '“' { open_inside += 1 }
    if c == '”' and open_inside > 0 { open_inside -= 1 }
    text.push_char(c)
  }

  if @scanner.eat("#") {
    fail @mistake("put a backslash before a quote in the words, or a space before a comment")
  }

  text
}

// Reads one of `choices`, in any case, and returns it in lower case.
fn Parser.keyword(edit self, choices: [Str]) -> Text {
  word = @word().lower_ascii()
  if not choices.has(word) {
    fail @mistake("expected {choices.map(choice => quote(choice)).join(" or ")}")
  }

  word
}

fn Parser.word(edit self) -> Text { @scanner.eat_word(letters_and_digits) }

fn Parser.mistake(self, message: Str) -> Rejection { Rejection { line: @line, message } }

pub fn quote(text: Str) -> Text {
  escaped = text.replace("\\", "\\\\").replace("\"", "\\\"")
  "\"{escaped}\""
}

// Writes actions, one on each line, so that `parse` reads them back.
pub fn write(actions: [Action]) -> Text { actions.map(action => "{action.sentence()}\n").join("") }

fn Action.sentence(self) -> Text {
  match self {
    :insert(some(label), place, text) => "Insert clause {label} {place.phrase("at")}: {quote(text)}"
    :insert(none, place, text) => "Insert {place.phrase("at")}: {quote(text)}"
    :move(clause, place) => "Move clause {clause} {place.phrase("to")}"
    :strike(clause) => "Strike clause {clause}"
    :reword(address, text) => "Reword clause {address}: {quote(text)}"
    :reword_opening(clause, text) => "Reword the opening of clause {clause}: {quote(text)}"
    :replace(address, from, to) => "In clause {address}, replace {quote(from)} with {quote(to)}"
  }
}

fn Place.phrase(self, preposition: Str) -> Text {
  match self {
    :start => "{preposition} the start"
    :end => "{preposition} the end"
    :before(clause) => "before clause {clause}"
    :after(clause) => "after clause {clause}"
  }
}
