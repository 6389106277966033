// An amendment's instructions, and their file format.
import scan
import ./addressing { Address }
import ./lettering { Part }
import ./source { Rejection }
import ./words

// Numbers and letters, here and in any new words, are those in force before the amendment.
pub type Action =
  | insert(label: Label?, place: Place, new_words: Text)
  | move(Address, place: Place)
  | strike(Address)
  | reword(Address, new_words: Text)
  | reword_opening(clause: Int, new_words: Text)
  | replace(Address, quoted: Text, replacement: Text)

// A new clause's or part's name, such as 2A. It ends in a capital, so it's never an address.
pub type Label = Text where it.size > 0 and it[it.size - 1] is 'A'..='Z'

pub type Place = start | end | before(Address) | after(Address) | start_of(Host) | end_of(Host)

// A clause that parts are sent to. It may be new.
pub type Host = numbered(clause: Int) | labeled(Label)

pub fn Place.is_for_part(self) -> Bool {
  match self {
    :start | :end => false
    :before(address) | :after(address) => address.is_part()
    :start_of(_) | :end_of(_) => true
  }
}

pub data Instruction { line: Int, action: Action }

pub fn parse(text: Str) -> List<Instruction> {
  lines = scan.LineIndex.new(text)
  var parser = Parser { scanner: scan.new(text, scan.Comments { line: "#" }), line: 1 }
  var instructions = List<Instruction>()
  while parser.scanner.skip_to_token() is not none {
    parser.line = lines.line_at(parser.scanner.offset())
    instructions.push(Instruction { line: parser.line, action: parser.action() })
    _ = parser.scanner.eat_token(".")
  }

  instructions
}

// `line` is where the instruction that's being read starts.
type Parser { scanner: scan.Scanner, line: Int }

const letters_and_digits = ascii_set_where(c => c is 'a'..='z' | 'A'..='Z' | '0'..='9')
const digits = ascii_set("0123456789")

fn Parser.action(edit self) -> Action {
  match @keyword(["insert", "move", "strike", "reword", "in"]) {
    "insert" => @insertion()
    "move" => {
      address = @address()
      :move(address, @place(@keyword(["before", "after", "to"])))
    }
    "strike" => :strike(@address())
    "reword" => @rewording()
    else => @replacement()
  }
}

fn Parser.insertion(edit self) -> Action {
  next = @keyword(["clause", "before", "after", "at"])
  if next != "clause" { return :insert(none, @place(next), @new_words()) }

  label = @word()
  if not is_label(label) {
    fail @mistake("a new clause's label is a number and capital letters, such as 2A")
  }

  :insert(label, @place(@keyword(["before", "after", "at"])), @new_words())
}

fn is_label(word: Str) -> Bool {
  letters = word[word.skip(0, digits)..]
  0 < letters.size < word.size and letters.bytes.all(b => b is 'A'..='Z')
}

fn Parser.rewording(edit self) -> Action {
  if @keyword(["clause", "the"]) == "clause" {
    return :reword(@address_from(@word()), @new_words())
  }

  _ = @keyword(["opening"])
  _ = @keyword(["of"])
  address = @address()
  if address.is_part() {
    fail @mistake("a part has no opening, so write \"Reword clause {address}\"")
  }

  :reword_opening(address.clause, @new_words())
}

fn Parser.replacement(edit self) -> Action {
  address = @address()
  _ = @scanner.eat_token(",")
  _ = @keyword(["replace"])
  quoted = words.tidy(@quotation())
  if quoted.is_empty() {
    fail @mistake("there are no words to replace between the quotes")
  }

  // The new words aren't tidied until they're in the clause, since a space at their edge may
  // matter.
  _ = @keyword(["with"])
  :replace(address, quoted, @quotation())
}

// Reads the rest of a place, after its first word.
fn Parser.place(edit self, preposition: Str) -> Place {
  if preposition == "before" { return :before(@address()) }
  if preposition == "after" { return :after(@address()) }

  _ = @keyword(["the"])
  is_start = @keyword(["start", "end"]) == "start"
  var ahead = @scanner
  if not ahead.eat_word(letters_and_digits).equals_no_case_ascii("of") {
    return if is_start { :start } else { :end }
  }

  @scanner = ahead
  if is_start { :start_of(@host()) } else { :end_of(@host()) }
}

fn Parser.host(edit self) -> Host {
  _ = @keyword(["clause"])
  name = @word()
  if is_label(name) { return :labeled(name) }

  address = @address_from(name)
  if address.is_part() {
    fail @mistake("a part can't hold parts, so write \"before\" or \"after\" it")
  }

  :numbered(address.clause)
}

fn Parser.address(edit self) -> Address {
  _ = @keyword(["clause"])
  @address_from(@word())
}

// Reads the rest of an address, after its number.
fn Parser.address_from(edit self, number: Str) -> Address {
  clause =
    number.to_int() else fail @mistake("expected the number of a clause in the text in force")
  part: Part = lettering.strip_letter(@scanner.rest)?.0 else 0
  _ = @scanner.eat(lettering.letter(part))
  if @scanner.eat_token("(") {
    fail @mistake("write a part as one small letter with no space before it, as in \"clause 2(b)\"")
  }

  Address { clause, part }
}

fn Parser.new_words(edit self) -> Text {
  _ = @scanner.eat_token(":")
  new_words = words.tidy(@quotation())
  if new_words.is_empty() { fail @mistake("a clause needs some words") }
  new_words
}

fn Parser.quotation(edit self) -> Text {
  is_curly = @scanner.eat_token("“")
  if not is_curly and not @scanner.eat_token("\"") { fail @mistake("expected words in quotes") }

  unclosed = @mistake("these quotes are never closed")
  var text = "", open_inside = 0
  while open_inside > 0 or not @scanner.eat(if is_curly { "”" } else { "\"" }) {
    is_escaped = @scanner.eat("\\")
    c = @scanner.next() else fail unclosed
    if is_escaped and c is not '"' | '”' | '\\' {
      fail @mistake("a backslash must come before a closing quote or another backslash")
    }

    // Curly quotes nest, so one that's left open can't end at a later instruction's.
    if is_curly and c == '“' { open_inside += 1 }
    if c == '”' and open_inside > 0 { open_inside -= 1 }
    text.push_char(c)
  }

  if @scanner.eat("#") {
    fail @mistake("put a backslash before a quote in the words, or a space before a comment")
  }

  text
}

// Reads one of `choices`, in any case, and returns it in lower case.
fn Parser.keyword(edit self, choices: [Str]) -> Text {
  word = @word().lower_ascii()
  if not choices.has(word) {
    fail @mistake("expected {choices.map(choice => quote(choice)).join(" or ")}")
  }

  word
}

fn Parser.word(edit self) -> Text { @scanner.eat_word(letters_and_digits) }

fn Parser.mistake(self, message: Str) -> Rejection { Rejection { line: @line, message } }

pub fn quote(text: Str) -> Text {
  escaped = text.replace("\\", "\\\\").replace("\"", "\\\"")
  "\"{escaped}\""
}

// Writes actions, one on each line, so that `parse` reads them back.
pub fn write(actions: [Action]) -> Text { actions.map(action => "{action.sentence()}\n").join("") }

fn Action.sentence(self) -> Text {
  match self {
    :insert(some(label), place, text) => "Insert clause {label} {place.phrase("at")}: {quote(text)}"
    :insert(none, place, text) => "Insert {place.phrase("at")}: {quote(text)}"
    :move(address, place) => "Move clause {address} {place.phrase("to")}"
    :strike(address) => "Strike clause {address}"
    :reword(address, text) => "Reword clause {address}: {quote(text)}"
    :reword_opening(clause, text) => "Reword the opening of clause {clause}: {quote(text)}"
    :replace(address, from, to) => "In clause {address}, replace {quote(from)} with {quote(to)}"
  }
}

fn Place.phrase(self, preposition: Str) -> Text {
  match self {
    :start => "{preposition} the start"
    :end => "{preposition} the end"
    :before(address) => "before clause {address}"
    :after(address) => "after clause {address}"
    :start_of(host) => "{preposition} the start of clause {host.spelling()}"
    :end_of(host) => "{preposition} the end of clause {host.spelling()}"
  }
}

fn Host.spelling(self) -> Text {
  match self {
    :numbered(clause) => "{clause}"
    :labeled(label) => label
  }
}
