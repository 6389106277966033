// Where a clause or one of its parts stands, as in "2" and "2(b)".

pub const max_parts = 26

// Part 1 is (a). A clause itself, and its opening, are at part 0.
pub type Part = Int where 0 <= it <= max_parts

pub data Address { clause: Int, part: Part = 0 }

pub Address is Shown {
  fn text(self) -> Text { "{@clause}{letter(@part)}" }
}

pub proof fn names_differ() {
  claim every a: Address {
    every b: Address { a == b or a.text() != b.text() }
  }
}

pub fn Address.parse(text: Str) -> Address? {
  open = text.find('(') else return Address { clause: try text.to_int() }
  (part, "") = try strip_letter(text[open..]) else return none
  Address { clause: try text[..open].to_int(), part }
}

pub fn Address.is_part(self) -> Bool { @part > 0 }

// The clause that this is, or is a part of.
pub fn Address.whole(self) -> Address { Address { clause: @clause } }

// Where it comes among the clauses, or among its clause's parts, counting from 1.
pub fn Address.position(self) -> Int {
  if @is_part() { @part } else { @clause }
}

// A number that no other address has, and that rises in the text's order.
pub fn Address.key(self) -> Int { @clause * (max_parts + 1) + @part }

// The clauses from one number to another, with both included.
pub data Range { first: Int, last: Int }

pub Range is Shown {
  fn text(self) -> Text { "clauses {@first} to {@last}" }
}

pub fn Range.has(self, clause: Int?) -> Bool {
  clause is some(number) and @first <= number <= @last
}

// Returns a part's letter in its brackets, or nothing for the clause itself.
pub fn letter(part: Part) -> Text {
  if part == 0 { "" } else { "({Char(u8('a' + part - 1))})" }
}

// Reads a small letter in brackets, and returns its part and the text that follows.
pub fn strip_letter(text: Str) -> (Part, Str)? {
  ['(', code, ')', ..] = text.bytes else return none
  if code is 'a'..='z' { (Int(code) - 'a' + 1, text[3..]) } else { none }
}

test "an address reads back as it's written" (address: Address) {
  expect Address.parse("{address}") == address
}

expect "{Address { clause: 2, part: 1 }} {Address { clause: 10, part: 26 }}" == "2(a) 10(z)"
expect Address.parse(each("2A", "2(B)", "2(ab)", "2(b)(i)", "2 (b)", "(b)", "2(")) is none
