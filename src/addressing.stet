// Where a clause or one of its parts stands, as in "2" and "2(b)".
import ./lettering { Part, letter, max_parts, strip_letter }

pub data Address { clause: Int, part: Part = 0 }

pub Address is Shown {
  fn text(self) -> Text { "{@clause}{letter(@part)}" }
}

pub proof fn names_differ() {
  claim every a: Address {
    every b: Address { a == b or a.text() != b.text() }
  }
}

pub fn Address.parse(text: Str) -> Address? {
  open = text.find('(') else return Address { clause: try text.to_int() }
  (part, "") = try strip_letter(text[open..]) else return none
  Address { clause: try text[..open].to_int(), part }
}

pub fn Address.is_part(self) -> Bool { @part > 0 }

// The clause that this is, or is a part of.
pub fn Address.whole(self) -> Address { Address { clause: @clause } }

// Where it comes among the clauses, or among its clause's parts, counting from 1.
pub fn Address.position(self) -> Int {
  if @is_part() { @part } else { @clause }
}

// A number that no other address has, and that rises in the text's order.
pub fn Address.key(self) -> Int { @clause * (max_parts + 1) + @part }

test "an address reads back as it's written" (address: Address) {
  expect Address.parse("{address}") == address
}

expect "{Address { clause: 2, part: 1 }} {Address { clause: 10, part: 26 }}" == "2(a) 10(z)"
expect Address.parse(each("2A", "2(B)", "2(ab)", "2(b)(i)", "2 (b)", "(b)", "2(")) is none
