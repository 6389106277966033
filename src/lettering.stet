// A part's letter, which is written as one small letter in brackets.

pub const max_parts = 26

// Part 1 is (a). A clause itself, and its opening, are at part 0.
pub type Part = Int where 0 <= it <= max_parts

// Returns a part's letter in its brackets, or nothing for the clause itself.
pub fn letter(part: Part) -> Text {
  if part == 0 { "" } else { "({Char(u8('a' + part - 1))})" }
}

// Returns the part that these three spell, if they're a letter and its brackets.
fn part_spelled(open: [u8], inside: [u8], close: [u8]) -> Part? {
  (['('], [code], [')']) = (open, inside, close) else return none
  if code is 'a'..='z' { Int(code) - 'a' + 1 } else { none }
}

// A letter and its two brackets are three bytes of a text, or three of its tokens.
pub const letter_size = 3

// Reads the letter that a text starts with, and returns its part and the text that follows.
pub fn strip_letter(text: Str) -> (Part, Str)? {
  [open, inside, close, ..] = text.bytes else return none
  (try part_spelled([open], [inside], [close]), text[letter_size..])
}

// Whether a letter's opening bracket is the token at `open`.
pub fn is_letter(tokens: [Str], open: Int) -> Bool {
  0 <= open <= tokens.size - letter_size
    and part_spelled(tokens[open], tokens[open + 1], tokens[open + 2]) is not none
}
