// Steps through the tokens of a text. A position may be outside it, and then nothing is there.
import unicode

// Returns a token in lower case, or "" past the end of the text.
pub fn word_at(tokens: [Str], at: Int) -> Text { (tokens.get(at) else "").lower_ascii() }

pub fn is_name(tokens: [Str], at: Int) -> Bool {
  tokens.get(at) is some(word) and word[0].is_digit()
}

pub fn is_capitalized(tokens: [Str], at: Int) -> Bool {
  tokens.get(at) is some(word) and unicode.is_upper(word.char_list()[0])
}

pub fn is_possessive(tokens: [Str], at: Int) -> Bool {
  word_at(tokens, at) is "'" | "’" and word_at(tokens, at + 1) == "s"
}

pub fn skip_space(tokens: [Str], at: Int) -> Int {
  if tokens.get(at) == " " { at + 1 } else { at }
}

pub fn skip_comma(tokens: [Str], at: Int) -> Int { skip_words(tokens, at, [","]) else at }

// Returns the position of what follows these words, if they're at `start` in any case.
pub fn skip_words(tokens: [Str], start: Int, expected: [Str]) -> Int? {
  var at = start
  for word in expected {
    if not (try tokens.get(at)).equals_no_case_ascii(word) { return none }
    at = skip_space(tokens, at + 1)
  }

  at
}

// Returns the position of the number, if the text goes on with these words and a number.
pub fn number_after(tokens: [Str], start: Int, expected: [Str]) -> Int? {
  at = try skip_words(tokens, start, expected)
  if is_name(tokens, at) { at } else { none }
}

pub fn closing_bracket(tokens: [Str], open: Int) -> Int? {
  if word_at(tokens, open) != "(" { return none }

  var depth = 0
  for at in open..tokens.size {
    if tokens[at] == "(" { depth += 1 }
    if tokens[at] == ")" { depth -= 1 }
    if depth == 0 { return at }
  }

  none
}
