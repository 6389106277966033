// The words of a clause.
import unicode
import ./lettering

// Line breaks and runs of spaces mean nothing in a clause or a quotation, so both are kept with a
// single space between words.
pub fn tidy(text: Str) -> Text { unicode.words(text).join(" ") }

expect tidy(" see\r\n\tclause\u{a0}3. ") == "see clause 3."

// Splits text into tokens. Each is a whole word, or one other character, such as a space or a
// comma. Quotations are matched by tokens, so "fee" isn't found in "coffee", nor "5" in "5.50".
pub fn tokens(text: Str) -> List<Str> {
  claim result.join("") == text

  chars = text.char_list()
  var found = List<Str>(), start = 0, end = 0
  for at, c in chars {
    invariant start <= end <= text.size and found.join("") == text.bytes[..start]
    invariant is_utf8(text.bytes[end..])
      and utf8_chars(text.bytes[end..]) == chars[at..].map(each => Int(u32(each)))
    invariant start == end or at < chars.size

    end += c.utf8_size()
    if not (is_in_word(chars, at) and is_in_word(chars, at + 1)) {
      found.push(text[start..end])
      start = end
    }
  }

  found
}

// No rule here may tell a letter from a digit on a mark's left. Renumbering turns "2A" into "3",
// and the tokens around it have to stay the same.
fn is_in_word(chars: [Char], at: Int) -> Bool {
  c = chars.get(at) else return false
  if is_word_char(c) { return true }
  if not (is_word_char_at(chars, at - 1) and is_word_char_at(chars, at + 1)) { return false }

  next = chars[at + 1]
  match c {
    '-' | '\u{2010}' | '\u{2011}' => true
    '.' | ',' | ':' => next.is_digit()
    // A possessive stands apart, so that "clause 3's fee" refers to clause 3.
    '\'' | '’' => next.lower_ascii() != 's' or is_word_char_at(chars, at + 2)
    else => false
  }
}

// Whether the last word of `left` and the first of `right` would become one if they were joined.
pub fn would_merge(left: Str, right: Str) -> Bool {
  last = left.last_bytes(max_char_bytes).char_list().last() else return false
  first = right.first_bytes(max_char_bytes).char_list().first() else return false
  is_word_char(last) and is_word_char(first)
}

const max_char_bytes = 4

pub fn ends_with_opening_mark(text: Str) -> Bool {
  ["(", "[", "“", "‘"].any(mark => text.ends_with(mark))
}

// Whether a text starts with punctuation that belongs to the word before it. The point in ".5"
// belongs to the word after.
pub fn starts_with_closing_mark(text: Str) -> Bool {
  var has_mark = false
  for c in text.chars {
    if c is not '.' | ',' | ';' | ':' | '!' | '?' | ')' | ']' | '”' | '’' {
      return has_mark and not is_word_char(c)
    }

    has_mark = true
  }

  has_mark
}

fn is_word_char_at(chars: [Char], at: Int) -> Bool { chars.get(at) is some(c) and is_word_char(c) }

fn is_word_char(c: Char) -> Bool {
  unicode.is_letter(c)
    or unicode.is_digit(c)
    or unicode.category(c) is :nonspacing_mark | :spacing_mark | :enclosing_mark
}

// Whether this token is a letter such as the "a" in "clause 1(a)", "section 3A(a)" or "s.3(a)".
pub fn is_cited_letter(text: [Str], at: Int) -> Bool {
  at >= 2 and lettering.is_letter(text, at - 1) and text[at - 2].bytes.any(byte => byte.is_digit())
}

pub type Occurrence = absent | once(at: Size) | ambiguous

// An occurrence has the quoted tokens, and both brackets of each cited letter that's among them.
pub spec fn occurs_at(text: [Str], quoted: [Str], at: Int) -> Bool {
  0 <= at <= text.size - quoted.size
    and text[at..at + quoted.size] == quoted
    and every letter in at..at + quoted.size {
      if is_cited_letter(text, letter) { at <= letter - 1 and letter + 1 < at + quoted.size }
    }
}

// Looks for quoted tokens in a text's. Occurrences that overlap each count.
pub fn locate(text: [Str], quoted: [Str]) -> Occurrence {
  claim if result is :absent {
    every at: Int { not occurs_at(text, quoted, at) }
  }

  claim if result is :once(place) {
    every at: Int { occurs_at(text, quoted, at) == (at == place) }
  }

  claim if result is :ambiguous {
    any a: Int {
      any b: Int {
        a < b and occurs_at(text, quoted, a) and occurs_at(text, quoted, b)
      }
    }
  }

  var first: Size? = none
  for at in 0..text.size - quoted.size + 1 {
    invariant if first is some(place) { place < at and occurs_at(text, quoted, place) }

    // There's been no other occurrence so far.
    invariant every earlier in 0..at {
      if occurs_at(text, quoted, earlier) { first == earlier }
    }

    if text[at..at + quoted.size] == quoted and not cuts_letter(text, at, at + quoted.size) {
      if first is not none { return :ambiguous }

      first = at
    }
  }

  if first is some(place) { :once(place) } else { :absent }
}

// Whether these tokens take in a cited letter without one of its brackets.
fn cuts_letter(text: [Str], start: Int, end: Int) -> Bool {
  start < end and (is_cited_letter(text, start) or is_cited_letter(text, end - 1))
}
