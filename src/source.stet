// What proposals and amendments have in common as files, and how a mistake in one is reported.
import unicode

// A mistake in a file, in words for the person who wrote it.
pub data Rejection { line: Int, message: Text }

// Returns a file's text as a reader sees it, so that nothing unseen can hide a reference or a
// repeated word. Every line break is LF, and each accented letter has one encoding.
pub fn decode(bytes: [u8]) -> Text {
  var lines = List<Text>()
  for raw_line in with_plain_line_breaks(bytes).split('\n') {
    line = lines.size + 1
    text = raw_line.utf8() else fail Rejection { line, message: "this line isn't UTF-8 text" }
    lines.push(unicode.nfc(visible(text, line)))
  }

  lines.join("\n")
}

fn visible(text: Str, line: Int) -> Text {
  var kept = "", previous: Char = ' '
  for c in text.chars {
    // These only say where a line may wrap. The last is also the byte-order mark.
    if c is '\u{ad}' | '\u{200b}' | '\u{2060}' | '\u{feff}' { continue }

    // Some scripts and emoji need joiners, but ASCII doesn't.
    is_stray =
      unicode.is_default_ignorable(c) and (previous.utf8_size() == 1 or previous.is_space())
    if is_stray or (c.is_unsafe_to_print() and c != '\t') {
      code = Int(c).hex(4).upper_ascii()
      fail Rejection { line, message: "this line has a control or invisible character, U+{code}" }
    }

    kept.push_char(c)
    previous = c
  }

  kept
}

fn with_plain_line_breaks(bytes: [u8]) -> List<u8> {
  var plain = copy bytes
  for line_break in ["\r\n", "\r", "\u{b}", "\u{c}", "\u{85}", "\u{2028}", "\u{2029}"] {
    plain = plain.replace(line_break, "\n")
  }

  plain
}

expect decode("\u{feff}1. Café\r\n\tà\n") == "1. Café\n\tà\n"
expect decode([u8('a'), '\n', 0xff]) fails Rejection { line: 2, .. }
expect decode("a\n\n\u{1b}[2J") fails Rejection { line: 3, .. }
expect decode("£\u{202e}05") fails Rejection { line: 1, .. }
expect decode("می\u{200c}رود") == "می\u{200c}رود"
