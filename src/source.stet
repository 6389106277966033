// What proposals and amendments have in common as files, and how a mistake in one is reported.
import unicode

// A mistake in a file, in words for the person who wrote it.
pub data Rejection { line: Int, message: Text }

// Returns a file's text without its byte-order mark, and with LF for every line break. Control
// characters are refused, since the text is printed to a terminal.
pub fn decode(bytes: [u8]) -> Text {
  var lines = List<Text>()
  for raw_line in with_plain_line_breaks(bytes).split('\n') {
    line = lines.size + 1
    text = raw_line.utf8() else fail Rejection { line, message: "this line isn't UTF-8 text" }
    if text.char_list().any(c => unicode.category(c) is :control and not c.is_space()) {
      fail Rejection { line, message: "this line has a control character" }
    }

    lines.push(text)
  }

  lines.join("\n").trim_prefix("\u{feff}")
}

fn with_plain_line_breaks(bytes: [u8]) -> List<u8> {
  var plain = copy bytes
  for line_break in ["\r\n", "\r", "\u{b}", "\u{c}", "\u{85}", "\u{2028}", "\u{2029}"] {
    plain = plain.replace(line_break, "\n")
  }

  plain
}

expect decode("\u{feff}1. Café\r\n\tà\n") == "1. Café\n\tà\n"
expect decode([u8('a'), '\n', 0xff]) fails Rejection { line: 2, .. }
expect decode("a\n\n\u{1b}[2J") fails Rejection { line: 3, .. }
