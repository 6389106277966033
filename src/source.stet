// What proposals and amendments have in common as files, and how a mistake in one is reported.
import unicode

// A mistake in a file, in words for the person who wrote it.
pub data Rejection { line: Int, message: Text }

// Returns a file's text without its byte-order mark. Control characters are refused, since the
// text is printed to a terminal.
pub fn decode(bytes: [u8]) -> Text {
  var lines = List<Str>()
  for raw_line in bytes.split('\n') {
    line = lines.size + 1
    text = raw_line.utf8() else fail Rejection { line, message: "this line isn't UTF-8 text" }
    if text.char_list().any(c => unicode.category(c) is :control and not c.is_space()) {
      fail Rejection { line, message: "this line has a control character" }
    }

    lines.push(text)
  }

  lines.join("\n").trim_prefix("\u{feff}")
}

expect decode("\u{feff}1. Café\r\n\tà\n") == "1. Café\r\n\tà\n"
expect decode([u8('a'), '\n', 0xff]) fails Rejection { line: 2, .. }
expect decode("a\n\n\u{1b}[2J") fails Rejection { line: 3, .. }
