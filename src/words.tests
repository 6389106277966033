fn split(text: Str) -> Text { tokens(text).join("|") }

expect split("Pay £5.50, or 1,500 (at 8:30).") == "Pay| |£|5.50|,| |or| |1,500| |(|at| |8:30|)|."
expect split("non-residents can't - O'Shea") == "non-residents| |can't| |-| |O'Shea"
expect split("3's 2A’s cafe\u{301}s") == "3|'|s| |2A|’|s| |cafe\u{301}s"

test "the tokens make up the text" (text: Text) { expect tokens(text).join("") == text }

fn look(text: Str, quoted: Str) -> Occurrence { locate(tokens(text), tokens(quoted)) }

expect look("the fee for coffee", "fee") == :once(2)
expect look("the fee", "the fee") == :once(0)
expect look("the fee and the fee", "the fee") == :ambiguous
expect look("no no no", "no no") == :ambiguous
expect look("fee", "the fee") == :absent

test "a part of a word isn't found, and nor is a word in another case" {
  quoted = each("resident", "residents", "5", "50", "can", "Pay")
  expect look("non-residents can't pay 5.50", quoted) == :absent
}

fn visible(text: Str) -> List<Char> { text.char_list().filter(c => not c.is_space()) }

test "tidying leaves one space wherever there were any, and changes nothing else" (
  parts: List<Text>,
) {
  (text, solid) =
    (parts.join(" \n"), parts.map(part => visible(part)).filter(part => part.size > 0))
  expect visible(tidy(text)) == visible(text)

  spelled = solid.map(part => part.map(c => "{c}").join(""))
  expect tidy(" {spelled.join(each(" ", "\t\r\n", "\u{a0} "))}\n") == spelled.join(" ")
}

test "any stretch of a reference is found, unless it has the letter and lacks a bracket" {
  pieces = ["see", " ", each("3", "12A", "2.1", "s.3"), "(", each("a", "z"), ")", " ", "now"]
  start = each(0..pieces.size)
  quoted = pieces[start..each(start + 1..=pieces.size)]
  is_cut = quoted.has(pieces[4]) and not (quoted.has("(") and quoted.has(")"))
  expect (look(pieces.join(""), quoted.join("")) is :absent) == is_cut
}

test "anything else in brackets is a word" {
  (text, quoted) =
    each(("3 (a)", "a"), ("fee(s)", "s"), ("3(A)", "A"), ("3(ii)", "ii"), ("3(b)(i)", "i"))
  expect look(text, quoted) is :once(_)
}

expect look("(a) and clause 1(a)", "(a)") == :ambiguous
