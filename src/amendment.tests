import unicode

fn actions(text: Str) -> List<Action> { parse(text).map(instruction => instruction.action) }

fn at(clause: Int, part: Part = 0) -> Address { Address { clause, part } }

const every_form = """
  Insert clause 2A after clause 2: "Dogs are welcome."
  Insert before clause 1: "A"
  Insert at the end: "Z"
  Move clause 4 to the start
  Strike clause 3
  Reword clause 5: "Closed."
  In clause 1, replace "8 am" with ""
  Reword clause 5(a): "Open."
  Reword the opening of clause 5: "Stalls are:"
  In clause 1(z), replace "a" with "b"
  Insert clause 2B at the start of clause 2A: "if quiet;"
  Insert before clause 1(b): "c"
  Move clause 4(c) to the end of clause 3
  Strike clause 3(a)
  """

test "reads and writes every form of instruction" {
  expected: List<Action> = [
    :insert("2A", :after(at(2)), "Dogs are welcome."),
    :insert(none, :before(at(1)), "A"),
    :insert(none, :end, "Z"),
    :move(at(4), :start),
    :strike(at(3)),
    :reword(at(5), "Closed."),
    :replace(at(1), "8 am", ""),
    :reword(at(5, 1), "Open."),
    :reword_opening(5, "Stalls are:"),
    :replace(at(1, 26), "a", "b"),
    :insert("2B", :start_of(:labeled("2A")), "if quiet;"),
    :insert(none, :before(at(1, 2)), "c"),
    :move(at(4, 3), :end_of(:numbered(3))),
    :strike(at(3, 1)),
  ]

  expect actions(every_form) == expected
  expect write(expected) == "{every_form}\n"
}

test "allows comments, any case, full stops, curly quotes and wrapped lines" {
  text = "# Second reading\nSTRIKE Clause 3.\n\nin clause 1 replace “the \"#1\"\n  fee” with\n \"b\". # x"
  expect parse(text) == [
    Instruction { line: 2, action: :strike(at(3)) },
    Instruction { line: 4, action: :replace(at(1), "the \"#1\" fee", "b") },
  ]
  expect parse("# Nothing yet").is_empty()
}

test "rejects a malformed instruction, with its line" {
  bad = each(
    "Delete clause 1",
    "Strike clause 2A",
    "Strike clause 2.1",
    "Strike clause -1",
    "Strike clause 99999999999999999999",
    "Strike clause 1 and 2",
    "Strike clause 2 (b)",
    "Move clause 1(a) to the end of clause 2(b)",
    "Move clause 1(a) after clause 2A",
    "Move clause 1",
    "Move clause 1 to the middle",
    "Insert clause 3 at the end: \"a\"",
    "Insert clause A at the end: \"a\"",
    "Insert clause 2a at the end: \"a\"",
    "Insert at the end: \" \"",
    "Reword clause 1: a",
    "Reword clause 1 (a): \"a\"",
    "Reword clause 1(A): \"a\"",
    "Reword clause 1(a)(i): \"a\"",
    "Reword the opening of clause 1(a): \"a\"",
    "Reword clause 1: \"a\n\nb",
    "Reword clause 1: \"a\\n\"",
    "In clause 1, replace \"\" with \"a\"",
  )

  expect parse("Strike clause 9\n{bad}") fails Rejection { line: 2, .. }
}

test "any words are written so that they read back the same" (text: Text) {
  action = Action.replace(at(1), words.tidy("\"“\\” {text}"), words.tidy(text))
  expect actions(write([action])) == [action]
}

test "a quotation with the wrong closing quote doesn't swallow the next instructions" {
  expect parse("Reword clause 1: “A\"\nStrike clause 2\nReword clause 3: “B”") fails Rejection {
    line: 1,
    ..,
  }
}

test "an unescaped quote doesn't turn the rest of the words into a comment" {
  expect parse(`Reword clause 1: "Stall "#4" is shut."`) fails Rejection { line: 1, .. }
}

test "an amendment is rejected if any one quote is missing or of the wrong kind" {
  var text = ""
  for lead in ["Reword clause 1: ", "\nIn clause 2, replace ", " with ", ". Insert at the end: "] {
    text.add(lead + each(`"a"`, "“a”", `"#4"`))
  }

  expect parse(text).size == 3

  for (offset, c) in unicode.char_indices(text) {
    if c is not '"' | '“' | '”' { continue }

    for slip in ["", "\"", "“", "”"] {
      damaged = "{text[..offset]}{slip}{text[offset + c.utf8_size()..]}"
      if damaged != text { expect parse(damaged) fails Rejection { .. } }
    }
  }
}

test "curly quotes nest, whether or not the inner one is escaped" {
  expect actions(each(`Reword clause 1: “the “fee” is”`, `Reword clause 1: “the “fee\” is”`))
    == [:reword(at(1), "the “fee” is")]
}

test "an unfinished instruction is blamed, and not a line after it" {
  expect parse("Move clause 2\n\n# Fees\nStrike clause 3\n") fails Rejection { line: 1, .. }
}

test "an instruction that's cut short after any word is reported on its own line" {
  for sentence in every_form.lines() {
    for offset, byte in sentence.bytes {
      // "To the end" is whole without "of clause 3".
      if byte == ' ' and sentence[offset..] != " of clause 3" {
        expect parse("\n{sentence[..offset]}\n\nStrike clause 9\n") fails Rejection { line: 2, .. }
      }
    }
  }
}
