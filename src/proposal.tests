fn Proposal.openings(self) -> List<Text> { @clauses.map(clause => clause.opening) }

test "reads a heading and clauses, however they're wrapped" {
  proposal =
    parse("Market\n Street\n\n7.1.2027\n1. Stalls  open\n   at 8.\n\n   Daily.\r\n2.\n\tFees.")
  expect proposal.heading == ["Market Street", "7.1.2027"]
  expect proposal.openings() == ["Stalls open at 8. Daily.", "Fees."]
  expect proposal.text() == "Market Street\n\n7.1.2027\n\n1. Stalls open at 8. Daily.\n2. Fees.\n"
}

test "an indented number is part of its clause" {
  expect parse("1. Open until\n   2027. Pay\n   2.50 a day.").openings()
    == ["Open until 2027. Pay 2.50 a day."]
}

test "a proposal may have no heading, but needs a clause" {
  expect parse("1. Fees.\n").text() == "1. Fees.\n"
  expect parse(each("Market\n", "")) fails Rejection { line: 1, .. }
}

test "rejects a second line that would make the numbering unclear" {
  second =
    each("3. Gap", "1. Again", "02. Zero", "2) Bracket", "2.1 Sub", "  1.1 Sub", "Loose", "2.")
  expect parse("1. Fees.\n{second}\n") fails Rejection { line: 2, .. }
}

test "rejects a first clause that's indented or isn't clause 1" {
  expect parse("Market\n{each(" 1. Fees.", "2. Fees.", "1.1 Fees.")}") fails Rejection {
    line: 2,
    ..,
  }
}

test "rejects a reference that can't be followed" {
  reference = each(
    "clause 3",
    "clause 0",
    "clause 02",
    "clause 1.1",
    "clause 1A",
    "clause 1 to 2",
    "clauses 0 to 2",
    "clauses 1 to 3",
    "clauses 1 to 1A",
    "clauses 1 to 02",
    "clauses 1 to 1",
    "clauses 2 to 1",
  )
  expect parse("1. Fees.\n2. See\n  {reference}.") fails Rejection { line: 2, .. }
  expect parse("See {reference}\n1. Fees.\n2. Hours.") fails Rejection { line: 1, .. }
}

table Row  | text: Str {
  title    | "Market"
  blank    | ""
  indented | "  more"
  year     | "  2027. So"
  first    | "1. a"
  second   | "2.b"
  bare     | "1."
  part_a   | "  (a) (b) c"
  part_b   | " (b)"
}

test "whatever is read is written so that it reads back the same" (rows: List<Row>) {
  proposal = parse(rows.map(row => row.text).join("\n")) catch _ { return }
  expect parse(proposal.text()) == proposal
}

test "a heading may be dated the first of the month" {
  expect parse("Market\n\n1.2.2027\n\n1. Fees.").heading == ["Market", "1.2.2027"]
}

test "any date is part of the heading, but no sub-clause of clause 1 is" {
  date = "{each(1..=31)}.{each("1", "02", "12")}.2027{each("", ", second draft")}"
  expect parse("{date}\n1. Fees.").heading == [date]

  for number in ["1.1", "1.1.1", "1.12.20"] {
    expect parse("{number} Fees.") fails Rejection { line: 1, .. }
  }
}

test "however clauses are indented, each is kept or the first that's indented is refused" {
  gap = each(" ", "", "\t", "\n  ")
  var text = "Market\n", first_indented: Int? = none
  for index, wording in ["Hours.", "Fees.", "Dogs."] {
    indent = each("", " ", "    ", "\t", "\u{a0}")
    text.add(each("", "\n"))
    if indent != "" and first_indented is none { first_indented = text.count("\n") + 1 }
    text.add("{indent}{index + 1}.{gap}{wording}\n")
  }

  if first_indented is some(line) {
    expect parse(text) fails Rejection { line, .. }
  } else {
    expect parse(text).openings() == ["Hours.", "Fees.", "Dogs."]
  }
}

test "a further line may start with any number but the next clause's and a point" {
  start = each("1.", "2.", "4.", "30.", "13.", "3", "3,", "3.50", "3.1.2027")
  expect parse("1. Hours.\n2. Pay\n  {start} Then go.").openings()
    == ["Hours.", "Pay {start} Then go."]
}

test "however clauses are numbered, each is kept or the file is refused at its first line" {
  (first, second) = each(("1", "2"), ("a", "b"), ("I", "II"), ("", ""))
  form = each("N.", "N)", "(N)", "N:", "N", "N -", "§N.", "Clause N.", "Article N.")
  heading = each("", "\n", "Market\n\n", "Market\n\nSee clause 2\n\n")
  text = "{heading}{form.replace("N", first)} Hours.\n{form.replace("N", second)} Fees.\n"
  if form == "N." and first == "1" {
    expect parse(text).openings() == ["Hours.", "Fees."]
  } else {
    expect parse(text) fails Rejection { line: 1, .. }
  }
}

test "an indented letter begins a part, which takes the lines after it" {
  proposal =
    parse("1. Pay\n at once:\n (a)cash\n\n  or card;\n\t(b)\n\t  (ii) on (c) time\n2. (a) Go")
  expect proposal.clauses == [
    Clause { opening: "Pay at once:", parts: ["cash or card;", "(ii) on (c) time"] },
    Clause { opening: "(a) Go" },
  ]

  expect proposal.text()
    == "1. Pay at once:\n   (a) cash or card;\n   (b) (ii) on (c) time\n2. (a) Go\n"
}

test "other brackets, and letters in the heading, are just words" {
  start = each("(A)", "(aa)", "(1)", "( a)", "(é)", "a)", "[a]")
  expect parse("Market\n  (a) Street\n1. Pay\n  {start} now")
    == Proposal { heading: ["Market (a) Street"], clauses: [Clause { opening: "Pay {start} now" }] }
}

test "rejects a part that's out of turn, empty or at the margin, and an empty opening" {
  third = each("  (a) Again", "  (c) Gap", "  (i) Sub", "  (b)", "(b) Margin", "2.\n  (a) Bare")
  expect parse("1. Pay:\n  (a) cash\n{third}\n") fails Rejection { line: 3, .. }
  expect parse("1. (a) Pay\n  (b) Go") fails Rejection { line: 2, .. }
}

test "a clause may have 26 parts, and no more" {
  text = "1. Pay:\n" + List.filled_by(26, at => "   {lettering.letter(at + 1)} x\n").join("")
  expect parse(text).text() == text
  expect parse("{text}   {each("(a)", "(z)")} x") fails Rejection { line: 28, .. }
}

test "rejects a reference to a part that isn't there, at the line of the part that has it" {
  expect parse(
    "1. Pay:\n  (a) under clause {each("1(b)", "2(a)")}\n2. Go (a) now"
  ) fails Rejection { line: 2, .. }
}

// White space, and the column that it reaches.
fn each_indent() -> (Str, Int) {
  each(
    (" ", 1),
    ("\u{a0}\u{a0}", 2),
    ("   ", 3),
    ("\t", 8),
    ("   \t", 8),
    ("        ", 8),
    ("\t ", 9),
    ("        \t", 16),
  )
}

test "a part takes just the lines that are indented past its own bracket, and others are refused" {
  ((part_indent, bracket), (indent, column)) = (each_indent(), each_indent())
  before = "1. Pay\n at once:\n  (a) cash\n{part_indent}(b) by\n\t\t\tbank\n{each("", "\t\t\t\n")}"
  text = "{before}{indent}card\n{each("", " (c) later", "2. Go\n home")}"
  if column > bracket {
    expect parse(text).clauses[0].parts[1] == "by bank card"
  } else {
    expect parse(text) fails Rejection { line: before.count("\n") + 1, .. }
  }
}
