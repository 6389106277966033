test "reads a heading and clauses, however they're wrapped" {
  proposal =
    parse("Market\n Street\n\n7.1.2027\n1. Stalls  open\n   at 8.\n\n   Daily.\r\n2.\n\tFees.")
  expect proposal.heading == ["Market Street", "7.1.2027"]
  expect proposal.clauses == ["Stalls open at 8. Daily.", "Fees."]
  expect proposal.text() == "Market Street\n\n7.1.2027\n\n1. Stalls open at 8. Daily.\n2. Fees.\n"
}

test "an indented number is part of its clause" {
  expect parse("1. Open until\n   2027. Pay\n   2.50 a day.").clauses
    == ["Open until 2027. Pay 2.50 a day."]
}

test "a proposal may have no heading, but needs a clause" {
  expect parse("1. Fees.\n").text() == "1. Fees.\n"
  expect parse(each("Market\n", "")) fails Rejection { line: 1, .. }
}

test "rejects a second line that would make the numbering unclear" {
  second =
    each("3. Gap", "1. Again", "02. Zero", "2) Bracket", "2.1 Sub", "  1.1 Sub", "Loose", "2.")
  expect parse("1. Fees.\n{second}\n") fails Rejection { line: 2, .. }
}

test "rejects a first clause that's indented or isn't clause 1" {
  expect parse("Market\n{each(" 1. Fees.", "2. Fees.", "1.1 Fees.")}") fails Rejection {
    line: 2,
    ..,
  }
}

test "rejects a reference that can't be followed" {
  reference = each("clause 3", "clause 0", "clause 02", "clause 1.1", "clause 1A", "clauses 1 to 2")
  expect parse("1. Fees.\n2. See\n  {reference}.") fails Rejection { line: 2, .. }
  expect parse("See {reference}\n1. Fees.\n2. Hours.") fails Rejection { line: 1, .. }
}

table Row  | text: Str {
  title    | "Market"
  blank    | ""
  indented | "  more"
  year     | "  2027. So"
  first    | "1. a"
  second   | "2.b"
  bare     | "1."
}

test "whatever is read is written so that it reads back the same" (rows: List<Row>) {
  proposal = parse(rows.map(row => row.text).join("\n")) catch _ { return }
  expect parse(proposal.text()) == proposal
}

test "a heading may be dated the first of the month" {
  expect parse("Market\n\n1.2.2027\n\n1. Fees.").heading == ["Market", "1.2.2027"]
}

test "any date is part of the heading, but no sub-clause of clause 1 is" {
  date = "{each(1..=31)}.{each("1", "02", "12")}.2027{each("", ", second draft")}"
  expect parse("{date}\n1. Fees.").heading == [date]

  for number in ["1.1", "1.1.1", "1.12.20"] {
    expect parse("{number} Fees.") fails Rejection { line: 1, .. }
  }
}

test "however clauses are indented, each is kept or the first that's indented is refused" {
  gap = each(" ", "", "\t", "\n  ")
  var text = "Market\n", first_indented: Int? = none
  for index, wording in ["Hours.", "Fees.", "Dogs."] {
    indent = each("", " ", "    ", "\t", "\u{a0}")
    text.add(each("", "\n"))
    if indent != "" and first_indented is none { first_indented = text.count("\n") + 1 }
    text.add("{indent}{index + 1}.{gap}{wording}\n")
  }

  if first_indented is some(line) {
    expect parse(text) fails Rejection { line, .. }
  } else {
    expect parse(text).clauses == ["Hours.", "Fees.", "Dogs."]
  }
}

test "a further line may start with any number but the next clause's and a point" {
  start = each("1.", "2.", "4.", "30.", "13.", "3", "3,", "3.50", "3.1.2027")
  expect parse("1. Hours.\n2. Pay\n  {start} Then go.").clauses
    == ["Hours.", "Pay {start} Then go."]
}

test "however clauses are numbered, each is kept or the file is refused at its first line" {
  (first, second) = each(("1", "2"), ("a", "b"), ("I", "II"), ("", ""))
  form = each("N.", "N)", "(N)", "N:", "N", "N -", "§N.", "Clause N.", "Article N.")
  heading = each("", "\n", "Market\n\n", "Market\n\nSee clause 2\n\n")
  text = "{heading}{form.replace("N", first)} Hours.\n{form.replace("N", second)} Fees.\n"
  if form == "N." and first == "1" {
    expect parse(text).clauses == ["Hours.", "Fees."]
  } else {
    expect parse(text) fails Rejection { line: 1, .. }
  }
}
