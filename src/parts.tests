// Amends a proposal whose clauses have lettered parts.
import ./amendment
import ./history { History }
import ./proposal
import ./report
import ./source { Rejection }

const market = """
  Fees are in clause 2(b).

  1. Stalls open at 8 am.
  2. A trader must:
     (a) hold a permit;
     (b) pay £5 a day; and
     (c) leave by 7 pm.
  3. The clerk may:
     (a) warn under clause 2(c)(i);
     (b) close a stall.
  """

fn history_of(amendments: [Str], original: Str = market) -> History {
  var past = History(proposal.parse(original))
  for text in amendments { past.amend(amendment.parse(text)) }
  past
}

// Returns the lines that are printed, with single spaces.
fn printed(past: History, section: report.Part) -> List<Text> {
  report.write(past, section).lines().map(line => line.words().list().join(" "))
}

fn combined(amendments: [Str]) -> List<Text> { printed(history_of(amendments), :amendment) }

// Expects the second line to be rejected with this message.
fn expect_refused(first: Str, second: Str, message: Str) {
  expect history_of(["{first}\n{second}"]) fails Rejection { line: 2, message }
}

test "a moved clause takes its parts along, and references follow them" {
  past = history_of(["Move clause 2 to the start"])
  expect printed(past, :amendment) == ["Move clause 2 to the start"]
  expect printed(past, :text) == [
    "Fees are in clause 1(b).",
    "",
    "1. A trader must:",
    "(a) hold a permit;",
    "(b) pay £5 a day; and",
    "(c) leave by 7 pm.",
    "2. Stalls open at 8 am.",
    "3. The clerk may:",
    "(a) warn under clause 1(c)(i);",
    "(b) close a stall.",
  ]
}

test "a struck clause takes its parts along, and each has a row in the table" {
  past = history_of(["Strike clause 3. Strike clause 1"])
  expect printed(past, :amendment) == ["Strike clause 1", "Strike clause 3"]
  expect printed(past, :numbers).join(", ")
    == "Old New, 1 struck, 2 1, 2(a) 1(a), 2(b) 1(b), 2(c) 1(c), 3 struck, 3(a) struck, 3(b) struck"
}

test "a clause can't be struck while one of its parts is cited" {
  expect history_of(["Strike clause 3\nStrike clause 2"]) fails Rejection {
    line: 2,
    message: "the heading refers to clause 2(b), which this strikes",
  }
}

test "new words can't cite a part that isn't there" {
  cited = each("1(a)", "2(d)", "3A(a)")
  expect history_of(["\nInsert clause 3A at the end: \"See clause {cited}.\""]) fails Rejection {
    line: 2,
    message: "the new clause refers to clause {cited}, which doesn't exist",
  }
}

test "a change is listed under the part that it's in, however the instruction named it" {
  expect combined([
    "Move clause 2 to the start",
    "In clause {each("1", "1(b)")}, replace \"day\" with \"week\"",
    `Reword clause 3(b): "fine under clause 1(a)."`,
  ])
    == [
      "Move clause 2 to the start",
      `In clause 2(b), replace "day;" with "week;"`,
      `Reword clause 3(b): "fine under clause 2(a)."`,
    ]
}

test "a quotation needs just one match in what's searched, and can't cross into a part" {
  expect combined([`In clause 2(a), replace "a" with "any"`])
    == [`In clause 2(a), replace "a" with "any"`]

  (name, quoted, problem) = each(
    ("2", "a", "is in this clause more than once; quote more words"),
    ("2", "must: hold", "isn't in this clause"),
    ("2", "(b)", "isn't in this clause"),
    ("2(b)", "permit", "isn't in this clause"),
  )
  expect_refused("", "In clause {name}, replace \"{quoted}\" with \"x\"", "\"{quoted}\" {problem}")
}

test "an opening is reworded apart from its parts" {
  opening = `Reword the opening of clause 3: "An inspector can:"`
  in_part = `In clause 3, replace "warn" with "fine"`
  expect combined(["{opening} {in_part}"])
    == [opening, `In clause 3(a), replace "warn" with "fine"`]
  expect combined([`Reword the opening of clause 1: "Go."`]) == [`Reword clause 1: "Go."`]
}

test "rejects changes of words that clash, or that leave nothing" {
  (first, second, message) = each(
    (
      "",
      `Reword clause 2: "x"`,
      `clause 2 has parts, so reword "the opening of clause 2" or a part`,
    ),
    ("", `Reword clause 2(d): "x"`, "there is no clause 2(d): clause 2 has 3 parts"),
    ("", `In clause 3, replace "The clerk may:" with ""`, "clause 3 would have no opening"),
    (
      "",
      `In clause 2, replace "hold a permit;" with ""`,
      "clause 2(a) would have no words; strike it",
    ),
    ("Strike clause 3", `Reword clause 3(a): "x"`, "this amendment also strikes clause 3(a)"),
    (
      `In clause 2, replace "hold" with "x"`,
      `Reword clause 2(a): "x"`,
      "another instruction also changes clause 2(a)'s words",
    ),
    (
      `In clause 2, replace "hold a" with "x"`,
      `In clause 2(a), replace "a permit" with "x"`,
      `"a permit" overlaps other words that this amendment replaces`,
    ),
  )

  expect_refused(first, second, message)
}
