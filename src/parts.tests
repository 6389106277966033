// Amends a proposal whose clauses have lettered parts.
import ./helpers { combined, history_of, lettered_market }
import ./history { History }
import ./report
import ./source { Rejection }

// Returns the lines that are printed, with single spaces.
fn printed(past: History, section: report.Section) -> List<Text> {
  report.write(past, section).lines().map(line => line.words().list().join(" "))
}

// Expects the second line to be rejected with this message.
fn expect_refused(first: Str, second: Str, message: Str) {
  expect history_of(lettered_market, ["{first}\n{second}"]) fails Rejection { line: 2, message }
}

test "a moved clause takes its parts along, and references follow them" {
  past = history_of(lettered_market, ["Move clause 2 to the start"])
  expect printed(past, :amendment) == ["Move clause 2 to the start"]
  expect printed(past, :text) == [
    "Fees are in clause 1(b).",
    "",
    "1. A trader must:",
    "(a) hold a permit;",
    "(b) pay £5 a day; and",
    "(c) leave by 7 pm.",
    "2. Stalls open at 8 am.",
    "3. The clerk may:",
    "(a) warn under clause 1(c)(i);",
    "(b) close a stall.",
  ]
}

test "a struck clause takes its parts along, and each has a row in the table" {
  past = history_of(lettered_market, ["Strike clause 3. Strike clause 1"])
  expect printed(past, :amendment) == ["Strike clause 1", "Strike clause 3"]
  expect printed(past, :numbers).join(", ")
    == "Old New, 1 struck, 2 1, 2(a) 1(a), 2(b) 1(b), 2(c) 1(c), 3 struck, 3(a) struck, 3(b) struck"
}

test "a clause can't be struck while one of its parts is cited" {
  expect history_of(lettered_market, ["Strike clause 3\nStrike clause 2"]) fails Rejection {
    line: 2,
    message: "the heading refers to clause 2(b), which this strikes",
  }
}

test "new words can't cite a part that isn't there" {
  cited = each("1(a)", "2(d)", "3A(a)")
  expect history_of(lettered_market, [
    "\nInsert clause 3A at the end: \"See clause {cited}.\"",
  ]) fails Rejection {
    line: 2,
    message: "the new clause refers to clause {cited}, which doesn't exist",
  }
}

test "a change is listed under the part that it's in, however the instruction named it" {
  expect combined(lettered_market, [
    "Move clause 2 to the start",
    "In clause {each("1", "1(b)")}, replace \"day\" with \"week\"",
    `Reword clause 3(b): "fine under clause 1(a)."`,
  ])
    == [
      "Move clause 2 to the start",
      `In clause 2(b), replace "day;" with "week;"`,
      `Reword clause 3(b): "fine under clause 2(a)."`,
    ]
}

test "a quotation needs just one match in what's searched, and can't cross into a part" {
  expect combined(lettered_market, [`In clause 2(a), replace "a" with "any"`])
    == [`In clause 2(a), replace "a" with "any"`]

  (name, quoted, problem) = each(
    ("2", "a", "is in this clause more than once; quote more words"),
    ("2", "must: hold", "isn't in this clause"),
    ("2", "(b)", "isn't in this clause"),
    ("2(b)", "permit", "isn't in this clause"),
  )
  expect_refused("", "In clause {name}, replace \"{quoted}\" with \"x\"", "\"{quoted}\" {problem}")
}

test "an opening is reworded apart from its parts" {
  opening = `Reword the opening of clause 3: "An inspector can:"`
  in_part = `In clause 3, replace "warn" with "fine"`
  expect combined(lettered_market, ["{opening} {in_part}"])
    == [opening, `In clause 3(a), replace "warn" with "fine"`]
  expect combined(lettered_market, [`Reword the opening of clause 1: "Go."`])
    == [`Reword clause 1: "Go."`]
}

test "rejects changes of words that clash, or that leave nothing" {
  (first, second, message) = each(
    (
      "",
      `Reword clause 2: "x"`,
      `clause 2 has parts, so reword "the opening of clause 2" or a part`,
    ),
    ("", `Reword clause 2(d): "x"`, "there is no clause 2(d): clause 2 has 3 parts"),
    ("", `In clause 3, replace "The clerk may:" with ""`, "clause 3 would have no opening"),
    (
      "",
      `In clause 2, replace "hold a permit;" with ""`,
      "clause 2(a) would have no words; strike it",
    ),
    ("Strike clause 3", `Reword clause 3(a): "x"`, "this amendment also strikes clause 3(a)"),
    (
      `In clause 2, replace "hold" with "x"`,
      `Reword clause 2(a): "x"`,
      "another instruction also changes clause 2(a)'s words",
    ),
    (
      `In clause 2, replace "hold a" with "x"`,
      `In clause 2(a), replace "a permit" with "x"`,
      `"a permit" overlaps other words that this amendment replaces`,
    ),
  )

  expect_refused(first, second, message)
}

// Returns the rows of the table for the parts that were in clause 2, and the new ones.
fn rows(amendment_text: Str) -> Text {
  lines = printed(history_of(lettered_market, [amendment_text]), :numbers)
  lines.filter(line => line.starts_with("2(") or line.starts_with("inserted")).join(", ")
}

test "parts that are sent to one gap land in the order of their places, and then as written" {
  expect rows("""
    Insert at the end of clause 2: "last"
    Insert before clause 2(a): "third"
    Insert at the start of clause 2: "first"
    Move clause 2(c) to the start of clause 2
    Move clause 2 to the start
    Strike clause 2(a)
    Insert after clause 2(a): "fourth"
    """)
    == "2(a) struck, 2(b) 1(e), 2(c) 1(b), inserted 1(a), inserted 1(c), inserted 1(d), inserted 1(f)"
}

test "a reference follows its part to another clause, and so does one to a label" {
  past = history_of(lettered_market, [
    """
      Move clause 2(b) to the end of clause 1
      Insert clause 1A after clause 1: "Under clauses 2(c) and 1B:"
      Insert clause 1B at the end of clause 1A: "wait."
      Strike clause 3
      """,
  ])
  expect printed(past, :text).join(" ")
    == "Fees are in clause 1(a).  1. Stalls open at 8 am. (a) pay £5 a day; and "
      + "2. Under clauses 3(b) and 2(a): (a) wait. "
      + "3. A trader must: (a) hold a permit; (b) leave by 7 pm."
  expect printed(past, :amendment) == [
    "Move clause 2(b) to the start of clause 1",
    `Insert clause 1A after clause 1: "Under clauses 2(c) and 1B:"`,
    `Insert clause 1B at the start of clause 1A: "wait."`,
    "Strike clause 3",
  ]
}

test "a part that's moved out of a struck clause lasts, and its words may change" {
  rescue = "Strike clause 3. Move clause 3(b) after clause 2(a)"
  expect combined(lettered_market, [
    "{rescue}. In clause {each("3", "3(b)")}, replace \"close\" with \"shut\"",
  ])
    == [
      "Move clause 3(b) after clause 2(a)",
      `In clause 3(b), replace "close" with "shut"`,
      "Strike clause 3",
    ]
}

test "a part is listed as struck unless its own clause is" {
  expect combined(lettered_market, [
    "Strike clause 3(a)",
    "Move clause 2(a) to the end of clause 3",
    "Strike clause 3",
  ]) == ["Strike clause 2(a)", "Strike clause 3"]
}

test "a part that's only relettered isn't listed" {
  expect combined(lettered_market, ["Strike clause 2(a)", `Insert after clause 2(a): "queue;"`])
    == ["Strike clause 2(a)", `Insert clause 2A after clause 2(b): "queue;"`]
}

test "a part that goes and comes back isn't listed, wherever its clause went meanwhile" {
  (away, now_at) = each(("to the end of clause 2", "1(c)"), ("before clause 3(a)", "3(a)"))
  expect combined(lettered_market, [
    "Move clause 2(a) {away}",
    "Move clause 2 to the start",
    "Move clause {now_at} to the start of clause 1",
  ]) == ["Move clause 2 to the start"]
}

test "rejects a place that's unclear, gone or of the wrong kind, and two fates for one part" {
  (first, second) = each(
    ("", "Move clause 2(a) {each("to the end", "after clause 1")}"),
    ("", "Move clause 1 {each("to the end of clause 2", "after clause 2(a)")}"),
    ("", "Move clause 2(a) {each("after clause 1(a)", "to the end of clause 4")}"),
    ("", "Move clause 2(a) to the end of clause 1A"),
    (`Insert clause 1A after clause 2(a): "x"`, "Move clause 2(b) to the end of clause 1A"),
    (`Insert clause 1A after clause 2(a): "x"`, `Insert clause 1A at the end: "y"`),
    ("Move clause 2(a) to the end of clause 3", `Insert after clause 2(a): "x"`),
    ("Move clause 2(a) to the end of clause 3", "Strike clause 2(a)"),
    ("Strike clause 3", `Insert at the end of clause 3: "x"`),
    ("Strike clause 3", "Move clause {each("2(a)", "3(a)")} after clause 3(b)"),
    ("Strike clause 3", "Strike clause 3(a)"),
    ("Strike clause 3(a)", "Strike clause 3"),
    ("Strike clause 2(a)", `In clause 2, replace "permit" with "pass"`),
    ("", "Strike clause 2(c)"),
  )

  expect history_of(lettered_market, ["{first}\n{second}"]) fails Rejection { line: 2, .. }
}

test "an amendment may leave a clause with 26 parts, and no more" {
  filling = List.filled_by(23, at => "Insert at the end of clause 2: \"p{at}\"").join("\n")
  extra = each(`Insert after clause 2(a): "x"`, "Move clause 3(b) to the start of clause 2")
  expect history_of(lettered_market, [
    filling,
    "{extra}\nMove clause 2(z) before clause 2(y)",
  ]) fails Rejection { line: 1, message: "a clause can't have more than 26 parts" }

  expect combined(lettered_market, [filling, "{extra}. Strike clause 2(z)"]).size == 23
}

test "a new part can be cited in any way that the combined amendment can write with a label" {
  form = each(
    "See clause N(i).",
    "This clause N applies.",
    "See clause N's end.",
    "See clauses N, 1 and 3.",
  )
  past = history_of(lettered_market, [
    `Insert after clause 2(a): "queue;"`,
    "Reword clause 1: \"{form.replace("N", "2(b)")}\"",
  ])
  expect printed(past, :amendment) == [
    "Reword clause 1: \"{form.replace("N", "2A")}\"",
    `Insert clause 2A after clause 2(a): "queue;"`,
  ]
}

test "only a reference to a new part can't run into the next word" {
  form = each("Use clause N-based fees.", "See clauses N,1 and 3.", "See clause NThen go.")
  insertion = `Insert after clause 2(a): "queue;"`
  expect combined(lettered_market, [
    insertion,
    "Reword clause 1: \"{form.replace("N", "2(c)")}\"",
  ])[0] == "Reword clause 1: \"{form.replace("N", "2(b)")}\""
  expect combined(lettered_market, [
    insertion,
    "\nReword clause 1: \"{form.replace("N", "2(b)")}\"",
  ]) fails Rejection { line: 2, .. }
}

test "a bare letter can't continue a reference to a part's label" {
  expect_refused(
    `Insert clause 2A after clause 2(a): "queue;"`,
    `Reword clause 1: "See clause 2A or (c)."`,
    `"clause 2A or (c)" is unclear: list each part with its clause's number, as in "clauses 2(a) and 2(b)"`,
  )
}
