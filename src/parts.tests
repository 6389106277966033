// Amends a proposal whose clauses have lettered parts.
import ./amendment
import ./history { History }
import ./proposal
import ./report
import ./source { Rejection }

const market = """
  Fees are in clause 2(b).

  1. Stalls open at 8 am.
  2. A trader must:
     (a) hold a permit;
     (b) pay £5 a day; and
     (c) leave by 7 pm.
  3. The clerk may:
     (a) warn under clause 2(c)(i);
     (b) close a stall.
  """

fn history_of(amendments: [Str], original: Str = market) -> History {
  var past = History(proposal.parse(original))
  for text in amendments { past.amend(amendment.parse(text)) }
  past
}

// Returns the lines that are printed, with single spaces.
fn printed(past: History, section: report.Part) -> List<Text> {
  report.write(past, section).lines().map(line => line.words().list().join(" "))
}

test "a moved clause takes its parts along, and references follow them" {
  past = history_of(["Move clause 2 to the start"])
  expect printed(past, :amendment) == ["Move clause 2 to the start"]
  expect printed(past, :text) == [
    "Fees are in clause 1(b).",
    "",
    "1. A trader must:",
    "(a) hold a permit;",
    "(b) pay £5 a day; and",
    "(c) leave by 7 pm.",
    "2. Stalls open at 8 am.",
    "3. The clerk may:",
    "(a) warn under clause 1(c)(i);",
    "(b) close a stall.",
  ]
}

test "a struck clause takes its parts along, and each has a row in the table" {
  past = history_of(["Strike clause 3. Strike clause 1"])
  expect printed(past, :amendment) == ["Strike clause 1", "Strike clause 3"]
  expect printed(past, :numbers).join(", ")
    == "Old New, 1 struck, 2 1, 2(a) 1(a), 2(b) 1(b), 2(c) 1(c), 3 struck, 3(a) struck, 3(b) struck"
}

test "a clause can't be struck while one of its parts is cited" {
  expect history_of(["Strike clause 3\nStrike clause 2"]) fails Rejection {
    line: 2,
    message: "the heading refers to clause 2(b), which this strikes",
  }
}

test "new words can't cite a part that isn't there" {
  cited = each("1(a)", "2(d)", "3A(a)")
  expect history_of(["\nInsert clause 3A at the end: \"See clause {cited}.\""]) fails Rejection {
    line: 2,
    message: "the new clause refers to clause {cited}, which doesn't exist",
  }
}
