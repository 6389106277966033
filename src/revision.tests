import ./source { Rejection }

const market = """
  Fees are in clause 3.

  1. Stalls open at 8 am.
  2. Traders pay under clause 3, from the time in clause 1.
  3. The fee is £3.
  4. No dogs.
  """

fn amend(text: Str) -> Revision { apply(proposal.parse(market), amendment.parse(text)) }

fn openings(revised: Revision) -> List<Text> {
  revised.proposal.clauses.map(clause => clause.opening)
}

fn old_numbers(revised: Revision) -> List<Int?> {
  revised.proposal.addresses().map(address => revised.old_addresses.get(address)?.clause)
}

test "references follow a clause that moves, even in the heading" {
  revised = amend("Move clause 3 to the start. Strike clause 4")
  expect revised.proposal.heading == ["Fees are in clause 1."]
  expect openings(revised) == [
    "The fee is £3.",
    "Stalls open at 8 am.",
    "Traders pay under clause 1, from the time in clause 2.",
  ]
  expect old_numbers(revised) == [3, 1, 2]
}

test "new words use the numbers in force, and labels for new clauses" {
  revised = amend("""
    Insert clause 0A at the start: "Clause 4 is not for guide dogs."
    Reword clause 4: "No dogs, but see clause 0A."
    In clause 2, replace "clause 3" with "clauses 3 and 4"
    """)
  expect openings(revised) == [
    "Clause 5 is not for guide dogs.",
    "Stalls open at 8 am.",
    "Traders pay under clauses 4 and 5, from the time in clause 2.",
    "The fee is £3.",
    "No dogs, but see clause 1.",
  ]
  expect old_numbers(revised) == [none, 1, 2, 3, 4]
}

test "a clause can be struck only along with the references to it" {
  expect amend("\nStrike clause 1") fails Rejection {
    line: 2,
    message: "clause 2 refers to clause 1, which this strikes",
  }

  expect amend("Strike clause 2\nStrike clause 3") fails Rejection {
    line: 2,
    message: "the heading refers to clause 3, which this strikes",
  }

  mend = each("Strike clause 2", `In clause 2, replace "the time in clause 1" with "dawn"`)
  expect not old_numbers(amend("Strike clause 1. {mend}")).has(1)
}

test "rejects instructions that clash, or that leave a clause unusable" {
  second = each(
    `Insert clause 4A at the end: "b"`,
    `Reword clause 4: "a". Reword clause 4: "b"`,
    `Reword clause 4: "a". In clause 4, replace "dogs" with "b"`,
    `Reword clause 4: "a". Strike clause 4`,
    `In clause 4, replace "No dogs." with " "`,
    `In clause 4, replace "cats" with "dogs"`,
    `In clause 2, replace "clause" with "rule"`,
    `In clause 1, replace "at" with "clause"`,
    `Reword clause 4: "See clause 5."`,
    `Insert at the end: "See clause 4B."`,
    `Insert at the end: "See clauses 1 through 3."`,
    `Reword clause 4: "See clauses 3 to 1."`,
    `In clause 4, replace "dogs" with "clauses 1 to 5"`,
    `Insert at the end: "See clauses 4A to 3."`,
  )

  expect amend("Insert clause 4A at the end: \"a\"\n{second}") fails Rejection { line: 2, .. }
}
