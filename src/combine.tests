import ./helpers { combined, history_of, old_numbers }

const market = """
  1. Stalls open at 8 am.
  2. Traders pay under clause 3.
  3. The fee is £5.
  4. No dogs.
  """

test "addresses are resolved to the original's numbers" {
  expect combined(market, ["Strike clause 1", "Strike clause 3"])
    == ["Strike clause 1", "Strike clause 4"]
}

test "a reference that only followed its clause isn't a change" {
  expect combined(market, ["Move clause 3 to the start", "Move clause 1 to the end"])
    == ["Move clause 3 after clause 4"]
}

test "a new clause is inserted once, with its last words and in its last place" {
  expect combined(market, [
    `Insert at the start: "Clause 4 is not for cats."`,
    `In clause 1, replace "cats" with "guide dogs". Move clause 1 to the end`,
    `Reword clause 4: "See clause 5."`,
  ])
    == [
      `Reword clause 4: "See clause 4A."`,
      `Insert clause 4A after clause 4: "Clause 4 is not for guide dogs."`,
    ]
}

test "successive edits become one, which quotes the original's words and numbers" {
  expect combined(market, [
    `Insert at the start: "Welcome." In clause 3, replace "£5" with "£6"`,
    `In clause 4, replace "£6" with "£7". In clause 3, replace "clause 4" with "clause 2"`,
    "Strike clause 1",
  ])
    == [
      `In clause 2, replace "clause 3." with "clause 1."`,
      `In clause 3, replace "£5." with "£7."`,
    ]
}

test "changes that were undone cancel out" {
  (change, undoing) = each(
    (`Insert at the start: "Welcome."`, "Strike clause 1"),
    ("Move clause 3 to the start", "Move clause 1 before clause 4"),
    ("Move clause 1 after clause 2", "Move clause 1 after clause 2"),
    (`Reword clause 3: "The fee is £6."`, `In clause 3, replace "6" with "5"`),
    ("Strike clause 2", `Insert after clause 1: "Traders pay under clause 2."`),
    (
      "Strike clause 2. Strike clause 3",
      `Insert after clause 1: "Traders pay under clause 1B."`
        + `Insert clause 1B after clause 1: "The fee is £5."`,
    ),
  )

  expect combined(market, [change, undoing]) == ["# No changes."]

  lasting = `In clause 1, replace "Stalls" with "Shops"`
  expect combined(market, [lasting, change, undoing]) == [lasting]
}

test "nothing is reported if the text comes back to the original by a roundabout way" {
  expect combined(market, [
    `Reword clause 3: "No dogs." Strike clause 4`,
    `Insert clause 2A after clause 2: "The fee is £5." In clause 2, replace "3" with "2A"`,
  ]) == ["# No changes."]
}

test "a clause that's put back is the same clause from then on" {
  expect combined(market, ["Strike clause 4", `Insert at the start: "No dogs."`])
    == ["Move clause 4 to the start"]

  (reword, strike) = (`Reword clause 4: "No cats."`, "Strike clause 4")
  (dogs, cats) = (`Insert at the end: "No dogs."`, `Insert at the end: "No cats."`)
  expect combined(market, [reword, strike, dogs]) == ["# No changes."]
  expect combined(market, each([strike, dogs, reword], [reword, strike, cats]))
    == [`In clause 4, replace "dogs." with "cats."`]
}

test "the same words about another clause make another clause" {
  expect combined(market, [
    "Strike clause 2",
    `Insert after clause 1: "Traders pay under clause 3."`,
  ]) == [`Insert clause 1A after clause 1: "Traders pay under clause 4."`, "Strike clause 2"]
}

test "of two struck clauses that are alike, the one in that place is put back" {
  (place, still_struck) = each(("start", 3), ("end", 1))
  expect combined("1. Reserved.\n2. No dogs.\n3. Reserved.", [
    "Strike clause 1. Strike clause 3",
    "Insert at the {place}: \"Reserved.\"",
  ]) == ["Strike clause {still_struck}"]
}

test "struck clauses that are alike keep their order when they're put back elsewhere" {
  past = history_of("1. Reserved.\n2. Reserved.\n3. A.\n4. B.\n5. C.", [
    "Strike clause 1. Strike clause 2",
    `Insert at the end: "Reserved." Insert at the end: "Reserved."`,
  ])
  expect old_numbers(past) == [3, 4, 5, 1, 2]
}

test "struck clauses that are alike keep their order when one is put back and one stands in" {
  lasting = `In clause 1, replace "A" with "C"`
  side = each("after", "before")
  expect combined("1. A stall\n2. Reserved.\n3. Reserved.\n4. B.", [
    `Strike clause 2. Strike clause 3. Insert after clause 1: "Soon."`,
    "{lasting} Reword clause 2: \"Reserved.\" Insert {side} clause 2: \"Reserved.\"",
  ]) == [lasting]
}

test "a clause that cited a new one is put back only if it cites a new one again" {
  (cited, origin) = each((4, some(1)), (3, none))
  past = history_of(market, [
    `Insert clause 4A at the end: "No cats." Reword clause 1: "See clause 4A."`,
    "Strike clause 1",
    "Insert at the start: \"See clause {cited}.\"",
  ])

  expect old_numbers(past)[0] == origin
}

test "labels start again from A after each clause that stays" {
  expect combined(market, [
    `Insert at the start: "a" Insert at the start: "b" Insert at the end: "c"`,
  ])
    == [
      `Insert clause 0A at the start: "a"`,
      `Insert clause 0B at the start: "b"`,
      `Insert clause 4A after clause 4: "c"`,
    ]
}

test "a move that was undone isn't blamed for a later one" {
  expect combined(market, [
    "Move clause 4 to the start",
    "Move clause 1 to the end",
    "Move clause 3 to the end",
  ]) == ["Move clause 3 after clause 4"]
}

test "clauses that went and came back aren't blamed for a move that lasts" {
  (change, undoing) = each(
    (
      "Strike clause 1. Strike clause 2",
      `Insert at the start: "Traders pay under clause 0B."`
        + `Insert clause 0B at the start: "The fee is £5."`,
    ),
    (
      "Move clause 1 to the end. Move clause 2 to the end",
      "Move clause 3 to the start. Move clause 4 to the start",
    ),
  )

  lasting = "Move clause 1 after clause 3"
  expect combined(market, [lasting, change, undoing]) == [lasting]
}

test "a swap that was undone by moving the other clause isn't blamed for a later move" {
  (lasting, swap) = (`Reword clause 4: "No cats allowed here."`, "Move clause 2 after clause 3")
  later = each("Move clause 1 after clause 2", "Move clause 4 after clause 2")
  expect combined(market, [lasting, swap, swap, later]) == combined(market, [lasting, later])
}

test "the final check refuses an amendment with other words, other numbers or a mistake" {
  past = history_of(market, ["Strike clause 1"])
  expect is_equivalent("Strike clause 1", past)

  extra = each(
    `Reword clause 4: "No cats."`,
    "Move clause 4 to the start",
    `Strike clause 4. Insert at the end: "No dogs."`,
    "Strike clause 9",
  )
  expect not is_equivalent("Strike clause 1. {extra}", past)
}

test "a moved clause that's struck and put back is still the one that moved" {
  lasting = [
    "Move clause 1 after clause 2",
    "Move clause 3 to the start",
    "Move clause 2 to the start",
  ]

  undone = ["Strike clause 3", `Insert after clause 2: "Stalls open at 8 am."`]
  expect combined(market, lasting) == ["Move clause 1 after clause 3"]
  expect combined(market, lasting[..] + undone) == ["Move clause 1 after clause 3"]
}

test "moves that went round in a circle aren't blamed for a later one" {
  var past = history_of("1. A.\n2. B.\n3. C.\n4. D.\n5. E.", ["Move clause 3 to the start"])
  for _ in 0..3 { past.amend(amendment.parse("Move clause 3 to the end")) }
  past.amend(amendment.parse("Move clause 1 after clause 2"))
  expect combined_text(past) == "Move clause 3 after clause 1\n"
}

test "a clause that's struck and put back isn't confused with an earlier copy of it" {
  copying = `Insert clause 0A at the start: "No dogs."`
  expect combined(market, [copying, "Strike clause 5", `Insert at the end: "No dogs."`])
    == [copying]
}

test "a new clause that had a struck one's words for a while is still new" {
  expect combined(market, [
    `Insert at the start: "No cats." Strike clause 4`,
    `In clause 1, replace "cats" with "dogs"`,
    `In clause 1, replace "dogs" with "cats"`,
  ]) == [`Insert clause 0A at the start: "No cats."`, "Strike clause 4"]
}

test "an amendment may strike every clause, and a later one insert more" {
  strikes = List.filled_by(4, index => "Strike clause {index + 1}")
  expect combined(market, [strikes.join("\n")]) == strikes

  insertion: Text = `Insert clause 0A at the start: "No cats."`
  expect combined(market, [strikes.join("\n"), insertion]) == [insertion] + strikes
}
