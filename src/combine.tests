import ./helpers { combined, history_of, market }

test "addresses are resolved to the original's numbers" {
  expect combined(market, ["Strike clause 1", "Strike clause 3"])
    == ["Strike clause 1", "Strike clause 4"]
}

test "a reference that only followed its clause isn't a change" {
  expect combined(market, ["Move clause 3 to the start", "Move clause 1 to the end"])
    == ["Move clause 3 after clause 4"]
}

test "a new clause is inserted once, with its last words and in its last place" {
  expect combined(market, [
    `Insert at the start: "Clause 4 is not for cats."`,
    `In clause 1, replace "cats" with "guide dogs". Move clause 1 to the end`,
    `Reword clause 4: "See clause 5."`,
  ])
    == [
      `Reword clause 4: "See clause 4A."`,
      `Insert clause 4A after clause 4: "Clause 4 is not for guide dogs."`,
    ]
}

test "successive edits become one, which quotes the original's words and numbers" {
  expect combined(market, [
    `Insert at the start: "Welcome." In clause 3, replace "£5" with "£6"`,
    `In clause 4, replace "£6" with "£7". In clause 3, replace "clause 4" with "clause 2"`,
    "Strike clause 1",
  ])
    == [
      `In clause 2, replace "clause 3." with "clause 1."`,
      `In clause 3, replace "£5." with "£7."`,
    ]
}

test "changes that were undone cancel out" {
  (change, undoing) = each(
    (`Insert at the start: "Welcome."`, "Strike clause 1"),
    ("Move clause 3 to the start", "Move clause 1 before clause 4"),
    ("Move clause 1 after clause 2", "Move clause 1 after clause 2"),
    (`Reword clause 3: "The fee is £6."`, `In clause 3, replace "6" with "5"`),
    ("Strike clause 2", `Insert after clause 1: "Traders pay under clause 2."`),
    (
      "Strike clause 2. Strike clause 3",
      `Insert after clause 1: "Traders pay under clause 1B."`
        + `Insert clause 1B after clause 1: "The fee is £5."`,
    ),
  )

  expect combined(market, [change, undoing]) == ["# No changes."]

  lasting = `In clause 1, replace "Stalls" with "Shops"`
  expect combined(market, [lasting, change, undoing]) == [lasting]
}

test "nothing is reported if the text comes back to the original by a roundabout way" {
  expect combined(market, [
    `Reword clause 3: "No dogs." Strike clause 4`,
    `Insert clause 2A after clause 2: "The fee is £5." In clause 2, replace "3" with "2A"`,
  ]) == ["# No changes."]
}

test "labels start again from A after each clause that stays" {
  expect combined(market, [
    `Insert at the start: "a" Insert at the start: "b" Insert at the end: "c"`,
  ])
    == [
      `Insert clause 0A at the start: "a"`,
      `Insert clause 0B at the start: "b"`,
      `Insert clause 4A after clause 4: "c"`,
    ]
}

test "a move that was undone isn't blamed for a later one" {
  expect combined(market, [
    "Move clause 4 to the start",
    "Move clause 1 to the end",
    "Move clause 3 to the end",
  ]) == ["Move clause 3 after clause 4"]
}

test "clauses that went and came back aren't blamed for a move that lasts" {
  (change, undoing) = each(
    (
      "Strike clause 1. Strike clause 2",
      `Insert at the start: "Traders pay under clause 0B."`
        + `Insert clause 0B at the start: "The fee is £5."`,
    ),
    (
      "Move clause 1 to the end. Move clause 2 to the end",
      "Move clause 3 to the start. Move clause 4 to the start",
    ),
  )

  lasting = "Move clause 1 after clause 3"
  expect combined(market, [lasting, change, undoing]) == [lasting]
}

test "a swap that was undone by moving the other clause isn't blamed for a later move" {
  (lasting, swap) = (`Reword clause 4: "No cats allowed here."`, "Move clause 2 after clause 3")
  later = each("Move clause 1 after clause 2", "Move clause 4 after clause 2")
  expect combined(market, [lasting, swap, swap, later]) == combined(market, [lasting, later])
}

test "the final check refuses an amendment with other words, other numbers or a mistake" {
  past = history_of(market, ["Strike clause 1"])
  expect is_equivalent("Strike clause 1", past)

  extra = each(
    `Reword clause 4: "No cats."`,
    "Move clause 4 to the start",
    `Strike clause 4. Insert at the end: "No dogs."`,
    "Strike clause 9",
  )
  expect not is_equivalent("Strike clause 1. {extra}", past)
}

test "moves that went round in a circle aren't blamed for a later one" {
  var past = history_of("1. A.\n2. B.\n3. C.\n4. D.\n5. E.", ["Move clause 3 to the start"])
  for _ in 0..3 { past.amend(amendment.parse("Move clause 3 to the end")) }
  past.amend(amendment.parse("Move clause 1 after clause 2"))
  expect combined_text(past) == "Move clause 3 after clause 1\n"
}

test "an amendment may strike every clause, and a later one insert more" {
  strikes = List.filled_by(4, index => "Strike clause {index + 1}")
  expect combined(market, [strikes.join("\n")]) == strikes

  insertion: Text = `Insert clause 0A at the start: "No cats."`
  expect combined(market, [strikes.join("\n"), insertion]) == [insertion] + strikes
}
