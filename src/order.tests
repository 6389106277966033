// Amends four clauses, and lists their old numbers in the new order. A new one is shown by its
// words.
fn order_after(text: Str) -> Text {
  instructions = amendment.parse(text)
  in_force = proposal.parse("1. A\n2. B\n3. C\n4. D")
  shown = arrange(in_force, instructions).map(group => match group.source {
    :existing(clause) => "{clause}"
    :inserted(index) => if instructions[index].action is :insert(_, _, new) { new } else { "?" }
  })

  shown.join(" ")
}

expect order_after("") == "1 2 3 4"
expect order_after("Move clause 4 to the start. Move clause 1 to the end") == "4 2 3 1"
expect order_after("Move clause 1 after clause 2. Move clause 3 before clause 2") == "3 2 1 4"

test "numbers don't shift within an amendment" {
  expect order_after("Strike clause 1. Strike clause 2") == "3 4"
  expect order_after(`Insert at the start: "a". Strike clause 1`) == "a 2 3 4"
}

test "a struck clause still marks a place" {
  expect order_after(`Strike clause 2. Insert after clause 2: "a"`) == "1 a 3 4"
}

test "clauses sent to one place stay in the order they're written" {
  text = """
    Insert before clause 3: "c"
    Insert after clause 2: "a"
    Move clause 4 after clause 2
    Insert after clause 2: "b"
    """
  expect order_after(text) == "1 2 a 4 b c 3"
}

test "rejects a missing clause, an ambiguous place, and two fates for one clause" {
  second = each(
    "Strike clause 0",
    "Strike clause 5",
    "Move clause 2 after clause 9223372036854775807",
    `Reword clause 5: "a"`,
    `Insert before clause 5: "a"`,
    `Insert after clause 1: "a"`,
    "Move clause 2 after clause 2",
    "Move clause 1 to the start",
    "Strike clause 1",
  )

  expect order_after("Move clause 1 to the end\n{second}") fails Rejection { line: 2, .. }
}
