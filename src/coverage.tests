import ./helpers { combined, history_of }
import ./source { Rejection }

const five_clauses = "1. Hours.\n2. Permits.\n3. Fees:\n  (a) daily.\n4. Pitches.\n5. Dogs.\n"
const exemption = "Clauses 2 to 4 do not apply to charities."
const ranged = with_sixth(exemption)

fn with_sixth(words: Str, heading: Str = "") -> Text { "{heading}\n{five_clauses}6. {words}" }

test "a range that keeps its clauses is renumbered, and isn't listed as a change" {
  (instruction, range) = each(
    (`Insert clause 1A after clause 1: "Music."`, "3 to 5"),
    (`Insert clause 4A after clause 4: "Music."`, "2 to 4"),
    ("Strike clause 1", "1 to 3"),
    ("Move clause 1 after clause 4", "1 to 3"),
    ("Move clause 6 to the start", "3 to 5"),
    ("Move clause 3(a) to the start of clause 5", "2 to 4"),
  )

  expect history_of(ranged, [instruction]).current.text().contains("Clauses {range} do not")
  expect combined(ranged, [instruction]) == [instruction]
}

test "a range's clauses may move together, or change places between its ends" {
  together = "Move clause 2 to the end. Move clause 3 to the end. Move clause 4 to the end"
  expect history_of(ranged, [together]).current.clauses[2].opening.starts_with("Clauses 4 to 6 ")

  swap = "Move clause 2 after clause 3"
  expect combined(with_sixth("See clauses 1 to 4."), [swap]) == [swap]
}

fn each_upset() -> Str {
  each(
    "Strike clause 3",
    "Move clause 3 to the end",
    "Move clause 5 before clause 3",
    "Move clause 2 to the start",
    "Move clause 2 after clause 3",
    "Move clause 4 after clause 5",
    "Move clause 4 to the start",
    `Insert after clause 2: "Music."`,
    "Move clause 3 to the end. Move clause 5 after clause 2",
  )
}

test "the instruction that changes what a range covers is rejected" {
  other = each("# A comment", `Insert at the end: "Bins."`, `In clause 6, replace "not " with ""`)
  expect history_of(ranged, ["{other}\n{each_upset()}"]) fails Rejection {
    line: 2,
    message: `this changes what "clauses 2 to 4" covers in clause 6; `
      + "have this amendment write that range again, or list the clauses",
  }
}

test "a range in the heading or in a part keeps its clauses too" {
  upset = each_upset()
  expect history_of(with_sixth("Bins.", heading: exemption), [upset]) fails Rejection {
    line: 1,
    message: `this changes what "clauses 2 to 4" covers in the heading`,
  }

  expect history_of(with_sixth("Note:\n  (a) {exemption}"), [upset]) fails Rejection { line: 1, .. }
}

test "a range's end can't be struck" {
  end = each(2, 4)
  expect history_of(ranged, ["Strike clause {end}"]) fails Rejection {
    line: 1,
    message: "clause 6 refers to clause {end}, which this strikes",
  }
}

test "an amendment that does away with a range may change its clauses" {
  removal = each(
    "Strike clause 6",
    `In clause 6, replace "2 to" with "2 and"`,
    `In clause 6, replace "do" with "of the Roads Act do"`,
  )

  expect combined(ranged, ["{each_upset()}\n{removal}"]).size >= 2
}

test "a range in new words covers what's between its ends afterward" {
  reword = "Reword clause 6: \"{exemption}\""
  (change, range) =
    each((`Insert clause 2A after clause 2: "Music."`, "2 to 5"), ("Strike clause 3", "2 to 3"))

  text = "{change}\n{reword}"
  expect history_of(ranged, [text]).current.text().contains("Clauses {range} do not")
  expect combined(ranged, [text]) == [change, reword]
}

test "the combined amendment writes a range again if it has its old ends and other clauses" {
  insertion = `Insert clause 2A after clause 2: "Music."`
  (sixth, subject) = each(
    ("See clauses 2 to 4", "clause 6"),
    ("See clauses 2 to 4\n  (a) first.", "the opening of clause 6"),
    ("Note:\n  (a) See clauses 2 to 4", "clause 6(a)"),
  )

  last = "Reword {subject.replace("6", "7")}: \"See clauses 2 to 5\""
  expect combined(with_sixth(sixth), ["Reword {subject}: \"Spare\"", insertion, last])
    == [insertion, "Reword {subject}: \"See clauses 2 to 4\""]
}

test "a range in new words has to run forward once the amendment is made" {
  expect combined(with_sixth("Bins."), [
    "Move clause 4 to the start",
    `Reword clause 6: "See clauses 1 to 3."`,
  ]) == ["Move clause 4 to the start", `Reword clause 6: "See clauses 4 to 2."`]

  (move, range, becomes) = each(
    ("", "4 to 2", "4 to 2"),
    ("", "2 to 2", "2 to 2"),
    ("Move clause 4 to the start", "2 to 4", "3 to 1"),
  )

  expect history_of(with_sixth("Bins."), [
    "{move}\nInsert at the end: \"See clauses {range}.\"",
  ]) fails Rejection {
    line: 2,
    message: "after this amendment, its words would refer to clauses {becomes}, "
      + "but a range's first number must be lower than its second",
  }
}

test "a part's label can't be a range's end" {
  part = `Insert clause 3A after clause 3(a): "weekly."`
  range = each("1 to 3A", "3A to 5")
  expect history_of(ranged, ["{part}\nReword clause 6: \"See clauses {range}.\""]) fails Rejection {
    line: 2,
    ..,
  }
}

test "a change inside a range leaves no trace once it's undone" {
  lasting = `Reword clause 1: "Times."`
  expect combined(ranged, [
    "{lasting} Strike clause 3. Reword clause 6: \"{exemption}\"",
    `Insert clause 2A after clause 2: "Fees:" Insert at the end of clause 2A: "daily."`
      + `Reword clause 5: "Clauses 2 to 3 do not apply to charities."`,
  ]) == [lasting]
}

test "a replacement writes a range again if it quotes both ends, or changes one" {
  (quoted, new_words, range) = each(
    ("2 to 4", "2 to 4", "2 to 3"),
    ("Clauses 2 to 4 do", "Clauses 2 to 4 do", "2 to 3"),
    ("4", "5", "2 to 4"),
  )

  text = "Strike clause 3\nIn clause 6, replace \"{quoted}\" with \"{new_words}\""
  expect history_of(ranged, [text]).current.text().contains("Clauses {range} do not")
  expect combined(ranged, [text]).size == 2
}

test "a replacement that only touches a range doesn't let it lose a clause" {
  (quoted, new_words) =
    each(("Clauses 2", "But clauses 2"), ("4 do not", "4 never"), ("charities", "clauses 2 to 4"))
  expect history_of(ranged, [
    "Strike clause 3\nIn clause 6, replace \"{quoted}\" with \"{new_words}\"",
  ]) fails Rejection { line: 1, .. }
}

test "a range that's cited twice has to be written again twice" {
  sixth = "Read clauses 2 to 4 and obey clauses 2 to 4."
  first = `In clause 6, replace "2 to 4 and" with "2 to 4 and"`
  second = `In clause 6, replace "2 to 4." with "2 to 4."`
  expect history_of(with_sixth(sixth), ["Strike clause 3\n{each(first, second)}"]) fails Rejection {
    line: 1,
    ..,
  }

  expect combined(with_sixth(sixth), ["Strike clause 3\n{first}\n{second}"])
    == ["Strike clause 3", "Reword clause 6: \"{sixth}\""]
}
