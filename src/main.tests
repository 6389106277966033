// These tests run the real main on a simulated machine.
import server/scenarios { CommandResult, run_command, write_file }

const market =
  "Market\n\n1. Stalls open at 8 am.\n2. Traders pay under clause 3.\n3. The fee is £5.\n"

const market_rules = "Market Rules\n\n1. Stalls open at 8 am.\n2. The fee is £5.\n"

const lettered = """
  1. Stalls open at 8 am.
  2. A trader must:
     (a) hold a permit;
     (b) pay the clerk £5 for each day; and
     (c) clear the pitch
         by 7 pm.
  3. The clerk may:
     (a) warn a trader who breaks clause 2(c);
     (b) close a stall.
  4. Clauses 1 and 2(b) do not apply to charities.
  """

const five_clauses = """
  1. Stalls open at 8 am.
  2. Traders need a permit.
  3. The fee is £5 a day.
  4. Pitches are cleared by 7 pm.
  5. Dogs are not allowed.
  """

const three_clauses = "1. Stalls open at 8 am.\n2. The fee is £5.\n3. Dogs are not allowed."
const six_clauses = "{five_clauses}\n6. The clerk keeps a register."
const ranged = "{five_clauses}\n6. Clauses 2 to 4 do not apply to charities."
const ranged_fifth = ranged.replace("5. Dogs are not allowed.\n6.", "5.")

const saturdays = `Insert at the start: "The market is on Saturdays."`

const own_title_advice =
  `the heading has that title, so write "of this proposal", or else "clause no."`

const range_advice =
  `write a range by itself and of whole clauses, as in "clauses 2 to 4", or else list them`

fn with_tool(scene: fn()) {
  scenarios.run(main, autostart: false, files: [("market", market)], scene)
}

// Expects a rejection with this message, and no result.
fn expect_refusal(original: Str, instructions: Str, message: Str) {
  with_tool(() => {
    write_file("p.txt", original)
    write_file("a.txt", instructions)
    expect run_command("p.txt a.txt --only text")
      == CommandResult { exit_code: 1, stderr: "amend: {message}\n" }
  })
}

// Amends a proposal, and expects this section of the output, or with none all of it.
fn expect_output(original: Str, amendments: [Str], only: Str?, expected: Str) {
  with_tool(() => {
    write_file("p.txt", "{original}\n")
    var command = "p.txt"
    for index, text in amendments {
      write_file("{index}.txt", "{text}\n")
      command.add(" {index}.txt")
    }

    if only is some(section) { command.add(" --only {section}") }
    expect run_command(command) == CommandResult { stdout: "{expected}\n" }
  })
}

// The command line and the output

test "prints a proposal" with scenarios {
  with_tool(() => {
    expect run_command("market --only text") == CommandResult { stdout: market }
  })
}

test "each amendment uses the numbering that the one before it left" with scenarios {
  with_tool(() => {
    write_file("first", "Move clause 3 to the start")
    write_file("second", "Strike clause 2")
    expect run_command("market first second --only text")
      == CommandResult { stdout: "Market\n\n1. The fee is £5.\n2. Traders pay under clause 1.\n" }
  })
}

test "prints every section under its title" with scenarios {
  with_tool(() => {
    write_file("first", `Move clause 3 to the start. Insert at the start: "No dogs."`)
    write_file("second", "Strike clause 3")
    expected = """
      Combined amendment, in the original numbering
      =============================================
      Move clause 3 to the start
      Insert clause 0A at the start: "No dogs."
      Strike clause 1

      Final text
      ==========
      Market

      1. The fee is £5.
      2. No dogs.
      3. Traders pay under clause 1.

      Old and new numbers
      ===================
      Old       New
      1         struck
      2         3
      3         1
      inserted  2
      """
    expect run_command("market first second") == CommandResult { stdout: "{expected}\n" }
  })
}

test "a rejected instruction is reported, and no result is printed" with scenarios {
  with_tool(() => {
    write_file("later", `In clause 1, replace "8 am" with "9 am"`)
    write_file("again", "\n" + `In clause 1, replace "8 am" with "7 am"`)
    expect run_command("market later again")
      == CommandResult { exit_code: 1, stderr: "amend: again:2: \"8 am\" isn't in this clause\n" }
  })
}

test "no section is printed, whichever file is rejected and for whatever reason" with scenarios {
  mistake = each(
    "Strike clause",
    "Strike clause 9",
    "Strike clause 3",
    `In clause 1, replace "noon" with "9"`,
    `Reword clause 1: "See clauses 2 through 3."`,
    `Reword clause 1: "See clauses 3 to 2."`,
    "\u{1b}",
  )

  files = each("bad good", "good bad")
  only = each("", "--only amendment", "--only text", "--only numbers")
  with_tool(() => {
    write_file("good", `Insert at the end: "No dogs."`)
    write_file("bad", mistake)
    result = run_command("market {files} {only}")
    expect result.exit_code == 1 and result.stdout == ""
    expect result.stderr.starts_with("amend: bad:1: ")
  })
}

test "a mistake in the proposal is reported with its file and line" with scenarios {
  with_tool(() => {
    write_file("bad", "1. Fees.\n2.\n")
    expect run_command("bad")
      == CommandResult { exit_code: 1, stderr: "amend: bad:2: this clause has no words\n" }
  })
}

test "a missing file or operand exits with 2" with scenarios {
  with_tool(() => {
    expect run_command("x")
      == CommandResult { exit_code: 2, stderr: "amend: \"x\": no such file or folder\n" }
    expect run_command("").exit_code == 2
    expect run_command("--help").stdout.contains("usage")
  })
}

test "no result is printed if a later amendment's file is missing" with scenarios {
  with_tool(() => {
    write_file("p.txt", three_clauses)
    write_file("a.txt", "Strike clause 3\n")
    expect run_command("p.txt a.txt missing.txt")
      == CommandResult { exit_code: 2, stderr: "amend: \"missing.txt\": no such file or folder\n" }
  })
}

// Reading files

test "an instruction after a comment is carried out, though lines end in a bare CR" with scenarios {
  with_tool(() => {
    write_file("first", "# Second reading\rStrike clause 1\r")
    expect run_command("market first --only amendment").stdout == "Strike clause 1\n"
  })
}

test "a clause at the top of a page isn't part of the one before" with scenarios {
  with_tool(() => {
    write_file("paged", "1. Fees.\n\u{c}2. Hours.\n")
    expect run_command("paged --only text").stdout == "1. Fees.\n2. Hours.\n"
  })
}

test "every kind of line break gives the same report" with scenarios {
  ending = each("\r\n", "\r", "\u{b}", "\u{c}", "\u{85}", "\u{2028}", "\u{2029}")
  instructions =
    "# Comment\nMove clause 3\n  to the start # Why\nReword clause 1: \"No\n  dogs.\"\n"
  with_tool(() => {
    write_file("first", instructions)
    expected = run_command("market first")
    expect expected.exit_code == 0

    write_file("market", market.replace("\n", ending))
    write_file("first", instructions.replace("\n", ending))
    expect run_command("market first") == expected
  })
}

test "a reference follows its clause, though it has a zero-width space" with scenarios {
  with_tool(() => {
    write_file("pasted", "1. See clause \u{200b}2.\n2. Fees.\n")
    write_file("first", "Move clause 2 to the start")
    expect run_command("pasted first --only text").stdout == "1. Fees.\n2. See clause 1.\n"
  })
}

test "a quotation is ambiguous, though its accent is encoded in two ways" with scenarios {
  with_tool(() => {
    write_file("pasted", "1. The caf\u{e9} and the other cafe\u{301}.\n")
    write_file("first", "In clause 1, replace \"caf\u{e9}\" with \"bar\"")
    expect run_command("pasted first").stderr.contains("more than once")
  })
}

test "an indented last clause isn't struck with the one before" with scenarios {
  expect_refusal(
    "1. Stalls open at 8 am.\n 2. The fee is £5.\n",
    "Strike clause 1\n",
    `p.txt:2: put "2." at the margin if it starts a clause, or else at the end of the line before`,
  )
}

test "a proposal that's numbered another way isn't run together as a heading" with scenarios {
  expect_refusal(
    "Market Rules\n\n1) Stalls open at 8 am.\n2) The fee is £5.\n",
    "Insert at the end: \"Dogs are not allowed.\"\n",
    `p.txt:1: this proposal has no clauses; start each at the margin with "1.", "2." and so on`,
  )
}

test "a part that's out of turn is reported on its own line" with scenarios {
  expect_refusal(
    "1. Stalls open at 8 am.\n2. A trader must:\n   (a) hold a permit;\n   (c) clear the pitch.\n",
    "Strike clause 1\n",
    `p.txt:4: expected part (b); if "(c)" starts no part, put it at the end of the line before`,
  )
}

test "a clause's closing words aren't struck with its last part" with scenarios {
  expect_refusal(
    "1. A trader who:\n   (a) sells food; or\n   (b) sells drink,\n   must hold a permit.\n"
      + "2. Dogs are not allowed.\n",
    "Strike clause 1(b)\n",
    `p.txt:4: indent this line further than "(b)" if it continues that part, `
      + "or else move closing words into the clause's opening",
  )
}

// Whose reference it is

test "the proposal's own title isn't taken for another document's" with scenarios {
  expect_refusal(
    "{market_rules}3. Traders pay under clause 2 of the Market Rules.\n",
    "Move clause 2 to the end\n",
    "p.txt:5: \"clause 2 of the Market Rules\" is unclear: {own_title_advice}",
  )
}

test "a part of the proposal's title is refused in new words too" with scenarios {
  expect_refusal(
    "DRAFT MARKET RULES 2027\n\n1. Stalls open at 8 am.\n2. The fee is £5.\n",
    "# Charities\nInsert at the start: \"Clause 2 of the Rules does not apply to charities.\"\n",
    "a.txt:2: \"Clause 2 of the Rules\" is unclear: {own_title_advice}",
  )
}

test "a clause of a document that's named first isn't renumbered" with scenarios {
  expect_refusal(
    "{market_rules}3. The street is closed under the Roads Act 1980, clause 2.\n",
    "Move clause 2 to the end\n",
    `p.txt:5: "Act 1980, clause 2" is unclear: `
      + `write "of this proposal", or the other document's name, after the number`,
  )
}

test "another document's list that starts with a range doesn't crash the command" with scenarios {
  list = each("12 to 14 and 16 of the Roads Act", "2.1 to 2.4 and 6 of the Lease")
  original = "1. Clauses {list} apply."
  expect_output(original, [""], "text", original)
}

test "another document's list that starts with a range blocks no amendment" with scenarios {
  first = "Strike clause 3\nInsert after clause 3: \"Pitches are free.\""
  second = """
    Insert at the end: "Clauses 12 to 14 and 16 of the Roads Act apply."
    Insert at the end: "Clauses 2.1 to 2.4 and 6 of the Lease apply."
    """
  expected = """
    1. The market is on Saturdays.
    2. Stalls open at 8 am.
    3. Traders need a permit.
    4. Pitches are free.
    5. Pitches are cleared by 7 pm.
    6. Dogs are not allowed.
    7. The clerk keeps a register.
    8. Clauses 2 to 4 and 6 of the Roads Act apply.
    9. Clauses 12 to 14 and 16 of the Roads Act apply.
    10. Clauses 2.1 to 2.4 and 6 of the Lease apply.
    """
  original = "{six_clauses}\n7. Clauses 2 to 4 and 6 of the Roads Act apply."
  expect_output(original, [first, second, saturdays], "text", expected)
}

test "a range isn't taken for ours if only commas and numbers come before a title" with scenarios {
  expect_refusal(
    "{six_clauses}\n7. Clauses 2 to 4, 6, 8 of the Roads Act apply.\n",
    saturdays,
    `p.txt:7: "Clauses 2 to 4, 6, 8 of the Roads Act" is unclear: write "of this proposal" `
      + `after the range, or else write it as in "clauses 2 to 4 and 6 of the Lease"`,
  )
}

test "a title that's only a letter is still another document's after relettering" with scenarios {
  original = """
    Rules on clause 1(a)

    1. A trader must:
       (a) obey clause 7 of B.
    2. The fee is £5.
    3. Clauses 1 to 2, both inclusive, apply on Sundays.
    """
  first = `Insert at the start of clause 1: "hold a permit; and"`
  second = `Insert at the start: "Stalls open at 8 am."`
  expected = """
    Rules on clause 2(b)

    1. Stalls open at 8 am.
    2. A trader must:
       (a) hold a permit; and
       (b) obey clause 7 of B.
    3. The fee is £5.
    4. Clauses 2 to 3, both inclusive, apply on Sundays.
    """
  expect_output(original, [first, second], "text", expected)
}

// Wordings that are refused

test "a list that goes on with \"as well as\" isn't followed in part" with scenarios {
  expect_refusal(
    "{market_rules}3. Dogs are not allowed.\n4. Clauses 1 and 3 as well as 2 apply on Sundays.\n",
    "Move clause 2 to the end\n",
    `p.txt:6: "Clauses 1 and 3 as well as 2" is unclear: `
      + `write a list as in "clauses 2, 3 and 5", and spell out any other number`,
  )
}

test "a range with \"up to\" doesn't lose a clause" with scenarios {
  expect_refusal(
    "{market_rules}3. Dogs are not allowed.\n4. Clause 1 up to clause 3 apply on Sundays.\n",
    "Move clause 2 to the end\n",
    `p.txt:6: "Clause 1 up to clause 3" is unclear: ` + range_advice,
  )
}

test "a range inside a list is rejected" with scenarios {
  expect_refusal(
    ranged.replace("2 to 4", "1 and 3 to 5"),
    `In clause 3, replace "£5" with "£6"`,
    "p.txt:6: \"Clauses 1 and 3 to 5\" is unclear: {range_advice}",
  )
}

test "\"inclusive\" doesn't hide the words after a range" with scenarios {
  (range, rest) = each(
    ("Clauses 2 to 4 inclusive", " as well as 6"),
    ("Clauses 2 to 4 inclusive", " (Fees) of the Roads Act"),
    ("Clauses 2 to 4, both inclusive", ", of the Roads Act"),
  )
  expect_refusal(
    "{six_clauses}\n7. {range}{rest} apply.\n",
    saturdays,
    "p.txt:7: \"{range}\" is unclear: put \"inclusive\" in brackets, or leave it out",
  )
}

test "a bare letter isn't left behind by its reference" with scenarios {
  expect_refusal(
    lettered,
    "Insert at the end: \"A breach of clause 2(a) or (b) ends the permit.\"\n",
    `a.txt:1: "clause 2(a) or (b)" is unclear: `
      + `list each part with its clause's number, as in "clauses 2(a) and 2(b)"`,
  )
}

test "wordings that are close to the refused ones are still followed" with scenarios {
  original = """
    Market Rules

    Made under clause 2 of the Roads Act

    1. Stalls open at 8 am.
    2. The fee is £5, and the most stalls for one trader is
       4. It is paid daily.
    3. On Sundays, clause 2 applies, as does Schedule 1, clause no. 2.
    4. Despite the Roads Act, clause 2 of this proposal binds all traders.
    5. Under clause 2 up to 3 stalls are free. The clerk settles any conflict between clause 2 and clause 3.
    """
  expected = """
    Market Rules

    Made under clause 2 of the Roads Act

    1. Stalls open at 8 am.
    2. On Sundays, clause 5 applies, as does Schedule 1, clause no. 2.
    3. Despite the Roads Act, clause 5 of this proposal binds all traders.
    4. Under clause 5 up to 3 stalls are free. The clerk settles any conflict between clause 5 and clause 2.
    5. The fee is £5, and the most stalls for one trader is 4. It is paid daily.
    """
  with_tool(() => {
    write_file("p.txt", "{original}\n")
    write_file("a.txt", "Move clause 2 to the end\n")
    expect run_command("p.txt a.txt --only text") == CommandResult { stdout: "{expected}\n" }
  })
}

// Parts

test "parts are relettered, and references follow them in number and letter" with scenarios {
  first = "Insert after clause 2(a): \"hold insurance;\"\nMove clause 1 to the end"
  second = """
    In clause 1, replace "7 pm" with "8 pm"
    In clause 1(b), replace "hold" with "carry"
    Reword the opening of clause 2: "An inspector may:"
    """
  expected = """
    1. A trader must:
       (a) hold a permit;
       (b) carry insurance;
       (c) pay the clerk £5 for each day; and
       (d) clear the pitch by 8 pm.
    2. An inspector may:
       (a) warn a trader who breaks clause 1(d);
       (b) close a stall.
    3. Clauses 4 and 1(c) do not apply to charities.
    4. Stalls open at 8 am.
    """
  expect_output(lettered, [first, second], "text", expected)
}

test "a new clause is given parts by its label" with scenarios {
  first = """
    Insert clause 1A after clause 1: "At closing, and subject to clause 1B, a trader must:"
    Move clause 2(c) to the end of clause 1A
    Insert clause 1B at the start of clause 1A: "switch off any heater; and"
    """
  expected = """
    1. Stalls open at 8 am.
    2. At closing, and subject to clause 2(a), a trader must:
       (a) switch off any heater; and
       (b) clear the pitch by 7 pm.
    3. A trader must:
       (a) hold a permit;
       (b) pay the clerk £5 for each day; and
    4. The clerk may:
       (a) warn a trader who breaks clause 2(b);
       (b) close a stall.
    5. Clauses 1 and 3(b) do not apply to charities.
    """
  expect_output(lettered, [first], "text", expected)
}

test "the table has a row for each part" with scenarios {
  first = "Move clause 3(b) to the end of clause 2\nStrike clause 3"
  second = """
    Insert before clause 2(a): "register;"
    Insert at the start: "Dogs are not allowed."
    """
  expected = """
    Old       New
    1         2
    2         3
    2(a)      3(b)
    2(b)      3(c)
    2(c)      3(d)
    3         struck
    3(a)      struck
    3(b)      3(e)
    4         4
    inserted  1
    inserted  3(a)
    """
  expect_output(lettered, [first, second], "numbers", expected)
}

test "the combined amendment names just the part that changed" with scenarios {
  first = """
    Strike clause 2(a)
    Move clause 2(c) to the start of clause 3
    In clause 2(b), replace "£5" with "£7"
    """
  second = """
    Insert at the start of clause 2: "hold a permit;"
    Move clause 3(a) after clause 2(a)
    In clause 2, replace "£7" with "£6"
    """
  expected = """
    In clause 2(b), replace "£5" with "£6"
    Strike clause 3
    """
  expect_output(lettered, [first, second, "Strike clause 3"], "amendment", expected)
}

test "a part that's cited can't be struck" with scenarios {
  expect_refusal(
    lettered,
    "# Fees are dropped\nStrike clause 2(b)\n",
    "a.txt:2: clause 4 refers to clause 2(b), which this strikes",
  )
}

test "a quotation that's in two parts of its clause is ambiguous" with scenarios {
  expect_refusal(
    lettered,
    "Move clause 1 to the end\nIn clause 3, replace \"a\" with \"any\"\n",
    `a.txt:2: "a" is in this clause more than once; quote more words`,
  )
}

test "a reference's letter isn't replaced as if it were a word" with scenarios {
  expect_refusal(
    "1. A trader must:\n   (a) pay the fee; and\n   (b) clear the pitch.\n"
      + "2. A breach of clause 1(a) ends the permit.\n",
    `In clause 2, replace "a" with "any"`,
    `a.txt:1: "a" isn't in this clause`,
  )
}

test "a word is found beside a reference's letter, and a letter with its brackets" with scenarios {
  original = """
    1. A trader
       must:
       (a) pay the fee; and
       (b) clear the pitch
        by 7 pm.
    2. Breaking clause 1(a) ends a permit.
    3. The clerk enforces clause 1(a).
    4. Clauses 1 to 3 inclusive apply to charities.
    5. Under clauses 1 to 3, 30 stalls open.
    """
  first = """
    In clause 2, replace "a" with "any"
    In clause 3, replace "(a)" with "(b)"
    {saturdays}
    """
  expected = """
    1. The market is on Saturdays.
    2. A trader must:
       (a) pay the fee; and
       (b) clear the pitch by 7 pm.
    3. Breaking clause 2(a) ends any permit.
    4. The clerk enforces clause 2(b).
    5. Clauses 2 to 4 inclusive apply to charities.
    6. Under clauses 2 to 4, 30 stalls open.
    """
  expect_output(original, [first], "text", expected)
}

// Ranges

test "a range's ends follow their clauses" with scenarios {
  first = """
    Insert at the start: "The market is on Saturdays."
    Insert after clause 1: "Stalls close at 6 pm."
    """
  second = "Move clause 2 to the end\nStrike clause 7\nIn clause 5, replace \"£5\" with \"£6\""
  expected = """
    1. The market is on Saturdays.
    2. Stalls close at 6 pm.
    3. Traders need a permit.
    4. The fee is £6 a day.
    5. Pitches are cleared by 7 pm.
    6. Clauses 3 to 5 do not apply to charities.
    7. Stalls open at 8 am.
    """
  expect_output(ranged, [first, second], "text", expected)
}

test "a range that was only renumbered isn't in the combined amendment" with scenarios {
  amendments = ["Strike clause 1", `In clause 2, replace "£5" with "£6"`]
  expected = "Strike clause 1\nIn clause 3, replace \"£5\" with \"£6\""
  expect_output(ranged, amendments, "amendment", expected)
}

test "our ranges are renumbered in the heading and in a part, and an Act's isn't" with scenarios {
  original = """
    Saturday Market

    Traders should read clauses 2 to 3.

    1. Stalls open at 8 am.
    2. Traders need a permit.
    3. The fee is £5 a day.
    4. The clerk may enforce:
       (a) clauses 1 to 3 of this proposal; and
       (b) clauses 2 to 4 of the Roads Act.
    """
  expected = """
    Saturday Market

    Traders should read clauses 3 to 4.

    1. Dogs are not allowed.
    2. Stalls open at 8 am.
    3. Traders need a permit.
    4. The fee is £5 a day.
    5. The clerk may enforce:
       (a) clauses 2 to 4 of this proposal; and
       (b) clauses 2 to 4 of the Roads Act.
    """
  expect_output(original, [`Insert at the start: "Dogs are not allowed."`], "text", expected)
}

test "a range in new words may end at a label" with scenarios {
  first = """
    Insert clause 5A after clause 5: "Music is not allowed."
    Insert at the end: "The clerk enforces clauses 4 to 5A."
    """
  expected = """
    1. Traders need a permit.
    2. The fee is £5 a day.
    3. Pitches are cleared by 7 pm.
    4. Dogs are not allowed.
    5. Music is not allowed.
    6. Clauses 1 to 3 do not apply to charities.
    7. The clerk enforces clauses 3 to 5.
    """
  expect_output(ranged, [first, "Strike clause 1"], "text", expected)
}

test "a range is quoted and replaced in the numbering in force" with scenarios {
  second = """
    In clause 5, replace "Clauses 1 to 3" with "Clauses 1 to 2"
    Move clause 6 to the start
    """
  expected = ranged.replace("2 to 4", "2 to 3")
  expect_output(ranged, ["Move clause 1 to the end", second], "text", expected)
}

test "a range that runs backward is rejected" with scenarios {
  expect_refusal(
    ranged.replace("2 to 4", "4 to 2"),
    `In clause 3, replace "£5" with "£6"`,
    "p.txt:6: this refers to clauses 4 to 2, but a range's first number must be lower than its second",
  )
}

test "a range whose end doesn't exist is rejected" with scenarios {
  expect_refusal(
    ranged,
    "# Enforcement\nInsert at the end: \"The clerk enforces clauses 2 to 9.\"\n",
    "a.txt:2: the new clause refers to clause 9, which doesn't exist",
  )
}

test "an insertion inside a range is rejected at its own line" with scenarios {
  expect_refusal(
    ranged_fifth,
    "In clause 3, replace \"£5\" with \"£6\"\nInsert after clause 2: \"Traders need insurance.\"\n",
    `a.txt:2: this changes what "clauses 2 to 4" covers in clause 5; `
      + "have this amendment write that range again, or list the clauses",
  )
}

test "a range that's written again takes in a new clause" with scenarios {
  first = """
    Insert after clause 2: "Traders need insurance."
    In clause 5, replace "Clauses 2 to 4" with "Clauses 2 to 4"
    """
  expected = """
    Combined amendment, in the original numbering
    =============================================
    Insert clause 2A after clause 2: "Traders need insurance."
    Reword clause 5: "Clauses 2 to 4 do not apply to charities."

    Final text
    ==========
    1. Stalls open at 8 am.
    2. Traders need a permit.
    3. Traders need insurance.
    4. The fee is £5 a day.
    5. Pitches are cleared by 7 pm.
    6. Clauses 2 to 5 do not apply to charities.

    Old and new numbers
    ===================
    Old       New
    1         1
    2         2
    3         4
    4         5
    5         6
    inserted  3
    """
  expect_output(ranged_fifth, [first], none, expected)
}

// Putting back

test "a clause that's put back with the one it cites isn't taken for another" with scenarios {
  original = """
    1. Stalls open at 8 am.
    2. Charities are exempt from clause 3.
    3. The fee is £5.
    4. Charities are exempt from clause 5.
    5. Traders need insurance.
    6. Dogs are not allowed.
    """
  first = "Strike clause 2\nStrike clause 3\nStrike clause 4\nStrike clause 5"
  second = """
    Insert after clause 1: "Charities are exempt from clause 1A."
    Insert clause 1A after clause 1: "Traders need insurance."
    """
  (only, expected) = each(
    ("amendment", "Strike clause 2\nStrike clause 3"),
    ("numbers", "Old  New\n1    1\n2    struck\n3    struck\n4    2\n5    3\n6    4"),
  )
  expect_output(original, [first, second], only, expected)
}

test "a new clause that cites another doesn't take a struck one's row" with scenarios {
  original = """
    1. Stalls open at 8 am.
    2. The fee is £5.
    3. Clause 2 does not apply to charities.
    4. Dogs are not allowed.
    """
  second = """
    Insert clause 9A at the end: "Traders need insurance."
    Insert at the end: "Clause 9A does not apply to charities."
    """
  third = """
    Insert clause 1A after clause 1: "The fee is £5."
    Insert after clause 1: "Clause 1A does not apply to charities."
    """
  combined = """
    Insert clause 4A after clause 4: "Traders need insurance."
    Insert clause 4B after clause 4: "Clause 4A does not apply to charities."
    """
  numbers = """
    Old       New
    1         1
    2         2
    3         3
    4         4
    inserted  5
    inserted  6
    """
  (only, expected) = each(("amendment", combined), ("numbers", numbers))
  expect_output(original, ["Strike clause 2\nStrike clause 3", second, third], only, expected)
}

test "a clause that's moved, struck and put back leaves no changes" with scenarios {
  first = "# First reading\nMove clause 3 to the start\nIn clause 2, replace “£5” with “£6”"
  second = "Strike clause 1\nIn clause 3, replace \"£6\" with \"£5\""
  third = `Insert at the end: "Dogs are not allowed."`
  expect_output(three_clauses, [first, second, third], "amendment", "# No changes.")
}

test "clauses that cite each other are put back together" with scenarios {
  original = """
    1. Stalls open at 8 am.
    2. A permit needs the fee in clause 3.
    3. The fee for a permit under clause 2 is £5.
    4. Dogs are not allowed.
    """
  first = "Strike clause 2\nStrike clause 3\nStrike clause 4"
  second = """
    Insert clause 1A at the end: "A permit needs the fee in clause 1B."
    Insert clause 1B at the end: "The fee for a permit under clause 1A is £5."
    """
  expect_output(original, [first, second], "amendment", "Strike clause 4")
}

test "a new clause that's reworded to match a struck one stands in for it" with scenarios {
  first = `Insert at the start: "Cats are not allowed."`
  second = "Strike clause 4\nIn clause 1, replace \"Cats\" with \"Dogs\""
  expected = """
    Combined amendment, in the original numbering
    =============================================
    Move clause 3 to the start

    Final text
    ==========
    1. Dogs are not allowed.
    2. Stalls open at 8 am.
    3. The fee is £5.

    Old and new numbers
    ===================
    Old  New
    1    2
    2    3
    3    1
    """
  expect_output(three_clauses, [first, second], none, expected)
}

test "a clause is put back along with the added one that it cited" with scenarios {
  first = """
    Insert clause 3A at the end: "Charities pay half."
    Reword clause 2: "Subject to clause 3A, the fee is £5."
    """
  third = """
    Insert after clause 1: "Subject to clause 2A, the fee is £5."
    Insert clause 2A at the end: "Charities pay half."
    """
  expected = "Old       New\n1         1\n2         2\n3         3\ninserted  4"
  expect_output(
    three_clauses,
    [first, "Strike clause 2\nStrike clause 4", third],
    "numbers",
    expected,
  )
}
