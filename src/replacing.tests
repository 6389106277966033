// Each pair is on a line of its own.
fn replaced(text: Str, pairs: [(Str, Str)]) -> Text {
  replace_all(text, List.filled_by(pairs.size, at => Replacement {
    line: at + 1,
    quoted: pairs[at].0,
    new_words: pairs[at].1,
  }))
}

expect replaced("The fee for coffee is £5.", [("fee", "charge"), ("5", "6")])
  == "The charge for coffee is £6."

test "every quotation is read against the words as they stood" {
  expect replaced("cats and dogs", [("dogs", "cats"), ("cats", "dogs")]) == "dogs and cats"
  expect replaced("cats", [("cats", "dogs"), ("dogs", "hens")]) fails Rejection { line: 2, .. }
}

test "rejects words that are absent, ambiguous or replaced twice" {
  text = "the fee and the fine"
  expect replaced(text, [("fees", "x")]) fails Rejection {
    line: 1,
    message: `"fees" isn't in this clause`,
  }

  expect replaced(text, [("the", "x")]) fails Rejection {
    line: 1,
    message: `"the" is in this clause more than once; quote more words`,
  }

  expect replaced(text, [("fee and", "x"), (each("and the", "fee and"), "y")]) fails Rejection {
    line: 2,
    ..,
  }
}

test "deleted words leave no stray space" {
  expect replaced("Stalls open daily.", [("daily", "")]) == "Stalls open."
  expect replaced("All stalls (if any) open", [("All", ""), ("if", "")]) == "stalls (any) open"
  expect replaced("a b c d", [("b", ""), ("c", "")]) == "a d"
}

test "new words are spaced as a typist would" {
  expect replaced("Pay £5.", [(".", each("or more.", " or more."))]) == "Pay £5 or more."
  expect replaced("Pay £5.", [(".", " (daily).")]) == "Pay £5 (daily)."
  expect replaced("tea and cake", [("and", ",")]) == "tea, cake"
  expect replaced("is 5", [("5", ".5")]) == "is .5"
}

test "a closing mark joins the word before it, whatever follows the mark" {
  closing = each(`."`, ".”", "”", "’.", "]", ").", ",— and", ";(b)")
  expect replaced("open daily{closing}", [("daily", "")]) == "open{closing}"

  space = each(" ", "\n  ", "\t")
  expect replaced("tea and cake", [("and", ",{space}or")]) == "tea, or cake"
}

expect replaced("the “daily market”", [("daily", "")]) == "the “market”"

test "deleting any word between a pair of marks leaves them against the others" {
  (open, close) = each(("(", ")"), ("[", "]"), ("“", "”"), ("‘", "’"))
  all_words = ["one", "two", "three"]
  deleted = all_words[each(0..3)]
  rest = all_words.filter(word => word != deleted).join(" ")
  expect replaced("a {open}one two three{close} b", [(deleted, "")]) == "a {open}{rest}{close} b"
}
