const first_clause = Address { clause: 1 }

fn changes(before: Str, after: Str, parts: [Text] = []) -> List<Text> {
  describe(first_clause, before, after, parts).map(action => {
    if action is :replace(_, quoted, new_words) { "{quoted} > {new_words}" } else { "reworded" }
  })
}

test "changes are quoted apart, unless they're close together" {
  before = "Stalls open on Mondays and the fee is £5."
  expect changes(before, "Stalls open on Fridays and the fee is £6.")
    == ["Mondays > Fridays", "£5. > £6."]
  expect changes(before, "Stalls shut on Fridays and the fee is £5.")
    == ["open on Mondays > shut on Fridays"]
  expect changes(before, "Shops open on Fridays and the fee is £5.")
    == ["Stalls open on Mondays > Shops open on Fridays"]
}

test "a repeated word is quoted with enough others to tell which it is" {
  expect changes("a day fee or a night fee applies", "a day fee or a night rate applies")
    == ["night fee > night rate"]
  expect changes("no no no", "no no no no") == ["no no no > no no no no"]
}

test "a number, an addition and a deletion are shown beside a word" {
  expect changes("Open at 8 am.", "Open at 9 am.") == ["at 8 > at 9"]
  expect changes("Dogs are welcome.", "Guide Dogs are welcome.") == ["Dogs > Guide Dogs"]
  expect changes("Dogs are not welcome.", "Dogs are welcome.") == ["are not > are"]
}

test "a clause is reworded whole if little is left, or if its spacing is unusual" {
  expect changes("Dogs are not welcome.", "Dogs may enter.") == ["reworded"]
  expect changes("Bring tea or cake", "Bring tea ; cake") == ["reworded"]
}

test "an opening is quoted so that no part has the same words, or else it's reworded" {
  (before, after) = ("A stall trader must:", "A stall holder must:")
  expect changes(before, after, ["pay"]) == ["trader > holder"]
  expect changes(before, after, ["pay", "be a trader"]) == ["stall trader > stall holder"]
  expect changes(before, after, ["say “A stall trader must:”"]) == ["reworded"]
}

table Word  | text: Str {
  fee       | "fee"
  final_fee | "fee."
  the       | "the"
  number    | "5"
  price     | "£5"
  comma     | ","
  bracket   | "("
}

fn sentence(first: Word, rest: [Word]) -> Text {
  first.text + rest.map(word => " {word.text}").join("")
}

test "the actions give the new words exactly" (
  first: Word,
  shared: List<Word>,
  a: List<Word>,
  b: List<Word>,
) {
  before = sentence(first, shared + a + shared)
  after = sentence(first, shared + b + shared)
  actions = describe(first_clause, before, after)
  if actions == [:reword(first_clause, after)] { return }

  replacements = actions.map(action => {
    :replace(_, quoted, new_words) = action else panic("a rewording comes alone")
    Replacement { line: 1, quoted, new_words }
  })

  expect replacing.replace_all(before, replacements) == after
}
