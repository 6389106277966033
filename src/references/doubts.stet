// Why some words were refused, and what to write instead.

// Words that may or may not be cross-references. We ask, since a wrong guess changes the proposal.
pub data Unclear { phrase: Text, doubt: Doubt }

pub table Doubt | advice: Str {
  range         | "write a range by itself and of whole clauses, as in \"clauses 2 to 4\", or else list them"
  inclusive     | "put \"inclusive\" in brackets, or leave it out"
  range_owner   | "write \"of this proposal\" after the range, or else write it as in \"clauses 2 to 4 and 6 of the Lease\""
  list          | "write a list as in \"clauses 2, 3 and 5\", and spell out any other number"
  quantity      | "put a comma before a quantity, or leave out the word before \"clause\""
  document      | "write \"of this proposal\", or else a title such as \"the Lease\", or \"clause no.\""
  shared_owner  | "write \"of this proposal\", or the other document's name, after it too"
  own_title     | "the heading has that title, so write \"of this proposal\", or else \"clause no.\""
  named_first   | "write \"of this proposal\", or the other document's name, after the number"
  spaced_letter | "write a part's letter with no space before it, as in \"clause 2(b)\""
  letter_first  | "write a part as in \"clause 2(b)\", or else the other document's title after it"
  bare_letter   | "list each part with its clause's number, as in \"clauses 2(a) and 2(b)\""
  run_on        | "put a space after the letter of a part that isn't in the original"
}

pub fn unclear(shown: [Str], doubt: Doubt) -> Unclear {
  Unclear { phrase: shown.join("").trim(), doubt }
}

pub fn Unclear.message(self) -> Text { "\"{@phrase}\" is unclear: {@doubt.advice}" }
