import ./references/doubts { Doubt, Unclear }
import ./references/ownership { OwnTitle }
import ./references/ranges { Range, ranges_in }

// Puts each reference in angle brackets.
fn mark(text: Str) -> Text {
  pieces(text)
    .map(piece => match piece {
      :plain(plain) => plain
      :reference(name) => "<{name}>"
    })
    .join("")
}

fn unmark(marked: Str) -> Text { marked.replace("<", "").replace(">", "") }

test "finds each reference, and no other number" {
  marked = each(
    "Clause <3> applies to 3 stalls. See CLAUSE <12A>.",
    "clause <3>'s fee, (clause <4>) and clause <5(a)>",
    "clauses <2>, <3> and <5>",
    "clauses <2>, <3>, or <5>",
    "clauses <2> and/or <3>",
    "clauses <2>, <3>",
    "clauses <1>, <2(a)>(i) and (ii) and <5>",
    "clauses <2> (Fees (see clause <7>)) and <3> (Hours)",
    "Under clause <2>, 30 stalls open",
    "Under clauses <2> and <3>, 30 stalls open",
    "clause <2> or clause <3> and the fee",
    "clause <2> of this proposal, clause <3> of the Proposal",
    "clause <3.1> and clauses <2-x> and <6>",
    "clause <2> (unclosed and 3",
    "clause <2> of this proposal and clause 3 of the Roads Act",
    "Despite clause <2>, clause 3 of the Roads Act applies",
    "clauses <1>, <2> above and <4> below",
    "Under clause <2> above, 30 stalls open",
    "In this clause <3>, and in this clause <3(a)>, dogs means hounds",
    "this clause, 3 clauses, sub-clause 2, clause no. 4 and the last clause",
  )

  expect mark(unmark(marked)) == marked
}

test "leaves another document's clauses alone" {
  text = each(
    "clause 12 of the Roads Act",
    "clause 2(a) of Schedule 1",
    "clauses 2 to 4 of that Act",
    "clauses 2 to 4 (inclusive) of the Roads Act",
    "clauses 2-4 of the Roads Act",
    "clause 2 or 3 of the Lease",
    "clause 2 of the City Council's Lease and clause 3 of the Draft Roads Bill",
    "clause no. 2 of the Parking Proposal",
  )

  expect mark(text) == text
}

test "refuses to guess" {
  range = each(
    "clause 2 to 4",
    "clauses 2 through 4",
    "clauses 2 to clause 4",
    "clauses 2(a) to 4",
    "clauses 2 to 4(b)",
    "clauses 2 to 4(1)",
    "clauses 2 (Fees) to 4",
    "clauses 2, to 4",
    "clauses 2 to 4 to 6",
    "clauses 1 and 3 to 5",
    "clauses 1, 3 to 5",
    "clauses 2 to 4 and 6",
    "clauses 2 to 4 above, 6 or 7",
    "clauses 2 to 4, 6 to 8",
    "clauses 2-4",
    "clause 2‑4",
    "clauses 2A‐4",
    "clauses 2-4 and 6",
    "clauses 2–4",
    "clauses 1, 2 through 4",
    "clause 2 to clause 4",
  )
  expect pieces("See {range} now") fails Unclear { doubt: :range, .. }

  list = each("clause 2 or 5 pounds", "clauses 2 as well as 3", "clauses 2 and 3, 4 and 5")
  expect pieces(list) fails Unclear { doubt: :list, .. }

  expect pieces("in clause 4 of the lease, or") fails Unclear {
    phrase: "clause 4 of the lease",
    doubt: :document,
  }
}

table Fragment | text: Str {
  clause       | " clause "
  clauses      | " clauses "
  number       | "3"
  space        | " "
  comma        | ", "
  point        | "."
  hyphen       | "-"
  possessive   | "'s"
  conjunction  | " and "
  to           | " to "
  range        | " clauses 3 to 3"
  owner        | " of "
  this         | " this"
  above        | " above"
  title        | "Act"
  named_first  | " Act "
  as_well_as   | " as well as "
  up_to        | " up to clause "
  open         | "("
  close        | ")"
  letter       | "(a)"
  paragraph    | " paragraph "
}

fn renamed(parts: [Piece], clause_name: Str, part_name: Str) -> List<Piece> {
  parts.map(part => {
    :reference(name) = part else return part
    Piece.reference(if name.ends_with(")") { part_name } else { clause_name })
  })
}

test "renumbering never changes which words are references" (fragments: List<Fragment>) {
  text = words.tidy("clause " + fragments.map(fragment => fragment.text).join(""))
  parts = pieces(text) catch _ { return }
  expect join(parts) == text

  changed = renamed(parts, each("7", "2A"), "7(c)")
  expect pieces(join(changed)) == changed
}

fn expect_label_reads_alike(text: Str) {
  parts = pieces(text, Context { new_parts: Set.of(["3(a)"]) }) catch _ { return }
  labeled = parts.map(part => if part == :reference("3(a)") { Piece.reference("2B") } else { part })
  expect pieces(join(labeled), Context { new_parts: Set.of(["2B"]) }) == labeled
}

test "a part's label reads just as its address does" (fragments: List<Fragment>) {
  start = each("clause 3(a)", "this clause 3(a)", "clauses 3 and 3(a)", "clauses 3(a)")
  expect_label_reads_alike(words.tidy(start + fragments.map(fragment => fragment.text).join("")))
}

test "a part's label reads just as its address does, whatever touches it" {
  mark = each("", " ", "-", "‑", ".", ",", ":", "'", "’", "(", "%", "\u{301}")
  next = each("", "s", "s x", "sx", "t", "X", "3", "3 and 4", "i)", "é")
  expect_label_reads_alike("{each("clause", "this clause", "clauses")} 3(a){mark}{next}")
}

// The combined amendment has labels where the separate ones had numbers, and the other way round.
test "a label is refused wherever a number is" {
  form = each(
    "clause N of the Rules",
    "Act, clause N",
    "clause 1 as well as N",
    "clause N up to clause 3",
    "clause 1 up to clause N",
  )
  expect pieces(form.replace("N", each("2", "2A")), Context {
    own_title: OwnTitle("Market Rules"),
  }) fails Unclear { .. }
}

test "a list isn't followed only in part" {
  text =
    each("clauses 1, 2 and, where relevant, 3", "clause 2 above and 4 below", "See clause 2, 3, 4.")
  expect pieces(text) fails Unclear { doubt: :list, .. }
}

test "a quantity isn't taken for a clause" {
  expect pieces(
    each("See clauses 1, 2; 3 stalls open.", "Under this clause 3 stalls open.")
  ) fails Unclear { .. }
}

// `marked` has angle brackets around just the numbers that its writer meant as our clauses.
fn expect_right_or_refused(marked: Str) {
  found = mark(unmark(marked)) catch unclear {
    expect unmark(marked).contains(unclear.phrase)
    return
  }

  expect found == marked
}

test "a list is followed whole or refused, however it's joined" {
  start = each("clause <1>", "clauses <1>", "clauses <1>, <2>", "clauses <1> and <2>")
  aside = each("", "(a)", " (Fees)", " above", " below", "(a) above")
  link = each(", ", "; ", " and ", ", or ", " to ", "–", "‒", "−", " ‐ ", " ‑ ", "―")
  marked = "{start}{aside}{link}<4>{each("", ".", " below.", ")")}"
  expect_right_or_refused(marked.replace(">(a)", "(a)>"))
}

test "a list that lacks its \"and\" is followed whole or refused, whatever interrupts it" {
  gap = each(" as well as ", " and also ", ", and, if so, ", ", and (if so) ", "[a] and ")
  expect_right_or_refused("clauses <1>, <2>{gap}<4>{each(".", " apply")}")
}

test "a quantity is left alone or refused, whatever it follows" {
  start = each(
    "clause <1>",
    "clauses <1>, <2>",
    "clauses <1> and <2>",
    "this clause",
    "Each clause",
    "every clause",
    "any clause",
  )
  expect_right_or_refused("{start}{each(" ", ", ", "; ", " above, ")}3{each(" stalls", "%")}")
}

test "doesn't guess whose clause it is" {
  text = each("clause 3 of the Draft Proposal", "clause 2 and clause 3 of the Roads Act")
  expect pieces(text) fails Unclear { .. }
}

fn each_citation() -> Str {
  each(
    "clause <3>",
    "clause <3(a)>",
    "clauses <2> and <3>",
    "clause <2> and clause <3>",
    "clause <1>, clause <2> or clauses <3> and <4>",
  )
}

test "however the proposal names itself, its clauses are followed or refused" {
  name = each(
    "this proposal",
    "the Proposal",
    "the Draft",
    "the Draft Proposal",
    "the Saturday Market proposal",
    "These Rules",
    "THIS DRAFT",
    "the Council's Proposal",
    "Monday’s draft",
  )
  expect_right_or_refused("{each_citation()} of {name}{each("", ".", " apply")}")
}

test "however another document is named, its clauses are left alone or refused" {
  name = each(
    "the Roads Act",
    "Schedule 1",
    "that proposal",
    "Proposal 17",
    "Proposal B",
    "this year's Roads Act",
    "the Council's Lease",
    "the proposal's annex",
  )
  expect_right_or_refused("{unmark(each_citation())} of {name}{each("", ".", " apply")}")
}

test "a letter that isn't joined to its clause's number is refused" {
  (text, doubt) = each(
    ("clause 2 (b)", Doubt.spaced_letter),
    ("clauses 1(a) and 2 (b)", :spaced_letter),
    ("paragraph (b)", :letter_first),
    ("Paragraphs (a) and (b) of this proposal", :letter_first),
    ("paragraph (b) of the Market Rules", :letter_first),
    ("paragraph (b)(ii) of Clause 2", :letter_first),
    ("paragraph (b) of section 3", :letter_first),
    ("Schedule 1, paragraph (b)", :letter_first),
    ("(b) of clause 2", :letter_first),
    ("parts (r) and (s) of Clauses 2 and 3", :letter_first),
    ("clauses 2(a) and (b)", :bare_letter),
    ("clauses 1, 2(a) and (b) and 5", :bare_letter),
  )

  expect pieces("{each("", "See ")}{text}", Context {
    own_title: OwnTitle("Market Rules"),
  }) fails Unclear { doubt, .. }
}

test "a bare letter is refused, however it continues a reference to a part" {
  aside = each("", "(i)", "(ii)", " (Fees)", " above")
  link = each(" ", ", ", "; and ", " or ", " and/or ", " to ", "–", " as well as ", " up to ")
  expect pieces("clause 2(a){aside}{link}(c)") fails Unclear { doubt: :bare_letter, .. }
}

test "other brackets are ordinary words" {
  marked = each(
    "(a) pay under clause <2>, or (b) leave",
    "clause <2> (B), clause <2> (ii) and clause <2>(1)",
    "the provision(s) of clause <2> and the paragraph(s) above",
    "paragraph 2, paragraph (2), item (b) and (c) of this clause",
    "clause <2(a)> (see (b) there), but not (c)",
  )

  expect mark(unmark(marked)) == marked
}

test "another document's letters are left alone" {
  citation = each(
    "clause 2 (b)",
    "clause 2(a) or (b)",
    "clause 2(a) to (c)",
    "(b) of clause 2",
    "paragraph (b)",
    "paragraphs (a) and (b) of clause 2",
    "paragraph (b) of subsection (1) of section 3",
    "paragraph (b) of clause no. 2",
  )

  text = "{citation} of {each("the Roads Act", "Schedule 1")}"
  expect mark(text) == text
}

test "a range's ends are references, and the words around it are read as for any other" {
  marked = each(
    "Clauses <2> to <4> apply to 3 stalls",
    "CLAUSES <2> TO <4>",
    "clauses <2> to <4> inclusive apply",
    "clauses <2> to <4>, inclusive, of this proposal",
    "(clauses <2> to <4> (Trading) above)",
    "Under clauses <2> to <4>, 30 stalls open",
    "clause <1> and clauses <2> to <4> and clause <6>",
    "the Act, clauses <2> to <4> of this proposal, not clauses 5 to 1 (Fees) of the Roads Act",
  )

  expect mark(unmark(marked)) == marked
  expect ranges_in(unmark(marked)) == [Range { first: 2, last: 4 }]
}

test "the ranges are just the references that are joined by \"to\"" (fragments: List<Fragment>) {
  text = words.tidy("clauses 3 to 3" + fragments.map(fragment => fragment.text).join(""))
  parts = renamed(pieces(text) catch _ { return }, "7", "7(c)")
  expect ranges_in(join(parts)).size == mark(join(parts)).count("> to <")
}

test "\"inclusive\" doesn't hide a range's owner, or the rest of a list" {
  rest = each(" of the Roads Act", " of the lease", " and 6", ", 6 and 7")
  expect pieces("clauses 2 to 4{each(" inclusive", ", Inclusive,")}{rest}") fails Unclear {
    doubt: :inclusive,
    ..,
  }
}

fn has_our_range(text: Str) -> Bool {
  (mark(text) catch _ { return false }).contains("<2> to <4>")
}

// A comma after the words may go with them, or with the rest of the sentence.
fn expect_inclusive_hides_nothing(rest: Str) {
  range = "clauses 2 to 4{each("", " (Fees)")}"
  (inclusive, comma) = (each("inclusive", "Both Inclusive"), each("", ","))
  if not has_our_range("{range}{rest}") or not has_our_range("{range}{comma}{rest}") {
    expect pieces("{range}{each(" ", ", ")}{inclusive}{comma}{rest}") fails Unclear { .. }
  }
}

test "an inclusive range is refused unless it's ours without that word" (
  fragments: [Fragment?; 6],
) {
  rest = words.tidy(fragments.filter_map(fragment => fragment?.text).join(""))
  expect_inclusive_hides_nothing(" {rest}")
}

// Random fragments seldom make these.
test "an inclusive range is refused for each thing that may not follow a range" {
  rest = each(
    " as well as 6",
    " up to clause 6",
    " to clause 6",
    " (Fees) and 6",
    " above of the Roads Act",
    " of the lease",
    " and clause 6 of the Roads Act",
    ", 6, 8 of the Roads Act",
    ", 6.",
    ",6 and 7",
    " (b)",
  )
  expect not has_our_range("clauses 2 to 4{rest}")
  expect_inclusive_hides_nothing(rest)
}

test "an inclusive range is ours if nothing unclear follows it" {
  inclusive = each(" inclusive", ", inclusive,", " both inclusive", ", both inclusive,")
  rest = each("", " apply", " (Fees) of this proposal", " and clauses <6> to <7> inclusive")
  marked = "clause 9 of the Lease, clauses <2> to <4>{inclusive}{rest}"
  expect mark(unmark(marked)) == marked
}

test "a quantity may follow \"both inclusive\", but not \"inclusive\" alone" {
  expect has_our_range("Under clauses 2 to 4, both inclusive, 30 stalls open")
  expect pieces("Under clauses 2 to 4 inclusive, 30 stalls open") fails Unclear { .. }
}
